// Puts steps in order, or finds a circle among them. The graph library makes no claim about either
// answer, and every score and refusal rests on them, so both are checked here.
import graph

// For each step, the steps that it depends on. One that isn't a key depends on nothing, and is left
// out of the order.
pub type Links = Map<Text, List<Text>>

pub fn sort(links: Links) -> graph.SortResult<Text> {
  claim match result {
    :sorted(order) => is_order(order, links)
    :cycle(ids) => is_circle(ids, links)
  }

  var edges = List<(Text, Text)>()
  for id, earlier in links {
    for other in earlier {
      if links.has(other) { edges.push((id, other)) }
    }
  }

  answer = graph.dependency_order(links.keys(), edges)
  is_right = match answer {
    :sorted(order) => check_order(order, links)
    :cycle(ids) => check_circle(ids, links)
  }

  if not is_right {
    panic("the graph library gave a wrong order, or a wrong circle")
  }

  answer
}

// Every step comes once, and after all that it depends on.
pub spec fn is_order(order: [Text], links: Links) -> Bool {
  (every id, _ in links { order.has(id) })
    and every at in 0..order.size { is_in_place(order, at, links) }
}

pub spec fn is_in_place(order: [Text], at: Int, links: Links) -> Bool {
  0 <= at < order.size
    and links.has(order[at])
    and not order[..at].has(order[at])
    and every other in links[order[at]] { order[..at].has(other) or not links.has(other) }
}

// Each step depends on the next, and the last on the first.
pub spec fn is_circle(ids: [Text], links: Links) -> Bool {
  ids.size > 0 and every at, id in ids { links.has(id) and links[id].has(after(ids, at)) }
}

// The next id, going round.
pub spec fn after(ids: [Text], at: Int) -> Text { ids.get(at + 1) else ids.first() else "" }

fn check_order(order: [Text], links: Links) -> Bool {
  claim result == is_order(order, links)

  var placed = Set<Text>()
  placed.reserve(order.size)
  for at, id in order {
    invariant every other: Text { placed.has(other) == order[..at].has(other) }
    invariant every done in 0..at { is_in_place(order, done, links) }

    is_ready = links.get(id) is some(earlier)
      and earlier.all(other => placed.has(other) or not links.has(other))
    if not (is_ready and placed.add(id)) { return false }
  }

  // The steps differ and are all keys, so counting them shows whether any was left out.
  proof pigeonhole(order, id => id, links.keys())
  proof if links.keys().all(id => order.has(id)) { pigeonhole(links.keys(), id => id, order) }
  order.size == links.size
}

fn check_circle(ids: [Text], links: Links) -> Bool {
  claim result == is_circle(ids, links)

  for at, id in ids {
    next = ids.get(at + 1) else ids[0]
    if not (links.get(id) is some(earlier) and earlier.has(next)) { return false }
  }

  not ids.is_empty()
}

// So a circle is reported whenever there is one.
pub proof fn an_order_rules_out_circles(order: [Text], links: Links, ids: [Text]) {
  require is_order(order, links)
  claim not is_circle(ids, links)

  if is_circle(ids, links) { none_is_placed(order, links, ids, order.size) }
}

// No step of a circle can be the first of them to be placed.
proof fn none_is_placed(order: [Text], links: Links, ids: [Text], count: Int) {
  require is_order(order, links), is_circle(ids, links), 0 <= count <= order.size
  claim every id in ids { not order[..count].has(id) }

  if count > 0 { none_is_placed(order, links, ids, count - 1) }
}
