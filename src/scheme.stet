// An examiner's mark scheme. The only way to get a Scheme is through `Scheme.new`, which refuses
// one that can't be marked fairly.
import graph
import ./ordering { after }
import ./ways { Parts, Route, Way, are_parts_of, is_route, points_on, ways_are_fair }

part proofs/scheme

pub type Kind =
  | method       // a valid approach
  | accuracy     // a right result from that approach
  | dependent    // a valid approach that only earns its mark after certain others
  | independent  // a right result, with no approach asked for

// Whether a mark of this kind is for a result, and not for a method.
pub fn Kind.is_result(self) -> Bool {
  claim result == (self is not :method | :dependent)

  self is :accuracy | :independent
}

pub type Points = Int where it >= 1

// One step of the problem, and the credit for it.
pub data Mark {
  id: Text,
  kind: Kind,
  points: Points = 1,
  needs: Set<Text> = Set(),    // All of these must be earned, or in a part, all in one way.
  follows: Set<Text> = Set(),  // A wrong value from these marks may be followed through.
  implies: Set<Text> = Set(),  // A right result here stands in for these needs, if they're omitted.
  way: Way? = none,            // This is none if the step is common to every answer.
  description: Text = "",
}

// The marks that come before this one in the working. One that's both needed and followed is listed
// twice, but no usable scheme has that.
internal fn Mark.earlier(self) -> List<Text> {
  claim every id: Text { result.has(id) == (@needs.has(id) or @follows.has(id)) }

  @needs.keys() + @follows.keys()
}

pub type Flaw =
  | no_marks
  | too_many_points
  | repeated_id(Text)
  | unknown_mark(mark: Text, unknown: Text)
  | method_with_needs(Text)
  | dependent_without_needs(Text)
  | accuracy_without_method(Text)
  | independent_with_needs(Text)
  | circular(List<Text>)  // Each mark depends on the next, and the last on the first.
  | method_with_follow_through(Text)
  | follows_a_method(mark: Text, source: Text)
  | follow_through_needs_a_result(mark: Text, need: Text)
  | follow_through_needs_its_source(mark: Text, source: Text)
  | implies_without_accuracy(Text)
  | implies_a_result(mark: Text, implied: Text)
  | implies_without_need(mark: Text, implied: Text)
  | only_one_way(Way)
  | unequal_ways(way: Way, points: Int, other: Way, other_points: Int)
  | crosses_ways(mark: Text, named: Text, part: Text)
  | way_left_out(mark: Text, way: Way)

pub Flaw is Shown {
  fn text(self) -> Text {
    match self {
      :no_marks => "the scheme has no marks"
      :too_many_points => "the points add up to more than {Int.max_value()}"
      :repeated_id(id) => "more than one mark is called {id}"
      :unknown_mark(id, unknown) => "{id} names {unknown}, which isn't in the scheme"
      :method_with_needs(id) => "{id} needs other marks, so make it a dependent mark"
      :dependent_without_needs(id) => "{id} is a dependent mark, so it must need another mark"
      :accuracy_without_method(id) =>
        "{id} is an accuracy mark, so it must need a method or dependent mark"
      :independent_with_needs(id) => "{id} is an independent mark, so it can't need other marks"
      :circular(ids) => "circular dependency: {(ids + ids.first_items(1)).join(" -> ")}"
      :method_with_follow_through(id) =>
        "{id} is a mark for a method, which a wrong value never costs, so it can't have follows"
      :follows_a_method(id, source) => "{id} follows {source}, which isn't an accuracy mark"
      :follow_through_needs_a_result(id, need) =>
        "{id} allows follow-through, so it can need only method and dependent marks, and not {need}"
      :follow_through_needs_its_source(id, source) =>
        "{id} follows {source}, but also needs it through other marks, so that slip would cost it"
      :implies_without_accuracy(id) => "{id} isn't an accuracy mark, so it can't imply other marks"
      :implies_a_result(id, implied) =>
        "{id} implies {implied}, which isn't a method or dependent mark"
      :implies_without_need(id, implied) => "{id} implies {implied}, which isn't one of its needs"
      :only_one_way(way) => "part {way.part} has only one way, {way.name}"
      :unequal_ways(way, points, other, other_points) =>
        "the ways of part {way.part} differ in points: "
          + "{way.name} has {points}, but {other.name} has {other_points}"
      :crosses_ways(id, named, part) => "{id} names {named}, which is in another way of part {part}"
      :way_left_out(id, way) =>
        "{id} needs marks in part {way.part}, but none in its way {way.name}"
    }
  }
}

pub data BadScheme { flaws: List<Flaw> }

// Every score keeps a copy of its scheme, so the large fields are Frozen, which copies share.
pub type Scheme {
  pub readonly marks: Frozen<Map<Text, Mark>>,  // by id, in the examiner's order
  pub readonly order: Frozen<List<Text>>,       // the ids, each after those that it depends on
  pub readonly parts: Frozen<Parts>,            // those that can be answered in several ways
  pub readonly available: Int,                  // the points for full marks
}
  claim is_marking_order(@order, @marks)
  claim every id, mark in @marks { mark.id == id }
  claim are_parts_of(@parts, @marks)
  claim ways_are_fair(@marks)
  claim @marks.values().sum(mark => mark.points) <= Int.max_value()
  claim every route: Route {
    if is_route(route, @marks) { @available == points_on(route, @marks.values(), _ => true) }
  }
  claim every _, mark in @marks { mark.follows.is_empty() or needs_no_result(mark, @marks) }
  claim no_follower_rests_on_its_source(@marks)
  claim every _, mark in @marks { implies_own_methods(mark, @marks) }

// The rules for a scheme, as README.md gives them.
pub spec fn is_usable(marks: Map<Text, Mark>) -> Bool {
  marks.size > 0
    and names_are_known(marks)
    and (every ids: List<Text> { not is_circle(ids, marks) })
    and (every _, mark in marks {
      needs_suit_kind(mark, marks)
        and follows_suit_kind(mark, marks)
        and implies_own_methods(mark, marks)
    })
    and no_follower_rests_on_its_source(marks)
    and ways_are_fair(marks)
    and marks.values().sum(mark => mark.points) <= Int.max_value()
}

pub spec fn names_are_known(marks: Map<Text, Mark>) -> Bool {
  every _, mark in marks { knows_names(mark, marks) }
}

pub spec fn knows_names(mark: Mark, marks: Map<Text, Mark>) -> Bool {
  (every id in mark.needs { marks.has(id) })
    and (every id in mark.follows { marks.has(id) })
    and every id in mark.implies { marks.has(id) }
}

// Each mark needs or follows the next, and the last needs or follows the first.
pub spec fn is_circle(ids: [Text], marks: Map<Text, Mark>) -> Bool {
  ids.size > 0 and every at, id in ids {
    marks.has(id) and (marks[id].needs.has(after(ids, at)) or marks[id].follows.has(after(ids, at)))
  }
}

pub spec fn needs_suit_kind(mark: Mark, marks: Map<Text, Mark>) -> Bool {
  match mark.kind {
    :method | :independent => mark.needs.size == 0
    :dependent => mark.needs.size > 0
    :accuracy => any id in mark.needs { marks.has(id) and not marks[id].kind.is_result() }
  }
}

pub spec fn follows_suit_kind(mark: Mark, marks: Map<Text, Mark>) -> Bool {
  mark.follows.size == 0
    or (mark.kind.is_result()
      and needs_no_result(mark, marks)
      and every id in mark.follows { marks.has(id) and marks[id].kind.is_result() })
}

pub spec fn needs_no_result(mark: Mark, marks: Map<Text, Mark>) -> Bool {
  every need in mark.needs { marks.has(need) and not marks[need].kind.is_result() }
}

pub spec fn implies_own_methods(mark: Mark, marks: Map<Text, Mark>) -> Bool {
  every id in mark.implies {
    mark.kind is :accuracy
      and mark.needs.has(id)
      and marks.has(id)
      and marks[id].kind is :method | :dependent
  }
}

pub spec fn no_follower_rests_on_its_source(marks: Map<Text, Mark>) -> Bool {
  every id, mark in marks {
    every source in mark.follows { not rests_on(marks, id, source) }
  }
}

// A number of links in a chain, which has no limit.
pub spec data Length { links: Int }

// Whether `id` is `goal`, or needs it through a chain of any length.
pub spec fn rests_on(marks: Map<Text, Mark>, id: Text, goal: Text) -> Bool {
  any length: Length { rests_on_within(marks, id, goal, length.links) }
}

pub spec fn rests_on_within(marks: Map<Text, Mark>, id: Text, goal: Text, links: Int) -> Bool {
  decreases links

  id == goal
    or (links > 0
      and marks.has(id)
      and any need in marks[id].needs { rests_on_within(marks, need, goal, links - 1) })
}

// Every mark comes once, and after all that it depends on.
pub spec fn is_marking_order(order: [Text], marks: Map<Text, Mark>) -> Bool {
  (every id, _ in marks { order.has(id) }) and every at, id in order {
    marks.has(id)
      and not order[..at].has(id)
      and (every need in marks[id].needs { order[..at].has(need) })
      and every source in marks[id].follows { order[..at].has(source) }
  }
}

// A refusal lists the flaws of just the first check that finds any, so the order of the checks
// decides what an examiner sees. Later checks also rely on earlier ones, as their `require`s say.
pub fn Scheme.new(marks: [Mark]) -> Scheme fails BadScheme {
  claim if succeeds { identical(result.marks.values(), marks) }

  // A scheme is accepted exactly when its ids differ and it keeps the rules.
  claim if succeeds { is_usable(result.marks) }
  claim if fails and index_by_id(marks) returns indexed { not is_usable(indexed) }

  // Each check returns its flaws. The two steps that build something refuse if they can't:
  // `index_by_id` for a repeated id, and `marking_order` for a circle.
  refuse_any(emptiness_flaws(marks))
  by_id = index_by_id(marks)
  refuse_any(unknown_name_flaws(by_id))
  order = marking_order(by_id)
  refuse_any(kind_flaws(by_id))
  refuse_any(follow_through_flaws(by_id))
  refuse_any(defeated_follow_through_flaws(by_id))
  refuse_any(implication_flaws(by_id))
  refuse_any(overflow_flaws(marks))
  parts = ways.parts_of(by_id)
  refuse_any(ways.way_flaws(by_id, parts))
  available = ways.full_marks(by_id, parts)
  Scheme { marks: Frozen.of(by_id), order: Frozen.of(order), parts: Frozen.of(parts), available }
}

fn refuse_any(take flaws: List<Flaw>) {
  if not flaws.is_empty() { fail BadScheme { flaws } }
}

// The checks, in the order that `Scheme.new` makes them. Those on ways are in ways.stet.

fn emptiness_flaws(marks: [Mark]) -> List<Flaw> {
  if marks.is_empty() { [:no_marks] } else { [] }
}

fn index_by_id(marks: [Mark]) -> Map<Text, Mark> {
  claim succeeds == marks.all_distinct(mark => mark.id)
  claim if succeeds { identical(result.values(), marks) }
  claim if succeeds {
    every id, mark in result { mark.id == id }
  }

  var by_id = Map<Text, Mark>(), repeated = Set<Text>()
  for at, mark in marks {
    invariant if repeated.is_empty() { identical(by_id.values(), marks[..at]) }
    invariant every id: Text {
      by_id.has(id) == any earlier in marks[..at] { earlier.id == id }
    }

    invariant repeated.is_empty() == marks[..at].all_distinct(earlier => earlier.id)

    if by_id.has(mark.id) { repeated.add(mark.id) } else { by_id[mark.id] = mark }
  }

  refuse_any(repeated.map(id => Flaw.repeated_id(id)))
  by_id
}

fn unknown_name_flaws(marks: Map<Text, Mark>) -> List<Flaw> {
  claim result.is_empty() == names_are_known(marks)

  var flaws = List<Flaw>()
  for _, mark in marks { flaws.append(unknown_name_flaws_of(mark, marks)) }
  flaws
}

fn unknown_name_flaws_of(mark: Mark, marks: Map<Text, Mark>) -> List<Flaw> {
  claim result.is_empty() == knows_names(mark, marks)

  var unknown = mark.earlier()
  unknown.retain(id => not marks.has(id))
  unknown.append(mark.implies.filter_map(id => if marks.has(id) { none } else { id }))
  Set.of(unknown).map(id => Flaw.unknown_mark(mark.id, id))  // Each is reported once.
}

fn marking_order(marks: Map<Text, Mark>) -> List<Text> {
  proved require names_are_known(marks)
  claim if succeeds { is_marking_order(result, marks) }
  claim succeeds == every ids: List<Text> { not is_circle(ids, marks) }

  links = links_of(marks)
  match ordering.sort(links) {
    :sorted(order) => {
      prove every ids: List<Text> { not is_circle(ids, marks) } by {
        same_circles(ids, links, marks)
        ordering.an_order_rules_out_circles(order, links, ids)
      }

      order
    }
    :cycle(ids) => {
      proof same_circles(ids, links, marks)
      fail BadScheme { flaws: [:circular(ids)] }
    }
  }
}

fn links_of(marks: Map<Text, Mark>) -> ordering.Links {
  claim are_links_of(result, marks)

  var links = ordering.Links()
  links.reserve(marks.size)
  for id, mark in marks {
    invariant every other: Text {
      links.has(other) == (marks.has(other) and not _rest.has(other))
    }

    invariant every done, earlier in links { marks.has(done) and are_earlier(earlier, marks[done]) }

    links[id] = mark.earlier()
  }

  links
}

// Finds marks whose needs don't suit their kind. That usually means that the examiner left a need
// out, and the mark would be earned too freely.
fn kind_flaws(marks: Map<Text, Mark>) -> List<Flaw> {
  proved require names_are_known(marks)
  claim result.is_empty() == every _, mark in marks { needs_suit_kind(mark, marks) }

  var flaws = List<Flaw>()
  for _, mark in marks {
    invariant flaws.is_empty()
      == every id, done in marks { _rest.has(id) or needs_suit_kind(done, marks) }

    match mark.kind {
      :method if not mark.needs.is_empty() => flaws.push(:method_with_needs(mark.id))
      :independent if not mark.needs.is_empty() => flaws.push(:independent_with_needs(mark.id))
      :dependent if mark.needs.is_empty() => flaws.push(:dependent_without_needs(mark.id))
      :accuracy if mark.needs.all(id => marks[id].kind.is_result()) =>
        flaws.push(:accuracy_without_method(mark.id))
      else => {}
    }
  }

  flaws
}

fn follow_through_flaws(marks: Map<Text, Mark>) -> List<Flaw> {
  proved require names_are_known(marks)
  claim result.is_empty() == every _, mark in marks { follows_suit_kind(mark, marks) }

  var flaws = List<Flaw>()
  for _, mark in marks { flaws.append(follow_through_flaws_of(mark, marks)) }
  flaws
}

fn follow_through_flaws_of(mark: Mark, marks: Map<Text, Mark>) -> List<Flaw> {
  proved require knows_names(mark, marks)
  claim result.is_empty() == follows_suit_kind(mark, marks)

  if mark.follows.is_empty() { return [] }
  if not mark.kind.is_result() { return [:method_with_follow_through(mark.id)] }

  var flaws = List<Flaw>()
  for source in mark.follows {
    if not marks[source].kind.is_result() { flaws.push(:follows_a_method(mark.id, source)) }
  }

  // A result that it needed could be spoiled by the very slip that it's meant to survive.
  for need in mark.needs {
    if marks[need].kind.is_result() { flaws.push(:follow_through_needs_a_result(mark.id, need)) }
  }

  flaws
}

// Finds follow-through that a chain of needs could take away again. The search runs forward from
// each source, because few marks need a result, while many may lie behind a follower.
fn defeated_follow_through_flaws(marks: Map<Text, Mark>) -> List<Flaw> {
  claim result.is_empty() == no_follower_rests_on_its_source(marks)

  needed_by = named_by(marks, :needs)
  followed_by = named_by(marks, :follows)
  var flaws = List<Flaw>()
  for source, followers in followed_by {
    invariant flaws.is_empty() == every done, ids in followed_by {
      _rest.has(done) or every id in ids { not rests_on(marks, id, done) }
    }

    resting = marks_resting_on(source, marks, needed_by)
    spec was_empty = flaws.is_empty()
    for at, id in followers {
      invariant flaws.is_empty()
        == (was_empty and every done in followers[..at] { not resting.has(done) })

      if resting.has(id) { flaws.push(:follow_through_needs_its_source(id, source)) }
    }
  }

  flaws
}

type Clause = needs | follows

fn Mark.names(self, clause: Clause) -> read Set<Text> {
  match clause {
    :needs => @needs
    :follows => @follows
  }
}

// For each id, the marks that name it in this clause.
fn named_by(marks: Map<Text, Mark>, clause: Clause) -> Map<Text, List<Text>> {
  claim is_inverse(result, marks, clause)

  var inverse = Map<Text, List<Text>>()
  for id, mark in marks {
    invariant every named: Text {
      every other: Text {
        lists(inverse, named, other)
          == (names(marks, other, clause, named) and not _rest.has(other))
      }
    }

    spec before = inverse
    ids = mark.names(clause)
    for new in ids {
      invariant every named: Text {
        every other: Text {
          lists(inverse, named, other)
            == (lists(before, named, other)
              or (other == id and ids.has(named) and not _rest.has(named)))
        }
      }

      inverse.get_or_insert(new, []).push(id)
    }
  }

  inverse
}

// `source`, and the marks that need it through a chain of any length. They needn't all be lost with
// it, since another way can meet a need.
fn marks_resting_on(
  source: Text,
  marks: Map<Text, Mark>,
  needed_by: Map<Text, List<Text>>,
) -> Set<Text> {
  proved require is_inverse(needed_by, marks, :needs)
  claim every id: Text { result.has(id) == rests_on(marks, id, source) }

  resting = graph.reachable([source], id => needed_by.get(id) else [])
  proof search_finds_all(marks, source, resting)
  proof search_finds_no_more(marks, source, resting.keys(), resting.size)
  resting
}

fn implication_flaws(marks: Map<Text, Mark>) -> List<Flaw> {
  proved require names_are_known(marks)
  claim result.is_empty() == every _, mark in marks { implies_own_methods(mark, marks) }

  var flaws = List<Flaw>()
  for _, mark in marks { flaws.append(implication_flaws_of(mark, marks)) }
  flaws
}

fn implication_flaws_of(mark: Mark, marks: Map<Text, Mark>) -> List<Flaw> {
  proved require knows_names(mark, marks)
  claim result.is_empty() == implies_own_methods(mark, marks)

  if mark.implies.is_empty() { return [] }
  if mark.kind is not :accuracy { return [:implies_without_accuracy(mark.id)] }

  var flaws = List<Flaw>()
  for id in mark.implies {
    if marks[id].kind.is_result() {
      flaws.push(:implies_a_result(mark.id, id))
    } else if not mark.needs.has(id) {
      flaws.push(:implies_without_need(mark.id, id))
    }
  }

  flaws
}

// This covers all the ways together, so no sum of any of the marks can overflow.
fn overflow_flaws(marks: [Mark]) -> List<Flaw> {
  claim result.is_empty() == (marks.sum(mark => mark.points) <= Int.max_value())

  var total = 0
  for mark in marks {
    total = total.checked_add(mark.points) else return [:too_many_points]
  }

  []
}
