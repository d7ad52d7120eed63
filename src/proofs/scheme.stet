// Lemmas for the claims in scheme.stet.
part of scheme

spec fn are_links_of(links: ordering.Links, marks: Map<Text, Mark>) -> Bool {
  (every id: Text { links.has(id) == marks.has(id) })
    and every id, mark in marks { are_earlier(links[id], mark) }
}

spec fn are_earlier(ids: [Text], mark: Mark) -> Bool {
  every id: Text { ids.has(id) == (mark.needs.has(id) or mark.follows.has(id)) }
}

proof fn same_circles(ids: [Text], links: ordering.Links, marks: Map<Text, Mark>) {
  require are_links_of(links, marks)
  claim is_circle(ids, marks) == ordering.is_circle(ids, links)
}

spec fn is_inverse(inverse: Map<Text, List<Text>>, marks: Map<Text, Mark>, clause: Clause) -> Bool {
  every named: Text {
    every id: Text { lists(inverse, named, id) == names(marks, id, clause, named) }
  }
}

spec fn lists(inverse: Map<Text, List<Text>>, named: Text, id: Text) -> Bool {
  inverse.has(named) and inverse[named].has(id)
}

spec fn names(marks: Map<Text, Mark>, id: Text, clause: Clause, named: Text) -> Bool {
  marks.has(id) and marks[id].names(clause).has(named)
}

// Whether `resting` has every mark that needs one of its marks.
spec fn is_closed(resting: Set<Text>, marks: Map<Text, Mark>) -> Bool {
  every id, mark in marks {
    every need in mark.needs { resting.has(id) or not resting.has(need) }
  }
}

proof fn search_finds_all(marks: Map<Text, Mark>, source: Text, resting: Set<Text>) {
  require resting.has(source), is_closed(resting, marks)
  claim every id: Text { resting.has(id) or not rests_on(marks, id, source) }

  prove every id: Text {
    every length: Length {
      resting.has(id) or not rests_on_within(marks, id, source, length.links)
    }
  } by {
    search_finds(marks, source, resting, id, length.links)
  }
}

proof fn search_finds(
  marks: Map<Text, Mark>,
  source: Text,
  resting: Set<Text>,
  id: Text,
  links: Int,
) {
  require resting.has(source), is_closed(resting, marks)
  decreases links
  claim resting.has(id) or not rests_on_within(marks, id, source, links)

  if links > 0 and marks.has(id) {
    prove every need in marks[id].needs {
      resting.has(need) or not rests_on_within(marks, need, source, links - 1)
    } by {
      search_finds(marks, source, resting, need, links - 1)
    }
  }
}

proof fn search_finds_no_more(marks: Map<Text, Mark>, source: Text, found: [Text], count: Int) {
  require 0 <= count <= found.size
  require every at, id in found {
    id == source or (marks.has(id) and any earlier in 0..at { marks[id].needs.has(found[earlier]) })
  }

  claim every at in 0..count { rests_on_within(marks, found[at], source, count) }
  claim every id in found[..count] { rests_on(marks, id, source) }

  if count > 0 { search_finds_no_more(marks, source, found, count - 1) }
}
