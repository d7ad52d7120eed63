// The different ways of answering a part of a question, and the checks that make them fair
// alternatives to each other.
import ./scheme { Flaw, Mark, knows_names, names_are_known }

part proofs/ways

// Marks with the same part and name form one way of answering that part.
pub data Way { part: Text, name: Text }

// The ways of each part, by the part's name.
pub type Parts = Map<Text, List<Way>>

// One way for each part, by the part's name.
pub type Route = Map<Text, Way>

pub spec fn is_way(way: Way, marks: Map<Text, Mark>) -> Bool {
  any _, mark in marks { mark.way == way }
}

pub spec fn is_in_part(mark: Mark, part: Text) -> Bool {
  mark.way is some(way) and way.part == part
}

pub spec fn are_parts_of(parts: Parts, marks: Map<Text, Mark>) -> Bool {
  (every _, mark in marks {
    if mark.way is some(way) { parts.has(way.part) and parts[way.part].has(way) }
  })
    and every part, ways in parts {
      ways.size > 0 and every way in ways { way.part == part and is_way(way, marks) }
    }
}

pub spec fn is_route(route: Route, marks: Map<Text, Mark>) -> Bool {
  (every _, mark in marks {
    if mark.way is some(way) { route.has(way.part) }
  }) and every part, way in route { way.part == part and is_way(way, marks) }
}

// A mark that's in no part is on every route.
pub fn is_on(route: Route, mark: Mark) -> Bool {
  claim result
    == (mark.way is none or any part, way in route { mark.way == way and way.part == part })

  way = mark.way else return true
  route.get(way.part) == way
}

// The points of a way's marks that pass the test.
pub spec fn points_in(way: Way, marks: [Mark], passes: fn(Mark) -> Bool) -> Int {
  marks.sum(mark => if mark.way == way and passes(mark) { mark.points } else { 0 })
}

// The points of a route's marks that pass the test.
pub spec fn points_on(route: Route, marks: [Mark], passes: fn(Mark) -> Bool) -> Int {
  marks.sum(mark => if is_on(route, mark) and passes(mark) { mark.points } else { 0 })
}

// The rules for ways, as README.md gives them.
pub spec fn ways_are_fair(marks: Map<Text, Mark>) -> Bool {
  every_way_has_a_rival(marks) and rivals_are_worth_the_same(marks) and every _, mark in marks {
    keeps_to_its_way(mark, marks) and needs_every_way(mark, marks)
  }
}

// Whether these are different ways of the same part.
pub spec fn are_rivals(one: Way?, other: Way?) -> Bool {
  one is some(first) and other is some(second) and first.part == second.part and first != second
}

pub spec fn every_way_has_a_rival(marks: Map<Text, Mark>) -> Bool {
  every _, mark in marks {
    mark.way is none or any _, other in marks { are_rivals(mark.way, other.way) }
  }
}

pub spec fn rivals_are_worth_the_same(marks: Map<Text, Mark>) -> Bool {
  every one: Way {
    every other: Way {
      if is_way(one, marks) and is_way(other, marks) and one.part == other.part {
        points_in(one, marks.values(), _ => true) == points_in(other, marks.values(), _ => true)
      }
    }
  }
}

pub spec fn keeps_to_its_way(mark: Mark, marks: Map<Text, Mark>) -> Bool {
  every id, other in marks {
    if mark.needs.has(id) or mark.follows.has(id) { not are_rivals(mark.way, other.way) }
  }
}

pub spec fn needs_way(mark: Mark, way: Way, marks: Map<Text, Mark>) -> Bool {
  any need in mark.needs { marks.has(need) and marks[need].way == way }
}

// If the mark needs one way of a part that it isn't in, it needs them all.
pub spec fn needs_every_way(mark: Mark, marks: Map<Text, Mark>) -> Bool {
  every need in mark.needs {
    if marks.has(need) and marks[need].way is some(needed) and not is_in_part(mark, needed.part) {
      every way: Way {
        if is_way(way, marks) and way.part == needed.part { needs_way(mark, way, marks) }
      }
    }
  }
}

// For every way, the points of those of its marks that pass the test.
pub fn points_by_way(marks: Map<Text, Mark>, passes: pure fn(Mark) -> Bool) -> Map<Way, Int> {
  proved require marks.values().sum(mark => mark.points) <= Int.max_value()
  claim every way: Way { result.has(way) == is_way(way, marks) }
  claim every way, total in result { total == points_in(way, marks.values(), passes) }

  var totals = Map<Way, Int>()
  for at in 0..marks.size {
    invariant every known: Way {
      totals.has(known) == any done in marks.values()[..at] { done.way == known }
    }

    invariant every known: Way {
      (totals.get(known) else 0) == points_in(known, marks.values()[..at], passes)
    }

    mark = marks.value_at(at)
    way = mark.way else continue
    totals.get_or_insert(way, 0) += if passes(mark) { mark.points } else { 0 }
  }

  totals
}

// The ways that these marks are in.
pub fn ways_of(ids: Set<Text>, marks: Map<Text, Mark>) -> Set<Way> {
  proved require every id in ids { marks.has(id) }
  claim every way: Way {
    result.has(way) == any id in ids { marks[id].way == way }
  }

  var ways = Set<Way>()
  for id in ids {
    invariant every known in ways {
      any other in ids { marks[other].way == known }
    }

    invariant every done in ids {
      if marks[done].way is some(known) { _rest.has(done) or ways.has(known) }
    }

    if marks[id].way is some(way) { ways.add(way) }
  }

  ways
}

pub fn part_names(ways: Set<Way>) -> Set<Text> {
  claim every part: Text {
    result.has(part) == any way in ways { way.part == part }
  }

  Set.of(ways.map(way => way.part))
}

// The first of these ways in each part, by the part's name.
pub fn first_by_part(ways: Set<Way>) -> Map<Text, Way> {
  claim every way in ways { result.has(way.part) }
  claim every part, way in result { way.part == part and ways.has(way) }

  var first = Map<Text, Way>()
  for way in ways {
    if not first.has(way.part) { first[way.part] = way }
  }

  first
}

pub fn parts_of(marks: Map<Text, Mark>) -> Parts {
  claim are_parts_of(result, marks)

  ways = Set.of(marks.filter_map((_, mark) => mark.way))
  prove every way: Way { ways.has(way) == is_way(way, marks) }
  ways.keys().group_by(way => way.part)
}

pub fn way_flaws(marks: Map<Text, Mark>, parts: Parts) -> List<Flaw> {
  proved require names_are_known(marks), are_parts_of(parts, marks)
  proved require marks.values().sum(mark => mark.points) <= Int.max_value()
  claim result.is_empty() == ways_are_fair(marks)

  if parts.is_empty() { return [] }  // This saves looking up every need.

  var flaws = part_flaws(marks, parts)
  spec are_parts_fair = flaws.is_empty()
  for _, mark in marks {
    invariant flaws.is_empty()
      == (are_parts_fair and every id, done in marks {
        _rest.has(id) or (keeps_to_its_way(done, marks) and needs_every_way(done, marks))
      })

    flaws.append(crossings(mark, marks))
    flaws.append(ways_left_out(mark, marks, parts))
  }

  flaws
}

// Checks that each part offers a choice, and that no way is worth more than another.
fn part_flaws(marks: Map<Text, Mark>, parts: Parts) -> List<Flaw> {
  proved require are_parts_of(parts, marks),
    marks.values().sum(mark => mark.points) <= Int.max_value()
  claim result.is_empty() == (every_way_has_a_rival(marks) and rivals_are_worth_the_same(marks))

  points = points_by_way(marks, _ => true)
  proof fair_choices(marks, parts, points)

  var flaws = List<Flaw>()
  for _, ways in parts {
    invariant flaws.is_empty() == every part, done in parts {
      _rest.has(part) or (is_choice(done) and are_level(done, points))
    }

    flaws.append(choice_flaws(ways, points))
  }

  flaws
}

fn choice_flaws(ways: [Way], points: Map<Way, Int>) -> List<Flaw> {
  proved require ways.size > 0, every way in ways { points.has(way) }
  claim result.is_empty() == (is_choice(ways) and are_level(ways, points))

  first = ways[0]
  if ways.all(way => way == first) { return [:only_one_way(first)] }

  ways
    .filter(way => points[way] != points[first])
    .map(way => Flaw.unequal_ways(first, points[first], way, points[way]))
}

fn crossings(mark: Mark, marks: Map<Text, Mark>) -> List<Flaw> {
  proved require knows_names(mark, marks)
  claim result.is_empty() == keeps_to_its_way(mark, marks)

  own = mark.way else return []
  mark.earlier()
    .filter(id => marks[id].way is some(way) and way.part == own.part and way != own)
    .map(id => Flaw.crosses_ways(mark.id, id, own.part))
}

// A student who took a way that the mark needs nothing of could neither meet its needs nor fail
// them. Only a part's first such way is named, or there could be a flaw for every mark and way.
fn ways_left_out(mark: Mark, marks: Map<Text, Mark>, parts: Parts) -> List<Flaw> {
  proved require knows_names(mark, marks), are_parts_of(parts, marks)
  claim result.is_empty() == needs_every_way(mark, marks)

  needed = ways_of(mark.needs, marks)
  proof needs_whole_parts(mark, marks, parts, needed)
  needed_parts = part_names(needed)
  var flaws = List<Flaw>()
  for part in needed_parts {
    invariant flaws.is_empty() == every done in needed {
      _rest.has(done.part)
        or is_in_part(mark, done.part)
        or every way in parts[done.part] { needed.has(way) }
    }

    if mark.way is some(own) and own.part == part { continue }
    if parts[part].first_where(way => not needed.has(way)) is some(left_out) {
      flaws.push(:way_left_out(mark.id, left_out))
    }
  }

  flaws
}

// Any route will do, since a part's ways are all worth the same.
pub fn full_marks(marks: Map<Text, Mark>, parts: Parts) -> Int {
  proved require are_parts_of(parts, marks), rivals_are_worth_the_same(marks)
  proved require marks.values().sum(mark => mark.points) <= Int.max_value()
  claim every other: Route {
    if is_route(other, marks) { result == points_on(other, marks.values(), _ => true) }
  }

  var route = Route()
  for part, ways in parts {
    invariant every done, _ in parts { _rest.has(done) or route.has(done) }

    route[part] = ways[0]
  }

  prove is_route(route, marks)
  prove every other: Route {
    if is_route(other, marks) {
      points_on(route, marks.values(), _ => true) == points_on(other, marks.values(), _ => true)
    }
  } by {
    routes_are_worth_the_same(marks, route, other)
  }

  route_points(route, marks)
}

fn route_points(route: Route, marks: Map<Text, Mark>) -> Int {
  proved require marks.values().sum(mark => mark.points) <= Int.max_value()
  claim result == points_on(route, marks.values(), _ => true)

  var total = 0
  for _, mark in marks {
    total += if is_on(route, mark) { mark.points } else { 0 }
  }

  total
}
