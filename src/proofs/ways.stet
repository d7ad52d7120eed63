// Lemmas for the claims in ways.stet.
part of ways

// The points on a route, leaving out the parts that aren't listed.
spec fn points_within(parts: [Text], route: Route, marks: [Mark], passes: fn(Mark) -> Bool) -> Int {
  marks.sum(mark => if is_within(parts, mark) and is_on(route, mark) and passes(mark) {
    mark.points
  } else {
    0
  })
}

spec fn is_within(parts: [Text], mark: Mark) -> Bool {
  way = mark.way else return true
  parts.has(way.part)
}

proof fn one_more_part(
  parts: [Text],
  count: Int,
  route: Route,
  marks: [Mark],
  passes: fn(Mark) -> Bool,
) {
  require 0 <= count < parts.size, not parts[..count].has(parts[count])
  require route.has(parts[count]), route[parts[count]].part == parts[count]
  claim points_within(parts[..count + 1], route, marks, passes)
    == points_within(parts[..count], route, marks, passes)
      + points_in(route[parts[count]], marks, passes)

  if marks.size > 0 {
    one_more_part(parts, count, route, marks[..marks.size - 1], passes)
  }
}

proof fn no_more_so_far(
  marks: [Mark],
  low: Route,
  in_low: fn(Mark) -> Bool,
  high: Route,
  in_high: fn(Mark) -> Bool,
  count: Int,
) {
  require 0 <= count <= low.size
  require every mark in marks {
    if mark.way is none and in_low(mark) { in_high(mark) }
  }

  require every part, way in low {
    way.part == part
      and high.has(part)
      and high[part].part == part
      and points_in(way, marks, in_low) <= points_in(high[part], marks, in_high)
  }

  claim points_within(low.keys()[..count], low, marks, in_low)
    <= points_within(low.keys()[..count], high, marks, in_high)

  if count > 0 {
    no_more_so_far(marks, low, in_low, high, in_high, count - 1)
    one_more_part(low.keys(), count - 1, low, marks, in_low)
    one_more_part(low.keys(), count - 1, high, marks, in_high)
  }
}

// Two routes' totals compare as their parts do.
pub proof fn no_more_in_all(
  marks: Map<Text, Mark>,
  low: Route,
  in_low: fn(Mark) -> Bool,
  high: Route,
  in_high: fn(Mark) -> Bool,
) {
  require is_route(low, marks), is_route(high, marks)
  require every _, mark in marks {
    if mark.way is none and in_low(mark) { in_high(mark) }
  }

  require every part, way in low {
    if high.has(part) {
      points_in(way, marks.values(), in_low) <= points_in(high[part], marks.values(), in_high)
    }
  }

  claim points_on(low, marks.values(), in_low) <= points_on(high, marks.values(), in_high)

  no_more_so_far(marks.values(), low, in_low, high, in_high, low.size)
  prove every mark in marks.values() { is_within(low.keys()[..low.size], mark) }
}

proof fn routes_are_worth_the_same(marks: Map<Text, Mark>, one: Route, other: Route) {
  require is_route(one, marks), is_route(other, marks), rivals_are_worth_the_same(marks)
  claim points_on(one, marks.values(), _ => true) == points_on(other, marks.values(), _ => true)

  no_more_in_all(marks, one, _ => true, other, _ => true)
  no_more_in_all(marks, other, _ => true, one, _ => true)  // Neither is worth more.
}

spec fn is_choice(ways: [Way]) -> Bool {
  any way in ways { way != ways[0] }
}

spec fn are_level(ways: [Way], points: Map<Way, Int>) -> Bool {
  every way in ways { points.get(way) == points.get(ways[0]) }
}

proof fn fair_choices(marks: Map<Text, Mark>, parts: Parts, points: Map<Way, Int>) {
  require are_parts_of(parts, marks)
  require every way: Way { points.has(way) == is_way(way, marks) }
  require every way, total in points { total == points_in(way, marks.values(), _ => true) }
  claim every_way_has_a_rival(marks) == every _, ways in parts { is_choice(ways) }
  claim rivals_are_worth_the_same(marks) == every _, ways in parts { are_level(ways, points) }
}

proof fn needs_whole_parts(mark: Mark, marks: Map<Text, Mark>, parts: Parts, needed: Set<Way>) {
  require are_parts_of(parts, marks),
    every way: Way { needed.has(way) == needs_way(mark, way, marks) }
  claim every way in needed { parts.has(way.part) }
  claim needs_every_way(mark, marks) == every one in needed {
    is_in_part(mark, one.part)
      or (parts.has(one.part) and every way in parts[one.part] { needed.has(way) })
  }
}
