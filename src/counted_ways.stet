// Chooses the way that counts for each part, and sets aside the marks of its other ways.
import ./scheme { Mark }
import ./verdicts { Verdict, is_earned, is_tried_mark, keeps_verdicts }
import ./ways { Route, Way, is_on, is_route, points_by_way, points_in }

// The rules

// Each part's way was tried, and no other tried way earned more, or as much with an earlier name.
pub spec fn are_best_ways(
  counted: Route,
  marks: Map<Text, Mark>,
  verdicts: Map<Text, Verdict>,
) -> Bool {
  (every part, way in counted {
    way.part == part and any id, mark in marks { mark.way == way and is_tried_mark(verdicts, id) }
  })
    and every id, mark in marks {
      if mark.way is some(way) and is_tried_mark(verdicts, id) {
        counted.has(way.part) and is_no_worse(counted[way.part], way, marks, verdicts)
      }
    }
}

pub spec fn is_no_worse(
  way: Way,
  other: Way,
  marks: Map<Text, Mark>,
  verdicts: Map<Text, Verdict>,
) -> Bool {
  lead = earned_in(way, marks, verdicts) - earned_in(other, marks, verdicts)
  lead > 0 or (lead == 0 and way.name <= other.name)
}

pub spec fn earned_in(way: Way, marks: Map<Text, Mark>, verdicts: Map<Text, Verdict>) -> Int {
  points_in(way, marks.values(), mark => is_earned(verdicts, mark.id))
}

// The verdict names the way that counts just when the mark is in another way of its part.
pub spec fn names_counted_way(verdict: Verdict, mark: Mark, counted: Route) -> Bool {
  if mark.way is some(way) and not is_on(counted, mark) {
    counted.has(way.part) and verdict.counts_instead == counted[way.part].name
  } else {
    verdict.counts_instead is none
  }
}

// Choosing

// Chooses each part's tried way with the most points. Needs don't depend on the choice, so it can
// wait until every mark is judged, even where two parts need each other's marks.
pub fn best_ways(marks: Map<Text, Mark>, verdicts: Map<Text, Verdict>) -> Route {
  proved require marks.values().sum(mark => mark.points) <= Int.max_value()
  claim are_best_ways(result, marks, verdicts)

  points = points_by_way(marks, mark => is_earned(verdicts, mark.id))
  prove every way, total in points { total == earned_in(way, marks, verdicts) }
  var best = Route()
  for id, mark in marks {
    invariant every part, leader in best {
      leader.part == part and points.has(leader) and any other_id, other in marks {
        other.way == leader and is_tried_mark(verdicts, other_id)
      }
    }

    invariant every done, other in marks {
      if other.way is some(rival) and is_tried_mark(verdicts, done) and not _rest.has(done) {
        best.has(rival.part) and is_no_worse(best[rival.part], rival, marks, verdicts)
      }
    }

    way = mark.way else continue
    if not is_tried_mark(verdicts, id) { continue }
    if best.get(way.part) is some(leader) and not beats(way, leader, points) { continue }

    best[way.part] = way
  }

  best
}

// Text compares by its UTF-8 bytes, which are in the order of its code points.
fn beats(way: Way, other: Way, points: Map<Way, Int>) -> Bool {
  proved require points.has(way), points.has(other)

  if points[way] == points[other] { way.name < other.name } else { points[way] > points[other] }
}

pub fn set_aside(edit verdicts: Map<Text, Verdict>, marks: Map<Text, Mark>, counted: Route) {
  proved require is_route(counted, marks)
  proved require every id, _ in marks { verdicts.has(id) and verdicts[id].counts_instead is none }
  claim keeps_verdicts(old verdicts, verdicts)
  claim every id, mark in marks {
    verdicts.has(id) and names_counted_way(verdicts[id], mark, counted)
  }

  for id, mark in marks {
    invariant keeps_verdicts(old verdicts, verdicts)
    invariant every other_id, other in marks {
      verdicts.has(other_id)
        and if _rest.has(other_id) {
          verdicts[other_id].counts_instead is none
        } else {
          names_counted_way(verdicts[other_id], other, counted)
        }
    }

    if mark.way is some(way) and counted[way.part] != way {
      verdicts[id].counts_instead = counted[way.part].name
    }
  }
}

// Setting marks aside doesn't change which ways are best.
pub proof fn stay_best(
  counted: Route,
  marks: Map<Text, Mark>,
  before: Map<Text, Verdict>,
  after: Map<Text, Verdict>,
) {
  require keeps_verdicts(before, after), are_best_ways(counted, marks, before)
  require every id, mark in marks { mark.id == id and before.has(id) }
  claim are_best_ways(counted, marks, after)

  prove every mark in marks.values() { is_earned(before, mark.id) == is_earned(after, mark.id) }
}
