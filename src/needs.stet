// Decides whether a mark's needs are met, and which of them are to blame if they aren't.
import ./scheme { Mark }
import ./verdicts { Verdict, is_earned, is_tried_mark, keeps_verdicts }
import ./ways { Way, is_in_part, needs_way, part_names, ways_of }

// The rules

pub spec fn needs_are_met(
  mark: Mark,
  marks: Map<Text, Mark>,
  verdicts: Map<Text, Verdict>,
) -> Bool {
  every need in mark.needs { is_met(need, mark, marks, verdicts) }
}

// A need in a part is met by any one of its ways. In a mark's own part, only its own way can do so,
// since it needs nothing of the others.
pub spec fn is_met(
  need: Text,
  mark: Mark,
  marks: Map<Text, Mark>,
  verdicts: Map<Text, Verdict>,
) -> Bool {
  if marks.has(need) and marks[need].way is some(needed) {
    any way: Way {
      way.part == needed.part and meets_needs(way, mark, marks, verdicts)
    }
  } else {
    is_earned(verdicts, need)
  }
}

// The mark has needs in this way, and all of them were earned.
pub spec fn meets_needs(
  way: Way,
  mark: Mark,
  marks: Map<Text, Mark>,
  verdicts: Map<Text, Verdict>,
) -> Bool {
  needs_way(mark, way, marks) and every need in mark.needs {
    if marks.has(need) and marks[need].way == way { is_earned(verdicts, need) }
  }
}

pub spec fn is_to_blame(
  id: Text,
  mark: Mark,
  marks: Map<Text, Mark>,
  verdicts: Map<Text, Verdict>,
) -> Bool {
  mark.needs.has(id)
    and is_tried_mark(verdicts, id)
    and not is_earned(verdicts, id)
    and not is_met(id, mark, marks, verdicts)
}

pub spec fn are_unmet(
  unmet: Set<Text>,
  mark: Mark,
  marks: Map<Text, Mark>,
  verdicts: Map<Text, Verdict>,
) -> Bool {
  (every id: Text { unmet.has(id) == is_to_blame(id, mark, marks, verdicts) })
    and unmet.is_empty() == needs_are_met(mark, marks, verdicts)
}

// Whether `by_id` has the way of each of these marks that has one, and nothing else.
pub spec fn are_ways_of(by_id: Map<Text, Way>, ids: Set<Text>, marks: Map<Text, Mark>) -> Bool {
  (every id, _ in by_id { ids.has(id) })
    and every id in ids { marks.has(id) and by_id.get(id) == marks[id].way }
}

// Finding the needs that are to blame

// A withheld need is excused if the mark's needs in some tried way of its part were all earned.
pub fn unmet_needs(mark: Mark, marks: Map<Text, Mark>, verdicts: Map<Text, Verdict>) -> Set<Text> {
  proved require every need in mark.needs { marks.has(need) and verdicts.has(need) }
  proved require has_tried_needs(mark, marks, need => is_tried_mark(verdicts, need))
  claim are_unmet(result, mark, marks, verdicts)

  proof blame_is_found(mark, marks, verdicts)
  var unmet = mark.needs.filter(need => verdicts[need].is_withheld())
  prove every id: Text {
    unmet.has(id)
      == (mark.needs.has(id) and is_tried_mark(verdicts, id) and not is_earned(verdicts, id))
  }

  if unmet.any(need => marks[need].way is not none) {
    met = met_parts(mark, marks, verdicts)
    prove every need in mark.needs {
      if marks[need].way is some(way) { met.has(way.part) == is_met(need, mark, marks, verdicts) }
    }

    unmet = unmet.filter(need => not (marks[need].way is some(way) and met.has(way.part)))
  }

  prove every id: Text { unmet.has(id) == is_to_blame(id, mark, marks, verdicts) }
  prove if not unmet.is_empty() { is_to_blame(unmet.key_at(0), mark, marks, verdicts) }
  unmet
}

// The parts that have a way which meets the mark's needs.
fn met_parts(mark: Mark, marks: Map<Text, Mark>, verdicts: Map<Text, Verdict>) -> Set<Text> {
  proved require every need in mark.needs { marks.has(need) }
  claim every part: Text {
    result.has(part)
      == any way: Way { way.part == part and meets_needs(way, mark, marks, verdicts) }
  }

  spoiled = ways_of(mark.needs.filter(need => not is_earned(verdicts, need)), marks)
  whole = ways_of(mark.needs, marks).difference(spoiled)
  part_names(whole)
}

pub fn ways_by_id(ids: Set<Text>, marks: Map<Text, Mark>) -> Map<Text, Way> {
  proved require every id in ids { marks.has(id) }
  claim are_ways_of(result, ids, marks)

  var by_id = Map<Text, Way>()
  for id in ids {
    invariant every done, _ in by_id { ids.has(done) and not _rest.has(done) }
    invariant every done in ids { _rest.has(done) or by_id.get(done) == marks[done].way }

    if marks[id].way is some(way) { by_id[id] = way }
  }

  by_id
}

// Each of the mark's needs was tried, or is in a part where another of them was. Those in one
// way were all tried, or none was.
pub spec fn has_tried_needs(
  mark: Mark,
  marks: Map<Text, Mark>,
  was_tried: fn(Text) -> Bool,
) -> Bool {
  (every one in mark.needs {
    every other in mark.needs {
      if marks.has(one) and marks.has(other) and marks[one].way == marks[other].way {
        was_tried(one) == was_tried(other)
      }
    }
  })
    and every need in mark.needs {
      was_tried(need)
        or (marks.has(need) and marks[need].way is some(way) and any other in mark.needs {
          marks.has(other) and is_in_part(marks[other], way.part) and was_tried(other)
        })
    }
}

// Lemmas

// A need that isn't met may be untried, but then a withheld one in the same part is to blame.
proof fn blame_is_found(mark: Mark, marks: Map<Text, Mark>, verdicts: Map<Text, Verdict>) {
  require every need in mark.needs { marks.has(need) }
  require has_tried_needs(mark, marks, need => is_tried_mark(verdicts, need))
  claim needs_are_met(mark, marks, verdicts)
    or any id in mark.needs { is_to_blame(id, mark, marks, verdicts) }
}

pub proof fn more_marks_meet_more_needs(
  mark: Mark,
  marks: Map<Text, Mark>,
  fewer: Map<Text, Verdict>,
  more: Map<Text, Verdict>,
) {
  require every need in mark.needs {
    if is_earned(fewer, need) { is_earned(more, need) }
  }

  claim every need in mark.needs {
    if is_met(need, mark, marks, fewer) { is_met(need, mark, marks, more) }
  }

  claim if needs_are_met(mark, marks, fewer) { needs_are_met(mark, marks, more) }
}

pub proof fn stay_unmet(
  unmet: Set<Text>,
  mark: Mark,
  marks: Map<Text, Mark>,
  before: Map<Text, Verdict>,
  after: Map<Text, Verdict>,
) {
  require keeps_verdicts(before, after), every need in mark.needs { before.has(need) }
  require are_unmet(unmet, mark, marks, before)
  claim are_unmet(unmet, mark, marks, after)

  more_marks_meet_more_needs(mark, marks, before, after)
  more_marks_meet_more_needs(mark, marks, after, before)
}
