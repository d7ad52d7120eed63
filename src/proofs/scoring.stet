// Lemmas for the claims in scoring.stet.
part of scoring

proof fn sound_work_is_complete(
  scheme: Scheme,
  observations: [Observation],
  work: Map<Text, Work>,
) {
  require every id: Text {
    work.has(id) == is_tried(scheme, observations, id)
      and work.has(id) == is_observed(observations, id)
  }

  require every part: Text { not has_problem(scheme, observations, :missing_part(part)) }
  claim is_complete(work, scheme.marks)
}

// Each of the mark's needs was tried, or is in a part where another of them was. Those in one
// way were all tried, or none was.
spec fn has_tried_needs(mark: Mark, marks: Map<Text, Mark>, was_tried: fn(Text) -> Bool) -> Bool {
  (every one in mark.needs {
    every other in mark.needs {
      if marks.has(one) and marks.has(other) and marks[one].way == marks[other].way {
        was_tried(one) == was_tried(other)
      }
    }
  })
    and every need in mark.needs {
      was_tried(need)
        or (marks.has(need) and marks[need].way is some(way) and any other in mark.needs {
          marks.has(other) and is_in_part(marks[other], way.part) and was_tried(other)
        })
    }
}

// This is why a scheme's marks keep to their own ways, and need every way of another part.
proof fn tried_marks_have_tried_needs(marks: Map<Text, Mark>, work: Map<Text, Work>, id: Text) {
  require is_complete(work, marks), marks.has(id), work.has(id)
  require every need in marks[id].needs { marks.has(need) }
  require ways.keeps_to_its_way(marks[id], marks), ways.needs_every_way(marks[id], marks)
  claim has_tried_needs(marks[id], marks, need => work.has(need))
}

// The verdict has the work's merit, and blames just the needs that it should.
spec fn is_true_of(
  id: Text,
  marks: Map<Text, Mark>,
  work: Map<Text, Work>,
  verdicts: Map<Text, Verdict>,
) -> Bool {
  marks.has(id)
    and verdicts.has(id)
    and (every need in marks[id].needs { verdicts.has(need) })
    and are_ways_of(verdicts[id].unmet_ways, verdicts[id].unmet, marks)
    and if work.has(id) {
      is_merit_of(verdicts[id].merit, marks[id], work[id])
        and are_unmet(verdicts[id].unmet, marks[id], marks, verdicts)
    } else {
      verdicts[id].merit is :untried and verdicts[id].unmet.is_empty()
    }
}

spec fn are_unmet(
  unmet: Set<Text>,
  mark: Mark,
  marks: Map<Text, Mark>,
  verdicts: Map<Text, Verdict>,
) -> Bool {
  (every id: Text { unmet.has(id) == is_to_blame(id, mark, marks, verdicts) })
    and unmet.is_empty() == needs_are_met(mark, marks, verdicts)
}

pub proof fn more_marks_meet_more_needs(
  mark: Mark,
  marks: Map<Text, Mark>,
  fewer: Map<Text, Verdict>,
  more: Map<Text, Verdict>,
) {
  require every need in mark.needs {
    if is_earned(fewer, need) { is_earned(more, need) }
  }

  claim every need in mark.needs {
    if is_met(need, mark, marks, fewer) { is_met(need, mark, marks, more) }
  }

  claim if needs_are_met(mark, marks, fewer) { needs_are_met(mark, marks, more) }
}

proof fn stays_true(
  id: Text,
  marks: Map<Text, Mark>,
  work: Map<Text, Work>,
  before: Map<Text, Verdict>,
  after: Map<Text, Verdict>,
) {
  require keeps_verdicts(before, after), is_true_of(id, marks, work, before)
  claim is_true_of(id, marks, work, after)

  if work.has(id) {
    stay_unmet(before[id].unmet, marks[id], marks, before, after)
  }
}

proof fn stay_unmet(
  unmet: Set<Text>,
  mark: Mark,
  marks: Map<Text, Mark>,
  before: Map<Text, Verdict>,
  after: Map<Text, Verdict>,
) {
  require keeps_verdicts(before, after), every need in mark.needs { before.has(need) }
  require are_unmet(unmet, mark, marks, before)
  claim are_unmet(unmet, mark, marks, after)

  more_marks_meet_more_needs(mark, marks, before, after)
  more_marks_meet_more_needs(mark, marks, after, before)
}

proof fn all_stay_true(
  marks: Map<Text, Mark>,
  work: Map<Text, Work>,
  before: Map<Text, Verdict>,
  after: Map<Text, Verdict>,
) {
  require keeps_verdicts(before, after),
    every id, _ in before { is_true_of(id, marks, work, before) }
  claim every id, _ in before { is_true_of(id, marks, work, after) } by {
    stays_true(id, marks, work, before, after)
  }
}

proof fn true_verdict_decides(
  id: Text,
  marks: Map<Text, Mark>,
  work: Map<Text, Work>,
  verdicts: Map<Text, Verdict>,
) {
  require is_true_of(id, marks, work, verdicts)
  claim is_earned(verdicts, id)
    == (work.has(id)
      and (deserves(marks[id], work[id]) or verdicts[id].merit is :implied(_))
      and needs_are_met(marks[id], marks, verdicts))
}

// A need that isn't met may be untried, but then a withheld one in the same part is to blame.
proof fn blame_is_found(mark: Mark, marks: Map<Text, Mark>, verdicts: Map<Text, Verdict>) {
  require every need in mark.needs { marks.has(need) }
  require has_tried_needs(mark, marks, need => is_tried_mark(verdicts, need))
  claim needs_are_met(mark, marks, verdicts)
    or any id in mark.needs { is_to_blame(id, mark, marks, verdicts) }
}

proof fn equal_work_has_equal_merit(merit: Merit, mark: Mark, one: Work, other: Work) {
  require is_merit_of(merit, mark, one), one == other
  claim is_merit_of(merit, mark, other)
}

spec fn names_impliers(
  merit: Merit,
  id: Text,
  marks: Map<Text, Mark>,
  work: Map<Text, Work>,
) -> Bool {
  every answer: Text {
    names_implier(merit, answer) == implies_step(answer, id, marks, work)
  }
}

proof fn an_implier_is_named(
  scheme: Scheme,
  observations: [Observation],
  seen: Observation,
  merit: Merit,
) {
  require scheme.marks.has(seen.mark), is_merit_of(merit, scheme.marks[seen.mark], seen.work)
  require every answer: Text {
    names_implier(merit, answer) == is_implied_by(scheme, observations, seen.mark, answer)
  }

  claim (merit is :implied(_)) == is_implied(scheme, observations, seen.mark)

  prove if merit is :implied(results) {
    is_implied_by(scheme, observations, seen.mark, results.key_at(0))
  }
}
