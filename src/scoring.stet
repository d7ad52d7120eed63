// Turns one student's observations into a score. observations.stet checks them, judging.stet gives
// each mark its verdict, and counted_ways.stet chooses the ways that count. The claims on `score`
// say what all of that comes to.
import ./counted_ways { are_best_ways, best_ways, names_counted_way, set_aside, stay_best }
import ./implication { has_credit, is_implied, is_implied_by, same_impliers }
import ./judging { all_stay_true, is_true_of, judge_all, names_impliers }
import ./needs { are_ways_of, is_to_blame, needs_are_met }
import ./observations { BadObservations, Problem, has_problem, work_by_mark }
import ./scheme { Mark, Scheme }
import ./verdicts { Merit, Verdict, is_earned, is_given, is_merit_of, is_tried_mark, names_implier }
import ./ways { Route, is_on, is_route }
import ./work { Observation, Work, deserves, is_complete, is_observed, is_tried }

part proofs/scoring

// Only `score` can make one, so its verdicts and its total always belong to its scheme.
pub type Score {
  pub readonly scheme: Scheme,
  pub readonly verdicts: Map<Text, Verdict>,  // by id
  pub readonly counted: Route,                // the way that counts for each part
  // The student's total, which is the points of the marks that were given. Despite its name, it
  // leaves out marks that were set aside, though `is_earned` is true of those.
  pub readonly earned: Int,
}
  claim every id, _ in @scheme.marks { @verdicts.has(id) }
  claim @earned == @scheme.marks.values().sum(mark => points_given(@verdicts, mark))
  claim is_route(@counted, @scheme.marks)
  claim every id, mark in @scheme.marks { names_counted_way(@verdicts[id], mark, @counted) }

// Whether the mark was earned, and is in no way or in one that counts.
pub fn Score.is_given(self, id: Str) -> Bool { is_given(@verdicts, id) }

// Whether the mark was given or set aside.
pub fn Score.is_earned(self, id: Str) -> Bool { is_earned(@verdicts, id) }

// Whether the mark was earned in a way that doesn't count.
pub fn Score.is_set_aside(self, id: Str) -> Bool {
  @verdicts.get(id) is some(verdict) and verdict.is_set_aside()
}

// The name of the way that counts, or none if the scheme has no such part.
pub fn Score.counted_way(self, part: Str) -> Text? {
  claim (result is not none) == @scheme.parts.has(part)
  claim if result is some(name) { @counted.has(part) and name == @counted[part].name }

  @counted.get(part)?.name
}

// Whether the mark is common to every answer, or is in a way that was tried.
pub fn Score.is_tried(self, id: Str) -> Bool { is_tried_mark(@verdicts, id) }

// What the mark with this id added to the total.
pub fn Score.points(self, id: Str) -> Int {
  require @scheme.marks.has(id)
  claim result == if @is_given(id) { @scheme.marks[id].points } else { 0 }

  points_given(@verdicts, @scheme.marks[id])
}

// A mark that was set aside adds nothing.
fn points_given(verdicts: Map<Text, Verdict>, mark: Mark) -> Int {
  if is_given(verdicts, mark.id) { mark.points } else { 0 }
}

pub fn score(scheme: Scheme, observations: [Observation]) -> Score fails BadObservations {
  // A student is refused exactly when the observations have a problem, and none is made up.
  claim if succeeds {
    every problem: Problem { not has_problem(scheme, observations, problem) }
  }

  claim if fails BadObservations { problems } {
    problems.size > 0 and every problem in problems { has_problem(scheme, observations, problem) }
  }

  claim if succeeds { identical(result.scheme, scheme) }

  // Every mark is decided from an observation of its step, unless its way wasn't tried.
  claim if succeeds {
    every id, _ in scheme.marks {
      result.verdicts.has(id)
        and is_observed(observations, id) == is_tried(scheme, observations, id)
        and is_observed(observations, id) == (result.verdicts[id].merit is not :untried)
    }
  }

  // A mark is earned exactly when its work deserves it or is implied, and its needs are met.
  claim if succeeds {
    every seen in observations {
      scheme.marks.has(seen.mark)
        and result.is_earned(seen.mark)
          == (has_credit(scheme, observations, seen)
            and needs_are_met(scheme.marks[seen.mark], scheme.marks, result.verdicts))
    }
  }

  // An earned mark is given if its way counts, or it has none. Otherwise it's set aside.
  claim if succeeds {
    every id, mark in scheme.marks {
      result.is_given(id) == (result.is_earned(id) and is_on(result.counted, mark))
        and result.is_set_aside(id) == (result.is_earned(id) and not is_on(result.counted, mark))
    }
  }

  claim if succeeds { are_best_ways(result.counted, scheme.marks, result.verdicts) }

  // The total has each given mark's points once, and nothing for any other mark.
  claim if succeeds {
    result.earned
      == scheme.marks.values().sum(mark => if result.is_given(mark.id) { mark.points } else { 0 })
  }

  // A verdict says what was observed, and names just the wrong values that decided it.
  claim if succeeds {
    every seen in observations {
      is_merit_of(result.verdicts[seen.mark].merit, scheme.marks[seen.mark], seen.work)
    }
  }

  // A verdict names exactly the results that imply its mark.
  claim if succeeds {
    every id, _ in scheme.marks {
      every answer: Text {
        names_implier(result.verdicts[id].merit, answer)
          == is_implied_by(scheme, observations, id, answer)
      }
    }
  }

  // A verdict blames exactly the needs that were withheld, and that no other way made up for.
  claim if succeeds {
    every id, mark in scheme.marks {
      are_ways_of(result.verdicts[id].unmet_ways, result.verdicts[id].unmet, scheme.marks)
        and every other: Text {
          result.verdicts[id].unmet.has(other)
            == (result.is_tried(id) and is_to_blame(other, mark, scheme.marks, result.verdicts))
        }
    }
  }

  work = work_by_mark(scheme, observations)
  proof sound_work_is_complete(scheme, observations, work)
  marked = score_work(scheme, work)
  prove every id, mark in scheme.marks {
    marked.is_earned(id)
      == (work.has(id)
        and (deserves(mark, work[id]) or marked.verdicts[id].merit is :implied(_))
        and needs_are_met(mark, scheme.marks, marked.verdicts))
  } by {
    true_verdict_decides(id, scheme.marks, work, marked.verdicts)
  }

  prove every seen in observations {
    is_merit_of(marked.verdicts[seen.mark].merit, scheme.marks[seen.mark], seen.work)
  } by {
    equal_work_has_equal_merit(
      marked.verdicts[seen.mark].merit,
      scheme.marks[seen.mark],
      work[seen.mark],
      seen.work,
    )
  }

  proof same_impliers(scheme, observations, work)
  prove every seen in observations {
    (marked.verdicts[seen.mark].merit is :implied(_)) == is_implied(scheme, observations, seen.mark)
  } by {
    an_implier_is_named(scheme, observations, seen, marked.verdicts[seen.mark].merit)
  }

  marked
}

fn score_work(scheme: Scheme, work: Map<Text, Work>) -> Score {
  proved require is_complete(work, scheme.marks)
  claim identical(result.scheme, scheme)
  claim every id, _ in scheme.marks { is_true_of(id, scheme.marks, work, result.verdicts) }
  claim every id, _ in scheme.marks {
    names_impliers(result.verdicts[id].merit, id, scheme.marks, work)
  }

  claim are_best_ways(result.counted, scheme.marks, result.verdicts)

  var verdicts = judge_all(scheme, work)
  counted = best_ways(scheme.marks, verdicts)
  spec judged = verdicts
  set_aside(edit verdicts, scheme.marks, counted)
  proof all_stay_true(scheme.marks, work, judged, verdicts)
  proof stay_best(counted, scheme.marks, judged, verdicts)
  Score { scheme, earned: total_given(scheme, verdicts), verdicts, counted }
}

// This can't overflow, since the scheme's points add up to an Int.
fn total_given(scheme: Scheme, verdicts: Map<Text, Verdict>) -> Int {
  claim result == scheme.marks.values().sum(mark => points_given(verdicts, mark))

  var total = 0
  for _, mark in scheme.marks { total += points_given(verdicts, mark) }
  total
}
