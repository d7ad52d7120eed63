// Turns one student's observations into marks, each with its reason.
import ./counted_ways { are_best_ways, best_ways, names_counted_way, set_aside, stay_best }
import ./implication {
  are_impliers, has_credit, implied_steps, implies_step, is_implied, is_implied_by, same_impliers,
}
import ./observations { BadObservations, Problem, has_problem, work_by_mark }
import ./scheme { Mark, Scheme }
import ./verdicts {
  Merit, Verdict, is_earned, is_given, is_merit_of, is_tried_mark, keeps_verdicts, merit_of,
}
import ./ways {
  Route, Way, is_in_part, is_on, is_route, needs_way, part_names, points_by_way, points_in, ways_of,
}
import ./work { Observation, Work, deserves, is_complete, is_observed, is_tried }

part proofs/scoring

// Only `score` can make one, so its verdicts and its total always belong to its scheme.
pub type Score {
  pub readonly scheme: Scheme,
  pub readonly verdicts: Map<Text, Verdict>,  // by id
  pub readonly counted: Route,                // the way that counts for each part
  pub readonly earned: Int,                   // the points of the marks that were given
}
  claim every id, _ in @scheme.marks { @verdicts.has(id) }
  claim @earned == @scheme.marks.values().sum(mark => points_earned(@verdicts, mark))
  claim is_route(@counted, @scheme.marks)
  claim every id, mark in @scheme.marks { names_counted_way(@verdicts[id], mark, @counted) }

pub fn Score.is_given(self, id: Str) -> Bool { is_given(@verdicts, id) }

// Whether the mark was given or set aside.
pub fn Score.is_earned(self, id: Str) -> Bool { is_earned(@verdicts, id) }

// Whether the mark was earned in a way that doesn't count.
pub fn Score.is_set_aside(self, id: Str) -> Bool {
  @verdicts.get(id) is some(verdict) and verdict.is_set_aside()
}

// The name of the way that counts, or none if the scheme has no such part.
pub fn Score.counted_way(self, part: Str) -> Text? {
  claim (result is not none) == @scheme.parts.has(part)
  claim if result is some(name) { @counted.has(part) and name == @counted[part].name }

  @counted.get(part)?.name
}

// Whether the mark is common to every answer, or is in a way that was tried.
pub fn Score.is_tried(self, id: Str) -> Bool { is_tried_mark(@verdicts, id) }

// What the mark with this id added to the total.
pub fn Score.points(self, id: Str) -> Int {
  require @scheme.marks.has(id)
  claim result == if @is_given(id) { @scheme.marks[id].points } else { 0 }

  points_earned(@verdicts, @scheme.marks[id])
}

fn points_earned(verdicts: Map<Text, Verdict>, mark: Mark) -> Int {
  if is_given(verdicts, mark.id) { mark.points } else { 0 }
}

pub fn score(scheme: Scheme, observations: [Observation]) -> Score fails BadObservations {
  // A student is refused exactly when the observations have a problem, and none is made up.
  claim if succeeds {
    every problem: Problem { not has_problem(scheme, observations, problem) }
  }

  claim if fails BadObservations { problems } {
    problems.size > 0 and every problem in problems { has_problem(scheme, observations, problem) }
  }

  claim if succeeds { identical(result.scheme, scheme) }

  // Every mark is decided from an observation of its step, unless its way wasn't tried.
  claim if succeeds {
    every id, _ in scheme.marks {
      result.verdicts.has(id)
        and is_observed(observations, id) == is_tried(scheme, observations, id)
        and is_observed(observations, id) == (result.verdicts[id].merit is not :untried)
    }
  }

  // A mark is earned exactly when its work deserves it or is implied, and its needs are met.
  claim if succeeds {
    every seen in observations {
      scheme.marks.has(seen.mark)
        and result.is_earned(seen.mark)
          == (has_credit(scheme, observations, seen)
            and needs_are_met(scheme.marks[seen.mark], scheme.marks, result.verdicts))
    }
  }

  // An earned mark is given if its way counts, or it has none. Otherwise it's set aside.
  claim if succeeds {
    every id, mark in scheme.marks {
      result.is_given(id) == (result.is_earned(id) and is_on(result.counted, mark))
        and result.is_set_aside(id) == (result.is_earned(id) and not is_on(result.counted, mark))
    }
  }

  claim if succeeds { are_best_ways(result.counted, scheme.marks, result.verdicts) }

  // Each mark counts once: it's either earned or lost.
  claim if succeeds {
    result.earned
      == scheme.marks.values().sum(mark => if result.is_given(mark.id) { mark.points } else { 0 })
  }

  // A verdict says what was observed, and names just the wrong values that decided it.
  claim if succeeds {
    every seen in observations {
      is_merit_of(result.verdicts[seen.mark].merit, scheme.marks[seen.mark], seen.work)
    }
  }

  // A verdict names exactly the results that imply its mark.
  claim if succeeds {
    every id, _ in scheme.marks {
      every answer: Text {
        names_implier(result.verdicts[id].merit, answer)
          == is_implied_by(scheme, observations, id, answer)
      }
    }
  }

  // A verdict blames exactly the needs that were withheld, and that no other way made up for.
  claim if succeeds {
    every id, mark in scheme.marks {
      are_ways_of(result.verdicts[id].unmet_ways, result.verdicts[id].unmet, scheme.marks)
        and every other: Text {
          result.verdicts[id].unmet.has(other)
            == (result.is_tried(id) and is_to_blame(other, mark, scheme.marks, result.verdicts))
        }
    }
  }

  work = work_by_mark(scheme, observations)
  proof sound_work_is_complete(scheme, observations, work)
  marked = score_work(scheme, work)
  prove every id, mark in scheme.marks {
    marked.is_earned(id)
      == (work.has(id)
        and (deserves(mark, work[id]) or marked.verdicts[id].merit is :implied(_))
        and needs_are_met(mark, scheme.marks, marked.verdicts))
  } by {
    true_verdict_decides(id, scheme.marks, work, marked.verdicts)
  }

  prove every seen in observations {
    is_merit_of(marked.verdicts[seen.mark].merit, scheme.marks[seen.mark], seen.work)
  } by {
    equal_work_has_equal_merit(
      marked.verdicts[seen.mark].merit,
      scheme.marks[seen.mark],
      work[seen.mark],
      seen.work,
    )
  }

  proof same_impliers(scheme, observations, work)
  prove every seen in observations {
    (marked.verdicts[seen.mark].merit is :implied(_)) == is_implied(scheme, observations, seen.mark)
  } by {
    an_implier_is_named(scheme, observations, seen, marked.verdicts[seen.mark].merit)
  }

  marked
}

fn score_work(scheme: Scheme, work: Map<Text, Work>) -> Score {
  proved require is_complete(work, scheme.marks)
  claim identical(result.scheme, scheme)
  claim every id, _ in scheme.marks { is_true_of(id, scheme.marks, work, result.verdicts) }
  claim every id, _ in scheme.marks {
    names_impliers(result.verdicts[id].merit, id, scheme.marks, work)
  }

  claim are_best_ways(result.counted, scheme.marks, result.verdicts)

  var verdicts = judge_all(scheme, work)
  counted = best_ways(scheme.marks, verdicts)
  spec judged = verdicts
  set_aside(edit verdicts, scheme.marks, counted)
  proof all_stay_true(scheme.marks, work, judged, verdicts)
  proof stay_best(counted, scheme.marks, judged, verdicts)
  Score { scheme, earned: total_earned(scheme, verdicts), verdicts, counted }
}

// This can't overflow, since the scheme's points add up to an Int.
fn total_earned(scheme: Scheme, verdicts: Map<Text, Verdict>) -> Int {
  claim result == scheme.marks.values().sum(mark => points_earned(verdicts, mark))

  var total = 0
  for _, mark in scheme.marks { total += points_earned(verdicts, mark) }
  total
}

pub spec fn names_implier(merit: Merit, answer: Text) -> Bool {
  merit is :implied(results) and results.has(answer)
}

pub spec fn needs_are_met(
  mark: Mark,
  marks: Map<Text, Mark>,
  verdicts: Map<Text, Verdict>,
) -> Bool {
  every need in mark.needs { is_met(need, mark, marks, verdicts) }
}

// A need in a part is met by any one of its ways. In a mark's own part, only its own way can do so,
// since it needs nothing of the others.
pub spec fn is_met(
  need: Text,
  mark: Mark,
  marks: Map<Text, Mark>,
  verdicts: Map<Text, Verdict>,
) -> Bool {
  if marks.has(need) and marks[need].way is some(needed) {
    any way: Way {
      way.part == needed.part and meets_needs(way, mark, marks, verdicts)
    }
  } else {
    is_earned(verdicts, need)
  }
}

// The mark has needs in this way, and all of them were earned.
pub spec fn meets_needs(
  way: Way,
  mark: Mark,
  marks: Map<Text, Mark>,
  verdicts: Map<Text, Verdict>,
) -> Bool {
  needs_way(mark, way, marks) and every need in mark.needs {
    if marks.has(need) and marks[need].way == way { is_earned(verdicts, need) }
  }
}

pub spec fn is_to_blame(
  id: Text,
  mark: Mark,
  marks: Map<Text, Mark>,
  verdicts: Map<Text, Verdict>,
) -> Bool {
  mark.needs.has(id)
    and is_tried_mark(verdicts, id)
    and not is_earned(verdicts, id)
    and not is_met(id, mark, marks, verdicts)
}

// Whether `by_id` has the way of each of these marks that has one, and nothing else.
pub spec fn are_ways_of(by_id: Map<Text, Way>, ids: Set<Text>, marks: Map<Text, Mark>) -> Bool {
  (every id, _ in by_id { ids.has(id) })
    and every id in ids { marks.has(id) and by_id.get(id) == marks[id].way }
}

// Each mark is judged once, after those that it needs, so a loss reaches the end of every chain in
// one pass.
fn judge_all(scheme: Scheme, work: Map<Text, Work>) -> Map<Text, Verdict> {
  proved require is_complete(work, scheme.marks)
  claim every id, _ in scheme.marks {
    result.has(id)
      and result[id].counts_instead is none
      and is_tried_mark(result, id) == work.has(id)
  }

  claim every id, _ in result { is_true_of(id, scheme.marks, work, result) }
  claim every id, verdict in result { names_impliers(verdict.merit, id, scheme.marks, work) }

  implied = implied_steps(scheme.marks, work)
  var verdicts = Map<Text, Verdict>()
  verdicts.reserve(scheme.order.size)
  for at, id in scheme.order {
    invariant every other: Text { verdicts.has(other) == scheme.order[..at].has(other) }
    invariant every done, verdict in verdicts {
      verdict.counts_instead is none and is_tried_mark(verdicts, done) == work.has(done)
    }

    invariant every done, _ in verdicts { is_true_of(done, scheme.marks, work, verdicts) }
    invariant every done, verdict in verdicts {
      names_impliers(verdict.merit, done, scheme.marks, work)
    }

    judge(id, scheme.marks, work, implied, edit verdicts)
  }

  verdicts
}

fn judge(
  id: Text,
  marks: Map<Text, Mark>,
  work: Map<Text, Work>,
  implied: Map<Text, Set<Text>>,
  edit verdicts: Map<Text, Verdict>,
) {
  proved require is_complete(work, marks), marks.has(id), not verdicts.has(id)
  proved require ways.keeps_to_its_way(marks[id], marks), ways.needs_every_way(marks[id], marks)
  proved require every need in marks[id].needs {
    marks.has(need) and verdicts.has(need) and is_tried_mark(verdicts, need) == work.has(need)
  }

  proved require every done, _ in verdicts { is_true_of(done, marks, work, verdicts) }
  proved require are_impliers(implied, marks, work)
  claim every other: Text {
    other == id or identical(verdicts.get(other), (old verdicts).get(other))
  }

  claim verdicts.has(id)
    and verdicts[id].counts_instead is none
    and is_tried_mark(verdicts, id) == work.has(id)
  claim every done, _ in verdicts { is_true_of(done, marks, work, verdicts) }
  claim names_impliers(verdicts[id].merit, id, marks, work)

  spec before = verdicts
  if work.get(id) is some(step) {
    mark = marks[id]
    proof tried_marks_have_tried_needs(marks, work, id)
    unmet = unmet_needs(mark, marks, verdicts)
    unmet_ways = ways_by_id(unmet, marks)
    prove if implied.has(id) {
      implies_step(implied[id].key_at(0), id, marks, work) and step is :omitted
    }

    merit = if implied.get(id) is some(results) {
      Merit.implied(results)
    } else {
      merit_of(mark, step)
    }

    verdicts[id] = Verdict { merit, unmet, unmet_ways }
    proof stay_unmet(verdicts[id].unmet, mark, marks, before, verdicts)
  } else {
    verdicts[id] = Verdict { merit: :untried, unmet: Set() }
  }

  proof all_stay_true(marks, work, before, verdicts)
}

// A withheld need is excused if the mark's needs in some tried way of its part were all earned.
fn unmet_needs(mark: Mark, marks: Map<Text, Mark>, verdicts: Map<Text, Verdict>) -> Set<Text> {
  proved require every need in mark.needs { marks.has(need) and verdicts.has(need) }
  proved require has_tried_needs(mark, marks, need => is_tried_mark(verdicts, need))
  claim are_unmet(result, mark, marks, verdicts)

  proof blame_is_found(mark, marks, verdicts)
  var unmet = mark.needs.filter(need => verdicts[need].is_withheld())
  prove every id: Text {
    unmet.has(id)
      == (mark.needs.has(id) and is_tried_mark(verdicts, id) and not is_earned(verdicts, id))
  }

  if unmet.any(need => marks[need].way is not none) {
    met = met_parts(mark, marks, verdicts)
    prove every need in mark.needs {
      if marks[need].way is some(way) { met.has(way.part) == is_met(need, mark, marks, verdicts) }
    }

    unmet = unmet.filter(need => not (marks[need].way is some(way) and met.has(way.part)))
  }

  prove every id: Text { unmet.has(id) == is_to_blame(id, mark, marks, verdicts) }
  prove if not unmet.is_empty() { is_to_blame(unmet.key_at(0), mark, marks, verdicts) }
  unmet
}

// The parts that have a way which meets the mark's needs.
fn met_parts(mark: Mark, marks: Map<Text, Mark>, verdicts: Map<Text, Verdict>) -> Set<Text> {
  proved require every need in mark.needs { marks.has(need) }
  claim every part: Text {
    result.has(part)
      == any way: Way { way.part == part and meets_needs(way, mark, marks, verdicts) }
  }

  spoiled = ways_of(mark.needs.filter(need => not is_earned(verdicts, need)), marks)
  whole = ways_of(mark.needs, marks).difference(spoiled)
  part_names(whole)
}

fn ways_by_id(ids: Set<Text>, marks: Map<Text, Mark>) -> Map<Text, Way> {
  proved require every id in ids { marks.has(id) }
  claim are_ways_of(result, ids, marks)

  var by_id = Map<Text, Way>()
  for id in ids {
    invariant every done, _ in by_id { ids.has(done) and not _rest.has(done) }
    invariant every done in ids { _rest.has(done) or by_id.get(done) == marks[done].way }

    if marks[id].way is some(way) { by_id[id] = way }
  }

  by_id
}
