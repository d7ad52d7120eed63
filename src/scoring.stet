// Turns one student's observations into marks, each with its reason.
import ./observations {
  BadObservations, Observation, Problem, Work, has_problem, is_observed, is_tried, work_by_mark,
}
import ./scheme { Mark, Scheme }
import ./ways { Route, Way, points_by_way, ways_of }

// What a step's work is worth, leaving aside the marks that it needs.
pub type Merit =
  | correct
  | followed_through(Set<Text>)  // correct work on the wrong values from these marks
  // The result rests on these wrong values, and the scheme doesn't allow it.
  | not_allowed(Set<Text>)
  | wrong
  | omitted
  | untried  // The step is in a way that has no observations.

// Why a mark was given, set aside or withheld, or that its way was untried.
pub data Verdict {
  merit: Merit,
  // The marks that this one needs and that were withheld, but none in a part where its needs were
  // met.
  unmet: Set<Text>,
  unmet_ways: Map<Text, Way> = Map(),  // the way of each of those that has one
  counts_instead: Text? = none,        // the name of the way that counts, if the mark is in another
}

pub fn Verdict.is_earned(self) -> Bool {
  (@merit is :correct | :followed_through(_)) and @unmet.is_empty()
}

pub fn Verdict.is_given(self) -> Bool { @is_earned() and @counts_instead is none }

pub fn Verdict.is_set_aside(self) -> Bool { @is_earned() and @counts_instead is not none }

pub fn Verdict.is_withheld(self) -> Bool { @merit is not :untried and not @is_earned() }

// Only `score` can make one, so its verdicts and its total always belong to its scheme.
pub type Score {
  pub readonly scheme: Scheme,
  pub readonly verdicts: Map<Text, Verdict>,  // by id
  pub readonly counted: Route,                // the way that counts for each part
  pub readonly earned: Int,                   // the points of the marks that were given
}
  claim every id, _ in @scheme.marks { @verdicts.has(id) }
  claim @earned == @scheme.marks.values().sum(mark => points_earned(@verdicts, mark))

pub fn Score.is_given(self, id: Str) -> Bool { is_given(@verdicts, id) }

// Whether the mark was given or set aside.
pub fn Score.is_earned(self, id: Str) -> Bool { is_earned(@verdicts, id) }

// Whether the mark was earned in a way that doesn't count.
pub fn Score.is_set_aside(self, id: Str) -> Bool {
  @verdicts.get(id) is some(verdict) and verdict.is_set_aside()
}

// The name of the way that counts, or none if the scheme has no such part.
pub fn Score.counted_way(self, part: Str) -> Text? { @counted.get(part)?.name }

// Whether the mark is common to every answer, or is in a way that was tried.
pub fn Score.is_tried(self, id: Str) -> Bool { is_tried_mark(@verdicts, id) }

// What the mark with this id added to the total.
pub fn Score.points(self, id: Str) -> Int {
  require @scheme.marks.has(id)
  claim result == if @is_given(id) { @scheme.marks[id].points } else { 0 }

  points_earned(@verdicts, @scheme.marks[id])
}

fn points_earned(verdicts: Map<Text, Verdict>, mark: Mark) -> Int {
  if is_given(verdicts, mark.id) { mark.points } else { 0 }
}

fn is_given(verdicts: Map<Text, Verdict>, id: Str) -> Bool {
  verdicts.get(id) is some(verdict) and verdict.is_given()
}

fn is_earned(verdicts: Map<Text, Verdict>, id: Str) -> Bool {
  verdicts.get(id) is some(verdict) and verdict.is_earned()
}

fn is_tried_mark(verdicts: Map<Text, Verdict>, id: Str) -> Bool {
  verdicts.get(id) is some(verdict) and verdict.merit is not :untried
}

pub fn score(scheme: Scheme, observations: [Observation]) -> Score fails BadObservations {
  // A student is refused exactly when the observations have a problem, and none is made up.
  claim if succeeds {
    every problem: Problem { not has_problem(scheme, observations, problem) }
  }

  claim if fails BadObservations { problems } {
    problems.size > 0 and every problem in problems { has_problem(scheme, observations, problem) }
  }

  claim if succeeds { identical(result.scheme, scheme) }

  // Every mark is decided from an observation of its step, unless its way wasn't tried.
  claim if succeeds {
    every id, _ in scheme.marks {
      result.verdicts.has(id)
        and is_observed(observations, id) == is_tried(scheme, observations, id)
        and is_observed(observations, id) == (result.verdicts[id].merit is not :untried)
    }
  }

  // A mark is given exactly when its work deserves it and all that it needs was given.
  claim if succeeds {
    every seen in observations {
      scheme.marks.has(seen.mark)
        and result.is_given(seen.mark)
          == (deserves(scheme.marks[seen.mark], seen.work)
            and every need in scheme.marks[seen.mark].needs { result.is_given(need) })
    }
  }

  // Each mark counts once: it's either earned or lost.
  claim if succeeds {
    result.earned
      == scheme.marks.values().sum(mark => if result.is_given(mark.id) { mark.points } else { 0 })
  }

  // A verdict says what was observed, and names just the wrong values that decided it.
  claim if succeeds {
    every seen in observations {
      is_merit_of(result.verdicts[seen.mark].merit, scheme.marks[seen.mark], seen.work)
    }
  }

  // A verdict blames exactly the needs that were withheld.
  claim if succeeds {
    every id, mark in scheme.marks {
      every other: Text {
        result.verdicts[id].unmet.has(other)
          == (mark.needs.has(other) and not result.is_given(other))
      }
    }
  }

  work = work_by_mark(scheme, observations)
  var verdicts = judge_all(scheme, work)
  counted = best_ways(scheme, verdicts)
  set_aside(edit verdicts, scheme, counted)
  prove every id, mark in scheme.marks {
    is_given(verdicts, id)
      == (deserves(mark, work[id]) and every need in mark.needs { is_given(verdicts, need) })
  } by {
    true_verdict_decides(verdicts, id, mark, work[id])
  }

  Score { scheme, earned: total_earned(scheme, verdicts), verdicts, counted }
}

// Chooses each part's tried way with the most points. Needs don't depend on the choice, so it can
// wait until every mark is judged, even where two parts need each other's marks.
fn best_ways(scheme: Scheme, verdicts: Map<Text, Verdict>) -> Route {
  points = points_by_way(scheme.marks, mark => is_earned(verdicts, mark.id))
  var best = Route()
  for id, mark in scheme.marks {
    way = mark.way else continue
    if not is_tried_mark(verdicts, id) { continue }
    if best.get(way.part) is some(leader) and not beats(way, leader, points) { continue }

    best[way.part] = way
  }

  best
}

// Text compares by its UTF-8 bytes, which are in the order of its code points.
fn beats(way: Way, other: Way, points: Map<Way, Int>) -> Bool {
  proved require points.has(way), points.has(other)

  if points[way] == points[other] { way.name < other.name } else { points[way] > points[other] }
}

fn set_aside(edit verdicts: Map<Text, Verdict>, scheme: Scheme, counted: Route) {
  for id, mark in scheme.marks {
    if mark.way is some(way) and counted[way.part] != way {
      verdicts[id].counts_instead = counted[way.part].name
    }
  }
}

// This can't overflow, since the scheme's points add up to an Int.
fn total_earned(scheme: Scheme, verdicts: Map<Text, Verdict>) -> Int {
  claim result == scheme.marks.values().sum(mark => points_earned(verdicts, mark))

  var total = 0
  for _, mark in scheme.marks { total += points_earned(verdicts, mark) }
  total
}

// An earlier wrong value never costs a method, and costs a result unless the scheme allows it.
pub spec fn deserves(mark: Mark, work: Work) -> Bool {
  work is :correct
    or (work is :follows(sources)
      and (mark.kind is :method | :dependent or every id in sources { mark.follows.has(id) }))
}

// When each merit is the true one. `merit_of` is checked against this, so they mustn't share code.
pub spec fn is_merit_of(merit: Merit, mark: Mark, work: Work) -> Bool {
  match merit {
    :correct => work is :correct
    :wrong => work is :wrong
    :omitted => work is :omitted
    :untried => false
    :followed_through(named) =>
      work is :follows(sources) and deserves(mark, work) and named == sources
    :not_allowed(named) => work is :follows(sources)
      and not deserves(mark, work)
      and every id: Text {
        named.has(id) == (sources.has(id) and not mark.follows.has(id))
      }
  }
}

// Each mark is judged once, after those that it needs, so a loss reaches the end of every chain in
// one pass.
fn judge_all(scheme: Scheme, work: Map<Text, Work>) -> Map<Text, Verdict> {
  claim every id, mark in scheme.marks {
    result.has(id) and is_true_of(result[id], mark, work[id], result)
  }

  var verdicts = Map<Text, Verdict>()
  for at, id in scheme.order {
    invariant every other: Text { verdicts.has(other) == scheme.order[..at].has(other) }
    invariant every done, verdict in verdicts {
      scheme.marks.has(done) and is_true_of(verdict, scheme.marks[done], work[done], verdicts)
    }

    step = work.get(id) else {
      verdicts[id] = Verdict { merit: :untried, unmet: Set() }
      continue
    }

    mark = scheme.marks[id]
    unmet = unmet_needs(mark, scheme.marks, verdicts)
    unmet_ways = ways_by_id(unmet, scheme.marks)
    verdicts[id] = Verdict { merit: merit_of(mark, step), unmet, unmet_ways }
  }

  verdicts
}

// A withheld need is excused if some tried way of its part has none.
fn unmet_needs(mark: Mark, marks: Map<Text, Mark>, verdicts: Map<Text, Verdict>) -> Set<Text> {
  proved require every need in mark.needs { marks.has(need) and verdicts.has(need) }

  withheld = mark.needs.filter(need => verdicts[need].is_withheld())
  spoiled = ways_of(withheld, marks)
  if spoiled.is_empty() { return withheld }

  tried = ways_of(mark.needs.filter(need => is_tried_mark(verdicts, need)), marks)
  met_parts = Set.of(tried.difference(spoiled).map(way => way.part))
  withheld.filter(need => not (marks[need].way is some(way) and met_parts.has(way.part)))
}

fn ways_by_id(ids: Set<Text>, marks: Map<Text, Mark>) -> Map<Text, Way> {
  proved require every id in ids { marks.has(id) }

  var by_id = Map<Text, Way>()
  for id in ids {
    if marks[id].way is some(way) { by_id[id] = way }
  }

  by_id
}

// The verdict has the work's merit, and blames all the needs that were withheld and nothing else.
spec fn is_true_of(verdict: Verdict, mark: Mark, work: Work, verdicts: Map<Text, Verdict>) -> Bool {
  is_merit_of(verdict.merit, mark, work)
    and (every id in verdict.unmet { mark.needs.has(id) })
    and every need in mark.needs {
      verdicts.has(need) and verdict.unmet.has(need) == not verdicts[need].is_given()
    }
}

proof fn true_verdict_decides(verdicts: Map<Text, Verdict>, id: Text, mark: Mark, work: Work) {
  require verdicts.has(id), is_true_of(verdicts[id], mark, work, verdicts)
  claim is_given(verdicts, id)
    == (deserves(mark, work) and every need in mark.needs { is_given(verdicts, need) })
}

fn merit_of(mark: Mark, work: Work) -> Merit {
  claim (result is :correct | :followed_through(_)) == deserves(mark, work)
  claim is_merit_of(result, mark, work)

  match work {
    :correct => :correct
    :wrong => :wrong
    :omitted => :omitted
    :follows(sources) if mark.kind.is_result() and not mark.follows.has_all(sources) =>
      :not_allowed(sources.difference(mark.follows))
    :follows(sources) => :followed_through(sources)
  }
}
