// When a right answer implies an omitted method, and when that gets the student refused instead.
//
// An implied step is judged like correct work. But if its whole way is omitted while another way of
// that part went wrong, the answer may just be lucky. That case is called "implied beside a wrong
// way" everywhere, and callers get it as the problem `:implied_beside_wrong_way`.
//
// Which marks may imply which is one of the checks in scheme.stet.
import ./scheme { Mark, Scheme }
import ./verdicts { merit_of }
import ./ways { Way, are_rivals, first_by_part, ways_of }
import ./work { Observation, Work, deserves, is_observed, is_work_of, ways_with }

part proofs/implication

// The rules

// The step was omitted, and the result `answer` implies it and was right, or follows through as the
// scheme allows.
pub spec fn is_implied_by(
  scheme: Scheme,
  observations: [Observation],
  id: Text,
  answer: Text,
) -> Bool {
  scheme.marks.has(answer)
    and scheme.marks[answer].implies.has(id)
    and (any seen in observations { seen.mark == id and seen.work is :omitted })
    and any seen in observations {
      seen.mark == answer and deserves(scheme.marks[answer], seen.work)
    }
}

pub spec fn is_implied(scheme: Scheme, observations: [Observation], id: Text) -> Bool {
  any answer: Text { is_implied_by(scheme, observations, id, answer) }
}

// Whether the step earns its mark if its needs are met.
pub spec fn has_credit(scheme: Scheme, observations: [Observation], seen: Observation) -> Bool {
  scheme.marks.has(seen.mark)
    and (deserves(scheme.marks[seen.mark], seen.work)
      or is_implied(scheme, observations, seen.mark))
}

// A step would be implied in a way whose steps are all omitted, while another way of that part has
// a wrong step.
pub spec fn is_implied_beside_wrong_way(
  scheme: Scheme,
  observations: [Observation],
  omitted: Way,
  wrong: Way,
) -> Bool {
  are_rivals(omitted, wrong)
    and (any id, mark in scheme.marks {
      mark.way == omitted and is_implied(scheme, observations, id)
    })
    and (every id, mark in scheme.marks {
      mark.way != omitted or any seen in observations { seen.mark == id and seen.work is :omitted }
    })
    and any seen in observations {
      seen.work is :wrong and scheme.marks.has(seen.mark) and scheme.marks[seen.mark].way == wrong
    }
}

pub spec fn none_is_implied_beside_wrong_way(scheme: Scheme, observations: [Observation]) -> Bool {
  every omitted: Way {
    every wrong: Way {
      not is_implied_beside_wrong_way(scheme, observations, omitted, wrong)
    }
  }
}

// Finding the implied steps

// For each omitted step that's implied, the results that imply it. This goes by the work at those
// results, and not by their marks, which can only be judged after the step.
pub fn implied_steps(marks: Map<Text, Mark>, work: Map<Text, Work>) -> Map<Text, Set<Text>> {
  claim are_impliers(result, marks, work)

  var implied = Map<Text, Set<Text>>()
  for id, mark in marks {
    invariant every _, results in implied { not results.is_empty() }
    invariant every named: Text {
      every other: Text {
        lists(implied, named, other)
          == (implies_step(other, named, marks, work) and not _rest.has(other))
      }
    }

    if mark.implies.is_empty() { continue }

    answer = work.get(id) else continue
    if merit_of(mark, answer) is not :correct | :followed_through(_) { continue }

    spec before = implied
    for step in mark.implies {
      invariant every _, results in implied { not results.is_empty() }
      invariant every named: Text {
        every other: Text {
          lists(implied, named, other)
            == (lists(before, named, other)
              or (other == id and implies_step(id, named, marks, work) and not _rest.has(named)))
        }
      }

      if work.get(step) is some(:omitted) { implied.get_or_insert(step, Set()).add(id) }
    }
  }

  implied
}

// Whether `implied` lists just the implied steps, each with just the results that imply it.
pub spec fn are_impliers(
  implied: Map<Text, Set<Text>>,
  marks: Map<Text, Mark>,
  work: Map<Text, Work>,
) -> Bool {
  (every _, results in implied { not results.is_empty() }) and every id: Text {
    every answer: Text {
      lists(implied, id, answer) == implies_step(answer, id, marks, work)
    }
  }
}

spec fn lists(implied: Map<Text, Set<Text>>, id: Text, answer: Text) -> Bool {
  implied.has(id) and implied[id].has(answer)
}

// This is `is_implied_by`, for the work that was collected from the observations.
pub spec fn implies_step(
  answer: Text,
  id: Text,
  marks: Map<Text, Mark>,
  work: Map<Text, Work>,
) -> Bool {
  marks.has(answer)
    and marks[answer].implies.has(id)
    and work.get(id) is some(:omitted)
    and work.has(answer)
    and deserves(marks[answer], work[answer])
}

pub proof fn same_impliers(scheme: Scheme, observations: [Observation], work: Map<Text, Work>) {
  require every id: Text { work.has(id) == is_observed(observations, id) }
  require every seen in observations { work.get(seen.mark) == seen.work }
  claim every id: Text {
    every answer: Text {
      implies_step(answer, id, scheme.marks, work)
        == is_implied_by(scheme, observations, id, answer)
    }
  }
}

// Finding the ways that are implied beside a wrong one

// Returns each such way, with a wrong way of its part. Only the marker knows whether the answer
// came from that wrong working, or from a way that was done in the head. Just a part's first wrong
// way is named, or there could be a problem for every pair.
pub fn implied_beside_wrong_ways(
  scheme: Scheme,
  observations: [Observation],
  work: Map<Text, Work>,
) -> List<(Way, Way)> {
  proved require is_work_of(work, scheme, observations)
  claim every pair in result {
    is_implied_beside_wrong_way(scheme, observations, pair.0, pair.1)
  }

  claim if result.is_empty() { none_is_implied_beside_wrong_way(scheme, observations) }

  proof same_pairs(scheme, observations, work)

  // The two early returns only save time.
  if scheme.marks.all((_, mark) => mark.implies.is_empty()) { return [] }

  wrong = first_by_part(ways_with(scheme, work, step => step is :wrong))
  if wrong.is_empty() { return [] }

  begun = ways_with(scheme, work, step => step is not :omitted)
  implied = implied_ways(scheme, work)
  var pairs = List<(Way, Way)>()
  for way in implied {
    invariant every pair in pairs { is_pair(scheme, work, pair.0, pair.1) }
    invariant if pairs.is_empty() {
      every done in implied {
        _rest.has(done) or begun.has(done) or not wrong.has(done.part)
      }
    }

    if not begun.has(way) and wrong.get(way.part) is some(other) { pairs.push((way, other)) }
  }

  pairs
}

// The ways that have an implied step.
fn implied_ways(scheme: Scheme, work: Map<Text, Work>) -> Set<Way> {
  claim every way: Way { result.has(way) == has_implied_step(scheme, work, way) }

  implied = implied_steps(scheme.marks, work)
  prove every id, results in implied { implies_step(results.key_at(0), id, scheme.marks, work) }
  prove every id: Text {
    implied.has(id) == any answer: Text { implies_step(answer, id, scheme.marks, work) }
  }

  prove every id, _ in implied { scheme.marks.has(id) }
  ways_of(Set.of(implied.keys()), scheme.marks)
}
