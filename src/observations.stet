// What a marker saw one student do, and the checks that it's complete and consistent.
import graph
import ./scheme { Scheme }

pub type Sources = Set<Text> where not it.is_empty()

// What the student did at one step. This says nothing of marks, which are the scheme's business.
pub type Work =
  | correct           // a valid approach, or the right result
  | follows(Sources)  // correct, given the student's own wrong values at these steps
  | wrong
  | omitted  // The student didn't attempt the step.

pub data Observation { mark: Text, work: Work }

pub type Problem =
  | unknown_mark(Text)
  | missing(Text)
  | conflicting(Text)
  | source_is_not_a_result(mark: Text, source: Text)
  | source_is_not_wrong(mark: Text, source: Text)
  | circular(List<Text>)  // Each step follows the next, and the last follows the first.

pub Problem is Shown {
  fn text(self) -> Text {
    match self {
      :unknown_mark(id) => "{id} is observed, but isn't in the scheme"
      :missing(id) => "{id} has no observation (if it wasn't attempted, note it as omitted)"
      :conflicting(id) => "{id} has observations that contradict each other"
      :source_is_not_a_result(id, source) =>
        "{id} follows {source}, which isn't one of the scheme's accuracy marks"
      :source_is_not_wrong(id, source) =>
        "{id} follows {source}, but no wrong value was observed there"
      :circular(ids) =>
        "steps follow each other in a circle: {(ids + ids.first_items(1)).join(" -> ")}"
    }
  }
}

pub data BadObservations { problems: List<Problem> }

// Returns the work at each step of the scheme. A gap isn't taken for omitted work, since the marker
// may just have overlooked the step.
pub fn work_by_mark(scheme: Scheme, observations: [Observation]) -> Map<Text, Work>
    fails BadObservations {
  claim if succeeds {
    every id, _ in scheme.marks { result.has(id) and observations.any(seen => seen.mark == id) }
  }

  claim if succeeds {
    every seen in observations {
      scheme.marks.has(seen.mark) and result.get(seen.mark) == seen.work
    }
  }

  var work = Map<Text, Work>(), problems = Set<Problem>()
  for at, seen in observations {
    invariant if problems.is_empty() {
      every earlier in observations[..at] {
        scheme.marks.has(earlier.mark) and work.get(earlier.mark) == earlier.work
      }
    }

    if not scheme.marks.has(seen.mark) {
      problems.add(:unknown_mark(seen.mark))
    } else if work.get_or_insert(seen.mark, seen.work) != seen.work {
      problems.add(:conflicting(seen.mark))
    }
  }

  for id, _ in scheme.marks {
    if not work.has(id) { problems.add(:missing(id)) }
  }

  if not problems.is_empty() { fail BadObservations { problems: problems.into_list() } }

  contradictions = follow_through_problems(scheme, work)
  if not contradictions.is_empty() { fail BadObservations { problems: contradictions } }
  work
}

// Work can only follow through from a wrong value, and that has to go back to a real slip.
fn follow_through_problems(scheme: Scheme, work: Map<Text, Work>) -> List<Problem> {
  var problems = List<Problem>(), edges = List<(Text, Text)>()
  for id, step in work {
    :follows(sources) = step else continue
    for source in sources {
      if scheme.marks.get(source)?.kind is not some(:accuracy) {
        problems.push(:source_is_not_a_result(id, source))
      } else if work[source] is :correct | :omitted {
        problems.push(:source_is_not_wrong(id, source))
      } else {
        edges.push((id, source))
      }
    }
  }

  if graph.dependency_order(work.keys(), edges) is :cycle(ids) { problems.push(:circular(ids)) }
  problems
}
