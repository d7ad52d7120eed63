// What a marker saw one student do, and the checks that it's complete and consistent.
import ./scheme { Scheme }

// What the student did at one step. This says nothing of marks, which are the scheme's business.
pub type Work =
  | correct  // a valid approach, or the right result
  | wrong
  | omitted  // The student didn't attempt the step.

pub data Observation { mark: Text, work: Work }

pub type Problem = unknown_mark(Text) | missing(Text) | conflicting(Text)

pub Problem is Shown {
  fn text(self) -> Text {
    match self {
      :unknown_mark(id) => "{id} is observed, but isn't in the scheme"
      :missing(id) => "{id} has no observation (if it wasn't attempted, note it as omitted)"
      :conflicting(id) => "{id} has observations that contradict each other"
    }
  }
}

pub data BadObservations { problems: List<Problem> }

// Returns the work at each step of the scheme. A gap isn't taken for omitted work, since the marker
// may just have overlooked the step.
pub fn work_by_mark(scheme: Scheme, observations: [Observation]) -> Map<Text, Work>
    fails BadObservations {
  claim if succeeds {
    every id, _ in scheme.marks { result.has(id) and observations.any(seen => seen.mark == id) }
  }

  claim if succeeds {
    every seen in observations {
      scheme.marks.has(seen.mark) and result.get(seen.mark) == seen.work
    }
  }

  var work = Map<Text, Work>(), problems = Set<Problem>()
  for at, seen in observations {
    invariant if problems.is_empty() {
      every earlier in observations[..at] {
        scheme.marks.has(earlier.mark) and work.get(earlier.mark) == earlier.work
      }
    }

    if not scheme.marks.has(seen.mark) {
      problems.add(:unknown_mark(seen.mark))
    } else if work.get_or_insert(seen.mark, seen.work) != seen.work {
      problems.add(:conflicting(seen.mark))
    }
  }

  for id, _ in scheme.marks {
    if not work.has(id) { problems.add(:missing(id)) }
  }

  if not problems.is_empty() { fail BadObservations { problems: problems.into_list() } }
  work
}
