// What a marker saw one student do. observations.stet checks a list of observations, and turns it
// into the work at each step, which is what the marks are judged from.
import ./scheme { Mark, Scheme }
import ./ways { Way, is_in_part }

pub type Sources = Set<Text> where not it.is_empty()

// What the student did at one step. This says nothing of marks, which are the scheme's business.
pub type Work =
  | correct           // a valid approach, or the right result
  | follows(Sources)  // correct, given the student's own wrong values at these steps
  | wrong
  | omitted  // The student didn't attempt the step.

pub data Observation { mark: Text, work: Work }

// Whether the work is good enough for the mark. An earlier wrong value never costs a method, and
// costs a result unless the scheme allows it.
pub spec fn deserves(mark: Mark, work: Work) -> Bool {
  work is :correct
    or (work is :follows(sources)
      and (mark.kind is :method | :dependent or every id in sources { mark.follows.has(id) }))
}

pub spec fn is_observed(observations: [Observation], id: Text) -> Bool {
  any seen in observations { seen.mark == id }
}

// Whether this step is common to every answer, or is in a way that has an observation.
pub spec fn is_tried(scheme: Scheme, observations: [Observation], id: Text) -> Bool {
  scheme.marks.has(id)
    and (scheme.marks[id].way is none or any seen in observations {
      scheme.marks.has(seen.mark) and scheme.marks[seen.mark].way == scheme.marks[id].way
    })
}

pub spec fn is_answered(scheme: Scheme, observations: [Observation], part: Text) -> Bool {
  any seen in observations {
    scheme.marks.has(seen.mark) and is_in_part(scheme.marks[seen.mark], part)
  }
}

// Whether `work` says just what the observations do, for just the tried steps, in every part.
pub spec fn is_work_of(work: Map<Text, Work>, scheme: Scheme, observations: [Observation]) -> Bool {
  (every id, _ in scheme.marks { work.has(id) == is_tried(scheme, observations, id) })
    and (every part, _ in scheme.parts { is_answered(scheme, observations, part) })
    and (every id, _ in work { is_observed(observations, id) })
    and every seen in observations {
      scheme.marks.has(seen.mark) and work.get(seen.mark) == seen.work
    }
}

// Whether `work` has the common steps, and whole ways, with at least one for each part.
pub spec fn is_complete(work: Map<Text, Work>, marks: Map<Text, Mark>) -> Bool {
  every id, mark in marks {
    if mark.way is some(way) {
      (every other_id, other in marks {
        if other.way == way { work.has(other_id) == work.has(id) }
      }) and any other_id, other in marks { is_in_part(other, way.part) and work.has(other_id) }
    } else {
      work.has(id)
    }
  }
}

// The ways that have a step whose work passes the test.
pub fn ways_with(scheme: Scheme, work: Map<Text, Work>, passes: pure fn(Work) -> Bool) -> Set<Way> {
  claim every way: Way {
    result.has(way)
      == any id, mark in scheme.marks { mark.way == way and work.has(id) and passes(work[id]) }
  }

  Set.of(scheme.marks.filter_map((id, mark) => {
    if mark.way is not none and work.get(id) is some(step) and passes(step) {
      mark.way
    } else {
      none
    }
  }))
}
