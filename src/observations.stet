// Checks that one student's observations are complete and consistent, and can be scored without a
// guess. The refusal of a way that's implied beside a wrong one is decided in implication.stet.
import ./implication {
  implied_beside_wrong_ways, is_implied_beside_wrong_way, none_is_implied_beside_wrong_way,
}
import ./ordering { after }
import ./scheme { Scheme }
import ./ways { Way, is_in_part, part_names }
import ./work { Observation, Work, is_answered, is_observed, is_tried, is_work_of, ways_with }

part proofs/observations

pub type Problem =
  | unknown_mark(Text)
  | missing(Text)
  | missing_part(Text)  // None of its ways was tried.
  | conflicting(Text)
  | source_is_not_a_result(mark: Text, source: Text)
  | source_is_untried(mark: Text, source: Text)
  | source_is_not_wrong(mark: Text, source: Text)
  | circular(List<Text>)  // Each step follows the next, and the last follows the first.
  // One way is all omitted and would be implied, while another of its part has a wrong step.
  | implied_beside_wrong_way(omitted: Way, wrong: Way)

pub Problem is Shown {
  fn text(self) -> Text {
    match self {
      :unknown_mark(id) => "{id} is observed, but isn't in the scheme"
      :missing(id) => "{id} has no observation (if it wasn't attempted, note it as omitted)"
      :missing_part(part) =>
        "part {part} has no observation (if it wasn't attempted, note every way's steps as omitted)"
      :conflicting(id) => "{id} has observations that contradict each other"
      :source_is_not_a_result(id, source) =>
        "{id} follows {source}, which isn't one of the scheme's accuracy marks"
      :source_is_untried(id, source) => "{id} follows {source}, which is in a way that wasn't tried"
      :source_is_not_wrong(id, source) =>
        "{id} follows {source}, but no wrong value was observed there"
      :circular(ids) =>
        "steps follow each other in a circle: {(ids + ids.first_items(1)).join(" -> ")}"
      :implied_beside_wrong_way(omitted, wrong) =>
        "in part {omitted.part}, way {omitted.name} is all omitted and would be implied, "
          + "but way {wrong.name} has a wrong step (leave out the lines of {omitted.name} if the "
          + "answer came from the wrong working, or those of {wrong.name} if the student "
          + "abandoned it)"
    }
  }
}

pub data BadObservations { problems: List<Problem> }

// When each problem is really there.
pub spec fn has_problem(scheme: Scheme, observations: [Observation], problem: Problem) -> Bool {
  match problem {
    :unknown_mark(id) => is_observed(observations, id) and not scheme.marks.has(id)
    :missing(id) => is_tried(scheme, observations, id) and not is_observed(observations, id)
    :missing_part(part) => scheme.parts.has(part) and not is_answered(scheme, observations, part)
    :conflicting(id) => any one in observations {
      one.mark == id and any other in observations { other.mark == id and other.work != one.work }
    }
    :source_is_not_a_result(id, source) =>
      follows(observations, id, source) and not is_result(scheme, source)
    :source_is_untried(id, source) => follows(observations, id, source)
      and scheme.marks.has(source)
      and not is_tried(scheme, observations, source)
    :source_is_not_wrong(id, source) => follows(observations, id, source)
      and any seen in observations { seen.mark == source and seen.work is :correct | :omitted }
    :circular(ids) => is_circle(observations, ids)
    :implied_beside_wrong_way(omitted, wrong) =>
      is_implied_beside_wrong_way(scheme, observations, omitted, wrong)
  }
}

pub spec fn is_result(scheme: Scheme, id: Text) -> Bool {
  scheme.marks.has(id) and scheme.marks[id].kind is :accuracy | :independent
}

pub spec fn follows(observations: [Observation], id: Text, source: Text) -> Bool {
  any seen in observations {
    seen.mark == id and seen.work is :follows(sources) and sources.has(source)
  }
}

// Each step follows the next, and the last follows the first.
pub spec fn is_circle(observations: [Observation], ids: [Text]) -> Bool {
  ids.size > 0 and every at, id in ids { follows(observations, id, after(ids, at)) }
}

// Returns the work at each step, but for those of untried ways. A gap isn't taken for omitted work,
// since the marker may just have overlooked the step.
pub fn work_by_mark(scheme: Scheme, observations: [Observation]) -> Map<Text, Work>
    fails BadObservations {
  claim if succeeds {
    every id: Text {
      result.has(id) == is_tried(scheme, observations, id)
        and result.has(id) == is_observed(observations, id)
    }
  }

  claim if succeeds {
    every seen in observations {
      scheme.marks.has(seen.mark) and result.get(seen.mark) == seen.work
    }
  }

  // Observations are refused exactly when they have a problem, and no problem is made up.
  claim if succeeds {
    every problem: Problem { not has_problem(scheme, observations, problem) }
  }

  claim if fails BadObservations { problems } {
    problems.size > 0 and every problem in problems { has_problem(scheme, observations, problem) }
  }

  work = collect_work(scheme, observations)
  var problems = source_problems(scheme, work)
  pairs = implied_beside_wrong_ways(scheme, observations, work)
  problems.append(pairs.map(((omitted, wrong)) => Problem.implied_beside_wrong_way(omitted, wrong)))

  links = followed_results(scheme, work)
  proof same_follows(scheme, observations, work)
  match ordering.sort(links) {
    :cycle(ids) => problems.push(:circular(ids))
    :sorted(order) => {
      proof if problems.is_empty() { no_problem(scheme, observations, work, links, order) }
    }
  }

  if not problems.is_empty() { fail BadObservations { problems } }
  work
}

// Fails unless some way of each part was tried, and just the common steps and those of tried ways
// were observed, each with one meaning.
fn collect_work(scheme: Scheme, observations: [Observation]) -> Map<Text, Work>
    fails BadObservations {
  claim if succeeds { is_work_of(result, scheme, observations) }
  claim if fails BadObservations { problems } {
    problems.size > 0 and every problem in problems { has_problem(scheme, observations, problem) }
  }

  var work = Map<Text, Work>(), problems = Set<Problem>()
  for at, seen in observations {
    invariant if problems.is_empty() {
      every earlier in observations[..at] {
        scheme.marks.has(earlier.mark) and work.get(earlier.mark) == earlier.work
      }
    }

    invariant every earlier in observations[..at] {
      work.has(earlier.mark) or not scheme.marks.has(earlier.mark)
    }

    invariant every id, step in work {
      any earlier in observations { earlier.mark == id and earlier.work == step }
    }

    invariant every problem in problems { has_problem(scheme, observations, problem) }

    if not scheme.marks.has(seen.mark) {
      problems.add(:unknown_mark(seen.mark))
    } else if work.get_or_insert(seen.mark, seen.work) != seen.work {
      problems.add(:conflicting(seen.mark))
    }
  }

  proof gaps_are_missing(scheme, observations, work)
  problems.extend(gaps(scheme, work))
  if not problems.is_empty() { fail BadObservations { problems: problems.into_list() } }
  work
}

// The steps and the parts that should have been observed, and weren't.
fn gaps(scheme: Scheme, work: Map<Text, Work>) -> List<Problem> {
  claim every problem in result { is_gap(scheme, work, problem) }
  claim if result.is_empty() { has_no_gap(scheme, work) }

  tried = ways_with(scheme, work, _ => true)
  var problems = List<Problem>()
  for id, mark in scheme.marks {
    invariant every problem in problems { is_gap(scheme, work, problem) }
    invariant if problems.is_empty() {
      every done, _ in scheme.marks { _rest.has(done) or not lacks_step(scheme, work, done) }
    }

    if mark.way is some(way) and not tried.has(way) { continue }
    if not work.has(id) { problems.push(:missing(id)) }
  }

  answered = part_names(tried)
  spec has_steps = problems.is_empty()
  for part, _ in scheme.parts {
    invariant every problem in problems { is_gap(scheme, work, problem) }
    invariant if problems.is_empty() {
      has_steps
        and every done, _ in scheme.parts { _rest.has(done) or not lacks_part(scheme, work, done) }
    }

    if not answered.has(part) { problems.push(:missing_part(part)) }
  }

  problems
}

// Work can only follow through from a result whose value is wrong.
fn source_problems(scheme: Scheme, work: Map<Text, Work>) -> List<Problem> {
  claim every problem in result { is_source_problem(scheme, work, problem) }
  claim if result.is_empty() {
    every _, step in work { has_good_sources(scheme, work, step) }
  }

  var problems = List<Problem>()
  for id, step in work {
    invariant every problem in problems { is_source_problem(scheme, work, problem) }

    :follows(sources) = step else continue
    for source in sources {
      invariant every problem in problems { is_source_problem(scheme, work, problem) }

      if not is_result_mark(scheme, source) {
        problems.push(:source_is_not_a_result(id, source))
      } else if not work.has(source) {
        problems.push(:source_is_untried(id, source))
      } else if work[source] is :correct | :omitted {
        problems.push(:source_is_not_wrong(id, source))
      }
    }
  }

  problems
}

// For each step that follows through, the results that it follows.
fn followed_results(scheme: Scheme, work: Map<Text, Work>) -> ordering.Links {
  claim are_links_of(result, scheme, work)

  var links = ordering.Links()
  for id, step in work {
    invariant every other: Text {
      links.has(other) == (work.get(other) is some(:follows(_)) and not _rest.has(other))
    }

    invariant every done, ids in links { are_followed(ids, scheme, work, done) }

    :follows(sources) = step else continue
    links[id] = sources.keys().filter(source => is_result_mark(scheme, source))
  }

  links
}

fn is_result_mark(scheme: Scheme, id: Str) -> Bool {
  scheme.marks.get(id) is some(mark) and mark.kind.is_result()
}
