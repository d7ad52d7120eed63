// Lemmas for the claims in scoring.stet.
part of scoring

proof fn sound_work_is_complete(
  scheme: Scheme,
  observations: [Observation],
  work: Map<Text, Work>,
) {
  require every id: Text {
    work.has(id) == is_tried(scheme, observations, id)
      and work.has(id) == is_observed(observations, id)
  }

  require every part: Text { not has_problem(scheme, observations, :missing_part(part)) }
  claim is_complete(work, scheme.marks)
}

proof fn true_verdict_decides(
  id: Text,
  marks: Map<Text, Mark>,
  work: Map<Text, Work>,
  verdicts: Map<Text, Verdict>,
) {
  require is_true_of(id, marks, work, verdicts)
  claim is_earned(verdicts, id)
    == (work.has(id)
      and (deserves(marks[id], work[id]) or verdicts[id].merit is :implied(_))
      and needs_are_met(marks[id], marks, verdicts))
}

proof fn equal_work_has_equal_merit(merit: Merit, mark: Mark, one: Work, other: Work) {
  require is_merit_of(merit, mark, one), one == other
  claim is_merit_of(merit, mark, other)
}

proof fn an_implier_is_named(
  scheme: Scheme,
  observations: [Observation],
  seen: Observation,
  merit: Merit,
) {
  require scheme.marks.has(seen.mark), is_merit_of(merit, scheme.marks[seen.mark], seen.work)
  require every answer: Text {
    names_implier(merit, answer) == is_implied_by(scheme, observations, seen.mark, answer)
  }

  claim (merit is :implied(_)) == is_implied(scheme, observations, seen.mark)

  prove if merit is :implied(results) {
    is_implied_by(scheme, observations, seen.mark, results.key_at(0))
  }
}
