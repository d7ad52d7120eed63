import ./helpers { accuracy, dependent, ids, method, saw }

// Scores a student whose work is correct at every step but those in `slips`.
fn score_with(marks: [Mark], slips: [Observation]) -> Score {
  rest = marks.filter(mark => not slips.any(slip => slip.mark == mark.id))
  score(Scheme.new(marks), slips + rest.map(mark => saw(mark.id, :correct)))
}

test "correct work earns full marks" {
  marks = [Mark { ..method("M1"), points: 2 }, accuracy("A1", "M1"), dependent("D1", "A1")]
  expect score_with(marks, []).earned == 4
}

test "a wrong result keeps its method mark" {
  result = score_with([method("M1"), accuracy("A1", "M1")], [saw("A1", :wrong)])
  expect result.is_given("M1") and result.earned == 1
  expect result.verdicts["A1"] == Verdict { merit: :wrong, unmet: ids("") }
}

test "a right result without a valid approach earns nothing" {
  result = score_with([method("M1"), accuracy("A1", "M1")], [saw("M1", each(:wrong, :omitted))])
  expect result.earned == 0
  expect result.verdicts["A1"] == Verdict { merit: :correct, unmet: ids("M1") }
}

test "a loss carries down a chain that's written backward" {
  marks = [accuracy("A1", "D2"), dependent("D2", "D1"), dependent("D1", "M1"), method("M1")]
  result = score_with(marks, [saw("D1", :wrong)])
  expect result.is_given("M1") and result.earned == 1
  expect result.verdicts["A1"].unmet == ids("D2")
}

test "a mark that two chains lead to is lost once" {
  marks = [
    method("M1"),
    dependent("D1", "M1"),
    dependent("D2", "M1"),
    Mark { ..accuracy("A1", "D1 D2 M2"), points: 3 },
    Mark { ..method("M2"), points: 10 },
  ]

  result = score_with(marks, [saw("M1", :wrong)])
  expect result.earned == 10
  expect result.verdicts["A1"].unmet == ids("D1 D2")
}

test "nobody is scored on incomplete observations" {
  expect score(Scheme.new([method("M1")]), []) fails BadObservations { .. }
}
