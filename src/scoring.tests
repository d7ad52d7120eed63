import ./helpers {
  accuracy, dependent, following, ids, in_way, independent, method, quadratic, saw, saw_all,
  score_with, two_by_two,
}

// Needs

test "correct work earns full marks" {
  marks = [Mark { ..method("M1"), points: 2 }, accuracy("A1", "M1"), dependent("D1", "A1")]
  expect score_with(marks, []).earned == 4
}

test "a wrong result keeps its method mark" {
  result = score_with([method("M1"), accuracy("A1", "M1")], [saw("A1", :wrong)])
  expect result.is_given("M1") and result.earned == 1
  expect result.verdicts["A1"] == Verdict { merit: :wrong, unmet: ids("") }
}

test "a right result without a valid approach earns nothing" {
  result = score_with([method("M1"), accuracy("A1", "M1")], [saw("M1", each(:wrong, :omitted))])
  expect result.earned == 0
  expect result.verdicts["A1"] == Verdict { merit: :correct, unmet: ids("M1") }
}

test "a loss carries down a chain that's written backward" {
  marks = [accuracy("A1", "D2"), dependent("D2", "D1"), dependent("D1", "M1"), method("M1")]
  result = score_with(marks, [saw("D1", :wrong)])
  expect result.is_given("M1") and result.earned == 1
  expect result.verdicts["A1"].unmet == ids("D2")
}

test "a mark that two chains lead to is lost once" {
  marks = [
    method("M1"),
    dependent("D1", "M1"),
    dependent("D2", "M1"),
    Mark { ..accuracy("A1", "D1 D2 M2"), points: 3 },
    Mark { ..method("M2"), points: 10 },
  ]

  result = score_with(marks, [saw("M1", :wrong)])
  expect result.earned == 10
  expect result.verdicts["A1"].unmet == ids("D1 D2")
}

test "nobody is scored on incomplete observations" {
  expect score(Scheme.new([method("M1")]), []) fails BadObservations { .. }
}

// Follow-through

// The second result may follow the first, and the third may follow the second.
fn three_results() -> List<Mark> {
  [
    method("M1"),
    accuracy("A1", "M1"),
    method("M2"),
    accuracy("A2", "M2", follows: "A1"),
    dependent("D3", "M2"),
    accuracy("A3", "D3", follows: "A2"),
  ]
}

test "a slip that's followed through twice costs one mark" {
  slips = [saw("A1", :wrong), saw("A2", following("A1")), saw("A3", following("A2"))]
  result = score_with(three_results(), slips)
  expect result.earned == 5
  expect result.verdicts["A3"] == Verdict { merit: :followed_through(ids("A2")), unmet: ids("") }
}

test "follow-through survives a wrong method behind the earlier result" {
  slips = [saw("M1", :wrong), saw("A1", :wrong), saw("A2", following("A1"))]
  expect score_with(three_results(), slips).is_given("A2")
}

test "follow-through needs its own method" {
  slips = [saw("A1", :wrong), saw("M2", :wrong), saw("A2", following("A1"))]
  result = score_with(three_results(), slips)
  expect not result.is_given("A2") and result.verdicts["A2"].unmet == ids("M2")
}

test "every wrong value that a result rests on has to be allowed" {
  slips = [saw("A1", :wrong), saw("A2", :wrong), saw("A3", following("A1 A2"))]
  result = score_with(three_results(), slips)
  expect not result.is_given("A3") and result.verdicts["A3"].merit == :not_allowed(ids("A1"))
}

test "a valid approach on a wrong value keeps its mark" {
  slips = [saw("A1", :wrong), saw("M2", following("A1")), saw("D3", following("A1"))]
  expect score_with(three_results(), slips).earned == 5
}

test "a mark that's earned by follow-through meets another's need" {
  slips = [saw("A1", :wrong), saw("A2", following("A1"))]
  expect score_with(three_results() + [dependent("D4", "A2")], slips).is_given("D4")
}

test "a method can need the first slip behind the result that's followed" {
  marks = three_results() + [dependent("D4", "A1"), accuracy("A4", "D4", follows: "A2")]
  result =
    score_with(marks, [saw("A1", :wrong), saw("A2", following("A1")), saw("A4", following("A2"))])
  expect result.verdicts["A4"] == Verdict { merit: :followed_through(ids("A2")), unmet: ids("D4") }
}

test "a method can need another result that the slip spoiled" {
  marks = three_results()
    + [accuracy("A4", "M2"), dependent("D5", "A4"), accuracy("A5", "D5", follows: "A1")]
  result =
    score_with(marks, [saw("A1", :wrong), saw("A4", following("A1")), saw("A5", following("A1"))])
  expect result.verdicts["A5"] == Verdict { merit: :followed_through(ids("A1")), unmet: ids("D5") }
}

test "an independent mark follows through only where the scheme allows it" {
  marks = [independent("B1"), independent("B2", follows: "B1"), independent("B3")]
  result =
    score_with(marks, [saw("B1", :wrong), saw("B2", following("B1")), saw("B3", following("B1"))])
  expect result.is_given("B2") and result.earned == 1
  expect result.verdicts["B3"].merit == :not_allowed(ids("B1"))
}

// Needs in a part with several ways

test "either way alone gets full marks, and the other's marks are untried" {
  (way, taken, other) = each(("factorise", "M1 A1", "N2"), ("complete", "N1 N2 C1", "M1"))
  result = score(Scheme.new(quadratic()), saw_all("B1 {taken} D3 A3", :correct))
  expect result.earned == 6
  expect result.verdicts[other] == Verdict { merit: :untried, unmet: ids(""), counts_instead: way }
  expect not result.is_tried(other) and not result.is_given(other) and result.points(other) == 0
}

test "needs in a part are met by any one way, and never pieced together" {
  needer = dependent("D", "P1 P2 Q1 Q2")
  outside = each([needer], in_way("b", "x", [needer]) + in_way("b", "y", [method("E")]))
  marks = two_by_two() + outside
  expect score_with(marks, saw_all(each("P1", "Q2", "Q1 Q2"), :wrong)).verdicts["D"].unmet
    == ids("")
  expect score_with(marks, saw_all("P2 Q1", :wrong)).verdicts["D"].unmet == ids("P2 Q1")
}

test "one way doesn't meet a need inside another" {
  expect score_with(quadratic(), [saw("M1", :wrong)]).verdicts["A1"].unmet == ids("M1")
}
