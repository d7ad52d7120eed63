import ./helpers { accuracy, dependent, flaw_messages, in_way, independent, method, quadratic }
import ./scheme { Scheme }

fn second_part() -> List<Mark> {
  in_way("sum", "complete", [method("S1")]) + in_way("sum", "guess", [independent("S2")])
}

test "full marks count each part once" {
  expect Scheme.new(quadratic()).available == 6
  expect Scheme.new(quadratic() + second_part()).available == 7
}

test "a part needs more than one way" {
  expect flaw_messages(quadratic() + in_way("setup", "direct", [method("S1"), method("S2")]))
    == ["part setup has only one way, direct"]
}

test "a part's ways have to be worth the same" {
  expect flaw_messages(quadratic() + in_way("roots", "formula", [method("F1")])) == [
    "the ways of part roots differ in points: factorise has 3, but formula has 1",
    "D3 needs marks in part roots, but none in its way formula",
  ]
}

test "a mark can't need or follow one in another way of its part" {
  mark = each(dependent("Y", "X"), independent("Y", follows: "X"))
  expect flaw_messages(in_way("a", "x", [independent("X")]) + in_way("a", "y", [mark]))
    == ["Y names X, which is in another way of part a"]
}

test "a mark outside a part needs all of its ways, or none" {
  message = "D4 needs marks in part roots, but none in its way complete"
  expect flaw_messages(quadratic() + [dependent("D4", "M1 A1")]) == [message]
  expect flaw_messages(quadratic() + second_part() + in_way("sum", "add", [dependent("D4", "M1")]))
    == [message]
  expect flaw_messages(quadratic() + second_part() + [dependent("D4", "S1 S2 M1")]) == [message]
  expect flaw_messages(
    quadratic() + second_part() + in_way("sum", "add", [dependent("D4", "M1 C1")])
  ) == []
}

test "a mark may follow just one way" {
  expect flaw_messages(quadratic() + [accuracy("A4", "D3", follows: "A1")]) == []
}

test "the points of every way have to add up together" {
  huge = Mark { ..method("X"), points: Int.max_value() }
  expect Scheme.new(
    in_way("a", "x", [huge]) + in_way("a", "y", [Mark { ..huge, id: "Y" }])
  ) fails scheme.BadScheme { flaws: [:too_many_points] }
}
