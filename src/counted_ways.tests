import ./helpers { dependent, in_way, method, quadratic, saw, saw_all, score_with, two_by_two }
import ./scheme { Scheme }
import ./scoring { score }

test "the way that earns the most counts, and the other's marks still meet needs" {
  result = score_with(quadratic(), [saw("A1", :wrong)])
  expect result.counted_way("roots") == "complete" and result.earned == 6

  tie = score_with(quadratic(), saw_all("A1 N2", :wrong))
  expect tie.counted_way("roots") == "complete" and tie.counted_way("other") is none
  expect tie.is_set_aside("M1") and not tie.is_given("M1") and tie.points("M1") == 0
  expect not tie.is_set_aside(each("A1", "N1", "N2", "B1", "other"))
  expect tie.is_given("D3") and tie.earned == 4
}

test "a tie goes to the name that's first by code point" {
  (first, second) =
    each(("Z", "a"), ("10", "9"), ("a", "ab"), ("z", "é"), ("\u{ff5e}", "\u{1f600}"))
  marks = in_way("a", first, [method("X")]) + in_way("a", second, [method("Y")])
  expect score_with(each(marks, marks.reversed()), []).counted_way("a") == first
}

test "an untried way never counts, even against one that earns nothing" {
  result = score(Scheme.new(two_by_two()), saw_all("Q1 Q2", :omitted))
  expect result.counted_way("a") == "y"
}

test "two parts can need each other's marks" {
  marks = in_way("a", "x", [method("P1"), dependent("P2", "R1 S1")])
    + in_way("a", "y", [method("Q1"), dependent("Q2", "R1 S1")])
    + in_way("b", "x", [method("R1"), dependent("R2", "P1 Q1")])
    + in_way("b", "y", [method("S1"), dependent("S2", "P1 Q1")])
  result = score_with(marks, saw_all("P1 S1", :wrong))
  expect result.counted_way("a") == "y" and result.counted_way("b") == "x" and result.earned == 4
}
