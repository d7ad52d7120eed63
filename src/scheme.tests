import ./helpers { accuracy, dependent, flaw_messages, flaws_of, ids, in_way, independent, method }

test "a scheme keeps the examiner's order, and adds up the points" {
  scheme = Scheme.new([accuracy("A1", "M1"), Mark { ..method("M1"), points: 3 }])
  expect scheme.marks.keys() == ["A1", "M1"]
  expect scheme.available == 4
}

test "a scheme needs marks, each with an id of its own" {
  expect flaws_of([]) == [:no_marks]
  expect flaws_of([method("M1"), method("M1"), method("M1")]) == [:repeated_id("M1")]
}

test "every name that isn't in the scheme is reported" {
  expect flaws_of([method("M1"), accuracy("A1", "m1 M1"), dependent("D1", "M2")])
    == [:unknown_mark("A1", "m1"), :unknown_mark("D1", "M2")]
}

test "a mark's needs have to suit its kind" {
  expect flaws_of([
    method("M1"),
    Mark { ..method("M2"), needs: ids("M1") },
    dependent("D1", ""),
    accuracy("A1", ""),
    accuracy("A2", "A1"),
    accuracy("A3", "A2 M1"),
    accuracy("A4", "D1"),
  ])
    == [
      :method_with_needs("M2"),
      :dependent_without_needs("D1"),
      :accuracy_without_method("A1"),
      :accuracy_without_method("A2"),
    ]
}

test "points that can't be added up are refused" {
  huge = Mark { ..method("M1"), points: Int.max_value() }
  expect flaws_of([huge]) == []
  expect flaws_of([huge, method("M2")]) == [:too_many_points]
}

test "marks are ordered after the marks that they need" {
  scheme = Scheme.new([accuracy("A1", "D1"), dependent("D1", "M1"), method("M1")])
  expect scheme.order.value == ["M1", "D1", "A1"]
}

test "a circle is refused, and only the marks on it are named" {
  expect flaws_of([dependent("D1", "D1")]) == [:circular(["D1"])]

  messages = flaw_messages([
    method("M1"),
    accuracy("A0", "D1"),
    dependent("D1", "M1 A2"),
    dependent("D2", "D1"),
    accuracy("A2", "D2"),
  ])

  expect messages == ["circular dependency: D1 -> A2 -> D2 -> D1"]
}

test "two chains that meet aren't a circle" {
  diamond = [method("M1"), dependent("D1", "M1"), dependent("D2", "M1"), accuracy("A1", "D1 D2")]
  expect flaws_of(diamond) == []
}

// Adds marks after a first result, A1, which needs M1.
fn after_first_result(marks: [Mark]) -> List<Flaw> {
  flaws_of([method("M1"), accuracy("A1", "M1")] + marks)
}

test "follow-through may share a method with its source" {
  expect after_first_result([dependent("D2", "M1"), accuracy("A2", "M1 D2", follows: "A1")]) == []
}

test "follow-through runs from one result to another" {
  expect after_first_result([accuracy("A2", "M1", follows: "A9")]) == [:unknown_mark("A2", "A9")]
  expect after_first_result([accuracy("A2", "M1", follows: "M1")])
    == [:follows_a_method("A2", "M1")]
  expect after_first_result([Mark { ..method("M2"), follows: ids("A1") }])
    == [:method_with_follow_through("M2")]
}

test "follow-through counts toward a circle" {
  expect after_first_result([accuracy("A2", "M1", follows: "A2")]) == [:circular(["A2"])]
  expect after_first_result([accuracy("A2", "M1", follows: "A3"), accuracy("A3", "M1 A2")])
    == [:circular(["A2", "A3"])]
}

test "follow-through that the slip itself would cost is refused" {
  expect after_first_result([accuracy("A2", "M1 A1", follows: "A1")])
    == [:follow_through_needs_a_result("A2", "A1")]
  expect after_first_result([
    dependent("D2", "A1"),
    dependent("D3", "D2"),
    accuracy("A3", "D3", follows: "A1"),
  ]) == [:follow_through_needs_its_source("A3", "A1")]
}

test "each follower that needs its source is named, and no other" {
  expect after_first_result([
    accuracy("A2", "M1"),
    dependent("D1", "A1"),
    dependent("D2", "A2"),
    accuracy("A3", "D1", follows: "A2 A1"),
    accuracy("A4", "D1 D2", follows: "A2"),
    accuracy("A5", "D2", follows: "A1"),
  ]) == [:follow_through_needs_its_source("A4", "A2"), :follow_through_needs_its_source("A3", "A1")]
}

test "an independent mark needs nothing, and can follow and be followed" {
  expect flaws_of([independent("B1")]) == []
  expect after_first_result([independent("B2", follows: "A1"), accuracy("A3", "M1", follows: "B2")])
    == []
  expect after_first_result([Mark { ..independent("B2"), needs: ids("M1") }])
    == [:independent_with_needs("B2")]
}

test "an independent mark is a result in every other rule" {
  expect after_first_result([independent("B1"), accuracy("A2", "B1")])
    == [:accuracy_without_method("A2")]
  expect after_first_result([independent("B1", follows: "M1")]) == [:follows_a_method("B1", "M1")]
  expect after_first_result([independent("B1"), accuracy("A2", "M1 B1", follows: "A1")])
    == [:follow_through_needs_a_result("A2", "B1")]
}

test "an accuracy mark may imply any of the methods that it needs" {
  implier = accuracy("A2", "M1 D2 A1", implies: each("M1", "D2", "D2 M1"))
  expect after_first_result([dependent("D2", "M1"), implier]) == []
}

test "it can't imply a result, a stranger, or a method that only its needs need" {
  expect after_first_result([accuracy("A2", "M1", implies: "Z9")]) == [:unknown_mark("A2", "Z9")]
  expect after_first_result([
    independent("B1"),
    dependent("D2", "M1"),
    accuracy("A2", "D2 A1 B1", implies: "A1 B1 A2 D2 M1"),
  ])
    == [
      :implies_a_result("A2", "A1"),
      :implies_a_result("A2", "B1"),
      :implies_a_result("A2", "A2"),
      :implies_without_need("A2", "M1"),
    ]
}

test "no other kind of mark can imply" {
  mark = each(method("X"), dependent("X", "M1"), independent("X"))
  expect after_first_result([Mark { ..mark, implies: ids("M1") }])
    == [:implies_without_accuracy("X")]
}

test "a name that isn't in the scheme is reported once, however many clauses have it" {
  expect after_first_result([accuracy("A2", "M1 Z9", follows: "Z8 Z9", implies: "Z9 Z7")])
    == [:unknown_mark("A2", "Z9"), :unknown_mark("A2", "Z8"), :unknown_mark("A2", "Z7")]
}

test "a refusal lists the flaws of just the first check that finds any" {
  // Each row's marks fail one check, and the rows are in the order of the checks.
  faults: List<(List<Mark>, Flaw)> = [
    ([method("M1")], :repeated_id("M1")),
    ([dependent("D1", "Z9")], :unknown_mark("D1", "Z9")),
    ([dependent("D2", "D2")], :circular(["D2"])),
    ([dependent("D3", "")], :dependent_without_needs("D3")),
    ([independent("B4", follows: "M1")], :follows_a_method("B4", "M1")),
    (
      [dependent("D5", "A1"), accuracy("A5", "D5", follows: "A1")],
      :follow_through_needs_its_source("A5", "A1"),
    ),
    ([accuracy("A6", "M1", implies: "A1")], :implies_a_result("A6", "A1")),
    ([Mark { ..method("M7"), points: Int.max_value() }], :too_many_points),
    (in_way("a", "x", [method("M8")]), :only_one_way(Way { part: "a", name: "x" })),
  ]

  // The marks go in backward, so that the order of the lines can't be what decides.
  first = each(0..faults.size)
  expect after_first_result(faults[first..].reversed().flat_map(fault => fault.0))
    == [faults[first].1]
}
