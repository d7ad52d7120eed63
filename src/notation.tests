import ./helpers { accuracy, dependent, following, method, saw }

fn mistakes_in_scheme(text: Str) -> List<Mistake> {
  _ = read_marks(text) catch e { return e.lines.map(line => line.mistake) }
  []
}

test "a scheme with every part of the notation" {
  text = """
    # Question 3
    M1  method  2: Uses the ratio 3:4, as in #2

    3(a) accuracy 1 needs M1
    D2 dependent 1 needs M1,3(a) needs M1
    \tA2 accuracy 1 follows 3(a) needs M1, D2 :
    """

  expect read_marks(text) == [
    Mark { ..method("M1"), points: 2, description: "Uses the ratio 3:4, as in #2" },
    accuracy("3(a)", "M1"),
    dependent("D2", "M1 3(a)"),
    accuracy("A2", "M1 D2", follows: "3(a)"),
  ]
}

test "observations with every kind of work" {
  text = "# Ann\nM1 correct\nA1 wrong: wrote 14\n\nM2 omitted\nA2 follows A0, A1\n"
  expect read_observations(text)
    == [saw("M1", :correct), saw("A1", :wrong), saw("M2", :omitted), saw("A2", following("A0 A1"))]
}

test "any line ending will do, and so will a byte-order mark" {
  end = each("\n", "\r\n", "\r")
  expect read_marks("\u{feff}M1 method 1:{end}M2 method 1{end}") == [method("M1"), method("M2")]
  expect read_marks("{end}{end}M1") fails BadNotation { lines: [BadLine { number: 3, .. }] }
}

test "each mistake in a scheme is named" {
  expect mistakes_in_scheme("M1 method\n: text") == [:not_a_mark, :not_a_mark]
  expect mistakes_in_scheme("needs method 1") == [:keyword_as_id("needs")]
  expect mistakes_in_scheme("M1 bonus 1") == [:unknown_kind("bonus")]
  expect mistakes_in_scheme("M1 method 1 Uses a ratio") == [:not_a_clause("Uses")]
  expect mistakes_in_scheme("A1 accuracy 1 needs follows A0") == [:empty_clause("needs")]
  expect mistakes_in_scheme("A1 accuracy 1 needs M1 follows") == [:empty_clause("follows")]

  points = each("0", "-1", "1.5", "one", "9223372036854775808")
  expect mistakes_in_scheme("M1 method {points}") == [:bad_points(points)]
}

test "an observation that isn't understood is never skipped" {
  line = each("M1", "M1 right", "M1 correct wrong", "A2 follows", "M1: correct")
  expect read_observations("M0 correct\n{line}") fails BadNotation {
    lines: [BadLine { number: 2, mistake: :not_an_observation }],
  }
}
