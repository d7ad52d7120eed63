import ./helpers { accuracy, following, method, problems_under, quadratic, saw, saw_all }

fn two_results() -> Scheme {
  Scheme.new([method("M1"), accuracy("A1", "M1"), method("M2"), accuracy("A2", "M2")])
}

fn problems_of(observations: [Observation]) -> List<Problem> {
  problems_under(two_results(), observations)
}

test "observations may come in any order, and may be repeated" {
  work = work_by_mark(two_results(), [
    saw("A2", :omitted),
    saw("M1", :correct),
    saw("A1", :wrong),
    saw("M2", :omitted),
    saw("A1", :wrong),
  ])

  expect ["M1", "A1", "M2", "A2"].map(id => work[id]) == [:correct, :wrong, :omitted, :omitted]
}

test "every step that wasn't observed is reported" {
  expect problems_of([]) == [:missing("M1"), :missing("A1"), :missing("M2"), :missing("A2")]
}

test "different problems are reported together, once each" {
  expect problems_of([
    saw("M1", :correct),
    saw("M1", :wrong),
    saw("M1", :omitted),
    saw("a1", :correct),
    saw("a1", :wrong),
    saw("M2", :correct),
    saw("A2", :correct),
  ]) == [:conflicting("M1"), :unknown_mark("a1"), :missing("A1")]
}

// Both methods are valid, and the results are as given.
fn with_results(first: Work, second: Work) -> List<Problem> {
  problems_of([saw("M1", :correct), saw("A1", first), saw("M2", :correct), saw("A2", second)])
}

test "work can follow a wrong value, whether or not the scheme rewards that" {
  expect with_results(:wrong, following("A1")) == []
}

test "work can't follow a value that was right, or was never found" {
  expect with_results(each(:correct, :omitted), following("A1"))
    == [:source_is_not_wrong("A2", "A1")]
}

test "work can only follow a result" {
  expect with_results(:wrong, following("M1 A1 A9"))
    == [:source_is_not_a_result("A2", "M1"), :source_is_not_a_result("A2", "A9")]
}

test "follow-through has to start from a slip" {
  expect with_results(following("A2"), following("A1")) == [:circular(["A1", "A2"])]
  expect with_results(:wrong, following("A1 A2")) == [:circular(["A2"])]
}

test "a circle is reported beside a bad source, but not through one" {
  expect with_results(following("A2 M1"), following("A1"))
    == [:source_is_not_a_result("A1", "M1"), :circular(["A1", "A2"])]
  expect problems_of([
    saw("M1", following("A1")),
    saw("A1", following("M1")),
    saw("M2", :correct),
    saw("A2", :correct),
  ]) == [:source_is_not_a_result("A1", "M1")]
}

test "a part needs a tried way, and even an omitted step tries one" {
  scheme = Scheme.new(quadratic())
  common = saw_all("B1 D3 A3", :correct)
  expect problems_under(scheme, common) == [:missing_part("roots")]
  expect problems_under(scheme, common + saw_all("M1 A1", :omitted)) == []
  expect problems_under(scheme, common + saw_all("M1 A1 N1", :omitted))
    == [:missing("N2"), :missing("C1")]
}

test "work can't follow a step of an untried way" {
  seen = saw_all("B1 M1 A1 D3", :correct) + [saw("A3", following("C1"))]
  expect problems_under(Scheme.new(quadratic()), seen) == [:source_is_untried("A3", "C1")]
}
