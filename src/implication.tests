import ./helpers {
  accuracy, dependent, following, ids, in_way, independent, method, problems_under, saw, saw_all,
  score_with, two_by_two,
}
import ./observations { Problem }
import ./scoring { score }
import ./verdicts { Merit, Verdict }

// Implied steps

// The first result implies its method, and the second implies both of its own.
fn implying() -> List<Mark> {
  [
    independent("B1"),
    method("M1"),
    accuracy("A1", "M1", follows: "B1", implies: "M1"),
    dependent("D2", "M1"),
    Mark { ..accuracy("A2", "M1 D2", implies: "M1 D2"), points: 2 },
  ]
}

test "a right answer earns the omitted methods that it implies" {
  result = score_with(implying(), saw_all("M1 D2", :omitted))
  expect result.earned == 6 and result.is_given("M1") and result.points("M1") == 1
  expect result.verdicts["M1"] == Verdict { merit: :implied(ids("A1 A2")), unmet: ids("") }
  expect result.verdicts["D2"] == Verdict { merit: :implied(ids("A2")), unmet: ids("") }
}

test "a result implies nothing if it's wrong, omitted, or follows through without leave" {
  slips = saw_all("B1 A1", :wrong) + [saw("A2", each(:wrong, :omitted, following("B1")))]
  result = score_with(implying(), slips + saw_all("M1 D2", :omitted))
  expect result.earned == 0 and result.verdicts[each("M1", "D2")].merit == :omitted
}

test "a method that was seen is marked by what was seen" {
  (work, merit): (Work, Merit) =
    each((:correct, :correct), (:wrong, :wrong), (following("B1"), :followed_through(ids("B1"))))

  expect score_with(implying(), [saw("B1", :wrong), saw("M1", work)]).verdicts["M1"].merit == merit
}

test "an implied mark is still lost with a mark that it needs" {
  marks = [method("M1"), dependent("D2", "M1"), accuracy("A2", "D2", implies: "D2")]
  result = score_with(marks, [saw("M1", each(:wrong, :omitted)), saw("D2", :omitted)])
  expect result.earned == 0
  expect result.verdicts["D2"] == Verdict { merit: :implied(ids("A2")), unmet: ids("M1") }
}

test "a right result implies its method, even if it's withheld for another" {
  marks = [method("M1"), method("M2"), accuracy("A1", "M1 M2", implies: "M1 M2")]
  result = score_with(marks, [saw("M1", :wrong), saw("M2", :omitted)])
  expect result.is_given("M2") and result.earned == 1
}

test "a result implies a common method from a way that doesn't count, but not from an untried one" {
  scheme = Scheme.new(
    [method("M0")]
      + in_way("a", "x", [method("P")])
      + in_way("a", "y", [accuracy("Q", "M0", implies: "M0")])
  )

  seen = [saw("M0", :omitted), saw("P", :correct)]
  expect not score(scheme, seen).is_earned("M0")

  result = score(scheme, seen + [saw("Q", :correct)])
  expect result.is_given("M0") and result.is_set_aside("Q")
}

test "an implied mark counts towards its way, even beside a wrong method in another" {
  marks = two_by_two() + [accuracy("A1", "P1 Q1", implies: "P1 Q1")]
  result = score_with(marks, [saw("P1", :wrong), saw("Q1", :omitted)])
  expect result.counted_way("a") == "y" and result.earned == 3
}

test "follow-through from a slip has to imply its own omitted method" {
  (implies, total) = each(("", 0), ("M1", 2))
  marks = [
    method("M1"),
    accuracy("A1", "M1", implies: "M1"),
    accuracy("A2", "M1", follows: "A1", implies: implies),
  ]

  slips = [saw("M1", :omitted), saw("A1", :wrong), saw("A2", following("A1"))]
  expect score_with(marks, slips).earned == total
}

test "to credit an omitted method further back, the later result needs and implies it too" {
  (needs, implies, total) = each(("D2", "", 0), ("M1 D2", "M1", 3))
  marks = [
    method("M1"),
    accuracy("A1", "M1", implies: "M1"),
    dependent("D2", "M1"),
    accuracy("A2", needs, follows: "A1", implies: implies),
  ]

  slips = [saw("M1", :omitted), saw("A1", :wrong), saw("A2", following("A1"))]
  expect score_with(marks, slips).earned == total
}

// Ways that are implied beside a wrong one

// Part a has the ways x, y and z, and part b has x and y. Each is one method, which A implies.
fn three_and_two_ways() -> Scheme {
  steps = [("P", "a", "x"), ("Q", "a", "y"), ("R", "a", "z"), ("S", "b", "x"), ("T", "b", "y")]
  Scheme.new(
    steps.flat_map(((id, part, name)) => in_way(part, name, [method(id)]))
      + [accuracy("A", "P Q R S T", follows: "B", implies: "P Q R S T"), independent("B")]
  )
}

fn beside(part: Str, omitted: Str, wrong: Str) -> Problem {
  :implied_beside_wrong_way(Way { part, name: omitted }, Way { part, name: wrong })
}

test "each omitted way is reported once, beside the first wrong way of its own part" {
  (wrong, omitted, problems): (Str, Str, List<Problem>) = each(
    ("P", "Q R S", [beside("a", "y", "x"), beside("a", "z", "x")]),
    ("R Q", "P S", [beside("a", "x", "y")]),
    ("R T", "P S", [beside("a", "x", "z"), beside("b", "x", "y")]),
    ("P", "S T", []),
  )

  seen = saw_all("B {wrong}", :wrong) + saw_all(omitted, :omitted)
  expect problems_under(three_and_two_ways(), seen + [saw("A", each(:correct, following("B")))])
    == problems
}

test "a good third way doesn't lift the refusal, which lists other problems too" {
  seen =
    saw_all("A B R", :correct) + [saw("P", :wrong), saw("Q", :omitted), saw("S", following("B"))]
  expect problems_under(three_and_two_ways(), seen)
    == [:source_is_not_wrong("S", "B"), beside("a", "y", "x")]
}
