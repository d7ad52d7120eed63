import ./helpers { accuracy, dependent, ids, in_way, method, quadratic, saw, saw_all, two_by_two }
import ./scheme { Mark }
import ./scoring { score }

fn reason_for(kind: Kind, merit: Merit, unmet: Str = "") -> Text {
  reason(kind, Verdict { merit, unmet: ids(unmet) })
}

test "the reasons for giving a mark" {
  expect reason_for(each(:method, :dependent), :correct) == "given: valid method"
  expect reason_for(each(:accuracy, :independent), :correct) == "given: right result"
  expect reason_for(:accuracy, :followed_through(ids("A1 A2")))
    == "given: follows through correctly from A1 and A2"
  expect reason_for(:dependent, :followed_through(ids("A1")))
    == "given: valid method, despite the wrong value from A1"
}

test "the reasons for withholding a mark" {
  expect reason_for(each(:method, :dependent), :wrong) == "withheld: invalid method"
  expect reason_for(each(:accuracy, :independent), :wrong) == "withheld: wrong result"
  expect reason_for(:method, :omitted) == "withheld: not attempted"
  expect reason_for(:accuracy, :not_allowed(ids("A1")))
    == "withheld: the scheme doesn't allow follow-through from A1"
  expect reason_for(:accuracy, :correct, unmet: "M1")
    == "withheld: right result; it needs M1, which was withheld"
  expect reason_for(:accuracy, :wrong, unmet: "M1 D2")
    == "withheld: wrong result; it needs M1 and D2, which were withheld"
}

test "a sheet is in the examiner's order, and can't control the terminal" {
  scheme = Scheme.new([
    Mark { ..accuracy("A1", "M1"), description: "x = 2\u{1b}" },
    Mark { ..method("M1"), points: 10, description: "Factors" },
  ])

  expect mark_sheet(score(scheme, [saw("M1", :correct), saw("A1", :wrong)])).lines() == [
    "A1     x = 2\u{fffd}     0/1  withheld: wrong result",
    "M1     Factors  10/10  given: valid method",
    "Total           10/11",
  ]
}

test "a description shows as written, but for its tabs and other control characters" {
  for code in 0..=0xa0 {
    c = Char(u8(code))
    shown: Char = match c {
      '\t' => ' '
      '\u{0}'..='\u{1f}' | '\u{7f}'..='\u{9f}' => '\u{fffd}'
      else => c
    }

    scheme = Scheme.new([Mark { ..method("M1"), description: "{c}1.{c}{c}x{c}" }])
    expect mark_sheet(score(scheme, [saw("M1", :correct)])).lines()
      == ["M1     {shown}1.{shown}{shown}x{shown}  1/1  given: valid method", "Total           1/1"]
  }
}

test "a score keeps its own scheme, though another has the same ids" {
  var scheme = Scheme.new([method("M1"), accuracy("A1", "M1")])
  seen = [saw("M1", :correct), saw("A1", :correct)]
  first = score(scheme, seen)
  scheme =
    Scheme.new([Mark { ..method("M1"), points: 3 }, Mark { ..accuracy("A1", "M1"), points: 4 }])
  second = score(scheme, seen)

  expect mark_sheet(first).lines()
    == ["M1       1/1  given: valid method", "A1       1/1  given: right result", "Total    2/2"]

  expect mark_sheet(second).lines()
    == ["M1       3/3  given: valid method", "A1       4/4  given: right result", "Total    7/7"]
}

test "a sheet leaves out untried ways, though a caller can ask for their reasons" {
  result = score(Scheme.new(quadratic()), saw_all("B1 M1 A1 D3 A3", :correct))
  expect sheet_rows(result).map(row => row[0]) == ["B1", "M1", "A1", "D3", "A3", "Total"]
  expect reason(:method, result.verdicts["N1"]) == "untried: another way was taken"
}

// The reason for a mark with these needs, where the steps in neither list are untried.
fn reason_with_needs(needs: Str, correct: Str, wrong: Str) -> Text {
  second_part = in_way("b", "x", [method("R")]) + in_way("b", "y", [method("S")])
  scheme = Scheme.new(two_by_two() + second_part + [method("M0"), dependent("D", needs)])
  result = score(scheme, saw_all("D {correct}", :correct) + saw_all(wrong, :wrong))
  reason(:dependent, result.verdicts["D"])
}

test "a reason has or between ways, and blames no part whose needs were met" {
  (needs, correct, wrong, blamed) = each(
    ("P1 P2 Q1 Q2", "M0 R P1 Q2", "P2 Q1", "P2 or Q1, which were"),
    ("P1 Q1 P2", "M0 R Q2", "P1 P2 Q1", "P1 and P2 or Q1, which were"),
    ("P1 Q1", "M0 R P2", "P1", "P1, which was"),
    ("P1 M0 P2 Q1", "R", "M0 P1 P2", "P1 and M0 and P2, which were"),
    ("M0 Q1 P1", "R P2 Q2", "M0 P1 Q1", "M0 and (Q1 or P1), which were"),
    ("P1 R Q1 S", "M0 P2 Q2", "P1 Q1 R S", "(P1 or Q1) and (R or S), which were"),
    ("P1 R Q1 S", "M0 P1 P2 Q2", "Q1 R S", "R or S, which were"),
  )

  expect reason_with_needs(needs, correct, wrong)
    == "withheld: valid method; it needs {blamed} withheld"
}

test "every row of a way that doesn't count shows a dash" {
  result = score(Scheme.new(two_by_two()), saw_all("P1 Q1 Q2", :correct) + [saw("P2", :wrong)])
  expect mark_sheet(result).lines() == [
    "P1         -  set aside: valid method; y counts instead",
    "P2         -  withheld: invalid method",
    "Q1       1/1  given: valid method",
    "Q2       1/1  given: valid method",
    "Total    2/2",
  ]
}

test "the results that imply a mark are named in the examiner's order" {
  scheme = Scheme.new([
    accuracy("A2", "M1 A1", implies: "M1"),
    method("M1"),
    accuracy("A3", "M1", implies: "M1"),
    accuracy("A1", "M1", implies: "M1"),
  ])

  result = score(scheme, saw_all("A1 A2 A3", :correct) + [saw("M1", :omitted)])
  expect reason(:method, result.verdicts["M1"]) == "given: implied by A2 and A3 and A1"
}

test "an implied mark that's withheld says why" {
  expect reason_for(:dependent, :implied(ids("A2")), unmet: "M1")
    == "withheld: implied by A2; it needs M1, which was withheld"
}
