// These tests run the real main on a simulated machine.
import server/scenarios { CommandResult, run_command, start_command, write_file }
import ./helpers { quadratic_file, quadratic_text }

const triangle: Str = embed "../examples/triangle.scheme"
const ann: Str = embed "../examples/ann.txt"
const bo: Str = embed "../examples/bo.txt"
const di: Str = embed "../examples/di.txt"

const ann_sheet = """
  ann
  M1     Uses Pythagoras        1/1  given: valid method
  A1     Hypotenuse is 13       0/1  withheld: wrong result
  M2     Adds three sides       1/1  given: valid method
  A2     Perimeter is 30        1/1  given: follows through correctly from A1
  D3     Doubles the perimeter  1/1  given: valid method
  A3     Cost is exactly $60    0/2  withheld: the scheme doesn't allow follow-through from A2
  Total                         4/7
  """

const bo_sheet = """
  bo
  M1     Uses Pythagoras        1/1  given: valid method
  A1     Hypotenuse is 13       1/1  given: right result
  M2     Adds three sides       0/1  withheld: invalid method
  A2     Perimeter is 30        0/1  withheld: right result; it needs M2, which was withheld
  D3     Doubles the perimeter  0/1  withheld: valid method; it needs M2, which was withheld
  A3     Cost is exactly $60    0/2  withheld: right result; it needs D3, which was withheld
  Total                         2/7
  """

// The schemes that several sections use, besides those in examples/

const implying = """
  B1 independent 1
  M1 method      1
  A1 accuracy    1 needs M1 implies M1 follows B1
  D2 dependent   1 needs M1
  A2 accuracy    2 implies M1 D2 needs M1 D2
  """

const mental_step = lines("B1 correct / M1 omitted / A1 correct / D2 correct / A2 wrong")

// Either way of finding the roots may be done in the head.
const either_way = """
  M1 method    1 way roots factorise
  D1 dependent 1 way roots factorise needs M1
  N1 method    1 way roots complete
  N2 dependent 1 way roots complete needs N1
  A1 accuracy  1 needs M1 D1 N1 N2 implies M1 D1 N1 N2
  """

// One way went wrong, and the other is all omitted, yet the answer is right.
const beside_wrong_way = lines("M1 wrong / D1 wrong / N1 omitted / N2 omitted / A1 correct")

// Helpers

// Runs the scene on a machine that has the examples' files.
fn with_tool(scene: fn()) {
  files = [
    ("triangle", triangle.bytes),
    ("ann", ann.bytes),
    ("bo", bo.bytes),
    ("quadratic", quadratic_file.bytes),
    ("di", di.bytes),
  ]

  scenarios.run(main, autostart: false, files: files, scene)
}

// A short file, written with " / " between its lines. The notation gives a slash no meaning.
fn lines(text: Str) -> Text { text.replace(" / ", "\n") }

fn check_text(scheme: Str) -> CommandResult {
  write_file("scheme", scheme)
  run_command("check scheme")
}

fn score_text(scheme: Str, student: Str) -> CommandResult {
  write_file("scheme", scheme)
  write_file("student", student)
  run_command("score scheme student")
}

// The sheet's rows, with one space between words.
fn rows(scheme: Str, student: Str) -> List<Text> {
  result = score_text(scheme, student)
  expect result.exit_code == 0 and result.stderr == ""
  result.stdout.lines()[1..].map(line => line.words().list().join(" "))
}

// What the command prints about a file that it can't use.
fn complaints(file: Str, messages: [Text]) -> Text {
  messages.map(message => "marks: {file}: {message}\n").join("")
}

// How the command ends when it refuses its one file.
fn refusal_of(file: Str, messages: [Text]) -> CommandResult {
  CommandResult { exit_code: 1, stderr: complaints(file, messages) }
}

// The command, its files and its exit codes

test "a good scheme passes the check" with scenarios {
  with_tool(() => {
    expect run_command("check triangle")
      == CommandResult { stdout: "ok: 6 marks, worth 7 points\n" }
  })
}

test "each student gets a sheet" with scenarios {
  with_tool(() => {
    expect run_command("score triangle ann bo")
      == CommandResult { stdout: "{ann_sheet}\n\n{bo_sheet}\n" }
  })
}

test "a student with bad observations gets no score, and the others still do" with scenarios {
  with_tool(() => {
    steps = "M1 correct / M1 wrong / A1 correct / M2 correct / A2 correct / D3 correct / A4 wrong"
    write_file("cy", lines(steps))
    stderr = complaints("cy", [
      "M1 has observations that contradict each other",
      "A4 is observed, but isn't in the scheme",
      "A3 has no observation (if it wasn't attempted, note it as omitted)",
    ])

    expect run_command("score triangle cy ann")
      == CommandResult { exit_code: 1, stdout: "{ann_sheet}\n", stderr }
  })
}

test "a file that can't be read outranks one that's refused" with scenarios {
  with_tool(() => {
    write_file("cy", "M1 good")
    stderr = complaints("nobody", ["no such file or folder"]) + complaints("cy", [
      "line 1: expected an id, and then correct, wrong, omitted, or follows and ids",
    ])

    expect run_command("score triangle nobody cy") == CommandResult { exit_code: 2, stderr }
  })
}

test "the command line" with scenarios {
  with_tool(() => {
    expect run_command("--help").stdout.contains("usage")
    expect run_command("").exit_code == 2
    expect run_command("score triangle").exit_code == 2
  })
}

test "output that's lost isn't reported as success" with scenarios {
  with_tool(() => {
    process = start_command("score triangle ann")
    process.close_output()
    expect process.wait_for_exit(1m) == 3
  })
}

test "lost output outranks other failures, which are still reported" with scenarios {
  stderr = complaints("nobody", ["no such file or folder"]) + complaints("cy", [
    "line 1: expected an id, and then correct, wrong, omitted, or follows and ids",
  ])

  with_tool(() => {
    write_file("scheme", "M1 method 1")
    write_file("cy", "M1 fine")
    write_file("ed", "M1 correct")

    checking = start_command("check scheme")
    checking.close_output()
    expect checking.wait_for_exit(1m) == 3

    scoring = start_command("score scheme nobody cy ed")
    scoring.close_output()
    expect scoring.wait_for_exit(1m) == 3 and scoring.stderr().starts_with(stderr)
  })
}

// Reading text, including that from spreadsheets and documents

test "names are compared exactly, and nothing in a remark is read" with scenarios {
  scheme = lines("Total method 1 way Total Total / M1 method 1 way Total M1 / m1 independent 1")
  with_tool(() => {
    expect rows(scheme, lines("Total correct / m1 correct: follows M1"))
      == ["Total 1/1 given: valid method", "m1 1/1 given: right result", "Total 2/2"]
  })
}

test "a spreadsheet's commented and empty rows are skipped, but keep their numbers" with scenarios {
  scheme = ",M1,method,1\n,,,\n,#M2,method,1\n , # a note: any words\n"
  refusal = refusal_of("scheme", [
    "line 5: expected method, accuracy, dependent or independent, but found methd",
  ])

  with_tool(() => {
    expect rows("M1 method 1\n,#M2 method 1", "M1 correct\n,#M2 wrong").last() == "Total 1/1"
    expect check_text(scheme) == CommandResult { stdout: "ok: 1 mark, worth 1 point\n" }
    expect rows(scheme, ",M1,correct\n,,\n,#M2,wrong")
      == ["M1 1/1 given: valid method", "Total 1/1"]
    expect check_text("{scheme},M3,methd,1") == refusal
  })
}

test "a remark doesn't hide the line after a word processor's line break" with scenarios {
  with_tool(() => {
    scheme = lines("M1 method 1 / A1 accuracy 2 needs M1")
    student = lines("M1 correct / A1 correct: at first sight\u{2028}A1 wrong: wrote 14")
    expect score_text(scheme, student)
      == refusal_of("student", ["A1 has observations that contradict each other"])
  })
}

test "a full-width colon begins a description or a remark" with scenarios {
  scheme = """
    M1 method 1 way r f：分解
    B1 independent 1 way r f：答案
    N1 method 1 way r c：配方
    B2 independent 1 way r c：结果
    """

  with_tool(() => {
    expect rows(scheme, lines("M1 correct{each("", "：好")} / B1 wrong"))
      == ["M1 分解 1/1 given: valid method", "B1 答案 0/1 withheld: wrong result", "Total 1/2"]
    expect check_text(scheme) == CommandResult { stdout: "ok: 4 marks, worth 2 points\n" }
  })
}

test "colons after the first, of either kind, stay as written" with scenarios {
  (line, description) =
    each(("M1 method 1：ratio 2:3", "ratio 2:3"), ("M1 method 1: 比：2", "比：2"))
  with_tool(() => {
    expect rows(line, "M1 correct")[0] == "M1 {description} 1/1 given: valid method"
  })
}

test "a tab in a description shows as a space, but an escape doesn't" with scenarios {
  (written, shown) = each(("\t", " "), ("\u{1b}", "\u{fffd}"))
  sheet = """
    student
    M1     1.{shown}Uses Pythagoras  1/1  given: valid method
    Total                      1/1
    """

  with_tool(() => {
    expect score_text("M1 method 1 : 1.{written}Uses Pythagoras", "M1 correct")
      == CommandResult { stdout: "{sheet}\n" }
  })
}

// Sheets with follow-through that the scheme doesn't mention

test "work that runs against the scheme's order is scored" with scenarios {
  with_tool(() => {
    expect rows(lines("M1 method 1 / A1 accuracy 1 needs M1"), lines("M1 follows A1 / A1 wrong"))
      == [
        "M1 1/1 given: valid method, despite the wrong value from A1",
        "A1 0/1 withheld: wrong result",
        "Total 1/2",
      ]
  })
}

test "following a value from another way keeps a method, but not a result" with scenarios {
  scheme = """
    B1 independent 2 way p x
    N1 method 1 way p y
    C1 accuracy 1 needs N1 way p y
    """

  with_tool(() => {
    expect rows(scheme, lines("B1 wrong / N1 follows B1 / C1 follows B1")) == [
      "B1 - withheld: wrong result",
      "N1 1/1 given: valid method, despite the wrong value from B1",
      "C1 0/1 withheld: the scheme doesn't allow follow-through from B1",
      "Total 1/2",
    ]
  })
}

// Sheets for a question with several ways

test "a student who tried two ways gets a sheet with both" with scenarios {
  sheet = """
    di
    B1     x² + 2x - 15 = 0      1/1  given: right result
    M1     Factorises              -  set aside: valid method; complete counts instead
    A1     x = 3                   -  withheld: wrong result
    N1     Completes the square  1/1  given: valid method
    N2     Takes the root        1/1  given: valid method
    C1     x = 3                 1/1  given: right result
    D3     Adds four sides       1/1  given: valid method
    A3     Perimeter is 16       1/1  given: follows through correctly from A1
    Total                        6/6
    """

  with_tool(() => {
    expect run_command("score quadratic di") == CommandResult { stdout: "{sheet}\n" }
  })
}

test "either way gets full marks, with no rows for the other" with scenarios {
  with_tool(() => {
    expect check_text(quadratic_text()) == CommandResult { stdout: "ok: 8 marks, worth 6 points\n" }

    steps = each("B1 M1 A1 D3 A3", "B1 N1 N2 C1 D3 A3")
    sheet = rows(quadratic_text(), steps.words().map(id => "{id} correct").join("\n"))
    expect sheet.map(row => row.cut(' ').0).join(" ") == "{steps} Total"
    expect sheet.last() == "Total 6/6"
  })
}

test "a wrong bare result is followed through a way" with scenarios {
  follower =
    lines("B1 wrong / N1 follows B1 / N2 correct / C1 follows B1 / D3 correct / A3 follows C1")
  with_tool(() => {
    expect rows(quadratic_text(), follower) == [
      "B1 0/1 withheld: wrong result",
      "N1 1/1 given: valid method, despite the wrong value from B1",
      "N2 1/1 given: valid method",
      "C1 1/1 given: follows through correctly from B1",
      "D3 1/1 given: valid method",
      "A3 1/1 given: follows through correctly from C1",
      "Total 5/6",
    ]

    expect rows(quadratic_text().replace("follows A1 C1", "follows A1"), follower).last_items(2)
      == ["A3 0/1 withheld: the scheme doesn't allow follow-through from C1", "Total 4/6"]
  })
}

test "the better of two attempts counts, and the other can be followed" with scenarios {
  student =
    lines("B1 correct / M1 correct / A1 correct / N1 correct / N2 correct / C1 wrong / D3 correct")
  with_tool(() => {
    expect rows(quadratic_text(), lines("{student} / A3 follows C1")) == [
      "B1 1/1 given: right result",
      "M1 1/1 given: valid method",
      "A1 2/2 given: right result",
      "N1 - set aside: valid method; factorise counts instead",
      "N2 - set aside: valid method; factorise counts instead",
      "C1 - withheld: wrong result",
      "D3 1/1 given: valid method",
      "A3 1/1 given: follows through correctly from C1",
      "Total 6/6",
    ]
  })
}

test "a mark can follow one way's value while another way meets its needs" with scenarios {
  scheme = """
    M1 method 1 way p x
    A1 accuracy 1 needs M1 way p x
    N1 method 2 way p y
    A3 accuracy 1 needs M1 N1 follows A1
    """

  with_tool(() => {
    expect rows(scheme, lines("M1 wrong / A1 wrong / N1 correct / A3 follows A1")).last_items(2)
      == ["A3 1/1 given: follows through correctly from A1", "Total 3/3"]
  })
}

test "a tie goes by name, whatever the order of the lines" with scenarios {
  student = lines(
    "B1 correct / M1 correct / A1 wrong / N1 correct / N2 wrong / C1 omitted / "
      + "D3 correct / A3 follows A1"
  )
  sheet: List<Text> = [
    "B1 1/1 given: right result",
    "M1 - set aside: valid method; complete counts instead",
    "A1 - withheld: wrong result",
    "N1 1/1 given: valid method",
    "N2 0/1 withheld: invalid method",
    "C1 0/1 withheld: not attempted; it needs N2, which was withheld",
    "D3 1/1 given: valid method",
    "A3 1/1 given: follows through correctly from A1",
  ]

  with_tool(() => {
    expect rows(quadratic_text(), student) == sheet + ["Total 4/6"]
    expect rows(quadratic_text().lines().reversed().join("\n"), student)
      == sheet.reversed() + ["Total 4/6"]
  })
}

test "when neither way works, both are blamed" with scenarios {
  student = lines(
    "B1 correct / M1 wrong / A1 wrong / N1 wrong / N2 correct / C1 wrong / "
      + "D3 correct / A3 follows C1"
  )
  with_tool(() => {
    expect rows(quadratic_text(), student) == [
      "B1 1/1 given: right result",
      "M1 - withheld: invalid method",
      "A1 - withheld: wrong result; it needs M1, which was withheld",
      "N1 0/1 withheld: invalid method",
      "N2 0/1 withheld: valid method; it needs N1, which was withheld",
      "C1 0/1 withheld: wrong result; it needs N2, which was withheld",
      "D3 0/1 withheld: valid method; it needs M1 or N2, which were withheld",
      "A3 0/1 withheld: follows through correctly from C1; it needs D3, which was withheld",
      "Total 1/6",
    ]
  })
}

test "needs can't be pieced together from two ways" with scenarios {
  scheme = """
    P1 method 1 way a x
    P2 method 1 way a x
    Q1 method 1 way a y
    Q2 method 1 way a y
    D dependent 1 needs P1 P2 Q1 Q2
    """

  with_tool(() => {
    expect rows(scheme, lines("P1 correct / Q2 correct / D correct / P2 wrong / Q1 wrong")) == [
      "P1 1/1 given: valid method",
      "P2 0/1 withheld: invalid method",
      "Q1 - withheld: invalid method",
      "Q2 - set aside: valid method; x counts instead",
      "D 0/1 withheld: valid method; it needs P2 or Q1, which were withheld",
      "Total 1/3",
    ]
  })
}

// Sheets with implied steps

test "a step that's done in the head is implied, and meets needs" with scenarios {
  with_tool(() => {
    expect check_text(implying) == CommandResult { stdout: "ok: 5 marks, worth 6 points\n" }
    expect rows(implying, mental_step) == [
      "B1 1/1 given: right result",
      "M1 1/1 given: implied by A1",
      "A1 1/1 given: right result",
      "D2 1/1 given: valid method",
      "A2 0/2 withheld: wrong result",
      "Total 4/6",
    ]

    plain = implying.replace("implies M1 D2", "").replace("implies M1", "")
    expect rows(plain, mental_step).last() == "Total 1/6"
  })
}

test "answers alone get full marks" with scenarios {
  (work, reason) = each(("omitted", "implied by A1 and A2"), ("correct", "valid method"))
  with_tool(() => {
    expect rows(implying, lines("B1 correct / A1 correct / A2 correct / M1 {work} / D2 omitted"))
      == [
        "B1 1/1 given: right result",
        "M1 1/1 given: {reason}",
        "A1 1/1 given: right result",
        "D2 1/1 given: implied by A2",
        "A2 2/2 given: right result",
        "Total 6/6",
      ]
  })
}

test "only follow-through that's allowed implies a method" with scenarios {
  with_tool(() => {
    expect rows(
      implying,
      lines("B1 wrong / M1 omitted / A1 follows B1 / D2 omitted / A2 follows A1"),
    )
      == [
        "B1 0/1 withheld: wrong result",
        "M1 1/1 given: implied by A1",
        "A1 1/1 given: follows through correctly from B1",
        "D2 0/1 withheld: not attempted",
        "A2 0/2 withheld: the scheme doesn't allow follow-through from A1; "
          + "it needs D2, which was withheld",
        "Total 2/6",
      ]
  })
}

test "neither a wrong method nor one with a wrong answer is implied" with scenarios {
  with_tool(() => {
    bad_method = rows(implying, lines("B1 correct / M1 wrong / A1 correct / D2 wrong / A2 wrong"))
    expect bad_method[1] == "M1 0/1 withheld: invalid method" and bad_method.last() == "Total 1/6"
    expect bad_method[2] == "A1 0/1 withheld: right result; it needs M1, which was withheld"

    bad_answer =
      rows(implying, lines("B1 correct / A1 wrong / M1 omitted / D2 omitted / A2 omitted"))
    expect bad_answer[1] == "M1 0/1 withheld: not attempted" and bad_answer.last() == "Total 1/6"
  })
}

test "an untried way isn't implied, and an implied mark can be set aside" with scenarios {
  scheme = """
    M1 method 1 way roots factorise
    N1 method 1 way roots complete
    A1 accuracy 1 needs M1 N1 implies M1 N1
    """

  with_tool(() => {
    expect rows(scheme, lines("M1 omitted / A1 correct"))
      == ["M1 1/1 given: implied by A1", "A1 1/1 given: right result", "Total 2/2"]
    expect rows(scheme, lines("M1 omitted / A1 correct / N1 correct")) == [
      "M1 - set aside: implied by A1; complete counts instead",
      "N1 1/1 given: valid method",
      "A1 1/1 given: right result",
      "Total 2/2",
    ]
  })
}

// Schemes that are refused

test "a circular scheme is refused before any student's file is read" with scenarios {
  with_tool(() => {
    refusal = refusal_of("scheme", ["circular dependency: D1 -> D2 -> D1"])
    expect check_text(lines("D1 dependent 1 needs D2 / D2 dependent 1 needs D1")) == refusal
    expect run_command("score scheme ann nobody") == refusal
  })
}

test "a scheme of nothing but comments is refused" with scenarios {
  with_tool(() => {
    expect check_text("# M1 method 1\n") == refusal_of("scheme", ["the scheme has no marks"])
  })
}

test "every bad line of a scheme is reported" with scenarios {
  with_tool(() => {
    scheme = lines("M1 methd 1 / M2 method 1 / A1 accuracy needs M2")
    expect check_text(scheme) == refusal_of("scheme", [
      "line 1: expected method, accuracy, dependent or independent, but found methd",
      "line 3: expected points from 1 to 9223372036854775807, but found needs",
    ])
  })
}

test "each fault in a scheme is explained, with its ids in the right places" with scenarios {
  (added, message) = each(
    ("M1 method 1", "more than one mark is called M1"),
    ("M2 method 9223372036854775806", "the points add up to more than 9223372036854775807"),
    ("A2 accuracy 1 needs M9", "A2 names M9, which isn't in the scheme"),
    ("M2 method 1 needs M1", "M2 needs other marks, so make it a dependent mark"),
    ("B2 independent 1 needs M1", "B2 is an independent mark, so it can't need other marks"),
    ("D2 dependent 1", "D2 is a dependent mark, so it must need another mark"),
    (
      "A2 accuracy 1 needs A1",
      "A2 is an accuracy mark, so it must need a method or dependent mark",
    ),
    (
      "M2 method 1 follows A1",
      "M2 is a mark for a method, which a wrong value never costs, so it can't have follows",
    ),
    ("A2 accuracy 1 needs M1 follows M1", "A2 follows M1, which isn't an accuracy mark"),
    (
      "A2 accuracy 1 needs M1 A1 follows A1",
      "A2 allows follow-through, so it can need only method and dependent marks, and not A1",
    ),
    (
      "D2 dependent 1 needs A1 / A2 accuracy 1 needs D2 follows A1",
      "A2 follows A1, but also needs it through other marks, so that slip would cost it",
    ),
    ("M2 method", "line 3: expected an id, a kind and points, as in: M1 method 1"),
    ("needs method 1", "line 3: a mark can't be called needs"),
    (
      "M2 method 1 Adds",
      "line 3: expected needs, follows, implies, way or a colon, but found Adds",
    ),
    ("A2 accuracy 1 needs", "line 3: expected at least one mark after needs"),
    ("way method 1", "line 3: a mark can't be called way"),
    (
      "M2 method 1 way roots",
      "line 3: expected just a part and a name after way, "
        + "and neither can be way, needs, follows or implies",
    ),
    ("M2 method 1 way a x way b y", "line 3: a mark can have only one way clause"),
  )

  with_tool(() => {
    expect check_text(lines("M1 method 1 / A1 accuracy 1 needs M1 / {added}"))
      == refusal_of("scheme", [message])
  })
}

test "each change that spoils a scheme's ways is explained" with scenarios {
  (from, to, message) = each(
    (
      "accuracy    2",
      "accuracy 1",
      "the ways of part roots differ in points: factorise has 2, but complete has 3",
    ),
    ("needs M1 N2", "needs M1", "D3 needs marks in part roots, but none in its way complete"),
    ("needs N1", "needs N1 M1", "N2 names M1, which is in another way of part roots"),
    ("independent 1", "independent 1 way setup direct", "part setup has only one way, direct"),
    (
      "1 way roots factorise",
      "1 way roots",
      "line 2: expected just a part and a name after way, "
        + "and neither can be way, needs, follows or implies",
    ),
    (
      "A1 C1",
      "A1 C1\nB2 independent 1 needs D3",
      "B2 is an independent mark, so it can't need other marks",
    ),
    ("needs N1", "needs N1 D3", "circular dependency: N2 -> D3 -> N2"),
  )

  with_tool(() => {
    expect check_text(quadratic_text().replace(from, to)) == refusal_of("scheme", [message])
  })
}

test "each misuse of implies is explained" with scenarios {
  (from, to, message) = each(
    ("M1 follows", "D2 follows", "A1 implies D2, which isn't one of its needs"),
    ("M1 follows", "Z9 follows", "A1 names Z9, which isn't in the scheme"),
    (
      "dependent   1",
      "dependent 1 implies M1",
      "D2 isn't an accuracy mark, so it can't imply other marks",
    ),
    ("D2 needs", "D2 A1 needs A1", "A2 implies A1, which isn't a method or dependent mark"),
    ("M1 follows", "follows", "line 3: expected at least one mark after implies, for A1 to imply"),
    ("needs M1 D2", "needs M1 D2\nimplies method 1", "line 6: a mark can't be called implies"),
  )

  with_tool(() => {
    expect check_text(implying.replace(from, to)) == refusal_of("scheme", [message])
  })
}

test "flaws of follow-through show first, then those of implies, then of ways" with scenarios {
  (clauses, message) = each(
    (
      "follows A1 implies M1",
      "A2 follows A1, but also needs it through other marks, so that slip would cost it",
    ),
    ("implies M1", "A2 implies M1, which isn't one of its needs"),
    ("", "part p has only one way, x"),
  )

  scheme = """
    M1 method 1
    A1 accuracy 1 needs M1
    D2 dependent 1 needs A1
    A2 accuracy 1 needs D2 {clauses}
    X method 1 way p x
    """

  with_tool(() => { expect check_text(scheme) == refusal_of("scheme", [message]) })
}

// Students who are refused

test "follow-through from no real slip is explained, and gets no sheet" with scenarios {
  student =
    lines("M1 correct / A1 omitted / M2 follows A1 / A2 follows A3 / D3 follows M2 / A3 follows A2")
  with_tool(() => {
    expect score_text(triangle, student) == refusal_of("student", [
      "M2 follows A1, but no wrong value was observed there",
      "D3 follows M2, which isn't one of the scheme's accuracy marks",
      "steps follow each other in a circle: A2 -> A3 -> A2",
    ])
  })
}

test "a student needs a whole way of each part, even if it's all omitted" with scenarios {
  factoriser = lines("B1 correct / M1 correct / A1 correct / D3 correct / A3 correct")
  hint = "has no observation (if it wasn't attempted, note it as omitted)"
  (student, messages): (Text, List<Text>) = each(
    (
      lines("B1 correct / D3 correct / A3 correct"),
      ["part roots has no observation (if it wasn't attempted, note every way's steps as omitted)"],
    ),
    (lines("{factoriser} / N1 correct"), ["N2 {hint}", "C1 {hint}"]),
    (
      factoriser.replace("A3 correct", "A3 follows C1"),
      ["A3 follows C1, which is in a way that wasn't tried"],
    ),
  )

  with_tool(() => {
    expect score_text(quadratic_text(), student) == refusal_of("student", messages)

    sheet = rows(
      quadratic_text(),
      lines("B1 correct / M1 omitted / A1 omitted / D3 omitted / A3 omitted"),
    )
    expect sheet[1] == "M1 0/1 withheld: not attempted" and sheet.last() == "Total 1/6"
  })
}

test "the advice for a bare answer gets it its marks" with scenarios {
  scheme = either_way.replace("implies M1 D1 N1 N2", "implies M1 D1")
  refusal = refusal_of("student", [
    "part roots has no observation (if it wasn't attempted, note every way's steps as omitted)",
  ])

  with_tool(() => {
    expect score_text(scheme, "A1 correct") == refusal
    expect rows(scheme, lines("A1 correct / M1 omitted / D1 omitted / N1 omitted / N2 omitted"))
      == [
        "M1 1/1 given: implied by A1",
        "D1 1/1 given: implied by A1",
        "N1 - withheld: not attempted",
        "N2 - withheld: not attempted; it needs N1, which was withheld",
        "A1 1/1 given: right result",
        "Total 3/3",
      ]
  })
}

test "a step that could be implied still needs an observation" with scenarios {
  with_tool(() => {
    expect score_text(implying, mental_step.replace("M1 omitted\n", "")) == refusal_of("student", [
      "M1 has no observation (if it wasn't attempted, note it as omitted)",
    ])
  })
}

// Students who are refused because a way would be implied beside a wrong way

fn asks_about(part: Str, omitted: Str, wrong: Str) -> CommandResult {
  refusal_of("student", [
    "in part {part}, way {omitted} is all omitted and would be implied, "
      + "but way {wrong} has a wrong step (leave out the lines of {omitted} if the answer came "
      + "from the wrong working, or those of {wrong} if the student abandoned it)",
  ])
}

test "the marker is asked whether an answer came from the wrong working" with scenarios {
  student = beside_wrong_way.replace("M1 wrong", each("M1 wrong", "M1 correct"))
  with_tool(() => {
    expect score_text(either_way, student) == asks_about("roots", "complete", "factorise")
  })
}

test "the marker answers by leaving out one way's lines" with scenarios {
  with_tool(() => {
    expect rows(either_way, lines("M1 wrong / D1 wrong / A1 correct")).last() == "Total 0/3"
    expect rows(either_way, lines("N1 omitted / N2 omitted / A1 correct")) == [
      "N1 1/1 given: implied by A1",
      "N2 1/1 given: implied by A1",
      "A1 1/1 given: right result",
      "Total 3/3",
    ]
  })
}

test "there's no question if the way was begun, or nothing is wrong or implied" with scenarios {
  (scheme, student, total): (Text, Text, Str) = each(
    (either_way, beside_wrong_way.replace("N1 omitted", "N1 correct"), "3/3"),
    (either_way, beside_wrong_way.replace("wrong", "correct"), "3/3"),
    (either_way, beside_wrong_way.replace("A1 correct", "A1 wrong"), "0/3"),
    (either_way.replace("implies M1 D1 N1 N2", "implies M1 D1"), beside_wrong_way, "0/3"),
  )

  with_tool(() => { expect rows(scheme, student).last() == "Total {total}" })
}

test "follow-through isn't a wrong step, even where it isn't allowed" with scenarios {
  scheme = """
    B0 independent 1
    B1 independent 1 way p x
    N1 method 1 way p y
    A2 accuracy 1 needs B1 N1 implies N1
    """

  student = lines("B0 wrong / B1 follows B0 / N1 omitted / A2 correct")
  with_tool(() => {
    sheet = rows(scheme, student)
    expect sheet[2] == "N1 1/1 given: implied by A2" and sheet.last() == "Total 2/3"
    expect score_text(scheme, student.replace("follows B0", "wrong")) == asks_about("p", "y", "x")
  })
}

test "the marker is asked even if the implied step would be withheld" with scenarios {
  scheme = """
    M0 method 1
    M1 method 1 way p x
    D1 dependent 1 needs M0 way p y
    A1 accuracy 1 needs M1 D1 implies D1
    """

  with_tool(() => {
    expect score_text(scheme, lines("M0 wrong / M1 wrong / D1 omitted / A1 correct"))
      == asks_about("p", "y", "x")

    sheet = rows(scheme, lines("M0 wrong / D1 omitted / A1 correct"))
    expect sheet[1] == "D1 0/1 withheld: implied by A1; it needs M0, which was withheld"
    expect sheet.last() == "Total 0/3"
  })
}
