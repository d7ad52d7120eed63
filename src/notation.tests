import random
import unicode
import ./helpers { accuracy, dependent, following, method, saw }

fn mistakes_in_scheme(text: Str) -> List<Mistake> {
  _ = read_marks(text) catch e { return e.lines.map(line => line.mistake) }
  []
}

test "a scheme with every part of the notation" {
  text = """
    # Question 3
    M1  method  2: Uses the ratio 3:4, as in #2

    3(a) accuracy 1 needs M1
    D2 dependent 1 needs M1,3(a) needs M1
    \tA2 accuracy 1 follows 3(a) needs M1, D2 :
    """

  expect read_marks(text) == [
    Mark { ..method("M1"), points: 2, description: "Uses the ratio 3:4, as in #2" },
    accuracy("3(a)", "M1"),
    dependent("D2", "M1 3(a)"),
    accuracy("A2", "M1 D2", follows: "3(a)"),
  ]
}

test "observations with every kind of work" {
  text = "# Ann\nM1 correct\nA1 wrong: wrote 14\n\nM2 omitted\nA2 follows A0, A1\n"
  expect read_observations(text)
    == [saw("M1", :correct), saw("A1", :wrong), saw("M2", :omitted), saw("A2", following("A0 A1"))]
}

test "any line ending will do, and so will a byte-order mark" {
  end = each(line_endings)
  expect read_marks("\u{feff}M1 method 1:{end}M2 method 1{end}") == [method("M1"), method("M2")]
  expect read_marks("{end}{end}M1") fails BadNotation { lines: [BadLine { number: 3, .. }] }
}

test "a no-break space is a space, as in text that's pasted from a document" {
  expect read_marks("\u{a0}# method 3\nM1\u{a0}method 1:\u{a0}") == [method("M1")]
  expect read_observations("M1\u{a0} correct") == [saw("M1", :correct)]
}

test "files that each begin with a byte-order mark can be joined" {
  expect read_marks("\u{feff}M1 method 1\n\u{feff}M2 method 1\n") == [method("M1"), method("M2")]
}

test "each mistake in a scheme is named" {
  expect mistakes_in_scheme("M1 method\n: text") == [:not_a_mark, :not_a_mark]
  expect mistakes_in_scheme("needs method 1") == [:keyword_as_id("needs")]
  expect mistakes_in_scheme("M1 bonus 1") == [:unknown_kind("bonus")]
  expect mistakes_in_scheme("M1 method 1 Uses a ratio") == [:not_a_clause("Uses")]
  expect mistakes_in_scheme("A1 accuracy 1 needs follows A0") == [:empty_clause("needs")]
  expect mistakes_in_scheme("A1 accuracy 1 needs M1 follows") == [:empty_clause("follows")]

  points = each("0", "-1", "1.5", "one", "9223372036854775808")
  expect mistakes_in_scheme("M1 method {points}") == [:bad_points(points)]
}

test "a mark has at most one way, with a part and a name that aren't keywords" {
  words = each("", "a", "a x y", "a needs M0", "needs x", "a follows", "way x", "a way")
  expect mistakes_in_scheme("M1 method 1 way {words}") == [:not_a_way]
  expect mistakes_in_scheme("M1 method 1 way a x way a x") == [:second_way]
}

test "implies can be repeated, and isn't a name for anything" {
  expect read_marks("A1 accuracy 1 implies M1 M1 needs M1 M2 implies M2")
    == [accuracy("A1", "M1 M2", implies: "M1 M2")]
  expect mistakes_in_scheme("A1 accuracy 1 implies {each("", "needs M1")}")
    == [:implies_nothing("A1")]
  expect mistakes_in_scheme("implies method 1") == [:keyword_as_id("implies")]
  expect mistakes_in_scheme("M1 method 1 way {each("implies x", "a implies")}") == [:not_a_way]
}

test "an observation that isn't understood is never skipped" {
  line = each("M1", "M1 right", "M1 correct wrong", "A2 follows", "M1: correct")
  expect read_observations("M0 correct\n{line}") fails BadNotation {
    lines: [BadLine { number: 2, mistake: :not_an_observation }],
  }
}

// Ids that a careless reader might take for a kind, a number, a comment or another id.
table Name | text: Str {
  upper    | "M1"
  lower    | "m1"
  part     | "3(a)#2"
  kind     | "method"
  work     | "correct"
  number   | "7"
  accent   | "é"
}

type Gap = space(u8) | comma
type Remark = nothing | plain | with_notation | with_colons

table Colon  | text: Str {
  plain      | ":"
  full_width | "\u{ff1a}"
}

fn id_set(names: [Name]) -> Set<Text> { Set.of(names.map(name => copy name.text)) }

fn clause(keyword: Str, names: [Name]) -> List<Text> {
  if names.is_empty() { [] } else { [copy keyword] + names.map(name => copy name.text) }
}

fn gap_text(gap: Gap) -> Text {
  match gap {
    :space(number) => pick(spaces, number)
    :comma => ", "
  }
}

table remark_text(remark: Remark) -> Str {
  :nothing       => ""
  :plain         => "Adds three sides"
  :with_notation => "needs M1, follows 3:4 # wrong"
  :with_colons   => "：比 2:3："
}

// How one line is laid out. Each number picks a space or an ending.
data Layout { begins_a_file: Bool, has_comment_above: Bool, margin: u8?, colon: Colon, ending: u8 }

fn written(words: [Text], gap: Gap, remark: Remark, layout: Layout) -> Text {
  start = if layout.begins_a_file { "\u{feff}" } else { "" }
  margin = layout.margin.map(number => pick(spaces, number)) else ""
  end = pick(line_endings, layout.ending)
  comment = if layout.has_comment_above { "{margin}# M1 correct{end}" } else { "" }
  tail = if remark is :nothing { "" } else { "{layout.colon.text}{margin}{remark_text(remark)}" }
  "{start}{comment}{margin}{words.join(gap_text(gap))}{tail}{margin}{end}"
}

fn pick(choices: [Text], number: u8) -> Text { choices[Int(number) % choices.size] }

// These come from Unicode's own tables, so that they can't share a gap with the reader's list.
fn white_space() -> List<Char> {
  ranges = unicode.property_ranges("White_Space") else panic("Unicode has this property")
  var chars = List<Char>()
  for range in ranges.chunks(2) {
    for code in range[0]..=range[1] {
      chars.push(Char.of(u32(code)) else panic("white space is never a surrogate"))
    }
  }

  chars
}

// All other white space moves to a new line.
fn stays_on_line(c: Char) -> Bool { c == '\t' or unicode.category(c) is :space_separator }

const spaces: List<Text> = white_space().filter(c => stays_on_line(c)).map(c => "{c}")

const line_endings: List<Text> =
  white_space().filter(c => not stays_on_line(c)).map(c => "{c}") + ["\r\n"]

data MarkLine {
  name: Name,
  kind: Kind,
  points: Points,
  needs: List<Name>,
  follows: List<Name>,
  follows_first: Bool,
  way: (Name, Name)?,
  way_position: u8,
  implies: List<Name>,
  implies_position: u8,
  remark: Remark,
  layout: Layout,
}

test "any scheme reads back as it was written" (lines: List<MarkLine>, gap: Gap) {
  var text = "", marks = List<Mark>()
  for line in lines {
    id = copy line.name.text
    needs = clause("needs", line.needs)
    follows = clause("follows", line.follows)
    var clauses: List<List<Text>> = if line.follows_first {
      [follows, needs]
    } else {
      [needs, follows]
    }

    if line.way is some((part_name, way_name)) {
      clauses.insert(Int(line.way_position) % 3, clause("way", [part_name, way_name]))
    }

    clauses.insert(Int(line.implies_position) % (clauses.size + 1), clause("implies", line.implies))
    head: List<Text> = [id, line.kind.name, "{line.points}"]
    text.add(written(head + clauses.flat_map(words => words), gap, line.remark, line.layout))
    marks.push(Mark {
      id,
      kind: line.kind,
      points: line.points,
      needs: id_set(line.needs),
      follows: id_set(line.follows),
      implies: id_set(line.implies),
      way: line.way.map(((part_name, way_name)) => Way {
        part: part_name.text,
        name: way_name.text,
      }),
      description: remark_text(line.remark),
    })
  }

  expect read_marks(text) == marks
}

type Note = correct | wrong | omitted | follows(Name, List<Name>)

test "any observations read back as they were written" (
  lines: List<(Name, Note, Remark, Layout)>,
  gap: Gap,
) {
  var text = "", observations = List<Observation>()
  for (name, note, remark, layout) in lines {
    (words, work): (List<Text>, Work) = match note {
      :correct => (["correct"], :correct)
      :wrong => (["wrong"], :wrong)
      :omitted => (["omitted"], :omitted)
      :follows(first, rest) => (clause("follows", [first] + rest), :follows(id_set([first] + rest)))
    }

    text.add(written([copy name.text] + words, gap, remark, layout))
    observations.push(saw(name.text, work))
  }

  expect read_observations(text) == observations
}

test "of all characters, just the two colons begin a description" {
  var colons = List<Text>()
  for code in 0..=0x10ffff {
    c = Char.of(u32(code)) else continue
    if c.is_space() or c == ',' { continue }

    mark = read_marks("M1 method 1 way r f{c}x")[0]
    if mark.description == "x" { colons.push("{c}") }
  }

  expect colons == Colon.all.map(colon => copy colon.text)
}

// What can come before a colon, in a good line or a bad one, and how a spreadsheet might write it.
table Piece   | with_spaces: Str | with_commas: Str {
  comma       | " "              | ","
  space       | " "              | " "
  wide_space  | "\u{3000}"       | "\u{3000}"
  byte_order  | "\u{feff}"       | "\u{feff}"
  hash        | "#"              | "#"
  mark        | "M1 method 1"    | "M1,method,1"
  clause      | "follows A1 A2"  | "follows,A1 A2"
  observation | "M1 correct"     | "M1,correct"
}

// What each reader makes of a text: its entries, or else its bad lines.
type Reading = marks(List<Mark>) | observations(List<Observation>) | refused(List<BadLine>)

fn readings(text: Str) -> (Reading, Reading) {
  as_scheme = (Reading.marks(read_marks(text))) catch bad { Reading.refused(bad.lines) }
  as_student = (Reading.observations(read_observations(text))) catch bad {
    Reading.refused(bad.lines)
  }

  (as_scheme, as_student)
}

test "before a colon, a comma for a space never changes how a line is read" {
  var rng = random.new(1)
  for _ in 0..20_000 {
    pieces = List.filled_by(rng.below(7), _ => Piece.all[rng.below(Piece.all.size)])
    with_spaces = pieces.map(piece => piece.with_spaces).join("")
    with_commas = pieces.map(piece => piece.with_commas).join("")
    for tail in ["", ":", ":, # 3, 4,", "：, # 3, 4,"] {
      expect readings("{with_commas}{tail}") == readings("{with_spaces}{tail}")
    }
  }
}
