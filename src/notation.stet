// Reads schemes and observations from text, with one entry on each line:
//
//     A2 accuracy 1 needs M2 follows A1: The area is 30
//     A3 accuracy 1 needs M3 implies M3
//     M3 method 1 way roots factorise
//     A2 follows A1: used 14 for the length
//
// Before the colon, commas count as spaces. Blank lines, and those whose first word begins with #,
// are skipped. This module only checks how things are written. `Scheme.new` and `score` check what
// they mean.
import unicode
import ./scheme { Kind, Mark, Points }
import ./ways { Way }
import ./work { Observation, Work }

const full_width_colon = "\u{ff1a}"

pub type Mistake =
  | not_a_mark
  | keyword_as_id(Text)
  | unknown_kind(Text)
  | bad_points(Text)
  | not_a_clause(Text)
  | empty_clause(Text)
  | implies_nothing(mark: Text)
  | not_a_way
  | second_way
  | not_an_observation

pub Mistake is Shown {
  fn text(self) -> Text {
    match self {
      :not_a_mark => "expected an id, a kind and points, as in: M1 method 1"
      :keyword_as_id(word) => "a mark can't be called {word}"
      :unknown_kind(word) => "expected method, accuracy, dependent or independent, but found {word}"
      :bad_points(word) => "expected points from 1 to {Int.max_value()}, but found {word}"
      :not_a_clause(word) => "expected needs, follows, implies, way or a colon, but found {word}"
      :empty_clause(keyword) => "expected at least one mark after {keyword}"
      :implies_nothing(id) => "expected at least one mark after implies, for {id} to imply"
      :not_a_way => "expected just a part and a name after way, and neither can be way, needs, follows or implies"
      :second_way => "a mark can have only one way clause"
      :not_an_observation => "expected an id, and then correct, wrong, omitted, or follows and ids"
    }
  }
}

pub data BadLine { number: Int, mistake: Mistake }

pub BadLine is Shown {
  fn text(self) -> Text { "line {@number}: {@mistake}" }
}

pub data BadNotation { lines: List<BadLine> }

pub fn read_marks(text: Str) -> List<Mark> fails BadNotation { read_entries(text, read_mark) }

// What comes after a colon is the marker's own remark, and isn't kept.
pub fn read_observations(text: Str) -> List<Observation> fails BadNotation {
  read_entries(text, (words, _) => read_observation(words))
}

// Passes `read_entry` each line's words, and what's after its colon. Every bad line is reported.
fn read_entries<Entry: Owned>(
  text: Str,
  read_entry: fn([Text], Str) -> Entry fails Mistake,
) -> List<Entry> {
  var entries = List<Entry>(), bad_lines = List<BadLine>()
  for index, line in unicode.split_where(text.replace("\r\n", "\n"), c => is_line_break(c)) {
    // Where files were joined, a byte-order mark can begin any line.
    (head, description) = cut_at_colon(line.trim_prefix("\u{feff}"))
    words = unicode.words(head.replace(",", " ")).map(word => copy word)
    is_blank = words.is_empty() and description is none
    is_comment = words.first() is some(first) and first.starts_with("#")
    if is_blank or is_comment { continue }

    entry = read_entry(words, unicode.trim(description else "")) catch mistake {
      bad_lines.push(BadLine { number: index + 1, mistake })
      continue
    }

    entries.push(entry)
  }

  if not bad_lines.is_empty() { fail BadNotation { lines: bad_lines } }
  entries
}

// Whatever can show as a new line has to be one, or a description would swallow the entry after it.
fn is_line_break(c: Char) -> Bool {
  c is '\n' | '\u{b}' | '\u{c}' | '\r' | '\u{85}' | '\u{2028}' | '\u{2029}'
}

// Cuts at the first colon, whether it's plain or full-width, as typed in Chinese or Japanese.
fn cut_at_colon(line: Str) -> (Str, Str?) {
  (head, rest) = line.cut(':')
  if head.contains(full_width_colon) { line.cut_text(full_width_colon) } else { (head, rest) }
}

fn read_mark(words: [Text], description: Str) -> Mark {
  [id, kind_word, points_word, ..] = words else fail Mistake.not_a_mark
  if is_keyword(id) { fail Mistake.keyword_as_id(id) }

  kind = Kind.from_name(kind_word) else fail Mistake.unknown_kind(kind_word)
  points = read_points(points_word) else fail Mistake.bad_points(points_word)

  var mark = Mark { id, kind, points, description }, rest = words[3..]
  while rest.first() is some(keyword) {
    if not is_keyword(keyword) { fail Mistake.not_a_clause(keyword) }

    names = rest[1..].first_items(rest[1..].find_where(word => is_keyword(word)) else rest.size)
    if keyword == "way" {
      [part, name] = names else fail Mistake.not_a_way
      if mark.way is not none { fail Mistake.second_way }
      mark.way = Way { part, name }
    } else if keyword == "implies" {
      if names.is_empty() { fail Mistake.implies_nothing(id) }
      mark.implies.extend(names)
    } else {
      if names.is_empty() { fail Mistake.empty_clause(keyword) }
      if keyword == "needs" { mark.needs.extend(names) } else { mark.follows.extend(names) }
    }

    rest = rest[1 + names.size..]
  }

  mark
}

fn is_keyword(word: Str) -> Bool { word is "needs" | "follows" | "implies" | "way" }

fn read_points(word: Str) -> Points? { Points.of(try word.to_int()) }

fn read_observation(words: [Text]) -> Observation {
  work: Work = match words {
    [_, "correct"] => :correct
    [_, "wrong"] => :wrong
    [_, "omitted"] => :omitted
    [_, "follows", _, ..] => :follows(Set.of(words[2..]))
    else => fail Mistake.not_an_observation
  }

  Observation { mark: words[0], work }
}
