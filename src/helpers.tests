// What the tests share: short forms for marks and observations, a few schemes, and ways to try
// them. A list of ids is written as words, as in "M1 M2".
import ./notation { read_marks }
import ./observations { BadObservations, Problem, work_by_mark }
import ./scheme { Flaw, Mark, Scheme }
import ./scoring { Score, score }
import ./ways { Way }
import ./work { Observation, Work }

// A quadratic's roots can be found in two ways, and are then used.
pub const quadratic_file: Str = embed "../examples/quadratic.scheme"

pub fn ids(words: Str) -> Set<Text> { Set.of(words.words().map(word => copy word)) }

pub fn method(id: Str) -> Mark { Mark { id, kind: :method } }

pub fn accuracy(id: Str, needs: Str, follows: Str = "", implies: Str = "") -> Mark {
  Mark { id, kind: :accuracy, needs: ids(needs), follows: ids(follows), implies: ids(implies) }
}

pub fn dependent(id: Str, needs: Str) -> Mark { Mark { id, kind: :dependent, needs: ids(needs) } }

pub fn independent(id: Str, follows: Str = "") -> Mark {
  Mark { id, kind: :independent, follows: ids(follows) }
}

pub fn in_way(part: Str, name: Str, marks: [Mark]) -> List<Mark> {
  marks.map(mark => Mark { ..mark, way: Way { part, name } })
}

// The quadratic's marks without its comment or descriptions, which would only crowd a test's sheet.
pub fn quadratic_text() -> Text {
  entries = quadratic_file.lines().filter(line => not line.starts_with("#"))
  entries.map(line => line.cut(':').0.trim()).join("\n")
}

pub fn quadratic() -> List<Mark> { read_marks(quadratic_text()) }

// Part a has the ways x and y, of two methods each.
pub fn two_by_two() -> List<Mark> {
  in_way("a", "x", [method("P1"), method("P2")]) + in_way("a", "y", [method("Q1"), method("Q2")])
}

pub fn following(sources: Str) -> Work { :follows(ids(sources)) }

pub fn saw(mark: Str, take work: Work) -> Observation { Observation { mark, work } }

// The same work at each of these steps.
pub fn saw_all(words: Str, work: Work) -> List<Observation> { ids(words).map(id => saw(id, work)) }

// This is empty if the scheme is accepted.
pub fn flaws_of(marks: [Mark]) -> List<Flaw> {
  _ = Scheme.new(marks) catch e { return e.flaws }
  []
}

pub fn flaw_messages(marks: [Mark]) -> List<Text> { flaws_of(marks).map(flaw => "{flaw}") }

// This is empty if the observations are accepted.
pub fn problems_under(scheme: Scheme, observations: [Observation]) -> List<Problem> {
  _ = work_by_mark(scheme, observations) catch BadObservations(e) { return e.problems }
  []
}

// Scores a student whose work is correct at every step but those in `slips`.
pub fn score_with(marks: [Mark], slips: [Observation]) -> Score {
  rest = marks.filter(mark => not slips.any(slip => slip.mark == mark.id))
  score(Scheme.new(marks), slips + rest.map(mark => saw(mark.id, :correct)))
}
