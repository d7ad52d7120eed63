// Puts a score into words, for the marker and the student.
import unicode
import ./scheme { Kind, Scheme }
import ./scoring { Merit, Score, Verdict }

// A line for each mark, in the examiner's order, and then the total. `score` must come from
// `scheme`.
pub fn mark_sheet(scheme: Scheme, score: Score) -> Text {
  var rows = List<List<Text>>()
  for id, mark in scheme.marks {
    verdict = score.verdicts[id]
    points = if verdict.is_given() { mark.points } else { 0 }
    rows.push([id, mark.description, "{points}/{mark.points}", reason(mark.kind, verdict)])
  }

  rows.push(["Total", "", "{score.earned}/{scheme.available}"])
  unicode.format_table(rows, [:left, :left, :right])
}

// Says whether a mark was given, and why. If it was lost in two ways, both are named.
pub fn reason(kind: Kind, verdict: Verdict) -> Text {
  work = describe(kind, verdict.merit)
  if verdict.is_given() { return "given: {work}" }
  if verdict.unmet.is_empty() { return "withheld: {work}" }

  were = if verdict.unmet.size == 1 { "was" } else { "were" }
  "withheld: {work}; it needs {list(verdict.unmet)}, which {were} withheld"
}

fn describe(kind: Kind, merit: Merit) -> Text {
  is_result = kind is :accuracy
  match merit {
    :correct => if is_result { "right result" } else { "valid method" }
    :wrong => if is_result { "wrong result" } else { "invalid method" }
    :omitted => "not attempted"
    :followed_through(sources) if is_result => "follows through correctly from {list(sources)}"
    :followed_through(sources) => "valid method, despite the wrong value from {list(sources)}"
    :not_allowed(sources) => "the scheme doesn't allow follow-through from {list(sources)}"
  }
}

fn list(ids: Set<Text>) -> Text { ids.keys().join(" and ") }
