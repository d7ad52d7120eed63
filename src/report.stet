// Puts a score into words, for the marker and the student.
import unicode
import ./scheme { Kind, Scheme }
import ./scoring { Score }
import ./verdicts { Merit, Verdict }
import ./ways { is_on }

// A line for each mark but those of untried ways, in the examiner's order, and then the total.
pub fn mark_sheet(score: Score) -> Text {
  unicode.format_table(sheet_rows(score), [:left, :left, :right])
}

fn sheet_rows(score: Score) -> List<List<Text>> {
  spec marks = score.scheme.marks.values().filter(mark => score.is_tried(mark.id))

  // Each row shows just what its mark added to the total, beside the reason from its own verdict.
  claim result.size == marks.size + 1
  claim every at, mark in marks {
    result[at].size == 4
      and result[at][0] == mark.id
      and result[at][2]
        == if is_on(score.counted, mark) {
          fraction(if score.is_given(mark.id) { mark.points } else { 0 }, mark.points)
        } else {
          "-"
        }
      and result[at][3] == reason(mark.kind, score.verdicts[mark.id])
  }

  claim result[marks.size] == ["Total", "", fraction(score.earned, score.scheme.available)]

  var rows = List<List<Text>>()
  for id, mark in score.scheme.marks {
    if not score.is_tried(id) { continue }

    points: Text = if is_on(score.counted, mark) {
      fraction(score.points(id), mark.points)
    } else {
      "-"
    }

    // The table would show a tab as U+FFFD, like any other control character.
    description = mark.description.replace("\t", " ")
    rows.push([id, description, points, reason(mark.kind, score.verdicts[id])])
  }

  rows.push(["Total", "", fraction(score.earned, score.scheme.available)])
  rows
}

fn fraction(points: Int, available: Int) -> Text { "{points}/{available}" }

// Says whether a mark was given, set aside, withheld or untried, and why. If both its work and its
// needs cost it, both are named.
pub fn reason(kind: Kind, verdict: Verdict) -> Text {
  claim if verdict.is_given() { result.starts_with("given: ") }
  claim if verdict.is_set_aside() { result.starts_with("set aside: ") }
  claim if verdict.is_withheld() { result.starts_with("withheld: ") }
  claim if verdict.merit is :untried { result.starts_with("untried: ") }

  work = describe(kind, verdict.merit)
  if verdict.merit is :untried { return "untried: {work}" }
  if verdict.is_earned() {
    other = verdict.counts_instead else return "given: {work}"
    return "set aside: {work}; {other} counts instead"
  }

  if verdict.unmet.is_empty() { return "withheld: {work}" }

  were = if verdict.unmet.size == 1 { "was" } else { "were" }
  "withheld: {work}; it needs {list_unmet(verdict)}, which {were} withheld"
}

// Names the unmet needs in their own order, but keeps a part's alternatives together, as in
// "M0 and (P1 and P2 or Q1)".
fn list_unmet(verdict: Verdict) -> Text {
  var parts = Map<Text, Map<Text, Set<Text>>>()  // the ids, by part and then by way
  for id, way in verdict.unmet_ways {
    parts.get_or_insert(way.part, Map()).get_or_insert(way.name, Set()).add(id)
  }

  is_one_part = parts.size == 1 and verdict.unmet_ways.size == verdict.unmet.size
  var terms = List<Text>(), listed = Set<Text>()
  for id in verdict.unmet {
    if verdict.unmet_ways.get(id) is some(way)
        and parts.get(way.part) is some(ways)
        and ways.size > 1 {
      if not listed.add(way.part) { continue }

      choice = ways.map((_, ids) => list(ids)).join(" or ")
      terms.push(if is_one_part { choice } else { "({choice})" })
    } else {
      terms.push(id)
    }
  }

  terms.join(" and ")
}

fn describe(kind: Kind, merit: Merit) -> Text {
  is_result = kind.is_result()
  match merit {
    :correct => if is_result { "right result" } else { "valid method" }
    :wrong => if is_result { "wrong result" } else { "invalid method" }
    :omitted => "not attempted"
    :implied(results) => "implied by {list(results)}"
    :untried => "another way was taken"
    :followed_through(sources) if is_result => "follows through correctly from {list(sources)}"
    :followed_through(sources) => "valid method, despite the wrong value from {list(sources)}"
    :not_allowed(sources) => "the scheme doesn't allow follow-through from {list(sources)}"
  }
}

fn list(ids: Set<Text>) -> Text { ids.keys().join(" and ") }
