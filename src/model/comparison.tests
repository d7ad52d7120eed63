// Compares the library with the model, on random schemes and students.
import random
import ../observations { BadObservations, Problem }
import ../report
import ../scheme { Flaw, Mark, Scheme }
import ../scoring { score }
import ./generators { add_implies, random_marks, random_marks_in_ways, random_observations }
import ./rules { best_way, blamed, earns, full_marks, gets, is_scorable, is_usable, sheet }

fn flaw_name(flaw: Flaw) -> Str {
  match flaw {
    :repeated_id(_) => "repeated id"
    :unknown_mark(_, _) => "unknown need or source"
    :circular(_) => "circular scheme"
    :follow_through_needs_a_result(_, _) => "follower needs a result"
    :follow_through_needs_its_source(_, _) => "follower needs its source"
    :implies_without_accuracy(_) => "implier isn't an accuracy mark"
    :implies_a_result(_, _) => "implies a result"
    :implies_without_need(_, _) => "implies without need"
    :only_one_way(_) => "one way"
    :unequal_ways(_, _, _, _) => "unequal ways"
    :crosses_ways(_, _, _) => "crosses ways"
    :way_left_out(_, _) => "way left out"
    else => "other flaw"
  }
}

fn problem_name(problem: Problem) -> Str {
  match problem {
    :unknown_mark(_) => "unknown step"
    :missing(_) => "missing step"
    :missing_part(_) => "missing part"
    :conflicting(_) => "conflict"
    :source_is_not_a_result(_, _) => "source isn't a result"
    :source_is_untried(_, _) => "source is untried"
    :source_is_not_wrong(_, _) => "source isn't wrong"
    :circular(_) => "circular working"
    :implied_beside_wrong_way(_, _) => "implied beside a wrong way"
  }
}

// Returns the sheet's lines, if there's a sheet, and counts refusals.
fn compare_with_model(
  edit rng: random.Rng,
  edit refusals: Map<Text, Int>,
  has_ways: Bool,
  has_implies: Bool = false,
) -> List<Text> {
  count = 1 + rng.below(7)
  var marks = if has_ways {
    random_marks_in_ways(edit rng, count + 3)
  } else {
    random_marks(edit rng, count)
  }

  if has_implies { add_implies(edit rng, edit marks) }
  var observations = random_observations(edit rng, marks)
  rng.shuffle(edit marks)
  rng.shuffle(edit observations)

  scheme = Scheme.new(marks) catch bad {
    expect not is_usable(marks)
    refusals.increment(flaw_name(bad.flaws[0]))
    return []
  }

  expect is_usable(marks)

  result = score(scheme, observations) catch BadObservations(bad) {
    expect not is_scorable(marks, observations)
    refusals.increment(problem_name(bad.problems[0]))
    return []
  }

  expect is_scorable(marks, observations)

  for mark in marks {
    expect result.is_given(mark.id) == gets(marks, observations, mark)
    expect result.is_earned(mark.id) == earns(marks, observations, mark.id)
    expect result.is_set_aside(mark.id)
      == (result.is_earned(mark.id) and not result.is_given(mark.id))
    expect result.verdicts[mark.id].unmet == Set.of(blamed(marks, observations, mark))
    if mark.way is some(way) {
      expect result.counted_way(way.part) == best_way(marks, observations, way.part)
    }
  }

  lines = report.mark_sheet(result).lines().map(line => line.words().list().join(" "))
  expect lines == sheet(marks, observations)

  given = marks.filter(mark => gets(marks, observations, mark))
  expect result.earned == given.sum(mark => mark.points)
  expect scheme.available == full_marks(marks)

  if has_implies {
    fewer = marks.map(mark => Mark { ..mark, implies: mark.implies.filter(_ => rng.below(2) == 0) })
    expect score(Scheme.new(fewer), observations).earned <= result.earned
  }

  lines
}

test "the library agrees with the model" (seed: u64) {
  var rng = random.new(seed), refusals = Map<Text, Int>()
  for has_ways in [false, true] {
    for has_implies in [false, true] {
      _ = compare_with_model(edit rng, edit refusals, has_ways, has_implies)
    }
  }
}

test "a long run agrees too, and often reaches follow-through and each refusal" {
  var rng = random.new(1), followed_through = 0, refusals = Map<Text, Int>()
  for _ in 0..40_000 {
    lines = compare_with_model(edit rng, edit refusals, has_ways: false)
    followed_through += lines.count(line => line.contains("given: follows through"))
  }

  expect followed_through >= 100
  expect refusals.size == 12 and refusals.all((_, count) => count >= 50)
}

test "so does a long run with ways, which often reaches each kind of reason" {
  var rng = random.new(1), lines = List<Text>(), refusals = Map<Text, Int>()
  for _ in 0..20_000 {
    lines.append(compare_with_model(edit rng, edit refusals, has_ways: true))
  }

  for words in ["given: follows through", "set aside: follows through", "- withheld", " or ", "("] {
    expect lines.count(line => line.contains(words)) >= 10
  }

  expect refusals.size == 18 and refusals.all((_, count) => count >= 10)
}

test "so does a long run with implied marks, which often reaches each of their reasons" {
  var rng = random.new(1), lines = List<Text>(), refusals = Map<Text, Int>()
  for run in 0..20_000 {
    lines.append(
      compare_with_model(edit rng, edit refusals, has_ways: run % 2 == 0, has_implies: true)
    )
  }

  for outcome in ["given", "set aside", "withheld"] {
    expect lines.count(line => line.contains("{outcome}: implied by")) >= 10
  }

  expect lines.count(line => line.contains("given: implied by") and line.contains(" and ")) >= 10
  expect refusals.size == 22 and refusals.all((_, count) => count >= 10)
}
