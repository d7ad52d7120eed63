// Compares the library with the model, on random schemes and students.
import random
import ../observations { BadObservations, Problem }
import ../report
import ../scheme { Flaw, Mark, Scheme }
import ../scoring { score }
import ./generators { add_implies, random_marks, random_marks_in_ways, random_observations }
import ./rules { best_way, blamed, earns, full_marks, gets, is_scorable, is_usable, sheet }

// What a random scheme has, besides needs and follow-through.
data Shape { has_ways: Bool = false, has_implies: Bool = false }

type Feature = basics | ways | implies

// Each kind of refusal that the generators can cause, and the feature that it needs. One that needs
// both ways and `implies` is listed under `implies`.
table Refusal                     | feature: Feature {
  repeated_id                     | :basics
  unknown_name                    | :basics
  circular_scheme                 | :basics
  method_with_needs               | :basics
  dependent_without_needs         | :basics
  accuracy_without_method         | :basics
  independent_with_needs          | :basics
  method_with_follow_through      | :basics
  follows_a_method                | :basics
  follow_through_needs_a_result   | :basics
  follow_through_needs_its_source | :basics
  implies_without_accuracy        | :implies
  implies_a_result                | :implies
  implies_without_need            | :implies
  only_one_way                    | :ways
  unequal_ways                    | :ways
  crosses_ways                    | :ways
  way_left_out                    | :ways
  unknown_step                    | :basics
  missing_step                    | :basics
  missing_part                    | :ways
  conflicting                     | :basics
  source_is_not_a_result          | :basics
  source_is_untried               | :ways
  source_is_not_wrong             | :basics
  circular_working                | :basics
  implied_beside_wrong_way        | :implies
}

fn refusal_for_flaw(flaw: Flaw) -> Refusal {
  match flaw {
    :no_marks | :too_many_points => panic("a random scheme has a few marks, of a few points each")
    :repeated_id(_) => :repeated_id
    :unknown_mark(_, _) => :unknown_name
    :circular(_) => :circular_scheme
    :method_with_needs(_) => :method_with_needs
    :dependent_without_needs(_) => :dependent_without_needs
    :accuracy_without_method(_) => :accuracy_without_method
    :independent_with_needs(_) => :independent_with_needs
    :method_with_follow_through(_) => :method_with_follow_through
    :follows_a_method(_, _) => :follows_a_method
    :follow_through_needs_a_result(_, _) => :follow_through_needs_a_result
    :follow_through_needs_its_source(_, _) => :follow_through_needs_its_source
    :implies_without_accuracy(_) => :implies_without_accuracy
    :implies_a_result(_, _) => :implies_a_result
    :implies_without_need(_, _) => :implies_without_need
    :only_one_way(_) => :only_one_way
    :unequal_ways(_, _, _, _) => :unequal_ways
    :crosses_ways(_, _, _) => :crosses_ways
    :way_left_out(_, _) => :way_left_out
  }
}

fn refusal_for_problem(problem: Problem) -> Refusal {
  match problem {
    :unknown_mark(_) => :unknown_step
    :missing(_) => :missing_step
    :missing_part(_) => :missing_part
    :conflicting(_) => :conflicting
    :source_is_not_a_result(_, _) => :source_is_not_a_result
    :source_is_untried(_, _) => :source_is_untried
    :source_is_not_wrong(_, _) => :source_is_not_wrong
    :circular(_) => :circular_working
    :implied_beside_wrong_way(_, _) => :implied_beside_wrong_way
  }
}

// What the comparisons came across. Agreeing shows little if they seldom reach a rule.
data Tally {
  lines: List<Text> = [],               // those of every sheet
  refusals: Map<Refusal, Int> = Map(),  // counted by the first fault that each one lists
}

fn Tally.count_lines(self, words: Str) -> Int { @lines.count(line => line.contains(words)) }

// Expects just the kinds of refusal that these features allow, each at least this many times.
fn Tally.expect_refusals(self, features: [Feature], at_least: Int) {
  expect Set.of(@refusals.keys()) == Set.of(Refusal.all.filter(kind => features.has(kind.feature)))
  expect @refusals.all((_, count) => count >= at_least)
}

// Tries one random scheme, and one student under it.
fn compare_with_model(edit rng: random.Rng, shape: Shape, edit tally: Tally) {
  count = 1 + rng.below(7)
  var marks = if shape.has_ways {
    // Ways take more marks, since each part needs two.
    random_marks_in_ways(edit rng, count + 3)
  } else {
    random_marks(edit rng, count)
  }

  if shape.has_implies { add_implies(edit rng, edit marks) }
  var observations = random_observations(edit rng, marks)

  // Marks are generated in the order of their needs, which the library mustn't rely on.
  rng.shuffle(edit marks)
  rng.shuffle(edit observations)

  scheme = Scheme.new(marks) catch bad {
    expect not is_usable(marks)
    tally.refusals.increment(refusal_for_flaw(bad.flaws[0]))
    return
  }

  expect is_usable(marks)

  result = score(scheme, observations) catch BadObservations(bad) {
    expect not is_scorable(marks, observations)
    tally.refusals.increment(refusal_for_problem(bad.problems[0]))
    return
  }

  expect is_scorable(marks, observations)

  for mark in marks {
    expect result.is_given(mark.id) == gets(marks, observations, mark)
    expect result.is_earned(mark.id) == earns(marks, observations, mark.id)
    expect result.is_set_aside(mark.id)
      == (result.is_earned(mark.id) and not result.is_given(mark.id))
    expect result.verdicts[mark.id].unmet == Set.of(blamed(marks, observations, mark))
    if mark.way is some(way) {
      expect result.counted_way(way.part) == best_way(marks, observations, way.part)
    }
  }

  lines = report.mark_sheet(result).lines().map(line => line.words().list().join(" "))
  expect lines == sheet(marks, observations)

  given = marks.filter(mark => gets(marks, observations, mark))
  expect result.earned == given.sum(mark => mark.points)
  expect scheme.available == full_marks(marks)

  // Taking some of the `implies` away never raises the total.
  if shape.has_implies {
    fewer = marks.map(mark => Mark { ..mark, implies: mark.implies.filter(_ => rng.below(2) == 0) })
    expect score(Scheme.new(fewer), observations).earned <= result.earned
  }

  tally.lines.append(lines)
}

// Takes the shapes in turn. The seed is fixed, so that the counts are the same each time.
fn long_run(count: Int, shapes: [Shape]) -> Tally {
  var rng = random.new(1), tally = Tally {}
  for run in 0..count {
    compare_with_model(edit rng, shapes[run % shapes.size], edit tally)
  }

  tally
}

test "the library agrees with the model" (seed: u64) {
  var rng = random.new(seed), tally = Tally {}
  for has_ways in [false, true] {
    for has_implies in [false, true] {
      compare_with_model(edit rng, Shape { has_ways, has_implies }, edit tally)
    }
  }
}

test "a long run agrees too, and often reaches follow-through and each refusal" {
  tally = long_run(40_000, [Shape {}])
  expect tally.count_lines("given: follows through") >= 100
  tally.expect_refusals([:basics], at_least: 50)
}

test "so does a long run with ways, which often reaches each kind of reason" {
  tally = long_run(20_000, [Shape { has_ways: true }])

  // The last three show a way that doesn't count, blame for two ways, and that beside other blame.
  for words in ["given: follows through", "set aside: follows through", "- withheld", " or ", "("] {
    expect tally.count_lines(words) >= 10
  }

  tally.expect_refusals([:basics, :ways], at_least: 10)
}

test "so does a long run with implied marks, which often reaches each of their reasons" {
  shapes = [Shape { has_ways: true, has_implies: true }, Shape { has_implies: true }]
  tally = long_run(20_000, shapes)
  for outcome in ["given", "set aside", "withheld"] {
    expect tally.count_lines("{outcome}: implied by") >= 10
  }

  // Some marks are implied by several results.
  expect tally.lines.count(line => line.contains("given: implied by") and line.contains(" and "))
    >= 10
  tally.expect_refusals([:basics, :ways, :implies], at_least: 10)
}
