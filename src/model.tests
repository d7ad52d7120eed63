// Compares the library with a slow, plain model of the rules in NOTES.md, on random schemes and
// students. The model shares no code with the library.
import random
import ./observations { BadObservations, Observation, Problem, Work }
import ./scheme { Flaw, Kind, Mark, Scheme }
import ./report
import ./scoring { score }

// The model

fn find_mark(marks: [Mark], id: Str) -> read Mark {
  marks.first_where(mark => mark.id == id) else panic("unknown ids are ruled out first")
}

fn is_known(marks: [Mark], id: Str) -> Bool { marks.any(mark => mark.id == id) }

fn is_for_result(mark: Mark) -> Bool { mark.kind is :accuracy | :independent }

fn is_result(marks: [Mark], id: Str) -> Bool { is_for_result(find_mark(marks, id)) }

// Whether one or more links lead from `start` to `goal`.
fn leads_to(links: [(Text, Text)], start: Str, goal: Str) -> Bool {
  var reached = Set<Text>()
  for _ in links {
    for (from, to) in links {
      if from == start or reached.has(from) { reached.add(to) }
    }
  }

  reached.has(goal)
}

fn has_circle(links: [(Text, Text)]) -> Bool { links.any(((id, _)) => leads_to(links, id, id)) }

fn is_usable(marks: [Mark]) -> Bool {
  needs = marks.flat_map(mark => mark.needs.map(id => (mark.id, id)))
  follows = marks.flat_map(mark => mark.follows.map(id => (mark.id, id)))
  marks.all(mark => marks.count(other => other.id == mark.id) == 1)
    and (needs + follows).all(((_, id)) => is_known(marks, id))
    and not has_circle(needs + follows)
    and follows.all(((id, source)) => is_result(marks, source) and not leads_to(needs, id, source))
    and marks.all(mark => {
      methods = mark.needs.count(id => not is_result(marks, id))
      match mark.kind {
        :method => mark.needs.is_empty() and mark.follows.is_empty()
        :dependent => mark.needs.size > 0 and mark.follows.is_empty()
        :independent => mark.needs.is_empty()
        :accuracy => methods > 0 and (mark.follows.is_empty() or methods == mark.needs.size)
      }
    })
}

fn work_at(observations: [Observation], id: Str) -> Work? {
  observations.first_where(seen => seen.mark == id)?.work
}

fn is_scorable(marks: [Mark], observations: [Observation]) -> Bool {
  var follows = List<(Text, Text)>()
  for seen in observations {
    if seen.work is :follows(sources) { follows.append(sources.map(id => (seen.mark, id))) }
  }

  marks.all(mark => work_at(observations, mark.id) is not none)
    and observations.all(seen => work_at(observations, seen.mark) == seen.work)
    and observations.all(seen => is_known(marks, seen.mark))
    and follows.all(((_, id)) => is_known(marks, id))
    and not has_circle(follows)
    and follows.all(((_, id)) => {
      is_result(marks, id) and work_at(observations, id) is some(:wrong | :follows(_))
    })
}

fn earns(marks: [Mark], observations: [Observation], id: Str) -> Bool {
  mark = find_mark(marks, id)
  is_good = match work_at(observations, id) {
    some(:correct) => true
    some(:follows(sources)) => not is_result(marks, id) or sources.all(s => mark.follows.has(s))
    else => false
  }

  is_good and mark.needs.all(need => earns(marks, observations, need))
}

// The words beside a mark on the sheet.
fn explanation(marks: [Mark], observations: [Observation], mark: Mark) -> Text {
  for_result = is_for_result(mark)
  work = work_at(observations, mark.id) else panic("only a scorable student has a sheet")
  merit: Text = match work {
    :correct => if for_result { "right result" } else { "valid method" }
    :wrong => if for_result { "wrong result" } else { "invalid method" }
    :omitted => "not attempted"
    :follows(sources) => {
      used = sources.keys().join(" and ")
      barred = sources.keys().filter(id => not mark.follows.has(id)).join(" and ")
      if not for_result {
        "valid method, despite the wrong value from {used}"
      } else if barred.is_empty() {
        "follows through correctly from {used}"
      } else {
        "the scheme doesn't allow follow-through from {barred}"
      }
    }
  }

  lost = mark.needs.keys().filter(id => not earns(marks, observations, id))
  match lost {
    [] => if earns(marks, observations, mark.id) { "given: {merit}" } else { "withheld: {merit}" }
    [id] => "withheld: {merit}; it needs {id}, which was withheld"
    else => "withheld: {merit}; it needs {lost.join(" and ")}, which were withheld"
  }
}

// The sheet's lines, with one space between words.
fn sheet(marks: [Mark], observations: [Observation]) -> List<Text> {
  var lines = List<Text>(), total = 0
  for mark in marks {
    points = if earns(marks, observations, mark.id) { mark.points } else { 0 }
    total += points
    lines.push("{mark.id} {points}/{mark.points} {explanation(marks, observations, mark)}")
  }

  lines + ["Total {total}/{marks.sum(mark => mark.points)}"]
}

// The generators

const stranger = "s0"  // No mark has this id.

// Picks ids among the marks that suit. Now and then it picks one that doesn't, to make a flaw.
fn pick_ids(edit rng: random.Rng, marks: [Mark], suits: fn(Int, Mark) -> Bool) -> Set<Text> {
  var ids = Set<Text>()
  for at, mark in marks {
    odds = if suits(at, mark) { 100 } else { 1 }
    if rng.below(150) < odds { ids.add(mark.id) }
  }

  if rng.below(500) == 0 { ids.add(stranger) }
  ids
}

fn random_marks(edit rng: random.Rng) -> List<Mark> {
  var marks = List<Mark>()
  for at in 0..1 + rng.below(7) {
    kind = if at == 0 {
      Kind.method
    } else {
      [Kind.method, :dependent, :accuracy, :accuracy, :independent][rng.below(5)]
    }

    marks.push(Mark { id: "S{at}", kind, points: 1 + rng.below(5) })
  }

  for at in 0..marks.size {
    kind = marks[at].kind
    has_follow_through = is_for_result(marks[at]) and rng.below(3) > 0
    needs = pick_ids(edit rng, marks, (other, mark) => {
      other < at
        and kind is :dependent | :accuracy
        and not (has_follow_through and is_for_result(mark))
    })

    follows = pick_ids(edit rng, marks, (other, mark) => {
      other < at and has_follow_through and is_for_result(mark)
    })

    marks[at].needs = needs
    marks[at].follows = follows
  }

  if rng.below(100) == 0 { marks.push(Mark { id: "S0", kind: :method }) }
  marks
}

// Most steps are observed once, and a few are left out or observed twice.
fn random_observations(edit rng: random.Rng, marks: [Mark]) -> List<Observation> {
  var observations = List<Observation>()
  for mark in marks {
    count = match rng.below(40) {
      0 => 0
      1 => 2
      else => 1
    }

    for _ in 0..count {
      sources = pick_ids(edit rng, marks, (_, source) => {
        is_for_result(source) and work_at(observations, source.id) is some(:wrong | :follows(_))
      })

      work: Work = match rng.below(8) {
        0 => :omitted
        1 => :wrong
        2..=3 if is_for_result(mark) => :wrong
        else => if sources.is_empty() { :correct } else { :follows(sources) }
      }

      observations.push(Observation { mark: mark.id, work })
    }
  }

  if rng.below(100) == 0 {
    observations.push(Observation { mark: stranger, work: :correct })
  }

  observations
}

// The comparison

fn flaw_name(flaw: Flaw) -> Str {
  match flaw {
    :repeated_id(_) => "repeated id"
    :unknown_mark(_, _) => "unknown need or source"
    :circular(_) => "circular scheme"
    :follow_through_needs_a_result(_, _) => "follower needs a result"
    :follow_through_needs_its_source(_, _) => "follower needs its source"
    else => "other flaw"
  }
}

fn problem_name(problem: Problem) -> Str {
  match problem {
    :unknown_mark(_) => "unknown step"
    :missing(_) => "missing step"
    :missing_part(_) => "missing part"
    :conflicting(_) => "conflict"
    :source_is_not_a_result(_, _) => "source isn't a result"
    :source_is_untried(_, _) => "source is untried"
    :source_is_not_wrong(_, _) => "source isn't wrong"
    :circular(_) => "circular working"
  }
}

// Returns the number of results that were given by follow-through, and counts refusals.
fn compare_with_model(edit rng: random.Rng, edit refusals: Map<Text, Int>) -> Int {
  var marks = random_marks(edit rng), observations = random_observations(edit rng, marks)
  rng.shuffle(edit marks)
  rng.shuffle(edit observations)

  scheme = Scheme.new(marks) catch bad {
    expect not is_usable(marks)
    refusals.increment(flaw_name(bad.flaws[0]))
    return 0
  }

  expect is_usable(marks)

  result = score(scheme, observations) catch BadObservations(bad) {
    expect not is_scorable(marks, observations)
    refusals.increment(problem_name(bad.problems[0]))
    return 0
  }

  expect is_scorable(marks, observations)

  for mark in marks {
    expect result.is_given(mark.id) == earns(marks, observations, mark.id)
    expect result.verdicts[mark.id].unmet
      == mark.needs.filter(id => not earns(marks, observations, id))
  }

  expect report.mark_sheet(result).lines().map(line => line.words().list().join(" "))
    == sheet(marks, observations)

  given = marks.filter(mark => earns(marks, observations, mark.id))
  expect result.earned == given.sum(mark => mark.points)
  expect scheme.available == marks.sum(mark => mark.points)
  given.count(mark => is_for_result(mark) and work_at(observations, mark.id) != :correct)
}

test "the library agrees with the model" (seed: u64) {
  var rng = random.new(seed), refusals = Map<Text, Int>()
  _ = compare_with_model(edit rng, edit refusals)
}

test "a long run agrees too, and often reaches follow-through and each refusal" {
  var rng = random.new(1), followed_through = 0, refusals = Map<Text, Int>()
  for _ in 0..40_000 {
    followed_through += compare_with_model(edit rng, edit refusals)
  }

  expect followed_through >= 100
  expect refusals.size == 12 and refusals.all((_, count) => count >= 50)
}
