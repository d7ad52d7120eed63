// Compares the library with a slow, plain model of the rules in NOTES.md, on random schemes and
// students. The model shares no code with the library.
import random
import ./observations { BadObservations, Observation, Problem, Work }
import ./scheme { Flaw, Kind, Mark, Scheme }
import ./report
import ./scoring { score }
import ./ways { Way }

// The model

fn find_mark(marks: [Mark], id: Str) -> read Mark {
  marks.first_where(mark => mark.id == id) else panic("unknown ids are ruled out first")
}

fn is_known(marks: [Mark], id: Str) -> Bool { marks.any(mark => mark.id == id) }

fn is_for_result(mark: Mark) -> Bool { mark.kind is :accuracy | :independent }

fn is_result(marks: [Mark], id: Str) -> Bool { is_for_result(find_mark(marks, id)) }

// Whether one or more links lead from `start` to `goal`.
fn leads_to(links: [(Text, Text)], start: Str, goal: Str) -> Bool {
  var reached = Set<Text>()
  for _ in links {
    for (from, to) in links {
      if from == start or reached.has(from) { reached.add(to) }
    }
  }

  reached.has(goal)
}

fn has_circle(links: [(Text, Text)]) -> Bool { links.any(((id, _)) => leads_to(links, id, id)) }

fn way_of(marks: [Mark], id: Str) -> Way? {
  if is_known(marks, id) { find_mark(marks, id).way } else { none }
}

fn part_of(marks: [Mark], id: Str) -> Text? { way_of(marks, id).map(way => way.part) }

fn all_ways(marks: [Mark]) -> List<Way> { Set.of(marks.filter_map(mark => mark.way)).keys() }

fn ways_in(marks: [Mark], part: Str) -> List<Way> {
  all_ways(marks).filter(way => way.part == part)
}

fn worth(marks: [Mark], way: Way?) -> Int {
  marks.filter(mark => mark.way == way).sum(mark => mark.points)
}

fn needs_in(marks: [Mark], mark: Mark, way: Way) -> List<Text> {
  mark.needs.keys().filter(id => way_of(marks, id) == way)
}

fn crosses(marks: [Mark], mark: Mark, id: Str) -> Bool {
  part_of(marks, id) == part_of(marks, mark.id) and way_of(marks, id) != mark.way
}

// The part that this need is in, if the mark is outside it.
fn other_part(marks: [Mark], mark: Mark, need: Str) -> Text? {
  if part_of(marks, need) == part_of(marks, mark.id) { none } else { part_of(marks, need) }
}

fn is_lopsided(marks: [Mark], mark: Mark, need: Str) -> Bool {
  other_part(marks, mark, need) is some(part)
    and ways_in(marks, part).any(way => needs_in(marks, mark, way).is_empty())
}

fn has_fair_ways(marks: [Mark]) -> Bool {
  all_ways(marks).all(way => {
    rivals = ways_in(marks, way.part)
    rivals.size > 1 and rivals.all(rival => worth(marks, rival) == worth(marks, way))
  })
    and marks.all(mark => {
      not mark.needs.any(id => crosses(marks, mark, id) or is_lopsided(marks, mark, id))
        and not mark.follows.any(id => crosses(marks, mark, id))
    })
}

fn full_marks(marks: [Mark]) -> Int {
  worth(marks, none) + Map.of(all_ways(marks), way => (way.part, worth(marks, way))).values().sum()
}

fn may_imply(marks: [Mark], mark: Mark, id: Str) -> Bool {
  mark.kind is :accuracy and mark.needs.has(id) and is_known(marks, id) and not is_result(marks, id)
}

fn is_usable(marks: [Mark]) -> Bool {
  needs = marks.flat_map(mark => mark.needs.map(id => (mark.id, id)))
  follows = marks.flat_map(mark => mark.follows.map(id => (mark.id, id)))
  marks.all(mark => marks.count(other => other.id == mark.id) == 1)
    and (needs + follows).all(((_, id)) => is_known(marks, id))
    and not has_circle(needs + follows)
    and has_fair_ways(marks)
    and marks.all(mark => mark.implies.all(id => may_imply(marks, mark, id)))
    and follows.all(((id, source)) => is_result(marks, source) and not leads_to(needs, id, source))
    and marks.all(mark => {
      methods = mark.needs.count(id => not is_result(marks, id))
      match mark.kind {
        :method => mark.needs.is_empty() and mark.follows.is_empty()
        :dependent => mark.needs.size > 0 and mark.follows.is_empty()
        :independent => mark.needs.is_empty()
        :accuracy => methods > 0 and (mark.follows.is_empty() or methods == mark.needs.size)
      }
    })
}

fn work_at(observations: [Observation], id: Str) -> Work? {
  observations.first_where(seen => seen.mark == id)?.work
}

fn is_tried(marks: [Mark], observations: [Observation], way: Way?) -> Bool {
  way is none or marks.any(mark => mark.way == way and work_at(observations, mark.id) is not none)
}

fn tried_in(marks: [Mark], observations: [Observation], part: Str) -> List<Way> {
  ways_in(marks, part).filter(way => is_tried(marks, observations, way))
}

// Whether a step would be implied in this way, whose steps are all omitted, while another way of
// its part has a wrong step.
fn is_in_doubt(marks: [Mark], observations: [Observation], way: Way) -> Bool {
  steps = marks.filter(mark => mark.way == way)
  others = marks.filter(mark => mark.way != way and part_of(marks, mark.id) == way.part)
  steps.any(mark => impliers(marks, observations, mark.id).size > 0)
    and steps.all(mark => work_at(observations, mark.id) is some(:omitted))
    and others.any(mark => work_at(observations, mark.id) is some(:wrong))
}

fn is_scorable(marks: [Mark], observations: [Observation]) -> Bool {
  var follows = List<(Text, Text)>()
  for seen in observations {
    if seen.work is :follows(sources) { follows.append(sources.map(id => (seen.mark, id))) }
  }

  marks.all(
    mark => (work_at(observations, mark.id) is not none) == is_tried(marks, observations, mark.way)
  )
    and all_ways(marks).all(way => tried_in(marks, observations, way.part).size > 0)
    and observations.all(seen => work_at(observations, seen.mark) == seen.work)
    and observations.all(seen => is_known(marks, seen.mark))
    and follows.all(((_, id)) => is_known(marks, id))
    and not has_circle(follows)
    and not all_ways(marks).any(way => is_in_doubt(marks, observations, way))
    and follows.all(((_, id)) => {
      is_result(marks, id) and work_at(observations, id) is some(:wrong | :follows(_))
    })
}

// The results that imply this step, in the order of the scheme's lines.
fn impliers(marks: [Mark], observations: [Observation], id: Str) -> List<Text> {
  if work_at(observations, id) is not some(:omitted) { return [] }

  right = marks.filter(mark => match work_at(observations, mark.id) {
    some(:correct) => true
    some(:follows(sources)) => sources.all(source => mark.follows.has(source))
    else => false
  })

  right.filter(mark => mark.implies.has(id)).map(mark => mark.id)
}

fn earns(marks: [Mark], observations: [Observation], id: Str) -> Bool {
  mark = find_mark(marks, id)
  is_good = match work_at(observations, id) {
    some(:correct) => true
    some(:follows(sources)) => not is_result(marks, id) or sources.all(s => mark.follows.has(s))
    else => impliers(marks, observations, id).size > 0
  }

  is_good and mark.needs.all(need => is_met(marks, observations, mark, need))
}

fn is_met(marks: [Mark], observations: [Observation], mark: Mark, need: Str) -> Bool {
  part = other_part(marks, mark, need) else return earns(marks, observations, need)
  tried_in(marks, observations, part).any(way => {
    needs_in(marks, mark, way).all(id => earns(marks, observations, id))
  })
}

fn blamed(marks: [Mark], observations: [Observation], mark: Mark) -> List<Text> {
  if not is_tried(marks, observations, mark.way) { return [] }

  mark.needs.keys().filter(id => {
    is_tried(marks, observations, way_of(marks, id))
      and not earns(marks, observations, id)
      and not is_met(marks, observations, mark, id)
  })
}

fn best_way(marks: [Mark], observations: [Observation], part: Str) -> Text {
  earned = marks.filter(mark => earns(marks, observations, mark.id))
  by_name = tried_in(marks, observations, part).sorted_by(way => way.name.char_list())
  by_name.sorted_by(way => -worth(earned, way))[0].name
}

// The name of the way that counts, unless the mark counts itself.
fn displaced_by(marks: [Mark], observations: [Observation], mark: Mark) -> Text? {
  way = try mark.way
  best = best_way(marks, observations, way.part)
  if best == way.name { none } else { best }
}

fn gets(marks: [Mark], observations: [Observation], mark: Mark) -> Bool {
  earns(marks, observations, mark.id) and displaced_by(marks, observations, mark) is none
}

// Each id stands for itself, or for all of its part's alternatives.
fn blame_text(marks: [Mark], lost: [Text]) -> Text {
  terms: List<Text> = lost.map(id => {
    in_part = lost.filter(other => part_of(marks, other) == part_of(marks, id))
    by_way = in_part.group_by(other => way_of(marks, other)).values()
    choice = by_way.map(ids => ids.join(" and ")).join(" or ")
    if by_way.size == 1 {
      copy id
    } else if in_part.size == lost.size {
      choice
    } else {
      "({choice})"
    }
  })

  Set.of(terms).keys().join(" and ")
}

// The words beside a mark on the sheet.
fn explanation(marks: [Mark], observations: [Observation], mark: Mark) -> Text {
  for_result = is_for_result(mark)
  work = work_at(observations, mark.id) else panic("only a scorable student has a sheet")
  merit: Text = match work {
    :correct => if for_result { "right result" } else { "valid method" }
    :wrong => if for_result { "wrong result" } else { "invalid method" }
    :omitted => {
      results = impliers(marks, observations, mark.id).join(" and ")
      if results.is_empty() { "not attempted" } else { "implied by {results}" }
    }
    :follows(sources) => {
      used = sources.keys().join(" and ")
      barred = sources.keys().filter(id => not mark.follows.has(id)).join(" and ")
      if not for_result {
        "valid method, despite the wrong value from {used}"
      } else if barred.is_empty() {
        "follows through correctly from {used}"
      } else {
        "the scheme doesn't allow follow-through from {barred}"
      }
    }
  }

  if earns(marks, observations, mark.id) and displaced_by(marks, observations, mark) is some(best) {
    return "set aside: {merit}; {best} counts instead"
  }

  lost = blamed(marks, observations, mark)
  match lost {
    [] => if earns(marks, observations, mark.id) { "given: {merit}" } else { "withheld: {merit}" }
    [id] => "withheld: {merit}; it needs {id}, which was withheld"
    else => "withheld: {merit}; it needs {blame_text(marks, lost)}, which were withheld"
  }
}

// The sheet's lines, with one space between words.
fn sheet(marks: [Mark], observations: [Observation]) -> List<Text> {
  var lines = List<Text>(), total = 0
  for mark in marks {
    if not is_tried(marks, observations, mark.way) { continue }

    points = if gets(marks, observations, mark) { mark.points } else { 0 }
    total += points
    cell: Text = if displaced_by(marks, observations, mark) is none {
      "{points}/{mark.points}"
    } else {
      "-"
    }

    lines.push("{mark.id} {cell} {explanation(marks, observations, mark)}")
  }

  lines + ["Total {total}/{full_marks(marks)}"]
}

// The generators

const stranger = "s0"  // No mark has this id.

// Picks ids among the marks that suit. Now and then it picks one that doesn't, to make a flaw.
fn pick_ids(edit rng: random.Rng, marks: [Mark], suits: fn(Int, Mark) -> Bool) -> Set<Text> {
  var ids = Set<Text>()
  for at, mark in marks {
    odds = if suits(at, mark) { 100 } else { 1 }
    if rng.below(150) < odds { ids.add(mark.id) }
  }

  if rng.below(500) == 0 { ids.add(stranger) }
  ids
}

fn random_marks(edit rng: random.Rng, count: Int) -> List<Mark> {
  var marks = List<Mark>()
  for at in 0..count {
    kind = if at == 0 {
      Kind.method
    } else {
      [Kind.method, :dependent, :accuracy, :accuracy, :independent][rng.below(5)]
    }

    marks.push(Mark { id: "S{at}", kind, points: 1 + rng.below(5) })
  }

  for at in 0..marks.size {
    kind = marks[at].kind
    has_follow_through = is_for_result(marks[at]) and rng.below(3) > 0
    needs = pick_ids(edit rng, marks, (other, mark) => {
      other < at
        and kind is :dependent | :accuracy
        and not (has_follow_through and is_for_result(mark))
    })

    follows = pick_ids(edit rng, marks, (other, mark) => {
      other < at and has_follow_through and is_for_result(mark)
    })

    marks[at].needs = needs
    marks[at].follows = follows
  }

  if rng.below(100) == 0 { marks.push(Mark { id: "S0", kind: :method }) }
  marks
}

// Scatters marks among the ways of two parts, and then mends most of the flaws that this makes.
fn random_marks_in_ways(edit rng: random.Rng, count: Int) -> List<Mark> {
  var marks = random_marks(edit rng, count)
  parts = 1 + rng.below(2)
  names = 2 + rng.below(2)
  for at in 0..count {
    if rng.below(count + 2) < at { continue }
    marks[at].way = Way {
      part: ["a", "b"][rng.below(parts)],
      name: ["x", "Y", "é"][rng.below(names)],
    }
  }

  for at in 0..count {
    if marks[at].way is some(way) and ways_in(marks, way.part).size == 1 and rng.below(20) > 0 {
      marks[at].way = none
    }
  }

  for at in 0..count {
    if rng.below(50) > 0 { marks[at] = mended(marks, marks[at]) }
  }

  marks
}

fn mended(marks: [Mark], mark: Mark) -> Mark {
  needs = mark.needs.filter(id => not crosses(marks, mark, id) and not is_lopsided(marks, mark, id))
  follows = mark.follows.filter(id => not crosses(marks, mark, id))
  bare_kind: Kind = if is_for_result(mark) { :independent } else { :method }
  var points = mark.points
  if mark.way is some(way) {
    most = ways_in(marks, way.part).map(rival => worth(marks, rival)).max()
      else panic("it has its own way")
    points += most - worth(marks, way)
  }

  Mark {
    ..mark,
    needs,
    follows,
    points,
    kind: if needs.is_empty() { bare_kind } else { mark.kind },
  }
}

fn add_implies(edit rng: random.Rng, edit marks: List<Mark>) {
  for at in 0..marks.size {
    implies = pick_ids(edit rng, marks, (_, other) => may_imply(marks, marks[at], other.id))
    marks[at].implies = implies
  }
}

// Most steps of tried ways are observed once, and a few are left out or observed twice. Some ways
// are all omitted, as they are when a marker fills in every line.
fn random_observations(edit rng: random.Rng, marks: [Mark]) -> List<Observation> {
  untried = all_ways(marks).filter(_ => rng.below(4) == 0)
  blank = all_ways(marks).filter(_ => rng.below(8) == 0)
  var observations = List<Observation>()
  for mark in marks {
    if mark.way is some(way) and untried.has(way) { continue }

    count = match rng.below(40) {
      0 => 0
      1 => 2
      else => 1
    }

    for _ in 0..count {
      sources = pick_ids(edit rng, marks, (_, source) => {
        is_for_result(source) and work_at(observations, source.id) is some(:wrong | :follows(_))
      })

      work: Work = match rng.below(8) {
        _ if mark.way is some(way) and blank.has(way) => :omitted
        0 => :omitted
        1 => :wrong
        2..=4 if marks.any(other => other.implies.has(mark.id)) => :omitted
        2..=3 if is_for_result(mark) => :wrong
        else => if sources.is_empty() { :correct } else { :follows(sources) }
      }

      observations.push(Observation { mark: mark.id, work })
    }
  }

  if rng.below(100) == 0 {
    observations.push(Observation { mark: stranger, work: :correct })
  }

  observations
}

// The comparison

fn flaw_name(flaw: Flaw) -> Str {
  match flaw {
    :repeated_id(_) => "repeated id"
    :unknown_mark(_, _) => "unknown need or source"
    :circular(_) => "circular scheme"
    :follow_through_needs_a_result(_, _) => "follower needs a result"
    :follow_through_needs_its_source(_, _) => "follower needs its source"
    :implies_without_accuracy(_) => "implier isn't an accuracy mark"
    :implies_a_result(_, _) => "implies a result"
    :implies_without_need(_, _) => "implies without need"
    :only_one_way(_) => "one way"
    :unequal_ways(_, _, _, _) => "unequal ways"
    :crosses_ways(_, _, _) => "crosses ways"
    :way_left_out(_, _) => "way left out"
    else => "other flaw"
  }
}

fn problem_name(problem: Problem) -> Str {
  match problem {
    :unknown_mark(_) => "unknown step"
    :missing(_) => "missing step"
    :missing_part(_) => "missing part"
    :conflicting(_) => "conflict"
    :source_is_not_a_result(_, _) => "source isn't a result"
    :source_is_untried(_, _) => "source is untried"
    :source_is_not_wrong(_, _) => "source isn't wrong"
    :circular(_) => "circular working"
    :implied_beside_wrong_way(_, _) => "implied beside a wrong way"
  }
}

// Returns the sheet's lines, if there's a sheet, and counts refusals.
fn compare_with_model(
  edit rng: random.Rng,
  edit refusals: Map<Text, Int>,
  has_ways: Bool,
  has_implies: Bool = false,
) -> List<Text> {
  count = 1 + rng.below(7)
  var marks = if has_ways {
    random_marks_in_ways(edit rng, count + 3)
  } else {
    random_marks(edit rng, count)
  }

  if has_implies { add_implies(edit rng, edit marks) }
  var observations = random_observations(edit rng, marks)
  rng.shuffle(edit marks)
  rng.shuffle(edit observations)

  scheme = Scheme.new(marks) catch bad {
    expect not is_usable(marks)
    refusals.increment(flaw_name(bad.flaws[0]))
    return []
  }

  expect is_usable(marks)

  result = score(scheme, observations) catch BadObservations(bad) {
    expect not is_scorable(marks, observations)
    refusals.increment(problem_name(bad.problems[0]))
    return []
  }

  expect is_scorable(marks, observations)

  for mark in marks {
    expect result.is_given(mark.id) == gets(marks, observations, mark)
    expect result.is_earned(mark.id) == earns(marks, observations, mark.id)
    expect result.is_set_aside(mark.id)
      == (result.is_earned(mark.id) and not result.is_given(mark.id))
    expect result.verdicts[mark.id].unmet == Set.of(blamed(marks, observations, mark))
    if mark.way is some(way) {
      expect result.counted_way(way.part) == best_way(marks, observations, way.part)
    }
  }

  lines = report.mark_sheet(result).lines().map(line => line.words().list().join(" "))
  expect lines == sheet(marks, observations)

  given = marks.filter(mark => gets(marks, observations, mark))
  expect result.earned == given.sum(mark => mark.points)
  expect scheme.available == full_marks(marks)

  if has_implies {
    fewer = marks.map(mark => Mark { ..mark, implies: mark.implies.filter(_ => rng.below(2) == 0) })
    expect score(Scheme.new(fewer), observations).earned <= result.earned
  }

  lines
}

test "the library agrees with the model" (seed: u64) {
  var rng = random.new(seed), refusals = Map<Text, Int>()
  for has_ways in [false, true] {
    for has_implies in [false, true] {
      _ = compare_with_model(edit rng, edit refusals, has_ways, has_implies)
    }
  }
}

test "a long run agrees too, and often reaches follow-through and each refusal" {
  var rng = random.new(1), followed_through = 0, refusals = Map<Text, Int>()
  for _ in 0..40_000 {
    lines = compare_with_model(edit rng, edit refusals, has_ways: false)
    followed_through += lines.count(line => line.contains("given: follows through"))
  }

  expect followed_through >= 100
  expect refusals.size == 12 and refusals.all((_, count) => count >= 50)
}

test "so does a long run with ways, which often reaches each kind of reason" {
  var rng = random.new(1), lines = List<Text>(), refusals = Map<Text, Int>()
  for _ in 0..20_000 {
    lines.append(compare_with_model(edit rng, edit refusals, has_ways: true))
  }

  for words in ["given: follows through", "set aside: follows through", "- withheld", " or ", "("] {
    expect lines.count(line => line.contains(words)) >= 10
  }

  expect refusals.size == 18 and refusals.all((_, count) => count >= 10)
}

test "so does a long run with implied marks, which often reaches each of their reasons" {
  var rng = random.new(1), lines = List<Text>(), refusals = Map<Text, Int>()
  for run in 0..20_000 {
    lines.append(
      compare_with_model(edit rng, edit refusals, has_ways: run % 2 == 0, has_implies: true)
    )
  }

  for outcome in ["given", "set aside", "withheld"] {
    expect lines.count(line => line.contains("{outcome}: implied by")) >= 10
  }

  expect lines.count(line => line.contains("given: implied by") and line.contains(" and ")) >= 10
  expect refusals.size == 22 and refusals.all((_, count) => count >= 10)
}

// What the marker's choice of lines must never do to a score

// A usable scheme with ways and implied marks, and a student who's scored under it.
fn random_scored_student(edit rng: random.Rng) -> (List<Mark>, List<Observation>) {
  loop {
    count = 4 + rng.below(5)
    var marks = random_marks_in_ways(edit rng, count)
    add_implies(edit rng, edit marks)
    observations = random_observations(edit rng, marks)
    if total_of(marks, observations) is not none { return (marks, observations) }
  }
}

// This is none if the scheme or the student is refused.
fn total_of(marks: [Mark], observations: [Observation]) -> Int? {
  result = score(Scheme.new(marks), observations) catch _ { return none }
  result.earned
}

fn all_omitted(marks: [Mark], ways: [Way]) -> List<Observation> {
  marks
    .filter(mark => mark.way is some(way) and ways.has(way))
    .map(mark => Observation { mark: mark.id, work: :omitted })
}

test "after a wrong step, noting another way as omitted never gains marks" {
  var rng = random.new(1), scored = 0, refused = 0
  for _ in 0..4_000 {
    (marks, observations) = random_scored_student(edit rng)
    slips = observations.filter(seen => seen.work is :wrong)
    for way in all_ways(marks) {
      if is_tried(marks, observations, way) { continue }
      if not slips.any(slip => part_of(marks, slip.mark) == way.part) { continue }

      more = observations + all_omitted(marks, [way])
      if total_of(marks, more) is some(total) {
        expect total_of(marks, observations) == total and is_scorable(marks, more)
        scored += 1
      } else {
        expect is_in_doubt(marks, more, way)
        refused += 1
      }
    }
  }

  expect scored >= 10 and refused >= 10
}

// Each choice of ways that a marker could note as omitted, and be doing as the refusal advises.
fn advised_choices(marks: [Mark], part: Str) -> List<List<Way>> {
  ways = ways_in(marks, part)
  advice = "{Problem.missing_part(part)}"
  if advice.contains("every way's steps") { [ways] } else { ways.map(way => [way]) }
}

test "no omitted way scores more than following the advice for an unanswered part" {
  var rng = random.new(1), gained = 0
  for _ in 0..4_000 {
    (marks, observations) = random_scored_student(edit rng)
    for way in all_ways(marks) {
      rest = observations.filter(seen => part_of(marks, seen.mark) != way.part)
      alone = total_of(marks, rest + all_omitted(marks, [way])) else continue
      for ways in advised_choices(marks, way.part) {
        advised = total_of(marks, rest + all_omitted(marks, ways))
        expect advised is some(total) and total >= alone
        if advised != alone { gained += 1 }
      }
    }
  }

  expect gained >= 10
}
