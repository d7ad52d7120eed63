// A slow, plain model of the rules in README.md and NOTES.md. It shares only types with the
// library, and has to stay that way, or one slip would change both.
import ../scheme { Mark }
import ../ways { Way }
import ../work { Observation, Work }

fn find_mark(marks: [Mark], id: Str) -> read Mark {
  marks.first_where(mark => mark.id == id) else panic("unknown ids are ruled out first")
}

fn is_known(marks: [Mark], id: Str) -> Bool { marks.any(mark => mark.id == id) }

pub fn is_for_result(mark: Mark) -> Bool { mark.kind is :accuracy | :independent }

fn is_result(marks: [Mark], id: Str) -> Bool { is_for_result(find_mark(marks, id)) }

// Whether one or more links lead from `start` to `goal`. Each pass goes at least one link further,
// so a pass for each link is enough.
fn leads_to(links: [(Text, Text)], start: Str, goal: Str) -> Bool {
  var reached = Set<Text>()
  for _ in links {
    for (from, to) in links {
      if from == start or reached.has(from) { reached.add(to) }
    }
  }

  reached.has(goal)
}

fn has_circle(links: [(Text, Text)]) -> Bool { links.any(((id, _)) => leads_to(links, id, id)) }

fn way_of(marks: [Mark], id: Str) -> Way? {
  if is_known(marks, id) { find_mark(marks, id).way } else { none }
}

pub fn part_of(marks: [Mark], id: Str) -> Text? { way_of(marks, id).map(way => way.part) }

pub fn all_ways(marks: [Mark]) -> List<Way> { Set.of(marks.filter_map(mark => mark.way)).keys() }

pub fn ways_in(marks: [Mark], part: Str) -> List<Way> {
  all_ways(marks).filter(way => way.part == part)
}

// The points of the marks in this way, or of those in no way.
pub fn worth(marks: [Mark], way: Way?) -> Int {
  marks.filter(mark => mark.way == way).sum(mark => mark.points)
}

fn needs_in(marks: [Mark], mark: Mark, way: Way) -> List<Text> {
  mark.needs.keys().filter(id => way_of(marks, id) == way)
}

// Whether `id` is in another way of the mark's own part.
pub fn crosses(marks: [Mark], mark: Mark, id: Str) -> Bool {
  part_of(marks, id) == part_of(marks, mark.id) and way_of(marks, id) != mark.way
}

// The part that this need is in, if the mark is outside it.
fn other_part(marks: [Mark], mark: Mark, need: Str) -> Text? {
  if part_of(marks, need) == part_of(marks, mark.id) { none } else { part_of(marks, need) }
}

// Whether this need is in a part that has a way of which the mark needs nothing.
pub fn is_lopsided(marks: [Mark], mark: Mark, need: Str) -> Bool {
  other_part(marks, mark, need) is some(part)
    and ways_in(marks, part).any(way => needs_in(marks, mark, way).is_empty())
}

fn has_fair_ways(marks: [Mark]) -> Bool {
  all_ways(marks).all(way => {
    rivals = ways_in(marks, way.part)
    rivals.size > 1 and rivals.all(rival => worth(marks, rival) == worth(marks, way))
  })
    and marks.all(mark => {
      not mark.needs.any(id => crosses(marks, mark, id) or is_lopsided(marks, mark, id))
        and not mark.follows.any(id => crosses(marks, mark, id))
    })
}

// The Map keeps one way of each part, and they're all worth the same.
pub fn full_marks(marks: [Mark]) -> Int {
  worth(marks, none) + Map.of(all_ways(marks), way => (way.part, worth(marks, way))).values().sum()
}

pub fn may_imply(marks: [Mark], mark: Mark, id: Str) -> Bool {
  mark.kind is :accuracy and mark.needs.has(id) and is_known(marks, id) and not is_result(marks, id)
}

pub fn is_usable(marks: [Mark]) -> Bool {
  needs = marks.flat_map(mark => mark.needs.map(id => (mark.id, id)))
  follows = marks.flat_map(mark => mark.follows.map(id => (mark.id, id)))
  marks.all(mark => marks.count(other => other.id == mark.id) == 1)
    and (needs + follows).all(((_, id)) => is_known(marks, id))
    and not has_circle(needs + follows)
    and has_fair_ways(marks)
    and marks.all(mark => mark.implies.all(id => may_imply(marks, mark, id)))
    and follows.all(((id, source)) => is_result(marks, source) and not leads_to(needs, id, source))
    and marks.all(mark => {
      methods = mark.needs.count(id => not is_result(marks, id))
      match mark.kind {
        :method => mark.needs.is_empty() and mark.follows.is_empty()
        :dependent => mark.needs.size > 0 and mark.follows.is_empty()
        :independent => mark.needs.is_empty()
        :accuracy => methods > 0 and (mark.follows.is_empty() or methods == mark.needs.size)
      }
    })
}

pub fn work_at(observations: [Observation], id: Str) -> Work? {
  observations.first_where(seen => seen.mark == id)?.work
}

pub fn is_tried(marks: [Mark], observations: [Observation], way: Way?) -> Bool {
  way is none or marks.any(mark => mark.way == way and work_at(observations, mark.id) is not none)
}

fn tried_in(marks: [Mark], observations: [Observation], part: Str) -> List<Way> {
  ways_in(marks, part).filter(way => is_tried(marks, observations, way))
}

// Whether a step would be implied in this way, whose steps are all omitted, while another way of
// its part has a wrong step.
pub fn is_implied_beside_wrong_way(marks: [Mark], observations: [Observation], way: Way) -> Bool {
  steps = marks.filter(mark => mark.way == way)
  others = marks.filter(mark => mark.way != way and part_of(marks, mark.id) == way.part)
  steps.any(mark => impliers(marks, observations, mark.id).size > 0)
    and steps.all(mark => work_at(observations, mark.id) is some(:omitted))
    and others.any(mark => work_at(observations, mark.id) is some(:wrong))
}

pub fn is_scorable(marks: [Mark], observations: [Observation]) -> Bool {
  var follows = List<(Text, Text)>()
  for seen in observations {
    if seen.work is :follows(sources) { follows.append(sources.map(id => (seen.mark, id))) }
  }

  marks.all(
    mark => (work_at(observations, mark.id) is not none) == is_tried(marks, observations, mark.way)
  )
    and all_ways(marks).all(way => tried_in(marks, observations, way.part).size > 0)
    and observations.all(seen => work_at(observations, seen.mark) == seen.work)
    and observations.all(seen => is_known(marks, seen.mark))
    and follows.all(((_, id)) => is_known(marks, id))
    and not has_circle(follows)
    and not all_ways(marks).any(way => is_implied_beside_wrong_way(marks, observations, way))
    and follows.all(((_, id)) => {
      is_result(marks, id) and work_at(observations, id) is some(:wrong | :follows(_))
    })
}

// The results that imply this step, in the order of the scheme's lines.
fn impliers(marks: [Mark], observations: [Observation], id: Str) -> List<Text> {
  if work_at(observations, id) is not some(:omitted) { return [] }

  right = marks.filter(mark => match work_at(observations, mark.id) {
    some(:correct) => true
    some(:follows(sources)) => sources.all(source => mark.follows.has(source))
    else => false
  })

  right.filter(mark => mark.implies.has(id)).map(mark => mark.id)
}

pub fn earns(marks: [Mark], observations: [Observation], id: Str) -> Bool {
  mark = find_mark(marks, id)
  is_good = match work_at(observations, id) {
    some(:correct) => true
    some(:follows(sources)) => not is_result(marks, id) or sources.all(s => mark.follows.has(s))
    else => impliers(marks, observations, id).size > 0
  }

  is_good and mark.needs.all(need => is_met(marks, observations, mark, need))
}

fn is_met(marks: [Mark], observations: [Observation], mark: Mark, need: Str) -> Bool {
  part = other_part(marks, mark, need) else return earns(marks, observations, need)
  tried_in(marks, observations, part).any(way => {
    needs_in(marks, mark, way).all(id => earns(marks, observations, id))
  })
}

pub fn blamed(marks: [Mark], observations: [Observation], mark: Mark) -> List<Text> {
  if not is_tried(marks, observations, mark.way) { return [] }

  mark.needs.keys().filter(id => {
    is_tried(marks, observations, way_of(marks, id))
      and not earns(marks, observations, id)
      and not is_met(marks, observations, mark, id)
  })
}

// Sorting is stable, so ways that tie stay in the order of their names' code points.
pub fn best_way(marks: [Mark], observations: [Observation], part: Str) -> Text {
  earned = marks.filter(mark => earns(marks, observations, mark.id))
  by_name = tried_in(marks, observations, part).sorted_by(way => way.name.char_list())
  by_name.sorted_by(way => -worth(earned, way))[0].name
}

// The name of the way that counts, unless the mark counts itself.
fn displaced_by(marks: [Mark], observations: [Observation], mark: Mark) -> Text? {
  way = try mark.way
  best = best_way(marks, observations, way.part)
  if best == way.name { none } else { best }
}

// Whether the mark is given.
pub fn gets(marks: [Mark], observations: [Observation], mark: Mark) -> Bool {
  earns(marks, observations, mark.id) and displaced_by(marks, observations, mark) is none
}

// Each id stands for itself, or for all of its part's alternatives.
fn blame_text(marks: [Mark], lost: [Text]) -> Text {
  terms: List<Text> = lost.map(id => {
    in_part = lost.filter(other => part_of(marks, other) == part_of(marks, id))
    by_way = in_part.group_by(other => way_of(marks, other)).values()
    choice = by_way.map(ids => ids.join(" and ")).join(" or ")
    if by_way.size == 1 {
      copy id
    } else if in_part.size == lost.size {
      choice
    } else {
      "({choice})"
    }
  })

  Set.of(terms).keys().join(" and ")
}

// The words beside a mark on the sheet.
fn explanation(marks: [Mark], observations: [Observation], mark: Mark) -> Text {
  for_result = is_for_result(mark)
  work = work_at(observations, mark.id) else panic("only a scorable student has a sheet")
  merit: Text = match work {
    :correct => if for_result { "right result" } else { "valid method" }
    :wrong => if for_result { "wrong result" } else { "invalid method" }
    :omitted => {
      results = impliers(marks, observations, mark.id).join(" and ")
      if results.is_empty() { "not attempted" } else { "implied by {results}" }
    }
    :follows(sources) => {
      used = sources.keys().join(" and ")
      barred = sources.keys().filter(id => not mark.follows.has(id)).join(" and ")
      if not for_result {
        "valid method, despite the wrong value from {used}"
      } else if barred.is_empty() {
        "follows through correctly from {used}"
      } else {
        "the scheme doesn't allow follow-through from {barred}"
      }
    }
  }

  if earns(marks, observations, mark.id) and displaced_by(marks, observations, mark) is some(best) {
    return "set aside: {merit}; {best} counts instead"
  }

  lost = blamed(marks, observations, mark)
  match lost {
    [] => if earns(marks, observations, mark.id) { "given: {merit}" } else { "withheld: {merit}" }
    [id] => "withheld: {merit}; it needs {id}, which was withheld"
    else => "withheld: {merit}; it needs {blame_text(marks, lost)}, which were withheld"
  }
}

// The sheet's lines, with one space between words.
pub fn sheet(marks: [Mark], observations: [Observation]) -> List<Text> {
  var lines = List<Text>(), total = 0
  for mark in marks {
    if not is_tried(marks, observations, mark.way) { continue }

    points = if gets(marks, observations, mark) { mark.points } else { 0 }
    total += points
    cell: Text = if displaced_by(marks, observations, mark) is none {
      "{points}/{mark.points}"
    } else {
      "-"
    }

    lines.push("{mark.id} {cell} {explanation(marks, observations, mark)}")
  }

  lines + ["Total {total}/{full_marks(marks)}"]
}
