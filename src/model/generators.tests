// Random schemes and students. Many keep the rules, so that there's a sheet to compare, and each
// rule is broken now and then, so that its refusal is reached too. The odds only need to be good
// enough for the counts that the long runs in comparison.tests expect.
import random
import ../scheme { Kind, Mark }
import ../ways { Way }
import ../work { Observation, Work }
import ./rules { all_ways, crosses, is_for_result, is_lopsided, may_imply, ways_in, work_at, worth }

const stranger = "s0"  // No mark has this id.

// Picks ids among the marks that suit. Now and then it picks one that doesn't, to make a flaw.
fn pick_ids(edit rng: random.Rng, marks: [Mark], suits: fn(Int, Mark) -> Bool) -> Set<Text> {
  var ids = Set<Text>()
  for at, mark in marks {
    odds = if suits(at, mark) { 100 } else { 1 }
    if rng.below(150) < odds { ids.add(mark.id) }
  }

  if rng.below(500) == 0 { ids.add(stranger) }
  ids
}

// A mark mostly needs and follows earlier ones, so circles are rare. The first is a method, so that
// the others have one to need.
pub fn random_marks(edit rng: random.Rng, count: Int) -> List<Mark> {
  var marks = List<Mark>()
  for at in 0..count {
    kind = if at == 0 {
      Kind.method
    } else {
      [Kind.method, :dependent, :accuracy, :accuracy, :independent][rng.below(5)]
    }

    marks.push(Mark { id: "S{at}", kind, points: 1 + rng.below(5) })
  }

  for at in 0..marks.size {
    kind = marks[at].kind
    has_follow_through = is_for_result(marks[at]) and rng.below(3) > 0
    needs = pick_ids(edit rng, marks, (other, mark) => {
      other < at
        and kind is :dependent | :accuracy
        and not (has_follow_through and is_for_result(mark))
    })

    follows = pick_ids(edit rng, marks, (other, mark) => {
      other < at and has_follow_through and is_for_result(mark)
    })

    marks[at].needs = needs
    marks[at].follows = follows
  }

  if rng.below(100) == 0 { marks.push(Mark { id: "S0", kind: :method }) }  // a repeated id
  marks
}

// Scatters marks among the ways of two parts, and then mends most of the flaws that this makes.
pub fn random_marks_in_ways(edit rng: random.Rng, count: Int) -> List<Mark> {
  var marks = random_marks(edit rng, count)
  parts = 1 + rng.below(2)
  names = 2 + rng.below(2)
  for at in 0..count {
    // Later marks are likelier to stay outside, where they can need the ways before them.
    if rng.below(count + 2) < at { continue }

    // By code point these names go Y, x, é, which isn't their order here or in a dictionary.
    marks[at].way = Way {
      part: ["a", "b"][rng.below(parts)],
      name: ["x", "Y", "é"][rng.below(names)],
    }
  }

  // A part with just one way is usually dissolved.
  for at in 0..count {
    if marks[at].way is some(way) and ways_in(marks, way.part).size == 1 and rng.below(20) > 0 {
      marks[at].way = none
    }
  }

  for at in 0..count {
    if rng.below(50) > 0 { marks[at] = mended(marks, marks[at]) }
  }

  marks
}

// Drops the needs and sources that break the rules for ways, and adds enough points to make the
// mark's way worth as much as its rivals.
fn mended(marks: [Mark], mark: Mark) -> Mark {
  needs = mark.needs.filter(id => not crosses(marks, mark, id) and not is_lopsided(marks, mark, id))
  follows = mark.follows.filter(id => not crosses(marks, mark, id))
  bare_kind: Kind = if is_for_result(mark) { :independent } else { :method }
  var points = mark.points
  if mark.way is some(way) {
    most = ways_in(marks, way.part).map(rival => worth(marks, rival)).max()
      else panic("it has its own way")
    points += most - worth(marks, way)
  }

  Mark {
    ..mark,
    needs,
    follows,
    points,
    kind: if needs.is_empty() { bare_kind } else { mark.kind },
  }
}

pub fn add_implies(edit rng: random.Rng, edit marks: List<Mark>) {
  for at in 0..marks.size {
    implies = pick_ids(edit rng, marks, (_, other) => may_imply(marks, marks[at], other.id))
    marks[at].implies = implies
  }
}

// Most steps of tried ways are observed once, and a few are left out or observed twice. Some ways
// are all omitted, as they are when a marker fills in every line.
pub fn random_observations(edit rng: random.Rng, marks: [Mark]) -> List<Observation> {
  untried = all_ways(marks).filter(_ => rng.below(4) == 0)
  blank = all_ways(marks).filter(_ => rng.below(8) == 0)
  var observations = List<Observation>()
  for mark in marks {
    if mark.way is some(way) and untried.has(way) { continue }

    count = match rng.below(40) {
      0 => 0
      1 => 2
      else => 1
    }

    for _ in 0..count {
      sources = pick_ids(edit rng, marks, (_, source) => {
        is_for_result(source) and work_at(observations, source.id) is some(:wrong | :follows(_))
      })

      // Steps that could be implied are often omitted, and results are often wrong, so that there's
      // something to imply and to follow.
      work: Work = match rng.below(8) {
        _ if mark.way is some(way) and blank.has(way) => :omitted
        0 => :omitted
        1 => :wrong
        2..=4 if marks.any(other => other.implies.has(mark.id)) => :omitted
        2..=3 if is_for_result(mark) => :wrong
        else => if sources.is_empty() { :correct } else { :follows(sources) }
      }

      observations.push(Observation { mark: mark.id, work })
    }
  }

  if rng.below(100) == 0 {
    observations.push(Observation { mark: stranger, work: :correct })
  }

  observations
}
