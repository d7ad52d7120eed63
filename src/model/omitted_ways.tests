// What a marker's choice of ways to note as omitted must never do to a score, on random students.
import random
import ../scheme { Mark, Scheme }
import ../scoring { score }
import ../ways { Way }
import ../work { Observation }
import ./generators { add_implies, random_marks_in_ways, random_observations }
import ./rules { all_ways, is_implied_beside_wrong_way, is_scorable, is_tried, part_of, ways_in }

// A usable scheme with ways and implied marks, and a student who's scored under it.
fn random_scored_student(edit rng: random.Rng) -> (List<Mark>, List<Observation>) {
  loop {
    count = 4 + rng.below(5)
    var marks = random_marks_in_ways(edit rng, count)
    add_implies(edit rng, edit marks)
    observations = random_observations(edit rng, marks)
    if total_of(marks, observations) is not none { return (marks, observations) }
  }
}

// This is none if the scheme or the student is refused.
fn total_of(marks: [Mark], observations: [Observation]) -> Int? {
  result = score(Scheme.new(marks), observations) catch _ { return none }
  result.earned
}

fn all_omitted(marks: [Mark], ways: [Way]) -> List<Observation> {
  marks
    .filter(mark => mark.way is some(way) and ways.has(way))
    .map(mark => Observation { mark: mark.id, work: :omitted })
}

test "after a wrong step, noting another way as omitted never gains marks" {
  var rng = random.new(1), scored = 0, refused = 0
  for _ in 0..4_000 {
    (marks, observations) = random_scored_student(edit rng)
    slips = observations.filter(seen => seen.work is :wrong)
    for way in all_ways(marks) {
      if is_tried(marks, observations, way) { continue }
      if not slips.any(slip => part_of(marks, slip.mark) == way.part) { continue }

      more = observations + all_omitted(marks, [way])
      if total_of(marks, more) is some(total) {
        expect total_of(marks, observations) == total and is_scorable(marks, more)
        scored += 1
      } else {
        expect is_implied_beside_wrong_way(marks, more, way)
        refused += 1
      }
    }
  }

  expect scored >= 10 and refused >= 10  // Both branches were really tried.
}

// The refusal for an unanswered part advises noting every way's steps as omitted.
test "no omitted way scores more than following the advice for an unanswered part" {
  var rng = random.new(1), gained = 0
  for _ in 0..4_000 {
    (marks, observations) = random_scored_student(edit rng)
    for way in all_ways(marks) {
      rest = observations.filter(seen => part_of(marks, seen.mark) != way.part)
      alone = total_of(marks, rest + all_omitted(marks, [way])) else continue
      advised = total_of(marks, rest + all_omitted(marks, ways_in(marks, way.part)))
      expect advised is some(total) and total >= alone
      if advised != alone { gained += 1 }
    }
  }

  expect gained >= 10  // The advice often matters.
}
