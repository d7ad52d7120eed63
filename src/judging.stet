// Gives each mark its verdict, leaving aside which way counts.
import ./implication { are_impliers, implied_steps, implies_step }
import ./needs { are_unmet, are_ways_of, has_tried_needs, stay_unmet, unmet_needs, ways_by_id }
import ./scheme { Mark, Scheme }
import ./verdicts {
  Merit, Verdict, is_merit_of, is_tried_mark, keeps_verdicts, merit_of, names_implier,
}
import ./ways { keeps_to_its_way, needs_every_way }
import ./work { Work, is_complete }

// The verdict has the work's merit, and blames just the needs that it should.
pub spec fn is_true_of(
  id: Text,
  marks: Map<Text, Mark>,
  work: Map<Text, Work>,
  verdicts: Map<Text, Verdict>,
) -> Bool {
  marks.has(id)
    and verdicts.has(id)
    and (every need in marks[id].needs { verdicts.has(need) })
    and are_ways_of(verdicts[id].unmet_ways, verdicts[id].unmet, marks)
    and if work.has(id) {
      is_merit_of(verdicts[id].merit, marks[id], work[id])
        and are_unmet(verdicts[id].unmet, marks[id], marks, verdicts)
    } else {
      verdicts[id].merit is :untried and verdicts[id].unmet.is_empty()
    }
}

// The merit names just the results that imply the step.
pub spec fn names_impliers(
  merit: Merit,
  id: Text,
  marks: Map<Text, Mark>,
  work: Map<Text, Work>,
) -> Bool {
  every answer: Text {
    names_implier(merit, answer) == implies_step(answer, id, marks, work)
  }
}

// Each mark is judged once, after those that it needs, so a loss reaches the end of every chain in
// one pass.
pub fn judge_all(scheme: Scheme, work: Map<Text, Work>) -> Map<Text, Verdict> {
  proved require is_complete(work, scheme.marks)
  claim every id, _ in scheme.marks {
    result.has(id)
      and result[id].counts_instead is none
      and is_tried_mark(result, id) == work.has(id)
  }

  claim every id, _ in result { is_true_of(id, scheme.marks, work, result) }
  claim every id, verdict in result { names_impliers(verdict.merit, id, scheme.marks, work) }

  implied = implied_steps(scheme.marks, work)
  var verdicts = Map<Text, Verdict>()
  verdicts.reserve(scheme.order.size)
  for at, id in scheme.order {
    invariant every other: Text { verdicts.has(other) == scheme.order[..at].has(other) }
    invariant every done, verdict in verdicts {
      verdict.counts_instead is none and is_tried_mark(verdicts, done) == work.has(done)
    }

    invariant every done, _ in verdicts { is_true_of(done, scheme.marks, work, verdicts) }
    invariant every done, verdict in verdicts {
      names_impliers(verdict.merit, done, scheme.marks, work)
    }

    judge(id, scheme.marks, work, implied, edit verdicts)
  }

  verdicts
}

fn judge(
  id: Text,
  marks: Map<Text, Mark>,
  work: Map<Text, Work>,
  implied: Map<Text, Set<Text>>,
  edit verdicts: Map<Text, Verdict>,
) {
  proved require is_complete(work, marks), marks.has(id), not verdicts.has(id)
  proved require keeps_to_its_way(marks[id], marks), needs_every_way(marks[id], marks)
  proved require every need in marks[id].needs {
    marks.has(need) and verdicts.has(need) and is_tried_mark(verdicts, need) == work.has(need)
  }

  proved require every done, _ in verdicts { is_true_of(done, marks, work, verdicts) }
  proved require are_impliers(implied, marks, work)
  claim every other: Text {
    other == id or identical(verdicts.get(other), (old verdicts).get(other))
  }

  claim verdicts.has(id)
    and verdicts[id].counts_instead is none
    and is_tried_mark(verdicts, id) == work.has(id)
  claim every done, _ in verdicts { is_true_of(done, marks, work, verdicts) }
  claim names_impliers(verdicts[id].merit, id, marks, work)

  spec before = verdicts
  if work.get(id) is some(step) {
    mark = marks[id]
    proof tried_marks_have_tried_needs(marks, work, id)
    unmet = unmet_needs(mark, marks, verdicts)
    unmet_ways = ways_by_id(unmet, marks)
    prove if implied.has(id) {
      implies_step(implied[id].key_at(0), id, marks, work) and step is :omitted
    }

    merit = if implied.get(id) is some(results) {
      Merit.implied(results)
    } else {
      merit_of(mark, step)
    }

    verdicts[id] = Verdict { merit, unmet, unmet_ways }
    proof stay_unmet(verdicts[id].unmet, mark, marks, before, verdicts)
  } else {
    verdicts[id] = Verdict { merit: :untried, unmet: Set() }
  }

  proof all_stay_true(marks, work, before, verdicts)
}

// Lemmas

// This is why a scheme's marks keep to their own ways, and need every way of another part.
proof fn tried_marks_have_tried_needs(marks: Map<Text, Mark>, work: Map<Text, Work>, id: Text) {
  require is_complete(work, marks), marks.has(id), work.has(id)
  require every need in marks[id].needs { marks.has(need) }
  require keeps_to_its_way(marks[id], marks), needs_every_way(marks[id], marks)
  claim has_tried_needs(marks[id], marks, need => work.has(need))
}

pub proof fn all_stay_true(
  marks: Map<Text, Mark>,
  work: Map<Text, Work>,
  before: Map<Text, Verdict>,
  after: Map<Text, Verdict>,
) {
  require keeps_verdicts(before, after),
    every id, _ in before { is_true_of(id, marks, work, before) }
  claim every id, _ in before { is_true_of(id, marks, work, after) } by {
    stays_true(id, marks, work, before, after)
  }
}

proof fn stays_true(
  id: Text,
  marks: Map<Text, Mark>,
  work: Map<Text, Work>,
  before: Map<Text, Verdict>,
  after: Map<Text, Verdict>,
) {
  require keeps_verdicts(before, after), is_true_of(id, marks, work, before)
  claim is_true_of(id, marks, work, after)

  if work.has(id) {
    stay_unmet(before[id].unmet, marks[id], marks, before, after)
  }
}
