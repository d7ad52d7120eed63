// The harms that a student must never suffer, and the credit that they must never get, stated
// apart from the rule that `score` follows. Nothing here runs.
import ./counted_ways { are_best_ways, earned_in }
import ./implication { has_credit, is_implied, is_implied_beside_wrong_way, is_implied_by }
import ./needs { is_met, is_to_blame, meets_needs, more_marks_meet_more_needs, needs_are_met }
import ./observations { BadObservations, Problem, follows, has_problem, is_circle, is_result }
import ./scheme { Length, Mark, Scheme, needs_no_result, rests_on, rests_on_within }
import ./scoring { Score, score }
import ./verdicts { Verdict, is_earned, is_merit_of, names_implier }
import ./ways { Route, Way, are_rivals, is_on, is_route, no_more_in_all, points_on }
import ./work { Observation, Work, deserves, is_answered, is_observed, is_tried }

part proofs/guarantees

// Chains of needs, and what a lost mark costs

// Each mark in the chain needs the next one.
pub spec fn is_chain_of_needs(scheme: Scheme, chain: [Text]) -> Bool {
  every at in 1..chain.size {
    scheme.marks.has(chain[at - 1]) and scheme.marks[chain[at - 1]].needs.has(chain[at])
  }
}

// Each mark in the chain needs or follows the next one.
pub spec fn is_chain_of_dependencies(scheme: Scheme, chain: [Text]) -> Bool {
  every at in 1..chain.size {
    scheme.marks.has(chain[at - 1])
      and (scheme.marks[chain[at - 1]].needs.has(chain[at])
        or scheme.marks[chain[at - 1]].follows.has(chain[at]))
  }
}

pub proof fn no_scheme_is_circular(scheme: Scheme, chain: [Text]) {
  require chain.size >= 2, is_chain_of_dependencies(scheme, chain)
  claim chain[0] != chain[chain.size - 1]

  a_chain_ends_earlier(scheme, chain)
}

// Whether the mark needs nothing that was observed in another way of this need's part. That's
// always so if the need is in no part, or in the mark's own way.
pub spec fn has_no_alternative(
  scheme: Scheme,
  observations: [Observation],
  id: Text,
  need: Text,
) -> Bool {
  scheme.marks.has(id) and scheme.marks.has(need) and every other in scheme.marks[id].needs {
    if scheme.marks.has(other) and are_rivals(scheme.marks[other].way, scheme.marks[need].way) {
      not is_observed(observations, other)
    }
  }
}

// That's every dependent with no other tried way to meet the need.
pub proof fn a_loss_reaches_every_dependent(
  scheme: Scheme,
  observations: [Observation],
  chain: [Text],
) {
  require chain.size >= 1, is_chain_of_needs(scheme, chain)
  require every at in 1..chain.size {
    has_no_alternative(scheme, observations, chain[at - 1], chain[at])
  }

  claim if score(scheme, observations) returns marked {
    if not marked.is_earned(chain[chain.size - 1]) { not marked.is_earned(chain[0]) }
  }

  if chain.size > 1 {
    a_loss_reaches_every_dependent(scheme, observations, chain[1..])
    a_loss_carries(scheme, observations, chain[0], chain[1])
  }
}

// A loss in a way that doesn't count costs nothing.
pub proof fn each_loss_costs_once(scheme: Scheme, observations: [Observation]) {
  claim if score(scheme, observations) returns marked {
    0 <= marked.earned
      and scheme.available - marked.earned
        == scheme.marks.values()
          .sum(mark => if is_on(marked.counted, mark) and not marked.is_given(mark.id) {
            mark.points
          } else {
            0
          })
  }

  if score(scheme, observations) returns marked { a_total_adds_up(marked) }
}

// Follow-through

// Nothing here asks how the earlier steps went, or whether their marks were earned.
pub proof fn follow_through_survives(
  scheme: Scheme,
  observations: [Observation],
  seen: Observation,
) {
  require observations.has(seen), scheme.marks.has(seen.mark)

  spec mark = scheme.marks[seen.mark]

  require seen.work is :follows(sources) and every id in sources { mark.follows.has(id) }

  claim if score(scheme, observations) returns marked {
    marked.is_earned(seen.mark) == every id in mark.needs {
      scheme.marks[id].kind.is_result() or is_met(id, mark, scheme.marks, marked.verdicts)
    }
  }

  // Work that follows names at least one source, so the mark allows some follow-through.
  prove seen.work is :follows(named) and mark.follows.has(named.key_at(0))
  prove needs_no_result(mark, scheme.marks)
  prove deserves(mark, seen.work)
  prove if score(scheme, observations) returns marked {
    marked.is_earned(seen.mark) == needs_are_met(mark, scheme.marks, marked.verdicts)
  }
}

// No chain of needs leads from a mark to a result that it may follow.
pub proof fn no_follower_needs_its_source(scheme: Scheme, chain: [Text]) {
  require chain.size >= 2, is_chain_of_needs(scheme, chain)
  claim not scheme.marks[chain[0]].follows.has(chain[chain.size - 1])

  a_chain_rests_on_its_end(scheme, chain)
}

// Whether two students tried the same ways, and their work is equally good at every step, leaving
// aside those in `slips`. A step that's implied is as good as one that was shown.
pub spec fn are_alike_but_for(
  slips: Set<Text>,
  scheme: Scheme,
  first: [Observation],
  second: [Observation],
) -> Bool {
  (every id, _ in scheme.marks { is_tried(scheme, first, id) == is_tried(scheme, second, id) })
    and every one in first {
      every other in second {
        if one.mark == other.mark and scheme.marks.has(one.mark) and not slips.has(one.mark) {
          has_credit(scheme, first, one) == has_credit(scheme, second, other)
        }
      }
    }
}

// One student may have the right value at each result that a mark follows, while the other slips
// there and follows it through. Either both earn the mark, or neither does. They aren't alike if
// the slip leaves an omitted step with nothing to imply it.
pub proof fn a_slip_never_costs_its_follower(
  scheme: Scheme,
  id: Text,
  first: [Observation],
  second: [Observation],
) {
  require scheme.marks.has(id), are_alike_but_for(scheme.marks[id].follows, scheme, first, second)
  claim if score(scheme, first) returns one {
    if score(scheme, second) returns other { one.is_earned(id) == other.is_earned(id) }
  }

  alike_students_earn_alike_so_far(
    scheme.marks[id].follows,
    scheme,
    first,
    second,
    scheme.order.size,
  )
}

// Wrong, omitted and implied work

pub proof fn bad_work_earns_nothing(
  scheme: Scheme,
  observations: [Observation],
  seen: Observation,
) {
  require observations.has(seen)
  require seen.work is :wrong
    or (seen.work is :omitted and not is_implied(scheme, observations, seen.mark))
  claim if score(scheme, observations) returns marked { not marked.is_earned(seen.mark) }
}

pub proof fn a_seen_step_is_never_implied(
  scheme: Scheme,
  observations: [Observation],
  seen: Observation,
) {
  require observations.has(seen), seen.work is not :omitted
  claim if score(scheme, observations) returns marked {
    marked.verdicts[seen.mark].merit is not :implied(_)
  }
}

// Omitted work only ever earns a method, and only for a student who had an answer that needs it.
pub proof fn omitted_work_needs_an_answer(
  scheme: Scheme,
  observations: [Observation],
  seen: Observation,
) {
  require observations.has(seen), seen.work is :omitted
  claim if score(scheme, observations) returns marked {
    if marked.is_earned(seen.mark) {
      scheme.marks[seen.mark].kind is :method | :dependent and any answer in observations {
        answer.work is :correct | :follows(_)
          and scheme.marks.has(answer.mark)
          and scheme.marks[answer.mark].kind is :accuracy
          and scheme.marks[answer.mark].needs.has(seen.mark)
      }
    }
  }

  if is_implied(scheme, observations, seen.mark) {
    implied_by_an_answer(scheme, observations, seen.mark)
  } else {
    bad_work_earns_nothing(scheme, observations, seen)
  }
}

pub proof fn nothing_is_implied_unasked(scheme: Scheme, observations: [Observation], id: Text) {
  require scheme.marks.has(id), every _, mark in scheme.marks { not mark.implies.has(id) }
  claim not is_implied(scheme, observations, id)
  claim if score(scheme, observations) returns marked {
    marked.verdicts[id].merit is not :implied(_)
  }

  if score(scheme, observations) returns marked {
    if observations.first_where(seen => seen.mark == id) is some(seen) {
      prove is_merit_of(marked.verdicts[id].merit, scheme.marks[id], seen.work)
      prove if marked.verdicts[id].merit is :implied(results) {
        names_implier(marked.verdicts[id].merit, results.key_at(0))
      }
    }
  }
}

// Whether these are the same marks, except that those in `more` may imply more.
pub spec fn adds_implies(fewer: [Mark], more: [Mark]) -> Bool {
  fewer.size == more.size and every at, mark in fewer { implies_more(mark, more[at]) }
}

pub spec fn implies_more(mark: Mark, other: Mark) -> Bool {
  identical(Mark { ..other, implies: mark.implies }, mark)
    and every id in mark.implies { other.implies.has(id) }
}

pub proof fn adding_implies_never_costs(fewer: Scheme, more: Scheme, observations: [Observation]) {
  require adds_implies(fewer.marks.values(), more.marks.values())
  claim if score(fewer, observations) returns before {
    if score(more, observations) returns after { before.earned <= after.earned }
  }

  adding_implies_keeps_ids(fewer, more)
  adding_implies_keeps_credit(fewer, more, observations)
  no_less_credit_scores_no_less(fewer, observations, more, observations)
}

// Nor does it get a student refused, except to ask whether an answer came from wrong working.
pub proof fn adding_implies_refuses_only_beside_a_wrong_way(
  fewer: Scheme,
  more: Scheme,
  observations: [Observation],
) {
  require adds_implies(fewer.marks.values(), more.marks.values())
  claim if score(fewer, observations) returns _ {
    if score(more, observations) fails BadObservations { problems } {
      every problem in problems { problem is :implied_beside_wrong_way(_, _) }
    }
  }

  adding_implies_keeps_ids(fewer, more)
  adding_implies_adds_no_other_problem(fewer, more, observations)
}

// Full marks, and the ways that count

pub proof fn a_perfect_answer_gets_full_marks(scheme: Scheme, observations: [Observation]) {
  require every seen in observations { seen.work is :correct }
  claim if score(scheme, observations) returns marked {
    marked.earned == scheme.available
      and every id, mark in scheme.marks { marked.is_given(id) == is_on(marked.counted, mark) }
  }

  a_perfect_answer_so_far(scheme, observations, scheme.order.size)
  counted_ways_were_tried(scheme, observations)
  if score(scheme, observations) returns marked {
    prove every id, mark in scheme.marks { marked.is_given(id) == is_on(marked.counted, mark) }
    a_perfect_route_has_full_marks(marked)
  }
}

// Marks are never given in two ways of a part, and no other choice of ways would have scored more.
pub proof fn just_the_best_way_is_credited(
  scheme: Scheme,
  observations: [Observation],
  route: Route,
) {
  claim if score(scheme, observations) returns marked {
    every id, mark in scheme.marks {
      every other_id, other in scheme.marks {
        if marked.is_given(id) and marked.is_given(other_id) { not are_rivals(mark.way, other.way) }
      }
    }
  }

  claim if is_route(route, scheme.marks) and score(scheme, observations) returns marked {
    points_on(route, scheme.marks.values(), mark => marked.is_earned(mark.id)) <= marked.earned
  }

  if is_route(route, scheme.marks) and score(scheme, observations) returns marked {
    no_route_beats_the_total(route, marked, marked)
  }
}

pub proof fn nobody_gets_more_than_full_marks(scheme: Scheme, observations: [Observation]) {
  claim if score(scheme, observations) returns marked { marked.earned <= scheme.available }

  // The shortfall is a sum of points, so it is never negative.
  each_loss_costs_once(scheme, observations)
}

pub proof fn another_attempt_never_costs(
  scheme: Scheme,
  fewer: [Observation],
  more: [Observation],
) {
  require every seen in fewer { more.has(seen) }
  claim if score(scheme, fewer) returns before {
    if score(scheme, more) returns after { before.earned <= after.earned }
  }

  another_attempt_keeps_credit(scheme, fewer, more)
  no_less_credit_scores_no_less(scheme, fewer, scheme, more)
}

// Whether `more` adds only omitted steps to `fewer`, in untried ways of the part that `slip` is in.
pub spec fn adds_omitted_ways(
  scheme: Scheme,
  fewer: [Observation],
  more: [Observation],
  slip: Text,
) -> Bool {
  scheme.marks.has(slip) and (every seen in fewer { more.has(seen) }) and every seen in more {
    fewer.has(seen)
      or (seen.work is :omitted
        and scheme.marks.has(seen.mark)
        and not is_tried(scheme, fewer, seen.mark)
        and are_rivals(scheme.marks[seen.mark].way, scheme.marks[slip].way))
  }
}

// A student who was seen to go wrong in a part gains nothing from ways that they didn't attempt.
pub proof fn an_omitted_way_never_covers_a_slip(
  scheme: Scheme,
  fewer: [Observation],
  more: [Observation],
  slip: Observation,
) {
  require fewer.has(slip), slip.work is :wrong, adds_omitted_ways(scheme, fewer, more, slip.mark)
  claim if score(scheme, fewer) returns before {
    if score(scheme, more) returns after { after.earned <= before.earned }
  }

  if score(scheme, more) returns _ {
    omitted_ways_add_no_credit(scheme, fewer, more, slip)
    no_less_credit_scores_no_less(scheme, more, scheme, fewer)
  }
}

// Which students are scored

// A student is never scored on a guess, and never refused for nothing.
pub proof fn just_sound_observations_are_scored(scheme: Scheme, observations: [Observation]) {
  claim if score(scheme, observations) returns _ { are_sound(scheme, observations) }
  claim if score(scheme, observations) fails _ { not are_sound(scheme, observations) }

  sound_means_no_problem(scheme, observations)
}

// Each part was answered. Just the common steps and those of tried ways were observed, each with
// one meaning. Work only follows from wrong values, with no circle, and no way is implied
// beside a wrong one.
pub spec fn are_sound(scheme: Scheme, observations: [Observation]) -> Bool {
  (every id: Text {
    is_observed(observations, id) == is_tried(scheme, observations, id)
  })
    and (every part, _ in scheme.parts { is_answered(scheme, observations, part) })
    and (every one in observations {
      every other in observations { one.mark != other.mark or one.work == other.work }
    })
    and (every seen in observations {
      if seen.work is :follows(sources) {
        every source in sources { has_wrong_value(scheme, observations, source) }
      }
    })
    and (every ids: List<Text> { not is_circle(observations, ids) })
    and every omitted: Way {
      every wrong: Way {
        not is_implied_beside_wrong_way(scheme, observations, omitted, wrong)
      }
    }
}

pub spec fn has_wrong_value(scheme: Scheme, observations: [Observation], id: Text) -> Bool {
  is_result(scheme, id)
    and any seen in observations { seen.mark == id and seen.work is :wrong | :follows(_) }
}

// Each step in the trail follows the next one.
pub spec fn is_trail(observations: [Observation], trail: [Text]) -> Bool {
  every at in 1..trail.size { follows(observations, trail[at - 1], trail[at]) }
}

// Trace a scored student's follow-through back, by any route. Each step leads to a result with a
// wrong value, and no trail is longer than the scheme, so each one ends at a result that's :wrong.
pub proof fn follow_through_goes_back_to_a_slip(
  scheme: Scheme,
  observations: [Observation],
  trail: [Text],
) {
  require trail.size >= 2, is_trail(observations, trail)

  spec end = trail[trail.size - 1]

  claim if score(scheme, observations) returns _ {
    trail.size <= scheme.marks.size
      and is_result(scheme, end)
      and ((any seen in observations { seen.mark == end and seen.work is :wrong })
        or any source: Text { follows(observations, end, source) })
  }

  just_sound_observations_are_scored(scheme, observations)
  if are_sound(scheme, observations) {
    trail_is_in_scheme(scheme, observations, trail)
    trail_is_short(scheme, observations, trail)
    prove has_wrong_value(scheme, observations, end)
    prove every seen in observations {
      if seen.mark == end and seen.work is :follows(sources) {
        follows(observations, end, sources.key_at(0))
      }
    }
  }
}
