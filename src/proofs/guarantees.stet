// Lemmas for the claims in guarantees.stet. Those that several guarantees share come first, and the
// rest are in the order of the guarantees that they serve.
part of guarantees

// Shared: which marks are earned

// Whether the step has an observation that earns its mark if its needs are met.
spec fn is_credited(scheme: Scheme, observations: [Observation], id: Text) -> Bool {
  any seen in observations { seen.mark == id and has_credit(scheme, observations, seen) }
}

// Just the credited marks whose needs are met are earned.
spec fn earns_by_credit(
  scheme: Scheme,
  observations: [Observation],
  verdicts: Map<Text, Verdict>,
) -> Bool {
  every id, mark in scheme.marks {
    is_earned(verdicts, id)
      == (is_credited(scheme, observations, id) and needs_are_met(mark, scheme.marks, verdicts))
  }
}

proof fn score_earns_by_credit(scheme: Scheme, observations: [Observation]) {
  claim if score(scheme, observations) returns marked {
    earns_by_credit(scheme, observations, marked.verdicts)
  }
}

proof fn equal_work_deserves_the_same(mark: Mark, one: Work, other: Work) {
  require one == other
  claim deserves(mark, one) == deserves(mark, other)
}

// Shared: a total is that of the best route

proof fn a_total_adds_up(marked: Score) {
  spec marks = marked.scheme.marks.values()

  claim marked.earned == points_on(marked.counted, marks, mark => marked.is_earned(mark.id))
  claim marked.scheme.available - marked.earned
    == marks.sum(mark => if is_on(marked.counted, mark) and not marked.is_given(mark.id) {
      mark.points
    } else {
      0
    })

  prove every mark in marks {
    marked.is_given(mark.id) == (is_on(marked.counted, mark) and marked.is_earned(mark.id))
  }

  prove marked.scheme.available == points_on(marked.counted, marks, _ => true)
}

// What `low` earned on any route is at most the total of a score that earned all those marks too.
proof fn no_route_beats_the_total(route: Route, low: Score, high: Score) {
  spec marks = high.scheme.marks.value

  require is_route(route, marks), are_best_ways(high.counted, marks, high.verdicts)
  require every id, _ in marks { high.is_earned(id) or not low.is_earned(id) }

  claim points_on(route, marks.values(), mark => low.is_earned(mark.id)) <= high.earned

  prove every part, way in route {
    if high.counted.has(part) {
      earned_in(way, marks, low.verdicts) <= earned_in(high.counted[part], marks, high.verdicts)
    }
  } by {
    no_way_beats_the_counted_one(way, marks, high.counted, low.verdicts, high.verdicts)
  }

  no_more_in_all(
    marks,
    route,
    mark => low.is_earned(mark.id),
    high.counted,
    mark => high.is_earned(mark.id),
  )
  a_total_adds_up(high)
}

// An untried way earns nothing, so the counted one is at least as good as those too.
proof fn no_way_beats_the_counted_one(
  way: Way,
  marks: Map<Text, Mark>,
  counted: Route,
  low: Map<Text, Verdict>,
  high: Map<Text, Verdict>,
) {
  require are_best_ways(counted, marks, high), counted.has(way.part)
  require every id, mark in marks {
    mark.id == id and (is_earned(high, id) or not is_earned(low, id))
  }

  claim earned_in(way, marks, low) <= earned_in(counted[way.part], marks, high)

  prove earned_in(way, marks, low) <= earned_in(way, marks, high)
}

// Shared: no less credit scores no less
//
// Each guarantee that compares two totals shows `has_no_less_credit`, and leaves the rest to this.

// Every step that's credited for the low student is credited for the high one too.
spec fn has_no_less_credit(
  low: Scheme,
  low_seen: [Observation],
  high: Scheme,
  high_seen: [Observation],
) -> Bool {
  every id, _ in low.marks {
    if is_credited(low, low_seen, id) { is_credited(high, high_seen, id) }
  }
}

// The two schemes may be the same, or the high one may imply more.
proof fn no_less_credit_scores_no_less(
  low: Scheme,
  low_seen: [Observation],
  high: Scheme,
  high_seen: [Observation],
) {
  require adds_implies(low.marks.values(), high.marks.values())
  require has_no_less_credit(low, low_seen, high, high_seen)
  claim if score(low, low_seen) returns before {
    if score(high, high_seen) returns after { before.earned <= after.earned }
  }

  adding_implies_keeps_ids(low, high)
  score_earns_by_credit(low, low_seen)
  score_earns_by_credit(high, high_seen)  // Both scores are then compared mark by mark.
  if score(low, low_seen) returns before {
    if score(high, high_seen) returns after {
      no_fewer_marks_so_far(
        low, low_seen, before.verdicts, high, high_seen, after.verdicts, low.order.size,
      )
      no_fewer_marks_total_no_less(before, after)
    }
  }
}

// This goes through the marks in order, since each one's needs come before it.
proof fn no_fewer_marks_so_far(
  low: Scheme,
  low_seen: [Observation],
  before: Map<Text, Verdict>,
  high: Scheme,
  high_seen: [Observation],
  after: Map<Text, Verdict>,
  count: Int,
) {
  require 0 <= count <= low.order.size, adds_implies_by_id(low.marks, high.marks)
  require earns_by_credit(low, low_seen, before), earns_by_credit(high, high_seen, after)
  require has_no_less_credit(low, low_seen, high, high_seen)
  claim every id in low.order[..count] { is_earned(after, id) or not is_earned(before, id) }

  if count > 0 {
    no_fewer_marks_so_far(low, low_seen, before, high, high_seen, after, count - 1)
    last = low.order[count - 1]
    more_marks_meet_more_needs(low.marks[last], low.marks, before, after)
    adding_implies_keeps_needs_met(last, low.marks, high.marks, after)
  }
}

proof fn no_fewer_marks_total_no_less(before: Score, after: Score) {
  require adds_implies(before.scheme.marks.values(), after.scheme.marks.values())
  require are_best_ways(after.counted, after.scheme.marks, after.verdicts)
  require every id in before.scheme.order { after.is_earned(id) or not before.is_earned(id) }
  claim before.earned <= after.earned

  adding_implies_keeps_ids(before.scheme, after.scheme)
  a_total_adds_up(before)
  adding_implies_keeps_points(
    before.counted,
    before.scheme.marks.values(),
    after.scheme.marks.values(),
    before,
  )
  adding_implies_keeps_routes(before.counted, before.scheme.marks, after.scheme.marks)
  no_route_beats_the_total(before.counted, before, after)
}

// Shared: adding `implies` changes nothing else in a scheme

// This is `adds_implies`, for marks that are looked up by id.
spec fn adds_implies_by_id(fewer: Map<Text, Mark>, more: Map<Text, Mark>) -> Bool {
  (every id, _ in more { fewer.has(id) })
    and every id, mark in fewer { more.has(id) and implies_more(mark, more[id]) }
}

proof fn adding_implies_keeps_ids(fewer: Scheme, more: Scheme) {
  require adds_implies(fewer.marks.values(), more.marks.values())
  claim adds_implies_by_id(fewer.marks, more.marks)

  prove every at in 0..fewer.marks.size {
    fewer.marks.key_at(at) == more.marks.key_at(at)
      and implies_more(fewer.marks.value_at(at), more.marks.value_at(at))
  }
}

proof fn adding_implies_keeps_needs_met(
  id: Text,
  fewer: Map<Text, Mark>,
  more: Map<Text, Mark>,
  verdicts: Map<Text, Verdict>,
) {
  require adds_implies_by_id(fewer, more), fewer.has(id)
  claim if needs_are_met(fewer[id], fewer, verdicts) { needs_are_met(more[id], more, verdicts) }

  prove every way: Way {
    if meets_needs(way, fewer[id], fewer, verdicts) { meets_needs(way, more[id], more, verdicts) }
  }
}

proof fn adding_implies_keeps_points(route: Route, fewer: [Mark], more: [Mark], marked: Score) {
  require adds_implies(fewer, more)
  claim points_on(route, fewer, mark => marked.is_earned(mark.id))
    == points_on(route, more, mark => marked.is_earned(mark.id))

  if fewer.size > 0 {
    adding_implies_keeps_points(route, fewer[..fewer.size - 1], more[..more.size - 1], marked)
  }
}

proof fn adding_implies_keeps_routes(route: Route, fewer: Map<Text, Mark>, more: Map<Text, Mark>) {
  require adds_implies_by_id(fewer, more), is_route(route, fewer)
  claim is_route(route, more)
}

// For `no_scheme_is_circular`

spec fn place_in_order(scheme: Scheme, id: Str) -> Int {
  scheme.order.find(id) else scheme.order.size
}

proof fn a_chain_ends_earlier(scheme: Scheme, chain: [Text]) {
  require chain.size >= 2, is_chain_of_dependencies(scheme, chain)
  claim place_in_order(scheme, chain[chain.size - 1]) < place_in_order(scheme, chain[0])

  if chain.size > 2 { a_chain_ends_earlier(scheme, chain[..chain.size - 1]) }
}

// For `a_loss_reaches_every_dependent`

proof fn a_loss_carries(scheme: Scheme, observations: [Observation], id: Text, need: Text) {
  require has_no_alternative(scheme, observations, id, need), scheme.marks[id].needs.has(need)
  claim if score(scheme, observations) returns marked {
    if marked.is_earned(id) { marked.is_earned(need) }
  }

  if score(scheme, observations) returns marked {
    prove every other, _ in scheme.marks {
      if marked.is_earned(other) { is_observed(observations, other) }
    }

    prove if marked.is_earned(id) {
      is_met(need, scheme.marks[id], scheme.marks, marked.verdicts)
    }

    only_the_need_meets_it(scheme, observations, id, need, marked.verdicts)
  }
}

proof fn only_the_need_meets_it(
  scheme: Scheme,
  observations: [Observation],
  id: Text,
  need: Text,
  verdicts: Map<Text, Verdict>,
) {
  require has_no_alternative(scheme, observations, id, need), scheme.marks[id].needs.has(need)
  require every other, _ in scheme.marks {
    if is_earned(verdicts, other) { is_observed(observations, other) }
  }

  claim if is_met(need, scheme.marks[id], scheme.marks, verdicts) { is_earned(verdicts, need) }
}

// For `no_follower_needs_its_source` and `a_slip_never_costs_its_follower`

proof fn a_chain_rests_on_its_end(scheme: Scheme, chain: [Text]) {
  require chain.size >= 1, is_chain_of_needs(scheme, chain)
  claim rests_on(scheme.marks, chain[0], chain[chain.size - 1])

  if chain.size > 1 {
    a_chain_rests_on_its_end(scheme, chain[1..])
    rests_on_through(scheme, chain[0], chain[1], chain[chain.size - 1])
  }
}

proof fn rests_on_itself(scheme: Scheme, id: Text) { claim rests_on(scheme.marks, id, id) }

proof fn rests_on_through(scheme: Scheme, id: Text, need: Text, goal: Text) {
  require scheme.marks.has(id), scheme.marks[id].needs.has(need)
  claim if rests_on(scheme.marks, need, goal) { rests_on(scheme.marks, id, goal) }

  prove every length: Length {
    if rests_on_within(scheme.marks, need, goal, length.links) { rests_on(scheme.marks, id, goal) }
  } by {
    longer = Length { links: max(length.links, 0) + 1 }
    prove rests_on_within(scheme.marks, id, goal, longer.links)
  }
}

proof fn alike_students_earn_alike_so_far(
  slips: Set<Text>,
  scheme: Scheme,
  first: [Observation],
  second: [Observation],
  count: Int,
) {
  require 0 <= count <= scheme.order.size, are_alike_but_for(slips, scheme, first, second)
  claim if score(scheme, first) returns one {
    if score(scheme, second) returns other {
      every id in scheme.order[..count] {
        one.is_earned(id) == other.is_earned(id)
          or any slip in slips { rests_on(scheme.marks, id, slip) }
      }
    }
  }

  if count > 0 {
    alike_students_earn_alike_so_far(slips, scheme, first, second, count - 1)
    last = scheme.order[count - 1]
    rests_on_itself(scheme, last)
    prove every need in scheme.marks[last].needs {
      every slip in slips {
        if rests_on(scheme.marks, need, slip) { rests_on(scheme.marks, last, slip) }
      }
    } by {
      rests_on_through(scheme, last, need, slip)
    }

    if not slips.has(last) {
      alike_students_earn_one_mark_alike(slips, scheme, first, second, last)
    }
  }
}

proof fn alike_students_earn_one_mark_alike(
  slips: Set<Text>,
  scheme: Scheme,
  first: [Observation],
  second: [Observation],
  id: Text,
) {
  require are_alike_but_for(slips, scheme, first, second), scheme.marks.has(id), not slips.has(id)
  claim if score(scheme, first) returns one {
    if score(scheme, second) returns other {
      if every need in scheme.marks[id].needs { one.is_earned(need) == other.is_earned(need) } {
        one.is_earned(id) == other.is_earned(id)
      }
    }
  }

  score_earns_by_credit(scheme, first)
  score_earns_by_credit(scheme, second)  // So only their credit and their needs could differ.
  if score(scheme, first) returns one {
    if score(scheme, second) returns other {
      prove is_credited(scheme, first, id) == is_credited(scheme, second, id)
      if every need in scheme.marks[id].needs { one.is_earned(need) == other.is_earned(need) } {
        more_marks_meet_more_needs(scheme.marks[id], scheme.marks, one.verdicts, other.verdicts)
        more_marks_meet_more_needs(scheme.marks[id], scheme.marks, other.verdicts, one.verdicts)
      }
    }
  }
}

// For `omitted_work_needs_an_answer`

proof fn implied_by_an_answer(scheme: Scheme, observations: [Observation], id: Text) {
  require is_implied(scheme, observations, id)
  claim scheme.marks.has(id) and scheme.marks[id].kind is :method | :dependent
  claim any answer in observations {
    answer.work is :correct | :follows(_)
      and scheme.marks.has(answer.mark)
      and scheme.marks[answer.mark].kind is :accuracy
      and scheme.marks[answer.mark].needs.has(id)
  }
}

// For `adding_implies_never_costs` and `adding_implies_refuses_only_beside_a_wrong_way`

proof fn adding_implies_keeps_credit(fewer: Scheme, more: Scheme, observations: [Observation]) {
  require adds_implies_by_id(fewer.marks, more.marks)
  claim has_no_less_credit(fewer, observations, more, observations)

  prove every seen in observations {
    if has_credit(fewer, observations, seen) { has_credit(more, observations, seen) }
  } by {
    prove every answer: Text {
      if is_implied_by(fewer, observations, seen.mark, answer) {
        is_implied_by(more, observations, seen.mark, answer)
      }
    }
  }
}

proof fn adding_implies_adds_no_other_problem(
  fewer: Scheme,
  more: Scheme,
  observations: [Observation],
) {
  require adds_implies_by_id(fewer.marks, more.marks)
  claim every problem: Problem {
    if has_problem(more, observations, problem) and problem is not :implied_beside_wrong_way(_, _) {
      has_problem(fewer, observations, problem)
    }
  }

  prove every id: Text {
    is_tried(fewer, observations, id) == is_tried(more, observations, id)
  }

  prove every id: Text { is_result(fewer, id) == is_result(more, id) }
  prove every part, _ in more.parts { fewer.parts.has(part) } by {
    prove ways.is_way(more.parts[part][0], more.marks)
    prove ways.is_way(more.parts[part][0], fewer.marks)
  }

  prove every part: Text {
    is_answered(fewer, observations, part) == is_answered(more, observations, part)
  }
}

// For `a_perfect_answer_gets_full_marks`

proof fn a_perfect_answer_so_far(scheme: Scheme, observations: [Observation], count: Int) {
  require 0 <= count <= scheme.order.size, every seen in observations { seen.work is :correct }
  claim if score(scheme, observations) returns marked {
    every id in scheme.order[..count] { marked.is_earned(id) == is_observed(observations, id) }
  }

  if count > 0 {
    a_perfect_answer_so_far(scheme, observations, count - 1)
    a_perfect_step_is_earned(scheme, observations, scheme.order[count - 1])
  }
}

proof fn a_perfect_step_is_earned(scheme: Scheme, observations: [Observation], id: Text) {
  require scheme.marks.has(id), every seen in observations { seen.work is :correct }
  claim if score(scheme, observations) returns marked {
    if every need in scheme.marks[id].needs {
      marked.is_earned(need) == is_observed(observations, need)
    } {
      marked.is_earned(id) == is_observed(observations, id)
    }
  }

  if score(scheme, observations) returns marked {
    unmet = marked.verdicts[id].unmet
    prove if not unmet.is_empty() {
      is_to_blame(unmet.key_at(0), scheme.marks[id], scheme.marks, marked.verdicts)
    }
  }
}

proof fn counted_ways_were_tried(scheme: Scheme, observations: [Observation]) {
  claim if score(scheme, observations) returns marked {
    every id, mark in scheme.marks {
      if is_on(marked.counted, mark) { is_observed(observations, id) }
    }
  }

  if score(scheme, observations) returns marked {
    whole_ways_were_tried(scheme, observations, marked)
  }
}

proof fn whole_ways_were_tried(scheme: Scheme, observations: [Observation], marked: Score) {
  require are_best_ways(marked.counted, scheme.marks, marked.verdicts)
  require every id, _ in scheme.marks { marked.is_tried(id) == is_observed(observations, id) }
  claim every id, mark in scheme.marks {
    if is_on(marked.counted, mark) { is_tried(scheme, observations, id) }
  }
}

proof fn a_perfect_route_has_full_marks(marked: Score) {
  require every id, mark in marked.scheme.marks {
    marked.is_given(id) == is_on(marked.counted, mark)
  }

  claim marked.earned == marked.scheme.available
}

// For `another_attempt_never_costs`

proof fn another_attempt_keeps_credit(scheme: Scheme, fewer: [Observation], more: [Observation]) {
  require every seen in fewer { more.has(seen) }
  claim has_no_less_credit(scheme, fewer, scheme, more)

  prove every seen in fewer {
    if has_credit(scheme, fewer, seen) { is_credited(scheme, more, seen.mark) }
  } by {
    another_attempt_keeps_implied_steps(scheme, fewer, more, seen.mark)
    if more.find(seen) is some(at) {
      equal_work_deserves_the_same(scheme.marks[seen.mark], more[at].work, seen.work)
    }
  }
}

proof fn another_attempt_keeps_implied_steps(
  scheme: Scheme,
  fewer: [Observation],
  more: [Observation],
  id: Text,
) {
  require every seen in fewer { more.has(seen) }
  claim if is_implied(scheme, fewer, id) { is_implied(scheme, more, id) }

  prove every answer: Text {
    if is_implied_by(scheme, fewer, id, answer) { is_implied_by(scheme, more, id, answer) }
  }
}

// For `an_omitted_way_never_covers_a_slip`

proof fn omitted_ways_add_no_credit(
  scheme: Scheme,
  fewer: [Observation],
  more: [Observation],
  slip: Observation,
) {
  require fewer.has(slip), slip.work is :wrong, adds_omitted_ways(scheme, fewer, more, slip.mark)
  require every problem: Problem { not has_problem(scheme, more, problem) }
  claim has_no_less_credit(scheme, more, scheme, fewer)

  prove every seen in more {
    if has_credit(scheme, more, seen) { is_credited(scheme, fewer, seen.mark) }
  } by {
    omitted_ways_have_no_credit(scheme, fewer, more, slip)
    prove not has_problem(scheme, more, :conflicting(seen.mark))
    omitted_ways_imply_nothing_new(scheme, fewer, more, seen)
    if fewer.find(seen) is some(at) {
      equal_work_deserves_the_same(scheme.marks[seen.mark], fewer[at].work, seen.work)
    }
  }
}

// If one of the added steps were implied, its way would be implied beside a wrong one.
proof fn omitted_ways_have_no_credit(
  scheme: Scheme,
  fewer: [Observation],
  more: [Observation],
  slip: Observation,
) {
  require fewer.has(slip), slip.work is :wrong, adds_omitted_ways(scheme, fewer, more, slip.mark)
  require every problem: Problem { not has_problem(scheme, more, problem) }
  claim every seen in more {
    if has_credit(scheme, more, seen) { fewer.has(seen) }
  } by {
    if not fewer.has(seen)
        and scheme.marks[seen.mark].way is some(omitted)
        and scheme.marks[slip.mark].way is some(wrong) {
      prove every id, mark in scheme.marks {
        if mark.way == omitted {
          any other in more { other.mark == id and other.work is :omitted }
        }
      } by {
        prove not has_problem(scheme, more, :missing(id))
      }

      prove not has_problem(scheme, more, :implied_beside_wrong_way(omitted, wrong))
    }
  }
}

// Whatever implies a step isn't omitted, so it isn't one of the added steps.
proof fn omitted_ways_imply_nothing_new(
  scheme: Scheme,
  fewer: [Observation],
  more: [Observation],
  seen: Observation,
) {
  require every added in more { fewer.has(added) or added.work is :omitted }
  require every one in more { one.mark != seen.mark or one.work == seen.work }
  require fewer.has(seen)
  claim if has_credit(scheme, more, seen) { has_credit(scheme, fewer, seen) }

  prove every answer: Text {
    if is_implied_by(scheme, more, seen.mark, answer) {
      is_implied_by(scheme, fewer, seen.mark, answer)
    }
  }
}

// For `just_sound_observations_are_scored`

proof fn sound_means_no_problem(scheme: Scheme, observations: [Observation]) {
  spec no_problem = every problem: Problem { not has_problem(scheme, observations, problem) }

  claim are_sound(scheme, observations) == no_problem

  if no_problem {
    prove every id: Text {
      not has_problem(scheme, observations, :unknown_mark(id))
        and not has_problem(scheme, observations, :missing(id))
        and not has_problem(scheme, observations, :missing_part(id))
        and not has_problem(scheme, observations, :conflicting(id))
    }

    prove every id: Text {
      every source: Text {
        not has_problem(scheme, observations, :source_is_not_a_result(id, source))
          and not has_problem(scheme, observations, :source_is_untried(id, source))
          and not has_problem(scheme, observations, :source_is_not_wrong(id, source))
      }
    }

    prove every ids: List<Text> { not is_circle(observations, ids) } by {
      prove not has_problem(scheme, observations, :circular(ids))
    }

    prove every omitted: Way {
      every wrong: Way {
        not is_implied_beside_wrong_way(scheme, observations, omitted, wrong)
      }
    } by {
      prove not has_problem(scheme, observations, :implied_beside_wrong_way(omitted, wrong))
    }

    prove every one in observations {
      every other in observations { one.mark != other.mark or one.work == other.work }
    } by {
      prove not has_problem(scheme, observations, :conflicting(one.mark))
    }

    prove every seen in observations {
      if seen.work is :follows(sources) {
        every source in sources { has_wrong_value(scheme, observations, source) }
      }
    } by {
      if seen.work is :follows(used) {
        prove every source in used { has_wrong_value(scheme, observations, source) } by {
          prove not has_problem(scheme, observations, :source_is_not_a_result(seen.mark, source))
        }
      }
    }
  }
}

// For `follow_through_goes_back_to_a_slip`

proof fn trail_is_in_scheme(scheme: Scheme, observations: [Observation], trail: [Text]) {
  require trail.size >= 2, is_trail(observations, trail), are_sound(scheme, observations)
  claim every id in trail { scheme.marks.has(id) }
}

proof fn trail_is_short(scheme: Scheme, observations: [Observation], trail: [Text]) {
  require trail.size >= 2, is_trail(observations, trail)
  require every ids: List<Text> { not is_circle(observations, ids) }
  require every id in trail { scheme.marks.has(id) }
  claim trail.size <= scheme.marks.size

  prove every later in 0..trail.size {
    every at in 0..later { trail[at] != trail[later] }
  } by {
    trail_never_returns(observations, trail, at, later)
  }

  pigeonhole(trail, id => id, scheme.marks.keys())
}

proof fn trail_never_returns(observations: [Observation], trail: [Text], at: Int, later: Int) {
  require 0 <= at < later < trail.size, is_trail(observations, trail)
  require every ids: List<Text> { not is_circle(observations, ids) }
  claim trail[at] != trail[later]

  prove not is_circle(observations, trail[at..later])
}
