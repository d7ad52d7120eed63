// Lemmas for the claims in guarantees.stet.
part of guarantees

spec fn place(scheme: Scheme, id: Str) -> Int { scheme.order.find(id) else scheme.order.size }

proof fn ends_earlier(scheme: Scheme, chain: [Text]) {
  require chain.size >= 2, is_chain_of_dependencies(scheme, chain)
  claim place(scheme, chain[chain.size - 1]) < place(scheme, chain[0])

  if chain.size > 2 { ends_earlier(scheme, chain[..chain.size - 1]) }
}

proof fn rests_on_end(scheme: Scheme, chain: [Text]) {
  require chain.size >= 1, is_chain_of_needs(scheme, chain)
  claim rests_on(scheme.marks, chain[0], chain[chain.size - 1])

  if chain.size > 1 {
    rests_on_end(scheme, chain[1..])
    rests_on_through(scheme, chain[0], chain[1], chain[chain.size - 1])
  }
}

proof fn rests_on_itself(scheme: Scheme, id: Text) { claim rests_on(scheme.marks, id, id) }

proof fn rests_on_through(scheme: Scheme, id: Text, need: Text, goal: Text) {
  require scheme.marks.has(id), scheme.marks[id].needs.has(need)
  claim if rests_on(scheme.marks, need, goal) { rests_on(scheme.marks, id, goal) }

  prove every length: Length {
    if rests_on_within(scheme.marks, need, goal, length.links) { rests_on(scheme.marks, id, goal) }
  } by {
    longer = Length { links: max(length.links, 0) + 1 }
    prove rests_on_within(scheme.marks, id, goal, longer.links)
  }
}

proof fn alike_so_far(
  slips: Set<Text>,
  scheme: Scheme,
  first: [Observation],
  second: [Observation],
  count: Int,
) {
  require 0 <= count <= scheme.order.size, are_alike_but_for(slips, scheme, first, second)
  claim if score(scheme, first) returns one {
    if score(scheme, second) returns other {
      every id in scheme.order[..count] {
        one.is_given(id) == other.is_given(id)
          or any slip in slips { rests_on(scheme.marks, id, slip) }
      }
    }
  }

  if count > 0 {
    alike_so_far(slips, scheme, first, second, count - 1)
    last = scheme.order[count - 1]
    rests_on_itself(scheme, last)
    prove every need in scheme.marks[last].needs {
      every slip in slips {
        if rests_on(scheme.marks, need, slip) { rests_on(scheme.marks, last, slip) }
      }
    } by {
      rests_on_through(scheme, last, need, slip)
    }
  }
}

proof fn perfect_so_far(scheme: Scheme, observations: [Observation], count: Int) {
  require 0 <= count <= scheme.order.size, every seen in observations { seen.work is :correct }
  claim if score(scheme, observations) returns marked {
    every id in scheme.order[..count] { marked.is_given(id) }
  }

  if count > 0 { perfect_so_far(scheme, observations, count - 1) }
}

proof fn sound_means_no_problem(scheme: Scheme, observations: [Observation]) {
  spec no_problem = every problem: Problem { not has_problem(scheme, observations, problem) }

  claim are_sound(scheme, observations) == no_problem

  if no_problem {
    prove every id: Text {
      not has_problem(scheme, observations, :unknown_mark(id))
        and not has_problem(scheme, observations, :missing(id))
        and not has_problem(scheme, observations, :conflicting(id))
    }

    prove every id: Text {
      every source: Text {
        not has_problem(scheme, observations, :source_is_not_a_result(id, source))
          and not has_problem(scheme, observations, :source_is_not_wrong(id, source))
      }
    }

    prove every ids: List<Text> { not is_circle(observations, ids) } by {
      prove not has_problem(scheme, observations, :circular(ids))
    }

    prove every one in observations {
      every other in observations { one.mark != other.mark or one.work == other.work }
    } by {
      prove not has_problem(scheme, observations, :conflicting(one.mark))
    }

    prove every seen in observations {
      if seen.work is :follows(sources) {
        every source in sources { has_wrong_value(scheme, observations, source) }
      }
    } by {
      if seen.work is :follows(used) {
        prove every source in used { has_wrong_value(scheme, observations, source) } by {
          prove not has_problem(scheme, observations, :source_is_not_a_result(seen.mark, source))
        }
      }
    }
  }
}

proof fn trail_is_short(scheme: Scheme, observations: [Observation], trail: [Text]) {
  require trail.size >= 2, is_trail(observations, trail), are_sound(scheme, observations)
  claim trail.size <= scheme.marks.size

  prove every later in 0..trail.size {
    every at in 0..later { trail[at] != trail[later] }
  } by {
    never_returns(scheme, observations, trail, at, later)
  }

  prove every id in trail { scheme.marks.keys().has(id) }

  pigeonhole(trail, id => id, scheme.marks.keys())
}

proof fn never_returns(
  scheme: Scheme,
  observations: [Observation],
  trail: [Text],
  at: Int,
  later: Int,
) {
  require 0 <= at < later < trail.size,
    is_trail(observations, trail),
    are_sound(scheme, observations)
  claim trail[at] != trail[later]

  prove not is_circle(observations, trail[at..later])
}
