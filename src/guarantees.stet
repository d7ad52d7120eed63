// The harms that a student must never suffer, and the credit that they must never get, stated
// apart from the rule that `score` follows. Nothing here runs.
import ./observations { Observation }
import ./scheme { Scheme, needs_no_result }
import ./scoring { deserves, score }

// Each mark in the chain needs the next one.
pub spec fn is_chain_of_needs(scheme: Scheme, chain: [Text]) -> Bool {
  every at in 1..chain.size {
    scheme.marks.has(chain[at - 1]) and scheme.marks[chain[at - 1]].needs.has(chain[at])
  }
}

// Each mark in the chain needs or follows the next one.
pub spec fn is_chain_of_dependencies(scheme: Scheme, chain: [Text]) -> Bool {
  every at in 1..chain.size {
    scheme.marks.has(chain[at - 1])
      and (scheme.marks[chain[at - 1]].needs.has(chain[at])
        or scheme.marks[chain[at - 1]].follows.has(chain[at]))
  }
}

pub proof fn no_scheme_is_circular(scheme: Scheme, chain: [Text]) {
  require chain.size >= 2, is_chain_of_dependencies(scheme, chain)
  claim chain[0] != chain[chain.size - 1]

  ends_earlier(scheme, chain)
}

spec fn place(scheme: Scheme, id: Str) -> Int { scheme.order.find(id) else scheme.order.size }

proof fn ends_earlier(scheme: Scheme, chain: [Text]) {
  require chain.size >= 2, is_chain_of_dependencies(scheme, chain)
  claim place(scheme, chain[chain.size - 1]) < place(scheme, chain[0])

  if chain.size > 2 { ends_earlier(scheme, chain[..chain.size - 1]) }
}

pub proof fn a_loss_reaches_every_dependent(
  scheme: Scheme,
  observations: [Observation],
  chain: [Text],
) {
  require chain.size >= 1, is_chain_of_needs(scheme, chain)
  claim if score(scheme, observations) returns marked {
    if not marked.is_given(chain[chain.size - 1]) { not marked.is_given(chain[0]) }
  }

  if chain.size > 1 {
    a_loss_reaches_every_dependent(scheme, observations, chain[1..])
  }
}

pub proof fn each_loss_costs_once(scheme: Scheme, observations: [Observation]) {
  claim if score(scheme, observations) returns marked {
    0 <= marked.earned
      and scheme.available - marked.earned
        == scheme.marks.values().sum(mark => if marked.is_given(mark.id) { 0 } else { mark.points })
  }
}

// Nothing here asks how the earlier steps went, or whether their marks were given.
pub proof fn follow_through_survives(
  scheme: Scheme,
  observations: [Observation],
  seen: Observation,
) {
  require observations.has(seen), scheme.marks.has(seen.mark)

  spec mark = scheme.marks[seen.mark]

  require seen.work is :follows(sources) and every id in sources { mark.follows.has(id) }

  claim if score(scheme, observations) returns marked {
    marked.is_given(seen.mark)
      == every id in mark.needs { scheme.marks[id].kind is :accuracy or marked.is_given(id) }
  }

  prove not mark.follows.is_empty()
  prove needs_no_result(mark, scheme.marks)
  prove deserves(mark, seen.work)
  prove if score(scheme, observations) returns marked {
    marked.is_given(seen.mark) == every id in mark.needs { marked.is_given(id) }
  }
}

pub proof fn bad_work_earns_nothing(
  scheme: Scheme,
  observations: [Observation],
  seen: Observation,
) {
  require observations.has(seen), seen.work is :wrong | :omitted
  claim if score(scheme, observations) returns marked { not marked.is_given(seen.mark) }
}

pub proof fn a_perfect_answer_gets_every_mark(scheme: Scheme, observations: [Observation]) {
  require every seen in observations { seen.work is :correct }
  claim if score(scheme, observations) returns marked {
    every id, _ in scheme.marks { marked.is_given(id) }
  }

  perfect_so_far(scheme, observations, scheme.order.size)
}

proof fn perfect_so_far(scheme: Scheme, observations: [Observation], count: Int) {
  require 0 <= count <= scheme.order.size, every seen in observations { seen.work is :correct }
  claim if score(scheme, observations) returns marked {
    every id in scheme.order[..count] { marked.is_given(id) }
  }

  if count > 0 { perfect_so_far(scheme, observations, count - 1) }
}
