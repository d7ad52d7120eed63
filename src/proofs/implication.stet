// Lemmas for the claims in implication.stet.
part of implication

spec fn has_implied_step(scheme: Scheme, work: Map<Text, Work>, way: Way) -> Bool {
  any id, mark in scheme.marks {
    mark.way == way and any answer: Text { implies_step(answer, id, scheme.marks, work) }
  }
}

// This is `is_implied_beside_wrong_way`, for the work that was collected from the observations.
spec fn is_pair(scheme: Scheme, work: Map<Text, Work>, omitted: Way, wrong: Way) -> Bool {
  are_rivals(omitted, wrong)
    and has_implied_step(scheme, work, omitted)
    and (every id, mark in scheme.marks { mark.way != omitted or work.get(id) is some(:omitted) })
    and any id, mark in scheme.marks { mark.way == wrong and work.get(id) is some(:wrong) }
}

proof fn same_pairs(scheme: Scheme, observations: [Observation], work: Map<Text, Work>) {
  require is_work_of(work, scheme, observations)
  claim every omitted: Way {
    every wrong: Way {
      is_implied_beside_wrong_way(scheme, observations, omitted, wrong)
        == is_pair(scheme, work, omitted, wrong)
    }
  }

  same_impliers(scheme, observations, work)
}
