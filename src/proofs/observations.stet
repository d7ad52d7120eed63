// Lemmas for the claims in observations.stet.
part of observations

spec fn lacks_step(scheme: Scheme, work: Map<Text, Work>, id: Text) -> Bool {
  scheme.marks.has(id)
    and not work.has(id)
    and (scheme.marks[id].way is none
      or any other, mark in scheme.marks { mark.way == scheme.marks[id].way and work.has(other) })
}

spec fn lacks_part(scheme: Scheme, work: Map<Text, Work>, part: Text) -> Bool {
  scheme.parts.has(part)
    and every id, mark in scheme.marks { not (is_in_part(mark, part) and work.has(id)) }
}

spec fn is_gap(scheme: Scheme, work: Map<Text, Work>, problem: Problem) -> Bool {
  match problem {
    :missing(id) => lacks_step(scheme, work, id)
    :missing_part(part) => lacks_part(scheme, work, part)
    else => false
  }
}

spec fn has_no_gap(scheme: Scheme, work: Map<Text, Work>) -> Bool {
  (every id, _ in scheme.marks { not lacks_step(scheme, work, id) })
    and every part, _ in scheme.parts { not lacks_part(scheme, work, part) }
}

proof fn gaps_are_missing(scheme: Scheme, observations: [Observation], work: Map<Text, Work>) {
  require every id, _ in scheme.marks { work.has(id) == is_observed(observations, id) }
  claim every problem: Problem {
    if is_gap(scheme, work, problem) { has_problem(scheme, observations, problem) }
  }

  claim if has_no_gap(scheme, work) {
    (every id, _ in scheme.marks { work.has(id) == is_tried(scheme, observations, id) })
      and every part, _ in scheme.parts { is_answered(scheme, observations, part) }
  }
}

spec fn uses_value(work: Map<Text, Work>, id: Text, source: Text) -> Bool {
  work.get(id) is some(:follows(sources)) and sources.has(source)
}

proof fn same_follows(scheme: Scheme, observations: [Observation], work: Map<Text, Work>) {
  require is_work_of(work, scheme, observations)
  claim every id: Text {
    every source: Text {
      follows(observations, id, source) == uses_value(work, id, source)
    }
  }
}

spec fn is_source_problem(scheme: Scheme, work: Map<Text, Work>, problem: Problem) -> Bool {
  match problem {
    :source_is_not_a_result(id, source) =>
      uses_value(work, id, source) and not is_result(scheme, source)
    :source_is_untried(id, source) =>
      uses_value(work, id, source) and scheme.marks.has(source) and not work.has(source)
    :source_is_not_wrong(id, source) =>
      uses_value(work, id, source) and work.get(source) is some(:correct | :omitted)
    else => false
  }
}

spec fn has_good_sources(scheme: Scheme, work: Map<Text, Work>, step: Work) -> Bool {
  :follows(sources) = step else return true
  every source in sources {
    is_result(scheme, source) and work.get(source) is some(:wrong | :follows(_))
  }
}

spec fn are_links_of(links: ordering.Links, scheme: Scheme, work: Map<Text, Work>) -> Bool {
  (every id: Text { links.has(id) == (work.get(id) is some(:follows(_))) })
    and every id, ids in links { are_followed(ids, scheme, work, id) }
}

spec fn are_followed(ids: [Text], scheme: Scheme, work: Map<Text, Work>, id: Text) -> Bool {
  every source: Text {
    ids.has(source) == (uses_value(work, id, source) and is_result(scheme, source))
  }
}

proof fn no_problem(
  scheme: Scheme,
  observations: [Observation],
  work: Map<Text, Work>,
  links: ordering.Links,
  order: [Text],
) {
  require is_work_of(work, scheme, observations), are_links_of(links, scheme, work)
  require ordering.is_order(order, links)
  require every _, step in work { has_good_sources(scheme, work, step) }
  require none_is_implied_beside_wrong_way(scheme, observations)
  claim every problem: Problem { not has_problem(scheme, observations, problem) }

  same_follows(scheme, observations, work)
  prove every problem: Problem { not has_problem(scheme, observations, problem) } by {
    match problem {
      :circular(ids) => no_circle(scheme, observations, work, links, order, ids)
      :source_is_not_a_result(id, source)
          | :source_is_untried(id, source)
          | :source_is_not_wrong(id, source) => {
        prove if follows(observations, id, source) {
          is_result(scheme, source) and work.get(source) is some(:wrong | :follows(_))
        }

        prove not has_problem(scheme, observations, problem)
      }
      else => { prove not has_problem(scheme, observations, problem) }
    }
  }
}

proof fn no_circle(
  scheme: Scheme,
  observations: [Observation],
  work: Map<Text, Work>,
  links: ordering.Links,
  order: [Text],
  ids: [Text],
) {
  require are_links_of(links, scheme, work), ordering.is_order(order, links)
  require every id: Text {
    every source: Text {
      if follows(observations, id, source) {
        uses_value(work, id, source) and is_result(scheme, source)
      }
    }
  }

  claim not is_circle(observations, ids)

  ordering.an_order_rules_out_circles(order, links, ids)
}
