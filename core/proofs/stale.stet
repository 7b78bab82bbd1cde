// Why the spans that stay allow the held nodes no new times.

part of stale

spec fn keeps_those_at(timing: Timing, spans: [Span], positions: [Size]) -> Bool {
  every at in positions { at < spans.size and keeps_span(timing, spans[at]) }
}

// This is `are_enough` for spans that are chosen by a list of positions, and not by marks.
spec fn will_do(rules: [Edge], spans: [Span], positions: [Size], is_held: [Bool]) -> Bool {
  (every at in positions { at < spans.size }) and every timing: Timing {
    if keeps_all(timing, rules) and keeps_those_at(timing, spans, positions) {
      can_complete(timing, marked(is_held), with_spans(rules, spans))
    }
  }
}

// Whether `whole` is a schedule of the other rules together with the spans.
spec fn is_whole(whole: Schedule, others: Schedule, spans: [Span]) -> Bool {
  whole.is_good()
    and whole.graph.node_count() == others.graph.node_count()
    and every timing: Timing {
      allows(whole.graph, timing) == (allows(others.graph, timing) and keeps_spans(timing, spans))
    }
}

// Whether every timing that keeps to the rules keeps to the goals, and any that keeps to the goals
// can be completed.
spec fn sum_up(goals: [Edge], rules: [Edge], is_held: [Bool]) -> Bool {
  (every timing: Timing { keeps_all(timing, goals) or not keeps_all(timing, rules) })
    and every timing: Timing {
      can_complete(timing, marked(is_held), rules) or not keeps_all(timing, goals)
    }
}

proof fn collected_edges_sum_up(
  before: [Edge],
  after: [Edge],
  is_held: [Bool],
  is_kept: [Bool],
  nodes: [Node],
  goals: [Edge],
) {
  require is_collected(before, after, [], is_kept), is_subset(is_held, is_kept)
  require lists_kept(is_kept, nodes)
  require every timing: Timing {
    keeps_all(timing, goals) == keeps_all(picked(timing, nodes), after)
  }

  claim sum_up(goals, before, is_held)

  prove every timing: Timing { keeps_all(timing, goals) or not keeps_all(timing, before) } by {
    timing_is_collected(before, after, [], is_kept, timing, picked(timing, nodes))
  }

  prove every timing: Timing {
    can_complete(timing, marked(is_held), before) or not keeps_all(timing, goals)
  }
}

// It's easier to complete a timing for looser rules, or with fewer nodes held.
proof fn completing_is_easier(
  timing: Timing,
  more_held: [Bool],
  strict: [Edge],
  is_held: [Bool],
  rules: [Edge],
) {
  require is_subset(is_held, more_held)
  require every whole: Timing { keeps_all(whole, rules) or not keeps_all(whole, strict) }
  claim if can_complete(timing, marked(more_held), strict) {
    can_complete(timing, marked(is_held), rules)
  }
}

proof fn fewer_held_will_do(
  rules: [Edge],
  spans: [Span],
  positions: [Size],
  more_held: [Bool],
  is_held: [Bool],
) {
  require will_do(rules, spans, positions, more_held), is_subset(is_held, more_held)
  claim will_do(rules, spans, positions, is_held)
}

// `fresh` and `stale` are the positions of the spans that `is_fresh` marks, and of the rest.
proof fn spans_are_split(spans: [Span], is_fresh: [Bool], fresh: [Size], stale: [Size]) {
  require is_fresh.size == spans.size, lists_kept(is_fresh, fresh)
  require lists_kept(is_fresh.map(mark => not mark), stale)
  claim every timing: Timing {
    keeps_spans(timing, spans)
      == (keeps_spans(timing, fresh.map(at => spans[at]))
        and keeps_spans(timing, stale.map(at => spans[at])))
  }
}

proof fn needed_are_enough(
  rules: [Edge],
  spans: [Span],
  stays: [Bool],
  is_held: [Bool],
  others: [Edge],
  stale: [Span],
  needed: [Size],
) {
  (strict, all) = (with_spans(others, stale), with_spans(rules, spans))

  require every timing: Timing { keeps_all(timing, all) or not keeps_all(timing, strict) }
  require every timing: Timing {
    if keeps_all(timing, rules) and keeps_chosen(timing, spans, stays) {
      keeps_all(timing, others) and keeps_those_at(timing, stale, needed)
    }
  }

  require will_do(others, stale, needed, is_held)

  claim are_enough(rules, spans, stays, is_held)
}

// A timing that could be completed for a graph still can, once an edge that isn't needed is added.
proof fn completing_outlasts_edge(
  first: Graph,
  before: Graph,
  after: Schedule,
  edge: Edge,
  is_held: [Bool],
) {
  require after.is_good(), reliance.can_do_without(before, is_held, edge)
  require every timing: Timing {
    allows(after.graph, timing) == reliance.keeps_with(before, edge, timing)
  }

  require every timing: Timing {
    if allows(first, timing) { can_complete(timing, marked(is_held), rules_of(before)) }
  }

  claim every timing: Timing {
    if allows(first, timing) { can_complete(timing, marked(is_held), rules_of(after.graph)) }
  }

  prove every timing: Timing {
    if allows(before, timing) { can_complete(timing, marked(is_held), rules_of(after.graph)) }
  } by {
    completing_is_easier(timing, is_held, rules_of(before) + [edge], is_held, rules_of(after.graph))
  }
}

spec fn implies_span(rules: [Edge], span: Span) -> Bool {
  every timing: Timing { keeps_span(timing, span) or not keeps_all(timing, rules) }
}
