// Why a graph goes on standing for its rules, through each thing that's done to it.

part of history

pub proof fn nothing_stands_for_nothing(graph: Graph) {
  require graph.node_count() == 0
  claim stands_for(graph, [], [])

  prove every timing: Timing { is_extension(timing, timing, [], []) }

  unfold stands_for(graph, [], [])
}

pub proof fn node_is_added(before: Graph, after: Graph, ids: [Node], rules: [Edge], id: Node) {
  require stands_for(before, ids, rules), after.node_count() == before.node_count() + 1
  require every timing: Timing { allows(after, timing) == allows(before, timing) }
  require not ids.has(id), every rule in rules { rule.from != id and rule.to != id }
  claim stands_for(after, ids + [id], rules)

  unfold stands_for(before, ids, rules)
  unfold stands_for(after, ids + [id], rules)
  prove every timing: Timing {
    if keeps_all(timing, rules) { allows(before, picked(timing, ids + [id])) }
  } by {
    prove allows(before, picked(timing, ids))
  }

  prove every timing: Timing {
    every whole: Timing {
      if is_extension(whole, timing, ids, rules) { can_extend(timing, ids + [id], rules) }
    }
  } by {
    moved = whole.with_time(id, timing.at(ids.size))
    prove is_extension(moved, timing, ids + [id], rules)
  }
}

// `is_possible` is what the engine said of the new edge.
pub proof fn rule_is_added(
  before: Graph,
  after: Graph,
  ids: [Node],
  rules: [Edge],
  edge: Edge,
  rule: Edge,
  is_possible: Bool,
) {
  require stands_for(before, ids, rules),
    if is_possible { after.node_count() == before.node_count() }
  require ids.get(edge.from) == rule.from, ids.get(edge.to) == rule.to, edge.weight == rule.weight
  require every timing: Timing {
    (is_possible and allows(after, timing))
      == (allows(before, timing) and timing.gap(edge.from, edge.to) <= edge.weight)
  }

  claim if is_possible {
    stands_for(after, ids, rules + [rule])
  } else {
    not can_be_met(rules + [rule])
  }

  unfold stands_for(before, ids, rules)
  unfold stands_for(after, ids, rules + [rule])
  prove every timing: Timing {
    keeps_all(timing, rules + [rule])
      == (keeps_all(timing, rules) and timing.gap(rule.from, rule.to) <= rule.weight)
  }

  prove every timing: Timing {
    if keeps_all(timing, rules + [rule]) { is_possible and allows(after, picked(timing, ids)) }
  }

  prove every timing: Timing {
    every whole: Timing {
      if is_possible and allows(after, timing) and is_extension(whole, timing, ids, rules) {
        is_extension(whole, timing, ids, rules + [rule])
      }
    }
  }
}

pub proof fn rules_can_be_met(graph: Graph, ids: [Node], rules: [Edge], possible: Timing) {
  require stands_for(graph, ids, rules), allows(graph, possible)
  claim can_be_met(rules)

  unfold stands_for(graph, ids, rules)
}

pub proof fn gap_is_the_rules(
  graph: Graph,
  ids: [Node],
  rules: [Edge],
  from: Node,
  to: Node,
  gap: Weight?,
) {
  require stands_for(graph, ids, rules),
    is_greatest_gap(graph, from, to, gap),
    from < ids.size,
    to < ids.size
  claim is_most(rules, ids[from], ids[to], gap)

  unfold stands_for(graph, ids, rules)
  prove every bound: Bound {
    if implies(graph, from, to, bound.most) { rules_imply(rules, ids[from], ids[to], bound.most) }
  }

  prove every bound: Bound {
    if rules_imply(rules, ids[from], ids[to], bound.most) { implies(graph, from, to, bound.most) }
  }
}

pub proof fn nodes_are_collected(
  before: Graph,
  after: Graph,
  possible: Timing,
  ids: [Node],
  rules: [Edge],
  is_kept: [Bool],
  kept: [Node],
  new_ids: [Node],
) {
  require stands_for(before, ids, rules),
    allows(before, possible),
    have_same_gaps(before, after, is_kept)
  require is_kept.size == ids.size, lists_kept(is_kept, kept), after.node_count() == kept.size
  require new_ids.size == kept.size, every number, node in kept { new_ids[number] == ids[node] }
  claim stands_for(after, new_ids, rules)

  unfold stands_for(before, ids, rules)
  unfold stands_for(after, new_ids, rules)
  prove every timing: Timing {
    if keeps_all(timing, rules) { allows(after, picked(timing, new_ids)) }
  } by {
    kept_times_are_allowed(
      before,
      after,
      is_kept,
      kept,
      picked(timing, ids),
      picked(timing, new_ids),
    )
  }

  prove every timing: Timing {
    if allows(after, timing) { can_extend(timing, new_ids, rules) }
  } by {
    target = Timing {
      times: range_list(0, is_kept.size).map(node => timing.at(new_number(is_kept, node))),
    }

    prove every number, node in kept { target.at(node) == timing.at(number) }
    dead_nodes_fit(before, after, possible, is_kept, kept, timing, target)
    prove every middle: Timing {
      every whole: Timing {
        if fits_between(before, middle, target, kept, kept)
            and is_extension(whole, middle, ids, rules) {
          is_extension(whole, timing, new_ids, rules)
        }
      }
    }
  }
}

proof fn kept_times_are_allowed(
  before: Graph,
  after: Graph,
  is_kept: [Bool],
  kept: [Node],
  timing: Timing,
  smaller: Timing,
) {
  require have_same_gaps(before, after, is_kept),
    lists_kept(is_kept, kept),
    after.node_count() == kept.size
  require allows(before, timing),
    every number, node in kept { smaller.at(number) == timing.at(node) }
  claim allows(after, smaller)

  prove every from: Node {
    every to: Node {
      if after.limit(from, to) is some(most) { smaller.gap(from, to) <= most }
    }
  } by {
    bound = Bound { most: after.limit(from, to) else 0 }
    prove implies(after, from, to, bound.most)
    prove implies(before, kept[from], kept[to], bound.most)
  }
}

proof fn dead_nodes_fit(
  before: Graph,
  after: Graph,
  possible: Timing,
  is_kept: [Bool],
  kept: [Node],
  timing: Timing,
  target: Timing,
) {
  require have_same_gaps(before, after, is_kept),
    lists_kept(is_kept, kept),
    is_kept.size == before.node_count()
  require allows(before, possible),
    allows(after, timing),
    every number, node in kept { target.at(node) == timing.at(number) }
  claim any whole: Timing { fits_between(before, whole, target, kept, kept) }

  prove every i, from in kept {
    every j, to in kept { not implies(before, from, to, target.gap(from, to) - 1) }
  } by {
    bound = Bound { most: target.gap(from, to) - 1 }
    prove not implies(after, i, j, bound.most)
  }

  removal.pairs_fit_together(before, possible, target, kept, kept)
}
