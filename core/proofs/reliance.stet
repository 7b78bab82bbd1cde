// Why an edge isn't needed once every route through it has another way that's as short.

part of reliance

// Whether the edge, if it can be kept at all, rules out no times for the held nodes.
pub spec fn can_do_without(graph: Graph, is_held: [Bool], edge: Edge) -> Bool {
  every possible: Timing {
    every timing: Timing {
      if keeps_with(graph, edge, possible) and allows(graph, timing) {
        can_complete(timing, marked(is_held), rules_of(graph) + [edge])
      }
    }
  }
}

pub spec fn keeps_with(graph: Graph, edge: Edge, timing: Timing) -> Bool {
  allows(graph, timing) and timing.gap(edge.from, edge.to) <= edge.weight
}

spec fn is_bypassed(graph: Graph, edge: Edge, start: End, finish: End) -> Bool {
  implies(graph, start.node, finish.node, start.weight + edge.weight + finish.weight)
}

spec fn Routes.dropped_only_bypassed(self, before: Routes, graph: Graph) -> Bool {
  @edge == before.edge and every start in before.starts {
    every finish in before.finishes {
      (@starts.has(start) and @finishes.has(finish)) or is_bypassed(graph, @edge, start, finish)
    }
  }
}

proof fn bypassed_routes_are_spare(
  graph: Graph,
  is_held: [Bool],
  edge: Edge,
  before: [Weight?],
  after: [Weight?],
) {
  require before.size == after.size == is_held.size
  require every node in 0..is_held.size {
    is_greatest_gap(graph, node, edge.from, before[node])
      and is_greatest_gap(graph, edge.to, node, after[node])
  }

  require every a in 0..is_held.size {
    every b in 0..is_held.size {
      if is_held[a] and is_held[b] and before[a] is some(first) and after[b] is some(last) {
        implies(graph, a, b, first + edge.weight + last)
      }
    }
  }

  claim can_do_without(graph, is_held, edge)

  rules = rules_of(graph) + [edge]
  held: [Node] = range_list(0, is_held.size).filter(node => is_held[node])
  prove every possible: Timing {
    every timing: Timing {
      if keeps_with(graph, edge, possible) and allows(graph, timing) {
        can_complete(timing, marked(is_held), rules)
      }
    }
  } by {
    prove every a in held {
      every b in held { not rules_imply(rules, a, b, timing.gap(a, b) - 1) }
    } by {
      gap_is_still_reached(graph, edge, possible, timing, a, b, before[a], after[b])
    }

    pairs_fit_together(rules, possible, held, timing, held, timing)
  }
}

// Where no route through the edge is shorter, two nodes can still be as far apart as in `timing`.
proof fn gap_is_still_reached(
  graph: Graph,
  edge: Edge,
  possible: Timing,
  timing: Timing,
  a: Node,
  b: Node,
  before: Int?,
  after: Int?,
) {
  require keeps_with(graph, edge, possible), allows(graph, timing)
  require is_greatest_gap(graph, a, edge.from, before), is_greatest_gap(graph, edge.to, b, after)
  require if before is some(first) and after is some(last) {
    implies(graph, a, b, first + edge.weight + last)
  }

  claim not rules_imply(rules_of(graph) + [edge], a, b, timing.gap(a, b) - 1)

  // Each half of the route can be stretched far enough for the two to add up to the gap.
  first = before else (timing.gap(a, b) - edge.weight - (after else 0))
  last = timing.gap(a, b) - edge.weight - first
  prove not implies(graph, a, edge.from, as_bound(first - 1))
  prove not implies(graph, edge.to, b, as_bound(last - 1))
  prove every long_first: Timing {
    every long_last: Timing {
      if allows(graph, long_first)
          and long_first.gap(a, edge.from) >= first
          and allows(graph, long_last)
          and long_last.gap(edge.to, b) >= last {
        not rules_imply(rules_of(graph) + [edge], a, b, timing.gap(a, b) - 1)
      }
    }
  } by {
    late = blend(timing, 0, long_first, timing.at(a) - long_first.at(a), true)
    shift = timing.at(b) - long_last.at(b)
    limit =
      blend(long_last, shift, possible, long_last.at(edge.to) + shift - possible.at(edge.to), true)
    both = blend(late, 0, limit, 0, false)
    prove allows(graph, late) and allows(graph, limit)
    prove keeps_with(graph, edge, both) and both.gap(a, b) >= timing.gap(a, b)
  }
}
