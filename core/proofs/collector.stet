// Why each of the collector's steps leaves the gaps as they were.

part of collector

spec fn removed_count(states: [State]) -> Int { states.count(state => state == :removed) }

spec fn queued_count(queue: Heap<Candidate>, node: Node) -> Int {
  queue.items().count(candidate => candidate.node == node)
}

// The node has been taken from the queue, and not yet put anywhere else.
spec fn Collector.is_being_tried(self, node: Node) -> Bool {
  @states.get(node) == State.queued and queued_count(@queue, node) == 0
}

spec fn keeps_gaps_of(original: Graph, graph: Graph, states: [State]) -> Bool {
  every from in 0..states.size {
    every to in 0..states.size {
      states[from] == :removed or states[to] == :removed or have_same_gap(original, graph, from, to)
    }
  }
}

// Whether `joins` can replace the node, and is within the allowance.
spec fn Collector.has_plan(self, node: Node) -> Bool {
  avoid(@graph, [node], @joins)
    and new_count(@graph, @joins)
      <= @graph.degree(node, :incoming) + @graph.degree(node, :outgoing) + @job.max_growth
    and if @job.is_proved { stand_in(@graph, [node], @joins) }
}

spec fn are_joins(graph: Graph, node: Node, joins: [Edge]) -> Bool {
  every join in joins {
    graph.limit(join.from, node) is some(first)
      and graph.limit(node, join.to) is some(second)
      and join.weight == first + second
  }
}

// Whether the list has that edge, unless it would lead from a node to itself.
spec fn has_edge(edges: [Edge], from: Node, to: Node, weight: Int) -> Bool {
  from == to or any edge in edges {
    edge.from == from and edge.to == to and edge.weight == weight
  }
}

spec fn is_covered(
  graph: Graph,
  node: Node,
  joins: [Edge],
  from: Node,
  to: Node,
  weight: Int,
) -> Bool {
  has_edge(joins, from, to, weight) or implies_around(graph, from, to, weight, node)
}

spec fn are_handed_over(graph: Graph, link: Edge, joins: [Edge]) -> Bool {
  every join in joins {
    (join.to == link.to
        and graph.limit(join.from, link.from) is some(most)
        and join.weight == most + link.weight)
      or (join.from == link.to
        and graph.limit(link.from, join.to) is some(most)
        and join.weight == most - link.weight)
  }
}

proof fn joins_stand_in(graph: Graph, times: [Weight], node: Node, joins: [Edge]) {
  require are_good(graph, times), are_joins(graph, node, joins)
  require every from: Node {
    every to: Node {
      if graph.limit(from, node) is some(first) and graph.limit(node, to) is some(second) {
        is_covered(graph, node, joins, from, to, first + second)
      }
    }
  }

  claim stand_in(graph, [node], joins)

  prove are_implied(graph, joins)
  prove every timing: Timing {
    if allows_rest(graph, timing, [node]) and keeps_all(timing, joins) {
      removal.can_place(graph, timing, [node])
    }
  } by {
    prove allows_around(graph, timing, node)
    prove keeps_joins(graph, timing, node)
    removal.joins_leave_room(graph, timing, node)
  }
}

proof fn merge_stands_in(graph: Graph, times: [Weight], link: Edge, joins: [Edge]) {
  (node, anchor) = (link.from, link.to)

  require are_good(graph, times), are_handed_over(graph, link, joins)
  require graph.limit(node, anchor) == link.weight, implies(graph, anchor, node, -link.weight)
  require every from: Node {
    if graph.limit(from, node) is some(most) { has_edge(joins, from, anchor, most + link.weight) }
  }

  require every to: Node {
    if graph.limit(node, to) is some(most) { has_edge(joins, anchor, to, most - link.weight) }
  }

  claim stand_in(graph, [node], joins)

  prove are_implied(graph, joins)
  prove every timing: Timing {
    if allows_rest(graph, timing, [node]) and keeps_all(timing, joins) {
      removal.can_place(graph, timing, [node])
    }
  } by {
    prove keeps_joins(graph, timing, node)
    removal.joins_leave_room(graph, timing, node)
  }
}

proof fn gaps_stay_kept(
  original: Graph,
  before: Graph,
  after: Graph,
  states: [State],
  new_states: [State],
  gone: [Node],
) {
  require keeps_gaps_of(original, before, states),
    keeps_gaps(before, after, gone),
    new_states.size == states.size
  require every node in 0..states.size {
    if states[node] == :removed or gone.has(node) { new_states[node] == :removed }
  }

  claim keeps_gaps_of(original, after, new_states)
}

spec fn is_compacted(before: Graph, after: Graph, kept: [Node]) -> Bool {
  after.node_count() == kept.size and every from in 0..kept.size {
    every to in 0..kept.size { after.limit(from, to) == before.limit(kept[from], kept[to]) }
  }
}

proof fn renumbered_is_allowed(
  before: Graph,
  after: Graph,
  kept: [Node],
  timing: Timing,
  renumbered: Timing,
) {
  require is_compacted(before, after, kept), allows(before, timing)
  require every number, node in kept { renumbered.at(number) == timing.at(node) }
  claim allows(after, renumbered)
}

proof fn renumbering_keeps_gaps(before: Graph, after: Graph, is_kept: [Bool], kept: [Node]) {
  require is_compacted(before, after, kept),
    lists_kept(is_kept, kept),
    is_kept.size == before.node_count()
  require every node in 0..is_kept.size { is_kept[node] or not has_edges(before, node) }
  claim have_same_gaps(before, after, is_kept)

  prove every from in 0..is_kept.size {
    every to in 0..is_kept.size {
      every bound: Bound {
        if is_kept[from] and is_kept[to] {
          implies(before, from, to, bound.most)
            == implies(after, new_number(is_kept, from), new_number(is_kept, to), bound.most)
        }
      }
    }
  } by {
    (new_from, new_to) = (new_number(is_kept, from), new_number(is_kept, to))
    prove every timing: Timing {
      if implies(after, new_from, new_to, bound.most) and allows(before, timing) {
        timing.gap(from, to) <= bound.most
      }
    } by {
      renumbered = Timing { times: kept.map(node => timing.at(node)) }
      renumbered_is_allowed(before, after, kept, timing, renumbered)
    }

    prove every timing: Timing {
      if implies(before, from, to, bound.most) and allows(after, timing) {
        timing.gap(new_from, new_to) <= bound.most
      }
    } by {
      spread = Timing {
        times: range_list(0, is_kept.size).map(node => timing.at(new_number(is_kept, node))),
      }

      prove every node in 0..is_kept.size {
        spread.at(node) == timing.at(new_number(is_kept, node))
      }

      prove allows(before, spread)
    }
  }
}
