// What it takes to replace some nodes by edges, without changing a gap between the others.

part proofs/removal

import ./graph { Direction, Edge, Graph, Node }
import ./timing { Bound, Timing, allows, implies, implies_around }

// Whether the two graphs put the same limits on how long after `from` `to` can be.
pub spec fn have_same_gap(a: Graph, b: Graph, from: Int, to: Int) -> Bool {
  every bound: Bound {
    implies(a, from, to, bound.most) == implies(b, from, to, bound.most)
  }
}

pub spec fn has_edges(graph: Graph, node: Node) -> Bool {
  any other: Node {
    graph.limit(node, other) is not none or graph.limit(other, node) is not none
  }
}

pub spec fn keeps_all(timing: Timing, edges: [Edge]) -> Bool {
  every edge in edges { timing.gap(edge.from, edge.to) <= edge.weight }
}

// How many of the edges the graph would have to add, and not just tighten.
pub spec fn new_count(graph: Graph, edges: [Edge]) -> Int {
  edges.count(edge => graph.limit(edge.from, edge.to) is none)
}

pub fn count_new(graph: Graph, edges: [Edge]) -> Size {
  claim result == new_count(graph, edges)

  var count: Size = 0
  for at, edge in edges {
    invariant count == new_count(graph, edges[..at])

    if graph.weight(edge.from, edge.to) is none { count += 1 }
  }

  count
}

// Whether `after` is `before` with the edges of some nodes taken out.
pub spec fn is_cut(before: Graph, after: Graph, gone: [Node]) -> Bool {
  after.node_count() == before.node_count() and every from: Node {
    every to: Node {
      after.limit(from, to)
        == if gone.has(from) or gone.has(to) { none } else { before.limit(from, to) }
    }
  }
}

// Whether the edges are only between nodes that stay, and that have edges already.
pub spec fn avoid(graph: Graph, gone: [Node], edges: [Edge]) -> Bool {
  every edge in edges {
    not gone.has(edge.from)
      and not gone.has(edge.to)
      and has_edges(graph, edge.from)
      and has_edges(graph, edge.to)
  }
}

pub spec fn are_implied(graph: Graph, edges: [Edge]) -> Bool {
  every edge in edges { implies(graph, edge.from, edge.to, edge.weight) }
}

pub spec fn allows_rest(graph: Graph, timing: Timing, gone: [Node]) -> Bool {
  every from: Node {
    every to: Node {
      if graph.limit(from, to) is some(most) and not gone.has(from) and not gone.has(to) {
        timing.gap(from, to) <= most
      }
    }
  }
}

// Whether the nodes that go can be given times, beside those that the others have in `timing`.
pub spec fn can_place(graph: Graph, timing: Timing, gone: [Node]) -> Bool {
  opaque
  any whole: Timing {
    allows(graph, whole)
      and every node: Node { gone.has(node) or whole.at(node) == timing.at(node) }
  }
}

// Whether the edges say all that the nodes did about the others, and no more.
pub spec fn stand_in(graph: Graph, gone: [Node], edges: [Edge]) -> Bool {
  are_implied(graph, edges) and every timing: Timing {
    if allows_rest(graph, timing, gone) and keeps_all(timing, edges) {
      can_place(graph, timing, gone)
    }
  }
}

// Whether some nodes have gone from `before`, and no other node has gained its first edge.
pub spec fn have_gone(before: Graph, after: Graph, gone: [Node]) -> Bool {
  after.node_count() == before.node_count() and every node: Node {
    if has_edges(after, node) { has_edges(before, node) and not gone.has(node) }
  }
}

// Whether no timing has been ruled out, and every gap between the nodes that stay is the same.
pub spec fn keeps_gaps(before: Graph, after: Graph, gone: [Node]) -> Bool {
  (every timing: Timing {
    if allows(before, timing) { allows(after, timing) }
  })
    and every from: Node {
      every to: Node {
        gone.has(from) or gone.has(to) or have_same_gap(before, after, from, to)
      }
    }
}

// Adds the edges that replace some nodes, to a graph that has just lost those nodes' own.
pub inline fn bridge(
  edit graph: Graph,
  edges: [Edge],
  before: ProofOnly<Graph>,
  gone: ProofOnly<List<Node>>,
) {
  proved require is_cut(before, graph, gone), avoid(before, gone, edges)
  claim have_gone(before, graph, gone)
  claim graph.edge_count <= old graph.edge_count + new_count(before, edges)
  claim if stand_in(before, gone, edges) { keeps_gaps(before, graph, gone) }

  for at, edge in edges {
    invariant have_gone(before, graph, gone)
    invariant graph.edge_count <= old graph.edge_count + new_count(before, edges[..at])
    invariant every from: Node {
      every to: Node {
        (old graph).limit(from, to) is none or graph.limit(from, to) is not none
      }
    }

    invariant every timing: Timing {
      allows(graph, timing)
        == (allows_rest(before, timing, gone) and keeps_all(timing, edges[..at]))
    }

    spec previous = graph
    graph.tighten(edge)
    prove every timing: Timing {
      allows(graph, timing)
        == (allows(previous, timing) and timing.gap(edge.from, edge.to) <= edge.weight)
    }
  }

  proof if stand_in(before, gone, edges) { standing_in_keeps_gaps(before, graph, gone, edges) }
}

// Whether a timing keeps to each join of an edge into a node with one that leaves it.
pub spec fn keeps_joins(graph: Graph, timing: Timing, node: Node) -> Bool {
  every from: Node {
    every to: Node {
      if graph.limit(from, node) is some(first) and graph.limit(node, to) is some(second) {
        timing.gap(from, to) <= first + second
      }
    }
  }
}
