// What it takes to replace some nodes by edges, without changing a gap between the others.

import ./graph { Direction, Edge, Graph, Node, has_edges }
import ./rules { can_complete_moving, keeps_all, rules_of }
import ./timing { Timing, allows, implies }

// How many of the edges the graph would have to add, and not just tighten.
pub spec fn new_count(graph: Graph, edges: [Edge]) -> Int {
  edges.count(edge => graph.limit(edge.from, edge.to) is none)
}

pub fn count_new(graph: Graph, edges: [Edge]) -> Size {
  claim result == new_count(graph, edges)

  var count: Size = 0
  for edge in edges {
    if graph.weight(edge.from, edge.to) is none { count += 1 }
  }

  count
}

// Whether `after` is `before` with the edges of some nodes taken out.
pub spec fn is_cut(before: Graph, after: Graph, gone: [Node]) -> Bool {
  after.node_count() == before.node_count() and every from: Node {
    every to: Node {
      after.limit(from, to)
        == if gone.has(from) or gone.has(to) { none } else { before.limit(from, to) }
    }
  }
}

// Whether the edges are only between nodes that stay, and that have edges already.
pub spec fn avoid(graph: Graph, gone: [Node], edges: [Edge]) -> Bool {
  every edge in edges {
    not gone.has(edge.from)
      and not gone.has(edge.to)
      and has_edges(graph, edge.from)
      and has_edges(graph, edge.to)
  }
}

pub spec fn are_implied(graph: Graph, edges: [Edge]) -> Bool {
  every edge in edges { implies(graph, edge.from, edge.to, edge.weight) }
}

pub spec fn allows_rest(graph: Graph, timing: Timing, gone: [Node]) -> Bool {
  every from: Node {
    every to: Node {
      if graph.limit(from, to) is some(most) and not gone.has(from) and not gone.has(to) {
        timing.gap(from, to) <= most
      }
    }
  }
}

// Whether the edges say all that the nodes did about the others, and no more.
pub spec fn stand_in(graph: Graph, gone: [Node], edges: [Edge]) -> Bool {
  are_implied(graph, edges) and every timing: Timing {
    if allows_rest(graph, timing, gone) and keeps_all(timing, edges) {
      can_complete_moving(timing, gone, rules_of(graph))
    }
  }
}

// Whether some nodes have gone from `before`, and no other node has gained its first edge.
pub spec fn have_gone(before: Graph, after: Graph, gone: [Node]) -> Bool {
  after.node_count() == before.node_count() and every node: Node {
    if has_edges(after, node) { has_edges(before, node) and not gone.has(node) }
  }
}

// Whether `after` means just what's left of `before` without some nodes, and the new edges.
pub spec fn is_replaced(before: Graph, after: Graph, gone: [Node], edges: [Edge]) -> Bool {
  every timing: Timing {
    allows(after, timing) == (allows_rest(before, timing, gone) and keeps_all(timing, edges))
  }
}

// Whether no timing has been ruled out, and any that's allowed now has room for the nodes that
// went.
pub spec fn keeps_timings(before: Graph, after: Graph, gone: [Node]) -> Bool {
  every timing: Timing {
    (if allows(before, timing) { allows(after, timing) })
      and if allows(after, timing) { can_complete_moving(timing, gone, rules_of(before)) }
  }
}

// Adds the edges that replace some nodes, to a graph that has just lost those nodes' own.
pub inline fn bridge(
  edit graph: Graph,
  edges: [Edge],
  before: ProofOnly<Graph>,
  gone: ProofOnly<List<Node>>,
) {
  proved require is_cut(before, graph, gone), avoid(before, gone, edges)
  claim have_gone(before, graph, gone)
  claim graph.edge_count <= old graph.edge_count + new_count(before, edges)
  claim is_replaced(before, graph, gone, edges)

  for at, edge in edges {
    invariant graph.edge_count <= old graph.edge_count + new_count(before, edges[..at])
    invariant every from: Node {
      every to: Node {
        (old graph).limit(from, to) is none or graph.limit(from, to) is not none
      }
    }

    invariant every timing: Timing {
      allows(graph, timing)
        == (allows_rest(before, timing, gone) and keeps_all(timing, edges[..at]))
    }

    spec previous = graph
    graph.tighten(edge)
    prove every timing: Timing {
      allows(graph, timing)
        == (allows(previous, timing) and timing.gap(edge.from, edge.to) <= edge.weight)
    }
  }
}
