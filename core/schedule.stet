// A graph of constraints, together with times that keep to all of them. Those times are the
// evidence that the constraints can be met, and they're what makes searching the graph fast.

import ./graph { Edge, Graph, Node, Weight }
import ./rules { keeps_all }
import ./search { Search }
import ./timing { Timing, allows, are_good, is_greatest_gap }

pub data Schedule {
  graph: Graph = Graph.new(),
  times: List<Weight> = [],
  search: Search = Search.new(),
}

pub spec fn Schedule.is_good(self) -> Bool { are_good(@graph, @times) }

// A node starts at the time of the one before, and is only moved as far as an edge demands. If it
// were any later, a chain would soon reach its deadline, and each new edge would search all of it.
pub fn Schedule.add_node(edit self) {
  claim if (old self).is_good() { @is_good() }
  claim @graph.node_count() == (old @graph).node_count() + 1
  claim every timing: Timing { allows(@graph, timing) == allows(old @graph, timing) }
  claim every from: Node {
    every to: Node { @graph.limit(from, to) == (old @graph).limit(from, to) }
  }

  @graph.add_node()
  @times.push(@times.last() else 0)
}

// Adds a constraint. Returns false, and changes nothing, if it contradicts the others.
pub fn Schedule.constrain(edit self, edge: Edge) -> Bool {
  claim if (old self).is_good() { @is_good() }
  claim @graph.node_count() == (old @graph).node_count()
  claim @graph.edge_count <= old @graph.edge_count + 1
  claim every timing: Timing {
    (result and allows(@graph, timing))
      == (allows(old @graph, timing) and timing.gap(edge.from, edge.to) <= edge.weight)
  }

  claim every from: Node {
    every to: Node {
      (from == edge.from and to == edge.to)
        or @graph.limit(from, to) == (old @graph).limit(from, to)
    }
  }

  claim if not result { identical(@graph, old @graph) and @times == old @times }

  if edge.from == edge.to { return edge.weight >= 0 }
  if not @search.make_room(@graph, edit @times, edge) { return false }
  @graph.tighten(edge)
  true
}

// Returns false, with only some of the edges added, if they contradict the schedule.
pub fn Schedule.add_all(edit self, edges: [Edge]) -> Bool {
  proved require @is_good()
  claim @is_good() and differs_only_at(@graph, old @graph, edges)
  claim every timing: Timing {
    if allows(@graph, timing) { allows(old @graph, timing) }
  }

  claim every timing: Timing {
    (result and allows(@graph, timing)) == (allows(old @graph, timing) and keeps_all(timing, edges))
  }

  for at, edge in edges {
    invariant every timing: Timing {
      allows(@graph, timing) == (allows(old @graph, timing) and keeps_all(timing, edges[..at]))
    }

    if not @constrain(edge) { return false }
  }

  true
}

// Returns the weights of the shortest paths from one node to another, and back.
pub fn Schedule.round_trip(self, from: Node, to: Node) -> (Weight?, Weight?) {
  claim if @is_good() and from < @graph.node_count() and to < @graph.node_count() {
    is_greatest_gap(@graph, from, to, result.0) and is_greatest_gap(@graph, to, from, result.1)
  }

  var search = Search.new()
  (search.distance(@graph, @times, from, to), search.distance(@graph, @times, to, from))
}

// Undoes `add_all`, by giving each edge's pair of nodes the limit that it had before.
pub fn restore(edit graph: Graph, edges: [Edge], limits: [Weight?], _before: ProofOnly<Graph>) {
  proved require limits.size == edges.size, differs_only_at(graph, _before, edges)
  proved require every at, edge in edges { limits[at] == _before.limit(edge.from, edge.to) }
  claim is_same(graph, _before)
    and every timing: Timing { allows(graph, timing) == allows(_before, timing) }

  for at, edge in edges {
    invariant differs_only_at(graph, _before, edges[at..])

    graph.set_limit(edge.from, edge.to, limits[at])
  }
}

pub spec fn is_same(graph: Graph, before: Graph) -> Bool { differs_only_at(graph, before, []) }

pub spec fn differs_only_at(graph: Graph, before: Graph, edges: [Edge]) -> Bool {
  graph.node_count() == before.node_count() and every from: Node {
    every to: Node {
      graph.limit(from, to) == before.limit(from, to)
        or any edge in edges { edge.from == from and edge.to == to }
    }
  }
}
