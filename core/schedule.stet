// A graph of constraints, together with times that keep to all of them. Those times are the
// evidence that the constraints can be met, and they're what makes searching the graph fast.

import ./graph { Edge, Graph, Node, Weight }
import ./search { Search }

pub data Schedule {
  graph: Graph = Graph.new(),
  times: List<Weight> = [],
  search: Search = Search.new(),
}

pub fn Schedule.add_node(edit self) {
  @graph.add_node()
  @times.push(0)
}

// Adds a constraint. Returns false, and changes nothing, if it contradicts the others.
pub fn Schedule.constrain(edit self, edge: Edge) -> Bool {
  if edge.from == edge.to { return edge.weight >= 0 }
  if not @search.make_room(@graph, edit @times, edge) { return false }
  @graph.tighten(edge)
  true
}

// Returns the weights of the shortest paths from one node to another, and back.
pub fn Schedule.round_trip(self, from: Node, to: Node) -> (Weight?, Weight?) {
  var search = Search.new()
  (search.distance(@graph, @times, from, to), search.distance(@graph, @times, to, from))
}
