// A graph of constraints, together with times that keep to all of them. Those times are the
// evidence that the constraints can be met, and they're what makes searching the graph fast.

import ./graph { Edge, Graph, Node, Weight }
import ./search { Search }
import ./timing { Timing, allows, are_good, is_greatest_gap }

// Centering a node takes a pass over its edges, which would add up for one that has thousands.
const max_centered_edges = 64

pub data Schedule {
  graph: Graph = Graph.new(),
  times: List<Weight> = [],
  search: Search = Search.new(),
}

pub spec fn Schedule.is_good(self) -> Bool { are_good(@graph, @times) }

pub fn Schedule.add_node(edit self) {
  claim if (old self).is_good() { @is_good() }
  claim @graph.node_count() == (old @graph).node_count() + 1
  claim every timing: Timing { allows(@graph, timing) == allows(old @graph, timing) }
  claim every from: Node {
    every to: Node { @graph.limit(from, to) == (old @graph).limit(from, to) }
  }

  @graph.add_node()
  @times.push(0)
}

// Adds a constraint. Returns false, and changes nothing, if it contradicts the others.
pub fn Schedule.constrain(edit self, edge: Edge) -> Bool {
  claim if (old self).is_good() { @is_good() }
  claim @graph.node_count() == (old @graph).node_count()
  claim @graph.edge_count <= old @graph.edge_count + 1
  claim every timing: Timing {
    (result and allows(@graph, timing))
      == (allows(old @graph, timing) and timing.gap(edge.from, edge.to) <= edge.weight)
  }

  claim every from: Node {
    every to: Node {
      (from == edge.from and to == edge.to)
        or @graph.limit(from, to) == (old @graph).limit(from, to)
    }
  }

  claim if not result { identical(@graph, old @graph) and @times == old @times }

  if edge.from == edge.to { return edge.weight >= 0 }
  if not @search.make_room(@graph, edit @times, edge) { return false }
  @graph.tighten(edge)
  @center(max(edge.from, edge.to))
  true
}

// Moves a node's time to the middle of the range that its neighbors' times allow. An edge with no
// slack costs a search nothing to cross, so the fewer there are, the sooner a search ends.
fn Schedule.center(edit self, node: Node) {
  claim identical(@graph, old @graph)
  claim if (old self).is_good() { @is_good() }

  (incoming, outgoing) = (@graph.arcs(node, :incoming), @graph.arcs(node, :outgoing))
  if incoming.is_empty() or outgoing.is_empty() { return }
  if incoming.size + outgoing.size > max_centered_edges { return }

  var earliest = Weight.min_value(), latest = Weight.max_value()
  for at, arc in incoming {
    invariant every done in incoming[..at] {
      latest <= Timing { times: @times }.at(done.other) + done.weight
    }

    invariant if @is_good() { @times[node] <= latest }

    latest = min(latest, @times[arc.other] + arc.weight)
  }

  for at, arc in outgoing {
    invariant every done in outgoing[..at] {
      earliest >= Timing { times: @times }.at(done.other) - done.weight
    }

    invariant if @is_good() { @times[node] >= earliest }

    earliest = max(earliest, @times[arc.other] - arc.weight)
  }

  @times[node] = earliest + (latest - earliest) / 2
}

// Centers every node. Each move makes room for its neighbors', so a few passes are worthwhile.
pub fn Schedule.centered(take self) -> Schedule {
  claim identical(result.graph, @graph)
  claim if @is_good() { result.is_good() }

  var schedule = take self
  for _ in 0..8 {
    invariant identical(schedule.graph, (old self).graph)
      and if (old self).is_good() { schedule.is_good() }

    for node in 0..schedule.graph.node_count() { schedule.center(node) }
  }

  schedule
}

// Returns the weights of the shortest paths from one node to another, and back.
pub fn Schedule.round_trip(self, from: Node, to: Node) -> (Weight?, Weight?) {
  claim if @is_good() and from < @graph.node_count() and to < @graph.node_count() {
    is_greatest_gap(@graph, from, to, result.0) and is_greatest_gap(@graph, to, from, result.1)
  }

  var search = Search.new()
  (search.distance(@graph, @times, from, to), search.distance(@graph, @times, to, from))
}
