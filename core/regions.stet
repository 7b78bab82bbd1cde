// Removing many dead nodes in one step.
//
// In a mesh of dead nodes, such as an abandoned scene, taking out any one of them adds edges. But
// if few held nodes touch the mesh, the shortest paths between those can replace all of it.

import ./graph { Direction, Edge, Graph, Node, Weight }
import ./search

// Splits the chosen nodes into groups that have no edges between them.
pub fn connected(graph: Graph, is_chosen: [Bool]) -> List<List<Node>> {
  var groups = List<List<Node>>(), is_waiting = copy is_chosen
  for first in 0..is_waiting.size {
    if not replace(edit is_waiting[first], false) { continue }

    var group = List<Node>(), found: List<Node> = [first]
    while found.pop() is some(node) {
      group.push(node)
      for direction in Direction.all {
        for arc in graph.arcs(node, direction) {
          if replace(edit is_waiting[arc.other], false) { found.push(arc.other) }
        }
      }
    }

    groups.push(group)
  }

  groups
}

// Returns edges that can stand in for all of the given nodes, or none if they might outnumber those
// nodes' own edges by more than `max_growth`.
pub fn replacement(graph: Graph, times: [Weight], nodes: [Node], max_growth: Size) -> List<Edge>? {
  region = Region.new(graph, nodes)
  if region.fits(graph, max_growth) { region.crossings(times) } else { none }
}

// A copy of some nodes and their edges. A node outside gets one copy for its edges into the region
// and another for its edges from it, so every path stays inside until it ends.
type Region {
  graph: Graph = Graph.new(),
  originals: List<Node> = [],
  // These give the copy of each node outside.
  entries: Map<Node, Node> = Map(),
  exits: Map<Node, Node> = Map(),
}

fn Region.new(whole: Graph, nodes: [Node]) -> Region {
  var region = Region {}, inside = Map<Node, Node>()
  for node in nodes { inside[node] = region.add_copy(node) }
  for node, local in inside {
    for arc in whole.arcs(node, :outgoing) {
      to = inside.get(arc.other) else region.border_copy(arc.other, :outgoing)
      region.graph.tighten(Edge { from: local, to, weight: arc.weight })
    }

    for arc in whole.arcs(node, :incoming) {
      if inside.has(arc.other) { continue }
      from = region.border_copy(arc.other, :incoming)
      region.graph.tighten(Edge { from, to: local, weight: arc.weight })
    }
  }

  region
}

fn Region.add_copy(edit self, node: Node) -> Node {
  @graph.add_node()
  @originals.push(node)
  @originals.size - 1
}

fn Region.border_copy(edit self, node: Node, direction: Direction) -> Node {
  edit border = if direction == :incoming { @entries } else { @exits }
  next = @originals.size
  local = border.get_or_insert(node, next)
  if local == next { @add_copy(node) } else { local }
}

// Whether there's room for an edge from every entry to every exit.
fn Region.fits(self, whole: Graph, max_growth: Size) -> Bool {
  // Far more edges than the region has would be too dense to prune. Where the caller allows that
  // many, removing the nodes one at a time gives a smaller graph.
  var room = @graph.edge_count + min(max_growth, 4 * @graph.edge_count)
  for from, _ in @entries {
    for to, _ in @exits {
      if from == to or whole.weight(from, to) is not none { continue }
      if room == 0 { return false }
      room -= 1
    }
  }

  true
}

// Returns an edge for the shortest path from each entry to each exit. That takes a search of the
// whole region for each node at one end, so it starts from the end that has fewer.
fn Region.crossings(self, whole_times: [Weight]) -> List<Edge> {
  times = @originals.map(node => whole_times[node])
  direction: Direction = if @entries.size <= @exits.size { :outgoing } else { :incoming }
  starts = if direction == :outgoing { @entries } else { @exits }
  ends = if direction == :outgoing { @exits } else { @entries }

  var edges = List<Edge>()
  for start, local_start in starts {
    distances = search.distances(@graph, times, local_start, direction)
    for end, local_end in ends {
      if start != end and distances[local_end] is some(weight) {
        edges.push(Edge.along(direction, start, end, weight))
      }
    }
  }

  edges
}
