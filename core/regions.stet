// Removing many dead nodes in one step.
//
// In a mesh of dead nodes, such as an abandoned scene, taking out any one of them adds edges. But
// if few held nodes touch the mesh, the shortest paths between those can replace all of it.

part proofs/regions

import ./graph { Arc, Direction, Edge, Graph, Node, Weight, degree_is_at_least, has_edges }
import ./numbering { is_subset }
import ./removal { allows_rest, are_implied, have_gone, is_cut, keeps_timings, stand_in }
import ./rules {
  can_complete_moving, fits_between, keeps_all, pairs_fit_together, rules_imply, rules_of,
}
import ./search
import ./timing { Timing, allows, are_good, as_bound, implies, is_greatest_gap }

// Whether these are groups of chosen nodes, and no node is in two of them.
pub spec fn are_groups(groups: [List<Node>], is_chosen: [Bool]) -> Bool {
  (every group in groups { are_chosen(group, is_chosen) }) and every j in 0..groups.size {
    every i in 0..j {
      every node in groups[i] { not groups[j].has(node) }
    }
  }
}

// Splits the chosen nodes into groups that have no edges between them.
pub fn connected(graph: Graph, is_chosen: [Bool]) -> List<List<Node>> {
  claim are_groups(result, is_chosen)

  var groups = List<List<Node>>(), is_waiting = copy is_chosen
  for first in 0..is_waiting.size {
    invariant is_subset(is_waiting, is_chosen)
      and every done in groups { are_chosen(done, is_chosen) }

    invariant every done in groups {
      every node in done { is_waiting.get(node) == false }
    }

    spec was_waiting = is_waiting
    if not replace(edit is_waiting[first], false) { continue }

    var group = List<Node>(), found: List<Node> = [first]
    while found.pop() is some(node) {
      decreases found.size + is_waiting.count(waits => waits)
      invariant is_subset(is_waiting, was_waiting)
        and are_taken(group, was_waiting, is_waiting)
        and are_taken(found, was_waiting, is_waiting)

      group.push(node)
      find_waiting(graph.arcs(node, :outgoing), edit is_waiting, edit found)
      find_waiting(graph.arcs(node, :incoming), edit is_waiting, edit found)
    }

    groups.push(group)
  }

  groups
}

inline fn find_waiting(arcs: [Arc], edit is_waiting: [Bool], edit found: List<Node>) {
  claim found.size + is_waiting.count(waits => waits)
    == old found.size + (old is_waiting).count(waits => waits)
  claim is_subset(is_waiting, old is_waiting)
  claim every node in found {
    (old found).has(node) or ((old is_waiting).get(node) == true and is_waiting.get(node) == false)
  }

  for arc in arcs {
    if replace(edit is_waiting[arc.other], false) { found.push(arc.other) }
  }
}

// Counts the nodes that aren't chosen, and that a group's edges lead to or come from.
pub fn count_border(graph: Graph, is_chosen: [Bool], group: [Node], direction: Direction) -> Size {
  var border = Set<Node>()
  for node in group {
    for arc in graph.arcs(node, direction) {
      if not is_chosen[arc.other] { border.add(arc.other) }
    }
  }

  border.size
}

// Removing a group in one step takes a search for each node on its border, and ties every pair of
// those, which may be too many to prune. These say when it's better to sweep it first, which takes
// its nodes out one at a time. They're rough figures, from timing strips, grids and tangles.
//
// A group with no more than this many on its border is always quick to remove in one step.
const small_border = 30

// Sweeps cost about this many of those searches for each node across a strip.
const searches_per_width = 5

// However broad a grid is, they cost no more than about this many.
const most_searches = 250

// A group that's over this many times as wide as it's long is a tangle, where sweeps get nowhere.
const tangle_ratio = 16

// Returns the connected groups, less those that are better swept before they're tried in one step.
pub fn best_removed_whole(graph: Graph, is_chosen: [Bool]) -> List<List<Node>> {
  claim are_groups(result, is_chosen)

  var groups = connected(graph, is_chosen), is_unmeasured = copy is_chosen
  groups.retain(group => {
    border = min(
      count_border(graph, is_chosen, group, :incoming),
      count_border(graph, is_chosen, group, :outgoing),
    )

    if border <= small_border { return true }
    length = count_levels(graph, edit is_unmeasured, group[0])
    not is_better_swept(border, length, width: group.size / length)
  })

  groups
}

fn is_better_swept(border: Size, length: Size, width: Size) -> Bool {
  is_tangle = width > tangle_ratio * length
  not is_tangle and border > min(searches_per_width * width, most_searches)
}

// Counts the nodes on the way from one to the furthest that's waiting, and stops those waiting.
fn count_levels(graph: Graph, edit is_waiting: [Bool], start: Node) -> Size {
  var level: List<Node> = [start]
  is_waiting[start] = false
  for count in 1..graph.node_count() {
    for node in replace(edit level, []) {
      for direction in Direction.all {
        find_waiting(graph.arcs(node, direction), edit is_waiting, edit level)
      }
    }

    if level.is_empty() { return count }
  }

  graph.node_count()
}

// Replaces all of the given nodes' edges by the shortest paths through them, and returns those.
// Returns none, and changes nothing, if they might outnumber the nodes' own edges by more than
// `max_growth`.
pub fn remove(edit graph: Graph, times: [Weight], nodes: [Node], max_growth: Size) -> List<Edge>? {
  claim if result is not none {
    have_gone(old graph, graph, nodes)
  } else {
    identical(graph, old graph)
  }

  claim graph.edge_count <= old graph.edge_count + if nodes.is_empty() { 0 } else { max_growth }
  claim if result is not none and are_good(old graph, times) {
    keeps_timings(old graph, graph, nodes)
  }

  region = Region.new(graph, nodes)

  prove if nodes.is_empty() {
    region.inside.keys().size == 0 and region.graph.edge_count == 0
  }

  // Far more edges than the region has would be too dense to prune. Where the caller allows that
  // many, removing the nodes one at a time gives a smaller graph.
  room = region.graph.edge_count + min(max_growth, 4 * region.graph.edge_count)
  if not region.fits(graph, room) { return none }

  // `fits` spares the searches where they'd be wasted. The allowance rests on this count.
  edges = region.crossings(times)
  if removal.count_new(graph, edges) > room { return none }

  proof if are_good(graph, times) { crossings_stand_in(region, graph, times, nodes, edges) }
  cut_out(edit graph, region.inside.keys())
  removal.bridge(edit graph, edges, proof_only(old graph), proof_only(nodes))
  edges
}

// Removes the edges of some nodes.
fn cut_out(edit graph: Graph, nodes: [Node]) {
  proved require nodes.all_distinct(node => node)
  claim is_cut(old graph, graph, nodes)
  claim graph.edge_count <= old graph.edge_count - own_count(old graph, nodes, nodes)

  spec whole = graph
  for at, node in nodes {
    invariant graph.edge_count
      <= whole.edge_count - nodes[..at].sum(done => whole.degree(done, :outgoing))
    invariant every from: Node {
      every to: Node {
        graph.limit(from, to) == if nodes[..at].has(from) { none } else { whole.limit(from, to) }
      }
    }

    proof if node < whole.node_count() {
      degree_is_at_least(graph, node, :outgoing, whole.arcs(node, :outgoing))
    }

    graph.remove_all(node, :outgoing)
  }

  spec half_cut = graph
  for at, node in nodes {
    invariant graph.edge_count
      <= half_cut.edge_count - nodes[..at].sum(done => entering(whole, nodes, done).size)
    invariant every from: Node {
      every to: Node {
        graph.limit(from, to) == if nodes[..at].has(to) { none } else { half_cut.limit(from, to) }
      }
    }

    proof if node < whole.node_count() {
      degree_is_at_least(graph, node, :incoming, entering(whole, nodes, node))
    }

    graph.remove_all(node, :incoming)
  }
}

// A copy of some nodes and their edges. A node outside gets one copy for its edges into the region
// and another for its edges from it, so every path stays inside until it ends.
type Region {
  graph: Graph = Graph.new(),
  originals: List<Node> = [],
  // These give each node's copy.
  inside: Map<Node, Node> = Map(),
  entries: Map<Node, Node> = Map(),
  exits: Map<Node, Node> = Map(),
}

fn Region.new(whole: Graph, nodes: [Node]) -> Region {
  claim result.is_from(whole) and result.is_complete(whole)
  claim every node: Node { result.inside.has(node) == nodes.has(node) }
  claim result.graph.edge_count <= own_count(whole, result.inside.keys(), result.inside.keys())

  var region = Region {}
  for at, node in nodes {
    invariant region.is_from(whole)
      and region.graph.edge_count == 0
      and region.entries.is_empty()
      and region.exits.is_empty()
    invariant every other: Node { region.inside.has(other) == nodes[..at].has(other) }

    local = region.add_copy(node)
    region.inside[node] = local
  }

  members = region.inside.keys()
  for at, node in members {
    invariant region.is_from(whole) and region.inside.keys() == members
    invariant region.graph.edge_count <= own_count(whole, members, members[..at])
    invariant every from: Node {
      every to: Node {
        if members[..at].has(from) or (members[..at].has(to) and not members.has(from)) {
          region.has_copy(whole, from, to)
        }
      }
    }

    region.copy_leaving(whole, node)
    region.copy_entering(whole, node)
  }

  region
}

fn Region.copy_leaving(edit self, whole: Graph, node: Node) {
  proved require @is_from(whole), @inside.has(node)
  claim @is_from(whole) and @extends(old self)
  claim @graph.edge_count <= old @graph.edge_count + whole.degree(node, :outgoing)
  claim every to: Node { @has_copy(whole, node, to) }

  local = @inside[node]
  for at, arc in whole.arcs(node, :outgoing) {
    invariant @is_from(whole)
      and @extends(old self)
      and @graph.edge_count <= old @graph.edge_count + at
    invariant every done in whole.arcs(node, :outgoing)[..at] { @has_copy(whole, node, done.other) }

    to = @inside.get(arc.other) else @border_copy(proof_only(whole), arc.other, :outgoing)
    @graph.tighten(Edge { from: local, to, weight: arc.weight })
  }
}

// Copies the edges that come into a node from outside.
fn Region.copy_entering(edit self, whole: Graph, node: Node) {
  proved require @is_from(whole), @inside.has(node)
  claim @is_from(whole) and @extends(old self)
  claim @graph.edge_count <= old @graph.edge_count + entering(whole, @inside.keys(), node).size
  claim every from: Node { @inside.has(from) or @has_copy(whole, from, node) }

  local = @inside[node]
  spec members = @inside.keys()
  for at, arc in whole.arcs(node, :incoming) {
    invariant @is_from(whole) and @extends(old self)
    invariant @graph.edge_count
      <= old @graph.edge_count
        + whole.arcs(node, :incoming)[..at].count(done => not members.has(done.other))
    invariant every done in whole.arcs(node, :incoming)[..at] {
      @inside.has(done.other) or @has_copy(whole, done.other, node)
    }

    if @inside.has(arc.other) { continue }
    from = @border_copy(proof_only(whole), arc.other, :incoming)
    @graph.tighten(Edge { from, to: local, weight: arc.weight })
  }
}

fn Region.add_copy(edit self, node: Node) -> Node {
  @graph.add_node()
  @originals.push(node)
  @originals.size - 1
}

fn Region.border_copy(
  edit self,
  _whole: ProofOnly<Graph>,
  node: Node,
  direction: Direction,
) -> Node {
  proved require @is_from(_whole), not @inside.has(node), has_edges(_whole, node)
  claim @is_from(_whole) and @extends(old self) and @graph.edge_count == old @graph.edge_count
  claim (if direction == :incoming { @entries } else { @exits }).get(node) == result

  edit border = if direction == :incoming { @entries } else { @exits }
  next = @originals.size
  local = border.get_or_insert(node, next)
  if local == next { @add_copy(node) } else { local }
}

// Whether there's room for an edge from every entry to every exit.
fn Region.fits(self, whole: Graph, room: Int) -> Bool {
  var left = room
  for from, _ in @entries {
    for to, _ in @exits {
      if from == to or whole.weight(from, to) is not none { continue }
      if left <= 0 { return false }
      left -= 1
    }
  }

  true
}

// Returns an edge for the shortest path from each entry to each exit. That takes a search of the
// whole region for each node at one end, so it starts from the end that has fewer.
fn Region.crossings(self, whole_times: [Weight]) -> List<Edge> {
  claim every edge in result { @entries.has(edge.from) and @exits.has(edge.to) }
  claim every node in @originals { node < whole_times.size }
  claim if @suits(whole_times) {
    @are_crossings(result) and every from: Node {
      every to: Node { @is_crossed(result, from, to) }
    }
  }

  times = @originals.map(node => whole_times[node])
  direction: Direction = if @entries.size <= @exits.size { :outgoing } else { :incoming }
  starts = if direction == :outgoing { @entries } else { @exits }
  ends = if direction == :outgoing { @exits } else { @entries }

  var edges = List<Edge>()
  prove if @suits(whole_times) { are_good(@graph, times) }
  for start, local_start in starts {
    spec is_exact = @suits(whole_times)

    invariant every edge in edges { @entries.has(edge.from) and @exits.has(edge.to) }
    invariant if is_exact { @are_crossings(edges) }
    invariant every from: Node {
      every to: Node {
        if is_exact and not _rest.has(if direction == :outgoing { from } else { to }) {
          @is_crossed(edges, from, to)
        }
      }
    }

    distances = search.distances(@graph, times, local_start, direction)
    spec before = edges
    for end, local_end in ends {
      invariant before.is_prefix_of(edges)
        and every edge in edges { @entries.has(edge.from) and @exits.has(edge.to) }
      invariant if is_exact { @are_crossings(edges) }
      invariant every done: Node {
        if is_exact and not _rest.has(done) {
          if direction == :outgoing {
            @is_crossed(edges, start, done)
          } else {
            @is_crossed(edges, done, start)
          }
        }
      }

      if start != end and distances[local_end] is some(weight) {
        edges.push(Edge.along(direction, start, end, weight))
      }
    }
  }

  edges
}
