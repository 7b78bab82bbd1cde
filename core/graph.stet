// A weighted, directed graph whose edges are added and removed in constant time.
//
// An edge from a to b with weight w stands for "b is at most w after a". So a path's total weight
// is a limit too, and the shortest path is the tightest one.

part proofs/graph

pub type Node = Size

// A caller's limits are Ints. A path adds many of them up, so its weight needs more room.
pub type Weight = i128

// No edge may be left heavier than this unless it's needed, which takes a hundred million of the
// largest rules in a row. A path of billions of such edges still fits in a Weight.
pub const max_redundant_weight: Weight = 1 << 90

pub data Edge { from: Node, to: Node, weight: Weight }

pub type Direction = outgoing | incoming

pub fn Direction.opposite(self) -> Direction {
  match self {
    :outgoing => :incoming
    :incoming => :outgoing
  }
}

// Makes the edge that leaves `node` for `other`, or that comes into it from there.
pub fn Edge.along(direction: Direction, node: Node, other: Node, weight: Weight) -> Edge {
  match direction {
    :outgoing => Edge { from: node, to: other, weight }
    :incoming => Edge { from: other, to: node, weight }
  }
}

// An edge as one of its ends sees it. `twin` is where the other end keeps the same edge, so that
// removing an edge never searches the list of a node that has thousands.
pub type Arc { pub readonly weight: Weight, pub readonly other: Node, twin: Size }

pub type Graph { lists: List<List<Arc>> = [], pub readonly edge_count: Size = 0 }
  claim @lists.size % 2 == 0 and are_twinned(@lists) and are_distinct(@lists)

// Each arc leads to another node, which has the same edge just where `twin` says.
spec fn are_twinned(lists: [List<Arc>]) -> Bool {
  every list in 0..lists.size {
    every at in 0..lists[list].size { is_twinned(lists, list, at) }
  }
}

spec fn is_twinned(lists: [List<Arc>], list: Int, at: Int) -> Bool {
  require 0 <= list < lists.size, 0 <= at < lists[list].size

  arc = lists[list][at]
  far = 2 * arc.other + 1 - list % 2
  arc.other != list / 2
    and far < lists.size
    and arc.twin < lists[far].size
    and lists[far][arc.twin].other == list / 2
    and lists[far][arc.twin].twin == at
    and lists[far][arc.twin].weight == arc.weight
}

// No two edges have the same `from` and `to`.
spec fn are_distinct(lists: [List<Arc>]) -> Bool {
  every list in 0..lists.size {
    every i in 0..lists[list].size {
      every j in 0..lists[list].size { i == j or lists[list][i].other != lists[list][j].other }
    }
  }
}

// The weight of the edge from one node to another, if there is one.
pub spec fn Graph.limit(self, from: Int, to: Int) -> Weight? { limit_in(@lists, from, to) }

spec fn limit_in(lists: [List<Arc>], from: Int, to: Int) -> Weight? {
  opaque
  if not 0 <= 2 * from < lists.size { return none }
  lists[2 * from][try lists[2 * from].find_where(arc => arc.other == to)].weight
}

pub spec fn Graph.limit_along(self, direction: Direction, node: Int, other: Int) -> Weight? {
  if direction == :outgoing { @limit(node, other) } else { @limit(other, node) }
}

// How many edges leave a node, or come into it.
pub spec fn Graph.degree(self, node: Int, direction: Direction) -> Int {
  if 0 <= node < @node_count() { @lists[2 * node + Int(direction)].size } else { 0 }
}

// A node's two lists are side by side in `lists`.
fn slot(node: Node, direction: Direction) -> Int { 2 * node + Int(direction) }

pub fn Graph.new() -> Graph {
  claim result.node_count() == 0 and result.edge_count == 0

  Graph {}
}

pub fn Graph.node_count(self) -> Size { @lists.size / 2 }

pub fn Graph.add_node(edit self) {
  claim @node_count() == (old self).node_count() + 1 and @edge_count == old @edge_count
  claim every from: Node {
    every to: Node { @limit(from, to) == (old self).limit(from, to) }
  }

  @lists.push([])
  @lists.push([])
}

pub fn Graph.arcs(self, node: Node, direction: Direction) -> [Arc] {
  claim node < @node_count() and result.size == @degree(node, direction)
  claim every arc in result { @limit_along(direction, node, arc.other) == arc.weight }
  claim every other: Node {
    if @limit_along(direction, node, other) is not none {
      any arc in result { arc.other == other }
    }
  }

  claim every j in 0..result.size {
    every i in 0..j { result[i].other != result[j].other }
  }

  @lists[slot(node, direction)]
}

pub fn Graph.edge(self, node: Node, direction: Direction, at: Size) -> Edge {
  claim @limit(result.from, result.to) == result.weight
  claim node == if direction == :outgoing { result.from } else { result.to }

  Arc { weight, other, .. } = @arcs(node, direction)[at]
  Edge.along(direction, node, other, weight)
}

pub fn Graph.edges(self) -> List<Edge> {
  claim every edge in result { @limit(edge.from, edge.to) == edge.weight }
  claim every from: Node {
    every to: Node {
      if @limit(from, to) is some(weight) { result.has(Edge { from, to, weight }) }
    }
  }

  var edges = List<Edge>()
  for from in 0..@node_count() {
    invariant every done: Node {
      every to: Node {
        if done < from and @limit(done, to) is some(weight) {
          edges.has(Edge { from: done, to, weight })
        }
      }
    }

    spec before = edges
    for at, arc in @arcs(from, :outgoing) {
      invariant edges
        == before + @arcs(from, :outgoing)[..at]
          .map(done => Edge { from, to: done.other, weight: done.weight })

      edges.push(Edge { from, to: arc.other, weight: arc.weight })
    }
  }

  edges
}

// Returns the edge's position among from's outgoing arcs. It scans whichever end has fewer.
pub fn Graph.find(self, from: Node, to: Node) -> Size? {
  claim from < @node_count() and to < @node_count()
  claim (result is none) == (@limit(from, to) is none)
  claim if result is some(at) {
    at < @lists[2 * from].size and @lists[2 * from][at].other == to
  }

  outgoing = @arcs(from, :outgoing)
  incoming = @arcs(to, :incoming)
  if outgoing.size <= incoming.size { return outgoing.find_where(arc => arc.other == to) }
  (try incoming.first_where(arc => arc.other == from)).twin
}

pub fn Graph.weight(self, from: Node, to: Node) -> Weight? {
  claim result == @limit(from, to)

  @arcs(from, :outgoing)[try @find(from, to)].weight
}

// Adds an edge. If there's one between those nodes already, it keeps the lower weight.
pub fn Graph.tighten(edit self, edge: Edge) {
  require edge.from != edge.to
  spec before = (old self).limit(edge.from, edge.to)
  claim @node_count() == (old self).node_count()
  claim @edge_count == old @edge_count + Int(before is none)
  claim @limit(edge.from, edge.to) == min(edge.weight, before else edge.weight)
  claim every from: Node {
    every to: Node {
      (from == edge.from and to == edge.to) or @limit(from, to) == (old self).limit(from, to)
    }
  }

  Edge { from, to, weight } = edge
  outgoing = slot(from, :outgoing)
  incoming = slot(to, :incoming)
  if @find(from, to) is some(at) {
    arc = @lists[outgoing][at]
    if weight < arc.weight {
      @lists[outgoing][at].weight = weight
      @lists[incoming][arc.twin].weight = weight
    }

    return
  }

  at = @lists[outgoing].size
  twin = @lists[incoming].size
  @lists[outgoing].push(Arc { weight, other: to, twin })
  @lists[incoming].push(Arc { weight, other: from, twin: at })
  @edge_count += 1
}

// Gives the edge between two nodes a weight, even a higher one. None removes the edge.
pub fn Graph.set_limit(edit self, from: Node, to: Node, limit: Weight?) {
  claim @node_count() == (old self).node_count() and @limit(from, to) == limit
  claim every a: Node {
    every b: Node {
      (a == from and b == to) or @limit(a, b) == (old self).limit(a, b)
    }
  }

  if @find(from, to) is some(at) { @remove(from, :outgoing, at) }
  if limit is some(weight) { @tighten(Edge { from, to, weight }) }
}

// Removes the edge that's at a position among a node's arcs. The last arc takes its place.
pub fn Graph.remove(edit self, node: Node, direction: Direction, at: Size) {
  spec edge = (old self).edge(node, direction, at)
  claim @node_count() == (old self).node_count() and @edge_count == old @edge_count - 1
  claim @degree(node, direction) == (old self).degree(node, direction) - 1
  claim @degree(node, direction.opposite()) == (old self).degree(node, direction.opposite())
  claim @limit(edge.from, edge.to) is none
  claim every from: Node {
    every to: Node {
      (from == edge.from and to == edge.to) or @limit(from, to) == (old self).limit(from, to)
    }
  }

  arc = @arcs(node, direction)[at]
  drop_arc(edit @lists, slot(arc.other, direction.opposite()), arc.twin)
  spec halfway = @lists
  drop_arc(edit @lists, slot(node, direction), at)
  proof dropping_keeps_others(old @lists, halfway, @lists, 2 * node + Int(direction), at)
  @edge_count -= 1
}

pub spec fn has_edges(graph: Graph, node: Node) -> Bool {
  any other: Node {
    graph.limit(node, other) is not none or graph.limit(other, node) is not none
  }
}

pub inline fn Graph.is_isolated(self, node: Node) -> Bool {
  claim result == not has_edges(self, node)

  (outgoing, incoming) = (@arcs(node, :outgoing), @arcs(node, :incoming))
  outgoing.is_empty() and incoming.is_empty()
}

// Removes all of a node's edges.
pub fn Graph.isolate(edit self, node: Node) {
  claim node < @node_count() and @node_count() == (old self).node_count()
  claim @edge_count
    == old @edge_count - (old self).degree(node, :outgoing) - (old self).degree(node, :incoming)
  claim every from: Node {
    every to: Node {
      @limit(from, to) == if from == node or to == node { none } else { (old self).limit(from, to) }
    }
  }

  @remove_all(node, :outgoing)
  @remove_all(node, :incoming)
}

// Removes the edges that leave a node, or those that come into it.
pub inline fn Graph.remove_all(edit self, node: Node, direction: Direction) {
  claim node < @node_count() and @node_count() == (old self).node_count()
  claim @edge_count == old @edge_count - (old self).degree(node, direction)
    and @degree(node, direction) == 0
  claim @degree(node, direction.opposite()) == (old self).degree(node, direction.opposite())
  claim every from: Node {
    every to: Node {
      node == (if direction == :outgoing { from } else { to })
        or @limit(from, to) == (old self).limit(from, to)
    }
  }

  for at in reverse 0..@arcs(node, direction).size {
    invariant @degree(node, direction) == at and @node_count() == (old self).node_count()

    @remove(node, direction, at)
  }
}

// Keeps only the given nodes, which are numbered from 0 in that order. The others must be isolated.
pub fn Graph.compact(edit self, kept: [Node]) {
  proved require are_rising(kept)
  claim @node_count() == kept.size and @edge_count == old @edge_count
  claim every from in 0..kept.size {
    every to in 0..kept.size { @limit(from, to) == (old self).limit(kept[from], kept[to]) }
  }

  var new_numbers: List<Node?> = List.filled(@node_count(), none)
  for number, node in kept { new_numbers[node] = number }

  var lists = List<List<Arc>>()
  for number, node in kept {
    invariant every list in 0..@lists.size {
      if number < kept.size and list >= 2 * kept[number] { @lists[list] == (old @lists)[list] }
    }

    lists.push(renumbered(replace(edit @lists[slot(node, :outgoing)], []), new_numbers))
    lists.push(renumbered(replace(edit @lists[slot(node, :incoming)], []), new_numbers))
  }

  proof compacting_keeps_edges(old @lists, lists, kept, new_numbers)
  @lists = lists
}

pub spec fn are_rising(nodes: [Node]) -> Bool {
  every j in 0..nodes.size {
    every i in 0..j { nodes[i] < nodes[j] }
  }
}

spec fn is_renumbered(before: [Arc], after: [Arc], new_numbers: [Node?]) -> Bool {
  after.size == before.size and every at in 0..before.size {
    before[at].other < new_numbers.size
      and new_numbers[before[at].other] == after[at].other
      and after[at].weight == before[at].weight
      and after[at].twin == before[at].twin
  }
}

inline fn renumbered(take arcs: List<Arc>, new_numbers: [Node?]) -> List<Arc> {
  claim is_renumbered(arcs, result, new_numbers)

  var moved = take arcs
  for edit arc in moved {
    arc.other = new_numbers[arc.other] else panic("a dropped node has an edge")
  }

  moved.shrink_to_fit()
  moved
}

// Removes one end of an edge, by moving the list's last arc into its place.
fn drop_arc(edit lists: List<List<Arc>>, list: Int, at: Size) {
  claim has_dropped(old lists, lists, list, at)

  _ = lists[list].swap_remove(at)
  if at < lists[list].size {
    moved = lists[list][at]
    lists[2 * moved.other + 1 - list % 2][moved.twin].twin = at
  }
}
