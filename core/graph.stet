// A weighted, directed graph whose edges are added and removed in constant time.
//
// An edge from a to b with weight w stands for "b is at most w after a". So a path's total weight
// is a limit too, and the shortest path is the tightest one.

pub type Node = Size

// A caller's limits are Ints. A path adds many of them up, so its weight needs more room.
pub type Weight = i128

pub data Edge { from: Node, to: Node, weight: Weight }

pub type Direction = outgoing | incoming

pub fn Direction.opposite(self) -> Direction {
  match self {
    :outgoing => :incoming
    :incoming => :outgoing
  }
}

// Makes the edge that leaves `node` for `other`, or that comes into it from there.
pub fn Edge.along(direction: Direction, node: Node, other: Node, weight: Weight) -> Edge {
  match direction {
    :outgoing => Edge { from: node, to: other, weight }
    :incoming => Edge { from: other, to: node, weight }
  }
}

// An edge as one of its ends sees it. `twin` is where the other end keeps the same edge, so that
// removing an edge never searches the list of a node that has thousands.
pub type Arc { pub readonly weight: Weight, pub readonly other: Node, twin: Size }

// No edge joins a node to itself, and no two have the same `from` and `to`.
pub type Graph { lists: List<List<Arc>> = [], pub readonly edge_count: Size = 0 }

// A node's two lists are side by side in `lists`.
fn slot(node: Node, direction: Direction) -> Int { 2 * node + Int(direction) }

pub fn Graph.new() -> Graph { Graph {} }

pub fn Graph.node_count(self) -> Size { @lists.size / 2 }

pub fn Graph.add_node(edit self) {
  @lists.push([])
  @lists.push([])
}

pub fn Graph.arcs(self, node: Node, direction: Direction) -> [Arc] { @lists[slot(node, direction)] }

pub fn Graph.edge(self, node: Node, direction: Direction, at: Size) -> Edge {
  Arc { weight, other, .. } = @arcs(node, direction)[at]
  Edge.along(direction, node, other, weight)
}

pub fn Graph.edges(self) -> List<Edge> {
  var edges = List<Edge>()
  for from in 0..@node_count() {
    for arc in @arcs(from, :outgoing) {
      edges.push(Edge { from, to: arc.other, weight: arc.weight })
    }
  }

  edges
}

// Returns the edge's position among from's outgoing arcs. It scans whichever end has fewer.
fn Graph.find(self, from: Node, to: Node) -> Size? {
  outgoing = @arcs(from, :outgoing)
  incoming = @arcs(to, :incoming)
  if outgoing.size <= incoming.size { return outgoing.find_where(arc => arc.other == to) }
  (try incoming.first_where(arc => arc.other == from)).twin
}

pub fn Graph.weight(self, from: Node, to: Node) -> Weight? {
  @arcs(from, :outgoing)[try @find(from, to)].weight
}

// Adds an edge. If there's one between those nodes already, it keeps the lower weight.
pub fn Graph.tighten(edit self, edge: Edge) {
  require edge.from != edge.to

  Edge { from, to, weight } = edge
  outgoing = slot(from, :outgoing)
  incoming = slot(to, :incoming)
  if @find(from, to) is some(at) {
    arc = @lists[outgoing][at]
    if weight < arc.weight {
      @lists[outgoing][at].weight = weight
      @lists[incoming][arc.twin].weight = weight
    }

    return
  }

  at = @lists[outgoing].size
  twin = @lists[incoming].size
  @lists[outgoing].push(Arc { weight, other: to, twin })
  @lists[incoming].push(Arc { weight, other: from, twin: at })
  @edge_count += 1
}

// Removes the edge that's at a position among a node's arcs. The last arc takes its place.
pub fn Graph.remove(edit self, node: Node, direction: Direction, at: Size) {
  arc = @arcs(node, direction)[at]
  @drop_arc(arc.other, direction.opposite(), arc.twin)
  @drop_arc(node, direction, at)
  @edge_count -= 1
}

// Removes all of a node's edges.
pub fn Graph.isolate(edit self, node: Node) {
  for direction in Direction.all {
    for at in reverse 0..@arcs(node, direction).size { @remove(node, direction, at) }
  }
}

// Keeps only the given nodes, which are numbered from 0 in that order. The others must be isolated.
pub fn Graph.compact(edit self, kept: [Node]) {
  var new_numbers: List<Node?> = List.filled(@node_count(), none)
  for number, node in kept { new_numbers[node] = number }

  var lists = List<List<Arc>>()
  for node in kept {
    for direction in Direction.all {
      var arcs = replace(edit @lists[slot(node, direction)], [])
      for edit arc in arcs {
        arc.other = new_numbers[arc.other] else panic("a dropped node has an edge")
      }

      arcs.shrink_to_fit()
      lists.push(arcs)
    }
  }

  @lists = lists
}

// Removes one end of an edge, by moving the list's last arc into its place.
fn Graph.drop_arc(edit self, node: Node, direction: Direction, at: Size) {
  list = slot(node, direction)
  _ = @lists[list].swap_remove(at)
  if at < @lists[list].size {
    moved = @lists[list][at]
    @lists[slot(moved.other, direction.opposite())][moved.twin].twin = at
  }
}
