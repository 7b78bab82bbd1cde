// Finds out whether a graph is mostly small scenes around a few hubs.

import ./graph { Direction, Graph, Node }
import ./hub_table { max_hubs }
import ./stage { max_scene_size }

// Fewer nodes than this in scenes wouldn't repay the work of making the tables.
const min_nodes_in_scenes = 256

// Returns how many of the first nodes are hubs, or none if the graph doesn't have that shape.
//
// Long-lived nodes tend to be the oldest. So this takes nodes from the newest back, for as long as
// they stay in small groups, and those that are left are the hubs.
pub fn count_hubs(graph: Graph) -> Size? {
  var groups = Groups.new(graph.node_count()), tied_count: Size = 0, hub_count: Size = 0
  for node in reverse 0..graph.node_count() {
    for direction in Direction.all {
      for arc in graph.arcs(node, direction) {
        if arc.other > node { groups.merge(node, arc.other) }
      }
    }

    if groups.size_of(node) > max_scene_size {
      hub_count = node + 1
      break
    }

    tied_count += Int(Direction.all.any(direction => not graph.arcs(node, direction).is_empty()))
  }

  if hub_count <= max_hubs and tied_count >= max(hub_count, min_nodes_in_scenes) {
    hub_count
  } else {
    none
  }
}

// Disjoint sets of nodes. Each node leads to its group's leader, which has the group's size.
type Groups { leaders: List<Node>, sizes: List<Size> }

fn Groups.new(node_count: Size) -> Groups {
  Groups { leaders: List.filled_by(node_count, node => node), sizes: List.filled(node_count, 1) }
}

fn Groups.leader(self, node: Node) -> Node {
  var leader = node
  while @leaders[leader] != leader { leader = @leaders[leader] }
  leader
}

fn Groups.size_of(self, node: Node) -> Size { @sizes[@leader(node)] }

fn Groups.merge(edit self, a: Node, b: Node) {
  var larger = @leader(a), smaller = @leader(b)
  if larger == smaller { return }
  if @sizes[larger] < @sizes[smaller] { swap(edit larger, edit smaller) }
  @leaders[smaller] = larger
  @sizes[larger] += @sizes[smaller]
}
