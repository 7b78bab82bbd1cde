// Finds out whether a graph is mostly small scenes around a few hubs.

import ./graph { Direction, Graph }
import ./hub_table { max_hubs }
import ./stage { max_scene_size }

// Fewer nodes than this in scenes wouldn't repay the work of making the tables.
const min_nodes_in_scenes = 256

// Returns how many of the first nodes are hubs, or none if the graph doesn't have that shape.
//
// Long-lived nodes tend to be the oldest, and a scene's nodes are made one after another. So this
// takes nodes from the newest back, until one leads further forward than a scene could. That one
// and all before it are the hubs.
pub fn count_hubs(graph: Graph) -> Size? {
  var newest_reached = List.filled_by(graph.node_count(), node => node)
  var tied_count: Size = 0, hub_count: Size = 0
  for node in reverse 0..graph.node_count() {
    for direction in Direction.all {
      for arc in graph.arcs(node, direction) {
        newest_reached[node] = max(newest_reached[node], newest_reached[arc.other])
      }
    }

    if newest_reached[node] - node >= max_scene_size {
      hub_count = node + 1
      break
    }

    tied_count += Int(Direction.all.any(direction => not graph.arcs(node, direction).is_empty()))
  }

  is_worthwhile = hub_count <= max_hubs and tied_count >= max(hub_count, min_nodes_in_scenes)
  if is_worthwhile { hub_count } else { none }
}
