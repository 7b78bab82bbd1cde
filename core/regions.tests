import random

// Makes 3,000 dead nodes, each tied to some before it, and then ties held ones to a few of those.
fn is_swept(held_count: Size, ties_of: fn(Node) -> List<Node>) -> Bool {
  var graph = Graph.new()
  for node in 0..3000 + held_count {
    graph.add_node()
    ties: List<Node> = if node < 3000 { ties_of(node) } else { [(node - 3000) * 7] }
    for other in ties.filter(other => other != node) {
      for side in Direction.all { graph.tighten(Edge.along(side, node, other, 1)) }
    }
  }

  is_dead = List.filled_by(graph.node_count(), node => node < 3000)
  not best_removed_whole(graph, is_dead).has(connected(graph, is_dead)[0])
}

fn in_grid(node: Node, width: Size) -> List<Node> {
  [if node % width > 0 { node - 1 } else { node }, if node >= width { node - width } else { node }]
}

test "a region is swept first only where that's quicker than a search from each held node" {
  expect not is_swept(20, node => in_grid(node, 4)) and is_swept(100, node => in_grid(node, 4))
  expect not is_swept(100, node => in_grid(node, 50)) and is_swept(400, node => in_grid(node, 50))

  var rng = random.new(1)
  expect not is_swept(400, node => [rng.below(node + 1), rng.below(max(node, 1))])
}
