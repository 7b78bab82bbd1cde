import ./graph { Edge, Node }

// Makes a graph in which each node may have an edge to an older one.
fn graph_of(size: Size, parent: fn(Node) -> Node?) -> Graph {
  var graph = Graph.new()
  for node in 0..size {
    graph.add_node()
    if node > 0 and parent(node) is some(to) { graph.tighten(Edge { from: node, to, weight: 1 }) }
  }

  graph
}

test "the oldest nodes are hubs, if the rest fall into small groups without them" {
  expect count_hubs(graph_of(1000, node => if node % 10 == 3 { 2 } else { node - 1 })) == 3
}

test "a long chain, a small graph and one with few edges are left as they are" {
  expect count_hubs(graph_of(1000, node => node - 1)) is none
  expect count_hubs(graph_of(200, _ => 0)) is none
  expect count_hubs(graph_of(1000, node => if node < 150 { node - 1 } else { none })) is none
}

test "small groups aren't scenes if their nodes are scattered" {
  expect count_hubs(graph_of(1000, node => if node >= 500 { node - 500 } else { none })) == 500
  expect count_hubs(graph_of(1000, node => if node >= 200 { node - 200 } else { none })) is none
}
