const node_count = 5

type Pick = Int where 0 <= it < node_count

type Step =
  | tighten(Pick, Pick, i8)
  | set_limit(Pick, Pick, i8?)
  | remove(Pick, Direction, Pick)
  | isolate(Pick)

// Whether each edge is listed at both of its ends, and each end knows where the other is.
fn Graph.ends_agree(self) -> Bool {
  for node in 0..@node_count() {
    for direction in Direction.all {
      for at, arc in @arcs(node, direction) {
        twin = @arcs(arc.other, direction.opposite())[arc.twin]
        if twin != (Arc { weight: arc.weight, other: node, twin: at }) { return false }
      }
    }
  }

  true
}

test "a graph behaves like a Map from pairs of nodes to weights" (steps: List<Step>) {
  var graph = Graph.new(), model = Map<(Int, Int), Weight>()
  for _ in 0..node_count { graph.add_node() }
  for step in steps {
    match step {
      :tighten(from, to, weight) => if from != to {
        graph.tighten(Edge { from, to, weight })
        model[(from, to)] = min(Weight(weight), model.get((from, to)) else Weight(weight))
      }
      :set_limit(from, to, limit) => if from != to {
        graph.set_limit(from, to, limit.map(weight => Weight(weight)))
        _ = model.swap_remove((from, to))
        if limit is some(weight) { model[(from, to)] = weight }
      }
      :remove(node, direction, at) => if at < graph.arcs(node, direction).size {
        edge = graph.edge(node, direction, at)
        expect model.swap_remove((edge.from, edge.to)) == edge.weight
        graph.remove(node, direction, at)
      }
      :isolate(node) => {
        graph.isolate(node)
        model.retain(((from, to), _) => from != node and to != node)
      }
    }

    expect graph.ends_agree()
    expect graph.edge_count == model.size and graph.edges().size == model.size
    for (from, to), weight in model { expect graph.weight(from, to) == weight }
    for edge in graph.edges() { expect model.get((edge.from, edge.to)) == edge.weight }
  }
}
