import random
import ../tests/model { Model }

fn schedule_of(node_count: Size) -> Schedule {
  var schedule = Schedule {}
  for _ in 0..node_count { schedule.add_node() }
  schedule
}

test "exactly the contradictions are refused, and the times keep to the rest" (seed: u64) {
  var rng = random.new(seed)
  node_count = rng.between(1, 12)
  var schedule = schedule_of(node_count), model = Model.new(node_count)
  for _ in 0..40 {
    edge = Edge {
      from: rng.below(node_count),
      to: rng.below(node_count),
      weight: rng.between(-9, 9),
    }

    is_allowed = model.allows(edge.from, edge.to, edge.weight)
    expect schedule.constrain(edge) == is_allowed
    if is_allowed { model.at_most(edge.from, edge.to, edge.weight) }
    for kept in schedule.graph.edges() {
      expect schedule.times[kept.to] - schedule.times[kept.from] <= kept.weight
    }
  }
}

test "a node that joins either end of a chain doesn't move the chain" {
  var schedule = schedule_of(5)
  expect schedule.constrain(Edge { from: 2, to: 1, weight: -4 })
  expect schedule.constrain(Edge { from: 3, to: 2, weight: -4 })
  chain = copy schedule.times[1..4]
  expect schedule.constrain(Edge { from: 4, to: 3, weight: -50 })
  expect schedule.constrain(Edge { from: 1, to: 0, weight: -50 })
  expect schedule.times[1..4] == chain
}
