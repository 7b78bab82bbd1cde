import random
import ../tests/model { Model }
import ./search { centered, slack }

fn schedule_of(node_count: Size) -> Schedule {
  var schedule = Schedule {}
  for _ in 0..node_count { schedule.add_node() }
  schedule
}

test "exactly the contradictions are refused, and the times keep to the rest" (seed: u64) {
  var rng = random.new(seed)
  node_count = rng.between(1, 12)
  var schedule = schedule_of(node_count), model = Model.new(node_count)
  for _ in 0..40 {
    edge = Edge {
      from: rng.below(node_count),
      to: rng.below(node_count),
      weight: rng.between(-9, 9),
    }

    is_allowed = model.allows(edge.from, edge.to, edge.weight)
    expect schedule.constrain(edge) == is_allowed
    if is_allowed { model.at_most(edge.from, edge.to, edge.weight) }
    for kept in schedule.graph.edges() {
      expect schedule.times[kept.to] - schedule.times[kept.from] <= kept.weight
    }
  }
}

test "a node that joins either end of a chain doesn't move the chain" {
  var schedule = schedule_of(5)
  expect schedule.constrain(Edge { from: 2, to: 1, weight: -4 })
  expect schedule.constrain(Edge { from: 3, to: 2, weight: -4 })
  chain = copy schedule.times[1..4]
  expect schedule.constrain(Edge { from: 4, to: 3, weight: -50 })
  expect schedule.constrain(Edge { from: 1, to: 0, weight: -50 })
  expect schedule.times[1..4] == chain
}

test "centered times keep to every edge too" (seed: u64) {
  var rng = random.new(seed), schedule = schedule_of(12)
  for _ in 0..rng.below(40) {
    _ = schedule.constrain(Edge {
      from: rng.below(12),
      to: rng.below(12),
      weight: rng.between(-9, 20),
    })
  }

  times = centered(schedule.graph, schedule.times)
  expect schedule.graph.edges().all(edge => slack(times, edge) >= 0)
}

test "centered times share out the slack of each chain" {
  var schedule = schedule_of(6)
  for (from, to) in [(0, 1), (1, 2), (3, 4), (4, 5)] {
    expect schedule.constrain(Edge { from: to, to: from, weight: -10 })
    expect schedule.constrain(Edge { from, to, weight: 20 })
  }

  times = centered(schedule.graph, schedule.times)
  expect schedule.graph.edges().all(edge => slack(times, edge) == 5)
}
