import random
import ../tests/model { Model }

test "each time is the earliest that the model allows" (seed: u64) {
  var rng = random.new(seed), edges = List<Edge>()
  count = rng.between(1, 14)
  var model = Model.new(count)
  for _ in 0..rng.below(60) {
    (from, to, weight) = (rng.below(count), rng.below(count), rng.between(-9, 9))
    if model.allows(from, to, weight) {
      model.at_most(from, to, weight)
      edges.push(Edge { from, to, weight })
    }
  }

  for node, time in earliest_times(count, edges) {
    expect List.filled_by(count, other => other).filter_map(other => model.most(node, other)).min()
      == -time
  }
}

expect earliest_times(0, []).is_empty()
