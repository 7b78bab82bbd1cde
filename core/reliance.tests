import random
import ../tests/model { Model }
import ./schedule { Schedule }

// The limits are small, so that a route often ties with another way.
test "an edge tightens a held gap just when it does in the model" (seed: u64) {
  var rng = random.new(seed), schedule = Schedule {}
  (count, share) = (rng.between(1, 14), rng.float())
  var model = Model.new(count)
  for _ in 0..count { schedule.add_node() }
  is_held = List.filled_by(count, _ => rng.chance(share))
  for _ in 0..4 * count {
    edge = Edge { from: rng.below(count), to: rng.below(count), weight: rng.between(-3, 8) }
    if not model.allows(edge.from, edge.to, edge.weight) { continue }

    before = model.gaps_between(kept_nodes(is_held))
    model.at_most(edge.from, edge.to, edge.weight)
    expect tightens_held(schedule.graph, schedule.times, is_held, edge)
      == (model.gaps_between(kept_nodes(is_held)) != before)
    expect schedule.constrain(edge)
  }
}
