import random
import ../tests/model { Model }
import ./distances { is_near, longest_step }

fn LocalTable.agrees(self, model: Model) -> Bool {
  for from in 0..@size {
    for to in 0..@size {
      distance = @distance(Slot(from), Slot(to))
      if model.most(from, to) != (if is_near(distance) { i128(distance) } else { none }) {
        return false
      }
    }
  }

  true
}

// Gives a table and a model the same nodes and edges, most of them at the newest node.
fn grow_both(edit local: LocalTable, edit rng: random.Rng, size: Size, scale: Int) -> Model {
  var model = Model.new(0)
  for _ in 0..size {
    newest = local.add_node()
    model.add_event()
    for _ in 0..rng.below(5) {
      var from = Slot(rng.below(local.size)), to = newest
      if rng.below(4) == 0 { to = Slot(rng.below(local.size)) }
      if rng.below(2) == 0 { swap(edit from, edit to) }
      weight = Step(rng.between(-8, 16) * scale)
      is_allowed = model.allows(from, to, weight)
      is_added = local.constrain(from, to, weight)
      expect is_added == is_allowed
      if is_allowed { model.at_most(from, to, weight) }
    }
  }

  model
}

test "a table that's used again agrees with the model each time" (seed: u64) {
  var rng = random.new(seed), local = LocalTable.new()
  for _ in 0..2 {
    local.clear()
    model = grow_both(edit local, edit rng, rng.between(1, 36), 1)
    expect local.agrees(model)
  }
}

test "a full table agrees with the model" {
  var rng = random.new(1), local = LocalTable.new()
  model = grow_both(edit local, edit rng, max_slots, 1)
  expect local.agrees(model)
}

test "long steps are added exactly, or else refused" (seed: u64) {
  var rng = random.new(seed), local = LocalTable.new()
  model = grow_both(edit local, edit rng, rng.between(1, 6), longest_step / 16) catch _ { return }
  expect local.agrees(model)
}
