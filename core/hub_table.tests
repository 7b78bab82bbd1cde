import random
import ../tests/model { Model }
import ./distances { longest_step }

fn HubTable.greatest(self, from: Size, to: Size) -> i128? {
  distance = @distance(Hub(from), Hub(to))
  if is_limited(distance) { i128(distance) } else { none }
}

// The model knows hub `n` as `names[n]`.
fn HubTable.agrees(self, model: Model, names: [Size]) -> Bool {
  times = @times()
  for from, from_name in names {
    for to, to_name in names {
      if @greatest(from, to) != model.most(from_name, to_name) { return false }
      if @greatest(from, to) is some(most) and times[to] - times[from] > most { return false }
    }
  }

  @size == names.size
}

test "a table agrees with the model as hubs come and go" (seed: u64) {
  var rng = random.new(seed), hubs = HubTable.new(), model = Model.new(0), names = List<Size>()
  var event_count: Size = 0
  for _ in 0..2 {
    for _ in 0..rng.between(1, 20) {
      _ = hubs.add_hub()
      model.add_event()
      names.push(event_count)
      event_count += 1
    }

    for _ in 0..rng.below(3 * names.size) {
      (from, to) = (Hub(rng.below(names.size)), Hub(rng.below(names.size)))
      weight = Step(rng.between(-9, 20))
      is_allowed = model.allows(names[from], names[to], weight)
      expect hubs.allows(from, to, weight) == is_allowed
      if is_allowed {
        hubs.tighten(from, to, weight)
        model.at_most(names[from], names[to], weight)
      }
    }

    expect hubs.agrees(model, names)

    // A hub that's a fixed time from one other, and loosely tied to a second, makes no short cut.
    (twin, other) = (Hub(rng.below(names.size)), Hub(rng.below(names.size)))
    var ties: List<(Hub, RoundTrip)> = [(twin, RoundTrip { there: -3, back: 3 })]
    model.add_event()
    model.at_most(event_count, names[twin], -3)
    model.at_most(names[twin], event_count, 3)
    if hubs.greatest(twin, other) is some(most) {
      ties.insert(0, (other, RoundTrip { there: Int(most) }))
    }

    _ = hubs.add_hub(ties)
    names.push(event_count)
    event_count += 1
    expect hubs.agrees(model, names)
    var kept = List<Hub>()
    for hub in 0..names.size {
      if rng.below(5) > 0 { kept.push(Hub(hub)) }
    }

    hubs.compact(kept)
    names = kept.map(hub => names[hub])
    expect hubs.agrees(model, names)
  }
}

test "long steps are added exactly, or else refused" (seed: u64) {
  var rng = random.new(seed), hubs = HubTable.new(), model = Model.new(5)
  for _ in 0..5 { _ = hubs.add_hub() }
  for _ in 0..12 {
    (from, to) = (Hub(rng.below(5)), Hub(rng.below(5)))
    weight = Step(rng.between(-2, 2) * longest_step / 2)
    expect hubs.allows(from, to, weight) == model.allows(from, to, weight)
    if not hubs.allows(from, to, weight) { continue }

    hubs.tighten(from, to, weight) catch _ { return }
    model.at_most(from, to, weight)
    expect hubs.agrees(model, [0, 1, 2, 3, 4])
  }
}

test "a full table refuses another hub" {
  var hubs = HubTable.new()
  for _ in 0..max_hubs { _ = hubs.add_hub() }
  expect hubs.add_hub() fails Outgrown {}
}
