import random
import ../tests/model { Model }
import ./distances { is_near }

const hub_count = 4

fn limited(distance: Int) -> i128? {
  if is_near(distance) { i128(distance) } else { none }
}

test "a scene's distances agree with the model, on the stage and after it" (seed: u64) {
  var rng = random.new(seed), hubs = HubTable.new(), stage = Stage.new()
  var model = Model.new(hub_count), node_count: Size = hub_count
  for _ in 0..hub_count { _ = hubs.add_hub() }
  for _ in 0..3 {
    var alone = Model.new(0), tightest = Map<(Slot, Slot), Step>(), inner = List<Slot>()
    for _ in 0..rng.between(1, 6) {
      inner.push(stage.add_node(node_count))
      model.add_event()
      node_count += 1
    }

    for _ in 0..rng.below(24) {
      hub = Hub(rng.below(hub_count))
      var from = inner[rng.below(inner.size)], to = inner[rng.below(inner.size)]
      if from == to or rng.below(3) == 0 { to = stage.border_slot(hub, hub, hubs) }
      if rng.below(2) == 0 { swap(edit from, edit to) }
      link = Link { from, to, weight: Step(rng.between(-9, 20)) }
      edge = stage.scene.edge(link)
      is_allowed = model.allows(edge.from, edge.to, edge.weight)
      expect stage.link(link) == is_allowed
      if is_allowed {
        model.at_most(edge.from, edge.to, edge.weight)
        tightest[(from, to)] = min(link.weight, tightest.get((from, to)) else link.weight)
      }
    }

    for from, a in stage.scene.nodes {
      alone.add_event()
      for to, b in stage.scene.nodes {
        expect limited(stage.distance(Slot(from), Slot(to))) == model.most(a, b)
      }
    }

    stage.publish(edit hubs)
    for from in 0..hub_count {
      for to in 0..hub_count {
        expect limited(distances.widen(hubs.distance(Hub(from), Hub(to)))) == model.most(from, to)
      }
    }

    scene = stage.strike()
    expect scene.link_count() == tightest.size
    for link in scene.links + scene.beaten { expect tightest[(link.from, link.to)] == link.weight }
    for link in scene.links { alone.at_most(link.from, link.to, link.weight) }
    for edge in scene.beaten.map(link => scene.edge(link)) {
      expect model.most(edge.from, edge.to) is some(most) and most < edge.weight
    }

    for slot, trip in scene.trips_from(0)[..scene.nodes.size] {
      expect limited(trip.there) == alone.most(0, slot)
        and limited(trip.back) == alone.most(slot, 0)
    }
  }
}
