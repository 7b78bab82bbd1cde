// Why the few ways that `round_trip` tries include the shortest.

part of layout

spec fn is_trip(trip: RoundTrip, count: Int) -> Bool {
  is_sum(trip.there, count) and is_sum(trip.back, count)
}

spec fn are_sums(gates: [Gate], count: Int) -> Bool {
  every gate in gates { is_trip(gate.trip, count) }
}

spec fn Layout.are_gates(self, node: Node, gates: [Gate]) -> Bool {
  match @places.get(node) else Place.loose {
    :loose => gates.size == 0
    :hub(hub) => gates.size == 1
      and gates[0].border.hub == hub
      and gates[0].trip == RoundTrip { there: 0, back: 0 }
    :inside(slot, number) => gates.size == @scene(number).borders.size
      and every at, border in @scene(number).borders {
        gates[at].border == border
          and is_shortest(gates[at].trip, @scene_rules(number), slot, border.slot)
      }
  }
}

// Whether this is the way from one node to another within a scene that has both.
spec fn Layout.is_direct(self, from: Node, to: Node, way: Int?) -> Bool {
  if @places.get(from) is some(:inside(slot, number))
      and @places.get(to) is some(:inside(its_slot, its_scene))
      and its_scene == number {
    is_most(@scene_rules(number), slot, its_slot, way)
  } else {
    way is none
  }
}

spec fn Layout.way(self, via: Via, start: Gate, end: Gate) -> Int? {
  between = if via == :hubs {
    @hubs.most(start.border.hub, end.border.hub)
  } else {
    @stage.most(start.border.slot, end.border.slot)
  }

  plus(plus(near(start.trip.there), between), near(end.trip.back))
}

spec fn Layout.is_least(
  self,
  via: Via,
  least: Int?,
  before: Int?,
  starts: [Gate],
  ends: [Gate],
) -> Bool {
  is_within(least, before)
    and (every start in starts {
      every end in ends { is_within(least, @way(via, start, end)) }
    })
    and (least == before or any start in starts {
      any end in ends { least == @way(via, start, end) }
    })
}

spec fn Layout.is_stage_gate(self, gates: [Gate], border: Border, found: Gate) -> Bool {
  end = Gate { border, trip: RoundTrip { there: 0, back: 0 } }
  found.border == border
    and @is_least(:hubs, near(found.trip.there), none, gates, [end])
    and @is_least(:hubs, near(found.trip.back), none, [end], gates)
}

spec fn Layout.are_stage_gates(self, gates: [Gate], found: [Gate]) -> Bool {
  found.size == @stage.scene.borders.size
    and every at, border in @stage.scene.borders { @is_stage_gate(gates, border, found[at]) }
}

// What `round_trip` works out on its way to one of its answers.
spec data Route {
  from: Node,
  to: Node,
  starts: List<Gate>,
  ends: List<Gate>,
  entries: List<Gate>,
  exits: List<Gate>,
  direct: Int?,
  by_hubs: Int?,
  best: Int?,
}

spec fn Layout.has_followed(self, route: Route) -> Bool {
  Route { from, to, starts, ends, entries, exits, direct, by_hubs, best } = route
  from != to
    and @are_gates(from, starts)
    and @are_gates(to, ends)
    and are_sums(ends, 1)
    and @is_direct(from, to, direct)
    and @are_stage_gates(starts, entries)
    and @are_stage_gates(ends, exits)
    and @is_least(:hubs, by_hubs, direct, starts, ends)
    and @is_least(:stage, best, by_hubs, entries, exits)
}

proof fn own_gap_is_zero(layout: Layout, node: Node) {
  require layout.is_ready()
  claim is_most(layout.rules(), node, node, 0)

  some_timing_is_allowed(layout)
}

proof fn way_is_most(layout: Layout, route: Route) {
  require layout.is_ready(), layout.has_followed(route)
  claim is_most(layout.rules(), route.from, route.to, route.best)

  prove every timing: Timing {
    if layout.allows(timing) { is_within(timing.gap(route.from, route.to), route.best) }
  } by {
    way_is_kept(layout, route, timing)
  }

  prove every bound: Bound {
    if rules_imply(layout.rules(), route.from, route.to, bound.most) {
      is_within(route.best, bound.most)
    }
  } by {
    way_is_reached_by_a_timing(layout, route, bound.most + 1)
  }
}

spec fn Layout.keeps_gates(self, timing: Timing, node: Node, gates: [Gate]) -> Bool {
  every gate in gates {
    gate.border.hub < @hubs.size and keeps_trip(timing, node, @hub_node(gate.border.hub), gate.trip)
  }
}

proof fn gates_are_kept(layout: Layout, timing: Timing, node: Node, gates: [Gate]) {
  require layout.is_tidy(),
    layout.are_gates(node, gates),
    every number in 0..layout.scenes.size + 1 { layout.keeps_scene(number, timing) }
  claim layout.keeps_gates(timing, node, gates)

  if layout.places.get(node) is some(:inside(slot, number)) {
    scene = layout.scene(number)
    prove every at, gate in gates {
      keeps_trip(picked(timing, scene.nodes), slot, gate.border.slot, gate.trip)
    } by {
      shortest_is_kept(
        layout.scene_rules(number),
        picked(timing, scene.nodes),
        slot,
        gate.border.slot,
        gate.trip,
      )
    }
  }
}

spec fn Layout.keeps_table(self, timing: Timing) -> Bool {
  every a in 0..@hubs.size {
    every b in 0..@hubs.size {
      is_within(timing.gap(@hub_node(a), @hub_node(b)), @hubs.most(a, b))
    }
  }
}

proof fn stage_gates_are_kept(
  layout: Layout,
  timing: Timing,
  node: Node,
  gates: [Gate],
  found: [Gate],
) {
  require layout.keeps_table(timing),
    layout.keeps_gates(timing, node, gates),
    layout.are_stage_gates(gates, found)
  require every border in layout.stage.scene.borders { border.hub < layout.hubs.size }
  claim layout.keeps_gates(timing, node, found)
}

proof fn way_is_kept(layout: Layout, route: Route, timing: Timing) {
  require layout.is_exact(), layout.has_followed(route), layout.allows(timing)
  claim is_within(timing.gap(route.from, route.to), route.best)

  prove every number in 0..layout.scenes.size + 1 { layout.keeps_scene(number, timing) } by {
    scene_keeps_its_rules(layout, Size(number), timing)
  }

  prove layout.keeps_table(timing)

  gates_are_kept(layout, timing, route.from, route.starts)
  stage_gates_are_kept(layout, timing, route.from, route.starts, route.entries)
  stage_gates_are_kept(layout, timing, route.to, route.ends, route.exits)
  if route.direct is some(most)
      and layout.places.get(route.from) is some(:inside(slot, number))
      and layout.places.get(route.to) is some(:inside(its_slot, _)) {
    prove rules_imply(layout.scene_rules(number), slot, its_slot, as_bound(most))
  }

  prove is_within(timing.gap(route.from, route.to), route.direct)
  prove is_within(timing.gap(route.from, route.to), route.by_hubs)
  prove every a in route.entries {
    every b in route.exits {
      is_within(
        timing.gap(layout.hub_node(a.border.hub), layout.hub_node(b.border.hub)),
        layout.stage.most(a.border.slot, b.border.slot),
      )
    }
  }
}

// A time for a hub that's so late that no way on from it arrives before `wanted`. A way is a sum of
// a few distances, and `is_sum` keeps each of those within 2⁴⁰, so sixteen times that is plenty.
spec fn out_of_the_way(wanted: Int) -> Int { max(wanted, 0) + (16 << 40) }

// The latest that each hub can be if a node is at 0, by its own gates. Any other hub is at `late`.
spec fn gate_times(gates: [Gate], late: Int) -> Timing {
  claim every gate in gates { is_within(result.at(gate.border.hub), near(gate.trip.there)) }
  claim every hub: Node {
    result.at(hub) == late or any gate in gates {
      gate.border.hub == hub and near(gate.trip.there) == result.at(hub)
    }
  }

  gate = gates.last() else return Timing { times: [], beyond: late }
  rest = gate_times(gates[..gates.size - 1], late)
  there = near(gate.trip.there) else return rest
  rest.with_time(gate.border.hub, min(there, rest.at(gate.border.hub)))
}

proof fn way_is_reached_by_a_timing(layout: Layout, route: Route, wanted: Int) {
  require layout.is_ready(), layout.has_followed(route), is_within(wanted, route.best)
  claim any timing: Timing {
    layout.allows(timing) and timing.gap(route.from, route.to) >= wanted
  }

  start = gate_times(route.starts, out_of_the_way(wanted))
  hub_times = layout.lowered(start)
  lowered_suits_hubs(layout, start)
  prove every end in route.ends {
    is_within(wanted, plus(hub_times.at(end.border.hub), near(end.trip.back)))
  } by {
    no_way_is_shorter(layout, route, wanted, start, end, hub_times.at(end.border.hub))
  }

  gates_leave_room(layout, route, wanted, hub_times)
  hub_times_extend(layout, hub_times, route.from, route.to, wanted)
}

proof fn no_way_is_shorter(
  layout: Layout,
  route: Route,
  wanted: Int,
  start: Timing,
  end: Gate,
  time: Int,
) {
  (borders, to) = (layout.stage.scene.borders, end.border.hub)

  require layout.has_followed(route),
    is_within(wanted, route.best),
    route.ends.has(end),
    layout.is_reached(start, to, time)
  require every hub: Node {
    start.at(hub) == out_of_the_way(wanted) or any gate in route.starts {
      gate.border.hub == hub and near(gate.trip.there) == start.at(hub)
    }
  }

  claim is_within(wanted, plus(time, near(end.trip.back)))

  prove every from in 0..layout.hubs.size {
    is_within(wanted, plus(plus(start.at(from), layout.hubs.most(from, to)), near(end.trip.back)))
  } by {
    prove every gate in route.starts { is_within(wanted, layout.way(:hubs, gate, end)) }
  }

  prove every from in 0..layout.hubs.size {
    every i, entry in borders {
      every j, exit in borders {
        is_within(
          wanted,
          plus(plus(start.at(from), layout.crossing(from, entry, exit, to)), near(end.trip.back)),
        )
      }
    }
  } by {
    prove layout.is_stage_gate(route.starts, entry, route.entries[i])
      and layout.is_stage_gate(route.ends, exit, route.exits[j])
    prove is_within(wanted, layout.way(:stage, route.entries[i], route.exits[j]))
    prove every gate in route.starts {
      is_within(
        near(route.entries[i].trip.there),
        plus(near(gate.trip.there), layout.hubs.most(gate.border.hub, entry.hub)),
      )
    }

    prove is_within(
      near(route.exits[j].trip.back),
      plus(layout.hubs.most(exit.hub, to), near(end.trip.back)),
    )
  }
}

proof fn gates_leave_room(layout: Layout, route: Route, wanted: Int, hub_times: Timing) {
  require route.from != route.to,
    layout.are_gates(route.from, route.starts),
    layout.are_gates(route.to, route.ends)
  require layout.is_direct(route.from, route.to, route.direct), is_within(wanted, route.direct)
  require every gate in route.starts {
    is_within(hub_times.at(gate.border.hub), near(gate.trip.there))
  }

  require every end in route.ends {
    is_within(wanted, plus(hub_times.at(end.border.hub), near(end.trip.back)))
  }

  claim layout.has_room_for(hub_times, route.from, route.to, wanted)
}
