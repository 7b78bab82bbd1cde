// How to make a timing of the whole network from times for its hubs, one scene after another.

part of layout

// What a scene says about its slots. The stage says it by its table.
spec fn Layout.scene_rules(self, number: Int) -> [Edge] {
  if 0 <= number < @scenes.size { @scenes[number].slot_rules() } else { @stage.matrix().rules() }
}

spec fn Layout.keeps_scene(self, number: Int, timing: Timing) -> Bool {
  keeps_all(picked(timing, @scene(number).nodes), @scene_rules(number))
}

spec fn Layout.suits_hubs(self, hub_times: Timing) -> Bool {
  @hubs.keeps(hub_times) and @stage.keeps_hubs(hub_times)
}

// Whether no scene stops `from` being at 0 or before, and `to` at `wanted` or after, given the
// hubs' times.
spec fn Layout.has_room_for(self, hub_times: Timing, from: Node, to: Node, wanted: Int) -> Bool {
  from != to
    and (if @places.get(from) is some(:hub(hub)) { hub_times.at(hub) <= 0 })
    and (if @places.get(to) is some(:hub(hub)) { hub_times.at(hub) >= wanted })
    and (if @places.get(from) is some(:inside(slot, number)) {
      (every border in @scene(number).borders {
        not rules_imply(@scene_rules(number), slot, border.slot, hub_times.at(border.hub) - 1)
      })
        and if @places.get(to) is some(:inside(its_slot, its_scene)) and its_scene == number {
          not rules_imply(@scene_rules(number), slot, its_slot, wanted - 1)
        }
    })
    and if @places.get(to) is some(:inside(slot, number)) {
      every border in @scene(number).borders {
        not rules_imply(
          @scene_rules(number),
          border.slot,
          slot,
          wanted - hub_times.at(border.hub) - 1,
        )
      }
    }
}

spec fn Layout.has_hub_times(self, timing: Timing, hub_times: Timing) -> Bool {
  every hub, node in @hub_nodes { timing.at(node) == hub_times.at(hub) }
}

spec fn Layout.is_extended(
  self,
  timing: Timing,
  hub_times: Timing,
  from: Node,
  to: Node,
  wanted: Int,
  count: Int,
) -> Bool {
  @has_hub_times(timing, hub_times)
    and timing.at(from) <= 0
    and timing.at(to) >= wanted
    and every number in 0..count { @keeps_scene(number, timing) }
}

spec fn Layout.target(self, hub_times: Timing, to: Node, wanted: Int) -> Timing {
  opaque

  claim every node: Node {
    result.at(node)
      == if @places.get(node) is some(:hub(hub)) {
        hub_times.at(hub)
      } else if node == to {
        wanted
      } else {
        0
      }
  }

  Timing {
    times: range_list(0, max(@places.size, to + 1))
      .map(node => if @places.get(node) is some(:hub(hub)) {
        hub_times.at(hub)
      } else if node == to {
        wanted
      } else {
        0
      }),
  }
}

// Takes the times of one scene's own nodes from a timing of its slots.
spec fn Layout.with_scene(self, timing: Timing, number: Int, slots: Timing) -> Timing {
  opaque

  claim every node: Node {
    result.at(node)
      == if @places.get(node) is some(:inside(slot, its)) and its == number {
        slots.at(slot)
      } else {
        timing.at(node)
      }
  }

  Timing {
    times: range_list(0, max(@places.size, timing.times.size))
      .map(node => if @places.get(node) is some(:inside(slot, its)) and its == number {
        slots.at(slot)
      } else {
        timing.at(node)
      }),
    beyond: timing.beyond,
  }
}

spec fn Layout.ends_in(self, number: Int, node: Node) -> [Node] {
  claim every slot: Node {
    result.has(slot) == (@scene(number).is_border(slot) or @is_at(node, slot, number))
  }

  borders = @scene(number).borders.map(border => Node(border.slot))
  if @places.get(node) is some(:inside(slot, its)) and its == number {
    borders + [Node(slot)]
  } else {
    borders
  }
}

proof fn scene_rules_are_of_members(layout: Layout, number: Size) {
  scene = layout.scene(number)

  require layout.is_tidy(), layout.stage.is_exact(), number <= layout.scenes.size

  claim every rule in layout.scene_rules(number) {
    layout.is_member(scene, number, rule.from) and layout.is_member(scene, number, rule.to)
  }

  claim layout.is_scene(scene, number)
}

// The hubs' times leave room for any scene between them.
proof fn scene_fits_hubs(layout: Layout, number: Size, hub_times: Timing) {
  (scene, rules) = (layout.scene(number), layout.scene_rules(number))

  require layout.is_exact(), number <= layout.scenes.size, layout.suits_hubs(hub_times)

  claim can_be_met(rules)
  claim every a in scene.borders {
    every b in scene.borders {
      not rules_imply(rules, a.slot, b.slot, hub_times.gap(a.hub, b.hub) - 1)
    }
  }

  scene_rules_are_of_members(layout, number)
  if number == layout.scenes.size {
    lowered_is_kept(layout.stage.matrix(), hub_times)
    prove keeps_all(layout.stage.matrix().lowered(hub_times), rules)
  }

  prove every a in scene.borders {
    every b in scene.borders {
      not rules_imply(rules, a.slot, b.slot, hub_times.gap(a.hub, b.hub) - 1)
    }
  } by {
    if number == layout.scenes.size { distance_is_most(layout.stage.matrix(), a.slot, b.slot) }
    prove not rules_imply(rules, a.slot, b.slot, as_bound(hub_times.gap(a.hub, b.hub) - 1))
  }
}

proof fn scenes_extend(
  layout: Layout,
  hub_times: Timing,
  from: Node,
  to: Node,
  wanted: Int,
  count: Size,
) {
  require layout.is_exact(),
    layout.suits_hubs(hub_times),
    layout.has_room_for(hub_times, from, to, wanted),
    count <= layout.scenes.size + 1
  decreases count
  claim any timing: Timing {
    layout.is_extended(timing, hub_times, from, to, wanted, count)
  }

  if count == 0 {
    prove layout.is_extended(
      layout.target(hub_times, to, wanted),
      hub_times,
      from,
      to,
      wanted,
      count,
    )
  } else {
    number = Size(count - 1)
    scenes_extend(layout, hub_times, from, to, wanted, number)
    scene_has_timing(layout, hub_times, from, to, wanted, number)
    prove every timing: Timing {
      every slots: Timing {
        if layout.is_extended(timing, hub_times, from, to, wanted, number)
            and layout.suits_scene(slots, hub_times, from, to, wanted, number) {
          layout.is_extended(
            layout.with_scene(timing, number, slots),
            hub_times,
            from,
            to,
            wanted,
            count,
          )
        }
      }
    } by {
      scene_extends(layout, timing, slots, hub_times, from, to, wanted, number)
    }
  }
}

spec fn Layout.suits_scene(
  self,
  slots: Timing,
  hub_times: Timing,
  from: Node,
  to: Node,
  wanted: Int,
  number: Int,
) -> Bool {
  keeps_all(slots, @scene_rules(number))
    and (every border in @scene(number).borders {
      slots.at(border.slot) == hub_times.at(border.hub)
    })
    and (if @places.get(from) is some(:inside(slot, its)) and its == number { slots.at(slot) <= 0 })
    and if @places.get(to) is some(:inside(slot, its)) and its == number {
      slots.at(slot) >= wanted
    }
}

proof fn scene_has_timing(
  layout: Layout,
  hub_times: Timing,
  from: Node,
  to: Node,
  wanted: Int,
  number: Size,
) {
  require layout.is_exact(),
    layout.suits_hubs(hub_times),
    layout.has_room_for(hub_times, from, to, wanted),
    number <= layout.scenes.size
  claim any slots: Timing {
    layout.suits_scene(slots, hub_times, from, to, wanted, number)
  }

  (scene, rules) = (layout.scene(number), layout.scene_rules(number))
  (entries, exits) = (layout.ends_in(number, from), layout.ends_in(number, to))
  target = picked(layout.target(hub_times, to, wanted), scene.nodes)
  scene_rules_are_of_members(layout, number)
  scene_fits_hubs(layout, number, hub_times)
  prove every border in scene.borders {
    target.at(border.slot) == hub_times.at(border.hub)
      and entries.has(border.slot)
      and exits.has(border.slot)
  }

  prove if layout.places.get(from) is some(:inside(slot, its)) and its == number {
    target.at(slot) == 0 and entries.has(slot)
  }

  prove if layout.places.get(to) is some(:inside(slot, its)) and its == number {
    target.at(slot) == wanted and exits.has(slot)
  }

  prove every entry in entries {
    every exit in exits {
      not rules_imply(rules, entry, exit, target.at(exit) - target.at(entry) - 1)
    }
  } by {
    prove entries.has(entry) and exits.has(exit)
  }

  prove every possible: Timing {
    if keeps_all(possible, rules) {
      any slots: Timing { fits_between(rules, slots, entries, target, exits, target) }
    }
  } by {
    pairs_fit_together(rules, possible, entries, target, exits, target)
  }

  prove every slots: Timing {
    if fits_between(rules, slots, entries, target, exits, target) {
      layout.suits_scene(slots, hub_times, from, to, wanted, number)
    }
  }
}

proof fn scene_extends(
  layout: Layout,
  timing: Timing,
  slots: Timing,
  hub_times: Timing,
  from: Node,
  to: Node,
  wanted: Int,
  number: Size,
) {
  joined = layout.with_scene(timing, number, slots)

  require layout.is_tidy(), layout.stage.is_exact(), number <= layout.scenes.size
  require layout.is_extended(timing, hub_times, from, to, wanted, number),
    layout.suits_scene(slots, hub_times, from, to, wanted, number)

  claim layout.is_extended(joined, hub_times, from, to, wanted, number + 1)

  scene = layout.scene(number)
  prove every slot: Node {
    if layout.is_member(scene, number, slot) {
      picked(joined, scene.nodes).at(slot) == slots.at(slot)
    }
  }

  prove every other in 0..number { layout.keeps_scene(other, joined) } by {
    nodes = layout.scene(other).nodes
    scene_rules_are_of_members(layout, Size(other))
    prove every slot: Node {
      if layout.is_member(layout.scene(other), other, slot) {
        picked(joined, nodes).at(slot) == picked(timing, nodes).at(slot)
      }
    }
  }
}

proof fn scene_keeps_its_rules(layout: Layout, number: Size, timing: Timing) {
  scene = layout.scene(number)

  require layout.is_tidy(), layout.stage.is_exact(), number <= layout.scenes.size

  claim layout.keeps_scene(number, timing)
    == if number < layout.scenes.size {
      scene.keeps(timing, scene.links)
    } else {
      layout.stage.keeps(timing)
    }

  if number == layout.scenes.size {
    prove layout.stage.matrix().keeps(picked(timing, scene.nodes)) == layout.stage.keeps(timing)
  }
}

proof fn hub_times_extend(layout: Layout, hub_times: Timing, from: Node, to: Node, wanted: Int) {
  require layout.is_ready(),
    layout.suits_hubs(hub_times),
    layout.has_room_for(hub_times, from, to, wanted)
  claim any timing: Timing {
    layout.allows(timing)
      and layout.has_hub_times(timing, hub_times)
      and timing.gap(from, to) >= wanted
  }

  count = layout.scenes.size
  scenes_extend(layout, hub_times, from, to, wanted, count + 1)
  prove every timing: Timing {
    if layout.is_extended(timing, hub_times, from, to, wanted, count + 1) { layout.knows(timing) }
  } by {
    scene_keeps_its_rules(layout, count, timing)
    prove every number, scene in layout.scenes { scene.keeps(timing, scene.links) }
  }
}

// The stage's distances between its hubs, in the order of its borders.
spec fn Layout.border_matrix(self) -> Matrix {
  opaque
  spec borders = @stage.scene.borders
  claim result.size == borders.size and every i, a in borders {
    every j, b in borders { result.most(i, j) == @stage.most(a.slot, b.slot) }
  }

  claim if @stage.is_exact() { result.is_closed() }

  prove if @stage.is_exact() { @stage.matrix().is_closed() }
  Matrix {
    size: @stage.scene.borders.size,
    rows: @stage.scene.borders.map(a => @stage.scene.borders.map(b => @stage.most(a.slot, b.slot))),
  }
}

// The latest times for the hubs that keep to both tables, and are no later than `start`. A shortest
// path needs to cross the stage only once.
spec fn Layout.lowered(self, start: Timing) -> Timing {
  opaque
  @hubs.matrix().lowered(@past_stage(start))
}

spec fn Layout.on_stage(self, start: Timing) -> Timing {
  first = @hubs.matrix().lowered(start)
  @border_matrix()
    .lowered(Timing { times: @stage.scene.borders.map(border => first.at(border.hub)) })
}

spec fn Layout.past_stage(self, start: Timing) -> Timing {
  Timing {
    times: range_list(0, @hubs.size).map(hub => {
      if @stage.scene.borders.find_where(border => border.hub == hub) is some(at) {
        @on_stage(start).at(at)
      } else {
        @hubs.matrix().lowered(start).at(hub)
      }
    }),
  }
}

// The way from one hub to another that crosses the stage between two of its borders.
spec fn Layout.crossing(self, from: Int, entry: Border, exit: Border, to: Int) -> Int? {
  plus(
    plus(@hubs.most(from, entry.hub), @stage.most(entry.slot, exit.slot)),
    @hubs.most(exit.hub, to),
  )
}

spec fn Layout.is_reached(self, start: Timing, to: Int, time: Int) -> Bool {
  any from in 0..@hubs.size {
    is_within(plus(start.at(from), @hubs.most(from, to)), time)
      or any entry in @stage.scene.borders {
        any exit in @stage.scene.borders {
          is_within(plus(start.at(from), @crossing(from, entry, exit, to)), time)
        }
      }
  }
}

proof fn lowered_suits_hubs(layout: Layout, start: Timing) {
  last = layout.lowered(start)

  require layout.is_exact()

  claim layout.suits_hubs(last)
  claim every hub in 0..layout.hubs.size {
    last.at(hub) <= start.at(hub) and layout.is_reached(start, hub, last.at(hub))
  }

  (hubs, borders, count) = (layout.hubs.matrix(), layout.stage.scene.borders, layout.hubs.size)
  (first, staged, past) = (hubs.lowered(start), layout.on_stage(start), layout.past_stage(start))
  entered = Timing { times: borders.map(border => first.at(border.hub)) }
  lowered_is_kept(hubs, start)
  lowered_is_kept(hubs, past)
  lowered_is_kept(layout.border_matrix(), entered)
  prove every i, a in borders {
    entered.at(i) == first.at(a.hub) and staged.at(i) <= first.at(a.hub)
  }

  prove every i, a in borders {
    every j, b in borders {
      is_within(staged.gap(i, j), layout.stage.most(a.slot, b.slot))
    }
  }

  prove every i, a in borders { past.at(a.hub) == staged.at(i) }
  prove every hub in 0..count {
    past.at(hub) == first.at(hub) or any i in 0..borders.size { borders[i].hub == hub }
  }

  prove every hub in 0..count { past.at(hub) <= first.at(hub) }
  prove every hub in 0..count {
    every j, b in borders {
      is_within(staged.at(j), plus(past.at(hub), hubs.most(hub, b.hub)))
    }
  }

  prove every j, b in borders { last.at(b.hub) == staged.at(j) }
  prove every hub in 0..count {
    any from in 0..count { plus(start.at(from), hubs.most(from, hub)) == first.at(hub) }
  }

  prove every via in 0..count {
    every hub in 0..count {
      if plus(past.at(via), hubs.most(via, hub)) is some(time) {
        layout.is_reached(start, hub, time)
      }
    }
  } by {
    way_is_reached(layout, start, first, staged, past.at(via), via, hub)
  }
}

proof fn way_is_reached(
  layout: Layout,
  start: Timing,
  first: Timing,
  staged: Timing,
  time: Int,
  via: Int,
  to: Int,
) {
  (hubs, borders) = (layout.hubs, layout.stage.scene.borders)

  require hubs.is_closed(),
    0 <= via < hubs.size,
    0 <= to < hubs.size,
    every border in borders { border.hub < hubs.size }
  require every hub in 0..hubs.size {
    any from in 0..hubs.size { plus(start.at(from), hubs.most(from, hub)) == first.at(hub) }
  }

  require every j in 0..borders.size {
    any i in 0..borders.size {
      plus(first.at(borders[i].hub), layout.stage.most(borders[i].slot, borders[j].slot))
        == staged.at(j)
    }
  }

  require time == first.at(via)
    or any j in 0..borders.size { borders[j].hub == via and time == staged.at(j) }

  claim if plus(time, hubs.most(via, to)) is some(total) { layout.is_reached(start, to, total) }

  if plus(time, hubs.most(via, to)) is some(total) {
    prove every from in 0..hubs.size {
      every entry in borders {
        every exit in borders {
          if exit.hub == via
              and plus(
                plus(start.at(from), hubs.most(from, entry.hub)),
                layout.stage.most(entry.slot, exit.slot),
              ) == time {
            layout.is_reached(start, to, total)
          }
        }
      }
    } by {
      prove is_within(plus(start.at(from), layout.crossing(from, entry, exit, to)), total)
    }
  }
}

pub proof fn some_timing_is_allowed(layout: Layout) {
  require layout.is_ready()
  claim any timing: Timing { layout.allows(timing) }

  start = Timing { times: [] }
  lowered_suits_hubs(layout, start)
  hub_times_extend(layout, layout.lowered(start), layout.places.size, layout.places.size + 1, 0)
}

// The stage leaves room for the hubs' distances to one more of them.
proof fn tables_agree(layout: Layout, hub: Hub) {
  require layout.is_exact(), hub < layout.hubs.size
  claim any timing: Timing {
    layout.stage.has_room_for(layout.hubs, hub, layout.hub_node(hub), timing)
  }

  (start, count, size) = (Timing { times: [] }, layout.scenes.size, layout.places.size)
  hub_times = layout.lowered(start)
  lowered_suits_hubs(layout, start)
  scenes_extend(layout, hub_times, size, size + 1, 0, count + 1)
  prove every timing: Timing {
    if layout.is_extended(timing, hub_times, size, size + 1, 0, count + 1) {
      layout.stage.has_room_for(layout.hubs, hub, layout.hub_node(hub), timing)
    }
  } by {
    scene_keeps_its_rules(layout, count, timing)
    prove timing.at(layout.hub_node(hub)) == hub_times.at(hub)
    prove every border in layout.stage.scene.borders {
      border.hub < layout.hubs.size
        and timing.at(layout.stage.scene.node(border.slot)) == hub_times.at(border.hub)
    }
  }
}
