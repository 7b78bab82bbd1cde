// Why collecting one scene after another leaves the living nodes the same times.

part of layout

// A dead node is gone once it's loose.
pub spec fn Layout.lives(self, is_held: [Bool], node: Node) -> Bool {
  living(@places, is_held).get(node) != false
}

spec fn living(places: [Place], is_held: [Bool]) -> [Bool] {
  opaque

  claim result.size == is_held.size and every node, held in is_held {
    result[node] == (held or places.get(node) is not some(:loose))
  }

  range_list(0, is_held.size).map(node => is_held[node] or places.get(node) is not some(:loose))
}

spec fn Layout.is_placed(self, node: Node) -> Bool {
  @places.get(node) is some(place) and place is not :loose
}

spec fn Layout.is_anchored(self) -> Bool {
  every edge: Edge {
    if @has_rule(edge) { @is_placed(edge.from) and @is_placed(edge.to) }
  }
}

// Whether the living nodes can have just the same times as some earlier rules gave them. This
// survives `Outgrown`.
pub spec fn Layout.stands_for(self, first: [Edge], is_held: [Bool]) -> Bool {
  @places.size == is_held.size
    and @hub_nodes.size == @hub_graph.node_count()
    and @is_anchored()
    and (every timing: Timing {
      if keeps_all(timing, first) { @allows(timing) }
    })
    and every timing: Timing {
      if @allows(timing) {
        can_complete_moving(timing, unmarked(living(@places, is_held)), first)
      }
    }
}

spec fn Layout.is_collecting(self, first: [Edge], is_held: [Bool]) -> Bool {
  @is_ready() and @stage.is_empty() and @stands_for(first, is_held)
}

spec fn Layout.has_same_edges(self, before: Layout) -> Bool {
  @places == before.places
    and @hub_nodes == before.hub_nodes
    and identical(@hub_graph, before.hub_graph)
    and identical(@scenes, before.scenes)
    and identical(@stage.scene, before.stage.scene)
    and @carried == before.carried
}

proof fn tidy_is_anchored(layout: Layout) {
  require layout.is_tidy(), layout.carried.is_empty()
  claim layout.is_anchored()
}

proof fn stands_for_itself(layout: Layout, is_held: [Bool]) {
  require layout.is_ready(), is_held.size == layout.places.size
  claim layout.stands_for(layout.rules(), is_held)

  tidy_is_anchored(layout)
}

// `middle` means what the layout does, and is then collected in its turn.
pub proof fn collection_follows(
  layout: Layout,
  first: [Edge],
  is_held: [Bool],
  middle: [Edge],
  last: [Edge],
  is_kept: [Bool],
) {
  require layout.stands_for(first, is_held),
    is_collected(middle, last, [], is_kept),
    is_kept.size == is_held.size
  require every timing: Timing { keeps_all(timing, middle) == layout.allows(timing) }
  require every node, kept in is_kept {
    if kept { layout.lives(is_held, node) or mention(layout.rules(), node) }
  }

  claim is_collected(first, last, [], is_kept)

  numbering.thinned_is_collected(first, middle, last, living(layout.places, is_held), is_kept)
}

// Whether the hubs' table has each true distance, with nothing left for the stage to add.
spec fn Layout.has_true_table(self) -> Bool {
  can_be_met(@rules()) and every a in 0..@hubs.size {
    every b in 0..@hubs.size {
      is_most(@rules(), @hub_node(a), @hub_node(b), @hubs.most(a, b))
    }
  }
}

proof fn hub_times_are_possible(layout: Layout, hub_times: Timing) {
  require layout.is_ready(), layout.stage.is_empty(), layout.hubs.keeps(hub_times)
  claim any timing: Timing {
    layout.allows(timing) and layout.has_hub_times(timing, hub_times)
  }

  hub_times_extend(layout, hub_times, layout.places.size, layout.places.size + 1, 0)
}

proof fn table_is_true(layout: Layout) {
  require layout.is_ready(), layout.stage.is_empty()
  claim layout.has_true_table()

  some_timing_is_allowed(layout)
  prove every a in 0..layout.hubs.size {
    every b in 0..layout.hubs.size {
      every bound: Bound {
        rules_imply(layout.rules(), layout.hub_node(a), layout.hub_node(b), bound.most)
          == is_within(layout.hubs.most(a, b), bound.most)
      }
    }
  } by {
    stretched = layout.hubs.matrix().stretched(a, b, bound.most + 1)
    hub_times_are_possible(layout, stretched)
    prove every timing: Timing {
      if layout.allows(timing) {
        is_within(timing.gap(layout.hub_node(a), layout.hub_node(b)), layout.hubs.most(a, b))
      }
    }

    unfold rules_imply(layout.rules(), layout.hub_node(a), layout.hub_node(b), bound.most)
  }
}

spec fn Layout.is_at_rest(self) -> Bool {
  @is_tidy()
    and @hubs.is_exact()
    and @stage.is_exact()
    and @stage.is_empty()
    and @stranger is none
    and @carried.is_empty()
    and every scene in @scenes { scene.has_evidence() }
}

proof fn true_table_is_enough(layout: Layout) {
  require layout.is_at_rest(), layout.has_true_table()
  require every timing: Timing {
    if layout.allows(timing) { keeps_beaten(layout.scenes, timing, 1) }
  }

  claim layout.is_ready()

  prove every timing: Timing {
    if layout.allows(timing) { layout.hubs.keeps(picked(timing, layout.hub_nodes)) }
  } by {
    prove every a in 0..layout.hubs.size {
      every b in 0..layout.hubs.size {
        if layout.hubs.most(a, b) is some(most) {
          rules_imply(layout.rules(), layout.hub_node(a), layout.hub_node(b), as_bound(most))
        }
      }
    }
  }

  prove every number in 0..layout.scenes.size { is_told(layout.scenes[number], layout.hubs) } by {
    true_table_is_told(layout, number)
  }

  prove every a: Node {
    every b: Node {
      if layout.hub_graph.limit(a, b) is some(most) {
        max(a, b) < layout.hubs.size and is_within(layout.hubs.most(a, b), most)
      }
    }
  } by {
    if layout.hub_graph.limit(a, b) is some(most) {
      prove rules_imply(layout.rules(), layout.hub_node(a), layout.hub_node(b), as_bound(most))
    }
  }

  prove every timing: Timing {
    if layout.knows(timing) { layout.keeps_hub_rules(timing) }
  }

  beaten_links_add_nothing(layout)
}

proof fn border_distances_are_true(layout: Layout, number: Size) {
  scene = layout.scene(number)

  require layout.is_tidy(), layout.has_true_table(), number < layout.scenes.size

  claim has_true_distances(scene, layout.rules(), layout.hubs)
}

spec fn has_true_distances(scene: Scene, rules: [Edge], hubs: HubTable) -> Bool {
  every a in scene.borders {
    a.slot < scene.nodes.size and every b in scene.borders {
      is_most(rules, scene.node(a.slot), scene.node(b.slot), hubs.most(a.hub, b.hub))
    }
  }
}

proof fn true_distances_are_told(scene: Scene, rules: [Edge], hubs: HubTable) {
  require has_true_distances(scene, rules, hubs)
  require every timing: Timing {
    if keeps_all(timing, rules) { keeps_all(picked(timing, scene.nodes), scene.slot_rules()) }
  }

  claim is_told(scene, hubs)
}

proof fn true_distances_are_coded(
  scene: Scene,
  rules: [Edge],
  coded_rules: [Edge],
  codes: [Node],
  hubs: HubTable,
) {
  require has_true_distances(scene, rules, hubs), say_same(rules, coded_rules, codes)
  require every border in scene.borders { codes.get(scene.node(border.slot)) == Node(border.slot) }
  claim every a in scene.borders {
    every b in scene.borders {
      is_most(coded_rules, a.slot, b.slot, hubs.most(a.hub, b.hub))
    }
  }

  prove every a in scene.borders {
    every b in scene.borders {
      is_most(coded_rules, a.slot, b.slot, hubs.most(a.hub, b.hub))
    }
  } by {
    coding_keeps_most(
      rules,
      coded_rules,
      codes,
      scene.node(a.slot),
      scene.node(b.slot),
      hubs.most(a.hub, b.hub),
    )
  }
}

proof fn true_table_is_told(layout: Layout, number: Size) {
  scene = layout.scene(number)

  require layout.is_at_rest(), layout.has_true_table(), number < layout.scenes.size

  claim is_told(scene, layout.hubs)

  prove every timing: Timing {
    if keeps_all(timing, layout.rules()) {
      keeps_all(picked(timing, scene.nodes), scene.slot_rules())
    }
  } by {
    scene_keeps_its_rules(layout, number, timing)
  }

  border_distances_are_true(layout, number)
  true_distances_are_told(scene, layout.rules(), layout.hubs)
}

// The layout without one scene's links.
spec fn Layout.without(self, number: Size) -> Layout {
  opaque

  claim result.hub_nodes == @hub_nodes
    and identical(result.hub_graph, @hub_graph)
    and identical(result.stage, @stage)
    and result.carried == @carried
  claim result.scenes.size == @scenes.size and every other, scene in @scenes {
    identical(result.scenes[other], if other == number { Scene {} } else { scene })
  }

  Layout {
    ..self,
    scenes: if number < @scenes.size { @scenes.with_item_at(number, Scene {}) } else { @scenes },
  }
}

// Numbers a scene's nodes by their slots, and all the others from `max_slots` on.
spec fn Layout.slot_codes(self, number: Size) -> [Node] {
  opaque

  claim result.size == @places.size
    and every node, code in result { code == @slot_code(number, node) }

  range_list(0, @places.size).map(node => Node(@slot_code(number, node)))
}

spec fn Layout.slot_code(self, number: Size, node: Int) -> Int {
  if @places.get(node) is some(:inside(slot, its)) and its == number { return slot }
  if @places.get(node) is some(:hub(hub))
      and any border in @scene(number).borders { border.hub == hub } {
    return slot_of(@scene(number), hub)
  }

  max_slots + node
}

spec fn Layout.are_slot_codes(self, number: Size, codes: [Node]) -> Bool {
  scene = @scene(number)
  codes.size == @places.size
    and codes.all_distinct(code => code)
    and (every slot: Slot {
      if @is_member(scene, number, slot) { codes.get(scene.node(slot)) == Node(slot) }
    })
    and every node, code in codes {
      code >= max_slots or (@is_member(scene, number, code) and scene.node(code) == node)
    }
}

proof fn slot_codes_are_right(layout: Layout, number: Size) {
  (scene, codes) = (layout.scene(number), layout.slot_codes(number))

  require layout.is_tidy(), number < layout.scenes.size

  claim layout.are_slot_codes(number, codes)

  prove layout.is_scene(scene, number)
}

spec fn Layout.task(self, number: Size, is_held: [Bool]) -> Task {
  scene = @scene(number)
  Task {
    size: scene.nodes.size,
    links: scene.slot_rules(),
    others: renamed(@without(number).rules(), @slot_codes(number)),
    is_fixed: fixed_slots(scene, is_held),
    evidence: scene.evidence,
  }
}

spec fn fixed_slots(scene: Scene, is_held: [Bool]) -> [Bool] {
  opaque

  claim result.size == scene.nodes.size and every slot, is_fixed in result {
    is_fixed == (scene.is_border(slot) or is_held.get(scene.node(slot)) != false)
  }

  range_list(0, scene.nodes.size)
    .map(slot => scene.is_border(slot) or is_held.get(scene.node(slot)) != false)
}

spec fn Layout.is_outside(self, number: Size, node: Node) -> Bool {
  @is_placed(node) and if @places.get(node) is some(:inside(_, its)) { its != number }
}

proof fn others_are_outside(layout: Layout, number: Size) {
  rest = layout.without(number)

  require layout.is_tidy(),
    layout.carried.is_empty(),
    layout.stage.is_empty(),
    layout.stage.is_exact(),
    number < layout.scenes.size

  claim every rule in rest.rules() {
    layout.is_outside(number, rule.from) and layout.is_outside(number, rule.to)
  }

  prove every other in 0..layout.scenes.size {
    every edge: Edge {
      if rest.scenes[other].has_rule(edge) {
        layout.is_outside(number, edge.from) and layout.is_outside(number, edge.to)
      }
    }
  }
}

proof fn scene_and_rest_are_all(layout: Layout, number: Size) {
  (scene, rest) = (layout.scene(number), layout.without(number))

  require number < layout.scenes.size

  claim every timing: Timing {
    layout.allows(timing)
      == (rest.allows(timing)
        and scene.keeps(timing, scene.links)
        and scene.keeps(timing, scene.beaten))
  }
}

proof fn beaten_links_can_go(layout: Layout, number: Size) {
  (scene, rest) = (layout.scene(number), layout.without(number))

  require layout.is_ready(), number < layout.scenes.size

  claim every timing: Timing {
    layout.allows(timing) == (rest.allows(timing) and scene.keeps(timing, scene.links))
  }

  (kept, beaten) = (rest.rules() + scene.rules(scene.links), scene.rules(scene.beaten))
  some_timing_is_allowed(layout)
  scene_and_rest_are_all(layout, number)

  prove every timing: Timing { keeps_all(timing, kept + beaten) == layout.allows(timing) }
  prove every rule in beaten {
    rules_imply(kept + beaten, rule.from, rule.to, rule.weight - 1)
  } by {
    prove beaten.has(rule)
  }

  slack_rules_can_go(kept + beaten, kept)
}

proof fn task_says_same(layout: Layout, number: Size, is_held: [Bool]) {
  (scene, rest, codes, task) = (
    layout.scene(number),
    layout.without(number),
    layout.slot_codes(number),
    layout.task(number, is_held),
  )

  require layout.is_ready(), layout.stage.is_empty(), number < layout.scenes.size

  claim say_same(rest.rules(), task.others, codes)
    and say_same(layout.rules(), task.links + task.others, codes)

  slot_codes_are_right(layout, number)
  others_are_outside(layout, number)
  beaten_links_can_go(layout, number)
  renamed_says_same(rest.rules(), codes)
  prove every link in scene.links {
    codes.get(scene.node(link.from)) == Node(link.from)
      and codes.get(scene.node(link.to)) == Node(link.to)
  }

  prove every timing: Timing {
    every coded: Timing {
      if is_encoded(timing, coded, codes) {
        keeps_all(coded, task.links) == scene.keeps(timing, scene.links)
      }
    }
  }
}

proof fn task_is_right(layout: Layout, number: Size, is_held: [Bool]) {
  (scene, codes, task) =
    (layout.scene(number), layout.slot_codes(number), layout.task(number, is_held))

  require layout.is_ready(), layout.stage.is_empty(), number < layout.scenes.size

  claim task.is_for(scene, is_held, layout.hubs)

  others_are_outside(layout, number)
  task_says_same(layout, number, is_held)
  table_is_true(layout)
  prove layout.is_scene(scene, number)

  prove every rule in task.others {
    (rule.from >= max_slots or scene.is_border(rule.from))
      and (rule.to >= max_slots or scene.is_border(rule.to))
  } by {
    prove task.others.has(rule)
  }

  coding_keeps_possible(layout.rules(), task.links + task.others, codes)
  prove task.has_scene(scene)
  border_distances_are_true(layout, number)
  true_distances_are_coded(scene, layout.rules(), task.links + task.others, codes, layout.hubs)
}

spec fn is_placed_in(place: Place, node: Int, nodes: [Node], number: Int) -> Bool {
  match place {
    :loose => every other in nodes { other != node }
    :hub(_) => false
    :inside(slot, its) => its == number and nodes.get(slot) is some(found) and found == node
  }
}

// Whether the other scenes are as they were, and so are the hubs, but for any new ones.
spec fn Layout.differs_in(self, before: Layout, number: Size) -> Bool {
  @scenes.size == before.scenes.size
    and (every other in 0..@scenes.size {
      other == number or identical(@scenes[other], before.scenes[other])
    })
    and before.hub_nodes.is_prefix_of(@hub_nodes)
    and every a in 0..before.hub_nodes.size {
      every b in 0..before.hub_nodes.size { @hubs.most(a, b) == before.hubs.most(a, b) }
    }
}

spec fn Layout.has_replaced(
  self,
  before: Layout,
  number: Size,
  scene: Scene,
  hub_edges: [Edge],
) -> Bool {
  @scenes.size == before.scenes.size
    and (every other in 0..@scenes.size {
      identical(@scenes[other], if other == number { scene } else { before.scenes[other] })
    })
    and @hub_nodes == before.hub_nodes
    and identical(@hubs, before.hubs)
    and identical(@stage, before.stage)
    and @stranger == before.stranger
    and @carried == before.carried
    and @hub_graph.node_count() == before.hub_graph.node_count()
    and (every timing: Timing {
      allows(@hub_graph, timing)
        == (allows(before.hub_graph, timing) and keeps_all(timing, hub_edges))
    })
    and @places.size == before.places.size
    and every node, place in @places {
      if before.is_outside(number, node) {
        place == before.places[node]
      } else {
        is_placed_in(place, node, scene.nodes, number)
      }
    }
}

// The scene has only members, and those before `count` are hubs.
spec fn Layout.is_dissolving(self, number: Size, count: Int) -> Bool {
  scene = @scene(number)
  scene.beaten.is_empty()
    and (every link in scene.links { not scene.is_between_hubs(link) })
    and every slot in 0..scene.nodes.size {
      @is_member(scene, number, slot) and (slot >= count or scene.is_border(slot))
    }
}

// Whether a scene's links imply what the table has for one way between hubs.
spec fn Layout.is_detour(self, scene: Scene, edge: Edge) -> Bool {
  max(edge.from, edge.to) < @hub_nodes.size and every timing: Timing {
    if scene.keeps(timing, scene.links) {
      is_within(
        timing.gap(@hub_node(edge.from), @hub_node(edge.to)),
        @hubs.most(edge.from, edge.to),
      )
    }
  }
}

proof fn replaced_is_tidy(before: Layout, after: Layout, number: Size, remains: Remains) {
  (was, scene, origins) = (before.scene(number), remains.scene, remains.origins)

  require before.is_tidy(),
    before.stage.is_empty(),
    before.stage.is_exact(),
    number < before.scenes.size,
    is_part_of(scene, was, origins)
  require after.has_replaced(before, number, scene, remains.hub_edges)

  claim after.is_tidy() and after.is_dissolving(number, 0)
  claim every slot, origin in origins {
    before.is_member(was, number, origin)
      and before.slot_codes(number).get(scene.node(slot)) == origin
  }

  claim every node: Node {
    if after.is_placed(node) { before.is_placed(node) }
  }

  slot_codes_are_right(before, number)
  prove before.is_scene(was, number)

  prove every slot in 0..origins.size { after.is_member(scene, number, slot) }
}

proof fn remains_say_same(
  before: Layout,
  after: Layout,
  number: Size,
  remains: Remains,
  is_held: [Bool],
) {
  (was, scene, codes, task) =
    (before.scene(number), remains.scene, before.slot_codes(number), before.task(number, is_held))
  (rest, edges) = (before.without(number), remains.hub_edges)

  require before.is_ready(),
    before.stage.is_empty(),
    number < before.scenes.size,
    is_part_of(scene, was, remains.origins)
  require after.has_replaced(before, number, scene, edges),
    every edge in edges { is_between_borders(was, edge) }

  claim say_same(after.rules(), remains.rules(was, task), codes)

  replaced_is_tidy(before, after, number, remains)
  task_says_same(before, number, is_held)
  replaced_allows(before, after, number, scene, edges)
  prove every border in was.borders {
    border.hub < before.hub_nodes.size
      and codes.get(before.hub_node(border.hub)) == slot_of(was, border.hub)
  }

  prove every timing: Timing {
    every coded: Timing {
      if is_encoded(timing, coded, codes) {
        keeps_all(timing, after.rules()) == keeps_all(coded, remains.rules(was, task))
      }
    }
  } by {
    prove every slot, origin in remains.origins { coded.at(origin) == timing.at(scene.node(slot)) }
    prove keeps_moved(scene.links, remains.origins, coded) == scene.keeps(timing, scene.links)
    prove every border in was.borders {
      coded.at(slot_of(was, border.hub)) == picked(timing, before.hub_nodes).at(border.hub)
    }

    prove keeps_hub_edges(was, edges, coded) == keeps_all(picked(timing, before.hub_nodes), edges)
    prove keeps_all(coded, task.others) == rest.allows(timing)
  }
}

proof fn replaced_allows(before: Layout, after: Layout, number: Size, scene: Scene, edges: [Edge]) {
  rest = before.without(number)

  require after.has_replaced(before, number, scene, edges),
    number < before.scenes.size,
    scene.beaten.is_empty()

  claim every timing: Timing {
    after.allows(timing)
      == (rest.allows(timing)
        and scene.keeps(timing, scene.links)
        and keeps_all(picked(timing, before.hub_nodes), edges))
  }

  prove every timing: Timing {
    keeps_links(after.scenes, timing)
      == (keeps_links(rest.scenes, timing) and scene.keeps(timing, scene.links))
  }

  prove every timing: Timing {
    keeps_beaten(after.scenes, timing, 0) == keeps_beaten(rest.scenes, timing, 0)
  }
}

proof fn replaced_is_thinned(
  before: Layout,
  after: Layout,
  number: Size,
  remains: Remains,
  is_held: [Bool],
) {
  (was, scene, codes, task) =
    (before.scene(number), remains.scene, before.slot_codes(number), before.task(number, is_held))

  require before.is_ready(),
    before.stage.is_empty(),
    number < before.scenes.size,
    is_held.size == before.places.size
  require remains.is_left_of(was, before.hubs, task),
    after.has_replaced(before, number, scene, remains.hub_edges)

  claim is_thinned(before.rules(), after.rules(), living(after.places, is_held))

  (last, lives) = (remains.rules(was, task), living(after.places, is_held))
  replaced_is_tidy(before, after, number, remains)
  task_says_same(before, number, is_held)
  remains_say_same(before, after, number, remains, is_held)
  prove was.nodes.size <= max_slots
  prove every node, code in codes {
    if lives[node] { rules.remains(last, task.is_fixed, code) }
  } by {
    if code < max_slots and not was.is_border(code) and not is_held[node] {
      prove not before.is_outside(number, node)
        and after.places[node] is :inside(slot, _)
        and remains.origins.get(slot) == code
    }
  }

  coding_keeps_shrinking(
    before.rules(),
    after.rules(),
    task.links + task.others,
    last,
    codes,
    task.is_fixed,
    lives,
  )
}

proof fn thinned_is_ready(before: Layout, after: Layout, number: Size, is_held: [Bool]) {
  lives = living(after.places, is_held)

  require before.is_ready(),
    before.stage.is_empty(),
    after.is_at_rest(),
    after.differs_in(before, number),
    after.scene(number).beaten.is_empty()
  require after.hub_nodes == before.hub_nodes,
    is_held.size == after.places.size,
    is_thinned(before.rules(), after.rules(), lives)

  claim after.is_ready()

  table_is_true(before)
  prove every a in 0..after.hubs.size {
    every b in 0..after.hubs.size {
      is_most(after.rules(), after.hub_node(a), after.hub_node(b), after.hubs.most(a, b))
    }
  } by {
    numbering.thinning_keeps_most(
      before.rules(),
      after.rules(),
      lives,
      after.hub_node(a),
      after.hub_node(b),
      after.hubs.most(a, b),
    )
  }

  prove every other in 0..after.scenes.size {
    every link in after.scenes[other].beaten {
      rules_imply(
        after.rules(),
        after.scenes[other].node(link.from),
        after.scenes[other].node(link.to),
        link.weight - 1,
      )
    }
  } by {
    scene = after.scenes[other]
    prove after.is_link(scene, other, link) and after.is_scene(scene, other)
    prove identical(scene, before.scenes[other])
      and rules_imply(before.rules(), scene.node(link.from), scene.node(link.to), link.weight - 1)
    numbering.thinning_keeps_limit(
      before.rules(),
      after.rules(),
      lives,
      scene.node(link.from),
      scene.node(link.to),
      link.weight - 1,
    )
  }

  true_table_is_enough(after)
}

proof fn detours_are_implied(before: Layout, after: Layout, number: Size, remains: Remains) {
  (was, scene) = (before.scene(number), remains.scene)

  require before.is_scene(was, number),
    is_part_of(scene, was, remains.origins),
    after.hub_nodes == before.hub_nodes,
    identical(after.hubs, before.hubs),
    scene.has_evidence()
  require every timing: Timing {
    if keeps_moved(scene.links, remains.origins, timing) {
      scene_collector.keeps_detours(was, before.hubs, remains.detours, timing)
    }
  }

  require any timing: Timing { scene.keeps(timing, scene.links) }

  claim every detour in remains.detours { after.is_detour(scene, detour) }

  prove every origin in remains.origins { origin < was.nodes.size }
  prove every timing: Timing {
    every detour in remains.detours {
      if scene.keeps(timing, scene.links) {
        max(detour.from, detour.to) < after.hub_nodes.size
          and is_within(
            timing.gap(after.hub_node(detour.from), after.hub_node(detour.to)),
            after.hubs.most(detour.from, detour.to),
          )
      }
    }
  } by {
    prove keeps_moved(scene.links, remains.origins, picked(timing, was.nodes))
  }
}

proof fn scene_is_collected(
  before: Layout,
  after: Layout,
  number: Size,
  remains: Remains,
  is_held: [Bool],
  first: [Edge],
) {
  require before.is_collecting(first, is_held), number < before.scenes.size
  require remains.is_left_of(before.scene(number), before.hubs, before.task(number, is_held)),
    after.has_replaced(before, number, remains.scene, remains.hub_edges)
  claim after.is_collecting(first, is_held)
    and after.differs_in(before, number)
    and after.is_dissolving(number, 0)
  claim every detour in remains.detours { after.is_detour(remains.scene, detour) }

  replaced_is_tidy(before, after, number, remains)
  replaced_is_thinned(before, after, number, remains, is_held)
  thinned_is_ready(before, after, number, is_held)
  tidy_is_anchored(after)
  numbering.thinning_adds_up(
    first,
    before.rules(),
    after.rules(),
    living(before.places, is_held),
    living(after.places, is_held),
  )
  some_timing_is_allowed(after)
  detours_are_implied(before, after, number, remains)
}

proof fn promotion_changes_nothing(
  before: Layout,
  after: Layout,
  number: Size,
  slot: Slot,
  is_held: [Bool],
  first: [Edge],
) {
  require before.is_collecting(first, is_held),
    number < before.scenes.size,
    before.is_dissolving(number, slot),
    before.is_at(before.scene(number).node(slot), slot, number)
  require after.is_ready(), after.means_same(before), after.has_promoted(before, number, slot)
  claim after.is_collecting(first, is_held)
    and after.differs_in(before, number)
    and after.is_dissolving(number, slot + 1)

  (was, now) = (before.scene(number), after.scene(number))
  tidy_is_anchored(after)
  prove living(after.places, is_held) == living(before.places, is_held)
  prove if now.beaten.size > 0 { now.beaten.has(now.beaten[0]) }
}

proof fn dissolved_has_no_links(layout: Layout, number: Size) {
  scene = layout.scene(number)

  require layout.is_tidy(),
    number < layout.scenes.size,
    layout.is_dissolving(number, scene.nodes.size)

  claim scene.link_count() == 0
}

// A scene that has been collected either has no links, or has only held nodes that have links.
spec fn is_settled(scene: Scene, is_held: [Bool]) -> Bool {
  scene.beaten.is_empty()
    and (scene.links.is_empty() or every slot, node in scene.nodes {
      is_held.get(node) == true and any link in scene.links { link.from == slot or link.to == slot }
    })
}

// Whether a scene is behind a pass that has got as far as `count`.
spec fn is_passed(sizes: [Size], words: Int, count: Int, number: Int) -> Bool {
  sizes.get(number) is some(size) and size <= 64 * if number < count { words } else { words - 1 }
}

spec fn Layout.has_settled(
  self,
  sizes: [Size],
  words: Int,
  count: Int,
  is_held: [Bool],
  detours: [Edge],
) -> Bool {
  sizes.size == @scenes.size
    and (every number, scene in @scenes {
      if is_passed(sizes, words, count, number) { is_settled(scene, is_held) }
    })
    and every detour in detours {
      any number, scene in @scenes {
        is_passed(sizes, words, count, number) and @is_detour(scene, detour)
      }
    }
}

proof fn empty_scenes_are_settled(layout: Layout, sizes: [Size], is_held: [Bool]) {
  require layout.is_tidy(),
    sizes.size == layout.scenes.size,
    every number, scene in layout.scenes { sizes[number] == scene.nodes.size }
  claim layout.has_settled(sizes, 1, 0, is_held, []) and every size in sizes { size <= max_slots }
}

proof fn scene_is_settled(
  before: Layout,
  after: Layout,
  sizes: [Size],
  words: Int,
  number: Size,
  is_held: [Bool],
  earlier: [Edge],
  detours: [Edge],
) {
  require before.has_settled(sizes, words, number, is_held, earlier),
    after.differs_in(before, number),
    is_settled(after.scene(number), is_held)
  require number < sizes.size, 64 * (words - 1) < sizes[number] <= 64 * words
  require every detour in detours {
    earlier.has(detour) or after.is_detour(after.scene(number), detour)
  }

  claim after.has_settled(sizes, words, number + 1, is_held, detours)
}
