// Why collecting the hubs, and numbering what's left from 0, leaves the kept nodes the same times.

part of layout

spec fn Layout.is_all_settled(self, is_held: [Bool]) -> Bool {
  @is_ready()
    and @stage.is_empty()
    and is_held.size == @places.size
    and every scene in @scenes { is_settled(scene, is_held) }
}

// Numbers the hubs as their graph does, and all the other nodes after them.
spec fn Layout.hub_codes(self) -> [Node] {
  opaque

  claim result.size == @places.size and every node, place in @places {
    result[node] == if place is :hub(hub) { Int(hub) } else { @hub_nodes.size + node }
  }

  range_list(0, @places.size)
    .map(node => if @places[node] is :hub(hub) { Node(hub) } else { Node(@hub_nodes.size + node) })
}

// The scenes' links, as the hubs' collector knows them.
spec fn Layout.scene_edges(self) -> [Edge] { renamed(rules_in(@scenes, false), @hub_codes()) }

proof fn hub_codes_say_same(layout: Layout, is_held: [Bool]) {
  (codes, links) = (layout.hub_codes(), rules_in(layout.scenes, false))

  require layout.is_all_settled(is_held)

  claim codes.all_distinct(code => code)
    and every hub, node in layout.hub_nodes { codes.get(node) == hub }
  claim every rule in links {
    is_held.get(rule.from) == true and is_held.get(rule.to) == true
  }

  claim every timing: Timing {
    every coded: Timing {
      if is_encoded(timing, coded, codes) {
        keeps_all(coded, layout.scene_edges()) == keeps_links(layout.scenes, timing)
          and layout.allows(timing)
            == (allows(layout.hub_graph, coded) and keeps_links(layout.scenes, timing))
      }
    }
  }

  prove every number, scene in layout.scenes {
    every link in scene.links {
      is_held.get(scene.node(link.from)) == true and is_held.get(scene.node(link.to)) == true
    }
  } by {
    prove layout.is_link(scene, number, link)
  }

  prove every timing: Timing {
    every coded: Timing {
      if is_encoded(timing, coded, codes) {
        layout.keeps_hub_rules(timing) == allows(layout.hub_graph, coded)
      }
    }
  } by {
    prove every hub in 0..layout.hub_nodes.size {
      coded.at(hub) == picked(timing, layout.hub_nodes).at(hub)
    }
  }
}

proof fn table_can_guide(
  layout: Layout,
  guide: Guide,
  times: [Weight],
  is_held: [Bool],
  is_hub_held: [Bool],
  detours: [Edge],
) {
  (codes, others, hubs) = (layout.hub_codes(), layout.scene_edges(), layout.hubs)

  require layout.is_all_settled(is_held),
    every detour in detours {
      any scene in layout.scenes { layout.is_detour(scene, detour) }
    }

  require identical(guide.hubs, hubs),
    times.size == hubs.size,
    hubs.keeps(Timing { times: times.list() })
  require is_hub_held.size == hubs.size,
    every hub, node in layout.hub_nodes { is_held.get(node) == is_hub_held[hub] }
  require every timing: Timing {
    if (every detour in detours {
      is_within(timing.gap(detour.from, detour.to), hubs.most(detour.from, detour.to))
    }) {
      keeps_detours(hubs, guide.detours, timing)
    }
  }

  claim collector.can_guide(guide, layout.hub_graph, times, is_hub_held, others)

  hub_codes_say_same(layout, is_held)
  prove every rule in others {
    is_hub_held.get(rule.from) != false and is_hub_held.get(rule.to) != false
  }

  prove every coded: Timing {
    if allows(layout.hub_graph, coded) and keeps_all(coded, others) { hubs.keeps(coded) }
  } by {
    timing = decoded(coded, codes, coded)
    prove layout.allows(timing)
      and every hub in 0..hubs.size { coded.at(hub) == picked(timing, layout.hub_nodes).at(hub) }
    prove hubs.keeps(picked(timing, layout.hub_nodes))
  }

  prove every coded: Timing {
    if keeps_all(coded, others) { keeps_detours(hubs, guide.detours, coded) }
  } by {
    timing = decoded(coded, codes, coded)
    prove keeps_links(layout.scenes, timing)
      and every hub in 0..hubs.size { coded.at(hub) == timing.at(layout.hub_node(hub)) }
    prove every detour in detours {
      is_within(coded.gap(detour.from, detour.to), hubs.most(detour.from, detour.to))
    }
  }

  hub_times = Timing { times: times.list() }
  hub_times_are_possible(layout, hub_times)
  prove every timing: Timing {
    if layout.allows(timing) and layout.has_hub_times(timing, hub_times) {
      collector.is_evidence(encoded(timing, codes), layout.hub_graph, others, times)
    }
  }
}

// Whether the first few hubs are kept as their collector said, and the other nodes if they're held.
spec fn Layout.are_kept(self, is_held: [Bool], is_hub_kept: [Bool], is_kept: [Bool]) -> Bool {
  is_kept.size == @places.size == is_held.size and every node, place in @places {
    is_kept[node]
      == if place is :hub(hub) and hub < is_hub_kept.size {
        is_hub_kept[hub]
      } else {
        is_held[node]
      }
  }
}

spec fn linked_scenes(scenes: [Scene]) -> [Scene] {
  scenes.filter(scene => not scene.links.is_empty())
}

// What `is_tidy` says of the hubs and of scenes that have only members, without `places`.
spec fn has_shape(scenes: [Scene], hub_nodes: [Node], node_count: Int) -> Bool {
  hub_nodes.all_distinct(node => node)
    and (every node in hub_nodes { node < node_count })
    and (every scene in scenes { is_shaped(scene, hub_nodes, node_count) })
    and every j in 0..scenes.size {
      every i in 0..j { are_apart(scenes[i], scenes[j]) }
    }
}

spec fn is_shaped(scene: Scene, hub_nodes: [Node], node_count: Int) -> Bool {
  scene.nodes.size <= max_slots
    and scene.nodes.all_distinct(node => node)
    and scene.beaten.is_empty()
    and are_distinct(scene.links)
    and (every border in scene.borders {
      border.slot < scene.nodes.size and hub_nodes.get(border.hub) == scene.node(border.slot)
    })
    and (every link in scene.links {
      link.from != link.to and max(link.from, link.to) < scene.nodes.size
    })
    and every slot, node in scene.nodes {
      node < node_count and (scene.is_border(slot) or not hub_nodes.has(node))
    }
}

spec fn are_apart(a: Scene, b: Scene) -> Bool {
  opaque
  every slot, node in b.nodes { b.is_border(slot) or not a.nodes.has(node) }
}

spec fn can_renumber(
  scenes: [Scene],
  hub_nodes: [Node],
  is_kept: [Bool],
  is_hub_kept: [Bool],
) -> Bool {
  has_shape(scenes, hub_nodes, is_kept.size)
    and is_hub_kept.size == hub_nodes.size <= max_hubs
    and (every hub, node in hub_nodes { is_kept[node] == is_hub_kept[hub] })
    and every scene in scenes {
      every node in scene.nodes { is_kept.get(node) == true }
    }
}

proof fn settled_scene_is_shaped(layout: Layout, number: Size, is_held: [Bool]) {
  scene = layout.scene(number)

  require layout.is_tidy(),
    number < layout.scenes.size,
    is_settled(scene, is_held),
    not scene.links.is_empty()

  claim is_shaped(scene, layout.hub_nodes, layout.places.size)
    and every slot in 0..scene.nodes.size { layout.is_member(scene, number, slot) }

  slot_codes_are_right(layout, number)
}

proof fn kept_scenes_have_shape(
  layout: Layout,
  is_held: [Bool],
  is_hub_kept: [Bool],
  is_kept: [Bool],
) {
  (scenes, linked) = (layout.scenes, linked_scenes(layout.scenes))

  require layout.is_tidy(),
    layout.hubs.is_exact(),
    every scene in scenes { is_settled(scene, is_held) }
  require layout.are_kept(is_held, is_hub_kept, is_kept),
    is_hub_kept.size == layout.hub_nodes.size,
    is_subset(is_held, is_kept)

  claim can_renumber(linked, layout.hub_nodes, is_kept, is_hub_kept)

  prove every number, scene in scenes {
    scene.links.is_empty()
      or (is_shaped(scene, layout.hub_nodes, is_kept.size)
        and every slot in 0..scene.nodes.size { layout.is_member(scene, number, slot) })
  } by {
    if not scene.links.is_empty() { settled_scene_is_shaped(layout, number, is_held) }
  }

  prove every j in 0..scenes.size {
    every i in 0..j {
      scenes[i].links.is_empty() or scenes[j].links.is_empty() or are_apart(scenes[i], scenes[j])
    }
  }
}

spec fn is_renamed(was: Scene, now: Scene, is_kept: [Bool], is_hub_kept: [Bool]) -> Bool {
  now.links == was.links
    and now.beaten == was.beaten
    and identical(now.evidence, was.evidence)
    and now.nodes.size == was.nodes.size
    and now.borders.size == was.borders.size
    and (every slot, node in was.nodes { now.nodes[slot] == new_number(is_kept, node) })
    and every at, border in was.borders {
      now.borders[at].slot == border.slot
        and now.borders[at].hub == new_number(is_hub_kept, border.hub)
    }
}

proof fn renumbering_keeps_shape(
  before: [Scene],
  after: [Scene],
  old_hubs: [Node],
  hub_nodes: [Node],
  is_kept: [Bool],
  is_hub_kept: [Bool],
  kept_hubs: [Node],
) {
  require can_renumber(before, old_hubs, is_kept, is_hub_kept), lists_kept(is_hub_kept, kept_hubs)
  require after.size == before.size,
    every number, scene in before { is_renamed(scene, after[number], is_kept, is_hub_kept) }
  require hub_nodes.size == kept_hubs.size,
    every at, hub in kept_hubs { hub_nodes[at] == new_number(is_kept, old_hubs[hub]) }
  claim has_shape(after, hub_nodes, is_kept.count(kept => kept))

  kept = kept_nodes(is_kept)
  prove every number, now in after {
    every slot, node in now.nodes {
      kept.get(node) == before[number].nodes[slot]
        and now.is_border(slot) == before[number].is_border(slot)
    }
  }

  prove every number, now in after { is_shaped(now, hub_nodes, kept.size) } by {
    was = before[number]
    prove is_renamed(was, now, is_kept, is_hub_kept) and is_shaped(was, old_hubs, is_kept.size)
  }

  prove every j in 0..after.size {
    every i in 0..j { are_apart(after[i], after[j]) }
  }
}

// The first few hubs, and the nodes of the first few scenes, have their places.
spec fn Layout.has_places(self, hub_count: Int, scene_count: Int) -> Bool {
  (every hub, node in @hub_nodes {
    hub >= hub_count or (@places.get(node) is some(:hub(its)) and its == hub)
  })
    and (every node, place in @places {
      match place {
        :loose => true
        :hub(hub) => @hub_nodes.get(hub) == node
        :inside(slot, number) => number < scene_count and @scene(number).nodes.get(slot) == node
      }
    })
    and every number, scene in @scenes {
      number >= scene_count or every slot in 0..scene.nodes.size { @is_member(scene, number, slot) }
    }
}

// The hubs' graph has its new numbers already.
spec fn Layout.can_compact(self, is_kept: [Bool], is_hub_kept: [Bool]) -> Bool {
  @hubs.is_exact()
    and @hubs.size == is_hub_kept.size
    and @stage.is_empty()
    and @stage.is_exact()
    and @hub_graph.node_count() == is_hub_kept.count(kept => kept)
    and can_renumber(linked_scenes(@scenes), @hub_nodes, is_kept, is_hub_kept)
}

spec fn Layout.has_compacted(self, before: Layout, is_kept: [Bool], is_hub_kept: [Bool]) -> Bool {
  (linked, kept_hubs) = (linked_scenes(before.scenes), kept_nodes(is_hub_kept))
  @places.size == is_kept.count(kept => kept)
    and @hubs.is_exact()
    and @hub_nodes.size == kept_hubs.size
    and (every a, from in kept_hubs {
      @hub_nodes[a] == new_number(is_kept, before.hub_node(from))
        and every b, to in kept_hubs { @hubs.most(a, b) == before.hubs.most(from, to) }
    })
    and @scenes.size == linked.size
    and every number, scene in linked { is_renamed(scene, @scenes[number], is_kept, is_hub_kept) }
}

proof fn compacted_allows(
  before: Layout,
  after: Layout,
  is_kept: [Bool],
  is_hub_kept: [Bool],
  timing: Timing,
  smaller: Timing,
) {
  linked = linked_scenes(before.scenes)

  require after.has_compacted(before, is_kept, is_hub_kept),
    can_renumber(linked, before.hub_nodes, is_kept, is_hub_kept)
  require after.stage.is_empty(),
    after.stage.is_exact(),
    after.carried.is_empty(),
    is_renumbered(timing, smaller, is_kept)

  claim after.allows(smaller)
    == (after.keeps_hub_rules(smaller) and keeps_links(before.scenes, timing))
  claim every hub, node in before.hub_nodes {
    if is_hub_kept[hub] {
      picked(smaller, after.hub_nodes).at(new_number(is_hub_kept, hub)) == timing.at(node)
    }
  }

  prove every number, was in linked {
    now = after.scenes[number]
    now.beaten.is_empty() and now.keeps(smaller, now.links) == was.keeps(timing, was.links)
  }
}

spec fn Layout.has_collected_hubs(
  self,
  before: Layout,
  is_held: [Bool],
  is_hub_kept: [Bool],
  is_kept: [Bool],
) -> Bool {
  before.is_all_settled(is_held)
    and before.are_kept(is_held, is_hub_kept, is_kept)
    and can_renumber(linked_scenes(before.scenes), before.hub_nodes, is_kept, is_hub_kept)
    and is_collected(
      rules_of(before.hub_graph),
      rules_of(@hub_graph),
      before.scene_edges(),
      is_hub_kept,
    )
    and @is_tidy()
    and @has_compacted(before, is_kept, is_hub_kept)
    and identical(@stage, before.stage)
    and @stranger == before.stranger
    and @carried == before.carried
}

proof fn hub_timing_is_collected(
  before: Layout,
  after: Layout,
  is_held: [Bool],
  is_hub_kept: [Bool],
  is_kept: [Bool],
  timing: Timing,
  smaller: Timing,
) {
  require after.has_collected_hubs(before, is_held, is_hub_kept, is_kept),
    is_renumbered(timing, smaller, is_kept)
  claim if before.allows(timing) { after.allows(smaller) }
  claim if after.allows(smaller) {
    any whole: Timing { brings_back(whole, timing, before.rules(), [], is_kept) }
  }

  (codes, others, hub_times) =
    (before.hub_codes(), before.scene_edges(), picked(smaller, after.hub_nodes))
  (coded, was, now) =
    (encoded(timing, codes), rules_of(before.hub_graph), rules_of(after.hub_graph))
  hub_codes_say_same(before, is_held)
  compacted_allows(before, after, is_kept, is_hub_kept, timing, smaller)
  prove is_encoded(timing, coded, codes) and is_renumbered(coded, hub_times, is_hub_kept)
  numbering.timing_is_collected(was, now, others, is_hub_kept, coded, hub_times)
  prove every node, code in codes {
    if is_kept[node] { is_hub_kept.get(code) != false }
  }

  prove every whole: Timing {
    if brings_back(whole, coded, was, others, is_hub_kept) {
      brings_back(decoded(whole, codes, timing), timing, before.rules(), [], is_kept)
    }
  } by {
    prove before.allows(decoded(whole, codes, timing))
  }
}

proof fn hubs_are_collected(
  before: Layout,
  after: Layout,
  is_held: [Bool],
  is_hub_kept: [Bool],
  is_kept: [Bool],
) {
  require after.has_collected_hubs(before, is_held, is_hub_kept, is_kept)
  claim after.is_ready() and is_collected(before.rules(), after.rules(), [], is_kept)

  (was, now) = (before.rules(), after.rules())
  prove every timing: Timing {
    every smaller: Timing {
      if is_renumbered(timing, smaller, is_kept) {
        (if keeps_all(timing, was) { keeps_all(smaller, now) })
          and if keeps_all(smaller, now) {
            any whole: Timing { brings_back(whole, timing, was, [], is_kept) }
          }
      }
    }
  } by {
    hub_timing_is_collected(before, after, is_held, is_hub_kept, is_kept, timing, smaller)
  }

  collected_is_ready(before, after, is_held, is_hub_kept, is_kept)
}

proof fn collected_is_ready(
  before: Layout,
  after: Layout,
  is_held: [Bool],
  is_hub_kept: [Bool],
  is_kept: [Bool],
) {
  require after.has_collected_hubs(before, is_held, is_hub_kept, is_kept),
    is_collected(before.rules(), after.rules(), [], is_kept)
  claim after.is_ready()

  (linked, kept_hubs) = (linked_scenes(before.scenes), kept_nodes(is_hub_kept))
  table_is_true(before)
  numbering.collecting_keeps_possible(before.rules(), after.rules(), is_kept, kept_nodes(is_kept))
  prove every a in 0..after.hubs.size {
    every b in 0..after.hubs.size {
      is_most(after.rules(), after.hub_node(a), after.hub_node(b), after.hubs.most(a, b))
    }
  } by {
    numbering.collecting_keeps_most(
      before.rules(),
      after.rules(),
      is_kept,
      kept_nodes(is_kept),
      before.hub_node(kept_hubs[a]),
      before.hub_node(kept_hubs[b]),
      after.hubs.most(a, b),
    )
  }

  prove every number, scene in after.scenes {
    scene.has_evidence() and scene.beaten.is_empty()
  } by {
    prove is_renamed(linked[number], scene, is_kept, is_hub_kept) and linked[number].has_evidence()
  }

  true_table_is_enough(after)
}
