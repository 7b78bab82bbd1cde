// What a layout means, and why its tables stay true as edges are added.

part of layout

// Whether a timing keeps to all of the layout's edges.
pub spec fn Layout.allows(self, timing: Timing) -> Bool {
  @has_placed(timing) and keeps_all(timing, @carried)
}

spec fn Layout.has_placed(self, timing: Timing) -> Bool {
  @keeps_hub_rules(timing)
    and keeps_links(@scenes, timing)
    and keeps_beaten(@scenes, timing, 0)
    and @stage.scene.keeps(timing, @stage.scene.links)
    and @stage.scene.keeps(timing, @stage.scene.beaten)
}

spec fn Layout.hub_node(self, hub: Int) -> Node { @hub_nodes.get(hub) else 0 }

spec fn Layout.keeps_hub_rules(self, timing: Timing) -> Bool {
  allows(@hub_graph, picked(timing, @hub_nodes))
}

spec fn keeps_links(scenes: [Scene], timing: Timing) -> Bool {
  every scene in scenes { scene.keeps(timing, scene.links) }
}

spec fn keeps_beaten(scenes: [Scene], timing: Timing, margin: Int) -> Bool {
  every scene in scenes {
    every link in scene.beaten {
      timing.gap(scene.node(link.from), scene.node(link.to)) + margin <= link.weight
    }
  }
}

spec fn Layout.has_hub_rule(self, edge: Edge) -> Bool {
  any from in 0..@hub_graph.node_count() {
    any to in 0..@hub_graph.node_count() {
      @hub_graph.limit(from, to) == edge.weight
        and @hub_node(from) == edge.from
        and @hub_node(to) == edge.to
    }
  }
}

pub spec fn Layout.has_rule(self, edge: Edge) -> Bool {
  @has_hub_rule(edge)
    or (any scene in @scenes { scene.has_rule(edge) })
    or @stage.scene.has_rule(edge)
    or @carried.has(edge)
}

// Whether the two have the same nodes and allow the same timings. This survives `Outgrown`.
pub spec fn Layout.means_same(self, before: Layout) -> Bool {
  @places.size == before.places.size
    and @hub_nodes.size == @hub_graph.node_count()
    and every timing: Timing { @allows(timing) == before.allows(timing) }
}

// Whether a layout has taken on one more edge, or has rightly found that no timing keeps to it.
pub spec fn Layout.has_rule_added(self, before: Layout, edge: Edge, is_possible: Bool) -> Bool {
  @places.size == before.places.size and (if is_possible { @is_ready() }) and every timing: Timing {
    (is_possible and @allows(timing))
      == (before.allows(timing) and timing.gap(edge.from, edge.to) <= edge.weight)
  }
}

// What holds between calls, until one fails with `Outgrown` or finds a contradiction.
pub spec fn Layout.is_ready(self) -> Bool { @is_exact() and @carried.is_empty() }

spec fn Layout.is_exact(self) -> Bool {
  @is_tidy()
    and @has_stranger()
    and @hubs.is_exact()
    and @stage.is_exact()
    and @stage.knows(@hubs)
    and (every scene in @scenes { scene.has_evidence() and is_told(scene, @hubs) })
    and @is_sound()
    and @is_complete()
}

// The edges imply all that the tables say, and never reach a beaten link's limit.
spec fn Layout.is_sound(self) -> Bool {
  every timing: Timing {
    if @allows(timing) {
      @hubs.keeps(picked(timing, @hub_nodes))
        and @stage.keeps(timing)
        and keeps_beaten(@scenes, timing, 1)
    }
  }
}

// The edges that queries never look at add nothing to what they do look at.
spec fn Layout.is_complete(self) -> Bool {
  every timing: Timing {
    if @knows(timing) and keeps_all(timing, @carried) { @allows(timing) }
  }
}

spec fn Layout.knows(self, timing: Timing) -> Bool {
  @hubs.keeps(picked(timing, @hub_nodes))
    and @stage.keeps_hubs(picked(timing, @hub_nodes))
    and keeps_links(@scenes, timing)
    and @stage.scene.keeps(timing, @stage.scene.links)
}

// The table has each short cut that a finished scene makes between its hubs.
spec fn is_told(scene: Scene, hubs: HubTable) -> Bool {
  every a in scene.borders {
    every b in scene.borders {
      every bound: Bound {
        if rules_imply(scene.slot_rules(), a.slot, b.slot, bound.most) {
          is_within(hubs.most(a.hub, b.hub), bound.most)
        }
      }
    }
  }
}

// The stage's scene has the number after the finished ones'.
spec fn Layout.scene(self, number: Int) -> Scene { @scenes.get(number) else @stage.scene }

spec fn Layout.is_at(self, node: Int, slot: Int, number: Int) -> Bool {
  @places.get(node) is some(:inside(its_slot, its_scene))
    and its_slot == slot
    and its_scene == number
}

spec fn Layout.staged(self, node: Node) -> Slot? {
  if @places.get(node) is some(:inside(slot, number)) and number == @scenes.size {
    slot
  } else {
    none
  }
}

spec fn Layout.is_available(self, node: Node) -> Bool {
  if @places.get(node) is some(:inside(_, number)) { number == @scenes.size }
}

// `places` agrees with the hubs and the scenes, which share no node but hubs.
spec fn Layout.is_tidy(self) -> Bool {
  @hub_nodes.size == @hubs.size == @hub_graph.node_count()
    and (every hub, node in @hub_nodes { @places.get(node) is some(:hub(its)) and its == hub })
    and (every node, place in @places {
      match place {
        :loose => true
        :hub(hub) => @hub_nodes.get(hub) == node
        :inside(slot, number) => number <= @scenes.size and @scene(number).nodes.get(slot) == node
      }
    })
    and (every number, scene in @scenes { @is_scene(scene, number) and are_distinct(scene.links) })
    and @is_scene(@stage.scene, @scenes.size)
    and every slot in 0..@stage.scene.nodes.size { @is_member(@stage.scene, @scenes.size, slot) }
}

spec fn Layout.is_scene(self, scene: Scene, number: Int) -> Bool {
  scene.nodes.size <= max_slots
    and (every a in scene.borders {
      a.slot < scene.nodes.size
        and @hub_nodes.get(a.hub) == scene.node(a.slot)
        and every b in scene.borders { a.hub != b.hub or a.slot == b.slot }
    })
    and (every link in scene.links { @is_link(scene, number, link) })
    and every link in scene.beaten { @is_link(scene, number, link) }
}

spec fn Layout.is_link(self, scene: Scene, number: Int, link: Link) -> Bool {
  link.from != link.to
    and @is_member(scene, number, link.from)
    and @is_member(scene, number, link.to)
}

// A node that was carried out of a scene still has a slot there, but is no longer a member.
spec fn Layout.is_member(self, scene: Scene, number: Int, slot: Int) -> Bool {
  slot < scene.nodes.size and (scene.is_border(slot) or @is_at(scene.node(slot), slot, number))
}

spec fn Layout.has_stranger(self) -> Bool {
  if @stranger is some(slot) {
    scene = @stage.scene
    slot < scene.nodes.size and @staged(scene.node(slot)) == slot and every link in scene.links {
      (link.from != slot or scene.is_border(link.to))
        and (link.to != slot or scene.is_border(link.from))
    }
  }
}

spec fn Layout.has_only_hubs(self, count: Int) -> Bool {
  @is_tidy()
    and @hubs.is_exact()
    and @stage.is_exact()
    and @stage.is_empty()
    and @scenes.is_empty()
    and @carried.is_empty()
    and @stranger is none
    and (every node, place in @places { node < count or place is :loose })
    and (every timing: Timing { @hubs.keeps(timing) })
    and every from: Node {
      every to: Node { @hub_graph.limit(from, to) is none }
    }
}

spec fn allows_first(graph: Graph, count: Int, timing: Timing) -> Bool {
  every from in 0..count {
    every to in 0..count { is_within(timing.gap(from, to), graph.limit(from, to)) }
  }
}

spec fn keeps_along(
  graph: Graph,
  direction: Direction,
  node: Int,
  other: Int,
  timing: Timing,
) -> Bool {
  if direction == :outgoing {
    is_within(timing.gap(node, other), graph.limit(node, other))
  } else {
    is_within(timing.gap(other, node), graph.limit(other, node))
  }
}

spec fn Layout.is_on_same_scene(self, before: Layout) -> Bool {
  identical(@scenes, before.scenes)
    and @carried == before.carried
    and @hub_nodes == before.hub_nodes
    and @places.size == before.places.size
    and @hub_graph.node_count() == before.hub_graph.node_count()
    and every node: Node {
      if before.is_available(node) { @is_available(node) }
    }
}

spec fn Layout.has_same_rules(self, before: Layout) -> Bool {
  every timing: Timing { @has_placed(timing) == before.has_placed(timing) }
}

spec fn Layout.has_gained(
  self,
  before: Layout,
  from: Node,
  to: Node,
  weight: Int,
  is_possible: Bool,
) -> Bool {
  if is_possible {
    @is_exact() and every timing: Timing {
      @has_placed(timing) == (before.has_placed(timing) and timing.gap(from, to) <= weight)
        and if @knows(timing) { before.knows(timing) and timing.gap(from, to) <= weight }
    }
  } else {
    every timing: Timing {
      if before.allows(timing) { timing.gap(from, to) > weight }
    }
  }
}

spec fn Layout.has_staged(self, before: Layout, node: Node, slot: Slot) -> Bool {
  @has_gained(before, 0, 0, 0, true)
    and @stage.scene.nodes.get(slot) == node
    and @stage.scene.links == before.stage.scene.links
    and before.stage.scene.nodes.is_prefix_of(@stage.scene.nodes)
    and before.stage.scene.borders.is_prefix_of(@stage.scene.borders)
}

// Covers a new link, and also a new node, which is like a link from node 0 to itself.
proof fn stage_has_changed(before: Layout, after: Layout, from: Node, to: Node, weight: Int) {
  (was, now) = (before.stage, after.stage)

  require before.is_exact(), after.is_tidy(), after.has_stranger(), after.is_on_same_scene(before)
  require identical(after.hubs, before.hubs), identical(after.hub_graph, before.hub_graph)
  require now.is_exact(),
    now.knows(after.hubs),
    now.extends(was),
    was.scene.borders.is_prefix_of(now.scene.borders)
  require every timing: Timing {
    now.scene.keeps(timing, now.scene.links)
      == (was.scene.keeps(timing, was.scene.links) and timing.gap(from, to) <= weight)
  }

  require every timing: Timing {
    if was.keeps(timing)
        and now.keeps_table(after.hubs, timing)
        and timing.gap(from, to) <= weight {
      now.keeps(timing)
    }
  }

  claim after.has_gained(before, from, to, weight, true)

  prove every timing: Timing {
    if after.knows(timing) { before.knows(timing) }
  }

  prove every timing: Timing {
    if after.hubs.keeps(picked(timing, after.hub_nodes)) { now.keeps_table(after.hubs, timing) }
  }
}

proof fn hub_edge_is_added(before: Layout, after: Layout, from: Hub, to: Hub, weight: Step) {
  (was, now) = (before.stage, after.stage)
  (from_node, to_node) = (before.hub_node(from), before.hub_node(to))

  require before.is_exact(),
    after.is_on_same_scene(before),
    after.places == before.places,
    after.stranger == before.stranger
  require identical(now.scene, was.scene), now.is_exact(), max(from, to) < before.hubs.size
  require after.hubs.is_exact(), after.hubs.size == before.hubs.size
  require every timing: Timing {
    allows(after.hub_graph, timing)
      == (allows(before.hub_graph, timing) and timing.gap(from, to) <= weight)
  }

  require (identical(now, was)
      and identical(after.hubs, before.hubs)
      and is_within(before.hubs.most(from, to), weight))
    or (identical(now, was)
      and was.scene.nodes.is_empty()
      and after.hubs.has_edge(before.hubs, from, to, weight))
    or (identical(after.hubs, before.hubs) and any a in was.scene.borders {
      any b in was.scene.borders {
        a.hub == from
          and b.hub == to
          and now.has_limit(was, a.slot, b.slot, weight, true)
          and is_within(now.most(a.slot, b.slot), weight)
      }
    })

  claim after.has_gained(before, from_node, to_node, weight, true)

  prove after.is_tidy() and after.has_stranger()
  prove every a in 0..after.hubs.size {
    every b in 0..after.hubs.size { is_within(after.hubs.most(a, b), before.hubs.most(a, b)) }
  }

  prove now.knows(after.hubs) and every scene in after.scenes { is_told(scene, after.hubs) }
  prove every timing: Timing {
    after.has_placed(timing)
      == (before.has_placed(timing) and timing.gap(from_node, to_node) <= weight)
  }

  prove every timing: Timing {
    if after.knows(timing) {
      before.knows(timing) and timing.gap(from_node, to_node) <= weight
    }
  }

  prove every timing: Timing {
    if before.hubs.keeps(timing) and timing.gap(from, to) <= weight { after.hubs.keeps(timing) }
  }

  prove every timing: Timing {
    if was.keeps(timing) and timing.gap(from_node, to_node) <= weight { now.keeps(timing) }
  }

  prove after.is_sound() and after.is_complete()
}

proof fn carried_edges_are_placed(before: Layout, after: Layout) {
  require before.is_exact(), identical(after, Layout { ..before, carried: [] })
  require every timing: Timing {
    if before.has_placed(timing) or before.knows(timing) { keeps_all(timing, before.carried) }
  }

  claim after.is_ready() and after.means_same(before)
}

// The links of some scenes, or their beaten ones, as edges of the whole network.
spec fn rules_in(scenes: [Scene], are_beaten: Bool) -> [Edge] {
  opaque

  claim every edge: Edge {
    result.has(edge) == any scene in scenes {
      any link in (if are_beaten { scene.beaten } else { scene.links }) { scene.rule(link) == edge }
    }
  }

  claim every timing: Timing {
    keeps_all(timing, result)
      == if are_beaten { keeps_beaten(scenes, timing, 0) } else { keeps_links(scenes, timing) }
  }

  scene = scenes.last() else return []
  rules_in(scenes[..scenes.size - 1], are_beaten)
    + scene.rules(if are_beaten { scene.beaten } else { scene.links })
}

// Rules between hubs, as edges of the whole network.
spec fn renamed(rules: [Edge], nodes: [Node]) -> [Edge] {
  opaque

  claim every edge: Edge {
    result.has(edge) == any rule in rules {
      edge == Edge {
        from: nodes.get(rule.from) else 0,
        to: nodes.get(rule.to) else 0,
        weight: rule.weight,
      }
    }
  }

  claim if (every rule in rules { max(rule.from, rule.to) < nodes.size }) {
    every timing: Timing {
      keeps_all(timing, result) == keeps_all(picked(timing, nodes), rules)
    }
  }

  rules.map(rule => Edge {
    from: nodes.get(rule.from) else 0,
    to: nodes.get(rule.to) else 0,
    weight: rule.weight,
  })
}

// All of the layout's edges.
pub spec fn Layout.rules(self) -> [Edge] {
  opaque

  claim every edge: Edge { result.has(edge) == @has_rule(edge) }
  claim if @hub_nodes.size == @hub_graph.node_count() {
    every timing: Timing { keeps_all(timing, result) == @allows(timing) }
  }

  staged = @stage.scene
  renamed(rules_of(@hub_graph), @hub_nodes)
    + rules_in(@scenes, false)
    + rules_in(@scenes, true)
    + staged.rules(staged.links)
    + staged.rules(staged.beaten)
    + @carried
}

spec fn is_struck(before: Layout, after: Layout, carrying: Slot?) -> Bool {
  (staged, scene) = (before.stage.scene, after.scene(before.scenes.size))
  after.scenes.size == before.scenes.size + 1
    and identical(after.scenes[..before.scenes.size], before.scenes[..])
    and after.hub_nodes == before.hub_nodes
    and identical(after.hub_graph, before.hub_graph)
    and after.hubs.size == before.hubs.size
    and after.stage.is_exact()
    and after.stage.is_empty()
    and after.stranger is none
    and after.places.size == before.places.size
    and (every node, place in after.places {
      place
        == if carrying is some(slot) and staged.node(slot) == node {
          Place.loose
        } else {
          before.places[node]
        }
    })
    and scene.nodes == staged.nodes
    and scene.borders == staged.borders
    and scene.has_evidence()
    and are_distinct(scene.links)
    and (every link: Link {
      (scene.links.has(link) or scene.beaten.has(link))
        == (staged.links.has(link) and carrying != link.from and carrying != link.to)
    })
    and (every edge: Edge {
      after.carried.has(edge) == any link in staged.links {
        (carrying == link.from or carrying == link.to) and staged.rule(link) == edge
      }
    })
    and every link in scene.beaten {
      is_within(before.stage.most(link.from, link.to), link.weight - 1)
    }
}

proof fn scene_is_finished(before: Layout, after: Layout, carrying: Slot?) {
  (stage, scene) = (before.stage, after.scene(before.scenes.size))

  require before.is_ready(),
    carrying is none or carrying == before.stranger,
    is_struck(before, after, carrying)
  require stage.has_told(before.hubs, after.hubs),
    every a in stage.scene.borders {
      every b in stage.scene.borders { stage.is_told(after.hubs, a, b) }
    }

  claim after.is_exact() and after.means_same(before)
  claim every edge in after.carried {
    edge.from != edge.to and after.is_available(edge.from) and after.is_available(edge.to)
  }

  struck_is_tidy(before, after, carrying)
  struck_has_same_links(before, after, carrying)
  prove is_told(scene, after.hubs) by { stage_is_told(stage, scene, after.hubs) }
  prove every finished in after.scenes { finished.has_evidence() and is_told(finished, after.hubs) }
  prove every timing: Timing {
    if stage.keeps(timing) { stage.keeps_hubs(picked(timing, after.hub_nodes)) }
  }

  prove every timing: Timing {
    if before.allows(timing) { keeps_beaten(after.scenes, timing, 1) }
  }

  prove every timing: Timing {
    if after.knows(timing)
        and keeps_all(timing, after.carried)
        and scene.keeps(timing, scene.beaten) {
      before.knows(timing)
    }
  }

  some_timing_is_allowed(before)
  beaten_links_add_nothing(after)
}

proof fn struck_is_tidy(before: Layout, after: Layout, carrying: Slot?) {
  require before.is_tidy(),
    before.has_stranger(),
    carrying is none or carrying == before.stranger,
    is_struck(before, after, carrying)
  claim after.is_tidy()
  claim every edge in after.carried {
    edge.from != edge.to and after.is_available(edge.from) and after.is_available(edge.to)
  }

  prove after.is_scene(after.scene(before.scenes.size), before.scenes.size)
}

proof fn struck_has_same_links(before: Layout, after: Layout, carrying: Slot?) {
  (staged, scene) = (before.stage.scene, after.scene(before.scenes.size))

  require is_struck(before, after, carrying)

  claim every timing: Timing {
    staged.keeps(timing, staged.links)
      == (scene.keeps(timing, scene.links)
        and scene.keeps(timing, scene.beaten)
        and keeps_all(timing, after.carried))
  }

  claim every timing: Timing {
    keeps_links(after.scenes, timing)
      == (keeps_links(before.scenes, timing) and scene.keeps(timing, scene.links))
  }

  claim every timing: Timing {
    keeps_beaten(after.scenes, timing, 0)
      == (keeps_beaten(before.scenes, timing, 0) and scene.keeps(timing, scene.beaten))
  }

  prove every link in staged.links {
    scene.links.has(link) or scene.beaten.has(link) or after.carried.has(staged.rule(link))
  }
}

proof fn stage_is_told(stage: Stage, scene: Scene, hubs: HubTable) {
  require stage.is_exact(),
    scene.borders == stage.scene.borders,
    every link in scene.links { stage.scene.links.has(link) }
  require every a in scene.borders {
    every b in scene.borders { stage.is_told(hubs, a, b) }
  }

  claim is_told(scene, hubs)

  prove every a in scene.borders {
    every b in scene.borders {
      every bound: Bound {
        if rules_imply(scene.slot_rules(), a.slot, b.slot, bound.most) {
          is_within(hubs.most(a.hub, b.hub), bound.most)
        }
      }
    }
  } by {
    prove keeps_all(stage.matrix().stretched(a.slot, b.slot, bound.most + 1), scene.slot_rules())
  }
}

// If a layout is complete given its beaten links, it's complete without them.
proof fn beaten_links_add_nothing(layout: Layout) {
  require layout.hubs.is_exact(),
    layout.hubs.size == layout.hub_nodes.size,
    layout.stage.is_empty(),
    layout.is_sound(),
    any timing: Timing { layout.allows(timing) }
  require every timing: Timing {
    if layout.knows(timing)
        and keeps_all(timing, layout.carried)
        and keeps_beaten(layout.scenes, timing, 0) {
      layout.allows(timing)
    }
  }

  claim layout.is_complete()

  known = renamed(layout.hubs.matrix().rules(), layout.hub_nodes)
    + rules_in(layout.scenes, false)
    + layout.carried
  beaten = rules_in(layout.scenes, true)
  prove every timing: Timing {
    layout.hubs.matrix().keeps(timing) == layout.hubs.keeps(timing)
  }

  prove every timing: Timing {
    keeps_all(timing, known) == (layout.knows(timing) and keeps_all(timing, layout.carried))
  }

  prove every timing: Timing {
    keeps_all(timing, known + beaten)
      == (keeps_all(timing, known) and keeps_beaten(layout.scenes, timing, 0))
  }

  prove every rule in beaten {
    rules_imply(known + beaten, rule.from, rule.to, rule.weight - 1)
  } by {
    prove beaten.has(rule)
  }

  slack_rules_can_go(known + beaten, known)
}

spec fn are_ties(scene: Scene, slot: Slot, ties: [(Hub, RoundTrip)]) -> Bool {
  ties.size == scene.borders.size and every at, border in scene.borders {
    ties[at].0 == border.hub and is_shortest(ties[at].1, scene.slot_rules(), slot, border.slot)
  }
}

proof fn ties_are_allowed(layout: Layout, number: Size, slot: Slot, ties: [(Hub, RoundTrip)]) {
  scene = layout.scene(number)

  require layout.is_exact(), number < layout.scenes.size, are_ties(scene, slot, ties)

  claim layout.hubs.allows_ties(ties) and every tie in ties { tie.0 < layout.hubs.size }

  prove every i in 0..ties.size {
    every j in 0..ties.size {
      is_within(
        layout.hubs.most(ties[i].0, ties[j].0),
        plus(near(ties[i].1.back), near(ties[j].1.there)),
      )
    }
  } by {
    (a, b, rules) = (scene.borders[i], scene.borders[j], scene.slot_rules())
    (first, second) = (as_bound(ties[i].1.back), as_bound(ties[j].1.there))
    prove rules_imply(rules, a.slot, slot, first) and rules_imply(rules, slot, b.slot, second)
    prove rules_imply(rules, a.slot, b.slot, as_bound(first + second))
  }
}

// Whether a slot's node has become the newest hub, and its scene has lost its links between hubs.
spec fn Layout.has_promoted(self, before: Layout, number: Size, slot: Slot) -> Bool {
  (was, now, hub) = (before.scene(number), @scene(number), before.hubs.size)
  @scenes.size == before.scenes.size
    and (every other in 0..@scenes.size {
      other == number or identical(@scenes[other], before.scenes[other])
    })
    and identical(@stage, before.stage)
    and @stranger == before.stranger
    and @carried == before.carried
    and @hub_nodes == before.hub_nodes + [was.node(slot)]
    and @hubs.size == hub + 1 == @hub_graph.node_count()
    and hub < max_hubs
    and @places == before.places.with_item_at(was.node(slot), :hub(Hub(hub)))
    and now.nodes == was.nodes
    and now.borders == was.borders + [Border { slot, hub: Hub(hub) }]
    and identical(now.evidence, was.evidence)
    and (every link: Link {
      now.links.has(link) == (was.links.has(link) and not now.is_between_hubs(link))
    })
    and (every link: Link {
      now.beaten.has(link) == (was.beaten.has(link) and not now.is_between_hubs(link))
    })
    and every a in 0..hub {
      every b in 0..hub { @hubs.most(a, b) == before.hubs.most(a, b) }
    }
}

proof fn node_is_promoted(
  before: Layout,
  after: Layout,
  number: Size,
  slot: Slot,
  ties: [(Hub, RoundTrip)],
  edges: [Edge],
) {
  (was, now, hub) = (before.scene(number), after.scene(number), before.hubs.size)

  require before.is_ready(), number < before.scenes.size, before.is_at(was.node(slot), slot, number)
  require after.has_promoted(before, number, slot),
    are_distinct(now.links),
    are_ties(was, slot, ties)
  require after.hubs.is_exact(), after.hubs.has_hub(before.hubs, ties)
  require every timing: Timing {
    after.hubs.keeps(timing) == (before.hubs.keeps(timing) and keeps_ties(timing, Hub(hub), ties))
  }

  require every edge: Edge {
    edges.has(edge) == any link: Link {
      (was.links.has(link) or was.beaten.has(link))
        and now.is_between_hubs(link)
        and was.rule(link) == edge
    }
  }

  require every timing: Timing {
    after.keeps_hub_rules(timing) == (before.keeps_hub_rules(timing) and keeps_all(timing, edges))
  }

  claim after.is_ready() and after.means_same(before)

  promoted_is_tidy(before, after, number, slot)
  promoted_has_same_links(before, after, number, slot, edges)
  prove after.means_same(before)
  whole = Scene { ..was, borders: now.borders }
  new_hub_is_told(was, whole, before.hubs, after.hubs, slot, ties)
  prove implies_all(was.slot_rules(), now.slot_rules())
  prove is_told(now, after.hubs) and now.has_evidence()
  prove every scene in after.scenes { scene.has_evidence() and is_told(scene, after.hubs) }
  prove after.stage.knows(after.hubs)
  prove every timing: Timing {
    if before.allows(timing) {
      after.hubs.keeps(picked(timing, after.hub_nodes)) and keeps_beaten(after.scenes, timing, 1)
    }
  } by {
    promoted_is_sound(before, after, number, slot, ties, timing)
  }

  prove after.is_sound()
  prove every timing: Timing {
    if after.knows(timing) { before.knows(timing) }
  } by {
    promoted_knows_all(before, after, number, slot, timing)
  }
}

proof fn promoted_is_sound(
  before: Layout,
  after: Layout,
  number: Size,
  slot: Slot,
  ties: [(Hub, RoundTrip)],
  timing: Timing,
) {
  (was, now, hub) = (before.scene(number), after.scene(number), before.hubs.size)
  times = picked(timing, after.hub_nodes)

  require number < before.scenes.size,
    before.is_scene(was, number),
    before.is_at(was.node(slot), slot, number),
    slot < was.nodes.size
  require before.hub_nodes.size == hub,
    after.has_promoted(before, number, slot),
    are_ties(was, slot, ties)
  require after.hubs.keeps(times)
    == (before.hubs.keeps(times) and keeps_ties(times, Hub(hub), ties))
  require before.hubs.keeps(picked(timing, before.hub_nodes)),
    was.keeps(timing, was.links),
    keeps_beaten(before.scenes, timing, 1)

  claim after.hubs.keeps(times) and keeps_beaten(after.scenes, timing, 1)

  trips_are_kept(was, slot, ties, timing)

  prove every link in now.beaten { was.beaten.has(link) }
}

proof fn promoted_knows_all(
  before: Layout,
  after: Layout,
  number: Size,
  slot: Slot,
  timing: Timing,
) {
  (was, now, hub) = (before.scene(number), after.scene(number), before.hubs.size)
  (times, whole) = (picked(timing, after.hub_nodes), Scene { ..was, borders: now.borders })

  require number < before.scenes.size,
    before.is_at(was.node(slot), slot, number),
    after.has_promoted(before, number, slot)
  require before.hub_nodes.size == hub,
    after.is_scene(now, number),
    every border in before.stage.scene.borders { border.hub < hub }
  require is_told(whole, after.hubs), after.knows(timing)

  claim before.knows(timing)

  prove every other in 0..hub {
    times.at(other) == picked(timing, before.hub_nodes).at(other)
  }

  prove every link in was.links {
    rules_imply(whole.slot_rules(), link.from, link.to, as_bound(link.weight))
  }

  prove every link in was.links {
    every a in now.borders {
      every b in now.borders {
        if a.slot == link.from and b.slot == link.to {
          is_within(after.hubs.most(a.hub, b.hub), link.weight)
        }
      }
    }
  }

  prove every a in now.borders {
    every b in now.borders {
      is_within(timing.gap(was.node(a.slot), was.node(b.slot)), after.hubs.most(a.hub, b.hub))
    }
  }

  prove every link in was.links { now.links.has(link) or now.is_between_hubs(link) }
  prove was.keeps(timing, was.links)
}

proof fn promoted_is_tidy(before: Layout, after: Layout, number: Size, slot: Slot) {
  require before.is_tidy(),
    before.has_stranger(),
    number < before.scenes.size,
    before.is_at(before.scene(number).node(slot), slot, number)
  require after.has_promoted(before, number, slot), are_distinct(after.scene(number).links)
  claim after.is_tidy() and after.has_stranger()

  prove after.is_scene(after.scene(number), number)
}

proof fn promoted_has_same_links(
  before: Layout,
  after: Layout,
  number: Size,
  slot: Slot,
  edges: [Edge],
) {
  (was, now) = (before.scene(number), after.scene(number))

  require number < before.scenes.size,
    before.is_at(was.node(slot), slot, number),
    after.has_promoted(before, number, slot)
  require every edge: Edge {
    edges.has(edge) == any link: Link {
      (was.links.has(link) or was.beaten.has(link))
        and now.is_between_hubs(link)
        and was.rule(link) == edge
    }
  }

  claim every timing: Timing {
    (keeps_links(before.scenes, timing) and keeps_beaten(before.scenes, timing, 0))
      == (keeps_links(after.scenes, timing)
        and keeps_beaten(after.scenes, timing, 0)
        and keeps_all(timing, edges))
  }

  prove every link in was.links { now.links.has(link) or edges.has(was.rule(link)) }
  prove every link in was.beaten { now.beaten.has(link) or edges.has(was.rule(link)) }
}

proof fn new_hub_is_told(
  was: Scene,
  now: Scene,
  before: HubTable,
  after: HubTable,
  slot: Slot,
  ties: [(Hub, RoundTrip)],
) {
  require before.size < max_hubs,
    now.links == was.links,
    now.borders == was.borders + [Border { slot, hub: Hub(before.size) }]
  require was.has_evidence(),
    is_told(was, before),
    are_ties(was, slot, ties),
    every border in was.borders { border.hub < before.size }
  require before.is_closed(), after.has_hub(before, ties)
  claim is_told(now, after)
}

proof fn trips_are_kept(scene: Scene, slot: Slot, ties: [(Hub, RoundTrip)], timing: Timing) {
  require are_ties(scene, slot, ties), scene.keeps(timing, scene.links), slot < scene.nodes.size
  require (every link in scene.links { max(link.from, link.to) < scene.nodes.size }),
    every border in scene.borders { border.slot < scene.nodes.size }
  claim every at, border in scene.borders {
    keeps_trip(timing, scene.node(slot), scene.node(border.slot), ties[at].1)
  }

  prove every at, border in scene.borders {
    keeps_trip(timing, scene.node(slot), scene.node(border.slot), ties[at].1)
  } by {
    shortest_is_kept(scene.slot_rules(), picked(timing, scene.nodes), slot, border.slot, ties[at].1)
  }
}

spec fn keeps_trip(timing: Timing, from: Int, to: Int, trip: RoundTrip) -> Bool {
  is_within(timing.gap(from, to), near(trip.there))
    and is_within(timing.gap(to, from), near(trip.back))
}

proof fn shortest_is_kept(rules: [Edge], timing: Timing, from: Int, to: Int, trip: RoundTrip) {
  require is_shortest(trip, rules, from, to), keeps_all(timing, rules)
  claim keeps_trip(timing, from, to, trip)

  prove near(trip.there) is none or rules_imply(rules, from, to, as_bound(trip.there))
  prove near(trip.back) is none or rules_imply(rules, to, from, as_bound(trip.back))
}
