// Why collecting a scene leaves the rest of the network, and its own held nodes, the same times.

part of scene_collector

// A scene's place in the network, by its slots. `others` are all the rules that aren't its links,
// where a node that isn't in the scene has a number past the last slot. A slot is fixed if its node
// is a hub or is held.
pub spec data Task {
  size: Size = 0,
  links: List<Edge> = [],
  others: List<Edge> = [],
  is_fixed: List<Bool> = [],
  evidence: Timing = Timing { times: [] },
}

pub spec fn Task.is_for(self, scene: Scene, is_held: [Bool], hubs: HubTable) -> Bool {
  @has_scene(scene) and @has_table(scene, hubs) and every slot in 0..@size {
    @is_fixed[slot] == (scene.is_border(slot) or is_held.get(scene.node(slot)) != false)
  }
}

pub spec fn Task.has_scene(self, scene: Scene) -> Bool {
  @size == scene.nodes.size == @is_fixed.size
    and @links == scene.slot_rules()
    and identical(@evidence, scene.evidence)
    and scene.has_evidence()
    and are_distinct(scene.links)
    and can_be_met(@links + @others)
    and (every link in scene.links { link.from != link.to and max(link.from, link.to) < @size })
    and (every a in scene.borders {
      a.slot < @size
        and @is_fixed[a.slot]
        and every b in scene.borders { (a.slot == b.slot) == (a.hub == b.hub) }
    })
    and every node: Node {
      if mention(@others, node) { node >= max_slots or scene.is_border(node) }
    }
}

// The hubs' table has the true distances between the scene's hubs.
pub spec fn Task.has_table(self, scene: Scene, hubs: HubTable) -> Bool {
  hubs.is_exact() and every a in scene.borders {
    a.hub < hubs.size and every b in scene.borders {
      is_most(@links + @others, a.slot, b.slot, hubs.most(a.hub, b.hub))
    }
  }
}

pub spec fn Remains.is_left_of(self, before: Scene, hubs: HubTable, task: Task) -> Bool {
  is_part_of(@scene, before, @origins)
    and @scene.has_evidence()
    and (every edge in @hub_edges { edge.from != edge.to and is_between_borders(before, edge) })
    and shrinks(task.links + task.others, @rules(before, task), task.is_fixed)
    and every timing: Timing {
      if keeps_moved(@scene.links, @origins, timing) {
        keeps_detours(before, hubs, @detours, timing)
      }
    }
}

// Whether a scene has some of another's linked nodes, and no link that's between hubs or beaten.
pub spec fn is_part_of(scene: Scene, before: Scene, origins: [Node]) -> Bool {
  scene.nodes.size == origins.size <= max_slots
    and scene.beaten.is_empty()
    and are_distinct(scene.links)
    and origins.all_distinct(slot => slot)
    and (every slot, origin in origins {
      scene.nodes[slot] == before.node(origin)
        and mention(before.slot_rules(), origin)
        and scene.is_border(slot) == before.is_border(origin)
        and any link in scene.links { link.from == slot or link.to == slot }
    })
    and (every border in scene.borders {
      any was in before.borders {
        was.hub == border.hub and origins.get(border.slot) == Node(was.slot)
      }
    })
    and every link in scene.links {
      link.from != link.to
        and max(link.from, link.to) < origins.size
        and not scene.is_between_hubs(link)
    }
}

pub spec fn is_between_borders(scene: Scene, edge: Edge) -> Bool {
  (any border in scene.borders { border.hub == edge.from })
    and any border in scene.borders { border.hub == edge.to }
}

pub spec fn keeps_moved(links: [Link], origins: [Node], timing: Timing) -> Bool {
  every link in links {
    timing.gap(origins.get(link.from) else 0, origins.get(link.to) else 0) <= link.weight
  }
}

pub spec fn keeps_hub_edges(scene: Scene, edges: [Edge], timing: Timing) -> Bool {
  every edge in edges {
    timing.gap(slot_of(scene, edge.from), slot_of(scene, edge.to)) <= edge.weight
  }
}

pub spec fn keeps_detours(scene: Scene, hubs: HubTable, detours: [Edge], timing: Timing) -> Bool {
  every edge in detours {
    is_between_borders(scene, edge)
      and is_within(
        timing.gap(slot_of(scene, edge.from), slot_of(scene, edge.to)),
        hubs.most(edge.from, edge.to),
      )
  }
}

pub spec fn slot_of(scene: Scene, hub: Node) -> Node {
  opaque

  claim if (any border in scene.borders { border.hub == hub }) {
    any border in scene.borders { border.hub == hub and border.slot == result }
  }

  scene.borders.first_where(border => border.hub == hub)?.slot else 0
}

// All the rules once the scene is collected, by its old slots.
pub spec fn Remains.rules(self, before: Scene, task: Task) -> [Edge] {
  opaque

  claim every timing: Timing {
    keeps_all(timing, result)
      == (keeps_moved(@scene.links, @origins, timing)
        and keeps_hub_edges(before, @hub_edges, timing)
        and keeps_all(timing, task.others))
  }

  claim every node: Node {
    mention(result, node)
      == ((any link in @scene.links {
        (@origins.get(link.from) else 0) == node or (@origins.get(link.to) else 0) == node
      })
        or (any edge in @hub_edges {
          slot_of(before, edge.from) == node or slot_of(before, edge.to) == node
        })
        or mention(task.others, node))
  }

  @scene.links.map(link => Edge {
    from: @origins.get(link.from) else 0,
    to: @origins.get(link.to) else 0,
    weight: link.weight,
  })
    + slot_edges(before, @hub_edges)
    + task.others
}

spec fn slot_edges(scene: Scene, edges: [Edge]) -> [Edge] {
  claim every timing: Timing {
    keeps_all(timing, result) == keeps_hub_edges(scene, edges, timing)
  }

  claim every node: Node {
    mention(result, node) == any edge in edges {
      slot_of(scene, edge.from) == node or slot_of(scene, edge.to) == node
    }
  }

  edges.map(edge => Edge { ..edge, from: slot_of(scene, edge.from), to: slot_of(scene, edge.to) })
}

spec fn is_part<words>(part: Slots<words>, all: Slots<words>) -> Bool {
  every slot: Slot {
    if part.holds(slot) { all.holds(slot) }
  }
}

spec fn is_done<words>(all: Slots<words>, rest: Slots<words>, slot: Int) -> Bool {
  all.holds(slot) and not rest.holds(slot)
}

spec fn SceneCollector.limit(self, from: Int, to: Int) -> Int? {
  if 0 <= from < min(@task.size, max_slots) and 0 <= to < max_slots and @outgoing[from].holds(to) {
    Int(@weights[from][to])
  } else {
    none
  }
}

spec fn SceneCollector.is_linked(self, slot: Int) -> Bool {
  any other: Slot {
    @limit(slot, other) is not none or @limit(other, slot) is not none
  }
}

spec fn SceneCollector.are_slots(self, slots: Slots<words>) -> Bool {
  every slot: Slot {
    if slots.holds(slot) { slot < @task.size }
  }
}

spec fn SceneCollector.are_dead(self, slots: Slots<words>) -> Bool {
  every slot: Slot {
    if slots.holds(slot) { slot < @task.size and @task.is_fixed.get(slot) == false }
  }
}

// The two sets of bits agree, and stay within the scene.
spec fn SceneCollector.is_tidy(self) -> Bool {
  @task.size <= 64 * words <= max_slots and every a: Slot {
    every b: Slot {
      (if a < @task.size and @outgoing[a].holds(b) {
        b < @task.size and a != b and @incoming[b].holds(a)
      })
        and if b < @task.size and @incoming[b].holds(a) { a < @task.size and @outgoing[a].holds(b) }
    }
  }
}

spec fn SceneCollector.keeps(self, timing: Timing) -> Bool {
  every a: Slot {
    every b: Slot { is_within(timing.gap(a, b), @limit(a, b)) }
  }
}

spec fn SceneCollector.matrix(self) -> Matrix {
  opaque

  claim result.size == max_slots and every a: Slot {
    every b: Slot { result.most(a, b) == @limit(a, b) }
  }

  Matrix {
    size: max_slots,
    rows: range_list(0, max_slots).map(a => range_list(0, max_slots).map(b => @limit(a, b))),
  }
}

// The links that there are now, and the rest of the network's rules.
spec fn SceneCollector.rules(self) -> [Edge] {
  opaque

  claim every timing: Timing {
    keeps_all(timing, result) == (@keeps(timing) and keeps_all(timing, @task.others))
  }

  claim every edge: Edge {
    result.has(edge) == (@limit(edge.from, edge.to) == Int(edge.weight) or @task.others.has(edge))
  }

  claim every node: Node {
    mention(result, node) == (@is_linked(node) or mention(@task.others, node))
  }

  @matrix().rules() + @task.others
}

spec fn SceneCollector.is_under_way(self) -> Bool {
  @is_tidy()
    and @keeps(@task.evidence)
    and can_be_met(@task.links + @task.others)
    and (every node: Node {
      if mention(@task.others, node) { @task.is_fixed.get(node) != false }
    })
    and (every slot: Slot {
      if @is_linked(slot) { mention(@task.links, slot) }
    })
    and shrinks(@task.links + @task.others, @rules(), @task.is_fixed)
}

spec fn SceneCollector.links_no_more(self, before: SceneCollector<words>) -> Bool {
  every slot: Slot {
    if @is_linked(slot) { before.is_linked(slot) }
  }
}

spec fn SceneCollector.has_links(self, links: [Link]) -> Bool {
  (every link in links { @limit(link.from, link.to) == Int(link.weight) }) and every a: Slot {
    every b: Slot {
      @limit(a, b) is none or any link in links { link.from == a and link.to == b }
    }
  }
}

proof fn scene_is_loaded<words>(loaded: SceneCollector<words>, scene: Scene) {
  task = loaded.task

  require loaded.is_tidy(), task.has_scene(scene), loaded.has_links(scene.links)

  claim loaded.is_under_way()

  prove every timing: Timing { loaded.keeps(timing) == keeps_all(timing, task.links) }
  prove every slot: Slot {
    if loaded.is_linked(slot) { mention(task.links, slot) }
  }

  prove every rule in loaded.rules() {
    mention(task.links + task.others, rule.from) and mention(task.links + task.others, rule.to)
  }
}

proof fn possible_is_kept<words>(now: SceneCollector<words>) {
  require now.is_under_way()
  claim can_be_met(now.rules())
}

spec fn SceneCollector.known_most(self, from: Slot, to: Slot) -> Int? {
  @known.filled(@known_slots[from], @known_slots[to])
}

spec fn SceneCollector.knows_distance(self, from: Slot, to: Slot) -> Bool {
  is_most(@task.links + @task.others, from, to, @known_most(from, to))
}

spec fn SceneCollector.knows_distances(self) -> Bool {
  every a: Slot {
    every b: Slot {
      if @is_linked(a) and @is_linked(b) { @knows_distance(a, b) }
    }
  }
}

proof fn distance_is_known<words>(now: SceneCollector<words>, from: Slot, to: Slot, most: Int) {
  require now.is_under_way(), now.knows_distances(), now.is_linked(from), now.is_linked(to)
  claim rules_imply(now.rules(), from, to, most) == is_within(now.known_most(from, to), most)

  rules.shrinking_keeps_limit(
    now.task.links + now.task.others,
    now.rules(),
    now.task.is_fixed,
    from,
    to,
    as_bound(most),
  )
}

spec fn SceneCollector.join_weight(self, from: Slot, slot: Slot, to: Slot) -> Int {
  Int(@weights[from][slot]) + @weights[slot][to]
}

spec fn SceneCollector.is_wanted(self, from: Slot, slot: Slot, to: Slot, joins: Joins) -> Bool {
  from != to and (joins == :all or @known_most(from, to) == @join_weight(from, slot, to))
}

spec fn SceneCollector.is_joined(self, from: Slot, slot: Slot, to: Slot, joins: Joins) -> Bool {
  @limit(from, slot) is not none
    and @limit(slot, to) is not none
    and @is_wanted(from, slot, to, joins)
}

spec fn SceneCollector.joined_limit(self, from: Slot, slot: Slot, to: Slot, joins: Joins) -> Int? {
  if from == slot or to == slot { return none }
  if @is_joined(from, slot, to, joins) {
    shorter(@limit(from, to), @join_weight(from, slot, to))
  } else {
    @limit(from, to)
  }
}

spec fn SceneCollector.has_joined(
  self,
  before: SceneCollector<words>,
  slot: Slot,
  joins: Joins,
) -> Bool {
  every a: Slot {
    every b: Slot { @limit(a, b) == before.joined_limit(a, slot, b, joins) }
  }
}

// The rows of the sources that aren't in `rest` have been joined.
spec fn SceneCollector.is_joining(
  self,
  before: SceneCollector<words>,
  slot: Slot,
  joins: Joins,
  rest: Slots<words>,
) -> Bool {
  every a: Slot {
    every b: Slot {
      if is_done(before.incoming[slot], rest, a) {
        @limit(a, b) == before.joined_limit(a, slot, b, joins)
          and @incoming[b].holds(a)
            == (before.incoming[b].holds(a) or before.is_joined(a, slot, b, joins))
      } else {
        @weights[a][b] == before.weights[a][b]
          and @outgoing[a].holds(b) == before.outgoing[a].holds(b)
          and @incoming[b].holds(a) == before.incoming[b].holds(a)
      }
    }
  }
}

spec fn SceneCollector.has_joined_row(
  self,
  before: SceneCollector<words>,
  from: Slot,
  slot: Slot,
  joins: Joins,
  targets: Slots<words>,
  rest: Slots<words>,
) -> Bool {
  every a: Slot {
    every b: Slot {
      if a == from and is_done(targets, rest, b) and before.is_wanted(a, slot, b, joins) {
        weight = before.join_weight(a, slot, b)
        @incoming[b].holds(a)
          and @weights[a][b]
            == if before.outgoing[a].holds(b) { min(before.weights[a][b], weight) } else { weight }
      } else {
        @weights[a][b] == before.weights[a][b]
          and @incoming[b].holds(a) == before.incoming[b].holds(a)
      }
    }
  }
}

proof fn joins_replace_slot<words>(
  before: SceneCollector<words>,
  after: SceneCollector<words>,
  slot: Slot,
  joins: Joins,
) {
  (task, was, now) = (before.task, before.rules(), after.rules())

  require before.is_under_way(),
    task.is_fixed.get(slot) == false,
    joins == :all or before.knows_distances()
  require after.is_tidy(), identical(after.task, task), after.has_joined(before, slot, joins)

  claim after.is_under_way() and after.links_no_more(before)

  prove after.links_no_more(before) and not after.is_linked(slot)
  prove every timing: Timing {
    if before.keeps(timing) { after.keeps(timing) }
  }

  prove every rule in was {
    slot == rule.from or slot == rule.to or rules_imply(now, rule.from, rule.to, rule.weight)
  } by {
    prove was.has(rule)
  }

  prove every a: Slot {
    every b: Slot {
      if before.limit(a, slot) is some(first) and before.limit(slot, b) is some(second) {
        rules.is_spared(was, now, a, b, first + second)
      }
    }
  } by {
    weight = before.join_weight(a, slot, b)
    prove rules_imply(was, a, b, weight)
    if joins == :shortest { distance_is_known(before, a, b, weight) }
  }

  rules.node_can_go(was, now, slot, task.is_fixed)
  rules.shrinking_adds_up(task.links + task.others, was, now, task.is_fixed)
}

spec fn SceneCollector.has_unlinked(
  self,
  before: SceneCollector<words>,
  from: Slot,
  to: Slot,
) -> Bool {
  every a: Slot {
    every b: Slot {
      @limit(a, b) == if a == from and b == to { none } else { before.limit(a, b) }
    }
  }
}

// Whether the gap between two nodes isn't known to be exact.
spec fn SceneCollector.has_play(self, a: Slot, b: Slot) -> Bool {
  a == b or plus(@known_most(a, b), @known_most(b, a)) != 0
}

spec fn SceneCollector.have_play(self, inner: Slots<words>, borders: Slots<words>) -> Bool {
  every a: Slot {
    every b: Slot {
      if inner.holds(a) and (inner.holds(b) or borders.holds(b)) { @has_play(a, b) }
    }
  }
}

spec fn SceneCollector.is_loose(self, slot: Slot) -> Bool {
  every other: Slot {
    if @is_linked(other) { @has_play(slot, other) }
  }
}

spec fn SceneCollector.can_prune(self, inner: Slots<words>, borders: Slots<words>) -> Bool {
  @is_under_way()
    and @knows_distances()
    and @are_slots(inner)
    and @have_play(inner, borders)
    and every slot: Slot {
      if @is_linked(slot) { inner.holds(slot) or borders.holds(slot) }
    }
}

// The link from `start` to `end` shares an end with the one that has gone.
proof fn link_is_implied<words>(
  before: SceneCollector<words>,
  after: SceneCollector<words>,
  from: Slot,
  to: Slot,
  start: Slot,
  end: Slot,
) {
  (task, was, now) = (before.task, before.rules(), after.rules())
  (edge, other) = (
    Edge { from, to, weight: before.weights[from][to] },
    Edge { from: start, to: end, weight: before.weights[start][end] },
  )

  require before.is_under_way(), before.knows_distances(), before.has_play(start, end)
  require before.limit(from, to) is not none, before.limit(start, end) is not none
  require (start == from
      and end != to
      and is_within(before.known_most(end, to), edge.weight - other.weight))
    or (end == to
      and start != from
      and is_within(before.known_most(from, start), edge.weight - other.weight))
  require after.is_tidy(), identical(after.task, task), after.has_unlinked(before, from, to)

  claim after.is_under_way() and after.links_no_more(before)

  possible_is_kept(before)
  distance_is_known(before, end, to, edge.weight - other.weight)
  distance_is_known(before, from, start, edge.weight - other.weight)
  distance_is_known(before, start, end, other.weight)
  distance_is_known(before, start, end, before.known_most(start, end) else 0)
  distance_is_known(before, end, start, before.known_most(end, start) else 0)
  prove rules_imply(was, start, end, other.weight)
  prove not rules_imply(was, end, start, -other.weight)
  prove every timing: Timing {
    keeps_all(timing, was) == (keeps_all(timing, now) and timing.gap(from, to) <= edge.weight)
  }

  prove every slack: Timing {
    if keeps_all(slack, was) and slack.gap(start, end) < other.weight { implies_all(now, was) }
  } by {
    rules.tie_can_go(was, now, edge, other, slack)
  }

  prove after.links_no_more(before) and implies_all(now, was)
  prove every rule in now { mention(now, rule.from) and mention(now, rule.to) }
  rules.same_timings_shrink(was, now, task.is_fixed)
}

// The linked slots, in the order of the table of known distances.
spec fn SceneCollector.is_order(self, order: [Node]) -> Bool {
  @known.size == order.size
    and (every at, slot in order {
      slot < max_slots and @is_linked(slot) and @known_slots[slot] == at
    })
    and every slot: Slot {
      if @is_linked(slot) { order.get(@known_slots[slot]) == Node(slot) }
    }
}

spec fn SceneCollector.has_put_more(self, before: SceneCollector<words>) -> Bool {
  @known.is_whole() and @known.size == before.known.size and every a in 0..@known.size {
    every b in 0..@known.size { is_within(@known.filled(a, b), before.known.filled(a, b)) }
  }
}

spec fn SceneCollector.keeps_known(self, timing: Timing) -> Bool {
  every a: Slot {
    every b: Slot {
      if @is_linked(a) and @is_linked(b) { is_within(timing.gap(a, b), @known_most(a, b)) }
    }
  }
}

spec fn SceneCollector.has_hub_distance(self, hubs: HubTable, a: Border, b: Border) -> Bool {
  if @is_linked(a.slot) and @is_linked(b.slot) {
    is_within(@known_most(a.slot, b.slot), hubs.most(a.hub, b.hub))
  }
}

spec fn keeps_table(scene: Scene, hubs: HubTable, timing: Timing) -> Bool {
  every a in scene.borders {
    every b in scene.borders {
      is_within(timing.gap(a.slot, b.slot), hubs.most(a.hub, b.hub))
    }
  }
}

proof fn table_is_kept(task: Task, scene: Scene, hubs: HubTable, timing: Timing) {
  require task.has_table(scene, hubs), keeps_all(timing, task.links + task.others)
  claim keeps_table(scene, hubs, timing)

  prove every a in scene.borders {
    every b in scene.borders {
      if hubs.most(a.hub, b.hub) is some(most) {
        rules_imply(task.links + task.others, a.slot, b.slot, as_bound(most))
      }
    }
  }
}

proof fn current_table_is_kept<words>(
  now: SceneCollector<words>,
  scene: Scene,
  hubs: HubTable,
  timing: Timing,
) {
  (task, first) = (now.task, now.task.links + now.task.others)

  require now.is_under_way(),
    task.has_scene(scene),
    task.has_table(scene, hubs),
    keeps_all(timing, now.rules())

  claim keeps_table(scene, hubs, timing)

  prove every whole: Timing {
    if rules.restores(whole, timing, first, now.rules(), task.is_fixed) {
      keeps_table(scene, hubs, timing)
    }
  } by {
    table_is_kept(task, scene, hubs, whole)
  }
}

proof fn known_is_kept<words>(
  now: SceneCollector<words>,
  order: [Node],
  timing: Timing,
  indexed: Timing,
) {
  require now.is_order(order), every at, slot in order { indexed.at(at) == timing.at(slot) }
  claim now.known.filled_matrix().keeps(indexed) == now.keeps_known(timing)
}

// Times for the linked slots that keep to their links and to the table can be those of the whole
// network.
proof fn slot_times_extend<words>(
  now: SceneCollector<words>,
  scene: Scene,
  hubs: HubTable,
  times: Timing,
) {
  task = now.task

  require now.is_under_way(), task.has_scene(scene), task.has_table(scene, hubs), now.keeps(times)
  require every a in scene.borders {
    every b in scene.borders {
      if now.is_linked(a.slot) and now.is_linked(b.slot) {
        is_within(times.gap(a.slot, b.slot), hubs.most(a.hub, b.hub))
      }
    }
  }

  claim any whole: Timing {
    keeps_all(whole, now.rules()) and every slot: Slot {
      if now.is_linked(slot) { whole.at(slot) == times.at(slot) }
    }
  }

  gates =
    scene.borders.filter(border => now.is_linked(border.slot)).map(border => Node(border.slot))
  prove every slot: Node {
    gates.has(slot) == (scene.is_border(slot) and now.is_linked(slot))
  }

  prove every a in scene.borders {
    every b in scene.borders {
      if now.is_linked(a.slot) and now.is_linked(b.slot) {
        not rules_imply(task.others, a.slot, b.slot, times.gap(a.slot, b.slot) - 1)
      }
    }
  } by {
    prove not rules_imply(
      task.links + task.others,
      a.slot,
      b.slot,
      as_bound(times.gap(a.slot, b.slot) - 1),
    )
  }

  prove every possible: Timing {
    if keeps_all(possible, task.links + task.others) {
      any outside: Timing {
        fits_between(task.others, outside, gates, times, gates, times)
      }
    }
  } by {
    pairs_fit_together(task.others, possible, gates, times, gates, times)
  }

  prove every outside: Timing {
    if fits_between(task.others, outside, gates, times, gates, times) {
      any whole: Timing {
        keeps_all(whole, now.rules()) and every slot: Slot {
          if now.is_linked(slot) { whole.at(slot) == times.at(slot) }
        }
      }
    }
  } by {
    joined = now.with_times(outside, times)
    prove every node: Node {
      if mention(task.others, node) { joined.at(node) == outside.at(node) }
    }

    prove every rule in task.others {
      mention(task.others, rule.from) and mention(task.others, rule.to)
    }

    prove now.keeps(joined) and keeps_all(joined, task.others)
  }
}

spec fn SceneCollector.with_times(self, outside: Timing, times: Timing) -> Timing {
  opaque

  claim every node: Node {
    result.at(node) == if @is_linked(node) { times.at(node) } else { outside.at(node) }
  }

  Timing {
    times: range_list(0, max(max_slots, outside.times.size))
      .map(node => if @is_linked(node) { times.at(node) } else { outside.at(node) }),
    beyond: outside.beyond,
  }
}

proof fn distances_are_exact<words>(
  before: SceneCollector<words>,
  after: SceneCollector<words>,
  scene: Scene,
  hubs: HubTable,
  order: [Node],
) {
  (task, count) = (before.task, order.size)

  require before.is_under_way(),
    task.has_scene(scene),
    task.has_table(scene, hubs),
    before.is_order(order)
  require identical(after, SceneCollector { ..before, known: after.known }),
    after.known.size == count
  require every a in 0..count {
    is_within(before.known.filled(a, a), 0) and every b in 0..count {
      after.known.filled(a, b) == before.known.shortest(a, b, count)
    }
  }

  require every a in scene.borders {
    every b in scene.borders { before.has_hub_distance(hubs, a, b) }
  }

  require every a: Slot {
    every b: Slot { is_within(before.known_most(a, b), before.limit(a, b)) }
  }

  require every timing: Timing {
    if before.keeps(timing) and keeps_table(scene, hubs, timing) { before.keeps_known(timing) }
  }

  claim after.knows_distances()

  prove every slot: Slot { after.is_linked(slot) == before.is_linked(slot) }
  prove after.is_order(order)
  possible_is_kept(before)
  prove every possible: Timing {
    if keeps_all(possible, before.rules()) {
      after.known.filled_matrix().is_closed() and every timing: Timing {
        after.known.filled_matrix().keeps(timing) == before.known.filled_matrix().keeps(timing)
      }
    }
  } by {
    current_table_is_kept(before, scene, hubs, possible)
    filling_closes(before.known, after.known, picked(possible, order))
  }

  prove every timing: Timing { after.keeps_known(timing) == before.keeps_known(timing) } by {
    known_is_kept(after, order, timing, picked(timing, order))
  }

  prove every timing: Timing {
    if keeps_all(timing, before.rules()) { after.keeps_known(timing) }
  }

  prove every a: Slot {
    every b: Slot {
      if before.is_linked(a) and before.is_linked(b) { after.knows_distance(a, b) }
    }
  } by {
    prove every bound: Bound {
      rules_imply(before.rules(), a, b, bound.most) == is_within(after.known_most(a, b), bound.most)
    } by {
      known_distance_is_reached(before, after, scene, hubs, order, a, b, bound.most)
    }

    rules.shrinking_keeps_most(
      task.links + task.others,
      before.rules(),
      task.is_fixed,
      a,
      b,
      after.known_most(a, b),
    )
  }
}

proof fn known_distance_is_reached<words>(
  before: SceneCollector<words>,
  after: SceneCollector<words>,
  scene: Scene,
  hubs: HubTable,
  order: [Node],
  from: Slot,
  to: Slot,
  most: Int,
) {
  require before.is_under_way(),
    before.task.has_scene(scene),
    before.task.has_table(scene, hubs),
    before.is_linked(from),
    before.is_linked(to)
  require after.is_order(order),
    after.known.filled_matrix().is_closed(),
    every slot: Slot { after.is_linked(slot) == before.is_linked(slot) }
  require every a in scene.borders {
    every b in scene.borders { before.has_hub_distance(hubs, a, b) }
  }

  require every a: Slot {
    every b: Slot { is_within(before.known_most(a, b), before.limit(a, b)) }
  }

  require every timing: Timing { after.keeps_known(timing) == before.keeps_known(timing) }
  claim if rules_imply(before.rules(), from, to, most) {
    is_within(after.known_most(from, to), most)
  }

  indexed =
    after.known.filled_matrix().stretched(after.known_slots[from], after.known_slots[to], most + 1)
  times = picked(indexed, after.known_slots[..].map(at => Node(at)))
  known_is_kept(after, order, times, indexed)
  prove before.keeps_known(times)
  prove every a: Slot {
    every b: Slot {
      if before.limit(a, b) is not none { before.is_linked(a) and before.is_linked(b) }
    }
  }

  prove before.keeps(times)
  prove every a in scene.borders {
    every b in scene.borders {
      if before.is_linked(a.slot) and before.is_linked(b.slot) {
        is_within(times.gap(a.slot, b.slot), hubs.most(a.hub, b.hub))
      }
    }
  } by {
    prove before.has_hub_distance(hubs, a, b)
      and is_within(times.gap(a.slot, b.slot), before.known_most(a.slot, b.slot))
  }

  slot_times_extend(before, scene, hubs, times)
  prove is_within(after.known_most(from, to), most) or times.gap(from, to) > most
}

spec fn SceneCollector.has_parted(self, before: SceneCollector<words>, scene: Scene) -> Bool {
  every a: Slot {
    every b: Slot {
      @limit(a, b)
        == if scene.is_border(a) and scene.is_border(b) { none } else { before.limit(a, b) }
    }
  }
}

spec fn SceneCollector.is_listed(
  self,
  hubs: HubTable,
  edges: [Edge],
  a: Border,
  b: Border,
) -> Bool {
  if @limit(a.slot, b.slot) is some(weight) and hubs.most(a.hub, b.hub) == weight {
    any edge in edges { edge.from == a.hub and edge.to == b.hub }
  }
}

spec fn SceneCollector.are_among_hub_edges(
  self,
  scene: Scene,
  hubs: HubTable,
  edges: [Edge],
) -> Bool {
  every edge in edges {
    is_between_borders(scene, edge)
      and @limit(slot_of(scene, edge.from), slot_of(scene, edge.to)) == Int(edge.weight)
      and hubs.most(edge.from, edge.to) == Int(edge.weight)
  }
}

spec fn SceneCollector.are_hub_edges(self, scene: Scene, hubs: HubTable, edges: [Edge]) -> Bool {
  @are_among_hub_edges(scene, hubs, edges) and every a in scene.borders {
    every b in scene.borders { @is_listed(hubs, edges, a, b) }
  }
}

spec fn SceneCollector.has_handed_over(self, scene: Scene, edges: [Edge]) -> Bool {
  @keeps(@task.evidence)
    and (every slot: Slot {
      if @is_linked(slot) { mention(@task.links, slot) }
    })
    and (every edge in edges { edge.from != edge.to and is_between_borders(scene, edge) })
    and shrinks(@task.links + @task.others, @rules() + slot_edges(scene, edges), @task.is_fixed)
}

proof fn beaten_hub_links_can_go<words>(
  before: SceneCollector<words>,
  after: SceneCollector<words>,
  scene: Scene,
  hubs: HubTable,
  edges: [Edge],
) {
  (task, was, now) = (before.task, before.rules(), after.rules() + slot_edges(scene, edges))

  require before.is_under_way(), task.has_scene(scene), task.has_table(scene, hubs)
  require identical(after.task, task),
    after.has_parted(before, scene),
    before.are_hub_edges(scene, hubs, edges)

  claim after.has_handed_over(scene, edges) and after.links_no_more(before)

  possible_is_kept(before)
  prove after.links_no_more(before)
  prove every border in scene.borders { slot_of(scene, border.hub) == border.slot }

  prove implies_all(was, now)
  prove every a in scene.borders {
    every b in scene.borders {
      if before.limit(a.slot, b.slot) is some(weight) {
        rules.is_spared(was, now, a.slot, b.slot, weight)
      }
    }
  } by {
    weight = Int(before.weights[a.slot][b.slot])
    rules.shrinking_keeps_limit(
      task.links + task.others,
      was,
      task.is_fixed,
      a.slot,
      b.slot,
      as_bound(weight),
    )
    rules.shrinking_keeps_limit(
      task.links + task.others,
      was,
      task.is_fixed,
      a.slot,
      b.slot,
      as_bound(weight - 1),
    )
    prove rules_imply(was, a.slot, b.slot, weight)
    prove before.is_listed(hubs, edges, a, b)
  }

  prove every rule in was { rules.is_spared(was, now, rule.from, rule.to, rule.weight) } by {
    prove was.has(rule)
  }

  rules.slack_rules_can_go(was, now)

  rules.shrinking_adds_up(task.links + task.others, was, now, task.is_fixed)
}

spec fn moved_evidence(evidence: Timing, origins: [Node]) -> Timing {
  opaque

  claim every slot in 0..max_slots {
    result.at(slot) == if slot < origins.size { evidence.at(origins[slot]) } else { 0 }
  }

  Timing { times: origins.map(origin => evidence.at(origin)) }
}

spec fn SceneCollector.is_moved(self, link: Link, origins: [Node]) -> Bool {
  max(link.from, link.to) < origins.size
    and @limit(origins[link.from], origins[link.to]) == Int(link.weight)
}

spec fn SceneCollector.is_listed_link(
  self,
  links: [Link],
  new_slots: [Slot; max_slots],
  from: Slot,
  to: Slot,
) -> Bool {
  @limit(from, to) is none
    or any link in links { link.from == new_slots[from] and link.to == new_slots[to] }
}

spec fn SceneCollector.is_rebuilt(self, before: Scene, scene: Scene, origins: [Node]) -> Bool {
  scene.nodes.size == origins.size <= max_slots
    and scene.beaten.is_empty()
    and are_distinct(scene.links)
    and origins.all_distinct(slot => slot)
    and identical(scene.evidence, moved_evidence(before.evidence, origins))
    and (every slot, origin in origins {
      scene.nodes[slot] == before.node(origin)
        and @is_linked(origin)
        and scene.is_border(slot) == before.is_border(origin)
    })
    and (every border in scene.borders {
      any was in before.borders {
        was.hub == border.hub and origins.get(border.slot) == Node(was.slot)
      }
    })
    and (every link in scene.links { @is_moved(link, origins) })
    and every a: Slot {
      every b: Slot {
        @limit(a, b) is none or any link in scene.links {
          origins.get(link.from) == Node(a) and origins.get(link.to) == Node(b)
        }
      }
    }
}

proof fn remains_are_left<words>(
  now: SceneCollector<words>,
  before: Scene,
  hubs: HubTable,
  remains: Remains,
) {
  (task, scene, origins) = (now.task, remains.scene, remains.origins)

  require now.is_tidy(), task.has_scene(before), now.has_handed_over(before, remains.hub_edges)
  require every a: Slot {
    every b: Slot {
      now.limit(a, b) is none or not (before.is_border(a) and before.is_border(b))
    }
  }

  require now.is_rebuilt(before, scene, origins)
    or (identical(scene, Scene {})
      and origins.is_empty()
      and every slot: Slot { not now.is_linked(slot) })
  require every timing: Timing {
    if now.keeps(timing) { keeps_detours(before, hubs, remains.detours, timing) }
  }

  claim remains.is_left_of(before, hubs, task)

  (handed, last) =
    (now.rules() + slot_edges(before, remains.hub_edges), remains.rules(before, task))
  prove every timing: Timing {
    keeps_moved(scene.links, origins, timing) == now.keeps(timing)
  }

  prove every slot in 0..origins.size {
    any link in scene.links { link.from == slot or link.to == slot }
  }

  prove is_part_of(scene, before, origins)
  prove scene.has_evidence()

  prove every node: Node {
    if mention(last, node) { mention(handed, node) }
  }

  rules.same_timings_shrink(handed, last, task.is_fixed)
}
