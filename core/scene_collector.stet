// Removes the dead nodes inside a scene, by joining their links as collector.stet joins edges. A
// scene is small, so its links are held as a matrix, with a set of bits for each row and column.

part proofs/scene_collector, proofs/scene_growth

import ./distances { Distance, Outgrown, Step, exact, far, is_distance, is_within, plus, shorter }
import ./graph { Edge, Node }
import ./hub_table { Hub, HubTable }
import ./local_table { LocalTable, Slot, filling_closes, max_slots }
import ./matrix { Matrix }
import ./rules {
  can_be_met, are_spared, fits_between, implies_all, is_most, keeps_all, mention,
  pairs_fit_together, picked, remains, rules_imply, shrinks,
}
import ./scene { Border, Link, Scene, are_distinct, is_modest }
import ./slots { Slots }
import ./timing { Bound, Timing, as_bound }

// What's left of a scene. The nodes of its edges and detours are hubs' numbers.
pub data Remains {
  scene: Scene = Scene {},
  hub_edges: List<Edge> = [],
  // The shortest ways from one hub to another that lead through the nodes that are left.
  detours: List<Edge> = [],
  // False if there's a dead node left, or a redundant link may be.
  is_finished: Bool = true,
  // The slot that each of the scene's nodes had before.
  origins: ProofOnly<List<Node>> = proof_only([]),
}

// The memory that's used for one scene after another.
pub type SceneCollector<words> {
  outgoing: [Slots<words>; max_slots] = [Slots<words>.empty(); max_slots],
  incoming: [Slots<words>; max_slots] = [Slots<words>.empty(); max_slots],
  // A weight means nothing unless the sets above have its link.
  weights: [[Step; max_slots]; max_slots] = [[Step(0); max_slots]; max_slots],
  // The true distances between the nodes that the first joins leave, and their slots in that table.
  known: Box<LocalTable> = LocalTable.new(),
  known_slots: [Slot; max_slots] = [Slot(0); max_slots],
  task: ProofOnly<Task> = proof_only(Task {}),
}

pub fn SceneCollector.new() -> Box<SceneCollector<words>> { Box.of(SceneCollector {}) }

// The task says what the rest of the network has to do with the scene, which only the claims need.
pub simd fn SceneCollector.collect(
  edit self,
  scene: Scene,
  is_held: [Bool],
  hubs: HubTable,
  max_growth: Size,
  task: ProofOnly<Task>,
) -> Remains fails Outgrown {
  require scene.nodes.size <= 64 * words <= max_slots
  proved require task.is_for(scene, is_held, hubs)
  claim if succeeds { result.is_left_of(scene, hubs, task) }

  @task = task
  @load(scene)
  (borders, inner, dead) = @sort_slots(scene, is_held)
  left = @remove_cheap_nodes(dead)
  linked = @linked(inner)
  var remains = Remains {}
  if linked.has_any() {
    gates = @linked(borders)
    @find_distances(scene, linked, gates, hubs)
    remains.is_finished = not @has_exact_gap(linked, gates)
    if remains.is_finished {
      @prune(linked, proof_only(gates))
      remains.is_finished = @remove_costly_nodes(left, linked, max_growth, proof_only(gates))
    }
  }

  spec collected = self
  remains.hub_edges = @take_hub_edges(scene, borders, hubs)
  proof beaten_hub_links_can_go(collected, self, scene, hubs, remains.hub_edges)
  spec taken = self
  kept = @linked(linked)
  if kept.has_any() {
    (remains.scene, remains.origins) = @rebuild(scene, kept)
    if remains.is_finished { remains.detours = @find_detours(scene, kept, borders, hubs) }
  }

  proof remains_are_left(taken, scene, hubs, remains)
  remains
}

inline fn SceneCollector.load(edit self, scene: Scene) {
  proved require scene.nodes.size <= 64 * words <= max_slots, @task.has_scene(scene)
  claim @is_under_way()

  for slot in 0..scene.nodes.size {
    invariant every done in 0..slot {
      every other: Slot {
        not @outgoing[done].holds(other) and not @incoming[done].holds(other)
      }
    }

    @outgoing[slot] = Slots<words>.empty()
    @incoming[slot] = Slots<words>.empty()
  }

  for at, link in scene.links {
    invariant @is_tidy() and @has_links(scene.links[..at])

    @weights[link.from][link.to] = link.weight
    @outgoing[link.from] = @outgoing[link.from].with_slot(link.to)
    @incoming[link.to] = @incoming[link.to].with_slot(link.from)
  }

  proof scene_is_loaded(self, scene)
}

// Returns the slots of the scene's hubs, those of its own nodes, and those of the dead among them.
inline fn SceneCollector.sort_slots(
  self,
  scene: Scene,
  is_held: [Bool],
) -> (Slots<words>, Slots<words>, Slots<words>) {
  proved require scene.nodes.size <= 64 * words <= max_slots,
    every border in scene.borders { border.slot < scene.nodes.size }
  claim every slot: Slot {
    result.0.holds(slot) == scene.is_border(slot)
      and result.1.holds(slot) == (slot < scene.nodes.size and not scene.is_border(slot))
      and result.2.holds(slot) == (result.1.holds(slot) and is_held.get(scene.node(slot)) == false)
  }

  var borders = Slots<words>.empty(), all = Slots<words>.empty(), dead = Slots<words>.empty()
  for border in scene.borders { borders = borders.with_slot(border.slot) }

  for at, node in scene.nodes {
    invariant every slot: Slot {
      all.holds(slot) == (slot < at)
        and dead.holds(slot) == (slot < at and is_held.get(scene.node(slot)) == false)
    }

    all = all.with_slot(Slot(at))
    dead = dead.plus(Slots<words>.of_if(Slot(at), not is_held[node]))
  }

  (borders, all.minus(borders), dead.minus(borders))
}

// Those of the given slots that have any link.
inline fn SceneCollector.linked(self, among: Slots<words>) -> Slots<words> {
  proved require @is_tidy(), @are_slots(among)
  claim every slot: Slot {
    result.holds(slot) == (among.holds(slot) and @is_linked(slot))
  }

  var found = Slots<words>.empty()
  for slot in among.iter() {
    invariant is_part(_rest.slots, among) and every done: Slot {
      found.holds(done) == (is_done(among, _rest.slots, done) and @is_linked(done))
    }

    prove every other: Slot {
      @outgoing[slot].holds(other) == (@limit(slot, other) is not none)
        and @incoming[slot].holds(other) == (@limit(other, slot) is not none)
    }

    if @outgoing[slot].plus(@incoming[slot]).has_any() { found = found.with_slot(slot) }
  }

  found
}

// Removes each node whose joins are no more than its links, and returns the others. Those with the
// fewest joins go first, which leaves fewer for the rest.
inline fn SceneCollector.remove_cheap_nodes(edit self, dead: Slots<words>) -> Slots<words>
    fails Outgrown {
  proved require @is_under_way(), @are_dead(dead)
  claim if succeeds {
    @is_under_way() and @links_no_more(old self) and is_part(result, dead)
  }

  var left = dead
  for most_pairs in [2, 4, 6, 12] { left = @remove_some(left, most_pairs) }

  // Each pass but the last removes a node.
  for _ in 0..left.size() {
    before = left
    left = @remove_some(left, Int.max_value())
    if left == before { break }
  }

  left
}

// Makes one pass over the dead nodes that have up to `most_pairs` joins.
inline fn SceneCollector.remove_some(edit self, dead: Slots<words>, most_pairs: Int) -> Slots<words>
    fails Outgrown {
  proved require @is_under_way(), @are_dead(dead)
  claim if succeeds {
    @is_under_way() and @links_no_more(old self) and is_part(result, dead)
  }

  // Finding the candidates first, with no branch, spares a misprediction for each of the others.
  var candidates = Slots<words>.empty(), left = dead
  for slot in dead.iter() {
    invariant is_part(_rest.slots, dead) and is_part(candidates, dead)

    candidates = candidates.plus(Slots<words>.of_if(slot, @pair_count(slot) <= most_pairs))
  }

  for slot in candidates.iter() {
    invariant @is_under_way()
      and @links_no_more(old self)
      and is_part(left, dead)
      and is_part(_rest.slots, dead)

    (pair_count, link_count) = (@pair_count(slot), @incoming[slot].size() + @outgoing[slot].size())
    proof joins_are_no_more_than_pairs(self, slot)
    if pair_count <= most_pairs and (pair_count <= link_count or @new_joins(slot) <= link_count) {
      @remove(slot, :all, proof_only(0))
      left = left.without(slot)
    }
  }

  left
}

inline fn SceneCollector.pair_count(self, slot: Slot) -> Int {
  @incoming[slot].size() * @outgoing[slot].size()
}

inline fn SceneCollector.new_joins(self, slot: Slot) -> Int {
  proved require @is_tidy(), slot < @task.size
  claim result == @added(slot, :all, @incoming[slot])

  var count = 0
  for from in @incoming[slot].iter() {
    invariant is_part(_rest.slots, @incoming[slot])
      and count + @added(slot, :all, _rest.slots) == @added(slot, :all, @incoming[slot])

    missing = @outgoing[slot].minus(@outgoing[from]).without(from)
    proof row_is_counted(self, slot, :all, from, missing)
    count += missing.size()
  }

  count
}

// Once the distances are known, a join that a shorter path beats can be left out.
type Joins = all | shortest

// Removes a dead node.
inline fn SceneCollector.remove(edit self, slot: Slot, joins: Joins, _max_growth: ProofOnly<Size>)
    fails Outgrown {
  proved require @is_under_way(), slot < @task.size, @task.is_fixed.get(slot) == false
  proved require joins == :all or @knows_distances()
  proved require @added(slot, joins, @incoming[slot])
    <= @incoming[slot].count() + @outgoing[slot].count() + _max_growth
  claim if succeeds { @is_under_way() and @links_no_more(old self) }

  // Each removal keeps to the allowance by itself.
  claim if succeeds { @link_count() <= (old self).link_count() + _max_growth }

  @join(slot, joins)
  proof joins_replace_slot(old self, self, slot, joins)
  proof growth_is_counted(old self, self, slot, joins)
}

// Replaces a node's links by their joins.
inline fn SceneCollector.join(edit self, slot: Slot, joins: Joins) fails Outgrown {
  proved require @is_tidy(), slot < @task.size
  claim if succeeds { @is_tidy() and @has_joined(old self, slot, joins) }

  (sources, targets) = (@incoming[slot], @outgoing[slot])
  for from in sources.iter() {
    invariant is_part(_rest.slots, (old @incoming)[slot])
      and @is_joining(old self, slot, joins, _rest.slots)

    @join_row(from, slot, targets, joins)
  }

  spec joined = self
  for to in targets.iter() {
    invariant is_part(_rest.slots, (old @outgoing)[slot]) and every a: Slot {
      every b: Slot {
        @incoming[b].holds(a)
          == (joined.incoming[b].holds(a)
            and not (a == slot and is_done((old @outgoing)[slot], _rest.slots, b)))
      }
    }

    @incoming[to] = @incoming[to].without(slot)
  }

  @incoming[slot] = Slots<words>.empty()
  @outgoing[slot] = Slots<words>.empty()
}

// Joins the link from one node into `slot` with each that leaves it.
inline fn SceneCollector.join_row(
  edit self,
  from: Slot,
  slot: Slot,
  targets: Slots<words>,
  joins: Joins,
) fails Outgrown {
  proved require max(from, slot) < 64 * words <= max_slots, from != slot, not targets.holds(slot)
  claim if succeeds {
    @has_joined_row(old self, from, slot, joins, targets, Slots<words>.empty()) and every a: Slot {
      every b: Slot {
        @outgoing[a].holds(b)
          == if a == from {
            b != slot
              and ((old @outgoing)[a].holds(b)
                or (targets.holds(b) and (old self).is_wanted(a, slot, b, joins)))
          } else {
            (old @outgoing)[a].holds(b)
          }
      }
    }
  }

  (first, linked) = (@weights[from][slot], @outgoing[from])
  var joined = linked.without(slot)
  for to in targets.without(from).iter() {
    invariant is_part(_rest.slots, targets)
      and not _rest.slots.holds(from)
      and @has_joined_row(old self, from, slot, joins, targets, _rest.slots)
    invariant every b: Slot {
      joined.holds(b)
        == (b != slot
          and (linked.holds(b)
            or (is_done(targets, _rest.slots, b) and (old self).is_wanted(from, slot, b, joins))))
    }

    weight = Int(first) + @weights[slot][to]
    if joins == :shortest and weight != @distance(from, to) { continue }

    known: Int = if linked.has(to) { @weights[from][to] } else { weight }
    @weights[from][to] = distances.step(min(known, weight))
    @incoming[to] = @incoming[to].with_slot(from)
    joined = joined.with_slot(to)
  }

  @outgoing[from] = joined
}

inline fn SceneCollector.unlink(edit self, from: Slot, to: Slot) {
  proved require @is_tidy(), @limit(from, to) is not none
  claim @is_tidy() and @has_unlinked(old self, from, to)

  @outgoing[from] = @outgoing[from].without(to)
  @incoming[to] = @incoming[to].without(from)
}

inline fn SceneCollector.find_distances(
  edit self,
  scene: Scene,
  inner: Slots<words>,
  borders: Slots<words>,
  hubs: HubTable,
) fails Outgrown {
  proved require @is_under_way(), @task.has_scene(scene), @task.has_table(scene, hubs)
  proved require every slot: Slot {
    inner.holds(slot) == (@is_linked(slot) and not scene.is_border(slot))
      and borders.holds(slot) == (@is_linked(slot) and scene.is_border(slot))
  }

  claim if succeeds {
    every a: Slot {
      every b: Slot {
        if @is_linked(a) and @is_linked(b) { @knows_distance(a, b) }
      }
    }
  }

  all = inner.plus(borders)
  var count: Size = 0
  spec var order: List<Node> = []
  for slot in all.iter() {
    invariant is_part(_rest.slots, all) and count == order.size and count + _rest.left <= max_slots
    invariant every at, done in order {
      done < max_slots and is_done(all, _rest.slots, done) and @known_slots[done] == at
    }

    invariant every done: Slot {
      if is_done(all, _rest.slots, done) { order.get(@known_slots[done]) == Node(done) }
    }

    @known_slots[slot] = Slot(count)
    count += 1
    spec order = order + [Node(slot)]
  }

  @known.reset(count)
  prove @is_order(order)
  @put_hubs(scene, borders, hubs, proof_only(order))
  @put_links(all, proof_only(order))
  spec unfilled = self
  @known.fill()
  proof distances_are_exact(unfilled, self, scene, hubs, order)
}

// Puts the distances between the linked hubs in the table of those that are known.
inline fn SceneCollector.put_hubs(
  edit self,
  scene: Scene,
  borders: Slots<words>,
  hubs: HubTable,
  order: ProofOnly<List<Node>>,
) {
  proved require @is_tidy(),
    @task.has_scene(scene),
    @task.has_table(scene, hubs),
    @is_order(order),
    @known.is_whole()
  proved require every slot: Slot {
    borders.holds(slot) == (@is_linked(slot) and scene.is_border(slot))
  }

  claim @has_put_more(old self) and every a in scene.borders {
    every b in scene.borders { @has_hub_distance(hubs, a, b) }
  }

  claim every timing: Timing {
    if (old self).keeps_known(timing) and keeps_table(scene, hubs, timing) { @keeps_known(timing) }
  }

  for i, from in scene.borders {
    invariant @has_put_more(old self) and every a in scene.borders[..i] {
      every b in scene.borders { @has_hub_distance(hubs, a, b) }
    }

    if not borders.has(from.slot) { continue }
    spec before = self
    for j, to in scene.borders {
      invariant @has_put_more(before)
        and every b in scene.borders[..j] { @has_hub_distance(hubs, from, b) }

      if borders.has(to.slot) {
        @put(from.slot, to.slot, hubs.distance(from.hub, to.hub), order)
      }
    }
  }
}

inline fn SceneCollector.put_links(edit self, all: Slots<words>, order: ProofOnly<List<Node>>) {
  proved require @is_tidy(),
    @is_order(order),
    @known.is_whole(),
    every slot: Slot { all.holds(slot) == @is_linked(slot) }
  claim @has_put_more(old self) and every a: Slot {
    every b: Slot { is_within(@known_most(a, b), @limit(a, b)) }
  }

  claim every timing: Timing {
    if (old self).keeps_known(timing) and @keeps(timing) { @keeps_known(timing) }
  }

  for from in all.iter() {
    invariant is_part(_rest.slots, all) and @has_put_more(old self)
    invariant every a: Slot {
      every b: Slot {
        _rest.slots.holds(a) or is_within(@known_most(a, b), @limit(a, b))
      }
    }

    spec before = self
    for to in @outgoing[from].iter() {
      invariant is_part(_rest.slots, @outgoing[from]) and @has_put_more(before)
      invariant every b: Slot {
        _rest.slots.holds(b) or is_within(@known_most(from, b), @limit(from, b))
      }

      invariant every timing: Timing {
        if (old self).keeps_known(timing) and @keeps(timing) { @keeps_known(timing) }
      }

      prove @limit(from, to) == Int(@weights[from][to])
      @put(from, to, @weights[from][to], order)
    }
  }
}

inline fn SceneCollector.put(
  edit self,
  from: Slot,
  to: Slot,
  weight: Distance,
  order: ProofOnly<List<Node>>,
) {
  proved require @is_order(order),
    @known.is_whole(),
    @is_linked(from),
    @is_linked(to),
    is_distance(weight)
  claim @has_put_more(old self) and is_within(@known_most(from, to), exact(weight))
  claim every timing: Timing {
    if (old self).keeps_known(timing) and is_within(timing.gap(from, to), exact(weight)) {
      @keeps_known(timing)
    }
  }

  @known.put(@known_slots[from], @known_slots[to], weight)
}

inline fn SceneCollector.distance(self, from: Slot, to: Slot) -> Int {
  claim result == (@known_most(from, to) else far)

  @known.filled_distance(@known_slots[from], @known_slots[to])
}

// Whether an inner node is always exactly the same time from another node. Two of its links could
// then each seem to imply the other, so they have to be judged by finding the paths.
inline fn SceneCollector.has_exact_gap(self, inner: Slots<words>, borders: Slots<words>) -> Bool {
  proved require words <= 2
  claim result or @have_play(inner, borders)

  for a in inner.iter() {
    invariant every done: Slot {
      every b: Slot {
        if is_done(inner, _rest.slots, done) and (inner.holds(b) or borders.holds(b)) {
          @has_play(done, b)
        }
      }
    }

    for b in inner.plus(borders).without(a).iter() {
      invariant every done: Slot {
        if (inner.holds(done) or borders.holds(done)) and not _rest.slots.holds(done) {
          @has_play(a, done)
        }
      }

      if @distance(a, b) + @distance(b, a) == 0 { return true }
    }
  }

  false
}

// Discards the inner nodes' links that other paths imply. Any such path begins or ends with another
// link of the same node.
inline fn SceneCollector.prune(edit self, inner: Slots<words>, _borders: ProofOnly<Slots<words>>) {
  proved require @can_prune(inner, _borders)
  claim @is_under_way() and @links_no_more(old self)

  for slot in inner.iter() {
    invariant is_part(_rest.slots, inner) and @is_under_way() and @links_no_more(old self)

    for to in @outgoing[slot].iter() {
      invariant is_part(_rest.slots, @outgoing[slot])
        and @is_under_way()
        and @links_no_more(old self)

      @prune_leaving(slot, to)
    }

    for from in @incoming[slot].minus(inner).iter() {
      invariant is_part(_rest.slots, @incoming[slot])
        and @is_under_way()
        and @links_no_more(old self)

      @prune_entering(from, slot)
    }
  }
}

inline fn SceneCollector.prune_leaving(edit self, slot: Slot, to: Slot) {
  proved require @is_under_way(),
    @knows_distances(),
    @is_loose(slot),
    slot < @task.size,
    @outgoing[slot].holds(to)
  claim @is_under_way()
    and @links_no_more(old self)
    and is_part((old @outgoing)[slot].without(to), @outgoing[slot])

  var best = far
  spec var via: Slot = 0
  for next in @outgoing[slot].without(to).iter() {
    invariant is_part(_rest.slots, @outgoing[slot]) and not _rest.slots.holds(to)
    invariant best == far
      or (via != to
        and @outgoing[slot].holds(via)
        and best == @weights[slot][via] + (@known_most(via, to) else far))

    way = @weights[slot][next] + @distance(next, to)
    spec via = if way < best { next } else { via }
    best = min(best, way)
  }

  if best <= @weights[slot][to] {
    @unlink(slot, to)
    proof link_is_implied(old self, self, slot, to, slot, via)
  }
}

inline fn SceneCollector.prune_entering(edit self, from: Slot, slot: Slot) {
  proved require @is_under_way(),
    @knows_distances(),
    @is_loose(slot),
    slot < @task.size,
    @incoming[slot].holds(from)
  claim @is_under_way()
    and @links_no_more(old self)
    and is_part((old @incoming)[slot].without(from), @incoming[slot])

  var best = far
  spec var via: Slot = 0
  for last in @incoming[slot].without(from).iter() {
    invariant is_part(_rest.slots, @incoming[slot]) and not _rest.slots.holds(from)
    invariant best == far
      or (via != from
        and @incoming[slot].holds(via)
        and best == (@known_most(from, via) else far) + @weights[via][slot])

    way = @distance(from, last) + @weights[last][slot]
    spec via = if way < best { last } else { via }
    best = min(best, way)
  }

  if best <= @weights[from][slot] {
    @unlink(from, slot)
    proof link_is_implied(old self, self, from, slot, via, slot)
  }
}

// Tries the dead nodes again, without the joins that a shorter path beats. The network may grow
// only when there's no other way on. Returns whether they all went.
inline fn SceneCollector.remove_costly_nodes(
  edit self,
  dead: Slots<words>,
  inner: Slots<words>,
  max_growth: Size,
  borders: ProofOnly<Slots<words>>,
) -> Bool fails Outgrown {
  proved require @can_prune(inner, borders), @are_dead(dead)
  claim if succeeds { @is_under_way() and @links_no_more(old self) }

  var left = dead
  for _ in 0..dead.size() {
    invariant @is_under_way() and @links_no_more(old self) and is_part(left, dead)

    var cheapest: Slot = 0, least_growth = Int.max_value()
    for slot in left.iter() {
      invariant is_part(_rest.slots, dead)
      invariant least_growth > max_growth
        or (dead.holds(cheapest)
          and least_growth
            == @added(cheapest, :shortest, @incoming[cheapest])
              - @incoming[cheapest].count()
              - @outgoing[cheapest].count())

      growth = @growth(slot)
      if growth < least_growth { (cheapest, least_growth) = (slot, growth) }
    }

    if least_growth > max_growth { return false }
    @remove(cheapest, :shortest, proof_only(max_growth))
    left = left.without(cheapest)
  }

  // A join may tie with another path.
  if dead.has_any() { @prune(inner, borders) }
  true
}

inline fn SceneCollector.growth(self, slot: Slot) -> Int {
  proved require @is_tidy(), slot < @task.size
  claim result
    == @added(slot, :shortest, @incoming[slot]) - @incoming[slot].count() - @outgoing[slot].count()

  var count = 0
  proof nothing_is_added(self, slot, :shortest)
  for from in @incoming[slot].iter() {
    invariant is_part(_rest.slots, @incoming[slot])
      and count + @added(slot, :shortest, _rest.slots) == @added(slot, :shortest, @incoming[slot])

    missing = @outgoing[slot].minus(@outgoing[from]).without(from)
    var needed = Slots<words>.empty()
    for to in missing.iter() {
      invariant is_part(_rest.slots, missing) and every b: Slot {
        needed.holds(b)
          == (is_done(missing, _rest.slots, b) and @is_wanted(from, slot, b, :shortest))
      }

      needed = needed.plus(
        Slots<words>.of_if(
          to,
          Int(@weights[from][slot]) + @weights[slot][to] == @distance(from, to),
        )
      )
    }

    proof row_is_counted(self, slot, :shortest, from, needed)
    count += needed.size()
  }

  count - @incoming[slot].size() - @outgoing[slot].size()
}

// Removes the links that have a hub at each end, and returns those that no path beats.
inline fn SceneCollector.take_hub_edges(
  edit self,
  scene: Scene,
  borders: Slots<words>,
  hubs: HubTable,
) -> List<Edge> {
  proved require @is_tidy(),
    @task.has_scene(scene),
    every slot: Slot { borders.holds(slot) == scene.is_border(slot) }
  claim @is_tidy()
    and @has_parted(old self, scene)
    and (old self).are_hub_edges(scene, hubs, result)

  var edges = List<Edge>()
  for i, from in scene.borders {
    invariant (old self).are_among_hub_edges(scene, hubs, edges)
    invariant every a in scene.borders[..i] {
      every b in scene.borders { (old self).is_listed(hubs, edges, a, b) }
    }

    spec before = edges
    for j, to in scene.borders {
      invariant (old self).are_among_hub_edges(scene, hubs, edges) and before.is_prefix_of(edges)
      invariant every b in scene.borders[..j] { (old self).is_listed(hubs, edges, from, b) }

      weight = @weights[from.slot][to.slot]
      if @outgoing[from.slot].has(to.slot) & (weight == hubs.distance(from.hub, to.hub)) {
        edges.push(Edge { from: from.hub, to: to.hub, weight })
      }
    }
  }

  for slot in borders.iter() {
    invariant is_part(_rest.slots, borders) and every a: Slot {
      every b: Slot {
        is_kept = not (is_done(borders, _rest.slots, a) and borders.holds(b))
        @outgoing[a].holds(b) == ((old @outgoing)[a].holds(b) and is_kept)
          and @incoming[a].holds(b) == ((old @incoming)[a].holds(b) and is_kept)
      }
    }

    @outgoing[slot] = @outgoing[slot].minus(borders)
    @incoming[slot] = @incoming[slot].minus(borders)
  }

  edges
}

// Returns the shortest ways between hubs that lead through the inner nodes, by joining those too.
inline fn SceneCollector.find_detours(
  edit self,
  scene: Scene,
  inner: Slots<words>,
  borders: Slots<words>,
  hubs: HubTable,
) -> List<Edge> fails Outgrown {
  proved require @is_tidy(),
    @are_slots(inner),
    @task.has_scene(scene),
    every slot: Slot { borders.holds(slot) == scene.is_border(slot) }
  claim if succeeds {
    every timing: Timing {
      if (old self).keeps(timing) { keeps_detours(scene, hubs, result, timing) }
    }
  }

  for slot in inner.iter() {
    invariant is_part(_rest.slots, inner) and @is_tidy() and every timing: Timing {
      if (old self).keeps(timing) { @keeps(timing) }
    }

    @join(slot, :shortest)
  }

  @take_hub_edges(scene, borders, hubs)
}

// Makes a scene of the given nodes, their links and the hubs that those lead to.
inline fn SceneCollector.rebuild(
  self,
  scene: Scene,
  inner: Slots<words>,
) -> (Scene, ProofOnly<List<Node>>) {
  proved require @is_tidy(),
    @task.has_scene(scene),
    every slot: Slot {
      inner.holds(slot) == (@is_linked(slot) and not scene.is_border(slot))
    }

  proved require every a: Slot {
    every b: Slot {
      @limit(a, b) is none or not (scene.is_border(a) and scene.is_border(b))
    }
  }

  claim @is_rebuilt(scene, result.0, result.1)

  var kept = inner
  for slot in inner.iter() {
    invariant is_part(_rest.slots, inner) and is_part(inner, kept) and every a: Slot {
      if kept.holds(a) { @is_linked(a) }
    }

    invariant every a: Slot {
      every b: Slot {
        if is_done(inner, _rest.slots, a)
            and (@limit(a, b) is not none or @limit(b, a) is not none) {
          kept.holds(b)
        }
      }
    }

    kept = kept.plus(@outgoing[slot]).plus(@incoming[slot])
  }

  prove every a: Slot {
    every b: Slot {
      if @limit(a, b) is not none { kept.holds(a) and kept.holds(b) }
    }
  }

  prove every slot: Slot { kept.holds(slot) == @is_linked(slot) }
  var nodes = List<Node>(), new_slots = [Slot(0); max_slots]
  spec var origins: List<Node> = []
  for slot in kept.iter() {
    invariant is_part(_rest.slots, kept)
      and nodes.size == origins.size
      and nodes.size + _rest.left <= max_slots
    invariant every at, done in origins {
      done < max_slots
        and is_done(kept, _rest.slots, done)
        and new_slots[done] == at
        and nodes[at] == scene.node(done)
    }

    invariant every done: Slot {
      if is_done(kept, _rest.slots, done) { origins.get(new_slots[done]) == Node(done) }
    }

    new_slots[slot] = Slot(nodes.size)
    nodes.push(scene.nodes[slot])
    spec origins = origins + [Node(slot)]
  }

  var borders = List<Border>()
  for at, border in scene.borders {
    invariant every was in scene.borders[..at] {
      if kept.holds(was.slot) { borders.has(Border { ..was, slot: new_slots[was.slot] }) }
    }

    if kept.has(border.slot) {
      borders.push(Border { ..border, slot: new_slots[border.slot] })
    }
  }

  links = @list_links(kept, new_slots, proof_only(origins))
  (
    Scene { nodes, borders, links, evidence: proof_only(moved_evidence(scene.evidence, origins)) },
    proof_only(origins),
  )
}

inline fn SceneCollector.list_links(
  self,
  kept: Slots<words>,
  new_slots: [Slot; max_slots],
  _origins: ProofOnly<List<Node>>,
) -> List<Link> {
  proved require @is_tidy(), every slot: Slot { kept.holds(slot) == @is_linked(slot) }
  proved require every slot: Slot {
    if kept.holds(slot) { _origins.get(new_slots[slot]) == Node(slot) }
  }

  claim are_distinct(result) and every link in result { @is_moved(link, _origins) }
  claim every a: Slot {
    every b: Slot { @is_listed_link(result, new_slots, a, b) }
  }

  var links = List<Link>()
  for from in kept.iter() {
    invariant is_part(_rest.slots, kept) and are_distinct(links)
    invariant every link in links {
      @is_moved(link, _origins) and not _rest.slots.holds(_origins[link.from])
    }

    invariant every a: Slot {
      every b: Slot {
        _rest.slots.holds(a) or @is_listed_link(links, new_slots, a, b)
      }
    }

    spec before = links
    for to in @outgoing[from].iter() {
      invariant is_part(_rest.slots, @outgoing[from])
        and are_distinct(links)
        and before.is_prefix_of(links)
      invariant every at in before.size..links.size {
        @is_moved(links[at], _origins)
          and _origins[links[at].from] == from
          and not _rest.slots.holds(_origins[links[at].to])
      }

      invariant every b: Slot {
        _rest.slots.holds(b) or @is_listed_link(links, new_slots, from, b)
      }

      links.push(Link { from: new_slots[from], to: new_slots[to], weight: @weights[from][to] })
    }
  }

  links
}
