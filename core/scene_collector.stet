// Removes the dead nodes inside a scene, by joining their links as collector.stet joins edges. A
// scene is small, so its links are held as a matrix, with a set of bits for each row and column.

import ./distances { Outgrown, Step }
import ./graph { Edge }
import ./hub_table { Hub, HubTable }
import ./local_table { LocalTable, Slot, max_slots }
import ./scene { Border, Link, Scene }
import ./slots { Slots }

// What's left of a scene. The nodes of its edges and detours are hubs' numbers.
pub data Remains {
  scene: Scene = Scene {},
  hub_edges: List<Edge> = [],
  // The shortest ways from one hub to another that lead through the nodes that are left.
  detours: List<Edge> = [],
  // False if there's a dead node left, or a redundant link may be.
  is_finished: Bool = true,
}

// The memory that's used for one scene after another.
pub type SceneCollector<words> {
  outgoing: [Slots<words>; max_slots] = [Slots<words>.empty(); max_slots],
  incoming: [Slots<words>; max_slots] = [Slots<words>.empty(); max_slots],
  // A weight means nothing unless the sets above have its link.
  weights: [[Step; max_slots]; max_slots] = [[Step(0); max_slots]; max_slots],
  // The true distances between the nodes that the first joins leave, and their slots in that table.
  known: Box<LocalTable> = LocalTable.new(),
  known_slots: [Slot; max_slots] = [Slot(0); max_slots],
}

pub fn SceneCollector.new() -> Box<SceneCollector<words>> { Box.of(SceneCollector {}) }

pub simd fn SceneCollector.collect(
  edit self,
  scene: Scene,
  is_held: [Bool],
  hubs: HubTable,
  max_growth: Size,
) -> Remains fails Outgrown {
  require scene.nodes.size <= 64 * words

  @load(scene)
  var borders = Slots<words>.empty(), dead = Slots<words>.empty(), inner = Slots<words>.empty()
  for border in scene.borders { borders = borders.with_slot(border.slot) }
  for at, node in scene.nodes {
    slot = Slots<words>.of(Slot(at))
    if is_held[node] { inner = inner.plus(slot) } else { dead = dead.plus(slot) }
  }

  dead = @remove_cheap_nodes(dead.minus(borders))
  inner = @linked(inner.plus(dead).minus(borders))
  var remains = Remains {}
  if inner.has_any() {
    @find_distances(scene, inner, @linked(borders), hubs)
    remains.is_finished = not @has_exact_gap(inner, @linked(borders))
    if remains.is_finished {
      @prune(inner)
      remains.is_finished = @remove_costly_nodes(dead, inner, max_growth)
    }
  }

  remains.hub_edges = @take_hub_edges(scene, borders, hubs)
  inner = @linked(inner)
  if not inner.has_any() { return remains }

  remains.scene = @rebuild(scene, inner)
  if remains.is_finished {
    for slot in inner.iter() { @remove(slot, :shortest) }
    remains.detours = @take_hub_edges(scene, borders, hubs)
  }

  remains
}

inline fn SceneCollector.load(edit self, scene: Scene) {
  for slot in 0..scene.nodes.size {
    @outgoing[slot] = Slots<words>.empty()
    @incoming[slot] = Slots<words>.empty()
  }

  for link in scene.links {
    @weights[link.from][link.to] = link.weight
    @outgoing[link.from] = @outgoing[link.from].with_slot(link.to)
    @incoming[link.to] = @incoming[link.to].with_slot(link.from)
  }
}

// Those of the given slots that have any link.
inline fn SceneCollector.linked(self, among: Slots<words>) -> Slots<words> {
  var found = Slots<words>.empty()
  for slot in among.iter() {
    if @outgoing[slot].plus(@incoming[slot]).has_any() { found = found.with_slot(slot) }
  }

  found
}

// Removes each node whose joins are no more than its links, and returns the others. Those with the
// fewest joins go first, which leaves fewer for the rest.
inline fn SceneCollector.remove_cheap_nodes(edit self, dead: Slots<words>) -> Slots<words>
    fails Outgrown {
  var left = dead, pass = 0
  while left.has_any() {
    most_pairs = [2, 4, 6, 12].get(pass) else Int.max_value()
    pass += 1

    // Finding the candidates first, with no branch, spares a misprediction for each of the others.
    var candidates = Slots<words>.empty()
    for slot in left.iter() {
      candidates = candidates.plus(Slots<words>.of_if(slot, @pair_count(slot) <= most_pairs))
    }

    before = left
    for slot in candidates.iter() {
      (pair_count, link_count) =
        (@pair_count(slot), @incoming[slot].size() + @outgoing[slot].size())
      if pair_count <= most_pairs and (pair_count <= link_count or @new_joins(slot) <= link_count) {
        @remove(slot, :all)
        left = left.without(slot)
      }
    }

    if left == before and most_pairs == Int.max_value() { break }
  }

  left
}

inline fn SceneCollector.pair_count(self, slot: Slot) -> Int {
  @incoming[slot].size() * @outgoing[slot].size()
}

inline fn SceneCollector.new_joins(self, slot: Slot) -> Int {
  var count = 0
  for from in @incoming[slot].iter() {
    count += @outgoing[slot].minus(@outgoing[from]).without(from).size()
  }

  count
}

// Once the distances are known, a join that a shorter path beats can be left out.
type Joins = all | shortest

// Replaces a node's links by their joins.
inline fn SceneCollector.remove(edit self, slot: Slot, joins: Joins) fails Outgrown {
  (sources, targets) = (@incoming[slot], @outgoing[slot])
  for from in sources.iter() {
    (first, linked) = (@weights[from][slot], @outgoing[from])
    var joined = linked.without(slot)
    for to in targets.without(from).iter() {
      weight = Int(first) + @weights[slot][to]
      if joins == :shortest and weight != @distance(from, to) { continue }

      known: Int = if linked.has(to) { @weights[from][to] } else { weight }
      @weights[from][to] = distances.step(min(known, weight))
      @incoming[to] = @incoming[to].with_slot(from)
      joined = joined.with_slot(to)
    }

    @outgoing[from] = joined
  }

  for to in targets.iter() { @incoming[to] = @incoming[to].without(slot) }
  @incoming[slot] = Slots<words>.empty()
  @outgoing[slot] = Slots<words>.empty()
}

inline fn SceneCollector.unlink(edit self, from: Slot, to: Slot) {
  @outgoing[from] = @outgoing[from].without(to)
  @incoming[to] = @incoming[to].without(from)
}

inline fn SceneCollector.find_distances(
  edit self,
  scene: Scene,
  inner: Slots<words>,
  borders: Slots<words>,
  hubs: HubTable,
) fails Outgrown {
  var count: Size = 0
  for slot in inner.plus(borders).iter() {
    @known_slots[slot] = Slot(count)
    count += 1
  }

  @known.reset(count)
  for from in scene.borders {
    if not borders.has(from.slot) { continue }
    for to in scene.borders {
      if borders.has(to.slot) {
        @known.put(@known_slots[from.slot], @known_slots[to.slot], hubs.distance(from.hub, to.hub))
      }
    }
  }

  for from in inner.plus(borders).iter() {
    for to in @outgoing[from].iter() {
      @known.put(@known_slots[from], @known_slots[to], @weights[from][to])
    }
  }

  @known.fill()
}

inline fn SceneCollector.distance(self, from: Slot, to: Slot) -> Int {
  @known.filled_distance(@known_slots[from], @known_slots[to])
}

// Whether an inner node is always exactly the same time from another node. Two of its links could
// then each seem to imply the other, so they have to be judged by finding the paths.
inline fn SceneCollector.has_exact_gap(self, inner: Slots<words>, borders: Slots<words>) -> Bool {
  for a in inner.iter() {
    for b in inner.plus(borders).without(a).iter() {
      if @distance(a, b) + @distance(b, a) == 0 { return true }
    }
  }

  false
}

// Discards the inner nodes' links that other paths imply. Any such path begins or ends with another
// link of the same node.
inline fn SceneCollector.prune(edit self, inner: Slots<words>) {
  for slot in inner.iter() {
    for to in @outgoing[slot].iter() {
      var best = distances.far
      for next in @outgoing[slot].without(to).iter() {
        best = min(best, @weights[slot][next] + @distance(next, to))
      }

      if best <= @weights[slot][to] { @unlink(slot, to) }
    }

    for from in @incoming[slot].minus(inner).iter() {
      var best = distances.far
      for last in @incoming[slot].without(from).iter() {
        best = min(best, @distance(from, last) + @weights[last][slot])
      }

      if best <= @weights[from][slot] { @unlink(from, slot) }
    }
  }
}

// Tries the dead nodes again, without the joins that a shorter path beats. The network may grow
// only when there's no other way on. Returns whether they all went.
inline fn SceneCollector.remove_costly_nodes(
  edit self,
  dead: Slots<words>,
  inner: Slots<words>,
  max_growth: Size,
) -> Bool fails Outgrown {
  var left = dead
  while left.has_any() {
    var cheapest: Slot = 0, least_growth = Int.max_value()
    for slot in left.iter() {
      growth = @growth(slot)
      if growth < least_growth { (cheapest, least_growth) = (slot, growth) }
    }

    if least_growth > max_growth { return false }
    @remove(cheapest, :shortest)
    left = left.without(cheapest)
  }

  // A join may tie with another path.
  if dead.has_any() { @prune(inner) }
  true
}

inline fn SceneCollector.growth(self, slot: Slot) -> Int {
  var growth = -@incoming[slot].size() - @outgoing[slot].size()
  for from in @incoming[slot].iter() {
    for to in @outgoing[slot].minus(@outgoing[from]).without(from).iter() {
      growth += Int(Int(@weights[from][slot]) + @weights[slot][to] == @distance(from, to))
    }
  }

  growth
}

// Removes the links that have a hub at each end, and returns those that no path beats.
inline fn SceneCollector.take_hub_edges(
  edit self,
  scene: Scene,
  borders: Slots<words>,
  hubs: HubTable,
) -> List<Edge> {
  var edges = List<Edge>()
  for from in scene.borders {
    for to in scene.borders {
      weight = @weights[from.slot][to.slot]
      if @outgoing[from.slot].has(to.slot) & (weight == hubs.distance(from.hub, to.hub)) {
        edges.push(Edge { from: from.hub, to: to.hub, weight })
      }
    }

    @outgoing[from.slot] = @outgoing[from.slot].minus(borders)
    @incoming[from.slot] = @incoming[from.slot].minus(borders)
  }

  edges
}

// Makes a scene of the given nodes, their links and the hubs that those lead to.
inline fn SceneCollector.rebuild(self, scene: Scene, inner: Slots<words>) -> Scene {
  var smaller = Scene {}, new_slots = [Slot(0); max_slots], kept = inner
  for slot in inner.iter() { kept = kept.plus(@outgoing[slot]).plus(@incoming[slot]) }
  for slot in kept.iter() {
    new_slots[slot] = Slot(smaller.nodes.size)
    smaller.nodes.push(scene.nodes[slot])
  }

  for border in scene.borders {
    if kept.has(border.slot) {
      smaller.borders.push(Border { ..border, slot: new_slots[border.slot] })
    }
  }

  for from in kept.iter() {
    for to in @outgoing[from].iter() {
      weight = @weights[from][to]
      smaller.links.push(Link { from: new_slots[from], to: new_slots[to], weight })
    }
  }

  smaller
}
