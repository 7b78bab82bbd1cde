// A network that's laid out as a few hundred hubs, and any number of small scenes between them.
//
// A table has the distance between any two hubs, by way of every finished scene. The scene that's
// being planned is on the stage, and gives the table its short cuts when it's finished. So a rule
// is checked by one lookup, and a gap needs no search beyond the scenes that its two events are in.
//
// Any call that fails with `Outgrown` leaves the tables useless, but `edges` is still right.

part layout_collecting
part proofs/layout
part proofs/layout_codes
part proofs/layout_collecting
part proofs/layout_gaps
part proofs/layout_hubs
part proofs/layout_timings

import ./collector
import ./distances { Outgrown, RoundTrip, Step, is_near, is_sum, is_within, near, plus, widen }
import ./graph { Edge, Graph, Direction, Node, Weight }
import ./guide { Guide, keeps_detours }
import ./hub_table { Hub, HubTable, keeps_ties, max_hubs }
import ./local_table { Slot, max_slots }
import ./matrix { Matrix, distance_is_most, longest, lowered_is_kept }
import ./numbering {
  brings_back, is_collected, is_renumbered, is_subset, is_thinned, kept_nodes, lists_kept,
  new_number, new_numbers,
}
import ./rules {
  can_be_met, can_complete_moving, fits_between, implies_all, is_most, keeps_all, mention,
  pairs_fit_together, picked, rules_imply, rules_of, shrinks, slack_rules_can_go, unmarked,
}
import ./scene { Border, Link, Scene, are_distinct, is_shortest }
import ./scene_collector {
  Remains, SceneCollector, Task, is_between_borders, is_part_of, keeps_hub_edges, keeps_moved,
  slot_of,
}
import ./stage { Stage }
import ./timing { Bound, Timing, allows, as_bound }

// A scene's first few nodes may be tied only to hubs, which would look like the start of another.
const min_scene_size = 8

// Each edge earns this much of the table's work, which is about what a search of the graph would
// have cost, and only so much can be saved up. A network that needs more is better off as a graph.
const work_per_edge = 200
const max_saved_work = 4_000_000

// A node with no edges is `loose`. The stage's scene has the number after the finished ones'.
type Place = loose | hub(Hub) | inside(Slot, u32)

pub type Layout {
  places: List<Place> = [],
  hub_nodes: List<Node> = [],
  hubs: HubTable = HubTable.new(),
  // The edges that have a hub at each end. Its nodes are the hubs' numbers.
  hub_graph: Graph = Graph.new(),
  scenes: List<Scene> = [],
  finished_link_count: Size = 0,
  stage: Stage = Stage.new(),
  // The last node to come on stage, for as long as it's tied only to hubs.
  stranger: Slot? = none,
  // Edges that are on their way from one scene to the next.
  carried: List<Edge> = [],
  work_allowed: Int = max_saved_work,
}

// Makes a layout with no edges, whose first nodes are hubs.
pub fn Layout.new(node_count: Size, hub_count: Size) -> Layout fails Outgrown {
  claim if succeeds {
    result.is_ready()
      and result.node_count() == node_count
      and every timing: Timing { result.allows(timing) }
  }

  var layout = Layout { places: List.filled(node_count, Place.loose) }
  for node in 0..hub_count {
    invariant layout.places.size == node_count and layout.has_only_hubs(node)

    layout.make_hub(node, layout.hubs.add_hub())
  }

  layout
}

// Lays out a possible graph, by adding each node's edges with older nodes as a planner would have.
pub fn Layout.of(graph: Graph, hub_count: Size) -> Layout fails Outgrown {
  proved require any timing: Timing { allows(graph, timing) }
  claim if succeeds {
    result.is_ready()
      and result.node_count() == graph.node_count()
      and every timing: Timing { result.allows(timing) == allows(graph, timing) }
  }

  // Weights that are too large are found before any memory is spent on the tables.
  for node in 0..graph.node_count() {
    for arc in graph.arcs(node, :outgoing) { _ = distances.step(arc.weight) }
  }

  var layout = Layout.new(graph.node_count(), hub_count)
  for node in 0..graph.node_count() {
    invariant every timing: Timing { layout.allows(timing) == allows_first(graph, node, timing) }

    layout.add_older_edges(graph, node, :outgoing)
    layout.add_older_edges(graph, node, :incoming)
  }

  layout
}

fn Layout.add_older_edges(edit self, graph: Graph, node: Node, direction: Direction)
    fails Outgrown {
  proved require @is_ready(), @node_count() == graph.node_count()
  proved require any timing: Timing { allows(graph, timing) and @allows(timing) }
  claim if succeeds {
    @is_ready() and @node_count() == graph.node_count() and every timing: Timing {
      @allows(timing)
        == ((old self).allows(timing)
          and every other in 0..node { keeps_along(graph, direction, node, other, timing) })
    }
  }

  for at, arc in graph.arcs(node, direction) {
    invariant @is_ready() and @node_count() == graph.node_count()
    invariant every timing: Timing {
      @allows(timing)
        == ((old self).allows(timing) and every done in graph.arcs(node, direction)[..at] {
          done.other >= node or keeps_along(graph, direction, node, done.other, timing)
        })
    }

    if arc.other < node {
      _ = @constrain(Edge.along(direction, node, arc.other, arc.weight))
    }
  }
}

pub fn Layout.node_count(self) -> Size { @places.size }

pub spec fn Layout.has_nodes(self, count: Int) -> Bool { @places.size == count }

pub fn Layout.add_node(edit self) {
  proved require @is_ready()
  claim @is_ready() and @node_count() == (old self).node_count() + 1
  claim every timing: Timing { @allows(timing) == (old self).allows(timing) }

  @places.push(:loose)
}

pub fn Layout.edge_count(self) -> Size {
  @hub_graph.edge_count + @finished_link_count + @stage.scene.link_count()
}

pub fn Layout.edges(self) -> List<Edge> {
  claim every edge: Edge { result.has(edge) == @has_rule(edge) }

  var edges = @hub_graph.edges()
    .map(edge => Edge { ..edge, from: @hub_nodes[edge.from], to: @hub_nodes[edge.to] })
  for at, scene in @scenes {
    invariant every edge: Edge {
      edges.has(edge) == (@has_hub_rule(edge) or any done in @scenes[..at] { done.has_rule(edge) })
    }

    scene.list_edges(edit edges)
  }

  @stage.scene.list_edges(edit edges)
  edges.extend(@carried)
  edges
}

// Adds a constraint. Returns false if it contradicts the others.
pub fn Layout.constrain(edit self, edge: Edge) -> Bool fails Outgrown {
  proved require @is_ready()
  claim if succeeds { @has_rule_added(old self, edge, result) } else { @means_same(old self) }

  if edge.from == edge.to { return edge.weight >= 0 }

  weight = distances.step(edge.weight)
  @work_allowed += work_per_edge
  if @staged_slot(edge.from) is some(from) and @staged_slot(edge.to) is some(to) {
    @stranger = none
    return @link(from, to, weight)
  }

  @bring_in(edge.from, edge.to, weight)
}

inline fn Layout.staged_slot(self, node: Node) -> Slot? {
  if @places[node] is :inside(slot, scene) and scene == @scenes.size { slot } else { none }
}

// Adds a constraint that has at least one end off the stage.
fn Layout.bring_in(edit self, from: Node, to: Node, weight: Step) -> Bool fails Outgrown {
  proved require @is_ready(), from != to
  claim if succeeds {
    @has_rule_added(old self, Edge { from, to, weight }, result)
  } else {
    @means_same(old self)
  }

  // A carried node's hubs all have to fit on the next stage, so a full one carries nothing.
  if not @stage.has_room() {
    @end_scene(carrying: none)
  } else if @places[from] is :loose {
    @end_scene_before(to)
  } else if @places[to] is :loose {
    @end_scene_before(from)
  }

  @make_available(from)
  @make_available(to)
  @place_edge(from, to, weight)
}

// Makes a hub of a node, if it's in a finished scene.
inline fn Layout.make_available(edit self, node: Node) fails Outgrown {
  proved require @is_ready()
  claim @means_same(old self)
  claim if succeeds {
    @is_ready() and @is_available(node) and every other: Node {
      if (old self).is_available(other) { @is_available(other) }
    }
  }

  if @places[node] is :inside(slot, scene) and scene < @scenes.size { @promote(scene, slot) }
}

// Adds a constraint that has neither end in a finished scene, and that the stage has room for.
fn Layout.place_edge(edit self, from: Node, to: Node, weight: Step) -> Bool fails Outgrown {
  proved require @is_exact(), from != to, @is_available(from), @is_available(to)
  claim @is_on_same_scene(old self)
  claim if succeeds {
    @has_gained(old self, from, to, weight, result)
  } else {
    @has_same_rules(old self)
  }

  match (@places[from], @places[to]) {
    (:hub(from_hub), :hub(to_hub)) => @constrain_hubs(from_hub, to_hub, weight)
    (:hub(hub), other) => {
      from_slot = @border_slot(hub, from)
      to_slot = @slot_for(to)
      if other is :loose { @stranger = to_slot }
      @link(from_slot, to_slot, weight)
    }
    (other, :hub(hub)) => {
      to_slot = @border_slot(hub, to)
      from_slot = @slot_for(from)
      if other is :loose { @stranger = from_slot }
      @link(from_slot, to_slot, weight)
    }
    else => {
      @stranger = none
      from_slot = @slot_for(from)
      to_slot = @slot_for(to)
      @link(from_slot, to_slot, weight)
    }
  }
}

inline fn Layout.link(edit self, from: Slot, to: Slot, weight: Step) -> Bool fails Outgrown {
  proved require @is_exact(), from != to, max(from, to) < @stage.scene.nodes.size
  proved require (@stranger != from or @stage.scene.is_border(to))
    and (@stranger != to or @stage.scene.is_border(from))
  claim @is_on_same_scene(old self)
  claim if succeeds {
    @has_gained(
      old self,
      (old @stage).scene.node(from),
      (old @stage).scene.node(to),
      weight,
      result,
    )
  } else {
    @has_same_rules(old self)
  }

  is_possible = @stage.link(Link { from, to, weight })
  proof if is_possible {
    stage_has_changed(old self, self, @stage.scene.node(from), @stage.scene.node(to), weight)
  }

  is_possible
}

inline fn Layout.border_slot(edit self, hub: Hub, node: Node) -> Slot fails Outgrown {
  proved require @is_exact(), @hub_nodes.get(hub) == node
  claim @is_on_same_scene(old self) and @has_same_rules(old self)
  claim if succeeds {
    @has_staged(old self, node, result) and @stage.scene.borders.has(Border { slot: result, hub })
  }

  proof tables_agree(self, hub)
  slot = @stage.border_slot(hub, node, @hubs)
  proof stage_has_changed(old self, self, 0, 0, 0)
  slot
}

// Returns the slot of a node that's on the stage or loose.
inline fn Layout.slot_for(edit self, node: Node) -> Slot fails Outgrown {
  proved require @is_exact(), @is_available(node), @places.get(node) is not some(:hub(_))
  claim @is_on_same_scene(old self) and @has_same_rules(old self)
  claim if succeeds {
    @has_staged(old self, node, result)
      and @staged(node) == result
      and (every other: Node {
        other == node or @places.get(other) == (old @places).get(other)
      })
      and if (old @places).get(node) is some(:loose) {
        every link in @stage.scene.links { link.from != result and link.to != result }
      }
  }

  if @places[node] is :inside(slot, _) { return slot }

  slot = @stage.add_node(node)
  @places[node] = :inside(slot, u32.of(@scenes.size) else fail Outgrown {})
  proof stage_has_changed(old self, self, 0, 0, 0)
  slot
}

fn Layout.constrain_hubs(edit self, from: Hub, to: Hub, weight: Step) -> Bool fails Outgrown {
  proved require @is_exact(), from != to, max(from, to) < @hubs.size
  claim @is_on_same_scene(old self)
  claim if succeeds {
    @has_gained(old self, (old self).hub_node(from), (old self).hub_node(to), weight, result)
  } else {
    @has_same_rules(old self)
  }

  spec var before = self
  if weight >= @hubs.distance(from, to) {
    // It's implied, so it changes no distance.
  } else if @stage.scene.nodes.is_empty() {
    if not @hubs.allows(from, to, weight) { return false }
    @hubs.tighten(from, to, weight)
    @check_work()
  } else {
    from_slot = @border_slot(from, @hub_nodes[from])
    to_slot = @border_slot(to, @hub_nodes[to])
    spec before = self
    if not @stage.limit(from_slot, to_slot, weight) { return false }
  }

  @hub_graph.tighten(Edge { from, to, weight })
  proof hub_edge_is_added(before, self, from, to, weight)
  true
}

// A loose node is about to be tied to `neighbor`. This ends the scene if the two seem to belong to
// a new one. A wrong guess costs only time, since a finished scene's node can be made a hub.
inline fn Layout.end_scene_before(edit self, neighbor: Node) fails Outgrown {
  proved require @is_ready()
  claim @means_same(old self) and if succeeds { @is_ready() }

  if @stranger is none and @places[neighbor] is not :loose { return }
  if @stage.scene.nodes.size - @stage.scene.borders.size <= min_scene_size { return }
  if @staged_slot(neighbor) is some(slot) and slot != @stranger { return }
  @end_scene(carrying: @stranger)
}

// Finishes the stage's scene. A node that's tied only to hubs may be carried into the next one.
fn Layout.end_scene(edit self, carrying: Slot?) fails Outgrown {
  proved require @is_ready(), carrying is none or carrying == @stranger
  claim @means_same(old self)
  claim if succeeds {
    @is_ready() and if carrying is none { @stage.is_empty() and @places == old @places }
  }

  claim if fails and carrying is none { @has_same_edges(old self) }

  proof some_timing_is_allowed(self)
  @strike_stage(carrying)
  spec struck = self
  for at in 0..@carried.size {
    invariant @is_exact() and @is_on_same_scene(struck) and (at > 0 or identical(self, struck))
    invariant every timing: Timing {
      (@has_placed(timing) == (struck.has_placed(timing) and keeps_all(timing, @carried[..at])))
        and if @knows(timing) { keeps_all(timing, @carried[..at]) }
    }

    Edge { from, to, weight } = @carried[at]
    _ = @place_edge(from, to, Step(weight))  // It was possible before, so it still is.
  }

  spec placed = self
  @carried.clear()
  proof carried_edges_are_placed(placed, self)
}

// Moves the stage's scene to the finished ones, and the carried node's edges to `carried`.
inline fn Layout.strike_stage(edit self, carrying: Slot?) fails Outgrown {
  proved require @is_ready(), carrying is none or carrying == @stranger
  claim @means_same(old self)
  claim if fails { @has_same_edges(old self) }
  claim if succeeds {
    @is_exact()
      and @stage.is_empty()
      and (carrying is not none or (@carried.is_empty() and @places == old @places))
      and every edge in @carried {
        edge.from != edge.to and @is_available(edge.from) and @is_available(edge.to)
      }
  }

  @stage.publish(edit @hubs)
  @check_work()
  var scene = @stage.strike()
  if carrying is some(slot) {
    @places[scene.nodes[slot]] = :loose
    @carried = scene.remove_links(link => link.from == slot or link.to == slot)
  }

  prove every link: Link {
    (scene.links.has(link) or scene.beaten.has(link))
      == ((old @stage).scene.links.has(link) and carrying != link.from and carrying != link.to)
  }

  prove every edge: Edge {
    @carried.has(edge) == any link in (old @stage).scene.links {
      (carrying == link.from or carrying == link.to) and (old @stage).scene.rule(link) == edge
    }
  }

  prove scene.has_evidence()
  prove every link in scene.beaten {
    is_within((old @stage).most(link.from, link.to), link.weight - 1)
  }

  @finished_link_count += scene.link_count()
  @scenes.push(scene)
  @stranger = none
  proof scene_is_finished(old self, self, carrying)
}

// Makes a hub of a node in a finished scene.
fn Layout.promote(edit self, number: Size, slot: Slot) fails Outgrown {
  proved require @is_ready(),
    number < @scenes.size,
    @is_at(@scenes[number].node(slot), slot, number)
  claim @means_same(old self)
  claim if succeeds {
    @is_ready() and @has_promoted(old self, number, slot)
  } else {
    @has_same_edges(old self)
  }

  trips = @scenes[number].trips_from(slot)
  ties = @scenes[number].borders.map(border => (border.hub, trips[border.slot]))
  proof ties_are_allowed(self, number, slot, ties)
  hub = @hubs.add_hub(ties)
  @check_work()
  @make_hub(@scenes[number].nodes[slot], hub)
  edges = @scenes[number].add_border(Border { slot, hub })
  spec parted = self
  for at, edge in edges {
    invariant every timing: Timing {
      @keeps_hub_rules(timing)
        == (parted.keeps_hub_rules(timing) and keeps_all(timing, edges[..at]))
    }

    @hub_graph.tighten(Edge { ..edge, from: @hub_of(edge.from), to: @hub_of(edge.to) })
    @finished_link_count -= 1
  }

  proof node_is_promoted(old self, self, number, slot, ties, edges)
}

fn Layout.make_hub(edit self, node: Node, hub: Hub) {
  @places[node] = :hub(hub)
  @hub_nodes.push(node)
  @hub_graph.add_node()
}

fn Layout.hub_of(self, node: Node) -> Hub {
  :hub(hub) = @places[node] else panic("only a hub is asked for its number")
  hub
}

fn Layout.check_work(edit self) fails Outgrown {
  if @hubs.work > @work_allowed { fail Outgrown {} }
  @work_allowed = min(@work_allowed, @hubs.work + max_saved_work)
}

// A hub that a node can get to or from without leaving its scene.
data Gate { border: Border, trip: RoundTrip }

// Returns the weights of the shortest paths from one node to another, and back.
pub fn Layout.round_trip(self, from: Node, to: Node) -> (Weight?, Weight?) {
  proved require @is_ready()
  claim is_most(@rules(), from, to, result.0) and is_most(@rules(), to, from, result.1)

  if from == to {
    proof own_gap_is_zero(self, from)
    return (0, 0)
  }

  var best = RoundTrip {}
  starts = @gates(from, to, edit best)
  var unused = RoundTrip {}
  ends = @gates(to, from, edit unused)
  spec direct = best
  @improve(edit best, starts, ends, :hubs)
  spec by_hubs = best

  // The table doesn't have the stage's short cuts yet.
  (entries, exits) = (@stage_gates(starts), @stage_gates(ends))
  @improve(edit best, entries, exits, :stage)
  proof {
    way_is_most(self, Route {
      from,
      to,
      starts,
      ends,
      entries,
      exits,
      direct: near(direct.there),
      by_hubs: near(by_hubs.there),
      best: near(best.there),
    })

    way_is_most(self, Route {
      from: to,
      to: from,
      starts: ends,
      ends: starts,
      entries: exits,
      exits: entries,
      direct: near(direct.back),
      by_hubs: near(by_hubs.back),
      best: near(best.back),
    })
  }

  (path_weight(best.there), path_weight(best.back))
}

fn path_weight(distance: Int) -> Weight? {
  if is_near(distance) { Weight(distance) } else { none }
}

// Returns a node's gates. If `other` is in the same scene, `direct` is set to the trip to it there.
fn Layout.gates(self, node: Node, other: Node, edit direct: RoundTrip) -> List<Gate> {
  proved require @is_ready(), direct == RoundTrip {}
  claim @are_gates(node, result) and are_sums(result, 1)
  claim is_trip(direct, 1)
    and @is_direct(node, other, near(direct.there))
    and @is_direct(other, node, near(direct.back))

  match @places[node] {
    :loose => []
    :hub(hub) => [Gate { border: Border { slot: 0, hub }, trip: RoundTrip { there: 0, back: 0 } }]
    :inside(slot, number) => {
      mate: Slot? = if @places[other] is :inside(its, at) and at == number { its } else { none }
      if number < @scenes.size {
        trips = @scenes[number].trips_from(slot)
        if mate is some(its) { direct = trips[its] }
        @scenes[number].borders.map(border => Gate { border, trip: trips[border.slot] })
      } else {
        if mate is some(its) { direct = @staged_trip(slot, its) }
        @stage.scene.borders.map(border => {
          Gate { border, trip: @staged_trip(slot, border.slot) }
        })
      }
    }
  }
}

inline fn Layout.staged_trip(self, from: Slot, to: Slot) -> RoundTrip {
  claim if @stage.is_exact() and max(from, to) < @stage.scene.nodes.size {
    is_shortest(result, @scene_rules(@scenes.size), from, to)
  }

  proof if @stage.is_exact() and max(from, to) < @stage.scene.nodes.size {
    distance_is_most(@stage.matrix(), from, to)
  }

  @stage.round_trip(from, to)
}

// Goes on from a node's own gates to each of the stage's hubs.
fn Layout.stage_gates(self, gates: [Gate]) -> List<Gate> {
  proved require are_sums(gates, 1)
  claim @are_stage_gates(gates, result) and are_sums(result, 3)

  var found = List<Gate>()
  found.reserve(@stage.scene.borders.size)
  for border in @stage.scene.borders {
    var trip = RoundTrip {}
    @improve(edit trip, gates, [Gate { border, trip: RoundTrip { there: 0, back: 0 } }], :hubs)
    found.push(Gate { border, trip })
  }

  found
}

// Which table a trip goes by, from one gate to another.
type Via = hubs | stage

// Tries each trip that leaves by one node's gate and arrives by the other's.
inline fn Layout.improve(self, edit best: RoundTrip, starts: [Gate], ends: [Gate], via: Via) {
  spec count = if via == :hubs { 1 } else { 3 }
  proved require are_sums(starts, count), are_sums(ends, count), is_trip(best, 2 * count + 1)
  claim is_trip(best, 2 * count + 1)
  claim @is_least(via, near(best.there), near(old best.there), starts, ends)
  claim @is_least(via, near(best.back), near(old best.back), ends, starts)

  for i, start in starts {
    invariant @is_least(via, near(best.there), near(old best.there), starts[..i], ends)

    spec before = best
    for j, end in ends {
      invariant is_trip(best, 2 * count + 1)
      invariant @is_least(via, near(best.there), near(before.there), [start], ends[..j])
      invariant @is_least(via, near(best.back), near(before.back), ends[..j], [start])

      best = RoundTrip {
        there: min(best.there, @through(via, start, end)),
        back: min(best.back, @through(via, end, start)),
      }
    }
  }
}

inline fn Layout.through(self, via: Via, start: Gate, end: Gate) -> Int {
  spec count = if via == :hubs { 1 } else { 3 }
  proved require is_trip(start.trip, count), is_trip(end.trip, count)
  claim is_sum(result, 2 * count + 1) and near(result) == @way(via, start, end)

  distance = match via {
    :hubs => widen(@hubs.distance(start.border.hub, end.border.hub))
    :stage => @stage.distance(start.border.slot, end.border.slot)
  }

  start.trip.there + distance + end.trip.back
}
