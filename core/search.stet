// Dijkstra's search, and the three jobs that it does here:
// - A `Search` goes from both ends at once. It finds the distance between two nodes or a way round
//   an edge, or moves the times to make room for a new edge.
// - `distances` goes from one node to all the others.
// - `centered` goes over the whole graph, for times that keep later searches near where they start.
//
// Weights may be negative, which Dijkstra's search can't handle. So it's given a time for each node
// that keeps to every edge, and measures an edge by its slack: how far those times are from
// breaking it. Slack is never negative, and it ranks the paths between two nodes just as their
// weights do.

part proofs/search

import ./graph { Direction, Edge, Graph, Node, Weight }
import ./timing { Bound, Timing, allows, are_good, implies, implies_around, is_greatest_gap }

// Longer than any path.
const unreached: Weight = i128.max_value()

// The slack of a path. Two of them never add up to `unreached`, so no path is mistaken for none.
type Slack = Weight where 0 <= it < slack_limit
const slack_limit: Weight = unreached / 2

pub fn slack(times: [Weight], edge: Edge) -> Weight {
  edge.weight + times[edge.from] - times[edge.to]
}

// Many edges have no slack at all. `order` makes the search cross those breadth first, so that it
// finds a nearby node before it follows a long chain.
type Visit { distance: Slack, node: Node, order: Size }

fn is_sooner(a: Visit, b: Visit) -> Bool {
  a.distance < b.distance or (a.distance == b.distance and a.order < b.order)
}

// The half of a search that starts at one end.
type Frontier {
  direction: Direction,
  distances: List<Weight> = [],
  reached: List<Node> = [],
  queue: Heap<Visit> = Heap(),
  visit_count: Size = 0,
  arcs_scanned: Size = 0,
  origin: ProofOnly<Node> = proof_only(0),
  avoiding: ProofOnly<Node?> = proof_only(none),
}
  claim every distance in @distances { distance == unreached or -1 <= distance < slack_limit }
  // `reached` has each node that has a distance, once.
  claim every node in @reached { node < @distances.size and @distances[node] != unreached }
  claim every node in 0..@distances.size { @distances[node] == unreached or @reached.has(node) }
  claim every j in 0..@reached.size {
    every i in 0..j { @reached[i] != @reached[j] }
  }
  claim is_heap(@queue.items(), is_sooner)
  claim every visit in @queue.items() {
    visit.node < @distances.size and 0 <= @distances[visit.node] <= visit.distance
  }

// Forgets the last search, at a cost that depends only on how far it went.
fn Frontier.restart(edit self, node_count: Size, origin: Node) {
  claim @direction == old @direction and @origin == origin and @avoiding is none
  claim every node: Node {
    @distance(node) == if node == origin { 0 } else { unreached }
  }

  claim @is_waiting(origin)

  for at, node in @reached {
    invariant every other in 0..@distances.size {
      @distances[other] == unreached
        or (@distances[other] == (old @distances)[other] and not @reached[..at].has(other))
    }

    @distances[node] = unreached
  }

  @distances.grow_to(node_count, unreached)
  @reached.clear()
  @queue.clear()
  @visit_count = 0
  @arcs_scanned = 0
  @origin = proof_only(origin)
  @avoiding = proof_only(none)
  @reach(origin, 0)
}

fn Frontier.reach(edit self, node: Node, distance: Slack) {
  proved require distance < @distance(node)
  claim @is_same_half(old self) and node < @distances.size
  claim @distances == (old @distances).with_item_at(node, distance)
  claim @is_waiting(node) and @queue.size == old @queue.size + 1
  claim every other: Node {
    if (old self).is_waiting(other) { @is_waiting(other) }
  }

  if @distances[node] == unreached { @reached.push(node) }
  @distances[node] = distance
  @queue.push(Visit { distance, node, order: @visit_count }, is_sooner)
  @visit_count += 1
}

// Keeps the search away from a node, since no path to it can improve on a negative distance.
fn Frontier.block(edit self, node: Node) {
  proved require @distance(node) == unreached
  claim @direction == old @direction and @origin == old @origin and @avoiding == node
  claim every other: Node {
    @distance(other) == if other == node { -1 } else { (old self).distance(other) }
  }

  claim identical(@queue, old @queue)

  @reached.push(node)
  @distances[node] = -1
  @avoiding = proof_only(node)
}

// Every node that's nearer than this has been visited.
fn Frontier.radius(self) -> Weight {
  claim 0 <= result and (result == unreached) == @queue.is_empty()
  claim result == unreached or result < slack_limit
  claim every node: Node {
    if @is_waiting(node) { result <= @distance(node) }
  }

  @queue.peek()?.distance else unreached
}

// Visits the nearest node in the queue. Returns the slack of the best path that this completes with
// the other half, or `best` if none is better.
fn Frontier.advance(
  edit self,
  graph: Graph,
  times: [Weight],
  other_half: [Weight],
  best: Weight,
) -> Weight {
  claim @is_same_half(old self) and @work_left() < (old self).work_left()
  claim if (old self).is_sound(graph, times) { @is_sound(graph, times) }
  claim if (old self).is_thorough(graph, times, best) { @is_thorough(graph, times, result) }
  claim @has_met(old self, other_half, best, result)

  visit = @pop()
  Visit { distance, node, .. } = visit
  if distance > @distances[node] { return best }  // A shorter way there has been found since.

  arcs = graph.arcs(node, @direction)
  @arcs_scanned += arcs.size
  var shortest = best
  for at, arc in arcs {
    invariant @distance(node) == distance
    invariant @has_met(old self, other_half, best, shortest)
    invariant every other: Node {
      other == node
        or @is_waiting(other)
        or (not (old self).is_waiting(other) and @distance(other) == (old self).distance(other))
    }

    invariant every done in arcs[..at] {
      @has_crossed(times, node, done.other, done.weight, shortest)
    }

    lead = times[node] - times[arc.other]
    total: Slack = distance + arc.weight + if @direction == :outgoing { lead } else { -lead }
    if total < shortest and total < @distances[arc.other] {
      proof path_goes_on(self, graph, times, node, arc.other, total)
      @reach(arc.other, total)
      rest = other_half[arc.other]
      if rest < shortest - total { shortest = total + rest }
    }
  }

  shortest
}

inline fn Frontier.pop(edit self) -> Visit {
  claim @is_same_half(old self) and @distances == old @distances and @queue.size < old @queue.size
  claim 0 <= @distance(result.node) <= result.distance
  claim every node: Node {
    if (old self).is_waiting(node) {
      @is_waiting(node) or (node == result.node and @distance(node) == result.distance)
    }
  }

  @queue.pop(is_sooner) else panic("the queue was just looked at")
}

// Returns the weight of the shortest path from one node to each node, or if the direction is
// `incoming`, from each node to that one.
pub fn distances(
  graph: Graph,
  times: [Weight],
  start: Node,
  direction: Direction,
) -> List<Weight?> {
  claim result.size == graph.node_count()
  claim if are_good(graph, times) {
    every node in 0..result.size {
      if direction == :outgoing {
        is_greatest_gap(graph, start, node, result[node])
      } else {
        is_greatest_gap(graph, node, start, result[node])
      }
    }
  }

  var frontier = Frontier { direction }
  frontier.restart(graph.node_count(), start)
  no_other_half = List.filled(graph.node_count(), unreached)
  while not frontier.queue.is_empty() {
    decreases frontier.work_left()

    // Each distance is that of some path, and each node that has left the queue has been scanned.
    invariant frontier.is_sound(graph, times) and frontier.is_thorough(graph, times, unreached)

    _ = frontier.advance(graph, times, no_other_half, unreached)
  }

  var weights: List<Weight?> = List.filled(graph.node_count(), none)
  for at, node in frontier.reached {
    invariant every other in 0..weights.size {
      if frontier.reached[..at].has(other) {
        weights[other] is some(weight)
          and weight == frontier.distance(other) - frontier.lead(times, start, other)
      } else {
        weights[other] is none
      }
    }

    weights[node] = frontier.distances[node] - slack(times, Edge.along(direction, start, node, 0))
  }

  prove if are_good(graph, times) {
    every node in 0..weights.size { frontier.is_answer(graph, node, weights[node]) }
  } by {
    prove every node in 0..weights.size { frontier.is_answer(graph, node, weights[node]) } by {
      whole_search_is_exact(frontier, graph, times, node, weights[node])
    }
  }

  weights
}

// Returns other times that keep to the graph, with each node about halfway between the earliest and
// the latest that it could be.
//
// A schedule's own times leave no slack along whole chains, and a search follows one to its end
// before it tries a step to the side. With the slack shared out, it looks at what's nearby first.
pub fn centered(graph: Graph, times: [Weight]) -> List<Weight> {
  (later, earlier) = (leeway(graph, times, :outgoing), leeway(graph, times, :incoming))
  List.filled_by(times.size, node => times[node] + ((later[node] - earlier[node]) >> 1))
}

// Returns how much later the nodes could all be at once, or if the direction is `incoming`, how
// much earlier. A node that the older ones don't limit moves as far as the furthest of those.
fn leeway(graph: Graph, times: [Weight], direction: Direction) -> List<Weight> {
  no_other_half = List.filled(graph.node_count(), unreached)
  var frontier = Frontier { direction, distances: no_other_half }, furthest: Slack = 0
  for node in 0..graph.node_count() {
    if frontier.distances[node] != unreached or graph.is_isolated(node) { continue }

    frontier.reach(node, furthest)
    while not frontier.queue.is_empty() {
      decreases frontier.work_left()

      furthest = frontier.radius()
      _ = frontier.advance(graph, times, no_other_half, unreached)
    }
  }

  take frontier.distances
}

// The memory that searches use, which is kept from one to the next.
pub type Search { forward: Frontier, backward: Frontier }
  claim @forward.direction == :outgoing and @backward.direction == :incoming

pub fn Search.new() -> Search {
  Search { forward: Frontier { direction: :outgoing }, backward: Frontier { direction: :incoming } }
}

// Changes the times so that they keep to a new edge as well as the graph's. Returns false, and
// leaves them alone, if no times could.
pub fn Search.make_room(edit self, graph: Graph, edit times: [Weight], edge: Edge) -> Bool {
  claim if result and are_good(graph, old times) {
    are_good(graph, times) and Timing { times }.gap(edge.from, edge.to) <= edge.weight
  }

  claim if not result {
    times == old times and implies(graph, edge.to, edge.from, -edge.weight - 1)
  }

  shortfall = -slack(times, edge)
  if shortfall <= 0 { return true }

  // A way back with too little slack would close a cycle of negative weight.
  @start(graph, edge.to, edge.from)
  if @run(graph, times, below: shortfall, goal: :any) is not none { return false }

  // The edge's ends share the shortfall. Each moves no further than its half has searched, so all
  // the nodes that it has to drag along are known.
  later = min(@backward.radius(), shortfall)
  earlier = shortfall - later
  @backward.drag(edit times, later)
  @forward.drag(edit times, earlier)
  proof if are_good(graph, old times) {
    stretching_keeps_edges(self, graph, old times, shortfall, earlier, later, Timing { times })
  }

  true
}

// Moves the origin's time away from the other half's, and each node that has to go with it.
inline fn Frontier.drag(self, edit times: [Weight], amount: Weight) {
  claim times.size == old times.size
  claim every node in 0..times.size { times[node] == (old times)[node] + @shift(node, amount) }

  for at, node in @reached {
    invariant every other in 0..times.size {
      times[other]
        == (old times)[other] + if @reached[..at].has(other) { @shift(other, amount) } else { 0 }
    }

    pull = max(amount - @distances[node], 0)
    times[node] += if @direction == :outgoing { -pull } else { pull }
  }
}

// Returns the weight of the shortest path, or none if there's no path.
pub fn Search.distance(edit self, graph: Graph, times: [Weight], from: Node, to: Node) -> Weight? {
  spec is_valid = are_good(graph, times) and from < times.size and to < times.size
  claim if is_valid { is_greatest_gap(graph, from, to, result) }

  if from == to { return 0 }

  @start(graph, from, to)
  least_slack = @run(graph, times, below: unreached, goal: :shortest) else {
    proof if is_valid { no_path_means_no_limit(self, graph, times) }
    return none
  }

  weight = least_slack + times[to] - times[from]
  proof if is_valid {
    shortest_path_is_exact(self, graph, times, least_slack, weight)
  }

  weight
}

// Looks for a path that makes an edge redundant, and doesn't go through `avoiding`. It gives up,
// and returns false, rather than scan more than `limit` edges.
pub fn Search.finds_bypass(
  edit self,
  graph: Graph,
  times: [Weight],
  edge: Edge,
  limit: Size,
  avoiding: Node? = none,
) -> Bool {
  proved require avoiding != edge.from and avoiding != edge.to
  claim if result {
    implies_around(graph, edge.from, edge.to, edge.weight, avoiding)
  }

  @start(graph, edge.from, edge.to)
  if avoiding is some(node) {
    @forward.block(node)
    @backward.block(node)
  }

  @run(graph, times, below: slack(times, edge) + 1, goal: :any, limit) is not none
}

fn Search.start(edit self, graph: Graph, from: Node, to: Node) {
  require from != to
  claim @forward.origin == from and @backward.origin == to
  claim @forward.avoiding is none and @backward.avoiding is none
  claim @forward.is_fresh() and @backward.is_fresh()

  @forward.restart(graph.node_count(), from)
  @backward.restart(graph.node_count(), to)
}

type Goal = any | shortest

// Returns the slack of a path that has less than `below`.
fn Search.run(
  edit self,
  graph: Graph,
  times: [Weight],
  below: Weight,
  goal: Goal,
  limit: Size? = none,
) -> Weight? {
  proved require @forward.is_fresh() and @backward.is_fresh()
  proved require @forward.origin != @backward.origin and @forward.avoiding == @backward.avoiding
  claim @forward.is_same_half(old @forward) and @backward.is_same_half(old @backward)
  claim if result is some(found) { found < below and @has_found(graph, times, found) }
  claim if limit is none and (goal == :shortest or result is none) {
    @has_ruled_out(graph, times, result else below)
      and @forward.radius() + @backward.radius() >= (result else below)
  }

  var best = below
  while goal == :shortest or best == below {
    decreases @forward.work_left() + @backward.work_left()
    invariant best == below or (best < below and @has_found(graph, times, best))
    invariant @has_ruled_out(graph, times, best)

    ahead = @forward.queue.peek() else break
    behind = @backward.queue.peek() else break
    if ahead.distance + behind.distance >= best { break }

    // The half that will have done less work goes next. So a new event is fitted to a long chain,
    // and not the chain to it, and a node with thousands of edges is seldom scanned.
    forward_work = @forward.arcs_scanned + graph.arcs(ahead.node, :outgoing).size
    backward_work = @backward.arcs_scanned + graph.arcs(behind.node, :incoming).size
    total_work = min(forward_work + @backward.arcs_scanned, backward_work + @forward.arcs_scanned)
    if limit is some(most) and total_work > most { break }

    spec previous = best
    best = if forward_work <= backward_work {
      @forward.advance(graph, times, @backward.distances, best)
    } else {
      @backward.advance(graph, times, @forward.distances, best)
    }

    proof if best != previous { halves_join(self, graph, times, best) }
  }

  if best < below { best } else { none }
}
