// Shortest paths, by Dijkstra's search from both ends at once.
//
// Weights may be negative, which Dijkstra's search can't handle. So it's given a time for each node
// that keeps to every edge, and measures an edge by its slack: how far those times are from
// breaking it. Slack is never negative, and it ranks the paths between two nodes just as their
// weights do.

import ./graph { Direction, Edge, Graph, Node, Weight }

// Longer than any path.
const unreached: Weight = i128.max_value()

pub fn slack(times: [Weight], edge: Edge) -> Weight {
  edge.weight + times[edge.from] - times[edge.to]
}

// Many edges have no slack at all. `order` makes the search cross those breadth first, so that it
// finds a nearby node before it follows a long chain.
type Visit { distance: Weight, node: Node, order: Size }

fn is_sooner(a: Visit, b: Visit) -> Bool {
  a.distance < b.distance or (a.distance == b.distance and a.order < b.order)
}

// The half of a search that starts at one end.
type Frontier {
  direction: Direction,
  distances: List<Weight> = [],
  reached: List<Node> = [],
  queue: Heap<Visit> = Heap(),
  visit_count: Size = 0,
  arcs_scanned: Size = 0,
}

// Forgets the last search, at a cost that depends only on how far it went.
fn Frontier.reset(edit self, node_count: Size) {
  for node in @reached { @distances[node] = unreached }
  @distances.grow_to(node_count, unreached)
  @reached.clear()
  @queue.clear()
  @visit_count = 0
  @arcs_scanned = 0
}

fn Frontier.reach(edit self, node: Node, distance: Weight) {
  if @distances[node] == unreached { @reached.push(node) }
  @distances[node] = distance
  @queue.push(Visit { distance, node, order: @visit_count }, is_sooner)
  @visit_count += 1
}

// Keeps the search away from a node, since no path to it can improve on a negative distance.
fn Frontier.block(edit self, node: Node) {
  @reached.push(node)
  @distances[node] = -1
}

// Every node that's nearer than this has been visited.
fn Frontier.radius(self) -> Weight { @queue.peek()?.distance else unreached }

// Visits the nearest node in the queue. Returns the slack of the best path that this completes with
// the other half, or `best` if none is better.
fn Frontier.advance(
  edit self,
  graph: Graph,
  times: [Weight],
  other_half: [Weight],
  best: Weight,
) -> Weight {
  Visit { distance, node, .. } = @queue.pop(is_sooner) else panic("the queue was just looked at")
  if distance > @distances[node] { return best }  // A shorter way there has been found since.

  arcs = graph.arcs(node, @direction)
  @arcs_scanned += arcs.size
  var shortest = best
  for arc in arcs {
    lead = times[node] - times[arc.other]
    total = distance + arc.weight + if @direction == :outgoing { lead } else { -lead }
    if total < shortest and total < @distances[arc.other] {
      @reach(arc.other, total)
      rest = other_half[arc.other]
      if rest < shortest - total { shortest = total + rest }
    }
  }

  shortest
}

// Returns the weight of the shortest path from one node to each node, or if the direction is
// `incoming`, from each node to that one.
pub fn distances(
  graph: Graph,
  times: [Weight],
  start: Node,
  direction: Direction,
) -> List<Weight?> {
  var frontier = Frontier { direction }
  frontier.reset(graph.node_count())
  frontier.reach(start, 0)
  no_other_half = List.filled(graph.node_count(), unreached)
  while not frontier.queue.is_empty() {
    _ = frontier.advance(graph, times, no_other_half, unreached)
  }

  var weights: List<Weight?> = List.filled(graph.node_count(), none)
  for node in frontier.reached {
    weights[node] = frontier.distances[node] - slack(times, Edge.along(direction, start, node, 0))
  }

  weights
}

// The memory that searches use, which is kept from one to the next.
pub type Search { forward: Frontier, backward: Frontier }

pub fn Search.new() -> Search {
  Search { forward: Frontier { direction: :outgoing }, backward: Frontier { direction: :incoming } }
}

// Changes the times so that they keep to a new edge as well as the graph's. Returns false, and
// leaves them alone, if no times could.
pub fn Search.make_room(edit self, graph: Graph, edit times: [Weight], edge: Edge) -> Bool {
  shortfall = -slack(times, edge)
  if shortfall <= 0 { return true }

  // A way back with too little slack would close a cycle of negative weight.
  @start(graph, edge.to, edge.from)
  if @run(graph, times, below: shortfall, goal: :any) is not none { return false }

  // The edge's ends share the shortfall. Each moves no further than its half has searched, so all
  // the nodes that it has to drag along are known.
  later = min(@backward.radius(), shortfall)
  earlier = shortfall - later
  for node in @backward.reached { times[node] += max(later - @backward.distances[node], 0) }
  for node in @forward.reached { times[node] -= max(earlier - @forward.distances[node], 0) }
  true
}

// Returns the weight of the shortest path, or none if there's no path.
pub fn Search.distance(edit self, graph: Graph, times: [Weight], from: Node, to: Node) -> Weight? {
  if from == to { return 0 }
  @start(graph, from, to)
  least_slack = try @run(graph, times, below: unreached, goal: :shortest)
  least_slack + times[to] - times[from]
}

// Looks for a path that makes an edge redundant, and doesn't go through `avoiding`. It gives up,
// and returns false, rather than scan more than `limit` edges.
pub fn Search.finds_bypass(
  edit self,
  graph: Graph,
  times: [Weight],
  edge: Edge,
  limit: Size,
  avoiding: Node? = none,
) -> Bool {
  @start(graph, edge.from, edge.to)
  if avoiding is some(node) {
    @forward.block(node)
    @backward.block(node)
  }

  @run(graph, times, below: slack(times, edge) + 1, goal: :any, limit) is not none
}

fn Search.start(edit self, graph: Graph, from: Node, to: Node) {
  require from != to

  @forward.reset(graph.node_count())
  @backward.reset(graph.node_count())
  @forward.reach(from, 0)
  @backward.reach(to, 0)
}

type Goal = any | shortest

// Returns the slack of a path that has less than `below`.
fn Search.run(
  edit self,
  graph: Graph,
  times: [Weight],
  below: Weight,
  goal: Goal,
  limit: Size? = none,
) -> Weight? {
  var best = below
  while goal == :shortest or best == below {
    ahead = @forward.queue.peek() else break
    behind = @backward.queue.peek() else break
    if ahead.distance + behind.distance >= best { break }

    // The half that will have done less work goes next. So a new event is fitted to a long chain,
    // and not the chain to it, and a node with thousands of edges is seldom scanned.
    forward_work = @forward.arcs_scanned + graph.arcs(ahead.node, :outgoing).size
    backward_work = @backward.arcs_scanned + graph.arcs(behind.node, :incoming).size
    total_work = min(forward_work + @backward.arcs_scanned, backward_work + @forward.arcs_scanned)
    if limit is some(most) and total_work > most { break }

    best = if forward_work <= backward_work {
      @forward.advance(graph, times, @backward.distances, best)
    } else {
      @backward.advance(graph, times, @forward.distances, best)
    }
  }

  if best < below { best } else { none }
}
