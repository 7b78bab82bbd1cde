// Why a search's answers are exact.
//
// It never gives too tight a limit, since each distance that it records is that of a real path. It
// never gives too loose a one, since dragging the two ends apart by that much breaks no edge.

part of search

spec fn Frontier.distance(self, node: Int) -> Int { @distances.get(node) else unreached }

spec fn Frontier.is_waiting(self, node: Int) -> Bool {
  any visit in @queue.items() { visit.node == node and visit.distance == @distance(node) }
}

spec fn Frontier.is_same_half(self, other: Frontier) -> Bool {
  @direction == other.direction and @origin == other.origin and @avoiding == other.avoiding
}

// Each visit takes one from the queue, and whatever it adds there has become nearer.
spec fn Frontier.work_left(self) -> Int {
  claim result >= 0

  @distances.sum() + @distances.size + @queue.size
}

spec fn Frontier.is_fresh(self) -> Bool {
  @is_waiting(@origin) and @avoiding != @origin and every node: Node {
    @distance(node) == if node == @origin { 0 } else if @avoiding == node { -1 } else { unreached }
  }
}

// What turns the weight of a step away from the origin into its slack.
spec fn Frontier.lead(self, times: [Weight], node: Int, other: Int) -> Int {
  if @direction == :outgoing {
    Timing { times }.gap(other, node)
  } else {
    Timing { times }.gap(node, other)
  }
}

spec fn Frontier.has_path(self, graph: Graph, times: [Weight], node: Int, slack: Int) -> Bool {
  most = slack - @lead(times, @origin, node)
  if @direction == :outgoing {
    implies_around(graph, @origin, node, most, @avoiding)
  } else {
    implies_around(graph, node, @origin, most, @avoiding)
  }
}

// Every distance is one that the graph implies.
spec fn Frontier.is_sound(self, graph: Graph, times: [Weight]) -> Bool {
  every node: Node {
    (@distance(node) < 0) == (@avoiding == node)
      and if 0 <= @distance(node) < unreached { @has_path(graph, times, node, @distance(node)) }
  }
}

spec fn Frontier.has_crossed(
  self,
  times: [Weight],
  node: Int,
  other: Int,
  weight: Int,
  best: Int,
) -> Bool {
  total = @distance(node) + weight + @lead(times, node, other)
  total < slack_limit and (total >= best or @distance(other) <= total)
}

// Every edge of a visited node has been followed, unless it can't lead to anything below `best`.
spec fn Frontier.is_thorough(self, graph: Graph, times: [Weight], best: Int) -> Bool {
  every node: Node {
    every other: Node {
      if graph.limit_along(@direction, node, other) is some(weight)
          and 0 <= @distance(node) < unreached {
        @is_waiting(node) or @has_crossed(times, node, other, weight, best)
      }
    }
  }
}

// Distances have only fallen since `before`, and `best` takes in each place where the halves now
// meet.
spec fn Frontier.has_met(
  self,
  before: Frontier,
  other_half: [Weight],
  best_before: Int,
  best: Int,
) -> Bool {
  best <= best_before
    and (every node: Node {
      @distance(node) == before.distance(node)
        or (0 <= @distance(node) < before.distance(node)
          and node < other_half.size
          and best <= @distance(node) + other_half[node])
    })
    and (best == best_before or any node in 0..other_half.size {
      0 <= @distance(node) < unreached and @distance(node) + other_half[node] <= best
    })
}

spec fn Frontier.is_answer(self, graph: Graph, node: Int, gap: Weight?) -> Bool {
  if @direction == :outgoing {
    is_greatest_gap(graph, @origin, node, gap)
  } else {
    is_greatest_gap(graph, node, @origin, gap)
  }
}

// How far a node has to move when the origin is dragged away from the other half.
spec fn Frontier.shift(self, node: Int, amount: Int) -> Int {
  pull = if @distance(node) == unreached { 0 } else { max(amount - @distance(node), 0) }
  if @direction == :outgoing { -pull } else { pull }
}

spec fn Frontier.covers(self, amount: Int) -> Bool {
  0 <= amount and every node: Node {
    if @is_waiting(node) { amount <= @distance(node) }
  }
}

spec fn Search.has_found(self, graph: Graph, times: [Weight], slack: Int) -> Bool {
  slack >= 0 and @forward.has_path(graph, times, @backward.origin, slack)
}

// No path through the nodes that have been visited has less slack than `best`.
spec fn Search.has_ruled_out(self, graph: Graph, times: [Weight], best: Int) -> Bool {
  @forward.is_thorough(graph, times, best)
    and @backward.is_thorough(graph, times, best)
    and @forward.distance(@forward.origin) == 0
    and @backward.distance(@backward.origin) == 0
    and every node: Node {
      @forward.avoiding == node
        or (0 <= @forward.distance(node)
          and 0 <= @backward.distance(node)
          and best <= @forward.distance(node) + @backward.distance(node))
    }
}

proof fn path_goes_on(
  half: Frontier,
  graph: Graph,
  times: [Weight],
  node: Node,
  other: Node,
  total: Int,
) {
  require graph.limit_along(half.direction, node, other) is some(weight)
    and total == half.distance(node) + weight + half.lead(times, node, other)
  require 0 <= half.distance(node) < unreached, 0 <= half.distance(other)
  claim if half.is_sound(graph, times) { half.has_path(graph, times, other, total) }
}

proof fn halves_join(search: Search, graph: Graph, times: [Weight], best: Int) {
  (forward, backward) = (search.forward, search.backward)

  require forward.is_sound(graph, times),
    backward.is_sound(graph, times),
    forward.avoiding == backward.avoiding,
    best < unreached
  require any node: Node {
    forward.avoiding != node and forward.distance(node) + backward.distance(node) <= best
  }

  claim search.has_found(graph, times, best)
}

proof fn stretching_keeps_edges(
  search: Search,
  graph: Graph,
  times: [Weight],
  best: Int,
  earlier: Int,
  later: Int,
  moved: Timing,
) {
  (forward, backward) = (search.forward, search.backward)

  require are_good(graph, times), search.has_ruled_out(graph, times, best), forward.avoiding is none
  require forward.covers(earlier),
    backward.covers(later),
    best == unreached or earlier + later <= best
  require forward.origin < times.size, backward.origin < times.size
  require every node in 0..times.size {
    moved.at(node) == times[node] + forward.shift(node, earlier) + backward.shift(node, later)
  }

  claim allows(graph, moved)
  claim moved.gap(forward.origin, backward.origin)
    == Timing { times }.gap(forward.origin, backward.origin) + earlier + later
}

spec fn Search.stretched(self, times: [Weight], earlier: Int, later: Int) -> Timing {
  claim every node in 0..times.size {
    result.at(node) == times[node] + @forward.shift(node, earlier) + @backward.shift(node, later)
  }

  Timing {
    times: range_list(0, times.size).map(
      node => Timing { times }.at(node)
        + @forward.shift(node, earlier)
        + @backward.shift(node, later)
    ),
  }
}

proof fn shortest_path_is_exact(
  search: Search,
  graph: Graph,
  times: [Weight],
  best: Weight,
  weight: Weight,
) {
  (forward, backward) = (search.forward, search.backward)

  require are_good(graph, times), search.has_ruled_out(graph, times, best), forward.avoiding is none
  require forward.origin < times.size, backward.origin < times.size
  require search.has_found(graph, times, best), forward.radius() + backward.radius() >= best
  require weight == best + Timing { times }.gap(forward.origin, backward.origin)

  claim is_greatest_gap(graph, forward.origin, backward.origin, weight)

  later = min(backward.radius(), best)
  moved = search.stretched(times, best - later, later)
  stretching_keeps_edges(search, graph, times, best, best - later, later, moved)
}

proof fn no_path_means_no_limit(search: Search, graph: Graph, times: [Weight]) {
  (forward, backward) = (search.forward, search.backward)

  require are_good(graph, times),
    search.has_ruled_out(graph, times, unreached),
    forward.avoiding is none
  require forward.origin < times.size, backward.origin < times.size
  require forward.radius() + backward.radius() >= unreached

  claim is_greatest_gap(graph, forward.origin, backward.origin, none)

  prove every bound: Bound {
    not implies(graph, forward.origin, backward.origin, bound.most)
  } by {
    amount = max(bound.most + 1 - Timing { times }.gap(forward.origin, backward.origin), 0)
    earlier = if forward.queue.is_empty() { amount } else { 0 }
    moved = search.stretched(times, earlier, amount - earlier)
    stretching_keeps_edges(search, graph, times, unreached, earlier, amount - earlier, moved)
  }
}

spec fn Frontier.dragged(self, times: [Weight], amount: Int) -> Timing {
  claim every node in 0..times.size { result.at(node) == times[node] + @shift(node, amount) }

  Timing {
    times: range_list(0, times.size).map(node => Timing { times }.at(node) + @shift(node, amount)),
  }
}

proof fn dragging_keeps_edges(half: Frontier, graph: Graph, times: [Weight], amount: Int) {
  require are_good(graph, times),
    half.is_sound(graph, times),
    half.is_thorough(graph, times, unreached)
  require half.queue.is_empty(), half.avoiding is none
  claim allows(graph, half.dragged(times, amount))
}

proof fn whole_search_is_exact(
  half: Frontier,
  graph: Graph,
  times: [Weight],
  node: Node,
  gap: Weight?,
) {
  require are_good(graph, times),
    half.is_sound(graph, times),
    half.is_thorough(graph, times, unreached)
  require half.queue.is_empty(), half.avoiding is none, half.distance(half.origin) == 0
  require node < times.size, half.origin < times.size
  require if gap is some(most) {
    half.distance(node) != unreached
      and most == half.distance(node) - half.lead(times, half.origin, node)
  } else {
    half.distance(node) == unreached
  }

  claim half.is_answer(graph, node, gap)

  from = if half.direction == :outgoing { half.origin } else { node }
  to = if half.direction == :outgoing { node } else { half.origin }
  if gap is some(most) {
    dragging_keeps_edges(half, graph, times, half.distance(node))
    timing.reached_is_greatest(graph, half.dragged(times, half.distance(node)), from, to, most)
  } else {
    prove every bound: Bound { not implies(graph, from, to, bound.most) } by {
      amount = max(bound.most + 1 - Timing { times }.gap(from, to), 0)
      dragging_keeps_edges(half, graph, times, amount)
      timing.timing_keeps_limit(graph, half.dragged(times, amount), from, to, bound.most, none)
    }
  }
}
