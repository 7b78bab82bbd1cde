// Finds out whether any gap between held nodes relies on one edge, without listing every pair.
//
// Such a gap would be that of a route from a held node to the edge, and on to another. A route is
// bypassed once some other way is found that's as short. Two searches from one node find all the
// routes that it's a way round for, so a few well chosen nodes usually bypass every one.

part proofs/reliance

import ./graph { Direction, Edge, Graph, Node, Weight }
import ./numbering { kept_nodes }
import ./rules {
  blend, can_complete, fits_between, keeps_all, marked, pairs_fit_together, rules_imply, rules_of,
}
import ./search { distances }
import ./timing { Timing, allows, are_good, as_bound, implies, is_greatest_gap }

// A held node, and the weight of the shortest path from it to the edge, or from the edge to it.
data End { node: Node, weight: Weight }

// The routes that aren't bypassed yet. Each goes from one of the starts to one of the finishes.
type Routes { edge: Edge, starts: List<End>, finishes: List<End> }

// Whether adding the edge to the graph would tighten a gap between held nodes.
pub fn tightens_held(graph: Graph, times: [Weight], is_held: [Bool], edge: Edge) -> Bool {
  proved require are_good(graph, times)
  require is_held.size == graph.node_count()
  claim result or can_do_without(graph, is_held, edge)

  before = distances(graph, times, edge.from, :incoming)
  after = distances(graph, times, edge.to, :outgoing)
  var routes = Routes { edge, starts: ends(is_held, before), finishes: ends(is_held, after) }
  if routes.has_witness(graph, times) { return true }

  proof bypassed_routes_are_spare(graph, is_held, edge, before, after)
  false
}

fn ends(is_held: [Bool], weights: [Weight?]) -> List<End> {
  claim every node, held in is_held {
    if held and weights.get(node) is some(some(weight)) { result.has(End { node, weight }) }
  }

  kept_nodes(is_held).filter_map(node => End { node, weight: try weights[node] })
}

// Bypasses routes until there are none, or one is found to be shorter than any other way.
fn Routes.has_witness(edit self, graph: Graph, times: [Weight]) -> Bool {
  proved require are_good(graph, times)
  claim result
    or (@dropped_only_bypassed(old self, graph) and (@starts.is_empty() or @finishes.is_empty()))

  if @starts.is_empty() or @finishes.is_empty() { return false }
  for via in [@edge.from, @edge.to] { _ = @bypass(graph, times, via) }

  // A node that's near the edge is on the most routes. Each round drops at least one start.
  hops = count_hops(graph, @edge)
  for _ in 0..=@starts.size {
    invariant @dropped_only_bypassed(old self, graph)

    start = @starts.min_by(end => hops[end.node])?.node else return false
    (_, from_start) = @bypass(graph, times, start)
    if @starts.any(end => end.node == start) { return true }

    finish = @finishes.min_by(end => hops[end.node])?.node else return false
    (to_finish, _) = @bypass(graph, times, finish)
    if @finishes.any(end => end.node == finish) { return true }

    // The way round for that route is likely to serve many others.
    between = List.filled_by(hops.size, node => node).filter(node => {
      node != start
        and node != finish
        and from_start[node] is some(first)
        and to_finish[node] is some(second)
        and from_start[finish] == first + second
    })

    if between.min_by(node => hops[node]) is some(via) { _ = @bypass(graph, times, via) }
  }

  panic("each round has dropped a start")
}

// Drops each end whose routes are all no shorter than the way through one node. Returns the
// distances to that node, and from it.
fn Routes.bypass(
  edit self,
  graph: Graph,
  times: [Weight],
  via: Node,
) -> (List<Weight?>, List<Weight?>) {
  proved require are_good(graph, times)
  claim @dropped_only_bypassed(old self, graph)

  to_via = distances(graph, times, via, :incoming)
  from_via = distances(graph, times, via, :outgoing)
  prove every a, there in to_via {
    every b, onward in from_via {
      if there is some(first) and onward is some(second) { implies(graph, a, b, first + second) }
    }
  } by {
    if there is some(first) and onward is some(second) {
      prove implies(graph, a, via, as_bound(first))
      prove implies(graph, via, b, as_bound(second))
    }
  }

  @starts = not_bypassed(@starts, to_via, @finishes, from_via, @edge.weight)
  @finishes = not_bypassed(@finishes, from_via, @starts, to_via, @edge.weight)
  (to_via, from_via)
}

// Returns the ends that have a route, to or from one of the others, that's shorter than the way
// round. Each list of weights has one half of that way.
fn not_bypassed(
  these: [End],
  weights: [Weight?],
  others: [End],
  other_weights: [Weight?],
  edge_weight: Weight,
) -> List<End> {
  claim every end in these {
    result.has(end) or every other in others {
      weights.get(end.node) is some(some(first))
        and other_weights.get(other.node) is some(some(second))
        and first + second <= end.weight + edge_weight + other.weight
    }
  }

  var excesses = List<Weight>()
  for at, other in others {
    invariant excesses.size == at and every i, done in others[..at] {
      other_weights.get(done.node) is some(some(weight)) and excesses[i] == weight - done.weight
    }

    excesses.push((other_weights[other.node] else return these.list()) - other.weight)
  }

  worst = excesses.max() else return []
  these.filter(
    end => not (weights[end.node] is some(weight) and weight + worst <= end.weight + edge_weight)
  )
}

// Counts the edges between each node and the ends of one edge, whichever way they lead.
fn count_hops(graph: Graph, edge: Edge) -> List<Size> {
  unreached = graph.node_count()
  var hops = List.filled(graph.node_count(), unreached), found: List<Node> = [edge.from, edge.to]
  for node in found { hops[node] = 0 }
  for at in 0..graph.node_count() {
    node = found.get(at) else break
    for direction in Direction.all {
      for arc in graph.arcs(node, direction) {
        if hops[arc.other] == unreached {
          hops[arc.other] = hops[node] + 1
          found.push(arc.other)
        }
      }
    }
  }

  hops
}
