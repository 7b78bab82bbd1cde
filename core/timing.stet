// What a graph of constraints means, in the words that the claims use. Nothing here is ever run.
//
// A graph means the timings that it allows. None of these definitions mentions a path, a search or
// a join, so they can't share a mistake with the code.

import ./graph { Direction, Graph, Node, Weight }

// A time for every node, with no limit on its size. Those past the end of the list are at `beyond`.
pub spec data Timing { times: List<Int>, beyond: Int = 0 }

pub spec fn Timing.at(self, node: Int) -> Int { @times.get(node) else @beyond }

pub spec fn Timing.gap(self, from: Int, to: Int) -> Int { @at(to) - @at(from) }

pub spec fn Timing.with_time(self, node: Node, time: Int) -> Timing {
  opaque

  claim every other: Node {
    result.at(other) == if other == node { time } else { @at(other) }
  }

  times =
    range_list(0, max(@times.size, node + 1)).map(at => if at == node { time } else { @at(at) })
  Timing { times, beyond: @beyond }
}

// Whether a timing keeps to every edge.
pub spec fn allows(graph: Graph, timing: Timing) -> Bool { allows_around(graph, timing, none) }

// The same, leaving out the edges of the node that's being avoided.
pub spec fn allows_around(graph: Graph, timing: Timing, avoiding: Node?) -> Bool {
  every from: Node {
    every to: Node {
      if graph.limit(from, to) is some(most) and avoiding != from and avoiding != to {
        timing.gap(from, to) <= most
      }
    }
  }
}

// Whether `to` is at most `most` after `from`, in every timing that the graph allows.
pub spec fn implies(graph: Graph, from: Int, to: Int, most: Int) -> Bool {
  implies_around(graph, from, to, most, none)
}

pub spec fn implies_around(graph: Graph, from: Int, to: Int, most: Int, avoiding: Node?) -> Bool {
  opaque
  every timing: Timing {
    if allows_around(graph, timing, avoiding) { timing.gap(from, to) <= most }
  }
}

// Any whole number, however large. An `every` over Int would cover only 64 bits.
pub spec data Bound { most: Int }

// This is just `most`. The prover tries an `every bound: Bound` only on the Bounds that a proof
// mentions, so a step wraps a number in this to have such a fact applied to it.
pub spec fn as_bound(most: Int) -> Int { Bound { most }.most }

// Whether this is the greatest gap that the graph allows. None says that there's no greatest.
pub spec fn is_greatest_gap(graph: Graph, from: Int, to: Int, gap: Int?) -> Bool {
  every bound: Bound {
    implies(graph, from, to, bound.most) == (gap is some(most) and most <= bound.most)
  }
}

// Whether the code's times are evidence that the graph's edges can all be met.
pub spec fn are_good(graph: Graph, times: [Weight]) -> Bool {
  times.size == graph.node_count() and allows(graph, Timing { times })
}

pub proof fn timing_keeps_limit(
  graph: Graph,
  timing: Timing,
  from: Int,
  to: Int,
  most: Int,
  avoiding: Node?,
) {
  require implies_around(graph, from, to, most, avoiding), allows_around(graph, timing, avoiding)
  claim timing.gap(from, to) <= most
}

pub proof fn looser_is_implied(
  graph: Graph,
  from: Int,
  to: Int,
  tight: Int,
  loose: Int,
  avoiding: Node?,
) {
  about implies_around(graph, from, to, tight, avoiding),
    implies_around(graph, from, to, loose, avoiding)
  claim if implies_around(graph, from, to, tight, avoiding) and tight <= loose {
    implies_around(graph, from, to, loose, avoiding)
  }
}

// A limit that some timing reaches is the greatest gap.
pub proof fn reached_is_greatest(graph: Graph, timing: Timing, from: Int, to: Int, most: Weight) {
  require implies(graph, from, to, most), allows(graph, timing), timing.gap(from, to) == most
  claim is_greatest_gap(graph, from, to, most)
}
