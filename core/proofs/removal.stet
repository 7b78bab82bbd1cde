// How to give times to the nodes that were removed, beside any timing of the others.

part of removal

proof fn standing_in_keeps_gaps(before: Graph, after: Graph, gone: [Node], edges: [Edge]) {
  require stand_in(before, gone, edges)
  require every timing: Timing {
    allows(after, timing) == (allows_rest(before, timing, gone) and keeps_all(timing, edges))
  }

  claim keeps_gaps(before, after, gone)

  prove every timing: Timing {
    if allows(before, timing) { allows(after, timing) }
  }

  prove every from: Node {
    every to: Node {
      every bound: Bound {
        if not gone.has(from) and not gone.has(to) and implies(before, from, to, bound.most) {
          implies(after, from, to, bound.most)
        }
      }
    }
  }
}

// A time for a node that's early enough for its edges from the first `count` nodes.
spec fn early_time(graph: Graph, timing: Timing, node: Node, count: Int) -> Int {
  claim every from in 0..count {
    if graph.limit(from, node) is some(most) { result <= timing.at(from) + most }
  }

  if count <= 0 { return 0 }
  rest = early_time(graph, timing, node, count - 1)
  if graph.limit(count - 1, node) is some(most) {
    min(rest, timing.at(count - 1) + most)
  } else {
    rest
  }
}

// The first time from `start` on that's late enough for its edges to the first `count` nodes.
spec fn late_time(graph: Graph, timing: Timing, node: Node, start: Int, count: Int) -> Int {
  claim every to in 0..count {
    if graph.limit(node, to) is some(most) { result >= timing.at(to) - most }
  }

  claim result == start or any to in 0..count {
    graph.limit(node, to) is some(most) and result == timing.at(to) - most
  }

  if count <= 0 { return start }
  rest = late_time(graph, timing, node, start, count - 1)
  if graph.limit(node, count - 1) is some(most) {
    max(rest, timing.at(count - 1) - most)
  } else {
    rest
  }
}

// This is why joining works: the node's earliest time is then no later than its latest.
pub proof fn joins_leave_room(graph: Graph, timing: Timing, node: Node) {
  require allows_rest(graph, timing, [node]), keeps_joins(graph, timing, node)
  claim can_place(graph, timing, [node])

  count = graph.node_count()
  time = late_time(graph, timing, node, early_time(graph, timing, node, count), count)
  prove allows(graph, timing.with_time(node, time))
  unfold can_place(graph, timing, [node])
}

// Whether a timing is allowed, and has each entry no later than `target` does, and each exit no
// earlier.
pub spec fn fits_between(
  graph: Graph,
  timing: Timing,
  target: Timing,
  entries: [Node],
  exits: [Node],
) -> Bool {
  allows(graph, timing)
    and (every entry in entries { timing.at(entry) <= target.at(entry) })
    and every exit in exits { timing.at(exit) >= target.at(exit) }
}

// Takes the earlier or the later of each node's two times, once each timing has been shifted.
spec fn blend(
  count: Int,
  a: Timing,
  shift_a: Int,
  b: Timing,
  shift_b: Int,
  is_later: Bool,
) -> Timing {
  claim every node in 0..count {
    (x, y) = (a.at(node) + shift_a, b.at(node) + shift_b)
    result.at(node) == if is_later { max(x, y) } else { min(x, y) }
  }

  Timing {
    times: range_list(0, count).map(node => {
      (x, y) = (a.at(node) + shift_a, b.at(node) + shift_b)
      if is_later { max(x, y) } else { min(x, y) }
    }),
  }
}

proof fn blend_is_allowed(
  graph: Graph,
  a: Timing,
  shift_a: Int,
  b: Timing,
  shift_b: Int,
  is_later: Bool,
) {
  require allows(graph, a), allows(graph, b)
  claim allows(graph, blend(graph.node_count(), a, shift_a, b, shift_b, is_later))
}

// If each exit can be far enough after one entry, they all can at once.
proof fn exits_fit_together(
  graph: Graph,
  possible: Timing,
  target: Timing,
  entry: Node,
  exits: [Node],
) {
  require allows(graph, possible), entry < graph.node_count()
  require every exit in exits {
    exit < graph.node_count() and not implies(graph, entry, exit, target.gap(entry, exit) - 1)
  }

  decreases exits.size
  claim any timing: Timing { fits_between(graph, timing, target, [entry], exits) }

  count = graph.node_count()
  if exits.size == 0 {
    shift = target.at(entry) - possible.at(entry)
    blend_is_allowed(graph, possible, shift, possible, shift, true)
    prove fits_between(
      graph,
      blend(count, possible, shift, possible, shift, true),
      target,
      [entry],
      exits,
    )
  } else {
    exits_fit_together(graph, possible, target, entry, exits[1..])
    unfold implies_around(graph, entry, exits[0], target.gap(entry, exits[0]) - 1, none)
    prove every rest: Timing {
      every one: Timing {
        if fits_between(graph, rest, target, [entry], exits[1..])
            and allows(graph, one)
            and one.gap(entry, exits[0]) >= target.gap(entry, exits[0]) {
          any timing: Timing { fits_between(graph, timing, target, [entry], exits) }
        }
      }
    } by {
      shift = target.at(entry) - one.at(entry)
      blend_is_allowed(graph, rest, 0, one, shift, true)
      prove fits_between(graph, blend(count, rest, 0, one, shift, true), target, [entry], exits)
    }
  }
}

// A time that puts each of the nodes at least as late as `target` does, when it's added to theirs.
spec fn catch_up(timing: Timing, target: Timing, nodes: [Node]) -> Int {
  claim every node in nodes { timing.at(node) + result >= target.at(node) }

  node = nodes.last() else return 0
  max(catch_up(timing, target, nodes[..nodes.size - 1]), target.at(node) - timing.at(node))
}

// If each exit can be far enough after each entry, they all can at once.
pub proof fn pairs_fit_together(
  graph: Graph,
  possible: Timing,
  target: Timing,
  entries: [Node],
  exits: [Node],
) {
  require allows(graph, possible), every node in entries + exits { node < graph.node_count() }
  require every entry in entries {
    every exit in exits { not implies(graph, entry, exit, target.gap(entry, exit) - 1) }
  }

  decreases entries.size
  claim any timing: Timing { fits_between(graph, timing, target, entries, exits) }

  count = graph.node_count()
  if entries.size == 0 {
    shift = catch_up(possible, target, exits)
    blend_is_allowed(graph, possible, shift, possible, shift, true)
    prove fits_between(
      graph,
      blend(count, possible, shift, possible, shift, true),
      target,
      entries,
      exits,
    )
  } else {
    pairs_fit_together(graph, possible, target, entries[1..], exits)
    exits_fit_together(graph, possible, target, entries[0], exits)
    prove every rest: Timing {
      every one: Timing {
        if fits_between(graph, rest, target, entries[1..], exits)
            and fits_between(graph, one, target, [entries[0]], exits) {
          any timing: Timing { fits_between(graph, timing, target, entries, exits) }
        }
      }
    } by {
      blend_is_allowed(graph, rest, 0, one, 0, false)
      prove fits_between(graph, blend(count, rest, 0, one, 0, false), target, entries, exits)
    }
  }
}

pub proof fn same_timings_keep_gaps(before: Graph, after: Graph) {
  require every timing: Timing { allows(after, timing) == allows(before, timing) }
  claim keeps_gaps(before, after, [])
}
