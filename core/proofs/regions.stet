// Why the shortest paths through a region can stand in for it.

part of regions

spec fn are_chosen(nodes: [Node], is_chosen: [Bool]) -> Bool {
  every node in nodes { is_chosen.get(node) == true }
}

spec fn are_taken(nodes: [Node], was_waiting: [Bool], is_waiting: [Bool]) -> Bool {
  every node in nodes {
    was_waiting.get(node) == true and is_waiting.get(node) == false
  }
}

// A node's edges from outside a region.
spec fn entering(whole: Graph, members: [Node], node: Node) -> [Arc] {
  if node < whole.node_count() {
    whole.arcs(node, :incoming).filter(arc => not members.has(arc.other))
  } else {
    []
  }
}

// How many of a region's edges some of its nodes have. An edge within it counts where it starts.
spec fn own_count(whole: Graph, members: [Node], nodes: [Node]) -> Int {
  nodes.sum(node => whole.degree(node, :outgoing))
    + nodes.sum(node => entering(whole, members, node).size)
}

// Whether each of the region's nodes and edges is a copy of one in the whole graph.
spec fn Region.is_from(self, whole: Graph) -> Bool {
  @originals.size == @graph.node_count()
    and (every node, local in @inside { @originals.get(local) == node })
    and (every node, local in @entries {
      @originals.get(local) == node and not @inside.has(node) and has_edges(whole, node)
    })
    and (every node, local in @exits {
      @originals.get(local) == node and not @inside.has(node) and has_edges(whole, node)
    })
    and every from in 0..@originals.size {
      every to in 0..@originals.size {
        if @graph.limit(from, to) is some(weight) {
          whole.limit(@originals[from], @originals[to]) == weight
        }
      }
    }
}

spec fn Region.has_copy(self, whole: Graph, from: Node, to: Node) -> Bool {
  whole.limit(from, to) is none
    or ((@inside.get(from) else @entries.get(from)) is some(a)
      and (@inside.get(to) else @exits.get(to)) is some(b)
      and @graph.limit(a, b) is not none)
}

spec fn Region.is_complete(self, whole: Graph) -> Bool {
  every from: Node {
    every to: Node {
      if @inside.has(from) or @inside.has(to) { @has_copy(whole, from, to) }
    }
  }
}

spec fn Region.extends(self, before: Region) -> Bool {
  identical(@inside, before.inside)
    and (every node, local in before.entries { @entries.get(node) == local })
    and (every node, local in before.exits { @exits.get(node) == local })
    and every from: Node {
      every to: Node {
        before.graph.limit(from, to) is none or @graph.limit(from, to) is not none
      }
    }
}

// A timing of the whole graph, as one of the region's copies.
spec fn Region.copied(self, timing: Timing) -> Timing {
  claim every local in 0..@originals.size { result.at(local) == timing.at(@originals[local]) }

  Timing { times: @originals.map(node => timing.at(node)) }
}

spec fn Region.suits(self, whole_times: [Weight]) -> Bool {
  @originals.size == @graph.node_count() and allows(@graph, @copied(Timing { times: whole_times }))
}

spec fn Region.are_crossings(self, edges: [Edge]) -> Bool {
  every edge in edges {
    @entries.get(edge.from) is some(a)
      and @exits.get(edge.to) is some(b)
      and is_greatest_gap(@graph, a, b, edge.weight)
  }
}

spec fn Region.is_crossed(self, edges: [Edge], from: Node, to: Node) -> Bool {
  if from != to and @entries.get(from) is some(a) and @exits.get(to) is some(b) {
    is_greatest_gap(@graph, a, b, none) or any edge in edges { edge.from == from and edge.to == to }
  }
}

proof fn copy_is_allowed(region: Region, whole: Graph, timing: Timing) {
  require region.is_from(whole), allows(whole, timing)
  claim allows(region.graph, region.copied(timing))
}

proof fn crossings_stand_in(
  region: Region,
  whole: Graph,
  times: [Weight],
  nodes: [Node],
  edges: [Edge],
) {
  require region.is_from(whole), region.is_complete(whole), are_good(whole, times)
  require every node: Node { region.inside.has(node) == nodes.has(node) }
  require if region.suits(times) {
    region.are_crossings(edges) and every from: Node {
      every to: Node { region.is_crossed(edges, from, to) }
    }
  }

  claim stand_in(whole, nodes, edges)

  prove every edge in edges {
    every timing: Timing {
      if allows(whole, timing) { timing.gap(edge.from, edge.to) <= edge.weight }
    }
  } by {
    copy_is_allowed(region, whole, timing)
    prove implies(
      region.graph,
      region.entries[edge.from],
      region.exits[edge.to],
      as_bound(edge.weight),
    )
  }

  prove every timing: Timing {
    if allows_rest(whole, timing, nodes) and keeps_all(timing, edges) {
      can_complete_moving(timing, nodes, rules_of(whole))
    }
  } by {
    crossings_leave_room(region, whole, region.copied(Timing { times }), nodes, edges, timing)
  }
}

proof fn crossings_leave_room(
  region: Region,
  whole: Graph,
  possible: Timing,
  nodes: [Node],
  edges: [Edge],
  outside: Timing,
) {
  require region.is_from(whole), region.is_complete(whole), allows(region.graph, possible)
  require every node, a in region.entries {
    if region.exits.get(node) is some(b) { possible.gap(a, b) == 0 }
  }

  require every node: Node { region.inside.has(node) == nodes.has(node) }
  require region.are_crossings(edges),
    every from: Node {
      every to: Node { region.is_crossed(edges, from, to) }
    }

  require allows_rest(whole, outside, nodes), keeps_all(outside, edges)
  claim can_complete_moving(outside, nodes, rules_of(whole))

  target = region.copied(outside)
  prove every from, a in region.entries {
    every to, b in region.exits { not implies(region.graph, a, b, target.gap(a, b) - 1) }
  } by {
    prove region.is_crossed(edges, from, to)
  }

  (rules, entries, exits) = (rules_of(region.graph), region.entries.values(), region.exits.values())
  prove every a in entries {
    every b in exits { not rules_imply(rules, a, b, target.gap(a, b) - 1) }
  } by {
    prove not implies(region.graph, a, b, target.gap(a, b) - 1)
  }

  pairs_fit_together(rules, possible, entries, target, exits, target)
  prove every inner: Timing {
    if fits_between(rules, inner, entries, target, exits, target) {
      can_complete_moving(outside, nodes, rules_of(whole))
    }
  } by {
    inner_times_fit(region, whole, nodes, outside, inner)
  }
}

proof fn inner_times_fit(
  region: Region,
  whole: Graph,
  nodes: [Node],
  outside: Timing,
  inner: Timing,
) {
  require region.is_from(whole), region.is_complete(whole), allows_rest(whole, outside, nodes)
  require every node: Node { region.inside.has(node) == nodes.has(node) }
  require allows(region.graph, inner)
  require every node, local in region.entries { inner.at(local) <= outside.at(node) }
  require every node, local in region.exits { inner.at(local) >= outside.at(node) }
  claim can_complete_moving(outside, nodes, rules_of(whole))

  joined = Timing {
    times: range_list(0, max(outside.times.size, whole.node_count())).map(node => {
      if region.inside.get(node) is some(local) { inner.at(local) } else { outside.at(node) }
    }),
    beyond: outside.beyond,
  }

  prove every from: Node {
    every to: Node {
      if whole.limit(from, to) is some(most) { joined.gap(from, to) <= most }
    }
  }
}
