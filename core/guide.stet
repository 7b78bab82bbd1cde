// Tells whether an edge between hubs is redundant, by looking its distance up in their table.

import ./distances { is_limited, is_within }
import ./graph { Edge, Graph, Node }
import ./hub_table { Hub, HubTable }
import ./timing { Timing }

pub type Guide {
  pub readonly hubs: read HubTable,
  // Where each hub has a shortest path to that isn't in the graph, since it leads through a scene.
  pub readonly detours: List<List<Hub>>,
  // The number of the last walk to reach each hub.
  visits: List<Int>,
  walk_count: Int = 0,
  pending: List<Hub> = [],
}

// Whether a timing of the hubs keeps to the distance along each detour.
pub spec fn keeps_detours(hubs: HubTable, detours: [List<Hub>], timing: Timing) -> Bool {
  every hub, ends in detours {
    every end in ends { is_within(timing.gap(hub, end), hubs.most(hub, end)) }
  }
}

// Whether the detours and the graph's other edges imply a limit, without those of `avoiding`.
pub spec fn has_way(
  hubs: HubTable,
  detours: [List<Hub>],
  graph: Graph,
  edge: Edge,
  avoiding: Node?,
  to: Int,
  most: Int,
) -> Bool {
  opaque
  every timing: Timing {
    if keeps_detours(hubs, detours, timing) and allows_others(graph, edge, avoiding, timing) {
      timing.gap(edge.from, to) <= most
    }
  }
}

pub spec fn allows_others(graph: Graph, edge: Edge, avoiding: Node?, timing: Timing) -> Bool {
  every from: Node {
    every to: Node {
      if graph.limit(from, to) is some(most)
          and avoiding != from
          and avoiding != to
          and (from != edge.from or to != edge.to) {
        timing.gap(from, to) <= most
      }
    }
  }
}

pub fn Guide.new(hubs: HubTable, detours: [Edge]) -> Guide {
  claim identical(result.hubs, hubs)
  claim every timing: Timing {
    if (every detour in detours {
      is_within(timing.gap(detour.from, detour.to), hubs.most(detour.from, detour.to))
    }) {
      keeps_detours(hubs, result.detours, timing)
    }
  }

  var ends = List.filled(hubs.size, List<Hub>())
  for detour in detours { ends[detour.from].push(Hub(detour.to)) }

  Guide { hubs, detours: ends, visits: List.filled(hubs.size, 0) }
}

// Whether the edge is implied by something other than itself. Where it only ties with another path,
// that path has to be found, with no more than `limit` edges scanned, and mustn't pass `avoiding`.
pub fn Guide.finds_bypass(
  edit self,
  graph: Graph,
  edge: Edge,
  limit: Size,
  avoiding: Node? = none,
) -> Bool {
  proved require avoiding != edge.from and avoiding != edge.to
  claim identical(@hubs, old @hubs) and @detours == old @detours
  claim if result and @hubs.is_exact() and graph.node_count() == @hubs.size > edge.to {
    is_within(@hubs.most(edge.from, edge.to), edge.weight - 1)
      or has_way(@hubs, @detours, graph, edge, avoiding, edge.to, edge.weight)
  }

  (from, to) = (Hub(edge.from), Hub(edge.to))
  shortest = @hubs.distance(from, to)
  if not is_limited(shortest) { return false }
  if edge.weight != shortest { return edge.weight > shortest }

  // Only an edge that's on a shortest path is followed, and usually the first hub has none.
  @walk_count += 1
  @visits[from] = @walk_count
  if avoiding is some(node) { @visits[node] = @walk_count }
  @pending.clear()
  spec is_valid = @hubs.is_exact() and edge.to < @hubs.size
  var hub = from, scanned: Size = 0
  loop {
    decreases @work_left()
    invariant @is_walking(graph, edge, avoiding)
      and @is_on_the_way(graph, edge, avoiding, hub)
      and avoiding != Node(hub)

    arcs = graph.arcs(hub, :outgoing)
    scanned += arcs.size
    if scanned > limit { return false }

    spec work_left = @work_left()
    left = @hubs.distance(hub, to)
    for arc in arcs {
      invariant @is_walking(graph, edge, avoiding) and @work_left() == work_left

      next = Hub(arc.other)
      rest = @hubs.distance(next, to)
      if arc.weight == left - rest and is_limited(rest) {
        proof if is_valid {
          way_goes_on(self, graph, edge, avoiding, hub, next, arc.weight)
        }

        if next != to { @visit(next) } else if hub != from { return true }
      }
    }

    for at in 0..@detours[hub].size {
      invariant @is_walking(graph, edge, avoiding) and @work_left() == work_left

      next = @detours[hub][at]
      rest = @hubs.distance(next, to)
      if @hubs.distance(hub, next) == left - rest and is_limited(rest) {
        proof if is_valid {
          way_goes_on(self, graph, edge, avoiding, hub, next, left - rest)
        }

        if next == to { return true }
        @visit(next)
      }
    }

    hub = @pending.pop() else return false
  }
}

fn Guide.visit(edit self, hub: Hub) {
  claim @work_left() == (old self).work_left()
  claim hub < @visits.size and @visits == (old @visits).with_item_at(hub, @walk_count)
  claim @pending
    == if (old @visits)[hub] == @walk_count { old @pending } else { old @pending + [hub] }

  if replace(edit @visits[hub], @walk_count) != @walk_count { @pending.push(hub) }
}

spec fn Guide.work_left(self) -> Int { @pending.size + @visits.count(walk => walk != @walk_count) }

// Whether the walk has got to a hub with just enough of the edge's weight left to finish.
spec fn Guide.is_on_the_way(self, graph: Graph, edge: Edge, avoiding: Node?, hub: Hub) -> Bool {
  if @hubs.is_exact() and edge.to < @hubs.size {
    @hubs.most(hub, edge.to) is some(rest)
      and has_way(@hubs, @detours, graph, edge, avoiding, hub, edge.weight - rest)
  }
}

spec fn Guide.is_walking(self, graph: Graph, edge: Edge, avoiding: Node?) -> Bool {
  (if avoiding is some(node) { @visits.get(node) == @walk_count }) and every hub in @pending {
    avoiding != Node(hub) and @is_on_the_way(graph, edge, avoiding, hub)
  }
}

proof fn way_goes_on(
  guide: Guide,
  graph: Graph,
  edge: Edge,
  avoiding: Node?,
  hub: Hub,
  next: Hub,
  weight: Int,
) {
  (hubs, detours) = (guide.hubs, guide.detours)
  is_edge = graph.limit(hub, next) == weight
    and avoiding != Node(next)
    and (hub != edge.from or next != edge.to)
  is_detour = hub < detours.size and detours[hub].has(next) and hubs.most(hub, next) == weight

  require hubs.is_exact(), edge.to < hubs.size
  require guide.is_on_the_way(graph, edge, avoiding, hub), avoiding != Node(hub)
  require hubs.most(hub, edge.to) is some(left) and hubs.most(next, edge.to) == left - weight

  claim if is_edge or is_detour { guide.is_on_the_way(graph, edge, avoiding, next) }
}
