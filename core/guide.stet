// Tells whether an edge between hubs is redundant, by looking its distance up in their table.

import ./distances { is_limited }
import ./graph { Edge, Graph, Node }
import ./hub_table { Hub, HubTable }

pub type Guide {
  hubs: read HubTable,
  // Where each hub has a shortest path to that isn't in the graph, since it leads through a scene.
  detours: List<List<Hub>>,
  // The number of the last walk to reach each hub.
  visits: List<Int>,
  walk_count: Int = 0,
  pending: List<Hub> = [],
}

pub fn Guide.new(hubs: HubTable, detours: [Edge]) -> Guide {
  var ends = List.filled(hubs.size, List<Hub>())
  for detour in detours { ends[detour.from].push(Hub(detour.to)) }
  Guide { hubs, detours: ends, visits: List.filled(hubs.size, 0) }
}

// Whether the edge is implied by something other than itself. Where it only ties with another path,
// that path has to be found, with no more than `limit` edges scanned, and mustn't pass `avoiding`.
pub fn Guide.finds_bypass(
  edit self,
  graph: Graph,
  edge: Edge,
  limit: Size,
  avoiding: Node? = none,
) -> Bool {
  (from, to) = (Hub(edge.from), Hub(edge.to))
  shortest = @hubs.distance(from, to)
  if not is_limited(shortest) { return false }
  if edge.weight != shortest { return edge.weight > shortest }

  // Only an edge that's on a shortest path is followed, and usually the first hub has none.
  @walk_count += 1
  @visits[from] = @walk_count
  if avoiding is some(node) { @visits[node] = @walk_count }
  @pending.clear()
  var hub = from, scanned: Size = 0
  loop {
    arcs = graph.arcs(hub, :outgoing)
    scanned += arcs.size
    if scanned > limit { return false }

    left = @hubs.distance(hub, to)
    for arc in arcs {
      next = Hub(arc.other)
      rest = @hubs.distance(next, to)
      if arc.weight == left - rest and is_limited(rest) {
        if next != to { @visit(next) } else if hub != from { return true }
      }
    }

    for at in 0..@detours[hub].size {
      next = @detours[hub][at]
      rest = @hubs.distance(next, to)
      if @hubs.distance(hub, next) == left - rest and is_limited(rest) {
        if next == to { return true }
        @visit(next)
      }
    }

    hub = @pending.pop() else return false
  }
}

fn Guide.visit(edit self, hub: Hub) {
  if replace(edit @visits[hub], @walk_count) != @walk_count { @pending.push(hub) }
}
