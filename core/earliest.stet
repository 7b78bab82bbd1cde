// Finds times that keep to a whole list of edges at once.
//
// Adding the edges to a schedule one by one may move all of its nodes for each. This is Bellman and
// Ford's search instead, with Tarjan's short cut: when a node is put off, those that it had put off
// are sure to move again, so nothing more is worked out from their times until they have.

import ./graph { Edge, Node, Weight }

// A node is `waiting` to put others off, is `done` with that, or is `outdated` until it has moved.
type State = waiting | done | outdated

type Place {
  time: Weight = 0,
  state: State = :waiting,
  // The node that last put this one off.
  cause: Node? = none,
  // Where its incoming edges start in `order`. They end where the next node's start.
  first: Size = 0,
}

// Returns the earliest times from 0 on, given that the edges don't contradict each other.
pub fn earliest_times(node_count: Size, edges: [Edge]) -> List<Weight> {
  claim result.size == node_count

  var places = List.filled(node_count + 1, Place {}), order: List<Size> = List.filled(edges.size, 0)
  for edge in edges { places[edge.to].first += 1 }
  for node in 0..node_count { places[node + 1].first += places[node].first }
  for at, edge in edges {
    places[edge.to].first -= 1
    order[places[edge.to].first] = at
  }

  // Each round follows paths that are an edge longer, and none has more edges than there are nodes.
  var waiting: List<Node> = List.filled_by(node_count, node => node)
  for _ in 0..node_count {
    for node in replace(edit waiting, []) {
      if places[node].state != :waiting { continue }

      places[node].state = :done
      for at in order[places[node].first..places[node + 1].first] {
        (later, time) = (edges[at].from, places[node].time - edges[at].weight)
        if time <= places[later].time { continue }

        if places[later].state == :done { outdate_effects(edit places, edges, order, later) }
        if places[later].state != :waiting { waiting.push(later) }
        places[later] = Place { ..places[later], time, state: :waiting, cause: node }
      }
    }
  }

  List.filled_by(node_count, node => places[node].time)
}

// Outdates the nodes that one has put off, and those that they have in turn.
fn outdate_effects(edit places: [Place], edges: [Edge], order: [Size], start: Node) {
  var causes: List<Node> = [start]
  while causes.pop() is some(cause) {
    decreases causes.size + places.count(place => place.state == :done)

    for at in order[places[cause].first..places[cause + 1].first] {
      node = edges[at].from
      if places[node].cause != cause { continue }

      if places[node].state == :done { causes.push(node) }
      places[node].state = :outdated
    }
  }
}
