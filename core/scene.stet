// A small group of nodes that the rest of the network can reach only through a few hubs.

import ./distances { RoundTrip, Step }
import ./graph { Edge, Node }
import ./hub_table { Hub }
import ./local_table { Slot, max_slots }

// An edge within a scene. At least one of its ends isn't a hub.
pub data Link { from: Slot, to: Slot, weight: Step }

// A hub, and its slot in a scene that touches it.
pub data Border { slot: Slot, hub: Hub }

pub data Scene {
  // The node in each slot, including the hubs.
  nodes: List<Node> = [],
  borders: List<Border> = [],
  links: List<Link> = [],
  // Links that a shorter path was known to beat. Distances only fall, so these never matter again,
  // and are kept only to be listed until the next collection.
  beaten: List<Link> = [],
}

pub fn Scene.link_count(self) -> Size { @links.size + @beaten.size }

pub fn Scene.edge(self, link: Link) -> Edge {
  Edge { from: @nodes[link.from], to: @nodes[link.to], weight: link.weight }
}

pub fn Scene.list_edges(self, edit edges: List<Edge>) {
  for link in @links { edges.push(@edge(link)) }
  for link in @beaten { edges.push(@edge(link)) }
}

// Returns the distances between one slot and each other one, by this scene's links alone.
pub fn Scene.trips_from(self, start: Slot) -> [RoundTrip; max_slots] {
  var trips = [RoundTrip {}; max_slots]
  trips[start] = RoundTrip { there: 0, back: 0 }

  // This is Bellman and Ford's method. Links are in the order that they were made, and a path tends
  // to run with that order or against it, so sweeps that alternate soon settle.
  loop {
    var gains = 0
    for link in @links { gains |= relax(edit trips, link) }
    if gains == 0 { return trips }

    gains = 0
    for link in reverse @links { gains |= relax(edit trips, link) }
    if gains == 0 { return trips }
  }
}

// Returns 0 if the link shortened nothing.
inline fn relax(edit trips: [RoundTrip; max_slots], link: Link) -> Int {
  Link { from, to, weight } = link
  (start, end) = (trips[from], trips[to])
  (there, back) = (min(end.there, start.there + weight), min(start.back, end.back + weight))
  trips[to].there = there
  trips[from].back = back
  (there ^ end.there) | (back ^ start.back)
}

// Records that a slot's node has become a hub. Removes and returns its links with the other hubs.
pub fn Scene.add_border(edit self, border: Border) -> List<Edge> {
  @borders.push(border)
  var is_hub = [false; max_slots]
  for each_border in @borders { is_hub[each_border.slot] = true }
  @remove_links(link => is_hub[link.from] and is_hub[link.to])
}

pub fn Scene.remove_links(edit self, is_chosen: fn(Link) -> Bool) -> List<Edge> {
  var removed = List<Edge>()
  for link in @links {
    if is_chosen(link) { removed.push(@edge(link)) }
  }

  for link in @beaten {
    if is_chosen(link) { removed.push(@edge(link)) }
  }

  @links.retain(link => not is_chosen(link))
  @beaten.retain(link => not is_chosen(link))
  removed
}
