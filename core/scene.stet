// A small group of nodes that the rest of the network can reach only through a few hubs.

part proofs/scene

import ./distances { RoundTrip, Step, far, is_sum, longest_step, near }
import ./graph { Edge, Node }
import ./hub_table { Hub }
import ./local_table { Slot, max_slots }
import ./matrix { longest }
import ./rules { is_most, keeps_all, mention, rules_imply }
import ./timing { Bound, Timing }

// An edge within a scene. At least one of its ends isn't a hub.
pub data Link { from: Slot, to: Slot, weight: Step }

// A hub, and its slot in a scene that touches it.
pub data Border { slot: Slot, hub: Hub }

pub data Scene {
  // The node in each slot, including the hubs.
  nodes: List<Node> = [],
  borders: List<Border> = [],
  links: List<Link> = [],
  // Links that a shorter path was known to beat. Distances only fall, so these never matter again,
  // and are kept only to be listed until the next collection.
  beaten: List<Link> = [],
  // Times for the slots that keep to the links, once the scene is finished.
  evidence: ProofOnly<Timing> = proof_only(Timing { times: [] }),
}

pub spec fn Scene.node(self, slot: Int) -> Node { @nodes.get(slot) else 0 }

pub spec fn Scene.rule(self, link: Link) -> Edge {
  Edge { from: @node(link.from), to: @node(link.to), weight: link.weight }
}

pub spec fn Scene.rules(self, links: [Link]) -> [Edge] {
  opaque

  claim every edge: Edge {
    result.has(edge) == any link in links { @rule(link) == edge }
  }

  claim every timing: Timing { keeps_all(timing, result) == @keeps(timing, links) }

  links.map(link => @rule(link))
}

// Whether a timing of the whole network keeps to some of the scene's links.
pub spec fn Scene.keeps(self, timing: Timing, links: [Link]) -> Bool {
  every link in links { timing.gap(@node(link.from), @node(link.to)) <= link.weight }
}

// Whether an edge of the whole network is one of the scene's links.
pub spec fn Scene.has_rule(self, edge: Edge) -> Bool {
  (any link in @links { @rule(link) == edge }) or any link in @beaten { @rule(link) == edge }
}

// The links, as rules about slots.
pub spec fn Scene.slot_rules(self) -> [Edge] { rules_between(@links) }

pub spec fn rules_between(links: [Link]) -> [Edge] {
  opaque

  claim every node: Node {
    mention(result, node) == any link in links { link.from == node or link.to == node }
  }

  claim every rule in result {
    any link in links {
      rule.from == link.from and rule.to == link.to and rule.weight == link.weight
    }
  }

  claim every timing: Timing {
    keeps_all(timing, result)
      == every link in links { timing.gap(link.from, link.to) <= link.weight }
  }

  links.map(link => Edge { from: link.from, to: link.to, weight: link.weight })
}

pub spec fn is_modest(timing: Timing) -> Bool {
  every slot: Slot { -longest <= timing.at(slot) <= longest }
}

pub spec fn Scene.has_evidence(self) -> Bool {
  keeps_all(@evidence, @slot_rules()) and is_modest(@evidence)
}

pub spec fn Scene.is_border(self, slot: Int) -> Bool {
  any border in @borders { border.slot == slot }
}

pub spec fn Scene.is_between_hubs(self, link: Link) -> Bool {
  @is_border(link.from) and @is_border(link.to)
}

pub spec fn are_distinct(links: [Link]) -> Bool { links.all_distinct(link => (link.from, link.to)) }

// Whether a trip is the shortest from one node to another and back, by some rules.
pub spec fn is_shortest(trip: RoundTrip, rules: [Edge], from: Int, to: Int) -> Bool {
  is_sum(trip.there, 1)
    and is_sum(trip.back, 1)
    and is_most(rules, from, to, near(trip.there))
    and is_most(rules, to, from, near(trip.back))
}

pub fn Scene.link_count(self) -> Size { @links.size + @beaten.size }

pub fn Scene.edge(self, link: Link) -> Edge {
  Edge { from: @nodes[link.from], to: @nodes[link.to], weight: link.weight }
}

pub fn Scene.renumber(edit self, new_nodes: [Node], new_hubs: [Node]) {
  claim @links == old @links and @beaten == old @beaten and identical(@evidence, old @evidence)
  claim @nodes.size == old @nodes.size
    and every slot, node in old @nodes { new_nodes.get(node) == @nodes[slot] }
  claim @borders.size == old @borders.size and every at, border in old @borders {
    @borders[at].slot == border.slot and new_hubs.get(border.hub) == Node(@borders[at].hub)
  }

  for edit border in @borders { border.hub = Hub(new_hubs[border.hub]) }

  for edit node in @nodes { node = new_nodes[node] }
}

pub fn Scene.list_edges(self, edit edges: List<Edge>) {
  claim every edge: Edge {
    edges.has(edge) == ((old edges).has(edge) or @has_rule(edge))
  }

  @list_some(@links, _ => true, edit edges)
  @list_some(@beaten, _ => true, edit edges)
}

inline fn Scene.list_some(
  self,
  links: [Link],
  is_chosen: fn(Link) -> Bool,
  edit edges: List<Edge>,
) {
  claim every edge: Edge {
    edges.has(edge)
      == ((old edges).has(edge) or any link in links { is_chosen(link) and @rule(link) == edge })
  }

  for link in links {
    if is_chosen(link) { edges.push(@edge(link)) }
  }
}

// Returns the distances between one slot and each other one, by this scene's links alone.
pub fn Scene.trips_from(self, start: Slot) -> [RoundTrip; max_slots] {
  proved require @has_evidence()
  claim every slot: Slot { is_shortest(result[slot], @slot_rules(), start, slot) }

  var trips = [RoundTrip {}; max_slots]
  trips[start] = RoundTrip { there: 0, back: 0 }

  // This is Bellman and Ford's method. Links are in the order that they were made, and a path tends
  // to run with that order or against it, so sweeps that alternate soon settle.
  loop {
    decreases length(trips)
    invariant @are_trips(trips, start)

    var gains = 0
    spec first = trips
    for at, link in @links {
      invariant @are_trips(trips, start) and length(trips) <= length(first) - Int(gains != 0)
      invariant if gains == 0 {
        trips == first and every done in @links[..at] { is_relaxed(trips, done) }
      }

      gains |= @relax(edit trips, link, proof_only(start))
    }

    if gains == 0 { break }

    gains = 0
    spec second = trips
    for at, link in reverse @links {
      invariant @are_trips(trips, start) and length(trips) <= length(second)
      invariant if gains == 0 {
        trips == second and every done in @links[at..] { is_relaxed(trips, done) }
      }

      gains |= @relax(edit trips, link, proof_only(start))
    }

    if gains == 0 { break }
  }

  prove every slot: Slot { is_shortest(trips[slot], @slot_rules(), start, slot) } by {
    relaxed_is_shortest(self, trips, start, slot)
  }

  trips
}

// Returns 0 if the link shortened nothing.
inline fn Scene.relax(
  self,
  edit trips: [RoundTrip; max_slots],
  link: Link,
  _start: ProofOnly<Slot>,
) -> Int {
  proved require @has_evidence(), @links.has(link), @are_trips(trips, _start)
  claim @are_trips(trips, _start)
  claim if result == 0 {
    trips == old trips and is_relaxed(trips, link)
  } else {
    length(trips) < length(old trips)
  }

  Link { from, to, weight } = link
  (start, end) = (trips[from], trips[to])
  (there, back) = (min(end.there, start.there + weight), min(start.back, end.back + weight))
  trips[to].there = there
  trips[from].back = back
  proof link_is_followed(self, old trips, trips, _start, link)
  prove way(trips[to], true) == there + 2 * longest
    and way(trips[from], false) == back + 2 * longest
  difference(there, end.there, back, start.back)
}

// Returns 0 if each pair is equal, with no branch.
inline fn difference(a: Int, b: Int, c: Int, d: Int) -> Int {
  claim (result == 0) == (a == b and c == d)

  (a ^ b) | (c ^ d)
}

// Records that a slot's node has become a hub. Removes and returns its links with the other hubs.
pub fn Scene.add_border(edit self, border: Border) -> List<Edge> {
  claim @nodes == old @nodes
    and @borders == old @borders + [border]
    and identical(@evidence, old @evidence)
  claim @has_lost(old self, result, link => @is_between_hubs(link))

  @borders.push(border)
  var is_hub = [false; max_slots]
  for at, each_border in @borders {
    invariant every slot: Slot {
      is_hub[slot] == any done in @borders[..at] { done.slot == slot }
    }

    is_hub[each_border.slot] = true
  }

  @remove_links(link => is_hub[link.from] and is_hub[link.to])
}

pub inline fn Scene.remove_links(edit self, is_chosen: fn(Link) -> Bool) -> List<Edge> {
  claim @has_lost(old self, result, is_chosen)

  var removed = List<Edge>()
  @list_some(@links, is_chosen, edit removed)
  @list_some(@beaten, is_chosen, edit removed)
  @links.retain(link => not is_chosen(link))
  @beaten.retain(link => not is_chosen(link))
  removed
}

// Whether the chosen links have left the scene, and are just the ones in `removed`.
pub spec fn Scene.has_lost(
  self,
  before: Scene,
  removed: [Edge],
  is_chosen: fn(Link) -> Bool,
) -> Bool {
  (every link: Link {
    @links.has(link) == (before.links.has(link) and not is_chosen(link))
  })
    and (every link: Link {
      @beaten.has(link) == (before.beaten.has(link) and not is_chosen(link))
    })
    and (every edge: Edge {
      removed.has(edge) == any link: Link {
        (before.links.has(link) or before.beaten.has(link))
          and is_chosen(link)
          and before.rule(link) == edge
      }
    })
    and if are_distinct(before.links) { are_distinct(@links) }
}
