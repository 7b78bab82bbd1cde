// The scene that's being planned. Unlike a finished one, it knows all of its distances, including
// those by way of the rest of the network, so each new rule is checked by a single lookup.

part proofs/stage

import ./distances { Outgrown, RoundTrip, Step, is_limited, is_sum, is_within, near, plus }
import ./graph { Node }
import ./hub_table { Hub, HubTable }
import ./local_table { LocalTable, Slot, max_slots }
import ./matrix { Matrix, lowered_is_kept }
import ./scene { Border, Link, Scene, are_distinct, is_modest }
import ./timing { Timing }

// The work on a scene's hubs grows with the cube of their number.
const max_borders = 24

// The most nodes that are sure to fit on the stage, besides the hubs that they touch.
pub const max_scene_size = max_slots - max_borders

pub type Stage {
  pub readonly scene: Scene = Scene {},
  local: Box<LocalTable> = LocalTable.new(),
  // Where each pair's link is in the scene's list. It's never cleared, so check what it points to.
  positions: Box<[[u16; max_slots]; max_slots]> = Box.of([[u16(0); max_slots]; max_slots]),
}

pub fn Stage.new() -> Stage {
  claim result.is_exact() and result.is_empty()

  Stage {}
}

pub spec fn Stage.is_empty(self) -> Bool {
  @scene.nodes.is_empty() and @scene.borders.is_empty() and @scene.links.is_empty()
}

pub spec fn Stage.most(self, from: Int, to: Int) -> Int? { @local.most(from, to) }

// Whether a timing of the whole network keeps to all of the stage's distances.
pub spec fn Stage.keeps(self, timing: Timing) -> Bool {
  every a in 0..@scene.nodes.size {
    every b in 0..@scene.nodes.size {
      is_within(timing.gap(@scene.node(a), @scene.node(b)), @most(a, b))
    }
  }
}

// This holds until a call fails with `Outgrown`.
pub spec fn Stage.is_exact(self) -> Bool {
  @local.is_exact()
    and @local.size == @scene.nodes.size
    and @scene.beaten.is_empty()
    and (every border in @scene.borders { border.slot < @scene.nodes.size })
    and every at, link in @scene.links {
      link.from < @scene.nodes.size
        and link.to < @scene.nodes.size
        and @positions[link.from][link.to] == at
        and is_within(@most(link.from, link.to), link.weight)
    }
}

// Whether the stage knows all that the hubs' table does about its own hubs.
pub spec fn Stage.knows(self, hubs: HubTable) -> Bool {
  every a in @scene.borders {
    a.hub < hubs.size
      and every b in @scene.borders { is_within(@most(a.slot, b.slot), hubs.most(a.hub, b.hub)) }
  }
}

// Whether the stage still has each node that it had before, and no distance has grown.
pub spec fn Stage.extends(self, before: Stage) -> Bool {
  before.scene.nodes.is_prefix_of(@scene.nodes) and every a in 0..before.scene.nodes.size {
    every b in 0..before.scene.nodes.size { is_within(@most(a, b), before.most(a, b)) }
  }
}

// Whether the stage's timings are those from before that keep to one more edge.
pub spec fn Stage.has_limit(
  self,
  before: Stage,
  from: Slot,
  to: Slot,
  weight: Int,
  is_possible: Bool,
) -> Bool {
  @extends(before) and every timing: Timing {
    (is_possible and @keeps(timing))
      == (before.keeps(timing) and timing.gap(@scene.node(from), @scene.node(to)) <= weight)
  }
}

// Whether both ends of one more rule would fit.
pub fn Stage.has_room(self) -> Bool {
  @scene.nodes.size + 2 <= max_slots and @scene.borders.size + 2 <= max_borders
}

pub inline fn Stage.distance(self, from: Slot, to: Slot) -> Int {
  claim near(result) == @most(from, to) and is_sum(result, 1)

  @local.distance(from, to)
}

pub fn Stage.round_trip(self, from: Slot, to: Slot) -> RoundTrip {
  RoundTrip { there: @distance(from, to), back: @distance(to, from) }
}

pub fn Stage.add_node(edit self, node: Node) -> Slot fails Outgrown {
  claim @scene.nodes == if succeeds { old @scene.nodes + [node] } else { old @scene.nodes }
  claim if succeeds and (old self).is_exact() {
    result == old @scene.nodes.size
      and @is_exact()
      and @extends(old self)
      and every timing: Timing { @keeps(timing) == (old self).keeps(timing) }
  }

  slot = @local.add_node()
  @scene.nodes.push(node)
  slot
}

// Returns a hub's slot. If it's new here, it brings its distances to and from the other hubs.
pub fn Stage.border_slot(edit self, hub: Hub, node: Node, hubs: HubTable) -> Slot fails Outgrown {
  spec is_valid =
    (old self).is_exact() and (old self).knows(hubs) and hubs.is_exact() and hub < hubs.size
  proved require if is_valid {
    any timing: Timing { @has_room_for(hubs, hub, node, timing) }
  }

  claim (old @scene.nodes).is_prefix_of(@scene.nodes)
  claim if succeeds and is_valid {
    @is_exact()
      and @knows(hubs)
      and @extends(old self)
      and if (old @scene.borders).any(border => border.hub == hub) {
        @scene.borders.has(Border { slot: result, hub })
          and @scene.borders == old @scene.borders
          and @scene.nodes == old @scene.nodes
      } else {
        result == old @scene.nodes.size
          and @scene.nodes == old @scene.nodes + [node]
          and @scene.borders == old @scene.borders + [Border { slot: result, hub }]
      }
  }

  claim if succeeds and is_valid {
    every timing: Timing {
      if (old self).keeps(timing) and @keeps_table(hubs, timing) { @keeps(timing) }
    }
  }

  if @scene.borders.first_where(border => border.hub == hub) is some(known) { return known.slot }

  slot = @add_node(node)
  @scene.borders.push(Border { slot, hub })
  prove if is_valid {
    every timing: Timing {
      if (old self).has_room_for(hubs, hub, node, timing) { @keeps_table(hubs, timing) }
    }
  }

  for at in 0..@scene.borders.size - 1 {
    invariant if is_valid {
      @is_exact()
        and @extends(old self)
        and (every done in @scene.borders[..at] {
          is_within(@most(slot, done.slot), hubs.most(hub, done.hub))
            and is_within(@most(done.slot, slot), hubs.most(done.hub, hub))
        })
        and every timing: Timing {
          if (old self).keeps(timing) and @keeps_table(hubs, timing) { @keeps(timing) }
        }
    }

    other = @scene.borders[at]
    (there, back) = (hubs.distance(hub, other.hub), hubs.distance(other.hub, hub))
    if is_limited(there) { @assume(slot, other.slot, distances.step(there)) }
    if is_limited(back) { @assume(other.slot, slot, distances.step(back)) }
  }

  slot
}

// Whether a timing of the whole network keeps to the table's distances between the stage's hubs.
pub spec fn Stage.keeps_table(self, hubs: HubTable, timing: Timing) -> Bool {
  every a in @scene.borders {
    every b in @scene.borders {
      is_within(timing.gap(@scene.node(a.slot), @scene.node(b.slot)), hubs.most(a.hub, b.hub))
    }
  }
}

// Whether a timing keeps to the stage, and to the table's distances between its hubs and one more.
pub spec fn Stage.has_room_for(self, hubs: HubTable, hub: Hub, node: Node, timing: Timing) -> Bool {
  @keeps(timing) and @keeps_table(hubs, timing) and every border in @scene.borders {
    is_within(timing.gap(node, @scene.node(border.slot)), hubs.most(hub, border.hub))
      and is_within(timing.gap(@scene.node(border.slot), node), hubs.most(border.hub, hub))
  }
}

// Counts a limit that some timing of the stage keeps to.
fn Stage.assume(edit self, from: Slot, to: Slot, weight: Step) fails Outgrown {
  spec is_possible = any timing: Timing {
    (old self).keeps(timing)
      and timing.gap((old @scene).node(from), (old @scene).node(to)) <= weight
  }

  claim if succeeds
      and (old self).is_exact()
      and max(from, to) < @scene.nodes.size
      and is_possible {
    @is_exact()
      and @has_limit(old self, from, to, weight, true)
      and is_within(@most(from, to), weight)
  }

  _ = @limit(from, to, weight)
}

// Counts an edge in the distances, without making it a link. Returns false if it's a contradiction.
pub inline fn Stage.limit(edit self, from: Slot, to: Slot, weight: Step) -> Bool fails Outgrown {
  claim if succeeds and (old self).is_exact() and max(from, to) < @scene.nodes.size {
    @is_exact()
      and @has_limit(old self, from, to, weight, result)
      and if result { is_within(@most(from, to), weight) }
  }

  @local.constrain(from, to, weight)
}

// Adds a link, or tightens the one that's there. Returns false if it's a contradiction.
pub inline fn Stage.link(edit self, link: Link) -> Bool fails Outgrown {
  claim if fails { @scene.links == old @scene.links }
  claim if succeeds and (old self).is_exact() and max(link.from, link.to) < @scene.nodes.size {
    @is_exact() and @has_limit(old self, link.from, link.to, link.weight, result)
  }

  claim every known in @scene.links { (old @scene.links).has(known) or known == link }
  claim if succeeds and result {
    every timing: Timing {
      @scene.keeps(timing, @scene.links)
        == (@scene.keeps(timing, old @scene.links) and @scene.keeps(timing, [link]))
    }
  }

  Link { from, to, weight } = link
  if not @limit(from, to, weight) { return false }

  if edit @scene.links.get(@positions[from][to]) is some(known)
      and known.from == from
      and known.to == to {
    known.weight = min(known.weight, weight)
  } else {
    @positions[from][to] = u16(@scene.links.size)
    @scene.links.push(link)
  }

  true
}

// Gives the hubs' table the shorter ways between hubs that this scene has made.
pub fn Stage.publish(self, edit hubs: HubTable) fails Outgrown {
  spec is_valid = @is_exact() and @knows(old hubs) and (old hubs).is_exact()
  claim hubs.size == old hubs.size
  claim if succeeds and is_valid {
    @has_told(old hubs, hubs) and every a in @scene.borders {
      every b in @scene.borders { @is_told(hubs, a, b) }
    }
  }

  // A way that passes another hub is left for last, since its parts will usually have covered it.
  @publish_pass(edit hubs, is_last: false)
  @publish_pass(edit hubs, is_last: true)
}

inline fn Stage.publish_pass(self, edit hubs: HubTable, is_last: Bool) fails Outgrown {
  spec is_valid = @is_exact() and @knows(old hubs) and (old hubs).is_exact()
  claim hubs.size == old hubs.size
  claim if succeeds and is_valid {
    @has_told(old hubs, hubs)
      and if is_last {
        every a in @scene.borders {
          every b in @scene.borders { @is_told(hubs, a, b) }
        }
      }
  }

  for i, from in @scene.borders {
    invariant hubs.size == old hubs.size
      and if is_valid {
        @has_told(old hubs, hubs)
          and if is_last {
            every a in @scene.borders[..i] {
              every b in @scene.borders { @is_told(hubs, a, b) }
            }
          }
      }

    for j, to in @scene.borders {
      invariant hubs.size == old hubs.size
        and if is_valid {
          @has_told(old hubs, hubs)
            and if is_last {
              (every a in @scene.borders[..i] {
                every b in @scene.borders { @is_told(hubs, a, b) }
              }) and every b in @scene.borders[..j] { @is_told(hubs, from, b) }
            }
        }

      distance = @distance(from.slot, to.slot)
      if distance < distances.widen(hubs.distance(from.hub, to.hub))
          and distances.is_near(distance)
          and (is_last or not @passes_a_hub(from.slot, to.slot)) {
        spec before = hubs
        hubs.tighten(from.hub, to.hub, distances.step(distance))
        proof if is_valid {
          short_cut_is_told(self, old hubs, before, hubs, from, to, distance)
        }
      }
    }
  }
}

pub spec fn Stage.is_told(self, hubs: HubTable, from: Border, to: Border) -> Bool {
  is_within(hubs.most(from.hub, to.hub), @most(from.slot, to.slot))
}

// Whether the table has lost no limit since `before`, and has gained only the stage's.
pub spec fn Stage.has_told(self, before: HubTable, hubs: HubTable) -> Bool {
  hubs.is_exact()
    and @knows(hubs)
    and (every a in 0..hubs.size {
      every b in 0..hubs.size { is_within(hubs.most(a, b), before.most(a, b)) }
    })
    and every timing: Timing {
      if before.keeps(timing) and @keeps_hubs(timing) { hubs.keeps(timing) }
    }
}

// Whether a timing of the hubs keeps to the stage's distances between its own.
pub spec fn Stage.keeps_hubs(self, timing: Timing) -> Bool {
  every a in @scene.borders {
    every b in @scene.borders { is_within(timing.gap(a.hub, b.hub), @most(a.slot, b.slot)) }
  }
}

fn Stage.passes_a_hub(self, from: Slot, to: Slot) -> Bool {
  @scene.borders.any(via => {
    via.slot != from
      and via.slot != to
      and @distance(from, via.slot) + @distance(via.slot, to) == @distance(from, to)
  })
}

// Empties the stage, and returns its scene.
pub fn Stage.strike(edit self) -> Scene {
  claim result.nodes == old @scene.nodes and result.borders == old @scene.borders
  claim every link: Link {
    (result.links.has(link) or result.beaten.has(link)) == (old @scene.links).has(link)
  }

  claim @is_empty()
  claim if (old self).is_exact() {
    @is_exact()
      and result.has_evidence()
      and are_distinct(result.links)
      and every link in result.beaten {
        is_within((old self).most(link.from, link.to), link.weight - 1)
      }
  }

  // The beaten links are moved to the back, with no branch, and the others keep their order.
  var count: Size = 0
  for at in 0..@scene.links.size {
    invariant count <= at and @scene.links.size == old @scene.links.size
    invariant every link: Link { @scene.links.has(link) == (old @scene.links).has(link) }
    invariant if are_distinct(old @scene.links) { are_distinct(@scene.links) }

    link = @scene.links[at]
    @scene.links.swap(at, count)
    count += Int(@local.distance(link.from, link.to) >= link.weight)
  }

  scene = Scene {
    nodes: copy @scene.nodes,
    borders: copy @scene.borders,
    links: copy @scene.links[..count],
    beaten: copy @scene.links[count..],
    evidence: proof_only((old self).evidence()),
  }

  @scene.nodes.clear()
  @scene.borders.clear()
  @scene.links.clear()
  @local.clear()
  scene
}
