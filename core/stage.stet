// The scene that's being planned. Unlike a finished one, it knows all of its distances, including
// those by way of the rest of the network, so each new rule is checked by a single lookup.

import ./distances { Outgrown, RoundTrip, Step, is_limited }
import ./graph { Node }
import ./hub_table { Hub, HubTable }
import ./local_table { LocalTable, Slot, max_slots }
import ./scene { Border, Link, Scene }

// The work on a scene's hubs grows with the cube of their number.
const max_borders = 24

// The most nodes that are sure to fit on the stage, besides the hubs that they touch.
pub const max_scene_size = max_slots - max_borders

pub type Stage {
  pub readonly scene: Scene = Scene {},
  local: Box<LocalTable> = LocalTable.new(),
  // Where each pair's link is in the scene's list. It's never cleared, so check what it points to.
  positions: Box<[[u16; max_slots]; max_slots]> = Box.of([[u16(0); max_slots]; max_slots]),
}

pub fn Stage.new() -> Stage { Stage {} }

// Whether both ends of one more rule would fit.
pub fn Stage.has_room(self) -> Bool {
  @scene.nodes.size + 2 <= max_slots and @scene.borders.size + 2 <= max_borders
}

pub inline fn Stage.distance(self, from: Slot, to: Slot) -> Int { @local.distance(from, to) }

pub fn Stage.round_trip(self, from: Slot, to: Slot) -> RoundTrip {
  RoundTrip { there: @distance(from, to), back: @distance(to, from) }
}

pub fn Stage.add_node(edit self, node: Node) -> Slot fails Outgrown {
  slot = @local.add_node()
  @scene.nodes.push(node)
  slot
}

// Returns a hub's slot. If it's new here, it brings its distances to and from the other hubs.
pub fn Stage.border_slot(edit self, hub: Hub, node: Node, hubs: HubTable) -> Slot fails Outgrown {
  if @scene.borders.first_where(border => border.hub == hub) is some(known) { return known.slot }

  slot = @add_node(node)
  for at in 0..@scene.borders.size {
    other = @scene.borders[at]
    (there, back) = (hubs.distance(hub, other.hub), hubs.distance(other.hub, hub))
    if is_limited(there) { @assume(slot, other.slot, distances.step(there)) }
    if is_limited(back) { @assume(other.slot, slot, distances.step(back)) }
  }

  @scene.borders.push(Border { slot, hub })
  slot
}

fn Stage.assume(edit self, from: Slot, to: Slot, weight: Step) fails Outgrown {
  if not @local.constrain(from, to, weight) { panic("the stage already keeps to the hubs' table") }
}

// Counts an edge in the distances, without making it a link. Returns false if it's a contradiction.
pub fn Stage.limit(edit self, from: Slot, to: Slot, weight: Step) -> Bool fails Outgrown {
  @local.constrain(from, to, weight)
}

// Adds a link, or tightens the one that's there. Returns false if it's a contradiction.
pub inline fn Stage.link(edit self, link: Link) -> Bool fails Outgrown {
  Link { from, to, weight } = link
  if not @local.constrain(from, to, weight) { return false }

  if edit @scene.links.get(@positions[from][to]) is some(known)
      and known.from == from
      and known.to == to {
    known.weight = min(known.weight, weight)
  } else {
    @positions[from][to] = u16(@scene.links.size)
    @scene.links.push(link)
  }

  true
}

// Gives the hubs' table the shorter ways between hubs that this scene has made.
pub fn Stage.publish(self, edit hubs: HubTable) fails Outgrown {
  // A way that passes another hub is left for last, since its parts will usually have covered it.
  for is_last_pass in [false, true] {
    for from in @scene.borders {
      for to in @scene.borders {
        distance = @distance(from.slot, to.slot)
        if distance < distances.widen(hubs.distance(from.hub, to.hub))
            and distances.is_near(distance)
            and (is_last_pass or not @passes_a_hub(from.slot, to.slot)) {
          hubs.tighten(from.hub, to.hub, distances.step(distance))
        }
      }
    }
  }
}

fn Stage.passes_a_hub(self, from: Slot, to: Slot) -> Bool {
  @scene.borders.any(via => {
    via.slot != from
      and via.slot != to
      and @distance(from, via.slot) + @distance(via.slot, to) == @distance(from, to)
  })
}

// Empties the stage, and returns its scene.
pub fn Stage.strike(edit self) -> Scene {
  // The beaten links are moved to the back, with no branch, and the others keep their order.
  edit links = @scene.links
  var count: Size = 0
  for at in 0..links.size {
    link = links[at]
    links.swap(at, count)
    count += Int(@local.distance(link.from, link.to) >= link.weight)
  }

  scene = Scene {
    nodes: copy @scene.nodes,
    borders: copy @scene.borders,
    links: copy @scene.links[..count],
    beaten: copy @scene.links[count..],
  }

  @scene.nodes.clear()
  @scene.borders.clear()
  @scene.links.clear()
  @local.clear()
  scene
}
