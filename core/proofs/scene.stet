// Why Bellman and Ford's method ends, with the shortest trips.

part of scene

spec fn length(trips: [RoundTrip; max_slots]) -> Int {
  trips.sum(trip => way(trip, true) + way(trip, false))
}

// How far one of a trip's halves is above the least that it could be.
spec fn way(trip: RoundTrip, is_there: Bool) -> Int { max(half(trip, is_there) + 2 * longest, 0) }

spec fn half(trip: RoundTrip, is_there: Bool) -> Int {
  if is_there { trip.there } else { trip.back }
}

spec fn reached(trips: [RoundTrip; max_slots], is_there: Bool) -> Int {
  trips.count(trip => half(trip, is_there) < far / 2)
}

// Each distance is that of a real path, or else is still near `far`.
spec fn Scene.are_ways(self, trips: [RoundTrip; max_slots], start: Slot, is_there: Bool) -> Bool {
  half(trips[start], is_there) <= 0 and every slot: Slot {
    distance = half(trips[slot], is_there)
    least = (if is_there { @evidence.at(slot) } else { -@evidence.at(slot) }) - longest
    if distance < far / 2 {
      least <= distance <= longest_step * reached(trips, is_there)
        and if is_there {
          rules_imply(@slot_rules(), start, slot, distance)
        } else {
          rules_imply(@slot_rules(), slot, start, distance)
        }
    } else {
      far + least <= distance <= far
    }
  }
}

spec fn Scene.are_trips(self, trips: [RoundTrip; max_slots], start: Slot) -> Bool {
  @are_ways(trips, start, true) and @are_ways(trips, start, false)
}

// Whether following the link would shorten no trip.
spec fn is_relaxed(trips: [RoundTrip; max_slots], link: Link) -> Bool {
  trips[link.to].there <= trips[link.from].there + link.weight
    and trips[link.from].back <= trips[link.to].back + link.weight
}

proof fn link_is_followed(
  scene: Scene,
  before: [RoundTrip; max_slots],
  after: [RoundTrip; max_slots],
  start: Slot,
  link: Link,
) {
  require scene.has_evidence(), scene.links.has(link), scene.are_trips(before, start)
  require every slot: Slot {
    after[slot].there
        == (if slot == link.to {
          min(before[slot].there, before[link.from].there + link.weight)
        } else {
          before[slot].there
        })
      and after[slot].back
        == if slot == link.from {
          min(before[slot].back, before[link.to].back + link.weight)
        } else {
          before[slot].back
        }
  }

  claim scene.are_trips(after, start)

  way_is_followed(scene, before, after, start, link, true)
  way_is_followed(scene, before, after, start, link, false)
}

proof fn way_is_followed(
  scene: Scene,
  before: [RoundTrip; max_slots],
  after: [RoundTrip; max_slots],
  start: Slot,
  link: Link,
  is_there: Bool,
) {
  (last, next) =
    (if is_there { link.from } else { link.to }, if is_there { link.to } else { link.from })
  total = half(before[last], is_there) + link.weight

  require scene.has_evidence(), scene.links.has(link), scene.are_ways(before, start, is_there)
  require every slot: Slot {
    half(after[slot], is_there)
      == if slot == next {
        min(half(before[slot], is_there), total)
      } else {
        half(before[slot], is_there)
      }
  }

  claim scene.are_ways(after, start, is_there)

  same_reach(before.with_item_at(next, after[next]), after, is_there)
  if total < far / 2 {
    prove if is_there {
      rules_imply(scene.slot_rules(), start, next, total)
    } else {
      rules_imply(scene.slot_rules(), next, start, total)
    }
  }
}

proof fn same_reach(a: [RoundTrip], b: [RoundTrip], is_there: Bool) {
  require a.size == b.size, every at in 0..a.size { half(a[at], is_there) == half(b[at], is_there) }
  claim a.count(trip => half(trip, is_there) < far / 2)
    == b.count(trip => half(trip, is_there) < far / 2)

  if a.size > 0 { same_reach(a[..a.size - 1], b[..b.size - 1], is_there) }
}

// A timing that puts each slot as far from the start as it can be, up to about `reach`.
spec fn Scene.stretched(self, trips: [RoundTrip; max_slots], is_there: Bool, reach: Int) -> Timing {
  opaque

  claim every slot: Slot {
    result.at(slot) == @stretched_time(trips, is_there, reach, slot)
  }

  Timing {
    times: range_list(0, max_slots).map(slot => @stretched_time(trips, is_there, reach, slot)),
  }
}

spec fn Scene.stretched_time(
  self,
  trips: [RoundTrip; max_slots],
  is_there: Bool,
  reach: Int,
  slot: Int,
) -> Int {
  distance = near(half(trips[slot.clamp(0, max_slots - 1)], is_there))
  if is_there {
    min(@evidence.at(slot) + reach, distance else @evidence.at(slot) + reach)
  } else {
    -min(reach - @evidence.at(slot), distance else reach - @evidence.at(slot))
  }
}

proof fn relaxed_is_shortest(scene: Scene, trips: [RoundTrip; max_slots], start: Slot, slot: Slot) {
  require scene.has_evidence(),
    scene.are_trips(trips, start),
    every link in scene.links { is_relaxed(trips, link) }
  claim is_shortest(trips[slot], scene.slot_rules(), start, slot)

  rules = scene.slot_rules()
  prove every bound: Bound {
    rules_imply(rules, start, slot, bound.most)
      == distances.is_within(near(trips[slot].there), bound.most)
  } by {
    prove keeps_all(scene.stretched(trips, true, bound.most + 1 + longest), rules)
  }

  prove every bound: Bound {
    rules_imply(rules, slot, start, bound.most)
      == distances.is_within(near(trips[slot].back), bound.most)
  } by {
    prove keeps_all(scene.stretched(trips, false, bound.most + 1 + longest), rules)
  }
}
