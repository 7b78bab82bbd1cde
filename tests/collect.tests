// Examples of collection, written as a user of the package would.

import cues { Constraint, Event, Gap, Impossible, Network, UnknownEvent }
import ./helpers { add_events }

// Adds an event that comes after all of one group and before all of another.
fn Network.add_hub(edit self, before: [Event], after: [Event]) -> Event {
  hub = @add_event()
  for event in before { @at_least(event, hub, 1) }
  for event in after { @at_least(hub, event, 1) }
  hub
}

test "the limits that pass through a dead event outlive it" {
  var plan = Network.new()
  [blackout, scene_change, lights_up] = add_events(edit plan, 3) else panic("three were added")
  plan.between(blackout, scene_change, 4, 6)
  plan.between(scene_change, lights_up, 20, 30)

  plan = plan.collect([blackout, lights_up])
  expect plan.events() == [blackout, lights_up]
  expect plan.constraints() == [
    Constraint { from: blackout, to: lights_up, most: 36 },
    Constraint { from: lights_up, to: blackout, most: -24 },
  ]

  plan.at_most(blackout, lights_up, 23)
  expect not plan.is_possible()
}

test "a collected event is refused, and its handle is never used again" {
  var plan = Network.new()
  e = add_events(edit plan, 3)
  plan = plan.collect([e[1]])
  expect not e.has(plan.add_event())
  for gone in [e[0], e[2]] {
    expect not plan.has(gone)
    expect plan.at_least(e[1], gone, 1) fails UnknownEvent { event: gone }
    expect plan.collect([e[1], gone]) fails UnknownEvent { event: gone }
  }
}

test "the held events may be in any order, repeated or missing altogether" {
  var plan = Network.new()
  e = add_events(edit plan, 3)
  plan.between(e[0], e[1], 1, 2)
  expect plan.collect([e[2], e[0], e[2]]).events() == [e[0], e[2]]
  expect plan.collect([]).events().is_empty()
  expect Network.new().collect([]).is_possible()
}

test "a contradiction among dead events outlives them" {
  var plan = Network.new()
  e = add_events(edit plan, 4)
  plan.at_least(e[2], e[3], 1)
  plan.at_least(e[3], e[2], 0)
  plan = plan.collect(e[..2])
  expect plan.events() == e[..2]
  expect plan.gap(e[0], e[1]) fails Impossible {}
  expect not plan.collect([]).is_possible()
}

test "a dead event stays if removing it would add more than is allowed" {
  var plan = Network.new()
  e = add_events(edit plan, 6)
  hub = plan.add_hub(e[..3], e[3..])

  // Nine joins would replace six constraints.
  cautious = plan.collect(e, max_growth: 2)
  expect cautious.has(hub) and cautious.constraint_count() == 6
  bold = cautious.collect(e, max_growth: 3)
  expect not bold.has(hub) and bold.constraint_count() == 9

  // With one of its neighbors dead, six would replace five. With two, four would replace four.
  expect cautious.collect(e[1..]).has(hub)
  expect not cautious.collect(e[1..5]).has(hub)
}

test "a joined limit can be larger than an Int" {
  var plan = Network.new()
  e = add_events(edit plan, 5)
  for i in 0..4 {
    plan.between(e[i], e[i + 1], Int.min_value(), Int.max_value())
  }

  plan = plan.collect([e[0], e[4]])
  expect plan.gap(e[0], e[4])
    == Gap { least: 4 * i128(Int.min_value()), greatest: 4 * i128(Int.max_value()) }
}

test "a join that other constraints imply is discarded" {
  var plan = Network.new()
  e = add_events(edit plan, 3)
  plan.at_least(e[0], e[1], 1)
  plan.at_least(e[1], e[2], 1)
  _ = plan.add_hub([e[0]], [e[2]])
  expect plan.collect(e).constraint_count() == 2
  expect plan.collect(e, search_limit: 0).constraint_count() == 3
}

test "redundant joins don't count against the allowance" {
  var plan = Network.new()
  e = add_events(edit plan, 6)
  held_hub = plan.add_hub(e[..3], e[3..])
  _ = plan.add_hub(e[..3], e[3..])
  plan = plan.collect(e + [held_hub])
  expect plan.events().size == 7 and plan.constraint_count() == 6
}

test "of two constraints that imply each other, one is kept" {
  var plan = Network.new()
  e = add_events(edit plan, 3)
  plan.between(e[1], e[2], 0, 0)
  plan.at_least(e[0], e[1], 4)
  plan.at_least(e[0], e[2], 4)
  plan = plan.collect(e)
  expect plan.constraint_count() == 3
  expect plan.gap(e[0], e[1]).least == 4 and plan.gap(e[0], e[2]).least == 4
}

test "a dead event that's an exact time from another hands its limits over" {
  var plan = Network.new()
  e = add_events(edit plan, 8)
  hub = plan.add_event()
  for i in 2..8 { plan.between(hub, e[i], i, 10 * i) }
  plan.at_most(hub, e[0], 5)
  if each(true, false) {
    plan.at_least(hub, e[0], 5)
  } else {
    // The gap is just as exact, but no two constraints say so.
    plan.at_least(hub, e[1], 2)
    plan.at_least(e[1], e[0], 3)
  }

  before = plan.constraint_count()
  plan = plan.collect(e)
  expect not plan.has(hub) and plan.constraint_count() < before
  for i in 2..8 {
    expect plan.gap(e[0], e[i]) == Gap { least: i - 5, greatest: 10 * i - 5 }
  }
}

test "events that are all an exact time from a dead one keep their exact gaps" {
  var plan = Network.new()
  e = add_events(edit plan, 30)
  hub = plan.add_event()
  for i, event in e { plan.between(hub, event, i, i) }
  plan = plan.collect(e)
  expect not plan.has(hub) and plan.constraint_count() == 58
  expect plan.gap(e[3], e[29]) == Gap { least: 26, greatest: 26 }
}

test "an abandoned scene goes, though each of its events is costly to remove" {
  var plan = Network.new()
  grid = add_events(edit plan, 100)
  for i in 0..100 {
    if i % 10 < 9 { plan.between(grid[i], grid[i + 1], 1, 5) }
    if i < 90 { plan.between(grid[i], grid[i + 10], 2, 7) }
  }

  plan = plan.collect([grid[0], grid[99]])
  expect plan.events().size == 2 and plan.constraint_count() == 2
  expect plan.gap(grid[0], grid[99]) == Gap { least: 27, greatest: 108 }
}

test "dead events that share their neighbors go together" {
  var plan = Network.new()
  e = add_events(edit plan, 10)

  // With no searching, each hub has 10 constraints and needs 25 joins. Three have 30 between them.
  for favorite in 0..3 {
    hub = plan.add_event()
    for i in 0..5 {
      plan.at_least(e[i], hub, if i == favorite { 9 } else { 1 })
      plan.at_least(hub, e[5 + i], 1)
    }

    plan = plan.collect(e, search_limit: 0)
    expect plan.has(hub) == (favorite < 2)
  }

  expect plan.events() == e and plan.constraint_count() == 25
  expect plan.gap(e[0], e[9]).least == 10 and plan.gap(e[4], e[9]).least == 2
}

test "a dead event that stays still loses its redundant constraints" {
  var plan = Network.new()
  e = add_events(edit plan, 8)
  plan.at_least(e[0], e[1], 1)
  plan.at_least(e[6], e[7], 1)
  hub = plan.add_hub(e[..4], e[4..])
  plan = plan.collect(e)
  expect plan.has(hub) and plan.constraint_count() == 8
}

// Ties enough new events to one that a short search gives up there, and returns them.
fn Network.add_crowd(edit self, around: Event) -> List<Event> {
  crowd = add_events(edit self, 10)
  for event in crowd { @between(around, event, -5, 5) }
  crowd
}

test "a redundant limit that's joined to itself, night after night, doesn't overflow" {
  var plan = Network.new()
  var first = plan.add_event(), last = plan.add_event()
  short_cut = plan.add_event()
  plan.at_most(first, last, 10)  // This one is redundant.
  plan.at_most(first, short_cut, 1)
  plan.at_most(short_cut, last, 1)
  show = [short_cut] + plan.add_crowd(short_cut)

  for _ in 0..130 {
    // The limit is handed on from start to middle, from middle to end, and from start to end.
    [start, middle, end] = add_events(edit plan, 3) else panic("three were added")
    for event in [start, middle] { plan.at_most(event, first, 0) }
    for event in [middle, end] { plan.at_most(last, event, 0) }
    plan = plan.collect(show + [start, middle, end], max_growth: 9, search_limit: 0)

    // Only the third is seen to be redundant, so the other two are joined in its place.
    crowd = plan.add_crowd(middle)
    plan = plan.collect(show + [start, middle, end] + crowd, search_limit: 8)
    plan = plan.collect(show + [start, end], max_growth: 9, search_limit: 0)
    expect plan.gap(start, end) == Gap { least: none, greatest: 2 }
    (first, last) = (start, end)
  }
}

test "a dead event that was too costly goes once it's an exact time from another" {
  var plan = Network.new()
  e = add_events(edit plan, 6)
  hub = plan.add_hub(e[..3], e[3..])
  plan = plan.collect(e)
  expect plan.has(hub) and plan.constraint_count() == 6

  plan.at_most(e[0], hub, 1)
  plan = plan.collect(e + [hub], Size.largest())
  expect plan.constraint_count() == 7 and plan.gap(e[0], hub) == Gap { least: 1, greatest: 1 }

  plan = plan.collect(e)
  expect not plan.has(hub) and plan.constraint_count() == 5
  expect plan.gap(e[1], e[0]) == Gap { least: 0, greatest: none }
  expect plan.gap(e[1], e[3]) == Gap { least: 2, greatest: none }
}
