// Examples of rules in pencil, written as a user of the package would.

import cues {
  Constraint, Event, Gap, Impossible, LeastAboveMost, Network, PencilledRule, UnknownEvent,
}

fn Network.add_events(edit self, count: Size) -> List<Event> {
  var events = List<Event>()
  for _ in 0..count { events.push(@add_event()) }
  events
}

test "a pencilled rule counts in every answer, with the ink from before and after it" {
  var plan = Network.new()
  [a, b] = plan.add_events(2) else panic("two were added")
  plan.between(a, b, 2, 9)
  _ = plan.pencil(a, b, least: 5)
  c = plan.add_event()
  plan.at_least(b, c, 1)
  expect plan.gap(a, c) == Gap { least: 6, greatest: none }
  expect plan.constraint_count() == 3 and plan.constraints().size == 3
  expect plan.constraints().has(Constraint { from: b, to: a, most: -5 })

  if each(true, false) { plan.at_most(a, c, 5) } else { _ = plan.pencil(a, c, most: 5) }
  expect not plan.is_possible() and plan.constraint_count() == 0
  expect plan.gap(a, b) fails Impossible {}
  expect plan.constraints() fails Impossible {}
}

test "pencilled rules are listed oldest first, and two on the same events stay separate" {
  var plan = Network.new()
  [a, b] = plan.add_events(2) else panic("two were added")
  p = plan.pencil(a, b, 1, 2)
  q = plan.pencil(a, b, 1, 2)
  r = plan.pencil(b, a)
  expect p != q
    and plan.pencilled_rules() == [
      PencilledRule { handle: p, earlier: a, later: b, least: 1, most: 2 },
      PencilledRule { handle: q, earlier: a, later: b, least: 1, most: 2 },
      PencilledRule { handle: r, earlier: b, later: a, least: none, most: none },
    ]
}

test "a collected event, or a least above its most, is refused in pencil" {
  var plan = Network.new()
  [a, b, gone] = plan.add_events(3) else panic("three were added")
  plan = plan.collect([a, b])
  expect plan.pencil(a, gone, 1, 2) fails UnknownEvent { event: gone }
  expect plan.pencil(gone, a, 2, 1) fails UnknownEvent { event: gone }
  expect plan.pencil(a, b, 2, 1) fails LeastAboveMost {}
  expect plan.is_possible() and plan.pencilled_rules().is_empty()
}

test "a collection holds a pencilled rule's events, even if it has no limits" {
  var plan = Network.new()
  e = plan.add_events(6)
  for i in 0..5 { plan.between(e[i], e[i + 1], 1, 9) }
  _ = plan.pencil(e[1], e[3], most: 4)
  _ = plan.pencil(e[5], e[5])
  rules = copy plan.pencilled_rules()
  plan = plan.collect([])
  expect plan.events() == [e[1], e[3], e[5]] and plan.pencilled_rules() == rules
  expect plan.gap(e[1], e[5]) == Gap { least: 4, greatest: 22 }
}
