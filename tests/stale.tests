// Examples of clearing stale pencil, written as a user of the package would.

import cues { Event, Gap, Network, Reasons, RuleHandle, UnknownEvent, UnknownRule }
import ./helpers { add_events }

fn Network.handles(self) -> List<RuleHandle> { @pencilled_rules().map(rule => rule.handle) }

test "a stale rule goes with its event, but only when that's asked for" {
  var plan = Network.new()
  [a, b, x] = add_events(edit plan, 3) else panic("three were added")
  plan.between(a, b, 10, 20)
  p = plan.pencil(a, x, least: 3)
  q = plan.pencil(a, b, most: 15)

  kept = plan.collect([a, b])
  expect kept.has(x) and kept.handles() == [p, q]
  expect kept.gap(a, x) == Gap { least: 3, greatest: none }

  plan = plan.collect([a, b], clear_stale: true)
  expect not plan.has(x) and plan.handles() == [q]
  expect plan.gap(a, b) == Gap { least: 10, greatest: 15 }
  expect plan.erase(p) fails UnknownRule { handle: p }
  expect plan.pencil(a, b, least: 11) != p
  expect plan.erase(p) fails UnknownRule { handle: p }
  expect plan.change(p, 1, 2) fails UnknownRule { handle: p }
  expect plan.ink(p) fails UnknownRule { handle: p }
}

test "the ink that passed through a cleared rule's event is kept" {
  var plan = Network.new()
  [a, x, b] = add_events(edit plan, 3) else panic("three were added")
  plan.between(a, x, 5, 6)
  plan.between(x, b, 5, 6)
  _ = plan.pencil(a, x, 0, 9)
  plan = plan.collect([a, b], clear_stale: true)
  expect plan.handles().is_empty() and not plan.has(x)
  expect plan.gap(a, b) == Gap { least: 10, greatest: 12 } and plan.constraint_count() == 2
}

test "one pencilled rule doesn't hold an event for another, and the rest keep their order" {
  var plan = Network.new()
  [a, b, x, y] = add_events(edit plan, 4) else panic("four were added")
  _ = plan.pencil(x, y, least: 1)
  q = plan.pencil(a, b, least: 2)
  _ = plan.pencil(a, y)
  s = plan.pencil(a, b, most: 8)
  plan = plan.collect([a, b], clear_stale: true)
  expect plan.events() == [a, b] and plan.handles() == [q, s]

  plan.change(q, 4, none)
  expect plan.gap(a, b) == Gap { least: 4, greatest: 8 }
}

test "a stale rule is cleared whether or not the allowance lets its event go" {
  var plan = Network.new()
  e = add_events(edit plan, 6)
  hub = plan.add_event()
  for early in e[..3] { plan.at_most(early, hub, 1) }
  for late in e[3..] { plan.at_most(hub, late, 1) }
  _ = plan.pencil(e[0], hub, most: 5)
  max_growth: Size = each(2, 3)
  plan = plan.collect(e, max_growth, clear_stale: true)
  expect plan.handles().is_empty() and plan.has(hub) == (max_growth == 2)
}

test "a stale rule is cleared from an impossible plan, whose clash stays" {
  var plan = Network.new()
  [a, b, x] = add_events(edit plan, 3) else panic("three were added")
  plan.at_least(a, b, 10)
  p = plan.pencil(a, b, most: 7)
  _ = plan.pencil(b, x, least: 1)
  plan = plan.collect([a, b], clear_stale: true)
  expect not plan.has(x) and plan.handles() == [p]
  expect plan.clash() is some(:in_pencil(faults, 3))
    and faults.map(fault => (fault.rule.handle, fault.limit.name)) == [(p, "most")]
}

test "a refused collection clears nothing" {
  var plan = Network.new()
  [a, x, d] = add_events(edit plan, 3) else panic("three were added")
  plan = plan.collect([a, x])
  expect not plan.has(d)
  p = plan.pencil(a, x, least: 1)
  expect plan.collect([a, d], clear_stale: true) fails UnknownEvent { event: d }
  expect plan.handles() == [p]
}

test "a stale rule stays for as long as a gap between held events rests on it" {
  var plan = Network.new()
  [a, x, b, y] = add_events(edit plan, 4) else panic("four were added")
  plan.at_least(x, b, 2)
  p = plan.pencil(a, x, least: 3)
  _ = plan.pencil(x, y, least: 1)
  plan = plan.collect([a, b], clear_stale: true)
  expect plan.events() == [a, x, b] and plan.handles() == [p]
  expect plan.gap(a, b) == Gap { least: 5, greatest: none }

  var erased = copy plan
  erased.erase(p)
  expect erased.gap(a, b) == Gap { least: none, greatest: none }

  plan.at_least(a, b, 5)
  plan = plan.collect([a, b], clear_stale: true)
  expect plan.events() == [a, b] and plan.handles().is_empty()
}

test "a stale rule stays if the plan would be possible without it" {
  var plan = Network.new()
  [a, x, y] = add_events(edit plan, 3) else panic("three were added")
  plan.at_least(a, x, 10)
  _ = plan.pencil(a, y, least: 1)
  q = plan.pencil(a, x, most: 7)
  held = [a][..each(0, 1)].list()
  plan = plan.collect(held, clear_stale: true)
  expect not plan.is_possible() and plan.events() == [a, x] and plan.handles() == [q]

  plan.at_most(a, x, 9)
  plan = plan.collect(held, clear_stale: true)
  expect not plan.is_possible() and plan.events() == held and plan.handles().is_empty()
}

test "a stale rule that tightens only a dead event's gaps is cleared, even if that event stays" {
  var plan = Network.new()
  e = add_events(edit plan, 8)
  hub = plan.add_event()
  for early in e[..4] { plan.at_most(early, hub, 1) }
  for late in e[4..] {
    plan.at_most(hub, late, 1)
    plan.at_most(e[0], late, 1)
  }

  _ = plan.pencil(e[0], hub, most: 0)
  plan = plan.collect(e, clear_stale: true)
  expect plan.handles().is_empty() and plan.gap(e[0], hub).greatest == 1
}

// Joining this hub away would take 25 million constraints.
test "a costly dead event isn't joined away to judge stale rules that don't tighten it" {
  var plan = Network.new()
  e = add_events(edit plan, 10_000)
  [hub, x] = add_events(edit plan, 2) else panic("two were added")
  for early in e[..5000] { plan.at_most(early, hub, 1) }
  for late in e[5000..] { plan.at_most(hub, late, 1) }
  plan.at_least(x, e[1], 2)
  _ = plan.pencil(e[0], hub, most: 5)
  q = plan.pencil(e[0], x, least: 3)
  plan = plan.collect(e, search_limit: 0, clear_stale: true)
  expect plan.handles() == [q] and plan.has(hub)
}

test "a stale rule that another rule overrules is cleared for good" {
  var plan = Network.new()
  [a, b, x] = add_events(edit plan, 3) else panic("three were added")
  _ = plan.pencil(a, x, least: 3)
  plan.at_least(x, b, 2)
  is_possible = each(true, false)
  q = if is_possible { plan.pencil(a, b, least: 6) } else { plan.pencil(a, a, least: 1) }
  plan = plan.collect([a, b], clear_stale: true)
  expect not plan.has(x) and plan.handles() == [q] and plan.is_possible() == is_possible

  plan.erase(q)
  expect plan.gap(a, b) == Gap { least: none, greatest: none }
}

test "a stale rule on a busy dead event stays only if it's tighter than the ink" {
  set_time_limit(120s)
  var plan = Network.new()
  e = add_events(edit plan, 2000)
  hub = plan.add_event()
  for i, event in e { plan.between(hub, event, 10 * i, 10 * i + 100) }
  is_tight = each(true, false)
  p = if is_tight { plan.pencil(hub, e[0], 20, 80) } else { plan.pencil(hub, e[0], 0, 100) }
  plan = plan.collect(e, clear_stale: true)
  expect plan.has(hub) and plan.constraint_count() == 4000
  if is_tight {
    expect plan.handles() == [p] and plan.gap(e[0], e[1]) == Gap { least: -70, greatest: 90 }
  } else {
    expect plan.handles().is_empty() and plan.gap(e[0], e[1]) == Gap { least: -90, greatest: 110 }
  }
}

test "a stale rule stays for a gap that's larger than an Int, until it's inked" {
  var plan = Network.new()
  [a, b, x] = add_events(edit plan, 3) else panic("three were added")
  p = plan.pencil(a, x, least: Int.max_value())
  plan.at_least(x, b, Int.max_value())
  gap = Gap { least: 18_446_744_073_709_551_614, greatest: none }
  plan = plan.collect([a, b], clear_stale: true)
  expect plan.has(x) and plan.handles() == [p] and plan.gap(a, b) == gap
  expect plan.reasons(a, b).least.map(rule => rule.handle) == [p]

  plan.ink(p)
  plan = plan.collect([a, b])
  expect not plan.has(x) and plan.constraint_count() == 1 and plan.gap(a, b) == gap
  expect plan.reasons(a, b) == Reasons { least: [], greatest: [] }
}
