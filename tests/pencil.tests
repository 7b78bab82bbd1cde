// Examples of rules in pencil, written as a user of the package would.

import cues {
  Clash, Constraint, Event, Gap, Impossible, LeastAboveMost, Limit, Network, PencilledRule,
  RuleHandle, UnknownEvent, UnknownRule,
}
import ./helpers { add_events }

fn Network.clashes(self, expected: [(RuleHandle, Limit)], short_by: i128) -> Bool {
  @clash() is some(:in_pencil(faults, shortfall))
    and faults.map(fault => (fault.rule.handle, fault.limit)) == expected
    and shortfall == short_by
}

// The reasons for the least gap, and for the greatest.
fn Network.why(self, earlier: Event, later: Event) -> (List<RuleHandle>, List<RuleHandle>) {
  reasons = @reasons(earlier, later)
  (reasons.least.map(rule => rule.handle), reasons.greatest.map(rule => rule.handle))
}

test "a pencilled rule counts in every answer, with the ink from before and after it" {
  var plan = Network.new()
  [a, b] = add_events(edit plan, 2) else panic("two were added")
  plan.between(a, b, 2, 9)
  _ = plan.pencil(a, b, least: 5)
  c = plan.add_event()
  plan.at_least(b, c, 1)
  expect plan.gap(a, c) == Gap { least: 6, greatest: none }
  expect plan.constraint_count() == 3 and plan.constraints().size == 3
  expect plan.constraints().has(Constraint { from: b, to: a, most: -5 })

  if each(true, false) { plan.at_most(a, c, 5) } else { _ = plan.pencil(a, c, most: 5) }
  expect not plan.is_possible() and plan.constraint_count() == 0
  expect plan.gap(a, b) fails Impossible {}
  expect plan.constraints() fails Impossible {}
  expect plan.reasons(a, b) fails Impossible {}
}

test "pencilled rules are listed oldest first, and two on the same events stay separate" {
  var plan = Network.new()
  [a, b] = add_events(edit plan, 2) else panic("two were added")
  p = plan.pencil(a, b, 1, 2)
  q = plan.pencil(a, b, 1, 2)
  r = plan.pencil(b, a)
  expect p != q
    and plan.pencilled_rules() == [
      PencilledRule { handle: p, earlier: a, later: b, least: 1, most: 2 },
      PencilledRule { handle: q, earlier: a, later: b, least: 1, most: 2 },
      PencilledRule { handle: r, earlier: b, later: a, least: none, most: none },
    ]
}

test "a collected event, or a least above its most, is refused in pencil" {
  var plan = Network.new()
  [a, b, gone] = add_events(edit plan, 3) else panic("three were added")
  plan = plan.collect([a, b])
  expect plan.pencil(a, gone, 1, 2) fails UnknownEvent { event: gone }
  expect plan.pencil(gone, a, 2, 1) fails UnknownEvent { event: gone }
  expect plan.pencil(a, b, 2, 1) fails LeastAboveMost {}
  expect plan.is_possible() and plan.pencilled_rules().is_empty()
}

// The text that a call is refused with, or none if it isn't.
fn refusal(call: fn() fails Impossible | LeastAboveMost | UnknownEvent | UnknownRule) -> Text? {
  call() catch problem { return "{problem}" }
  none
}

test "each refusal says what's wrong" {
  var plan = Network.new()
  [a, b, gone] = add_events(edit plan, 3) else panic("three were added")
  plan = plan.collect([a, b])
  expect refusal(() => plan.at_least(a, gone, 1)) == "event 2 isn't in the network"
  expect refusal(() => { _ = plan.pencil(a, b, 2, 1) })
    == "a pencilled rule's least can't be more than its most"

  p = plan.pencil(a, b)
  plan.erase(p)
  expect refusal(() => plan.erase(p)) == "rule 0 isn't in pencil"

  plan.between(a, b, 5, 4)
  expect refusal(() => { _ = plan.gap(a, b) }) == "the timing rules contradict each other"
}

test "a collection holds a pencilled rule's events, even if it has no limits" {
  var plan = Network.new()
  e = add_events(edit plan, 6)
  for i in 0..5 { plan.between(e[i], e[i + 1], 1, 9) }
  _ = plan.pencil(e[1], e[3], most: 4)
  _ = plan.pencil(e[5], e[5])
  rules = copy plan.pencilled_rules()
  plan = plan.collect([])
  expect plan.events() == [e[1], e[3], e[5]] and plan.pencilled_rules() == rules
  expect plan.gap(e[1], e[5]) == Gap { least: 4, greatest: 22 }
}

test "a rule that made the plan impossible is changed, and then erased after a collection" {
  var plan = Network.new()
  [blackout, change, lights] = add_events(edit plan, 3) else panic("three were added")
  plan.at_least(blackout, change, 4)
  plan.between(change, lights, 20, 30)
  p = plan.pencil(blackout, lights, most: 23)
  expect not plan.is_possible() and plan.clashes([(p, :most)], short_by: 1)

  plan.change(p, none, 26)
  expect plan.gap(blackout, lights) == Gap { least: 24, greatest: 26 } and plan.clash() is none

  plan = plan.collect([blackout, lights])
  expect not plan.has(change)
  plan.erase(p)
  expect plan.gap(blackout, lights) == Gap { least: 24, greatest: none }
  expect plan.erase(p) fails UnknownRule { handle: p }
  expect plan.pencil(blackout, lights, most: 30) != p
  expect plan.erase(p) fails UnknownRule { handle: p }
}

test "ink that a pencilled rule made redundant is there when the rule is erased" {
  var plan = Network.new()
  [a, b, m] = add_events(edit plan, 3) else panic("three were added")
  plan.at_most(a, b, 10)
  p = plan.pencil(a, m, most: 2)
  q = plan.pencil(m, b, most: 3)
  expect plan.gap(a, b).greatest == 5 and plan.why(a, b) == ([], [p, q])

  plan = plan.collect([a, b])
  expect plan.has(m)
  plan.erase(q)
  expect plan.gap(a, b).greatest == 10 and plan.why(a, b) == ([], [])

  plan.erase(p)
  plan = plan.collect([a, b])
  expect not plan.has(m) and plan.constraint_count() == 1
}

test "a plan that's impossible in pencil is collected, and a changed rule keeps its place" {
  var plan = Network.new()
  [a, x, b, c] = add_events(edit plan, 4) else panic("four were added")
  plan.between(a, x, 5, 6)
  plan.between(x, b, 5, 6)
  p = plan.pencil(b, c, least: 8)
  q = plan.pencil(a, c, most: 15)
  r = plan.pencil(a, c, least: 1)
  expect plan.clashes([(p, :least), (q, :most)], short_by: 3)

  plan = plan.collect([a, c])
  expect plan.events() == [a, b, c] and not plan.is_possible()
  expect plan.clashes([(p, :least), (q, :most)], short_by: 3)
  plan.change(p, 6, none)
  expect plan.clashes([(p, :least), (q, :most)], short_by: 1)

  plan.change(p, 5, none)
  expect plan.gap(a, c) == Gap { least: 15, greatest: 15 } and plan.why(a, c) == ([p], [q])
  expect plan.pencilled_rules().map(rule => rule.handle) == [p, q, r]
}

test "an inked rule can't be taken back" {
  var plan = Network.new()
  [a, b, c] = add_events(edit plan, 3) else panic("three were added")
  plan.at_least(a, b, 10)
  p = plan.pencil(a, b, most: 7)
  q = plan.pencil(b, c, least: 1)
  expect plan.clashes([(p, :most)], short_by: 3)

  plan.ink(p)
  expect plan.clash() == Clash.in_ink
  expect plan.erase(p) fails UnknownRule { handle: p }
  expect plan.change(p, 2, 1) fails UnknownRule { handle: p }
  expect plan.ink(p) fails UnknownRule { handle: p }
  expect plan.collect([a]).events() == [a, b, c]

  plan.erase(q)
  plan = plan.collect([a])
  expect plan.events() == [a] and not plan.is_possible()
}

test "two pencilled rules and an inked one share a constraint, and are taken back separately" {
  var plan = Network.new()
  [a, b] = add_events(edit plan, 2) else panic("two were added")
  plan.at_least(a, b, 2)
  p = plan.pencil(a, b, least: 5)
  q = plan.pencil(a, b, least: 5)
  expect plan.constraints() == [Constraint { from: b, to: a, most: -5 }]
  expect plan.gap(a, b).least == 5
  expect plan.why(a, b) == ([p], []) or plan.why(a, b) == ([q], [])

  plan.erase(p)
  expect plan.gap(a, b).least == 5 and plan.why(a, b) == ([q], [])
  expect plan.change(q, 9, 8) fails LeastAboveMost {}
  expect plan.gap(a, b).least == 5

  plan.change(q, 2, none)
  expect plan.gap(a, b).least == 2 and plan.why(a, b) == ([], [])
}

test "the allowance goes by the inked rules alone" {
  var plan = Network.new()
  e = add_events(edit plan, 6)
  hub = plan.add_event()
  for early in e[..3] { plan.at_most(early, hub, 1) }
  for late in e[3..] { plan.at_most(hub, late, 1) }
  for early in e[..3] {
    for late in e[3..] { _ = plan.pencil(early, late, most: 0) }
  }

  if each(false, true) { _ = plan.pencil(e[0], e[3], least: 1) }  // This makes it impossible.
  plan = plan.collect(e, max_growth: 2)
  expect plan.has(hub)
  plan = plan.collect(e, max_growth: 3)
  expect not plan.has(hub)

  for rule in copy plan.pencilled_rules() { plan.erase(rule.handle) }
  for early in e[..3] {
    for late in e[3..] {
      expect plan.gap(early, late) == Gap { least: none, greatest: 2 }
    }
  }

  expect plan.pencil(e[0], hub, most: 1) fails UnknownEvent { event: hub }
}

test "a shortfall can be larger than an Int, and a rule can clash with itself" {
  var plan = Network.new()
  [a, b, c] = add_events(edit plan, 3) else panic("three were added")
  plan.at_least(a, b, 9223372036854775807)
  plan.at_least(b, c, 9223372036854775807)
  p = plan.pencil(a, c, most: Int.min_value())
  expect plan.clashes([(p, :most)], short_by: 27670116110564327422)

  plan.erase(p)
  q = plan.pencil(a, a, least: 1)
  expect plan.clashes([(q, :least)], short_by: 1)
}

test "a clash leaves out a rule that makes it worse, if the ink is enough" {
  var plan = Network.new()
  [a, b, c] = add_events(edit plan, 3) else panic("three were added")
  plan.at_least(a, b, 5)
  plan.at_least(b, c, 5)
  _ = plan.pencil(a, b, least: 50)
  q = plan.pencil(a, c, 0, 8)
  expect plan.clashes([(q, :most)], short_by: 2)
}

test "reasons are refused for a collected event, whether or not the plan is possible" {
  var plan = Network.new()
  [a, gone] = add_events(edit plan, 2) else panic("two were added")
  plan = plan.collect([a])
  expect plan.why(a, a) == ([], [])
  _ = plan.pencil(a, a, least: each(0, 1))
  expect plan.reasons(a, gone) fails UnknownEvent { event: gone }
}

// With this many events, the second copy is kept from each inking to the next pencilled rule.
test "what's added after the last rule is inked counts for the next pencilled one" {
  var plan = Network.new()
  e = add_events(edit plan, 100)
  plan.ink(plan.pencil(e[0], e[1], least: 4))
  c = plan.add_event()
  plan.between(e[1], c, 1, 2)
  p = plan.pencil(e[0], c, most: 4)
  expect plan.clashes([(p, :most)], short_by: 1)

  plan.change(p, none, 5)
  expect plan.gap(e[0], e[1]) == Gap { least: 4, greatest: 4 }

  plan.ink(p)
  plan.at_least(e[0], c, 6)
  _ = plan.pencil(e[0], e[1])
  expect plan.clash() == Clash.in_ink
}

test "a rule that's changed to have no limits holds its event until it's inked" {
  var plan = Network.new()
  [a, x] = add_events(edit plan, 2) else panic("two were added")
  p = plan.pencil(a, x, 2, 3)
  plan.change(p, none, none)
  plan = plan.collect([a])
  expect plan.has(x) and plan.constraint_count() == 0
  expect plan.gap(a, x) == Gap { least: none, greatest: none }

  plan.ink(p)
  expect plan.pencilled_rules().is_empty() and plan.constraint_count() == 0
  expect not plan.collect([a]).has(x)
}
