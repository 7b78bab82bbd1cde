// The words that the claims in cues.stet use for events, rules and networks. Nothing here is ever
// run. Those for what rules mean are in rules.stet, pencil.stet, clash.stet and history.stet.

part of cues

spec fn are_in_order(events: [Event]) -> Bool {
  every i in 0..events.size {
    every j in 0..i { events[j].id < events[i].id }
  }
}

// The most that the earlier event can be after the later one.
spec fn Gap.most_back(self) -> Int? {
  if @least is some(least) { -least } else { none }
}

spec fn ids(events: [Event]) -> [Node] { events.map(event => event.id) }

spec fn keeps_constraints(timing: Timing, constraints: [Constraint]) -> Bool {
  every constraint in constraints {
    timing.gap(constraint.from.id, constraint.to.id) <= constraint.most
  }
}

// `later - earlier <= most`
spec fn at_most_rule(earlier: Event, later: Event, most: Weight) -> Edge {
  Edge { from: earlier.id, to: later.id, weight: most }
}

// `earlier - later <= -least`
spec fn at_least_rule(earlier: Event, later: Event, least: Int) -> Edge {
  Edge { from: later.id, to: earlier.id, weight: -least }
}

// Whether an engine allows the events just the times that the rules do, or is none because the
// rules allow none.
spec fn means(engine: Engine?, members: [Event], rules: [Edge]) -> Bool {
  if engine is some(possible) {
    possible.node_count() == members.size and stand_for(possible.rules(), ids(members), rules)
  } else {
    not can_be_met(rules)
  }
}

spec fn PencilledRule.by_id(self) -> Span {
  Span { earlier: @earlier.id, later: @later.id, least: @least, most: @most }
}

spec fn by_id(rules: [PencilledRule]) -> [Span] { rules.map(rule => rule.by_id()) }

spec fn with_pencil(inked: [Edge], pencilled: [PencilledRule]) -> [Edge] {
  with_spans(inked, by_id(pencilled))
}

// What a pencilled rule would be in ink.
spec fn PencilledRule.edges(self) -> [Edge] {
  (if @least is some(least) { [at_least_rule(@earlier, @later, least)] } else { [] })
    + if @most is some(most) { [at_most_rule(@earlier, @later, most)] } else { [] }
}

spec fn are_ordered(least: Int?, most: Int?) -> Bool {
  if least is some(low) and most is some(high) { low <= high }
}

spec fn are_oldest_first(rules: [PencilledRule]) -> Bool {
  every i in 0..rules.size {
    every j in 0..i { rules[j].handle.id < rules[i].handle.id }
  }
}

spec fn are_between(rules: [PencilledRule], events: [Event]) -> Bool {
  every rule in rules { events.has(rule.earlier) and events.has(rule.later) }
}

spec fn blamed(faults: [Fault]) -> [PencilledRule] { faults.map(fault => fault.rule) }

spec fn Network.is_in_pencil(self, handle: RuleHandle) -> Bool {
  any rule in @pencilled { rule.handle == handle }
}

// Whether these are some of the pencilled rules, oldest first.
spec fn Network.has_in_order(self, rules: [PencilledRule]) -> Bool {
  are_oldest_first(rules) and every rule in rules { @pencilled.has(rule) }
}

// Whether these include every pencilled rule whose two events are held.
spec fn Network.keeps_fresh(self, rules: [PencilledRule], held: [Event]) -> Bool {
  every rule in @pencilled {
    if held.has(rule.earlier) and held.has(rule.later) { rules.has(rule) }
  }
}

// The rules that were ever inked, and those that are in pencil now.
spec fn Network.all_rules(self) -> [Edge] { with_pencil(@rules, @pencilled) }

// Whether the inked rules are possible, and in the form of a graph.
spec fn Network.is_searched(self) -> Bool {
  @engines.inked is some(engine) and not engine.is_laid_out()
}

spec fn Network.has_added(self, before: Network, rules: [Edge]) -> Bool {
  @rules == before.rules + rules
    and @members == before.members
    and @next_id == before.next_id
    and @has_same_pencil(before)
}

spec fn Network.has_same_ink(self, before: Network) -> Bool {
  @rules == before.rules
    and @members == before.members
    and @next_id == before.next_id
    and identical(@engines.inked, before.engines.inked)
}

spec fn Network.has_same_gaps(self, before: Network, events: [Event]) -> Bool {
  every a in events {
    every b in events {
      if before.gap(a, b) returns was and @gap(a, b) returns now { now == was }
    }
  }
}

spec fn Network.has_same_pencil(self, before: Network) -> Bool {
  @pencilled == before.pencilled and @next_handle == before.next_handle
}
