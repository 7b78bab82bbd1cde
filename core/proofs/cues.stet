// Why a network's engines go on meaning what its rules do, and so why their answers are its own.

part of cues

proof fn gap_is_kept(before: Network, after: Network, a: Event, b: Event) {
  require after.rules == before.rules, after.pencilled == before.pencilled
  claim if before.gap(a, b) returns was and after.gap(a, b) returns now { now == was }

  if before.gap(a, b) returns was and after.gap(a, b) returns now {
    most_is_unique(before.all_rules(), a.id, b.id, was.greatest, now.greatest)
    most_is_unique(before.all_rules(), b.id, a.id, was.most_back(), now.most_back())
  }
}

proof fn same_rules_keep_gaps(before: Network, after: Network) {
  require after.rules == before.rules, after.pencilled == before.pencilled
  claim after.has_same_gaps(before, after.members)

  prove every a in after.members {
    every b in after.members {
      if before.gap(a, b) returns was and after.gap(a, b) returns now { now == was }
    }
  } by {
    gap_is_kept(before, after, a, b)
  }
}

proof fn engine_means_possible(engine: Engine?, members: [Event], rules: [Edge]) {
  require means(engine, members, rules)
  claim can_be_met(rules) == (engine is not none)

  possible = engine else return

  // An engine's rules can always be met, and a timing of its events extends to those that went.
  rules_can_be_met(possible)

  // So the rules that it stands for can be met too.
  history.given_can_be_met(possible.rules(), ids(members), rules)
}

proof fn same_rules_mean_same(engine: Engine?, members: [Event], rules: [Edge], same: [Edge]) {
  require means(engine, members, rules)
  require every timing: Timing { keeps_all(timing, same) == keeps_all(timing, rules) }
  claim means(engine, members, same)
}

proof fn spans_are_combined(
  before: Engine?,
  after: Engine?,
  members: [Event],
  rules: [Edge],
  spans: [Span],
  named: [Span],
) {
  require means(before, members, rules), are_named(spans, ids(members), named)
  require is_combined(before, after, spans)
  claim means(after, members, with_spans(rules, named))

  first = before else return
  (all, given) = (with_spans(first.rules(), spans), with_spans(rules, named))
  history.spans_are_added(first.rules(), ids(members), rules, spans, named)
  if after is some(engine) {
    history.rules_are_reworded(all, engine.rules(), ids(members), given, given)
  } else {
    history.possible_is_as_given(all, ids(members), given)
  }
}

// Whether these would be the engines of a network with such events and rules.
spec fn both_mean(
  engines: Engines,
  members: [Event],
  inked: [Edge],
  pencilled: [PencilledRule],
) -> Bool {
  means(engines.inked, members, inked)
    and means(engines.combined(), members, with_pencil(inked, pencilled))
}

proof fn event_is_added(before: Network, engines: Engines, event: Event) {
  (members, rules, pencilled) = (before.members, before.rules, before.pencilled)

  require event.id == before.next_id, has_gained_node(before.engines.inked, engines.inked)
  require has_gained_node(before.engines.combined(), engines.combined())

  claim both_mean(engines, members + [event], rules, pencilled)

  prove ids(members + [event]) == ids(members) + [event.id]
  if before.engines.inked is some(was) and engines.inked is some(now) {
    history.node_is_added(was.rules(), now.rules(), ids(members), rules, event.id)
  }

  // No pencilled rule names the new event either, so the same goes for both engines.
  if before.engines.combined() is some(was) and engines.combined() is some(now) {
    pencil_spares_event(rules, pencilled, members, event.id)
    history.node_is_added(was.rules(), now.rules(), ids(members), before.all_rules(), event.id)
  }
}

// `rule` is the edge, with ids for its nodes.
proof fn edge_is_added(
  before: Engine?,
  after: Engine?,
  members: [Event],
  rules: [Edge],
  edge: Edge,
  rule: Edge,
) {
  require means(before, members, rules), has_gained_edge(before, after, edge)
  require names_edge(rule, members, edge)
  claim means(after, members, rules + [rule])

  was = before else return
  now = after else was
  history.rule_is_added(
    was.rules(),
    now.rules(),
    ids(members),
    rules,
    edge,
    rule,
    after is not none,
  )
}

spec fn names_edge(rule: Edge, members: [Event], edge: Edge) -> Bool {
  ids(members).get(edge.from) == rule.from
    and ids(members).get(edge.to) == rule.to
    and edge.weight == rule.weight
}

proof fn edge_is_inked(before: Network, engines: Engines, edge: Edge, rule: Edge) {
  (members, rules, pencilled) = (before.members, before.rules, before.pencilled)

  require names_edge(rule, members, edge),
    has_gained_edge(before.engines.inked, engines.inked, edge)
  require has_gained_edge(before.engines.combined(), engines.combined(), edge)

  claim both_mean(engines, members, rules + [rule], pencilled)

  (all, combined) = (before.all_rules(), engines.combined())
  edge_is_added(before.engines.inked, engines.inked, members, rules, edge, rule)
  edge_is_added(before.engines.combined(), combined, members, all, edge, rule)
  same_rules_mean_same(combined, members, all + [rule], with_pencil(rules + [rule], pencilled))
}

proof fn rule_is_pencilled(before: Network, engines: Engines, rule: PencilledRule, span: Span) {
  (members, pencilled) = (before.members, before.pencilled)
  (was, now) = (before.engines.combined(), engines.combined())

  require is_named(span, ids(members), rule.by_id()), is_combined(was, now, [span])

  claim means(now, members, with_pencil(before.rules, pencilled + [rule]))

  spans_are_combined(was, now, members, before.all_rules(), [span], [rule.by_id()])
}

proof fn rule_is_inked(before: Network, engines: Engines, at: Size, span: Span) {
  (members, rules, pencilled) = (before.members, before.rules, before.pencilled)
  (was, now) = (before.engines.combined(), engines.combined())

  require at < pencilled.size, is_named(span, ids(members), pencilled[at].by_id())
  require is_combined(before.engines.inked, engines.inked, [span]), is_combined(was, now, [span])

  claim both_mean(engines, members, rules + pencilled[at].edges(), pencilled.without(at))
  claim if pencilled.size == 1 { are_alike(engines.inked, now) }

  (named, more) = ([pencilled[at].by_id()], rules + pencilled[at].edges())
  spans_are_combined(before.engines.inked, engines.inked, members, rules, [span], named)

  inking_changes_nothing(rules, pencilled, at)
  spans_are_combined(was, now, members, before.all_rules(), [span], named)
  rest = with_pencil(more, pencilled.without(at))
  same_rules_mean_same(now, members, with_spans(before.all_rules(), named), rest)
  if pencilled.size == 1 { same_meaning_is_alike(engines.inked, now, members, more) }
}

proof fn same_meaning_is_alike(a: Engine?, b: Engine?, members: [Event], rules: [Edge]) {
  require means(a, members, rules), means(b, members, rules)
  claim are_alike(a, b)

  // Each is none just if the rules are impossible.
  engine_means_possible(a, members, rules)
  engine_means_possible(b, members, rules)
}

// Inking a rule changes nothing that the rules allow, whether or not it's still in pencil too.
proof fn inking_changes_nothing(inked: [Edge], pencilled: [PencilledRule], at: Size) {
  require at < pencilled.size

  spec more = inked + pencilled[at].edges()
  claim every timing: Timing {
    keeps_all(timing, with_pencil(more, pencilled.without(at)))
        == keeps_all(timing, with_pencil(more, pencilled))
      and keeps_all(timing, with_pencil(more, pencilled))
        == keeps_all(timing, with_pencil(inked, pencilled))
  }

  (all, rest) = (by_id(pencilled), by_id(pencilled.without(at)))
  prove every timing: Timing {
    keeps_all(timing, more) == (keeps_all(timing, inked) and keeps_span(timing, all[at]))
  }

  prove every i in 0..all.size {
    i == at or all[i] == rest[if i < at { i } else { i - 1 }]
  }
}

proof fn pencil_spares_event(
  inked: [Edge],
  pencilled: [PencilledRule],
  members: [Event],
  id: Node,
) {
  require are_between(pencilled, members), every event in members { event.id < id }
  require every rule in inked { rule.from < id and rule.to < id }
  claim every rule in with_pencil(inked, pencilled) { rule.from != id and rule.to != id }
}

// Whether a clearing may leave just these of the pencilled rules.
spec fn Network.can_leave(self, rules: [PencilledRule], held: [Event]) -> Bool {
  @has_in_order(rules)
    and @keeps_fresh(rules, held)
    and allows_no_more(with_pencil(@rules, rules), @all_rules(), held)
}

// Whether some rules allow the held events no times that the earlier rules didn't.
spec fn allows_no_more(rules: [Edge], before: [Edge], held: [Event]) -> Bool {
  every timing: Timing {
    if keeps_all(timing, rules) { can_complete(timing, ids(held), before) }
  }
}

// What `may_choose` says of an engine's nodes holds of the events, and all the rules ever given.
proof fn chosen_can_be_left(
  network: Network,
  spans: [Span],
  held: [Event],
  is_held: [Bool],
  stays: [Bool],
  left: [PencilledRule],
) {
  (members, pencilled) = (network.members, network.pencilled)

  require are_named(spans, ids(members), by_id(pencilled))
  require may_choose(network.engines.inked, spans, stays, is_held), network.has_in_order(left)
  require every at, rule in pencilled { not stays[at] or left.has(rule) }
  require is_held.size == members.size
  require every event in held {
    any node, member in members { member == event and is_held[node] }
  }

  claim network.can_leave(left, held)

  engine = network.engines.inked else return
  all = with_spans(engine.rules(), spans)
  history.spans_are_added(engine.rules(), ids(members), network.rules, spans, by_id(pencilled))
  prove every timing: Timing {
    if keeps_all(timing, with_pencil(network.rules, left)) {
      can_complete(timing, ids(held), network.all_rules())
    }
  } by {
    own = picked(timing, ids(members))
    prove every rule in left { keeps_span(timing, rule.by_id()) }
    prove keeps_chosen(own, spans, stays)
    history.completing_is_as_given(
      all,
      ids(members),
      network.all_rules(),
      timing,
      is_held,
      ids(held),
    )
  }
}

proof fn clearing_keeps_gaps(before: Network, after: Network, held: [Event]) {
  require after.rules == before.rules, before.has_in_order(after.pencilled)
  require allows_no_more(after.all_rules(), before.all_rules(), held)
  claim after.is_possible() == before.is_possible() and after.has_same_gaps(before, held)

  prove every timing: Timing {
    if keeps_all(timing, before.all_rules()) { keeps_all(timing, after.all_rules()) }
  } by {
    prove every rule in before.pencilled { keeps_span(timing, rule.by_id()) }
  }

  prove every a in held {
    every b in held {
      if before.gap(a, b) returns was and after.gap(a, b) returns now { now == was }
    }
  } by {
    if before.gap(a, b) returns was and after.gap(a, b) returns now {
      most_is_kept(before.all_rules(), after.all_rules(), held, a, b, was.greatest, now.greatest)
      most_is_kept(
        before.all_rules(),
        after.all_rules(),
        held,
        b,
        a,
        was.most_back(),
        now.most_back(),
      )
    }
  }
}

proof fn most_is_kept(
  before: [Edge],
  after: [Edge],
  held: [Event],
  a: Event,
  b: Event,
  was: Int?,
  now: Int?,
) {
  require every timing: Timing { keeps_all(timing, after) or not keeps_all(timing, before) }
  require allows_no_more(after, before, held), held.has(a), held.has(b)
  require is_most(before, a.id, b.id, was), is_most(after, a.id, b.id, now)
  claim now == was

  most_is_unique(after, a.id, b.id, was, now)
}

// An engine answers by its nodes, and the claims go by the events' ids. The rest carry each kind of
// question one way, and its answer the other.

proof fn gap_is_by_ids(
  network: Network,
  engine: Engine,
  from: Node,
  to: Node,
  there: Int?,
  back: Int?,
) {
  (own, event_ids, all) = (engine.rules(), ids(network.members), network.all_rules())

  require stand_for(own, event_ids, all), from < event_ids.size, to < event_ids.size
  require is_most(own, from, to, there), is_most(own, to, from, back)

  claim is_most(all, event_ids[from], event_ids[to], there)
    and is_most(all, event_ids[to], event_ids[from], back)

  history.gap_is_as_given(own, event_ids, all, from, to, there)
  history.gap_is_as_given(own, event_ids, all, to, from, back)
}

proof fn edges_are_by_ids(network: Network, engine: Engine, edges: [Edge], listed: [Constraint]) {
  (members, all) = (network.members, network.all_rules())

  require stand_for(engine.rules(), ids(members), all)
  require every edge: Edge { edges.has(edge) == engine.rules().has(edge) }
  require listed.size == edges.size,
    every at, edge in edges {
      members.get(edge.from) == listed[at].from
        and members.get(edge.to) == listed[at].to
        and edge.weight == listed[at].most
    }

  claim every timing: Timing {
    keeps_constraints(timing, listed) == can_complete(timing, ids(members), all)
  }

  prove every timing: Timing {
    keeps_constraints(timing, listed) == can_complete(timing, ids(members), all)
  } by {
    own = picked(timing, ids(members))
    prove keeps_constraints(timing, listed) == keeps_all(own, edges)
    prove keeps_all(own, edges) == keeps_all(own, engine.rules())
    history.timing_is_as_given(engine.rules(), ids(members), all, timing)
  }
}

// Whether the engine has the network's inked rules, and the spans are these others.
spec fn Network.is_by_nodes(self, inked: Engine, spans: [Span], named: [Span]) -> Bool {
  stand_for(inked.rules(), ids(@members), @rules) and are_named(spans, ids(@members), named)
}

proof fn most_is_by_nodes(
  network: Network,
  inked: Engine,
  spans: [Span],
  from: Node,
  to: Node,
  most: Int?,
) {
  (event_ids, named) = (ids(network.members), by_id(network.pencilled))
  (own, all) = (with_spans(inked.rules(), spans), network.all_rules())

  require network.is_by_nodes(inked, spans, named), from < event_ids.size, to < event_ids.size
  require is_most(all, event_ids[from], event_ids[to], most)

  claim is_most(own, from, to, most)

  history.spans_are_added(inked.rules(), event_ids, network.rules, spans, named)
  history.most_is_as_given(own, event_ids, all, from, to, most)
}

proof fn possible_is_by_nodes(network: Network, inked: Engine, spans: [Span]) {
  (event_ids, named) = (ids(network.members), by_id(network.pencilled))
  (own, all) = (with_spans(inked.rules(), spans), network.all_rules())

  require network.is_by_nodes(inked, spans, named)

  claim can_be_met(network.rules) and can_be_met(own) == can_be_met(all)

  rules_can_be_met(inked)
  history.spans_are_added(inked.rules(), event_ids, network.rules, spans, named)
  history.possible_is_as_given(own, event_ids, all)
}

proof fn clash_is_by_ids(
  network: Network,
  inked: Engine,
  spans: [Span],
  faults: [Fault],
  shortfall: Int,
) {
  (own, event_ids) = (inked.rules(), ids(network.members))
  (rules, named) = (network.rules, by_id(blamed(faults)))

  require network.is_by_nodes(inked, spans, named), is_clash(own, spans)
  require every at, fault in faults { falls_short(own, spans, at, fault.limit, shortfall) }

  claim is_clash(rules, named)
  claim every at, fault in faults { falls_short(rules, named, at, fault.limit, shortfall) }

  history.clash_is_as_given(own, event_ids, rules, spans, named)
  prove every at, fault in faults { falls_short(rules, named, at, fault.limit, shortfall) } by {
    history.shortfall_is_as_given(own, event_ids, rules, spans, named, at, fault.limit, shortfall)
  }
}

proof fn reason_is_by_ids(
  network: Network,
  inked: Engine,
  spans: [Span],
  named: [Span],
  from: Node,
  to: Node,
  most: Int?,
) {
  event_ids = ids(network.members)

  require network.is_by_nodes(inked, spans, named), from < event_ids.size, to < event_ids.size
  require is_reason(inked.rules(), spans, from, to, most)

  claim is_reason(network.rules, named, event_ids[from], event_ids[to], most)

  history.reason_is_as_given(inked.rules(), event_ids, network.rules, spans, named, from, to, most)
}
