// Why a network's engines go on meaning what its rules do.

part of cues

proof fn gap_is_kept(before: Network, after: Network, a: Event, b: Event) {
  require after.rules == before.rules, after.pencilled == before.pencilled
  claim if before.gap(a, b) returns was and after.gap(a, b) returns now { now == was }

  if before.gap(a, b) returns was and after.gap(a, b) returns now {
    most_is_unique(before.all_rules(), a.id, b.id, was.greatest, now.greatest)
    most_is_unique(before.all_rules(), b.id, a.id, was.most_back(), now.most_back())
  }
}

proof fn same_rules_mean_same(engine: Engine?, members: [Event], rules: [Edge], same: [Edge]) {
  require means(engine, members, rules)
  require every timing: Timing { keeps_all(timing, same) == keeps_all(timing, rules) }
  claim means(engine, members, same)
}

proof fn spans_are_combined(
  before: Engine?,
  after: Engine?,
  members: [Event],
  rules: [Edge],
  spans: [Span],
  named: [Span],
) {
  require means(before, members, rules), are_named(spans, ids(members), named)
  require pencil.is_combined(before, after, spans)
  claim means(after, members, with_spans(rules, named))

  first = before else return
  (all, given) = (with_spans(first.rules(), spans), with_spans(rules, named))
  history.spans_are_added(first.rules(), ids(members), rules, spans, named)
  if after is some(engine) {
    history.rules_are_reworded(all, engine.rules(), ids(members), given, given)
  } else {
    history.possible_is_as_given(all, ids(members), given)
  }
}

proof fn rule_is_pencilled(
  before: Engine?,
  after: Engine?,
  members: [Event],
  inked: [Edge],
  pencilled: [PencilledRule],
  rule: PencilledRule,
  span: Span,
) {
  require means(before, members, with_pencil(inked, pencilled))
  require is_named(span, ids(members), rule.by_id()), pencil.is_combined(before, after, [span])
  claim means(after, members, with_pencil(inked, pencilled + [rule]))

  so_far = with_pencil(inked, pencilled)
  spans_are_combined(before, after, members, so_far, [span], [rule.by_id()])
  prove by_id(pencilled + [rule]) == by_id(pencilled) + [rule.by_id()]
}

// Inking a rule changes nothing that the rules allow, whether or not it's still in pencil too.
proof fn rule_is_inked(inked: [Edge], pencilled: [PencilledRule], at: Size) {
  require at < pencilled.size

  spec more = inked + pencilled[at].edges()
  claim every timing: Timing {
    keeps_all(timing, with_pencil(more, pencilled.without(at)))
        == keeps_all(timing, with_pencil(more, pencilled))
      and keeps_all(timing, with_pencil(more, pencilled))
        == keeps_all(timing, with_pencil(inked, pencilled))
  }

  (all, rest) = (by_id(pencilled), by_id(pencilled.without(at)))
  prove every timing: Timing {
    keeps_all(timing, more) == (keeps_all(timing, inked) and keeps_span(timing, all[at]))
  }

  prove every i in 0..all.size {
    i == at or all[i] == rest[if i < at { i } else { i - 1 }]
  }
}

proof fn pencil_spares_event(
  inked: [Edge],
  pencilled: [PencilledRule],
  members: [Event],
  id: Node,
) {
  require are_between(pencilled, members), every event in members { event.id < id }
  require every rule in inked { rule.from < id and rule.to < id }
  claim every rule in with_pencil(inked, pencilled) { rule.from != id and rule.to != id }
}

// What `may_choose` says of an engine's nodes holds of the events, and all the rules ever given.
proof fn chosen_can_be_left(
  network: Network,
  spans: [Span],
  held: [Event],
  is_held: [Bool],
  stays: [Bool],
  left: [PencilledRule],
) {
  (members, pencilled) = (network.members, network.pencilled)

  require are_named(spans, ids(members), by_id(pencilled))
  require may_choose(network.inked, spans, stays, is_held), network.has_in_order(left)
  require every at, rule in pencilled { not stays[at] or left.has(rule) }
  require is_held.size == members.size
  require every event in held {
    any node, member in members { member == event and is_held[node] }
  }

  claim network.can_leave(left, held)

  engine = network.inked else return
  all = with_spans(engine.rules(), spans)
  history.spans_are_added(engine.rules(), ids(members), network.rules, spans, by_id(pencilled))
  prove every timing: Timing {
    if keeps_all(timing, with_pencil(network.rules, left)) {
      can_complete(timing, ids(held), network.all_rules())
    }
  } by {
    own = picked(timing, ids(members))
    history.timing_is_as_given(engine.rules(), ids(members), network.rules, timing)
    prove every rule in left { keeps_span(timing, rule.by_id()) }
    prove keeps_chosen(own, spans, stays)
    history.completing_is_as_given(
      all,
      ids(members),
      network.all_rules(),
      timing,
      is_held,
      ids(held),
    )
  }
}

proof fn clearing_keeps_gaps(before: Network, after: Network, held: [Event]) {
  require after.rules == before.rules, before.has_in_order(after.pencilled)
  require allows_no_more(after.all_rules(), before.all_rules(), held)
  claim after.is_possible() == before.is_possible() and after.has_same_gaps(before, held)

  prove every timing: Timing {
    if keeps_all(timing, before.all_rules()) { keeps_all(timing, after.all_rules()) }
  } by {
    prove every rule in before.pencilled { keeps_span(timing, rule.by_id()) }
  }

  prove every a in held {
    every b in held {
      if before.gap(a, b) returns was and after.gap(a, b) returns now { now == was }
    }
  } by {
    if before.gap(a, b) returns was and after.gap(a, b) returns now {
      most_is_kept(before.all_rules(), after.all_rules(), held, a, b, was.greatest, now.greatest)
      most_is_kept(
        before.all_rules(),
        after.all_rules(),
        held,
        b,
        a,
        was.most_back(),
        now.most_back(),
      )
    }
  }
}

proof fn most_is_kept(
  before: [Edge],
  after: [Edge],
  held: [Event],
  a: Event,
  b: Event,
  was: Int?,
  now: Int?,
) {
  require every timing: Timing { keeps_all(timing, after) or not keeps_all(timing, before) }
  require allows_no_more(after, before, held), held.has(a), held.has(b)
  require is_most(before, a.id, b.id, was), is_most(after, a.id, b.id, now)
  claim now == was

  most_is_unique(after, a.id, b.id, was, now)
}
