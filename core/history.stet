// Ties an engine's rules to every rule that its network was ever given, including those about
// events that have been collected. A given rule names events by their ids, and `ids` has each
// node's id.

import ./clash { Limit, falls_short, is_clash, is_reason }
import ./graph { Edge, Node }
import ./numbering { brings_back, is_collected, is_renumbered, lists_kept, spread_out }
import ./pencil { Span, keeps_span, keeps_spans, with_spans }
import ./rules { can_be_met, can_complete, is_most, keeps_all, marked, picked, rules_imply }
import ./timing { Bound, Timing }

// Whether the timings that the engine's rules allow are just those that the given ones allow its
// events.
pub spec fn stand_for(rules: [Edge], ids: [Node], given: [Edge]) -> Bool {
  opaque
  (every timing: Timing {
    every own: Timing {
      if keeps_all(timing, given) and agree(timing, own, ids) { keeps_all(own, rules) }
    }
  })
    and every own: Timing {
      if keeps_all(own, rules) { can_extend(own, ids, given) }
    }
}

spec fn agree(timing: Timing, own: Timing, ids: [Node]) -> Bool {
  every node, id in ids { timing.at(id) == own.at(node) }
}

// This is `can_complete` for a timing that knows the events by their nodes, and not by their ids.
spec fn can_extend(own: Timing, ids: [Node], given: [Edge]) -> Bool {
  any timing: Timing { keeps_all(timing, given) and agree(timing, own, ids) }
}

pub proof fn timing_is_as_given(rules: [Edge], ids: [Node], given: [Edge], timing: Timing) {
  require stand_for(rules, ids, given)
  claim keeps_all(picked(timing, ids), rules) == can_complete(timing, ids, given)
}

pub proof fn node_is_added(before: [Edge], after: [Edge], ids: [Node], given: [Edge], id: Node) {
  require stand_for(before, ids, given),
    every timing: Timing { keeps_all(timing, after) == keeps_all(timing, before) }
  require not ids.has(id), every rule in given { rule.from != id and rule.to != id }
  claim stand_for(after, ids + [id], given)

  prove every own: Timing {
    every timing: Timing {
      if keeps_all(timing, given) and agree(timing, own, ids) { can_extend(own, ids + [id], given) }
    }
  } by {
    moved = timing.with_time(id, own.at(ids.size))
    prove keeps_all(moved, given) and agree(moved, own, ids + [id])
  }
}

// `is_possible` is what the engine said of the new edge.
pub proof fn rule_is_added(
  before: [Edge],
  after: [Edge],
  ids: [Node],
  given: [Edge],
  edge: Edge,
  rule: Edge,
  is_possible: Bool,
) {
  require stand_for(before, ids, given)
  require ids.get(edge.from) == rule.from, ids.get(edge.to) == rule.to, edge.weight == rule.weight
  require every timing: Timing {
    (is_possible and keeps_all(timing, after))
      == (keeps_all(timing, before) and timing.gap(edge.from, edge.to) <= edge.weight)
  }

  claim if is_possible {
    stand_for(after, ids, given + [rule])
  } else {
    not can_be_met(given + [rule])
  }

  prove every timing: Timing {
    if keeps_all(timing, given + [rule]) {
      agree(timing, picked(timing, ids), ids)
        and keeps_all(picked(timing, ids), after)
        and is_possible
    }
  }
}

pub proof fn given_can_be_met(rules: [Edge], ids: [Node], given: [Edge]) {
  require stand_for(rules, ids, given), can_be_met(rules)
  claim can_be_met(given)
}

pub proof fn gap_is_as_given(
  rules: [Edge],
  ids: [Node],
  given: [Edge],
  from: Node,
  to: Node,
  gap: Int?,
) {
  require stand_for(rules, ids, given),
    is_most(rules, from, to, gap),
    from < ids.size,
    to < ids.size
  claim is_most(given, ids[from], ids[to], gap)

  prove every timing: Timing {
    if keeps_all(timing, given) {
      agree(timing, picked(timing, ids), ids) and keeps_all(picked(timing, ids), rules)
    }
  }
}

pub proof fn nodes_are_collected(
  before: [Edge],
  after: [Edge],
  ids: [Node],
  given: [Edge],
  is_kept: [Bool],
  kept: [Node],
  new_ids: [Node],
) {
  require stand_for(before, ids, given), is_collected(before, after, [], is_kept)
  require is_kept.size == ids.size, lists_kept(is_kept, kept)
  require new_ids.size == kept.size, every number, node in kept { new_ids[number] == ids[node] }
  claim stand_for(after, new_ids, given)

  prove every timing: Timing {
    every own: Timing {
      if keeps_all(timing, given) and agree(timing, own, new_ids) { keeps_all(own, after) }
    }
  } by {
    prove agree(timing, picked(timing, ids), ids)
      and is_renumbered(picked(timing, ids), own, is_kept)
      and keeps_all(picked(timing, ids), [])
  }

  prove every own: Timing {
    if keeps_all(own, after) { can_extend(own, new_ids, given) }
  } by {
    spread = spread_out(own, is_kept)
    prove every middle: Timing {
      every timing: Timing {
        if brings_back(middle, spread, before, [], is_kept) and agree(timing, middle, ids) {
          agree(timing, own, new_ids)
        }
      }
    }
  }
}

// Only the timings that rules allow matter, and not how they're listed.
pub proof fn rules_are_reworded(
  rules: [Edge],
  new_rules: [Edge],
  ids: [Node],
  given: [Edge],
  new_given: [Edge],
) {
  require stand_for(rules, ids, given)
  require every timing: Timing { keeps_all(timing, new_rules) == keeps_all(timing, rules) }
  require every timing: Timing { keeps_all(timing, new_given) == keeps_all(timing, given) }
  claim stand_for(new_rules, ids, new_given)
}

pub proof fn possible_is_as_given(rules: [Edge], ids: [Node], given: [Edge]) {
  require stand_for(rules, ids, given)
  claim can_be_met(rules) == can_be_met(given)

  prove every timing: Timing {
    if keeps_all(timing, given) {
      agree(timing, picked(timing, ids), ids) and keeps_all(picked(timing, ids), rules)
    }
  }
}

pub proof fn most_is_as_given(
  rules: [Edge],
  ids: [Node],
  given: [Edge],
  from: Node,
  to: Node,
  gap: Int?,
) {
  require stand_for(rules, ids, given), from < ids.size, to < ids.size
  claim is_most(rules, from, to, gap) == is_most(given, ids[from], ids[to], gap)

  prove every timing: Timing {
    if keeps_all(timing, given) {
      agree(timing, picked(timing, ids), ids) and keeps_all(picked(timing, ids), rules)
    }
  }
}

// Whether `named` is the same span, with ids for its nodes.
pub spec fn is_named(span: Span, ids: [Node], named: Span) -> Bool {
  ids.get(span.earlier) == named.earlier
    and ids.get(span.later) == named.later
    and span.least == named.least
    and span.most == named.most
}

pub spec fn are_named(spans: [Span], ids: [Node], named: [Span]) -> Bool {
  spans.size == named.size and every at in 0..spans.size { is_named(spans[at], ids, named[at]) }
}

pub proof fn spans_are_added(
  rules: [Edge],
  ids: [Node],
  given: [Edge],
  spans: [Span],
  named: [Span],
) {
  require stand_for(rules, ids, given), are_named(spans, ids, named)
  claim stand_for(with_spans(rules, spans), ids, with_spans(given, named))

  prove every timing: Timing {
    every own: Timing {
      if agree(timing, own, ids) { keeps_spans(timing, named) == keeps_spans(own, spans) }
    }
  }
}

proof fn span_is_left_out(
  rules: [Edge],
  ids: [Node],
  given: [Edge],
  spans: [Span],
  named: [Span],
  at: Int,
) {
  require stand_for(rules, ids, given), are_named(spans, ids, named), 0 <= at < spans.size
  claim stand_for(with_spans(rules, spans.without(at)), ids, with_spans(given, named.without(at)))

  spans_are_added(rules, ids, given, spans.without(at), named.without(at))
}

pub proof fn clash_is_as_given(
  rules: [Edge],
  ids: [Node],
  given: [Edge],
  spans: [Span],
  named: [Span],
) {
  require stand_for(rules, ids, given), are_named(spans, ids, named), is_clash(rules, spans)
  claim is_clash(given, named)

  possible_is_as_given(with_spans(rules, spans), ids, with_spans(given, named))
  prove every at in 0..spans.size { can_be_met(with_spans(given, named.without(at))) } by {
    span_is_left_out(rules, ids, given, spans, named, at)
  }
}

pub proof fn shortfall_is_as_given(
  rules: [Edge],
  ids: [Node],
  given: [Edge],
  spans: [Span],
  named: [Span],
  at: Int,
  limit: Limit,
  shortfall: Int,
) {
  require stand_for(rules, ids, given), are_named(spans, ids, named)
  require falls_short(rules, spans, at, limit, shortfall)
  claim falls_short(given, named, at, limit, shortfall)

  span_is_left_out(rules, ids, given, spans, named, at)
  (others, named_others) =
    (with_spans(rules, spans.without(at)), with_spans(given, named.without(at)))
  Span { earlier, later, least, most } = spans[at]
  most_is_as_given(others, ids, named_others, earlier, later, (least else 0) - shortfall)
  most_is_as_given(others, ids, named_others, later, earlier, -((most else 0) + shortfall))
}

pub proof fn reason_is_as_given(
  rules: [Edge],
  ids: [Node],
  given: [Edge],
  spans: [Span],
  named: [Span],
  from: Node,
  to: Node,
  most: Int?,
) {
  require stand_for(rules, ids, given), are_named(spans, ids, named), from < ids.size, to < ids.size
  require is_reason(rules, spans, from, to, most)
  claim is_reason(given, named, ids[from], ids[to], most)

  spans_are_added(rules, ids, given, spans, named)
  most_is_as_given(with_spans(rules, spans), ids, with_spans(given, named), from, to, most)
  prove every at in 0..spans.size {
    not is_most(with_spans(given, named.without(at)), ids[from], ids[to], most)
  } by {
    span_is_left_out(rules, ids, given, spans, named, at)
    most_is_as_given(
      with_spans(rules, spans.without(at)),
      ids,
      with_spans(given, named.without(at)),
      from,
      to,
      most,
    )
  }
}

// `is_held` marks the node of each id in `held`.
pub proof fn completing_is_as_given(
  rules: [Edge],
  ids: [Node],
  given: [Edge],
  timing: Timing,
  is_held: [Bool],
  held: [Node],
) {
  require stand_for(rules, ids, given), can_complete(picked(timing, ids), marked(is_held), rules)
  require is_held.size == ids.size
  require every id in held {
    any node in 0..ids.size { ids[node] == id and is_held[node] }
  }

  claim can_complete(timing, held, given)
}
