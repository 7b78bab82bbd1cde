// Finds out which pencilled rules are to blame when they can't all be kept.
//
// A cycle of negative weight isn't enough, since it may name a rule that another cycle does
// without. So the rules are narrowed down by halves, as in Junker's QuickXplain. Each trial adds
// edges to a graph of the inked rules and takes them out again, which costs far less than a copy of
// the graph.

part proofs/clash

import ./engine { Engine }
import ./graph { Edge, Node, Weight }
import ./pencil { Span, edges_of, keeps_span, keeps_spans, with_spans }
import ./rules { blend, can_be_met, is_most, keeps_all, rules_imply, rules_of }
import ./schedule { Schedule, is_same, restore }
import ./timing { Timing, allows, as_bound }

// One of a pencilled rule's two limits.
pub type Limit = least | most

// A span, its position in the list, and the limit of it that can't be kept.
pub data Culprit { span: Span, at: Size, limit: Limit }

// Whether the spans contradict the rules, and wouldn't with any one of them left out.
pub spec fn is_clash(rules: [Edge], spans: [Span]) -> Bool {
  not can_be_met(with_spans(rules, spans))
    and every at in 0..spans.size { can_be_met(with_spans(rules, spans.without(at))) }
}

// Whether one span's limit is just that far beyond what the rules and the other spans allow.
pub spec fn falls_short(
  rules: [Edge],
  spans: [Span],
  at: Int,
  limit: Limit,
  shortfall: Int,
) -> Bool {
  0 <= at < spans.size
    and is_beyond(with_spans(rules, spans.without(at)), spans[at], limit, shortfall)
}

pub spec fn is_beyond(rules: [Edge], span: Span, limit: Limit, shortfall: Int) -> Bool {
  match limit {
    :least =>
      span.least is some(least) and is_most(rules, span.earlier, span.later, least - shortfall)
    :most =>
      span.most is some(most) and is_most(rules, span.later, span.earlier, -(most + shortfall))
  }
}

// Whether the rules and the spans give that most, and wouldn't with any one span left out.
pub spec fn is_reason(rules: [Edge], spans: [Span], from: Int, to: Int, most: Int?) -> Bool {
  is_most(with_spans(rules, spans), from, to, most) and every at in 0..spans.size {
    not is_most(with_spans(rules, spans.without(at)), from, to, most)
  }
}

// Whether the culprits are some of the spans, in the same order.
pub spec fn are_drawn_from(culprits: [Culprit], spans: [Span]) -> Bool {
  (every culprit in culprits { spans.get(culprit.at) == culprit.span })
    and every j in 0..culprits.size {
      every i in 0..j { culprits[i].at < culprits[j].at }
    }
}

pub spec fn spans_of(culprits: [Culprit]) -> [Span] { culprits.map(culprit => culprit.span) }

// Returns the culprits of one clash, and how far any of their limits has to move to settle it.
pub fn find_clash(inked: Engine, spans: [Span]) -> (List<Culprit>, Weight) {
  proved require not can_be_met(with_spans(inked.rules(), spans))
  claim are_drawn_from(result.0, spans)
    and is_clash(inked.rules(), spans_of(result.0))
    and result.1 > 0
  claim every at, culprit in result.0 {
    falls_short(inked.rules(), spans_of(result.0), at, culprit.limit, result.1)
  }

  var schedule = inked.to_schedule()
  culprits = narrow_to_culprits(edit schedule, [], spans, 0, spans.size, proof_only(inked.rules()))
  proof culprits_clash(inked.rules(), culprits)

  // The shortfall is the same for each culprit, so it's measured for the first.
  others = culprits[1..].map(culprit => culprit.span)
  prove others == spans_of(culprits).without(0)
  prove can_be_met(with_spans(inked.rules(), others))
  spec graph = schedule.graph
  prove every timing: Timing { allows(graph, timing) == keeps_all(timing, inked.rules()) }
  is_possible = schedule.add_all(edges_of(others))
  prove is_possible
  shortfall = excess(schedule, culprits[0], proof_only(with_spans(inked.rules(), others)))
  prove shortfall > 0 and every at, culprit in culprits {
    falls_short(inked.rules(), spans_of(culprits), at, culprit.limit, shortfall)
  } by {
    all_fall_short(inked.rules(), culprits, shortfall)
  }

  (culprits, shortfall)
}

// Returns how far a culprit's limit is beyond what a schedule allows.
fn excess(schedule: Schedule, culprit: Culprit, _rules: ProofOnly<List<Edge>>) -> Weight {
  proved require schedule.is_good()
  proved require every timing: Timing {
    keeps_all(timing, _rules) == allows(schedule.graph, timing)
  }

  claim is_beyond(_rules, culprit.span, culprit.limit, result)

  Span { earlier, later, least, most } = culprit.span
  (greatest, back) = schedule.round_trip(earlier, later)
  match (culprit.limit, least, greatest, most, back) {
    (:least, some(wanted), some(allowed), _, _) => wanted - allowed
    (:most, _, _, some(wanted), some(allowed)) => -allowed - wanted
    else => panic("the other culprits rule this one's limit out")
  }
}

// Returns the spans that are the reason why `to` is no more than `most` after `from`.
pub fn find_reason(
  inked: Engine,
  spans: [Span],
  from: Node,
  to: Node,
  most: Weight?,
) -> List<Culprit> {
  proved require is_most(with_spans(inked.rules(), spans), from, to, most)
  claim are_drawn_from(result, spans) and is_reason(inked.rules(), spans_of(result), from, to, most)

  if spans.is_empty() { return [] }
  limit = most else return []

  // They're just those that clash with a rule that asks for more.
  more = Edge { from: to, to: from, weight: -limit - 1 }
  proof asking_for_more_clashes(inked.rules(), spans, from, to, limit, more)
  var schedule = inked.to_schedule()
  culprits = narrow_to_culprits(
    edit schedule,
    [more],
    spans,
    0,
    spans.size,
    proof_only(inked.rules() + [more]),
  )
  proof culprits_are_reason(inked.rules(), spans, culprits, from, to, limit, more)
  culprits
}

// Given that the spans from `first` up to `end` contradict the schedule and the `assumed` edges,
// returns some that still do, and that wouldn't if any were left out. There are none if the edges
// contradict the schedule by themselves. The graph is left as it was.
fn narrow_to_culprits(
  edit schedule: Schedule,
  assumed: [Edge],
  spans: [Span],
  first: Size,
  end: Size,
  _rules: ProofOnly<List<Edge>>,
) -> List<Culprit> {
  proved require schedule.is_good(), first < end <= spans.size
  proved require every timing: Timing {
    keeps_all(timing, _rules) == (allows(schedule.graph, timing) and keeps_all(timing, assumed))
  }

  proved require contradict(_rules, spans[first..end])
  decreases end - first
  claim terminates
  claim schedule.is_good() and is_same(schedule.graph, old schedule.graph)
  claim every timing: Timing {
    allows(schedule.graph, timing) == allows(old schedule.graph, timing)
  }

  claim are_drawn_from(result, spans) and every culprit in result { first <= culprit.at < end }
  claim are_culprits(_rules, result)

  limits = assumed.map(edge => schedule.graph.weight(edge.from, edge.to))
  culprits: List<Culprit> = if not schedule.add_all(assumed) {
    []
  } else if end - first == 1 {
    span = spans[first]
    culprit = Culprit { span, at: first, limit: broken_limit(schedule.times, span) }
    proof lone_span_is_culprit(_rules, culprit, Timing { times: schedule.times })
    [culprit]
  } else {
    middle = first + (end - first) / 2
    all_older = spans[first..middle]
    proof halves_contradict(_rules, spans, first, middle, end)

    // allow(deep-input): each call has half as many spans.
    newer = narrow_to_culprits(
      edit schedule,
      edges_of(all_older),
      spans,
      middle,
      end,
      proof_only(with_spans(_rules, all_older)),
    )
    needed = newer.map(culprit => culprit.span)
    proof older_half_contradicts(_rules, all_older, newer)
    older = narrow_to_culprits(
      edit schedule,
      edges_of(needed),
      spans,
      first,
      middle,
      proof_only(with_spans(_rules, needed)),
    )
    proof halves_are_culprits(_rules, spans, first, middle, older, newer)
    older + newer
  }

  // Times that keep to the tighter graph keep to this one too.
  prove allows(old schedule.graph, Timing { times: schedule.times })
  restore(edit schedule.graph, assumed, limits, proof_only(old schedule.graph))
  culprits
}

// The limit that the times don't keep to, given that there is one.
fn broken_limit(times: [Weight], span: Span) -> Limit {
  claim keeps_span(Timing { times }, span) or breaks(Timing { times }, span, result)

  gap = times[span.later] - times[span.earlier]
  if span.least is some(least) and gap < least { :least } else { :most }
}
