// Finds out which pencilled rules are to blame when they can't all be kept.
//
// A cycle of negative weight isn't enough, since it may name a rule that another cycle does
// without. So the rules are narrowed down by halves, as in Junker's QuickXplain. Each trial adds
// edges to a graph of the inked rules and takes them out again, which costs far less than a copy of
// the graph.

import ./graph { Edge, Node, Weight }
import ./pencil { Span, edges_of }
import ./schedule { Schedule }

// One of a pencilled rule's two limits.
pub type Limit = least | most

// A span's position in the list, and the limit of it that can't be kept.
pub data Culprit { at: Size, limit: Limit }

// Returns spans that contradict the schedule and the `assumed` edges, and that wouldn't if any were
// left out. They're in order. There are none if the edges contradict the schedule by themselves.
//
// All of the spans together have to be a contradiction. The graph is left as it was.
pub fn find_culprits(edit schedule: Schedule, assumed: [Edge], spans: [Span]) -> List<Culprit> {
  narrow(edit schedule, assumed, spans, 0, spans.size)
}

// Returns the positions of spans that keep `to` within `most` of `from`, and that wouldn't if any
// were left out. All of the spans together have to do so. The graph is left as it was.
pub fn find_reasons(
  edit schedule: Schedule,
  spans: [Span],
  from: Node,
  to: Node,
  most: Weight,
) -> List<Size> {
  // They're just the spans that clash with a rule that asks for more.
  more = Edge { from: to, to: from, weight: -most - 1 }
  find_culprits(edit schedule, [more], spans).map(culprit => culprit.at)
}

// Does the same as `find_culprits` for the spans from `first` up to `end`.
fn narrow(
  edit schedule: Schedule,
  assumed: [Edge],
  spans: [Span],
  first: Size,
  end: Size,
) -> List<Culprit> {
  claim terminates

  limits = assumed.map(edge => schedule.graph.weight(edge.from, edge.to))
  culprits: List<Culprit> = if not add_all(edit schedule, assumed) {
    []
  } else if end - first <= 1 {
    [Culprit { at: first, limit: broken_limit(schedule.times, spans[first]) }]
  } else {
    middle = first + (end - first) / 2

    // allow(deep-input): each call has half as many spans.
    newer = narrow(edit schedule, edges_of(spans[first..middle]), spans, middle, end)
    older = narrow(edit schedule, edges_of(spans_of(newer, spans)), spans, first, middle)
    older + newer
  }

  // Times that keep to the tighter graph keep to this one too.
  for at, edge in assumed { schedule.graph.set_limit(edge.from, edge.to, limits[at]) }
  culprits
}

// Returns false, with only some of the edges added, if they contradict the schedule.
fn add_all(edit schedule: Schedule, edges: [Edge]) -> Bool {
  for edge in edges {
    if not schedule.constrain(edge) { return false }
  }

  true
}

fn spans_of(culprits: [Culprit], spans: [Span]) -> List<Span> {
  culprits.map(culprit => spans[culprit.at])
}

// The limit that the times don't keep to, given that there is one.
fn broken_limit(times: [Weight], span: Span) -> Limit {
  gap = times[span.later] - times[span.earlier]
  if span.least is some(least) and gap < least { :least } else { :most }
}

// Returns how far a culprit's limit has to move for them all to be kept. It's the same for each.
pub fn shortfall(take schedule: Schedule, spans: [Span], culprits: [Culprit]) -> Weight {
  var others = take schedule

  // They need the first to clash.
  _ = add_all(edit others, edges_of(spans_of(culprits[1..], spans)))

  Span { earlier, later, least, most } = spans[culprits[0].at]
  (greatest, back) = others.round_trip(earlier, later)
  if least is some(wanted) and greatest is some(allowed) and wanted > allowed {
    return wanted - allowed
  }

  if most is some(wanted) and back is some(allowed) { return -allowed - wanted }
  panic("the other culprits rule out one of this one's limits")
}
