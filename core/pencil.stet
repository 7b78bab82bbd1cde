// Pencilled rules, as an engine sees them. engines.stet keeps them apart from the inked ones.

import ./engine { Engine }
import ./graph { Edge, Node }
import ./rules { keeps_all }
import ./timing { Timing }

// Says that `later` is from `least` to `most` after `earlier`.
pub data Span { earlier: Node, later: Node, least: Int?, most: Int? }
  where not is_backward(least, most)

pub fn is_backward(least: Int?, most: Int?) -> Bool {
  least is some(low) and most is some(high) and low > high
}

pub spec fn keeps_span(timing: Timing, span: Span) -> Bool {
  gap = timing.gap(span.earlier, span.later)
  (if span.least is some(least) { least <= gap }) and if span.most is some(most) { gap <= most }
}

pub spec fn keeps_spans(timing: Timing, spans: [Span]) -> Bool {
  every span in spans { keeps_span(timing, span) }
}

// The rules, and an edge for each of the spans' limits.
pub spec fn with_spans(rules: [Edge], spans: [Span]) -> [Edge] {
  opaque

  claim every timing: Timing {
    keeps_all(timing, result) == (keeps_all(timing, rules) and keeps_spans(timing, spans))
  }

  claim if spans.is_empty() { result == rules }

  last = spans.last() else return rules
  Span { earlier, later, .. } = last
  var all = with_spans(rules, spans[..spans.size - 1])
  if last.least is some(least) {
    all = all + [Edge { from: later, to: earlier, weight: -least }]
  }

  if last.most is some(most) {
    all = all + [Edge { from: earlier, to: later, weight: most }]
  }

  all
}

pub fn Span.least_edge(self) -> Edge? {
  Edge { from: @later, to: @earlier, weight: -i128(try @least) }
}

pub fn Span.most_edge(self) -> Edge? { Edge { from: @earlier, to: @later, weight: try @most } }

pub fn edges_of(spans: [Span]) -> List<Edge> {
  claim every timing: Timing { keeps_all(timing, result) == keeps_spans(timing, spans) }

  var edges = List<Edge>()
  for span in spans {
    if span.least_edge() is some(edge) { edges.push(edge) }
    if span.most_edge() is some(edge) { edges.push(edge) }
  }

  edges
}

pub spec fn is_combined(before: Engine?, after: Engine?, spans: [Span]) -> Bool {
  first = before else return after is none
  (if after is some(engine) { engine.node_count() == first.node_count() })
    and every timing: Timing {
      (after is some(engine) and keeps_all(timing, engine.rules()))
        == (keeps_all(timing, first.rules()) and keeps_spans(timing, spans))
    }
}

// Adds the spans to an engine. As in a network, none stands for rules that contradict each other.
pub fn combine(take rules: Engine?, spans: [Span]) -> Engine? {
  claim is_combined(rules, result, spans)

  var engine = try take rules
  spec first = engine
  edges = edges_of(spans)
  for at, edge in edges {
    invariant engine.node_count() == first.node_count()
    invariant every timing: Timing {
      keeps_all(timing, engine.rules())
        == (keeps_all(timing, first.rules()) and keeps_all(timing, edges[..at]))
    }

    if not engine.constrain(edge) { return none }
  }

  engine
}
