// Decides which pencilled rules are left when stale pencil is cleared.
//
// A rule is stale unless both of its events are held. But no collection may change a gap between
// held events, or make an impossible plan possible, so the stale rules that those rest on stay.

import ./clash { add_all, find_clash, restore }
import ./collector
import ./engine { Engine }
import ./graph { Edge, Graph }
import ./numbering { kept_nodes }
import ./pencil { Span, combine, edges_of }
import ./regions
import ./schedule { Schedule }

// Returns whether each of the spans stays. `search_limit` only changes how long that takes.
pub fn survivors(inked: Engine?, spans: [Span], is_held: [Bool], search_limit: Size) -> List<Bool> {
  var stays = spans.map(span => is_held[span.earlier] and is_held[span.later])
  stale = kept_nodes(stays.map(is_fresh => not is_fresh))
  if stale.is_empty() { return stays }

  // If the other rules are impossible by themselves, nothing rests on a stale one.
  others = combine(inked, kept_nodes(stays).map(at => spans[at])) else return stays
  needed = find_needed(others, stale.map(at => spans[at]), is_held, search_limit)
  for at in needed { stays[stale[at]] = true }
  stays
}

// Returns the positions of enough stale spans to allow the held nodes no new times. None of them
// can be left out, and where there's a choice they're the older ones.
fn find_needed(others: Engine, stale: [Span], is_held: [Bool], search_limit: Size) -> List<Size> {
  var schedule = others.to_schedule()
  tighter = not_implied(edit schedule, edges_of(stale))
  if tighter.is_empty() { return [] }

  var whole = copy schedule
  if not add_all(edit whole, tighter) {
    return find_clash(others, stale).0.map(culprit => culprit.at)
  }

  // With the dead nodes joined away, the edges that are left say just what has to be kept.
  is_spared = spare_untouched(whole.graph, is_held, tighter)
  goals = limits_between(whole, is_spared, search_limit)
  narrow(edit schedule, [], goals, stale, 0, stale.size)
}

// Marks the held nodes, and each connected group of dead ones that none of the edges touches. Such
// a group has only the edges that it had before, and joining it away could take a great many more.
fn spare_untouched(graph: Graph, is_held: [Bool], edges: [Edge]) -> List<Bool> {
  touched = Set.of(edges.flat_map(edge => [edge.from, edge.to]))
  var is_spared = is_held.list()
  for group in regions.connected(graph, is_held.map(held => not held)) {
    if group.any(node => touched.has(node)) { continue }
    for node in group { is_spared[node] = true }
  }

  is_spared
}

// Returns edges between held nodes that say all that a schedule does about those.
fn limits_between(take schedule: Schedule, is_held: [Bool], search_limit: Size) -> List<Edge> {
  (smaller, is_kept) = collector.collect(schedule, is_held, Size.largest(), search_limit)
  nodes = kept_nodes(is_kept)
  smaller.graph.edges().map(edge => Edge { ..edge, from: nodes[edge.from], to: nodes[edge.to] })
}

// Given that the schedule, the `assumed` edges and the spans from `first` up to `end` imply the
// goals, returns the positions of those spans that it takes. It goes by halves, as for a clash. The
// graph is left as it was.
fn narrow(
  edit schedule: Schedule,
  assumed: [Edge],
  goals: [Edge],
  spans: [Span],
  first: Size,
  end: Size,
) -> List<Size> {
  proved require first < end <= spans.size
  decreases end - first
  claim terminates

  limits = assumed.map(edge => schedule.graph.weight(edge.from, edge.to))
  if not add_all(edit schedule, assumed) { panic("all of the spans are possible together") }
  unmet = not_implied(edit schedule, goals)
  needed: List<Size> = if unmet.is_empty() {
    []
  } else if end - first == 1 {
    [first]
  } else {
    middle = first + (end - first) / 2

    // allow(deep-input): each call has half as many spans.
    newer = narrow(edit schedule, edges_of(spans[first..middle]), unmet, spans, middle, end)
    older = narrow(edit schedule, edges_of(newer.map(at => spans[at])), unmet, spans, first, middle)
    older + newer
  }

  restore(edit schedule.graph, assumed, limits, proof_only(old schedule.graph))
  needed
}

// Returns the edges that would tighten a schedule. Only its search's memory is changed.
fn not_implied(edit schedule: Schedule, edges: [Edge]) -> List<Edge> {
  var unmet = List<Edge>()
  for edge in edges {
    is_implied = if edge.from == edge.to {
      edge.weight >= 0
    } else {
      schedule.search.finds_bypass(schedule.graph, schedule.times, edge, Size.largest())
    }

    if not is_implied { unmet.push(edge) }
  }

  unmet
}
