// Decides which pencilled rules are left when stale pencil is cleared.
//
// A rule is stale unless both of its events are held. But no collection may change a gap between
// held events, or make an impossible plan possible, so the stale rules that those rest on stay.
//
// A clearing takes three steps:
// 1. `candidates` lets go of the stale rules that the ink plainly implies, which is quick.
// 2. The network collects a copy of itself that has just the rest, and so is quicker to search.
// 3. `survivors` finds the stale rules that the copy needs. If it's impossible, those are the rules
//    of one clash. Otherwise they're judged in turn or by halves, whichever should be quicker. Both
//    ways leave the same rules.

part proofs/stale

import ./clash { find_clash, spans_of }
import ./collector
import ./engine { Engine, Probe }
import ./graph { Edge, Graph, Node }
import ./numbering { is_collected, is_subset, kept_nodes, lists_kept, timing_is_collected }
import ./pencil { Span, combine, edges_of, keeps_span, keeps_spans, with_spans }
import ./regions
import ./reliance
import ./rules { can_be_met, can_complete, implies_all, keeps_all, marked, picked, rules_of }
import ./schedule { Schedule, is_same, restore }
import ./timing { Timing, allows }

// How many edges the first step may scan for each limit. The caller's own `search_limit` wouldn't
// do: 0 would leave every rule to the slower steps, and a large one would search the whole network.
const plain_search_limit = 1000

pub spec fn keeps_chosen(timing: Timing, spans: [Span], is_chosen: [Bool]) -> Bool {
  every at, span in spans { is_chosen.get(at) != true or keeps_span(timing, span) }
}

// Whether the chosen spans allow the held nodes no times that all of the spans didn't.
pub spec fn are_enough(rules: [Edge], spans: [Span], is_chosen: [Bool], is_held: [Bool]) -> Bool {
  every timing: Timing {
    if keeps_all(timing, rules) and keeps_chosen(timing, spans, is_chosen) {
      can_complete(timing, marked(is_held), with_spans(rules, spans))
    }
  }
}

// Whether a clearing may leave just the chosen spans: they're enough, and the others are all stale.
pub spec fn may_choose(inked: Engine?, spans: [Span], is_chosen: [Bool], is_held: [Bool]) -> Bool {
  is_chosen.size == spans.size
    and (every at, span in spans {
      is_chosen[at] or is_held.get(span.earlier) != true or is_held.get(span.later) != true
    })
    and if inked is some(engine) { are_enough(engine.rules(), spans, is_chosen, is_held) }
}

// Returns whether each span might stay, which is quick even in a large network. It lets go of just
// the stale ones that the ink plainly implies. Those make no difference to which others survive.
pub fn candidates(inked: Engine?, spans: [Span], is_held: [Bool]) -> List<Bool> {
  claim may_choose(inked, spans, result, is_held)

  var stays = List.filled(spans.size, true), probe = Probe {}
  engine = inked else return stays
  for at, span in spans {
    if is_held[span.earlier] and is_held[span.later] { continue }
    stays[at] = not is_plainly_implied(engine, edit probe, span)
  }

  stays
}

fn is_plainly_implied(engine: Engine, edit probe: Probe, span: Span) -> Bool {
  claim if result { implies_span(engine.rules(), span) }

  edges = edges_of([span])
  for at, edge in edges {
    invariant implies_all(engine.rules(), edges[..at])

    if not engine.plainly_implies(edit probe, edge, plain_search_limit) { return false }
  }

  true
}

// Returns whether each of the spans stays. `search_limit` only changes how long that takes.
pub fn survivors(inked: Engine?, spans: [Span], is_held: [Bool], search_limit: Size) -> List<Bool> {
  claim may_choose(inked, spans, result, is_held)

  var stays = spans.map(span => is_held[span.earlier] and is_held[span.later])
  (fresh, stale) = (kept_nodes(stays), kept_nodes(stays.map(is_fresh => not is_fresh)))
  proof spans_are_split(spans, stays, fresh, stale)
  if stale.is_empty() { return stays }

  // If the other rules are impossible by themselves, nothing rests on a stale one.
  fresh_spans = fresh.map(at => spans[at])
  others = combine(inked, fresh_spans) else return stays
  stale_spans = stale.map(at => spans[at])
  needed = find_needed(others, stale_spans, is_held, search_limit)
  spec is_fresh = stays
  for count, at in needed {
    invariant is_subset(is_fresh, stays) and every done in needed[..count] { stays[stale[done]] }

    stays[stale[at]] = true
  }

  prove every timing: Timing {
    if keeps_chosen(timing, spans, stays) {
      keeps_spans(timing, fresh_spans) and keeps_those_at(timing, stale_spans, needed)
    }
  }

  proof if inked is some(engine) {
    needed_are_enough(engine.rules(), spans, stays, is_held, others.rules(), stale_spans, needed)
  }

  stays
}

// Returns the positions of enough stale spans to allow the held nodes no new times. None of them
// can be left out, and where there's a choice they're the older ones.
fn find_needed(others: Engine, stale: [Span], is_held: [Bool], search_limit: Size) -> List<Size> {
  claim will_do(others.rules(), stale, result, is_held)

  var schedule = others.to_schedule()
  tighter = not_implied(edit schedule, edges_of(stale))
  if tighter.is_empty() { return [] }

  var whole = copy schedule
  if whole.add_all(tighter) {
    needed_for_gaps(schedule, whole, tighter, stale, is_held, search_limit)
  } else {
    needed_for_clash(others, stale)
  }
}

// Returns the positions of the spans in one clash.
fn needed_for_clash(others: Engine, stale: [Span]) -> List<Size> {
  proved require not can_be_met(with_spans(others.rules(), stale))
  claim every at in result { at < stale.size }
  claim every timing: Timing {
    not (keeps_all(timing, others.rules()) and keeps_those_at(timing, stale, result))
  }

  (culprits, _) = find_clash(others, stale)
  culprits.map(culprit => culprit.at)
}

// Returns the positions of the spans that gaps between held nodes rest on. `whole` is the other
// rules with all of the spans, and `tighter` has the edges by which the two differ.
fn needed_for_gaps(
  take others: Schedule,
  take whole: Schedule,
  tighter: [Edge],
  stale: [Span],
  is_held: [Bool],
  search_limit: Size,
) -> List<Size> {
  proved require others.is_good(), stale.size > 0, is_whole(whole, others, stale)
  claim will_do(rules_of(old others.graph), stale, result, is_held)

  is_spared = spare_untouched(whole.graph, is_held, tighter)
  if is_quicker_in_turn(whole.graph, is_spared, stale.size) {
    others.times = whole.times  // These suit every span, so adding one moves nothing.
    judge_in_turn(others, stale, is_held)
  } else {
    spec rules = rules_of(others.graph)
    needed = judge_by_halves(others, whole, stale, is_spared, search_limit)
    proof fewer_held_will_do(rules, stale, needed, is_spared, is_held)
    needed
  }
}

// Marks the held nodes, and each connected group of dead ones that none of the edges touches. Such
// a group has only the edges that it had before, and joining it away could take a great many more.
fn spare_untouched(graph: Graph, is_held: [Bool], edges: [Edge]) -> List<Bool> {
  claim is_subset(is_held, result)

  touched = Set.of(edges.flat_map(edge => [edge.from, edge.to]))
  var is_spared = is_held.list()
  for group in regions.connected(graph, is_held.map(held => not held)) {
    if group.any(node => touched.has(node)) { continue }
    for node in group { is_spared[node] = true }
  }

  is_spared
}

// Roughly how many times as much it costs to join one pair of nodes as to judge one span against
// one edge. It only decides which way is taken, and both give the same answer.
const pair_cost = 4

// Judging a span by itself takes some searches of the whole graph. Joining the dead nodes away
// serves every span, but may take a search and an edge for each pair of held nodes around them.
fn is_quicker_in_turn(graph: Graph, is_spared: [Bool], span_count: Size) -> Bool {
  is_joined = is_spared.map(spared => not spared)
  var pair_count = 0
  for group in regions.connected(graph, is_joined) {
    pair_count += regions.count_border(graph, is_joined, group, :incoming)
      * regions.count_border(graph, is_joined, group, :outgoing)
  }

  span_count * graph.edge_count <= pair_cost * pair_count
}

// Erases each span in turn, newest first, unless that would loosen a gap between held nodes.
// Returns the positions of those that are left.
fn judge_in_turn(others: Schedule, stale: [Span], is_held: [Bool]) -> List<Size> {
  proved require others.is_good()
  spec all = with_spans(rules_of(others.graph), stale)
  claim will_do(rules_of(others.graph), stale, result, is_held)

  var needed = List<Size>()
  for at in reverse 0..stale.size {
    invariant every position in needed { position < stale.size }
    invariant every timing: Timing {
      if allows(others.graph, timing)
          and keeps_spans(timing, stale[..at])
          and keeps_those_at(timing, stale, needed) {
        can_complete(timing, marked(is_held), all)
      }
    }

    var rest = copy others
    if not rest.add_all(edges_of(stale[..at] + needed.map(newer => stale[newer]))) {
      panic("all of the spans are possible together")
    }

    if tightens_held_gap(rest, stale[at], is_held) { needed.push(at) }
  }

  needed
}

// Whether adding a span to a schedule that allows it would tighten a gap between held nodes.
fn tightens_held_gap(take schedule: Schedule, span: Span, is_held: [Bool]) -> Bool {
  proved require schedule.is_good()
  claim result or every timing: Timing {
    if allows(old schedule.graph, timing) {
      can_complete(timing, marked(is_held), with_spans(rules_of(old schedule.graph), [span]))
    }
  }

  edges = edges_of([span])
  for at, edge in edges {
    invariant every timing: Timing {
      allows(schedule.graph, timing)
        == (allows(old schedule.graph, timing) and keeps_all(timing, edges[..at]))
    }

    // None of the edges so far has ruled out any times for the held nodes.
    invariant every timing: Timing {
      if allows(old schedule.graph, timing) {
        can_complete(timing, marked(is_held), rules_of(schedule.graph))
      }
    }

    if reliance.tightens_held(schedule.graph, schedule.times, is_held, edge) { return true }

    spec before = schedule.graph
    if not schedule.constrain(edge) { panic("all of the spans are possible together") }
    proof completing_outlasts_edge(old schedule.graph, before, schedule, edge, is_held)
  }

  false
}

// Joins the dead nodes away, so that the edges that are left say just what has to be kept. Returns
// the positions of the spans that it takes to imply those.
fn judge_by_halves(
  take others: Schedule,
  take whole: Schedule,
  stale: [Span],
  is_held: [Bool],
  search_limit: Size,
) -> List<Size> {
  proved require others.is_good(), stale.size > 0, is_whole(whole, others, stale)
  claim will_do(rules_of(old others.graph), stale, result, is_held)

  goals = limits_between(whole, is_held, search_limit)
  narrow_to_needed(edit others, [], goals, stale, 0, stale.size)
}

// Returns edges between held nodes that say all that a schedule does about those.
fn limits_between(take schedule: Schedule, is_held: [Bool], search_limit: Size) -> List<Edge> {
  proved require schedule.is_good()
  claim sum_up(result, rules_of(old schedule.graph), is_held)

  spec before = rules_of(schedule.graph)
  (smaller, is_kept) = collector.collect(schedule, is_held, Size.largest(), search_limit)
  nodes = kept_nodes(is_kept)
  edges = smaller.graph.edges()
  goals = edges.map(edge => Edge { ..edge, from: nodes[edge.from], to: nodes[edge.to] })
  prove every timing: Timing {
    keeps_all(timing, goals) == keeps_all(picked(timing, nodes), rules_of(smaller.graph))
  } by {
    prove keeps_all(picked(timing, nodes), edges) == allows(smaller.graph, picked(timing, nodes))
  }

  proof collected_edges_sum_up(before, rules_of(smaller.graph), is_held, is_kept, nodes, goals)
  goals
}

// Given that the schedule, the `assumed` edges and the spans from `first` up to `end` imply the
// goals, returns the positions of those spans that it takes. It goes by halves, as for a clash. The
// graph is left as it was.
fn narrow_to_needed(
  edit schedule: Schedule,
  assumed: [Edge],
  goals: [Edge],
  spans: [Span],
  first: Size,
  end: Size,
) -> List<Size> {
  proved require schedule.is_good(), first < end <= spans.size
  proved require every timing: Timing {
    if allows(schedule.graph, timing)
        and keeps_all(timing, assumed)
        and keeps_spans(timing, spans[first..end]) {
      keeps_all(timing, goals)
    }
  }

  decreases end - first
  claim terminates
  claim schedule.is_good() and is_same(schedule.graph, old schedule.graph)
  claim every timing: Timing {
    allows(schedule.graph, timing) == allows(old schedule.graph, timing)
  }

  claim every at in result { first <= at < end }
  claim every timing: Timing {
    if allows(schedule.graph, timing)
        and keeps_all(timing, assumed)
        and keeps_those_at(timing, spans, result) {
      keeps_all(timing, goals)
    }
  }

  limits = assumed.map(edge => schedule.graph.weight(edge.from, edge.to))
  if not schedule.add_all(assumed) { panic("all of the spans are possible together") }
  unmet = not_implied(edit schedule, goals)
  needed: List<Size> = if unmet.is_empty() {
    []
  } else if end - first == 1 {
    [first]
  } else {
    middle = first + (end - first) / 2

    // allow(deep-input): each call has half as many spans.
    newer =
      narrow_to_needed(edit schedule, edges_of(spans[first..middle]), unmet, spans, middle, end)
    older = narrow_to_needed(
      edit schedule,
      edges_of(newer.map(at => spans[at])),
      unmet,
      spans,
      first,
      middle,
    )
    older + newer
  }

  // Times that keep to the tighter graph keep to this one too.
  prove allows(old schedule.graph, Timing { times: schedule.times })
  restore(edit schedule.graph, assumed, limits, proof_only(old schedule.graph))
  needed
}

// Returns the edges that would tighten a schedule. Only its search's memory is changed.
fn not_implied(edit schedule: Schedule, edges: [Edge]) -> List<Edge> {
  claim identical(schedule.graph, old schedule.graph) and schedule.times == old schedule.times
  claim every timing: Timing {
    if allows(schedule.graph, timing) { keeps_all(timing, result) == keeps_all(timing, edges) }
  }

  var unmet = List<Edge>()
  for at, edge in edges {
    invariant every timing: Timing {
      if allows(schedule.graph, timing) {
        keeps_all(timing, unmet) == keeps_all(timing, edges[..at])
      }
    }

    is_implied = if edge.from == edge.to {
      edge.weight >= 0
    } else {
      schedule.search.finds_bypass(schedule.graph, schedule.times, edge, Size.largest())
    }

    if not is_implied { unmet.push(edge) }
  }

  unmet
}
