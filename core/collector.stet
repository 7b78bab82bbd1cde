// Removes a schedule's dead nodes, without changing the shortest path between any two that remain.
//
// A path through a node comes in by one edge and leaves by another. So the node can go once each
// such pair has been joined into one edge. A join's slack is the sum of its parts' slacks, so the
// schedule's times stay good throughout.

import ./graph { Direction, Edge, Graph, Node, Weight }
import ./guide { Guide }
import ./regions
import ./schedule { Schedule }
import ./search { Search, slack }

// A dead node is `queued` until it has been tried, and `stuck` if that would have added too much.
type State = held | queued | stuck | removed

// How hard a sweep tries.
data Effort { max_growth: Size = 0, search_limit: Size = 0 }

type Candidate { pair_count: Int, node: Node }

fn is_cheaper(a: Candidate, b: Candidate) -> Bool {
  a.pair_count < b.pair_count or (a.pair_count == b.pair_count and a.node < b.node)
}

// How a redundant edge is recognized.
type Judge = search(Search) | guide(Guide)

fn Judge.finds_bypass(
  edit self,
  graph: Graph,
  times: [Weight],
  edge: Edge,
  limit: Size,
  avoiding: Node? = none,
) -> Bool {
  proved require avoiding != edge.from and avoiding != edge.to

  match edit self {
    :search(search) => search.finds_bypass(graph, times, edge, limit, avoiding)
    :guide(guide) => guide.finds_bypass(graph, edge, limit, avoiding)
  }
}

type Collector {
  graph: Graph,
  times: List<Weight>,
  judge: Judge,
  states: List<State>,
  queue: Heap<Candidate> = Heap(),
  // The edges that would stand in for the node that's being tried.
  joins: List<Edge> = [],
}

// Returns the smaller schedule, and which nodes it kept. They stay in the same order.
pub fn collect(
  take schedule: Schedule,
  is_held: [Bool],
  max_growth: Size,
  search_limit: Size,
) -> (Schedule, List<Bool>) {
  Schedule { graph, times, search } = take schedule
  var collector = Collector { graph, times, judge: :search(search), states: states_of(is_held) }
  collector.run(max_growth, search_limit)
  collector.finish()
}

// Does the same for the edges between a layout's hubs, whose distances the guide knows.
pub fn collect_hubs(
  take graph: Graph,
  take times: List<Weight>,
  take guide: Guide,
  is_held: [Bool],
  max_growth: Size,
  search_limit: Size,
) -> (Graph, List<Bool>) {
  var collector = Collector { graph, times, judge: :guide(guide), states: states_of(is_held) }
  collector.run(max_growth, search_limit)
  (schedule, is_kept) = collector.finish()
  (take schedule.graph, is_kept)
}

fn states_of(is_held: [Bool]) -> List<State> {
  is_held.map(held => if held { State.held } else { State.stuck })
}

fn Collector.run(edit self, max_growth: Size, search_limit: Size) {
  // A search that finds nothing runs to its limit, and most dead nodes can go with a short search
  // or none. So the limit rises in steps, and only the last step may grow the graph.
  @sweep(Effort {})
  @remove_regions(max_growth: 0)
  for share in [16, 4] { @sweep(Effort { search_limit: search_limit / share }) }

  // A generous allowance would let the last sweep grind through a mesh that can go in one step.
  if max_growth > 0 { @remove_regions(max_growth) }
  @sweep(Effort { max_growth, search_limit })
  @remove_regions(max_growth)
  @prune_held(search_limit)
}

// Removes dead nodes, cheapest first, until all that are left are stuck.
fn Collector.sweep(edit self, effort: Effort) {
  for node in 0..@states.size { @wake(node) }
  while @queue.pop(is_cheaper) is some(candidate) {
    node = candidate.node
    current = @candidate(node)
    if current.pair_count > candidate.pair_count {
      @queue.push(current, is_cheaper)  // It has gained edges while it waited.
    } else if @plan_removal(node, effort) {
      @replace_by_joins(node)
    } else {
      @states[node] = :stuck
    }
  }
}

// Gives a stuck node another try. Only a change to its own edges can make it cheaper to remove.
fn Collector.wake(edit self, node: Node) {
  if @states[node] != :stuck { return }
  @states[node] = :queued
  @queue.push(@candidate(node), is_cheaper)
}

fn Collector.candidate(self, node: Node) -> Candidate {
  Candidate {
    pair_count: @graph.arcs(node, :incoming).size * @graph.arcs(node, :outgoing).size,
    node,
  }
}

// Returns whether the node can be removed, and if so, leaves its replacements in `joins`.
fn Collector.plan_removal(edit self, node: Node, effort: Effort) -> Bool {
  if @plan_joins(node, Effort {}) { return true }
  if @find_anchor(node, effort.search_limit) is some(link) {
    @plan_merge(link)
    return true
  }

  if effort == (Effort {}) { return false }

  // With no anchor and no redundant edge, none of the node's joins can help to imply another. So
  // they can be judged one at a time, before any is added.
  for direction in Direction.all { @prune(node, direction, effort.search_limit) }
  @plan_joins(node, effort)
}

// Lists the edges that would replace the node. Returns false as soon as too many of them are new.
fn Collector.plan_joins(edit self, node: Node, effort: Effort) -> Bool {
  @joins.clear()
  incoming = @graph.arcs(node, :incoming)
  outgoing = @graph.arcs(node, :outgoing)
  var room = incoming.size + outgoing.size + effort.max_growth
  for first in incoming {
    for second in outgoing {
      // The schedule is possible, so a cycle can't have a negative weight, and says nothing.
      if first.other == second.other { continue }

      join = Edge { from: first.other, to: second.other, weight: first.weight + second.weight }
      if @graph.weight(join.from, join.to) is none {
        if effort.search_limit > 0
            and @judge.finds_bypass(@graph, @times, join, effort.search_limit, avoiding: node) {
          continue
        }

        if room == 0 { return false }
        room -= 1
      }

      @joins.push(join)
    }
  }

  true
}

// An anchor is a neighbor that's always exactly the same time away. Returns the edge to one.
fn Collector.find_anchor(edit self, node: Node, search_limit: Size) -> Edge? {
  for at in 0..@graph.arcs(node, :outgoing).size {
    link = @graph.edge(node, :outgoing, at)
    if slack(@times, link) > 0 { continue }

    back = Edge { from: link.to, to: node, weight: -link.weight }
    if @graph.weight(back.from, back.to) == back.weight { return link }
    if search_limit > 0 and @judge.finds_bypass(@graph, @times, back, search_limit) { return link }
  }

  none
}

// Lists the edges that hand a node's limits to its anchor. That never grows the graph, and spares
// a search for each of the node's many joins, which would mostly imply each other.
fn Collector.plan_merge(edit self, link: Edge) {
  Edge { from: node, to: anchor, weight: offset } = link
  @joins.clear()
  for arc in @graph.arcs(node, :incoming) {
    if arc.other != anchor {
      @joins.push(Edge { from: arc.other, to: anchor, weight: arc.weight + offset })
    }
  }

  for arc in @graph.arcs(node, :outgoing) {
    if arc.other != anchor {
      @joins.push(Edge { from: anchor, to: arc.other, weight: arc.weight - offset })
    }
  }
}

fn Collector.replace_by_joins(edit self, node: Node) {
  for direction in Direction.all {
    for at in 0..@graph.arcs(node, direction).size { @wake(@graph.arcs(node, direction)[at].other) }
  }

  @graph.isolate(node)
  @states[node] = :removed
  for join in @joins { @graph.tighten(join) }
}

// Stuck nodes may be cheap to remove together, and would otherwise pile up from one collection to
// the next. This tries each connected group of them, and then all that are left at once.
fn Collector.remove_regions(edit self, max_growth: Size) {
  groups = regions.connected(@graph, @states.map(state => state == :stuck))
  var left = List<Node>()
  for group in groups {
    if not @remove_together(group, max_growth) { left.extend(group) }
  }

  // Even one group may fit now, since the others have left edges that it would have had to add.
  if groups.size > 1 { _ = @remove_together(left, max_growth) }
}

fn Collector.remove_together(edit self, nodes: [Node], max_growth: Size) -> Bool {
  if not regions.remove(edit @graph, @times, nodes, max_growth) { return false }
  for node in nodes { @states[node] = :removed }
  true
}

// A stuck node's edges were pruned when it was last tried. This does the others.
fn Collector.prune_held(edit self, search_limit: Size) {
  for node in 0..@states.size {
    if @states[node] == :held { @prune(node, :outgoing, search_limit) }
  }
}

// Discards those of a node's edges that other paths imply. Each one is gone before the next is
// judged, so two edges are never both discarded on the strength of each other.
fn Collector.prune(edit self, node: Node, direction: Direction, search_limit: Size) {
  // Going backward, neither the arc that fills a gap nor one that's put back is seen twice.
  for at in reverse 0..@graph.arcs(node, direction).size {
    edge = @graph.edge(node, direction, at)
    match edit @judge {
      :search(search) => {
        @graph.remove(node, direction, at)
        if not search.finds_bypass(@graph, @times, edge, search_limit) { @graph.tighten(edge) }
      }
      :guide(guide) => if guide.finds_bypass(@graph, edge, search_limit) {
        @graph.remove(node, direction, at)
      }
    }
  }
}

fn Collector.finish(take self) -> (Schedule, List<Bool>) {
  var kept = List<Node>()
  for node, state in @states {
    if state != :removed { kept.push(node) }
  }

  var graph = take @graph
  graph.compact(kept)
  (
    Schedule { graph, times: kept.map(node => @times[node]) },
    @states.map(state => state != :removed),
  )
}
