// Removes a schedule's dead nodes, without changing the shortest path between any two that remain.
//
// A path through a node comes in by one edge and leaves by another. So the node can go once each
// such pair has been joined into one edge. A join's slack is the sum of its parts' slacks, so the
// schedule's times stay good throughout.

import ./graph { Direction, Edge, Graph, Node, Weight }
import ./schedule { Schedule }

// A dead node is `queued` until it has been tried, and `stuck` if that would have added too much.
type State = held | queued | stuck | removed

type Candidate { pair_count: Int, node: Node }

fn is_cheaper(a: Candidate, b: Candidate) -> Bool {
  a.pair_count < b.pair_count or (a.pair_count == b.pair_count and a.node < b.node)
}

type Collector {
  graph: Graph,
  times: List<Weight>,
  states: List<State>,
  queue: Heap<Candidate> = Heap(),
  // The edges that would stand in for the node that's being tried.
  joins: List<Edge> = [],
}

// Returns the smaller schedule, and the number that each of its nodes used to have.
pub fn collect(
  take schedule: Schedule,
  is_held: [Bool],
  max_growth: Size,
) -> (Schedule, List<Node>) {
  var collector = Collector {
    graph: take schedule.graph,
    times: take schedule.times,
    states: is_held.map(held => if held { State.held } else { State.stuck }),
  }

  collector.sweep(max_growth)
  collector.finish()
}

// Removes dead nodes, cheapest first, until all that are left are stuck.
fn Collector.sweep(edit self, max_growth: Size) {
  for node in 0..@states.size { @wake(node) }
  while @queue.pop(is_cheaper) is some(candidate) {
    node = candidate.node
    current = @candidate(node)
    if current.pair_count > candidate.pair_count {
      @queue.push(current, is_cheaper)  // It has gained edges while it waited.
    } else if @plan_joins(node, max_growth) {
      @replace_by_joins(node)
    } else {
      @states[node] = :stuck
    }
  }
}

// Gives a stuck node another try. Only a change to its own edges can make it cheaper to remove.
fn Collector.wake(edit self, node: Node) {
  if @states[node] != :stuck { return }
  @states[node] = :queued
  @queue.push(@candidate(node), is_cheaper)
}

fn Collector.candidate(self, node: Node) -> Candidate {
  Candidate {
    pair_count: @graph.arcs(node, :incoming).size * @graph.arcs(node, :outgoing).size,
    node,
  }
}

// Lists the edges that would replace the node. Returns false as soon as too many of them are new.
fn Collector.plan_joins(edit self, node: Node, max_growth: Size) -> Bool {
  @joins.clear()
  incoming = @graph.arcs(node, :incoming)
  outgoing = @graph.arcs(node, :outgoing)
  var room = max_growth + incoming.size + outgoing.size
  for first in incoming {
    for second in outgoing {
      // The schedule is possible, so a cycle can't have a negative weight, and says nothing.
      if first.other == second.other { continue }

      join = Edge { from: first.other, to: second.other, weight: first.weight + second.weight }
      if @graph.weight(join.from, join.to) is none {
        if room == 0 { return false }
        room -= 1
      }

      @joins.push(join)
    }
  }

  true
}

fn Collector.replace_by_joins(edit self, node: Node) {
  for direction in Direction.all {
    for at in 0..@graph.arcs(node, direction).size { @wake(@graph.arcs(node, direction)[at].other) }
  }

  @graph.isolate(node)
  @states[node] = :removed
  for join in @joins { @graph.tighten(join) }
}

fn Collector.finish(take self) -> (Schedule, List<Node>) {
  var kept = List<Node>()
  for node, state in @states {
    if state != :removed { kept.push(node) }
  }

  var graph = take @graph
  graph.compact(kept)
  (Schedule { graph, times: kept.map(node => @times[node]) }, kept)
}
