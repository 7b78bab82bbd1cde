// Removes a schedule's dead nodes, without changing the shortest path between any two that remain.
//
// A path through a node comes in by one edge and leaves by another. So the node can go once each
// such pair has been joined into one edge. A join's slack is the sum of its parts' slacks, so the
// schedule's times stay good throughout. `Collector.run` lists the passes.

part proofs/collector

import ./distances { is_within }
import ./graph {
  Arc, Direction, Edge, Graph, Node, Weight, are_rising, has_edges, max_redundant_weight,
}
import ./guide { Guide, allows_others, has_way, keeps_detours }
import ./numbering {
  brings_back, is_collected, is_renumbered, is_subset, kept_nodes, lists_kept, new_number,
}
import ./regions { are_groups }
import ./removal { allows_rest, avoid, have_gone, is_replaced, keeps_timings, new_count }
import ./rules {
  can_be_met, are_spared, blend, implies_all, keeps_all, mention, remains, restores, rules_imply,
  rules_of, shrinks,
}
import ./schedule { Schedule }
import ./search { Search, centered, slack }
import ./timing { Timing, allows, allows_around, are_good }

// A dead node is `queued` until it has been tried, and `stuck` if that would have added too much.
type State = held | queued | stuck | removed

// How hard a sweep tries.
data Effort { max_growth: Size = 0, search_limit: Size = 0 }

type Candidate { pair_count: Int, node: Node }

fn is_cheaper(a: Candidate, b: Candidate) -> Bool {
  a.pair_count < b.pair_count or (a.pair_count == b.pair_count and a.node < b.node)
}

// The schedule's own times go into the result, since they suit new rules best. Searches through a
// mesh find a nearby bypass sooner by centered ones.
data Times { own: List<Weight>, centered: List<Weight>? = none }

inline fn Times.for_searches(self) -> [Weight] { @centered else @own }

// A search that scans this many edges takes some microseconds, whichever way it goes.
const short_search = 1000

// How a redundant edge is recognized.
type Judge = search(Search) | guide(Guide)

fn Judge.finds_bypass(
  edit self,
  _job: ProofOnly<Job>,
  graph: Graph,
  times: [Weight],
  edge: Edge,
  limit: Size,
  avoiding: Node? = none,
) -> Bool {
  proved require avoiding != edge.from and avoiding != edge.to
  claim if (old self).suits(_job) { @suits(_job) }
  claim if result
      and @suits(_job)
      and _job.is_under_way(graph)
      and has_edges(graph, edge.from)
      and has_edges(graph, edge.to) {
    _job.makes_redundant(graph, edge.from, edge.to, edge.weight, avoiding)
  }

  match edit self {
    :search(search) => search.finds_bypass(graph, times, edge, limit, avoiding)
    :guide(guide) => {
      proof if guide_suits(guide, _job) and _job.is_under_way(graph) {
        table_is_implied(guide, _job, graph, edge)
      }

      guide.finds_bypass(graph, edge, limit, avoiding)
    }
  }
}

type Collector {
  graph: Graph,
  times: Times,
  judge: Judge,
  states: List<State>,
  queue: Heap<Candidate> = Heap(),
  // The edges that would stand in for the nodes that are being tried.
  joins: List<Edge> = [],
  job: ProofOnly<Job>,
}
  claim @states.size == @graph.node_count() == @job.graph.node_count() == @job.is_held.size
  claim every node in 0..@states.size { (@states[node] == :held) == @job.is_held[node] }
  claim every node in 0..@states.size {
    if @states[node] == :removed { not has_edges(@graph, node) }
  }
  claim every node: Node {
    queued_count(@queue, node) <= Int(@states.get(node) == State.queued)
  }
  claim @graph.edge_count <= @job.graph.edge_count + @job.max_growth * removed_count(@states)

  // The nodes that are left can have just the same times as they could at the start.
  claim @judge.suits(@job) and @job.is_under_way(@graph) and @job.has_evidence(@times.own)

// What the collector was asked to do. `others` are the rules that aren't in its graph, which a
// layout's scenes have. They name only held nodes, and numbers past the graph's last.
spec data Job { graph: Graph, others: List<Edge>, is_held: List<Bool>, max_growth: Size }

// Whether the graph has a node for each that's kept, and no more edges than the others allow for.
pub spec fn keeps_allowance(before: Graph, after: Graph, is_kept: [Bool], max_growth: Int) -> Bool {
  after.node_count() == is_kept.count(kept => kept)
    and after.edge_count
      <= before.edge_count + max_growth * (before.node_count() - after.node_count())
}

// A dead node that had no edges is never kept.
pub spec fn keeps_only_linked(before: Graph, is_held: [Bool], is_kept: [Bool]) -> Bool {
  every node, kept in is_kept {
    if kept { is_held.get(node) == true or has_edges(before, node) }
  }
}

// Returns the smaller schedule, and which nodes it kept. They stay in the same order.
pub fn collect(
  take schedule: Schedule,
  is_held: [Bool],
  max_growth: Size,
  search_limit: Size,
) -> (Schedule, List<Bool>) {
  proved require schedule.is_good()
  claim is_subset(is_held, result.1) and is_held.size == schedule.graph.node_count()
  claim keeps_allowance(schedule.graph, result.0.graph, result.1, max_growth)
  claim result.0.is_good()
    and keeps_only_linked(schedule.graph, is_held, result.1)
    and is_collected(rules_of(schedule.graph), rules_of(result.0.graph), [], result.1)

  Schedule { graph, times, search } = take schedule
  job: ProofOnly<Job> = proof_only(Job { graph, others: [], is_held, max_growth })
  var collector = Collector.new(graph, times, :search(search), is_held, job)
  collector.run(max_growth, search_limit)
  collector.finish()
}

// Does the same for the edges between a layout's hubs, whose distances the guide knows.
pub fn collect_hubs(
  take graph: Graph,
  take times: List<Weight>,
  take guide: Guide,
  is_held: [Bool],
  max_growth: Size,
  search_limit: Size,
  _others: ProofOnly<List<Edge>>,
) -> (Graph, List<Bool>) {
  proved require can_guide(guide, graph, times, is_held, _others)
  claim is_subset(is_held, result.1) and keeps_allowance(graph, result.0, result.1, max_growth)
  claim is_collected(rules_of(graph), rules_of(result.0), _others, result.1)

  job: ProofOnly<Job> = proof_only(Job { graph, others: _others, is_held, max_growth })
  var collector = Collector.new(graph, times, :guide(guide), is_held, job)
  collector.run(max_growth, search_limit)
  (schedule, is_kept) = collector.finish()
  (take schedule.graph, is_kept)
}

// Whether all that the guide says is implied by the graph and the other rules.
pub spec fn can_guide(
  guide: Guide,
  graph: Graph,
  times: [Weight],
  is_held: [Bool],
  others: [Edge],
) -> Bool {
  job = Job { graph, others, is_held, max_growth: 0 }
  guide_suits(guide, job) and job.has_evidence(times) and job.holds_others()
}

inline fn Collector.new(
  take graph: Graph,
  take times: List<Weight>,
  take judge: Judge,
  is_held: [Bool],
  job: ProofOnly<Job>,
) -> Collector {
  require is_held.size == graph.node_count()
  proved require identical(job.graph, graph), job.is_held == is_held
  proved require judge.suits(job) and job.has_evidence(times) and job.holds_others()

  claim identical(result.job, job)

  states = is_held.map(held => if held { State.held } else { State.stuck })
  Collector { graph, times: Times { own: times }, judge, states, job }
}

// A sweep removes dead nodes one at a time, and a region is a group that goes in one step.
fn Collector.run(edit self, max_growth: Size, search_limit: Size) {
  proved require @job.max_growth == max_growth

  // Most dead nodes can go with no search and no growth. Any that are left are in meshes.
  @sweep(Effort {})
  if @states.has(:stuck) { @remove_meshes(max_growth, search_limit) }

  // A stuck node's edges were pruned when it was last tried, which leaves those of the held nodes.
  // Where meshes have gone, many of those are long, and centered times tell which.
  if @times.centered is none {
    @prune_held(search_limit)
  } else {
    @prune_held_farthest_first(search_limit)
  }
}

// Tries the stuck nodes again, by passes that cost more and more.
fn Collector.remove_meshes(edit self, max_growth: Size, search_limit: Size) {
  proved require @job.max_growth == max_growth

  // A mesh that few held nodes touch is quickest to remove whole.
  @remove_regions(regions.best_removed_whole(@graph, @mark_stuck()), max_growth: 0)

  // A search that finds nothing runs to its limit, and most nodes need only a short one. So the
  // limit rises in steps.
  @center_times(search_limit)
  for share in [16, 4] { @sweep(Effort { search_limit: search_limit / share }) }

  // Only now may the graph grow. Regions go first, since a generous allowance would let the sweep
  // grind through a mesh that can go in one step.
  if max_growth > 0 { @remove_regions(@stuck_regions(), max_growth) }
  @sweep(Effort { max_growth, search_limit })

  // What's still stuck would otherwise pile up from one collection to the next.
  @remove_regions(@stuck_regions(), max_growth)
}

fn Collector.mark_stuck(self) -> List<Bool> { @states.map(state => state == :stuck) }

fn Collector.stuck_regions(self) -> List<List<Node>> { regions.connected(@graph, @mark_stuck()) }

// Centering takes two passes over all the nodes, which are wasted if searches will be short anyway.
fn Collector.center_times(edit self, search_limit: Size) {
  if @judge is :search(_) and 0 < min(search_limit, short_search) < 2 * @graph.edge_count {
    @times.centered = centered(@graph, @times.own)
  }
}

// Removes dead nodes, cheapest first, until all that are left are stuck.
fn Collector.sweep(edit self, effort: Effort) {
  proved require effort.max_growth <= @job.max_growth

  for node in 0..@states.size { @wake(node) }
  loop {
    // Each round removes a node, gives one up, or brings one's cost up to date.
    decreases (@states.size - removed_count(@states), @queue.size, @outdated_count())

    spec before = self
    candidate = @take_cheapest() else break
    node = candidate.node
    current = @candidate(node)
    if current.pair_count > candidate.pair_count {
      @queue.push(current, is_cheaper)  // It has gained edges while it waited.
      prove is_outdated(@graph, candidate) and not is_outdated(@graph, current) by {
        unfold is_outdated(@graph, candidate)
        unfold is_outdated(@graph, current)
      }
    } else if @plan_removal(node, effort) {
      @replace_by_joins(node)
      @prune_heavy_joins()
    } else {
      @states[node] = :stuck
      prove removed_count(@states) == removed_count(before.states)
        and @queue.size < before.queue.size
    }
  }
}

inline fn Collector.take_cheapest(edit self) -> Candidate? {
  claim if result is some(taken) {
    @is_being_tried(taken.node)
      and @queue.size == old @queue.size - 1
      and @outdated_count() + Int(is_outdated(@graph, taken)) == (old self).outdated_count()
  }

  @queue.pop(is_cheaper)
}

// Gives a stuck node another try. Only a change to its own edges can make it cheaper to remove.
fn Collector.wake(edit self, node: Node) {
  claim every other: Node {
    if (old self).is_being_tried(other) { @is_being_tried(other) }
  }

  claim removed_count(@states) == removed_count(old @states)

  if @states[node] != :stuck { return }
  @states[node] = :queued
  @queue.push(@candidate(node), is_cheaper)
}

fn Collector.candidate(self, node: Node) -> Candidate {
  Candidate {
    pair_count: @graph.arcs(node, :incoming).size * @graph.arcs(node, :outgoing).size,
    node,
  }
}

// Returns whether the node can be removed, and if so, leaves its replacements in `joins`.
fn Collector.plan_removal(edit self, node: Node, effort: Effort) -> Bool {
  proved require effort.max_growth <= @job.max_growth
  claim if result { @has_plan(node) }

  if @plan_joins(node, Effort {}) { return true }
  if @find_anchor(node, effort.search_limit) is some(link) {
    @plan_merge(link)
    return true
  }

  if effort == (Effort {}) { return false }

  // With no anchor and no redundant edge, none of the node's joins can help to imply another. So
  // they can be judged one at a time, before any is added.
  for direction in Direction.all { @prune(node, direction, effort.search_limit) }
  @plan_joins(node, effort)
}

// Lists the edges that would replace the node. Returns false as soon as too many of them are new.
fn Collector.plan_joins(edit self, node: Node, effort: Effort) -> Bool {
  proved require effort.max_growth <= @job.max_growth
  claim if result { @has_plan(node) }

  @joins.clear()
  incoming = @graph.arcs(node, :incoming)
  outgoing = @graph.arcs(node, :outgoing)
  var room = incoming.size + outgoing.size + effort.max_growth
  for i, first in incoming {
    invariant room >= 0
      and new_count(@graph, @joins) + room <= incoming.size + outgoing.size + effort.max_growth
    invariant are_joins(@graph, node, @joins) and @judge.suits(@job)
    invariant every a in incoming[..i] {
      every b in outgoing {
        is_covered(@job, @graph, node, @joins, a.other, b.other, a.weight + b.weight)
      }
    }

    spec before = @joins
    for j, second in outgoing {
      invariant room >= 0
        and new_count(@graph, @joins) + room <= incoming.size + outgoing.size + effort.max_growth
      invariant are_joins(@graph, node, @joins)
        and before.is_prefix_of(@joins)
        and @judge.suits(@job)
      invariant every b in outgoing[..j] {
        is_covered(@job, @graph, node, @joins, first.other, b.other, first.weight + b.weight)
      }

      // The schedule is possible, so a cycle can't have a negative weight, and says nothing.
      if first.other == second.other { continue }

      join = Edge { from: first.other, to: second.other, weight: first.weight + second.weight }
      if @graph.weight(join.from, join.to) is none {
        if effort.search_limit > 0
            and @judge.finds_bypass(
              @job,
              @graph,
              @times.for_searches(),
              join,
              effort.search_limit,
              avoiding: node,
            ) {
          continue
        }

        if room == 0 { return false }
        room -= 1
      }

      @joins.push(join)
    }
  }

  proof joins_stand_in(@job, @graph, node, @joins)
  true
}

// An anchor is a neighbor that's always exactly the same time away. Returns the edge to one.
fn Collector.find_anchor(edit self, node: Node, search_limit: Size) -> Edge? {
  claim if result is some(link) {
    link.from == node
      and @graph.limit(node, link.to) == link.weight
      and rules_imply(@job.rules(@graph), link.to, node, -link.weight)
  }

  for at in 0..@graph.arcs(node, :outgoing).size {
    link = @graph.edge(node, :outgoing, at)
    times = @times.for_searches()
    if slack(times, link) > 0 { continue }

    back = Edge { from: link.to, to: node, weight: -link.weight }
    if @graph.weight(back.from, back.to) == back.weight { return link }
    if search_limit > 0 and @judge.finds_bypass(@job, @graph, times, back, search_limit) {
      return link
    }
  }

  none
}

// Lists the edges that hand a node's limits to its anchor. That never grows the graph, and spares
// a search for each of the node's many joins, which would mostly imply each other.
fn Collector.plan_merge(edit self, link: Edge) {
  proved require @graph.limit(link.from, link.to) == link.weight
  proved require rules_imply(@job.rules(@graph), link.to, link.from, -link.weight)

  claim @has_plan(link.from)

  Edge { from: node, to: anchor, weight: offset } = link
  @joins.clear()
  for at, arc in @graph.arcs(node, :incoming) {
    invariant every done in @graph.arcs(node, :incoming)[..at] {
      has_edge(@joins, done.other, anchor, done.weight + offset)
    }

    if arc.other != anchor {
      @joins.push(Edge { from: arc.other, to: anchor, weight: arc.weight + offset })
    }
  }

  spec before = @joins
  for at, arc in @graph.arcs(node, :outgoing) {
    invariant @joins.size <= before.size + at
      and before.is_prefix_of(@joins)
      and are_handed_over(@graph, link, @joins)
    invariant every done in @graph.arcs(node, :outgoing)[..at] {
      has_edge(@joins, anchor, done.other, done.weight - offset)
    }

    if arc.other != anchor {
      @joins.push(Edge { from: anchor, to: arc.other, weight: arc.weight - offset })
    }
  }

  proof merge_stands_in(@job, @graph, link, @joins)
}

fn Collector.replace_by_joins(edit self, node: Node) {
  proved require @is_being_tried(node), @has_plan(node)
  claim removed_count(@states) == removed_count(old @states) + 1

  // Each removal keeps to the allowance by itself.
  claim @graph.edge_count <= old @graph.edge_count + @job.max_growth

  @wake_neighbors(node, :outgoing)
  @wake_neighbors(node, :incoming)
  @graph.isolate(node)
  @states[node] = :removed
  removal.bridge(edit @graph, @joins, proof_only(old @graph), proof_only([node]))
  proof joins_replace_node(@job, old @graph, @graph, node, @joins)
}

inline fn Collector.wake_neighbors(edit self, node: Node, direction: Direction) {
  claim if (old self).is_being_tried(node) { @is_being_tried(node) }
  claim removed_count(@states) == removed_count(old @states)

  for at in 0..@graph.arcs(node, direction).size { @wake(@graph.arcs(node, direction)[at].other) }
}

// Stuck nodes may be cheap to remove together. This tries each group of them, and then all of those
// that are left at once.
fn Collector.remove_regions(edit self, groups: [List<Node>], max_growth: Size) {
  proved require max_growth <= @job.max_growth, are_groups(groups, @mark_stuck())

  var left = List<Node>()
  for at, group in groups {
    invariant every waiting in at..groups.size {
      every node in groups[waiting] { @states.get(node) == State.stuck and not left.has(node) }
    }

    if not @remove_together(group, max_growth) { left.extend(group) }
  }

  // Even one group may fit now, since the others have left edges that it would have had to add.
  if groups.size > 1 { _ = @remove_together(left, max_growth) }
}

fn Collector.remove_together(edit self, nodes: [Node], max_growth: Size) -> Bool {
  proved require max_growth <= @job.max_growth
  proved require every node in nodes { @states.get(node) == State.stuck }
  claim @states.size == old @states.size and every node in 0..@states.size {
    @states[node] == if result and nodes.has(node) { State.removed } else { (old @states)[node] }
  }

  proof times_are_good(@job, @graph, @times.own)
  @joins = regions.remove(edit @graph, @times.own, nodes, max_growth) else return false
  for at, node in nodes {
    invariant @states.size == old @states.size and every other in 0..@states.size {
      @states[other] == if nodes[..at].has(other) { State.removed } else { (old @states)[other] }
    }

    invariant removed_count(@states) >= removed_count(old @states) + min(at, 1)

    @states[node] = :removed
  }

  proof edges_replace_region(@job, old @graph, @graph, nodes)
  @prune_heavy_joins()
  true
}

fn Collector.prune_held(edit self, search_limit: Size) {
  for node in 0..@states.size {
    if @states[node] == :held { @prune(node, :outgoing, search_limit) }
  }
}

// A long edge is quickest to bypass while the shorter ones are still there.
fn Collector.prune_held_farthest_first(edit self, search_limit: Size) {
  for node in 0..@states.size {
    if @states[node] != :held { continue }
    for to in farthest_first(@graph, @times.for_searches(), node) {
      at = @graph.find(node, to) else panic("only its own turn removes an edge")
      @prune_edge(node, :outgoing, at, search_limit)
    }
  }
}

// Lists where a node's edges lead.
fn farthest_first(graph: Graph, times: [Weight], node: Node) -> List<Node> {
  graph.arcs(node, :outgoing).sorted_by(arc => times[arc.other] - arc.weight).map(arc => arc.other)
}

// Discards those of a node's edges that other paths imply. Each one is gone before the next is
// judged, so two edges are never both discarded on the strength of each other.
fn Collector.prune(edit self, node: Node, direction: Direction, search_limit: Size) {
  // Going backward, neither the arc that fills a gap nor one that's put back is seen twice.
  for at in reverse 0..@graph.arcs(node, direction).size {
    @prune_edge(node, direction, at, search_limit)
  }
}

// A redundant edge that the searches miss can be joined to a copy of itself, and so double until it
// overflows. So once a join that was just added is too heavy, the search for a bypass has no limit.
fn Collector.prune_heavy_joins(edit self) {
  for number in 0..@joins.size {
    Edge { from, weight, .. } = @joins[number]
    if weight > max_redundant_weight { @prune_heavy(from) }
  }
}

fn Collector.prune_heavy(edit self, node: Node) {
  for at in reverse 0..@graph.arcs(node, :outgoing).size {
    if @graph.arcs(node, :outgoing)[at].weight > max_redundant_weight {
      @prune_edge(node, :outgoing, at, Size.largest())
    }
  }
}

inline fn Collector.prune_edge(
  edit self,
  node: Node,
  direction: Direction,
  at: Size,
  search_limit: Size,
) {
  claim @graph.edge_count <= old @graph.edge_count

  edge = @graph.edge(node, direction, at)
  match edit @judge {
    :search(search) => {
      @graph.remove(node, direction, at)
      times = @times.for_searches()
      if not search.finds_bypass(@graph, times, edge, search_limit) { @graph.tighten(edge) }
      prove every timing: Timing { allows(@graph, timing) == allows(old @graph, timing) }
    }
    :guide(guide) => {
      proof table_is_implied(guide, @job, @graph, edge)
      if guide.finds_bypass(@graph, edge, search_limit) {
        @graph.remove(node, direction, at)
        proof way_implies_edge(guide, @job, old @graph, @graph, edge)
      }
    }
  }

  prove have_gone(old @graph, @graph, [])
  proof redundant_edge_can_go(@job, old @graph, @graph, edge)
}

fn Collector.finish(take self) -> (Schedule, List<Bool>) {
  claim is_subset(@job.is_held, result.1)
  claim keeps_allowance(@job.graph, result.0.graph, result.1, @job.max_growth)
  claim result.0.is_good()
    and keeps_only_linked(@job.graph, @job.is_held, result.1)
    and is_collected(rules_of(@job.graph), rules_of(result.0.graph), @job.others, result.1)

  is_kept =
    List.filled_by(@states.size, node => @states[node] == :held or not @graph.is_isolated(node))
  kept = kept_nodes(is_kept)
  times = kept.map(node => @times.own[node])
  spec before = self
  proof removed_are_not_kept(@states, is_kept)
  var graph = take @graph
  graph.compact(kept)
  proof {
    times_are_good(before.job, before.graph, before.times.own)
    renumbering_keeps_timings(before.job, before.graph, graph, is_kept, kept)
    renumbered_is_allowed(
      before.graph,
      graph,
      is_kept,
      kept,
      Timing { times: before.times.own },
      Timing { times },
    )
  }

  (Schedule { graph, times }, is_kept)
}
