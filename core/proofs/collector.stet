// Why each of the collector's steps leaves the gaps as they were.

part of collector

spec fn removed_count(states: [State]) -> Int { states.count(state => state == :removed) }

spec fn queued_count(queue: Heap<Candidate>, node: Node) -> Int {
  queue.items().count(candidate => candidate.node == node)
}

// How many of the queue's nodes have gained edges while they waited.
spec fn Collector.outdated_count(self) -> Int {
  @queue.items().count(waiting => is_outdated(@graph, waiting))
}

spec fn is_outdated(graph: Graph, waiting: Candidate) -> Bool {
  opaque
  waiting.node < graph.node_count()
    and graph.arcs(waiting.node, :incoming).size * graph.arcs(waiting.node, :outgoing).size
      > waiting.pair_count
}

// The node has been taken from the queue, and not yet put anywhere else.
spec fn Collector.is_being_tried(self, node: Node) -> Bool {
  @states.get(node) == State.queued and queued_count(@queue, node) == 0
}

spec fn Job.rules(self, graph: Graph) -> [Edge] {
  opaque

  claim every timing: Timing {
    keeps_all(timing, result) == (allows(graph, timing) and keeps_all(timing, @others))
  }

  claim every rule in result {
    graph.limit(rule.from, rule.to) == rule.weight or @others.has(rule)
  }

  claim every node: Node {
    mention(result, node) == (has_edges(graph, node) or mention(@others, node))
  }

  rules_of(graph) + @others
}

spec fn Job.holds_others(self) -> Bool {
  every rule in @others {
    @is_held.get(rule.from) != false and @is_held.get(rule.to) != false
  }
}

spec fn Job.has_evidence(self, times: [Weight]) -> Bool {
  times.size == @graph.node_count()
    and any evidence: Timing { is_evidence(evidence, @graph, @others, times) }
}

// Whether a timing keeps to a graph and to the other rules, and gives the graph's nodes their
// times.
pub spec fn is_evidence(evidence: Timing, graph: Graph, others: [Edge], times: [Weight]) -> Bool {
  allows(graph, evidence)
    and keeps_all(evidence, others)
    and every node, time in times { evidence.at(node) == time }
}

spec fn Job.is_under_way(self, graph: Graph) -> Bool {
  graph.node_count() == @graph.node_count()
    and @holds_others()
    and can_be_met(@rules(@graph))
    and shrinks(@rules(@graph), @rules(graph), @is_held)
}

spec fn guide_suits(guide: Guide, job: Job) -> Bool {
  guide.hubs.is_exact()
    and guide.hubs.size == job.graph.node_count()
    and (every timing: Timing {
      if keeps_all(timing, job.rules(job.graph)) { guide.hubs.keeps(timing) }
    })
    and every timing: Timing {
      if keeps_all(timing, job.others) { keeps_detours(guide.hubs, guide.detours, timing) }
    }
}

spec fn Judge.suits(self, job: Job) -> Bool {
  if self is :guide(guide) { guide_suits(guide, job) }
}

// Whether a limit is never reached, or is implied without the edges of `avoiding`.
spec fn Job.makes_redundant(
  self,
  graph: Graph,
  from: Node,
  to: Node,
  most: Int,
  avoiding: Node?,
) -> Bool {
  rules_imply(@rules(graph), from, to, most - 1) or every timing: Timing {
    if allows_around(graph, timing, avoiding) and keeps_all(timing, @others) {
      timing.gap(from, to) <= most
    }
  }
}

// Whether `joins` can replace the node, and is within the allowance.
spec fn Collector.has_plan(self, node: Node) -> Bool {
  avoid(@graph, [node], @joins)
    and new_count(@graph, @joins)
      <= @graph.degree(node, :incoming) + @graph.degree(node, :outgoing) + @job.max_growth
    and stand_in(@job, @graph, node, @joins)
}

// Whether the joins say nothing new, and leave out no limit through the node that's ever reached.
// Unlike removal.stet's `stand_in`, this is about one node, and may count on the job's other rules.
spec fn stand_in(job: Job, graph: Graph, node: Node, joins: [Edge]) -> Bool {
  implies_all(job.rules(graph), joins) and every from: Node {
    every to: Node {
      if graph.limit(from, node) is some(first) and graph.limit(node, to) is some(second) {
        rules_imply(job.rules(graph), from, to, first + second - 1) or every timing: Timing {
          if allows_around(graph, timing, node)
              and keeps_all(timing, job.others)
              and keeps_all(timing, joins) {
            timing.gap(from, to) <= first + second
          }
        }
      }
    }
  }
}

spec fn is_covered(
  job: Job,
  graph: Graph,
  node: Node,
  joins: [Edge],
  from: Node,
  to: Node,
  weight: Int,
) -> Bool {
  has_edge(joins, from, to, weight) or job.makes_redundant(graph, from, to, weight, node)
}

spec fn are_joins(graph: Graph, node: Node, joins: [Edge]) -> Bool {
  every join in joins {
    graph.limit(join.from, node) is some(first)
      and graph.limit(node, join.to) is some(second)
      and join.weight == first + second
  }
}

// Whether the list has that edge, unless it would lead from a node to itself.
spec fn has_edge(edges: [Edge], from: Node, to: Node, weight: Int) -> Bool {
  from == to or any edge in edges {
    edge.from == from and edge.to == to and edge.weight == weight
  }
}

spec fn are_handed_over(graph: Graph, link: Edge, joins: [Edge]) -> Bool {
  every join in joins {
    (join.to == link.to
        and graph.limit(join.from, link.from) is some(most)
        and join.weight == most + link.weight)
      or (join.from == link.to
        and graph.limit(link.from, join.to) is some(most)
        and join.weight == most - link.weight)
  }
}

spec fn is_compacted(before: Graph, after: Graph, kept: [Node]) -> Bool {
  after.node_count() == kept.size and every from in 0..kept.size {
    every to in 0..kept.size { after.limit(from, to) == before.limit(kept[from], kept[to]) }
  }
}

proof fn evidence_is_allowed(job: Job, graph: Graph) {
  require job.is_under_way(graph)
  claim can_be_met(job.rules(graph)) and implies_all(job.rules(job.graph), job.rules(graph))
}

proof fn times_are_good(job: Job, graph: Graph, times: [Weight]) {
  require job.is_under_way(graph), job.has_evidence(times)
  claim are_good(graph, times)

  evidence_is_allowed(job, graph)
}

proof fn table_is_implied(guide: Guide, job: Job, graph: Graph, edge: Edge) {
  require guide_suits(guide, job), job.is_under_way(graph)
  claim if has_edges(graph, edge.from)
      and has_edges(graph, edge.to)
      and is_within(guide.hubs.most(edge.from, edge.to), edge.weight - 1) {
    rules_imply(job.rules(graph), edge.from, edge.to, edge.weight - 1)
  }

  if has_edges(graph, edge.from) and has_edges(graph, edge.to) {
    rules.shrinking_keeps_limit(
      job.rules(job.graph),
      job.rules(graph),
      job.is_held,
      edge.from,
      edge.to,
      edge.weight - 1,
    )
  }
}

proof fn joins_stand_in(job: Job, graph: Graph, node: Node, joins: [Edge]) {
  require job.is_under_way(graph), are_joins(graph, node, joins)
  require every from: Node {
    every to: Node {
      if graph.limit(from, node) is some(first) and graph.limit(node, to) is some(second) {
        is_covered(job, graph, node, joins, from, to, first + second)
      }
    }
  }

  claim stand_in(job, graph, node, joins)

  evidence_is_allowed(job, graph)
}

proof fn merge_stands_in(job: Job, graph: Graph, link: Edge, joins: [Edge]) {
  (node, anchor) = (link.from, link.to)

  require job.is_under_way(graph), are_handed_over(graph, link, joins)
  require graph.limit(node, anchor) == link.weight,
    rules_imply(job.rules(graph), anchor, node, -link.weight)
  require every from: Node {
    if graph.limit(from, node) is some(most) { has_edge(joins, from, anchor, most + link.weight) }
  }

  require every to: Node {
    if graph.limit(node, to) is some(most) { has_edge(joins, anchor, to, most - link.weight) }
  }

  claim stand_in(job, graph, node, joins)

  evidence_is_allowed(job, graph)
  prove implies_all(job.rules(graph), joins)
}

proof fn joins_replace_node(job: Job, before: Graph, after: Graph, node: Node, joins: [Edge]) {
  require job.is_under_way(before),
    stand_in(job, before, node, joins),
    job.is_held.get(node) == false
  require is_replaced(before, after, [node], joins), have_gone(before, after, [node])
  claim job.is_under_way(after)

  (was, now) = (job.rules(before), job.rules(after))
  evidence_is_allowed(job, before)
  prove every timing: Timing {
    keeps_all(timing, now)
      == (allows_around(before, timing, node)
        and keeps_all(timing, job.others)
        and keeps_all(timing, joins))
  }

  prove every rule in was {
    node == rule.from or node == rule.to or rules_imply(now, rule.from, rule.to, rule.weight)
  }

  prove are_spared(was, now, node)
  prove every rule in now { mention(now, rule.from) and mention(now, rule.to) }
  rules.node_can_go(was, now, node, job.is_held)
  rules.shrinking_adds_up(job.rules(job.graph), was, now, job.is_held)
}

proof fn edges_replace_region(job: Job, before: Graph, after: Graph, gone: [Node]) {
  require job.is_under_way(before),
    keeps_timings(before, after, gone),
    have_gone(before, after, gone)
  require every node in gone { job.is_held.get(node) == false }
  claim job.is_under_way(after)

  (was, now) = (job.rules(before), job.rules(after))
  prove every timing: Timing {
    every whole: Timing {
      if keeps_all(timing, now)
          and allows(before, whole)
          and (every node: Node { gone.has(node) or whole.at(node) == timing.at(node) }) {
        restores(whole, timing, was, now, job.is_held)
      }
    }
  }

  prove shrinks(was, now, job.is_held)
  rules.shrinking_adds_up(job.rules(job.graph), was, now, job.is_held)
}

proof fn way_implies_edge(guide: Guide, job: Job, before: Graph, after: Graph, edge: Edge) {
  require guide_suits(guide, job)
  require every from: Node {
    every to: Node {
      (from == edge.from and to == edge.to) or after.limit(from, to) == before.limit(from, to)
    }
  }

  claim if has_way(guide.hubs, guide.detours, before, edge, none, edge.to, edge.weight) {
    every timing: Timing {
      if keeps_all(timing, job.rules(after)) { timing.gap(edge.from, edge.to) <= edge.weight }
    }
  }
}

proof fn redundant_edge_can_go(job: Job, before: Graph, after: Graph, edge: Edge) {
  (was, now) = (job.rules(before), job.rules(after))

  require job.is_under_way(before), have_gone(before, after, [])
  require every timing: Timing {
    allows(before, timing)
      == (allows(after, timing) and timing.gap(edge.from, edge.to) <= edge.weight)
  }

  require rules_imply(was, edge.from, edge.to, edge.weight - 1) or every timing: Timing {
    if keeps_all(timing, now) { timing.gap(edge.from, edge.to) <= edge.weight }
  }

  claim job.is_under_way(after)

  prove implies_all(now, was) by {
    prove every possible: Timing {
      every timing: Timing {
        if keeps_all(possible, was) and keeps_all(timing, now) {
          timing.gap(edge.from, edge.to) <= edge.weight
        }
      }
    } by {
      shift = timing.at(edge.to) - edge.weight - possible.at(edge.from)
      reaching = blend(timing, 0, possible, shift, true)
      prove keeps_all(reaching, now)
      prove if timing.gap(edge.from, edge.to) > edge.weight {
        keeps_all(reaching, was) and reaching.gap(edge.from, edge.to) == edge.weight
      }
    }
  }

  rules.shrinking_adds_up(job.rules(job.graph), was, now, job.is_held)
}

proof fn removed_are_not_kept(states: [State], is_kept: [Bool]) {
  require is_kept.size == states.size,
    every node, state in states { state != :removed or not is_kept[node] }
  claim is_kept.count(kept => kept) + removed_count(states) <= states.size

  if states.size > 0 {
    removed_are_not_kept(states[..states.size - 1], is_kept[..states.size - 1])
  }
}

proof fn renumbered_is_allowed(
  before: Graph,
  after: Graph,
  is_kept: [Bool],
  kept: [Node],
  timing: Timing,
  smaller: Timing,
) {
  require is_compacted(before, after, kept),
    lists_kept(is_kept, kept),
    is_renumbered(timing, smaller, is_kept)
  require is_kept.size == before.node_count(),
    every node in 0..is_kept.size { is_kept[node] or not has_edges(before, node) }
  claim allows(after, smaller) == allows(before, timing)

  prove every from: Node {
    every to: Node {
      if allows(after, smaller) and before.limit(from, to) is some(most) {
        timing.gap(from, to) <= most
      }
    }
  } by {
    prove after.limit(new_number(is_kept, from), new_number(is_kept, to)) == before.limit(from, to)
  }
}

proof fn renumbering_keeps_timings(
  job: Job,
  before: Graph,
  after: Graph,
  is_kept: [Bool],
  kept: [Node],
) {
  require job.is_under_way(before), is_compacted(before, after, kept), lists_kept(is_kept, kept)
  require is_kept.size == before.node_count() == job.is_held.size
  require every node in 0..is_kept.size {
    is_kept[node] == (job.is_held[node] or has_edges(before, node))
  }

  claim is_collected(rules_of(job.graph), rules_of(after), job.others, is_kept)
  claim keeps_only_linked(job.graph, job.is_held, is_kept)

  (first, last) = (job.rules(job.graph), job.rules(before))

  prove every timing: Timing {
    every smaller: Timing {
      if is_renumbered(timing, smaller, is_kept) {
        allows(after, smaller) == allows(before, timing)
      }
    }
  } by {
    renumbered_is_allowed(before, after, is_kept, kept, timing, smaller)
  }

  prove every timing: Timing {
    every whole: Timing {
      if restores(whole, timing, first, last, job.is_held) {
        brings_back(whole, timing, rules_of(job.graph), job.others, is_kept)
      }
    }
  }

  prove every timing: Timing {
    if keeps_all(timing, last) {
      any whole: Timing {
        brings_back(whole, timing, rules_of(job.graph), job.others, is_kept)
      }
    }
  }
}
