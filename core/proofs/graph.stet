// Lemmas that tie a graph's lists to `limit`.

part of graph

proof fn limit_is_listed(lists: [List<Arc>], from: Int, to: Int) {
  claim if limit_in(lists, from, to) is some(weight) {
    0 <= 2 * from < lists.size
      and any arc in lists[2 * from] { arc.other == to and arc.weight == weight }
  }

  unfold limit_in(lists, from, to)
}

proof fn listed_is_limit(lists: [List<Arc>], from: Int, at: Int) {
  require are_distinct(lists), 0 <= 2 * from < lists.size, 0 <= at < lists[2 * from].size
  claim limit_in(lists, from, lists[2 * from][at].other) == lists[2 * from][at].weight

  unfold limit_in(lists, from, lists[2 * from][at].other)
}

pub proof fn ends_are_nodes(graph: Graph, from: Int, to: Int) {
  about graph.limit(from, to)
  claim if graph.limit(from, to) is not none {
    from != to and 0 <= from < graph.node_count() and 0 <= to < graph.node_count()
  }

  limit_is_listed(graph.lists, from, to)
}

proof fn compacting_keeps_edges(
  before: [List<Arc>],
  after: [List<Arc>],
  kept: [Node],
  new_numbers: [Node?],
) {
  require are_twinned(before),
    are_distinct(before),
    before.size == 2 * new_numbers.size,
    after.size == 2 * kept.size
  require every done in 0..kept.size {
    kept[done] < new_numbers.size and new_numbers[kept[done]] == done
  }

  require every at in 0..new_numbers.size {
    if new_numbers[at] is some(done) { done < kept.size and kept[done] == at }
  }

  require every list in 0..after.size {
    is_renumbered(before[2 * kept[list / 2] + list % 2], after[list], new_numbers)
  }

  claim are_twinned(after) and are_distinct(after)
  claim every from in 0..kept.size {
    every to in 0..kept.size {
      limit_in(after, from, to) == limit_in(before, kept[from], kept[to])
    }
  }
}

pub proof fn degree_is_at_least(graph: Graph, node: Node, direction: Direction, arcs: [Arc]) {
  require node < graph.node_count(), arcs.all_distinct(arc => arc.other)
  require every arc in arcs { graph.limit_along(direction, node, arc.other) is not none }
  claim graph.degree(node, direction) >= arcs.size

  pigeonhole(arcs, arc => arc.other, graph.arcs(node, direction).map(arc => arc.other))
}
