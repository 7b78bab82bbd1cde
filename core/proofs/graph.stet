// Lemmas that tie a graph's lists to `limit`.

part of graph

proof fn limit_is_listed(lists: [List<Arc>], from: Int, to: Int) {
  claim if limit_in(lists, from, to) is some(weight) {
    0 <= 2 * from < lists.size
      and any arc in lists[2 * from] { arc.other == to and arc.weight == weight }
  }
}

pub proof fn ends_are_nodes(graph: Graph, from: Int, to: Int) {
  about graph.limit(from, to)
  claim if graph.limit(from, to) is not none {
    from != to and 0 <= from < graph.node_count() and 0 <= to < graph.node_count()
  }
}

// The list that has an arc's twin.
spec fn far_list(arc: Arc, list: Int) -> Int { 2 * arc.other + 1 - list % 2 }

// Whether a list's last arc has taken the place of another, and its twin has been told.
spec fn has_dropped(before: [List<Arc>], after: [List<Arc>], list: Int, at: Int) -> Bool {
  after.size == before.size
    and 0 <= list < before.size
    and 0 <= at < before[list].size
    and every each in 0..after.size {
      last = before[list].size - 1
      moved = before[list][last]
      after[each].size == before[each].size - Int(each == list) and every i in 0..after[each].size {
        after[each][i]
          == if each == list and i == at {
            moved
          } else if at < last and each == far_list(moved, list) and i == moved.twin {
            Arc { ..before[each][i], twin: at }
          } else {
            before[each][i]
          }
      }
    }
}

// Where an arc was before both ends of an edge were dropped.
spec fn old_position(before: [List<Arc>], list: Int, at: Int, each: Int, i: Int) -> Int {
  require 0 <= list < before.size, 0 <= at < before[list].size, 0 <= each < before.size

  arc = before[list][at]
  if (each == list and i == at) or (each == far_list(arc, list) and i == arc.twin) {
    before[each].size - 1
  } else {
    i
  }
}

spec fn has_dropped_both(
  before: [List<Arc>],
  halfway: [List<Arc>],
  after: [List<Arc>],
  list: Int,
  at: Int,
) -> Bool {
  0 <= list < before.size
    and 0 <= at < before[list].size
    and has_dropped(before, halfway, far_list(before[list][at], list), before[list][at].twin)
    and has_dropped(halfway, after, list, at)
}

proof fn arc_stays_twinned(
  before: [List<Arc>],
  halfway: [List<Arc>],
  after: [List<Arc>],
  list: Int,
  at: Int,
  each: Int,
  i: Int,
) {
  require are_twinned(before),
    has_dropped_both(before, halfway, after, list, at),
    0 <= each < after.size,
    0 <= i < after[each].size
  claim is_twinned(after, each, i)

  (far, was) = (far_list(before[list][at], list), old_position(before, list, at, each, i))
  prove is_twinned(before, list, at) and is_twinned(before, each, was)
  prove is_twinned(before, list, before[list].size - 1)
    and is_twinned(before, far, before[far].size - 1)
  prove after[each][i].other == before[each][was].other
    and after[each][i].weight == before[each][was].weight
}

proof fn dropping_keeps_others(
  before: [List<Arc>],
  halfway: [List<Arc>],
  after: [List<Arc>],
  list: Int,
  at: Int,
) {
  require before.size % 2 == 0,
    are_twinned(before),
    are_distinct(before),
    has_dropped_both(before, halfway, after, list, at)

  spec (node, other) = (list / 2, before[list][at].other)
  claim are_twinned(after) and are_distinct(after)
  claim every from: Node {
    every to: Node {
      is_gone = if list % 2 == 0 {
        from == node and to == other
      } else {
        from == other and to == node
      }

      limit_in(after, from, to) == if is_gone { none } else { limit_in(before, from, to) }
    }
  }

  prove every each in 0..after.size {
    every i in 0..after[each].size { is_twinned(after, each, i) }
  } by {
    arc_stays_twinned(before, halfway, after, list, at, each, i)
  }

  prove every each in 0..after.size {
    every i in 0..after[each].size {
      was = before[each][old_position(before, list, at, each, i)]
      after[each][i].other == was.other and after[each][i].weight == was.weight
    }
  }

  prove every from: Node {
    every to: Node {
      is_gone = if list % 2 == 0 {
        from == node and to == other
      } else {
        from == other and to == node
      }

      limit_in(after, from, to) == if is_gone { none } else { limit_in(before, from, to) }
    }
  } by {
    limit_is_listed(before, from, to)
  }
}

proof fn compacting_keeps_edges(
  before: [List<Arc>],
  after: [List<Arc>],
  kept: [Node],
  new_numbers: [Node?],
) {
  require are_twinned(before),
    are_distinct(before),
    before.size == 2 * new_numbers.size,
    after.size == 2 * kept.size
  require every done in 0..kept.size {
    kept[done] < new_numbers.size and new_numbers[kept[done]] == done
  }

  require every at in 0..new_numbers.size {
    if new_numbers[at] is some(done) { done < kept.size and kept[done] == at }
  }

  require every list in 0..after.size {
    is_renumbered(before[2 * kept[list / 2] + list % 2], after[list], new_numbers)
  }

  claim are_twinned(after) and are_distinct(after)
  claim every from in 0..kept.size {
    every to in 0..kept.size {
      limit_in(after, from, to) == limit_in(before, kept[from], kept[to])
    }
  }
}

pub proof fn degree_is_at_least(graph: Graph, node: Node, direction: Direction, arcs: [Arc]) {
  require node < graph.node_count(), arcs.all_distinct(arc => arc.other)
  require every arc in arcs { graph.limit_along(direction, node, arc.other) is not none }
  claim graph.degree(node, direction) >= arcs.size

  pigeonhole(arcs, arc => arc.other, graph.arcs(node, direction).map(arc => arc.other))
}
