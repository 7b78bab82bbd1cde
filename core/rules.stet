// What a list of edges means, in the words that the claims use. Nothing here is ever run.
//
// `keeps_all`, `rules_imply` and `is_most` say of a list what timing.stet's `allows`, `implies` and
// `is_greatest_gap` say of a graph. Searches use those, and these serve a layout as well.

part proofs/rules

import ./graph { Edge, Graph, Node }
import ./timing { Bound, Timing, allows, as_bound, implies, is_greatest_gap }

pub spec fn keeps_all(timing: Timing, rules: [Edge]) -> Bool {
  every rule in rules { timing.gap(rule.from, rule.to) <= rule.weight }
}

// Whether some timing keeps to all of the rules.
pub spec fn can_be_met(rules: [Edge]) -> Bool {
  any timing: Timing { keeps_all(timing, rules) }
}

// Whether `to` is at most `most` after `from`, in every timing that keeps to the rules.
pub spec fn rules_imply(rules: [Edge], from: Int, to: Int, most: Int) -> Bool {
  opaque
  every timing: Timing {
    if keeps_all(timing, rules) { timing.gap(from, to) <= most }
  }
}

// Whether this is the most that the rules let `to` be after `from`. None says that there's no most.
pub spec fn is_most(rules: [Edge], from: Int, to: Int, gap: Int?) -> Bool {
  every bound: Bound {
    rules_imply(rules, from, to, bound.most) == (gap is some(most) and most <= bound.most)
  }
}

// Whether the `fixed` nodes can keep their times, while all the others are given some that keep to
// the rules.
pub spec fn can_complete(timing: Timing, fixed: [Int], rules: [Edge]) -> Bool {
  any whole: Timing {
    keeps_all(whole, rules) and every node in fixed { whole.at(node) == timing.at(node) }
  }
}

// The same, where only the `free` nodes are given new times. A step of a collection needs this
// form, since it has to fix every other node, even past the end of its graph, and no list has
// those.
pub spec fn can_complete_moving(timing: Timing, free: [Int], rules: [Edge]) -> Bool {
  opaque
  any whole: Timing {
    keeps_all(whole, rules)
      and every node: Node { free.has(node) or whole.at(node) == timing.at(node) }
  }
}

pub spec fn marked(marks: [Bool]) -> [Int] {
  opaque

  claim every node in result { marks.get(node) == true }
  claim every node, mark in marks { result.has(node) == mark }

  range_list(0, marks.size).filter(node => marks[node])
}

pub spec fn unmarked(marks: [Bool]) -> [Int] {
  opaque

  claim every node: Node { result.has(node) == (marks.get(node) == false) }

  range_list(0, marks.size).filter(node => not marks[node])
}

pub spec fn mention(rules: [Edge], node: Node) -> Bool {
  any rule in rules { rule.from == node or rule.to == node }
}

// A node that's past the end of `is_held` counts as held.
pub spec fn remains(rules: [Edge], is_held: [Bool], node: Node) -> Bool {
  is_held.get(node) != false or mention(rules, node)
}

// Whether the nodes that remain can have just the same times as before. This is what a collection
// has to keep to, and each of its steps.
pub spec fn shrinks(before: [Edge], after: [Edge], is_held: [Bool]) -> Bool {
  opaque
  (every node: Node {
    if remains(after, is_held, node) { remains(before, is_held, node) }
  })
    and (every timing: Timing {
      if keeps_all(timing, before) { keeps_all(timing, after) }
    })
    and every timing: Timing {
      if keeps_all(timing, after) {
        any whole: Timing { restores(whole, timing, before, after, is_held) }
      }
    }
}

pub spec fn restores(
  whole: Timing,
  timing: Timing,
  before: [Edge],
  after: [Edge],
  is_held: [Bool],
) -> Bool {
  keeps_all(whole, before) and every node: Node {
    if remains(after, is_held, node) { whole.at(node) == timing.at(node) }
  }
}

// The times of some nodes, numbered from 0.
pub spec fn picked(timing: Timing, nodes: [Node]) -> Timing {
  opaque

  claim every at, node in nodes { result.at(at) == timing.at(node) }

  Timing { times: nodes.map(node => timing.at(node)) }
}

pub spec fn rules_of(graph: Graph) -> [Edge] {
  opaque

  claim every rule in result { graph.limit(rule.from, rule.to) == rule.weight }
  claim every from: Node {
    every to: Node {
      if graph.limit(from, to) is some(weight) { result.has(Edge { from, to, weight }) }
    }
  }

  claim every timing: Timing { keeps_all(timing, result) == allows(graph, timing) }

  rules_from(graph, graph.node_count())
}

spec fn rules_from(graph: Graph, count: Size) -> [Edge] {
  claim every rule in result { graph.limit(rule.from, rule.to) == rule.weight }
  claim every from in 0..count {
    every to: Node {
      if graph.limit(from, to) is some(weight) { result.has(Edge { from, to, weight }) }
    }
  }

  if count == 0 {
    []
  } else {
    rules_from(graph, count - 1) + rules_to(graph, count - 1, graph.node_count())
  }
}

spec fn rules_to(graph: Graph, from: Node, count: Size) -> [Edge] {
  claim every rule in result { graph.limit(rule.from, rule.to) == rule.weight }
  claim every to in 0..count {
    if graph.limit(from, to) is some(weight) { result.has(Edge { from, to, weight }) }
  }

  if count == 0 { return [] }
  rest = rules_to(graph, from, count - 1)
  if graph.limit(from, count - 1) is some(weight) {
    rest + [Edge { from, to: count - 1, weight }]
  } else {
    rest
  }
}
