// The general facts that the other proofs rest on. Most come from one: if two timings keep to some
// rules, then so does the earlier of each node's two times, and so does the later.

part of rules

// Takes the earlier or the later of each node's two times, once each timing has been shifted.
pub spec fn blend(a: Timing, shift_a: Int, b: Timing, shift_b: Int, is_later: Bool) -> Timing {
  opaque

  claim every node: Node {
    result.at(node) == either(a.at(node) + shift_a, b.at(node) + shift_b, is_later)
  }

  Timing {
    times: range_list(0, max(a.times.size, b.times.size))
      .map(node => either(a.at(node) + shift_a, b.at(node) + shift_b, is_later)),
    beyond: either(a.beyond + shift_a, b.beyond + shift_b, is_later),
  }
}

pub spec fn either(a: Int, b: Int, is_later: Bool) -> Int {
  if is_later { max(a, b) } else { min(a, b) }
}

// No node's two times are further apart than this.
pub spec fn spread(a: Timing, b: Timing) -> Int {
  opaque

  claim result >= 0 and every node: Node { -result <= a.at(node) - b.at(node) <= result }

  max(
    spread_below(a, b, max(a.times.size, b.times.size)),
    max(a.beyond - b.beyond, b.beyond - a.beyond),
  )
}

spec fn spread_below(a: Timing, b: Timing, count: Int) -> Int {
  claim every node in 0..count { -result <= a.at(node) - b.at(node) <= result }

  if count <= 0 { return 0 }
  difference = a.at(count - 1) - b.at(count - 1)
  max(spread_below(a, b, count - 1), max(difference, -difference))
}

// Whether a timing has each entry no later than one target, and each exit no earlier than another.
pub spec fn fits_between(
  rules: [Edge],
  timing: Timing,
  entries: [Node],
  latest: Timing,
  exits: [Node],
  earliest: Timing,
) -> Bool {
  keeps_all(timing, rules)
    and (every entry in entries { timing.at(entry) <= latest.at(entry) })
    and every exit in exits { timing.at(exit) >= earliest.at(exit) }
}

// If each exit can be far enough after one entry, they all can at once.
proof fn exits_fit_together(
  rules: [Edge],
  possible: Timing,
  entry: Node,
  latest: Timing,
  exits: [Node],
  earliest: Timing,
) {
  require keeps_all(possible, rules)
  require every exit in exits {
    not rules_imply(rules, entry, exit, earliest.at(exit) - latest.at(entry) - 1)
  }

  decreases exits.size
  claim any timing: Timing {
    fits_between(rules, timing, [entry], latest, exits, earliest)
  }

  if exits.size == 0 {
    shift = latest.at(entry) - possible.at(entry)
    prove fits_between(
      rules,
      blend(possible, shift, possible, shift, true),
      [entry],
      latest,
      exits,
      earliest,
    )
  } else {
    exits_fit_together(rules, possible, entry, latest, exits[1..], earliest)
    wanted = earliest.at(exits[0]) - latest.at(entry)
    unfold rules_imply(rules, entry, exits[0], wanted - 1)
    prove every rest: Timing {
      every one: Timing {
        if fits_between(rules, rest, [entry], latest, exits[1..], earliest)
            and keeps_all(one, rules)
            and one.gap(entry, exits[0]) >= wanted {
          any timing: Timing {
            fits_between(rules, timing, [entry], latest, exits, earliest)
          }
        }
      }
    } by {
      both = blend(rest, 0, one, latest.at(entry) - one.at(entry), true)
      prove fits_between(rules, both, [entry], latest, exits, earliest)
    }
  }
}

// If each exit can be far enough after each entry, they all can at once.
pub proof fn pairs_fit_together(
  rules: [Edge],
  possible: Timing,
  entries: [Node],
  latest: Timing,
  exits: [Node],
  earliest: Timing,
) {
  require keeps_all(possible, rules)
  require every entry in entries {
    every exit in exits {
      not rules_imply(rules, entry, exit, earliest.at(exit) - latest.at(entry) - 1)
    }
  }

  decreases entries.size
  claim any timing: Timing {
    fits_between(rules, timing, entries, latest, exits, earliest)
  }

  if entries.size == 0 {
    shift = spread(possible, earliest)
    prove fits_between(
      rules,
      blend(possible, shift, possible, shift, true),
      entries,
      latest,
      exits,
      earliest,
    )
  } else {
    pairs_fit_together(rules, possible, entries[1..], latest, exits, earliest)
    exits_fit_together(rules, possible, entries[0], latest, exits, earliest)
    prove every rest: Timing {
      every one: Timing {
        if fits_between(rules, rest, entries[1..], latest, exits, earliest)
            and fits_between(rules, one, [entries[0]], latest, exits, earliest) {
          any timing: Timing {
            fits_between(rules, timing, entries, latest, exits, earliest)
          }
        }
      }
    } by {
      prove fits_between(rules, blend(rest, 0, one, 0, false), entries, latest, exits, earliest)
    }
  }
}

// Whether a timing keeps to the rules that don't name a node, and to the joins of those that do.
spec fn is_ready(timing: Timing, rules: [Edge], node: Node?) -> Bool {
  (every rule in rules {
    node == rule.from or node == rule.to or timing.gap(rule.from, rule.to) <= rule.weight
  })
    and every first in rules {
      every second in rules {
        if node == first.to and node == second.from {
          timing.gap(first.from, second.to) <= first.weight + second.weight
        }
      }
    }
}

spec fn early_time(timing: Timing, rules: [Edge], node: Node) -> Int {
  claim every rule in rules {
    if rule.to == node { result <= timing.at(rule.from) + rule.weight }
  }

  rule = rules.last() else return 0
  min(early_time(timing, rules[..rules.size - 1], node), timing.at(rule.from) + rule.weight)
}

// The first time from `start` on that's late enough for the rules that leave a node.
spec fn late_time(timing: Timing, rules: [Edge], node: Node, start: Int) -> Int {
  claim every rule in rules {
    if rule.from == node { result >= timing.at(rule.to) - rule.weight }
  }

  claim result == start or any rule in rules {
    rule.from == node and result == timing.at(rule.to) - rule.weight
  }

  rule = rules.last() else return start
  rest = late_time(timing, rules[..rules.size - 1], node, start)
  if rule.from == node { max(rest, timing.at(rule.to) - rule.weight) } else { rest }
}

// This is why joining works: the node's earliest time is then no later than its latest.
spec fn placed(timing: Timing, rules: [Edge], node: Node?) -> Timing {
  opaque

  claim every other: Node { node == other or result.at(other) == timing.at(other) }
  claim if is_ready(timing, rules, node) and has_no_loop(rules, node) { keeps_all(result, rules) }

  gone = node else return timing
  timing.with_time(gone, late_time(timing, rules, gone, early_time(timing, rules, gone)))
}

pub spec fn has_no_loop(rules: [Edge], node: Node?) -> Bool {
  every rule in rules { node != rule.from or node != rule.to }
}

// Whether a limit is still implied, or was never reached.
pub spec fn is_spared(before: [Edge], after: [Edge], from: Node, to: Node, most: Int) -> Bool {
  rules_imply(after, from, to, most) or rules_imply(before, from, to, most - 1)
}

pub spec fn are_spared(before: [Edge], after: [Edge], node: Node?) -> Bool {
  (every rule in before {
    node == rule.from
      or node == rule.to
      or is_spared(before, after, rule.from, rule.to, rule.weight)
  })
    and every first in before {
      every second in before {
        if node == first.to and node == second.from {
          is_spared(before, after, first.from, second.to, first.weight + second.weight)
        }
      }
    }
}

// Goes from a timing that `before` allows to one that `after` does, by steps that change no gap by
// more than 1. No step can break a limit that the last timing didn't even reach.
proof fn creep(
  before: [Edge],
  after: [Edge],
  node: Node?,
  possible: Timing,
  timing: Timing,
  steps: Int,
) {
  shift = steps - spread(timing, possible)

  require keeps_all(possible, before), keeps_all(possible, after), keeps_all(timing, after)
  require are_spared(before, after, node), has_no_loop(before, node), steps >= 0
  decreases steps

  claim is_ready(blend(timing, 0, possible, shift, false), before, node)

  now = blend(timing, 0, possible, shift, false)
  if steps > 0 {
    creep(before, after, node, possible, timing, steps - 1)
    last =
      placed(blend(timing, 0, possible, steps - 1 - spread(timing, possible), false), before, node)
    prove keeps_all(last, before) and keeps_all(now, after)
    prove every from: Node {
      every to: Node {
        every bound: Bound {
          if node != from and node != to and is_spared(before, after, from, to, bound.most) {
            now.gap(from, to) <= bound.most
          }
        }
      }
    }

    prove every rule in before {
      node == rule.from or node == rule.to or now.gap(rule.from, rule.to) <= as_bound(rule.weight)
    }

    prove every first in before {
      every second in before {
        if node == first.to and node == second.from {
          now.gap(first.from, second.to) <= as_bound(first.weight + second.weight)
        }
      }
    }
  }
}

pub spec fn implies_all(before: [Edge], after: [Edge]) -> Bool {
  every timing: Timing {
    if keeps_all(timing, before) { keeps_all(timing, after) }
  }
}

// Limits that are never reached can all be dropped at once.
pub proof fn slack_rules_can_go(before: [Edge], after: [Edge]) {
  require can_be_met(before), implies_all(before, after), are_spared(before, after, none)
  claim implies_all(after, before)

  prove every possible: Timing {
    every timing: Timing {
      if keeps_all(possible, before) and keeps_all(timing, after) { keeps_all(timing, before) }
    }
  } by {
    creep(before, after, none, possible, timing, 2 * spread(timing, possible))
  }
}

pub spec fn names_no_more(before: [Edge], after: [Edge], is_held: [Bool]) -> Bool {
  every rule in after {
    remains(before, is_held, rule.from) and remains(before, is_held, rule.to)
  }
}

// A node can go if each of its joins is still implied, or was never reached.
pub proof fn node_can_go(before: [Edge], after: [Edge], node: Node, is_held: [Bool]) {
  require can_be_met(before), implies_all(before, after), are_spared(before, after, node)
  require has_no_loop(before, node),
    not remains(after, is_held, node),
    names_no_more(before, after, is_held)
  claim shrinks(before, after, is_held)

  prove every possible: Timing {
    every timing: Timing {
      if keeps_all(possible, before) and keeps_all(timing, after) {
        restores(placed(timing, before, node), timing, before, after, is_held)
      }
    }
  } by {
    creep(before, after, node, possible, timing, 2 * spread(timing, possible))
  }
}

pub proof fn same_timings_shrink(before: [Edge], after: [Edge], is_held: [Bool]) {
  require implies_all(before, after),
    implies_all(after, before),
    names_no_more(before, after, is_held)
  claim shrinks(before, after, is_held)
}

pub proof fn shrinking_adds_up(first: [Edge], middle: [Edge], last: [Edge], is_held: [Bool]) {
  require shrinks(first, middle, is_held), shrinks(middle, last, is_held)
  claim shrinks(first, last, is_held)
}

pub proof fn shrinking_keeps_limit(
  before: [Edge],
  after: [Edge],
  is_held: [Bool],
  from: Node,
  to: Node,
  most: Int,
) {
  require shrinks(before, after, is_held),
    remains(after, is_held, from),
    remains(after, is_held, to)
  claim rules_imply(after, from, to, most) == rules_imply(before, from, to, most)
}

pub proof fn most_is_unique(rules: [Edge], from: Int, to: Int, a: Int?, b: Int?) {
  require is_most(rules, from, to, a), is_most(rules, from, to, b)
  claim a == b

  prove rules_imply(rules, from, to, as_bound(a else 0)) == (a is not none)
  prove rules_imply(rules, from, to, as_bound(b else 0)) == (b is not none)
}

pub proof fn greatest_gap_is_most(graph: Graph, from: Int, to: Int, gap: Int?) {
  require is_greatest_gap(graph, from, to, gap)
  claim is_most(rules_of(graph), from, to, gap)
}

// An edge can go if another that shares an end, with a limit on the rest of the way, implies it.
// That limit may itself rest on the edge, but only if the other one could never be slack.
pub proof fn tie_can_go(before: [Edge], after: [Edge], edge: Edge, other: Edge, slack: Timing) {
  rest = edge.weight - other.weight

  require every timing: Timing {
    keeps_all(timing, before)
      == (keeps_all(timing, after) and timing.gap(edge.from, edge.to) <= edge.weight)
  }

  require after.has(other), keeps_all(slack, before), slack.gap(other.from, other.to) < other.weight
  require (other.from == edge.from and rules_imply(before, other.to, edge.to, rest))
    or (other.to == edge.to and rules_imply(before, edge.from, other.from, rest))

  claim implies_all(after, before)

  prove every timing: Timing {
    if keeps_all(timing, after) { timing.gap(edge.from, edge.to) <= edge.weight }
  } by {
    later = blend(timing, 0, slack, timing.at(edge.to) - edge.weight - slack.at(edge.from), true)
    earlier = blend(timing, 0, slack, timing.at(edge.from) + edge.weight - slack.at(edge.to), false)
    prove keeps_all(later, after) and keeps_all(earlier, after)
    prove if timing.gap(edge.from, edge.to) > edge.weight {
      keeps_all(later, before) and keeps_all(earlier, before)
    }
  }
}

pub proof fn shrinking_keeps_most(
  before: [Edge],
  after: [Edge],
  is_held: [Bool],
  from: Node,
  to: Node,
  gap: Int?,
) {
  require shrinks(before, after, is_held),
    remains(after, is_held, from),
    remains(after, is_held, to)
  claim is_most(after, from, to, gap) == is_most(before, from, to, gap)
}
