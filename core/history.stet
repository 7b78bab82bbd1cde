// Ties an engine's rules to every rule that its network was ever given, including those about
// events that have been collected. A given rule names events by their ids, and `ids` has each
// node's id.

import ./graph { Edge, Node }
import ./numbering { brings_back, is_collected, is_renumbered, lists_kept, spread_out }
import ./rules { can_be_met, is_most, keeps_all, picked, rules_imply }
import ./timing { Bound, Timing }

// Whether the timings that the engine's rules allow are just those that the given ones allow its
// events.
pub spec fn stand_for(rules: [Edge], ids: [Node], given: [Edge]) -> Bool {
  opaque
  (every timing: Timing {
    every own: Timing {
      if keeps_all(timing, given) and agree(timing, own, ids) { keeps_all(own, rules) }
    }
  })
    and every own: Timing {
      if keeps_all(own, rules) { can_extend(own, ids, given) }
    }
}

spec fn agree(timing: Timing, own: Timing, ids: [Node]) -> Bool {
  every node, id in ids { timing.at(id) == own.at(node) }
}

spec fn can_extend(own: Timing, ids: [Node], given: [Edge]) -> Bool {
  any timing: Timing { keeps_all(timing, given) and agree(timing, own, ids) }
}

// Whether the events with these ids can have these times, with some times for the others, and keep
// to the given rules.
pub spec fn can_be_completed(timing: Timing, ids: [Node], given: [Edge]) -> Bool {
  any whole: Timing {
    keeps_all(whole, given) and every id in ids { whole.at(id) == timing.at(id) }
  }
}

pub proof fn timing_is_as_given(rules: [Edge], ids: [Node], given: [Edge], timing: Timing) {
  require stand_for(rules, ids, given)
  claim keeps_all(picked(timing, ids), rules) == can_be_completed(timing, ids, given)
}

pub proof fn node_is_added(before: [Edge], after: [Edge], ids: [Node], given: [Edge], id: Node) {
  require stand_for(before, ids, given),
    every timing: Timing { keeps_all(timing, after) == keeps_all(timing, before) }
  require not ids.has(id), every rule in given { rule.from != id and rule.to != id }
  claim stand_for(after, ids + [id], given)

  prove every own: Timing {
    every timing: Timing {
      if keeps_all(timing, given) and agree(timing, own, ids) { can_extend(own, ids + [id], given) }
    }
  } by {
    moved = timing.with_time(id, own.at(ids.size))
    prove keeps_all(moved, given) and agree(moved, own, ids + [id])
  }
}

// `is_possible` is what the engine said of the new edge.
pub proof fn rule_is_added(
  before: [Edge],
  after: [Edge],
  ids: [Node],
  given: [Edge],
  edge: Edge,
  rule: Edge,
  is_possible: Bool,
) {
  require stand_for(before, ids, given)
  require ids.get(edge.from) == rule.from, ids.get(edge.to) == rule.to, edge.weight == rule.weight
  require every timing: Timing {
    (is_possible and keeps_all(timing, after))
      == (keeps_all(timing, before) and timing.gap(edge.from, edge.to) <= edge.weight)
  }

  claim if is_possible {
    stand_for(after, ids, given + [rule])
  } else {
    not can_be_met(given + [rule])
  }

  prove every timing: Timing {
    if keeps_all(timing, given + [rule]) {
      agree(timing, picked(timing, ids), ids)
        and keeps_all(picked(timing, ids), after)
        and is_possible
    }
  }
}

pub proof fn given_can_be_met(rules: [Edge], ids: [Node], given: [Edge]) {
  require stand_for(rules, ids, given), can_be_met(rules)
  claim can_be_met(given)
}

pub proof fn gap_is_as_given(
  rules: [Edge],
  ids: [Node],
  given: [Edge],
  from: Node,
  to: Node,
  gap: Int?,
) {
  require stand_for(rules, ids, given),
    is_most(rules, from, to, gap),
    from < ids.size,
    to < ids.size
  claim is_most(given, ids[from], ids[to], gap)

  prove every timing: Timing {
    if keeps_all(timing, given) {
      agree(timing, picked(timing, ids), ids) and keeps_all(picked(timing, ids), rules)
    }
  }
}

pub proof fn nodes_are_collected(
  before: [Edge],
  after: [Edge],
  ids: [Node],
  given: [Edge],
  is_kept: [Bool],
  kept: [Node],
  new_ids: [Node],
) {
  require stand_for(before, ids, given), is_collected(before, after, [], is_kept)
  require is_kept.size == ids.size, lists_kept(is_kept, kept)
  require new_ids.size == kept.size, every number, node in kept { new_ids[number] == ids[node] }
  claim stand_for(after, new_ids, given)

  prove every timing: Timing {
    every own: Timing {
      if keeps_all(timing, given) and agree(timing, own, new_ids) { keeps_all(own, after) }
    }
  } by {
    prove agree(timing, picked(timing, ids), ids)
      and is_renumbered(picked(timing, ids), own, is_kept)
      and keeps_all(picked(timing, ids), [])
  }

  prove every own: Timing {
    if keeps_all(own, after) { can_extend(own, new_ids, given) }
  } by {
    spread = spread_out(own, is_kept)
    prove every middle: Timing {
      every timing: Timing {
        if brings_back(middle, spread, before, [], is_kept) and agree(timing, middle, ids) {
          agree(timing, own, new_ids)
        }
      }
    }
  }
}
