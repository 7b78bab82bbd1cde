// Ties a graph to every rule that its network was ever given, including those about events that
// have been collected. A rule names events by their ids, and `ids` has the id of each node.

part proofs/history

import ./collector { have_same_gaps }
import ./graph { Edge, Graph, Node, Weight, are_rising }
import ./numbering { lists_kept, new_number }
import ./removal { fits_between, keeps_all }
import ./timing { Bound, Timing, allows, implies, is_greatest_gap }

// Whether some timing keeps to all of the rules.
pub spec fn can_be_met(rules: [Edge]) -> Bool {
  any timing: Timing { keeps_all(timing, rules) }
}

// Whether `to` is at most `most` after `from`, in every timing that keeps to the rules.
pub spec fn rules_imply(rules: [Edge], from: Int, to: Int, most: Int) -> Bool {
  opaque
  every timing: Timing {
    if keeps_all(timing, rules) { timing.gap(from, to) <= most }
  }
}

// Whether this is the most that the rules let `to` be after `from`. None says that there's no most.
pub spec fn is_most(rules: [Edge], from: Int, to: Int, gap: Int?) -> Bool {
  every bound: Bound {
    rules_imply(rules, from, to, bound.most) == (gap is some(most) and most <= bound.most)
  }
}

// Whether the timings that the graph allows are just those that the rules allow its events.
pub spec fn stands_for(graph: Graph, ids: [Node], rules: [Edge]) -> Bool {
  opaque
  graph.node_count() == ids.size
    and (every timing: Timing {
      if keeps_all(timing, rules) { allows(graph, picked(timing, ids)) }
    })
    and every timing: Timing {
      if allows(graph, timing) { can_extend(timing, ids, rules) }
    }
}

spec fn picked(timing: Timing, ids: [Node]) -> Timing {
  claim every node, id in ids { result.at(node) == timing.at(id) }

  Timing { times: ids.map(id => timing.at(id)) }
}

spec fn can_extend(timing: Timing, ids: [Node], rules: [Edge]) -> Bool {
  any whole: Timing { is_extension(whole, timing, ids, rules) }
}

spec fn is_extension(whole: Timing, timing: Timing, ids: [Node], rules: [Edge]) -> Bool {
  keeps_all(whole, rules) and every node, id in ids { whole.at(id) == timing.at(node) }
}
