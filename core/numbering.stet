// The nodes that a collection keeps stay in order, and are numbered from 0 again.

part proofs/numbering

import ./graph { Edge, Node, are_rising }
import ./rules {
  can_be_met, can_complete_moving, implies_all, is_most, keeps_all, picked, rules_imply, unmarked,
}
import ./timing { Bound, Timing }

// A kept node's number, once the others have gone.
pub spec fn new_number(is_kept: [Bool], node: Int) -> Int {
  is_kept[..node.clamp(0, is_kept.size)].count(kept => kept)
}

// Whether `more` marks all that `fewer` does, as the kept nodes include the held ones.
pub spec fn is_subset(fewer: [Bool], more: [Bool]) -> Bool {
  more.size == fewer.size and every at in 0..fewer.size { more[at] or not fewer[at] }
}

// Lists each node's new number, which means nothing for one that isn't kept.
pub fn new_numbers(is_kept: [Bool]) -> List<Node> {
  claim result.size == is_kept.size
    and every node, number in result { number == new_number(is_kept, node) }

  var numbers = List<Node>.filled(is_kept.size, 0), count: Size = 0
  for node, kept in is_kept {
    invariant numbers.size == is_kept.size and count == new_number(is_kept, node)

    numbers[node] = count
    count += Int(kept)
  }

  numbers
}

// Lists the nodes that are kept, in order.
pub fn kept_nodes(is_kept: [Bool]) -> List<Node> {
  claim are_rising(result) and lists_kept(is_kept, result)

  var kept = List<Node>()
  for node, stays in is_kept {
    invariant are_rising(kept) and kept.size == new_number(is_kept, node)
    invariant every number, done in kept {
      done < node and is_kept[done] and new_number(is_kept, done) == number
    }

    if stays { kept.push(node) }
  }

  kept
}

pub spec fn lists_kept(is_kept: [Bool], kept: [Node]) -> Bool {
  kept.size == is_kept.count(stays => stays)
    and (every number, node in kept {
      is_kept.get(node) == true and new_number(is_kept, node) == number
    })
    and every node in 0..is_kept.size {
      if is_kept[node] { kept.get(new_number(is_kept, node)) == node }
    }
}

// Whether two timings agree on each kept node, which the second knows by its new number.
pub spec fn is_renumbered(timing: Timing, smaller: Timing, is_kept: [Bool]) -> Bool {
  every node in 0..is_kept.size {
    if is_kept[node] { smaller.at(new_number(is_kept, node)) == timing.at(node) }
  }
}

// Whether the kept nodes can have just the same times under the new rules as under the old. Any
// rules that stay as they are, with the old numbers, are in `others`.
pub spec fn is_collected(before: [Edge], after: [Edge], others: [Edge], is_kept: [Bool]) -> Bool {
  opaque
  every timing: Timing {
    every smaller: Timing {
      if is_renumbered(timing, smaller, is_kept) and keeps_all(timing, others) {
        (if keeps_all(timing, before) { keeps_all(smaller, after) })
          and if keeps_all(smaller, after) {
            any whole: Timing { brings_back(whole, timing, before, others, is_kept) }
          }
      }
    }
  }
}

pub spec fn brings_back(
  whole: Timing,
  timing: Timing,
  before: [Edge],
  others: [Edge],
  is_kept: [Bool],
) -> Bool {
  keeps_all(whole, before) and keeps_all(whole, others) and every node: Node {
    is_kept.get(node) == false or whole.at(node) == timing.at(node)
  }
}

// Gives each kept node the time that its new number has.
pub spec fn spread_out(smaller: Timing, is_kept: [Bool]) -> Timing {
  claim is_renumbered(result, smaller, is_kept)

  Timing { times: range_list(0, is_kept.size).map(node => smaller.at(new_number(is_kept, node))) }
}

// Whether some nodes can have just the same times as before, and still have their old numbers.
pub spec fn is_thinned(before: [Edge], after: [Edge], lives: [Bool]) -> Bool {
  implies_all(before, after) and every timing: Timing {
    if keeps_all(timing, after) { can_complete_moving(timing, unmarked(lives), before) }
  }
}
