// The nodes that a collection keeps stay in order, and are numbered from 0 again.

import ./graph { Node, are_rising }

// A kept node's number, once the others have gone.
pub spec fn new_number(is_kept: [Bool], node: Int) -> Int {
  is_kept[..node.clamp(0, is_kept.size)].count(kept => kept)
}

pub spec fn keeps_held(is_held: [Bool], is_kept: [Bool]) -> Bool {
  is_kept.size == is_held.size
    and every node in 0..is_held.size { is_kept[node] or not is_held[node] }
}

// Lists the nodes that are kept, in order.
pub fn kept_nodes(is_kept: [Bool]) -> List<Node> {
  claim are_rising(result) and lists_kept(is_kept, result)

  var kept = List<Node>()
  for node, stays in is_kept {
    invariant are_rising(kept) and kept.size == new_number(is_kept, node)
    invariant every number, done in kept {
      done < node and is_kept[done] and new_number(is_kept, done) == number
    }

    invariant every done in 0..node {
      if is_kept[done] { kept.get(new_number(is_kept, done)) == done }
    }

    if stays { kept.push(node) }
  }

  kept
}

pub spec fn lists_kept(is_kept: [Bool], kept: [Node]) -> Bool {
  kept.size == is_kept.count(stays => stays)
    and (every number, node in kept {
      is_kept.get(node) == true and new_number(is_kept, node) == number
    })
    and every node in 0..is_kept.size {
      if is_kept[node] { kept.get(new_number(is_kept, node)) == node }
    }
}
