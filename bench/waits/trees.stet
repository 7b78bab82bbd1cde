// Clears a few stale rules from trees of dead events, whose leaves are held.

import cues { Event, Gap, Network }
import ./checks { check, check_time }

type Tree { plan: Network = Network.new(), events: List<Event> = [], leaves: List<Event> = [] }

// Event i is 1 to 10 after its parent, which is event `(i - 1) / ways`.
fn Tree.new(ways: Int, event_count: Size) -> Tree {
  var tree = Tree {}
  for i in 0..event_count {
    tree.events.push(tree.plan.add_event())
    if i > 0 {
      tree.plan.between(tree.events[(i - 1) / ways], tree.events[i], 1, 10)
    }

    if i * ways + 1 >= event_count { tree.leaves.push(tree.events[i]) }
  }

  tree
}

fn Tree.clear(self, name: Str) -> Network {
  began = Clock.monotonic()
  cleared = @plan.collect(@leaves, clear_stale: true)
  check_time("clearing {name}", began)
  cleared
}

pub fn run() {
  var tree = Tree.new(8, 4681)
  x = tree.plan.add_event()
  _ = tree.plan.pencil(tree.events[0], x, least: 3)
  plan = tree.clear("one rule from a tree of 4,681 events")
  check(not plan.has(x) and plan.pencilled_rules().is_empty(), "what's left of the rule")
  gap = plan.gap(tree.events[585], tree.events[4680])
  check(gap == (Gap { least: -36, greatest: 36 }), "the gap between two leaves")
}
