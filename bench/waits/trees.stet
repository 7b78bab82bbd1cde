// Clears a few stale rules from trees of dead events, whose leaves are held.

import cues { Event, Gap, Network }
import random
import ../checks { check, check_time }

type Tree { plan: Network = Network.new(), events: List<Event> = [], leaves: List<Event> = [] }

// Event i is 1 to 10 after its parent, which is event `(i - 1) / ways`.
fn Tree.new(ways: Int, event_count: Size) -> Tree {
  var tree = Tree {}
  for i in 0..event_count {
    tree.events.push(tree.plan.add_event())
    if i > 0 {
      tree.plan.between(tree.events[(i - 1) / ways], tree.events[i], 1, 10)
    }

    if i * ways + 1 >= event_count { tree.leaves.push(tree.events[i]) }
  }

  tree
}

fn Tree.clear(self, name: Str, limit: Duration = 1s) -> Network {
  began = Clock.monotonic()
  cleared = @plan.collect(@leaves, clear_stale: true)
  check_time("clearing {name}", began, limit)
  cleared
}

type Stray =
  // It's the only rule on a new event.
  | dangling
  // It leads to a new event that others follow in ink.
  | with_a_tail
  // It's on a way round from one event to another, which is longer than the way through the tree.
  | on_a_detour
  // It tightens a branch, but a held event already keeps all the leaves closer together.
  | overruled
  // It tightens a branch, and so the gaps between leaves. It's the only kind that stays.
  | needed

fn Tree.add_stray(edit self, edit rng: random.Rng, stray: Stray, ways: Int) {
  branch = rng.between(1, ways * ways)
  (inner, parent) = (@events[branch], @events[(branch - 1) / ways])
  (x, y) = (@plan.add_event(), @plan.add_event())
  _ = match stray {
    :dangling => @plan.pencil(inner, x, 3, if rng.chance(0.5) { 7 } else { none })
    :with_a_tail => {
      @plan.between(x, y, 1, 2)
      @plan.pencil(inner, x, 3, 7)
    }
    :on_a_detour => {
      @plan.between(inner, x, -100, 100)
      @plan.between(@events[rng.between(1, ways)], y, -100, 100)
      @plan.pencil(x, y, -1, 1)
    }
    :overruled | :needed => @plan.pencil(parent, inner, 4, 6)
  }
}

// A few stale rules are quick to judge, however they're tied to however many held events.
fn check_drawn(edit rng: random.Rng, stray: Stray, rule_count: Size) {
  ways = rng.between(4, 12)
  size = rng.between(3000, if stray == :overruled { 4000 } else { 12_000 })
  var tree = Tree.new(ways, size / ways * ways + 1)
  if stray == :overruled {
    cue = tree.plan.add_event()
    for leaf in tree.leaves { tree.plan.between(cue, leaf, 0, 1) }
    tree.leaves.push(cue)
  }

  // A clearing collects twice, and an overruled tree is slow to collect even with no pencil.
  began = Clock.monotonic()
  _ = tree.plan.collect(tree.leaves)
  limit = 1s + (Clock.monotonic() - began) * 3

  for _ in 0..rule_count { tree.add_stray(edit rng, stray, ways) }
  cleared = tree.clear("{rule_count} {stray.name} from a tree of {tree.events.size} events", limit)
  rules = tree.plan.pencilled_rules()
  branch_count = Set.of(rules.map(rule => rule.later.id)).size
  left_count = if stray == :needed { branch_count } else { 0 }
  check(cleared.pencilled_rules().size == left_count, "the rules that stay")
  for _ in 0..20 {
    (a, b) = (tree.leaves[rng.below(tree.leaves.size)], tree.leaves[rng.below(tree.leaves.size)])
    check(cleared.gap(a, b) == tree.plan.gap(a, b), "a gap between leaves")
  }
}

pub fn run() {
  var rng = random.new(1)
  for stray in Stray.all {
    for rule_count in [1, 1, 5] { check_drawn(edit rng, stray, rule_count) }
  }

  var tree = Tree.new(8, 4681)
  x = tree.plan.add_event()
  _ = tree.plan.pencil(tree.events[0], x, least: 3)
  plan = tree.clear("one rule from a tree of 4,681 events")
  check(not plan.has(x) and plan.pencilled_rules().is_empty(), "what's left of the rule")
  gap = plan.gap(tree.events[585], tree.events[4680])
  check(gap == (Gap { least: -36, greatest: 36 }), "the gap between two leaves")
}
