import random
import ../tests/helpers { Growth }
import ../tests/model { Rules }
import ../tests/trial { Trial }

// The play is small, so that ties and exact gaps are common.
fn new_trial(seed: u64) -> Trial<Layout> {
  var rng = random.new(seed)
  cue_count = rng.between(1, 20)
  subject = Layout.new(cue_count, rng.between(0, cue_count))
  times = List.filled_by(cue_count, _ => rng.below(100))
  play = rng.between(1, 30)
  Trial { rng, subject, times, cues: List.filled_by(cue_count, node => node), play }
}

fn Trial.tie(edit self, a: Node, b: Node) {
  kind = @rng.below(4)
  if kind != 0 { @add_fitting(a, b, @rng.between(0, @play)) }
  if kind != 1 { @add_fitting(b, a, @rng.between(0, @play)) }
}

// Adds a run of nodes, with a few ties to cues, and now and then to any node at all.
fn Trial.add_scene(edit self, size: Size) {
  first = @times.size
  for _ in 0..size {
    node = @add_node(@rng.below(100))
    if node == first or @rng.below(7) == 0 { @tie(@any_cue(), node) }
    for _ in 0..@rng.between(Int(@rng.below(20) > 0), 3) {
      @tie(@rng.between(max(first, node - 6), node), node)
    }

    if @rng.below(30) == 0 { @tie(@any_cue(), @any_cue()) }
    if @rng.below(60) == 0 { @tie(@any_node(), @any_node()) }
  }
}

test "a layout's edges and distances agree with the plain rules" (seed: u64) {
  var trial = new_trial(seed)
  for _ in 0..5 {
    trial.add_scene(trial.rng.between(1, 25))
    trial.check_edges()
    for from in [trial.any_cue(), trial.any_node(), trial.times.size - 1] {
      trial.check_gaps_from(from)
    }
  }
}

test "an edge is refused if it's any tighter than the way back allows" (seed: u64) {
  var trial = new_trial(seed)
  for _ in 0..4 { trial.add_scene(trial.rng.between(1, 25)) }
  for _ in 0..4 {
    (from, to) = (trial.any_node(), trial.any_node())
    tightest = trial.check_refusal(from, to) else continue
    trial.add_edge(from, to, Int(tightest))
    trial.check_gaps_from(trial.any_node())
  }
}

test "a scene that's too long for the stage is cut at new hubs" {
  var trial = new_trial(u64(each(0..4)))
  trial.add_scene(300)
  expect trial.subject.scenes.size > 2
  trial.check_edges()
  for from in [0, 100, 200, 300] { trial.check_gaps_from(from) }
}

test "a node with more hubs than the stage has room for becomes one" {
  var layout = Layout.new(61, 60)
  for hub in 0..60 {
    expect layout.constrain(Edge { from: hub, to: 60, weight: hub })
  }

  expect layout.constrain(Edge { from: 60, to: 0, weight: 5 })
  expect layout.places[60] is :hub(_) and layout.edge_count() == 61
  for hub in 1..60 { expect layout.round_trip(hub, 0) == (hub + 5, none) }
}

test "scenes that follow each other are told apart, so no hubs are added" {
  var layout = Layout.new(2 + 5 * 20, 2)
  for node in 2..layout.node_count() {
    // The tie to a hub comes first, which also happens in the middle of a scene.
    if node % 4 == 2 {
      expect layout.constrain(Edge { from: 0, to: node, weight: 9 })
    }

    if node % 20 != 2 {
      expect layout.constrain(Edge { from: node - 1, to: node, weight: 1 })
    }
  }

  expect layout.scenes.size == 4 and layout.hubs.size == 2
}

// The shortest paths from a node, by some of a layout's edges.
fn Layout.most_by(self, edges: [Edge], from: Node) -> List<i128?> {
  var rules = Rules.new()
  for edge in edges { rules.at_most(edge.from, edge.to, edge.weight) }
  rules.most_after(from, @node_count())
}

fn implies(greatest: [i128?], to: Node, weight: Weight) -> Bool {
  greatest[to] is some(most) and most <= weight
}

// How many edges the layout would gain if one node's were joined, and it was removed.
fn Layout.growth_without(self, node: Node) -> Int {
  all = @edges()
  rest = all.filter(edge => edge.from != node and edge.to != node)
  outgoing = all.filter(edge => edge.from == node)
  needed = all.filter(edge => edge.to == node).sum(first => {
    greatest = @most_by(rest, first.from)
    outgoing.count(second => not implies(greatest, second.to, first.weight + second.weight))
  })

  needed - (all.size - rest.size)
}

// Collects the layout, checks what's left, and starts the plain rules again from that.
fn collect(edit trial: Trial<Layout>, max_growth: Size) {
  (cue_share, share) = (0.7 + trial.rng.float(), trial.rng.float() / 3.0)
  var is_held = List<Bool>(), layout = copy trial.subject
  for node in 0..trial.times.size {
    is_held.push(trial.rng.chance(if trial.cues.has(node) { cue_share } else { share }))
  }

  is_held[0] = true
  is_kept = layout.collect(is_held, max_growth, Size.largest())
  kept = trial.check_collected(layout, is_held, is_kept, max_growth)
  edges = layout.edges()
  for from, old_from in kept {
    expect is_held[old_from] or layout.growth_without(from) > max_growth
    for to, most in layout.most_by(edges, from) { expect layout.round_trip(from, to).0 == most }
  }

  trial.rules = Rules.new()
  for edge in edges {
    others = edges.filter(other => other != edge)
    expect not implies(layout.most_by(others, edge.from), edge.to, edge.weight)
    trial.rules.at_most(edge.from, edge.to, edge.weight)
  }

  trial.subject = layout
  trial.times = kept.map(node => trial.times[node])
  trial.cues = trial.cues.filter_map(cue => kept.find(cue))
  trial.check_edges()
}

test "collecting scenes keeps every distance, and leaves nothing that could go" (
  seed: u64,
  max_growth: Growth,
) {
  set_time_limit(120s)
  var trial = new_trial(seed)
  for _ in 0..2 {
    for _ in 0..3 { trial.add_scene(trial.rng.between(1, 20)) }
    collect(edit trial, max_growth)
  }
}

test "a scene that fills the stage is collected" {
  var trial = new_trial(u64(each(0..4)))
  trial.add_scene(140)
  collect(edit trial, max_growth: 0)
}

test "an edge between hubs goes if a held node's scene only ties with it" {
  var layout = Layout.new(4, 3)
  for (from, to, weight) in [(0, 2, 7), (0, 3, 1), (3, 1, 2), (1, 2, 4)] {
    expect layout.constrain(Edge { from, to, weight })
  }

  _ = layout.collect([true; 4], 0, 1000)
  expect layout.hubs.size == 3 and layout.edge_count() == 3 and layout.round_trip(0, 2).0 == 7
}
