import random
import ../tests/helpers { Growth }
import ../tests/model { Rules }

// A layout and the plain rules, which are given the same edges. Most edges fit a hidden time for
// each node, and the play is small, so that ties and exact gaps are common.
type Trial {
  rng: random.Rng,
  layout: Layout,
  rules: Rules = Rules.new(),
  times: List<Int>,
  // The nodes that any scene may be tied to.
  cues: List<Node>,
  play: Int,
}

fn Trial.new(seed: u64) -> Trial {
  var rng = random.new(seed)
  cue_count = rng.between(1, 20)
  layout = Layout.new(cue_count, rng.between(0, cue_count))
  times = List.filled_by(cue_count, _ => rng.below(100))
  play = rng.between(1, 30)
  Trial { rng, layout, times, cues: List.filled_by(cue_count, node => node), play }
}

fn Trial.add_edge(edit self, from: Node, to: Node, weight: Int) {
  is_added = @layout.constrain(Edge { from, to, weight })
  expect is_added
  @rules.at_most(from, to, weight)
}

fn Trial.tie(edit self, a: Node, b: Node) {
  kind = @rng.below(4)
  if kind != 0 {
    @add_edge(a, b, @times[b] - @times[a] + @rng.between(0, @play))
  }

  if kind != 1 {
    @add_edge(b, a, @times[a] - @times[b] + @rng.between(0, @play))
  }
}

fn Trial.any_cue(edit self) -> Node { @cues[@rng.below(@cues.size)] }

fn Trial.any_node(edit self) -> Node { @rng.below(@times.size) }

// Adds a run of nodes, with a few ties to cues, and now and then to any node at all.
fn Trial.add_scene(edit self, size: Size) {
  first = @times.size
  for node in first..first + size {
    @layout.add_node()
    @times.push(@rng.below(100))
    if node == first or @rng.below(7) == 0 { @tie(@any_cue(), node) }
    for _ in 0..@rng.between(Int(@rng.below(20) > 0), 3) {
      @tie(@rng.between(max(first, node - 6), node), node)
    }

    if @rng.below(30) == 0 { @tie(@any_cue(), @any_cue()) }
    if @rng.below(60) == 0 { @tie(@any_node(), @any_node()) }
  }
}

fn Trial.check_gaps_from(self, from: Node) {
  for to, most in @rules.most_after(from, @times.size) {
    expect @layout.round_trip(from, to).0 == most and @layout.round_trip(to, from).1 == most
  }
}

fn Trial.check_edges(self) {
  edges = @layout.edges()
  expect @layout.edge_count() == edges.size == @rules.tightest.size
  expect Map.of(edges, edge => ((edge.from, edge.to), edge.weight)) == @rules.tightest
}

test "a layout's edges and distances agree with the plain rules" (seed: u64) {
  var trial = Trial.new(seed)
  for _ in 0..5 {
    trial.add_scene(trial.rng.between(1, 25))
    trial.check_edges()
    for from in [trial.any_cue(), trial.any_node(), trial.times.size - 1] {
      trial.check_gaps_from(from)
    }
  }
}

test "an edge is refused if it's any tighter than the way back allows" (seed: u64) {
  var trial = Trial.new(seed)
  for _ in 0..4 { trial.add_scene(trial.rng.between(1, 25)) }
  for _ in 0..4 {
    (from, to) = (trial.any_node(), trial.any_node())
    back = trial.rules.most_after(to, trial.times.size)[from] else continue
    var other = copy trial.layout
    expect not other.constrain(Edge { from, to, weight: -back - 1 })
    trial.add_edge(from, to, Int(-back))
    trial.check_gaps_from(trial.any_node())
  }
}

test "a scene that's too long for the stage is cut at new hubs" {
  var trial = Trial.new(u64(each(0..4)))
  trial.add_scene(300)
  expect trial.layout.scenes.size > 2
  trial.check_edges()
  for from in [0, 100, 200, 300] { trial.check_gaps_from(from) }
}

test "a node with more hubs than the stage has room for becomes one" {
  var layout = Layout.new(61, 60)
  for hub in 0..60 {
    expect layout.constrain(Edge { from: hub, to: 60, weight: hub })
  }

  expect layout.constrain(Edge { from: 60, to: 0, weight: 5 })
  expect layout.places[60] is :hub(_) and layout.edge_count() == 61
  for hub in 1..60 { expect layout.round_trip(hub, 0) == (hub + 5, none) }
}

test "scenes that follow each other are told apart, so no hubs are added" {
  var layout = Layout.new(2 + 5 * 20, 2)
  for node in 2..layout.node_count() {
    // The tie to a hub comes first, which also happens in the middle of a scene.
    if node % 4 == 2 {
      expect layout.constrain(Edge { from: 0, to: node, weight: 9 })
    }

    if node % 20 != 2 {
      expect layout.constrain(Edge { from: node - 1, to: node, weight: 1 })
    }
  }

  expect layout.scenes.size == 4 and layout.hubs.size == 2
}

// The shortest paths from a node, by some of a layout's edges.
fn Layout.most_by(self, edges: [Edge], from: Node) -> List<i128?> {
  var rules = Rules.new()
  for edge in edges { rules.at_most(edge.from, edge.to, edge.weight) }
  rules.most_after(from, @node_count())
}

fn implies(greatest: [i128?], to: Node, weight: Weight) -> Bool {
  greatest[to] is some(most) and most <= weight
}

// How many edges the layout would gain if one node's were joined, and it was removed.
fn Layout.growth_without(self, node: Node) -> Int {
  all = @edges()
  rest = all.filter(edge => edge.from != node and edge.to != node)
  outgoing = all.filter(edge => edge.from == node)
  needed = all.filter(edge => edge.to == node).sum(first => {
    greatest = @most_by(rest, first.from)
    outgoing.count(second => not implies(greatest, second.to, first.weight + second.weight))
  })

  needed - (all.size - rest.size)
}

// Collects the layout, checks what's left, and starts the plain rules again from that.
fn Trial.collect(edit self, max_growth: Size) {
  (cue_share, share) = (0.7 + @rng.float(), @rng.float() / 3.0)
  var is_held = List<Bool>(), kept = List<Node>()
  for node in 0..@times.size {
    is_held.push(@rng.chance(if @cues.has(node) { cue_share } else { share }))
  }

  is_held[0] = true
  edge_count = @layout.edge_count()
  is_kept = @layout.collect(is_held, max_growth, Size.largest())
  for node, held in is_held {
    expect is_kept[node] or not held
    if is_kept[node] { kept.push(node) }
  }

  edges = @layout.edges()
  expect edges.size <= edge_count + max_growth * (is_held.size - kept.size)
  for from, old_from in kept {
    expect is_held[old_from] or @layout.growth_without(from) > max_growth
    before = @rules.most_after(old_from, @times.size)
    for to, most in @layout.most_by(edges, from) {
      expect most == before[kept[to]] and @layout.round_trip(from, to).0 == most
    }
  }

  @rules = Rules.new()
  for edge in edges {
    others = edges.filter(other => other != edge)
    expect not implies(@layout.most_by(others, edge.from), edge.to, edge.weight)
    @rules.at_most(edge.from, edge.to, edge.weight)
  }

  @times = kept.map(node => @times[node])
  @cues = @cues.filter_map(cue => kept.find(cue))
  @check_edges()
}

test "collecting scenes keeps every distance, and leaves nothing that could go" (
  seed: u64,
  max_growth: Growth,
) {
  set_time_limit(120s)
  var trial = Trial.new(seed)
  for _ in 0..2 {
    for _ in 0..3 { trial.add_scene(trial.rng.between(1, 20)) }
    trial.collect(max_growth)
  }
}

test "a scene that fills the stage is collected" {
  var trial = Trial.new(u64(each(0..4)))
  trial.add_scene(140)
  trial.collect(max_growth: 0)
}

test "an edge between hubs goes if a held node's scene only ties with it" {
  var layout = Layout.new(4, 3)
  for (from, to, weight) in [(0, 2, 7), (0, 3, 1), (3, 1, 2), (1, 2, 4)] {
    expect layout.constrain(Edge { from, to, weight })
  }

  _ = layout.collect([true; 4], 0, 1000)
  expect layout.hubs.size == 3 and layout.edge_count() == 3 and layout.round_trip(0, 2).0 == 7
}
