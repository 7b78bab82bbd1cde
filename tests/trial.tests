// Gives the same edges to an engine or a layout and to the plain rules, and compares the two. Each
// module's tests draw their own scenes, since they aim at different cases.

import random
import ../core/engine { Engine }
import ../core/graph { Edge, Node, Weight }
import ../core/layout { Layout }
import ./model { Rules }

pub trait Subject {
  add_node(edit self)

  // Returns whether the edge was added.
  constrain(edit self, edge: Edge) -> Bool
  round_trip(self, from: Node, to: Node) -> (Weight?, Weight?)
  edges(self) -> List<Edge>
  edge_count(self) -> Size
}

pub Engine is Subject {
  fn add_node(edit self) { @add_node() }
  fn constrain(edit self, edge: Edge) -> Bool { @constrain(edge) }
  fn round_trip(self, from: Node, to: Node) -> (Weight?, Weight?) { @round_trip(from, to) }
  fn edges(self) -> List<Edge> { @edges() }
  fn edge_count(self) -> Size { @edge_count() }
}

pub Layout is Subject {
  fn add_node(edit self) { @add_node() }
  fn round_trip(self, from: Node, to: Node) -> (Weight?, Weight?) { @round_trip(from, to) }
  fn edges(self) -> List<Edge> { @edges() }
  fn edge_count(self) -> Size { @edge_count() }
  fn constrain(edit self, edge: Edge) -> Bool {
    @constrain(edge) catch _ { panic("these trials fit the tables") }
  }
}

pub data Trial<S: Subject + Owned + Copy> {
  rng: random.Rng,
  subject: S,
  rules: Rules = Rules.new(),
  // Most edges fit this hidden time for each node, give or take up to `play`.
  times: List<Int> = [],
  play: Int = 0,
  // The nodes that any scene may be tied to.
  cues: List<Node> = [],
}

pub fn Trial.add_node(edit self, time: Int) -> Node {
  @subject.add_node()
  @times.push(time)
  @times.size - 1
}

pub fn Trial.any_cue(edit self) -> Node { @cues[@rng.below(@cues.size)] }

pub fn Trial.any_node(edit self) -> Node { @rng.below(@times.size) }

pub fn Trial.add_edge(edit self, from: Node, to: Node, weight: Int) {
  is_added = @subject.constrain(Edge { from, to, weight })
  expect is_added
  @rules.at_most(from, to, weight)
}

// Adds an edge that the hidden times keep to, with so much to spare.
pub fn Trial.add_fitting(edit self, from: Node, to: Node, slack: Int) {
  @add_edge(from, to, @times[to] - @times[from] + slack)
}

pub fn Trial.check_edges(self) {
  edges = @subject.edges()
  expect @subject.edge_count() == edges.size == @rules.tightest.size
  expect Map.of(edges, edge => ((edge.from, edge.to), edge.weight)) == @rules.tightest
}

pub fn Trial.check_gaps_from(self, from: Node) {
  for to, most in @rules.most_after(from, @times.size) {
    expect @subject.round_trip(from, to).0 == most and @subject.round_trip(to, from).1 == most
  }
}

// Checks that the least that contradicts the rules is refused. Returns the tightest weight that
// doesn't, or none if no weight would.
pub fn Trial.check_refusal(self, from: Node, to: Node) -> Weight? {
  back = try @rules.most_after(to, @times.size)[from]
  var other = copy @subject
  expect not other.constrain(Edge { from, to, weight: -back - 1 })
  some(-back)
}

// Checks what a collection left of the subject, and returns the nodes that were kept.
pub fn Trial.check_collected(
  self,
  smaller: S,
  is_held: [Bool],
  is_kept: [Bool],
  max_growth: Size,
) -> List<Node> {
  var kept = List<Node>()
  for node, held in is_held {
    expect is_kept[node] or not held
    if is_kept[node] { kept.push(node) }
  }

  expect smaller.edge_count() <= @subject.edge_count() + max_growth * (is_held.size - kept.size)
  for from, old_from in kept {
    before = @rules.most_after(old_from, @times.size)
    for to, old_to in kept { expect smaller.round_trip(from, to).0 == before[old_to] }
  }

  kept
}
