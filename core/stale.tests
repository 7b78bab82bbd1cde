import random
import ./graph { Node }

// Nodes 0 and 1 are held, and 2 and 3 are dead.
fn survivors_among(inked: [Span], pencilled: [Span]) -> List<Bool> {
  var engine = Engine.new()
  for _ in 0..4 { engine.add_node() }
  survivors(combine(engine, inked), pencilled, [true, true, false, false], each(0, 1000))
}

fn at_least(earlier: Node, later: Node, least: Int) -> Span {
  Span { earlier, later, least, most: none }
}

test "a span between held nodes stays, even if it's redundant" {
  pencilled = [at_least(0, 1, 1), at_least(0, 2, 1), at_least(1, 1, 0), at_least(2, 2, 0)]
  expect survivors_among([at_least(0, 1, 5)], pencilled) == [true, false, true, false]
}

test "stale spans stay just if they tighten a gap between held nodes" {
  path = [at_least(0, 2, 1), at_least(2, 3, 1), at_least(3, 1, 1)]
  expect survivors_among([at_least(0, 1, 2)], path) == [true, true, true]
  expect survivors_among([at_least(0, 1, 3)], path) == [false, false, false]
  expect survivors_among([], path + [at_least(0, 1, 3)]) == [false, false, false, true]
}

test "of two stale spans that do the same job, the older stays" {
  inked = [at_least(2, 1, 1), at_least(3, 1, 1)]
  expect survivors_among(inked, [at_least(0, 3, 4), at_least(0, 2, 4)]) == [true, false]
  expect survivors_among(inked, [at_least(0, 3, 4), at_least(0, 2, 5)]) == [false, true]
}

test "a clash keeps its stale spans, unless the other rules are impossible too" {
  pencilled = [at_least(2, 3, 1), at_least(0, 2, 1), at_least(3, 2, 1)]
  expect survivors_among([], pencilled) == [true, false, true]
  expect survivors_among([at_least(0, 0, 1)], pencilled) == [false, false, false]
  expect survivors_among([], pencilled + [at_least(0, 0, 1)]) == [false, false, false, true]
}

// A clearing picks whichever should be quicker, so a drawn network seldom tries both.
test "judging spans in turn leaves the same ones as joining the dead nodes away" (seed: u64) {
  var rng = random.new(seed), others = Schedule {}, stale = List<Span>()
  count = rng.between(2, 12)
  for _ in 0..count { others.add_node() }
  is_held = List.filled_by(count, _ => rng.chance(0.4))
  var whole = copy others
  for at in 0..rng.between(1, 3 * count) {
    (earlier, later) = (rng.below(count), rng.below(count))
    gap = later % 3 - earlier % 3
    most: Int? = if rng.chance(0.5) { gap + rng.below(4) } else { none }
    span = Span { earlier, later, least: gap - rng.below(4), most }
    expect whole.add_all(edges_of([span]))
    if at > 0 and rng.chance(0.5) {
      expect others.add_all(edges_of([span]))
    } else {
      stale.push(span)
    }
  }

  expect judge_in_turn(others, stale, is_held).sorted()
    == judge_by_halves(others, whole, stale, is_held, 1000)
}
