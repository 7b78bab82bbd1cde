import random
import ../tests/helpers { Growth }
import ../tests/model { Rules }
import ../tests/trial { Trial }
import ./distances { longest_step }
import ./graph { max_redundant_weight }
import ./hub_table { max_hubs }
import ./search { Search, arcs_scanned }

// The engine starts as a layout, whose first hubs are the cues.
fn new_trial(seed: u64, hub_count: Size, cue_count: Size) -> Trial<Engine> {
  cues: List<Node> = List.filled_by(cue_count, node => node)
  var trial = Trial { rng: random.new(seed), subject: Engine.new(), cues }
  for _ in 0..hub_count { _ = trial.add_drawn_node() }
  trial.subject.lay_out(hub_count)
  trial
}

fn Trial.add_drawn_node(edit self) -> Node { @add_node(@rng.between(0, @play)) }

// The slack goes by quarters, so that ties are common however large the play is.
fn Trial.tie(edit self, a: Node, b: Node) {
  for (from, to) in [(a, b), (b, a)] {
    if @rng.below(6) > 0 { @add_fitting(from, to, @rng.between(0, 4) * @play / 4) }
  }
}

fn Trial.add_scene(edit self, play: Int) {
  @play = play
  first = @times.size
  for _ in 0..@rng.between(9, 14) {
    node = @add_drawn_node()
    if node == first or @rng.below(3) == 0 { @tie(@any_cue(), node) }
    for _ in 0..@rng.between(1, 2) { @tie(@rng.between(max(first, node - 4), node), node) }
    if @rng.below(20) == 0 { @tie(@rng.below(node), @rng.below(node)) }
  }
}

// Collects the engine, checks what's left, and returns the nodes that were kept.
fn check_collection(trial: Trial<Engine>, is_held: [Bool], max_growth: Size) -> List<Node> {
  (smaller, is_kept) = trial.subject.collect(is_held, max_growth, 1000)
  trial.check_collected(smaller, is_held, is_kept, max_growth)
}

// Whether a collection would outgrow the tables, after it has already changed some scene.
fn Engine.gives_up_midway(self, is_held: [Bool], max_growth: Size) -> Bool {
  :laid_out(before) = @form else return false
  var layout = copy before
  _ = layout.collect(is_held, max_growth, 1000) catch _ {
    return layout.edge_count() != before.edge_count()
  }

  false
}

test "a collection whose sums outgrow the tables midway keeps every gap" (
  seed: u64,
  max_growth: Growth,
) {
  set_time_limit(120s)

  // Only some draws get there, so this draws until one does.
  var seeds = random.new(seed)
  for _ in 0..2000 {
    var trial = new_trial(u64(seeds.below(1 << 60)), hub_count: 3, cue_count: 3)
    trial.add_scene(play: 20)
    trial.add_scene(play: longest_step / trial.rng.between(2, 4))
    is_held = List.filled_by(trial.times.size, node => node < 2 or trial.rng.below(5) == 0)
    if trial.subject.gives_up_midway(is_held, max_growth) {
      _ = check_collection(trial, is_held, max_growth)
      return
    }
  }

  panic("no draw outgrew the tables")
}

test "a collection that runs out of hubs midway keeps every gap" {
  set_time_limit(120s)
  var trial = new_trial(u64(each(0..2)), hub_count: max_hubs - 2, cue_count: 4)
  trial.add_scene(play: 20)

  // A scene whose gaps are all exact is handed to the hubs, and there's room for only two more.
  trial.add_scene(play: 0)
  is_held =
    List.filled_by(trial.times.size, node => node < 4 or (node > max_hubs and node % 2 == 0))
  expect trial.subject.gives_up_midway(is_held, 0)
  kept = check_collection(trial, is_held, 0)
  expect kept.all(node => node < 4 or node >= max_hubs - 2)
}

test "no rule is lost or rounded, wherever the tables are outgrown" (seed: u64) {
  set_time_limit(120s)
  var trial = new_trial(seed, hub_count: 3, cue_count: 3), play = longest_step / 16
  while trial.subject.is_laid_out() {
    trial.add_scene(play)
    play += play / 2
    trial.check_edges()
    last = trial.times.size - 1
    for from in [0, trial.any_node(), last] { trial.check_gaps_from(from) }

    // A contradiction is refused, in whichever form it's found.
    from = trial.any_node()
    _ = trial.check_refusal(from, last)
  }
}

// What holds after one collection then holds after any number, so no sum of weights overflows.
test "a collection leaves no redundant edge over the limit, however short its searches" (
  seed: u64,
  max_growth: Growth,
) {
  var rng = random.new(seed), engine = Engine.new(), rules = Rules.new()
  node_count = rng.between(3, 16)
  for _ in 0..node_count { engine.add_node() }

  // The light edges decide every gap. The heavy ones stand for what earlier collections left.
  for _ in 0..rng.between(1, 6) * node_count {
    (from, to) = (rng.below(node_count), rng.below(node_count))
    may_be_heavy = rules.most_after(from, node_count)[to] is not none
    weight: Weight = if may_be_heavy and rng.below(3) > 0 {
      max_redundant_weight
    } else {
      rng.between(1, 9)
    }

    is_added = engine.constrain(Edge { from, to, weight })
    expect is_added
    rules.at_most(from, to, weight)
  }

  share = rng.float()
  is_held = List.filled_by(node_count, _ => rng.chance(share))
  (smaller, _) = engine.collect(is_held, max_growth, each(0, 4, 20))
  expect smaller.edges().all(edge => edge.weight <= max_redundant_weight)
}

// A searched engine, and how many edges have been scanned to check its rules.
type Planner { engine: Engine = Engine.new(), rule_count: Size = 0, work: Size = 0 }

fn Planner.add_node(edit self) -> Node {
  @engine.add_node()
  @engine.node_count() - 1
}

fn Planner.at_most(edit self, from: Node, to: Node, weight: Int) {
  :searched(schedule) = edit @engine.form else panic("nothing lays it out")
  schedule.search = Search.new()
  is_added = schedule.constrain(Edge { from, to, weight })
  expect is_added
  @work += arcs_scanned(schedule.search)
  @rule_count += 1
}

test "a chain of events within one window is planned in linear time" {
  var planner = Planner {}
  start = planner.add_node()
  for _ in 0..200 {
    node = planner.add_node()
    planner.at_most(node, start, 0)
    planner.at_most(start, node, 1000)
    planner.at_most(node, node - 1, -4)
  }

  expect planner.work <= planner.rule_count
}

// Collects all but the first node and the last, which become nodes 0 and 1.
fn Planner.collect(edit self) {
  node_count = @engine.node_count()
  is_held = List.filled_by(node_count, node => node == 0 or node == node_count - 1)
  (@engine, _) = @engine.collect(is_held, 0, 1000)
}

// Puts each node after the one before, and some within a window that's long enough for all of them.
fn plan_in_order(seed: u64) -> Planner {
  var rng = random.new(seed), planner = Planner {}
  (day_count, day_size, step) = (rng.between(1, 3), 80, rng.between(1, 50))
  window = day_count * day_size * step * rng.between(100, 200) / 100
  (reach, deadline_share, upper_share) = (rng.between(1, 6), rng.float(), rng.float())
  start = planner.add_node()
  for _ in 0..day_count {
    for _ in 0..day_size {
      node = planner.add_node()
      var rules: List<(Node, Node, Int)> = [(node, node - 1, -step)]
      rules.push((node, rng.between(max(node - reach, 0), node - 1), -rng.between(0, step)))
      if rng.chance(deadline_share) { rules.extend([(node, start, 0), (start, node, window)]) }
      if node > 1 and rng.chance(upper_share) {
        rules.push((node - 1, node, step * rng.between(1, 20)))
      }

      rng.shuffle(edit rules)
      for (from, to, weight) in rules { planner.at_most(from, to, weight) }
    }

    planner.collect()
  }

  planner
}

test "a plan that's made in order of time takes linear time, day after day" (seed: u64) {
  planner = plan_in_order(seed)
  expect planner.work <= planner.rule_count
}

// After a collection here, a new node that started at 0 would be later than it needs to be.
test "a plan takes linear time wherever its times have drifted" {
  planner = plan_in_order(8589934595)
  expect planner.work <= planner.rule_count
}
