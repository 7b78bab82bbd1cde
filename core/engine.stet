// Constraints that can all be met, in whichever of two forms suits them. Both answer alike.
//
// Any network can be a Schedule, which is a graph that's searched. One that turns out to be small
// scenes around a few hubs becomes a Layout, which is far quicker, for as long as it keeps to that.

import ./collector { keeps_allowance }
import ./earliest { earliest_times }
import ./graph { Edge, Graph, Node, Weight, has_edges }
import ./layout { Layout, collection_follows, some_timing_is_allowed }
import ./numbering { is_collected, is_subset }
import ./rules {
  can_be_met, is_most, greatest_gap_is_most, keeps_all, mention, rules_imply, rules_of,
}
import ./schedule { Schedule }
import ./search { Search, centered }
import ./survey
import ./timing { Timing, allows }

// A graph with fewer edges than this is never laid out.
pub const first_survey = 1024

// A collection that leaves fewer edges than this gives up the layout, and the memory that it holds.
const min_laid_out_edges = 64

type Form = searched(Schedule) | laid_out(Layout)

pub type Engine {
  form: Form,
  // A graph's shape is looked at each time that its edges double, which costs little for each one.
  next_survey: Size,
}
  claim @next_survey >= first_survey
  claim match @form {
    :searched(schedule) => schedule.is_good()
    :laid_out(layout) => layout.is_ready()
  }

// The engine's graph, or none while it's laid out.
pub spec fn Engine.graph(self) -> Graph? {
  if @form is :searched(schedule) { schedule.graph } else { none }
}

pub fn Engine.node_count(self) -> Size {
  match @form {
    :searched(schedule) => schedule.graph.node_count()
    :laid_out(layout) => layout.node_count()
  }
}

// The engine's edges, in whichever form they are.
pub spec fn Engine.rules(self) -> [Edge] {
  match @form {
    :searched(schedule) => rules_of(schedule.graph)
    :laid_out(layout) => layout.rules()
  }
}

pub spec fn Engine.means_same(self, before: Engine) -> Bool {
  every timing: Timing {
    keeps_all(timing, @rules()) == keeps_all(timing, before.rules())
  }
}

// Whether an engine has taken on one more edge, or has rightly found that no timing keeps to it.
pub spec fn Engine.has_added(self, before: Engine, edge: Edge, is_possible: Bool) -> Bool {
  (if is_possible { @node_count() == before.node_count() }) and every timing: Timing {
    (is_possible and keeps_all(timing, @rules()))
      == (keeps_all(timing, before.rules()) and timing.gap(edge.from, edge.to) <= edge.weight)
  }
}

pub proof fn rules_can_be_met(engine: Engine) {
  claim can_be_met(engine.rules())

  match engine.form {
    :searched(schedule) => prove keeps_all(Timing { times: schedule.times }, engine.rules())
    :laid_out(layout) => some_timing_is_allowed(layout)
  }
}

pub fn Engine.new() -> Engine {
  claim result.node_count() == 0 and every timing: Timing { keeps_all(timing, result.rules()) }

  Engine.searching(Schedule {})
}

fn Engine.searching(take schedule: Schedule) -> Engine {
  proved require schedule.is_good()

  next_survey = max(2 * schedule.graph.edge_count, first_survey)
  Engine { form: :searched(schedule), next_survey }
}

pub fn Engine.is_laid_out(self) -> Bool { @form is :laid_out(_) }

pub fn Engine.add_node(edit self) {
  claim @node_count() == (old self).node_count() + 1 and @means_same(old self)

  match edit @form {
    :searched(schedule) => schedule.add_node()
    :laid_out(layout) => layout.add_node()
  }
}

// Adds a constraint. Returns false if it contradicts the others, and the engine is then of no use.
pub fn Engine.constrain(edit self, edge: Edge) -> Bool {
  claim @has_added(old self, edge, result)

  proof rules_can_be_met(self)
  if edit @form is :laid_out(layout) {
    outcome: Bool? = layout.constrain(edge) catch _ { none }
    if outcome == true { return true }
    if outcome == false {
      self = Engine.new()
      return false
    }

    self = Engine.searching(schedule_of(layout))
  }

  @constrain_graph(edge)
}

fn Engine.constrain_graph(edit self, edge: Edge) -> Bool {
  proved require @form is :searched(_)
  claim @has_added(old self, edge, result)

  :searched(schedule) = edit @form else panic("a layout has been made a graph by now")
  if not schedule.constrain(edge) { return false }

  if schedule.graph.edge_count >= @next_survey {
    @next_survey *= 2
    if survey.count_hubs(schedule.graph) is some(hub_count) { @lay_out(hub_count) }
  }

  true
}

// Turns a graph into a layout whose first nodes are the hubs, unless it's too much for the tables.
pub fn Engine.lay_out(edit self, hub_count: Size) {
  claim @node_count() == (old self).node_count() and @means_same(old self)

  :searched(schedule) = @form else return
  layout = Layout.of(schedule.graph, hub_count) catch _ { return }
  @form = :laid_out(layout)
}

// Returns a copy of the engine's constraints as a graph, whichever form they're in.
pub fn Engine.to_schedule(self) -> Schedule {
  claim result.is_good() and result.graph.node_count() == @node_count()
  claim every timing: Timing { allows(result.graph, timing) == keeps_all(timing, @rules()) }

  proof rules_can_be_met(self)
  match @form {
    :searched(schedule) => schedule
    :laid_out(layout) => schedule_of(layout)
  }
}

fn schedule_of(layout: Layout) -> Schedule {
  proved require can_be_met(layout.rules())
  claim result.is_good() and result.graph.node_count() == layout.node_count()
  claim every timing: Timing {
    allows(result.graph, timing) == keeps_all(timing, layout.rules())
  }

  claim every node: Node {
    if has_edges(result.graph, node) { mention(layout.rules(), node) }
  }

  var schedule = Schedule {}
  for count in 0..layout.node_count() {
    invariant schedule.is_good() and schedule.graph.node_count() == count
    invariant every from: Node {
      every to: Node { schedule.graph.limit(from, to) is none }
    }

    schedule.add_node()
  }

  edges = layout.edges()
  prove every edge in edges { layout.rules().has(edge) } by { prove edges.has(edge) }
  prove every rule in layout.rules() { edges.has(rule) } by { prove layout.rules().has(rule) }
  prove can_be_met(edges)

  // With times that suit them all, no edge has to move a node, so their order doesn't matter.
  schedule.times = earliest_times(layout.node_count(), edges)
  for at, edge in edges {
    invariant every timing: Timing {
      allows(schedule.graph, timing) == keeps_all(timing, edges[..at])
    }

    _ = schedule.constrain(edge)  // A layout's edges can't contradict each other.
  }

  schedule
}

// Returns the weights of the shortest paths from one node to another, and back.
pub fn Engine.round_trip(self, from: Node, to: Node) -> (Weight?, Weight?) {
  claim if max(from, to) < @node_count() {
    is_most(@rules(), from, to, result.0) and is_most(@rules(), to, from, result.1)
  }

  match @form {
    :searched(schedule) => {
      (there, back) = schedule.round_trip(from, to)

      // A graph's greatest gaps are those of its list of edges.
      proof if max(from, to) < @node_count() {
        greatest_gap_is_most(schedule.graph, from, to, there)
        greatest_gap_is_most(schedule.graph, to, from, back)
      }

      (there, back)
    }
    :laid_out(layout) => layout.round_trip(from, to)
  }
}

// What `plainly_implies` keeps from one call to the next, while its engine doesn't change.
pub data Probe { search: Search = Search.new(), times: List<Weight>? = none }

// Whether a lookup, or a search that scans up to `limit` edges, shows that an edge says nothing
// new.
pub fn Engine.plainly_implies(self, edit probe: Probe, edge: Edge, limit: Size) -> Bool {
  require max(edge.from, edge.to) < @node_count()
  claim if result { rules_imply(@rules(), edge.from, edge.to, edge.weight) }

  Edge { from, to, weight } = edge
  if from == to { return weight >= 0 }
  match @form {
    :laid_out(layout) => {
      most = layout.round_trip(from, to).0 else return false
      most <= weight
    }
    :searched(schedule) => {
      if schedule.graph.weight(from, to) is some(most) and most <= weight { return true }
      if probe.times is none { probe.times = centered(schedule.graph, schedule.times) }
      probe.times is some(times) and probe.search.finds_bypass(schedule.graph, times, edge, limit)
    }
  }
}

pub fn Engine.edge_count(self) -> Size {
  match @form {
    :searched(schedule) => schedule.graph.edge_count
    :laid_out(layout) => layout.edge_count()
  }
}

// Lists the edges, in order of the node that they leave.
pub fn Engine.edges(self) -> List<Edge> {
  claim every edge: Edge { result.has(edge) == @rules().has(edge) }

  match @form {
    :searched(schedule) => schedule.graph.edges()
    :laid_out(layout) => {
      var edges = layout.edges()
      edges.sort_by_int(edge => edge.from)
      edges
    }
  }
}

// Returns the smaller engine, and which nodes it kept. They stay in the same order.
pub fn Engine.collect(
  take self,
  is_held: [Bool],
  max_growth: Size,
  search_limit: Size,
) -> (Engine, List<Bool>) {
  require is_held.size == @node_count()
  claim is_subset(is_held, result.1) and result.0.node_count() == result.1.count(kept => kept)
  claim is_collected(@rules(), result.0.rules(), [], result.1)
  claim if @graph() is some(before) {
    result.0.graph() is some(after) and keeps_allowance(before, after, result.1, max_growth)
  }

  Engine { form, next_survey } = take self
  match take form {
    :searched(schedule) => collect_graph(schedule, is_held, max_growth, search_limit)
    :laid_out(layout) => collect_layout(layout, next_survey, is_held, max_growth, search_limit)
  }
}

fn collect_graph(
  take schedule: Schedule,
  is_held: [Bool],
  max_growth: Size,
  search_limit: Size,
) -> (Engine, List<Bool>) {
  proved require schedule.is_good()
  claim is_subset(is_held, result.1)
    and collector.keeps_only_linked(schedule.graph, is_held, result.1)
  claim result.0.graph() is some(after)
    and keeps_allowance(schedule.graph, after, result.1, max_growth)
  claim is_collected(rules_of(schedule.graph), result.0.rules(), [], result.1)

  (smaller, is_kept) = collector.collect(schedule, is_held, max_growth, search_limit)
  (Engine.searching(smaller), is_kept)
}

fn collect_layout(
  take before: Layout,
  next_survey: Size,
  is_held: [Bool],
  max_growth: Size,
  search_limit: Size,
) -> (Engine, List<Bool>) {
  proved require before.is_ready(), before.has_nodes(is_held.size), next_survey >= first_survey
  claim is_subset(is_held, result.1) and result.0.node_count() == result.1.count(kept => kept)
  claim is_collected(before.rules(), result.0.rules(), [], result.1)

  spec first = before.rules()
  proof some_timing_is_allowed(before)
  var layout = take before
  outcome: List<Bool>? = layout.collect(is_held, max_growth, search_limit) catch _ { none }
  if outcome is some(is_kept) {
    if layout.edge_count() >= min_laid_out_edges {
      return (Engine { form: :laid_out(layout), next_survey }, is_kept)
    }

    proof some_timing_is_allowed(layout)
    engine = Engine.searching(schedule_of(layout))
    return (engine, is_kept)
  }

  // The graph takes over from wherever the tables gave up.
  schedule = schedule_of(layout)
  spec middle = rules_of(schedule.graph)
  (engine, is_kept) = collect_graph(schedule, is_held, max_growth, search_limit)
  proof collection_follows(layout, first, is_held, middle, engine.rules(), is_kept)
  (engine, is_kept)
}
