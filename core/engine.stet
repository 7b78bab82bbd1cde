// Constraints that can all be met, in whichever of two forms suits them. Both answer alike.
//
// Any network can be a Schedule, which is a graph that's searched. One that turns out to be small
// scenes around a few hubs becomes a Layout, which is far quicker, for as long as it keeps to that.

import ./collector { keeps_allowance }
import ./graph { Edge, Graph, Node, Weight }
import ./layout { Layout }
import ./numbering { is_collected, keeps_held }
import ./rules { can_be_met, is_most, keeps_all, rules_of }
import ./schedule { Schedule }
import ./survey
import ./timing { Timing, allows, is_greatest_gap }

// A graph with fewer edges than this is never laid out.
pub const first_survey = 1024

// A collection that leaves fewer edges than this gives up the layout, and the memory that it holds.
const min_laid_out_edges = 64

type Form = searched(Schedule) | laid_out(Layout)

pub type Engine {
  form: Form,
  // A graph's shape is looked at each time that its edges double, which costs little for each one.
  next_survey: Size,
}
  claim @next_survey >= first_survey
  claim if @form is :searched(schedule) { schedule.is_good() }

// The engine's graph, or none while it's laid out.
pub spec fn Engine.graph(self) -> Graph? {
  if @form is :searched(schedule) { schedule.graph } else { none }
}

// A timing that the graph allows.
pub spec fn Engine.evidence(self) -> Timing {
  Timing { times: if @form is :searched(schedule) { schedule.times } else { [] } }
}

pub fn Engine.new() -> Engine {
  claim result.graph() is some(graph) and graph.node_count() == 0

  Engine.searching(Schedule {})
}

fn Engine.searching(take schedule: Schedule) -> Engine {
  proved require schedule.is_good()

  next_survey = max(2 * schedule.graph.edge_count, first_survey)
  Engine { form: :searched(schedule), next_survey }
}

pub fn Engine.is_laid_out(self) -> Bool { @form is :laid_out(_) }

pub fn Engine.add_node(edit self) {
  claim @is_laid_out() == (old self).is_laid_out()
  claim if (old self).graph() is some(before) and @graph() is some(after) {
    after.node_count() == before.node_count() + 1
      and every timing: Timing { allows(after, timing) == allows(before, timing) }
  }

  match edit @form {
    :searched(schedule) => schedule.add_node()
    :laid_out(layout) => layout.add_node()
  }
}

// Adds a constraint. Returns false if it contradicts the others, and the engine is then of no use.
pub fn Engine.constrain(edit self, edge: Edge) -> Bool {
  claim if (old self).graph() is some(before) and @graph() is some(after) {
    after.node_count() == before.node_count() and every timing: Timing {
      (result and allows(after, timing))
        == (allows(before, timing) and timing.gap(edge.from, edge.to) <= edge.weight)
    }
  }

  claim if not (old self).is_laid_out()
      and (not result or (old self).edge_count() + 1 < first_survey) {
    not @is_laid_out() and @edge_count() <= (old self).edge_count() + 1
  }

  if edit @form is :laid_out(layout) {
    outcome: Bool? = layout.constrain(edge) catch _ { none }
    if outcome is some(is_possible) { return is_possible }
  }

  @constrain_graph(edge)
}

fn Engine.constrain_graph(edit self, edge: Edge) -> Bool {
  claim if (old self).graph() is some(before) and @graph() is some(after) {
    after.node_count() == before.node_count() and every timing: Timing {
      (result and allows(after, timing))
        == (allows(before, timing) and timing.gap(edge.from, edge.to) <= edge.weight)
    }
  }

  claim if not (old self).is_laid_out()
      and (not result or (old self).edge_count() + 1 < first_survey) {
    not @is_laid_out() and @edge_count() <= (old self).edge_count() + 1
  }

  if @form is :laid_out(layout) { self = Engine.searching(schedule_of(layout)) }
  :searched(schedule) = edit @form else panic("it has just been made a graph")
  if not schedule.constrain(edge) { return false }

  if schedule.graph.edge_count >= @next_survey {
    @next_survey *= 2
    if survey.count_hubs(schedule.graph) is some(hub_count) { @lay_out(hub_count) }
  }

  true
}

// Turns a graph into a layout whose first nodes are the hubs, unless it's too much for the tables.
pub fn Engine.lay_out(edit self, hub_count: Size) {
  :searched(schedule) = @form else return
  layout = Layout.of(schedule.graph, hub_count) catch _ { return }
  @form = :laid_out(layout)
}

fn schedule_of(layout: Layout) -> Schedule {
  claim result.is_good()

  var schedule = Schedule {}
  for _ in 0..layout.node_count() { schedule.add_node() }
  for edge in layout.edges() {
    if not schedule.constrain(edge) { panic("a layout's edges are possible") }
  }

  schedule
}

// Returns the weights of the shortest paths from one node to another, and back.
pub fn Engine.round_trip(self, from: Node, to: Node) -> (Weight?, Weight?) {
  claim if @graph() is some(graph) and from < graph.node_count() and to < graph.node_count() {
    is_greatest_gap(graph, from, to, result.0) and is_greatest_gap(graph, to, from, result.1)
  }

  match @form {
    :searched(schedule) => schedule.round_trip(from, to)
    :laid_out(layout) => layout.round_trip(from, to)
  }
}

pub fn Engine.edge_count(self) -> Size {
  match @form {
    :searched(schedule) => schedule.graph.edge_count
    :laid_out(layout) => layout.edge_count()
  }
}

// Lists the edges, in order of the node that they leave.
pub fn Engine.edges(self) -> List<Edge> {
  match @form {
    :searched(schedule) => schedule.graph.edges()
    :laid_out(layout) => {
      var edges = layout.edges()
      edges.sort_by_int(edge => edge.from)
      edges
    }
  }
}

// Returns the smaller engine, and which nodes it kept. They stay in the same order.
pub fn Engine.collect(
  take self,
  is_held: [Bool],
  max_growth: Size,
  search_limit: Size,
) -> (Engine, List<Bool>) {
  claim keeps_held(is_held, result.1)
  claim if @graph() is some(before) {
    result.0.graph() is some(after)
      and before.node_count() == is_held.size
      and is_collected(rules_of(before), rules_of(after), [], result.1)
      and keeps_allowance(before, after, result.1, max_growth)
  }

  var form = take @form
  if edit form is :laid_out(layout) {
    outcome: List<Bool>? = layout.collect(is_held, max_growth, search_limit) catch _ { none }
    if outcome is some(is_kept) {
      if layout.edge_count() < min_laid_out_edges {
        return (Engine.searching(schedule_of(layout)), is_kept)
      }

      return (Engine { form, next_survey: @next_survey }, is_kept)
    }
  }

  schedule = match take form {
    :searched(searched) => searched
    :laid_out(layout) => schedule_of(layout)
  }

  (smaller, is_kept) = collector.collect(schedule, is_held, max_growth, search_limit)
  (Engine.searching(smaller.centered()), is_kept)
}
