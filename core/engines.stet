// A network's two engines: one for the inked rules, and a second copy that has the pencilled ones
// as well. In either, none stands for rules that contradict each other.
//
// An engine can't take an edge back, since it keeps only the tightest for each pair, and a
// collection joins them. So pencilled rules never enter the inked engine. The second copy is never
// collected, and is made again whenever it's out of date.

import ./engine { Engine, rules_can_be_met }
import ./graph { Edge }
import ./pencil { Span, combine, is_combined }

// An engine is slow to move, so it stays where it is as its role changes.
type SecondCopy { engine: Engine?, role: Role = :in_use }

type Role =
  // Some rule is in pencil.
  | in_use
  // The last pencilled rule was inked, and the copy saves the next one making another. It's worth
  // keeping up to date for `life` more edges.
  | spare(life: Size)

pub type Engines { pub readonly inked: Engine?, second: SecondCopy? = none }
  claim if @second is some(second) and second.role is :spare(_) { are_alike(@inked, second.engine) }

// Whether two engines allow just the same timings.
pub spec fn are_alike(a: Engine?, b: Engine?) -> Bool {
  first = a else return b is none
  b is some(second) and second.node_count() == first.node_count() and second.means_same(first)
}

pub spec fn has_gained_node(before: Engine?, after: Engine?) -> Bool {
  first = before else return after is none
  after is some(engine)
    and engine.node_count() == first.node_count() + 1
    and engine.means_same(first)
}

pub spec fn has_gained_edge(before: Engine?, after: Engine?, edge: Edge) -> Bool {
  first = before else return after is none
  (after else first).has_added(first, edge, after is not none)
}

pub fn Engines.new(take inked: Engine?) -> Engines {
  claim identical(result.inked, inked) and not result.has_pencil()

  Engines { inked }
}

pub spec fn Engines.has_pencil(self) -> Bool { @second is some(second) and second.role is :in_use }

// The engine that answers for all of the rules.
pub fn Engines.combined(self) -> read Engine? {
  if @second is some(second) and second.role is :in_use { second.engine } else { @inked }
}

pub fn Engines.into_inked(take self) -> Engine? { take @inked }

pub fn Engines.add_node(edit self) {
  claim has_gained_node(old @inked, @inked) and has_gained_node((old self).combined(), @combined())
  claim @has_pencil() == (old self).has_pencil()

  if edit @inked is some(engine) { engine.add_node() }
  if edit @second is some(second) and edit second.engine is some(engine) { engine.add_node() }
}

// Adds an edge in ink.
pub fn Engines.constrain(edit self, edge: Edge) {
  claim has_gained_edge(old @inked, @inked, edge)
  claim has_gained_edge((old self).combined(), @combined(), edge)
  claim @has_pencil() == (old self).has_pencil()

  add_edge(edit @inked, edge)
  edit second = @second else return
  if edit second.role is :spare(life) {
    if life == 0 {
      @second = none
      return
    }

    life -= 1
  }

  add_edge(edit second.engine, edge)

  // If a spare found the edge impossible, so did the inked engine, and the other way round.
  proof if @inked is some(engine) { rules_can_be_met(engine) }
  proof if second.engine is some(engine) { rules_can_be_met(engine) }
}

inline fn add_edge(edit engine: Engine?, edge: Edge) {
  claim has_gained_edge(old engine, engine, edge)

  if edit engine is some(possible) {
    if not possible.constrain(edge) { engine = none }
  }
}

// Adds a span in ink.
pub fn Engines.ink(edit self, span: Span) {
  claim is_combined(old @inked, @inked, [span])
  claim is_combined((old self).combined(), @combined(), [span])
  claim @has_pencil() == (old self).has_pencil()

  if span.least_edge() is some(edge) { @constrain(edge) }
  if span.most_edge() is some(edge) { @constrain(edge) }
}

// Adds a span in pencil.
pub fn Engines.pencil(edit self, span: Span) {
  claim identical(@inked, old @inked) and @has_pencil()
  claim is_combined((old self).combined(), @combined(), [span])

  if @second is none { @second = SecondCopy { engine: @inked } }
  edit second = @second else panic("there's a second copy by now")
  second.role = :in_use
  if span.least_edge() is some(edge) { add_edge(edit second.engine, edge) }
  if span.most_edge() is some(edge) { add_edge(edit second.engine, edge) }
}

// Replaces all of the pencilled spans, by starting again from the inked engine.
pub fn Engines.set_pencil(edit self, spans: [Span]) {
  claim identical(@inked, old @inked) and @has_pencil() == not spans.is_empty()
  claim is_combined(@inked, @combined(), spans)

  @second = if spans.is_empty() { none } else { SecondCopy { engine: combine(@inked, spans) } }
}

// Makes the second copy a spare, once the last pencilled rule has been inked.
pub fn Engines.end_pencil(edit self) {
  proved require are_alike(@inked, @combined())
  claim identical(@inked, old @inked) and not @has_pencil()

  // Adding this many edges to a spare costs about as much as a new copy.
  life: Size = ((@inked?.node_count() else 0) + (@inked?.edge_count() else 0)) / 4
  if edit @second is some(second) { second.role = :spare(life) }
}
