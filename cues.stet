// A network of events and the timing rules between them, such as "at least 4 seconds after", with a
// collector that forgets the events you no longer hold and keeps every limit that they implied.
//
// Times are whole numbers, in any unit that you choose.

pub module

import ./core/engine { Engine }
import ./core/graph { Edge, Node }

// Enough to be exact in a small network, and to keep the work in proportion to a large one's size.
pub const default_search_limit = 1000

// Refers to an event. Nothing ties it to one network, so use it only with the network that made it
// and those that were collected from that one afterward.
pub type Event { pub readonly id: Size }

// The range of `later - earlier` over all the schedules that keep to the rules. An end is none if
// nothing limits it. The ends are i128s, since a chain of rules can add up to more than an Int.
pub data Gap { least: i128?, greatest: i128? }

// Says that `to` is at most `most` after `from`. A lower limit is one of these the other way round:
// "b is at least 4 after a" is "a is at most -4 after b".
pub data Constraint { from: Event, to: Event, most: i128 }

// The event isn't in this network, most likely because it was collected.
pub data UnknownEvent { event: Event }

// No schedule keeps to all of the rules.
pub data Impossible {}

UnknownEvent is Shown {
  fn text(self) -> Text { "event {@event.id} isn't in the network" }
}

Impossible is Shown {
  fn text(self) -> Text { "the timing rules contradict each other" }
}

pub type Network {
  // In the order that they were added. An event's position here is its node in the engine.
  members: List<Event>,
  next_id: Size,
  // This is none once the rules contradict each other, which no later rule can undo.
  engine: Engine?,
}
  // No id is used twice, and `find` can search by halves.
  claim are_in_order(@members) and every event in @members { event.id < @next_id }

  // An impossible network stays impossible, and ids only count up.
  claim every pub method {
    @next_id >= old @next_id and if not (old self).is_possible() { not @is_possible() }
  }

pub fn Network.new() -> Network { Network { members: [], next_id: 0, engine: Engine.new() } }

// Adds an event, which may happen at any time until a rule says otherwise.
pub fn Network.add_event(edit self) -> Event {
  claim result.id == old @next_id and @next_id > result.id
  claim @has(result)

  event = Event { id: @next_id }
  @next_id += 1
  @members.push(event)
  if edit @engine is some(engine) { engine.add_node() }
  event
}

// Adds the rule that `later` is at least `least` after `earlier`. Like any rule, it's accepted even
// if it contradicts the others, and `is_possible` is false from then on.
pub fn Network.at_least(edit self, earlier: Event, later: Event, least: Int) fails UnknownEvent {
  claim fails == not ((old self).has(earlier) and (old self).has(later))
  claim if fails { identical(self, old self) }

  @constrain(Edge { from: @node(later), to: @node(earlier), weight: -i128(least) })
}

// Adds the rule that `later` is at most `most` after `earlier`. It may also come before it.
pub fn Network.at_most(edit self, earlier: Event, later: Event, most: Int) fails UnknownEvent {
  claim fails == not ((old self).has(earlier) and (old self).has(later))
  claim if fails { identical(self, old self) }

  @constrain(Edge { from: @node(earlier), to: @node(later), weight: most })
}

// Adds the rule that `later` is from `least` to `most` after `earlier`, inclusive.
pub fn Network.between(edit self, earlier: Event, later: Event, least: Int, most: Int)
    fails UnknownEvent {
  claim fails == not ((old self).has(earlier) and (old self).has(later))
  claim if fails { identical(self, old self) }

  (to, from) = (@node(later), @node(earlier))
  @constrain(Edge { from: to, to: from, weight: -i128(least) })
  @constrain(Edge { from, to, weight: most })
}

// Whether some schedule keeps to all of the rules. It takes constant time.
pub fn Network.is_possible(self) -> Bool { @engine is not none }

// Returns how soon and how long after `earlier` the rules let `later` be.
pub fn Network.gap(self, earlier: Event, later: Event) -> Gap fails Impossible | UnknownEvent {
  from = @node(earlier)
  to = @node(later)
  engine = @engine else fail Impossible {}
  (greatest, back) = engine.round_trip(from, to)
  Gap { least: back.map(weight => -weight), greatest }
}

// Returns a network without the dead events, which are all those that aren't in `held`. The events
// that remain keep their handles, and the gaps between them are exactly what they were.
//
// `max_growth` is how many constraints one removal may add, beyond those that go with it. A dead
// event that would add more stays, and the next collection tries it again. Dead events that are
// too costly one at a time are also tried together, as one removal.
//
// Constraints that others imply are discarded, and don't count as growth. `search_limit` is how
// many constraints may be looked at to show that one is redundant. Reaching it never makes an
// answer wrong, but may leave the network larger than it could be.
pub fn Network.collect(
  take self,
  held: [Event],
  max_growth: Size = 0,
  search_limit: Size = default_search_limit,
) -> Network fails UnknownEvent {
  claim fails == held.any(event => not (old self).has(event))
  claim if succeeds { result.is_possible() == (old self).is_possible() }

  // A collected event's id is never given out again.
  claim if succeeds { result.next_id == (old self).next_id }

  tested claim if succeeds { held.all(event => result.has(event)) }
  tested claim if succeeds {
    result.constraint_count() - (old self).constraint_count()
      <= max_growth * ((old self).events().size - result.events().size)
  }

  var is_held = List.filled(@members.size, false)
  for event in held { is_held[@node(event)] = true }

  Network { members, next_id, engine } = take self
  match take engine {
    some(possible) => {
      (smaller, is_kept) = possible.collect(is_held, max_growth, search_limit)
      Network { members: chosen(members, is_kept), next_id, engine: smaller }
    }
    // There are no constraints to join, so every dead event can go.
    none => Network { members: chosen(members, is_held), next_id, engine: none }
  }
}

pub fn Network.has(self, event: Event) -> Bool { @find(event) is not none }

// The network's events, oldest first.
pub fn Network.events(self) -> [Event] { @members }

// A pair of events has at most one constraint in each direction, however many rules you gave. An
// impossible network keeps none.
pub fn Network.constraint_count(self) -> Size { @engine?.edge_count() else 0 }

// Lists the constraints. It fails if they're impossible, since an empty list would look possible.
pub fn Network.constraints(self) -> List<Constraint> fails Impossible {
  engine = @engine else fail Impossible {}
  engine.edges().map(edge => {
    Constraint { from: @members[edge.from], to: @members[edge.to], most: edge.weight }
  })
}

fn Network.constrain(edit self, edge: Edge) {
  if edit @engine is some(engine) and not engine.constrain(edge) { @engine = none }
}

fn Network.node(self, event: Event) -> Node { @find(event) else fail UnknownEvent { event } }

fn Network.find(self, event: Event) -> Node? {
  // The newest events have consecutive ids, so they're found without a search.
  guess = @members.size - (@next_id - event.id)
  if 0 <= guess < @members.size and @members[guess] == event { return guess }

  // So are the oldest, for as long as none of them has been collected.
  if event.id < @members.size and @members[event.id] == event { return event.id }

  at = @members.partition_point(member => member.id < event.id)
  if at < @members.size and @members[at] == event { at } else { none }
}

fn chosen(events: [Event], is_chosen: [Bool]) -> List<Event> {
  claim if are_in_order(events) { are_in_order(result) }
  claim every event in result { events.has(event) }

  var kept = List<Event>()
  for at, event in events {
    if is_chosen[at] { kept.push(event) }
  }

  kept
}

spec fn are_in_order(events: [Event]) -> Bool {
  every i in 0..events.size {
    every j in 0..i { events[j].id < events[i].id }
  }
}
