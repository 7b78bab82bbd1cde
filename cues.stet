// A network of events and the timing rules between them, such as "at least 4 seconds after", with a
// collector that forgets the events you no longer hold and keeps every limit that they implied. A
// rule is in ink, and there for good, unless it's given in pencil.
//
// Times are whole numbers, in any unit that you choose. This file has the public calls with their
// claims, and core/terms.stet defines the words that those use.

pub module

part core/collecting, core/network, core/terms, core/proofs/cues

import ./core/clash { falls_short, find_clash, find_reason, is_clash, is_reason, spans_of }
import ./core/engine { Engine, rules_can_be_met }
import ./core/engines { Engines, are_alike, has_gained_edge, has_gained_node }
import ./core/graph { Edge, Node, Weight }
import ./core/history { are_named, is_named, stand_for }
import ./core/numbering { kept_nodes, lists_kept, new_number }
import ./core/pencil { Span, is_backward, is_combined, keeps_span, keeps_spans, with_spans }
import ./core/rules { can_be_met, can_complete, is_most, keeps_all, most_is_unique, picked }
import ./core/stale { keeps_chosen, may_choose }
import ./core/timing { Timing }

// Enough to be exact in a small network. It limits each search, and not how many there are.
pub const default_search_limit = 1000

// Refers to an event. Nothing ties it to one network, so use it only with the network that made it
// and those that were collected from that one afterward.
pub type Event { pub readonly id: Size }

// Refers to a pencilled rule. Like an event, it isn't tied to one network.
pub type RuleHandle { pub readonly id: Size }

// Says that `later` is from `least` to `most` after `earlier`. A limit that's absent is none.
pub data PencilledRule { handle: RuleHandle, earlier: Event, later: Event, least: Int?, most: Int? }
  where not is_backward(least, most)

// The range of `later - earlier` over all the schedules that keep to the rules. An end is none if
// nothing limits it. The ends are i128s, since a chain of rules can add up to more than an Int.
pub data Gap { least: i128?, greatest: i128? }

// Says that `to` is at most `most` after `from`. A lower limit is one of these the other way round:
// "b is at least 4 after a" is "a is at most -4 after b".
pub data Constraint { from: Event, to: Event, most: i128 }

// The pencilled rules that set each end of a gap, oldest first. Each list gives that very limit
// together with the inked rules, and none of its rules can be left out. It's empty if ink alone
// gives the limit, or the end has none.
pub data Reasons { least: List<PencilledRule>, greatest: List<PencilledRule> }

// Why a network is impossible.
pub type Clash =
  // The inked rules are impossible by themselves.
  | in_ink
  // These rules, oldest first, are impossible together with the inked ones, and none of them can be
  // left out. Moving any one of the limits at fault by the shortfall settles this clash.
  | in_pencil(faults: List<Fault>, shortfall: i128)

// A rule in a clash. Its least is too high, or its most is too low.
pub data Fault { rule: PencilledRule, limit: Limit }

// One of a pencilled rule's limits: `:least` or `:most`.
pub type Limit = clash.Limit

// The event isn't in this network, most likely because it was collected.
pub data UnknownEvent { event: Event }

// The rule isn't in pencil, most likely because it was erased, inked or cleared.
pub data UnknownRule { handle: RuleHandle }

// A pencilled rule's least is more than its most.
pub data LeastAboveMost {}

// No schedule keeps to all of the rules.
pub data Impossible {}

UnknownEvent is Shown {
  fn text(self) -> Text { "event {@event.id} isn't in the network" }
}

UnknownRule is Shown {
  fn text(self) -> Text { "rule {@handle.id} isn't in pencil" }
}

LeastAboveMost is Shown {
  fn text(self) -> Text { "a pencilled rule's least can't be more than its most" }
}

Impossible is Shown {
  fn text(self) -> Text { "the timing rules contradict each other" }
}

pub type Network {
  // In the order that they were added. An event's position here is its node in the engine.
  members: List<Event>,
  next_id: Size,
  engines: Engines,
  // Oldest first.
  pencilled: List<PencilledRule> = [],
  next_handle: Size = 0,
  // All the rules that were ever inked, each as an edge from one event's id to another's. They're
  // only for the claims, and take no time or memory.
  rules: ProofOnly<List<Edge>> = proof_only([]),
}
  // No id is used twice, and `find` can search by halves.
  claim are_in_order(@members) and every event in @members { event.id < @next_id }

  // No handle is used twice either, and a pencilled rule's events are still there.
  claim are_oldest_first(@pencilled) and every rule in @pencilled { rule.handle.id < @next_handle }
  claim are_between(@pencilled, @members)

  // Each engine means just what its rules do, however much has been collected.
  claim every rule in @rules { rule.from < @next_id and rule.to < @next_id }
  claim means(@engines.inked, @members, @rules)
  claim means(@engines.combined(), @members, with_pencil(@rules, @pencilled))
  claim @engines.has_pencil() == not @pencilled.is_empty()

  // Ids only count up, and a handle that has gone never comes back.
  claim every pub method {
    @next_id >= old @next_id and @next_handle >= old @next_handle and every rule in @pencilled {
      rule.handle.id >= old @next_handle or (old self).is_in_pencil(rule.handle)
    }
  }

  // Ink is never taken back.
  claim every pub method { (old @rules).is_prefix_of(@rules) }

  // An impossible network stays impossible, unless a pencilled rule is taken back.
  claim every pub method except [change, erase] {
    if not (old self).is_possible() { not @is_possible() }
  }

pub fn Network.new() -> Network {
  claim result.rules.is_empty() and result.members.is_empty() and result.pencilled.is_empty()

  Network { members: [], next_id: 0, engines: Engines.new(Engine.new()) }
}

// Adds an event, which may happen at any time until a rule says otherwise.
pub fn Network.add_event(edit self) -> Event {
  claim terminates
  claim result.id == old @next_id and @next_id > result.id
  claim @has(result) and @members == old @members + [result]
  claim @rules == old @rules and @has_same_pencil(old self)

  event = Event { id: @next_id }
  @next_id += 1
  @members.push(event)
  @engines.add_node()
  proof event_is_added(old self, @engines, event)
  event
}

// Adds the rule that `later` is at least `least` after `earlier`, in ink. Like any rule, it's
// accepted even if it contradicts the others, and `is_possible` is then false.
pub fn Network.at_least(edit self, earlier: Event, later: Event, least: Int) fails UnknownEvent {
  claim terminates
  claim fails == not ((old self).has(earlier) and (old self).has(later))
  claim if fails { identical(self, old self) }
  claim if succeeds { @has_added(old self, [at_least_rule(earlier, later, least)]) }

  @constrain(Edge { from: @node(later), to: @node(earlier), weight: -i128(least) })
}

// Adds the rule that `later` is at most `most` after `earlier`. It may also come before it.
pub fn Network.at_most(edit self, earlier: Event, later: Event, most: Int) fails UnknownEvent {
  claim terminates
  claim fails == not ((old self).has(earlier) and (old self).has(later))
  claim if fails { identical(self, old self) }
  claim if succeeds { @has_added(old self, [at_most_rule(earlier, later, most)]) }

  @constrain(Edge { from: @node(earlier), to: @node(later), weight: most })
}

// Adds the rule that `later` is from `least` to `most` after `earlier`, inclusive.
pub fn Network.between(edit self, earlier: Event, later: Event, least: Int, most: Int)
    fails UnknownEvent {
  claim terminates
  claim fails == not ((old self).has(earlier) and (old self).has(later))
  claim if fails { identical(self, old self) }
  claim if succeeds {
    @has_added(old self, [at_least_rule(earlier, later, least), at_most_rule(earlier, later, most)])
  }

  (to, from) = (@node(later), @node(earlier))
  @constrain(Edge { from: to, to: from, weight: -i128(least) })
  @constrain(Edge { from, to, weight: most })
}

// Adds the rule that `later` is from `least` to `most` after `earlier`, in pencil. It's accepted
// even if it contradicts the others. A collection keeps it, and holds its two events, unless it's
// asked to clear stale pencil.
pub fn Network.pencil(
  edit self,
  earlier: Event,
  later: Event,
  least: Int? = none,
  most: Int? = none,
) -> RuleHandle fails LeastAboveMost | UnknownEvent {
  claim terminates
  claim (fails UnknownEvent) == not ((old self).has(earlier) and (old self).has(later))
  claim succeeds == ((old self).has(earlier) and (old self).has(later) and are_ordered(least, most))
  claim if fails { identical(self, old self) }
  claim if succeeds { result.id == old @next_handle and @has_same_ink(old self) }
  claim if succeeds {
    @pencilled == old @pencilled + [PencilledRule { handle: result, earlier, later, least, most }]
  }

  (from, to) = (@node(earlier), @node(later))
  if is_backward(least, most) { fail LeastAboveMost {} }

  rule = PencilledRule { handle: RuleHandle { id: @next_handle }, earlier, later, least, most }
  span = Span { earlier: from, later: to, least, most }
  @next_handle += 1
  @pencilled.push(rule)
  @engines.pencil(span)
  proof rule_is_pencilled(old self, @engines, rule, span)
  rule.handle
}

// Replaces both limits of a pencilled rule, which keeps its handle and its place in the list.
pub fn Network.change(edit self, handle: RuleHandle, least: Int?, most: Int?)
    fails LeastAboveMost | UnknownRule {
  claim terminates
  claim (fails UnknownRule) == not (old self).is_in_pencil(handle)
  claim succeeds == ((old self).is_in_pencil(handle) and are_ordered(least, most))
  claim if fails { identical(self, old self) }
  claim @has_same_ink(old self) and @pencilled.size == old @pencilled.size
  claim if succeeds {
    every at, rule in old @pencilled {
      @pencilled[at]
        == if rule.handle == handle { PencilledRule { ..rule, least, most } } else { rule }
    }
  }

  at = @position(handle)
  if is_backward(least, most) { fail LeastAboveMost {} }

  var pencilled = copy @pencilled
  pencilled[at] = PencilledRule { ..pencilled[at], least, most }
  @set_pencilled(pencilled)
}

// Takes a pencilled rule back, as if it had never been given.
pub fn Network.erase(edit self, handle: RuleHandle) fails UnknownRule {
  claim terminates
  claim succeeds == (old self).is_in_pencil(handle)
  claim if fails { identical(self, old self) }
  claim @has_same_ink(old self) and not @is_in_pencil(handle)
  claim every at, rule in old @pencilled {
    if rule.handle == handle { @pencilled == (old @pencilled).without(at) }
  }

  at = @position(handle)
  var pencilled = copy @pencilled
  _ = pencilled.remove(at)
  @set_pencilled(pencilled)
}

// Makes a pencilled rule permanent. Its handle is refused from then on, and its events may be
// collected.
pub fn Network.ink(edit self, handle: RuleHandle) fails UnknownRule {
  claim terminates
  claim succeeds == (old self).is_in_pencil(handle)
  claim if fails { identical(self, old self) }
  claim @members == old @members and not @is_in_pencil(handle)
  claim every at, rule in old @pencilled {
    if rule.handle == handle {
      @pencilled == (old @pencilled).without(at) and @rules == old @rules + rule.edges()
    }
  }

  at = @position(handle)
  span = @span(@pencilled[at])
  @engines.ink(span)
  proof rule_is_inked(old self, @engines, at, span)
  @rules = proof_only(@rules + @pencilled[at].edges())
  _ = @pencilled.remove(at)
  if @pencilled.is_empty() { @engines.end_pencil() }
}

// The rules that are in pencil now, oldest first.
pub fn Network.pencilled_rules(self) -> [PencilledRule] { @pencilled }

// Whether some schedule keeps to all of the rules. It takes constant time.
pub fn Network.is_possible(self) -> Bool {
  claim result == can_be_met(@all_rules())

  proof engine_means_possible(@engines.combined(), @members, @all_rules())
  @engines.combined() is not none
}

// Returns how soon and how long after `earlier` the rules let `later` be.
pub fn Network.gap(self, earlier: Event, later: Event) -> Gap fails Impossible | UnknownEvent {
  claim terminates
  claim succeeds == (@has(earlier) and @has(later) and @is_possible())
  claim (fails UnknownEvent) == not (@has(earlier) and @has(later))
  claim if succeeds {
    is_most(@all_rules(), earlier.id, later.id, result.greatest)
      and is_most(@all_rules(), later.id, earlier.id, result.most_back())
  }

  from = @node(earlier)
  to = @node(later)
  engine = @engines.combined() else fail Impossible {}
  (greatest, back) = engine.round_trip(from, to)
  proof gap_is_by_ids(self, engine, from, to, greatest, back)
  Gap { least: back.map(weight => -weight), greatest }
}

// Says which pencilled rules set each end of `gap(earlier, later)`, and fails just as that would.
pub fn Network.reasons(self, earlier: Event, later: Event) -> Reasons
    fails Impossible | UnknownEvent {
  claim terminates
  claim succeeds == (@has(earlier) and @has(later) and @is_possible())
  claim (fails UnknownEvent) == not (@has(earlier) and @has(later))
  claim if succeeds {
    @has_in_order(result.least) and @has_in_order(result.greatest)
  }

  claim if succeeds and @gap(earlier, later) returns limits {
    is_reason(@rules, by_id(result.greatest), earlier.id, later.id, limits.greatest)
      and is_reason(@rules, by_id(result.least), later.id, earlier.id, limits.most_back())
  }

  gap = @gap(earlier, later)
  Reasons {
    least: @reason(@node(later), @node(earlier), gap.least.map(least => -least)),
    greatest: @reason(@node(earlier), @node(later), gap.greatest),
  }
}

// Says why the network is impossible, or returns none if it's possible. If there are several
// clashes, it gives one, so settling that may not be enough.
pub fn Network.clash(self) -> Clash? {
  claim terminates
  claim (result is none) == @is_possible()
  claim (result is some(:in_ink)) == not can_be_met(@rules)
  claim if result is some(:in_pencil(faults, shortfall)) {
    @has_in_order(blamed(faults)) and is_clash(@rules, by_id(blamed(faults))) and shortfall > 0
  }

  claim if result is some(:in_pencil(faults, shortfall)) {
    every at, fault in faults {
      falls_short(@rules, by_id(blamed(faults)), at, fault.limit, shortfall)
    }
  }

  if @is_possible() { return none }

  inked = @engines.inked else return Clash.in_ink
  spans = @spans(@pencilled)
  proof possible_is_by_nodes(self, inked, spans)
  (culprits, shortfall) = find_clash(inked, spans)
  faults = culprits.map(culprit => Fault { rule: @pencilled[culprit.at], limit: culprit.limit })
  proof clash_is_by_ids(self, inked, spans_of(culprits), faults, shortfall)
  Clash.in_pencil(faults, shortfall)
}

// Returns a network without the dead events, which are those that aren't in `held` and that no
// pencilled rule names. The events that remain keep their handles, and the gaps between them are
// exactly what they were. Pencilled rules are kept unless you clear them, and play no part in
// `max_growth` or in what's redundant.
//
// `max_growth` is how many constraints one removal may add, beyond those that go with it. A dead
// event that would add more stays, and the next collection tries it again. Dead events that are
// too costly one at a time are also tried together, as one removal.
//
// Constraints that others imply are discarded, and don't count as growth. `search_limit` is how
// many constraints may be looked at to show that one is redundant. Reaching it never makes an
// answer wrong, but may leave the network larger than it could be.
//
// `clear_stale` first erases the pencilled rules that name an event that isn't in `held`. It spares
// those that it takes to keep each gap between held events, or to keep the network impossible. A
// gap to an event that stays without being held may then widen.
pub fn Network.collect(
  take self,
  held: [Event],
  max_growth: Size = 0,
  search_limit: Size = default_search_limit,
  clear_stale: Bool = false,
) -> Network fails UnknownEvent {
  claim terminates
  claim fails == held.any(event => not (old self).has(event))
  claim if succeeds { result.is_possible() == (old self).is_possible() }

  // A collected event's id is never given out again, and nor is a rule's handle.
  claim if succeeds {
    result.next_id == (old self).next_id and result.next_handle == (old self).next_handle
  }

  claim if succeeds { held.all(event => result.has(event)) }
  claim if succeeds {
    every event in result.members { (old self).has(event) }
  }

  // The rules are the same, and `gap` and `is_possible` answer for those.
  claim if succeeds { result.rules == old @rules }
  claim if succeeds and not clear_stale { result.pencilled == old @pencilled }

  // Clearing only takes rules away, and none whose events are both held.
  claim if succeeds {
    (old self).has_in_order(result.pencilled) and (old self).keeps_fresh(result.pencilled, held)
  }

  claim if succeeds { result.has_same_gaps(old self, held) }
  claim if succeeds and not clear_stale { result.has_same_gaps(old self, result.members) }

  claim if succeeds and (old self).is_searched() {
    result.inked_count() - (old self).inked_count()
      <= max_growth * ((old self).events().size - result.events().size)
  }

  tested claim if succeeds {
    result.inked_count() - (old self).inked_count()
      <= max_growth * ((old self).events().size - result.events().size)
  }

  spec before = self
  pencilled = if clear_stale { @without_stale(held, search_limit) } else { @pencilled }
  collected = @collect_with(pencilled, held, max_growth, search_limit)
  proof if clear_stale { clearing_keeps_gaps(before, collected, held) }
  proof if not clear_stale { same_rules_keep_gaps(before, collected) }
  collected
}

pub fn Network.has(self, event: Event) -> Bool {
  claim result == @members.has(event)

  @find(event) is not none
}

// The network's events, oldest first.
pub fn Network.events(self) -> [Event] { @members }

// A pair of events has at most one constraint in each direction, however many rules you gave in ink
// or in pencil. An impossible network counts none.
pub fn Network.constraint_count(self) -> Size {
  claim if @pencilled.is_empty() { result == @inked_count() }

  @engines.combined()?.edge_count() else 0
}

// Lists the constraints. It fails if they're impossible, since an empty list would look possible.
pub fn Network.constraints(self) -> List<Constraint> fails Impossible {
  claim terminates
  claim succeeds == @is_possible()
  claim if succeeds {
    result.all(constraint => @has(constraint.from) and @has(constraint.to))
  }

  // The list allows the network's events just the times that all the rules do.
  claim if succeeds {
    every timing: Timing {
      keeps_constraints(timing, result) == can_complete(timing, ids(@members), @all_rules())
    }
  }

  engine = @engines.combined() else fail Impossible {}
  edges = engine.edges()
  listed = edges.map(edge => {
    Constraint { from: @members[edge.from], to: @members[edge.to], most: edge.weight }
  })

  proof edges_are_by_ids(self, engine, edges, listed)
  listed
}
