import random
import ./core/engines { has_second_copy, lay_out }
import ./tests/helpers { Growth, add_events }
import ./tests/model { Model, Rules }

fn Network.lay_out(edit self, hub_count: Size) { lay_out(edit @engines, hub_count) }

fn Network.is_laid_out(self) -> Bool { @engines.inked?.is_laid_out() else false }

test "limits add up along a chain" {
  var plan = Network.new()
  e = add_events(edit plan, 3)
  plan.between(e[0], e[1], 4, 10)
  plan.at_least(e[1], e[2], 2)
  expect plan.gap(e[0], e[1]) == Gap { least: 4, greatest: 10 }
  expect plan.gap(e[0], e[2]) == Gap { least: 6, greatest: none }
  expect plan.gap(e[2], e[0]) == Gap { least: none, greatest: -6 }
  expect plan.gap(e[1], e[1]) == Gap { least: 0, greatest: 0 }
}

test "a contradiction makes the network impossible for good" {
  var plan = Network.new()
  e = add_events(edit plan, 3)
  plan.at_least(e[0], e[1], 4)
  plan.at_least(e[1], e[2], 4)
  plan.at_most(e[0], e[2], 8)
  expect plan.is_possible()
  plan.at_most(e[0], e[2], 7)
  expect not plan.is_possible()
  plan.at_most(e[0], plan.add_event(), 100)
  expect plan.gap(e[0], e[1]) fails Impossible {}
  expect plan.constraints() fails Impossible {}
}

test "an event can't be after itself, and a range can't be empty" {
  var plan = Network.new()
  e = add_events(edit plan, 2)
  plan.between(e[0], e[0], 0, 0)
  expect plan.is_possible() and plan.constraint_count() == 0
  if each(true, false) { plan.at_least(e[0], e[0], 1) } else { plan.between(e[0], e[1], 5, 4) }
  expect not plan.is_possible()
}

test "only the tightest rule between two events is kept" {
  var plan = Network.new()
  e = add_events(edit plan, 2)
  for least in [3, 9, 5] { plan.at_least(e[0], e[1], least) }
  expect plan.constraints() == [Constraint { from: e[1], to: e[0], most: -9 }]
}

test "a rule about an unknown event is refused, and changes nothing" {
  var plan = Network.new()
  known = plan.add_event()
  stranger = Event { id: 1 }
  expect plan.between(known, stranger, 5, 4) fails UnknownEvent { event: stranger }
  expect plan.gap(stranger, known) fails UnknownEvent { event: stranger }
  expect plan.is_possible() and plan.constraint_count() == 0 and not plan.has(stranger)
}

type Pick = Int where 0 <= it < 5

test "gaps agree with the model, for limits of any size" (rules: List<(Pick, Pick, Int, Bool)>) {
  var plan = Network.new(), model = Model.new(5)
  e = add_events(edit plan, 5)
  if each(false, true) { plan.lay_out(2) }
  for (a, b, limit, is_upper) in rules {
    if is_upper {
      plan.at_most(e[a], e[b], limit)
      model.at_most(a, b, limit)
    } else {
      plan.at_least(e[a], e[b], limit)
      model.at_most(b, a, -i128(limit))
    }

    expect agrees(plan, model)
  }
}

test "gaps agree with the model in larger networks" (seed: u64) {
  var rng = random.new(seed), plan = Network.new(), model = Model.new(14)
  e = add_events(edit plan, 14)
  for _ in 0..rng.below(60) {
    (a, b, most) = (rng.below(14), rng.below(14), rng.between(-9, 20))
    if model.allows(a, b, most) {
      plan.at_most(e[a], e[b], most)
      model.at_most(a, b, most)
    }
  }

  expect agrees(plan, model)
}

fn Network.is_counted_rightly(self) -> Bool {
  pairs = @constraints().map(rule => (rule.from.id, rule.to.id))
  @constraint_count() == pairs.size == Set.of(pairs).size
}

// Compares every pair of the network's events. The model knows an event by its id.
fn agrees(plan: Network, model: Model) -> Bool {
  if plan.is_possible() != model.is_possible { return false }
  if not model.is_possible { return true }
  expect plan.is_counted_rightly()
  for a in plan.events() {
    for b in plan.events() {
      least = model.most(b.id, a.id).map(most => -most)
      if plan.gap(a, b) != (Gap { least, greatest: model.most(a.id, b.id) }) { return false }
    }
  }

  true
}

// A network and the model, which are given the same random rules.
type Rehearsal { rng: random.Rng, plan: Network = Network.new(), model: Model = Model.new(0) }

// Adds events, and rules between any that the network has. The limits are small, so that ties and
// exact gaps are common.
fn Rehearsal.extend(edit self, most_events: Size, may_contradict: Bool) {
  for _ in 0..@rng.between(1, most_events) {
    _ = @plan.add_event()
    @model.add_event()
  }

  @maybe_lay_out()
  events = copy @plan.events()
  (spread, lower_share) = (@rng.between(1, 30), @rng.below(4))
  for _ in 0..@rng.below(3 * events.size) {
    (a, b) = (events[@rng.below(events.size)], events[@rng.below(events.size)])
    most = @rng.between(-spread / 2, spread)
    @try_rule(a, b, most, may_contradict)
    if @rng.below(3) < lower_share { @try_rule(b, a, @rng.below(spread) - most, may_contradict) }
  }
}

// Every test that uses this runs in both of a network's forms.
fn Rehearsal.maybe_lay_out(edit self) {
  if each(false, true) { @plan.lay_out(@rng.between(0, @plan.events().size)) }
}

fn Rehearsal.try_rule(edit self, a: Event, b: Event, most: Int, may_contradict: Bool) {
  if @model.allows(a.id, b.id, most) or (may_contradict and @rng.below(20) == 0) {
    @plan.at_most(a, b, most)
    @model.at_most(a.id, b.id, most)
  }
}

fn Rehearsal.pick_held(edit self) -> List<Event> {
  share = @rng.float()
  var held = List<Event>()
  for event in @plan.events() {
    if @rng.chance(share) { held.push(event) }
  }

  held
}

test "a network that's collected again and again agrees with one that forgets nothing" (
  seed: u64,
  max_growth: Growth,
  search_limit: u8,
  may_contradict: Bool,
) {
  var run = Rehearsal { rng: random.new(seed) }
  for _ in 0..3 {
    run.extend(9, may_contradict)
    held = run.pick_held()
    before = run.plan
    run.plan = before.collect(held, max_growth, search_limit)

    expect held.all(event => run.plan.has(event))
    expect agrees(run.plan, run.model)
    expect run.plan.constraint_count() <= held.size * (held.size - 1)
    removed = before.events().size - run.plan.events().size
    expect run.plan.constraint_count() <= before.constraint_count() + removed * max_growth
  }
}

// What some of a network's constraints imply.
fn Network.model_of(self, constraints: [Constraint]) -> Model {
  var model = Model.new(@next_id)
  for rule in constraints { model.at_most(rule.from.id, rule.to.id, rule.most) }
  model
}

fn Model.implies(self, from: Event, to: Event, most: i128) -> Bool {
  @most(from.id, to.id) is some(known) and known <= most
}

// The joins of one event's constraints that the other constraints don't imply.
fn Network.needed_joins(self, event: Event) -> List<Constraint> {
  all = @constraints()
  rest = @model_of(all.filter(rule => rule.from != event and rule.to != event))
  outgoing = all.filter(rule => rule.from == event)
  joins = all.filter(rule => rule.to == event).flat_map(first => {
    outgoing.map(second => Constraint { ..first, to: second.to, most: first.most + second.most })
  })

  joins.filter(join => not rest.implies(join.from, join.to, join.most))
}

// How many constraints the network would gain if those joins replaced the event's own.
fn Network.growth_without(self, event: Event) -> Int {
  @needed_joins(event).size - @constraints().count(rule => rule.from == event or rule.to == event)
}

// The same, where a join that only tightens a constraint adds nothing.
fn Network.least_growth_without(self, event: Event) -> Int {
  pairs = @tightest()
  @growth_without(event) - @needed_joins(event).count(join => pairs.has((join.from.id, join.to.id)))
}

fn Network.has_redundancy(self) -> Bool {
  all = @constraints()
  all.any(
    rule => @model_of(all.filter(other => other != rule)).implies(rule.from, rule.to, rule.most)
  )
}

test "no constraint that's left is implied by the others" (seed: u64, max_growth: Growth) {
  var run = Rehearsal { rng: random.new(seed) }
  run.extend(10, may_contradict: false)
  held = run.pick_held()
  expect not run.plan.collect(held, max_growth).has_redundancy()
}

// Random rules seldom leave a dead event stuck, so this adds some that have many neighbors.
fn Rehearsal.add_hubs(edit self, count: Size) {
  others = copy @plan.events()
  for _ in 0..count {
    hub = @plan.add_event()
    @model.add_event()
    for other in @rng.sample(others, min(others.size, @rng.between(4, 8))) {
      @try_rule(hub, other, @rng.between(0, 9), false)
      @try_rule(other, hub, @rng.between(0, 9), false)
    }
  }
}

test "a dead event is left only if removing it would add too much" (seed: u64, max_growth: Growth) {
  var run = Rehearsal { rng: random.new(seed) }
  run.extend(10, may_contradict: false)
  held = copy run.plan.events()[1..]
  run.add_hubs(3)
  before = run.plan
  plan = before.collect(held, max_growth)
  for event in plan.events() {
    expect held.has(event) or plan.growth_without(event) > max_growth
  }

  expect not plan.has_redundancy()
  expect agrees(plan, run.model)
  removed = before.events().size - plan.events().size
  expect plan.constraint_count() <= before.constraint_count() + removed * max_growth
}

test "gaps are kept around costly dead events, however short the searches" (seed: u64) {
  var run = Rehearsal { rng: random.new(seed) }
  run.extend(10, may_contradict: false)
  held = copy run.plan.events()[1..]
  run.add_hubs(4)
  expect agrees(run.plan.collect(held, search_limit: run.rng.between(1, 60)), run.model)
}

// An event that's an exact time from another can hand it its constraints, which needs no joins.
fn Network.is_pinned(self, event: Event) -> Bool {
  @events().any(other => {
    gap = @gap(event, other)
    other != event and gap.least is not none and gap.least == gap.greatest
  })
}

// With one dead event and nothing redundant, there are no other savings to hide an excess.
test "each removal by itself keeps to the allowance" (seed: u64, max_growth: Growth) {
  var run = Rehearsal { rng: random.new(seed) }
  run.extend(10, may_contradict: false)
  run.add_hubs(2)
  var tidy = run.plan.collect(run.plan.events())
  if run.plan.is_laid_out() { tidy.lay_out(run.rng.below(tidy.events().size)) }
  for dead in tidy.events().last_items(4) {
    plan = tidy.collect(tidy.events().filter(event => event != dead), max_growth)
    if plan.has(dead) {
      expect plan.constraint_count() == tidy.constraint_count()
    } else {
      expect plan.constraint_count() <= tidy.constraint_count() + max_growth
      expect tidy.least_growth_without(dead) <= max_growth or tidy.is_pinned(dead)
    }
  }
}

test "a mesh of dead events goes, whatever the limits in it" (seed: u64) {
  var run = Rehearsal { rng: random.new(seed) }
  for _ in 0..16 {
    _ = run.plan.add_event()
    run.model.add_event()
  }

  run.maybe_lay_out()

  // Each event has four neighbors, which makes it too costly to remove alone.
  events = copy run.plan.events()
  for i in 0..16 {
    for step in [1, 6] {
      (a, b) = (events[i], events[(i + step) % 16])
      if run.rng.below(12) > 0 { run.try_rule(a, b, run.rng.between(-1, 9), false) }
      if run.rng.below(12) > 0 { run.try_rule(b, a, run.rng.between(4, 9), false) }
    }
  }

  held = run.rng.sample(events, run.rng.between(0, 3))
  plan = run.plan.collect(held)
  expect plan.constraint_count() <= held.size * (held.size - 1)
  expect plan.events().size == held.size
  expect agrees(plan, run.model)
}

test "with no limit on growth, every dead event goes" (seed: u64, search_limit: u8) {
  var run = Rehearsal { rng: random.new(seed) }
  run.extend(12, may_contradict: false)
  held = copy run.plan.events()
  run.add_hubs(3)
  plan = run.plan.collect(held, Size.largest(), search_limit)
  expect plan.events() == held and agrees(plan, run.model)
}

// A small version of bench/season.stet, which gives each rule to the plain version too.
type Season {
  rng: random.Rng,
  tick: Int,
  plan: Network = Network.new(),
  rules: Rules = Rules.new(),
  times: List<Int> = [],
  show: List<Event> = [],
}

fn Season.new(seed: u64, tick: Int) -> Season {
  var season = Season { rng: random.new(seed), tick }
  for i in 0..season.rng.between(2, 40) {
    season.show.push(season.add_event(100 * i))
    if i > 0 { season.tie(season.show[i - 1], season.show[i]) }
  }

  season
}

fn Season.add_event(edit self, time: Int) -> Event {
  @times.push(time * @tick)
  @plan.add_event()
}

fn Season.tie(edit self, a: Event, b: Event) {
  gap = @times[b.id] - @times[a.id]
  least = gap - @rng.below(30) * @tick
  @rules.at_most(b.id, a.id, -least)
  if @rng.below(2) == 0 {
    @plan.at_least(a, b, least)
  } else {
    most = gap + @rng.below(30) * @tick
    @plan.between(a, b, least, most)
    @rules.at_most(a.id, b.id, most)
  }
}

// Adds enough scenes for the network to be laid out, and returns the events to hold.
fn Season.plan_day(edit self) -> List<Event> {
  var held = copy @show
  for _ in 0..14 {
    first = @rng.below(@show.size - 1)
    var steps: List<Event> = [@show[first]]
    for i in 1..=@rng.between(20, 40) {
      step = @add_event(100 * first + 2 * i)
      for _ in 0..@rng.between(1, 3) { @tie(steps[@rng.between(max(i - 6, 0), i - 1)], step) }
      if @rng.below(12) == 0 { @tie(@show[@rng.below(@show.size)], step) }
      if @rng.below(15) == 0 { held.push(step) }
      steps.push(step)
    }

    @tie(steps[steps.size - 1], @show[first + 1])
  }

  held
}

fn Season.check_gaps(edit self) {
  events = @plan.events()
  from = events[@rng.below(events.size)]
  greatest = @rules.most_after(from.id, @times.size)
  for _ in 0..30 {
    to = events[@rng.below(events.size)]
    expect @plan.gap(from, to).greatest == greatest[to.id]
    expect @plan.gap(to, from).least == greatest[to.id].map(most => -most)
  }
}

fn Season.check_constraints(self) {
  listed = @plan.constraints()
  expect listed.size == @plan.constraint_count() == @rules.tightest.size
  expect Map.of(listed, rule => ((rule.from.id, rule.to.id), rule.most)) == @rules.tightest
}

test "days of scenes are laid out unasked, and agree with the plain rules" (
  seed: u64,
  max_growth: Growth,
) {
  set_time_limit(120s)
  var season = Season.new(seed, tick: 1)
  for day in 0..2 {
    held = season.plan_day()
    if day == 0 {
      expect season.plan.is_laid_out()
      season.check_constraints()
    }

    season.check_gaps()
    before = season.plan
    season.plan = before.collect(held, max_growth)
    season.check_gaps()
    expect held.all(event => season.plan.has(event))
    removed = before.events().size - season.plan.events().size
    expect season.plan.constraint_count() <= before.constraint_count() + removed * max_growth
  }
}

test "a rule that's too large for the tables is kept exactly, with all the others" {
  var season = Season.new(1, tick: 1)
  _ = season.plan_day()
  expect season.plan.is_laid_out()
  dawn = season.add_event(-(1 << 50))
  season.tie(dawn, season.show[0])
  expect not season.plan.is_laid_out()
  season.check_constraints()
  season.check_gaps()
}

test "gaps are exact where the rules fit the tables, but their sums may not" {
  set_time_limit(120s)
  var season = Season.new(u64(each(0..3)), tick: each(40_000, 100_000, 1_000_000))
  held = season.plan_day()
  season.check_constraints()
  season.check_gaps()
  season.plan = season.plan.collect(held)
  season.check_gaps()
}

test "a layout lasts through a collection, unless little is left" {
  var season = Season.new(1, tick: 1)
  held = season.plan_day()
  season.plan = season.plan.collect(held)
  expect season.plan.is_laid_out()
  season.plan = season.plan.collect(held[..2])
  expect not season.plan.is_laid_out()
  season.check_gaps()
}

test "in a layout too, a costly dead event stays, whatever is saved beside it" {
  var plan = Network.new()
  e = add_events(edit plan, 6)
  hub = plan.add_event()
  for i in 0..3 {
    plan.at_least(e[i], hub, 1)
    plan.at_least(hub, e[3 + i], 1)
  }

  var last = hub
  for next in add_events(edit plan, 20) {
    plan.between(last, next, 1, 2)
    last = next
  }

  plan.lay_out(each(0, 3, 6, 7))
  expect plan.is_laid_out()

  // Nine joins would replace six constraints.
  expect plan.collect(e, max_growth: 2).events() == e + [hub]
  expect plan.collect(e, max_growth: 3).events() == e
}

test "the copy that tried a rule is kept for the next, but not for good" {
  var plan = Network.new()
  e = add_events(edit plan, 100)
  plan.ink(plan.pencil(e[0], e[1], least: 1))
  plan.at_least(e[1], e[2], 1)
  expect has_second_copy(plan.engines) and not has_second_copy(plan.collect(e).engines)

  for i in 2..99 { plan.at_least(e[i], e[i + 1], 1) }
  expect not has_second_copy(plan.engines)
}

// A network with pencilled rules, and what it's checked against.
type Revision {
  rng: random.Rng,
  // Every limit is a small multiple of this.
  tick: Int,
  plan: Network = Network.new(),
  // A network and a model that are given only the inked rules.
  in_ink: Network = Network.new(),
  model: Model = Model.new(0),
  pencilled: List<PencilledRule> = [],
  spent: List<RuleHandle> = [],
}

fn Model.with_pencilled(take self, rules: [PencilledRule]) -> Model {
  var model = take self
  for rule in rules {
    if rule.least is some(least) { model.at_most(rule.later.id, rule.earlier.id, -i128(least)) }
    if rule.most is some(most) { model.at_most(rule.earlier.id, rule.later.id, most) }
  }

  model
}

// Draws a rule that mostly fits a schedule in which the events are a tick apart, three at a time.
fn Revision.draw_limits(edit self, a: Event, b: Event, misfit_share: F64) -> (Int?, Int?) {
  misfit = if @rng.chance(misfit_share) { @rng.between(-5, 5) } else { 0 }
  middle = b.id % 3 - a.id % 3 + misfit
  least: Int? = if @rng.below(3) > 0 { (middle - @rng.below(3)) * @tick } else { none }
  most: Int? = if @rng.below(3) > 0 { (middle + @rng.below(3)) * @tick } else { none }
  (least, most)
}

fn Revision.draw_event(edit self) -> Event { @plan.events()[@rng.below(@plan.events().size)] }

fn Revision.add_event(edit self) {
  expect @plan.add_event() == @in_ink.add_event()
  @model.add_event()
}

fn Network.add_in_ink(edit self, rule: PencilledRule) {
  if rule.least is some(least) { @at_least(rule.earlier, rule.later, least) }
  if rule.most is some(most) { @at_most(rule.earlier, rule.later, most) }
}

fn Revision.note_ink(edit self, rule: PencilledRule) {
  @in_ink.add_in_ink(rule)
  @model = @model.with_pencilled([rule])
}

fn Revision.add_rule(edit self, is_inked: Bool) {
  (earlier, later) = (@draw_event(), @draw_event())
  (least, most) = @draw_limits(earlier, later, if is_inked { 0.02 } else { 0.25 })
  @give(earlier, later, least, most, is_inked)
}

fn Revision.give(edit self, earlier: Event, later: Event, least: Int?, most: Int?, is_inked: Bool) {
  if is_inked {
    rule = PencilledRule { handle: RuleHandle { id: 0 }, earlier, later, least, most }
    @plan.add_in_ink(rule)
    @note_ink(rule)
  } else {
    handle = @plan.pencil(earlier, later, least, most)
    expect not @spent.has(handle) and not @pencilled.any(rule => rule.handle == handle)
    @pencilled.push(PencilledRule { handle, earlier, later, least, most })
  }
}

fn Revision.revise(edit self) {
  if @pencilled.is_empty() { return }
  at = @rng.below(@pencilled.size)
  rule = @pencilled[at]
  choice = @rng.below(6)
  if choice < 3 {
    (least, most) = @draw_limits(rule.earlier, rule.later, 0.25)
    @plan.change(rule.handle, least, most)
    @pencilled[at] = PencilledRule { ..rule, least, most }
    return
  }

  if choice < 5 {
    @plan.erase(rule.handle)
  } else {
    @plan.ink(rule.handle)
    @note_ink(rule)
  }

  @spent.push(@pencilled.remove(at).handle)
}

// Erases each stale rule in turn, newest first, unless the held events would notice.
fn Revision.clear_stale(edit self, held: [Event]) {
  held_ids = held.map(event => event.id)
  gaps = @model.with_pencilled(@pencilled).gaps_between(held_ids)
  for at in reverse 0..@pencilled.size {
    rule = @pencilled[at]
    if held.has(rule.earlier) and held.has(rule.later) { continue }

    others = @pencilled.filter(other => other != rule)
    if @model.with_pencilled(others).gaps_between(held_ids) == gaps {
      @spent.push(@pencilled.remove(at).handle)
    }
  }
}

// What's left of the ink has to be just what would be left if nothing had been pencilled.
fn Revision.collect(edit self, clear_stale: Bool) {
  held = @rng.sample(@plan.events(), @rng.between(1, @plan.events().size))
  if clear_stale { @clear_stale(held) }
  named = @pencilled.flat_map(rule => [rule.earlier, rule.later])
  max_growth = @rng.below(3)
  @plan = @plan.collect(held, max_growth, clear_stale: clear_stale)
  @in_ink = @in_ink.collect(held + named, max_growth)
  expect @plan.events() == @in_ink.events() and @plan.inked_count() == @in_ink.constraint_count()
}

fn Revision.lay_out(edit self) {
  hub_count = @rng.between(0, @plan.events().size)
  @plan.lay_out(hub_count)
  @in_ink.lay_out(hub_count)
}

fn Revision.take_step(edit self) {
  match @rng.below(21) {
    0..=2 => @add_event()
    3..=7 => @add_rule(is_inked: true)
    8..=13 => @add_rule(is_inked: false)
    14..=17 => @revise()
    18 => @collect(clear_stale: false)
    19 => @collect(clear_stale: true)
    else => @lay_out()
  }
}

fn Network.tightest(self) -> Map<(Size, Size), i128> {
  Map.of(@constraints(), rule => ((rule.from.id, rule.to.id), rule.most))
}

// Whether the model can take a rule once the limit at fault has moved, which may be past an Int.
fn Model.can_take(take self, fault: Fault, moved_by: i128) -> Bool {
  PencilledRule { earlier, later, least, most, .. } = fault.rule
  (lowered, raised) = if fault.limit == :least { (moved_by, i128(0)) } else { (i128(0), moved_by) }
  var model = take self
  if least is some(limit) { model.at_most(later.id, earlier.id, lowered - limit) }
  if most is some(limit) { model.at_most(earlier.id, later.id, raised + limit) }
  model.is_possible
}

fn Revision.lists_in_order(self, rules: [PencilledRule]) -> Bool {
  rules == @pencilled.filter(rule => rules.has(rule))
}

fn Revision.check_clash(self) {
  match @plan.clash() {
    none => expect @plan.is_possible()
    some(:in_ink) => expect not @model.is_possible
    some(:in_pencil(faults, shortfall)) => {
      rules = faults.map(fault => fault.rule)
      expect @lists_in_order(rules)
      expect @model.is_possible and not @model.with_pencilled(rules).is_possible
      for fault in faults {
        others = @model.with_pencilled(rules.filter(rule => rule != fault.rule))
        expect others.is_possible
        expect others.can_take(fault, shortfall) and not others.can_take(fault, shortfall - 1)
      }
    }
  }
}

fn Revision.check_reason(self, rules: [PencilledRule], from: Event, to: Event) {
  most = @model.with_pencilled(@pencilled).most(from.id, to.id)
  expect @lists_in_order(rules)
  expect @model.with_pencilled(rules).most(from.id, to.id) == most
  for spare in rules {
    expect @model.with_pencilled(rules.filter(rule => rule != spare)).most(from.id, to.id) != most
  }
}

fn Revision.check_reasons(self, earlier: Event, later: Event) {
  reasons = @plan.reasons(earlier, later)
  @check_reason(reasons.greatest, earlier, later)
  @check_reason(reasons.least, later, earlier)
}

fn Revision.check(edit self) {
  @check_clash()
  for handle in @spent { expect @plan.erase(handle) fails UnknownRule { handle } }
  expect @plan.pencilled_rules() == @pencilled
  expect agrees(@plan, @model.with_pencilled(@pencilled))
  if @plan.is_possible() {
    var all_in_ink = copy @in_ink
    for rule in @pencilled { all_in_ink.add_in_ink(rule) }
    expect @plan.tightest() == all_in_ink.tightest()
    (earlier, later) = (@draw_event(), @draw_event())
    @check_reasons(earlier, later)
  }
}

test "whatever is pencilled, revised and collected, the answers are the model's" (seed: u64) {
  // The second is too much for the tables' sums, and the third for an Int's.
  var run = Revision { rng: random.new(seed), tick: each(1, 1 << 24, Int.max_value() / 9) }
  for _ in 0..6 { run.add_event() }
  for _ in 0..50 {
    run.take_step()
    run.check()
  }
}

test "rules that are tried in pencil and then inked or erased give the model's answers" (
  seed: u64,
) {
  var run = Revision { rng: random.new(seed), tick: 1 }
  for _ in 0..8 { run.add_event() }
  for _ in 0..30 {
    match run.rng.below(10) {
      0 => run.add_event()
      1 => run.lay_out()
      2..=5 => run.add_rule(is_inked: true)
      else => {
        run.add_rule(is_inked: false)
        run.check()
        rule = run.pencilled.remove(0)
        if run.plan.is_possible() {
          run.plan.ink(rule.handle)
          run.note_ink(rule)
        } else {
          run.plan.erase(rule.handle)
        }
      }
    }

    run.check()
  }
}

// These rules are mostly in pencil, so many of the stale ones matter, or would but for another.
test "clearing erases just the stale rules that the held events can do without" (seed: u64) {
  var run = Revision { rng: random.new(seed), tick: each(1, 1 << 24, Int.max_value() / 9) }
  misfit_share = each(0.0, 0.1)
  for _ in 0..2 {
    for _ in 0..5 { run.add_event() }
    if run.rng.chance(0.5) { run.lay_out() }
    for _ in 0..run.rng.below(16) {
      (earlier, later) = (run.draw_event(), run.draw_event())
      (least, most) = run.draw_limits(earlier, later, misfit_share)
      run.give(earlier, later, least, most, is_inked: run.rng.below(3) == 0)
    }

    run.collect(clear_stale: true)
    run.check()
  }
}

// The events are a tick apart, and the pencilled rules tie each to one of the next few. So a rule
// from the first to the last sets off a long clash, with many ways round it and many that are
// wrong.
test "a long chain of pencilled rules is explained" (seed: u64) {
  var run = Revision { rng: random.new(seed), tick: 1 }
  for _ in 0..12 { run.add_event() }
  if each(false, true) { run.plan.lay_out(run.rng.below(12)) }
  e = copy run.plan.events()
  var pairs = List<(Size, Size)>()
  for a in 0..11 {
    for b in a + 1..min(a + 3, 12) { pairs.push((a, b)) }
  }

  run.rng.shuffle(edit pairs)
  for (a, b) in pairs {
    (least, most) = (b - a - run.rng.below(2), b - a + run.rng.below(2))
    if run.rng.below(2) == 0 {
      run.give(e[a], e[b], least, most, is_inked: run.rng.below(4) == 0)
    } else {
      run.give(e[b], e[a], -most, -least, is_inked: false)
    }
  }

  run.check()
  run.check_reasons(e[0], e[11])
  run.give(e[0], e[11], run.rng.between(12, 24), none, is_inked: run.rng.below(2) == 0)
  run.check()
}
