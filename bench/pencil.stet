// Plans the season of season.stet with 200 rules in pencil, and logs how long the slowest call of
// each kind took. Its argument is how many ticks of the planner's clock make a second. It exits
// with 1 if an answer is wrong, or if erasing the rules doesn't leave the season as it is without
// them.

import cues { Event, Impossible, Network, PencilledRule, Reasons, RuleHandle, UnknownEvent }
import random
import ./checks { Broken, check }
import ./season { Season, Timed, day_count, parse_ticks }

const rule_count = 200
const revisions_per_day = 10
const impossible_night = 7

data Pencilled { handle: RuleHandle, earlier: Timed, later: Timed }

type Rehearsal {
  // This is apart from the season's, which has to draw the same rules as a season with no pencil.
  rng: random.Rng,
  season: Season,
  rules: List<Pencilled> = [],
  slowest: Map<Text, Duration> = Map(),
}

fn Rehearsal.note_time(edit self, call: Str, began: MonotonicTime) {
  edit slowest = @slowest.get_or_insert(call, 0s)
  slowest = max(slowest, Clock.monotonic() - began)
}

// Draws limits that the hidden schedule fits, and that are tighter than most of the inked ones.
fn Rehearsal.draw_limits(edit self, earlier: Timed, later: Timed) -> (Int, Int) {
  (gap, play) = (later.time - earlier.time, 10 * @season.second)
  (gap - @rng.below(play), gap + @rng.below(play))
}

fn Rehearsal.pencil(edit self, earlier: Timed, later: Timed, least: Int, most: Int) {
  began = Clock.monotonic()
  handle = @season.plan.pencil(earlier.event, later.event, least, most)
  @note_time("pencil", began)
  @rules.push(Pencilled { handle, earlier, later })
}

fn Rehearsal.change(edit self, rule: Pencilled, least: Int?, most: Int?) {
  began = Clock.monotonic()
  @season.plan.change(rule.handle, least, most)
  @note_time("change", began)
}

fn Rehearsal.refit(edit self, rule: Pencilled) {
  (least, most) = @draw_limits(rule.earlier, rule.later)
  @change(rule, least, most)
  check(@season.plan.is_possible(), "whether a changed rule fits")
}

fn Rehearsal.erase(edit self, at: Size) {
  began = Clock.monotonic()
  @season.plan.erase(@rules.remove(at).handle)
  @note_time("erase", began)
}

fn Rehearsal.collect(edit self, held: [Event]) {
  began = Clock.monotonic()
  @season.plan = replace(edit @season.plan, Network.new()).collect(held)
  @note_time("collect", began)
}

// Returns the rules of the clash, which is always short by 1 here.
fn Rehearsal.clash(edit self) -> List<PencilledRule> {
  began = Clock.monotonic()
  clash = @season.plan.clash()
  @note_time("clash", began)
  some(:in_pencil(faults, 1)) = clash else fail Broken { what: "a clash's shortfall" }
  faults.map(fault => fault.rule)
}

fn Rehearsal.reasons(edit self, earlier: Timed, later: Timed) -> Reasons {
  began = Clock.monotonic()
  reasons = @season.plan.reasons(earlier.event, later.event)
  @note_time("reasons", began)
  reasons
}

fn with_rules(in_ink: Network, rules: [PencilledRule]) -> Network {
  var plan = copy in_ink
  for rule in rules {
    _ = plan.pencil(rule.earlier, rule.later, rule.least, rule.most)
  }

  plan
}

// Whether something holds with these rules, and doesn't with any one of them left out.
fn needs_all(
  in_ink: Network,
  rules: [PencilledRule],
  holds: fn(Network) -> Bool fails Impossible | UnknownEvent,
) -> Bool {
  holds(with_rules(in_ink, rules))
    and not rules.any(spare => holds(with_rules(in_ink, rules.filter(rule => rule != spare))))
}

// The most to explain is a chain of all the rules. This one jumps all over the show.
fn Rehearsal.explain_chain(edit self, events: [Timed]) {
  in_ink = copy @season.plan
  chain = @rng.sample(events, rule_count)
  var links = List.filled_by(rule_count - 1, at => (chain[at], chain[at + 1]))
  @rng.shuffle(edit links)
  for (earlier, later) in links {
    @pencil(earlier, later, later.time - earlier.time, later.time - earlier.time)
  }

  (first, last) = (chain[0], chain[rule_count - 1])
  gap = last.time - first.time
  Reasons { least, greatest } = @reasons(first, last)
  is_right = needs_all(in_ink, least, plan => plan.gap(first.event, last.event).least == gap)
    and needs_all(in_ink, greatest, plan => plan.gap(first.event, last.event).greatest == gap)
  check(is_right, "the chain's reasons")

  @pencil(first, last, gap + 1, gap + 1)
  clash = @clash()
  check(needs_all(in_ink, clash, plan => not plan.is_possible()), "the chain's clash")
  Log.line(
    "The chain's reasons name {least.size} and {greatest.size} rules, and its clash {clash.size}."
  )
}

// Moves a rule to just beyond what the others allow.
fn Rehearsal.make_impossible(edit self, rule: Pencilled) {
  @change(rule, none, none)
  gap = @season.plan.gap(rule.earlier.event, rule.later.event)
  if gap.greatest is some(greatest) { @change(rule, Int(greatest) + 1, none) }
}

fn Rehearsal.run_day(edit self, day: Int) {
  began = Clock.monotonic()
  events = @season.plan_day()
  @note_time("a day's inked rules", began)

  for _ in 0..min(revisions_per_day, @rules.size) { @erase(@rng.below(@rules.size)) }
  while @rules.size < rule_count {
    (earlier, later) = (events[@rng.below(events.size)], events[@rng.below(events.size)])
    (least, most) = @draw_limits(earlier, later)
    @pencil(earlier, later, least, most)
  }

  for _ in 0..revisions_per_day { @refit(@rules[@rng.below(rule_count)]) }
  for rule in copy @rules {
    asked = Clock.monotonic()
    _ = @season.plan.gap(rule.earlier.event, events[0].event)
    @note_time("gap", asked)
  }

  _ = @reasons(events[@rng.below(events.size)], events[@rng.below(events.size)])
  if day == impossible_night {
    @make_impossible(@rules[0])
    _ = @clash()
  }

  @collect(@season.show.map(cue => cue.event))
  if day == impossible_night {
    _ = @clash()
    @refit(@rules[0])
  }
}

fn usage() -> u8 {
  Log.line("usage: pencil TICKS_PER_SECOND")
  2
}

fn main() -> u8 {
  second = parse_ticks(Env.args().first() else return usage()) else return usage()
  var run = Rehearsal { rng: random.new(1), season: Season.new(0, second) }
  var in_ink = Season.new(0, second)
  show = in_ink.show.map(cue => cue.event)
  for day in 1..=day_count {
    run.run_day(day)
    _ = in_ink.plan_day()
    in_ink.plan = in_ink.plan.collect(show)
  }

  while not run.rules.is_empty() { run.erase(0) }
  for at, later in show {
    for earlier in show[..at] {
      gap = run.season.plan.gap(earlier, later)
      check(gap == in_ink.plan.gap(earlier, later), "a gap once the rules are erased")
    }
  }

  run.explain_chain(run.season.plan_day())
  Log.line("The slowest call, in microseconds:")
  for call, time in run.slowest { Log.line("  {call} {time.micros()}") }
  0
}
