// Times a season of rehearsals, as a planner would call the package. Its arguments are how many
// seasons to run, and how many ticks of the planner's clock make a second. It prints a digest of
// every answer, and logs the times. It exits with 1 if a collection changed a gap.

import cues { Event, Gap, Network }
import random
import ./checks { check }

pub const day_count = 20
const cue_count = 500
const events_per_day = 8000
const gaps_per_round = 200
const most_play_in_seconds = 180

// An event, and when it happens in the hidden schedule that every rule fits.
pub data Timed { event: Event, time: Int }

pub data Season {
  rng: random.Rng,
  second: Int,
  // Whether each rule is given in pencil, and then inked.
  tries_first: Bool,
  plan: Network = Network.new(),
  show: List<Timed> = [],
}

type Totals {
  planning: Duration = 0s,
  asking_before: Duration = 0s,
  collecting: Duration = 0s,
  asking_after: Duration = 0s,
  dead_left: Int = 0,
  constraints_left: Int = 0,
  digest: u64 = 0,
}

// Reads how many ticks of the planner's clock make a second. The limit keeps a show within an Int.
pub fn parse_ticks(arg: [u8]) -> Int? {
  ticks = try arg.to_int()
  if 1 <= ticks <= 1_000_000_000_000 { ticks } else { none }
}

pub fn Season.new(seed: Int, second: Int, tries_first: Bool = false) -> Season {
  var season = Season { rng: random.new(seed), second, tries_first }, time = 0
  for i in 0..cue_count {
    time += season.rng.between(5 * second, 40 * second)
    cue = Timed { event: season.plan.add_event(), time }
    if i > 0 { season.tie(season.show[i - 1], cue) }
    season.show.push(cue)
  }

  season
}

// Adds a rule about how long after the earlier of two events the later one is.
fn Season.tie(edit self, a: Timed, b: Timed) {
  (earlier, later) = if a.time <= b.time { (a, b) } else { (b, a) }
  gap = later.time - earlier.time
  least = gap - @play()
  most: Int? = if @rng.below(2) == 0 { none } else { gap + @play() }
  if @tries_first {
    @plan.ink(@plan.pencil(earlier.event, later.event, least, most))
  } else if most is some(limit) {
    @plan.between(earlier.event, later.event, least, limit)
  } else {
    @plan.at_least(earlier.event, later.event, least)
  }

  check(@plan.is_possible(), "whether the season is possible")
}

fn Season.play(edit self) -> Int { @rng.between(0, most_play_in_seconds * @second) }

// Adds a scene change, and puts one in twenty of its events in `held`.
fn Season.plan_scene(edit self, size: Int, edit held: List<Timed>) {
  first = @rng.below(cue_count - 1)
  last = min(first + @rng.between(1, 5), cue_count - 1)
  (start, end) = (@show[first].time, @show[last].time)
  var steps: List<Timed> = [@show[first]]
  for i in 1..=size {
    step = Timed { event: @plan.add_event(), time: start + (end - start) * i / (size + 1) }
    for _ in 0..@rng.between(1, 3) { @tie(steps[@rng.between(max(i - 6, 0), i - 1)], step) }

    if @rng.below(7) == 0 { @tie(@show[@rng.between(first, last)], step) }
    if @rng.below(100) == 0 { @tie(@show[@rng.below(cue_count)], step) }
    if @rng.below(20) == 0 { held.push(step) }
    steps.push(step)
  }

  @tie(steps[size], @show[last])
}

// Returns the events to hold that night.
pub fn Season.plan_day(edit self) -> List<Timed> {
  var held = copy @show, left = events_per_day
  while left > 0 {
    size = min(@rng.between(10, 60), left)
    @plan_scene(size, edit held)
    left -= size
  }

  held
}

fn Season.run_day(edit self, day: Int, edit totals: Totals) {
  began = Clock.monotonic()
  held = @plan_day().map(timed => timed.event)
  var pairs = List<(Event, Event)>()
  for _ in 0..gaps_per_round {
    pairs.push((held[@rng.below(held.size)], held[@rng.below(held.size)]))
  }

  planned = Clock.monotonic()
  before = pairs.map(((a, b)) => @plan.gap(a, b))
  asked = Clock.monotonic()
  max_growth: Size = if day % 5 == 0 { 20 } else { 0 }
  @plan = replace(edit @plan, Network.new()).collect(held, max_growth)
  collected = Clock.monotonic()
  after = pairs.map(((a, b)) => @plan.gap(a, b))
  ended = Clock.monotonic()
  check(after == before, "the gaps after a collection")

  for gap in after { totals.note(gap) }
  totals.dead_left += @plan.events().size - held.size
  totals.constraints_left += @plan.constraint_count()
  totals.planning += planned - began
  totals.asking_before += asked - planned
  totals.collecting += collected - asked
  totals.asking_after += ended - collected
}

fn Totals.note(edit self, gap: Gap) {
  for end in [gap.least, gap.greatest] {
    @digest = (@digest ^ u64.wrap(end else i128.max_value())) *% 0x100_0000_01b3
  }
}

fn usage() -> u8 {
  Log.line("usage: season SEASONS [TICKS_PER_SECOND]")
  2
}

fn main() -> u8 {
  args = Env.args()
  season_count = args.first()?.to_int() else return usage()
  second = if args.size > 1 { parse_ticks(args[1]) else return usage() } else { 1000 }
  if season_count < 1 { return usage() }

  var totals = Totals {}
  for seed in 0..season_count {
    var season = Season.new(seed, second)
    for day in 1..=day_count { season.run_day(day, edit totals) }
  }

  nights = season_count * day_count
  Log.line("A season's microseconds:")
  Log.line("  adding rules {totals.planning.micros() / season_count}")
  Log.line("  gaps before {totals.asking_before.micros() / season_count}")
  Log.line("  collecting {totals.collecting.micros() / season_count}")
  Log.line("  gaps after {totals.asking_after.micros() / season_count}")
  Log.line(
    "Left in {nights} nights: {totals.dead_left} dead, {totals.constraints_left} constraints"
  )
  Console.print("digest {totals.digest.hex(16)}")
  0
}
