// Asks a plan of many scenes for what its tables can't answer.

import cues { Event, Gap, Network }
import random
import ../checks { check, check_time }

type Show { plan: Network = Network.new(), cues: List<Event> = [] }

fn Show.new(cue_count: Size) -> Show {
  var show = Show {}
  for i in 0..cue_count {
    show.cues.push(show.plan.add_event())
    if i > 0 { show.plan.at_least(show.cues[i - 1], show.cues[i], 1) }
  }

  show
}

// Adds a scene of steps from one cue to the next, each at least so long after the one before.
fn Show.add_scene(edit self, cue: Int, leasts: [Int]) {
  var last = @cues[cue]
  for least in leasts {
    step = @plan.add_event()
    @plan.at_least(last, step, least)
    last = step
  }

  @plan.at_least(last, @cues[cue + 1], 0)
}

// Makes each kind of call, given the least that the whole show takes.
fn Show.check_calls(edit self, name: Str, length: Int) {
  (first, last) = (@cues[0], @cues[@cues.size - 1])
  check(@plan.gap(first, last).least == length, "the show's length")
  hurry = @plan.pencil(first, last, most: 5)
  var began = Clock.monotonic()
  is_blamed = @plan.clash() is some(:in_pencil([fault], shortfall))
    and fault.rule.handle == hurry
    and fault.limit == :most
    and shortfall == length - 5
  check_time("a clash, {name}", began)
  check(is_blamed, "the show's clash")

  @plan.change(hurry, 1, none)
  began = Clock.monotonic()
  reasons = @plan.reasons(first, last)
  check_time("reasons, {name}", began)
  check(reasons.least.is_empty() and reasons.greatest.is_empty(), "the show's reasons")

  @plan.erase(hurry)
  began = Clock.monotonic()
  @plan.at_most(first, last, 172_800_000)
  check_time("a rule of two days, {name}", began)
  check(@plan.gap(first, last) == (Gap { least: length, greatest: 172_800_000 }), "the show's gap")
}

// How the lengths of the scenes go, in the order that they're added.
type Order = rising | falling | shuffled | rising_in_waves

fn Order.lengths(self, edit rng: random.Rng, count: Size) -> List<Int> {
  List.filled_by(count, at => match self {
    :rising => 1 + at
    :falling => count - at
    :shuffled => rng.between(1, count)
    :rising_in_waves => 1 + at % 1000 + at / 10
  })
}

// The steps of a scene may overlap, and it may have any number of them.
fn check_drawn(edit rng: random.Rng, order: Order) {
  (gap_count, overlap, is_backward) = (rng.between(8, 60), rng.below(3) * 1000, rng.chance(0.5))
  var show = Show.new(gap_count + 1), longest = List.filled(gap_count, 1)
  for t, length in order.lengths(edit rng, 8000) {
    cue = if is_backward { gap_count - 1 - t % gap_count } else { t % gap_count }
    var leasts = List.filled_by(2 * rng.between(5, 15), at => overlap * (1 - at % 2 * 2))
    leasts[rng.below(leasts.size)] += length
    show.add_scene(cue, leasts)
    longest[cue] = max(longest[cue], length)
  }

  name = "among {order.name} scenes around {gap_count + 1} cues"
  var outgrown = copy show
  show.check_calls(name, longest.sum())

  // Each of these steps fits the tables, so it's a sum that leaves them half made.
  began = Clock.monotonic()
  for cue in 0..8 { outgrown.add_scene(cue, List.filled(10, 10_000_000)) }

  check_time("scenes that add up to over a week, {name}", began)
  least = 800_000_000 + longest[8..].sum()
  check(outgrown.plan.gap(show.cues[0], show.cues[gap_count]).least == least, "the long show")
}

pub fn run() {
  var rng = random.new(1)
  for order in Order.all {
    for _ in 0..2 { check_drawn(edit rng, order) }
  }

  var show = Show.new(20)
  for t in 0..16_000 { show.add_scene(t % 19, List.filled(10, t / 19 + 1)) }
  show.check_calls("among 16,000 rising scenes", 160_000)
}
