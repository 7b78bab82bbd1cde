// Plans the season of season.stet with 100 new rules in pencil each day, and clears stale pencil
// each night. Its arguments are the kind of rule, and how many ticks of the planner's clock make a
// second. It logs the slowest night and what's left, and exits with 1 if an answer is wrong.

import cues { Event, Network }
import random
import ./checks { check }
import ./season { Season, Timed, day_count, parse_ticks }

const rules_per_day = 100
const gaps_per_night = 500

type Kind =
  // Each repeats an inked rule, so all of them are cleared.
  | repeated
  // Each is far tighter than the ink, between events that are close together or anywhere in the
  // show. Many of those stay, since gaps between cues rest on them.
  | near
  | far

fn repeat_inked(edit plan: Network, edit rng: random.Rng, first_today: Size) {
  inked = plan.constraints().filter(rule => max(rule.from.id, rule.to.id) >= first_today)
  for rule in rng.sample(inked, rules_per_day) {
    _ = plan.pencil(rule.from, rule.to, most: Int(rule.most))
  }
}

fn tighten(edit season: Season, edit rng: random.Rng, events: [Timed], kind: Kind) {
  for _ in 0..rules_per_day {
    at = rng.between(1, events.size - 1)
    (earlier, later) = (events[if kind == :near { at - 1 } else { rng.below(at) }], events[at])
    (gap, play) = (later.time - earlier.time, 10 * season.second)
    (least, most) = (gap - rng.below(play), gap + rng.below(play))
    _ = season.plan.pencil(earlier.event, later.event, least, most)
  }
}

fn draw_pairs(edit rng: random.Rng, show: [Event]) -> List<(Event, Event)> {
  List.filled_by(gaps_per_night, _ => (show[rng.below(show.size)], show[rng.below(show.size)]))
}

// Returns how long the collection took.
fn clear(edit plan: Network, edit rng: random.Rng, show: [Event]) -> Duration {
  pairs = draw_pairs(edit rng, show)
  before = pairs.map(((a, b)) => plan.gap(a, b))
  began = Clock.monotonic()
  plan = replace(edit plan, Network.new()).collect(show, clear_stale: true)
  time = Clock.monotonic() - began
  check(pairs.map(((a, b)) => plan.gap(a, b)) == before, "the gaps after a clearing")
  time
}

fn usage() -> u8 {
  Log.line("usage: stale repeated|near|far TICKS_PER_SECOND")
  2
}

fn main() -> u8 {
  [name, ticks] = Env.args() else return usage()
  kind = Kind.from_name(name.utf8_lossy()) else return usage()
  second = parse_ticks(ticks) else return usage()

  var season = Season.new(0, second), rng = random.new(1), slowest = 0s
  show = season.show.map(cue => cue.event)
  for _ in 0..day_count {
    first_today = season.plan.events().last_items(1)[0].id + 1
    events = season.plan_day()
    if kind == :repeated {
      repeat_inked(edit season.plan, edit rng, first_today)
    } else {
      tighten(edit season, edit rng, events[show.size..], kind)
    }

    slowest = max(slowest, clear(edit season.plan, edit rng, show))
    check(kind != :repeated or season.plan.pencilled_rules().is_empty(), "what's left in pencil")
  }

  began = Clock.monotonic()
  for (a, b) in draw_pairs(edit rng, show) { _ = season.plan.gap(a, b) }
  asking = (Clock.monotonic() - began) / gaps_per_night
  Log.line("The slowest night took {slowest.ms()} ms, and a gap at the end {asking.micros()} us.")
  Log.line(
    "Left: {season.plan.events().size} events, {season.plan.pencilled_rules().size} in pencil"
  )
  0
}
