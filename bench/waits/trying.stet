// Tries each rule in pencil before inking it.

import cues { Event, Gap, Network }
import random
import ../season { Season, day_count }
import ../checks { check, check_time }

pub fn run() {
  var rng = random.new(1)
  for tried_one_in in [1, 2, 10] {
    for standing_count in [0, 1, 100_000] {
      try_drawn(u64(rng.below(1 << 60)), tried_one_in, standing_count)
    }
  }

  try_chain()
  in_ink = plan_season(tries_first: false)
  check(plan_season(tries_first: true) == in_ink, "the season's gaps")
}

// However tried rules and inked ones are mixed, and whatever else is in pencil, a rule costs about
// the same and means the same.
fn try_drawn(seed: u64, tried_one_in: Int, standing_count: Size) {
  began = Clock.monotonic()
  var rng = random.new(seed), plan = Network.new(), in_ink = Network.new()
  var events: List<Event> = [plan.add_event()]
  _ = in_ink.add_event()
  for _ in 0..standing_count { _ = plan.pencil(events[0], events[0]) }

  reach = rng.between(1, 20)
  for i in 1..40_000 {
    (earlier, later) = (events[rng.between(max(i - reach, 0), i - 1)], plan.add_event())
    events.push(in_ink.add_event())
    (least, most) = (rng.between(-5, 10), rng.between(10, 20))
    in_ink.between(earlier, later, least, most)
    if rng.below(tried_one_in) == 0 {
      plan.ink(plan.pencil(earlier, later, least, most))
    } else {
      plan.between(earlier, later, least, most)
    }
  }

  check_time("trying one rule in {tried_one_in}, with {standing_count} left in pencil", began)
  for event in rng.sample(events, 10) {
    check(plan.gap(events[0], event) == in_ink.gap(events[0], event), "a gap through tried rules")
  }
}

fn try_chain() {
  began = Clock.monotonic()
  var plan = Network.new()
  first = plan.add_event()
  var last = first
  for _ in 0..80_000 {
    next = plan.add_event()
    rule = plan.pencil(last, next, least: 4)
    check(plan.is_possible(), "a link of the chain")
    plan.ink(rule)
    last = next
  }

  check_time("trying 80,000 rules", began)
  check(plan.pencilled_rules().is_empty() and plan.constraint_count() == 80_000, "what's left")
  whole = Gap { least: 320_000, greatest: none }
  check(plan.gap(first, last) == whole, "the chain's gap")

  hurry = plan.pencil(first, last, most: 319_999)
  is_blamed = plan.clash() is some(:in_pencil([fault], 1))
    and fault.rule.handle == hurry
    and fault.limit == :most
  check(is_blamed, "the chain's clash")
  plan.erase(hurry)
  check(plan.gap(first, last) == whole, "the chain's gap after the erasure")
}

// Returns a sample of each day's gaps, before and after its collection.
fn plan_season(tries_first: Bool) -> List<Gap> {
  began = Clock.monotonic()
  var season = Season.new(0, 1000, tries_first), rng = random.new(1), gaps = List<Gap>()
  for _ in 0..day_count {
    held = season.plan_day().map(timed => timed.event)
    pairs = List.filled_by(200, _ => (held[rng.below(held.size)], held[rng.below(held.size)]))
    gaps.append(pairs.map(((a, b)) => season.plan.gap(a, b)))
    season.plan = replace(edit season.plan, Network.new()).collect(held)
    gaps.append(pairs.map(((a, b)) => season.plan.gap(a, b)))
  }

  check_time(if tries_first { "a season that tries each rule" } else { "a season in ink" }, began)
  gaps
}
