// Tries each rule in pencil before inking it.

import cues { Event, Gap, Network }
import random
import ../season { Season, day_count }
import ./checks { check, check_time }

pub fn run() {
  try_chain()
  in_ink = plan_season(tries_first: false)
  check(plan_season(tries_first: true) == in_ink, "the season's gaps")
}

fn try_chain() {
  began = Clock.monotonic()
  var plan = Network.new()
  first = plan.add_event()
  var last = first
  for _ in 0..80_000 {
    next = plan.add_event()
    rule = plan.pencil(last, next, least: 4)
    check(plan.is_possible(), "a link of the chain")
    plan.ink(rule)
    last = next
  }

  check_time("trying 80,000 rules", began)
  check(plan.pencilled_rules().is_empty() and plan.constraint_count() == 80_000, "what's left")
  whole = Gap { least: 320_000, greatest: none }
  check(plan.gap(first, last) == whole, "the chain's gap")

  hurry = plan.pencil(first, last, most: 319_999)
  is_blamed = plan.clash() is some(:in_pencil([fault], 1))
    and fault.rule.handle == hurry
    and fault.limit == :most
  check(is_blamed, "the chain's clash")
  plan.erase(hurry)
  check(plan.gap(first, last) == whole, "the chain's gap after the erasure")
}

// Returns a sample of each day's gaps, before and after its collection.
fn plan_season(tries_first: Bool) -> List<Gap> {
  began = Clock.monotonic()
  var season = Season.new(0, 1000, tries_first), rng = random.new(1), gaps = List<Gap>()
  for _ in 0..day_count {
    held = season.plan_day().map(timed => timed.event)
    pairs = List.filled_by(200, _ => (held[rng.below(held.size)], held[rng.below(held.size)]))
    gaps.append(pairs.map(((a, b)) => season.plan.gap(a, b)))
    season.plan = replace(edit season.plan, Network.new()).collect(held)
    gaps.append(pairs.map(((a, b)) => season.plan.gap(a, b)))
  }

  check_time(if tries_first { "a season that tries each rule" } else { "a season in ink" }, began)
  gaps
}
