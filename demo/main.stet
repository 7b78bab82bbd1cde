// A week of technical rehearsals. Each day's planning ties the show's cues together through
// thousands of temporary events, and each night those are collected. Times are in seconds.

import cues { Event, Gap, Network }

// Puts a run of small steps between two cues, such as the moves of a scene change.
fn plan_steps(edit plan: Network, first: Event, last: Event, steps: Size) {
  var previous = first
  for _ in 1..steps {
    step = plan.add_event()
    plan.between(previous, step, 1, 3)
    previous = step
  }

  plan.between(previous, last, 1, 3)
}

fn describe(plan: Network) -> Text {
  "{plan.events().size} events and {plan.constraint_count()} constraints"
}

fn describe_gap(gap: Gap) -> Text {
  match (gap.least, gap.greatest) {
    (some(least), some(greatest)) => "{least} to {greatest} s"
    (some(least), none) => "at least {least} s"
    (none, some(greatest)) => "at most {greatest} s"
    (none, none) => "any time"
  }
}

fn main() {
  var plan = Network.new()
  curtain = plan.add_event()
  storm = plan.add_event()
  blackout = plan.add_event()
  finale = plan.add_event()
  show = [curtain, storm, blackout, finale]

  for day in 1..=5 {
    for scene in 1..show.size {
      plan_steps(edit plan, show[scene - 1], show[scene], 600 + 50 * day * scene)
    }

    before = describe(plan)
    plan = plan.collect(show)
    Console.print("Day {day}: {before} became {describe(plan)}.")
    Console.print("  The finale is {describe_gap(plan.gap(curtain, finale))} after curtain up.")
  }

  // None of the steps is left, but a rule that wouldn't leave time for them is still caught.
  plan.at_most(curtain, finale, 50 * 60)
  verdict = if plan.is_possible() { "possible" } else { "impossible" }
  Console.print("A show of 50 minutes is {verdict}.")
}
