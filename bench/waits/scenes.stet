// Asks a plan of many scenes for what its tables can't answer.

import cues { Event, Gap, Network }
import ./checks { check, check_time }

type Show { plan: Network = Network.new(), cues: List<Event> = [] }

fn Show.new(cue_count: Size) -> Show {
  var show = Show {}
  for i in 0..cue_count {
    show.cues.push(show.plan.add_event())
    if i > 0 { show.plan.at_least(show.cues[i - 1], show.cues[i], 1) }
  }

  show
}

// Adds a scene of steps from one cue to the next.
fn Show.add_scene(edit self, cue: Int, step_count: Size, least: Int) {
  var last = @cues[cue]
  for _ in 0..step_count {
    step = @plan.add_event()
    @plan.at_least(last, step, least)
    last = step
  }

  @plan.at_least(last, @cues[cue + 1], 0)
}

// Makes each kind of call, given the least that the whole show takes.
fn Show.check_calls(edit self, name: Str, length: Int) {
  (first, last) = (@cues[0], @cues[@cues.size - 1])
  check(@plan.gap(first, last).least == length, "the show's length")
  hurry = @plan.pencil(first, last, most: 5)
  var began = Clock.monotonic()
  is_blamed = @plan.clash() is some(:in_pencil([fault], shortfall))
    and fault.rule.handle == hurry
    and fault.limit == :most
    and shortfall == length - 5
  check_time("a clash, {name}", began)
  check(is_blamed, "the show's clash")

  @plan.change(hurry, 1, none)
  began = Clock.monotonic()
  reasons = @plan.reasons(first, last)
  check_time("reasons, {name}", began)
  check(reasons.least.is_empty() and reasons.greatest.is_empty(), "the show's reasons")

  @plan.erase(hurry)
  began = Clock.monotonic()
  @plan.at_most(first, last, 172_800_000)
  check_time("a rule of two days, {name}", began)
  check(@plan.gap(first, last) == (Gap { least: length, greatest: 172_800_000 }), "the show's gap")
}

pub fn run() {
  var show = Show.new(20)
  for t in 0..16_000 { show.add_scene(t % 19, 10, t / 19 + 1) }
  show.check_calls("among 16,000 rising scenes", 160_000)
}
