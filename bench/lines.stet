// Collects lines of work that keep in step, holding evenly spaced events, and logs the times. It
// fails if a gap is wrong, or if more than three times the fewest constraints are left. Its
// argument is how many networks to draw, before the three that it always collects.

import cues { Event, Gap, Network }
import random
import ./checks { check }

// Event i is on line `i % count`. It's 10 to 20 after the one before it on that line, and within 5
// of the one on the line beside it.
pub data Lines { count: Int, event_count: Size }

pub fn Lines.plan(self) -> Network {
  var plan = Network.new(), events = List<Event>()
  for i in 0..@event_count {
    events.push(plan.add_event())
    if i % @count > 0 { plan.between(events[i - 1], events[i], -5, 5) }
    if i >= @count { plan.between(events[i - @count], events[i], 10, 20) }
  }

  plan
}

// The most that one event can be after another, worked out from where the two are.
fn Lines.most(self, from: Int, to: Int) -> Int {
  steps = to / @count - from / @count
  steps * (if steps > 0 { 20 } else { 10 }) + 5 * (to % @count - from % @count).abs()
}

// The gap from the first event to another.
fn Lines.gap(self, later: Int) -> Gap { Gap { least: -@most(later, 0), greatest: @most(0, later) } }

// Counts the limits between held events that no third one gives. Every `count`th held event is on
// the same line, so none that's further away can need its own.
fn Lines.fewest(self, spacing: Int, held_count: Size) -> Int {
  held = List.filled_by(held_count, at => at * spacing)
  var fewest = 0
  for at, from in held {
    near = held[max(at - @count, 0)..min(at + @count + 1, held_count)].filter(to => to != from)
    fewest += near.count(to => {
      near.all(via => via == to or @most(from, via) + @most(via, to) > @most(from, to))
    })
  }

  fewest
}

fn Lines.check(self, spacing: Int, held_count: Size) {
  var plan = @plan()
  held = List.filled_by(held_count, at => plan.events()[at * spacing])
  began = Clock.monotonic()
  plan = plan.collect(held)
  time = Clock.monotonic() - began
  (left, fewest) = (plan.constraint_count(), @fewest(spacing, held_count))
  Log.line("{@count} lines, holding {held_count} of {@event_count} events, {spacing} apart")
  Log.line("  {time.ms()} ms, and {left} constraints left where {fewest} would do")

  for later in held.first_items(20).list() + held.last_items(20) {
    check(plan.gap(held[0], later) == @gap(later.id), "a gap along the lines")
  }

  check(left <= 3 * fewest, "how many constraints are left")
}

// Small and large numbers of held events are equally likely. In half of the draws they're all on
// one line, which is where the fewest constraints would do.
fn check_drawn(edit rng: random.Rng) {
  count = rng.between(2, 12)
  held_count = rng.between(2, 10_000 >> rng.below(9))
  steps = rng.between(1, max(40_000 / held_count / count, 2))
  spacing = steps * count - if rng.chance(0.5) { rng.below(count) } else { 0 }
  Lines { count, event_count: held_count * spacing }.check(spacing, held_count)
}

fn main() {
  var rng = random.new(1)
  draw_count = Env.args().first()?.to_int() else 0
  for _ in 0..draw_count { check_drawn(edit rng) }

  Lines { count: 4, event_count: 104_520 }.check(spacing: 201, held_count: 520)
  Lines { count: 4, event_count: 400_000 }.check(spacing: 363, held_count: 1100)
  Lines { count: 300, event_count: 90_000 }.check(spacing: 171, held_count: 526)
}
