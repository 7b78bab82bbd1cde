// Collects lines of work that keep in step, holding evenly spaced events, and logs the times. It
// fails if a gap is wrong, or if more than three times the fewest constraints are left.

import cues { Event, Gap, Network }

// Event i is on line `i % count`. It's 10 to 20 after the one before it on that line, and within 5
// of the one on the line beside it.
data Lines { count: Int, event_count: Size }

type Broken = wrong_gap | left_too_many

fn Lines.plan(self) -> Network {
  var plan = Network.new(), events = List<Event>()
  for i in 0..@event_count {
    events.push(plan.add_event())
    if i % @count > 0 { plan.between(events[i - 1], events[i], -5, 5) }
    if i >= @count { plan.between(events[i - @count], events[i], 10, 20) }
  }

  plan
}

// Checks the gap from the first held event to the last, and how many constraints are left.
fn Lines.check(self, spacing: Int, held_count: Size, fewest: Int, whole: Gap) {
  var plan = @plan()
  held = List.filled_by(held_count, at => plan.events()[at * spacing])
  began = Clock.monotonic()
  plan = plan.collect(held)
  time = Clock.monotonic() - began
  Log.line(
    "{@count} lines, {held_count} of {@event_count} held: {time.ms()} ms, {plan.constraint_count()} left, {fewest} would do"
  )
  if plan.gap(held[0], held[held_count - 1]) != whole { fail Broken.wrong_gap }
  if plan.constraint_count() > 3 * fewest { fail Broken.left_too_many }
}

fn main() {
  Lines { count: 4, event_count: 104_520 }.check(201, 520, fewest: 3360, whole: Gap {
    least: 260_775,
    greatest: 521_595,
  })

  Lines { count: 4, event_count: 400_000 }.check(363, 1100, fewest: 7134, whole: Gap {
    least: 997_335,
    greatest: 1_994_685,
  })
}
