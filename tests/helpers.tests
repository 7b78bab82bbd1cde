// What the tests of several modules share.

import cues { Event, Network }

// An allowance that's small enough to leave some dead events in place.
pub type Growth = Int where 0 <= it <= 4

pub fn add_events(edit plan: Network, count: Size) -> List<Event> {
  var events = List<Event>()
  for _ in 0..count { events.push(plan.add_event()) }
  events
}
