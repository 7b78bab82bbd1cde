// Clears many stale rules that the ink implies from a grid, whose two far corners are held.

import cues { Event, Gap, Network }
import ./checks { check, check_time }

type Grid { width: Int, plan: Network = Network.new(), events: List<Event> = [] }

// An event is within 5 of the one beside it, and 10 to 20 after the one in the row before.
fn Grid.new(width: Int) -> Grid {
  var grid = Grid { width }
  for i in 0..width * width {
    grid.events.push(grid.plan.add_event())
    if i % width > 0 { grid.plan.between(grid.events[i - 1], grid.events[i], -5, 5) }
    if i >= width {
      grid.plan.between(grid.events[i - width], grid.events[i], 10, 20)
    }
  }

  grid
}

fn Grid.clear(self, name: Str) -> Network {
  began = Clock.monotonic()
  cleared = @plan.collect([@events[0], @events[@events.size - 1]], clear_stale: true)
  check_time("clearing {name} from a grid of {@events.size} events", began, limit: 2s)
  check(cleared.events().size == 2 and cleared.constraint_count() == 2, "what's left of the grid")
  check(cleared.pencilled_rules().is_empty(), "what's left in pencil")
  cleared
}

pub fn run() {
  var grid = Grid.new(400)
  for j in 0..500 {
    i = 400 + j * 102_947 % 159_600
    _ = grid.plan.pencil(grid.events[i - 400], grid.events[i], 10, 20)
  }

  gap = grid.clear("500 repeated rules").gap(grid.events[0], grid.events[159_999])
  check(gap == (Gap { least: 1995, greatest: 9975 }), "the gap across the grid")
}
