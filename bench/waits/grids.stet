// Clears many stale rules that the ink implies from a grid, whose two far corners are held.

import cues { Event, Gap, Network }
import random
import ../checks { check, check_time }
import ../lines { Lines }

type Grid { width: Int, plan: Network, events: List<Event> }

// A grid is as many lines of work as each has events.
fn Grid.new(width: Int) -> Grid {
  plan = Lines { count: width, event_count: width * width }.plan()
  Grid { width, events: plan.events(), plan }
}

fn Grid.clear(self, name: Str) -> Network {
  began = Clock.monotonic()
  cleared = @plan.collect([@events[0], @events[@events.size - 1]], clear_stale: true)
  check_time("clearing {name} from a grid of {@events.size} events", began, limit: 2s)
  check(cleared.events().size == 2 and cleared.constraint_count() == 2, "what's left of the grid")
  check(cleared.pencilled_rules().is_empty(), "what's left in pencil")
  cleared
}

// Pencils a rule that's no tighter than the ink, on events that are up to `reach` steps apart each
// way. It may be looser, be the other way round, or have only one limit.
fn Grid.pencil_implied(edit self, edit rng: random.Rng, reach: Int) {
  (down, across) = (rng.between(1, reach), rng.below(reach))
  from = rng.below(@width - down) * @width + rng.below(@width - across)
  (earlier, later) = (@events[from], @events[from + down * @width + across])
  play = 5 * across + rng.below(2) * rng.below(1000)
  (least, most) = (10 * down - play, 20 * down + play)
  _ = match rng.below(4) {
    0 => @plan.pencil(earlier, later, least, most)
    1 => @plan.pencil(later, earlier, -most, -least)
    2 => @plan.pencil(earlier, later, least: least)
    else => @plan.pencil(earlier, later, most: most)
  }
}

// Rules that change nothing are quick to clear, even beside one that has to be judged.
fn check_drawn(edit rng: random.Rng, reach: Int, has_stray: Bool) {
  var grid = Grid.new(rng.between(250, 350))
  rule_count = rng.between(200, 3000)
  for _ in 0..rule_count { grid.pencil_implied(edit rng, reach) }
  if has_stray {
    _ = grid.plan.pencil(grid.events[rng.below(grid.events.size)], grid.plan.add_event(), least: 3)
  }

  (first, last) = (grid.events[0], grid.events[grid.events.size - 1])
  cleared = grid.clear("{rule_count} implied rules of up to {reach} steps")
  check(cleared.gap(first, last) == grid.plan.gap(first, last), "the gap across a drawn grid")
}

pub fn run() {
  var rng = random.new(1)
  for reach in [1, 4] {
    for has_stray in [false, true] { check_drawn(edit rng, reach, has_stray) }
  }

  var grid = Grid.new(400)
  for j in 0..500 {
    i = 400 + j * 102_947 % 159_600
    _ = grid.plan.pencil(grid.events[i - 400], grid.events[i], 10, 20)
  }

  gap = grid.clear("500 repeated rules").gap(grid.events[0], grid.events[159_999])
  check(gap == (Gap { least: 1995, greatest: 9975 }), "the gap across the grid")
}
