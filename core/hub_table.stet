// The shortest distance from each of a few hundred nodes to each other one, kept up to date as
// edges are added.

import ./distances {
  Distance, Leg, Outgrown, RoundTrip, Step, is_limited, is_near, lanes, unlimited,
}
import ./graph { Weight }

// A full table takes 4 MB. A larger one would be slower to keep up than the graph is to search.
pub const max_hubs = 1024

pub type Hub = u16 where it < max_hubs

// A hub that a new edge brings nearer to its far end, and how near.
type Source { hub: u32, distance: Leg }

pub type HubTable {
  // A strip has sixteen columns, and a row for each hub. An edge usually changes many rows of few
  // strips, or the other way round, and finding the rows means reading down a column.
  strips: List<List<[Distance; lanes]>> = [],
  pub readonly size: Size = 0,
  // How many rows of strips have been read or written, which is a measure of time.
  pub readonly work: Int = 0,
  sources: List<Source> = [],
}

pub fn HubTable.new() -> HubTable { HubTable {} }

pub inline fn HubTable.distance(self, from: Hub, to: Hub) -> Distance {
  @strips[to / lanes][from][to % lanes]
}

// Adds a hub, given its trips to the hubs that it's tied to. The table must already allow for the
// paths through it. If this fails, the table is of no more use.
pub simd fn HubTable.add_hub(edit self, ties: [(Hub, RoundTrip)] = []) -> Hub fails Outgrown {
  hub = Hub.of(@size) else fail Outgrown {}
  @make_room()
  var column = List<Distance>.filled(@size, unlimited)
  for (other, trip) in ties {
    if not is_near(trip.back) { continue }
    last_step = distances.step(trip.back)
    for at, row in @strips[other / lanes] {
      column[at] = min(column[at], distances.leg(row[other % lanes]) + last_step)
    }

    @work += @size
  }

  for at, edit row in @strips[hub / lanes] { row[hub % lanes] = column[at] }
  for edit strip in @strips {
    var row = [Distance(unlimited); lanes]
    for (other, trip) in ties {
      if not is_near(trip.there) { continue }
      beyond = strip[other]
      distances.shorten(edit row, distances.step(trip.there), distances.legs(k => beyond[k]))
    }

    strip.push(row)
  }

  @strips[hub / lanes][hub][hub % lanes] = 0
  @sources.push(Source { hub, distance: 0 })
  @size += 1
  hub
}

// The table is most of a layout's memory, so its strips grow by a little at a time.
fn HubTable.make_room(edit self) {
  if @size % lanes == 0 { @strips.push([]) }
  for edit strip in @strips {
    strip.reserve_exact((@size + 1).round_up(2 * lanes) - strip.size)
    strip.grow_to(@size, [Distance(unlimited); lanes])
  }
}

pub fn HubTable.allows(self, from: Hub, to: Hub, weight: Step) -> Bool {
  @distance(to, from) + weight >= 0
}

// Adds an edge that the table allows. If this fails, the table is of no more use.
pub simd fn HubTable.tighten(edit self, from: Hub, to: Hub, weight: Step) fails Outgrown {
  if weight >= @distance(from, to) { return }

  count = find_sources(@strips[from / lanes], @strips[to / lanes], from, to, weight, edit @sources)
  sources = @sources[..count]
  @work += @size
  for edit strip in @strips {
    // If the edge doesn't bring a hub nearer to `from`, it brings it no nearer to anything else.
    (beyond, known) = (strip[to], strip[from])
    onward = distances.legs(k => beyond[k])
    var gains: u32 = 0
    for k in 0..lanes {
      gains |= if weight + onward[k] < known[k] { u32(1) << k } else { 0 }
    }

    if gains != 0 {
      shorten_rows(edit strip, sources, onward)
      @work += count
    }
  }
}

inline fn shorten_rows(edit rows: [[Distance; lanes]], sources: [Source], onward: [Leg; lanes]) {
  for source in sources {
    distances.shorten(edit rows[source.hub], source.distance, onward)
  }
}

// Lists the hubs whose shortest way to `to` will be the new edge, and returns how many there are.
inline fn find_sources(
  from_strip: [[Distance; lanes]],
  to_strip: [[Distance; lanes]],
  from: Hub,
  to: Hub,
  weight: Step,
  edit sources: [Source],
) -> Size fails Outgrown {
  require from_strip.size == to_strip.size == sources.size, sources.size <= max_hubs

  // Which hubs gain can't be predicted, so this pass has no branch on it.
  (from_lane, to_lane) = (from % lanes, to % lanes)
  var candidate_count: Size = 0, count: Size = 0
  for hub in 0..sources.size {
    sources[candidate_count].hub = u32(hub)
    candidate_count += Int(from_strip[hub][from_lane] + weight < to_strip[hub][to_lane])
  }

  for at in 0..candidate_count {
    hub = sources[at].hub
    distance = from_strip[hub][from_lane] + weight
    if is_limited(distance) {
      sources[count] = Source { hub, distance: distances.step(distance) }
      count += 1
    }
  }

  count
}

// Returns a time for each hub, such that no two are further apart than their distance allows.
pub simd fn HubTable.times(self) -> List<Weight> {
  var times = List<Weight>()
  for strip in @strips {
    var least = [Distance(0); lanes]
    for row in strip {
      for k in 0..lanes { least[k] = min(least[k], row[k]) }
    }

    for time in least { times.push(time) }
  }

  times.truncate(@size)
  times
}

// Keeps only the given hubs, which are in order, and numbers them from 0.
pub fn HubTable.compact(edit self, kept: [Hub]) {
  var unmoved: Size = 0
  while unmoved < kept.size and kept[unmoved] == unmoved { unmoved += 1 }
  for edit strip in @strips {
    for at in unmoved..kept.size { strip[at] = strip[kept[at]] }
    strip.truncate(kept.size)
  }

  for at in unmoved..kept.size.round_up(lanes) {
    for row in 0..kept.size {
      distance: Distance = if at < kept.size { @distance(Hub(row), kept[at]) } else { unlimited }
      @strips[at / lanes][row][at % lanes] = distance
    }
  }

  @strips.truncate(kept.size.ceil_div(lanes))
  @sources.truncate(kept.size)
  @size = kept.size
}
