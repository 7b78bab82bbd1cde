// The shortest distance from each of a few hundred nodes to each other one, kept up to date as
// edges are added.

import ./distances { Distance, Extended, Leg, Outgrown, Step, is_limited, lanes, unlimited }
import ./graph { Weight }

// A full table takes 4 MB. A larger one would be slower to keep up than the graph is to search.
pub const max_hubs = 1024

pub type Hub = u16 where it < max_hubs

// A hub that a new edge brings nearer to its far end, and how near.
type Source { hub: Hub, distance: Leg }

pub type HubTable {
  // A strip has sixteen columns, and a row for each hub. An edge usually changes many rows of few
  // strips, or the other way round, and finding the rows means reading down a column.
  strips: List<List<[Distance; lanes]>> = [],
  pub readonly size: Size = 0,
  // How many rows of strips have been read or written, which is a measure of time.
  pub readonly work: Int = 0,
  sources: List<Source> = [],
}

pub fn HubTable.new() -> HubTable { HubTable {} }

pub inline fn HubTable.distance(self, from: Hub, to: Hub) -> Distance {
  @strips[to / lanes][from][to % lanes]
}

// Adds a hub that has no edges.
pub fn HubTable.add_hub(edit self) -> Hub fails Outgrown {
  hub = Hub.of(@size) else fail Outgrown {}
  no_paths = [Distance(unlimited); lanes]
  if hub % lanes == 0 { @strips.push(List.filled(@size, no_paths)) }
  for edit strip in @strips { strip.push(no_paths) }
  @strips[hub / lanes][hub][hub % lanes] = 0
  @sources.push(Source { hub, distance: 0 })
  @size += 1
  hub
}

pub fn HubTable.allows(self, from: Hub, to: Hub, weight: Step) -> Bool {
  @distance(to, from) + weight >= 0
}

// Adds an edge that the table allows. If this fails, the table is of no more use.
pub simd fn HubTable.tighten(edit self, from: Hub, to: Hub, weight: Step) fails Outgrown {
  if weight >= @distance(from, to) { return }

  count = find_sources(@strips[from / lanes], @strips[to / lanes], from, to, weight, edit @sources)
  @work += @size
  for edit strip in @strips {
    // If the edge doesn't bring a hub nearer to `from`, it brings it no nearer to anything else.
    onward = distances.legs(k => strip[to][k])
    known = strip[from]
    var gains: u32 = 0
    for k in 0..lanes {
      gains |= if weight + onward[k] < known[k] { u32(1) << k } else { 0 }
    }

    if gains == 0 { continue }

    for source in @sources[..count] {
      distances.shorten(edit strip[source.hub], source.distance, onward)
    }

    @work += count
  }
}

// Lists the hubs whose shortest way to `to` will be the new edge, and returns how many there are.
inline fn find_sources(
  from_strip: [[Distance; lanes]],
  to_strip: [[Distance; lanes]],
  from: Hub,
  to: Hub,
  weight: Step,
  edit sources: [Source],
) -> Size fails Outgrown {
  require to_strip.size == from_strip.size <= max_hubs

  var count: Size = 0
  for hub, row in from_strip {
    distance = row[from % lanes] + weight
    if is_limited(distance) & (distance < to_strip[hub][to % lanes]) {
      sources[count] = Source { hub: Hub(hub), distance: distances.step(distance) }
      count += 1
    }
  }

  count
}

// Returns a time for each hub, such that no two are further apart than their distance allows.
pub simd fn HubTable.times(self) -> List<Weight> {
  var times = List<Weight>()
  for strip in @strips {
    var least = [Distance(0); lanes]
    for row in strip {
      for k in 0..lanes { least[k] = min(least[k], row[k]) }
    }

    for time in least { times.push(time) }
  }

  times.truncate(@size)
  times
}

// Keeps only the given hubs, which are in order, and numbers them from 0.
pub fn HubTable.compact(edit self, kept: [Hub]) {
  var unmoved: Size = 0
  while unmoved < kept.size and kept[unmoved] == unmoved { unmoved += 1 }
  for edit strip in @strips {
    for at in unmoved..kept.size { strip[at] = strip[kept[at]] }
    strip.truncate(kept.size)
  }

  for at in unmoved..kept.size.round_up(lanes) {
    for row in 0..kept.size {
      distance: Distance = if at < kept.size { @distance(Hub(row), kept[at]) } else { unlimited }
      @strips[at / lanes][row][at % lanes] = distance
    }
  }

  @strips.truncate(kept.size.ceil_div(lanes))
  @sources.truncate(kept.size)
  @size = kept.size
}
