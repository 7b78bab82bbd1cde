// The shortest distance from each of a few hundred nodes to each other one, kept up to date as
// edges are added.

part proofs/hub_table

import ./distances {
  Distance, Lane, Leg, Outgrown, RoundTrip, Step, exact, is_distance, is_leg, is_limited, is_near,
  is_within, lanes, near, plus, shorter, unlimited,
}
import ./graph { Weight }
import ./matrix { Matrix }
import ./timing { Timing }

// A full table takes 4 MB. A larger one would be slower to keep up than the graph is to search.
pub const max_hubs = 1024

pub type Hub = u16 where it < max_hubs

// A hub that a new edge brings nearer to its far end, and how near.
type Source { hub: u32, distance: Leg }

pub type HubTable {
  // A strip has sixteen columns, and a row for each hub. An edge usually changes many rows of few
  // strips, or the other way round, and finding the rows means reading down a column.
  strips: List<List<[Distance; lanes]>> = [],
  pub readonly size: Size = 0,
  // How many rows of strips have been read or written, which is a measure of time.
  pub readonly work: Int = 0,
  sources: List<Source> = [],
}

pub fn HubTable.new() -> HubTable {
  claim result.size == 0 and result.is_exact()

  HubTable {}
}

spec fn HubTable.cell(self, from: Int, to: Int) -> Int {
  if 0 <= to and @strips.get(to / lanes) is some(strip) and strip.get(from) is some(row) {
    row[to % lanes]
  } else {
    unlimited
  }
}

// The most that one hub can be after another, as the table has it.
pub spec fn HubTable.most(self, from: Int, to: Int) -> Int? { exact(@cell(from, to)) }

spec fn HubTable.is_whole(self) -> Bool {
  @size <= max_hubs
    and @sources.size == @size
    and @strips.size == (@size + lanes - 1) / lanes
    and (every strip in @strips { strip.size == @size })
    and every from in 0..@size {
      every to in 0..@size { is_distance(@cell(from, to)) }
    }
}

// No way through a third hub is shorter than what the table has.
pub spec fn HubTable.is_closed(self) -> Bool {
  (every hub in 0..@size { @most(hub, hub) == 0 }) and every a in 0..@size {
    every b in 0..@size {
      every c in 0..@size { is_within(@most(a, c), plus(@most(a, b), @most(b, c))) }
    }
  }
}

// Whether a timing of the hubs keeps to every distance.
pub spec fn HubTable.keeps(self, timing: Timing) -> Bool {
  every a in 0..@size {
    every b in 0..@size { is_within(timing.gap(a, b), @most(a, b)) }
  }
}

// This holds until a call fails with `Outgrown`.
pub spec fn HubTable.is_exact(self) -> Bool { @is_whole() and @is_closed() }

pub inline fn HubTable.distance(self, from: Hub, to: Hub) -> Distance {
  claim exact(result) == @most(from, to)
  claim if @is_exact() and to < @size { from < @size and is_distance(result) }

  @strips[to / lanes][from][to % lanes]
}

// Adds a hub, given its trips to the hubs that it's tied to. The table must already allow for the
// paths through it. If this fails, the table is of no more use.
pub simd fn HubTable.add_hub(edit self, ties: [(Hub, RoundTrip)] = []) -> Hub fails Outgrown {
  spec is_valid = (old self).is_exact() and every tie in ties { tie.0 < old @size }
  claim if succeeds { result == old @size and @size == old @size + 1 }
  claim if succeeds and is_valid { @is_whole() and @has_hub(old self, ties) }
  claim if succeeds and is_valid and (old self).allows_ties(ties) {
    @is_exact() and every timing: Timing {
      @keeps(timing) == ((old self).keeps(timing) and keeps_ties(timing, result, ties))
    }
  }

  hub = Hub.of(@size) else fail Outgrown {}
  @make_room()
  spec roomy = self
  column = @column_for(ties)
  @work += @size * ties.count(((_, trip)) => is_near(trip.back))
  set_column(edit @strips[hub / lanes], hub % lanes, column)
  spec widened = @strips
  for at, edit strip in @strips {
    invariant @strips.size == widened.size
      and every other in at..@strips.size { @strips[other] == widened[other] }
    invariant every done in 0..at {
      @strips[done].size == widened[done].size + 1
        and widened[done].is_prefix_of(@strips[done])
        and is_row_for(widened[done], ties, @strips[done][widened[done].size])
    }

    strip.push(row_for(strip, ties))
  }

  @strips[hub / lanes][hub][hub % lanes] = 0
  @sources.push(Source { hub, distance: 0 })
  @size += 1
  proof if is_valid {
    prove every a in 0..hub {
      every b in 0..hub { @cell(a, b) == roomy.cell(a, b) }
    }

    prove every a in 0..hub { @cell(a, hub) == column[a] }
    prove every b in 0..hub {
      is_distance(@cell(hub, b)) and @most(hub, b) == (old self).way_out(ties, b)
    } by {
      ways_out_agree(old self, widened[b / lanes], ties, b)
    }

    prove every a in 0..hub { roomy.way_in(ties, a) == (old self).way_in(ties, a) } by {
      ways_in_agree(roomy, old self, ties, a)
    }

    if (old self).allows_ties(ties) { hub_keeps_it_closed(old self, self, ties) }
  }

  hub
}

// Whether the table already allows for each path through a hub with these ties.
pub spec fn HubTable.allows_ties(self, ties: [(Hub, RoundTrip)]) -> Bool {
  every a in ties {
    every b in ties {
      is_within(@most(a.0, b.0), plus(near(a.1.back), near(b.1.there)))
    }
  }
}

pub spec fn keeps_ties(timing: Timing, hub: Hub, ties: [(Hub, RoundTrip)]) -> Bool {
  every tie in ties {
    is_within(timing.gap(hub, tie.0), near(tie.1.there))
      and is_within(timing.gap(tie.0, hub), near(tie.1.back))
  }
}

// Whether the newest hub's distances are the shortest by way of its ties, and no other has changed.
pub spec fn HubTable.has_hub(self, before: HubTable, ties: [(Hub, RoundTrip)]) -> Bool {
  hub = before.size
  @most(hub, hub) == 0
    and (every a in 0..hub {
      every b in 0..hub { @most(a, b) == before.most(a, b) }
    })
    and every other in 0..hub {
      @most(other, hub) == before.way_in(ties, other)
        and @most(hub, other) == before.way_out(ties, other)
    }
}

pub spec fn HubTable.way_in(self, ties: [(Hub, RoundTrip)], from: Int) -> Int? {
  claim every tie in ties {
    is_within(result, plus(@most(from, tie.0), near(tie.1.back)))
  }

  claim result is none or any tie in ties { result == plus(@most(from, tie.0), near(tie.1.back)) }

  (other, trip) = ties.last() else return none
  shorter(@way_in(ties[..ties.size - 1], from), plus(@most(from, other), near(trip.back)))
}

pub spec fn HubTable.way_out(self, ties: [(Hub, RoundTrip)], to: Int) -> Int? {
  claim every tie in ties { is_within(result, plus(near(tie.1.there), @most(tie.0, to))) }
  claim result is none or any tie in ties { result == plus(near(tie.1.there), @most(tie.0, to)) }

  (other, trip) = ties.last() else return none
  shorter(@way_out(ties[..ties.size - 1], to), plus(near(trip.there), @most(other, to)))
}

// The distance from each hub to a new one.
inline fn HubTable.column_for(self, ties: [(Hub, RoundTrip)]) -> List<Distance> fails Outgrown {
  claim if succeeds {
    result.size == @size and every hub in 0..@size {
      is_distance(result[hub]) and exact(result[hub]) == @way_in(ties, hub)
    }
  }

  var column = List<Distance>.filled(@size, unlimited)
  for done, (other, trip) in ties {
    invariant column.size == @size and every hub in 0..@size {
      is_distance(column[hub]) and exact(column[hub]) == @way_in(ties[..done], hub)
    }

    if not is_near(trip.back) { continue }
    last_step = distances.step(trip.back)
    for at, row in @strips[other / lanes] {
      invariant column.size == @size and every hub in 0..@size {
        is_distance(column[hub])
          and exact(column[hub]) == @way_in(ties[..done + Int(hub < at)], hub)
      }

      column[at] = min(column[at], distances.leg(row[other % lanes]) + last_step)
    }
  }

  column
}

inline fn set_column(edit rows: [[Distance; lanes]], lane: Lane, column: [Distance]) {
  claim rows.size == old rows.size and every hub in 0..rows.size {
    hub < column.size and every k in 0..lanes {
      rows[hub][k] == if k == lane { column[hub] } else { (old rows)[hub][k] }
    }
  }

  for at, edit row in rows { row[lane] = column[at] }
}

// The distances from a new hub to those of one strip.
inline fn row_for(strip: [[Distance; lanes]], ties: [(Hub, RoundTrip)]) -> [Distance; lanes]
    fails Outgrown {
  claim if succeeds { is_row_for(strip, ties, result) }

  var row = [Distance(unlimited); lanes]
  for (other, trip) in ties {
    if not is_near(trip.there) { continue }
    beyond = strip[other]
    distances.shorten(edit row, distances.step(trip.there), distances.legs(k => beyond[k]))
  }

  row
}

// The table is most of a layout's memory, so its strips grow by a little at a time.
fn HubTable.make_room(edit self) {
  claim if (old self).is_whole() {
    @strips.size == @size / lanes + 1
      and (every strip in @strips { strip.size == @size })
      and every a in 0..@size {
        every b in 0..@size { @cell(a, b) == (old self).cell(a, b) }
      }
  }

  if @size % lanes == 0 { @strips.push([]) }
  for edit strip in @strips {
    strip.reserve_exact((@size + 1).round_up(2 * lanes) - strip.size)
    strip.grow_to(@size, [Distance(unlimited); lanes])
  }
}

pub fn HubTable.allows(self, from: Hub, to: Hub, weight: Step) -> Bool {
  claim if @is_exact() and from < @size and to < @size {
    result == is_within(0, plus(@most(to, from), weight))
  }

  @distance(to, from) + weight >= 0
}

// Adds an edge that the table allows. If this fails, the table is of no more use.
pub simd fn HubTable.tighten(edit self, from: Hub, to: Hub, weight: Step) fails Outgrown {
  spec is_valid = (old self).is_exact()
    and from < old @size
    and to < old @size
    and is_within(0, plus((old self).most(to, from), weight))
  claim @size == old @size
  claim if succeeds and is_valid { @is_exact() and @has_edge(old self, from, to, weight) }

  if weight >= @distance(from, to) { return }

  count = find_sources(@strips[from / lanes], @strips[to / lanes], from, to, weight, edit @sources)
  sources = @sources[..count]
  @work += @size
  spec before = old self
  for at, edit strip in @strips {
    invariant every done in 0..at {
      is_shortened(before.strips[done], @strips[done], sources, from, to, weight)
    }

    if shorten_strip(edit strip, sources, from, to, weight) { @work += count }
  }

  proof if is_valid {
    strips_have_edge(before, self, sources, from, to, weight)
    edge_keeps_it_closed(before, self, from, to, weight)
  }
}

// Whether each distance is the shorter of what it was, and the way through one more edge.
pub spec fn HubTable.has_edge(self, before: HubTable, from: Int, to: Int, weight: Int) -> Bool {
  every a in 0..@size {
    every b in 0..@size {
      @most(a, b)
        == shorter(before.most(a, b), plus(plus(before.most(a, from), weight), before.most(to, b)))
    }
  }
}

// Returns whether it wrote any rows.
inline fn shorten_strip(
  edit rows: [[Distance; lanes]],
  sources: [Source],
  from: Hub,
  to: Hub,
  weight: Step,
) -> Bool fails Outgrown {
  proved require are_sources(sources)
  claim if succeeds { is_shortened(old rows, rows, sources, from, to, weight) }

  // If the edge doesn't bring a hub nearer to `from`, it brings it no nearer to anything else.
  (beyond, known) = (rows[to], rows[from])
  onward = distances.legs(k => beyond[k])
  var gains: u32 = 0
  for k in 0..lanes {
    invariant if gains == 0 {
      every done in 0..k { weight + onward[done] >= known[done] }
    }

    gains |= if weight + onward[k] < known[k] { u32(1) << k } else { 0 }
  }

  if gains == 0 { return false }
  for at, source in sources {
    invariant every hub in 0..rows.size {
      rows[hub] == (old rows)[hub] or sources[..at].any(done => done.hub == hub)
    }

    invariant every done in sources[..at] {
      done.hub < rows.size
        and is_row_shortened((old rows)[done.hub], rows[done.hub], done.distance, (old rows)[to])
    }

    distances.shorten(edit rows[source.hub], source.distance, onward)
  }

  true
}

// Lists the hubs whose shortest way to `to` will be the new edge, and returns how many there are.
inline fn find_sources(
  from_strip: [[Distance; lanes]],
  to_strip: [[Distance; lanes]],
  from: Hub,
  to: Hub,
  weight: Step,
  edit sources: [Source],
) -> Size fails Outgrown {
  require from_strip.size == to_strip.size == sources.size, sources.size <= max_hubs
  claim sources.size == old sources.size
  claim if succeeds {
    result <= sources.size
      and are_sources(sources[..result])
      and lists_gains(from_strip, to_strip, from, to, weight, sources[..result])
  }

  // Which hubs gain can't be predicted, so this pass has no branch on it.
  (from_lane, to_lane) = (from % lanes, to % lanes)
  var candidate_count: Size = 0, count: Size = 0
  spec var candidates: List<Int> = []
  for hub in 0..sources.size {
    invariant candidate_count == candidates.size <= hub
    invariant every at, listed in candidates { sources[at].hub == listed and 0 <= listed < hub }
    invariant every j in 0..candidates.size {
      every i in 0..j { candidates[i] < candidates[j] }
    }

    invariant every done in 0..hub {
      candidates.has(done) or from_strip[done][from_lane] + weight >= to_strip[done][to_lane]
    }

    spec candidates = if from_strip[hub][from_lane] + weight < to_strip[hub][to_lane] {
      candidates + [hub]
    } else {
      candidates
    }

    sources[candidate_count].hub = u32(hub)
    candidate_count += Int(from_strip[hub][from_lane] + weight < to_strip[hub][to_lane])
  }

  for at in 0..candidate_count {
    invariant every later in at..candidates.size { sources[later].hub == candidates[later] }
    invariant every source in sources[..count] {
      source.hub < sources.size
        and source.distance == from_strip[source.hub][from_lane] + weight
        and if at < candidates.size { source.hub < candidates[at] }
    }

    invariant every done in candidates[..at] {
      exact(from_strip[done][from_lane] + weight) is none
        or sources[..count].any(source => source.hub == done)
    }

    hub = sources[at].hub
    distance = from_strip[hub][from_lane] + weight
    if is_limited(distance) {
      sources[count] = Source { hub, distance: distances.step(distance) }
      count += 1
    }
  }

  count
}

// Returns a time for each hub, such that no two are further apart than their distance allows.
pub simd fn HubTable.times(self) -> List<Weight> {
  claim if @is_exact() { result.size == @size and @keeps(Timing { times: result }) }

  var times = List<Weight>()
  for at, strip in @strips {
    invariant times.size == at * lanes
      and every hub in 0..times.size { times[hub] == earliest(@strips[hub / lanes], hub % lanes) }

    var least = [Distance(0); lanes]
    for done, row in strip {
      invariant every k in 0..lanes { least[k] == earliest(strip[..done], k) }

      for k in 0..lanes { least[k] = min(least[k], row[k]) }
    }

    spec before = times
    for k, time in least {
      invariant times.size == at * lanes + k
        and before.is_prefix_of(times)
        and every done in 0..k { times[at * lanes + done] == least[done] }

      times.push(time)
    }
  }

  times.truncate(@size)
  proof if @is_exact() { earliest_times_fit(self, times) }
  times
}

// Keeps only the given hubs, which are in order, and numbers them from 0.
pub fn HubTable.compact(edit self, kept: [Hub]) {
  spec is_valid = (old self).is_exact() and are_in_order(kept, old @size)
  claim @size == kept.size
  claim if is_valid {
    @is_exact() and every a in 0..@size {
      every b in 0..@size { @most(a, b) == (old self).most(kept[a], kept[b]) }
    }
  }

  var unmoved: Size = 0
  while unmoved < kept.size and kept[unmoved] == unmoved { unmoved += 1 }
  proof if is_valid { hubs_move_down(kept, @size) }
  for number, edit strip in @strips {
    invariant if is_valid {
      every done in 0..number { has_rows((old @strips)[done], @strips[done], kept) }
    }

    keep_rows(edit strip, kept, unmoved)
  }

  for at in unmoved..kept.size.round_up(lanes) {
    invariant @strips.size == old @strips.size
      and if is_valid { @has_columns(old self, kept, at, 0) }

    for row in 0..kept.size {
      invariant @strips.size == old @strips.size
        and if is_valid { @has_columns(old self, kept, at, row) }

      distance: Distance = if at < kept.size { @distance(Hub(row), kept[at]) } else { unlimited }
      @strips[at / lanes][row][at % lanes] = distance
    }
  }

  @strips.truncate(kept.size.ceil_div(lanes))
  @sources.truncate(kept.size)
  @size = kept.size
  prove if is_valid {
    every a in 0..@size {
      every b in 0..@size { @cell(a, b) == (old self).cell(kept[a], kept[b]) }
    }
  }
}

pub spec fn are_in_order(hubs: [Hub], size: Int) -> Bool {
  every j in 0..hubs.size {
    hubs[j] < size and every i in 0..j { hubs[i] < hubs[j] }
  }
}

inline fn keep_rows(edit rows: List<[Distance; lanes]>, kept: [Hub], unmoved: Size) {
  proved require unmoved <= kept.size and every at in 0..unmoved { kept[at] == at }
  spec is_valid = every at in 0..kept.size { at <= kept[at] < old rows.size }
  claim if is_valid { has_rows(old rows, rows, kept) }

  for at in unmoved..kept.size { rows[at] = rows[kept[at]] }

  rows.truncate(kept.size)
}
