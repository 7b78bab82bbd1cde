// Why the table still has the shortest distances once it gains an edge, though it skips rows and
// strips, or once it gains or loses hubs. Also why the times that are read from it keep to it.

part of hub_table

// Each hub is listed once, with a distance that isn't `no_leg`.
spec fn are_sources(sources: [Source]) -> Bool {
  every j in 0..sources.size {
    sources[j].distance <= distances.longest_step
      and every i in 0..j { sources[i].hub < sources[j].hub }
  }
}

spec fn lists_gains(
  from_strip: [[Distance; lanes]],
  to_strip: [[Distance; lanes]],
  from: Hub,
  to: Hub,
  weight: Int,
  sources: [Source],
) -> Bool {
  from_strip.size == to_strip.size
    and (every source in sources {
      source.hub < from_strip.size
        and source.distance == from_strip[source.hub][from % lanes] + weight
    })
    and every hub in 0..from_strip.size {
      way = from_strip[hub][from % lanes] + weight
      way >= to_strip[hub][to % lanes]
        or exact(way) is none
        or sources.any(source => source.hub == hub)
    }
}

spec fn is_row_shortened(
  before: [Distance; lanes],
  after: [Distance; lanes],
  first: Int,
  beyond: [Distance; lanes],
) -> Bool {
  every k in 0..lanes {
    if is_distance(before[k]) {
      is_distance(after[k])
        and exact(after[k]) == shorter(exact(before[k]), plus(first, exact(beyond[k])))
    }
  }
}

spec fn is_shortened(
  before: [[Distance; lanes]],
  after: [[Distance; lanes]],
  sources: [Source],
  from: Hub,
  to: Hub,
  weight: Int,
) -> Bool {
  after.size == before.size
    and from < before.size
    and to < before.size
    and ((after == before and every k in 0..lanes {
      is_within(exact(before[from][k]), plus(weight, exact(before[to][k])))
    })
      or ((every hub in 0..before.size {
        after[hub] == before[hub] or sources.any(source => source.hub == hub)
      })
        and every source in sources {
          source.hub < before.size
            and is_row_shortened(before[source.hub], after[source.hub], source.distance, before[to])
        }))
}

proof fn strips_have_edge(
  before: HubTable,
  after: HubTable,
  sources: [Source],
  from: Hub,
  to: Hub,
  weight: Step,
) {
  require before.is_exact(), from < before.size, to < before.size, are_sources(sources)
  require after.size == before.size,
    after.sources.size == before.size,
    after.strips.size == before.strips.size
  require lists_gains(
    before.strips[from / lanes],
    before.strips[to / lanes],
    from,
    to,
    weight,
    sources,
  )
  require every at in 0..before.strips.size {
    is_shortened(before.strips[at], after.strips[at], sources, from, to, weight)
  }

  claim after.is_whole() and after.has_edge(before, from, to, weight)

  prove every a in 0..after.size {
    every b in 0..after.size {
      is_distance(after.cell(a, b))
        and after.most(a, b) == shorter(
          before.most(a, b),
          plus(plus(before.most(a, from), weight), before.most(to, b)),
        )
    }
  } by {
    prove is_within(before.most(a, b), plus(before.most(a, from), before.most(from, b)))
    prove is_within(before.most(a, b), plus(before.most(a, to), before.most(to, b)))
  }
}

proof fn edge_keeps_it_closed(before: HubTable, after: HubTable, from: Hub, to: Hub, weight: Step) {
  require before.is_closed(), from < before.size, to < before.size, after.size == before.size
  require is_within(0, plus(before.most(to, from), weight)),
    after.has_edge(before, from, to, weight)
  claim after.is_closed()
}

spec fn way_out_in(strip: [[Distance; lanes]], ties: [(Hub, RoundTrip)], lane: Lane) -> Int? {
  (other, trip) = ties.last() else return none
  beyond = if other < strip.size { exact(strip[other][lane]) } else { none }
  shorter(way_out_in(strip, ties[..ties.size - 1], lane), plus(near(trip.there), beyond))
}

spec fn is_row_for(
  strip: [[Distance; lanes]],
  ties: [(Hub, RoundTrip)],
  row: [Distance; lanes],
) -> Bool {
  every k in 0..lanes {
    is_distance(row[k]) and exact(row[k]) == way_out_in(strip, ties, k)
  }
}

proof fn ways_out_agree(
  hubs: HubTable,
  strip: [[Distance; lanes]],
  ties: [(Hub, RoundTrip)],
  to: Size,
) {
  require every tie in ties {
    tie.0 < strip.size and strip[tie.0][to % lanes] == hubs.cell(tie.0, to)
  }

  claim way_out_in(strip, ties, to % lanes) == hubs.way_out(ties, to)

  if ties.size > 0 { ways_out_agree(hubs, strip, ties[..ties.size - 1], to) }
}

proof fn ways_in_agree(a: HubTable, b: HubTable, ties: [(Hub, RoundTrip)], from: Int) {
  require every tie in ties { a.cell(from, tie.0) == b.cell(from, tie.0) }
  claim a.way_in(ties, from) == b.way_in(ties, from)

  if ties.size > 0 { ways_in_agree(a, b, ties[..ties.size - 1], from) }
}

proof fn hubs_move_down(kept: [Hub], size: Size) {
  require are_in_order(kept, size)
  claim kept.size <= size and every at in 0..kept.size { at <= kept[at] }

  prove every at in 0..kept.size { at <= kept[at] }
}

spec fn has_rows(before: [[Distance; lanes]], after: [[Distance; lanes]], kept: [Hub]) -> Bool {
  after.size == kept.size
    and every row in 0..kept.size { kept[row] < before.size and after[row] == before[kept[row]] }
}

// The rows have moved, and so have the columns before `column`, and that one's first `rows` cells.
spec fn HubTable.has_columns(self, before: HubTable, kept: [Hub], column: Int, rows: Int) -> Bool {
  (every strip in @strips { strip.size == kept.size }) and every a in 0..kept.size {
    every b in 0..before.size {
      if b < column or (b == column and a < rows) {
        b >= kept.size or @cell(a, b) == before.cell(kept[a], kept[b])
      } else {
        @cell(a, b) == before.cell(kept[a], b)
      }
    }
  }
}

spec fn earliest(rows: [[Distance; lanes]], lane: Lane) -> Int {
  claim result <= 0 and every row in rows { result <= row[lane] }
  claim result == 0 or any row in rows { result == row[lane] }

  row = rows.last() else return 0
  min(earliest(rows[..rows.size - 1], lane), row[lane])
}

proof fn earliest_times_fit(hubs: HubTable, times: [Weight]) {
  require hubs.is_exact(), times.size == hubs.size
  require every hub in 0..hubs.size {
    times[hub] == earliest(hubs.strips[hub / lanes], hub % lanes)
  }

  claim hubs.keeps(Timing { times })
}

pub spec fn HubTable.matrix(self) -> Matrix {
  opaque

  claim result.size == @size and every a in 0..@size {
    every b in 0..@size { result.most(a, b) == @most(a, b) }
  }

  claim if @is_closed() { result.is_closed() }

  Matrix {
    size: @size,
    rows: range_list(0, @size).map(a => range_list(0, @size).map(b => @most(a, b))),
  }
}

proof fn hub_keeps_it_closed(before: HubTable, after: HubTable, ties: [(Hub, RoundTrip)]) {
  hub = before.size

  require before.is_closed(), before.allows_ties(ties), every tie in ties { tie.0 < hub }
  require after.size == hub + 1, hub < max_hubs, after.has_hub(before, ties)

  claim after.is_closed()
  claim every timing: Timing {
    after.keeps(timing) == (before.keeps(timing) and keeps_ties(timing, Hub(hub), ties))
  }

  prove every a in 0..hub {
    every b in 0..hub {
      is_within(before.most(a, b), plus(before.way_in(ties, a), before.way_out(ties, b)))
    }
  }

  prove every a in 0..hub {
    every b in 0..hub {
      is_within(before.way_in(ties, a), plus(before.most(a, b), before.way_in(ties, b)))
    }
  }

  prove every a in 0..hub {
    every b in 0..hub {
      is_within(before.way_out(ties, b), plus(before.way_out(ties, a), before.most(a, b)))
    }
  }

  prove every tie in ties {
    is_within(after.most(hub, tie.0), near(tie.1.there))
      and is_within(after.most(tie.0, hub), near(tie.1.back))
  }
}
