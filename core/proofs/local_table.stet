// Why the table and the pivot's vectors, between them, have the shortest distances as each edge is
// added. Also why a table that's given all of its edges first has them once it's filled.

part of local_table

spec fn LocalTable.cell(self, from: Int, to: Int) -> Int {
  if 0 <= from < max_slots and 0 <= to < max_slots {
    @strips[to / lanes][from][to % lanes]
  } else {
    unlimited
  }
}

spec fn LocalTable.way_in(self, from: Int) -> Int? {
  if 0 <= from < max_slots { exact(@to_pivot[from / lanes][from % lanes]) } else { none }
}

spec fn LocalTable.way_out(self, to: Int) -> Int? {
  if 0 <= to < max_slots { exact(@from_pivot[to / lanes][to % lanes]) } else { none }
}

spec fn LocalTable.width(self) -> Int { (@size + lanes - 1) / lanes * lanes }

// The tiles that are in use hold distances, and nothing for the slots that aren't.
pub spec fn LocalTable.is_whole(self) -> Bool {
  every a in 0..@width() {
    every b in 0..@width() {
      is_distance(@cell(a, b)) and (max(a, b) < @size or @cell(a, b) == unlimited)
    }
  }
}

spec fn LocalTable.pivot_stays_inside(self) -> Bool {
  every slot in @size..@width() { @way_in(slot) is none and @way_out(slot) is none }
}

// The pivot's vectors have all that's known of its distances.
spec fn LocalTable.has_pivot(self) -> Bool {
  @size == 0
    or (@pivot < @size
      and @pivot_stays_inside()
      and @way_in(@pivot) == 0
      and @way_out(@pivot) == 0
      and every slot in 0..@size {
        is_within(@way_in(slot), @filled(slot, @pivot))
          and is_within(@way_out(slot), @filled(@pivot, slot))
      })
}

spec fn LocalTable.is_alone(self, slot: Int, other: Int) -> Bool {
  @way_in(other) == @way_out(other) and @way_in(other) == if other == slot { 0 } else { none }
}

spec fn LocalTable.is_read(self, other: Int) -> Bool {
  @way_in(other) == @filled(other, @pivot) and @way_out(other) == @filled(@pivot, other)
}

spec fn LocalTable.is_opened(self, before: LocalTable, last: Int, count: Int) -> Bool {
  every a in 0..(last + 1) * lanes {
    every b in 0..(last + 1) * lanes {
      if max(a, b) < last * lanes {
        @cell(a, b) == before.cell(a, b)
      } else {
        (if b / lanes == last { a } else { b / lanes * lanes + a % lanes }) >= count
          or @cell(a, b) == unlimited
      }
    }
  }
}

spec fn LocalTable.is_written(self, before: LocalTable, strip: Int, rows: Int) -> Bool {
  @is_whole() and every a in 0..@size {
    every b in 0..@size {
      @filled(a, b)
        == if b / lanes < strip or (b / lanes == strip and a < rows) {
          before.most(a, b)
        } else {
          before.filled(a, b)
        }
    }
  }
}

// The first `count` distances from the pivot allow for a new edge from it.
spec fn LocalTable.has_left(self, before: LocalTable, to: Slot, weight: Int, count: Int) -> Bool {
  every slot in 0..max_slots {
    known = before.from_pivot[slot / lanes][slot % lanes]
    @from_pivot[slot / lanes][slot % lanes]
      == if slot < count { min(known, weight + before.cell(to, slot)) } else { known }
  }
}

spec fn LocalTable.has_entered(
  self,
  before: LocalTable,
  from: Slot,
  weight: Int,
  count: Int,
) -> Bool {
  every slot in 0..max_slots {
    known = before.to_pivot[slot / lanes][slot % lanes]
    @to_pivot[slot / lanes][slot % lanes]
      == if slot < count { min(known, weight + before.cell(slot, from)) } else { known }
  }
}

spec fn LocalTable.has_edge(self, before: LocalTable, from: Int, to: Int, weight: Int) -> Bool {
  every a in 0..@size {
    every b in 0..@size {
      @most(a, b)
        == shorter(before.most(a, b), plus(plus(before.most(a, from), weight), before.most(to, b)))
    }
  }
}

proof fn edge_leaves_pivot(before: LocalTable, after: LocalTable, to: Slot, weight: Step) {
  require before.is_exact(), to < before.size, is_within(0, plus(before.way_in(to), weight))
  require identical(after, LocalTable { ..before, from_pivot: after.from_pivot }),
    after.has_left(before, to, weight, before.width())
  claim after.is_whole() and after.has_pivot() and after.has_edge(before, before.pivot, to, weight)

  prove every b in 0..before.width() {
    after.way_out(b) == shorter(before.way_out(b), plus(weight, before.filled(to, b)))
  }
}

proof fn edge_enters_pivot(before: LocalTable, after: LocalTable, from: Slot, weight: Step) {
  require before.is_exact(), from < before.size, is_within(0, plus(before.way_out(from), weight))
  require identical(after, LocalTable { ..before, to_pivot: after.to_pivot }),
    after.has_entered(before, from, weight, before.width())
  claim after.is_whole()
    and after.has_pivot()
    and after.has_edge(before, from, before.pivot, weight)

  prove every a in 0..before.width() {
    after.way_in(a) == shorter(before.way_in(a), plus(weight, before.filled(a, from)))
  }
}

proof fn edge_keeps_it_closed(
  before: LocalTable,
  after: LocalTable,
  from: Slot,
  to: Slot,
  weight: Step,
) {
  require before.is_closed(), from < before.size, to < before.size, after.size == before.size
  require is_within(0, plus(before.most(to, from), weight)),
    after.has_edge(before, from, to, weight)
  claim after.is_closed()
}

pub spec fn LocalTable.matrix(self) -> Matrix {
  opaque

  claim result.size == @size and every a in 0..@size {
    every b in 0..@size { result.most(a, b) == @most(a, b) }
  }

  claim if @is_closed() { result.is_closed() }

  Matrix {
    size: @size,
    rows: range_list(0, @size).map(a => range_list(0, @size).map(b => @most(a, b))),
  }
}

pub spec fn LocalTable.filled_matrix(self) -> Matrix {
  opaque

  claim result.size == @size and every a in 0..@size {
    every b in 0..@size { result.most(a, b) == @filled(a, b) }
  }

  Matrix {
    size: @size,
    rows: range_list(0, @size).map(a => range_list(0, @size).map(b => @filled(a, b))),
  }
}

proof fn shortest_is_kept(local: LocalTable, timing: Timing, count: Size) {
  require count <= local.size, local.filled_matrix().keeps(timing)
  decreases count
  claim every a in 0..local.size {
    every b in 0..local.size { is_within(timing.gap(a, b), local.shortest(a, b, count)) }
  }

  if count > 0 { shortest_is_kept(local, timing, count - 1) }
}

proof fn shortest_is_closed(local: LocalTable, possible: Timing, count: Size) {
  require count <= local.size, local.filled_matrix().keeps(possible)
  decreases count
  claim every a in 0..local.size {
    every b in 0..local.size {
      is_within(local.shortest(a, b, count), local.filled(a, b)) and every via in 0..count {
        is_within(
          local.shortest(a, b, count),
          plus(local.shortest(a, via, count), local.shortest(via, b, count)),
        )
      }
    }
  }

  if count > 0 {
    last = Size(count - 1)
    shortest_is_closed(local, possible, last)
    shortest_is_kept(local, possible, last)

    prove is_within(0, local.shortest(last, last, last))
  }
}

// Once it's filled, a table allows the same timings as its edges did, and has their shortest paths.
pub proof fn filling_closes(before: LocalTable, after: LocalTable, possible: Timing) {
  require before.filled_matrix().keeps(possible),
    every a in 0..before.size { is_within(before.filled(a, a), 0) }
  require after.size == before.size,
    every a in 0..after.size {
      every b in 0..after.size { after.filled(a, b) == before.shortest(a, b, after.size) }
    }

  claim after.filled_matrix().is_closed()
  claim every timing: Timing {
    after.filled_matrix().keeps(timing) == before.filled_matrix().keeps(timing)
  }

  shortest_is_closed(before, possible, before.size)
  prove every timing: Timing {
    if before.filled_matrix().keeps(timing) { after.filled_matrix().keeps(timing) }
  } by {
    shortest_is_kept(before, timing, before.size)
  }
}
