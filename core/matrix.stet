// What a table of distances means, however it's stored. Nothing here is ever run.

import ./distances { is_within, plus }
import ./graph { Edge, Weight }
import ./rules { is_most, keeps_all, rules_imply }
import ./timing { Bound, Timing }

// No table's distance is as long as this.
pub const longest = 1 << 32

pub spec data Matrix { size: Size, rows: List<List<Int?>> }

pub spec fn Matrix.most(self, from: Int, to: Int) -> Int? {
  opaque
  try (try @rows.get(from)).get(to)
}

// No way through a third node is shorter than what the table has.
pub spec fn Matrix.is_closed(self) -> Bool {
  (every a in 0..@size {
    @most(a, a) == 0 and every b in 0..@size { -longest <= (@most(a, b) else 0) <= longest }
  })
    and every a in 0..@size {
      every b in 0..@size {
        every c in 0..@size { is_within(@most(a, c), plus(@most(a, b), @most(b, c))) }
      }
    }
}

pub spec fn Matrix.keeps(self, timing: Timing) -> Bool {
  every a in 0..@size {
    every b in 0..@size { is_within(timing.gap(a, b), @most(a, b)) }
  }
}

// The latest timing that keeps to the table, and has no node later than `start` does.
pub spec fn Matrix.lowered(self, start: Timing) -> Timing {
  opaque

  claim every to in 0..@size {
    result.at(to) <= start.at(to) and every from in 0..@size {
      is_within(result.at(to), plus(start.at(from), @most(from, to)))
    }
  }

  claim every to in 0..@size {
    result.at(to) == start.at(to)
      or any from in 0..@size { plus(start.at(from), @most(from, to)) == result.at(to) }
  }

  Timing { times: range_list(0, @size).map(to => @latest(start, to, @size)) }
}

spec fn Matrix.latest(self, start: Timing, to: Int, count: Int) -> Int {
  claim result <= start.at(to)
    and every from in 0..count { is_within(result, plus(start.at(from), @most(from, to))) }
  claim result == start.at(to)
    or any from in 0..count { plus(start.at(from), @most(from, to)) == result }

  if count <= 0 { return start.at(to) }
  rest = @latest(start, to, count - 1)
  min(rest, plus(start.at(count - 1), @most(count - 1, to)) else rest)
}

pub proof fn lowered_is_kept(matrix: Matrix, start: Timing) {
  require matrix.is_closed()
  claim matrix.keeps(matrix.lowered(start))
}

// A rule for each distance.
pub spec fn Matrix.rules(self) -> [Edge] {
  opaque

  claim every rule in result {
    rule.from < @size and rule.to < @size and @most(rule.from, rule.to) == Int(rule.weight)
  }

  claim every a in 0..@size {
    every b in 0..@size {
      if @most(a, b) is some(most) and -longest <= most <= longest {
        any rule in result { rule.from == a and rule.to == b }
      }
    }
  }

  claim if @is_closed() {
    every timing: Timing { keeps_all(timing, result) == @keeps(timing) }
  }

  @rules_before(@size, 0)
}

spec fn Matrix.rules_before(self, row: Size, column: Size) -> [Edge] {
  require row < @size or (row == @size and column == 0), column <= @size
  decreases (row, column)
  claim every rule in result {
    rule.from < @size and rule.to < @size and @most(rule.from, rule.to) == Int(rule.weight)
  }

  claim every a in 0..@size {
    every b in 0..@size {
      if (a < row or (a == row and b < column))
          and @most(a, b) is some(most)
          and -longest <= most <= longest {
        any rule in result { rule.from == a and rule.to == b }
      }
    }
  }

  if column == 0 {
    return if row == 0 { [] } else { @rules_before(row - 1, @size) }
  }

  rest = @rules_before(row, column - 1)
  if @most(row, column - 1) is some(most) and -longest <= most <= longest {
    rest + [Edge { from: row, to: column - 1, weight: Weight(most) }]
  } else {
    rest
  }
}

// A timing that keeps to the table, and has a gap that's as long as `wanted` if the table lets it
// be.
pub spec fn Matrix.stretched(self, from: Size, to: Size, wanted: Int) -> Timing {
  opaque

  claim if @is_closed() and from < @size and to < @size {
    @keeps(result) and if is_within(wanted, @most(from, to)) { result.gap(from, to) >= wanted }
  }

  start = Timing { times: [], beyond: max(wanted, 0) + longest }.with_time(from, 0)
  proof if @is_closed() { lowered_is_kept(self, start) }
  @lowered(start)
}

pub proof fn distance_is_most(matrix: Matrix, from: Size, to: Size) {
  require matrix.is_closed(), from < matrix.size, to < matrix.size
  claim is_most(matrix.rules(), from, to, matrix.most(from, to))

  prove every bound: Bound {
    rules_imply(matrix.rules(), from, to, bound.most)
      == is_within(matrix.most(from, to), bound.most)
  } by {
    prove keeps_all(matrix.stretched(from, to, bound.most + 1), matrix.rules())
  }
}
