// The shortest distances within a small group of nodes, kept up to date as edges are added.
//
// A new event usually gets all of its rules at once. So one node, the pivot, has its own row and
// column outside the table, and an edge to or from it changes only those. The paths through the
// pivot are written into the table once, when another node takes its place.

part proofs/local_table

import cpu/simd
import ./distances {
  Distance, Extended, Leg, Outgrown, Step, exact, is_distance, is_leg, is_within, lanes,
  longest_step, near, plus, shorter, unlimited, widen,
}
import ./matrix { Matrix }
import ./timing { Timing }

pub const max_slots = 128
const max_strips = max_slots / lanes

// A node's number within its group.
pub type Slot = u8 where it < max_slots

pub type LocalTable {
  // These are laid out as a HubTable's are. Only the first `strip_count` squared tiles are in use.
  strips: [[[Distance; lanes]; max_slots]; max_strips] =
    [[[Distance(0); lanes]; max_slots]; max_strips],
  from_pivot: [[Extended; lanes]; max_strips] = [[Extended(0); lanes]; max_strips],
  to_pivot: [[Extended; lanes]; max_strips] = [[Extended(0); lanes]; max_strips],
  pivot: Slot = 0,
  pub readonly size: Size where it <= max_slots = 0,
}

pub fn LocalTable.new() -> Box<LocalTable> {
  claim result.size == 0

  Box.of(LocalTable {})
}

pub fn LocalTable.clear(edit self) {
  claim @size == 0 and @is_exact()

  @size = 0
}

inline fn LocalTable.strip_count(self) -> Size { (@size + lanes - 1) / lanes }

// The most that one node can be after another, as the table and the pivot's vectors have it.
pub spec fn LocalTable.most(self, from: Int, to: Int) -> Int? {
  shorter(@filled(from, to), plus(@way_in(from), @way_out(to)))
}

// The same, by the table alone.
pub spec fn LocalTable.filled(self, from: Int, to: Int) -> Int? { exact(@cell(from, to)) }

// No way through a third node is shorter than what the table has.
pub spec fn LocalTable.is_closed(self) -> Bool {
  (every slot in 0..@size { @most(slot, slot) == 0 }) and every a in 0..@size {
    every b in 0..@size {
      every c in 0..@size { is_within(@most(a, c), plus(@most(a, b), @most(b, c))) }
    }
  }
}

// This holds until a call fails with `Outgrown`.
pub spec fn LocalTable.is_exact(self) -> Bool { @is_whole() and @has_pivot() and @is_closed() }

// Returns `distances.far` or near it if there's no path.
pub inline fn LocalTable.distance(self, from: Slot, to: Slot) -> Int {
  claim near(result) == @most(from, to)
  claim result >= -6 * longest_step
    and (result <= 10 * longest_step or result >= distances.far - 3 * longest_step)
    and result <= distances.far

  there = widen(@to_pivot[from / lanes][from % lanes])
  onward = widen(@from_pivot[to / lanes][to % lanes])
  min(widen(@strips[to / lanes][from][to % lanes]), there + onward)
}

// The same, but quicker, for a table that has had no edge added since `fill`.
pub inline fn LocalTable.filled_distance(self, from: Slot, to: Slot) -> Int {
  claim result == (@filled(from, to) else distances.far)

  widen(@strips[to / lanes][from][to % lanes])
}

// Starts again with some nodes and no edges. `put` then adds edges, and `fill` finds the distances.
pub inline fn LocalTable.reset(edit self, size: Size) {
  require size <= max_slots
  claim @size == size and @is_whole()
  claim every a in 0..size {
    every b in 0..size {
      @filled(a, b) == if a == b { 0 } else { none }
    }
  }

  @size = size
  for last in 0..@strip_count() {
    invariant every a in 0..last * lanes {
      every b in 0..last * lanes { @cell(a, b) == unlimited }
    }

    @open_strip(last)
  }

  for slot in 0..size {
    invariant every a in 0..@width() {
      every b in 0..@width() {
        @cell(a, b) == if a == b and b < slot { 0 } else { unlimited }
      }
    }

    @put(Slot(slot), Slot(slot), 0)
  }
}

pub inline fn LocalTable.put(edit self, from: Slot, to: Slot, weight: Distance) {
  claim if (old self).is_whole() and max(from, to) < @size and is_distance(weight) {
    @is_whole() and every a in 0..@size {
      every b in 0..@size {
        @filled(a, b)
          == if a == from and b == to {
            shorter((old self).filled(a, b), exact(weight))
          } else {
            (old self).filled(a, b)
          }
      }
    }
  }

  claim every a in 0..max_slots {
    every b in 0..max_slots {
      @cell(a, b)
        == if a == from and b == to {
          min((old self).cell(a, b), weight)
        } else {
          (old self).cell(a, b)
        }
    }
  }

  edit distance = @strips[to / lanes][from][to % lanes]
  distance = min(distance, weight)
}

// This is Floyd and Warshall's method. The edges have to be possible.
pub simd fn LocalTable.fill(edit self) fails Outgrown {
  spec is_valid = (old self).is_whole()
  claim @size == old @size
  claim if succeeds and is_valid {
    @is_whole() and every a in 0..@size {
      every b in 0..@size { @filled(a, b) == (old self).shortest(a, b, @size) }
    }
  }

  simd.enable_gathers()
  for slot in 0..@size {
    invariant if is_valid {
      @is_whole() and every a in 0..@size {
        every b in 0..@size { @filled(a, b) == (old self).shortest(a, b, slot) }
      }
    }

    @read_pivot(Slot(slot))
    @write_pivot()
  }
}

// The shortest way by the table's edges that passes only through the first `count` nodes.
pub spec fn LocalTable.shortest(self, from: Int, to: Int, count: Int) -> Int? {
  if count <= 0 { return @filled(from, to) }
  last = count - 1
  shorter(@shortest(from, to, last), plus(@shortest(from, last, last), @shortest(last, to, last)))
}

// Adds a node that has no edges, as the pivot. If this fails, the table is of no more use.
pub simd fn LocalTable.add_node(edit self) -> Slot fails Outgrown {
  require @size < max_slots
  claim if succeeds { result == old @size and @size == old @size + 1 }
  claim if succeeds and (old self).is_exact() {
    @is_exact() and every a in 0..@size {
      every b in 0..@size {
        @most(a, b)
          == if a == b { 0 } else if max(a, b) == result { none } else { (old self).most(a, b) }
      }
    }
  }

  @write_pivot()
  slot = Slot(@size)
  if slot % lanes == 0 { @open_strip(slot / lanes) }
  @size += 1
  @pivot = slot
  for strip in 0..@strip_count() {
    invariant every done in 0..strip * lanes { @is_alone(slot, done) }

    for k in 0..lanes {
      invariant every done in 0..strip * lanes + k { @is_alone(slot, done) }

      distance: Extended = if i32(strip * lanes) + i32(k) == slot { 0 } else { unlimited }
      @from_pivot[strip][k] = distance
      @to_pivot[strip][k] = distance
    }
  }

  prove if (old self).is_exact() {
    every a in 0..@width() {
      every b in 0..@width() {
        @filled(a, b) == if max(a, b) < slot { (old self).most(a, b) } else { none }
      }
    }
  }

  slot
}

// Clears the rows and columns of sixteen more slots.
inline fn LocalTable.open_strip(edit self, last: Size) {
  require last < max_strips
  claim every a in 0..(last + 1) * lanes {
    every b in 0..(last + 1) * lanes {
      @cell(a, b) == if max(a, b) < last * lanes { (old self).cell(a, b) } else { unlimited }
    }
  }

  for strip in 0..last + 1 {
    for k in 0..lanes {
      invariant @is_opened(old self, last, strip * lanes + k)

      @strips[last][strip * lanes + k] = [Distance(unlimited); lanes]
      @strips[strip][last * lanes + k] = [Distance(unlimited); lanes]
    }
  }
}

// Adds an edge. Returns false, and changes no distance, if it contradicts the others.
pub simd fn LocalTable.constrain(edit self, from: Slot, to: Slot, weight: Step) -> Bool
    fails Outgrown {
  spec is_valid = (old self).is_exact() and from < old @size and to < old @size
  claim @size == old @size
  claim if succeeds and is_valid {
    @is_exact()
      and result == is_within(0, plus((old self).most(to, from), weight))
      and every a in 0..@size {
        every b in 0..@size {
          way = if result {
            plus(plus((old self).most(a, from), weight), (old self).most(to, b))
          } else {
            none
          }

          @most(a, b) == shorter((old self).most(a, b), way)
        }
      }
  }

  simd.enable_gathers()
  if from != @pivot and to != @pivot { @move_pivot(max(from, to)) }
  spec before = self
  if from == @pivot {
    if @to_pivot[to / lanes][to % lanes] + weight < 0 { return false }
    for strip in 0..@strip_count() {
      for k in 0..lanes {
        invariant @has_left(before, to, weight, strip * lanes + k)

        @from_pivot[strip][k] = min(@from_pivot[strip][k], weight + @strips[strip][to][k])
      }
    }

    proof if is_valid { edge_leaves_pivot(before, self, to, weight) }
  } else {
    if @from_pivot[from / lanes][from % lanes] + weight < 0 { return false }
    for strip in 0..@strip_count() {
      column = @column(from, strip)
      for k in 0..lanes {
        invariant @has_entered(before, from, weight, strip * lanes + k)

        @to_pivot[strip][k] = min(@to_pivot[strip][k], column[k] + weight)
      }
    }

    proof if is_valid { edge_enters_pivot(before, self, from, weight) }
  }

  proof if is_valid { edge_keeps_it_closed(before, self, from, to, weight) }
  true
}

// The distances to a slot from one band of sixteen rows.
inline fn LocalTable.column(self, slot: Slot, band: Size) -> [Distance; lanes] {
  require band < max_strips
  claim every k in 0..lanes { result[k] == @cell(band * lanes + k, slot) }

  var rows = [u32(0); lanes], column = [Distance(0); lanes]
  for k in 0..lanes { rows[k] = u32(band * lanes + k) }
  for k in 0..lanes {
    column[k] = @strips[slot / lanes][Int(rows[k])][slot % lanes]
  }

  column
}

simd fn LocalTable.move_pivot(edit self, slot: Slot) fails Outgrown {
  claim @size == old @size and if succeeds { @pivot == slot }
  claim if succeeds and (old self).is_exact() and slot < @size {
    @is_exact() and every a in 0..@size {
      every b in 0..@size { @most(a, b) == (old self).most(a, b) }
    }
  }

  simd.enable_gathers()
  @write_pivot()
  @read_pivot(slot)
  prove if (old self).is_exact() and slot < @size {
    every a in 0..@size {
      every b in 0..@size {
        @filled(a, b) == (old self).most(a, b) and @most(a, b) == (old self).most(a, b)
      }
    }
  }
}

inline fn LocalTable.read_pivot(edit self, slot: Slot) {
  claim @pivot == slot and every other in 0..@width() { @is_read(other) }

  @pivot = slot
  for strip in 0..@strip_count() {
    invariant every done in 0..strip * lanes { @is_read(done) }

    column = @column(slot, strip)
    for k in 0..lanes { @from_pivot[strip][k] = @strips[strip][slot][k] }
    for k in 0..lanes { @to_pivot[strip][k] = column[k] }
  }
}

inline fn LocalTable.write_pivot(edit self) fails Outgrown {
  spec is_valid = (old self).is_whole() and (old self).pivot_stays_inside()
  claim if succeeds and is_valid {
    @is_whole() and every a in 0..@size {
      every b in 0..@size { @filled(a, b) == (old self).most(a, b) }
    }
  }

  strip_count = @strip_count()
  var there = [Leg(0); max_slots]
  for band in 0..strip_count {
    invariant every done in 0..band * lanes {
      is_leg(there[done]) and exact(there[done]) == @way_in(done)
    }

    legs = distances.legs(k => @to_pivot[band][k])
    for k in 0..lanes { there[band * lanes + k] = legs[k] }
  }

  for strip in 0..strip_count {
    onward = distances.legs(k => @from_pivot[strip][k])
    for four in 0..(@size + 3) / 4 {
      invariant if is_valid { @is_written(old self, strip, 4 * four) }

      for k in 0..4 {
        invariant if is_valid { @is_written(old self, strip, 4 * four + k) }

        distances.shorten(edit @strips[strip][4 * four + k], there[4 * four + k], onward)
      }
    }
  }
}
