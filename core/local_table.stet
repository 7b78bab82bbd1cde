// The shortest distances within a small group of nodes, kept up to date as edges are added.
//
// A new event usually gets all of its rules at once. So one node, the pivot, has its own row and
// column outside the table, and an edge to or from it changes only those. The paths through the
// pivot are written into the table once, when another node takes its place.

import cpu/simd
import ./distances { Distance, Extended, Leg, Outgrown, Step, lanes, unlimited, widen }

pub const max_slots = 128
const max_strips = max_slots / lanes

// A node's number within its group.
pub type Slot = u8 where it < max_slots

pub type LocalTable {
  // These are laid out as a HubTable's are. Only the first `strip_count` squared tiles are in use.
  strips: [[[Distance; lanes]; max_slots]; max_strips] =
    [[[Distance(0); lanes]; max_slots]; max_strips],
  from_pivot: [[Extended; lanes]; max_strips] = [[Extended(0); lanes]; max_strips],
  to_pivot: [[Extended; lanes]; max_strips] = [[Extended(0); lanes]; max_strips],
  pivot: Slot = 0,
  pub readonly size: Size where it <= max_slots = 0,
}

pub fn LocalTable.new() -> Box<LocalTable> { Box.of(LocalTable {}) }

pub fn LocalTable.clear(edit self) { @size = 0 }

inline fn LocalTable.strip_count(self) -> Size { (@size + lanes - 1) / lanes }

// Returns `distances.far` or near it if there's no path.
pub inline fn LocalTable.distance(self, from: Slot, to: Slot) -> Int {
  there = widen(@to_pivot[from / lanes][from % lanes])
  onward = widen(@from_pivot[to / lanes][to % lanes])
  min(widen(@strips[to / lanes][from][to % lanes]), there + onward)
}

// The same, but quicker, for a table that has had no edge added since `fill`.
pub inline fn LocalTable.filled_distance(self, from: Slot, to: Slot) -> Int {
  widen(@strips[to / lanes][from][to % lanes])
}

// Starts again with some nodes and no edges. `put` then adds edges, and `fill` finds the distances.
pub inline fn LocalTable.reset(edit self, size: Size) {
  require size <= max_slots

  @size = size
  for last in 0..@strip_count() { @open_strip(last) }
  for slot in 0..size { @put(Slot(slot), Slot(slot), 0) }
}

pub inline fn LocalTable.put(edit self, from: Slot, to: Slot, weight: Distance) {
  edit distance = @strips[to / lanes][from][to % lanes]
  distance = min(distance, weight)
}

// This is Floyd and Warshall's method. The edges have to be possible.
pub simd fn LocalTable.fill(edit self) fails Outgrown {
  simd.enable_gathers()
  for slot in 0..@size {
    @read_pivot(Slot(slot))
    @write_pivot()
  }
}

// Adds a node that has no edges, as the pivot. If this fails, the table is of no more use.
pub simd fn LocalTable.add_node(edit self) -> Slot fails Outgrown {
  require @size < max_slots

  @write_pivot()
  slot = Slot(@size)
  if slot % lanes == 0 { @open_strip(slot / lanes) }
  @size += 1
  @pivot = slot
  for strip in 0..@strip_count() {
    for k in 0..lanes {
      distance: Extended = if i32(strip * lanes) + i32(k) == slot { 0 } else { unlimited }
      @from_pivot[strip][k] = distance
      @to_pivot[strip][k] = distance
    }
  }

  slot
}

// Clears the rows and columns of sixteen more slots.
inline fn LocalTable.open_strip(edit self, last: Size) {
  require last < max_strips

  for strip in 0..=last {
    for k in 0..lanes {
      @strips[last][strip * lanes + k] = [Distance(unlimited); lanes]
      @strips[strip][last * lanes + k] = [Distance(unlimited); lanes]
    }
  }
}

// Adds an edge. Returns false, and changes no distance, if it contradicts the others.
pub simd fn LocalTable.constrain(edit self, from: Slot, to: Slot, weight: Step) -> Bool
    fails Outgrown {
  simd.enable_gathers()
  if from != @pivot and to != @pivot { @move_pivot(max(from, to)) }
  if from == @pivot {
    if @to_pivot[to / lanes][to % lanes] + weight < 0 { return false }
    for strip in 0..@strip_count() {
      for k in 0..lanes {
        @from_pivot[strip][k] = min(@from_pivot[strip][k], weight + @strips[strip][to][k])
      }
    }
  } else {
    if @from_pivot[from / lanes][from % lanes] + weight < 0 { return false }
    for strip in 0..@strip_count() {
      column = @column(from, strip)
      for k in 0..lanes {
        @to_pivot[strip][k] = min(@to_pivot[strip][k], column[k] + weight)
      }
    }
  }

  true
}

// The distances to a slot from one band of sixteen rows.
inline fn LocalTable.column(self, slot: Slot, band: Size) -> [Distance; lanes] {
  require band < max_strips

  var rows = [u32(0); lanes], column = [Distance(0); lanes]
  for k in 0..lanes { rows[k] = u32(band * lanes + k) }
  for k in 0..lanes {
    column[k] = @strips[slot / lanes][Int(rows[k])][slot % lanes]
  }

  column
}

simd fn LocalTable.move_pivot(edit self, slot: Slot) fails Outgrown {
  simd.enable_gathers()
  @write_pivot()
  @read_pivot(slot)
}

inline fn LocalTable.read_pivot(edit self, slot: Slot) {
  @pivot = slot
  for strip in 0..@strip_count() {
    column = @column(slot, strip)
    for k in 0..lanes { @from_pivot[strip][k] = @strips[strip][slot][k] }
    for k in 0..lanes { @to_pivot[strip][k] = column[k] }
  }
}

inline fn LocalTable.write_pivot(edit self) fails Outgrown {
  strip_count = @strip_count()
  var there = [Leg(0); max_slots]
  for band in 0..strip_count {
    legs = distances.legs(k => @to_pivot[band][k])
    for k in 0..lanes { there[band * lanes + k] = legs[k] }
  }

  for strip in 0..strip_count {
    onward = distances.legs(k => @from_pivot[strip][k])
    for four in 0..(@size + 3) / 4 {
      for k in 0..4 {
        distances.shorten(edit @strips[strip][4 * four + k], there[4 * four + k], onward)
      }
    }
  }
}
