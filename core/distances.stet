// The narrow numbers that the tables of distances hold, sixteen to a vector.
//
// Nothing is ever rounded to fit. A number that's too large raises `Outgrown`, and the network goes
// back to searching a graph, where weights have 128 bits.

// The network has become too large, in its numbers or its shape, for the tables.
pub data Outgrown {}

// In milliseconds, this is 37 hours.
pub const longest_step = 1 << 27

// The weight of one edge.
pub type Step = i32 where -longest_step <= it <= longest_step

// Stands for "there's no path". It's far enough above any real distance that adding a Step to each
// can't confuse them.
pub const unlimited = 6 * longest_step

// What a table holds: the sum of two Steps, or `unlimited`.
pub type Distance = i32 where -2 * longest_step <= it <= unlimited

// A Distance with a Step added to it.
pub type Extended = i32 where -3 * longest_step <= it <= unlimited + longest_step

// One of the two halves that are added to make a Distance. It's a Step, or else `no_leg`, which is
// high enough that any sum with it is at least `unlimited`.
pub type Leg = i32 where -longest_step <= it <= no_leg
pub const no_leg = unlimited + longest_step

pub const lanes = 16
pub type Lane = Int where 0 <= it < lanes

// The claims say what a table should hold in whole numbers of any size, with none for no limit.
pub spec fn exact(distance: Int) -> Int? {
  if distance < unlimited - longest_step { distance } else { none }
}

pub spec fn plus(a: Int?, b: Int?) -> Int? {
  if a is some(x) and b is some(y) { x + y } else { none }
}

pub spec fn is_within(a: Int?, b: Int?) -> Bool {
  if b is some(y) { a is some(x) and x <= y }
}

pub spec fn shorter(a: Int?, b: Int?) -> Int? {
  if is_within(a, b) { a } else { b }
}

// No real distance is anywhere near `unlimited`, which is what keeps the two apart.
pub spec fn is_distance(distance: Int) -> Bool {
  distance <= 2 * longest_step or distance == unlimited
}

pub spec fn is_leg(leg: Int) -> Bool { leg <= longest_step or leg == no_leg }

pub inline fn is_limited(distance: Extended) -> Bool { distance < unlimited - longest_step }

pub inline fn step(weight: i128) -> Step fails Outgrown {
  claim succeeds == (-longest_step <= weight <= longest_step)
  claim if succeeds { result == weight }

  if -longest_step <= weight <= longest_step { Step(weight) } else { fail Outgrown {} }
}

pub inline fn leg(distance: Extended) -> Leg fails Outgrown {
  claim if succeeds { is_leg(result) and exact(result) == exact(distance) }

  if is_limited(distance) { step(distance) } else { no_leg }
}

// Does what `leg` does, for a whole vector.
pub inline fn legs(distance_at: fn(Lane) -> Extended) -> [Leg; lanes] fails Outgrown {
  claim if succeeds {
    every k in 0..lanes {
      is_leg(result[k]) and exact(result[k]) == exact(distance_at(k))
    }
  }

  var found = [Leg(0); lanes], misfits: u32 = 0
  for k in 0..lanes {
    distance = distance_at(k)
    found[k] = if -longest_step <= distance <= longest_step { distance } else { no_leg }
    misfits |= if found[k] == no_leg and is_limited(distance) { u32(1) << k } else { 0 }
  }

  if misfits != 0 { fail Outgrown {} }
  found
}

// Lowers each distance to that of a path in two legs, where that's shorter.
pub inline fn shorten(edit distances: [Distance; lanes], first: Leg, seconds: [Leg; lanes]) {
  claim every k in 0..lanes {
    if is_distance((old distances)[k]) and is_leg(first) and is_leg(seconds[k]) {
      is_distance(distances[k])
        and exact(distances[k])
          == shorter(exact((old distances)[k]), plus(exact(first), exact(seconds[k])))
    }
  }

  for k in 0..lanes { distances[k] = min(distances[k], first + seconds[k]) }
}

// Outside the tables, distances are added up in Ints, where this stands for "there's no path".
pub const far = 1 << 60

pub inline fn widen(distance: Extended) -> Int {
  if is_limited(distance) { distance } else { far }
}

// Whether a sum of a few distances has no `far` in it.
pub inline fn is_near(distance: Int) -> Bool { distance < far / 2 }

// What such a sum stands for.
pub spec fn near(distance: Int) -> Int? {
  if distance < far / 2 { distance } else { none }
}

// Whether a number could be the sum of that many distances. It's then nowhere near `far / 2`.
pub spec fn is_sum(distance: Int, count: Int) -> Bool {
  -(count << 40) <= distance <= count << 40 or distance >= far - (count << 40)
}

// The shortest distance to some node and back from it. Each is near `far` if there's no path.
pub data RoundTrip { there: Int = far, back: Int = far }
