// A set of a scene's slots, as bits. Nearly every scene needs only one word, which is much quicker.

import ./local_table { Slot }

pub type Slots<words> { bits: [u64; words] }

pub inline fn Slots.empty() -> Slots<words> { Slots { bits: [0; words] } }

// The slot has to be less than 64 times the number of words.
pub inline fn Slots.of(slot: Slot) -> Slots<words> { Slots.of_if(slot, true) }

pub inline fn Slots.of_if(slot: Slot, is_wanted: Bool) -> Slots<words> {
  var bits = [u64(0); words]
  for word in 0..words {
    bits[word] = u64(is_wanted & (words == 1 or slot / 64 == word)) << (slot % 64)
  }

  Slots { bits }
}

pub inline fn Slots.plus(self, other: Slots<words>) -> Slots<words> {
  var bits = @bits
  for word in 0..words { bits[word] |= other.bits[word] }
  Slots { bits }
}

pub inline fn Slots.minus(self, other: Slots<words>) -> Slots<words> {
  var bits = @bits
  for word in 0..words { bits[word] &= ~other.bits[word] }
  Slots { bits }
}

pub inline fn Slots.with_slot(self, slot: Slot) -> Slots<words> { @plus(Slots.of(slot)) }

pub inline fn Slots.without(self, slot: Slot) -> Slots<words> { @minus(Slots.of(slot)) }

pub inline fn Slots.has(self, slot: Slot) -> Bool {
  not Slots<words>.of(slot).minus(self).has_any()
}

pub inline fn Slots.has_any(self) -> Bool {
  var all: u64 = 0
  for word in 0..words { all |= @bits[word] }
  all != 0
}

pub inline fn Slots.size(self) -> Size {
  var size: Size = 0
  for word in 0..words { size += @bits[word].count_ones() }
  size
}

pub Slots<words> is Iterator {
  inline fn next(edit self) -> Slot? {
    for word in 0..words {
      if @bits[word] != 0 {
        slot = Slot(64 * word + @bits[word].trailing_zeros())
        @bits[word] &= @bits[word] - 1
        return slot
      }
    }

    none
  }
}
