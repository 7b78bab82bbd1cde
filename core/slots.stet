// A set of a scene's slots, as bits. Nearly every scene needs only one word, which is much quicker.

import ./local_table { Slot, max_slots }

// Two words are enough for every slot, and the claims go no further.
pub type Slots<words> { bits: [u64; words] }

pub spec fn Slots.holds(self, slot: Int) -> Bool {
  opaque
  0 <= slot < 64 * words and (@bits[slot / 64] >> (slot % 64)) & 1 == 1
}

pub spec fn Slots.count(self) -> Int {
  opaque

  claim 0 <= result <= max_slots

  range_list(0, max_slots).count(slot => @holds(slot))
}

pub inline fn Slots.empty() -> Slots<words> {
  claim every slot: Slot { not result.holds(slot) }

  Slots { bits: [0; words] }
}

// The slot has to be less than 64 times the number of words.
pub inline fn Slots.of(slot: Slot) -> Slots<words> { Slots.of_if(slot, true) }

pub inline fn Slots.of_if(slot: Slot, is_wanted: Bool) -> Slots<words> {
  claim if slot < 64 * words <= 128 {
    every other: Slot { result.holds(other) == (is_wanted and other == slot) }
  }

  var bits = [u64(0); words]
  for word in 0..words {
    bits[word] = u64(is_wanted & (words == 1 or slot / 64 == word)) << (slot % 64)
  }

  Slots { bits }
}

pub inline fn Slots.plus(self, other: Slots<words>) -> Slots<words> {
  claim every slot: Slot { result.holds(slot) == (@holds(slot) or other.holds(slot)) }

  var bits = @bits
  for word in 0..words { bits[word] |= other.bits[word] }
  Slots { bits }
}

pub inline fn Slots.minus(self, other: Slots<words>) -> Slots<words> {
  claim every slot: Slot {
    result.holds(slot) == (@holds(slot) and not other.holds(slot))
  }

  var bits = @bits
  for word in 0..words { bits[word] &= ~other.bits[word] }
  Slots { bits }
}

pub inline fn Slots.with_slot(self, slot: Slot) -> Slots<words> {
  claim if slot < 64 * words <= 128 {
    every other: Slot { result.holds(other) == (@holds(other) or other == slot) }
  }

  @plus(Slots.of(slot))
}

pub inline fn Slots.without(self, slot: Slot) -> Slots<words> {
  claim if slot < 64 * words <= 128 {
    every other: Slot { result.holds(other) == (@holds(other) and other != slot) }
  }

  @minus(Slots.of(slot))
}

pub inline fn Slots.has(self, slot: Slot) -> Bool {
  claim if slot < 64 * words <= 128 { result == @holds(slot) }

  not Slots<words>.of(slot).minus(self).has_any()
}

pub inline fn Slots.has_any(self) -> Bool {
  claim if words <= 2 {
    result == any slot: Slot { @holds(slot) }
  }

  var all: u64 = 0
  for word in 0..words { all |= @bits[word] }

  all != 0
}

pub inline fn Slots.size(self) -> Size {
  claim result <= 64 * words
  claim if 1 <= words <= 2 { result == @count() }

  var size: Size = 0
  for word in 0..words { size += @bits[word].count_ones() }
  proof if 1 <= words <= 2 { words_are_counted(self) }
  size
}

// The slots in order. It counts them down, which is what shows that a loop over them ends.
pub type Walk<words> { pub readonly slots: Slots<words>, pub readonly left: Size }
  claim 1 <= words <= 2 and @left == @slots.count()

pub inline fn Slots.iter(self) -> Walk<words> {
  require 1 <= words <= 2

  Walk { slots: self, left: @size() }
}

pub Walk<words> is Iterator {
  inline fn next(edit self) -> Slot? {
    claim if result is some(slot) {
      (old @slots).holds(slot)
        and slot < 64 * words
        and @left == old @left - 1
        and every other: Slot {
          @slots.holds(other) == ((old @slots).holds(other) and other != slot)
        }
    } else {
      @left == 0 and @slots == old @slots and every other: Slot { not @slots.holds(other) }
    }

    if @left == 0 { return none }
    @left -= 1
    word = if @slots.bits[0] != 0 { 0 } else { words - 1 }
    slot = Slot(64 * word + @slots.bits[word].trailing_zeros())
    @slots.bits[word] &= @slots.bits[word] - 1
    proof one_more_slot(@slots, old @slots, slot)
    slot
  }
}

proof fn ones_are_counted(word: u64) {
  claim word.count_ones() == range_list(0, 64).count(at => (word >> at) & 1 == 1)
}

proof fn words_are_counted<words>(slots: Slots<words>) {
  require 1 <= words <= 2

  (low, high) = (slots.bits[0], if words == 2 { slots.bits[words - 1] } else { u64(0) })
  claim slots.count() == low.count_ones() + high.count_ones()

  ones_are_counted(low)
  ones_are_counted(high)
  count_same(range_list(0, 64), at => slots.holds(at), at => (low >> at) & 1 == 1)
  count_same(range_list(0, 64), at => slots.holds(64 + at), at => (high >> at) & 1 == 1)
  prove range_list(0, max_slots).count(at => slots.holds(at))
    == range_list(0, 64).count(at => slots.holds(at))
      + range_list(0, 64).count(at => slots.holds(64 + at))
  unfold slots.count()
}

pub proof fn one_more_slot<words>(fewer: Slots<words>, more: Slots<words>, slot: Slot) {
  require every other: Slot { other == slot or fewer.holds(other) == more.holds(other) }
  claim more.count() - Int(more.holds(slot)) == fewer.count() - Int(fewer.holds(slot))

  count_differs_at(range_list(0, max_slots), slot, at => more.holds(at), at => fewer.holds(at))
}
