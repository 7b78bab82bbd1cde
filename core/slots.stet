// A set of a scene's slots, as bits.

import ./local_table { Slot }

pub type Slots { low: u64, high: u64 }

pub const no_slots = Slots { low: 0, high: 0 }

pub inline fn Slots.of(slot: Slot) -> Slots {
  bit = u64(1) << (slot % 64)
  Slots { low: if slot < 64 { bit } else { 0 }, high: if slot < 64 { 0 } else { bit } }
}

pub inline fn Slots.plus(self, other: Slots) -> Slots {
  Slots { low: @low | other.low, high: @high | other.high }
}

pub inline fn Slots.minus(self, other: Slots) -> Slots {
  Slots { low: @low & ~other.low, high: @high & ~other.high }
}

pub inline fn Slots.has(self, slot: Slot) -> Bool {
  ((if slot < 64 { @low } else { @high }) >> (slot % 64)) & 1 == 1
}

pub inline fn Slots.is_empty(self) -> Bool { @low | @high == 0 }

pub inline fn Slots.size(self) -> Size { @low.count_ones() + @high.count_ones() }

pub Slots is Iterator {
  inline fn next(edit self) -> Slot? {
    if @low != 0 {
      slot = Slot(@low.trailing_zeros())
      @low &= @low - 1
      slot
    } else if @high != 0 {
      slot = Slot(64 + @high.trailing_zeros())
      @high &= @high - 1
      slot
    } else {
      none
    }
  }
}
