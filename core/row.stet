// How a node of the index stores its children's hulls.

import ./box { Side }

// The most children that a node has.
pub const fanout = 16

pub type Slot = Int where 0 <= it < fanout

// One field of all the hulls, laid out so that vector instructions can test them together. An
// unused slot has the defaults, which add nothing to a hull.
pub data Row {
  lows: [Int; fanout] = [Int.max_value(); fanout],
  highs: [Int; fanout] = [Int.min_value(); fanout],
  bits: [u64; fanout] = [0; fanout],
}

pub inline fn Row.side(self, slot: Slot) -> Side {
  Side { low: @lows[slot], high: @highs[slot], bits: @bits[slot] }
}

pub inline fn Row.holds(self, slot: Slot, side: Side) -> Bool {
  @lows[slot] == side.low and @highs[slot] == side.high and @bits[slot] == side.bits
}

// Returns true if every slot of a full row has the same side.
pub fn Row.is_uniform(self) -> Bool {
  first = @side(0)
  for slot in 1..fanout {
    if not @holds(slot, first) { return false }
  }

  true
}

pub inline fn Row.set(edit self, slot: Slot, side: Side) {
  @lows[slot] = side.low
  @highs[slot] = side.high
  @bits[slot] = side.bits
}

pub inline fn Row.widen(edit self, slot: Slot, side: Side) {
  @lows[slot] = min(@lows[slot], side.low)
  @highs[slot] = max(@highs[slot], side.high)
  @bits[slot] |= side.bits
}

// Moves the last slot that's in use into the gap.
pub inline fn Row.swap_remove(edit self, slot: Slot, last: Slot) {
  @set(slot, @side(last))
  @lows[last] = Int.max_value()
  @highs[last] = Int.min_value()
  @bits[last] = 0
}

// The smallest side that holds every slot's. At least one slot has to be in use.
pub inline fn Row.hull(self) -> Side {
  var low = Int.max_value(), high = Int.min_value(), bits: u64 = 0
  for slot in 0..fanout {
    low = min(low, @lows[slot])
    high = max(high, @highs[slot])
    bits |= @bits[slot]
  }

  Side { low, high, bits }
}
