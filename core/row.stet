// How a node of the index stores its children's hulls.

must only panic explicitly

import ./box { Side }

// The most children that a node has.
pub const fanout = 16

pub type Slot = Int where 0 <= it < fanout

// Like a Side, but it may be empty. The defaults add nothing to a hull.
pub data Span { low: Int = Int.max_value(), high: Int = Int.min_value(), bits: u64 = 0 }

pub inline fn Span.of(side: Side) -> Span {
  Span { low: side.low, high: side.high, bits: side.bits }
}

pub spec fn Span.contains(self, other: Span) -> Bool {
  opaque

  claim if other == Span {} or other == self { result }

  @low <= other.low and other.high <= @high and (other.bits & ~@bits) == 0
}

proof fn contains_is_transitive(outer: Span, middle: Span, inner: Span) {
  about outer.contains(middle), middle.contains(inner)
  claim if outer.contains(middle) and middle.contains(inner) { outer.contains(inner) }
}

pub inline fn Span.hull(self, other: Span) -> Span {
  claim result.contains(self) and result.contains(other)
  claim every outer: Span {
    if outer.contains(self) and outer.contains(other) { outer.contains(result) }
  }

  Span { low: min(@low, other.low), high: max(@high, other.high), bits: @bits | other.bits }
}

// One field of all the hulls, laid out so that vector instructions can test them together. An
// unused slot has an empty span.
pub data Row {
  lows: [Int; fanout] = [Int.max_value(); fanout],
  highs: [Int; fanout] = [Int.min_value(); fanout],
  bits: [u64; fanout] = [0; fanout],
}

pub inline fn Row.span(self, slot: Slot) -> Span {
  Span { low: @lows[slot], high: @highs[slot], bits: @bits[slot] }
}

pub inline fn Row.holds(self, slot: Slot, span: Span) -> Bool {
  @lows[slot] == span.low and @highs[slot] == span.high and @bits[slot] == span.bits
}

// Returns true if every slot of a full row has the same span.
pub fn Row.is_uniform(self) -> Bool {
  first = @span(0)
  for slot in 1..fanout {
    if not @holds(slot, first) { return false }
  }

  true
}

pub inline fn Row.set(edit self, slot: Slot, span: Span) {
  @lows[slot] = span.low
  @highs[slot] = span.high
  @bits[slot] = span.bits
}

// The smallest span that contains every slot's.
pub inline fn Row.hull(self) -> Span {
  claim every slot in 0..fanout { result.contains(@span(slot)) }
  claim every outer: Span {
    if every slot in 0..fanout { outer.contains(@span(slot)) } { outer.contains(result) }
  }

  var low = Int.max_value(), high = Int.min_value(), bits: u64 = 0
  for slot in 0..fanout {
    low = min(low, @lows[slot])
    high = max(high, @highs[slot])
    bits |= @bits[slot]
  }

  Span { low, high, bits }
}
