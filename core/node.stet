// A node of the index, which keeps the hull of each of its children.

import masks
import ./box { Side }
import ./row { Row, Slot, fanout }

pub type NodeId = u32

pub type Node {
  // The children of a leaf, at level 0, are entries, and their hulls are the boxes themselves.
  pub level: Size,
  pub parent: NodeId? = none,
  pub readonly size: Int where 0 <= it <= fanout = 0,
  pub readonly children: [u32; fanout] = [0; fanout],
  // The range of stamps under each child.
  pub readonly oldest: [Int; fanout] = [Int.max_value(); fanout],
  pub readonly newest: [Int; fanout] = [Int.min_value(); fanout],
  // There's a row for each field.
  pub readonly rows: List<Row>,
}

pub fn Node.new(level: Size, field_count: Size) -> Node {
  Node { level, rows: List.filled(field_count, Row {}) }
}

pub inline fn Node.is_leaf(self) -> Bool { @level == 0 }

pub inline fn Node.used_slots(self) -> u16 { 0xffff >> (fanout - @size) }

// An unused slot may still hold an old child, but those all come after the ones in use.
pub fn Node.slot_of(self, child: u32) -> Slot {
  masks.bitmask_x16(slot => @children[slot] == child).trailing_zeros()
}

pub inline fn Node.newest_of(self, slots: u16) -> Slot {
  var newest: Slot = slots.trailing_zeros(), rest = slots & (slots - 1)
  while rest != 0 {
    slot = rest.trailing_zeros()
    if @newest[slot] > @newest[newest] { newest = slot }
    rest &= rest - 1
  }

  newest
}

// Of the slots whose bits are set, returns those whose hulls overlap the box. They all have to lie
// inside the bounds.
pub inline fn Node.overlapping(self, slots: u16, box: [Side], bounds: [Side]) -> u16 {
  var left = slots
  for field, side in box {
    if left == 0 { break }

    // Whatever the box doesn't restrict is sure to overlap, so those numbers aren't even loaded.
    row = @rows[field]
    whole = bounds[field]
    if side.low > whole.low {
      left &= masks.bitmask_x16(slot => row.highs[slot] >= side.low)
    }

    if side.high < whole.high {
      left &= masks.bitmask_x16(slot => row.lows[slot] <= side.high)
    }

    if side.bits != whole.bits {
      left &= masks.bitmask_x16(slot => (row.bits[slot] & side.bits) != 0)
    }
  }

  left
}

// Returns the slots whose hulls contain the box.
pub inline fn Node.containing(self, box: [Side]) -> u16 {
  var left = @used_slots()
  for field, side in box {
    if left == 0 { break }

    row = @rows[field]
    left &= masks.bitmask_x16(slot => row.lows[slot] <= side.low)
      & masks.bitmask_x16(slot => row.highs[slot] >= side.high)
      & masks.bitmask_x16(slot => (side.bits & ~row.bits[slot]) == 0)
  }

  left
}

// Returns the child's slot, whose hull is still empty.
pub fn Node.push(edit self, child: u32) -> Slot {
  slot: Slot = @size
  @children[slot] = child
  @size += 1
  slot
}

// Makes a slot's hull take in the box.
pub fn Node.widen(edit self, slot: Slot, box: [Side], stamp: Int) {
  for field, side in box { @rows[field].widen(slot, side) }
  @oldest[slot] = min(@oldest[slot], stamp)
  @newest[slot] = max(@newest[slot], stamp)
}

// Makes a slot's hull the smallest that holds all of the child's. Returns true if it changed.
pub simd fn Node.fit(edit self, slot: Slot, child: Node) -> Bool {
  var oldest = Int.max_value(), newest = Int.min_value()
  for below in 0..fanout {
    oldest = min(oldest, child.oldest[below])
    newest = max(newest, child.newest[below])
  }

  var has_changed = oldest != @oldest[slot] or newest != @newest[slot]
  @oldest[slot] = oldest
  @newest[slot] = newest
  for field in 0..@rows.size {
    hull = child.rows[field].hull()
    has_changed |= not @rows[field].holds(slot, hull)
    @rows[field].set(slot, hull)
  }

  has_changed
}

// Adds one of the other node's children, with its hull.
pub fn Node.push_from(edit self, other: Node, from: Slot) {
  to = @push(other.children[from])
  for field in 0..@rows.size { @rows[field].set(to, other.rows[field].side(from)) }
  @oldest[to] = other.oldest[from]
  @newest[to] = other.newest[from]
}

// Moves the last child into the gap.
pub fn Node.swap_remove(edit self, slot: Slot) {
  last: Slot = @size - 1
  for field in 0..@rows.size { @rows[field].swap_remove(slot, last) }
  @children[slot] = @children[last]
  @oldest[slot] = @oldest[last]
  @newest[slot] = @newest[last]
  @oldest[last] = Int.max_value()
  @newest[last] = Int.min_value()
  @size = last
}
