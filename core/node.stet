// A node of the index, which keeps the hull of each of its children.

must only panic explicitly

import masks
import ./box { Side }
import ./row { Row, Slot, Span, fanout }

pub type NodeId = u32

pub type Node {
  // The children of a leaf, at level 0, are entries, and their hulls are the boxes themselves.
  pub readonly level: Size,
  pub readonly parent: NodeId? = none,
  pub readonly size: Int where 0 <= it <= fanout = 0,
  pub readonly children: [u32; fanout] = [0; fanout],
  // The range of stamps under each child.
  pub readonly oldest: [Int; fanout] = [Int.max_value(); fanout],
  pub readonly newest: [Int; fanout] = [Int.min_value(); fanout],
  // This changes whenever a child comes or goes, or a box is about to be added under one.
  pub readonly version: u64 = 0,
  // There's a row for each field.
  pub readonly rows: List<Row>,
}
  claim every slot in @size..fanout {
    every axis in -1..@rows.size { @span(slot, axis) == Span {} }
  }
  claim every last in 0..@size {
    every first in 0..last { @children[first] != @children[last] }
  }

// A hull has a span for each field, and one more, on axis -1, for its stamps.
pub spec fn Node.span(self, slot: Int, axis: Int) -> Span {
  if not 0 <= slot < fanout or axis >= @rows.size { return Span {} }
  if axis < 0 {
    Span { low: @oldest[slot], high: @newest[slot], bits: 0 }
  } else {
    @rows[axis].span(slot)
  }
}

pub spec fn span_of(box: [Side], stamp: Int, axis: Int) -> Span {
  if axis >= box.size { return Span {} }
  if axis >= 0 { return Span.of(box[axis]) }
  if Int.min_value() <= stamp <= Int.max_value() {
    Span { low: stamp, high: stamp, bits: 0 }
  } else {
    Span {}
  }
}

pub spec fn Node.has_child(self, child: Int) -> Bool {
  any slot in 0..@size { @children[slot] == child }
}

// Its place in the tree hasn't changed.
pub spec fn Node.stays(self, earlier: Node) -> Bool {
  @level == earlier.level and @parent == earlier.parent and @rows.size == earlier.rows.size
}

// Nor has anything else, apart from the hull in one slot.
pub spec fn Node.differs_only_in(self, earlier: Node, changed: Int) -> Bool {
  @stays(earlier)
    and @size == earlier.size
    and @children == earlier.children
    and every slot in 0..fanout {
      every axis in -1..@rows.size {
        slot == changed or @span(slot, axis) == earlier.span(slot, axis)
      }
    }
}

pub fn Node.new(level: Size, field_count: Size) -> Node {
  claim result.level == level
    and result.parent is none
    and result.size == 0
    and result.rows.size == field_count

  Node { level, rows: List.filled(field_count, Row {}) }
}

pub inline fn Node.set_level(edit self, level: Size) { @level = level }

pub inline fn Node.set_parent(edit self, parent: NodeId?) { @parent = parent }

pub inline fn Node.is_leaf(self) -> Bool { @level == 0 }

pub inline fn Node.used_slots(self) -> u16 {
  claim every slot in 0..fanout { has_bit(result, slot) == (slot < @size) }
  claim (result == 0) == (@size == 0)

  0xffff >> (fanout - @size)
}

// Returns the slots that have a stamp below the limit under them.
pub inline fn Node.slots_before(self, limit: Int) -> u16 {
  claim every slot in 0..fanout { has_bit(result, slot) == (@oldest[slot] < limit) }

  masks.bitmask_x16(slot => @oldest[slot] < limit)
}

// An unused slot may still hold an old child, but those all come after the ones in use.
pub fn Node.slot_of(self, child: u32) -> Slot {
  proved require @has_child(child)
  claim result < @size and @children[result] == child

  first_of(masks.bitmask_x16(slot => @children[slot] == child))
}

pub inline fn first_of(slots: u16) -> Slot {
  proved require any slot in 0..fanout { has_bit(slots, slot) } or slots != 0
  claim has_bit(slots, result) and every slot in 0..result { not has_bit(slots, slot) }

  slots.trailing_zeros()
}

pub inline fn without(slots: u16, slot: Slot) -> u16 {
  claim every other in 0..fanout {
    has_bit(result, other) == (has_bit(slots, other) and other != slot)
  }

  slots & ~(u16(1) << slot)
}

inline fn without_first(slots: u16) -> u16 {
  require slots != 0
  claim result == without(slots, first_of(slots)) and result < slots

  slots & (slots - 1)
}

pub inline fn Node.newest_of(self, slots: u16) -> Slot {
  proved require slots != 0
  claim has_bit(slots, result)
  claim every slot in 0..fanout {
    if has_bit(slots, slot) { @newest[slot] <= @newest[result] }
  }

  var newest = first_of(slots), rest = without_first(slots)
  while rest != 0 {
    invariant every slot in 0..fanout {
      if has_bit(rest, slot) {
        has_bit(slots, slot)
      } else {
        not has_bit(slots, slot) or @newest[slot] <= @newest[newest]
      }
    }

    slot = first_of(rest)
    if @newest[slot] > @newest[newest] { newest = slot }
    rest = without_first(rest)
  }

  newest
}

// Whatever a side doesn't restrict is sure to overlap, so those numbers aren't even loaded.
pub spec fn passes(span: Span, side: Side, bound: Side) -> Bool {
  (side.low <= bound.low or span.high >= side.low)
    and (side.high >= bound.high or span.low <= side.high)
    and (side.bits == bound.bits or (span.bits & side.bits) != 0)
}

// Of the slots whose bits are set, returns those whose hulls overlap the box. They all have to lie
// inside the bounds.
pub inline fn Node.overlapping(self, slots: u16, box: [Side], bounds: [Side]) -> u16 {
  proved require box.size == @rows.size and bounds.size == @rows.size
  claim every slot in 0..fanout {
    has_bit(result, slot)
      == (has_bit(slots, slot)
        and every field in 0..box.size { passes(@span(slot, field), box[field], bounds[field]) })
  }

  var left = slots
  for field, side in box {
    invariant every slot in 0..fanout {
      has_bit(left, slot)
        == (has_bit(slots, slot)
          and every done in 0..field { passes(@span(slot, done), box[done], bounds[done]) })
    }

    if left == 0 { break }
    left &= passing(@rows[field], side, bounds[field])
  }

  left
}

inline fn passing(row: Row, side: Side, bound: Side) -> u16 {
  claim every slot in 0..fanout { has_bit(result, slot) == passes(row.span(slot), side, bound) }

  var left: u16 = 0xffff
  if side.low > bound.low {
    left &= masks.bitmask_x16(slot => row.highs[slot] >= side.low)
  }

  if side.high < bound.high {
    left &= masks.bitmask_x16(slot => row.lows[slot] <= side.high)
  }

  if side.bits != bound.bits {
    left &= masks.bitmask_x16(slot => (row.bits[slot] & side.bits) != 0)
  }

  left
}

// Returns the slots whose hulls contain the box.
pub inline fn Node.containing(self, box: [Side]) -> u16 {
  proved require box.size == @rows.size
  claim every slot in 0..fanout {
    has_bit(result, slot)
      == (slot < @size
        and every field in 0..box.size { @span(slot, field).contains(Span.of(box[field])) })
  }

  var left = @used_slots()
  for field, side in box {
    invariant every slot in 0..fanout {
      has_bit(left, slot)
        == (slot < @size
          and every done in 0..field { @span(slot, done).contains(Span.of(box[done])) })
    }

    if left == 0 { break }
    left &= containing_side(@rows[field], side)
  }

  left
}

inline fn containing_side(row: Row, side: Side) -> u16 {
  claim every slot in 0..fanout {
    has_bit(result, slot) == row.span(slot).contains(Span.of(side))
  }

  masks.bitmask_x16(slot => row.lows[slot] <= side.low)
    & masks.bitmask_x16(slot => row.highs[slot] >= side.high)
    & masks.bitmask_x16(slot => (side.bits & ~row.bits[slot]) == 0)
}

// It's the earlier node with one more child, whose hull isn't described.
pub spec fn Node.extends(self, earlier: Node, child: u32) -> Bool {
  @stays(earlier)
    and @size == earlier.size + 1
    and @children[earlier.size] == child
    and (every slot in 0..earlier.size { @children[slot] == earlier.children[slot] })
    and every slot in 0..fanout {
      every axis in -1..@rows.size {
        slot == earlier.size or @span(slot, axis) == earlier.span(slot, axis)
      }
    }
}

// Returns the child's slot, whose hull is still empty.
pub fn Node.push(edit self, child: u32) -> Slot {
  proved require @size < fanout and not @has_child(child)
  claim result == old @size and @extends(old self, child)
  claim every axis in -1..@rows.size { @span(result, axis) == Span {} }

  slot: Slot = @size
  @children[slot] = child
  @size += 1
  @version +%= 1
  slot
}

// Makes a slot's hull take in the box.
pub fn Node.widen(edit self, slot: Slot, box: [Side], stamp: Int) {
  proved require slot < @size and box.size == @rows.size
  claim @differs_only_in(old self, slot)
  claim every axis in -1..@rows.size {
    @span(slot, axis) == (old self).span(slot, axis).hull(span_of(box, stamp, axis))
  }

  set_all(edit @rows, slot, (field, span) => span.hull(Span.of(box[field])))
  @oldest[slot] = min(@oldest[slot], stamp)
  @newest[slot] = max(@newest[slot], stamp)
  @version +%= 1
}

// Gives a slot a hull that no search finds.
pub fn Node.clear_hull(edit self, slot: Slot) {
  claim @differs_only_in(old self, slot)

  set_all(edit @rows, slot, (_, _) => Span {})
  @oldest[slot] = Int.max_value()
  @newest[slot] = Int.min_value()
}

// Gives one slot a new span in each row.
inline fn set_all(edit rows: List<Row>, slot: Slot, next: pure fn(Size, Span) -> Span) {
  for field in 0..rows.size { rows[field].set(slot, next(field, rows[field].span(slot))) }
}

// The span contains all of the node's hulls.
pub spec fn Node.is_inside(self, outer: Span, axis: Int) -> Bool {
  every slot in 0..fanout { outer.contains(@span(slot, axis)) }
}

pub spec fn Node.fits(self, slot: Int, child: Node) -> Bool {
  every axis in -1..@rows.size {
    child.is_inside(@span(slot, axis), axis) and every outer: Span {
      if child.is_inside(outer, axis) { outer.contains(@span(slot, axis)) }
    }
  }
}

// Makes a slot's hull the smallest that holds all of the child's. Returns true if it changed.
pub simd fn Node.fit(edit self, slot: Slot, child: Node) -> Bool {
  proved require slot < @size and child.rows.size == @rows.size
  claim @differs_only_in(old self, slot)
  claim @fits(slot, child)

  stamps = child.stamps()
  var has_changed = stamps.low != @oldest[slot] or stamps.high != @newest[slot]
  for field in 0..@rows.size {
    invariant every done in 0..field { child.is_inside(@span(slot, done), done) }
    invariant every done in 0..field {
      every outer: Span {
        if child.is_inside(outer, done) { outer.contains(@span(slot, done)) }
      }
    }

    hull = child.rows[field].hull()
    has_changed |= not @rows[field].holds(slot, hull)
    @rows[field].set(slot, hull)
  }

  @oldest[slot] = stamps.low
  @newest[slot] = stamps.high
  has_changed
}

inline fn Node.stamps(self) -> Span {
  claim result.bits == 0 and @is_inside(result, -1)
  claim every outer: Span {
    if @is_inside(outer, -1) { outer.contains(result) }
  }

  Row { lows: @oldest, highs: @newest }.hull()
}

// Adds a child, with the hull that the other node has in a slot.
pub fn Node.push_from(edit self, other: Node, from: Slot) {
  proved require @size < fanout
    and not @has_child(other.children[from])
    and other.rows.size == @rows.size
  claim @extends(old self, other.children[from])
  claim every axis in -1..@rows.size { @span(old @size, axis) == other.span(from, axis) }

  to = @push(other.children[from])
  set_all(edit @rows, to, (field, _) => other.rows[field].span(from))
  @oldest[to] = other.oldest[from]
  @newest[to] = other.newest[from]
}

// Moves the last child into the gap.
pub fn Node.swap_remove(edit self, slot: Slot) {
  proved require slot < @size
  claim @stays(old self) and @size == old @size - 1
  claim every at in 0..@size {
    from = if at == slot { @size } else { at }
    @children[at] == (old self).children[from]
      and every axis in -1..@rows.size { @span(at, axis) == (old self).span(from, axis) }
  }

  claim every child: u32 {
    @has_child(child) == ((old self).has_child(child) and child != (old self).children[slot])
  }

  claim every axis in -1..@rows.size {
    every outer: Span {
      if (old self).is_inside(outer, axis) { @is_inside(outer, axis) }
    }
  }

  last: Slot = @size - 1
  for field in 0..@rows.size {
    edit row = @rows[field]
    row.set(slot, row.span(last))
    row.set(last, Span {})
  }

  @children[slot] = @children[last]
  @oldest[slot] = @oldest[last]
  @newest[slot] = @newest[last]
  @oldest[last] = Int.max_value()
  @newest[last] = Int.min_value()
  @size = last
  @version +%= 1
}
