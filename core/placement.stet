// Chooses where the index puts a box, and how it splits a node. Any choice gives right answers, so
// this is only about speed.
//
// It keeps the hulls' volumes small. A volume is a share of all possible records, so the choices
// don't depend on a field's unit. Where volumes tie, as they do for a queue of identical boxes, it
// keeps stamps that are close together in the same node.

must only panic explicitly

import ./box { Side }
import ./row { Row, Slot, fanout }

// The fewest children that a split leaves in either node.
const min_share = 4

// The universe's volume. It's huge so that a box that's narrow in many fields doesn't round to 0.
const whole_volume = 1e300

// For each field, one over the number of values that it can have.
pub type Yardstick { scales: List<F64> }

pub spec fn Yardstick.field_count(self) -> Int { @scales.size }

pub fn Yardstick.new(universe: [Side]) -> Yardstick {
  claim result.field_count() == universe.size

  Yardstick { scales: universe.map(side => 1.0 / value_count(side.low, side.high, side.bits)) }
}

// The subtraction wraps because a width can need all 64 bits.
inline fn value_count(low: Int, high: Int, bits: u64) -> F64 {
  (F64(u64.wrap(high -% low)) + 1.0) * F64(bits.count_ones())
}

// Of the slots whose bits are set in choices, picks the one whose hull the box would grow least.
pub simd fn Yardstick.best_slot(
  self,
  rows: [Row],
  stamps: [Int; fanout],
  choices: u16,
  box: [Side],
) -> Slot {
  proved require choices != 0 and rows.size == @field_count() and box.size == rows.size
  claim has_bit(choices, result)

  var volumes = [whole_volume; fanout], grown = [whole_volume; fanout]
  for field, side in box {
    row = rows[field]
    scale = @scales[field]
    for slot in 0..fanout {
      (low, high, bits) = (row.lows[slot], row.highs[slot], row.bits[slot])
      volumes[slot] *= scale * value_count(low, high, bits)
      grown[slot] *= scale * value_count(min(low, side.low), max(high, side.high), bits | side.bits)
    }
  }

  var best: Slot = choices.trailing_zeros()
  for slot in best + 1..fanout {
    if ((choices >> slot) & 1) == 0 { continue }
    cost = (grown[slot] - volumes[slot], volumes[slot], stamps[best])
    if cost < (grown[best] - volumes[best], volumes[best], stamps[slot]) { best = slot }
  }

  best
}

// The slots whose bits are set in leaving go to a new node.
data Split { leaving: u16, volume: F64 }

// Some slots leave, and some stay.
pub spec fn is_split(leaving: u16) -> Bool {
  (any slot in 0..fanout { has_bit(leaving, slot) })
    and any slot in 0..fanout { not has_bit(leaving, slot) }
}

// Picks the slots that should leave a full node. It sorts them by stamp and then by each field, and
// tries each place to cut those orders.
pub fn Yardstick.best_split(self, rows: [Row], stamps: [Int; fanout]) -> u16 {
  proved require rows.size == @field_count()
  claim is_split(result)

  // If order of arrival is as good as any, as it is for rising ids, later boxes will join the
  // newest ones. So the old node is left as full as it can be.
  by_stamp = sorted_slots((a, b) => stamps[a] < stamps[b])
  var best = @best_cut(rows, by_stamp, fanout - min_share)
  for row in rows {
    if row.is_uniform() { continue }
    order = sorted_slots((a, b) => {
      (row.lows[a], row.highs[a], row.bits[a]) < (row.lows[b], row.highs[b], row.bits[b])
    })

    split = @best_cut(rows, order, fanout / 2)
    if is_clearly_less(split.volume, best.volume) { best = split }
  }

  best.leaving
}

// The margin keeps rounding errors from breaking a tie.
fn is_clearly_less(volume: F64, other: F64) -> Bool { volume < other * 0.99 }

fn sorted_slots(is_before: fn(Slot, Slot) -> Bool) -> [Slot; fanout] {
  var order: [Slot; fanout] = [0; fanout]
  for slot in 0..fanout { order[slot] = slot }
  order.sort_with(is_before)
  order
}

type Cut = Int where min_share <= it <= fanout - min_share

fn Yardstick.best_cut(self, rows: [Row], order: [Slot; fanout], usual_cut: Cut) -> Split {
  proved require rows.size == @field_count()
  claim is_split(result.leaving)

  // These are the volumes of the hulls of the slots up to each place, and from each place on.
  var heads = [whole_volume; fanout], tails = [whole_volume; fanout]
  for field, row in rows {
    // Such a field scales every candidate's volume alike.
    if row.is_uniform() { continue }
    var head = row.span(order[0]), tail = row.span(order[fanout - 1])
    for front in 0..fanout - min_share {
      back = fanout - 1 - front
      head = head.hull(row.span(order[front]))
      tail = tail.hull(row.span(order[back]))
      heads[front] *= @scales[field] * value_count(head.low, head.high, head.bits)
      tails[back] *= @scales[field] * value_count(tail.low, tail.high, tail.bits)
    }
  }

  var best: Cut = usual_cut
  for cut in min_share..=fanout - min_share {
    if is_clearly_less(heads[cut - 1] + tails[cut], heads[best - 1] + tails[best]) { best = cut }
  }

  var leaving: u16 = 0
  for at in best..fanout {
    invariant leaving.count_ones() <= at - best and (at == best or leaving != 0)

    leaving |= u16(1) << order[at]
  }

  Split { leaving, volume: heads[best - 1] + tails[best] }
}
