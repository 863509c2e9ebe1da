// Sums a request up in 16 bytes, so that one vector instruction can rule it out as a conflict, and
// says which stripe of the table it belongs in. Any choice of fields gives right answers, so this
// is only about speed.
//
// One field is the key, whose values are dealt out among the stripes. A signature has four lanes.
// Each deals a field's values out among its bits, and sets those that the request has. If two
// requests conflict, they share a bit in every lane.

import ./box { Side }
import ./footprint { Footprint }
import ./product { Limit }
import ./schema { Schema }

pub const stripe_count = 64
pub const lane_count = 4

// The first lane's low half is for what a request locks, and its high half for what it writes.
pub data Signature { lanes: [u32; lane_count] }

// What to look for in the signatures of requests that might conflict with this one. A writer meets
// whatever they lock, and a reader only what they write.
pub fn Signature.probe(self) -> Signature {
  written = @lanes[0] >> 16
  only_read = @lanes[0] & 0xffff & ~written
  Signature { lanes: [written | (only_read << 16), @lanes[1], @lanes[2], @lanes[3]] }
}

// Where and how to look for the conflicts of one of a request's boxes.
pub data Probe { box: Size, stripes: u64, signature: Signature }

// Deals a field's values out among 64 bits, in runs of two to the power of the shift.
data Dealer { field: Size, is_category: Bool, shift: Int where 0 <= it < 64 }

// Returns the bits that the side's values get.
inline fn Dealer.bits(self, side: Side) -> u64 {
  if @is_category and @shift == 0 { return side.bits }

  // A position stands for 64 categories.
  shift = if @is_category { @shift - 6 } else { @shift }
  first = side.low >> shift

  // The subtraction wraps because a width can need all 64 bits.
  more = u64.wrap((side.high >> shift) -% first)
  (u64.max_value() >> Int(63 - min(more, 63))).rotate_left(first & 63)
}

pub type Layout { key: Dealer, lanes: [Dealer; lane_count] }

pub fn Layout.new(schema: Schema) -> Layout {
  var fields = List.filled_by(schema.universe.size, field => field)
  fields.sort_by(field => -schema.value_count(field))

  // The key should be a field that most requests hold to one value. The best guess is the coarsest
  // that has enough values, and categories are likelier to be picked singly than numbers are.
  roomy = fields.filter(field => schema.value_count(field) >= stripe_count / 4)
  key = roomy.last_where(field => schema.is_category(field)) else roomy.last() else fields[0]
  of_key = Dealer { field: key, is_category: schema.is_category(key), shift: 0 }

  // The first lane tells apart the keys that share a stripe. The others go to the fields that have
  // the most values, and any that are left over go to the key too.
  fields.retain(field => field != key)
  var lanes = [Dealer { ..of_key, shift: 6 }; lane_count]
  for lane in 1..lane_count {
    lanes[lane] = match fields.get(lane - 1) {
      some(field) if schema.is_category(field) => Dealer { field, is_category: true, shift: 0 }
      some(field) => Dealer { field, is_category: false, shift: shift_for(schema.universe[field]) }
      none => Dealer { ..of_key, shift: 5 + 5 * lane }
    }
  }

  Layout { key: of_key, lanes }
}

// Spreads a number field's whole range once or twice over a lane.
fn shift_for(whole: Side) -> Int { max(u64.wrap(whole.high -% whole.low).bit_width() - 6, 0) }

// Returns a bit for each stripe that the box has records in.
fn Layout.stripes_of_box(self, box: [Side]) -> u64 { @key.bits(box[@key.field]) }

pub fn Layout.stripes_of_footprint(self, footprint: Footprint) -> u64 {
  var stripes: u64 = 0
  for number in 0..footprint.box_count() { stripes |= @stripes_of_box(footprint.box(number)) }
  stripes
}

pub fn Layout.stripes_of_product(self, limits: [Limit]) -> u64 { @key.bits_of_product(limits) }

fn Layout.sign_box(self, box: [Side], is_write: Bool) -> Signature {
  @sign(is_write, dealer => dealer.bits(box[dealer.field]))
}

pub fn Layout.probe(self, footprint: Footprint, number: Size) -> Probe {
  sides = footprint.box(number)
  signature = @sign_box(sides, footprint.is_write(number)).probe()
  Probe { box: number, stripes: @stripes_of_box(sides), signature }
}

pub fn Layout.sign_product(self, limits: [Limit], is_write: Bool) -> Signature {
  @sign(is_write, dealer => dealer.bits_of_product(limits))
}

inline fn Dealer.bits_of_product(self, limits: [Limit]) -> u64 {
  var bits: u64 = 0
  for limit in limits {
    if limit.field == @field { bits |= @bits(limit.side) }
  }

  if bits == 0 { u64.max_value() } else { bits }
}

inline fn Layout.sign(self, is_write: Bool, bits_of: fn(Dealer) -> u64) -> Signature {
  var lanes = [u32(0); lane_count]
  for lane in 0..lane_count {
    bits = bits_of(@lanes[lane])
    lanes[lane] = u32.wrap(bits | (bits >> 32))
  }

  locked = (lanes[0] | (lanes[0] >> 16)) & 0xffff
  lanes[0] = if is_write { locked | (locked << 16) } else { locked }
  Signature { lanes }
}
