// Sums a request up in 16 bytes, so that one vector instruction can rule it out as a conflict, and
// says which stripe of the table it belongs in. Any choice of fields gives right answers, so this
// is only about speed.
//
// One field is the key, whose values are dealt out among the stripes. A signature has four lanes.
// Each deals a field's values out among its bits, and sets those that the request has. If two
// requests conflict, they share a bit in every lane.

must only panic explicitly

import ./box { Coordinate, Side, is_inside }
import ./footprint { Footprint }
import ./product { Limit, is_allowed, is_within }
import ./schema { Schema }

pub const stripe_count = 64
pub const lane_count = 4

// A set of stripes has a bit for each.
pub const every_stripe = u64.max_value()

// The first lane's low half is for what a request locks, and its high half for what it writes.
pub data Signature { lanes: [u32; lane_count] }

// A record has a bit in each lane, which is set in the signature of every request that covers it.
pub spec data Spot { first: Int, second: Int, third: Int, fourth: Int }

spec fn Signature.has_rest(self, spot: Spot) -> Bool {
  has_bit32(@lanes[1], spot.second % 32)
    and has_bit32(@lanes[2], spot.third % 32)
    and has_bit32(@lanes[3], spot.fourth % 32)
}

pub spec fn Signature.marks(self, spot: Spot, is_write: Bool) -> Bool {
  @has_rest(spot)
    and has_bit32(@lanes[0], spot.first % 16)
    and (not is_write or has_bit32(@lanes[0], spot.first % 16 + 16))
}

pub spec fn Signature.seeks(self, spot: Spot, is_write: Bool) -> Bool {
  @has_rest(spot)
    and (has_bit32(@lanes[0], spot.first % 16)
      or (not is_write and has_bit32(@lanes[0], spot.first % 16 + 16)))
}

pub spec fn Signature.finds(self, other: Signature) -> Bool {
  every lane in 0..lane_count { (@lanes[lane] & other.lanes[lane]) != 0 }
}

// A signature never rules out a conflict.
pub proof fn conflict_is_found(
  probe: Signature,
  other: Signature,
  spot: Spot,
  i_write: Bool,
  they_write: Bool,
) {
  require probe.seeks(spot, i_write), other.marks(spot, they_write), i_write or they_write
  claim probe.finds(other)
}

// What to look for in the signatures of requests that might conflict with this one. A writer meets
// whatever they lock, and a reader only what they write.
pub fn Signature.probe(self) -> Signature {
  claim every spot: Spot {
    every is_write: Bool {
      if @marks(spot, is_write) { result.seeks(spot, is_write) }
    }
  }

  written = @lanes[0] >> 16
  only_read = @lanes[0] & 0xffff & ~written
  Signature { lanes: [written | (only_read << 16), @lanes[1], @lanes[2], @lanes[3]] }
}

// Where and how to look for the conflicts of one of a request's boxes.
pub data Probe { box: Size, stripes: u64, signature: Signature }

// Deals a field's values out among 64 bits, in runs of two to the power of the shift.
data Dealer { field: Size, is_category: Bool, shift: Int where 0 <= it < 64 }
  where not is_category or shift == 0 or shift >= 6

spec fn Dealer.bit(self, value: Coordinate) -> Int {
  claim 0 <= result < 64

  if @is_category and @shift == 0 { return value.bit }
  (value.position >> (if @is_category { @shift - 6 } else { @shift })) & 63
}

// Returns the bits that the side's values get.
inline fn Dealer.bits(self, side: Side) -> u64 {
  claim every value: Coordinate {
    if side.has(value) { has_bit(result, @bit(value)) }
  }

  if @is_category and @shift == 0 { return side.bits }

  // A position stands for 64 categories.
  shift = if @is_category { @shift - 6 } else { @shift }
  run_of_bits(side.low >> shift, side.high >> shift)
}

inline fn run_of_bits(first: Int, last: Int) -> u64 {
  claim every at: Int {
    if first <= at <= last { has_bit(result, at & 63) }
  }

  // The subtraction wraps because a width can need all 64 bits.
  more = Int(min(u64.wrap(last -% first), 63))
  bits = (u64.max_value() >> (63 - more)).rotate_left(first & 63)
  prove every at: Int {
    if first <= at <= last { has_bit(bits, at & 63) }
  } by {
    rotated_run(first & 63, more, at & 63)
  }

  bits
}

proof fn rotated_run(start: Int, more: Int, bit: Int) {
  require 0 <= start < 64, 0 <= more < 64, 0 <= bit < 64
  require start <= bit <= start + more or bit + 64 <= start + more
  claim has_bit((u64.max_value() >> (63 - more)).rotate_left(start), bit) by bits
}

pub type Layout { pub readonly field_count: Size, key: Dealer, lanes: [Dealer; lane_count] }
  claim @key.field < @field_count and every dealer in @lanes { dealer.field < @field_count }

// The one stripe that a record is in.
pub spec fn Layout.stripe_of(self, point: [Coordinate]) -> Int { @key.bit_in(point) }

pub spec fn Layout.spot_of(self, point: [Coordinate]) -> Spot {
  Spot {
    first: @lanes[0].bit_in(point),
    second: @lanes[1].bit_in(point),
    third: @lanes[2].bit_in(point),
    fourth: @lanes[3].bit_in(point),
  }
}

spec fn Dealer.bit_in(self, point: [Coordinate]) -> Int {
  claim 0 <= result < 64

  if @field < point.size { @bit(point[@field]) } else { 0 }
}

pub fn Layout.new(schema: Schema) -> Layout {
  claim result.field_count == schema.universe.size

  var fields = List.filled_by(schema.universe.size, field => field)
  fields.sort_by(field => -schema.value_count(field))

  // The key should be a field that most requests hold to one value. The best guess is the coarsest
  // that has enough values, and categories are likelier to be picked singly than numbers are.
  roomy = fields.filter(field => schema.value_count(field) >= stripe_count / 4)
  key = roomy.last_where(field => schema.is_category(field)) else roomy.last() else fields[0]
  of_key = Dealer { field: key, is_category: schema.is_category(key), shift: 0 }

  // The first lane tells apart the keys that share a stripe. The others go to the fields that have
  // the most values, and any that are left over go to the key too.
  fields.retain(field => field != key)
  var lanes = [Dealer { ..of_key, shift: 6 }; lane_count]
  for lane in 1..lane_count {
    lanes[lane] = match fields.get(lane - 1) {
      some(field) if schema.is_category(field) => Dealer { field, is_category: true, shift: 0 }
      some(field) => Dealer { field, is_category: false, shift: shift_for(schema.universe[field]) }
      none => Dealer { ..of_key, shift: 5 + 5 * lane }
    }
  }

  Layout { field_count: schema.universe.size, key: of_key, lanes }
}

// Spreads a number field's whole range once or twice over a lane.
fn shift_for(whole: Side) -> Int { max(u64.wrap(whole.high -% whole.low).bit_width() - 6, 0) }

// Returns a bit for each stripe that the box has records in.
fn Layout.stripes_of_box(self, box: [Side]) -> u64 {
  require box.size == @field_count
  claim every point: [Coordinate] {
    if is_inside(point, box) { has_bit(result, @stripe_of(point)) }
  }

  @key.bits(box[@key.field])
}

pub fn Layout.stripes_of_footprint(self, footprint: Footprint) -> u64 {
  require footprint.field_count() == @field_count
  claim every point: [Coordinate] {
    if point.size == @field_count and footprint.has(point, false) {
      has_bit(result, @stripe_of(point))
    }
  }

  var stripes: u64 = 0
  for number in 0..footprint.box_count() { stripes |= @stripes_of_box(footprint.box(number)) }

  stripes
}

pub fn Layout.stripes_of_product(self, limits: [Limit]) -> u64 {
  claim every point: [Coordinate] {
    if point.size == @field_count and is_within(point, limits) {
      has_bit(result, @stripe_of(point))
    }
  }

  @key.bits_of_product(limits)
}

fn Layout.sign_box(self, box: [Side], is_write: Bool) -> Signature {
  require box.size == @field_count
  claim every point: [Coordinate] {
    if is_inside(point, box) { result.marks(@spot_of(point), is_write) }
  }

  sign(is_write, @deal(dealer => dealer.bits(box[dealer.field])))
}

// The probe leads to every stripe that the box has a record in, and to its conflicts there.
pub spec fn Layout.is_probe_for(self, probe: Probe, box: [Side], is_write: Bool) -> Bool {
  every point: [Coordinate] {
    if point.size == @field_count and is_inside(point, box) {
      has_bit(probe.stripes, @stripe_of(point)) and probe.signature.seeks(@spot_of(point), is_write)
    }
  }
}

pub fn Layout.probe(self, footprint: Footprint, number: Size) -> Probe {
  require footprint.field_count() == @field_count and number < footprint.box_count()
  claim result.box == number
    and @is_probe_for(result, footprint.sides(number), footprint.writes_box(number))

  sides = footprint.box(number)
  signature = @sign_box(sides, footprint.is_write(number)).probe()
  Probe { box: number, stripes: @stripes_of_box(sides), signature }
}

pub fn Layout.sign_product(self, limits: [Limit], is_write: Bool) -> Signature {
  claim every point: [Coordinate] {
    if point.size == @field_count and is_within(point, limits) {
      result.marks(@spot_of(point), is_write)
    }
  }

  sign(is_write, @deal(dealer => dealer.bits_of_product(limits)))
}

inline fn Dealer.bits_of_product(self, limits: [Limit]) -> u64 {
  claim every value: Coordinate {
    if is_allowed(limits, @field, value) { has_bit(result, @bit(value)) }
  }

  var bits: u64 = 0
  for at, limit in limits {
    invariant bits == 0 or any done in 0..at { limits[done].field == @field }
    invariant every value: Coordinate {
      every done in 0..at {
        if limits[done].field == @field and limits[done].side.has(value) {
          has_bit(bits, @bit(value))
        }
      }
    }

    if limit.field == @field { bits |= @bits(limit.side) }
  }

  if bits == 0 { u64.max_value() } else { bits }
}

inline fn Layout.deal(self, bits_of: fn(Dealer) -> u64) -> [u64; lane_count] {
  [bits_of(@lanes[0]), bits_of(@lanes[1]), bits_of(@lanes[2]), bits_of(@lanes[3])]
}

inline fn sign(is_write: Bool, bits: [u64; lane_count]) -> Signature {
  claim every spot: Spot {
    if has_bit(bits[0], spot.first)
        and has_bit(bits[1], spot.second)
        and has_bit(bits[2], spot.third)
        and has_bit(bits[3], spot.fourth) {
      result.marks(spot, is_write)
    }
  }

  Signature {
    lanes: [first_lane(is_write, fold(bits[0])), fold(bits[1]), fold(bits[2]), fold(bits[3])],
  }
}

inline fn fold(bits: u64) -> u32 {
  claim every bit in 0..64 {
    if has_bit(bits, bit) { has_bit32(result, bit % 32) }
  }

  u32.wrap(bits | (bits >> 32))
}

inline fn first_lane(is_write: Bool, bits: u32) -> u32 {
  claim every bit in 0..32 {
    if has_bit32(bits, bit) {
      has_bit32(result, bit % 16) and (not is_write or has_bit32(result, bit % 16 + 16))
    }
  }

  locked = (bits | (bits >> 16)) & 0xffff
  if is_write { locked | (locked << 16) } else { locked }
}
