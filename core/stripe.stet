// One stripe of the table, which has a lock of its own. It keeps products whose keys all fall in
// it, and finds their conflicts by scanning their signatures. It turns away a request that would
// make that slow, which then goes to the center.
//
// Signatures are coarse, so a search for a wide request may be unable to rule out any of them. A
// stripe where that keeps happening puts its requests on shelves too, and searches those instead.
//
// A request is seated first and gets its number afterward, since numbers come from under another
// lock. Nobody else is seated in between, so a stripe's order of arrival is that of its numbers.

part proofs/stripe

// A panic while a shard is being changed would end the process.
must only panic explicitly

import masks
import tasks
import ../messages {
  Admission, Entry, Listed, Numbering, Obstacle, Query, Seat, Standing, StripeId, StripeReport,
  Ticket,
}
import ./box { Coordinate, Side, is_inside }
import ./cutoff { Cutoff }
import ./footprint { Footprint }
import ./product { Product, is_within }
import ./schema { Schema }
import ./scope { Setup }
import ./shelves { Shelves, ShelvesSweep }
import ./signature { Probe, Signature, conflict_is_found, lane_count }

// Past these, a search of the center's R-trees is quicker than a scan.
const max_seats = 512
const max_candidates = 32

const seats_per_block = 16

// A scan of a block has a bit for each lane. Its answer for a seat is in that of the first lane.
const first_lanes: u64 = 0x1111_1111_1111_1111

// A free seat's signature, which no probe finds.
const blank = Signature { lanes: [0; lane_count] }

// Shelves slow each arrival down, so after this many they're dropped until they're needed again.
const arrivals_per_spell = max_seats

// This many comparisons take about as long as keeping shelves for a spell.
const max_comparisons = 16 * arrivals_per_spell

// A request that has no number yet comes after every one that has.
const no_number = Int.max_value()

type Request {
  // This is none while the seat is free.
  product: Frozen<Product>? = none,
  serial: Int = 0,
  number: Int = no_number,
  // Each of these is true until it's known that no earlier request there conflicts with this one.
  may_wait_here: Bool = true,
  may_wait_in_center: Bool = true,
}

fn Request.is_granted(self) -> Bool { not (@may_wait_here or @may_wait_in_center) }

fn Request.shelve(self, edit shelves: Shelves, seat: Seat, schema: Schema) {
  proved require shelves.field_count == schema.universe.size and shelves.request(seat) is none
  proved require if @product is some(product) { product.field_count == schema.universe.size }
  claim shelves.field_count == old shelves.field_count
    and @is_shelved_as(shelves.request(seat), schema)
  claim every other: Int {
    other == seat or identical(shelves.request(other), (old shelves).request(other))
  }

  if @product is some(product) and @number != no_number {
    shelves.add(seat, @number, Frozen.of(product.footprint(schema)))
  }
}

pub type Stripe {
  id: StripeId,
  setup: Setup,
  // Each seat has the four lanes of a signature.
  lanes: List<u32> = [],
  requests: List<Request> = [],
  // A seat has one of these once somebody sleeps until its request leaves.
  wakes: Map<Seat, tasks.Notify> = Map(),
  taken: [u64; max_seats / 64] = [0; max_seats / 64],
  last_serial: Int = 0,
  // The newest arrival's seat, until that has its number.
  unnumbered: Seat? = none,
  // How many comparisons searches have reported in this spell.
  comparison_count: Int = 0,
  // A grant has left here for the center.
  has_handed_over: Bool = false,
  // If there are any, they have every request that has a number.
  shelves: Box<Shelves>? = none,
}
  claim @has_right_sizes()
  claim every seat in 0..max_seats { @is_taken(seat) == (@product_in(seat) is not none) }
  claim every seat in 0..@requests.size { @is_signed_right(seat) }
  claim if @unnumbered is some(seat) {
    @product_in(seat) is not none and @requests[seat].number == no_number
  }
  claim if @shelves is some(shelves) {
    are_shelved(@requests, shelves, @setup.schema, @requests.size)
  }

pub spec fn Stripe.product_in(self, seat: Int) -> Product? {
  product: Product = try (try @requests.get(seat)).product
  product
}

// The request in the seat has a number within the cutoff, and conflicts with the box at the point.
pub spec fn Stripe.blocks_at(
  self,
  seat: Int,
  sides: [Side],
  is_write: Bool,
  cutoff: Cutoff,
  point: [Coordinate],
) -> Bool {
  @product_in(seat) is some(product)
    and cutoff.admits(@requests[seat].number)
    and is_inside(point, sides)
    and product.has(point, not is_write)
}

pub spec fn Stripe.keeps_others(self, earlier: Stripe, seat: Int) -> Bool {
  every other: Int {
    other == seat or identical(@product_in(other), earlier.product_in(other))
  }
}

pub fn Stripe.new(id: StripeId, take setup: Setup) -> Stripe { Stripe { id, setup } }

const wrong_schema = "a table's requests are all reduced by its own schema"

pub simd fn Stripe.admit(edit self, product: Frozen<Product>) -> Admission {
  claim if result is :seated(ticket) {
    (old self).product_in(ticket.seat) is none
      and @keeps_others(old self, ticket.seat)
      and @has(ticket)
      and @product_in(ticket.seat) is some(kept)
      and identical(kept, product)
  } else {
    identical(self, old self)
  }

  // It skips the search of this stripe only if nobody here conflicts with it.
  claim if result is :seated(ticket) and not @requests[ticket.seat].may_wait_here {
    (old self).has_no_rival(product, max_seats)
  }

  claim if result is :seated(ticket) { @requests[ticket.seat].may_wait_in_center }

  if @unnumbered is not none { return :behind(@last_serial) }
  if product.field_count != @setup.layout.field_count { panic(wrong_schema) }

  seat = @first_free_seat() else return :turned_away
  signature = @setup.layout.sign_product(product.limits, product.is_write)
  has_conflict = @has_conflict(product, signature) else return :turned_away
  if seat == @requests.size { @add_block() }

  @last_serial += 1
  if @last_serial % arrivals_per_spell == 0 { (@comparison_count, @shelves) = (0, none) }
  @seat(seat, Request { product, serial: @last_serial, may_wait_here: has_conflict }, signature)
  :seated(Ticket { shard: @id, seat, serial: @last_serial })
}

// Returns none if there are too many requests that the signature can't rule out.
inline fn Stripe.has_conflict(self, product: Product, signature: Signature) -> Bool? {
  proved require @is_signature_of(signature, product)
  claim if result == false { @has_no_rival(product, max_seats) }

  probe = signature.probe()
  end = @end_of_taken()
  prove every seat in 0..max_seats {
    every point: [Coordinate] {
      if @product_in(seat) is some(other) and product.clashes_at(other, point) {
        @is_candidate(seat, probe)
      }
    }
  } by {
    if @product_in(seat) is some(other) {
      conflict_is_found(
        probe,
        @signature_in(seat),
        @setup.layout.spot_of(point),
        product.is_write,
        other.is_write,
      )
    }
  }

  var candidate_count = 0, has_conflict = false, from: Size = 0
  while @next_candidate(probe, from, end) is some(seat) {
    invariant from <= end and (has_conflict or @has_no_rival(product, from))

    candidate_count += 1
    if candidate_count > max_candidates { return none }
    has_conflict = has_conflict or product.conflicts_with(@product_at(seat))
    from = Int(seat) + 1
  }

  has_conflict
}

fn Stripe.add_block(edit self) {
  proved require @requests.size < max_seats
  claim identical(self, Stripe { ..old self, requests: @requests, lanes: @lanes })
    and @requests.size > old @requests.size
  claim @keeps_others(old self, -1)

  @requests.grow_by(seats_per_block, Request {})
  @lanes.grow_by(seats_per_block * lane_count, 0)
}

inline fn Stripe.seat(edit self, seat: Seat, take request: Request, signature: Signature) {
  proved require seat < @requests.size and @product_in(seat) is none and request.number == no_number
  proved require request.product is some(product) and @is_signature_of(signature, product)
  claim @keeps_others(old self, seat)
    and seat < @requests.size
    and identical(@requests[seat], old request)
    and @last_serial == old @last_serial

  @unnumbered = seat
  set_taken(edit @taken, seat, true)
  set_lanes(edit @lanes, seat, signature)
  @requests[seat] = request
}

inline fn set_taken(edit taken: [u64; max_seats / 64], seat: Seat, is_taken: Bool) {
  proved require seat < max_seats
  claim every other in 0..max_seats {
    is_in(taken, other) == if other == seat { is_taken } else { is_in(old taken, other) }
  }

  bit = u64(1) << (seat % 64)
  if is_taken { taken[seat / 64] |= bit } else { taken[seat / 64] &= ~bit }
}

inline fn set_lanes(edit lanes: List<u32>, seat: Seat, signature: Signature) {
  proved require (seat + 1) * lane_count <= lanes.size
  claim lanes.size == old lanes.size
  claim every other in 0..max_seats {
    signature_at(lanes, other)
      == if other == seat { signature } else { signature_at(old lanes, other) }
  }

  lanes[Int(seat) * lane_count..][..lane_count].copy_from(signature.lanes)
}

// Taking the lowest keeps scans short after a busy spell.
inline fn Stripe.first_free_seat(self) -> Seat? {
  claim if result is some(seat) {
    seat < max_seats and seat <= @requests.size and @product_in(seat) is none
  }

  for word, bits in @taken {
    invariant every seat in 0..word * 64 { @is_taken(seat) }

    if ~bits == 0 { continue }
    seat = word * 64 + (~bits).trailing_zeros()
    prove not @is_taken(seat) and (seat == 0 or @is_taken(seat - 1))
    return u32(seat)
  }

  none
}

// No seat is taken from this one on.
inline fn Stripe.end_of_taken(self) -> Size {
  claim result <= @requests.size and every seat in result..max_seats { not @is_taken(seat) }

  var end: Size = 0
  for word, bits in @taken {
    invariant end <= @requests.size and every seat in end..word * 64 { not @is_taken(seat) }

    if bits == 0 { continue }
    end = word * 64 + bits.bit_width()
    prove @is_taken(end - 1)
  }

  end
}

inline fn Stripe.product_at(self, seat: Seat) -> read Product {
  proved require @product_in(seat) is not none
  claim identical(@product_in(seat), result)

  @requests[seat].product else never
}

// Of the seats from the given one on, finds the first whose signature shares a bit with the probe
// in every lane.
inline fn Stripe.next_candidate(self, probe: Signature, from: Size, end: Size) -> Seat? {
  proved require from <= end <= @requests.size
    and every seat in end..max_seats { not @is_taken(seat) }
  claim if result is some(seat) { from <= seat < end and @product_in(seat) is not none }
  claim every seat in from..(result else max_seats) { not @is_candidate(seat, probe) }

  prove every seat in 0..max_seats {
    if @is_candidate(seat, probe) { @product_in(seat) is not none }
  }

  for block in from / seats_per_block..end.ceil_div(seats_per_block) {
    invariant every seat in from..block * seats_per_block { not @is_candidate(seat, probe) }

    first = block * seats_per_block
    place = first_place(@scan_block(first, probe), max(from - first, 0)) else continue
    return u32(first + place)
  }

  none
}

// Tries the probe on the block that begins at this seat. Only the bits in first_lanes count.
inline fn Stripe.scan_block(self, first: Size, probe: Signature) -> u64 {
  proved require first + seats_per_block <= @requests.size
  claim every place in 0..seats_per_block {
    has_bit(result, place * lane_count) == @is_candidate(first + place, probe)
  }

  matching(@lanes[first * lane_count..][..64], probe)
}

// Sets every fourth bit, for each of a block's seats that the probe finds.
inline fn matching(block: [u32], probe: Signature) -> u64 {
  require block.size == 64
  claim every place in 0..seats_per_block {
    has_bit(result, place * lane_count) == probe.finds(signature_at(block, place))
  }

  var wanted = [u32(0); 32]
  for lane in 0..32 { wanted[lane] = probe.lanes[lane % lane_count] }

  low = masks.bitmask_x32(lane => (block[lane] & wanted[lane]) == 0)
  high = masks.bitmask_x32(lane => (block[32 + lane] & wanted[lane]) == 0)
  missed = join_halves(low, high)
  prove every lane in 0..64 {
    has_bit(missed, lane) == ((block[lane] & probe.lanes[lane % lane_count]) == 0)
  }

  none_of_four(missed)
}

inline fn join_halves(low: u32, high: u32) -> u64 {
  claim every bit in 0..64 {
    has_bit(result, bit) == if bit < 32 { has_bit(low, bit) } else { has_bit(high, bit - 32) }
  }

  u64(low) | (u64(high) << 32)
}

inline fn none_of_four(bits: u64) -> u64 {
  claim every place in 0..16 {
    has_bit(result, place * 4)
      == not (has_bit(bits, place * 4)
        or has_bit(bits, place * 4 + 1)
        or has_bit(bits, place * 4 + 2)
        or has_bit(bits, place * 4 + 3))
  }

  pairs = bits | (bits >> 1)
  ~(pairs | (pairs >> 2))
}

// Of the places in a block from the given one on, returns the first that a scan found.
inline fn first_place(matched: u64, from: Int) -> Int? {
  require 0 <= from < seats_per_block
  claim if result is some(place) {
    from <= place < seats_per_block and has_bit(matched, place * lane_count)
  }

  claim every place in 0..seats_per_block {
    if from <= place < (result else seats_per_block) { not has_bit(matched, place * lane_count) }
  }

  left = matched & (first_lanes <<% (from * lane_count))
  if left == 0 { none } else { left.trailing_zeros() / lane_count }
}

// Does nothing if the arrival has left or has its number already.
pub fn Stripe.set_number(edit self, serial: Int, numbering: Numbering) {
  claim @keeps_others(old self, -1)
  claim every seat, request in @requests {
    was = (old self).requests[seat]
    request.may_wait_here == was.may_wait_here
      and (request.may_wait_in_center or not was.may_wait_in_center or numbering.is_center_empty)
  }

  seat = @unnumbered else return
  if serial != @last_serial { return }

  @unnumbered = none
  @requests[seat].number = numbering.number
  @requests[seat].may_wait_in_center = not numbering.is_center_empty
  if edit @shelves is some(shelves) { @requests[seat].shelve(edit shelves, seat, @setup.schema) }
}

// Notes that a search made this many comparisons, and sets up shelves once there have been enough.
pub fn Stripe.count_comparisons(edit self, count: Int) {
  claim identical(@requests, old @requests)

  if @shelves is not none { return }
  @comparison_count = @comparison_count.saturating_add(count)
  if @comparison_count >= max_comparisons { @shelves = Box.of(@new_shelves()) }
}

fn Stripe.new_shelves(self) -> Shelves {
  claim are_shelved(@requests, result, @setup.schema, @requests.size)

  var shelves = Shelves(@setup.schema.universe)
  for seat, request in @requests {
    invariant are_shelved(@requests, shelves, @setup.schema, seat)

    request.shelve(edit shelves, u32(seat), @setup.schema)
  }

  shelves
}

// Returns the request's number and what's known of it, or none if it has left.
pub fn Stripe.standing(self, ticket: Ticket) -> (Int, Standing)? {
  claim if result is some((_, standing)) {
    request = @requests[ticket.seat]
    match standing {
      :granted => not request.may_wait_here and not request.may_wait_in_center
      :unsure(product, here, in_center) => identical(request.product, product)
        and here == request.may_wait_here
        and in_center == request.may_wait_in_center
    }
  }

  if not @has(ticket) { return none }

  request = @requests[ticket.seat]
  if request.is_granted() { return (request.number, :granted) }
  (request.number, :unsure(try request.product, request.may_wait_here, request.may_wait_in_center))
}

// Returns false if the request has left.
pub fn Stripe.mark_granted(edit self, ticket: Ticket) -> Bool {
  if not @has(ticket) { return false }

  @requests[ticket.seat].may_wait_here = false
  @requests[ticket.seat].may_wait_in_center = false
  true
}

// Finds what's in the way of the first of the probed boxes that has a conflict here.
pub simd fn Stripe.search(self, query: Query) -> StripeReport {
  claim if result.obstacle is some(found) {
    @is_right_obstacle(found, query.footprint, query.cutoff)
  }

  claim every probe in query.probes {
    if query.is_in_order() and result.passes(probe.box) {
      @is_clear_for(probe, query.footprint, query.cutoff)
    }
  }

  claim if result.empty_after is some(arrival_count) {
    arrival_count == @last_serial and every seat: Int { @product_in(seat) is none }
  }

  Query { footprint, cutoff, probes } = query
  if footprint.field_count() != @setup.layout.field_count { panic(wrong_schema) }

  var obstacle: Obstacle? = none, comparison_count = 0
  for probe in probes {
    if ((probe.stripes >> @id) & 1) == 0 { continue }
    if probe.box >= footprint.box_count() { panic("a query's probes are made from its footprint") }
    (seat, point) = @find_conflict(probe, footprint, cutoff, edit comparison_count) else continue
    obstacle = @describe(probe.box, seat, point)
    break
  }

  StripeReport {
    obstacle,
    unnumbered: @unnumbered_serial(),
    empty_after: if @end_of_taken() == 0 { @last_serial } else { none },
    has_handed_over: @has_handed_over,
    comparison_count,
  }
}

inline fn Stripe.describe(self, box: Size, seat: Seat, take point: List<Coordinate>) -> Obstacle {
  proved require seat < @requests.size

  Obstacle {
    box,
    blocker: Ticket { shard: @id, seat, serial: @requests[seat].serial },
    blocker_number: @requests[seat].number,
    grant_number: @requests[seat].number,
    is_blocker_waiting: if @requests[seat].is_granted() { false } else { none },
    point,
  }
}

// The serial of any arrival that has no number yet.
pub inline fn Stripe.unnumbered_serial(self) -> Int? {
  if @unnumbered is not none { @last_serial } else { none }
}

// What a sweep remembers of a stripe. Whoever is seated after it began is too late to be wanted.
pub type StripeSweep {
  // This has a bit for each seat whose request has been listed.
  listed: [u64; max_seats / 64] = [0; max_seats / 64],
  comparison_count: Int = 0,
  // It makes shelves of its own once it has done enough comparisons, and then sweeps those.
  shelves: Box<Shelves>? = none,
  on_shelves: ShelvesSweep = ShelvesSweep {},
}

pub fn StripeSweep.new() -> StripeSweep { StripeSweep {} }

// Lists each request that's in the way of a probed box and is new to the sweep, for the first query
// that finds it.
pub fn Stripe.sweep(self, queries: [Query], edit notes: StripeSweep) -> List<Listed> {
  claim every listed in result {
    queries.get(listed.asker) is some(query)
      and @is_right_obstacle(listed.obstacle, query.footprint, query.cutoff)
  }

  var found = List<Listed>()
  for asker, query in queries {
    for obstacle in take @sweep_for(query, edit notes) { found.push(Listed { asker, obstacle }) }
  }

  found
}

fn Stripe.sweep_for(self, query: Query, edit notes: StripeSweep) -> List<Obstacle> {
  claim every found in result { @is_right_obstacle(found, query.footprint, query.cutoff) }

  Query { footprint, cutoff, probes } = query
  if footprint.field_count() != @setup.layout.field_count { panic(wrong_schema) }

  var found = List<Obstacle>()
  notes.on_shelves.start_query(cutoff)
  for probe in probes {
    if ((probe.stripes >> @id) & 1) == 0 { continue }
    if probe.box >= footprint.box_count() { panic("a query's probes are made from its footprint") }
    (sides, is_write) = (footprint.box(probe.box), footprint.is_write(probe.box))
    if notes.shelves is none and notes.comparison_count >= max_comparisons {
      notes.shelves = Box.of(@new_shelves())
    }

    seats = if notes.shelves is some(shelves) {
      if shelves.field_count != sides.size { panic(wrong_schema) }
      shelves.sweep(sides, is_write, cutoff, edit notes.on_shelves).map(part => part.seat)
    } else {
      @unlisted_candidates(probe.signature, notes.listed)
    }

    notes.comparison_count = notes.comparison_count.saturating_add(seats.size)
    for seat in seats {
      request = @requests.get(seat) else panic("a stripe never has fewer seats than it had")
      product = request.product else continue
      if not ((is_write or product.is_write) and cutoff.admits(request.number)) { continue }

      found.push(@describe(probe.box, seat, product.shared_point(sides) else continue))
      set_taken(edit notes.listed, seat, true)
    }
  }

  found
}

// A long sweep soon lists whole blocks, and this doesn't scan those.
inline fn Stripe.unlisted_candidates(
  self,
  probe: Signature,
  listed: [u64; max_seats / 64],
) -> List<Seat> {
  var seats = List<Seat>()
  for block in 0..@end_of_taken().ceil_div(seats_per_block) {
    first = block * seats_per_block
    left = u16.wrap((@taken[first / 64] & ~listed[first / 64]) >> (first % 64))
    if left == 0 { continue }

    var matched = @scan_block(first, probe) & first_lanes
    while matched != 0 {
      place = matched.trailing_zeros() / lane_count
      if ((left >> place) & 1) == 1 { seats.push(u32(first + place)) }
      matched &= matched - 1
    }
  }

  seats
}

// It names a request here that's within the cutoff, and a point at which the two conflict.
pub spec fn Stripe.is_right_obstacle(
  self,
  found: Obstacle,
  footprint: Footprint,
  cutoff: Cutoff,
) -> Bool {
  found.box < footprint.box_count()
    and @blocks_at(
      found.blocker.seat,
      footprint.sides(found.box),
      footprint.writes_box(found.box),
      cutoff,
      found.point,
    )
    and found.blocker.shard == @id
    and @has(found.blocker)
    and found.blocker_number == @requests[found.blocker.seat].number
}

// If the probe was made for its box, nobody within the cutoff conflicts with that in this stripe.
pub spec fn Stripe.is_clear_for(self, probe: Probe, footprint: Footprint, cutoff: Cutoff) -> Bool {
  (sides, is_write) = (footprint.sides(probe.box), footprint.writes_box(probe.box))
  not @setup.layout.is_probe_for(probe, sides, is_write) or every seat: Int {
    every point: [Coordinate] {
      not (is_inside(point, @setup.schema.universe)
        and @setup.layout.stripe_of(point) == @id
        and @blocks_at(seat, sides, is_write, cutoff, point))
    }
  }
}

// Finds the newest request within the cutoff that conflicts with the probe's box, and a point.
inline fn Stripe.find_conflict(
  self,
  probe: Probe,
  footprint: Footprint,
  cutoff: Cutoff,
  edit comparison_count: Int,
) -> (Seat, List<Coordinate>)? {
  proved require probe.box < footprint.box_count()
    and footprint.field_count() == @setup.layout.field_count
  claim if result is some((seat, point)) {
    @blocks_at(seat, footprint.sides(probe.box), footprint.writes_box(probe.box), cutoff, point)
  }

  claim if result is none { @is_clear_for(probe, footprint, cutoff) }

  (sides, is_write) = (footprint.box(probe.box), footprint.is_write(probe.box))
  if @shelves is some(shelves) {
    prove every seat: Int {
      every point: [Coordinate] {
        if is_inside(point, @setup.schema.universe)
            and @blocks_at(seat, sides, is_write, cutoff, point) {
          any theirs: Int { shelves.is_in_the_way(seat, theirs, sides, is_write, cutoff) }
        }
      }
    } by {
      prove shelves.request(seat) is some((_, shelved)) and shelved.has(point, not is_write)
    }

    part = try shelves.newest_conflict(sides, is_write, cutoff)
    theirs = shelves.footprint(part.seat)
    point = box.shared_point(theirs.box(part.box), sides) else never
    return (part.seat, point)
  }

  prove every seat: Int {
    every point: [Coordinate] {
      if @setup.layout.is_probe_for(probe, sides, is_write)
          and @blocks_at(seat, sides, is_write, cutoff, point) {
        @is_candidate(seat, probe.signature)
      }
    }
  } by {
    if @product_in(seat) is some(other) {
      conflict_is_found(
        probe.signature,
        @signature_in(seat),
        @setup.layout.spot_of(point),
        is_write,
        other.is_write,
      )
    }
  }

  seat = try @newest_conflict(sides, is_write, probe.signature, cutoff, edit comparison_count)
  (seat, @product_at(seat).shared_point(sides) else never)
}

inline fn Stripe.newest_conflict(
  self,
  sides: [Side],
  is_write: Bool,
  probe: Signature,
  cutoff: Cutoff,
  edit comparison_count: Int,
) -> Seat? {
  proved require sides.size == @setup.layout.field_count
  claim terminates
  claim if result is some(seat) { @meets(seat, sides, is_write, cutoff) }
  claim if result is none { @has_no_blocker(probe, sides, is_write, cutoff, max_seats) }

  end = @end_of_taken()
  var newest: Seat? = none, newest_number = 0, from: Size = 0
  while @next_candidate(probe, from, end) is some(seat) {
    decreases end - from
    invariant if newest is some(found) {
      @meets(found, sides, is_write, cutoff)
    } else {
      @has_no_blocker(probe, sides, is_write, cutoff, from)
    }

    from = Int(seat) + 1
    number = @requests[seat].number
    if not cutoff.admits(number) or (newest is not none and number < newest_number) { continue }

    comparison_count += 1
    product = @product_at(seat)
    if (is_write or product.is_write) and product.overlaps(sides) {
      (newest, newest_number) = (seat, number)
    }
  }

  newest
}

pub fn Stripe.has(self, ticket: Ticket) -> Bool {
  @requests.get(ticket.seat)?.serial == ticket.serial
}

pub fn Stripe.look_up(self, ticket: Ticket) -> Entry? {
  if not @has(ticket) { return none }

  request = @requests[ticket.seat]
  footprint = (try request.product).footprint(@setup.schema)
  Entry { footprint: Frozen.of(footprint), cutoff: Cutoff { limit: request.number } }
}

// Returns what will be woken when the request leaves, or none if it has left.
pub fn Stripe.watch(edit self, ticket: Ticket) -> tasks.Notify? {
  if not @has(ticket) { return none }
  @wakes.get_or_insert_by(ticket.seat, () => tasks.Notify.new())
}

// Ends a request, granted or not. A second call does nothing.
pub fn Stripe.release(edit self, ticket: Ticket) {
  claim @keeps_others(old self, ticket.seat)
  claim if (old self).has(ticket) {
    @product_in(ticket.seat) is none
  } else {
    identical(self, old self)
  }

  if not @has(ticket) { return }

  seat = ticket.seat
  if @unnumbered == seat { @unnumbered = none }
  set_taken(edit @taken, seat, false)
  set_lanes(edit @lanes, seat, blank)
  @requests[seat] = Request {}
  if edit @shelves is some(shelves) { shelves.remove(seat) }

  if not @wakes.is_empty() and @wakes.swap_remove(seat) is some(wake) { wake.wake_all() }
}

// Lets go of a grant that the center has taken over.
pub fn Stripe.hand_over(edit self, ticket: Ticket) {
  claim @keeps_others(old self, ticket.seat) and @has_handed_over

  @release(ticket)
  @has_handed_over = true
}
