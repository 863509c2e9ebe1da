// One stripe of the table, which has a lock of its own. It keeps products whose keys all fall in
// it, and finds their conflicts by scanning their signatures. It turns away a request that would
// make that slow, which then goes to the center.
//
// Signatures are coarse, so a search for a wide request may be unable to rule out any of them. A
// stripe where that keeps happening puts its requests on shelves too, and searches those instead.
//
// A request is seated first and gets its number afterward, since numbers come from under another
// lock. Nobody else is seated in between, so a stripe's order of arrival is that of its numbers.

import masks
import tasks
import ../messages {
  Admission, Finding, Numbering, Obstacle, Query, Seat, ShardId, Standing, StripeOffer, Ticket,
}
import ./box { Side }
import ./product { Product }
import ./schema { Schema }
import ./shelves { Shelves }
import ./signature { Signature, lane_count }

// Past these, a search of the center's R-trees is quicker than a scan.
const max_seats = 512
const max_candidates = 32

const seats_per_block = 16

// Shelves slow each arrival down, so after this many they're dropped until they're needed again.
const arrivals_per_spell = max_seats

// This many comparisons take about as long as keeping shelves for a spell.
const max_comparisons = 16 * arrivals_per_spell

// A request that has no number yet comes after every one that has.
const no_number = Int.max_value()

type Request {
  // This is none while the seat is free.
  product: Frozen<Product>? = none,
  serial: Int = 0,
  number: Int = no_number,
  // Each of these is true until it's known that no earlier request there conflicts with this one.
  may_wait_here: Bool = true,
  may_wait_in_center: Bool = true,
}

fn Request.is_granted(self) -> Bool { not (@may_wait_here or @may_wait_in_center) }

fn Request.shelve(self, edit shelves: Shelves, seat: Seat, schema: Schema) {
  if @product is some(product) and @number != no_number {
    shelves.add(seat, @number, Frozen.of(product.footprint(schema)))
  }
}

pub type Stripe {
  id: ShardId,
  schema: Frozen<Schema>,
  // Each seat has four lanes, which are 0 while it's free.
  lanes: List<u32> = [],
  requests: List<Request> = [],
  // A seat has one of these once somebody sleeps until its request leaves.
  wakes: Map<Seat, tasks.Notify> = Map(),
  taken: [u64; max_seats / 64] = [0; max_seats / 64],
  last_serial: Int = 0,
  // The newest arrival's seat, until that has its number.
  unnumbered: Seat? = none,
  // How many comparisons searches have reported in this spell.
  comparison_count: Int = 0,
  // If there are any, they have every request that has a number.
  shelves: Box<Shelves>? = none,
}

pub fn Stripe.new(id: ShardId, take schema: Frozen<Schema>) -> Stripe { Stripe { id, schema } }

pub simd fn Stripe.admit(edit self, offer: StripeOffer) -> Admission {
  StripeOffer { product, signature } = offer
  if @unnumbered is not none { return :behind(@last_serial) }

  seat = @first_free_seat() else return :turned_away
  var candidate_count = 0, has_conflict = false
  @each_candidate(signature.probe(), other => {
    candidate_count += 1
    if not has_conflict and candidate_count <= max_candidates {
      has_conflict = product.conflicts_with(@product_at(other))
    }
  })

  if candidate_count > max_candidates { return :turned_away }
  if seat == @requests.size {
    @requests.grow_by(seats_per_block, Request {})
    @lanes.grow_by(seats_per_block * lane_count, 0)
  }

  @last_serial += 1
  if @last_serial % arrivals_per_spell == 0 { (@comparison_count, @shelves) = (0, none) }
  @unnumbered = seat
  @taken[seat / 64] |= u64(1) << (seat % 64)
  @lanes_of(seat).copy_from(signature.lanes)
  @requests[seat] = Request { product, serial: @last_serial, may_wait_here: has_conflict }
  :seated(Ticket { shard: @id, seat, serial: @last_serial })
}

// Taking the lowest keeps scans short after a busy spell.
inline fn Stripe.first_free_seat(self) -> Seat? {
  for word, bits in @taken {
    if ~bits != 0 { return u32(word * 64 + (~bits).trailing_zeros()) }
  }

  none
}

fn Stripe.lanes_of(self, seat: Seat) -> edit [u32] {
  @lanes[Int(seat) * lane_count..(Int(seat) + 1) * lane_count]
}

inline fn Stripe.product_at(self, seat: Seat) -> read Product {
  @requests[seat].product else panic("a free seat's signature matches nothing")
}

// Calls visit with each seat whose signature shares a bit with the probe in every lane.
inline fn Stripe.each_candidate(self, probe: Signature, visit: fn(Seat)) {
  var wanted = [u32(0); 32]
  for lane in 0..32 { wanted[lane] = probe.lanes[lane % lane_count] }

  for word, bits in @taken {
    for first in word * 64..word * 64 + bits.bit_width() by seats_per_block {
      block = @lanes[first * lane_count..][..64]
      var missed = u64(masks.bitmask_x32(lane => (block[lane] & wanted[lane]) == 0))
        | (u64(masks.bitmask_x32(lane => (block[32 + lane] & wanted[lane]) == 0)) << 32)
      missed |= missed >> 1
      missed |= missed >> 2

      var matched = ~missed & 0x1111_1111_1111_1111
      while matched != 0 {
        visit(u32(first + matched.trailing_zeros() / lane_count))
        matched &= matched - 1
      }
    }
  }
}

// Does nothing if the arrival has left or has its number already.
pub fn Stripe.set_number(edit self, serial: Int, numbering: Numbering) {
  seat = @unnumbered else return
  if serial != @last_serial { return }

  @unnumbered = none
  @requests[seat].number = numbering.number
  @requests[seat].may_wait_in_center = not numbering.is_center_empty
  if edit @shelves is some(shelves) { @requests[seat].shelve(edit shelves, seat, @schema) }
}

// Notes that a search made this many comparisons, and sets up shelves once there have been enough.
pub fn Stripe.count_comparisons(edit self, count: Int) {
  if @shelves is not none { return }
  @comparison_count += count
  if @comparison_count < max_comparisons { return }

  var shelves = Shelves(@schema.universe)
  for seat, request in @requests { request.shelve(edit shelves, u32(seat), @schema) }
  @shelves = Box.of(shelves)
}

// Returns the request's number and what's known of it, or none if it has left.
pub fn Stripe.standing(self, ticket: Ticket) -> (Int, Standing)? {
  if not @has(ticket) { return none }

  request = @requests[ticket.seat]
  if request.is_granted() { return (request.number, :granted) }
  (request.number, :unsure(try request.product, request.may_wait_here, request.may_wait_in_center))
}

// Returns false if the request has left.
pub fn Stripe.mark_granted(edit self, ticket: Ticket) -> Bool {
  if not @has(ticket) { return false }

  @requests[ticket.seat].may_wait_here = false
  @requests[ticket.seat].may_wait_in_center = false
  true
}

// Finds what's in the way of the first of the probed boxes that has a conflict here.
pub simd fn Stripe.search(self, query: Query) -> Finding {
  Query { footprint, number, probes } = query
  var obstacle: Obstacle? = none, comparison_count = 0
  for probe in probes {
    if ((probe.stripes >> @id) & 1) == 0 { continue }
    sides = footprint.box(probe.box)
    is_write = footprint.is_write(probe.box)
    seat = if @shelves is some(shelves) {
      shelves.newest_conflict(sides, is_write, number)?.seat else continue
    } else {
      @newest_conflict(sides, is_write, probe.signature, number, edit comparison_count)
        else continue
    }

    obstacle = Obstacle {
      box: probe.box,
      blocker: Ticket { shard: @id, seat, serial: @requests[seat].serial },
      blocker_number: @requests[seat].number,
      is_blocker_waiting: if @requests[seat].is_granted() { false } else { none },
      point: @product_at(seat).shared_point(sides) else panic("they were found to overlap"),
    }

    break
  }

  Finding {
    obstacle,
    unnumbered: if @unnumbered is not none { @last_serial } else { none },
    empty_after: if @taken.all(bits => bits == 0) { @last_serial } else { none },
    comparison_count,
  }
}

inline fn Stripe.newest_conflict(
  self,
  sides: [Side],
  is_write: Bool,
  probe: Signature,
  limit: Int,
  edit comparison_count: Int,
) -> Seat? {
  var newest: Seat? = none, newest_number = 0
  @each_candidate(probe, seat => {
    number = @requests[seat].number
    if not (newest_number < number < limit) { return }

    comparison_count += 1
    product = @product_at(seat)
    if (is_write or product.is_write) and product.overlaps(sides) {
      (newest, newest_number) = (seat, number)
    }
  })

  newest
}

pub fn Stripe.has(self, ticket: Ticket) -> Bool {
  @requests.get(ticket.seat)?.serial == ticket.serial
}

// Returns what will be woken when the request leaves, or none if it has left.
pub fn Stripe.watch(edit self, ticket: Ticket) -> tasks.Notify? {
  if not @has(ticket) { return none }
  @wakes.get_or_insert_by(ticket.seat, () => tasks.Notify.new())
}

// Ends a request, granted or not. A second call does nothing.
pub fn Stripe.release(edit self, ticket: Ticket) {
  if not @has(ticket) { return }

  seat = ticket.seat
  if @unnumbered == seat { @unnumbered = none }
  @taken[seat / 64] &= ~(u64(1) << (seat % 64))
  @lanes_of(seat).fill(0)
  @requests[seat] = Request {}
  if edit @shelves is some(shelves) { shelves.remove(seat) }
  if not @wakes.is_empty() and @wakes.swap_remove(seat) is some(wake) { wake.wake_all() }
}
