// The part of the table that gives out numbers, and that can keep any request. Their boxes are on
// shelves, which are R-trees.
//
// A waiter remembers one blocker, and searches again only once that has left.

import tasks
import ../messages {
  Errand, Inspection, Numbering, Obstacle, Query, Seat, ShardId, Ticket, center_id,
}
import ./box { Side }
import ./footprint { Footprint }
import ./schema { Schema }
import ./shelves { Part, Shelves }
import ./signature { stripe_count }

// A request that was found in the way, and which of its boxes is.
data Blocker { ticket: Ticket, box: Size }

type Request {
  // This is none while the seat is free.
  number: Int? = none,
  box_count: Size = 0,
  // The boxes before this one have no earlier conflict here. Earlier requests only ever leave, so
  // those never need another search.
  cleared: Size = 0,
  blocker: Blocker? = none,
  errand: Errand? = none,
  // This is made when somebody first sleeps until the request leaves.
  wake: tasks.Notify? = none,
}

// The last of a stripe's arrivals that was given a number.
data Issued { serial: Int = 0, number: Int = 0 }

pub type Center {
  next_number: Int = 1,
  request_count: Size = 0,
  // This has a bit for each stripe that may have a request with a number.
  used_stripes: u64 = 0,
  // How many requests have had records in several stripes, since that was last asked.
  wide_count: Int = 0,
  issued: [Issued; stripe_count] = [Issued {}; stripe_count],
  shelves: Shelves,
  requests: List<Request> = [],
  free_seats: List<Seat> = [],
}

pub fn Center.new(schema: Schema) -> Center { Center { shelves: Shelves(schema.universe) } }

// Gives a stripe's arrival its number. Any thread may ask, and gets the same one. Returns none if
// the stripe has had another arrival since, which means that it has the number already.
pub fn Center.issue_number(edit self, stripe: ShardId, serial: Int) -> Numbering? {
  if serial < @issued[stripe].serial { return none }
  if serial > @issued[stripe].serial {
    @issued[stripe] = Issued { serial, number: @next_number }
    @next_number += 1
    @used_stripes |= u64(1) << stripe
  }

  Numbering { number: @issued[stripe].number, is_center_empty: @request_count == 0 }
}

// Spares later requests a search of a stripe that was found empty after so many arrivals.
pub fn Center.forget_stripe(edit self, stripe: ShardId, arrival_count: Int) {
  if @issued[stripe].serial <= arrival_count { @used_stripes &= ~(u64(1) << stripe) }
}

pub fn Center.take_wide_count(edit self) -> Int { replace(edit @wide_count, 0) }

// Puts a request in line, given the stripes that it has records in. Its serial is its number.
pub fn Center.add(edit self, offer: Errand) -> (Ticket, Inspection) {
  seat = @free_seats.pop() else {
    @requests.push(Request {})
    u32(@requests.size - 1)
  }

  ticket = Ticket { shard: center_id, seat, serial: @next_number }
  @next_number += 1
  @requests[seat].number = ticket.serial
  @request_count += 1
  @wide_count += Int(offer.stripes.count_ones() > 1)
  stripes = offer.stripes & @used_stripes
  if stripes != 0 { @requests[seat].errand = Errand { ..offer, stripes } }

  conflict = @first_conflict(offer.footprint, 0, ticket.serial)
  @requests[seat].box_count = offer.footprint.box_count()
  @requests[seat].cleared = conflict?.0 else offer.footprint.box_count()
  @requests[seat].blocker = conflict?.1
  @shelves.add(seat, ticket.serial, offer.footprint)
  (ticket, Inspection { obstacle: @obstacle(ticket), errand: @requests[seat].errand })
}

// Returns none if nothing in the center is in the request's way.
fn Center.find_blocker(edit self, ticket: Ticket) -> Blocker? {
  request = @requests[ticket.seat]
  if request.cleared == request.box_count { return none }
  if request.blocker is some(known) and @has(known.ticket) { return known }

  conflict = @first_conflict(@shelves.footprint(ticket.seat), request.cleared, ticket.serial)
  @requests[ticket.seat].cleared = conflict?.0 else @requests[ticket.seat].box_count
  @requests[ticket.seat].blocker = conflict?.1
  conflict?.1
}

// Ends a request, granted or not. A second call does nothing.
pub fn Center.release(edit self, ticket: Ticket) {
  if not @has(ticket) { return }

  seat = ticket.seat
  @shelves.remove(seat)

  edit request = @requests[seat]
  if request.wake.take() is some(wake) { wake.wake_all() }
  request.number = none
  request.cleared = 0
  request.blocker = none
  request.errand = none
  @request_count -= 1
  @free_seats.push(seat)
}

// Returns what will be woken when the request leaves, or none if it has left.
pub fn Center.watch(edit self, ticket: Ticket) -> tasks.Notify? {
  if not @has(ticket) { return none }

  edit request = @requests[ticket.seat]
  request.wake = request.wake else tasks.Notify.new()
  request.wake
}

pub fn Center.has(self, ticket: Ticket) -> Bool {
  @requests.get(ticket.seat)?.number == ticket.serial
}

fn Center.ticket_at(self, seat: Seat) -> Ticket {
  number = @requests[seat].number else panic("the index only has live requests")
  Ticket { shard: center_id, seat, serial: number }
}

// Returns none if the request has left.
pub fn Center.inspect(edit self, ticket: Ticket) -> Inspection? {
  if not @has(ticket) { return none }
  Inspection { obstacle: @obstacle(ticket), errand: @requests[ticket.seat].errand }
}

// Notes how far a search of the stripes got. Returns false if the request has left.
pub fn Center.advance(edit self, ticket: Ticket, stripes: u64, cleared: Size) -> Bool {
  if not @has(ticket) { return false }

  edit request = @requests[ticket.seat]
  edit errand = request.errand else return true
  errand.stripes &= stripes
  errand.cleared = max(errand.cleared, cleared)
  if errand.stripes == 0 or errand.cleared == request.box_count { request.errand = none }
  true
}

fn Center.obstacle(edit self, ticket: Ticket) -> Obstacle? {
  blocker = try @find_blocker(ticket)
  _ = @find_blocker(blocker.ticket)
  number = @requests[ticket.seat].cleared
  @describe(number, @shelves.footprint(ticket.seat).box(number), blocker)
}

// Finds what's in the way here of a request that's in a stripe.
pub fn Center.search(self, query: Query) -> Obstacle? {
  (number, blocker) = try @first_conflict(query.footprint, 0, query.number)
  @describe(number, query.footprint.box(number), blocker)
}

// Of the boxes from start on, finds the first that conflicts with a request before the limit, and
// the newest such request.
fn Center.first_conflict(self, footprint: Footprint, start: Size, limit: Int) -> (Size, Blocker)? {
  for number in start..footprint.box_count() {
    Part { seat, box } = @shelves.newest_conflict(
      footprint.box(number),
      footprint.is_write(number),
      limit,
    ) else continue
    return (number, Blocker { ticket: @ticket_at(seat), box })
  }

  none
}

fn Center.describe(self, box_number: Size, sides: [Side], blocker: Blocker) -> Obstacle {
  Obstacle {
    box: box_number,
    blocker: blocker.ticket,
    blocker_number: blocker.ticket.serial,
    is_blocker_waiting: @is_waiting(@requests[blocker.ticket.seat]),
    point: box.shared_point(sides, @shelves.footprint(blocker.ticket.seat).box(blocker.box))
      else panic("the index only finds boxes that overlap"),
  }
}

// Returns none if it would take a search to tell.
fn Center.is_waiting(self, request: Request) -> Bool? {
  if request.blocker is some(known) and @has(known.ticket) { return true }
  if request.cleared == request.box_count and request.errand is none { false } else { none }
}
