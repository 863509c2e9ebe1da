// The part of the table that gives out numbers, and that can keep any request. Their boxes are in
// R-trees, each stamped with its request's number.
//
// A waiter remembers one blocker, and searches again only once that has left.

import tasks
import ../messages {
  Errand, Inspection, Numbering, Obstacle, Query, Seat, ShardId, Ticket, center_id,
}
import ./box { Side }
import ./box_index { BoxIndex, EntryId }
import ./footprint { Footprint }
import ./schema { Schema }
import ./signature { stripe_count }

type Access = reads | writes

fn access_to(footprint: Footprint, number: Size) -> Access {
  if footprint.is_write(number) { :writes } else { :reads }
}

// One box of a request.
data Part { access: Access, entry: EntryId }

// A request that was found in the way, and the part of it that is.
data Blocker { ticket: Ticket, part: Part }

type Request {
  // This is none while the seat is free.
  number: Int? = none,
  parts: List<Part> = [],
  // The parts before this one have no earlier conflict here. Earlier requests only ever leave, so
  // those never need another search.
  cleared: Size = 0,
  blocker: Blocker? = none,
  errand: Errand? = none,
  // This is made when somebody first sleeps until the request leaves.
  wake: tasks.Notify? = none,
}

// The boxes for one kind of access, stamped with their requests' numbers.
type Shelf { index: BoxIndex, seat_of_entry: List<Seat> = [] }

// The last of a stripe's arrivals that was given a number.
data Issued { serial: Int = 0, number: Int = 0 }

pub type Center {
  next_number: Int = 1,
  request_count: Size = 0,
  // This has a bit for each stripe that may have a request with a number.
  used_stripes: u64 = 0,
  // How many requests have had records in several stripes, since that was last asked.
  wide_count: Int = 0,
  issued: [Issued; stripe_count] = [Issued {}; stripe_count],
  // These are apart so that a reader is never compared with other readers.
  readers: Shelf,
  writers: Shelf,
  requests: List<Request> = [],
  free_seats: List<Seat> = [],
  scratch_box: List<Side> = [],
}

pub fn Center.new(schema: Schema) -> Center {
  shelf = Shelf { index: BoxIndex(schema.universe) }
  Center { readers: shelf, writers: shelf }
}

fn Center.shelf(self, access: Access) -> edit Shelf {
  if access is :reads { @readers } else { @writers }
}

// Gives a stripe's arrival its number. Any thread may ask, and gets the same one. Returns none if
// the stripe has had another arrival since, which means that it has the number already.
pub fn Center.issue_number(edit self, stripe: ShardId, serial: Int) -> Numbering? {
  if serial < @issued[stripe].serial { return none }
  if serial > @issued[stripe].serial {
    @issued[stripe] = Issued { serial, number: @next_number }
    @next_number += 1
    @used_stripes |= u64(1) << stripe
  }

  Numbering { number: @issued[stripe].number, is_center_empty: @request_count == 0 }
}

// Spares later requests a search of a stripe that was found empty after so many arrivals.
pub fn Center.forget_stripe(edit self, stripe: ShardId, arrival_count: Int) {
  if @issued[stripe].serial <= arrival_count { @used_stripes &= ~(u64(1) << stripe) }
}

pub fn Center.take_wide_count(edit self) -> Int { replace(edit @wide_count, 0) }

// Puts a request in line, given the stripes that it has records in. Its serial is its number.
pub fn Center.add(edit self, offer: Errand) -> (Ticket, Inspection) {
  seat = @free_seats.pop() else {
    @requests.push(Request {})
    u32(@requests.size - 1)
  }

  ticket = Ticket { shard: center_id, seat, serial: @next_number }
  @next_number += 1
  @requests[seat].number = ticket.serial
  @request_count += 1
  @wide_count += Int(offer.stripes.count_ones() > 1)
  stripes = offer.stripes & @used_stripes
  if stripes != 0 { @requests[seat].errand = Errand { ..offer, stripes } }

  // Searching now, while the boxes are at hand, saves loading them from the index.
  conflict = @first_conflict(offer.footprint, ticket.serial)
  @requests[seat].cleared = conflict?.0 else offer.footprint.box_count()
  @requests[seat].blocker = conflict?.1
  @add_parts(ticket, offer.footprint)
  (ticket, Inspection { obstacle: @obstacle(ticket), errand: @requests[seat].errand })
}

fn Center.add_parts(edit self, ticket: Ticket, footprint: Footprint) {
  for number in 0..footprint.box_count() {
    access = access_to(footprint, number)
    edit shelf = @shelf(access)
    entry = shelf.index.insert(footprint.box(number), ticket.serial)
    shelf.seat_of_entry.grow_to(Int(entry) + 1, ticket.seat)
    shelf.seat_of_entry[entry] = ticket.seat
    @requests[ticket.seat].parts.push(Part { access, entry })
  }
}

// Returns none if nothing in the center is in the request's way.
fn Center.find_blocker(edit self, ticket: Ticket) -> Blocker? {
  seat = ticket.seat
  if @requests[seat].blocker is some(known) and @has(known.ticket) { return known }

  @requests[seat].blocker = none
  while @requests[seat].parts.get(@requests[seat].cleared) is some(part) {
    var sides = replace(edit @scratch_box, [])
    @shelf(part.access).index.load(part.entry, edit sides)
    @requests[seat].blocker = @newest_conflict(sides, part.access, ticket.serial)
    @scratch_box = sides
    if @requests[seat].blocker is not none { break }
    @requests[seat].cleared += 1
  }

  @requests[seat].blocker
}

// Of the parts of requests before the given number that conflict with the box, finds the newest.
fn Center.newest_conflict(self, sides: [Side], access: Access, number: Int) -> Blocker? {
  writer = @writers.index.newest_overlap(sides, number)
  reader = if access is :writes { @readers.index.newest_overlap(sides, number) } else { none }
  part = if reader is some(found) and not (writer is some(rival) and rival.stamp >= found.stamp) {
    Part { access: :reads, entry: found.entry }
  } else {
    Part { access: :writes, entry: (try writer).entry }
  }

  Blocker { ticket: @ticket_at(@shelf(part.access).seat_of_entry[part.entry]), part }
}

// Ends a request, granted or not. A second call does nothing.
pub fn Center.release(edit self, ticket: Ticket) {
  if not @has(ticket) { return }

  seat = ticket.seat
  while @requests[seat].parts.pop() is some(part) { @shelf(part.access).index.remove(part.entry) }

  edit request = @requests[seat]
  if request.wake.take() is some(wake) { wake.wake_all() }
  request.number = none
  request.cleared = 0
  request.blocker = none
  request.errand = none
  @request_count -= 1
  @free_seats.push(seat)
}

// Returns what will be woken when the request leaves, or none if it has left.
pub fn Center.watch(edit self, ticket: Ticket) -> tasks.Notify? {
  if not @has(ticket) { return none }

  edit request = @requests[ticket.seat]
  request.wake = request.wake else tasks.Notify.new()
  request.wake
}

pub fn Center.has(self, ticket: Ticket) -> Bool {
  @requests.get(ticket.seat)?.number == ticket.serial
}

fn Center.ticket_at(self, seat: Seat) -> Ticket {
  number = @requests[seat].number else panic("the index only has live requests")
  Ticket { shard: center_id, seat, serial: number }
}

// Returns none if the request has left.
pub fn Center.inspect(edit self, ticket: Ticket) -> Inspection? {
  if not @has(ticket) { return none }
  Inspection { obstacle: @obstacle(ticket), errand: @requests[ticket.seat].errand }
}

// Notes how far a search of the stripes got. Returns false if the request has left.
pub fn Center.advance(edit self, ticket: Ticket, stripes: u64, cleared: Size) -> Bool {
  if not @has(ticket) { return false }

  edit request = @requests[ticket.seat]
  edit errand = request.errand else return true
  errand.stripes &= stripes
  errand.cleared = max(errand.cleared, cleared)
  if errand.stripes == 0 or errand.cleared == request.parts.size { request.errand = none }
  true
}

fn Center.obstacle(edit self, ticket: Ticket) -> Obstacle? {
  blocker = try @find_blocker(ticket)
  _ = @find_blocker(blocker.ticket)
  request = @requests[ticket.seat]
  @describe(request.cleared, @box_of(request.parts[request.cleared]), blocker)
}

// Finds what's in the way here of a request that's in a stripe.
pub fn Center.search(self, query: Query) -> Obstacle? {
  (number, blocker) = try @first_conflict(query.footprint, query.number)
  @describe(number, query.footprint.box(number), blocker)
}

// Finds the first of the boxes that conflicts with a request before the limit, and the newest such.
fn Center.first_conflict(self, footprint: Footprint, limit: Int) -> (Size, Blocker)? {
  for number in 0..footprint.box_count() {
    blocker =
      @newest_conflict(footprint.box(number), access_to(footprint, number), limit) else continue
    return (number, blocker)
  }

  none
}

fn Center.describe(self, box_number: Size, sides: [Side], blocker: Blocker) -> Obstacle {
  Obstacle {
    box: box_number,
    blocker: blocker.ticket,
    blocker_number: blocker.ticket.serial,
    is_blocker_waiting: @is_waiting(@requests[blocker.ticket.seat]),
    point: box.shared_point(sides, @box_of(blocker.part))
      else panic("the index only finds boxes that overlap"),
  }
}

// Returns none if it would take a search to tell.
fn Center.is_waiting(self, request: Request) -> Bool? {
  if request.blocker is some(known) and @has(known.ticket) { return true }
  if request.cleared == request.parts.size and request.errand is none { false } else { none }
}

fn Center.box_of(self, part: Part) -> List<Side> {
  var sides = List<Side>()
  @shelf(part.access).index.load(part.entry, edit sides)
  sides
}
