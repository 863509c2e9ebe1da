// The part of the table that gives out numbers, and that can keep any request. Their boxes are on
// shelves, which are R-trees.
//
// A waiter remembers one blocker, and searches again only once that has left or changed.

part proposals, refiling, tracking, proofs/center

// A panic while a shard is being changed would end the process.
must only panic explicitly

import tasks
import ../messages {
  Entry, Errand, Horizon, Inspection, Link, Listed, Narrowing, Numbering, Obstacle, Proposal, Query,
  Seat, SeenGrowth, StripeId, Ticket, Verdict, center_id,
}
import ./box { Coordinate, Side, do_overlap, is_inside, point_in_both }
import ./cutoff { Cutoff }
import ./footprint { Footprint, Lock, is_locked, locks_mean_the_same }
import ./record { Record }
import ./schema { Schema }
import ./shelves { Part, Shelves, ShelvesSweep, is_clear }
import ./signature { stripe_count }

// Most searches end within this many boxes, and would lose by taking notes.
const usual_search_length = 2

// A request that was found in the way, and which of its boxes was at that revision.
data Blocker { ticket: Ticket, revision: Int, box: Size }

type Request {
  // This is none while the seat is free.
  number: Int? = none,
  // If it's a growth, this is the number of its grant.
  grant_number: Int? = none,
  // This is 0 until it's given other boxes. Each time, it takes the center's next revision.
  revision: Int = 0,
  box_count: Size = 0,
  // The boxes before this one have no earlier conflict here. They need another search only if an
  // earlier request is given boxes that it didn't have, and that lowers this.
  cleared: Size = 0,
  blocker: Blocker? = none,
  errand: Errand? = none,
  stage: Stage = :first_request,
  // This is made when somebody first sleeps until the request leaves or changes.
  wake: tasks.Notify? = none,
}

// The last of a stripe's arrivals that was given a number.
data Issued { serial: Int = 0, number: Int = 0 }

pub type Center {
  next_number: Int = 1,
  pub readonly last_revision: Int = 0,
  last_turn: Int = 0,
  request_count: Size = 0,
  // This has a bit for each stripe that may have a request with a number.
  pub readonly used_stripes: u64 = 0,
  // How many requests have had records in several stripes, since that was last asked.
  wide_count: Int = 0,
  issued: [Issued; stripe_count] = [Issued {}; stripe_count],
  shelves: Shelves,
  requests: List<Request> = [],
  free_seats: List<Seat> = [],
  tracked: Map<Int, TrackedGrant> = Map(),
}
  claim every seat: Int { @is_shelved_right(seat) }
  claim every seat in 0..@requests.size { @knows_its_way(seat) }
  claim @request_count == @requests.count(request => request.number is not none)
  claim every at, seat in @free_seats {
    seat < @requests.size
      and @requests[seat].number is none
      and every earlier in 0..at { @free_seats[earlier] != seat }
  }
  claim 0 <= @last_revision and every request in @requests { request.revision <= @last_revision }
  claim every issued in @issued { issued.number < @next_number }

// The number and footprint of the request in a seat.
pub spec fn Center.request(self, seat: Int) -> (Int, Footprint)? { @shelves.request(seat) }

// The requests that the one with this ticket may have to wait for.
pub fn Center.cutoff(self, ticket: Ticket) -> Cutoff {
  request = @requests.get(ticket.seat) else return Cutoff { limit: ticket.serial }
  request.stage.cutoff(ticket.serial)
}

// The request in the seat is within the cutoff, and conflicts with the footprint.
pub spec fn Center.blocks_at(
  self,
  seat: Int,
  footprint: Footprint,
  cutoff: Cutoff,
  point: [Coordinate],
) -> Bool {
  @request(seat) is some((earlier, theirs))
    and cutoff.admits(earlier)
    and footprint.clashes_at(theirs, point)
}

// If there's an obstacle, it names a request within the cutoff, and a point at which they conflict.
// Otherwise there's no such request here.
pub spec fn Center.is_right_answer(
  self,
  answer: Obstacle?,
  footprint: Footprint,
  cutoff: Cutoff,
) -> Bool {
  obstacle = answer else return every seat: Seat {
    every point: [Coordinate] { not @blocks_at(seat, footprint, cutoff, point) }
  }

  @blocks_at(obstacle.blocker.seat, footprint, cutoff, obstacle.point)
    and @request(obstacle.blocker.seat)?.0 == obstacle.blocker_number
    and obstacle.blocker.serial == obstacle.blocker_number
    and obstacle.blocker.shard == center_id
}

pub spec fn Center.keeps_others(self, earlier: Center, seat: Int) -> Bool {
  every other: Int {
    other == seat or identical(@request(other), earlier.request(other))
  }
}

// Each of the earlier center's requests, but for the one in the seat, waits for whom it did.
spec fn Center.keeps_stages(self, earlier: Center, seat: Int) -> Bool {
  earlier.requests.size <= @requests.size and every other, was in earlier.requests {
    other == seat or identical(@requests[other].stage, was.stage)
  }
}

pub fn Center.new(schema: Schema) -> Center { Center { shelves: Shelves(schema.universe) } }

// Gives a stripe's arrival its number. Any thread may ask, and gets the same one. Returns none if
// the stripe has had another arrival since, which means that it has the number already.
pub fn Center.issue_number(edit self, stripe: StripeId, serial: Int) -> Numbering? {
  claim identical(@shelves, old @shelves)
  claim if serial > old @issued[stripe].serial {
    result?.number == old @next_number and has_bit(@used_stripes, stripe)
  }

  claim every other in 0..stripe_count {
    if has_bit(old @used_stripes, other) { has_bit(@used_stripes, other) }
  }

  claim if result is some(numbering) and numbering.is_center_empty {
    every seat: Seat { @request(seat) is none }
  }

  if serial < @issued[stripe].serial { return none }
  if serial > @issued[stripe].serial {
    @issued[stripe] = Issued { serial, number: @next_number }
    @next_number += 1
    @used_stripes |= u64(1) << stripe
  }

  Numbering { number: @issued[stripe].number, is_center_empty: @request_count == 0 }
}

// Spares later requests a search of a stripe that was found empty after so many arrivals.
pub fn Center.forget_stripe(edit self, stripe: StripeId, arrival_count: Int) {
  claim every other in 0..stripe_count {
    if has_bit(old @used_stripes, other) {
      has_bit(@used_stripes, other) or (other == stripe and @issued[stripe].serial <= arrival_count)
    }
  }

  if @issued[stripe].serial <= arrival_count { @used_stripes &= ~(u64(1) << stripe) }
}

pub fn Center.take_wide_count(edit self) -> Int { replace(edit @wide_count, 0) }

// The center is the earlier one with the offer at the back of the line, where it excuses nobody.
spec fn Center.is_added(self, earlier: Center, offer: Errand, ticket: Ticket) -> Bool {
  ticket.serial == earlier.next_number
    and earlier.request(ticket.seat) is none
    and @has(ticket)
    and @request(ticket.seat) is some((number, kept))
    and number == ticket.serial
    and identical(kept, offer.footprint)
    and identical(@cutoff(ticket), Cutoff { limit: ticket.serial })
    and @keeps_others(earlier, ticket.seat)
    and @keeps_stages(earlier, ticket.seat)
    // It's sent to each of its stripes that may have an earlier request.
    and (@requests[ticket.seat].errand?.stripes else 0) == offer.stripes & earlier.used_stripes
    and if @requests[ticket.seat].errand is some(errand) {
      identical(errand.footprint, offer.footprint) and errand.cleared == offer.cleared
    } else {
      true
    }
}

// Puts a request in line, given the stripes that it has records in. Its serial is its number.
pub fn Center.add(edit self, offer: Errand) -> (Ticket, Inspection) {
  claim @is_added(old self, offer, result.0)
  claim @is_right_answer(result.1.obstacle, offer.footprint, Cutoff { limit: result.0.serial })
  claim identical(result.1.errand, @requests[result.0.seat].errand)
  claim identical(result.1.cutoff, Cutoff { limit: result.0.serial })

  ticket = @put_in_line(offer)
  obstacle = @obstacle(ticket)
  (ticket, @inspection(ticket, obstacle))
}

inline fn Center.inspection(self, ticket: Ticket, take obstacle: Obstacle?) -> Inspection {
  proved require @has(ticket)

  request = @requests[ticket.seat]
  Inspection {
    obstacle,
    errand: request.errand,
    cutoff: @cutoff(ticket),
    revision: request.revision,
  }
}

fn Center.put_in_line(edit self, offer: Errand) -> Ticket {
  claim @is_added(old self, offer, result)

  if offer.footprint.field_count() != @shelves.field_count { panic(wrong_schema) }
  seat = @unused_seat()
  spec before = self
  number = @next_number
  errand = @errand_for(offer)

  // A search afterward would have to go down to the request's own boxes.
  conflict = @first_conflict(offer.footprint, 0, Cutoff { limit: number })
  edit request = @requests[seat]
  request.number = number
  request.box_count = offer.footprint.box_count()
  request.cleared = conflict?.0 else request.box_count
  request.blocker = conflict?.1
  request.errand = errand
  request.stage = :first_request
  @shelves.add(seat, number, offer.footprint)
  @next_number += 1
  @request_count += 1
  if offer.stripes.count_ones() > 1 { @wide_count += 1 }
  prove every other: Int { @is_shelved_right(other) } by { prove before.is_shelved_right(other) }
  prove if conflict is some((_, blocker)) {
    blocker.ticket.seat != seat and blocker.ticket.serial < number
  }

  prove @knows_its_way(seat)
  prove every other in 0..@requests.size { other == seat or @knows_its_way(other) } by {
    prove before.knows_its_way(other) and before.is_shelved_right(other)
    prove if @requests[other].blocker is some(known)
        and other != seat
        and @request(other) is not none {
      known.ticket.serial < number
    }
  }

  Ticket { shard: center_id, seat, serial: number }
}

// Leaves out the stripes that can't have an earlier request.
inline fn Center.errand_for(self, offer: Errand) -> Errand? {
  stripes = offer.stripes & @used_stripes
  if stripes == 0 { none } else { Errand { ..offer, stripes } }
}

const wrong_schema = "a table's requests are all reduced by its own schema"

fn Center.unused_seat(edit self) -> Seat {
  claim identical(self, Center { ..old self, requests: @requests, free_seats: @free_seats })
  claim @keeps_stages(old self, -1)
  claim result < @requests.size and @requests[result].number is none and not @free_seats.has(result)

  if @free_seats.pop() is some(seat) { return seat }
  seat = u32.of(@requests.size) else panic("the center has fewer than 2^32 requests")
  @requests.push(Request {})

  seat
}

// Returns none if nothing in the center is in the request's way.
fn Center.find_blocker(edit self, ticket: Ticket) -> Blocker? {
  proved require @has(ticket)
  claim @has_same_requests(old self)
  claim if result is some(blocker) {
    @is_unchanged(blocker.ticket, blocker.revision) and @requests[ticket.seat].blocker == blocker
  } else {
    @requests[ticket.seat].cleared == @requests[ticket.seat].box_count
  }

  request = @requests[ticket.seat]
  if request.cleared == request.box_count { return none }
  if request.blocker is some(known) and @is_unchanged(known.ticket, known.revision) { return known }

  conflict = @first_conflict(@shelves.footprint(ticket.seat), request.cleared, @cutoff(ticket))
  @requests[ticket.seat].cleared = conflict?.0 else @requests[ticket.seat].box_count
  @requests[ticket.seat].blocker = conflict?.1

  conflict?.1
}

// Ends a request, granted or not. A second call does nothing.
pub fn Center.release(edit self, ticket: Ticket) {
  claim @keeps_others(old self, ticket.seat) and @keeps_stages(old self, ticket.seat)
  claim identical(
    @request(ticket.seat),
    if (old self).has(ticket) { none } else { (old self).request(ticket.seat) },
  )

  if not @has(ticket) { return }

  seat = ticket.seat
  @shelves.remove(seat)

  edit request = @requests[seat]
  if request.wake.take() is some(wake) { wake.wake_all() }
  request.number = none
  request.grant_number = none
  request.revision = 0
  request.cleared = 0
  request.blocker = none
  request.errand = none
  request.stage = :first_request
  @request_count -= 1
  @free_seats.push(seat)

  prove every other in 0..@requests.size { @knows_its_way(other) } by {
    prove (old self).knows_its_way(other)
  }
}

// Returns what will be woken when the request leaves or changes, or none if it has left.
pub fn Center.watch(edit self, ticket: Ticket) -> tasks.Notify? {
  if not @has(ticket) { return none }

  edit request = @requests[ticket.seat]
  request.wake = request.wake else tasks.Notify.new()
  request.wake
}

pub fn Center.has(self, ticket: Ticket) -> Bool {
  claim result == (@request(ticket.seat)?.0 == ticket.serial)

  @requests.get(ticket.seat)?.number == ticket.serial
}

pub fn Center.look_up(self, ticket: Ticket) -> Entry? {
  if @has(ticket) { @entry(ticket) } else { none }
}

fn Center.entry(self, ticket: Ticket) -> Entry {
  proved require @has(ticket)

  Entry { footprint: @shelves.shared_footprint(ticket.seat), cutoff: @cutoff(ticket) }
}

fn Center.blocker_at(self, part: Part) -> Blocker {
  proved require @request(part.seat) is not none
  claim @is_unchanged(result.ticket, result.revision) and result.box == part.box
  claim result.ticket.seat == part.seat and result.ticket.shard == center_id

  request = @requests[part.seat]
  ticket = Ticket { shard: center_id, seat: part.seat, serial: request.number else never }
  Blocker { ticket, revision: request.revision, box: part.box }
}

// Returns none if the request has left.
pub fn Center.inspect(edit self, ticket: Ticket) -> Inspection? {
  claim @keeps_stages(old self, -1)
  claim identical(@shelves, old @shelves) and (result is not none) == (old self).has(ticket)
  claim if result is some(inspection) {
    @request(ticket.seat) is some((_, footprint))
      and @is_right_answer(inspection.obstacle, footprint, (old self).cutoff(ticket))
      and identical(inspection.cutoff, (old self).cutoff(ticket))
      and identical(inspection.errand, (old self).requests[ticket.seat].errand)
  }

  if not @has(ticket) { return none }
  obstacle = @obstacle(ticket)
  @inspection(ticket, obstacle)
}

// Notes how far a search of the stripes got, unless that was for other boxes than the request has
// now. Returns false if it has left.
pub fn Center.advance(
  edit self,
  ticket: Ticket,
  revision: Int,
  stripes: u64,
  cleared: Size,
) -> Bool {
  claim identical(@shelves, old @shelves) and @keeps_stages(old self, -1)

  // The errand loses only what the search has dealt with.
  claim if not (old self).is_unchanged(ticket, revision) { identical(self, old self) }
  claim if (old self).is_unchanged(ticket, revision)
      and (old self).requests[ticket.seat].errand is some(was) {
    if @requests[ticket.seat].errand is some(now) {
      identical(now, Errand {
        ..was,
        stripes: was.stripes & stripes,
        cleared: max(was.cleared, cleared),
      })
    } else {
      (was.stripes & stripes) == 0
        or @request(ticket.seat)?.1.box_count() == max(was.cleared, cleared)
    }
  }

  if not @is_unchanged(ticket, revision) { return @has(ticket) }

  edit request = @requests[ticket.seat]
  edit errand = request.errand else return true
  errand.stripes &= stripes
  errand.cleared = max(errand.cleared, cleared)
  if errand.stripes == 0 or errand.cleared == request.box_count { request.errand = none }
  true
}

fn Center.obstacle(edit self, ticket: Ticket) -> Obstacle? {
  proved require @has(ticket)
  claim @has_same_requests(old self)
  claim @request(ticket.seat) is some((_, footprint))
    and @is_right_answer(result, footprint, @cutoff(ticket))

  found = @find_blocker(ticket)
  prove @is_shelved_right(ticket.seat) and @knows_its_way(ticket.seat)
  blocker = found else return none

  number = @requests[ticket.seat].cleared
  _ = @find_blocker(blocker.ticket)
  @describe(@shelves.footprint(ticket.seat), @cutoff(ticket), number, blocker)
}

// Finds what's in the way here of a request that's in a stripe.
pub fn Center.search(self, query: Query) -> Obstacle? {
  claim @is_right_answer(result, query.footprint, query.cutoff)

  if query.footprint.field_count() != @shelves.field_count { panic(wrong_schema) }
  (box, blocker) = @first_conflict(query.footprint, 0, query.cutoff) else return none

  @describe(query.footprint, query.cutoff, box, blocker)
}

// Lists each box that's in the way here and is new to the sweep, for the first query that finds it.
pub fn Center.sweep(self, queries: [Query], edit notes: ShelvesSweep) -> List<Listed> {
  claim every listed in result {
    queries.get(listed.asker) is some(query)
      and @is_right_answer(listed.obstacle, query.footprint, query.cutoff)
  }

  var found = List<Listed>()
  for asker, query in queries {
    for obstacle in take @sweep_for(query, edit notes) { found.push(Listed { asker, obstacle }) }
  }

  found
}

fn Center.sweep_for(self, query: Query, edit notes: ShelvesSweep) -> List<Obstacle> {
  claim every found in result { @is_right_answer(found, query.footprint, query.cutoff) }

  Query { footprint, cutoff, .. } = query
  if footprint.field_count() != @shelves.field_count { panic(wrong_schema) }

  var found = List<Obstacle>()
  notes.start_query(cutoff)
  for number in 0..footprint.box_count() {
    (sides, is_write) = (footprint.box(number), footprint.is_write(number))
    for part in @shelves.sweep(sides, is_write, cutoff, edit notes) {
      found.push(@describe(footprint, cutoff, number, @blocker_at(part)))
    }
  }

  found
}

// Of the boxes from start on, finds the first that conflicts with a request within the cutoff, and
// the newest such request.
fn Center.first_conflict(
  self,
  footprint: Footprint,
  start: Size,
  cutoff: Cutoff,
) -> (Size, Blocker)? {
  proved require footprint.field_count() == @shelves.field_count
  claim every box in start..(result?.0 else footprint.box_count()) {
    is_clear(@shelves, footprint, cutoff, box)
  }

  claim if result is some((box, blocker)) {
    start <= box
      and @is_unchanged(blocker.ticket, blocker.revision)
      and is_blocked_by(@shelves, footprint, cutoff, box, blocker)
  }

  var number = start
  while number < footprint.box_count() {
    decreases footprint.box_count() - number

    // This is what a request remembers as cleared.
    invariant start <= number
      and every box in start..number { is_clear(@shelves, footprint, cutoff, box) }

    (sides, is_write) = (footprint.box(number), footprint.is_write(number))
    if @shelves.newest_conflict(sides, is_write, cutoff) is some(part) {
      return (number, @blocker_at(part))
    }

    // Each of a growth's boxes may cross each of those that it excuses, so a long search skips on.
    number += 1
    if cutoff.excused is not none and number >= start + usual_search_length {
      number = @shelves.first_blocked_box(footprint, number, cutoff)
    }
  }

  none
}

fn Center.describe(
  self,
  footprint: Footprint,
  cutoff: Cutoff,
  box_number: Size,
  blocker: Blocker,
) -> Obstacle {
  proved require @has(blocker.ticket)
    and is_blocked_by(@shelves, footprint, cutoff, box_number, blocker)
  claim @is_right_answer(result, footprint, cutoff)

  theirs = @shelves.footprint(blocker.ticket.seat)
  point = box.shared_point(theirs.box(blocker.box), footprint.box(box_number)) else never
  request = @requests[blocker.ticket.seat]

  // A growth may cover what its grant has already, and that isn't waited for.
  is_held = request.grant_number is some(grant)
    and @is_waiting(request) != false
    and @holds(grant, point, for_writing: not footprint.is_write(box_number))

  Obstacle {
    box: box_number,
    blocker: blocker.ticket,
    blocker_revision: blocker.revision,
    blocker_number: blocker.ticket.serial,
    grant_number: request.grant_number else blocker.ticket.serial,
    is_blocker_waiting: if is_held { false } else { @is_waiting(request) },
    point,
  }
}

// Returns none if it would take a search to tell.
fn Center.is_waiting(self, request: Request) -> Bool? {
  if request.stage is :undecided { return none }
  if request.stage is :kept { return false }
  if request.blocker is some(known) and @is_unchanged(known.ticket, known.revision) { return true }
  if request.cleared == request.box_count and request.errand is none { false } else { none }
}
