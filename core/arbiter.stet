// Decides who holds locks and who waits. It never waits itself.
//
// There's one rule: a request is granted once no earlier request that conflicts with it is left,
// whether that one is granted or waiting. So waiters are indexed just as holders are, nobody is
// overtaken, and waits can't form a cycle, since each one is for an earlier request.
//
// A waiter watches one blocker, and is looked at again only when that one leaves. It picks the
// newest, so a long queue for the same records forms a chain, and a release costs one search.

import ./box { Coordinate, Side }
import ./box_index { BoxIndex, EntryId }
import ./footprint { Footprint }
import ./record { Record }
import ./region { Region }
import ./schema { Schema }

// A place in Arbiter.requests, which is used again after a release.
type Seat = u32

// Numbers count up in order of arrival, and are never used again.
pub type Ticket { pub readonly number: Int, seat: Seat }

// Why a request waits. Both requests cover the point, and at least one of them writes it.
pub data Obstacle { blocker: Ticket, is_blocker_waiting: Bool, point: List<Coordinate> }

pub fn Obstacle.sample(self, schema: Schema) -> Record { schema.record_at(@point) }

type Access = reads | writes

// One box of a request.
data Part { access: Access, entry: EntryId }

// The watched request, the part of it that's in the way, and the waiter's place in its watchers.
data Watch { seat: Seat, part: Part, place: Size }

type Request {
  // This is none while the seat is free.
  number: Int? = none,
  parts: List<Part> = [],
  // The parts before this one have no earlier conflict. Earlier requests only ever leave, so those
  // never need another search. The request is granted when this reaches the end.
  cleared: Size = 0,
  watch: Watch? = none,
  watchers: List<Seat> = [],
}

// The boxes for one kind of access, stamped with their requests' numbers.
type Shelf { index: BoxIndex, seat_of_entry: List<Seat> = [] }

pub type Arbiter {
  // These are apart so that a reader is never compared with other readers.
  readers: Shelf,
  writers: Shelf,
  requests: List<Request> = [],
  free_seats: List<Seat> = [],
  next_number: Int = 1,
  scratch_box: List<Side> = [],
}

pub fn Arbiter.new(schema: Schema) -> Arbiter {
  shelf = Shelf { index: BoxIndex(schema.universe) }
  Arbiter { readers: shelf, writers: shelf }
}

fn Arbiter.shelf(self, access: Access) -> edit Shelf {
  if access is :reads { @readers } else { @writers }
}

// Puts a request in line, and grants it if nothing is in its way.
pub fn Arbiter.add(edit self, footprint: Footprint) -> Ticket {
  seat = @free_seats.pop() else {
    @requests.push(Request {})
    u32(@requests.size - 1)
  }

  ticket = Ticket { number: @next_number, seat }
  @next_number += 1
  @requests[seat].number = ticket.number
  @add_parts(ticket, :writes, footprint.writes.region)
  @add_parts(ticket, :reads, footprint.reads.region)
  _ = @try_to_grant(ticket)
  ticket
}

fn Arbiter.add_parts(edit self, ticket: Ticket, access: Access, region: Region) {
  for number in 0..region.box_count() {
    edit shelf = @shelf(access)
    entry = shelf.index.insert(region.box(number), ticket.number)
    shelf.seat_of_entry.grow_to(Int(entry) + 1, ticket.seat)
    shelf.seat_of_entry[entry] = ticket.seat
    @requests[ticket.seat].parts.push(Part { access, entry })
  }
}

// Returns true if the request is now granted. Otherwise it leaves it watching a blocker.
fn Arbiter.try_to_grant(edit self, ticket: Ticket) -> Bool {
  seat = ticket.seat
  while @requests[seat].parts.get(@requests[seat].cleared) is some(part) {
    if @newest_conflict(part, ticket.number) is some(in_the_way) {
      blocker = @shelf(in_the_way.access).seat_of_entry[in_the_way.entry]
      place = @requests[blocker].watchers.size
      @requests[blocker].watchers.push(seat)
      @requests[seat].watch = Watch { seat: blocker, part: in_the_way, place }
      return false
    }

    @requests[seat].cleared += 1
  }

  @requests[seat].watch = none
  true
}

// Of the parts of requests before the given number that conflict with this one, finds the newest.
fn Arbiter.newest_conflict(edit self, part: Part, number: Int) -> Part? {
  var box = replace(edit @scratch_box, [])
  @shelf(part.access).index.load(part.entry, edit box)
  writer = @writers.index.newest_overlap(box, number)
  reader = if part.access is :writes { @readers.index.newest_overlap(box, number) } else { none }
  @scratch_box = box

  if reader is some(found) and not (writer is some(rival) and rival.stamp >= found.stamp) {
    return Part { access: :reads, entry: found.entry }
  }

  writer.map(found => Part { access: :writes, entry: found.entry })
}

// Ends a request, granted or not, and returns those that this lets in. A second call does nothing.
pub fn Arbiter.release(edit self, ticket: Ticket) -> List<Ticket> {
  if not @has(ticket) { return [] }

  seat = ticket.seat
  if @requests[seat].watch is some(watch) { @stop_watching(watch) }
  while @requests[seat].parts.pop() is some(part) { @shelf(part.access).index.remove(part.entry) }

  var granted = List<Ticket>()
  while @requests[seat].watchers.pop() is some(watcher) {
    waiter = @ticket_at(watcher)
    if @try_to_grant(waiter) { granted.push(waiter) }
  }

  edit request = @requests[seat]
  request.number = none
  request.cleared = 0
  request.watch = none
  @free_seats.push(seat)
  granted
}

fn Arbiter.stop_watching(edit self, watch: Watch) {
  _ = @requests[watch.seat].watchers.swap_remove(watch.place)
  moved = @requests[watch.seat].watchers.get(watch.place) else return
  edit moved_watch = @requests[moved].watch else panic("a watcher has a watch")
  moved_watch.place = watch.place
}

fn Arbiter.has(self, ticket: Ticket) -> Bool { @requests.get(ticket.seat)?.number == ticket.number }

fn Arbiter.ticket_at(self, seat: Seat) -> Ticket {
  Ticket { number: @requests[seat].number else panic("a watch joins two live requests"), seat }
}

pub fn Arbiter.is_granted(self, ticket: Ticket) -> Bool {
  @has(ticket) and @requests[ticket.seat].watch is none
}

// Returns none unless the request is waiting.
pub fn Arbiter.obstacle(self, ticket: Ticket) -> Obstacle? {
  if not @has(ticket) { return none }

  request = @requests[ticket.seat]
  watch = try request.watch
  point = box.shared_point(@box_of(request.parts[request.cleared]), @box_of(watch.part))
  Obstacle {
    blocker: @ticket_at(watch.seat),
    is_blocker_waiting: @requests[watch.seat].watch is not none,
    point: point else panic("the index only finds boxes that overlap"),
  }
}

fn Arbiter.box_of(self, part: Part) -> List<Side> {
  var sides = List<Side>()
  @shelf(part.access).index.load(part.entry, edit sides)
  sides
}
