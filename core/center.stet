// The part of the table that gives out numbers, and that can keep any request. Their boxes are in
// R-trees, each stamped with its request's number.
//
// A waiter remembers one blocker, and searches again only once that has left.

import tasks
import ../messages { Obstacle, Seat, Ticket, center_id }
import ./box { Side }
import ./box_index { BoxIndex, EntryId }
import ./footprint { Footprint }
import ./region { Region }
import ./schema { Schema }

type Access = reads | writes

// One box of a request.
data Part { access: Access, entry: EntryId }

// A request that was found in the way, and the part of it that is.
data Blocker { ticket: Ticket, part: Part }

type Request {
  // This is none while the seat is free.
  number: Int? = none,
  parts: List<Part> = [],
  // The parts before this one have no earlier conflict. Earlier requests only ever leave, so those
  // never need another search. The request is granted when this reaches the end.
  cleared: Size = 0,
  blocker: Blocker? = none,
  // This is made when somebody first sleeps until the request leaves.
  wake: tasks.Notify? = none,
}

// The boxes for one kind of access, stamped with their requests' numbers.
type Shelf { index: BoxIndex, seat_of_entry: List<Seat> = [] }

pub type Center {
  // These are apart so that a reader is never compared with other readers.
  readers: Shelf,
  writers: Shelf,
  requests: List<Request> = [],
  free_seats: List<Seat> = [],
  next_number: Int = 1,
  scratch_box: List<Side> = [],
}

pub fn Center.new(schema: Schema) -> Center {
  shelf = Shelf { index: BoxIndex(schema.universe) }
  Center { readers: shelf, writers: shelf }
}

fn Center.shelf(self, access: Access) -> edit Shelf {
  if access is :reads { @readers } else { @writers }
}

// Puts a request in line. Its ticket's serial is its number.
pub fn Center.add(edit self, footprint: Footprint) -> (Ticket, Obstacle?) {
  seat = @free_seats.pop() else {
    @requests.push(Request {})
    u32(@requests.size - 1)
  }

  ticket = Ticket { shard: center_id, seat, serial: @next_number }
  @next_number += 1
  @requests[seat].number = ticket.serial
  @add_parts(ticket, :writes, footprint.writes.region)
  @add_parts(ticket, :reads, footprint.reads.region)
  (ticket, @obstacle(ticket))
}

fn Center.add_parts(edit self, ticket: Ticket, access: Access, region: Region) {
  for number in 0..region.box_count() {
    edit shelf = @shelf(access)
    entry = shelf.index.insert(region.box(number), ticket.serial)
    shelf.seat_of_entry.grow_to(Int(entry) + 1, ticket.seat)
    shelf.seat_of_entry[entry] = ticket.seat
    @requests[ticket.seat].parts.push(Part { access, entry })
  }
}

// Returns none if the request is granted.
fn Center.find_blocker(edit self, ticket: Ticket) -> Blocker? {
  seat = ticket.seat
  if @requests[seat].blocker is some(known) and @has(known.ticket) { return known }

  @requests[seat].blocker = none
  while @requests[seat].parts.get(@requests[seat].cleared) is some(part) {
    if @newest_conflict(part, ticket.serial) is some(in_the_way) {
      owner = @ticket_at(@shelf(in_the_way.access).seat_of_entry[in_the_way.entry])
      @requests[seat].blocker = Blocker { ticket: owner, part: in_the_way }
      break
    }

    @requests[seat].cleared += 1
  }

  @requests[seat].blocker
}

// Of the parts of requests before the given number that conflict with this one, finds the newest.
fn Center.newest_conflict(edit self, part: Part, number: Int) -> Part? {
  var box = replace(edit @scratch_box, [])
  @shelf(part.access).index.load(part.entry, edit box)
  writer = @writers.index.newest_overlap(box, number)
  reader = if part.access is :writes { @readers.index.newest_overlap(box, number) } else { none }
  @scratch_box = box

  if reader is some(found) and not (writer is some(rival) and rival.stamp >= found.stamp) {
    return Part { access: :reads, entry: found.entry }
  }

  writer.map(found => Part { access: :writes, entry: found.entry })
}

// Ends a request, granted or not. A second call does nothing.
pub fn Center.release(edit self, ticket: Ticket) {
  if not @has(ticket) { return }

  seat = ticket.seat
  while @requests[seat].parts.pop() is some(part) { @shelf(part.access).index.remove(part.entry) }

  edit request = @requests[seat]
  if request.wake.take() is some(wake) { wake.wake_all() }
  request.number = none
  request.cleared = 0
  request.blocker = none
  @free_seats.push(seat)
}

// Returns what will be woken when the request leaves, or none if it has left.
pub fn Center.watch(edit self, ticket: Ticket) -> tasks.Notify? {
  if not @has(ticket) { return none }

  edit request = @requests[ticket.seat]
  request.wake = request.wake else tasks.Notify.new()
  request.wake
}

pub fn Center.has(self, ticket: Ticket) -> Bool {
  @requests.get(ticket.seat)?.number == ticket.serial
}

fn Center.ticket_at(self, seat: Seat) -> Ticket {
  number = @requests[seat].number else panic("the index only has live requests")
  Ticket { shard: center_id, seat, serial: number }
}

// Returns none unless the request is waiting.
pub fn Center.obstacle(edit self, ticket: Ticket) -> Obstacle? {
  if not @has(ticket) { return none }

  blocker = try @find_blocker(ticket)
  is_blocker_waiting = @find_blocker(blocker.ticket) is not none
  request = @requests[ticket.seat]
  point = box.shared_point(@box_of(request.parts[request.cleared]), @box_of(blocker.part))
  Obstacle {
    box: request.cleared,
    blocker: blocker.ticket,
    blocker_number: blocker.ticket.serial,
    is_blocker_waiting,
    point: point else panic("the index only finds boxes that overlap"),
  }
}

fn Center.box_of(self, part: Part) -> List<Side> {
  var sides = List<Side>()
  @shelf(part.access).index.load(part.entry, edit sides)
  sides
}
