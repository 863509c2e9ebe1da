// The center keeps each growth as a request of its own, with a new place in line. This remembers
// which grant they belong to.

part of center

type Grown {
  // What the grant began with, which may be kept in a stripe.
  first: Frozen<Footprint>,
  kept: List<Ticket> = [],
  // The growth that the holder hasn't been told is granted. It may have left.
  waiting: Ticket? = none,
}

const not_growing = "a grant starts growing before its first growth"

pub fn Center.start_growing(edit self, grant_number: Int, take first: Frozen<Footprint>) {
  claim identical(self, Center { ..old self, grown: @grown })

  @grown[grant_number] = Grown { first }
}

// Puts a growth in line, as add does a request.
pub fn Center.add_growth(edit self, grant_number: Int, offer: Errand) -> (Ticket, Inspection) {
  claim @is_added(old self, offer, result.0, result.1)

  (ticket, inspection) = @add(offer)
  @requests[ticket.seat].grant_number = grant_number
  edit grown = @grown.get(grant_number) else panic(not_growing)
  grown.waiting = ticket
  (ticket, inspection)
}

pub fn Center.waiting_growth(self, grant_number: Int) -> Ticket? {
  ticket = try (try @grown.get(grant_number)).waiting
  if @has(ticket) { ticket } else { none }
}

// The places in line of all that a grant holds.
pub fn Center.numbers_of(self, grant_number: Int) -> Set<Int> {
  grown = @grown.get(grant_number) else panic(not_growing)
  var numbers = Set.of([grant_number])
  for ticket in grown.kept { numbers.add(ticket.serial) }
  numbers
}

// Makes the waiting growth, which has been granted, a part of its grant.
pub fn Center.keep_growth(edit self, grant_number: Int) {
  claim identical(@shelves, old @shelves)
  claim (old self).waiting_growth(grant_number) is some(kept)
    and @keeps_cutoffs(old self, kept.seat)

  ticket = @waiting_growth(grant_number) else panic("its grant hasn't been released")
  edit grown = @grown.get(grant_number) else panic(not_growing)
  grown.waiting = none
  grown.kept.push(ticket)

  edit request = @requests[ticket.seat]
  (request.is_kept, request.excused, request.blocker) = (true, none, none)
}

// Ends all of a grant's growths, granted or not. A second call does nothing.
pub fn Center.release_growths(edit self, grant_number: Int) {
  grown = @grown.swap_remove(grant_number) else return
  if grown.waiting is some(ticket) { @release(ticket) }
  for ticket in grown.kept { @release(ticket) }
}

// Returns true if a grant that has started growing holds the point.
fn Center.holds(self, grant_number: Int, point: [Coordinate], for_writing: Bool) -> Bool {
  proved require point.size == @shelves.field_count

  grown = @grown.get(grant_number) else panic(not_growing)
  if grown.first.field_count() != point.size { panic(wrong_schema) }
  grown.first.covers(point, for_writing) or grown.kept.any(ticket => {
    @has(ticket) and @shelves.footprint(ticket.seat).covers(point, for_writing)
  })
}
