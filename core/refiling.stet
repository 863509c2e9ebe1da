// Changes the boxes at a place in line, which is how the center sees a narrowing.

part of center

// Gives the request in a seat these boxes, or puts one there at an old place in line.
fn Center.refile(
  edit self,
  seat: Seat,
  number: Int,
  footprint: Frozen<Footprint>,
  take stage: Stage,
) {
  proved require seat < @requests.size and not @free_seats.has(seat) and number < @next_number
  proved require @requests[seat].number is none or @requests[seat].number == number
  claim @request(seat) is some((given, kept)) and given == number and identical(kept, footprint)
  claim @keeps_others(old self, seat) and @keeps_stages(old self, seat)

  if footprint.field_count() != @shelves.field_count { panic(wrong_schema) }
  @make_way_for_all(seat, footprint)
  spec before = self

  @shelves.remove(seat)
  @shelves.add(seat, number, footprint)
  @last_revision += 1

  edit request = @requests[seat]
  if request.number is none { @request_count += 1 }
  if request.wake.take() is some(wake) { wake.wake_all() }
  request.number = number
  request.revision = @last_revision
  request.box_count = footprint.box_count()
  request.cleared = if stage is :kept { footprint.box_count() } else { 0 }
  request.blocker = none
  request.errand = none
  request.stage = stage

  prove every other: Int { @is_shelved_right(other) } by { prove before.is_shelved_right(other) }
  prove @knows_its_way(seat)
  prove every other in 0..@requests.size { other == seat or @knows_its_way(other) } by {
    prove before.knows_its_way(other) and before.is_shelved_right(other)
    if other != seat and @request(other) is some((theirs, mine)) {
      cutoff = @requests[other].stage.cutoff(theirs)
      prove every box in 0..@requests[other].cleared { is_clear(@shelves, mine, cutoff, box) } by {
        before.stays_clear(@shelves, seat, footprint, other, mine, cutoff, box)
      }
    }
  }
}

fn Center.make_way_for_all(edit self, seat: Seat, footprint: Footprint) {
  proved require seat < @requests.size and footprint.field_count() == @shelves.field_count
  claim @remembers_less_than(old self) and @is_ready_for(seat, footprint, footprint.box_count())

  var listed_count = 0
  for box in 0..footprint.box_count() {
    // Whoever is in the way of a box that's inside an old one has taken it into account already.
    (sides, is_write) = (footprint.box(box), footprint.is_write(box))
    is_old =
      @requests[seat].number is not none and @shelves.footprint(seat).has_container(sides, is_write)
    if is_old { continue }

    // Each box may cross each of the others here. Past this, it's quicker if they all search again.
    if listed_count > @shelves.most_boxes() { return @forget_searches() }
    listed_count = listed_count.saturating_add(@make_way_for(sides, is_write))
  }
}

// Has each request that conflicts with the box search again from there. Returns how many of their
// boxes did.
fn Center.make_way_for(edit self, sides: [Side], is_write: Bool) -> Size {
  proved require sides.size == @shelves.field_count
  claim @remembers_less_than(old self) and @has_made_way_for(sides, is_write)

  parts = @shelves.conflicts(sides, is_write)
  for at, part in parts {
    invariant @remembers_less_than(old self)
    invariant every done in 0..at { @requests[parts[done].seat].cleared <= parts[done].box }

    edit request = @requests[part.seat]
    if part.box < request.cleared { (request.cleared, request.blocker) = (part.box, none) }
  }

  parts.size
}

fn Center.forget_searches(edit self) {
  claim @remembers_less_than(old self) and every request in @requests { request.cleared == 0 }

  for seat in 0..@requests.size {
    invariant every done in 0..seat { @requests[done].cleared == 0 }

    edit request = @requests[seat]
    (request.cleared, request.blocker) = (0, none)
  }
}

// Returns false if the request has left, or has other boxes than it had at that revision.
pub fn Center.is_unchanged(self, ticket: Ticket, revision: Int) -> Bool {
  @has(ticket) and @requests[ticket.seat].revision == revision
}

// The request is here, with just these boxes.
spec fn Center.keeps_as(self, ticket: Ticket, footprint: Footprint) -> Bool {
  @request(ticket.seat) is some((number, kept))
    and number == ticket.serial
    and identical(kept, footprint)
}

// Takes in the first part of a grant that's in a stripe, at the same place in line.
pub fn Center.take_over(edit self, grant_number: Int) -> Ticket {
  claim result.serial == grant_number
    and (old self).request(result.seat) is none
    and @keeps_others(old self, result.seat)
  claim (old self).tracked.get(grant_number) is some(grant) and @keeps_as(result, grant.first)

  first = (@tracked.get(grant_number) else panic(not_tracked)).first
  if grant_number >= @next_number { panic("a grant has a number that was given out") }

  seat = @unused_seat()
  @refile(seat, grant_number, first, :kept)
  Ticket { shard: center_id, seat, serial: grant_number }
}

// Leaves a grant with one part, at its first place in line. That changes nobody's order, since
// whoever conflicts with a later part came after that as well.
pub fn Center.narrow(edit self, first: Ticket, named: Frozen<Footprint>) {
  claim @keeps_as(first, named)

  edit grant = @tracked.get(first.serial) else panic(not_tracked)
  grant.first = named
  for ticket in replace(edit grant.kept, []) { @release(ticket) }

  if not @has(first) { panic("a grant is moved to the center before it's narrowed") }
  @refile(first.seat, first.serial, named, :kept)
}
