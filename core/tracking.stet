// The center keeps each growth as a request of its own, with a new place in line. So from a grant's
// first growth or narrowing on, it tracks which of those are the grant's parts.

part of center

// What a request in the center is. The last three are a growth's stages, in order.
type Stage =
  | first_request
  // It has its place in line, but may yet be refused.
  | undecided
  // It waits for the earlier requests that don't have these numbers.
  | admitted(Frozen<Set<Int>>)
  // It has become part of its grant, or is what a narrowing left, and waits for nobody.
  | kept

fn Stage.cutoff(self, number: Int) -> Cutoff {
  match self {
    :first_request | :undecided => Cutoff { limit: number }
    :admitted(excused) => Cutoff { limit: number, excused }
    :kept => Cutoff { limit: Int.min_value() }
  }
}

// A growth that its holder hasn't been told is granted.
data WaitingGrowth {
  ticket: Ticket,
  // All that it asked for, of which its boxes have only what's new.
  asked: Frozen<Footprint>,
  // The turn of the proposal that gave it those boxes.
  turn: Int,
}

type TrackedGrant {
  // What the grant began with or was last narrowed to, which may be kept in a stripe.
  first: Frozen<Footprint>,
  kept: List<Ticket> = [],
  // This may have left.
  waiting: WaitingGrowth? = none,
  // The holder has this decided before it makes another.
  proposal: Box<Proposal>? = none,
  // Why the last proposal was refused, until the holder asks.
  refusal: List<Link>? = none,
}

const not_tracked = "a grant is tracked from before its first growth or narrowing"

pub fn Center.start_tracking(edit self, grant_number: Int, take first: Frozen<Footprint>) {
  claim identical(self, Center { ..old self, tracked: @tracked })

  @tracked[grant_number] = TrackedGrant { first }
}

pub fn Center.waiting_growth(self, grant_number: Int) -> Ticket? {
  ticket = (try (try @tracked.get(grant_number)).waiting).ticket
  if @has(ticket) { ticket } else { none }
}

// Returns the waiting growth, and all that it asked for.
pub fn Center.asked_for(self, grant_number: Int) -> (Ticket, Frozen<Footprint>)? {
  WaitingGrowth { ticket, asked, .. } = try (try @tracked.get(grant_number)).waiting
  if @has(ticket) { (ticket, asked) } else { none }
}

// The place in line of each part that a grant holds. It has none once it's released.
pub fn Center.part_numbers(self, grant_number: Int) -> Set<Int> {
  grant = @tracked.get(grant_number) else return Set()
  var numbers = Set.of([grant_number])
  for ticket in grant.kept { numbers.add(ticket.serial) }
  numbers
}

// The boxes of each of those parts.
pub fn Center.part_footprints(self, grant_number: Int) -> List<Frozen<Footprint>> {
  grant = @tracked.get(grant_number) else return []
  var parts: List<Frozen<Footprint>> = [grant.first]
  for ticket in grant.kept {
    if @has(ticket) { parts.push(@shelves.shared_footprint(ticket.seat)) }
  }

  parts
}

// Makes the waiting growth, which has been granted, a part of its grant.
pub fn Center.keep_growth(edit self, grant_number: Int) {
  claim identical(@shelves, old @shelves)
  claim (old self).waiting_growth(grant_number) is some(kept) and @keeps_stages(old self, kept.seat)

  ticket = @waiting_growth(grant_number) else panic("its grant hasn't been released")
  @move_on(ticket, :kept)
  edit grant = @tracked.get(grant_number) else panic(not_tracked)
  grant.waiting = none
  grant.kept.push(ticket)
}

// A later stage waits for fewer requests, so the boxes that were cleared still are.
fn Center.move_on(edit self, ticket: Ticket, take stage: Stage) {
  proved require @has(ticket) and (stage is :kept or @requests[ticket.seat].stage is :undecided)
  claim identical(@shelves, old @shelves) and @keeps_stages(old self, ticket.seat)

  @requests[ticket.seat].stage = stage
  @requests[ticket.seat].blocker = none
}

// Forgets the grant, and ends all of its growths, granted or not. A second call does nothing.
pub fn Center.stop_tracking(edit self, grant_number: Int) {
  grant = @tracked.swap_remove(grant_number) else return
  if grant.waiting is some(waiting) { @release(waiting.ticket) }
  for ticket in grant.kept { @release(ticket) }
}

// Returns true if a tracked grant holds the point.
fn Center.holds(self, grant_number: Int, point: [Coordinate], for_writing: Bool) -> Bool {
  proved require point.size == @shelves.field_count

  grant = @tracked.get(grant_number) else panic(not_tracked)
  if grant.first.field_count() != point.size { panic(wrong_schema) }
  grant.first.covers(point, for_writing) or grant.kept.any(ticket => {
    @has(ticket) and @shelves.footprint(ticket.seat).covers(point, for_writing)
  })
}
