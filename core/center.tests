import random { Rng }
import ./schema { Field }
import ./signature { every_stripe }
import ./small_world { is_written }

// The plain version knows a request as the records that it covers, by their places in a list of
// all records.
data PlainRequest {
  ticket: Ticket,
  locks: List<Lock>,
  locked: Set<Int>,
  written: Set<Int>,
  // The numbers of the earlier requests that conflicted with it when it arrived.
  rivals: Set<Int> = Set(),
}

fn plain_request(ticket: Ticket, locks: [Lock], records: [Record]) -> PlainRequest {
  var request = PlainRequest { ticket, locks: copy locks, locked: Set(), written: Set() }
  for place, record in records {
    if small_world.is_locked(record, locks) { request.locked.add(place) }
    if is_written(record, locks) { request.written.add(place) }
  }

  request
}

fn conflict(a: PlainRequest, b: PlainRequest) -> Bool {
  a.written.has_any(b.locked) or b.written.has_any(a.locked)
}

fn must_wait(request: PlainRequest, live: [PlainRequest]) -> Bool {
  live.any(other => request.rivals.has(other.ticket.serial))
}

fn Center.add_locks(edit self, schema: Schema, locks: [Lock]) -> Ticket {
  @add(Errand { footprint: Frozen.of(Footprint(schema, locks)), stripes: every_stripe }).0
}

fn Center.is_granted(edit self, ticket: Ticket) -> Bool {
  @inspect(ticket) is some(Inspection { obstacle: none, errand: none, .. })
}

// Releases a request, and returns those that this lets in, in order. It asks a copy, since asking
// makes waiters look again, and they have to be right however long it is since anybody did.
fn Center.let_in_by(edit self, leaving: Ticket) -> List<Ticket> {
  var before = copy self
  @release(leaving)
  var after = copy self, granted = List<Ticket>()
  for seat, request in @requests {
    ticket = Ticket { shard: center_id, seat: u32(seat), serial: request.number else continue }
    if after.is_granted(ticket) and not before.is_granted(ticket) { granted.push(ticket) }
  }

  granted.sorted_by(ticket => ticket.serial)
}

fn expect_same_state(edit center: Center, schema: Schema, live: [PlainRequest]) {
  for request in live {
    expect center.is_granted(request.ticket) == not must_wait(request, live)
    expect (center.obstacle(request.ticket) is not none) == must_wait(request, live)

    obstacle = center.obstacle(request.ticket) else continue
    blocker = live.first_where(other => other.ticket == obstacle.blocker) else panic("it's gone")
    expect blocker.ticket.serial < request.ticket.serial
    expect obstacle.is_blocker_waiting == must_wait(blocker, live)

    sample = schema.record_at(obstacle.point)
    expect schema.point_of(sample) succeeds
    expect small_world.is_locked(sample, request.locks)
      and small_world.is_locked(sample, blocker.locks)
    expect is_written(sample, request.locks) or is_written(sample, blocker.locks)
  }
}

// This doesn't rely on the rule for waiting, but looks for the harm that the rule should prevent.
fn expect_no_harm(edit center: Center, records: [Record], live: [PlainRequest]) {
  holders = live.filter(request => center.is_granted(request.ticket))
  for place in 0..records.size {
    if holders.any(holder => holder.written.has(place)) {
      expect holders.count(holder => holder.locked.has(place)) == 1
    }
  }

  expect live.is_empty() or not holders.is_empty()
}

test "grants, waits and samples agree with a version that tries every record" (seed: u32) {
  schema = small_world.schema()
  records = small_world.all_records()
  var rng = random.new(seed), center = Center(schema), live = List<PlainRequest>()
  for (steps, percent_requests) in [(50, 80), (80, 15)] {
    for _ in 0..steps {
      if rng.below(100) < percent_requests {
        locks = small_world.random_locks(edit rng)
        var request = plain_request(center.add_locks(schema, locks), locks, records)
        for other in live {
          if conflict(request, other) { request.rivals.add(other.ticket.serial) }
        }

        live.push(request)
      } else if not live.is_empty() {
        waiting = live.filter_map(each => if must_wait(each, live) { each.ticket } else { none })
        leaving = live.remove(rng.below(live.size))
        let_in = live.filter(each => waiting.has(each.ticket) and not must_wait(each, live))
        expect center.let_in_by(leaving.ticket) == let_in.map(each => each.ticket)
      }

      var asked = copy center
      expect_same_state(edit asked, schema, live)
      expect_no_harm(edit asked, records, live)
      if rng.below(4) == 0 { center = asked }
    }
  }
}

fn calendar() -> Schema { Schema([Field { name: "day", domain: :range(1, 365) }]) }

fn Center.write_days(edit self, first: Int, last: Int) -> Ticket {
  @add_locks(calendar(), [:writing(:between("day", first, last))])
}

fn Center.read_days(edit self, first: Int, last: Int) -> Ticket {
  @add_locks(calendar(), [:reading(:between("day", first, last))])
}

test "a reader doesn't overtake a waiting writer, but an unrelated request does" {
  var center = Center(calendar())
  holder = center.read_days(1, 10)
  writer = center.write_days(10, 20)
  reader = center.read_days(20, 30)
  unrelated = center.write_days(31, 40)
  expect center.is_granted(unrelated)
  expect center.obstacle(reader) is some(obstacle)
    and obstacle.blocker == writer
    and obstacle.is_blocker_waiting == true

  expect center.let_in_by(holder) == [writer]
  expect center.let_in_by(writer) == [reader]
}

test "a waiter that gives up lets in only those that it alone held back" {
  var center = Center(calendar())
  holder = center.write_days(1, 10)
  quitter = center.write_days(10, 20)
  behind_both = center.read_days(10, 20)
  behind_quitter = center.read_days(20, 20)
  expect center.let_in_by(quitter) == [behind_quitter]
  expect center.let_in_by(holder) == [behind_both]
}

test "a second release doesn't free whoever has the seat now" {
  var center = Center(calendar())
  first = center.write_days(1, 1)
  center.release(first)
  second = center.write_days(1, 1)
  third = center.write_days(1, 1)
  expect second.seat == first.seat and center.let_in_by(first).is_empty()
  expect center.is_granted(second) and not center.is_granted(third)
  expect not center.is_granted(first)
}

// If they all watched the holder, each release would wake the whole queue.
test "a waiter watches the newest request in its way, whether that reads or writes" {
  var center = Center(calendar())
  var ahead = center.write_days(1, 1)
  for place in 0..60 {
    waiter = if place % 3 == 0 { center.read_days(1, 1) } else { center.write_days(1, 1) }
    expect center.obstacle(waiter)?.blocker == ahead
    ahead = waiter
  }
}

test "an arrival in a stripe gets one number, however many threads ask for it" {
  var center = Center(calendar())
  expect center.issue_number(5, 1) == Numbering { number: 1, is_center_empty: true }
  expect center.write_days(1, 1).serial == 2
  expect center.issue_number(5, 1) == Numbering { number: 1, is_center_empty: false }
  expect center.issue_number(5, 2)?.number == 3
  expect center.issue_number(5, 1) is none and center.issue_number(6, 1)?.number == 4
}

test "a stripe is forgotten only if nobody has arrived since it was found empty" {
  var center = Center(calendar())
  _ = center.issue_number(5, 2)
  center.forget_stripe(5, 1)
  expect center.inspect(center.write_days(1, 1))?.errand?.stripes == 1 << 5
  center.forget_stripe(5, 2)
  expect center.is_granted(center.write_days(2, 2))
}

fn Center.offer_growth(edit self, grant: Ticket, lock: Lock) -> Proposal {
  footprint = Frozen.of(Footprint(calendar(), [lock]))
  @propose_growth(grant.serial, Errand { footprint, stripes: 0 }, footprint)
}

fn admission(grant: Ticket) -> Verdict {
  :admitted(Frozen.of(Set.of([grant.serial])), every_stripe)
}

fn Center.grow(edit self, grant: Ticket, lock: Lock) -> Ticket {
  proposal = @offer_growth(grant, lock)
  @decide(grant.serial, proposal.turn, admission(grant))
  proposal.growth
}

fn Center.start_reader(edit self, first: Int, last: Int) -> Ticket {
  grant = @read_days(first, last)
  @start_tracking(grant.serial, Frozen.of(Footprint(calendar(), [
    :reading(:between("day", first, last)),
  ])))
  grant
}

test "a growth never waits for one that it excuses, but others wait for both" {
  var center = Center(calendar())
  (first, excused, last) =
    (center.read_days(1, 1), center.start_reader(1, 1), center.read_days(1, 1))
  writer = center.grow(excused, :writing(:between("day", 1, 2)))
  behind = center.write_days(1, 1)
  expect center.let_in_by(last).is_empty() and center.obstacle(writer)?.blocker == first
  expect center.let_in_by(first) == [writer]
  expect center.let_in_by(writer).is_empty() and center.let_in_by(excused) == [behind]
}

test "only the first verdict on a growth counts" {
  var center = Center(calendar())
  grant = center.start_reader(1, 1)
  admitted = center.offer_growth(grant, :writing(:exactly("day", 1)))
  center.decide(grant.serial, admitted.turn, admission(grant))
  center.decide(grant.serial, admitted.turn, :refused([]))
  expect center.is_granted(admitted.growth) and center.take_refusal(grant.serial) is none

  center.release(admitted.growth)
  refused = center.offer_growth(grant, :writing(:exactly("day", 1)))
  center.decide(grant.serial, refused.turn, :refused([]))
  center.decide(grant.serial, refused.turn, admission(grant))
  expect not center.has(refused.growth) and center.take_refusal(grant.serial) is not none
}

test "a verdict does nothing for a growth that has left, or for whoever has its seat now" {
  var center = Center(calendar())
  grant = center.start_reader(1, 1)
  proposal = center.offer_growth(grant, :writing(:exactly("day", 1)))
  center.release(proposal.growth)
  stranger = center.write_days(1, 1)
  center.decide(grant.serial, proposal.turn, each(admission(grant), :refused([])))
  expect stranger.seat == proposal.growth.seat and center.take_refusal(grant.serial) is none
  expect center.obstacle(stranger)?.blocker == grant
}

test "a growth goes by its grant's number, and leaves with the grant's other growths" {
  var center = Center(calendar())
  grant = center.start_reader(1, 1)
  kept = center.grow(grant, :writing(:exactly("day", 1)))
  center.keep_growth(grant.serial)
  expect center.waiting_growth(grant.serial) is none
  expect center.is_granted(kept) and center.cutoff(kept).excused is none

  _holder = center.write_days(2, 2)
  dropped = center.grow(grant, :writing(:exactly("day", 2)))
  center.release(dropped)
  stranger = center.write_days(9, 9)
  expect stranger.seat == dropped.seat and center.waiting_growth(grant.serial) is none

  waiting = center.grow(grant, :writing(:between("day", 2, 3)))
  expect center.waiting_growth(grant.serial) == waiting
  behind = [center.read_days(1, 1), center.read_days(3, 3)]
  expect center.obstacle(behind[0]) is some(first)
    and first.blocker == kept
    and first.grant_number == 1
  expect center.obstacle(behind[1])?.grant_number == 1

  center.stop_tracking(grant.serial)
  expect behind.all(reader => center.is_granted(reader))
  expect center.has(stranger) and center.has(grant) and center.tracked.is_empty()
}

test "a grant that waits for more of a record is said to hold it, if what it has is in the way" {
  var center = Center(calendar())
  grant = center.start_reader(1, 1)
  _ = center.grow(grant, :writing(:exactly("day", 2)))
  center.keep_growth(grant.serial)
  _reader = center.read_days(1, 1)
  _ = center.grow(grant, :writing(:between("day", 1, 3)))

  for (day, is_write, is_waiting) in [
    (1, false, true),
    (1, true, false),
    (2, false, false),
    (3, true, true),
  ] {
    asker = if is_write { center.write_days(day, day) } else { center.read_days(day, day) }
    expect center.obstacle(asker) is some(found)
      and found.grant_number == 1
      and found.is_blocker_waiting == is_waiting
    center.release(asker)
  }
}

fn writing_days(first: Int, last: Int) -> Frozen<Footprint> {
  Frozen.of(Footprint(calendar(), [:writing(:between("day", first, last))]))
}

test "a waiter forgets a blocker that has been narrowed, even if that stays in its way" {
  var center = Center(calendar())
  grant = center.write_days(1, 9)
  center.start_tracking(grant.serial, writing_days(1, 9))
  (freed, still) = (center.read_days(1, 1), center.read_days(1, 9))
  seen = try center.obstacle(still)

  center.narrow(grant, writing_days(5, 9))
  expect not center.is_unchanged(grant, seen.blocker_revision)
  expect center.is_granted(freed) and center.is_granted(grant)
  expect center.obstacle(still)?.point == [Coordinate { position: 5, bit: 0 }]
}

test "a narrowing merges a grant's growths into its first part" {
  var center = Center(calendar())
  grant = center.start_reader(1, 1)
  kept = center.grow(grant, :writing(:between("day", 2, 3)))
  center.keep_growth(grant.serial)
  (freed, still) = (center.read_days(2, 2), center.read_days(3, 3))

  center.narrow(grant, writing_days(3, 3))
  expect not center.has(kept) and center.is_granted(freed)
  expect center.let_in_by(grant) == [still]
}

test "a request that was clear in the center looks again when a grant is moved there" {
  var center = Center(calendar())
  number = (try center.issue_number(5, 1)).number
  center.start_tracking(number, writing_days(1, 9))
  (reader, unrelated) = (center.read_days(9, 10), center.read_days(10, 10))
  expect center.obstacle(reader) is none

  moved = center.take_over(number)
  expect center.obstacle(reader)?.blocker == moved and center.obstacle(unrelated) is none
  center.release(moved)
  expect center.obstacle(reader) is none
}

test "everyone looks again when a grant moved to the center crosses too many boxes to list" {
  var center = Center(calendar())
  number = (try center.issue_number(5, 1)).number
  days = Footprint(calendar(), List.filled_by(30, at => :writing(:exactly("day", at * 2 + 1))))
  center.start_tracking(number, Frozen.of(days))
  crossing = List.filled_by(5, _ => center.read_days(1, 50))
  (last, unrelated) = (center.read_days(59, 59), center.read_days(60, 60))

  moved = center.take_over(number)
  expect crossing.all(reader => center.obstacle(reader)?.blocker == moved)
  expect center.obstacle(last)?.blocker == moved and center.obstacle(unrelated) is none
}

// The grant has days 1 to 9, and a growth that waits for day 20. It proposes to give them all back,
// and have the growth want day 5 too. This returns the grant, the growth and the proposal's turn.
fn Center.start_renewal(edit self) -> (Ticket, Ticket, Int) {
  first = @start_reader(1, 9)
  _holder = @write_days(20, 20)
  growth = @grow(first, :writing(:exactly("day", 20)))
  offer = Errand { footprint: writing_days(5, 20), stripes: 1 << 5 }
  proposal = @propose_renewal(growth, offer, Narrowing { first, named: writing_days(9, 8) })
  (first, growth, proposal.turn)
}

test "a search of the stripes for a growth's old boxes doesn't count for its new ones" {
  var center = Center(calendar())
  _ = center.issue_number(5, 1)
  (grant, growth, turn) = center.start_renewal()
  earlier = try center.inspect(growth)
  center.decide(grant.serial, turn, admission(grant))
  expect center.advance(growth, earlier.revision, 0, 1)

  later = try center.inspect(growth)
  expect later.errand?.stripes == 1 << 5
  expect center.advance(growth, later.revision, 0, 1) and center.inspect(growth)?.errand is none
}

test "only the first verdict on a renewal counts, and none counts for the next one" {
  var center = Center(calendar())
  (grant, _, turn) = center.start_renewal()
  renewal = try center.proposal(grant.serial)
  center.decide(grant.serial, turn, :refused([]))
  expect center.take_refusal(grant.serial) is not none

  next = center.propose_renewal(renewal.growth, renewal.offer, try renewal.narrowing).turn
  center.decide(grant.serial, turn, admission(grant))
  expect center.is_unchanged(grant, 0)

  center.decide(grant.serial, next, admission(grant))
  center.decide(grant.serial, next, :refused([]))
  expect not center.is_unchanged(grant, 0) and center.take_refusal(grant.serial) is none
}

test "a narrowing isn't refused on account of a growth that has left" {
  var center = Center(calendar())
  (grant, growth, turn) = center.start_renewal()
  center.release(growth)
  center.decide(grant.serial, turn, :refused([]))
  expect center.take_refusal(grant.serial) is none
  expect center.is_granted(center.write_days(1, 9))
}

test "a search for a circle sees a growth as of its own turn" {
  var center = Center(calendar())
  (grant, _, turn) = center.start_renewal()
  (earlier, later) =
    (Horizon { turn: turn - 1, revision: 0 }, Horizon { turn: turn + 1, revision: 0 })
  expect center.growth_seen_from(grant.serial, earlier) is :waiting(_)
  expect center.growth_seen_from(grant.serial, later) is :undecided(proposal)
    and proposal.turn == turn

  center.decide(grant.serial, turn, admission(grant))
  expect center.growth_seen_from(grant.serial, earlier) is :later
  expect center.growth_seen_from(grant.serial, later) is :just_renewed
  again = Horizon { ..later, revision: center.last_revision }
  expect center.growth_seen_from(grant.serial, again) is :waiting(_)
}
