import cores
import random { Rng }
import sim
import tasks
import ../predlocks { Answer, Conflict, LockTable }
import ../tests/calendar { poll }
import ../tests/threads { Access, Onlooker, Onlookers, Referee, Referees }
import ./box
import ./condition { Condition }
import ./schema { Field, Schema }
import ./wide_world

// The plain version keeps every request in one list, in order, and compares every pair of boxes.
data PlainRequest {
  number: Int,
  footprint: Footprint,
  // For each earlier request that conflicted with it on arrival, the first of its boxes that did.
  rivals: List<(Int, Size)>,
}

// Returns a point for each of the other request's boxes that conflicts with this one of mine.
fn clashes(mine: Footprint, number: Size, other: Footprint) -> List<List<box.Coordinate>> {
  var points = List<List<box.Coordinate>>()
  for theirs in 0..other.box_count() {
    if not (mine.is_write(number) or other.is_write(theirs)) { continue }
    points.push(box.shared_point(mine.box(number), other.box(theirs)) else continue)
  }

  points
}

fn plain_request(number: Int, take footprint: Footprint, live: [PlainRequest]) -> PlainRequest {
  var rivals = List<(Int, Size)>()
  for other in live {
    for at in 0..footprint.box_count() {
      if clashes(footprint, at, other.footprint).is_empty() { continue }
      rivals.push((other.number, at))
      break
    }
  }

  PlainRequest { number, footprint, rivals }
}

// Returns the newest request that's in the way of the first box that has one, and that box.
fn PlainRequest.blocker(self, live: [PlainRequest]) -> (Int, Size)? {
  left = @rivals.filter(((number, _)) => live.any(other => other.number == number))
  copy left.min_by(((number, at)) => (at, -number))
}

fn expect_same_answer(schema: Schema, answer: Answer, request: PlainRequest, live: [PlainRequest]) {
  match answer {
    :granted(grant) => {
      expect grant.number() == request.number and request.blocker(live) is none
    }
    :waiting(wait) => {
      (number, at) = request.blocker(live) else panic("nothing is in its way")
      blocker = live.first_where(other => other.number == number) else panic("it was found there")
      Conflict { blocker: named, is_blocker_waiting, sample } = wait.conflict
      expect wait.number() == request.number and named == number
      expect is_blocker_waiting == (blocker.blocker(live) is not none)
      expect clashes(request.footprint, at, blocker.footprint).has(schema.point_of(sample))
    }
  }
}

// Fills a table, keeps replacing its requests and then empties it, polling a few along the way.
fn expect_same_as_plain(edit rng: Rng, size: Size, next_locks: fn(edit Rng) -> List<Lock>) {
  schema = wide_world.schema()
  var live = List<PlainRequest>(), answers = List<Answer>()
  for number in 1..=size * 3 {
    if number > size {
      leaving = rng.below(live.size)
      _ = live.remove(leaving)
      _ = answers.remove(leaving)
    }

    if number <= size * 2 {
      locks = next_locks(edit rng)
      live.push(plain_request(number, Footprint(schema, locks), live))
      answers.push(predlocks.request(locks))
      expect_same_answer(schema, answers[live.size - 1], live[live.size - 1], live)
    }

    if not live.is_empty() and rng.below(2) == 0 {
      asked = rng.below(live.size)
      answers.insert(asked, poll(answers.remove(asked)))
      expect_same_answer(schema, answers[asked], live[asked], live)
    }
  }
}

with Locks = LockTable(wide_world.schema())

test "grants, blockers and samples agree with a comparison of every pair of boxes" (seed: u32) {
  var rng = random.new(seed)
  percent_anywhere = [0, 10, 60][rng.below(3)]
  expect_same_as_plain(
    edit rng,
    25,
    (edit draw) => wide_world.random_locks(edit draw, percent_anywhere),
  )
}

fn in_region(region: Int, take parts: List<Condition>) -> Condition {
  :all_of([Condition.one_of("region", ["region{region}"])].list() + parts)
}

fn days(edit rng: Rng, count: Int) -> Condition {
  first = rng.below(100)
  :between("day", first, first + count - 1)
}

fn hotels(edit rng: Rng, count: Size) -> Condition {
  :one_of("hotel", List.filled_by(count, _ => "hotel{rng.below(30) * 65}"))
}

// These are the requests of bench/catalog.stet, in a corner of the catalog.
fn catalog_locks(edit rng: Rng) -> List<Lock> {
  region = rng.below(2) * 64
  [
    match rng.below(20) {
      0 => Lock.writing(in_region(region, [
        :one_of("kind", ["kind{rng.below(8)}"]),
        days(edit rng, 30),
      ]))
      1..=4 => Lock.reading(in_region(region, [
        hotels(edit rng, 10),
        :any_of([days(edit rng, 7), days(edit rng, 7)]),
        :at_most("price", rng.below(1_000_000)),
      ]))
      else => Lock.writing(in_region(region, [hotels(edit rng, 1), days(edit rng, 7)]))
    },
  ]
}

test "on a holiday catalog, answers agree with a comparison of every pair of boxes" {
  var rng = random.new(1)
  expect_same_as_plain(edit rng, 100, catalog_locks)
}

test "a queue that overflows into the center agrees with a comparison of every pair of boxes" {
  var rng = random.new(1)
  expect_same_as_plain(edit rng, 60, (edit draw) => {
    day = in_region(1, [:between("day", draw.below(3), 2)])
    [if draw.below(3) == 0 { Lock.reading(day) } else { Lock.writing(day) }]
  })
}

// A job has a bit for each of three regions. The first two share a stripe, so one that has either
// of those and the third is kept in the center.
data Job { regions: Int where 1 <= it <= 7, is_write: Bool, is_impatient: Bool }

type Jobs = List<Job> where it.size <= 5

fn Job.lock(self) -> Lock {
  var names = List<Text>()
  for bit, name in ["region0", "region64", "region1"] {
    if ((@regions >> bit) & 1) == 1 { names.push(name) }
  }

  if @is_write { :writing(:one_of("region", names)) } else { :reading(:one_of("region", names)) }
}

fn Job.access(self) -> Access {
  Access([0, 1, 2].filter(bit => ((@regions >> bit) & 1) == 1), @is_write)
}

// Returns the request's number, and its blocker's if it had to wait.
fn run(job: Job) -> (Int, Int?) {
  var blocker: Int? = none
  grant = match predlocks.request([job.lock()]) {
    :granted(at_once) => at_once
    :waiting(wait) => {
      blocker = wait.conflict.blocker
      if job.is_impatient { return (wait.number(), blocker) }
      wait.until_granted()
    }
  }

  expect Referees.start(grant.number(), job.access())
  Referees.finish(grant.number())
  (grant.number(), blocker)
}

fn expect_turns_taken(jobs: [Job]) {
  results = cores.map(jobs, job => run(job))
  expect results.map(((number, _)) => number).sorted() == List.filled_by(jobs.size, at => at + 1)
  for at, (number, blocker) in results {
    earlier = blocker else continue
    theirs =
      results.find_where(((other, _)) => other == earlier) else panic("nobody has that number")
    expect earlier < number and jobs[at].access().clashes_with(jobs[theirs].access())
  }

  expect predlocks.request([:writing(:all_of([]))]) is :granted(_)
}

test "threads in any shards are numbered with no gaps, and take turns in that order" (jobs: Jobs)
    with Referees = Referee() {
  simulate(only: [], () => expect_turns_taken(jobs))
}

test "threads that all arrive in one stripe, or race one in the center, take turns in order"
    with Referees = Referee() {
  jobs = [1, 1, 1, each(1, 5)].map(regions => Job { regions, is_write: true, is_impatient: false })
  simulate(only: [], () => expect_turns_taken(jobs))
}

test "threads take turns in order while stripes are setting up shelves" (jobs: Jobs)
    with Referees = Referee() {
  simulate(only: [], () => cores.each(2, thread => {
    if thread == 0 { return expect_turns_taken(jobs) }
    for stripe in 0..2 { Locks.count_comparisons(stripe, 1_000_000) }
  }))
}

// A Grant can't leave its thread, so this one is put in the table with no Place to release it.
fn hold_for_good(lock: Lock) {
  :to_stripe(stripe, product) =
    Locks.plan(reference_id, [lock]).route else panic("it's in one region")
  number_for_another(stripe, take_seat(stripe, product)?.serial else panic("the stripe has room"))
}

test "a stripe that's found empty isn't forgotten if a request arrives meanwhile" {
  simulate(only: [], () => {
    predlocks.acquire([writing_regions(1)]).release()
    cores.each(2, thread => {
      if thread == 0 { return hold_for_good(writing_regions(1)) }
      predlocks.acquire([writing_regions(6)], 0s).release()
    })

    expect predlocks.request([writing_regions(5)]) is :waiting(_)
  })
}

test "a waiter that's leaving is never taken for a holder" {
  regions = each(1, 5)
  simulate(only: [], () => {
    holder = predlocks.acquire([writing_regions(1)])
    cores.each(2, _ => {
      :waiting(wait) = predlocks.request([writing_regions(regions)]) else panic("it's held")
      expect wait.conflict.is_blocker_waiting == (wait.conflict.blocker != holder.number())
    })
  })
}

test "a release wakes every reader that sleeps behind it, in a stripe or in the center" {
  regions = each(1, 5)
  start = Clock.monotonic()
  _ = tasks.map_index(4, number => {
    job = Job { regions, is_write: number == 0, is_impatient: false }
    _grant = predlocks.acquire([job.lock()], 1h)
    expect Clock.monotonic() - start == if job.is_write { 0s } else { 1s }
    _ = tasks.sleep(1s)
  })
}

// A thread that has been seated, and then stalls before it has asked for its number.
fn stall(locks: [Lock]) -> Place {
  (table_id, setup, route) = Locks.plan(reference_id, locks).into_parts()
  :to_stripe(stripe, product) = route else panic("it's in one region")
  ticket = take_seat(stripe, product) else panic("the stripe has room")
  Place {
    key: Key { table_id, ticket },
    scope: Scope(setup, :product(product), proof_only(locks)),
    number: 0,
  }
}

fn writing_regions(regions: Int) -> Lock {
  Job { regions, is_write: true, is_impatient: false }.lock()
}

test "a thread that stalls before it has its number holds nobody up, and keeps its place" {
  stalled = stall([writing_regions(1)])
  :waiting(next) = predlocks.request([writing_regions(1)]) else panic("the stalled one came first")
  expect next.number() == 2 and next.conflict.blocker == 1 and not next.conflict.is_blocker_waiting

  (place, obstacle) = settle(stalled)
  expect place.number == 1 and obstacle is none
}

test "a request in the center sees one that has a number, but hasn't told its stripe yet" {
  stalled = stall([writing_regions(1)])
  _ = Locks.issue_number(center_id, stalled.key.ticket.shard, stalled.key.ticket.serial)
  expect predlocks.request([writing_regions(5)]) is :waiting(wait) and wait.conflict.blocker == 1
}

test "a thread that's stopped before it has its number leaves nothing behind" {
  sim.allow_panics(1)
  expect tasks.isolated(() => {
    stalled = stall([writing_regions(1)])
    if stalled.number == 0 { panic("stopped") }
  }) fails tasks.StopReport { .. }

  expect predlocks.request([writing_regions(1)]) is :granted(grant) and grant.number() == 1
}

test "a busy thread gets a setup of its own, and short units of work don't pile theirs up" {
  for _ in 0..review.period { _ = predlocks.request([writing_regions(1)]) }
  expect not Locks.plan(reference_id, []).is_setup_shared

  for _ in 0..100 { tasks.isolated(() => Locks.give_own_setup(reference_id)) }
  expect Locks.plan(reference_id, []).is_setup_shared
}

test "stripes are given up while wide requests are common, and those in them still count" {
  in_stripe = predlocks.acquire([writing_regions(2)])
  for _ in 0..review.period { _ = predlocks.request([writing_regions(5)]) }
  in_center = predlocks.acquire([writing_regions(4)])
  expect in_stripe.place.key.ticket.shard == 0 and in_center.place.key.ticket.shard == center_id
  expect predlocks.request([writing_regions(2)]) is :waiting(wait) and wait.conflict.blocker == 1

  for _ in 0..review.period { _ = predlocks.request([writing_regions(1)]) }
  :waiting(back) = predlocks.request([writing_regions(4)]) else panic("that's held")
  expect back.place.key.ticket.shard == 1 and back.conflict.blocker == in_center.number()
}

fn week(first: Int) -> Condition { :between("day", first, first + 6) }

fn comparisons_so_far() -> Int {
  Locks.search_stripe.calls.sum(call => call.result?.comparison_count else 0)
}

// Every day here has the same bit in a signature. The reads come after the writers' weeks, or in a
// gap between them.
test "reads of every hotel skip most comparisons, even where signatures can't tell days apart" {
  starts = each([20_800, 20_800], [20_800, 21_600])
  names = List.filled_by(20_000, number => "{number}")
  schema = Schema([
    Field { name: "day", domain: :range(0, 2_147_483_647) },
    Field { name: "hotel", domain: :categories(names) },
  ])

  with Locks = LockTable(schema) {
    writers = List.filled_by(10_000, at => {
      stay = Condition.all_of([:one_of("hotel", [names[at]]), week(starts[at % 2] + at % 350)])
      predlocks.acquire([:writing(stay)], 0s)
    })

    for at in 0..100 {
      predlocks.acquire([:reading(week(21_200 + at))], 0s).release()
    }

    settled = comparisons_so_far()
    expect 0 < settled < 60 * writers.size
    for at in 100..350 {
      predlocks.acquire([:reading(week(21_200 + at))], 0s).release()
    }

    expect comparisons_so_far() == settled

    expect predlocks.request([:reading(:exactly("day", 20_800))]) is :waiting(wait)
      and wait.conflict.blocker == 9801
  }
}

test "a growth sees a thread that has stalled in mid request" {
  var grant = predlocks.acquire([writing_regions(1)])
  stalled = stall([writing_regions(1)])
  if each(false, true) {
    _ = Locks.issue_number(center_id, stalled.key.ticket.shard, stalled.key.ticket.serial)
  }

  // It wants only what the grant has, so it's excused.
  expect grant.request_growth([writing_regions(7)]) is :granted
  expect settle(stalled).1?.grant_number == grant.number()
}

test "a stalled thread is part of a circle if it has its number, and otherwise comes after the growth" {
  var grant = predlocks.acquire([writing_regions(1)])
  stalled = stall([writing_regions(3)])
  if each(false, true) {
    _ = Locks.issue_number(center_id, stalled.key.ticket.shard, stalled.key.ticket.serial)
    expect grant.request_growth([writing_regions(2)]) fails Deadlock { .. }
    expect settle(stalled).0.number == 2
  } else {
    expect grant.request_growth([writing_regions(2)]) is :granted
    expect settle(stalled).0.number == 3
  }
}

// A thread that has put a growth in line, and then stalls before it has decided on it.
fn stall_growth(edit grant: predlocks.Grant, lock: Lock) {
  _ = grant.request_growth([])
  footprint = Frozen.of(Footprint(wide_world.schema(), [lock]))
  _ = Locks.propose_growth(
    center_id,
    grant.number(),
    Errand { footprint, stripes: every_stripe },
    footprint,
  )
}

test "nobody is told of a growth that's going to be refused, even if its thread stalls" {
  var a = predlocks.acquire([writing_regions(1)]), b = predlocks.acquire([writing_regions(2)])
  _waiting = a.request_growth([writing_regions(2)])
  stall_growth(edit b, writing_regions(5))
  expect predlocks.request([writing_regions(4)]) is :granted(_)
  expect Locks.take_refusal(center_id, b.number()) is some(links) and links.size == 2
}

test "a growth isn't refused on account of a stalled one that's going to be" {
  var a = predlocks.acquire([writing_regions(1)]), b = predlocks.acquire([writing_regions(2)])
  var c = predlocks.acquire([writing_regions(4)])
  _waiting = a.request_growth([writing_regions(2)])
  stall_growth(edit b, writing_regions(5))
  expect c.request_growth([writing_regions(2)]) is :waiting(_)
}

test "of two growths that close a circle, the later is refused, even if the earlier has stalled" {
  var a = predlocks.acquire([writing_regions(1)]), b = predlocks.acquire([writing_regions(2)])
  stall_growth(edit a, writing_regions(2))
  expect b.request_growth([writing_regions(1)]) fails Deadlock { .. }
  expect Locks.take_refusal(center_id, a.number()) is none
}

// A grant in the center, whose growth is waiting, proposes to give everything back and then stalls.
fn stall_renewal(grant: predlocks.Grant) {
  (growth, footprint) = Locks.asked_for(center_id, grant.number()) else panic("it has a growth")
  named = Frozen.of(Footprint(wide_world.schema(), []))
  narrowing = Narrowing { first: grant.place.key.ticket, named }
  _ = Locks.propose_renewal(
    center_id,
    growth,
    Errand { footprint, stripes: every_stripe },
    narrowing,
  )
}

fn writing_day(day: Int) -> Lock { :writing(:exactly("day", day)) }

test "a stalled narrowing holds nobody up, and a later growth that closes its circle is refused" {
  var a = predlocks.acquire([writing_day(1)]), b = predlocks.acquire([writing_day(2)])
  _holder = predlocks.acquire([writing_day(3)])
  _both = predlocks.request([writing_day(1), writing_day(2)])
  _growth = a.request_growth([writing_day(1), writing_day(3), writing_day(4)])
  stall_renewal(a)
  expect b.request_growth([writing_day(4)]) fails Deadlock { .. }
  expect Locks.proposal(center_id, a.number()) is none
  expect Locks.take_refusal(center_id, a.number()) is none
}

test "a narrowing is refused for an earlier growth that closes its circle, even if that has stalled" {
  var a = predlocks.acquire([writing_day(1)]), b = predlocks.acquire([writing_day(2)])
  _holder = predlocks.acquire([writing_day(3)])
  _both = predlocks.request([writing_day(1), writing_day(2)])
  _growth = a.request_growth([writing_day(1), writing_day(3), writing_day(4)])
  stall_growth(edit b, writing_day(4))
  expect a.narrow([]) fails Deadlock { .. }
  expect Locks.take_refusal(center_id, b.number()) is none
}

data GrowingJob { first: Job, more: Job }

type GrowingJobs = List<GrowingJob> where it.size <= 4

// A thread that's refused lets go, and asks for everything at once.
fn run_growing(job: GrowingJob) {
  var grant = predlocks.acquire([job.first.lock()])
  expect Onlookers.add(grant.number(), job.first.access())
  grant.grow([job.more.lock()], if job.more.is_impatient { 0s } else { forever }) catch failure {
    Onlookers.forget(grant.number())
    if failure is predlocks.GaveUp(_) and job.more.is_impatient { return }

    expect failure is Deadlock(refusal) and refusal.circle[0].waiter == grant.number()
    grant.release()
    grant = predlocks.acquire([job.first.lock(), job.more.lock()])
    expect Onlookers.add(grant.number(), job.first.access())
  }

  expect Onlookers.add(grant.number(), job.more.access())
  Onlookers.forget(grant.number())
}

test "threads that grow never clash, and never wait for good" (jobs: GrowingJobs)
    with Onlookers = Onlooker() {
  simulate(only: [], () => {
    cores.each(jobs.size, at => run_growing(jobs[at]))
    expect predlocks.request([:writing(:all_of([]))]) is :granted(_)
  })
}
