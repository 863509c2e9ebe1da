// Sizes at which a growth mustn't take time for each pair of requests, or for all that's held.

import predlocks {
  Condition, Deadlock, Field, Grant, Growth, Lock, LockTable, Locks, Record, Schema,
}

const count = 10_000

fn with_id(id: Int) -> Record { Record([("id", :number(id))]) }

fn writing(first: Int, last: Int) -> Lock { :writing(:between("id", first, last)) }

fn hold(id: Int) -> Grant { predlocks.acquire([writing(id, id)], 0s) }

fn expect_within(limit: Duration, name: Str, start: MonotonicTime) {
  time = Clock.monotonic() - start
  Console.print("{name}: {time.ms()} ms")
  if time >= limit { panic("{name} took {time}") }
}

fn expect_wait(edit grant: Grant, lock: Lock) -> Growth {
  :waiting(growth) = grant.request_growth([lock]) else panic("it should have had to wait")
  growth
}

// Returns the number of steps in the circle.
fn expect_refusal(edit grant: Grant, lock: Lock) -> Int {
  grant.grow([lock], 0s) catch Deadlock(refusal) { return refusal.circle.size }
  panic("it should have been refused")
}

// Every waiter has id 1, and so waits for each one before it. Somebody waits for B too.
fn behind_a_queue(waiter: fn(Int) -> Lock) {
  var a = hold(1), b = predlocks.acquire([writing(999_998, 999_999)], 0s)
  _queue = List.filled_by(count, place => predlocks.request([waiter(place)]))
  _behind_b = predlocks.request([writing(999_999, 1_000_000)])

  var start = Clock.monotonic()
  _growth = expect_wait(edit b, writing(1, 1))
  expect_within(1s, "a wait behind a queue", start)

  start = Clock.monotonic()
  if expect_refusal(edit a, writing(999_998, 999_998)) != 2 { panic("A and B are a circle") }
  expect_within(1s, "a refusal behind a queue", start)
}

fn the_tickets_case() {
  var a = hold(1), b = hold(2)
  _queue = List.filled_by(count, _ => predlocks.request([writing(1, 1)]))

  var start = Clock.monotonic()
  _growth = expect_wait(edit b, writing(1, 1))
  expect_within(1s, "B's wait", start)

  start = Clock.monotonic()
  _ = expect_refusal(edit a, writing(2, 2))
  expect_within(1s, "A's refusal", start)

  start = Clock.monotonic()
  var c = hold(10)
  for step in 1..=count {
    id = 10 + step * 2
    c.grow([writing(id, id)], 0s)
    c.check_write(with_id(id))
  }

  expect_within(2s, "C's growths", start)
  c.check_write(with_id(11)) catch predlocks.Denial(_) { return }
  panic("an odd id was allowed")
}

fn many_growths(name: Str, first: Lock, next: fn(Int) -> Lock) {
  var grant = predlocks.acquire([first], 0s)
  _queue = List.filled_by(count, _ => predlocks.request([writing(1, 1)]))
  start = Clock.monotonic()
  for step in 2..=count { grant.grow([next(step)], 0s) }
  grant.release()
  expect_within(2s, name, start)
}

// Each grant grows to wait for the one before, and the first closes the circle.
fn long_circle() {
  start = Clock.monotonic()
  var grants = List.filled_by(count, at => hold(at + 1)), growths = List<Growth>()
  for at in 1..count { growths.push(expect_wait(edit grants[at], writing(at, at))) }
  if expect_refusal(edit grants[0], writing(count, count)) != count { panic("they're all in it") }
  expect_within(2s, "a long circle", start)
}

fn queue_of_growths() {
  start = Clock.monotonic()
  var grants = List.filled_by(count, at => hold(at + 1)), growths = List<Growth>()
  for at in 1..count { growths.push(expect_wait(edit grants[at], writing(1, 1))) }
  expect_within(2s, "a queue of growths", start)
}

fn many_readers_with_a_queue_behind() {
  var readers = List.filled_by(count, _ => predlocks.acquire([:reading(:exactly("id", 1))], 0s))
  _queue = List.filled_by(count, _ => predlocks.request([writing(1, 1)]))
  start = Clock.monotonic()
  for at in 0..count { readers[at].grow([writing(at + 2, at + 2)], 0s) }
  expect_within(2s, "growths of many readers", start)
}

// Each holder in turn is what the growth waits for, and then a second one has nothing new.
fn wide_growth_behind_many_holders() {
  var grant = hold(1), holders = Deque<Grant>()
  _behind = predlocks.request([writing(1, 1)])
  for at in 1..=count * 10 { holders.push_back(hold(at * 2)) }

  start = Clock.monotonic()
  even_ids = Lock.writing(:any_of(List.filled_by(count * 10, at => :exactly("id", at * 2 + 2))))
  var answer = grant.request_growth([even_ids])
  while holders.pop_front() is some(holder) {
    :waiting(growth) = take answer else panic("it was granted over a holder")
    if growth.conflict.blocker != holder.number() { panic("that isn't the first id's holder") }
    holder.release()
    answer = growth.poll(edit grant)
  }

  grant.check_update(with_id(1), with_id(count * 20))
  grant.grow([even_ids], 0s)
  expect_within(10s, "a wide growth", start)
}

fn many_growths_that_wait() {
  start = Clock.monotonic()
  var grant = hold(1)
  for step in 1..=count {
    holder = hold(step * 2)
    growth = expect_wait(edit grant, writing(step * 2, step * 2))
    holder.release()
    growth.until_granted(edit grant, 0s)
  }

  expect_within(2s, "growths that each wait", start)
}

// What's new here has 100 gaps in each of five fields, and a waiter that overlaps none of it.
fn over_many_gaps() {
  fields: List<Text> = ["a", "b", "c", "d", "e"]
  with Locks = LockTable(Schema(fields.map(name => Field { name, domain: :range(0, 1000) }))) {
    slabs = fields.flat_map(field => List.filled_by(100, at => Condition.exactly(field, at * 2)))
    var grant = predlocks.acquire([:reading(:any_of(slabs))], 0s)
    _waiters = slabs.map(slab => predlocks.request([:writing(slab)]))
    start = Clock.monotonic()
    grant.grow([:reading(:all_of([]))], 0s)
    expect_within(2s, "a growth over many gaps", start)
  }
}

fn main() {
  with Locks = LockTable(Schema([Field { name: "id", domain: :range(1, 1_000_000) }])) {
    the_tickets_case()
    behind_a_queue(place => writing(1, 1 + place))
    behind_a_queue(place => writing(1, count - place))
    many_growths("a range that gets wider", writing(1, 1), step => writing(1, step))
    many_growths("a reader that writes each id", :reading(:all_of([])), step => writing(step, step))
    many_readers_with_a_queue_behind()
    wide_growth_behind_many_holders()
    many_growths_that_wait()
    long_circle()
    queue_of_growths()
  }

  over_many_gaps()
}
