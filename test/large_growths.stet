// Sizes at which a growth mustn't take time for each pair of requests, or for all that's held.

import predlocks { Condition, Field, Grant, Growth, Lock, LockTable, Locks, Schema }
import ./helpers/calls { circle_of, expect_growth_to_wait, expect_within, hold }
import ./helpers/ids { even, schema_of, with_id, writing }

const count = 10_000

fn hold_id(id: Int) -> Grant { hold(writing(id, id)) }

fn expect_refusal(edit grant: Grant, lock: Lock, step_count: Int) {
  circle = circle_of(() => grant.grow([lock], 0s))
  if circle.size != step_count {
    panic("the circle has {circle.size} steps, and not {step_count}")
  }
}

// Every waiter has id 1, and so waits for each one before it. Somebody waits for B too.
fn behind_a_queue(waiter: fn(Int) -> Lock) {
  var a = hold_id(1), b = predlocks.acquire([writing(999_998, 999_999)], 0s)
  _queue = List.filled_by(count, place => predlocks.request([waiter(place)]))
  _behind_b = predlocks.request([writing(999_999, 1_000_000)])

  _growth = expect_within(1s, "a wait behind a queue of ranges", () => {
    expect_growth_to_wait(edit b, writing(1, 1))
  })

  expect_within(1s, "a refusal behind a queue of ranges", () => {
    expect_refusal(edit a, writing(999_998, 999_998), step_count: 2)
  })
}

fn beside_a_queue_for_one_id() {
  var a = hold_id(1), b = hold_id(2)
  _queue = List.filled_by(count, _ => predlocks.request([writing(1, 1)]))
  _growth = expect_within(1s, "a wait behind a queue for one id", () => {
    expect_growth_to_wait(edit b, writing(1, 1))
  })

  expect_within(1s, "a refusal behind a queue for one id", () => {
    expect_refusal(edit a, writing(2, 2), step_count: 2)
  })

  var c = hold_id(10)
  expect_within(2s, "growths beside a queue for one id", () => {
    for step in 1..=count {
      id = 10 + step * 2
      c.grow([writing(id, id)], 0s)
      c.check_write(with_id(id))
    }
  })

  c.check_write(with_id(11)) catch predlocks.Denial(_) { return }
  panic("an odd id was allowed")
}

fn many_growths(name: Str, first: Lock, next: fn(Int) -> Lock) {
  var held: Grant? = predlocks.acquire([first], 0s)
  _queue = List.filled_by(count, _ => predlocks.request([writing(1, 1)]))
  expect_within(2s, name, () => {
    var grant = held.take() else panic("it's timed once")
    for step in 2..=count { grant.grow([next(step)], 0s) }
    grant.release()
  })
}

// Each grant grows to wait for the one before, and the first closes the circle.
fn long_circle() {
  expect_within(2s, "a long circle", () => {
    var grants = List.filled_by(count, at => hold_id(at + 1)), growths = List<Growth>()
    for at in 1..count {
      growths.push(expect_growth_to_wait(edit grants[at], writing(at, at)))
    }

    expect_refusal(edit grants[0], writing(count, count), step_count: count)
  })
}

fn queue_of_growths() {
  expect_within(2s, "a queue of growths", () => {
    var grants = List.filled_by(count, at => hold_id(at + 1)), growths = List<Growth>()
    for at in 1..count {
      growths.push(expect_growth_to_wait(edit grants[at], writing(1, 1)))
    }
  })
}

fn many_readers_with_a_queue_behind() {
  var readers = List.filled_by(count, _ => predlocks.acquire([:reading(:exactly("id", 1))], 0s))
  _queue = List.filled_by(count, _ => predlocks.request([writing(1, 1)]))
  expect_within(2s, "growths of many readers", () => {
    for at in 0..count { readers[at].grow([writing(at + 2, at + 2)], 0s) }
  })
}

// Each holder in turn is what the growth waits for, and then a second one has nothing new.
fn wide_growth_behind_many_holders() {
  var grant = hold_id(1), holders = Deque<Grant>()
  _behind = predlocks.request([writing(1, 1)])
  for at in 1..=count * 10 { holders.push_back(hold_id(at * 2)) }

  expect_within(10s, "a wide growth", () => {
    even_ids = Lock.writing(even("id", count * 10))
    var answer = grant.request_growth([even_ids])
    while holders.pop_front() is some(holder) {
      :waiting(growth) = take answer else panic("it was granted over a holder")
      if growth.conflict.blocker != holder.number() { panic("that isn't the first id's holder") }
      holder.release()
      answer = growth.poll(edit grant)
    }

    grant.check_update(with_id(1), with_id(count * 20))
    grant.grow([even_ids], 0s)
  })
}

fn many_growths_that_wait() {
  expect_within(2s, "growths that each wait", () => {
    var grant = hold_id(1)
    for step in 1..=count {
      holder = hold_id(step * 2)
      growth = expect_growth_to_wait(edit grant, writing(step * 2, step * 2))
      holder.release()
      growth.until_granted(edit grant, 0s)
    }
  })
}

// What's new here has 100 gaps in each of five fields, and a waiter that overlaps none of it.
fn over_many_gaps() {
  fields: List<Text> = ["a", "b", "c", "d", "e"]
  with Locks = LockTable(Schema(fields.map(name => Field { name, domain: :range(0, 1000) }))) {
    slabs = fields.flat_map(field => List.filled_by(100, at => Condition.exactly(field, at * 2)))
    var grant = predlocks.acquire([:reading(:any_of(slabs))], 0s)
    _waiters = slabs.map(slab => predlocks.request([:writing(slab)]))
    expect_within(2s, "a growth over many gaps", () => { grant.grow([:reading(:all_of([]))], 0s) })
  }
}

fn main() {
  with Locks = LockTable(schema_of(["id"])) {
    beside_a_queue_for_one_id()
    behind_a_queue(place => writing(1, 1 + place))
    behind_a_queue(place => writing(1, count - place))
    many_growths("a range that gets wider", writing(1, 1), step => writing(1, step))
    many_growths("a reader that writes each id", :reading(:all_of([])), step => writing(step, step))
    many_readers_with_a_queue_behind()
    wide_growth_behind_many_holders()
    many_growths_that_wait()
    long_circle()
    queue_of_growths()
  }

  over_many_gaps()
}
