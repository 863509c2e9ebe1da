// Sizes at which a narrowing mustn't take time for each waiter, or for each earlier growth.

import predlocks { Conflict, Grant, LockTable, Locks, Wait }
import ./helpers/calls { expect_wait, expect_within }
import ./helpers/ids { even, schema_of, with_id, writing }

const count = 10_000

fn expect_held(take wait: Wait, grant: Grant, id: Int) -> Wait {
  :waiting(still) = wait.poll() else panic("id {id} wasn't given back")
  expected = Conflict { blocker: grant.number(), is_blocker_waiting: false, sample: with_id(id) }
  if still.conflict != expected { panic("it was told that {still.conflict}") }
  still
}

// The grant has every id up to the count, and gives them back to their waiters one at a time.
fn give_back_each(name: Str, take grant: Grant) {
  var waits = Deque<Wait>(), granted = List<Grant>()
  last = expect_within(2s, name, () => {
    for id in 1..count { waits.push_back(expect_wait(writing(id, id))) }
    for_last_id = expect_wait(writing(count, count))
    for id in 1..count {
      grant.narrow([writing(id + 1, count)])
      granted.push((waits.pop_front() else panic("each id has a waiter")).until_granted(0s))
    }

    for_last_id
  })

  _still = expect_held(last, grant, count)
}

fn grown_one_at_a_time() -> Grant {
  var grant = predlocks.acquire([writing(1, 1)], 0s)
  for id in 2..=count { grant.grow([writing(id, id)], 0s) }
  grant
}

fn with_a_growth_waiting() {
  _holder = predlocks.acquire([writing(999_999, 999_999)], 0s)
  var grant = predlocks.acquire([writing(1, count)], 0s)
  _growth = grant.request_growth([writing(999_999, 999_999)])
  give_back_each("giving back each id while a growth waits", grant)
}

fn to_many_boxes() {
  var grant = predlocks.acquire([writing(1, 1_000_000)], 0s)
  expect_within(10s, "narrowings to many boxes", () => {
    grant.narrow([:writing(even("id", count * 10))])
    grant.narrow([:reading(even("id", count * 10))])
    grant.check_read(with_id(count * 20))
    predlocks.acquire([writing(3, 3), :reading(:exactly("id", 4))], 0s).release()
  })
}

// What a waiter has found free isn't searched again after each narrowing.
fn before_a_wide_waiter() {
  var grant = predlocks.acquire([writing(1, count * 2)], 0s)
  var wait: Wait? = expect_wait(:writing(even("id", count)))
  expect_within(2s, "narrowings before a wide waiter", () => {
    for step in 1..=count {
      grant.narrow([writing(step * 2, count * 2)])
      wait = expect_held(wait.take() else panic("each step puts it back"), grant, step * 2)
    }
  })
}

fn renewal_behind_a_queue() {
  var grant = predlocks.acquire([writing(1, 2)], 0s)
  _holder = predlocks.acquire([writing(3, 3)], 0s)
  _queue = List.filled_by(count, _ => expect_wait(writing(2, 2)))
  _growth = grant.request_growth([writing(2, 3)])
  expect_within(1s, "a growth that's renewed behind a queue", () => {
    grant.narrow([writing(1, 1)])
  })
}

fn main() {
  with Locks = LockTable(schema_of(["id"])) {
    give_back_each("giving back each id of a range", predlocks.acquire([writing(1, count)], 0s))
    give_back_each("giving back each id after many growths", grown_one_at_a_time())
    with_a_growth_waiting()
    to_many_boxes()
    before_a_wide_waiter()
    renewal_behind_a_queue()
  }
}
