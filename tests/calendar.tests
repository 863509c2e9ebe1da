// Shorthand for tests, most of which have a table whose only field is the day.

import predlocks { Answer, Conflict, Field, Grant, Growth, Lock, Record, Schema, Wait }

pub fn schema() -> Schema { Schema([Field { name: "day", domain: :range(1, 365) }]) }

pub fn day(number: Int) -> Record { Record([("day", :number(number))]) }

pub fn reading(first: Int, last: Int) -> Lock { :reading(:between("day", first, last)) }

pub fn writing(first: Int, last: Int) -> Lock { :writing(:between("day", first, last)) }

pub fn hold(lock: Lock) -> Grant { predlocks.acquire([lock], 0s) }

pub fn is_free(lock: Lock) -> Bool { predlocks.request([lock]) is :granted(_) }

pub fn holds(blocker: Int, number: Int) -> Conflict {
  Conflict { blocker, is_blocker_waiting: false, sample: day(number) }
}

pub fn is_ahead(blocker: Int, number: Int) -> Conflict {
  Conflict { blocker, is_blocker_waiting: true, sample: day(number) }
}

pub fn expect_wait(locks: [Lock]) -> Wait {
  :waiting(wait) = predlocks.request(locks) else panic("it should have had to wait")
  wait
}

pub fn expect_growth_to_wait(edit grant: Grant, locks: [Lock]) -> Growth {
  :waiting(growth) = grant.request_growth(locks) else panic("it should have had to wait")
  growth
}

pub fn expect_grant(take wait: Wait) -> Grant { wait.until_granted(0s) }

pub fn expect_still_waiting(take wait: Wait, conflict: Conflict) -> Wait {
  :waiting(still) = wait.poll() else panic("it should still have had to wait")
  expect still.conflict == conflict
  still
}

// Asks again, if the answer was to wait.
pub fn poll(take answer: Answer) -> Answer {
  match take answer {
    :granted(grant) => :granted(grant)
    :waiting(wait) => wait.poll()
  }
}
