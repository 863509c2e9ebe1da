// A narrowing answers at once on real threads, however long the others go on.

import cores
import predlocks { Deadlock, Field, Grant, Lock, LockTable, Locks, Record, Schema, Step, Wait }
import tasks

const count = 10_000

// The other threads stop after this long, so that a call that they hold up fails and doesn't hang.
const patience = 3s

type Progress { started_count: Int = 0, is_over: Bool = false }

locked port Race = Progress { start, started, end, has_ended }

fn Progress.start(edit self) { @started_count += 1 }

fn Progress.started(self) -> Int { @started_count }

fn Progress.end(edit self) { @is_over = true }

fn Progress.has_ended(self) -> Bool { @is_over }

fn with_id(id: Int) -> Record { Record([("id", :number(id))]) }

fn reading(first: Int, last: Int) -> Lock { :reading(:between("id", first, last)) }

fn writing(first: Int, last: Int) -> Lock { :writing(:between("id", first, last)) }

fn hold(lock: Lock) -> Grant { predlocks.acquire([lock], 0s) }

fn expect_wait(lock: Lock) -> Wait {
  :waiting(wait) = predlocks.request([lock]) else panic("it should have had to wait")
  wait
}

fn may_write(grant: Grant, id: Int) -> Bool {
  grant.check_write(with_id(id)) catch predlocks.Denial(_) { return false }
  true
}

// Returns the circle if the call is refused, and otherwise no steps.
fn circle_within_1s<E>(name: Str, call: fn() fails Deadlock | E) -> List<Step> fails E {
  start = Clock.monotonic()
  circle = {
    call()
    List<Step>()
  } catch Deadlock(refusal) {
    refusal.circle
  }

  time = Clock.monotonic() - start
  Console.print("{name}: {time.ms()} ms")
  if time >= 1s { panic("{name} took {time}") }
  circle
}

fn keep_going<E>(round: fn() fails E) fails E {
  Race.start()
  start = Clock.monotonic()
  while not Race.has_ended() and Clock.monotonic() - start < patience { round() }
}

fn wait_for_the_others() {
  while Race.started() < 3 and tasks.sleep(1ms) is :woke {}
}

fn schema() -> Schema { Schema([Field { name: "id", domain: :range(1, 1_000_000) }]) }

fn retry_growth() {
  var grant = hold(reading(3, 3))
  keep_going(() => grant.grow([reading(9, 9)], 1ms) catch predlocks.GaveUp(_) {})
}

fn narrow_behind_a_queue(closes_circle: Bool) {
  var a = hold(writing(1, 2))
  wait_for_the_others()
  first = expect_wait(writing(2, 2))
  _queue = List.filled_by(count - 2, _ => expect_wait(writing(2, 2)))
  last = expect_wait(writing(if closes_circle { 1 } else { 2 }, 2))
  growth = a.request_growth([writing(2, 3)])
  if growth is :granted { panic("id 3 has readers") }

  circle = circle_within_1s("a narrowing among retries", () => a.narrow([writing(1, 1)]))
  Race.end()
  steps: List<Step> = [
    Step { waiter: a.number(), blocker: last.number(), sample: with_id(2) },
    Step { waiter: last.number(), blocker: a.number(), sample: with_id(1) },
  ]

  if circle != if closes_circle { steps } else { [] } { panic("that's the wrong circle") }
  if (first.poll() is :waiting(_)) != closes_circle { panic("the first waiter is wrong") }
  if not may_write(a, 1) or may_write(a, 2) != closes_circle { panic("the checks are wrong") }
}

fn among_retries(closes_circle: Bool) {
  with Locks = LockTable(schema()), Race = Progress {} {
    _d = hold(writing(9, 9))
    cores.each(4, thread => {
      if thread == 0 { narrow_behind_a_queue(closes_circle) } else { retry_growth() }
    })
  }
}

fn main() {
  among_retries(closes_circle: false)
  among_retries(closes_circle: true)
}
