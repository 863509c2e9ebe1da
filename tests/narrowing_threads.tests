// Narrowings that race with other threads' calls. A grant on one day is kept in a stripe.

import cores
import predlocks { Deadlock, Lock, LockTable, Locks, Record }
import ./calendar { day, expect_growth_to_wait, expect_wait, hold, is_free, reading, writing }
import ./threads { Access, Onlooker, Onlookers, at_hour }

with Locks = LockTable(calendar.schema())

test "nobody gets past a grant while it moves out of its stripe" {
  lock = each(reading(5, 5), reading(4, 6))
  is_early = each(false, true)
  simulate(only: [], () => {
    start = Clock.monotonic()
    cores.each(2, thread => {
      if thread == 0 {
        var a = hold(writing(5, 5))
        at_hour(start, 2)
        a.narrow([writing(5, 5)])
        return at_hour(start, 3)
      }

      at_hour(start, if is_early { 1 } else { 2 })
      wait = expect_wait([lock])
      at_hour(start, 2)
      expect wait.poll() is :waiting(still) and still.conflict.blocker == 1
    })
  })
}

test "a thread that's falling asleep doesn't miss a narrowing" {
  last = each(5, 9)
  simulate(only: [], () => {
    start = Clock.monotonic()
    cores.each(2, thread => {
      if thread == 0 {
        var a = hold(writing(5, last))
        at_hour(start, 1)
        a.narrow([reading(5, last)])
        return at_hour(start, 3)
      }

      at_hour(start, 1)
      expect predlocks.acquire([reading(5, 5)], 1h) succeeds
    })
  })
}

test "a search for a circle doesn't miss a grant that moves" {
  simulate(only: [], () => {
    start = Clock.monotonic()
    cores.each(2, thread => {
      var grant = hold([writing(5, 5), writing(9, 9)][thread])
      at_hour(start, 1)
      if thread == 0 {
        _growth = expect_growth_to_wait(edit grant, [writing(9, 9)])
        at_hour(start, 2)
        grant.narrow([writing(5, 5)])
        return at_hour(start, 3)
      }

      at_hour(start, 2)
      expect grant.request_growth([writing(5, 5)]) fails Deadlock { .. }
    })
  })
}

// A's growth would wait for the request for days 5 and 30, which waits for B. B grows to wait for
// A's growth. Each returns true if it was refused.
fn narrow_into_circle(start: MonotonicTime) -> Bool {
  var a = hold(writing(5, 5))
  _holder = hold(writing(20, 20))
  at_hour(start, 1)
  _both = expect_wait([writing(5, 5), writing(30, 30)])
  _growth = expect_growth_to_wait(edit a, [writing(5, 20)])
  at_hour(start, 2)
  is_refused = {
    a.narrow([])
    false
  } catch Deadlock(_) {
    true
  }

  at_hour(start, 3)
  is_refused
}

fn grow_into_circle(start: MonotonicTime) -> Bool {
  var b = hold(writing(30, 30))
  at_hour(start, 2)
  answer = b.request_growth([writing(10, 10)]) catch Deadlock(_) { return true }
  at_hour(start, 3)
  expect answer is :waiting(_)
  false
}

test "if a narrowing and a growth race to close a circle, exactly one is refused" {
  simulate(only: [], () => {
    start = Clock.monotonic()
    refusals = cores.map([true, false], is_a => {
      if is_a { narrow_into_circle(start) } else { grow_into_circle(start) }
    })

    expect refusals.count(is_refused => is_refused) == 1
    expect is_free(writing(1, 365))
  })
}

// Each of two grants gives back a day that its growth asks for, to a request that also waits for
// what the other keeps.
fn narrow_against_another(start: MonotonicTime, base: Int, other: Int) -> Bool {
  var grant = hold(writing(base, base + 1))
  _holder = hold(writing(base + 2, base + 2))
  at_hour(start, 1)
  _between = expect_wait([writing(base + 1, base + 1), writing(other, other)])
  _growth = expect_growth_to_wait(edit grant, [writing(base + 1, base + 2)])
  at_hour(start, 2)
  is_refused = {
    grant.narrow([writing(base, base)])
    false
  } catch Deadlock(_) {
    true
  }

  at_hour(start, 3)
  is_refused
}

test "if two narrowings race to close a circle, exactly one is refused" {
  simulate(only: [], () => {
    start = Clock.monotonic()
    refusals = cores.map([(10, 20), (20, 10)], ((base, other)) => {
      narrow_against_another(start, base, other)
    })

    expect refusals.count(is_refused => is_refused) == 1
  })
}

data Span { first: Int where 1 <= it <= 3, last: Int where 1 <= it <= 3, is_write: Bool }

fn Span.lock(self) -> Lock {
  (low, high) = (min(@first, @last), max(@first, @last))
  if @is_write { writing(low, high) } else { reading(low, high) }
}

// It holds some days and asks for more. While that waits, it keeps at most one of the first days.
data Job { held: Span, more: Span, kept: Bool? }

type Jobs = List<Job> where it.size <= 4

// Shows the onlooker what the grant's checks allow.
fn use_all(grant: predlocks.Grant) {
  for number in 1..=3 {
    if grant.check_read(day(number)) succeeds {
      is_write = grant.check_write(day(number)) succeeds
      expect Onlookers.add(grant.number(), Access([number], is_write))
    }
  }

  Onlookers.forget(grant.number())
}

fn run(job: Job) {
  var grant = predlocks.acquire([job.held.lock()])
  use_all(grant)
  answer = grant.request_growth([job.more.lock()]) catch Deadlock(_) { return }
  var kept = List<Lock>()
  if job.kept is some(is_write) {
    first = job.held.first
    kept.push(Span { first, last: first, is_write: is_write and job.held.is_write }.lock())
  }

  grant.narrow(kept) catch Deadlock(_) {}
  use_all(grant)
  :waiting(growth) = take answer else return
  growth.until_granted(edit grant)
  expect grant.check_read(day(job.more.first)) succeeds
  use_all(grant)
}

test "threads that grow and narrow never clash, and never wait for good" (jobs: Jobs)
    with Onlookers = Onlooker() {
  simulate(only: [], () => {
    cores.each(jobs.size, at => run(jobs[at]))
    expect is_free(writing(1, 365))
  })
}
