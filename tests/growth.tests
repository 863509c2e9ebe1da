import predlocks { AlreadyGrowing, Denial, GaveUp, Grant, Lock, LockTable, Locks, Mismatch }
import sim
import tasks
import ./calendar {
  day, expect_growth_to_wait, expect_still_waiting, expect_wait, hold, holds, is_ahead, is_free,
  reading, writing,
}

with Locks = LockTable(calendar.schema())

test "a reader grows to write, and its release frees all of it" {
  var a = hold(reading(1, 9))
  expect a.request_growth([writing(5, 5)]) is :granted
  expect a.check_write(day(5)) succeeds
  expect a.check_read(day(6)) succeeds
  expect a.check_write(day(6)) fails Denial.cannot_write(day(6))

  b = expect_wait([reading(5, 6)])
  expect b.conflict == holds(1, 5)
  a.grow([writing(20, 20)], 0s)
  expect a.check_update(day(5), day(20)) succeeds
  expect a.number() == 1

  a.release()
  expect b.poll() is :granted(_) and is_free(writing(20, 20))
}

test "a growth waits for another reader, and isn't overtaken" {
  var a = hold(reading(1, 9))
  b = hold(reading(5, 5))
  growth = expect_growth_to_wait(edit a, [writing(5, 5)])
  expect growth.conflict == holds(b.number(), 5)
  expect a.check_read(day(5)) succeeds
  expect a.check_write(day(5)) fails Denial.cannot_write(day(5))

  c = expect_wait([reading(5, 5)])
  expect c.conflict == is_ahead(a.number(), 5)
  b.release()
  expect growth.poll(edit a) is :granted
  expect a.check_write(day(5)) succeeds
  expect c.poll() is :waiting(still) and still.conflict == holds(a.number(), 5)
}

type Ending = timed_out | past_deadline | dropped

test "a growth that gives up leaves the grant as it was, and lets others go on" {
  var a = hold(reading(1, 9))
  b = hold(reading(5, 5))
  growth = expect_growth_to_wait(edit a, [writing(5, 5)])
  c = expect_wait([reading(5, 5)])
  conflict = holds(b.number(), 5)
  match each(Ending.all) {
    :timed_out => {
      expect growth.until_granted(edit a, each(0s, 5s)) fails GaveUp {
        reason: :timed_out,
        conflict,
      }
    }
    :past_deadline => {
      var unsent: predlocks.Growth? = growth
      expect tasks.limit_waits(
        1s,
        () => (unsent.take() else panic("it runs once")).until_granted(edit a),
      ) fails GaveUp { reason: :timed_out, conflict }
    }
    :dropped => _ = take growth
  }

  expect c.poll() is :granted(_)
  expect a.check_read(day(5)) succeeds
  expect a.check_write(day(5)) fails Denial.cannot_write(day(5))
  expect expect_wait([writing(9, 9)]).conflict == holds(a.number(), 9)
  expect a.grow([writing(6, 6)], 0s) succeeds
}

fn grow_and_give_up() -> Bool {
  var a = hold(reading(1, 9))
  expect a.grow([writing(5, 6)]) fails GaveUp { reason: :by_sibling, conflict: holds(1, 5) }
  expect a.check_write(day(6)) fails Denial.cannot_write(day(6))
  is_free(reading(5, 6)) and not is_free(writing(9, 9))
}

test "a growth that's canceled leaves the grant as it was, and lets others go on" {
  _b = hold(reading(5, 5))
  expect tasks.cancel_when(grow_and_give_up, () => {})
}

test "a growth gets all of its locks or none, and a panic frees it while it waits" {
  sim.allow_panics(1)
  _b = hold(writing(3, 3))
  expect tasks.isolated(() => {
    var a = hold(reading(1, 1))
    week = Lock.reading(:exactly("week", 1))
    expect a.grow([writing(2, 2), week]) fails Mismatch.unknown_field("week")
    expect a.check_write(day(2)) fails Denial.cannot_write(day(2))

    growth = expect_growth_to_wait(edit a, [writing(2, 2), writing(3, 3)])
    expect a.check_write(day(2)) fails Denial.cannot_write(day(2))
    if growth.conflict == holds(1, 3) { panic("a bug in the caller") }
  }) fails tasks.StopReport { .. }

  expect is_free(writing(1, 2))
}

test "releasing a grant frees a growth that's still waiting" {
  var a = hold(reading(1, 1))
  _b = hold(writing(3, 3))
  growth = expect_growth_to_wait(edit a, [writing(2, 3)])
  c = expect_wait([writing(2, 2)])
  a.release()
  :granted(_c) = c.poll() else panic("nothing is in its way")

  // Whoever has its seat now isn't affected.
  _d = hold(writing(10, 20))
  _ = take growth
  expect not is_free(writing(2, 2)) and not is_free(writing(10, 10))
}

test "what the grant already holds is no conflict with anyone" {
  var a = hold(reading(1, 9))
  a.grow([reading(30, 39)], 0s)
  waiters = [expect_wait([writing(5, 5)]), expect_wait([writing(35, 35)])]
  expect a.request_growth([reading(1, 50)]) is :granted
  expect a.request_growth([reading(5, 5), writing(9, 8)]) is :granted
  expect a.request_growth([]) is :granted
  a.release()
  for wait in take waiters { expect wait.poll() is :granted(_) }
}

test "only one growth waits at a time" {
  var a = hold(reading(1, 9))
  b = hold(reading(5, 5))
  growth = expect_growth_to_wait(edit a, [writing(5, 5)])
  expect a.grow([writing(6, 6)]) fails AlreadyGrowing {}
  expect a.check_write(day(6)) fails Denial.cannot_write(day(6))
  expect a.grow([reading(2, 3)]) succeeds

  b.release()
  growth.until_granted(edit a, 0s)
  a.grow([writing(6, 6)], 0s)
  expect a.check_update(day(5), day(6)) succeeds
}

test "a growth that's free to go blocks others, but is still waiting until it's polled" {
  var a = hold(reading(1, 9))
  b = hold(reading(5, 5))
  growth = expect_growth_to_wait(edit a, [writing(5, 5)])
  var c = expect_wait([reading(5, 5)])
  b.release()
  c = expect_still_waiting(c, holds(a.number(), 5))
  expect a.check_write(day(5)) fails Denial.cannot_write(day(5))
  expect a.grow([writing(6, 6)]) fails AlreadyGrowing {}
  expect "{AlreadyGrowing {}}" == "the grant already has a growth that's waiting"

  _ = take growth
  expect c.poll() is :granted(_)
  expect a.check_read(day(5)) succeeds
}

test "a growth sleeps until its blocker leaves, and wakes those behind it when it gives up" {
  start = Clock.monotonic()
  _ = tasks.map_index(3, task => {
    if task == 2 {
      _ = tasks.sleep(2s)
      _c = predlocks.acquire([reading(5, 5)])
      expect Clock.monotonic() - start == 3s
      return
    }

    var grant = hold(reading(5, 5))
    _ = tasks.sleep([1s, 9s][task])
    if task == 0 {
      expect grant.grow([writing(5, 5)], 2s) fails GaveUp { reason: :timed_out, .. }
      grant.grow([writing(5, 5)])
      expect Clock.monotonic() - start == 9s
    }
  })
}

fn grow_the_wrong_grant() {
  var a = hold(writing(1, 1)), b = hold(writing(2, 2))
  growth = expect_growth_to_wait(edit a, [writing(2, 2)])
  _ = growth.poll(edit b)
}

fn grow_in_the_wrong_table() {
  with Locks = LockTable(calendar.schema()) {
    var a = hold(writing(1, 1))
    with Locks = LockTable(calendar.schema()) { a.grow([writing(2, 2)]) }
  }
}

test "mixing up grants or tables panics" {
  sim.allow_panics(2)
  expect tasks.isolated(grow_the_wrong_grant) fails tasks.StopReport { .. }
  expect tasks.isolated(grow_in_the_wrong_table) fails tasks.StopReport { .. }
  expect is_free(writing(1, 365))
}

test "a caller can hold the whole table while it grows" {
  var a = hold(reading(1, 9))
  answer = atomic Locks { a.request_growth([writing(5, 5)]) }
  expect answer is :granted and not is_free(reading(5, 5))
}
