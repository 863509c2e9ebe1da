import predlocks {
  Condition, Conflict, Deadlock, Denial, Field, Grant, Lock, LockTable, Locks, Mismatch, Record,
  Schema, Step,
}
import sim
import tasks
import ./calendar {
  day, expect_grant, expect_growth_to_wait, expect_still_waiting, expect_wait, hold, holds,
  is_ahead, is_free, reading, writing,
}

with Locks = LockTable(calendar.schema())

test "those who waited only for what's given back go on" {
  var a = hold(writing(182, 212))
  b = expect_wait([writing(185, 185)])
  var c = expect_wait([reading(189, 190)])
  a.narrow([writing(190, 190)])
  _b = expect_grant(b)
  c = expect_still_waiting(c, holds(1, 190))
  expect a.check_write(day(190)) succeeds
  expect a.check_read(day(185)) fails Denial.cannot_read(day(185))
  expect a.number() == 1

  a.release()
  expect c.poll() is :granted(_)
}

test "narrowing to a read lets readers in, but not past a writer" {
  var a = hold(writing(1, 9))
  b = expect_wait([reading(5, 5)])
  var c = expect_wait([writing(5, 5)])
  d = expect_wait([reading(5, 5)])
  a.narrow([reading(1, 9)])
  reader = expect_grant(b)
  c = expect_still_waiting(c, holds(reader.number(), 5))
  _d = expect_still_waiting(d, is_ahead(c.number(), 5))
  expect a.check_read(day(5)) succeeds
  expect a.check_write(day(5)) fails Denial.cannot_write(day(5))

  reader.release()
  _c = expect_still_waiting(c, holds(1, 5))
}

test "locks that came from growths are narrowed like the first ones" {
  var a = hold(reading(1, 9))
  a.grow([writing(5, 5)], 0s)
  a.grow([writing(20, 20)], 0s)
  b = expect_wait([reading(20, 20)])
  c = expect_wait([reading(5, 5)])
  a.narrow([writing(20, 20)])
  reader = expect_grant(c)
  _b = expect_still_waiting(b, holds(1, 20))
  expect a.check_update(day(5), day(20)) fails Denial.cannot_change_from(day(5))
  expect expect_growth_to_wait(edit a, [writing(5, 5)]).conflict == holds(reader.number(), 5)
}

test "two readers that narrow let each other's growths in" {
  var a = hold(reading(1, 9)), b = hold(reading(1, 9))
  first = expect_growth_to_wait(edit a, [writing(3, 3)])
  b.narrow([reading(7, 7)])
  expect first.poll(edit a) is :granted

  second = expect_growth_to_wait(edit b, [writing(7, 7)])
  expect second.conflict == holds(1, 7)
  a.narrow([writing(3, 3)])
  expect second.poll(edit b) is :granted
}

test "a growth that's waiting keeps its place, and a deadlock goes by what's left" {
  var a = hold(writing(1, 9))
  b = hold(writing(20, 20))
  growth = expect_growth_to_wait(edit a, [writing(20, 20)])
  c = expect_wait([reading(20, 20)])
  wait = expect_wait([writing(9, 9)])
  a.narrow([writing(1, 1)])
  var d = expect_grant(wait)
  _behind = expect_growth_to_wait(edit d, [writing(20, 20)])

  b.release()
  expect growth.poll(edit a) is :granted
  _c = expect_still_waiting(c, holds(1, 20))
  expect a.check_update(day(1), day(20)) succeeds
  expect a.check_write(day(9)) fails Denial.cannot_write(day(9))
  expect a.request_growth([writing(9, 9)]) fails Deadlock { .. }
}

test "a growth doesn't come to wait for what its own grant is narrowed to" {
  var a = hold(reading(1, 1))
  a.grow([reading(5, 5)], 0s)
  b = hold(reading(5, 5))
  _waits_for_a = expect_wait([writing(1, 1)])
  growth = expect_growth_to_wait(edit a, [writing(5, 5)])
  expect a.narrow([writing(5, 5)]) fails Denial.cannot_write(day(5))
  a.narrow([reading(5, 5)])
  b.release()
  expect growth.poll(edit a) is :granted
}

test "a growth waits for what its grant gives back, behind those who came before it" {
  var a = hold(writing(1, 9))
  earlier = expect_wait([reading(5, 5)])
  b = hold(writing(20, 20))
  growth = expect_growth_to_wait(edit a, [writing(5, 20)])
  (later, unwanted) = (expect_wait([reading(6, 6)]), expect_wait([writing(4, 4)]))

  // The growth may be free to go, without having been told.
  var blocker: Grant? = b
  if each(false, true) { blocker = none }
  a.narrow([writing(1, 1)])
  blocker = none
  reader = expect_grant(earlier)
  _unwanted = expect_grant(unwanted)
  still = expect_still_waiting(later, is_ahead(1, 6))
  expect a.check_read(day(6)) fails Denial.cannot_read(day(6))
  :waiting(again) = growth.poll(edit a) else panic("day 5 has a reader")
  expect again.conflict == holds(reader.number(), 5)

  reader.release()
  expect again.poll(edit a) is :granted
  expect a.check_update(day(5), day(20)) succeeds
  _later = expect_still_waiting(still, holds(1, 6))
}

test "a growth keeps its place and all of its locks through two narrowings" {
  var a = hold(writing(1, 9))
  (b, c) = (expect_wait([writing(3, 3)]), expect_wait([writing(7, 7)]))
  d = hold(writing(20, 20))
  growth = expect_growth_to_wait(edit a, [writing(1, 20)])
  var e = expect_wait([reading(8, 8)])

  a.narrow([writing(1, 5)])
  c_grant = expect_grant(c)
  b_still = expect_still_waiting(b, holds(a.number(), 3))
  a.narrow([])
  b_grant = expect_grant(b_still)

  c_grant.release()
  d.release()
  :waiting(still) = growth.poll(edit a) else panic("B holds day 3")
  expect still.conflict == holds(b_grant.number(), 3)
  e = expect_still_waiting(e, is_ahead(a.number(), 8))

  b_grant.release()
  expect still.poll(edit a) is :granted
  expect a.check_update(day(1), day(20)) succeeds
  _e = expect_still_waiting(e, holds(a.number(), 8))
}

test "dropping a growth frees what its grant gave back" {
  var a = hold(writing(5, 5))
  _b = hold(writing(20, 20))
  growth = expect_growth_to_wait(edit a, [reading(5, 20)])
  wait = expect_wait([writing(5, 5)])
  a.narrow([])
  still = expect_still_waiting(wait, is_ahead(1, 5))
  _ = take growth
  expect still.poll() is :granted(_)
}

test "a narrowing that would put its growth in a circle fails, and changes nothing" {
  var a = hold(writing(1, 9))
  both = expect_wait([writing(1, 1), writing(5, 5)])
  b = hold(writing(20, 20))
  growth = expect_growth_to_wait(edit a, [writing(5, 20)])
  circle = [
    Step { waiter: 1, blocker: 2, sample: day(5) },
    Step { waiter: 2, blocker: 1, sample: day(1) },
  ].list()
  expect a.narrow([writing(1, 1)]) fails Deadlock { circle }
  expect a.check_write(day(9)) succeeds and not is_free(reading(2, 2))

  b.release()
  if each(false, true) { growth.until_granted(edit a, 0s) } else { _ = take growth }
  a.narrow([writing(1, 1)])
  _both = expect_still_waiting(both, holds(1, 1))
}

test "a narrowing's circle may go through a later growth, and end at its own grant's growth" {
  var a = hold(writing(5, 5)), b = hold(writing(30, 30))
  _both = expect_wait([writing(5, 5), writing(30, 30)])
  _holder = hold(writing(20, 20))
  _growth = expect_growth_to_wait(edit a, [writing(5, 20)])

  // B's growth would close a circle only if A's waited for the request that waits for B.
  _later = expect_growth_to_wait(edit b, [writing(10, 10)])
  expect a.narrow([]) fails Deadlock {
    circle: [
      Step { waiter: 1, blocker: 3, sample: day(5) },
      Step { waiter: 3, blocker: 2, sample: day(30) },
      Step { waiter: 2, blocker: 1, sample: day(10) },
    ],
  }
}

test "an unknown field changes nothing, and a grant with no locks can still grow" {
  var a = hold(writing(1, 9)), b = expect_wait([reading(5, 5)])
  week = Lock.reading(:exactly("week", 1))
  expect a.narrow([writing(1, 1), week]) fails Mismatch.unknown_field("week")
  expect a.check_write(day(5)) succeeds
  b = expect_still_waiting(b, holds(1, 5))

  a.narrow([])
  _b = expect_grant(b)
  expect a.check_read(day(1)) fails Denial.cannot_read(day(1))
  expect a.request_growth([writing(30, 30)]) is :granted
  expect expect_wait([reading(30, 30)]).conflict == holds(1, 30)
}

test "a narrowing can't name what the grant doesn't hold as strongly" {
  var a = hold(reading(1, 9))
  a.grow([writing(10, 12)], 0s)
  b = expect_wait([writing(1, 1)])
  expect a.narrow([reading(5, 13)]) fails Denial.cannot_read(day(13))
  expect a.narrow([writing(9, 12)]) fails Denial.cannot_write(day(9))
  expect a.check_read(day(1)) succeeds and is_free(writing(13, 13))
  _b = expect_still_waiting(b, holds(1, 1))

  // One lock may span several of the grant's, and days that can't exist aren't asked for.
  a.narrow([reading(-5, 12), writing(400, 500)])
  expect is_free(reading(2, 365)) and not is_free(writing(12, 12))
  expect a.narrow([writing(12, 12)]) fails Denial.cannot_write(day(12))
}

fn stay(first: Int, last: Int, kinds: List<Text>) -> Condition {
  :all_of([:between("day", first, last), :one_of("kind", kinds)])
}

test "a narrowing wakes a thread that's blocked on what it gives back" {
  schema = Schema([
    Field { name: "day", domain: :range(1, 365) },
    Field { name: "kind", domain: :categories(["city", "beach", "ski"]) },
  ])

  // A grant on one day is kept in a stripe.
  (first, last, read_day) = each((182, 212, 200), (190, 190, 190))
  with Locks = LockTable(schema) {
    start = Clock.monotonic()
    tasks.each_index(2, task => {
      if task == 1 {
        _ = tasks.sleep(1s)
        _b = predlocks.acquire([:writing(stay(190, 190, ["beach"]))])
        expect Clock.monotonic() - start == 3s
        return
      }

      var a = hold(writing(first, last))
      _ = tasks.sleep(2s)
      expect a.narrow([:writing(stay(first, last, ["spa"]))]) fails Mismatch
      a.narrow([:writing(stay(first, last, ["city", "ski", "beach"]))])
      _ = tasks.sleep(1s)
      a.narrow([:writing(stay(first, last, ["city", "ski"]))])
      _ = tasks.sleep(1s)
      sample = Record([("day", :number(read_day)), ("kind", :category("city"))])
      expect expect_wait([reading(read_day, read_day)]).conflict
        == Conflict { blocker: 1, is_blocker_waiting: false, sample }
    })
  }
}

test "a grant in a stripe keeps its waiters, in that stripe and in the center" {
  var a = hold(writing(5, 5))
  near = expect_wait([reading(5, 5)])
  wide = if each(false, true) { expect_wait([reading(1, 9)]) } else { none }
  a.narrow([writing(5, 5)])
  still = expect_still_waiting(near, holds(1, 5))
  if take wide is some(wait) { _ = expect_still_waiting(wait, holds(1, 5)) }

  a.release()
  expect_grant(still).release()
  expect is_free(writing(1, 365))
}

fn narrow_in_the_wrong_table() {
  with Locks = LockTable(calendar.schema()) {
    var a = hold(writing(1, 1))
    with Locks = LockTable(calendar.schema()) { a.narrow([]) }
  }
}

test "narrowing under another table panics" {
  sim.allow_panics(1)
  expect tasks.isolated(narrow_in_the_wrong_table) fails tasks.StopReport { .. }
}

test "a panic frees what a narrowing left" {
  sim.allow_panics(1)
  expect tasks.isolated(() => {
    var a = hold(writing(1, 1))
    a.narrow([reading(1, 1)])
    if not is_free(writing(1, 1)) { panic("a bug in the caller") }
  }) fails tasks.StopReport { .. }

  expect is_free(writing(1, 365))
}
