import cores
import predlocks {
  Condition, Conflict, Deadlock, Denial, Field, LockTable, Locks, Record, Schema, Step,
}
import tasks
import ./calendar { day, expect_growth_to_wait, expect_wait, hold, is_free, reading, writing }

// Each step is a waiter, its blocker and a day.
fn steps(rows: [(Int, Int, Int)]) -> List<Step> {
  rows.map(((waiter, blocker, number)) => Step { waiter, blocker, sample: day(number) })
}

with Locks = LockTable(calendar.schema())

test "of two readers that both grow to write, the later is refused and keeps what it had" {
  var a = hold(reading(1, 9)), b = hold(reading(1, 9))
  growth = expect_growth_to_wait(edit a, [writing(3, 3)])
  start = Clock.monotonic()
  circle = steps([(2, 1, 7), (1, 2, 3)])
  expect b.grow([writing(7, 7)], each(0s, 5s, forever)) fails Deadlock { circle }
  expect Clock.monotonic() == start
  expect b.check_read(day(7)) succeeds
  expect b.check_write(day(7)) fails Denial.cannot_write(day(7))
  expect is_free(reading(7, 7))

  b.release()
  expect growth.poll(edit a) is :granted
}

test "a circle may go through a first request, and ends when that's dropped" {
  var a = hold(writing(1, 1)), b = hold(writing(2, 2))
  c = expect_wait([writing(1, 1), writing(3, 3)])
  growth = expect_growth_to_wait(edit b, [reading(3, 3)])
  expect growth.conflict == Conflict { blocker: 3, is_blocker_waiting: true, sample: day(3) }
  circle = steps([(1, 2, 2), (2, 3, 3), (3, 1, 1)])
  expect a.request_growth([reading(2, 2)]) fails Deadlock { circle }

  _ = take c
  expect growth.poll(edit b) is :granted
  again = expect_growth_to_wait(edit a, [reading(2, 2)])
  expect again.conflict == Conflict { blocker: 2, is_blocker_waiting: false, sample: day(2) }
}

test "a waiter is in the way only of what's new" {
  var a = hold(reading(1, 9))
  b = expect_wait([writing(5, 5)])
  expect a.request_growth([reading(1, 20)]) is :granted
  expect a.request_growth([writing(6, 6)]) is :granted
  circle = steps([(1, 2, 5), (2, 1, 5)])
  expect a.request_growth([writing(5, 5)]) fails Deadlock { circle }
  expect b.poll() is :waiting(_)
}

test "a waiter that wants both old and new records is shown on a new one" {
  var a = hold(reading(1, 9))
  a.grow([reading(30, 39)], 0s)
  b = expect_wait([writing(5, 15)])
  circle = steps([(1, b.number(), 10), (b.number(), 1, 5)])
  expect a.grow([reading(1, 50)]) fails Deadlock { circle }
}

test "a circle may go through a blocker that the waiter wasn't shown" {
  var a = hold(writing(9, 9)), b = hold(writing(2, 2))
  _newer = hold(writing(8, 8))
  growth = expect_growth_to_wait(edit b, [writing(1, 9)])
  expect growth.conflict.blocker == 3
  circle = steps([(1, 2, 2), (2, 1, 9)])
  expect a.grow([writing(2, 2)]) fails Deadlock { circle }
}

test "a circle can't go through somebody that a growth excuses" {
  var a = hold(writing(100, 100)), b = hold(reading(1, 9))
  b.grow([reading(30, 39)], 0s)
  _holder = hold(writing(20, 20))

  // This waits for both A and B, and B's growth overlaps it only on what B has.
  _both = expect_wait([writing(5, 5), writing(100, 100)])
  _growth = expect_growth_to_wait(edit b, [reading(1, 50)])
  expect a.request_growth([writing(35, 35)]) is :waiting(_)
}

test "a growth that would close two circles is refused with the shorter" {
  var a = hold(writing(1, 1)), b = hold(writing(2, 2)), c = hold(writing(3, 3))
  _c_growth = expect_growth_to_wait(edit c, [writing(1, 1)])
  _b_growth = expect_growth_to_wait(edit b, [writing(3, 3)])
  expect a.grow([writing(2, 3)]) fails Deadlock { circle: steps([(1, 3, 3), (3, 1, 1)]) }
  expect a.grow([writing(2, 2)]) fails Deadlock { circle: steps([(1, 2, 2), (2, 3, 3), (3, 1, 1)]) }
}

fn stay(id: Int, first: Int, last: Int) -> Condition {
  :all_of([:exactly("id", id), :between("day", first, last)])
}

fn id_and_day(id: Int, number: Int) -> Record {
  Record([("id", :number(id)), ("day", :number(number))])
}

// A growth with this many boxes is compared with all of its grant's waiters together.
test "a large growth doesn't overtake the one waiter that wants something new, wherever that is" {
  schema = Schema([
    Field { name: "id", domain: :range(1, 1000) },
    Field { name: "day", domain: :range(1, 365) },
  ])

  even_ids = Condition.any_of(List.filled_by(40, at => :exactly("id", at * 2 + 2)))
  e_id = each(2, 4, 6)
  with Locks = LockTable(schema) {
    var a = predlocks.acquire([writing(182, 212), writing(335, 365)], 0s)
    var waits = [2, 4, 6].map(id => {
      expect_wait([:writing(if id == e_id { stay(id, 212, 213) } else { stay(id, 183, 189) })])
    })

    e = waits.remove(e_id / 2 - 1)
    circle: List<Step> = [
      Step { waiter: a.number(), blocker: e.number(), sample: id_and_day(e_id, 213) },
      Step { waiter: e.number(), blocker: a.number(), sample: id_and_day(e_id, 212) },
    ]

    record = id_and_day(2, 10)
    expect a.request_growth([:reading(even_ids)]) fails Deadlock { circle }
    expect a.check_read(record) fails Denial.cannot_read(record)

    _ = take e
    expect a.request_growth([:reading(even_ids)]) is :granted
    expect a.check_read(record) succeeds
    for wait in take waits {
      expect wait.poll() is :waiting(still) and still.conflict.blocker == a.number()
    }
  }
}

test "a refusal prints as a sentence" {
  refusal = Deadlock { circle: steps([(1, 2, 2), (2, 3, 3), (3, 1, 1)]) }
  expect "{refusal}"
    == `deadlock: request 1 would wait for request 2 on {day: 2}, request 2 waits for request 3 `
      + `on {day: 3}, and request 3 waits for request 1 on {day: 1}`
  expect "{refusal.circle[1]}" == `request 2 waits for request 3 on {day: 3}`
}

// Returns true if its growth was refused. Every thread has its grant before any of them grows.
fn hold_and_grow(first: predlocks.Lock, more: predlocks.Lock) -> Bool {
  var grant = hold(first)
  _ = tasks.sleep(1h)
  grant.grow([more]) catch Deadlock(refusal) {
    expect refusal.circle[0].waiter == grant.number()
    return true
  }

  _ = tasks.sleep(1s)
  false
}

test "if threads race to close a circle, exactly one is refused" {
  simulate(only: [], () => {
    readers = cores.map([3, 7], number => hold_and_grow(reading(1, 9), writing(number, number)))
    expect readers.count(is_refused => is_refused) == 1

    ring = cores.map([(1, 2), (2, 3), (3, 1)], ((mine, next)) => {
      hold_and_grow(writing(mine, mine), writing(next, next))
    })

    expect ring.count(is_refused => is_refused) == 1
    expect is_free(writing(1, 365))
  })
}

test "threads that only ever grow to later days are never refused" {
  simulate(only: [], () => cores.each(4, thread => {
    first = 1 + thread % 3
    var grant = predlocks.acquire([writing(first, first)])
    for later in first + 1..=4 { expect grant.grow([writing(later, later)]) succeeds }
  }))
}

// This is the example in README.md.
fn book_in_july(pick_day: fn() -> Int, book: fn(Record)) {
  july = Condition.between("day", 182, 212)
  var grant = predlocks.acquire([:reading(july)])
  var day = pick_day()
  grant.grow([:writing(:exactly("day", day))]) catch predlocks.Deadlock(_) {
    // Others are waiting for this grant, so let it go, and ask for everything in one request.
    grant.release()
    grant = predlocks.acquire([:writing(july)])
    day = pick_day()                                // What was read before may have changed.
    grant.narrow([:writing(:exactly("day", day))])  // Others may have the rest of July.
  }

  booking = Record([("day", :number(day)), ("kind", :category("beach"))])
  grant.check_write(booking)
  book(booking)
}

test "two planners who read and then write both get to book" {
  schema = Schema([
    Field { name: "day", domain: :range(1, 365) },
    Field { name: "kind", domain: :categories(["city", "beach", "ski"]) },
  ])

  with Locks = LockTable(schema) {
    start = Clock.monotonic()
    _ = tasks.map_index(2, planner => {
      book_in_july(
        () => {
          _ = tasks.sleep(1s)
          190
        },
        // The second is refused, and so reads again.
        _ => { expect Clock.monotonic() - start == [1s, 2s][planner] },
      )
    })
  }
}

test "the planner who starts over books with only the day that it picked" {
  schema = Schema([
    Field { name: "day", domain: :range(1, 365) },
    Field { name: "kind", domain: :categories(["city", "beach", "ski"]) },
  ])

  with Locks = LockTable(schema) {
    tasks.each_index(2, planner => {
      book_in_july(
        () => {
          _ = tasks.sleep(1s)
          190
        },
        _ => {
          if planner == 1 {
            expect is_free(writing(191, 212)) and not is_free(reading(190, 190))
          }
        },
      )
    })
  }
}
