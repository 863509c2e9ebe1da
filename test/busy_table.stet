// Growths and narrowings answer at once on real threads, however long the others go on.

import cores
import predlocks { Deadlock, Grant, LockTable, Locks, Step }
import random
import tasks
import ./helpers/calls { circle_of, expect_wait, expect_within, hold }
import ./helpers/ids { reading, schema_of, with_id, writing }

const count = 10_000

// The other threads stop after this long, so that a call that they hold up fails and doesn't hang.
const patience = 3s

type Progress { started_count: Int = 0, is_over: Bool = false }

locked port Race = Progress { start, started, end, has_ended }

fn Progress.start(edit self) { @started_count += 1 }

fn Progress.started(self) -> Int { @started_count }

fn Progress.end(edit self) { @is_over = true }

fn Progress.has_ended(self) -> Bool { @is_over }

fn may_write(grant: Grant, id: Int) -> Bool {
  grant.check_write(with_id(id)) catch predlocks.Denial(_) { return false }
  true
}

fn keep_going<E>(round: fn() fails E) fails E {
  Race.start()
  start = Clock.monotonic()
  while not Race.has_ended() and Clock.monotonic() - start < patience { round() }
}

fn wait_for(started_count: Int) {
  while Race.started() < started_count and tasks.sleep(1ms) is :woke {}
}

fn retry_growth() {
  var grant = hold(reading(3, 3))
  keep_going(() => grant.grow([reading(9, 9)], 1ms) catch predlocks.GaveUp(_) {})
}

fn narrow_behind_a_queue(closes_circle: Bool) {
  var a = hold(writing(1, 2))
  wait_for(3)
  first = expect_wait(writing(2, 2))
  _queue = List.filled_by(count - 2, _ => expect_wait(writing(2, 2)))
  last = expect_wait(writing(if closes_circle { 1 } else { 2 }, 2))
  growth = a.request_growth([writing(2, 3)])
  if growth is :granted { panic("id 3 has readers") }

  circle = expect_within(1s, "a narrowing among retries", () => {
    circle_of(() => a.narrow([writing(1, 1)]))
  })

  Race.end()
  steps: List<Step> = [
    Step { waiter: a.number(), blocker: last.number(), sample: with_id(2) },
    Step { waiter: last.number(), blocker: a.number(), sample: with_id(1) },
  ]

  if circle != if closes_circle { steps } else { [] } { panic("that's the wrong circle") }
  if (first.poll() is :waiting(_)) != closes_circle { panic("the first waiter is wrong") }
  if not may_write(a, 1) or may_write(a, 2) != closes_circle { panic("the checks are wrong") }
}

fn among_retries(closes_circle: Bool) {
  with Locks = LockTable(schema_of(["id"])), Race = Progress {} {
    _d = hold(writing(9, 9))
    cores.each(4, thread => {
      if thread == 0 { narrow_behind_a_queue(closes_circle) } else { retry_growth() }
    })
  }
}

// What another thread does over and over. Its grant reads id 3, and D writes id 9.
type Habit = retry | give_up_at_once | ask_afresh | grow_and_give_back | renew | be_refused

fn Habit.follow(self, edit grant: Grant, own_id: Int) {
  own = writing(own_id, own_id)
  match self {
    :retry => grant.grow([reading(9, 9)], 1ms) catch predlocks.GaveUp(_) {}
    :give_up_at_once => { _growth = grant.request_growth([reading(9, 9)]) }
    :ask_afresh => { _wait = expect_wait(writing(1, 3)) }
    :grow_and_give_back => {
      grant.grow([own], 0s)
      grant.narrow([reading(3, 3)])
    }
    :renew => {
      grant.grow([own], 0s)
      _growth = grant.request_growth([own, reading(9, 9)])
      grant.narrow([reading(3, 3)])
    }

    // A request for id 4 is waiting for this grant.
    :be_refused => grant.grow([reading(4, 4)], 0s) catch Deadlock(_) {}
  }
}

fn follow_habits(habits: [Habit], thread: Int) {
  var grant = hold(reading(3, 3)), rng = random.new(thread)
  Race.start()
  wait_for(4)
  keep_going(() => habits[rng.below(habits.size)].follow(edit grant, 100 + thread))
}

// A's calls have to search the queue, and go on from there to the other threads' grants.
fn grow_and_narrow(name: Str, is_in_circle: Bool) {
  var a = hold(writing(1, 2)), b = hold(writing(20, 20))
  wait_for(3)
  _between = expect_wait(writing(3, 4))
  _first = expect_wait(:writing(:any_of([:exactly("id", 2), :exactly("id", 4)])))
  _queue = List.filled_by(count, _ => expect_wait(writing(2, 2)))
  _last = expect_wait(writing(if is_in_circle { 1 } else { 2 }, 2))
  _behind_b = expect_wait(writing(20, 21))
  wanted = if is_in_circle { 21 } else { 9 }
  _growth = a.request_growth([writing(2, 2), reading(wanted, wanted)])
  Race.start()
  wait_for(7)

  grown = expect_within(1s, "a growth {name}", () => {
    circle_of(() => { _wait = b.request_growth([writing(2, 2)]) })
  })

  narrowed =
    expect_within(1s, "a narrowing {name}", () => { circle_of(() => a.narrow([writing(1, 1)])) })

  Race.end()
  if grown.size != 3 * Int(is_in_circle) or narrowed.size != 2 * Int(is_in_circle) {
    panic("the circles have {grown.size} and {narrowed.size} steps")
  }
}

fn among(habits: [Habit], is_in_circle: Bool) {
  with Locks = LockTable(schema_of(["id"])), Race = Progress {} {
    _d = hold(writing(9, 9))
    cores.each(4, thread => {
      if thread > 0 { return follow_habits(habits, thread) }
      grow_and_narrow("among {habits}", is_in_circle)
    })
  }
}

fn main() {
  var rng = random.new(1)
  for is_in_circle in [false, true] {
    among_retries(is_in_circle)
    for habit in Habit.all { among([habit], is_in_circle) }
    for _ in 0..10 {
      among(List.filled_by(3, _ => Habit.all[rng.below(Habit.all.size)]), is_in_circle)
    }
  }
}
