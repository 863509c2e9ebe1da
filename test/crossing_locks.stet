// Sizes at which a growth or a narrowing mustn't take time or memory for each pair of boxes.

import predlocks {
  Condition, Conflict, Deadlock, Field, Grant, Growth, LockTable, Locks, Record, Schema, Step, Wait,
}
import cores
import tasks
import ./helpers/calls { expect_wait, expect_within }
import ./helpers/ids { even, just, schema_of }
import ./helpers/stages { Signal, Signals, sleep_during }

const count = 10_000
const little_memory = tasks.Limits { memory: 200 << 20 }

fn ids_and_days() -> Schema {
  Schema([
    Field { name: "id", domain: :range(1, 1_000_000) },
    Field { name: "day", domain: :range(1, 365) },
  ])
}

fn record(id: Int, name: Str, value: Int) -> Record {
  Record([("id", :number(id)), (name, :number(value))])
}

fn expect_held(take answer: predlocks.GrowthAnswer, blocker: Int, sample: Record) -> Growth {
  :waiting(growth) = take answer else panic("it should have had to wait")
  if growth.conflict != Conflict { blocker, is_blocker_waiting: false, sample } {
    panic("it was told that {growth.conflict}")
  }

  growth
}

fn hold_july_and_december() -> Grant {
  predlocks.acquire([:writing(:between("day", 182, 212)), :writing(:between("day", 335, 365))], 0s)
}

fn wait_for_each_even_id() -> List<Wait> {
  weeks = Condition.any_of([:between("day", 183, 189), :between("day", 197, 203)])
  List.filled_by(count, at => {
    expect_wait(:writing(:all_of([:exactly("id", at * 2 + 2), copy weeks])))
  })
}

fn grow_past_many_waiters() {
  var a = hold_july_and_december()
  _waits = wait_for_each_even_id()
  Signals.set(:in_call)
  expect_within(1s, "a growth past many waiters", () => a.grow([:reading(even("id", count))]))
  Signals.set(:after_call)
  sleep_during(:after_call)
}

fn ask_meanwhile() {
  wanted = just(2, "day", 10)
  sleep_during(:before_call)
  while Signals.get() is :in_call and tasks.sleep(5ms) is :woke {
    expect_within(1s, "a timeout of 10 ms", () => {
      predlocks.acquire([:writing(wanted)], 10ms).release() catch predlocks.GaveUp(_) {}
    })
  }

  wait = expect_wait(:writing(wanted))
  conflict = wait.conflict
  if conflict != Conflict { blocker: 1, is_blocker_waiting: false, sample: record(2, "day", 10) } {
    panic("it was told that {conflict}")
  }

  Signals.set(:over)
}

fn past_many_waiters() {
  with Locks = LockTable(ids_and_days()), Signals = Signal() {
    cores.each(2, thread => if thread == 0 { grow_past_many_waiters() } else { ask_meanwhile() })
  }
}

fn into_a_circle_past_many_waiters() {
  with Locks = LockTable(ids_and_days()) {
    var a = hold_july_and_december()
    _waits = wait_for_each_even_id()
    e = expect_wait(:writing(:all_of([:exactly("id", 20_000), :between("day", 212, 213)])))
    circle: List<Step> = [
      Step { waiter: 1, blocker: e.number(), sample: record(20_000, "day", 213) },
      Step { waiter: e.number(), blocker: 1, sample: record(20_000, "day", 212) },
    ]

    expect_within(1s, "a refusal past many waiters", () => {
      a.grow([:reading(even("id", count))], 0s) catch Deadlock(refusal) {
        if refusal.circle == circle { return }
      }

      panic("it should have been refused, with that circle")
    })
  }
}

fn past_a_large_waiter() {
  var a = predlocks.acquire([
    :writing(:between("price", 1, 30_000)),
    :writing(:exactly("price", 999_999)),
  ])
  b = expect_wait(:writing(even("price", count)))
  expect_within(1s, "a growth past a large waiter", () => a.grow([:writing(even("id", count))], 0s))
  if not (b.poll() is :waiting(still) and still.conflict.blocker == 1) { panic("B waits for A") }
}

fn narrow_across_a_growth(gives_back_one: Bool) {
  var a = predlocks.acquire([:writing(even("id", count))], 0s)
  b = predlocks.acquire([:writing(just(1, "price", 2))], 0s)
  var c = if gives_back_one { expect_wait(:writing(just(20_000, "price", 4))) } else { none }
  var growth =
    expect_held(a.request_growth([:writing(even("price", count))]), 2, record(1, "price", 2))
  kept = even("id", if gives_back_one { count - 1 } else { count })
  expect_within(1s, "a narrowing across a growth", () => a.narrow([:writing(kept)]))
  granted = c.take()?.until_granted(0s)
  growth = expect_held(growth.poll(edit a), 2, record(1, "price", 2))

  b.release()
  if take granted is some(holder) {
    growth = expect_held(growth.poll(edit a), 3, record(20_000, "price", 4))
    holder.release()
  }

  growth.until_granted(edit a, 0s)
  a.check_write(record(1, "price", 2))
}

fn main() {
  past_many_waiters()
  into_a_circle_past_many_waiters()
  schema = schema_of(["id", "price"])
  tasks.isolated(limits: little_memory, () => {
    with Locks = LockTable(schema) { past_a_large_waiter() }
  })

  for gives_back_one in [false, true] {
    tasks.isolated(limits: little_memory, () => {
      with Locks = LockTable(schema) { narrow_across_a_growth(gives_back_one) }
    })
  }
}
