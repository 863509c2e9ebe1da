// The rules in NOTES.md, tried on the whole table through its public calls. The plain version knows
// a request only as the records that it covers, so it shares no code with the table.

import random { Rng }
import ../predlocks {
  Answer, Condition, Denial, Field, Grant, Lock, LockTable, Locks, Record, Schema,
}
import ../tests/calendar { poll }
import ./any_world { World }
import ./small_world { is_locked, is_written }

// The sets have places in the list of the world's records.
data PlainRequest { number: Int, locks: List<Lock>, locked: Set<Int>, written: Set<Int> }

fn PlainRequest.new(number: Int, locks: [Lock], records: [Record]) -> PlainRequest {
  var request = PlainRequest { number, locks: copy locks, locked: Set(), written: Set() }
  for place, record in records {
    if not is_locked(record, locks) { continue }
    request.locked.add(place)
    if is_written(record, locks) { request.written.add(place) }
  }

  request
}

fn PlainRequest.must_wait(self, live: [PlainRequest]) -> Bool {
  live.any(other => {
    other.number < @number and (@written.has_any(other.locked) or other.written.has_any(@locked))
  })
}

fn expect_right_answer(world: World, answer: Answer, request: PlainRequest, live: [PlainRequest]) {
  expect (answer is :waiting(_)) == request.must_wait(live)

  :waiting(wait) = answer else return
  blocker = live.first_where(other => other.number == wait.conflict.blocker) else panic("it's gone")
  expect blocker.number < request.number and wait.number() == request.number
  expect wait.conflict.is_blocker_waiting == blocker.must_wait(live)

  sample = wait.conflict.sample
  expect world.is_possible(sample)
  expect is_locked(sample, request.locks) and is_locked(sample, blocker.locks)
  expect is_written(sample, request.locks) or is_written(sample, blocker.locks)
}

fn expect_right_checks(grant: Grant, locks: [Lock], before: Record, after: Record) {
  if is_locked(before, locks) {
    expect grant.check_read(before) succeeds
  } else {
    expect grant.check_read(before) fails Denial.cannot_read(before)
  }

  if not is_written(before, locks) {
    expect grant.check_write(before) fails Denial.cannot_write(before)
    expect grant.check_update(before, after) fails Denial.cannot_change_from(before)
  } else if is_written(after, locks) {
    expect grant.check_write(before) succeeds
    expect grant.check_update(before, after) succeeds
  } else {
    expect grant.check_update(before, after) fails Denial.cannot_change_to(after)
  }
}

// Half the time, this picks one of the records that the request covers.
fn PlainRequest.pick(self, edit rng: Rng, records: [Record]) -> Record {
  own = @locked.keys()
  records[
    if own.is_empty() or rng.below(2) == 0 {
      rng.below(records.size)
    } else {
      own[rng.below(own.size)]
    }
  ]
}

// Fills a table, keeps replacing its requests and then empties it, polling some along the way.
fn expect_rules_kept(edit rng: Rng, world: World, size: Size) {
  records = world.records()
  var live = List<PlainRequest>(), answers = List<Answer>()
  for number in 1..=size + 30 {
    if number > size {
      leaving = rng.below(live.size)
      _ = live.remove(leaving)
      _ = answers.remove(leaving)
    }

    if number <= 30 {
      locks = world.random_locks(edit rng)
      live.push(PlainRequest(number, locks, records))
      answers.push(predlocks.request(locks))
      expect_right_answer(world, answers[live.size - 1], live[live.size - 1], live)
    }

    if live.is_empty() { continue }
    asked = rng.below(live.size)
    request = live[asked]
    answers.insert(asked, poll(answers.remove(asked)))
    expect_right_answer(world, answers[asked], request, live)
    if answers[asked] is :granted(grant) {
      before = request.pick(edit rng, records)
      expect_right_checks(grant, request.locks, before, request.pick(edit rng, records))
    }
  }
}

test "on any schema, answers and checks agree with a version that tries every record" (seed: u32) {
  var rng = random.new(seed)
  world = World(edit rng)
  with Locks = LockTable(world.schema()) {
    // A stripe that's told of this many comparisons keeps R-trees.
    for stripe in 0..[0, 0, 32, 64][rng.below(4)] { Locks.count_comparisons(stripe, 1_000_000) }
    expect_rules_kept(edit rng, world, [2, 4, 8, 20][rng.below(4)])
    expect predlocks.request([:writing(:all_of([]))]) is :granted(_)
  }
}

fn even_numbers(field: Str, count: Size) -> Condition {
  :any_of(List.filled_by(count, number => :exactly(field, number * 2)))
}

// Holds each record in turn, and expects it to be the one that the wide request waits for.
fn expect_each_in_the_way(wide: Condition, records: [Record]) {
  for record in records {
    holder = predlocks.acquire(
      [
        :writing(:all_of(record.values.map((field, value) => match value {
          :number(number) => Condition.exactly(field, number)
          :category(name) => Condition.one_of(field, [name])
        }))),
      ],
      0s,
    )

    :waiting(wait) = predlocks.request([:writing(wide)]) else panic("it was granted over {record}")
    expect wait.conflict.blocker == holder.number() and wait.conflict.sample == record
    holder.release()
    expect wait.poll() is :granted(_)
  }
}

test "a request in the center is held up by a conflict in any one of its many boxes" {
  count = each(40, 100)
  with Locks = LockTable(Schema([Field { name: "d", domain: :range(0, 1000) }])) {
    records = List.filled_by(count, number => Record([("d", :number(number * 2))]))
    expect_each_in_the_way(even_numbers("d", count), records)
  }
}

test "a request in a stripe is held up by a conflict in any one of its many boxes" {
  schema = Schema(["x", "y", "key"].map(name => Field { name, domain: :range(0, 1000) }))
  wide = Condition.all_of([even_numbers("x", 10), even_numbers("y", 10), :exactly("key", 5)])
  records = List.filled_by(100, number => {
    Record([("x", :number(number / 10 * 2)), ("y", :number(number % 10 * 2)), ("key", :number(5))])
  })

  with Locks = LockTable(schema) { expect_each_in_the_way(wide, records) }
}

test "neighbors among 20,000 hotels are held up by either one" {
  hotels = List.filled_by(20_000, number => "{number}")
  with Locks = LockTable(Schema([Field { name: "hotel", domain: :categories(hotels) }])) {
    for first in [0, 63, 1023, 2047, 4095, 4096, 5000, 8191, 16_383, 19_998] {
      pair = hotels[first..first + 2]
      records = pair.map(hotel => Record([("hotel", :category(hotel))]))
      expect_each_in_the_way(:one_of("hotel", pair), records)
    }
  }
}
