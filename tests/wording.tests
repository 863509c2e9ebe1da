import predlocks { LockTable, Locks, Record }
import ./calendar { day, reading, writing }

fn printed_failure<E: Shown>(call: fn() fails E) -> Text {
  call() catch failure { return "{failure}" }
  panic("it should have failed")
}

with Locks = LockTable(calendar.schema())

test "a failed check prints which record or value is wrong" {
  a = predlocks.acquire([writing(1, 5), reading(6, 9)], 0s)
  expect printed_failure(() => a.check_read(day(10))) == `no lock covers {day: 10}`
  expect printed_failure(() => a.check_write(day(6))) == `no write lock covers {day: 6}`
  expect printed_failure(() => a.check_update(day(6), day(5)))
    == `no write lock covers the record before the change, {day: 6}`
  expect printed_failure(() => a.check_write(day(366))) == "field day can't be 366"
  expect printed_failure(() => a.check_write(Record([]))) == "the record has no value for day"
}

test "a request that doesn't fit the schema prints which field is wrong" {
  expect printed_failure(() => { _ = predlocks.request([:reading(:exactly("week", 1))]) })
    == "there's no field named week"
  expect printed_failure(() => {
    _ = predlocks.request([:reading(:one_of("day", ["Monday"]))])
  }) == "field day holds numbers, not categories"
}
