import random
import ./small_world { is_locked, is_written }

test "a record may be touched exactly when the locks describe it" (seed: u32) {
  var rng = random.new(seed)
  schema = small_world.schema()
  records = small_world.all_records()
  for _ in 0..5 {
    locks = small_world.random_locks(edit rng)
    footprint = Footprint(schema, locks)
    for record in records {
      if is_locked(record, locks) {
        expect footprint.check_read(schema, record) succeeds
      } else {
        expect footprint.check_read(schema, record) fails Denial.cannot_read(record)
      }

      after = records[rng.below(records.size)]
      if not is_written(record, locks) {
        expect footprint.check_write(schema, record) fails Denial.cannot_write(record)
        expect footprint.check_update(schema, record, after) fails Denial.cannot_change_from(record)
        continue
      }

      expect footprint.check_write(schema, record) succeeds
      if is_written(after, locks) {
        expect footprint.check_update(schema, record, after) succeeds
      } else {
        expect footprint.check_update(schema, record, after) fails Denial.cannot_change_to(after)
      }
    }
  }
}

test "an update may move a record between two write locks, but not to or from a read lock" {
  schema = small_world.schema()
  locks: List<Lock> = [
    :writing(:exactly("day", -1)),
    :reading(:exactly("day", 0)),
    :writing(:exactly("day", 1)),
  ]

  footprint = Footprint(schema, locks)
  first = small_world.all_records()[0].updated("day", :number(-1))
  only_read = first.updated("day", :number(0))
  expect footprint.check_update(schema, first, first.updated("day", :number(1))) succeeds
  expect footprint.check_update(schema, first, only_read) fails Denial.cannot_change_to(only_read)
  expect footprint.check_update(schema, only_read, first) fails Denial.cannot_change_from(only_read)
}

test "a lock on everything doesn't allow an impossible record" {
  schema = small_world.schema()
  footprint = Footprint(schema, [:writing(:all_of([]))])
  possible = small_world.all_records()[0]
  expect footprint.check_update(
    schema,
    possible,
    possible.updated("day", :number(3)),
  ) fails Mismatch.out_of_range("day", 3)
}
