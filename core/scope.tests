import random
import ./any_world { World }
import ./small_world { is_written }

// Makes a product wherever there is one.
fn scope_of(schema: Schema, locks: [Lock]) -> Scope {
  shape: Shape = match Product.reduce(schema, locks) {
    some(simple) => :product(Frozen.of(simple))
    none => :footprint(Frozen.of(Footprint(schema, locks)))
  }

  Scope(Frozen.of(Setup(schema)), shape, proof_only(locks))
}

test "a record may be touched exactly when the locks describe it" (seed: u32) {
  var rng = random.new(seed)
  schema = small_world.schema()
  records = small_world.all_records()
  for round in 0..10 {
    locks = if round < 5 {
      small_world.random_locks(edit rng)
    } else {
      small_world.random_simple_lock(edit rng)
    }

    scope = scope_of(schema, locks)
    for record in records {
      if small_world.is_locked(record, locks) {
        expect scope.check_read(record) succeeds
      } else {
        expect scope.check_read(record) fails Denial.cannot_read(record)
      }

      after = records[rng.below(records.size)]
      if not is_written(record, locks) {
        expect scope.check_write(record) fails Denial.cannot_write(record)
        expect scope.check_update(record, after) fails Denial.cannot_change_from(record)
        continue
      }

      expect scope.check_write(record) succeeds
      if is_written(after, locks) {
        expect scope.check_update(record, after) succeeds
      } else {
        expect scope.check_update(record, after) fails Denial.cannot_change_to(after)
      }
    }
  }
}

test "an update may move a record between two write locks, but not to or from a read lock" {
  schema = small_world.schema()
  locks: List<Lock> = [
    :writing(:exactly("day", -1)),
    :reading(:exactly("day", 0)),
    :writing(:exactly("day", 1)),
  ]

  scope = scope_of(schema, locks)
  first = small_world.all_records()[0].updated("day", :number(-1))
  only_read = first.updated("day", :number(0))
  expect scope.check_update(first, first.updated("day", :number(1))) succeeds
  expect scope.check_update(first, only_read) fails Denial.cannot_change_to(only_read)
  expect scope.check_update(only_read, first) fails Denial.cannot_change_from(only_read)
}

test "a lock on everything doesn't allow an impossible record" {
  schema = small_world.schema()
  scope = scope_of(schema, [:writing(:all_of([]))])
  possible = small_world.all_records()[0]
  expect scope.check_update(
    possible,
    possible.updated("day", :number(3)),
  ) fails Mismatch.out_of_range("day", 3)
}

test "the new version is checked in full, whatever its order and whichever fields it has" {
  scope = scope_of(small_world.schema(), [:writing(:at_most("day", 0))])
  before = small_world.all_records()[0]
  values = copy before.values.into_list()
  moved = Record(values.reversed()).updated("day", :number(1))
  expect scope.check_update(before, Record(values.reversed())) succeeds
  expect scope.check_update(before, moved) fails Denial.cannot_change_to(moved)
  expect scope.check_update(before, Record(values[..3])) fails Mismatch.missing_field("hotel")
  expect scope.check_update(before, before.updated("dya", :number(1))) fails Mismatch.unknown_field(
    "dya"
  )

  // This has the old version's values in the same places, but two of them under each other's names.
  swapped = Record([("price", values[0].1), values[1], ("day", values[2].1), values[3]])
  expect scope.check_update(before, swapped) fails Mismatch.out_of_range("price", -1)
}

test "a scope that's added to allows what its old and new locks describe" (seed: u32) {
  var rng = random.new(seed)
  world = World(edit rng)
  schema = world.schema()
  records = world.records()
  var locks = world.random_locks(edit rng), scope = scope_of(schema, locks)
  for _ in 0..12 {
    more = world.random_locks(edit rng)
    scope.add(Footprint(schema, more), proof_only(more))
    locks.extend(more)
    for _ in 0..30 {
      record = records[rng.below(records.size)]
      expect scope.covers(record, for_writing: false) == small_world.is_locked(record, locks)
      expect scope.covers(record, for_writing: true) == is_written(record, locks)
    }
  }
}
