// What a request reads and writes, and which records that lets it touch.

import ./condition { Condition }
import ./record { Record }
import ./region { PrunedRegion, Region }
import ./schema { Mismatch, Schema }

// A lock for writing allows reading too.
pub type Lock = reading(Condition) | writing(Condition)

// Why a request may not touch a record.
pub type Denial =
  | cannot_read(Record)
  | cannot_write(Record)
  | cannot_change_from(Record)
  | cannot_change_to(Record)

Denial is Shown {
  fn text(self) -> Text {
    match self {
      :cannot_read(record) => "no lock covers {record}"
      :cannot_write(record) => "no write lock covers {record}"
      :cannot_change_from(record) => "no write lock covers the record before the change, {record}"
      :cannot_change_to(record) => "no write lock covers the record after the change, {record}"
    }
  }
}

pub type Footprint { pub readonly reads: PrunedRegion, pub readonly writes: PrunedRegion }

pub fn Footprint.new(schema: Schema, locks: [Lock]) -> Footprint fails Mismatch {
  var reads = Region.empty(schema.universe.size), writes = Region.empty(schema.universe.size)
  for lock in locks {
    match lock {
      :reading(condition) => condition.add_to(edit reads, schema)
      :writing(condition) => condition.add_to(edit writes, schema)
    }
  }

  Footprint {
    reads: PrunedRegion(reads, schema.universe),
    writes: PrunedRegion(writes, schema.universe),
  }
}

pub fn Footprint.check_read(self, schema: Schema, record: Record) fails Denial | Mismatch {
  point = schema.point_of(record)
  if not (@reads.covers(point) or @writes.covers(point)) { fail Denial.cannot_read(record) }
}

pub fn Footprint.check_write(self, schema: Schema, record: Record) fails Denial | Mismatch {
  if not @writes.covers(schema.point_of(record)) { fail Denial.cannot_write(record) }
}

// The two versions of the record may be covered by different locks.
pub fn Footprint.check_update(self, schema: Schema, before: Record, after: Record)
    fails Denial | Mismatch {
  if not @writes.covers(schema.point_of(before)) { fail Denial.cannot_change_from(before) }
  if not @writes.covers(schema.point_of(after)) { fail Denial.cannot_change_to(after) }
}
