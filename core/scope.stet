// Which records a request may touch. It keeps this, so that it can check them without the table.

import ./footprint { Footprint, Lock }
import ./product { Product }
import ./record { Record }
import ./schema { Mismatch, Schema }

// Why a request may not touch a record.
pub type Denial =
  | cannot_read(Record)
  | cannot_write(Record)
  | cannot_change_from(Record)
  | cannot_change_to(Record)

Denial is Shown {
  fn text(self) -> Text {
    match self {
      :cannot_read(record) => "no lock covers {record}"
      :cannot_write(record) => "no write lock covers {record}"
      :cannot_change_from(record) => "no write lock covers the record before the change, {record}"
      :cannot_change_to(record) => "no write lock covers the record after the change, {record}"
    }
  }
}

pub type Shape = product(Frozen<Product>) | footprint(Frozen<Footprint>)

pub fn Shape.new(schema: Schema, locks: [Lock]) -> Shape fails Mismatch {
  if Product.reduce(schema, locks) is some(simple) { return :product(Frozen.of(simple)) }
  :footprint(Frozen.of(Footprint(schema, locks)))
}

pub data Scope { schema: Frozen<Schema>, shape: Shape }

pub fn Scope.footprint(self) -> Frozen<Footprint> {
  match @shape {
    :product(product) => Frozen.of(product.footprint(@schema))
    :footprint(footprint) => footprint
  }
}

pub fn Scope.check_read(self, record: Record) fails Denial | Mismatch {
  is_covered = match @shape {
    :product(product) => product.covers(@schema, record)
    :footprint(footprint) => footprint.covers(@schema.point_of(record))
  }

  if not is_covered { fail Denial.cannot_read(record) }
}

pub fn Scope.check_write(self, record: Record) fails Denial | Mismatch {
  if not @may_write(record) { fail Denial.cannot_write(record) }
}

// The two versions of the record may be covered by different locks.
pub fn Scope.check_update(self, before: Record, after: Record) fails Denial | Mismatch {
  if not @may_write(before) { fail Denial.cannot_change_from(before) }
  if not @may_write(after) { fail Denial.cannot_change_to(after) }
}

fn Scope.may_write(self, record: Record) -> Bool fails Mismatch {
  match @shape {
    :product(product) => product.covers(@schema, record) and product.is_write
    :footprint(footprint) => footprint.writes.covers(@schema.point_of(record))
  }
}
