// Which records a request may touch. It keeps this, so that it can check them without the table.

import ./footprint { Footprint }
import ./product { Product }
import ./record { Record }
import ./schema { Mismatch, Schema }
import ./signature { Layout }

// Why a request may not touch a record.
pub type Denial =
  | cannot_read(Record)
  | cannot_write(Record)
  | cannot_change_from(Record)
  | cannot_change_to(Record)

Denial is Shown {
  fn text(self) -> Text {
    match self {
      :cannot_read(record) => "no lock covers {record}"
      :cannot_write(record) => "no write lock covers {record}"
      :cannot_change_from(record) => "no write lock covers the record before the change, {record}"
      :cannot_change_to(record) => "no write lock covers the record after the change, {record}"
    }
  }
}

pub type Shape = product(Frozen<Product>) | footprint(Frozen<Footprint>)

// What never changes about a table.
pub data Setup { schema: Frozen<Schema>, layout: Layout }

pub fn Setup.new(take schema: Schema) -> Setup {
  Setup { layout: Layout(schema), schema: Frozen.of(schema) }
}

pub data Scope { setup: Frozen<Setup>, shape: Shape }

pub fn Scope.check_read(self, record: Record) fails Denial | Mismatch {
  is_covered = match @shape {
    :product(product) => product.covers(@setup.schema, record)
    :footprint(footprint) => footprint.covers(@setup.schema.point_of(record), for_writing: false)
  }

  if not is_covered { fail Denial.cannot_read(record) }
}

pub fn Scope.check_write(self, record: Record) fails Denial | Mismatch {
  if not @may_write(record) { fail Denial.cannot_write(record) }
}

// The two versions of the record may be covered by different locks.
pub fn Scope.check_update(self, before: Record, after: Record) fails Denial | Mismatch {
  if not @may_write(before) { fail Denial.cannot_change_from(before) }
  is_still_covered = match @shape {
    :product(product) => product.still_covers(@setup.schema, before, after)
    :footprint(_) => @may_write(after)
  }

  if not is_still_covered { fail Denial.cannot_change_to(after) }
}

fn Scope.may_write(self, record: Record) -> Bool fails Mismatch {
  match @shape {
    :product(product) => product.covers(@setup.schema, record) and product.is_write
    :footprint(footprint) => footprint.covers(@setup.schema.point_of(record), for_writing: true)
  }
}
