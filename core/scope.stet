// Which records a request may touch. It keeps this, so that it can check them without the table.

import ./footprint { Footprint, Lock, is_locked, locks_mean_the_same }
import ./product { Product }
import ./record { Record }
import ./schema { Mismatch, Schema }
import ./signature { Layout }

// Why a request may not touch a record.
pub type Denial =
  | cannot_read(Record)
  | cannot_write(Record)
  | cannot_change_from(Record)
  | cannot_change_to(Record)

Denial is Shown {
  fn text(self) -> Text {
    match self {
      :cannot_read(record) => "no lock covers {record}"
      :cannot_write(record) => "no write lock covers {record}"
      :cannot_change_from(record) => "no write lock covers the record before the change, {record}"
      :cannot_change_to(record) => "no write lock covers the record after the change, {record}"
    }
  }
}

pub type Shape =
  | product(Frozen<Product>)
  | footprint(Frozen<Footprint>)
  // This isn't shared with the table, so changing it never copies it.
  | editable(Box<Footprint>)

// What never changes about a table.
pub data Setup { schema: Frozen<Schema>, layout: Layout }
  where layout.field_count == schema.universe.size

pub fn Setup.new(take schema: Schema) -> Setup {
  Setup { layout: Layout(schema), schema: Frozen.of(schema) }
}

pub spec fn Shape.is_of(self, locks: [Lock], schema: Schema) -> Bool {
  match self {
    :product(product) => product.is_of(locks, schema)
    :footprint(footprint) => footprint.is_of(locks, schema)
    :editable(footprint) => footprint.is_of(locks, schema)
  }
}

pub type Scope {
  pub readonly setup: Frozen<Setup>,
  shape: Shape,
  pub readonly locks: ProofOnly<List<Lock>>,
}
  claim @shape.is_of(@locks, @setup.schema)

pub fn Scope.new(
  take setup: Frozen<Setup>,
  take shape: Shape,
  locks: ProofOnly<List<Lock>>,
) -> Scope {
  proved require shape.is_of(locks, setup.schema)
  claim result.locks == locks and identical(result.setup, old setup)

  Scope { setup, shape, locks }
}

// It has the same locks, so its checks answer as they did.
pub spec fn Scope.is_same_as(self, earlier: Scope) -> Bool {
  @locks == earlier.locks and identical(@setup, earlier.setup)
}

pub spec fn Scope.is_more_than(self, earlier: Scope, added: [Lock]) -> Bool {
  @locks == earlier.locks + added and identical(@setup, earlier.setup)
}

// It has just these locks, and they allow nothing that the earlier scope didn't.
pub spec fn Scope.is_narrowed_to(self, earlier: Scope, named: [Lock]) -> Bool {
  @locks == named and identical(@setup, earlier.setup) and every record: Record {
    every for_writing: Bool {
      if @allows(record, for_writing) { earlier.allows(record, for_writing) }
    }
  }
}

// Gets ready to be added to or narrowed.
pub fn Scope.make_editable(edit self) {
  claim @is_same_as(old self) and @shape is :editable(_)

  footprint: Footprint = match @shape {
    :product(product) => product.footprint(@setup.schema)
    :footprint(shared) => copy shared.value
    :editable(_) => return
  }

  @shape = :editable(Box.of(footprint))
}

pub fn Scope.held(self) -> read Footprint {
  claim result.is_of(@locks, @setup.schema)

  :editable(footprint) = @shape else panic("it's made editable first")
  footprint.value
}

// Adds the locks that the footprint was made from.
pub fn Scope.add(edit self, footprint: Footprint, locks: ProofOnly<List<Lock>>) {
  proved require footprint.is_of(locks, @setup.schema)
  claim @is_more_than(old self, locks)

  @make_editable()
  :editable(held) = edit @shape else never
  held.add_all(footprint, @setup.schema.universe)
  @locks = proof_only(@locks + locks)
}

// Keeps just the locks that the footprint was made from.
pub fn Scope.narrow(edit self, take footprint: Footprint, locks: ProofOnly<List<Lock>>) {
  proved require footprint.is_of(locks, @setup.schema)
  claim @locks == locks and identical(@setup, old @setup)

  @shape = :editable(Box.of(footprint))
  @locks = locks
}

// The record is a possible one, and matches the condition of a lock that's strong enough.
pub spec fn Scope.allows(self, record: Record, for_writing: Bool) -> Bool {
  @setup.schema.is_possible(record) and is_locked(@locks, record, for_writing)
}

pub fn Scope.check_read(self, record: Record) fails Denial | Mismatch {
  claim succeeds == @allows(record, false)

  if not @covers(record, for_writing: false) { fail Denial.cannot_read(record) }
}

pub fn Scope.check_write(self, record: Record) fails Denial | Mismatch {
  claim succeeds == @allows(record, true)

  if not @covers(record, for_writing: true) { fail Denial.cannot_write(record) }
}

// The two versions of the record may be covered by different locks.
pub fn Scope.check_update(self, before: Record, after: Record) fails Denial | Mismatch {
  claim succeeds == (@allows(before, true) and @allows(after, true))

  if not @covers(before, for_writing: true) { fail Denial.cannot_change_from(before) }
  proof @product_is_exact(before, true)
  is_still_covered = match @shape {
    :product(product) => product.still_covers(@setup.schema, before, after)
    :footprint(_) | :editable(_) => @covers(after, for_writing: true)
  }

  if not is_still_covered { fail Denial.cannot_change_to(after) }
}

fn Scope.covers(self, record: Record, for_writing: Bool) -> Bool fails Mismatch {
  claim succeeds == @setup.schema.is_possible(record)
  claim if succeeds { result == is_locked(@locks, record, for_writing) }

  proof @product_is_exact(record, for_writing)
  match @shape {
    :product(product) =>
      product.covers(@setup.schema, record) and (product.is_write or not for_writing)
    :footprint(footprint) => @boxes_cover(footprint, record, for_writing)
    :editable(footprint) => @boxes_cover(footprint, record, for_writing)
  }
}

fn Scope.boxes_cover(self, footprint: Footprint, record: Record, for_writing: Bool) -> Bool
    fails Mismatch {
  proved require footprint.is_of(@locks, @setup.schema)
  claim succeeds == @setup.schema.is_possible(record)
  claim if succeeds { result == is_locked(@locks, record, for_writing) }

  point = @setup.schema.point_of(record)
  proof locks_mean_the_same(@locks, @setup.schema, record, point, for_writing)
  footprint.covers(point, for_writing)
}

proof fn Scope.product_is_exact(self, record: Record, for_writing: Bool) {
  claim if @shape is :product(product) and @setup.schema.is_possible(record) {
    is_locked(@locks, record, for_writing)
      == (product.allows_record(@setup.schema, record) and (product.is_write or not for_writing))
  }

  if @shape is :product(product) and @setup.schema.is_possible(record) {
    point = @setup.schema.point_for(record)
    locks_mean_the_same(@locks, @setup.schema, record, point, for_writing)
    product.allows_its_point(@setup.schema, record, point)
  }
}
