// What a request reads and writes, as boxes.

must only panic explicitly

import ./box { Coordinate, Side, is_inside }
import ./condition { Condition }
import ./record { Record }
import ./region { PrunedRegion, Region }
import ./schema { Mismatch, Schema }

// A lock for writing allows reading too.
pub type Lock = reading(Condition) | writing(Condition)

pub spec fn Lock.condition(self) -> Condition {
  match self {
    :reading(condition) | :writing(condition) => condition
  }
}

// Some lock's condition matches the record, and it's one for writing if that's asked for.
pub spec fn is_locked(locks: [Lock], record: Record, for_writing: Bool) -> Bool {
  any lock in locks {
    (lock is :writing(_) or not for_writing) and lock.condition().matches(record)
  }
}

pub proof fn locks_mean_the_same(
  locks: [Lock],
  schema: Schema,
  record: Record,
  point: [Coordinate],
  for_writing: Bool,
) {
  require schema.is_possible(record), schema.is_point_of(point, record)
  claim is_inside(point, schema.universe)
  claim is_locked_at(locks, schema, point, for_writing) == is_locked(locks, record, for_writing)

  schema.point_is_possible(record, point)
  prove every lock in locks {
    lock.condition().holds_at(schema, point) == lock.condition().matches(record)
  } by {
    lock.condition().means_the_same(schema, record, point)
  }
}

// The same, for a record's point.
pub spec fn is_locked_at(
  locks: [Lock],
  schema: Schema,
  point: [Coordinate],
  for_writing: Bool,
) -> Bool {
  any lock in locks {
    (lock is :writing(_) or not for_writing) and lock.condition().holds_at(schema, point)
  }
}

// The boxes are numbered with those that are written first. They're counted once, as that divides.
pub type Footprint {
  pub readonly reads: PrunedRegion,
  pub readonly writes: PrunedRegion,
  write_count: Size,
  box_count: Size,
}
  claim @write_count == @writes.region.box_count()
    and @box_count == @write_count + @reads.region.box_count()
  claim @reads.region.field_count == @writes.region.field_count

pub fn Footprint.field_count(self) -> Size { @writes.region.field_count }

pub spec fn Footprint.writes_box(self, number: Int) -> Bool { number < @write_count }

pub spec fn Footprint.sides(self, number: Int) -> [Side] {
  opaque

  claim if 0 <= number < @box_count { result.size == @field_count() }

  if @writes_box(number) {
    @writes.region.sides_of(number)
  } else {
    @reads.region.sides_of(number - @write_count)
  }
}

pub spec fn Footprint.has(self, point: [Coordinate], for_writing: Bool) -> Bool {
  any number in 0..@box_count {
    (@writes_box(number) or not for_writing) and is_inside(point, @sides(number))
  }
}

// It has exactly the possible points that the locks describe.
pub spec fn Footprint.is_of(self, locks: [Lock], schema: Schema) -> Bool {
  @field_count() == schema.universe.size and every point: [Coordinate] {
    every for_writing: Bool {
      @has(point, for_writing)
        == (is_inside(point, schema.universe) and is_locked_at(locks, schema, point, for_writing))
    }
  }
}

proof fn Footprint.is_its_regions(self, point: [Coordinate], for_writing: Bool) {
  claim @has(point, for_writing)
    == (@writes.region.has(point) or (not for_writing and @reads.region.has(point)))

  prove every number in 0..@reads.region.box_count() {
    @sides(number + @write_count) == @reads.region.sides_of(number)
  }
}

pub proof fn Footprint.is_its_regions_everywhere(self) {
  claim every point: [Coordinate] {
    every for_writing: Bool {
      @has(point, for_writing)
        == (@writes.region.has(point) or (not for_writing and @reads.region.has(point)))
    }
  } by {
    @is_its_regions(point, for_writing)
  }
}

pub spec fn Footprint.has_box(self, sides: [Side], for_writing: Bool) -> Bool {
  sides.size == @field_count() and every point: [Coordinate] {
    if is_inside(point, sides) { @has(point, for_writing) }
  }
}

// Both requests have the point, and at least one of them writes it.
pub spec fn Footprint.clashes_at(self, other: Footprint, point: [Coordinate]) -> Bool {
  (@has(point, true) and other.has(point, false)) or (@has(point, false) and other.has(point, true))
}

pub fn Footprint.new(schema: Schema, locks: [Lock]) -> Footprint fails Mismatch {
  claim if succeeds { result.is_of(locks, schema) }

  var reads = Region.empty(schema.universe.size), writes = Region.empty(schema.universe.size)
  for done, lock in locks {
    invariant every point: [Coordinate] {
      writes.has(point)
        == (is_inside(point, schema.universe) and any at in 0..done {
          locks[at] is :writing(condition) and condition.holds_at(schema, point)
        })
    }

    invariant every point: [Coordinate] {
      reads.has(point)
        == (is_inside(point, schema.universe) and any at in 0..done {
          locks[at] is :reading(condition) and condition.holds_at(schema, point)
        })
    }

    match lock {
      :reading(condition) => condition.add_to(edit reads, schema)
      :writing(condition) => condition.add_to(edit writes, schema)
    }
  }

  Footprint.of_regions(PrunedRegion(reads, schema.universe), PrunedRegion(writes, schema.universe))
}

pub fn Footprint.of_regions(take reads: PrunedRegion, take writes: PrunedRegion) -> Footprint {
  proved require reads.region.field_count == writes.region.field_count
  claim result.field_count() == (old writes).region.field_count
  claim every point: [Coordinate] {
    every for_writing: Bool {
      result.has(point, for_writing)
        == ((old writes).region.has(point) or (not for_writing and (old reads).region.has(point)))
    }
  }

  write_count = writes.region.box_count()
  footprint = Footprint {
    write_count,
    box_count: write_count + reads.region.box_count(),
    reads,
    writes,
  }

  prove every point: [Coordinate] {
    every for_writing: Bool {
      footprint.has(point, for_writing)
        == (footprint.writes.region.has(point)
          or (not for_writing and footprint.reads.region.has(point)))
    }
  } by {
    footprint.is_its_regions(point, for_writing)
  }

  footprint
}

pub fn Footprint.empty(field_count: Size) -> Footprint {
  require field_count > 0

  Footprint.of_regions(PrunedRegion.empty(field_count), PrunedRegion.empty(field_count))
}

pub fn Footprint.of_region(take region: PrunedRegion, is_write: Bool) -> Footprint {
  nothing = PrunedRegion.empty(region.region.field_count)
  if is_write {
    Footprint.of_regions(nothing, region)
  } else {
    Footprint.of_regions(region, nothing)
  }
}

// Adds the other's records. This renumbers the boxes, so it's not for a footprint in the table.
pub fn Footprint.add_all(edit self, other: Footprint, universe: [Side]) {
  require other.field_count() == @field_count() and universe.size == @field_count()
  claim @field_count() == other.field_count()
  claim every point: [Coordinate] {
    every for_writing: Bool {
      @has(point, for_writing)
        == ((old self).has(point, for_writing) or other.has(point, for_writing))
    }
  }

  @reads.add_all(other.reads.region, universe)
  @writes.add_all(other.writes.region, universe)
  @write_count = @writes.region.box_count()
  @box_count = @write_count + @reads.region.box_count()

  prove every point: [Coordinate] {
    every for_writing: Bool {
      @has(point, for_writing)
        == ((old self).has(point, for_writing) or other.has(point, for_writing))
    }
  } by {
    @is_its_regions(point, for_writing)
  }
}

// All the records that any of these has.
pub fn Footprint.union(parts: [Frozen<Footprint>], universe: [Side]) -> Footprint {
  require universe.size > 0 and every part in parts { part.field_count() == universe.size }

  var all = Footprint.empty(universe.size)
  for part in parts { all.add_all(part, universe) }
  all
}

pub fn Footprint.box_count(self) -> Size { @box_count }

pub fn Footprint.is_write(self, number: Size) -> Bool { number < @write_count }

pub fn Footprint.box(self, number: Size) -> [Side] {
  require number < @box_count
  claim result == @sides(number)

  if @is_write(number) {
    @writes.region.box(number)
  } else {
    @reads.region.box(number - @write_count)
  }
}

pub fn Footprint.covers(self, point: [Coordinate], for_writing: Bool) -> Bool {
  require point.size == @field_count()
  claim result == @has(point, for_writing)

  proof @is_its_regions(point, for_writing)
  (not for_writing and @reads.covers(point)) or @writes.covers(point)
}

// Returns true if the box lies wholly inside one that's strong enough.
pub fn Footprint.has_container(self, sides: [Side], for_writing: Bool) -> Bool {
  require sides.size == @field_count()
  claim if result { @has_box(sides, for_writing) }

  proof @is_its_regions_everywhere()
  (not for_writing and @reads.has_container(sides)) or @writes.has_container(sides)
}

// Returns a box that's strong enough and overlaps this one. It prefers those that were added last.
pub fn Footprint.last_overlap(self, sides: [Side], for_writing: Bool) -> [Side]? {
  from self
  require sides.size == @field_count()
  claim if result is some(found) { @has_box(found, for_writing) }
  claim every point: [Coordinate] {
    if result is none and is_inside(point, sides) { not @has(point, for_writing) }
  }

  proof @is_its_regions_everywhere()
  if not for_writing and @reads.last_overlap(sides) is some(found) { return found }
  @writes.last_overlap(sides)
}

// Returns a point that both have, and at least one of them writes. It's quickest if the other has
// fewer boxes.
pub fn Footprint.conflict_with(self, other: Footprint) -> List<Coordinate>? {
  require other.field_count() == @field_count()
  claim if result is some(point) {
    @clashes_at(other, point)
  } else {
    every point: [Coordinate] { not @clashes_at(other, point) }
  }

  for number in 0..other.box_count() {
    mine = @last_overlap(other.box(number), for_writing: not other.is_write(number)) else continue
    return box.shared_point(mine, other.box(number)) else panic("the two overlap")
  }

  none
}

// The old form of union. Footprint is public, so this stays for any program that calls it.
pub fn Footprint.of_parts(parts: [(Int, Frozen<Footprint>)], universe: [Side]) -> Footprint {
  require universe.size > 0 and every (_, part) in parts { part.field_count() == universe.size }

  Footprint.union(parts.map(((_, part)) => part), universe)
}
