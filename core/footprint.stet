// What a request reads and writes, as boxes.

import ./box { Coordinate, Side }
import ./condition { Condition }
import ./region { PrunedRegion, Region }
import ./schema { Mismatch, Schema }

// A lock for writing allows reading too.
pub type Lock = reading(Condition) | writing(Condition)

pub spec fn Lock.condition(self) -> Condition {
  match self {
    :reading(condition) | :writing(condition) => condition
  }
}

// Some lock covers the point, and it's one for writing if that's asked for.
pub spec fn is_locked_at(
  locks: [Lock],
  schema: Schema,
  point: [Coordinate],
  for_writing: Bool,
) -> Bool {
  any lock in locks {
    (lock is :writing(_) or not for_writing) and lock.condition().holds_at(schema, point)
  }
}

// The boxes are numbered with those that are written first. They're counted once, as that divides.
pub type Footprint {
  pub readonly reads: PrunedRegion,
  pub readonly writes: PrunedRegion,
  write_count: Size,
  box_count: Size,
}

pub fn Footprint.new(schema: Schema, locks: [Lock]) -> Footprint fails Mismatch {
  var reads = Region.empty(schema.universe.size), writes = Region.empty(schema.universe.size)
  for lock in locks {
    match lock {
      :reading(condition) => condition.add_to(edit reads, schema)
      :writing(condition) => condition.add_to(edit writes, schema)
    }
  }

  Footprint.of_regions(PrunedRegion(reads, schema.universe), PrunedRegion(writes, schema.universe))
}

fn Footprint.of_regions(take reads: PrunedRegion, take writes: PrunedRegion) -> Footprint {
  write_count = writes.region.box_count()
  Footprint { write_count, box_count: write_count + reads.region.box_count(), reads, writes }
}

pub fn Footprint.of_region(take region: PrunedRegion, is_write: Bool) -> Footprint {
  nothing = PrunedRegion.empty(region.region.field_count)
  if is_write {
    Footprint.of_regions(nothing, region)
  } else {
    Footprint.of_regions(region, nothing)
  }
}

pub fn Footprint.box_count(self) -> Size { @box_count }

pub fn Footprint.is_write(self, number: Size) -> Bool { number < @write_count }

pub fn Footprint.box(self, number: Size) -> [Side] {
  if @is_write(number) {
    @writes.region.box(number)
  } else {
    @reads.region.box(number - @write_count)
  }
}

pub fn Footprint.covers(self, point: [Coordinate]) -> Bool {
  @reads.covers(point) or @writes.covers(point)
}
