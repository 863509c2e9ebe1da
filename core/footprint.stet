// What a request reads and writes, as boxes.

import ./box { Coordinate, Side }
import ./condition { Condition }
import ./region { PrunedRegion, Region }
import ./schema { Mismatch, Schema }

// A lock for writing allows reading too.
pub type Lock = reading(Condition) | writing(Condition)

pub type Footprint { pub readonly reads: PrunedRegion, pub readonly writes: PrunedRegion }

pub fn Footprint.new(schema: Schema, locks: [Lock]) -> Footprint fails Mismatch {
  var reads = Region.empty(schema.universe.size), writes = Region.empty(schema.universe.size)
  for lock in locks {
    match lock {
      :reading(condition) => condition.add_to(edit reads, schema)
      :writing(condition) => condition.add_to(edit writes, schema)
    }
  }

  Footprint {
    reads: PrunedRegion(reads, schema.universe),
    writes: PrunedRegion(writes, schema.universe),
  }
}

pub fn Footprint.of_region(take region: PrunedRegion, is_write: Bool) -> Footprint {
  nothing = PrunedRegion.empty(region.region.field_count)
  if is_write {
    Footprint { reads: nothing, writes: region }
  } else {
    Footprint { reads: region, writes: nothing }
  }
}

// The boxes are numbered with those that are written first.
pub fn Footprint.box_count(self) -> Size { @writes.region.box_count() + @reads.region.box_count() }

pub fn Footprint.is_write(self, number: Size) -> Bool { number < @writes.region.box_count() }

pub fn Footprint.box(self, number: Size) -> [Side] {
  if @is_write(number) { return @writes.region.box(number) }
  @reads.region.box(number - @writes.region.box_count())
}

pub fn Footprint.covers(self, point: [Coordinate]) -> Bool {
  @reads.covers(point) or @writes.covers(point)
}
