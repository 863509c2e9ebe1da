// A set of records, kept as a union of boxes.

import ./box { Coordinate, Side }

// The boxes lie end to end in one list. They may overlap.
pub type Region { pub readonly field_count: Size, sides: List<Side> } where field_count > 0

pub fn Region.empty(field_count: Size) -> Region { Region { field_count, sides: [] } }

pub fn Region.of_box(box: [Side]) -> Region { Region { field_count: box.size, sides: copy box } }

// Makes a copy of the box for each of the sides, with that side in the given field.
pub fn Region.of_sides(box: [Side], field: Size, sides: [Side]) -> Region {
  var region = Region.empty(box.size)
  for number, side in sides {
    region.sides.extend(box)
    region.sides[number * box.size + field] = side
  }

  region
}

pub fn Region.box_count(self) -> Size { @sides.size / @field_count }

pub fn Region.box(self, number: Size) -> [Side] {
  @sides[number * @field_count..(number + 1) * @field_count]
}

pub fn Region.covers(self, point: [Coordinate]) -> Bool {
  for number in 0..@box_count() {
    if box.covers(@box(number), point) { return true }
  }

  false
}

pub fn Region.clear(edit self) { @sides.clear() }

pub fn Region.add_all(edit self, take other: Region) {
  require other.field_count == @field_count

  if @sides.is_empty() { @sides = take other.sides } else { @sides.extend(other.sides) }
}

// Keeps only the records whose value for the field is in the limit.
pub fn Region.narrow(edit self, field: Size, limit: Side) {
  var kept_size = 0
  for start in 0..@sides.size by @field_count {
    side = @sides[start + field].intersection(limit) else continue
    if kept_size < start { @sides.copy_items(start, kept_size, @field_count) }
    @sides[kept_size + field] = side
    kept_size += @field_count
  }

  @sides.truncate(kept_size)
}

pub fn Region.intersection(self, other: Region) -> Region {
  require other.field_count == @field_count

  var shared = Region.empty(@field_count)
  for mine in 0..@box_count() {
    for theirs in 0..other.box_count() { shared.add_intersection(@box(mine), other.box(theirs)) }
  }

  shared
}

fn Region.add_intersection(edit self, a: [Side], b: [Side]) {
  start = @sides.size
  for field, side in a {
    shared = side.intersection(b[field]) else return @sides.truncate(start)
    @sides.push(shared)
  }
}
