// A set of records, kept as a union of boxes.

import ./box { Coordinate, Side }
import ./box_index { BoxIndex }
import ./placement { Yardstick }

// Up to this many boxes, trying each is quicker than building an index.
const max_unindexed = 16

// The boxes lie end to end in one list. They may overlap.
pub type Region { pub readonly field_count: Size, sides: List<Side> } where field_count > 0

pub fn Region.empty(field_count: Size) -> Region { Region { field_count, sides: [] } }

pub fn Region.of_box(box: [Side]) -> Region { Region { field_count: box.size, sides: copy box } }

// Makes a copy of the box for each of the sides, with that side in the given field.
pub fn Region.of_sides(box: [Side], field: Size, sides: [Side]) -> Region {
  var region = Region.empty(box.size)
  for number, side in sides {
    region.sides.extend(box)
    region.sides[number * box.size + field] = side
  }

  region
}

pub fn Region.box_count(self) -> Size { @sides.size / @field_count }

// The box that has this number, or nothing if there isn't one.
pub spec fn Region.sides_of(self, number: Int) -> [Side] {
  opaque

  claim if 0 <= number < @box_count() { result.size == @field_count }

  if 0 <= number < @box_count() {
    @sides[number * @field_count..(number + 1) * @field_count]
  } else {
    []
  }
}

pub fn Region.box(self, number: Size) -> [Side] {
  require number < @box_count()
  claim result == @sides_of(number)

  @sides[number * @field_count..(number + 1) * @field_count]
}

pub fn Region.clear(edit self) { @sides.clear() }

pub fn Region.add_all(edit self, take other: Region) {
  require other.field_count == @field_count

  if @sides.is_empty() {
    @sides = take other.sides
    return
  }

  for number in 0..other.box_count() {
    if not @join_to_last(other.box(number)) { @sides.extend(other.box(number)) }
  }
}

// Stretches the last box over a new one, if their union is a box. Alternatives for one field
// usually come together, so this keeps a run of ids or a choice of categories to a single box.
fn Region.join_to_last(edit self, next: [Side]) -> Bool {
  edit last = @sides[@sides.size - @field_count..]
  var different: Size? = none
  for field, side in next {
    if side == last[field] { continue }
    if different is not none { return false }
    different = field
  }

  field = different else return true
  last[field] = last[field].union(next[field]) else return false
  true
}

// Keeps only the records whose value for the field is in the limit.
pub fn Region.narrow(edit self, field: Size, limit: Side) {
  var kept_size = 0
  for start in 0..@sides.size by @field_count {
    side = @sides[start + field].intersection(limit) else continue
    if kept_size < start { @sides.copy_items(start, kept_size, @field_count) }
    @sides[kept_size + field] = side
    kept_size += @field_count
  }

  @sides.truncate(kept_size)
}

// Replaces each box with some copies of it, which have the chosen sides in the field.
pub fn Region.multiply(edit self, field: Size, count: Size, side_of: fn(Size) -> Side) {
  require count > 0

  if count > 1 {
    var copies = List<Side>()
    copies.reserve(@sides.size * count)
    for sides in @sides.chunks(@field_count) {
      for _ in 0..count { copies.extend(sides) }
    }

    @sides = copies
  }

  var at = field
  while at < @sides.size {
    for choice in 0..count {
      @sides[at] = side_of(choice)
      at += @field_count
    }
  }
}

// Keeps only the records that are in the other region too. This is where the number of boxes can
// multiply, so both regions are pruned first.
pub fn Region.intersect(edit self, take other: Region, universe: [Side]) {
  require other.field_count == @field_count

  mine = replace(edit self, Region.empty(other.field_count))
  if mine.box_count() <= 1 or other.box_count() <= 1 { return @add_intersections(mine, other) }

  pruned = PrunedRegion(mine, universe).region
  theirs = PrunedRegion(other, universe)
  index = theirs.index else return @add_intersections(pruned, theirs.region)
  var overlaps = List<Int>()
  for number in 0..pruned.box_count() {
    index.list_overlaps(pruned.box(number), edit overlaps)
    for overlap in overlaps {
      @add_intersection(pruned.box(number), theirs.region.box(overlap))
    }
  }
}

fn Region.add_intersections(edit self, a: Region, b: Region) {
  for in_a in 0..a.box_count() {
    for in_b in 0..b.box_count() { @add_intersection(a.box(in_a), b.box(in_b)) }
  }
}

fn Region.add_intersection(edit self, a: [Side], b: [Side]) {
  start = @sides.size
  for field, side in a {
    shared = side.intersection(b[field]) else return @sides.truncate(start)
    @sides.push(shared)
  }
}

// Ties are in order of position, so that one insert after another touches the same nodes.
fn Region.largest_first(self, universe: [Side]) -> List<(F64, [Side])> {
  from self

  yardstick = Yardstick(universe)
  var order =
    List.filled_by(@box_count(), number => (-yardstick.volume(@box(number)), @box(number)))
  order.sort()
  order
}

// A finished region. If it had many boxes, those that lie inside others have been dropped, and the
// rest are in order of size. An index has their numbers as their stamps.
pub type PrunedRegion { pub readonly region: Region, index: Box<BoxIndex>? }

pub fn PrunedRegion.new(take region: Region, universe: [Side]) -> PrunedRegion {
  if region.box_count() <= max_unindexed { return PrunedRegion { region, index: none } }

  // Taking the largest first means that a box comes after any that contains it.
  var kept = Region.empty(region.field_count), index = BoxIndex(universe)
  for (_, candidate) in region.largest_first(universe) {
    if index.has_container(candidate) { continue }
    _ = index.insert(candidate, kept.box_count())
    kept.sides.extend(candidate)
  }

  PrunedRegion { region: kept, index: Box.of(index) }
}

pub fn PrunedRegion.empty(field_count: Size) -> PrunedRegion {
  PrunedRegion { region: Region.empty(field_count), index: none }
}

// For boxes that don't overlap, this gives the order that new does, without building an index.
pub fn PrunedRegion.of_disjoint(take region: Region, universe: [Side]) -> PrunedRegion {
  if region.box_count() <= max_unindexed { return PrunedRegion { region, index: none } }

  var sorted = Region.empty(region.field_count)
  sorted.sides.reserve(region.sides.size)
  for (_, next) in region.largest_first(universe) { sorted.sides.extend(next) }
  PrunedRegion { region: sorted, index: none }
}

pub fn PrunedRegion.covers(self, point: [Coordinate]) -> Bool {
  if @index is some(index) { return index.has_container(point.map(value => value.side())) }

  for number in 0..@region.box_count() {
    if box.covers(@region.box(number), point) { return true }
  }

  false
}
