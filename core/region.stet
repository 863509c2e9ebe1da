// A set of records, kept as a union of boxes.

must only panic explicitly

import ./box { Coordinate, Side, do_overlap, is_inside }
import ./box_index { BoxIndex, Match }
import ./cutoff { Cutoff }

// Up to this many boxes, trying each is quicker than building an index.
const max_unindexed = 16

// The boxes lie end to end in one list. They may overlap.
pub type Region { pub readonly field_count: Size, count: Size = 0, sides: List<Side> = [] }
  where field_count > 0
  claim @sides.size == @count * @field_count

// The box that has this number, or nothing if there isn't one.
pub spec fn Region.sides_of(self, number: Int) -> [Side] {
  opaque

  claim if 0 <= number < @count { result.size == @field_count }

  if 0 <= number < @count { @sides[number * @field_count..(number + 1) * @field_count] } else { [] }
}

pub spec fn Region.has(self, point: [Coordinate]) -> Bool { @has_before(@count, point) }

// All of the box's records are in the region.
pub spec fn Region.has_box(self, sides: [Side]) -> Bool {
  sides.size == @field_count and every point: [Coordinate] {
    if is_inside(point, sides) { @has(point) }
  }
}

pub spec fn Region.has_before(self, end: Int, point: [Coordinate]) -> Bool {
  any number in 0..end { is_inside(point, @sides_of(number)) }
}

spec fn Region.keeps_others(self, earlier: Region, changed: Int) -> Bool {
  @field_count == earlier.field_count and every number in 0..@count {
    number == changed or @sides_of(number) == earlier.sides_of(number)
  }
}

pub fn Region.empty(field_count: Size) -> Region {
  require field_count > 0

  Region { field_count }
}

pub fn Region.of_box(box: [Side]) -> Region {
  require box.size > 0
  claim result.field_count == box.size and result.box_count() == 1 and result.sides_of(0) == box
  claim every point: [Coordinate] { result.has(point) == is_inside(point, box) }

  Region { field_count: box.size, count: 1, sides: copy box }
}

pub fn Region.box_count(self) -> Size { @count }

// Only the next five methods know how the boxes are laid out.

pub fn Region.box(self, number: Size) -> [Side] {
  require number < @count
  claim result == @sides_of(number)

  @sides[number * @field_count..(number + 1) * @field_count]
}

inline fn Region.push(edit self, box: [Side]) {
  proved require box.size == @field_count
  claim @count == old @count + 1
    and @sides_of(old @count) == box
    and @keeps_others(old self, old @count)
  claim every point: [Coordinate] {
    @has(point) == ((old self).has(point) or is_inside(point, box))
  }

  @sides.extend(box)
  @count += 1
  prove @sides_of(@count - 1) == box
}

inline fn Region.set_side(edit self, number: Size, field: Size, side: Side) {
  proved require number < @count and field < @field_count
  claim @count == old @count and @keeps_others(old self, number)
  claim @sides_of(number) == (old self).sides_of(number).with_item_at(field, side)

  @sides[number * @field_count + field] = side
}

inline fn Region.copy_box(edit self, from: Size, to: Size) {
  proved require to < from < @count
  claim @count == old @count
    and @keeps_others(old self, to)
    and @sides_of(to) == (old self).sides_of(from)

  @sides.copy_items(from * @field_count, to * @field_count, @field_count)
}

pub inline fn Region.truncate(edit self, count: Size) {
  proved require count <= @count
  claim @count == count and @keeps_others(old self, -1)

  @sides.truncate(count * @field_count)
  @count = count
}

pub fn Region.add_all(edit self, take other: Region) {
  require other.field_count == @field_count
  claim @field_count == old @field_count
  claim every point: [Coordinate] {
    @has(point) == ((old self).has(point) or (old other).has(point))
  }

  if @count == 0 {
    self = other
    return
  }

  for number in 0..other.count {
    invariant every point: [Coordinate] {
      @has(point) == ((old self).has(point) or other.has_before(number, point))
    }

    if not @join_to_last(other.box(number)) { @push(other.box(number)) }
  }
}

// Stretches the last box over a new one, if their union is a box. Alternatives for one field
// usually come together, so this keeps a run of ids or a choice of categories to a single box.
fn Region.join_to_last(edit self, next: [Side]) -> Bool {
  proved require @count > 0 and next.size == @field_count
  claim @count == old @count and @field_count == old @field_count
  claim every point: [Coordinate] {
    @has(point) == ((old self).has(point) or (result and is_inside(point, next)))
  }

  last = @box(@count - 1)
  var different: Size? = none
  for field, side in next {
    invariant every done in 0..field { different == done or next[done] == last[done] }

    if side == last[field] { continue }
    if different is not none { return false }
    different = field
  }

  field = different else return true

  joined = last[field].union(next[field]) else return false
  @set_side(@count - 1, field, joined)

  true
}

// Returns the same records, with any boxes that are neighbors by position joined where they can be.
pub fn Region.joined(self) -> Region {
  claim result.is_same_set(self)

  var joined = Region.empty(@field_count)
  order = @in_order()
  for at, next in order {
    invariant every point: [Coordinate] {
      joined.has(point) == any done in 0..at { is_inside(point, order[done]) }
    }

    if joined.count == 0 or not joined.join_to_last(next) { joined.push(next) }
  }

  joined
}

// If the boxes differ in just one field, returns that.
pub fn Region.varying_field(self) -> Size? {
  var varying: Size? = none
  for number in 1..@count {
    for field, side in @box(number) {
      if side == @box(0)[field] or varying == field { continue }
      if varying is not none { return none }
      varying = field
    }
  }

  varying
}

// Keeps only the records whose value for the field is in the limit.
pub fn Region.restrict(edit self, field: Size, limit: Side) {
  require field < @field_count
  claim @field_count == old @field_count
  claim every point: [Coordinate] {
    @has(point) == ((old self).has(point) and limit.has(point[field]))
  }

  var kept: Size = 0
  for number in 0..@count {
    invariant kept <= number and @count == old @count and @field_count == old @field_count
    invariant every later in number..@count { @sides_of(later) == (old self).sides_of(later) }
    invariant every point: [Coordinate] {
      @has_before(kept, point) == ((old self).has_before(number, point) and limit.has(point[field]))
    }

    side = @box(number)[field].intersection(limit) else continue
    if kept < number { @copy_box(number, kept) }
    @set_side(kept, field, side)

    kept += 1
  }

  @truncate(kept)
}

// Keeps only the records whose value for the field is in one of the choices. Each box becomes one
// for each choice that it meets.
pub fn Region.restrict_to_any(edit self, field: Size, choices: [Side]) {
  require field < @field_count
  claim @field_count == old @field_count
  claim every point: [Coordinate] {
    @has(point) == ((old self).has(point) and any choice in choices { choice.has(point[field]) })
  }

  var copies = Region.empty(@field_count)
  copies.sides.reserve(@sides.size.saturating_mul(choices.size))
  for number in 0..@count {
    spec before = copies
    for at, choice in choices {
      invariant every point: [Coordinate] {
        copies.has(point)
          == (before.has(point)
            or (is_inside(point, @sides_of(number))
              and any done in 0..at { choices[done].has(point[field]) }))
      }

      copies.push_restricted(@box(number), field, choice)
    }
  }

  self = copies
}

inline fn Region.push_restricted(edit self, box: [Side], field: Size, limit: Side) {
  proved require box.size == @field_count and field < box.size
  claim @field_count == old @field_count
  claim every point: [Coordinate] {
    @has(point) == ((old self).has(point) or (is_inside(point, box) and limit.has(point[field])))
  }

  side = box[field].intersection(limit) else return
  @push(box)
  @set_side(@count - 1, field, side)
}

// The old names of restrict and restrict_to_any. Region is public, so these stay for any program
// that calls them.
pub fn Region.narrow(edit self, field: Size, limit: Side) {
  require field < @field_count
  claim @field_count == old @field_count
  claim every point: [Coordinate] {
    @has(point) == ((old self).has(point) and limit.has(point[field]))
  }

  @restrict(field, limit)
}

pub fn Region.narrow_to_any(edit self, field: Size, choices: [Side]) {
  require field < @field_count
  claim @field_count == old @field_count
  claim every point: [Coordinate] {
    @has(point) == ((old self).has(point) and any choice in choices { choice.has(point[field]) })
  }

  @restrict_to_any(field, choices)
}

// The records of a box that aren't in the hole.
pub fn Region.difference(sides: [Side], hole: [Side]) -> Region {
  require sides.size > 0 and hole.size == sides.size
  claim result.field_count == sides.size
  claim every point: [Coordinate] {
    result.has(point) == (is_inside(point, sides) and not is_inside(point, hole))
  }

  var pieces = Region.empty(sides.size), rest = copy sides
  for field, gap in hole {
    // The rest is the part of the box that's in the hole as far as this field.
    invariant rest.size == sides.size and pieces.field_count == sides.size
    invariant every done in 0..field { sides[done].intersection(hole[done]) == rest[done] }
    invariant every later in field..sides.size { rest[later] == sides[later] }
    invariant every point: [Coordinate] {
      pieces.has(point) == (is_inside(point, sides) and not is_inside(point, rest))
    }

    spec before = pieces
    choices = gap.complement()
    for at, outside in choices {
      invariant every point: [Coordinate] {
        pieces.has(point)
          == (before.has(point)
            or (is_inside(point, rest) and any done in 0..at { choices[done].has(point[field]) }))
      }

      pieces.push_restricted(rest, field, outside)
    }

    prove every point: [Coordinate] {
      pieces.has(point)
        == (before.has(point) or (is_inside(point, rest) and not gap.has(point[field])))
    }

    rest[field] = rest[field].intersection(gap) else return pieces
  }

  pieces
}

// Keeps only the records that are in the other region too. This is where the number of boxes can
// multiply, so both regions are pruned first.
pub fn Region.intersect(edit self, take other: Region, universe: [Side]) {
  require other.field_count == @field_count and universe.size == @field_count
  claim @field_count == old @field_count
  claim every point: [Coordinate] {
    @has(point) == ((old self).has(point) and (old other).has(point))
  }

  mine = replace(edit self, Region.empty(other.field_count))
  if mine.count <= 1 or other.count <= 1 { return @add_intersections(mine, other) }

  pruned = PrunedRegion(mine, universe).region
  theirs = PrunedRegion(other, universe)
  index = theirs.index else return @add_intersections(pruned, theirs.region)
  var overlaps = List<Match>()
  for number in 0..pruned.count {
    invariant every point: [Coordinate] {
      @has(point) == (pruned.has_before(number, point) and theirs.region.has(point))
    }

    sides = pruned.box(number)
    index.list_overlaps(sides, edit overlaps)

    @add_listed_intersections(sides, theirs.region, overlaps)
  }
}

// The list has to have each of the other's boxes that overlaps this one, stamped with its number.
fn Region.add_listed_intersections(edit self, sides: [Side], other: Region, found: [Match]) {
  proved require sides.size == @field_count and other.field_count == @field_count
  proved require every each in found { 0 <= each.stamp < other.count }
  proved require every at in 0..other.count {
    if do_overlap(other.sides_of(at), sides) {
      any each in found { each.stamp == at }
    }
  }

  claim @field_count == old @field_count
  claim every point: [Coordinate] {
    @has(point) == ((old self).has(point) or (is_inside(point, sides) and other.has(point)))
  }

  for at, each in found {
    invariant every point: [Coordinate] {
      @has(point)
        == ((old self).has(point)
          or (is_inside(point, sides)
            and any done in 0..at { is_inside(point, other.sides_of(found[done].stamp)) }))
    }

    @add_intersection(sides, other.box(each.stamp))
  }
}

fn Region.add_intersections(edit self, a: Region, b: Region) {
  proved require @count == 0 and a.field_count == @field_count and b.field_count == @field_count
  claim @field_count == old @field_count
  claim every point: [Coordinate] { @has(point) == (a.has(point) and b.has(point)) }

  for in_a in 0..a.count {
    spec before = self
    for in_b in 0..b.count {
      invariant every point: [Coordinate] {
        @has(point)
          == (before.has(point)
            or (is_inside(point, a.sides_of(in_a)) and b.has_before(in_b, point)))
      }

      @add_intersection(a.box(in_a), b.box(in_b))
    }
  }
}

fn Region.add_intersection(edit self, a: [Side], b: [Side]) {
  proved require a.size == @field_count and b.size == @field_count
  claim @field_count == old @field_count
  claim every point: [Coordinate] {
    @has(point) == ((old self).has(point) or (is_inside(point, a) and is_inside(point, b)))
  }

  number = @count
  @push(a)
  for field, side in a {
    invariant @count == number + 1 and @keeps_others(old self, number)
    invariant every done in 0..field { a[done].intersection(b[done]) == @sides_of(number)[done] }

    shared = side.intersection(b[field]) else return @truncate(number)
    @set_side(number, field, shared)
  }

  prove every point: [Coordinate] {
    is_inside(point, @sides_of(number)) == (is_inside(point, a) and is_inside(point, b))
  }
}

// Lists the boxes in order of position, in which each comes after any that contains it.
fn Region.in_order(self) -> List<[Side]> {
  from self
  claim every sides in result { sides.size == @field_count }
  claim every point: [Coordinate] {
    @has(point) == any sides in result { is_inside(point, sides) }
  }

  var order = List<[Side]>()
  order.reserve(@count)
  for number in 0..@count {
    invariant order.size == number and every done in 0..number { order[done] == @sides_of(done) }

    order.push(@box(number))
  }

  order.sort_with(box.goes_before)
  order
}

// A region that's ready to be searched. If it had many boxes, those that lie inside others have
// been dropped, and the rest are in order of position, before any that were added since. An index
// has their numbers as their stamps.
pub type PrunedRegion { pub readonly region: Region, index: Box<BoxIndex>? }
  claim if @index is some(index) { is_index_of(index, @region) }

spec fn is_index_of(index: BoxIndex, region: Region) -> Bool {
  index.field_count == region.field_count
    and index.is_tidy()
    and (every entry: Int {
      if index.item(entry) is some(item) {
        0 <= item.stamp < region.count and item.box == region.sides_of(item.stamp)
      }
    })
    and every number in 0..region.count { index.has_stamp(number) }
}

pub spec fn Region.is_same_set(self, other: Region) -> Bool {
  @field_count == other.field_count
    and every point: [Coordinate] { @has(point) == other.has(point) }
}

pub fn PrunedRegion.new(take region: Region, universe: [Side]) -> PrunedRegion {
  require universe.size == region.field_count
  claim result.region.is_same_set(old region)

  if region.count <= max_unindexed { return PrunedRegion { region, index: none } }

  var kept = Region.empty(region.field_count), index = BoxIndex(universe)
  order = region.in_order()
  for at, candidate in order {
    invariant every point: [Coordinate] {
      kept.has(point) == any done in 0..at { is_inside(point, order[done]) }
    }

    if index.has_container(candidate) {
      prove every point: [Coordinate] {
        if is_inside(point, candidate) { kept.has(point) }
      } by {
        container_has_point(index, kept, candidate, point)
      }

      continue
    }

    entry = index.insert(candidate, kept.count)
    prove index.item(entry)?.stamp == kept.count
    kept.push(candidate)
  }

  PrunedRegion { region: kept, index: Box.of(index) }
}

proof fn container_has_point(index: BoxIndex, region: Region, sides: [Side], point: [Coordinate]) {
  require is_index_of(index, region), is_inside(point, sides)
  claim every entry: Int {
    if index.is_container(entry, sides) { region.has(point) }
  }

  prove every entry: Int {
    if index.is_container(entry, sides) {
      index.item(entry) is some(item) and is_inside(point, item.box)
    }
  }
}

pub fn PrunedRegion.empty(field_count: Size) -> PrunedRegion {
  require field_count > 0

  PrunedRegion { region: Region.empty(field_count), index: none }
}

// For boxes that don't overlap, this gives the order that new does, without building an index.
pub fn PrunedRegion.of_disjoint(take region: Region) -> PrunedRegion {
  claim result.region.is_same_set(old region)

  if region.count <= max_unindexed { return PrunedRegion { region, index: none } }

  var sorted = Region.empty(region.field_count)
  sorted.sides.reserve(region.sides.size)
  order = region.in_order()
  for at, next in order {
    invariant every point: [Coordinate] {
      sorted.has(point) == any done in 0..at { is_inside(point, order[done]) }
    }

    sorted.push(next)
  }

  PrunedRegion { region: sorted, index: none }
}

pub fn PrunedRegion.covers(self, point: [Coordinate]) -> Bool {
  require point.size == @region.field_count
  claim result == @region.has(point)

  if @index is some(index) {
    sides = point.map(value => value.side())
    prove is_inside(point, sides)
    proof container_has_point(index, @region, sides, point)
    prove every entry: Int {
      if index.item(entry) is some(item) and is_inside(point, item.box) {
        index.is_container(entry, sides)
      }
    }

    return index.has_container(sides)
  }

  for number in 0..@region.count {
    if box.covers(@region.box(number), point) { return true }
  }

  false
}

// Returns true if the box lies wholly inside one of the region's.
pub fn PrunedRegion.has_container(self, sides: [Side]) -> Bool {
  require sides.size == @region.field_count
  claim every point: [Coordinate] {
    if result and is_inside(point, sides) { @region.has(point) }
  }

  if @index is some(index) {
    prove every point: [Coordinate] {
      every entry: Int {
        if is_inside(point, sides) and index.is_container(entry, sides) { @region.has(point) }
      }
    } by {
      container_has_point(index, @region, sides, point)
    }

    return index.has_container(sides)
  }

  for number in 0..@region.count {
    if box.contains(@region.box(number), sides) { return true }
  }

  false
}

// Of the region's boxes that overlap this one, returns the last.
pub fn PrunedRegion.last_overlap(self, sides: [Side]) -> [Side]? {
  from self
  require sides.size == @region.field_count
  claim if result is some(found) { @region.has_box(found) }
  claim every point: [Coordinate] {
    if result is none and is_inside(point, sides) { not @region.has(point) }
  }

  if @index is some(index) {
    return @region.box((try index.newest_overlap(sides, Cutoff { limit: @region.count })).stamp)
  }

  for number in reverse 0..@region.count {
    if box.shared_point(@region.box(number), sides) is not none { return @region.box(number) }
  }

  none
}

// The same, but it returns whichever it finds first.
pub fn PrunedRegion.any_overlap(self, sides: [Side]) -> [Side]? {
  from self
  require sides.size == @region.field_count
  claim if result is some(found) { @region.has_box(found) }
  claim every point: [Coordinate] {
    if result is none and is_inside(point, sides) { not @region.has(point) }
  }

  index = @index else return @last_overlap(sides)
  @region.box((try index.any_overlap(sides, Cutoff { limit: @region.count })).stamp)
}

// Takes time for the boxes that are added, and not for those that are there.
pub fn PrunedRegion.add_all(edit self, other: Region, universe: [Side]) {
  require other.field_count == @region.field_count and universe.size == other.field_count
  claim @region.field_count == other.field_count
  claim every point: [Coordinate] {
    @region.has(point) == ((old self).region.has(point) or other.has(point))
  }

  for number in 0..other.count {
    if not @has_container(other.box(number)) { @push(other.box(number)) }
    if @index is none and @region.count > max_unindexed { self = PrunedRegion(@region, universe) }
  }
}

fn PrunedRegion.push(edit self, sides: [Side]) {
  proved require sides.size == @region.field_count
  claim @region.field_count == sides.size
  claim every point: [Coordinate] {
    @region.has(point) == ((old self).region.has(point) or is_inside(point, sides))
  }

  if edit @index is some(index) { _ = index.insert(sides, @region.count) }
  @region.push(sides)
}
