// A compact form for the most common request: one lock on a conjunction, each of whose parts is
// about one field. It keeps a choice of sides for each of those fields, and stands for a box for
// every combination. So ten hotels in either of two weeks take 12 sides, and not 20 whole boxes.
//
// It's only a shortcut. It has the same boxes as the request's Footprint, in the same order, and
// any request for which that would be hard to ensure is left to Footprint.

must only panic explicitly

import ./box { Coordinate, Side, is_inside }
import ./condition { Condition }
import ./footprint { Footprint, Lock, is_locked_at }
import ./record { Record }
import ./region { PrunedRegion, Region }
import ./schema { Mismatch, Schema, coordinate_of }

// A larger request is better served by a Footprint, which has an index.
const max_limits = 32
const max_boxes = 256

// This keeps the reduction from running out of stack, since it's done under a lock.
const max_nesting = 8

// One of the sides that a field may have.
pub data Limit { field: Size, side: Side }

// A field that has no limits may have any value.
pub spec fn is_allowed(limits: [Limit], field: Int, value: Coordinate) -> Bool {
  (every limit in limits { limit.field != field })
    or any limit in limits { limit.field == field and limit.side.has(value) }
}

pub spec fn is_within(point: [Coordinate], limits: [Limit]) -> Bool {
  every field in 0..point.size { is_allowed(limits, field, point[field]) }
}

// Each field's limits lie together, and don't overlap. A field that has none may have any value.
pub type Product {
  pub readonly is_write: Bool,
  pub readonly field_count: Size,
  pub readonly limits: List<Limit>,
}
  claim is_grouped(@limits) and every limit in @limits { limit.field < @field_count }

spec fn is_grouped(limits: [Limit]) -> Bool {
  every last in 0..limits.size {
    every first in 0..last {
      limits[first].field != limits[last].field
        or every at in first..last { limits[at].field == limits[last].field }
    }
  }
}

pub spec fn Product.has(self, point: [Coordinate], for_writing: Bool) -> Bool {
  (@is_write or not for_writing) and is_within(point, @limits)
}

// Of the possible points, it has exactly those that the locks describe.
pub spec fn Product.is_of(self, locks: [Lock], schema: Schema) -> Bool {
  @field_count == schema.universe.size and every point: [Coordinate] {
    every for_writing: Bool {
      if is_inside(point, schema.universe) {
        @has(point, for_writing) == is_locked_at(locks, schema, point, for_writing)
      }
    }
  }
}

// Returns none if the request needs a Footprint. If it fails, so would that, in the same way.
pub fn Product.reduce(schema: Schema, locks: [Lock]) -> Product? fails Mismatch {
  claim if succeeds and result is some(product) { product.is_of(locks, schema) }

  [lock] = locks else return none
  var draft = Draft {}
  is_product = match lock {
    :reading(condition) | :writing(condition) => draft.restrict(schema, condition, max_nesting)
  }

  if not is_product { return none }
  Product {
    is_write: lock is :writing(_),
    field_count: schema.universe.size,
    limits: copy draft.limits[..draft.size],
  }
}

// A product that's being built. Each method returns false if there turns out not to be one.
type Draft {
  limits: [Limit; max_limits] =
    [Limit { field: 0, side: Side { low: 0, high: 0, bits: 1 } }; max_limits],
  size: Int where 0 <= it <= max_limits = 0,
  box_count: Int where 1 <= it <= max_boxes = 1,
}

spec fn Draft.used(self) -> [Limit] { @limits[..@size] }

spec fn is_tidy(limits: [Limit], schema: Schema) -> Bool {
  is_grouped(limits) and every limit in limits { limit.field < schema.universe.size }
}

spec fn Draft.is_tidy(self, schema: Schema) -> Bool { is_tidy(@used(), schema) }

// It has those of the earlier draft's points that meet the condition.
spec fn Draft.restricts(self, earlier: Draft, schema: Schema, condition: Condition) -> Bool {
  every point: [Coordinate] {
    if is_inside(point, schema.universe) {
      is_within(point, @used())
        == (is_within(point, earlier.used()) and condition.holds_at(schema, point))
    }
  }
}

// It's the earlier draft up to start, and the limits from there on are all for one field.
spec fn Draft.has_open_choice(self, earlier: Draft, start: Int, schema: Schema) -> Bool {
  0 <= start <= @size
    and (every at in 0..start { @limits[at] == earlier.limits[at] })
    and every at in start..@size {
      limit = @limits[at]
      limit.field == @limits[start].field and limit.field < schema.universe.size
    }
}

spec fn Draft.is_chosen(self, start: Size, point: [Coordinate]) -> Bool {
  any at in start..@size { @limits[at].has(point) }
}

spec fn Limit.has(self, point: [Coordinate]) -> Bool {
  @field < point.size and @side.has(point[@field])
}

// allow(deep-input): levels_left limits the depth
fn Draft.restrict(edit self, schema: Schema, condition: Condition, levels_left: Size) -> Bool
    fails Mismatch {
  proved require @is_tidy(schema)
  claim if succeeds and result { @is_tidy(schema) and @restricts(old self, schema, condition) }
  decreases levels_left

  :all_of(parts) = condition else return @add_choice(schema, condition)
  if levels_left == 0 { return false }
  for done, part in parts {
    invariant every point: [Coordinate] {
      if is_inside(point, schema.universe) {
        is_within(point, @used())
          == (is_within(point, (old self).used())
            and every at in 0..done { parts[at].holds_at(schema, point) })
      }
    }

    is_product = if part is :all_of(_) {
      @restrict(schema, part, levels_left - 1)
    } else {
      @add_choice(schema, part)
    }

    if not is_product { return false }
  }

  true
}

fn Draft.add_choice(edit self, schema: Schema, condition: Condition) -> Bool fails Mismatch {
  proved require @is_tidy(schema)
  claim if succeeds and result { @is_tidy(schema) and @restricts(old self, schema, condition) }

  start = @size
  is_choice = match condition {
    :one_of(name, categories) => @add_categories(schema, name, categories)
    :any_of(alternatives) => @add_ranges(schema, alternatives)
    else => @add_range(schema, condition, start)
  }

  if not is_choice or @size == start { return false }
  @close_choice(start, proof_only(schema))
}

// Adds a side for each block of categories that's used, in order.
inline fn Draft.add_categories(edit self, schema: Schema, name: Str, categories: [Text]) -> Bool
    fails Mismatch {
  claim if succeeds and result { @has_open_choice(old self, old @size, schema) }
  claim if succeeds and result {
    every point: [Coordinate] {
      if is_inside(point, schema.universe) {
        @is_chosen(old @size, point)
          == any category in categories { schema.has_category(point, name, category) }
      }
    }
  }

  field = schema.find_category_field(name)
  if categories.size > max_limits - @size { return false }
  if categories is [only] {
    @push(Limit { field, side: schema.find_category(field, only).side() })
    return true
  }

  // They're all looked up before any is used, so that their cache misses overlap.
  var found: Numbers = [0; max_limits]
  for at, category in categories {
    invariant every done in 0..at {
      schema.category_named(field, categories[done]) == coordinate_of(found[done])
    }

    found[at] = schema.find_category_number(field, category)
  }

  count = categories.size
  ranked = sort_first(found, count)
  start = @size
  for at in 0..count {
    invariant start <= @size <= start + at
    invariant every added in start..@size {
      @limits[added].field == field and @limits[added].side.low == @limits[added].side.high
    }

    invariant every value: Coordinate {
      (any added in start..@size { @limits[added].side.has(value) })
        == any done in 0..at { coordinate_of(ranked[done]) == value }
    }

    side = Coordinate.of_category(ranked[at]).side()
    if @size > start and @limits[@size - 1].side.low == side.low {
      @limits[@size - 1].side = @limits[@size - 1].side.hull(side)
    } else {
      @push(Limit { field, side })
    }
  }

  true
}

type Numbers = [Size; max_limits]

// How many of the first few numbers go before the one at the given place.
spec fn rank_of(numbers: Numbers, at: Int, count: Int) -> Int {
  claim 0 <= result <= max(count, 0)

  if not (0 <= at < max_limits and 0 < count <= max_limits) { return 0 }
  rank_of(numbers, at, count - 1) + Int((numbers[count - 1], count - 1) < (numbers[at], at))
}

proof fn ranks_differ(numbers: Numbers, a: Int, b: Int, count: Int) {
  require 0 <= a < max_limits, 0 <= b < max_limits, 0 <= count <= max_limits
  claim rank_of(numbers, a, count) + Int(a < count) <= count
  claim if (numbers[a], a) < (numbers[b], b) {
    rank_of(numbers, a, count) + Int(a < count) <= rank_of(numbers, b, count)
  }

  if count > 0 { ranks_differ(numbers, a, b, count - 1) }
}

// Counting the smaller ones takes no branches, where a sort would take many that are hard to guess.
inline fn sort_first(numbers: Numbers, count: Int) -> Numbers {
  require 0 <= count <= max_limits
  claim every at in 0..count {
    any from in 0..count { result[at] == numbers[from] }
  }

  claim every from in 0..count {
    any at in 0..count { result[at] == numbers[from] }
  }

  var ranked = numbers
  for at in 0..count {
    invariant every to in 0..count {
      any from in 0..count { ranked[to] == numbers[from] }
    }

    invariant every from in 0..at {
      rank_of(numbers, from, count) < count
        and ranked[rank_of(numbers, from, count)] == numbers[from]
    }

    var rank = 0
    for other in 0..count {
      invariant rank == rank_of(numbers, at, other)

      rank += Int(numbers[other] < numbers[at] + Int(other < at))
    }

    proof ranks_differ(numbers, at, at, count)
    prove every from in 0..at { rank_of(numbers, from, count) != rank } by {
      ranks_differ(numbers, from, at, count)
      ranks_differ(numbers, at, from, count)
    }

    ranked[rank] = numbers[at]
  }

  ranked
}

inline fn Draft.push(edit self, limit: Limit) {
  @limits[@size] = limit
  @size += 1
}

fn Draft.add_ranges(edit self, schema: Schema, alternatives: [Condition]) -> Bool fails Mismatch {
  claim if succeeds and result { @has_open_choice(old self, old @size, schema) }
  claim if succeeds and result {
    every point: [Coordinate] {
      if is_inside(point, schema.universe) {
        @is_chosen(old @size, point)
          == any alternative in alternatives { alternative.holds_at(schema, point) }
      }
    }
  }

  start = @size
  for alternative in alternatives {
    if not @add_range(schema, alternative, start) { return false }
  }

  for later in start + 1..@size {
    if @limits[start..later].any(limit => limit.meets(@limits[later].side)) { return false }
  }

  true
}

// Adds a range to the choice that begins at start, and joins it to the last one if they touch.
inline fn Draft.add_range(edit self, schema: Schema, condition: Condition, start: Size) -> Bool
    fails Mismatch {
  proved require @has_open_choice(self, start, schema)
  claim if succeeds and result { @has_open_choice(old self, start, schema) }
  claim if succeeds and result {
    every point: [Coordinate] {
      if is_inside(point, schema.universe) {
        @is_chosen(start, point)
          == ((old self).is_chosen(start, point) or condition.holds_at(schema, point))
      }
    }
  }

  (field, low, high) = match condition {
    :exactly(name, number) => (schema.find_number_field(name), number, number)
    :between(name, first, last) => (schema.find_number_field(name), first, last)
    :at_least(name, first) => (schema.find_number_field(name), first, Int.max_value())
    :at_most(name, last) => (schema.find_number_field(name), Int.min_value(), last)
    :one_of(_, _) | :all_of(_) | :any_of(_) => return false
  }

  if low > high { return true }
  side = schema.universe[field].intersection(Side { low, high, bits: 1 }) else return true

  if @size > start {
    edit previous = @limits[@size - 1]
    if previous.field != field { return false }
    if previous.side.union(side) is some(joined) {
      previous.side = joined
      return true
    }
  }

  if @size == max_limits { return false }
  @push(Limit { field, side })
  true
}

// Ends the choice that begins at start. A field may come up again only if it has one side each
// time, as it does with an upper and a lower bound.
inline fn Draft.close_choice(edit self, start: Size, schema: ProofOnly<Schema>) -> Bool {
  proved require start < @size and @has_open_choice(self, start, schema)
  proved require is_tidy(@limits[..start], schema)
  claim if result { @is_tidy(schema) }
  claim if result {
    every point: [Coordinate] {
      if point.size == schema.universe.size {
        is_within(point, @used())
          == (is_within(point, (old self).limits[..start]) and (old self).is_chosen(start, point))
      }
    }
  }

  Limit { field, side } = @limits[start]
  count = @size - start
  if @limits[..start].find_where(limit => limit.field == field) is some(earlier) {
    if count > 1 or choice_end(@limits[..start], earlier) > earlier + 1 { return false }
    @limits[earlier].side = @limits[earlier].side.intersection(side) else return false
    @size = start
  }

  if @box_count * count > max_boxes { return false }
  @box_count *= count
  true
}

inline fn Limit.meets(self, side: Side) -> Bool {
  claim every value: Coordinate {
    if @side.has(value) and side.has(value) { result }
  }

  @side.intersection(side) is not none
}

// Finds the end of the limits that are for the same field as the one at start.
inline fn choice_end(limits: [Limit], start: Size) -> Size {
  proved require start < limits.size
  claim start < result <= limits.size
  claim every at in start..result { limits[at].field == limits[start].field }
  claim result == limits.size or limits[result].field != limits[start].field

  var end = start + 1
  while end < limits.size and limits[end].field == limits[start].field { end += 1 }
  end
}

spec fn Product.allows_value(self, schema: Schema, record: Record, at: Int) -> Bool {
  schema.located_at(record, at) is some((field, value)) and is_allowed(@limits, field, value)
}

pub spec fn Product.allows_record(self, schema: Schema, record: Record) -> Bool {
  every at in 0..record.values.size { @allows_value(schema, record, at) }
}

pub proof fn Product.allows_its_point(self, schema: Schema, record: Record, point: [Coordinate]) {
  require schema.is_possible(record), schema.is_point_of(point, record)
  claim @allows_record(schema, record) == is_within(point, @limits)

  prove every field in 0..point.size { schema.has_value_for(record, field) } by {
    schema.has_every_field(record, field)
  }
}

// Fails unless the record is a possible one.
pub fn Product.covers(self, schema: Schema, record: Record) -> Bool fails Mismatch {
  claim succeeds == schema.is_possible(record)
  claim if succeeds { result == @allows_record(schema, record) }

  var is_covered = true
  for at in 0..record.values.size { is_covered &= @covers_value(schema, record, at) }

  schema.check_complete(record)
  is_covered
}

// The same, for a new version of a record that's covered. Only what has changed is looked up.
pub fn Product.still_covers(self, schema: Schema, before: Record, after: Record) -> Bool
    fails Mismatch {
  proved require @allows_record(schema, before)
  claim succeeds == schema.is_possible(after)
  claim if succeeds { result == @allows_record(schema, after) }

  var is_covered = true
  for at in 0..after.values.size {
    invariant every done in 0..at { schema.located_at(after, done) is not none }
    invariant is_covered == every done in 0..at { @allows_value(schema, after, done) }

    is_same = at < before.values.size
      and before.values.key_at(at) == after.values.key_at(at)
      and before.values.value_at(at) == after.values.value_at(at)

    if not is_same { is_covered &= @covers_value(schema, after, at) }
  }

  schema.check_complete(after)
  is_covered
}

inline fn Product.covers_value(self, schema: Schema, record: Record, at: Size) -> Bool
    fails Mismatch {
  proved require at < record.values.size
  claim succeeds == (schema.located_at(record, at) is not none)
  claim if succeeds { result == @allows_value(schema, record, at) }

  (field, value) = schema.locate(record.values.key_at(at), record.values.value_at(at))
  @allows(field, side => side.has(value))
}

// Returns true if the field has no limits, or has one that passes the test.
inline fn Product.allows(self, field: Size, test: pure fn(Side) -> Bool) -> Bool {
  claim result
    == ((every limit in @limits { limit.field != field })
      or any limit in @limits { limit.field == field and test(limit.side) })

  var is_limited = false
  for limit in @limits {
    if limit.field != field { continue }
    if test(limit.side) { return true }
    is_limited = true
  }

  not is_limited
}

// Both products have the point, and at least one of them writes it.
pub spec fn Product.clashes_at(self, other: Product, point: [Coordinate]) -> Bool {
  (@is_write or other.is_write)
    and point.size == @field_count
    and is_within(point, @limits)
    and is_within(point, other.limits)
}

pub fn Product.conflicts_with(self, other: Product) -> Bool {
  claim every point: [Coordinate] {
    if @clashes_at(other, point) { result }
  }

  prove every point: [Coordinate] {
    every limit in @limits {
      if @clashes_at(other, point) {
        any choice in @limits {
          choice.field == limit.field and other.leaves_room_for(choice)
        }
      }
    }
  } by {
    if @clashes_at(other, point) { prove is_allowed(@limits, limit.field, point[limit.field]) }
  }

  (@is_write or other.is_write) and @has_choices(limit => other.leaves_room_for(limit))
}

inline fn Product.leaves_room_for(self, limit: Limit) -> Bool {
  claim every value: Coordinate {
    if limit.side.has(value) and is_allowed(@limits, limit.field, value) { result }
  }

  claim never panics

  @allows(limit.field, side => limit.meets(side))
}

// For each field that it limits, it has a choice that meets the box.
pub spec fn Product.meets(self, other: [Side]) -> Bool {
  other.size == @field_count and every limit in @limits {
    any choice in @limits {
      choice.field == limit.field and choice.side.meets(other[choice.field])
    }
  }
}

pub fn Product.overlaps(self, other: [Side]) -> Bool {
  require other.size == @field_count
  claim never panics
  claim result == @meets(other)
  claim every point: [Coordinate] {
    if is_inside(point, other) and is_within(point, @limits) { result }
  }

  @has_choices(limit => limit.meets(other[limit.field]))
}

// Returns true if each field that has limits has one that passes the test.
inline fn Product.has_choices(self, test: pure fn(Limit) -> Bool) -> Bool {
  claim result == every limit in @limits {
    any choice in @limits { choice.field == limit.field and test(choice) }
  }

  var is_met = false
  for at, limit in @limits {
    invariant if is_met { at < @limits.size }
    invariant at == @limits.size
      or is_met == any done in 0..at {
        @limits[done].field == @limits[at].field and test(@limits[done])
      }

    invariant every done in 0..at {
      (at < @limits.size and @limits[done].field == @limits[at].field) or any choice in 0..at {
        @limits[choice].field == @limits[done].field and test(@limits[choice])
      }
    }

    is_met = is_met or test(limit)
    if at + 1 < @limits.size and @limits[at + 1].field == limit.field { continue }
    if not is_met { return false }
    is_met = false
  }

  true
}

// Returns a point that the box shares with the first of the product's that it overlaps.
pub fn Product.shared_point(self, other: [Side]) -> List<Coordinate>? {
  require other.size == @field_count
  claim (result is not none) == @meets(other)
  claim if result is some(point) { is_inside(point, other) and is_within(point, @limits) }

  if not @overlaps(other) { return none }

  var chosen = copy other
  for at, limit in reverse @limits {
    invariant every field in 0..other.size { chosen[field].intersection(other[field]) is not none }
    invariant every done in at..@limits.size {
      not @limits[done].meets(other[@limits[done].field]) or any choice in @limits {
        choice.field == @limits[done].field and choice.side == chosen[choice.field]
      }
    }

    if limit.meets(other[limit.field]) { chosen[limit.field] = limit.side }
  }

  box.shared_point(chosen, other)
}

// Lists the boxes that the product stands for.
pub fn Product.footprint(self, schema: Schema) -> Footprint {
  require schema.universe.size == @field_count
  claim result.field_count() == @field_count
  claim every point: [Coordinate] {
    every for_writing: Bool {
      result.has(point, for_writing)
        == (is_inside(point, schema.universe) and @has(point, for_writing))
    }
  }

  var region = Region.of_box(schema.universe), start: Size = 0
  while start < @limits.size {
    invariant start == @limits.size
      or every done in 0..start { @limits[done].field != @limits[start].field }
    invariant every point: [Coordinate] {
      region.has(point)
        == (is_inside(point, schema.universe) and is_within(point, @limits[..start]))
    }

    end = choice_end(@limits, start)
    spec before = region
    field = @limits[start].field
    if end == start + 1 {
      region.restrict(field, @limits[start].side)
    } else {
      choices = @limits[start..end].map(limit => limit.side)
      region.restrict_to_any(field, choices)
    }

    prove every point: [Coordinate] {
      region.has(point)
        == (before.has(point) and any at in start..end { @limits[at].side.has(point[field]) })
    }

    start = end
  }

  Footprint.of_region(PrunedRegion.of_disjoint(region), @is_write)
}
