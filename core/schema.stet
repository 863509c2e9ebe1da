// A schema says which records are possible, and translates names into the terms of boxes.

part proofs/schema

import ./box { Coordinate, Side, is_inside }
import ./names { Names, Repeated }
import ./record { Record, Value }

pub data Field { name: Text, domain: Domain }

// The values that a field can have. A range includes both of its ends.
pub type Domain = range(Int, Int) | categories(List<Text>)

pub type SchemaError =
  | no_fields
  | no_values(Text)
  | repeated_field(Text)
  | repeated_category(Text, Text)

SchemaError is Shown {
  fn text(self) -> Text {
    match self {
      :no_fields => "a schema needs at least one field"
      :no_values(field) => "field {field} has no possible values"
      :repeated_field(field) => "there are two fields named {field}"
      :repeated_category(field, name) => "field {field} lists {name} twice"
    }
  }
}

// How a condition or a record doesn't fit the schema. Each case begins with the field's name.
pub type Mismatch =
  | unknown_field(Text)
  | missing_field(Text)
  | not_a_number_field(Text)
  | not_a_category_field(Text)
  | unknown_category(Text, Text)
  | out_of_range(Text, Int)

Mismatch is Shown {
  fn text(self) -> Text {
    match self {
      :unknown_field(field) => "there's no field named {field}"
      :missing_field(field) => "the record has no value for {field}"
      :not_a_number_field(field) => "field {field} holds categories, not numbers"
      :not_a_category_field(field) => "field {field} holds numbers, not categories"
      :unknown_category(field, name) => "field {field} has no category named {name}"
      :out_of_range(field, number) => "field {field} can't be {number}"
    }
  }
}

pub type Schema {
  field_names: Names,
  // This is none for a field that holds numbers.
  categories: List<Names?>,
  // The box that covers every possible record.
  internal readonly universe: List<Side>,
} where universe.size > 0 and categories.size == universe.size
  claim @field_names.list.size == @universe.size
  claim every field, side in @universe {
    match @categories[field] {
      none => side.bits == 1
      some(names) => every number in 0..names.list.size { side.has(coordinate_of(number)) }
    }
  }

internal spec fn coordinate_of(number: Int) -> Coordinate {
  opaque

  if 0 <= number <= 1 << 56 {
    Coordinate { position: number / 64, bit: number % 64 }
  } else {
    Coordinate { position: 0, bit: 0 }
  }
}

pub fn Schema.new(take fields: List<Field>) -> Schema fails SchemaError {
  claim if succeeds {
    result.universe.size == (old fields).size and every at, field in old fields {
      result.field_names.list[at] == field.name
        and field.has_names(result.categories[at])
        and field.has_side(result.universe[at])
    }
  }

  if fields.is_empty() { fail :no_fields }

  field_names = Names(fields.map(field => field.name)) catch Repeated(repeated) {
    fail :repeated_field(repeated.name)
  }

  var categories = List<Names?>(), universe = List<Side>()
  for done, field in fields {
    invariant categories.size == done
    invariant every at in 0..done { fields[at].has_names(categories[at]) }

    categories.push(field.category_names())
  }

  for done, field in fields {
    invariant universe.size == done
    invariant every at in 0..done { fields[at].has_side(universe[at]) }

    universe.push(field.whole_side())
  }

  Schema { field_names, categories, universe }
}

spec fn Field.has_names(self, found: Names?) -> Bool {
  if @domain is :categories(list) {
    found is some(names) and names.list == list
  } else {
    found is none
  }
}

spec fn Field.has_side(self, side: Side) -> Bool {
  match @domain {
    :range(low, high) => side.low == low and side.high == high and side.bits == 1
    :categories(names) => every number in 0..names.size { side.has(coordinate_of(number)) }
  }
}

fn Field.category_names(self) -> Names? fails SchemaError {
  claim if succeeds { @has_names(result) }

  :categories(list) = @domain else return none
  Names(list) catch Repeated(repeated) { fail :repeated_category(@name, repeated.name) }
}

// With more than 64 categories, this side also has the spare bits of the last block. No record has
// them, no condition names them, and this side's sample is category 0. But cutting a hole in a box
// can leave little else, so its pieces have to go through without_spares.
fn Field.whole_side(self) -> Side fails SchemaError {
  claim if succeeds { @has_side(result) }

  match @domain {
    :range(low, high) if low <= high => Side { low, high, bits: 1 }
    :categories(names) if not names.is_empty() => {
      Side { low: 0, high: (names.size - 1) / 64, bits: u64.max_value() >> max(64 - names.size, 0) }
    }
    else => fail :no_values(@name)
  }
}

// The terms in which claims speak of names. These lookups are proved to find only what's named.

internal spec fn Schema.field_named(self, name: Str) -> Size? {
  opaque

  claim if result is some(field) {
    0 <= field < @universe.size and @field_names.list[field] == name
  }

  // A proof's text may be longer than any that code can have.
  if name.size > Size.max_items() { none } else { @field_names.find_predictable(name) }
}

spec fn place_of(names: Names, name: Str) -> Size? {
  opaque

  claim if result is some(number) { number < names.list.size and names.list[number] == name }

  if name.size > Size.max_items() { none } else { names.find(name) }
}

internal spec fn Schema.category_named(self, field: Int, name: Str) -> Coordinate? {
  opaque

  claim if result is some(value) { 0 <= field < @universe.size and @universe[field].has(value) }

  if not 0 <= field < @universe.size { return none }
  names = try @categories[field]
  number = try place_of(names, name)
  prove number < names.list.size
  prove @universe[field].has(coordinate_of(number))
  coordinate_of(number)
}

// Says what the point has for the named field, if that holds numbers.
internal spec fn Schema.number_in(self, point: [Coordinate], name: Str) -> Int? {
  field = try @field_named(name)
  if @categories[field] is none and field < point.size { point[field].position } else { none }
}

internal spec fn Schema.has_category(self, point: [Coordinate], name: Str, value: Str) -> Bool {
  @field_named(name) is some(field)
    and field < point.size
    and @category_named(field, value) == point[field]
}

// A field's number and coordinate, or none if the field can't have that value.
internal spec fn Schema.located(self, name: Str, value: Value) -> (Size, Coordinate)? {
  opaque

  claim if result is some((field, at)) { 0 <= field < @universe.size and @universe[field].has(at) }

  field = try @field_named(name)
  at = match value {
    :number(number) if @categories[field] is none => Coordinate { position: number, bit: 0 }
    :number(_) => return none
    :category(category) => try @category_named(field, category)
  }

  if @universe[field].has(at) { (field, at) } else { none }
}

internal spec fn Schema.located_at(self, record: Record, at: Int) -> (Size, Coordinate)? {
  entry = try record.values.entry_list().get(at)
  @located(entry.key, entry.value)
}

internal spec fn Schema.is_possible(self, record: Record) -> Bool {
  record.values.size >= @universe.size
    and every at in 0..record.values.size { @located_at(record, at) is not none }
}

internal spec fn Schema.is_point_of(self, point: [Coordinate], record: Record) -> Bool {
  point.size == @universe.size and every at in 0..record.values.size {
    @located_at(record, at) is some((field, value)) and point[field] == value
  }
}

// The point that a possible record is at.
internal spec fn Schema.point_for(self, record: Record) -> [Coordinate] {
  opaque

  range_list(0, @universe.size).map(field => {
    at = range_list(0, record.values.size).find_where(place => @field_at(record, place) == field)
    @located_at(record, at else -1)?.1 else coordinate_of(0)
  })
}

spec fn Schema.field_at(self, record: Record, at: Int) -> Int { @located_at(record, at)?.0 else -1 }

internal spec fn Schema.has_value_for(self, record: Record, field: Int) -> Bool {
  any at in 0..record.values.size { @field_at(record, at) == field }
}

internal fn Schema.is_category(self, field: Size) -> Bool { @categories[field] is not none }

internal fn Schema.value_count(self, field: Size) -> i128 {
  if @categories[field] is some(categories) { return categories.count() }
  i128(@universe[field].high) - @universe[field].low + 1
}

// One of the point's coordinates comes after its field's last category.
internal spec fn Schema.has_spare(self, point: [Coordinate]) -> Bool {
  any field in 0..min(point.size, @categories.size) {
    @categories[field] is some(names)
      and point[field].position * 64 + point[field].bit >= names.list.size
  }
}

// Returns a box with the same possible records, whose sample is one of them. So is the sample of
// its overlap with any other such box. Returns none if it has no possible record.
internal fn Schema.without_spares(self, sides: [Side]) -> List<Side>? {
  require sides.size == @universe.size
  claim if result is some(real) { real.size == sides.size }
  claim every point: [Coordinate] {
    if result is some(real) and is_inside(point, real) {
      is_inside(point, sides)
    } else {
      not is_inside(point, sides) or @has_spare(point)
    }
  }

  var real = copy sides
  for field, side in sides {
    invariant every point: [Coordinate] {
      if is_inside(point, real) {
        is_inside(point, sides)
      } else {
        not is_inside(point, sides) or @has_spare(point)
      }
    }

    names = @categories[field] else continue
    if side.low != names.count() / 64 { continue }
    bits = side.bits & ((u64(1) << (names.count() % 64)) - 1)
    if bits == 0 { return none }
    real[field] = Side { ..side, bits }
  }

  real
}

inline fn Schema.find_field(self, name: Str) -> Size fails Mismatch {
  claim succeeds == (@field_named(name) is not none)
  claim if succeeds { @field_named(name) == result }

  @field_names.find_predictable(name) else fail :unknown_field(name)
}

internal inline fn Schema.find_number_field(self, name: Str) -> Size fails Mismatch {
  field = @find_field(name)
  if @is_category(field) { fail :not_a_number_field(name) } else { field }
}

internal inline fn Schema.find_category_field(self, name: Str) -> Size fails Mismatch {
  field = @find_field(name)
  if @is_category(field) { field } else { fail :not_a_category_field(name) }
}

internal inline fn Schema.find_category_number(self, field: Size, name: Str) -> Size
    fails Mismatch {
  claim if succeeds { @category_named(field, name) == coordinate_of(result) }
  claim if fails { @category_named(field, name) is none }

  categories = @categories[field] else panic("the field was found as one that holds categories")
  categories.find(name) else fail :unknown_category(@field_names.name(field), name)
}

internal inline fn Schema.find_category(self, field: Size, name: Str) -> Coordinate fails Mismatch {
  claim if succeeds {
    @category_named(field, name) == result
  } else {
    @category_named(field, name) is none
  }

  Coordinate.of_category(@find_category_number(field, name))
}

// Returns a field's number and value. Fails unless the field can have that value.
internal inline fn Schema.locate(self, name: Str, value: Value) -> (Size, Coordinate)
    fails Mismatch {
  claim if succeeds { @located(name, value) == result } else { @located(name, value) is none }

  match value {
    :number(number) => {
      field = @find_number_field(name)
      whole = @universe[field]
      if not (whole.low <= number <= whole.high) { fail :out_of_range(name, number) }
      (field, Coordinate { position: number, bit: 0 })
    }
    :category(category) => {
      field = @find_category_field(name)
      (field, @find_category(field, category))
    }
  }
}

// Fails if a record, all of whose values have been located, lacks a field.
internal fn Schema.check_complete(self, record: Record) fails Mismatch {
  claim succeeds == (record.values.size >= @universe.size)

  if record.values.size < @universe.size {
    for field in 0..@universe.size {
      name = @field_names.name(field)
      if not record.values.has(name) { fail :missing_field(name) }
    }

    panic("the fields have different names")
  }
}

// Fails unless the record is a possible one.
internal fn Schema.point_of(self, record: Record) -> List<Coordinate> fails Mismatch {
  claim succeeds == @is_possible(record)
  claim if succeeds { @is_point_of(result, record) }

  var point = List.filled(@universe.size, Coordinate { position: 0, bit: 0 })
  for at in 0..record.values.size {
    invariant every done in 0..at {
      @located_at(record, done) is some((field, value)) and point[field] == value
    }

    (field, coordinate) = @locate(record.values.key_at(at), record.values.value_at(at))

    point[field] = coordinate
  }

  @check_complete(record)
  point
}

internal fn Schema.record_at(self, point: [Coordinate]) -> Record {
  require point.size == @universe.size

  Record(List.filled_by(point.size, field => {
    Coordinate { position, bit } = point[field]
    value: Value = match @categories[field] {
      some(categories) => :category(categories.name(position * 64 + bit))
      none => :number(position)
    }

    (copy @field_names.name(field), value)
  }))
}
