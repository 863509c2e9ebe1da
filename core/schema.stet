// A schema says which records are possible, and translates names into the terms of boxes.

import ./box { Coordinate, Side }
import ./record { Record, Value }

pub data Field { name: Text, domain: Domain }

// The values that a field can have. A range includes both of its ends.
pub type Domain = range(Int, Int) | categories(List<Text>)

pub type SchemaError =
  | no_fields
  | no_values(Text)
  | repeated_field(Text)
  | repeated_category(Text, Text)

SchemaError is Shown {
  fn text(self) -> Text {
    match self {
      :no_fields => "a schema needs at least one field"
      :no_values(field) => "field {field} has no possible values"
      :repeated_field(field) => "there are two fields named {field}"
      :repeated_category(field, name) => "field {field} lists {name} twice"
    }
  }
}

// How a condition or a record doesn't fit the schema. Each case begins with the field's name.
pub type Mismatch =
  | unknown_field(Text)
  | missing_field(Text)
  | not_a_number_field(Text)
  | not_a_category_field(Text)
  | unknown_category(Text, Text)
  | out_of_range(Text, Int)

Mismatch is Shown {
  fn text(self) -> Text {
    match self {
      :unknown_field(field) => "there's no field named {field}"
      :missing_field(field) => "the record has no value for {field}"
      :not_a_number_field(field) => "field {field} holds categories, not numbers"
      :not_a_category_field(field) => "field {field} holds numbers, not categories"
      :unknown_category(field, name) => "field {field} has no category named {name}"
      :out_of_range(field, number) => "field {field} can't be {number}"
    }
  }
}

pub type Schema {
  fields: List<Field>,
  field_numbers: Map<Text, Size>,
  // For each field, the place of each category in its list.
  category_numbers: List<Map<Text, Size>>,
  // The box that covers every possible record.
  internal readonly universe: List<Side>,
}

pub fn Schema.new(take fields: List<Field>) -> Schema fails SchemaError {
  if fields.is_empty() { fail :no_fields }

  var field_numbers = Map<Text, Size>()
  for number, field in fields {
    if field_numbers.has(field.name) { fail :repeated_field(field.name) }
    field_numbers[field.name] = number
  }

  category_numbers = fields.map(field => field.number_categories())
  universe = fields.map(field => field.whole_side())
  Schema { fields, field_numbers, category_numbers, universe }
}

fn Field.number_categories(self) -> Map<Text, Size> fails SchemaError {
  var numbers = Map<Text, Size>()
  :categories(names) = @domain else return numbers
  for number, name in names {
    if numbers.has(name) { fail :repeated_category(@name, name) }
    numbers[name] = number
  }

  numbers
}

// With more than 64 categories, this side also has the unused bits of the last block. That's
// harmless: no record has them, no narrower side has them, and this side's sample is category 0.
fn Field.whole_side(self) -> Side fails SchemaError {
  match @domain {
    :range(low, high) if low <= high => Side { low, high, bits: 1 }
    :categories(names) if not names.is_empty() => {
      Side { low: 0, high: (names.size - 1) / 64, bits: u64.max_value() >> max(64 - names.size, 0) }
    }
    else => fail :no_values(@name)
  }
}

fn Schema.find_field(self, name: Str) -> Size fails Mismatch {
  @field_numbers.get(name) else fail :unknown_field(name)
}

internal fn Schema.find_number_field(self, name: Str) -> Size fails Mismatch {
  field = @find_field(name)
  if @fields[field].domain is :range(_, _) { field } else { fail :not_a_number_field(name) }
}

internal fn Schema.find_category_field(self, name: Str) -> Size fails Mismatch {
  field = @find_field(name)
  if @fields[field].domain is :categories(_) { field } else { fail :not_a_category_field(name) }
}

internal fn Schema.find_category(self, field: Size, name: Str) -> Coordinate fails Mismatch {
  number = @category_numbers[field].get(name) else fail :unknown_category(@fields[field].name, name)
  Coordinate { position: number / 64, bit: number % 64 }
}

// Fails unless the record is a possible one.
internal fn Schema.point_of(self, record: Record) -> List<Coordinate> fails Mismatch {
  var point = List.filled(@fields.size, Coordinate { position: 0, bit: 0 })
  for name, value in record.values {
    match value {
      :number(number) => {
        field = @find_number_field(name)
        point[field].position = number
        if not @universe[field].has(point[field]) { fail :out_of_range(name, number) }
      }
      :category(category) => {
        field = @find_category_field(name)
        point[field] = @find_category(field, category)
      }
    }
  }

  if record.values.size < @fields.size {
    for field in @fields {
      if not record.values.has(field.name) { fail :missing_field(field.name) }
    }
  }

  point
}

internal fn Schema.record_at(self, point: [Coordinate]) -> Record {
  require point.size == @fields.size

  var values = Map<Text, Value>()
  for number, field in @fields {
    Coordinate { position, bit } = point[number]
    values[field.name] = match field.domain {
      :range(_, _) => :number(position)
      :categories(names) => :category(names[position * 64 + bit])
    }
  }

  Record { values }
}
