// Conditions, and how they're reduced to boxes.

import ./box { Coordinate, Side, is_inside }
import ./conjunction { Conjunction }
import ./record { Record }
import ./region { Region }
import ./schema { Mismatch, Schema }

// A description of records. The first five cases begin with a field's name, and a range includes
// both of its ends. `:all_of([])` matches every record, and `:any_of([])` matches none.
pub type Condition =
  | exactly(Text, Int)
  | between(Text, Int, Int)
  | at_least(Text, Int)
  | at_most(Text, Int)
  | one_of(Text, List<Text>)
  | all_of(List<Condition>)
  | any_of(List<Condition>)

// What a condition means. This knows nothing of schemas or boxes.
internal spec fn Condition.matches(self, record: Record) -> Bool {
  match self {
    :exactly(name, number) => record.number_named(name) == number
    :between(name, low, high) => record.number_named(name) is some(number) and low <= number <= high
    :at_least(name, low) => record.number_named(name) is some(number) and number >= low
    :at_most(name, high) => record.number_named(name) is some(number) and number <= high
    :one_of(name, categories) =>
      record.values.get(name) is some(:category(value)) and categories.has(value)
    :all_of(parts) => every part in parts { part.matches(record) }
    :any_of(parts) => any part in parts { part.matches(record) }
  }
}

// The same, for a record's point.
internal spec fn Condition.holds_at(self, schema: Schema, point: [Coordinate]) -> Bool {
  match self {
    :exactly(name, number) => schema.number_in(point, name) == number
    :between(name, low, high) =>
      schema.number_in(point, name) is some(number) and low <= number <= high
    :at_least(name, low) => schema.number_in(point, name) is some(number) and number >= low
    :at_most(name, high) => schema.number_in(point, name) is some(number) and number <= high
    :one_of(name, categories) => any category in categories {
      schema.has_category(point, name, category)
    }
    :all_of(parts) => every part in parts { part.holds_at(schema, point) }
    :any_of(parts) => any part in parts { part.holds_at(schema, point) }
  }
}

internal proof fn Condition.means_the_same(
  self,
  schema: Schema,
  record: Record,
  point: [Coordinate],
) {
  require schema.is_possible(record), schema.is_point_of(point, record)
  claim @holds_at(schema, point) == @matches(record)

  match self {
    :exactly(name, _) | :between(name, _, _) | :at_least(name, _) | :at_most(name, _) =>
      schema.same_number(record, point, name)
    :one_of(name, categories) => {
      prove every category in categories {
        schema.has_category(point, name, category)
          == (record.values.get(name) is some(:category(value)) and value == category)
      } by {
        schema.same_category(record, point, name, category)
      }
    }
    :all_of(parts) | :any_of(parts) => {
      prove every part in parts { part.holds_at(schema, point) == part.matches(record) } by {
        part.means_the_same(schema, record, point)
      }
    }
  }
}

// Adds the records that match the condition to the region.
internal fn Condition.add_to(self, edit region: Region, schema: Schema) fails Mismatch {
  require region.field_count == schema.universe.size
  claim region.field_count == old region.field_count
  claim if succeeds {
    every point: [Coordinate] {
      region.has(point)
        == ((old region).has(point)
          or (is_inside(point, schema.universe) and @holds_at(schema, point)))
    }
  }

  // allow(may-not-terminate): each call goes into a part of the condition
  if self is :any_of(alternatives) {
    for alternative in alternatives { alternative.add_to(edit region, schema) }

    return
  }

  var matching = Conjunction(schema.universe)
  @restrict(edit matching, schema)
  region.add_all(matching.into_region(schema.universe))
}

spec fn is_possible(matching: Conjunction, schema: Schema) -> Bool {
  matching.field_count() == schema.universe.size and every point: [Coordinate] {
    if matching.has(point) { is_inside(point, schema.universe) }
  }
}

// Removes the records that don't match the condition. It goes on even if nothing is left, so that a
// misspelled name is always reported.
fn Condition.restrict(self, edit matching: Conjunction, schema: Schema) fails Mismatch {
  proved require is_possible(matching, schema)
  claim matching.field_count() == (old matching).field_count()
  claim if succeeds {
    every point: [Coordinate] {
      matching.has(point) == ((old matching).has(point) and @holds_at(schema, point))
    }
  }

  match self {
    :exactly(name, number) => restrict_to_range(edit matching, schema, name, number, number)
    :between(name, low, high) => restrict_to_range(edit matching, schema, name, low, high)
    :at_least(name, low) => restrict_to_range(edit matching, schema, name, low, Int.max_value())
    :at_most(name, high) => restrict_to_range(edit matching, schema, name, Int.min_value(), high)
    :one_of(name, categories) => restrict_to_categories(edit matching, schema, name, categories)
    :all_of(parts) => for done, part in parts {
      invariant every point: [Coordinate] {
        matching.has(point)
          == ((old matching).has(point)
            and every at in 0..done { parts[at].holds_at(schema, point) })
      }

      part.restrict(edit matching, schema)
    }
    :any_of(_) => {
      var alternatives = Region.empty(schema.universe.size)
      @add_to(edit alternatives, schema)
      matching.intersect(alternatives, schema.universe)
    }
  }
}

fn restrict_to_range(edit matching: Conjunction, schema: Schema, name: Str, low: Int, high: Int)
    fails Mismatch {
  proved require is_possible(matching, schema)
  claim matching.field_count() == (old matching).field_count()
  claim if succeeds {
    every point: [Coordinate] {
      matching.has(point)
        == ((old matching).has(point)
          and schema.number_in(point, name) is some(number)
          and low <= number <= high)
    }
  }

  field = schema.find_number_field(name)

  if low <= high { matching.restrict(field, Side { low, high, bits: 1 }) } else { matching.clear() }
}

fn restrict_to_categories(edit matching: Conjunction, schema: Schema, name: Str, categories: [Text])
    fails Mismatch {
  proved require is_possible(matching, schema)
  claim matching.field_count() == (old matching).field_count()
  claim if succeeds {
    every point: [Coordinate] {
      matching.has(point)
        == ((old matching).has(point)
          and any category in categories { schema.has_category(point, name, category) })
    }
  }

  field = schema.find_category_field(name)
  var values = List<Coordinate>()
  values.reserve(categories.size)
  for at, category in categories {
    invariant values.size == at and every done in 0..at {
      schema.category_named(field, categories[done]) == values[done]
    }

    values.push(schema.find_category(field, category))
  }

  blocks = sides_of(values)
  if blocks is [block] {
    matching.restrict(field, block)
  } else {
    var chosen = Region.of_box(schema.universe)
    chosen.restrict_to_any(field, blocks)
    matching.intersect(chosen, schema.universe)
  }
}

// A side holds categories from just one block, so a set takes a side for each block that it uses.
fn sides_of(take values: List<Coordinate>) -> List<Side> {
  claim every value: Coordinate {
    (any block in result { block.has(value) }) == (old values).has(value)
  }

  values.sort_by(value => value.position)
  var blocks = List<Side>()
  for at, next in values {
    invariant every block in blocks { block.low == block.high }
    invariant every value: Coordinate {
      (any block in blocks { block.has(value) }) == any done in 0..at { values[done] == value }
    }

    side = next.side()
    if edit blocks.last() is some(block) and block.low == side.low {
      block = block.hull(side)
    } else {
      blocks.push(side)
    }
  }

  blocks
}
