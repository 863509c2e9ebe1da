// Conditions, and how they're reduced to boxes.

import ./box { Side }
import ./region { Region }
import ./schema { Mismatch, Schema }

// A description of records. The first five cases begin with a field's name, and a range includes
// both of its ends. `:all_of([])` matches every record, and `:any_of([])` matches none.
pub type Condition =
  | exactly(Text, Int)
  | between(Text, Int, Int)
  | at_least(Text, Int)
  | at_most(Text, Int)
  | one_of(Text, List<Text>)
  | all_of(List<Condition>)
  | any_of(List<Condition>)

// Adds the records that match the condition to the region.
internal fn Condition.add_to(self, edit region: Region, schema: Schema) fails Mismatch {
  // allow(may-not-terminate): each call goes into a part of the condition
  if self is :any_of(alternatives) {
    for alternative in alternatives { alternative.add_to(edit region, schema) }
    return
  }

  var matching = Region.of_box(schema.universe)
  @narrow(edit matching, schema)
  region.add_all(matching)
}

// Removes the records that don't match the condition from the region. It goes on even if nothing is
// left, so that a misspelled name is always reported.
fn Condition.narrow(self, edit region: Region, schema: Schema) fails Mismatch {
  match self {
    :exactly(name, number) => narrow_to_range(edit region, schema, name, number, number)
    :between(name, low, high) => narrow_to_range(edit region, schema, name, low, high)
    :at_least(name, low) => narrow_to_range(edit region, schema, name, low, Int.max_value())
    :at_most(name, high) => narrow_to_range(edit region, schema, name, Int.min_value(), high)
    :one_of(name, categories) => narrow_to_categories(edit region, schema, name, categories)
    :all_of(parts) => for part in parts { part.narrow(edit region, schema) }
    :any_of(_) => {
      var alternatives = Region.empty(region.field_count)
      @add_to(edit alternatives, schema)
      region.intersect(alternatives, schema.universe)
    }
  }
}

fn narrow_to_range(edit region: Region, schema: Schema, name: Str, low: Int, high: Int)
    fails Mismatch {
  field = schema.find_number_field(name)
  if low <= high { region.narrow(field, Side { low, high, bits: 1 }) } else { region.clear() }
}

fn narrow_to_categories(edit region: Region, schema: Schema, name: Str, categories: [Text])
    fails Mismatch {
  field = schema.find_category_field(name)

  // A side holds categories from just one block, so a set takes a side for each block that it uses.
  var sides = categories.map(category => schema.find_category(field, category).side())
  sides.sort_by(side => side.low)
  var blocks = List<Side>()
  for side in sides {
    if edit blocks.last() is some(block) and block.low == side.low {
      block.bits |= side.bits
    } else {
      blocks.push(side)
    }
  }

  if blocks is [block] {
    region.narrow(field, block)
  } else {
    region.intersect(Region.of_sides(schema.universe, field, blocks), schema.universe)
  }
}
