import random
import ./small_world

fn reduce(condition: Condition, schema: Schema) -> Region {
  var region = Region.empty(schema.universe.size)
  condition.add_to(edit region, schema)
  region
}

test "a condition's boxes cover exactly the records that match it" (seed: u32) {
  var rng = random.new(seed)
  schema = small_world.schema()
  records = small_world.all_records()
  points = records.map(record => schema.point_of(record))
  for _ in 0..20 {
    condition = small_world.random_condition(edit rng, 4)
    region = reduce(condition, schema)
    for number, record in records {
      expect region.covers(points[number]) == small_world.matches(record, condition)
    }
  }
}

test "a conjunction of ranges and sets is one box, or none if it's impossible" {
  schema = small_world.schema()
  either_kind = Condition.one_of("kind", ["city", "beach"])
  expect reduce(:all_of([:at_least("day", 0), :at_most("day", 1), either_kind]), schema).box_count()
    == 1
  expect reduce(:all_of([:at_least("day", 1), :at_most("day", 0)]), schema).box_count() == 0
  expect reduce(:at_least("day", 3), schema).box_count() == 0
}

test "a wrong name is reported even where it couldn't change the answer" {
  schema = small_world.schema()
  nothing = Condition.any_of([])
  everything = Condition.all_of([])
  expect reduce(:all_of([nothing, :exactly("dya", 1)]), schema) fails :unknown_field("dya")
  expect reduce(:between("kind", 2, 1), schema) fails :not_a_number_field("kind")
  expect reduce(:one_of("day", []), schema) fails :not_a_category_field("day")
  expect reduce(:any_of([everything, :one_of("kind", ["ski"])]), schema) fails :unknown_category(
    "kind",
    "ski",
  )
}
