import random
import ./record { Record }
import ./region { PrunedRegion }
import ./schema { Field }
import ./small_world

fn reduce(condition: Condition, schema: Schema) -> Region {
  var region = Region.empty(schema.universe.size)
  condition.add_to(edit region, schema)
  region
}

test "a condition's boxes cover exactly the records that match it" (seed: u32) {
  var rng = random.new(seed)
  schema = small_world.schema()
  records = small_world.all_records()
  points = records.map(record => schema.point_of(record))
  for _ in 0..20 {
    condition = small_world.random_condition(edit rng, 4)
    region = PrunedRegion(reduce(condition, schema), schema.universe)
    for number, record in records {
      expect region.covers(points[number]) == small_world.matches(record, condition)
    }
  }
}

test "a conjunction of ranges and sets is one box, or none if it's impossible" {
  schema = small_world.schema()
  either_kind = Condition.one_of("kind", ["city", "beach"])
  expect reduce(:all_of([:at_least("day", 0), :at_most("day", 1), either_kind]), schema).box_count()
    == 1
  expect reduce(:all_of([:at_least("day", 1), :at_most("day", 0)]), schema).box_count() == 0
  expect reduce(:at_least("day", 3), schema).box_count() == 0
}

test "a wrong name is reported even where it couldn't change the answer" {
  schema = small_world.schema()
  nothing = Condition.any_of([])
  everything = Condition.all_of([])
  expect reduce(:all_of([nothing, :exactly("dya", 1)]), schema) fails :unknown_field("dya")
  expect reduce(:between("kind", 2, 1), schema) fails :not_a_number_field("kind")
  expect reduce(:one_of("day", []), schema) fails :not_a_category_field("day")
  expect reduce(:any_of([everything, :one_of("kind", ["ski"])]), schema) fails :unknown_category(
    "kind",
    "ski",
  )
}

fn grid(size: Int) -> Schema {
  Schema([
    Field { name: "x", domain: :range(0, size - 1) },
    Field { name: "y", domain: :range(0, size - 1) },
    Field { name: "shade", domain: :categories(["dark", "light"]) },
  ])
}

fn random_patches(edit rng: random.Rng) -> Condition {
  :any_of(List.filled_by(rng.below(100), _ => {
    (x, y) = (rng.below(20), rng.below(20))
    Condition.all_of([
      :between("x", x, x + rng.below(6)),
      :between("y", y, y + rng.below(6)),
      :one_of("shade", if rng.below(2) == 0 { ["dark"] } else { ["dark", "light"] }),
    ])
  }))
}

test "conditions with enough boxes to be pruned and indexed are still exact" (seed: u32) {
  var rng = random.new(seed)
  schema = grid(20)
  condition = Condition.all_of(List.filled_by(1 + rng.below(3), _ => random_patches(edit rng)))
  region = PrunedRegion(reduce(condition, schema), schema.universe)
  for cell in 0..800 {
    record = Record([
      ("x", :number(cell % 20)),
      ("y", :number(cell / 20 % 20)),
      ("shade", :category(if cell < 400 { "dark" } else { "light" })),
    ])

    expect region.covers(schema.point_of(record)) == small_world.matches(record, condition)
  }
}

test "a long conjunction of alternatives doesn't double its boxes each time" {
  schema = grid(1000)
  condition = Condition.all_of(List.filled_by(100, step => {
    Condition.any_of([:at_least("x", step), :at_least("y", 900 - step)])
  }))

  // The answer is a staircase, with a box for each step.
  expect PrunedRegion(reduce(condition, schema), schema.universe).region.box_count() == 100
}

test "neighboring alternatives become one box, and those with a gap don't" {
  schema = grid(1000)
  expect reduce(:any_of(List.filled_by(500, x => :exactly("x", x))), schema).box_count() == 1
  expect reduce(:any_of([:exactly("x", 1), :exactly("x", 3)]), schema).box_count() == 2
  expect reduce(:any_of([:exactly("x", 1), :exactly("y", 2)]), schema).box_count() == 2
}

test "a choice of categories in each of 40 fields is one box" {
  names = List.filled_by(40, number => "field{number}")
  schema = Schema(names.map(name => Field { name, domain: :categories(["a", "b", "c"]) }))
  choices = names.map(name => Condition.any_of([:one_of(name, ["a"]), :one_of(name, ["c"])]))
  expect reduce(:all_of(choices), schema).box_count() == 1
}

// Each alternative says that at least one of the four fields is under a ceiling.
fn box_count_under_ceilings(low: Int, high: Int) -> Size {
  names = ["x", "y", "z", "w"]
  schema = Schema(names.map(name => Field { name, domain: :range(low, high) }))
  var rng = random.new(1)
  condition = Condition.all_of(List.filled_by(40, _ => {
    Condition.any_of(names.map(name => Condition.at_most(name, rng.below(1000))))
  }))

  PrunedRegion(reduce(condition, schema), schema.universe).region.box_count()
}

test "a condition takes no more boxes where its fields may be any Int" {
  expect box_count_under_ceilings(Int.min_value(), Int.max_value())
    == box_count_under_ceilings(0, 1000)
}
