import random
import ./small_world
import ./wide_world

// Returns how many boxes there are, or 0 if the request isn't a product.
fn expect_same_boxes(schema: Schema, locks: [Lock]) -> Size {
  fast = Product.reduce(schema, locks) else return 0
  listed = fast.footprint(schema)
  plain = Footprint(schema, locks)
  expect listed.reads.region == plain.reads.region and listed.writes.region == plain.writes.region
  plain.reads.region.box_count() + plain.writes.region.box_count()
}

test "a product has the boxes of the request's footprint, in the same order" (seed: u32) {
  var rng = random.new(seed), counts = List<Size>()
  small = small_world.schema()
  wide = wide_world.schema()
  for _ in 0..300 {
    _ = expect_same_boxes(small, [:writing(small_world.random_condition(edit rng, 2))])
    _ = expect_same_boxes(small, small_world.random_simple_lock(edit rng))
    counts.push(expect_same_boxes(wide, wide_world.random_locks(edit rng, 50)))
  }

  expect counts.count(count => count > 0) > 100
}

fn hotels(count: Size) -> Condition {
  :one_of("hotel", List.filled_by(count, number => "hotel{(count - 1 - number) * 64}"))
}

fn odd_numbers(field: Str, count: Size) -> Condition {
  :any_of(List.filled_by(count, number => :exactly(field, number * 2 + 1)))
}

fn box_count(parts: [Condition]) -> Size {
  expect_same_boxes(wide_world.schema(), [:reading(:all_of(parts))])
}

test "common requests are products" {
  weeks = Condition.any_of([:between("day", 100, 106), :between("day", 10, 16)])
  expect box_count([]) == 1
  expect box_count([:at_least("day", 3), hotels(1), :at_most("day", 9)]) == 1
  expect box_count([hotels(8), weeks]) == 16
  expect box_count([:one_of("region", ["region7"]), hotels(10), weeks, :at_most("price", 5)]) == 20
}

test "a request with too many sides or boxes is left to a footprint" {
  expect box_count([hotels(32)]) == 32 and box_count([:exactly("day", 1), hotels(32)]) == 0
  expect box_count([odd_numbers("day", 32)]) == 32 and box_count([odd_numbers("day", 33)]) == 0
  expect box_count([hotels(16), odd_numbers("day", 16)]) == 256
  expect box_count([hotels(7), odd_numbers("day", 7), odd_numbers("price", 7)]) == 0
}

test "the first wrong name is the one that's reported" {
  schema = small_world.schema()
  wrong = Condition.all_of([:one_of("kind", ["city", "ski", "spa"]), :exactly("dya", 1)])
  expect Product.reduce(schema, [:reading(wrong)]) fails :unknown_category("kind", "ski")
  expect Product.reduce(schema, [:reading(:between("kind", 2, 1))]) fails :not_a_number_field(
    "kind"
  )
}

test "a deeply nested request is left to a footprint" {
  var condition = Condition.exactly("day", 1)
  for level in 1..=max_nesting + 1 {
    expect box_count([condition]) == Int(level <= max_nesting)
    condition = :all_of([condition])
  }
}
