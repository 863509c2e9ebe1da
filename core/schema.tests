fn hotels(count: Size) -> Field {
  Field { name: "hotel", domain: :categories(List.filled_by(count, number => "h{number}")) }
}

fn days(low: Int, high: Int) -> Field { Field { name: "day", domain: :range(low, high) } }

fn stay(day: Int, hotel: Str) -> Record {
  Record([("day", :number(day)), ("hotel", :category(hotel))])
}

test "a schema that's ambiguous or has no possible record is refused" {
  expect Schema([]) fails :no_fields
  expect Schema([days(2, 1)]) fails :no_values("day")
  expect Schema([hotels(0)]) fails :no_values("hotel")
  expect Schema([days(1, 2), hotels(1), days(3, 4)]) fails :repeated_field("day")

  twins = Field { name: "kind", domain: :categories(["ski", "city", "ski"]) }
  expect Schema([twins]) fails :repeated_category("kind", "ski")
}

test "every category survives the trip to a point and back" {
  count = each(1, 63, 64, 65, 128, 200)
  schema = Schema([days(1, 365), hotels(count)])
  for number in 0..count {
    record = stay(365, "h{number}")
    point = schema.point_of(record)
    expect schema.universe[1].has(point[1])
    expect schema.record_at(point) == record
  }
}

test "a record that isn't possible is refused" {
  schema = Schema([days(1, 365), hotels(2)])
  good = stay(1, "h0")
  expect schema.point_of(stay(0, "h0")) fails :out_of_range("day", 0)
  expect schema.point_of(stay(366, "h0")) fails :out_of_range("day", 366)
  expect schema.point_of(stay(1, "h2")) fails :unknown_category("hotel", "h2")
  expect schema.point_of(Record([("day", :number(1))])) fails :missing_field("hotel")
  expect schema.point_of(good.updated("dya", :number(1))) fails :unknown_field("dya")
  expect schema.point_of(good.updated("hotel", :number(0))) fails :not_a_number_field("hotel")
  expect schema.point_of(good.updated("day", :category("h0"))) fails :not_a_category_field("day")
}

test "a record is read and shown by name" {
  record = stay(190, "h1")
  expect record.number("day") == 190 and record.category("hotel") == "h1"
  expect record.number("hotel") is none and record.category("price") is none
  expect "{record}" == "\{day: 190, hotel: h1}"
}
