fn range(low: Int, high: Int) -> Side { Side { low, high, bits: 1 } }

fn categories(bits: u64) -> Side { Side { low: 0, high: 0, bits } }

test "ranges include both of their ends" {
  expect range(1, 5).intersection(range(5, 9)) == range(5, 5)
  expect range(1, 5).intersection(range(6, 9)) is none
}

test "boxes share a point only if they meet in every field" {
  july_beach = [range(182, 212), categories(0b011)]
  expect shared_point(july_beach, [range(210, 216), categories(0b100)]) is none
  expect shared_point(july_beach, [range(213, 219), categories(0b010)]) is none

  point = shared_point(july_beach, [range(210, 216), categories(0b110)]) else panic("they meet")
  expect point == [Coordinate { position: 210, bit: 0 }, Coordinate { position: 0, bit: 1 }]
  expect covers(july_beach, point)
}

test "a sample is as near to zero as it can be" {
  expect range(Int.min_value(), Int.max_value()).sample().position == 0
  expect range(Int.min_value(), -7).sample().position == -7
  expect categories(1 << 63).sample().bit == 63
}
