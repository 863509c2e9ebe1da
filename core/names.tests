fn expect_same_as_list(list: [Text], strangers: [Text]) {
  names = Names(list)
  expect names.count() == list.size
  for number, name in list {
    expect names.find(name) == number and names.find_predictable(name) == number
    expect names.name(number) == name[..]
  }

  for stranger in strangers {
    expect names.find(stranger) == list.find(stranger)
    expect names.find_predictable(stranger) == list.find(stranger)
  }
}

test "names are found as a search of the list finds them" (list: List<Text>, others: List<Text>) {
  expect_same_as_list(Set.of(list).keys(), others)
}

test "names that differ in one byte or only in length are told apart" {
  var list = List<Text>()
  for size in 0..=20 {
    list.push("a".repeat(size))
    for at in 0..size { list.push("{"a".repeat(at)}b{"a".repeat(size - at - 1)}") }
  }

  expect_same_as_list(list, list.map(name => name.replace("b", "c")))
}

test "names that all have the same hash are still found" {
  list = List.filled_by(1000, number => "the same start {number.zero_pad(3)} and the same end")
  expect Names(list).overflow.size == list.size
  expect_same_as_list(list[..500], list[500..])
}

test "nearly all ordinary names get a slot" {
  prefix = each("", "h", "hotel ", "the grand hotel number ")
  expect Names(List.filled_by(20_000, number => "{prefix}{number}")).overflow.size < 20
}

test "a repeated name is refused" {
  expect Names(["ski", "city", "ski", "city"]) fails Repeated { name: "ski" }
}

test "a long name isn't taken for one that only has the same ends" {
  expect_same_as_list(["the same start 1 and the same end"], ["the same start 2 and the same end"])
}
