// A catalog with room for requests of many boxes, and random requests on it. It has too many
// records to try, so tests compare the fast code with Footprint here, and Footprint with the small
// world.

import random { Rng }
import ./condition { Condition }
import ./footprint { Lock }
import ./schema { Field, Schema }

const day_count = 730
const region_count = 200
const hotel_count = 2000

fn category_field(name: Str, count: Size) -> Field {
  Field { name, domain: :categories(List.filled_by(count, number => "{name}{number}")) }
}

pub fn schema() -> Schema {
  Schema([
    Field { name: "day", domain: :range(0, day_count - 1) },
    Field { name: "price", domain: :range(Int.min_value(), Int.max_value()) },
    category_field("kind", 8),
    category_field("region", region_count),
    category_field("hotel", hotel_count),
  ])
}

fn some_of(field: Str, count: Size, pick: fn() -> Int) -> Condition {
  :one_of(field, List.filled_by(count, _ => "{field}{pick()}"))
}

// Some of these hang over an end of the field, lie outside it or are backward.
fn some_days(edit rng: Rng) -> Condition {
  first = [rng.below(60) - 10, rng.below(day_count + 10)][rng.below(2)]
  :between("day", first, first + [6, 6, 29, rng.below(400) - 20][rng.below(4)])
}

fn some_prices(edit rng: Rng) -> Condition {
  price = (rng.below(9) - 4) * [1, 1 << 60][rng.below(2)]
  if rng.below(2) == 0 { :at_most("price", price) } else { :at_least("price", price) }
}

// The regions are few, so that requests meet, and some are 64 apart, so that they share a bit.
fn some_regions(edit rng: Rng, count: Size) -> Condition {
  some_of("region", count, () => [0, 1, 64, 65, 199][rng.below(5)])
}

fn random_part(edit rng: Rng) -> Condition {
  match rng.below(12) {
    0 | 1 => some_days(edit rng)
    2 | 3 => :any_of(List.filled_by(1 + rng.below(4), _ => some_days(edit rng)))
    4 | 5 => some_of("hotel", 1, () => rng.below(40) * 50)
    6 | 7 => some_of("hotel", [10, 10, rng.below(60)][rng.below(3)], () => rng.below(40) * 50)
    8 => some_of("kind", 1 + rng.below(2), () => rng.below(8))
    9 => some_prices(edit rng)
    10 => some_regions(edit rng, 1 + rng.below(3))
    else => :any_of([some_days(edit rng), some_prices(edit rng)])
  }
}

fn random_lock(edit rng: Rng, percent_anywhere: Int) -> Lock {
  var parts = List.filled_by(1 + rng.below(3), _ => random_part(edit rng))
  if rng.below(100) >= percent_anywhere { parts.push(some_regions(edit rng, 1)) }
  condition = if rng.below(8) == 0 {
    Condition.all_of([:all_of(parts[1..]), parts[0]])
  } else {
    Condition.all_of(parts)
  }

  if rng.below(2) == 0 { :reading(condition) } else { :writing(condition) }
}

// Most of these are one lock in one region.
pub fn random_locks(edit rng: Rng, percent_anywhere: Int) -> List<Lock> {
  List.filled_by(
    if rng.below(10) == 0 { 2 } else { 1 },
    _ => random_lock(edit rng, percent_anywhere),
  )
}
