// A schema so small that a test can try every record, and the plain meaning of a condition in it.
// Nothing here knows about boxes.

import random { Rng }
import ./condition { Condition }
import ./footprint { Lock }
import ./record { Record }
import ./schema { Field, Schema }

const top = Int.max_value()

// These are in three different blocks, and some share a bit.
const named_hotels: List<Text> = ["h0", "h1", "h64", "h65", "h129"]

pub fn schema() -> Schema {
  Schema([
    Field { name: "day", domain: :range(-1, 2) },
    Field { name: "kind", domain: :categories(["beach", "city"]) },
    Field { name: "price", domain: :range(top - 2, top) },
    Field { name: "hotel", domain: :categories(List.filled_by(130, number => "h{number}")) },
  ])
}

// No condition tells the hotels that aren't named apart, so h2 stands for them all.
pub fn all_records() -> List<Record> {
  var records = List<Record>()
  for day in -1..=2 {
    for kind in ["beach", "city"] {
      for discount in 0..=2 {
        for hotel in named_hotels + ["h2"] {
          records.push(Record([
            ("day", :number(day)),
            ("kind", :category(kind)),
            ("price", :number(top - discount)),
            ("hotel", :category(hotel)),
          ]))
        }
      }
    }
  }

  records
}

pub fn matches(record: Record, condition: Condition) -> Bool {
  match condition {
    :exactly(field, number) => record.number(field) == number
    :between(field, low, high) => record.number(field) is some(number) and low <= number <= high
    :at_least(field, low) => record.number(field) is some(number) and number >= low
    :at_most(field, high) => record.number(field) is some(number) and number <= high
    :one_of(field, names) => names.any(name => record.category(field) == name[..])
    :all_of(parts) => parts.all(part => matches(record, part))
    :any_of(parts) => parts.any(part => matches(record, part))
  }
}

pub fn is_written(record: Record, locks: [Lock]) -> Bool {
  locks.any(lock => lock is :writing(condition) and matches(record, condition))
}

pub fn is_locked(record: Record, locks: [Lock]) -> Bool {
  locks.any(lock => match lock {
    :reading(condition) | :writing(condition) => matches(record, condition)
  })
}

// Each is a conjunction, so that two requests often miss each other.
pub fn random_locks(edit rng: Rng) -> List<Lock> {
  List.filled_by(1 + rng.below(3), _ => {
    condition = Condition.all_of([random_condition(edit rng, 2), random_condition(edit rng, 1)])
    if rng.below(2) == 0 { Lock.reading(condition) } else { Lock.writing(condition) }
  })
}

// One lock whose parts are each about one field. Many of these are products.
pub fn random_simple_lock(edit rng: Rng) -> List<Lock> {
  condition = Condition.all_of(List.filled_by(rng.below(4), _ => {
    if rng.below(4) > 0 { return random_condition(edit rng, 0) }
    Condition.any_of(List.filled_by(2, _ => :exactly("day", random_number(edit rng, "day"))))
  }))

  [if rng.below(2) == 0 { Lock.reading(condition) } else { Lock.writing(condition) }]
}

// Some of these have no parts, a range that's backward, or a number outside the field's range.
pub fn random_condition(edit rng: Rng, depth: Int) -> Condition {
  if depth > 0 and rng.below(4) > 0 {
    parts = List.filled_by([0, 1, 2, 2, 2, 3, 3, 4][rng.below(8)], _ => {
      random_condition(edit rng, depth - 1)
    })

    return if rng.below(2) == 0 { :all_of(parts) } else { :any_of(parts) }
  }

  field = ["day", "price"][rng.below(2)]
  match rng.below(7) {
    0 => :exactly(field, random_number(edit rng, field))
    1 => :between(field, random_number(edit rng, field), random_number(edit rng, field))
    2 => :at_least(field, random_number(edit rng, field))
    3 => :at_most(field, random_number(edit rng, field))
    4 => :one_of("kind", random_names(edit rng, ["beach", "city"]))
    else => :one_of("hotel", random_names(edit rng, named_hotels))
  }
}

fn random_number(edit rng: Rng, field: Str) -> Int {
  if field == "day" { rng.below(6) - 2 } else { top - rng.below(4) }
}

fn random_names(edit rng: Rng, names: [Text]) -> List<Text> {
  List.filled_by(rng.below(names.size + 1), _ => names[rng.below(names.size)])
}
