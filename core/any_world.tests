// Random schemas, and random requests on them. The key and the lanes depend on the schema, so no
// one schema tries all of the table. Nothing here knows about boxes.
//
// A schema has too many records to try, so conditions name only a few values of each field, its
// landmarks. If two of those conditions share any record, they share one that's made of landmarks.

import random { Rng }
import ./condition { Condition }
import ./footprint { Lock }
import ./record { Record, Value }
import ./schema { Domain, Field, Schema }

// A field, whose values are from low to high. If they're categories, those are named by number.
data Axis { name: Text, is_category: Bool, low: Int, high: Int, landmarks: List<Int> }

pub type World { axes: List<Axis> }

const ranges: List<(Int, Int)> = [
  (0, 3),
  (1, 16),
  (0, 1000),
  (-70_000, 5000),
  (0, 2_147_483_647),
  (Int.max_value() - 5000, Int.max_value()),
  (Int.min_value(), Int.min_value() + 200),
  (Int.min_value(), Int.max_value()),
]

const category_counts = [1, 8, 16, 64, 65, 200, 5000, 20_000]

// For each number of fields, this many landmarks make a few hundred records at most.
const landmark_counts = [120, 16, 6, 4, 3, 2]

// Values that are this far apart are neighbors, or share a block, a stripe or a bit of a lane.
const strides = [1, 2, 2, 31, 32, 63, 64, 1024, 4096, 1 << 25, 1 << 58]

pub fn World.new(edit rng: Rng) -> World {
  count = [1, 1, 2, 2, 2, 3, 3, 4, 5, 6][rng.below(10)]
  World { axes: List.filled_by(count, at => Axis(edit rng, "f{at}", landmark_counts[count - 1])) }
}

// One with so few landmarks that a test can try their neighbors too.
pub fn World.small(edit rng: Rng) -> World {
  count = 1 + rng.below(3)
  World { axes: List.filled_by(count, at => Axis(edit rng, "f{at}", [40, 6, 3][count - 1])) }
}

fn Axis.new(edit rng: Rng, name: Str, landmark_count: Size) -> Axis {
  is_category = rng.below(2) == 0
  (low, high) = if is_category {
    (0, category_counts[rng.below(category_counts.size)] - 1)
  } else {
    ranges[rng.below(ranges.size)]
  }

  var landmarks = List<Int>(), offset = i128(rng.below(1 << 62))
  for _ in 0..landmark_count {
    offset = (offset + strides[rng.below(strides.size)]) % (i128(high) - low + 1)
    landmarks.push_unique(
      if rng.below(20) == 0 { [low, high][rng.below(2)] } else { Int(offset + low) }
    )
  }

  Axis { name, is_category, low, high, landmarks: landmarks.sorted() }
}

pub fn World.schema(self) -> Schema {
  Schema(@axes.map(axis => Field { name: axis.name, domain: axis.domain() }))
}

fn Axis.domain(self) -> Domain {
  if not @is_category { return :range(@low, @high) }
  :categories(List.filled_by(@high + 1, number => "{number}"))
}

fn Axis.value(self, number: Int) -> Value {
  if @is_category { :category("{number}") } else { :number(number) }
}

// Lists every record that's made of landmarks.
pub fn World.records(self) -> List<Record> {
  var records: List<Record> = [Record([])]
  for axis in @axes {
    records = records.flat_map(record => {
      axis.landmarks.map(number => record.updated(axis.name, axis.value(number)))
    })
  }

  records
}

// What one condition has and another lacks may have no landmark. But it has a record made of
// landmarks and the values next to them.
pub fn World.records_and_neighbors(self) -> List<Record> {
  World { axes: @axes.map(axis => Axis { ..axis, landmarks: axis.neighborhood() }) }.records()
}

fn Axis.neighborhood(self) -> List<Int> {
  var values = copy @landmarks
  for number in @landmarks {
    if number > @low { values.push_unique(number - 1) }
    if number < @high { values.push_unique(number + 1) }
  }

  values
}

pub fn World.is_possible(self, record: Record) -> Bool {
  record.values.size == @axes.size and @axes.all(axis => {
    found = if axis.is_category {
      record.category(axis.name)?.to_int()
    } else {
      record.number(axis.name)
    }

    found is some(number) and axis.low <= number <= axis.high
  })
}

fn Axis.landmark(self, edit rng: Rng) -> Int { @landmarks[rng.below(@landmarks.size)] }

fn Axis.some_values(self, edit rng: Rng, count: Size) -> Condition {
  if @is_category {
    return :one_of(@name, List.filled_by(count, _ => "{@landmark(edit rng)}"))
  }

  :any_of(List.filled_by(count, _ => :exactly(@name, @landmark(edit rng))))
}

fn Axis.some_part(self, edit rng: Rng) -> Condition {
  first = rng.below(@landmarks.size)
  last = min(first + rng.below(4), @landmarks.size - 1)
  match rng.below(10) {
    0..=3 if not @is_category => :between(@name, @landmarks[first], @landmarks[last])
    4 if not @is_category => :at_least(@name, @landmarks[first])
    5 if not @is_category => :at_most(@name, @landmarks[first])
    6 | 7 => @some_values(edit rng, rng.below(5))
    else => @some_values(edit rng, 1)
  }
}

fn World.conjunction(self, edit rng: Rng) -> Condition {
  :all_of(@axes.filter_map(axis => if rng.below(6) > 0 { axis.some_part(edit rng) } else { none }))
}

fn World.one_record(self, edit rng: Rng) -> Condition {
  :all_of(@axes.map(axis => axis.some_values(edit rng, 1)))
}

// The last two kinds have enough boxes to be searched in several batches.
fn World.random_condition(self, edit rng: Rng) -> Condition {
  match rng.below(16) {
    0..=6 => @one_record(edit rng)
    7..=11 => @conjunction(edit rng)
    12 => :any_of([@conjunction(edit rng), @conjunction(edit rng)])
    13 => :all_of(List.filled_by(2, _ => :any_of([@conjunction(edit rng), @one_record(edit rng)])))
    14 => :all_of(@axes.map(axis => axis.some_values(edit rng, axis.landmarks.size)))
    else => :any_of(List.filled_by(30 + rng.below(50), _ => @one_record(edit rng)))
  }
}

pub fn World.random_locks(self, edit rng: Rng) -> List<Lock> {
  List.filled_by(if rng.below(8) == 0 { 2 } else { 1 }, _ => {
    condition = @random_condition(edit rng)
    if rng.below(3) == 0 { Lock.reading(condition) } else { Lock.writing(condition) }
  })
}
