import random
import ./box
import ./footprint { Lock }
import ./product { Product }
import ./schema { Field }
import ./small_world
import ./wide_world
import ./condition { Condition }

fn Signature.may_conflict(self, other: Signature) -> Bool {
  probe = @probe()
  every lane in 0..lane_count { (probe.lanes[lane] & other.lanes[lane]) != 0 }
}

// One box of a request, with what the whole request and the box alone are summed up as.
data Summed { box: List<Side>, is_write: Bool, signatures: [Signature; 2], stripes: [u64; 2] }

fn sum_up(schema: Schema, locks: [Lock]) -> List<Summed> {
  layout = Layout(schema)
  simple = Product.reduce(schema, locks) else return []
  listed = simple.footprint(schema)
  region = if simple.is_write { listed.writes.region } else { listed.reads.region }
  List.filled_by(min(region.box_count(), 3), number => {
    sides = region.box(number)
    Summed {
      box: sides,
      is_write: simple.is_write,
      signatures: [
        layout.sign_product(simple.limits, simple.is_write),
        layout.sign_box(sides, simple.is_write),
      ],
      stripes: [layout.stripes_of_product(simple.limits), layout.stripes_of_box(sides)],
    }
  })
}

fn expect_no_conflict_missed(boxes: [Summed]) {
  for a in boxes {
    for b in boxes {
      if not (a.is_write or b.is_write) or box.shared_point(a.box, b.box) is none { continue }
      expect a.stripes.all(mine => b.stripes.all(theirs => (mine & theirs) != 0))
      expect a.signatures.all(mine => b.signatures.all(theirs => mine.may_conflict(theirs)))
    }
  }
}

test "requests that conflict share a stripe, and a bit in every lane" (seed: u32) {
  var rng = random.new(seed), small = List<Summed>(), wide = List<Summed>()
  (small_schema, wide_schema) = (small_world.schema(), wide_world.schema())
  for _ in 0..40 {
    small.append(sum_up(small_schema, small_world.random_simple_lock(edit rng)))
    wide.append(sum_up(wide_schema, wide_world.random_locks(edit rng, 30)))
  }

  expect_no_conflict_missed(small)
  expect_no_conflict_missed(wide)
}

test "overlapping ranges of a number key share a stripe, and a bit in every lane" (
  ends: List<Int>,
) {
  schema = Schema([Field { name: "id", domain: :range(Int.min_value(), Int.max_value()) }])
  sorted = (ends.first_items(6) + [Int.min_value(), -1, 0, 63, 64, Int.max_value()]).sorted()
  var boxes = List<Summed>()
  for place, low in sorted {
    for high in sorted[place..min(place + 3, sorted.size)] {
      boxes.append(sum_up(schema, [:writing(:between("id", low, high))]))
    }
  }

  expect_no_conflict_missed(boxes)
}

fn stay(region: Int, hotel: Int, day: Int, is_write: Bool) -> Summed {
  condition = Condition.all_of([
    :one_of("region", ["region{region}"]),
    :one_of("hotel", ["hotel{hotel}"]),
    :between("day", day, day + 6),
  ])

  sum_up(wide_world.schema(), [if is_write { :writing(condition) } else { :reading(condition) }])[0]
}

test "a signature tells most requests apart, and never pairs two readers" {
  writer = stay(1, 1, 1, true)
  expect writer.stripes == [2, 2]
  for other in [stay(65, 1, 1, true), stay(1, 2, 1, true), stay(1, 1, 100, true)] {
    expect not writer.signatures[0].may_conflict(other.signatures[0])
  }

  reader = stay(1, 1, 1, false)
  expect not reader.signatures[0].may_conflict(reader.signatures[0])
}
