import random
import ./any_world { World }
import ./condition { Condition }
import ./footprint { Lock }
import ./record { Record }
import ./schema { Field }
import ./small_world { is_written }

fn is_plain_new_conflict(record: Record, held: [Lock], asked: [Lock], other: [Lock]) -> Bool {
  writes_anew = is_written(record, asked) and not is_written(record, held)
  reads_anew = small_world.is_locked(record, asked) and not small_world.is_locked(record, held)
  (writes_anew and small_world.is_locked(record, other))
    or (reads_anew and is_written(record, other))
}

test "a trimmed growth has a new conflict exactly if some record shows one" (seed: u32) {
  var rng = random.new(seed)
  world = World.small(edit rng)
  schema = world.schema()
  records = world.records_and_neighbors()
  for _ in 0..10 {
    held = List.filled_by(1 + rng.below(4), _ => world.random_locks(edit rng)).flatten()
    (asked, other) = (world.random_locks(edit rng), world.random_locks(edit rng))
    boxes = Footprint(schema, held)
    holding = Holding { schema, held: boxes }
    trimmed = holding.trim(Footprint(schema, asked))
    everything: List<Lock> = [:writing(:all_of([]))]
    expect (trimmed.box_count() > 0)
      == records.any(record => is_plain_new_conflict(record, held, asked, everything))

    match holding.new_conflict(trimmed, Footprint(schema, other)) {
      some(point) => {
        sample = schema.record_at(point)
        expect world.is_possible(sample) and is_plain_new_conflict(sample, held, asked, other)
      }
      none => {
        expect not records.any(record => is_plain_new_conflict(record, held, asked, other))
      }
    }
  }
}

test "the spare bits after the last category are never new" {
  count = each(1, 64, 65, 128, 130)
  names = List.filled_by(count, number => "{number}")
  schema = Schema([Field { name: "hotel", domain: :categories(names) }])
  everything = Footprint(schema, [:writing(:all_of([]))])

  all = Footprint(schema, [:writing(:one_of("hotel", names))])
  expect Holding { schema, held: all }.trim(everything).box_count() == 0
  expect Holding { schema, held: all }.new_conflict(everything, everything) is none

  all_but_one = Footprint(schema, [:writing(:one_of("hotel", names[..count - 1]))])
  point = try Holding { schema, held: all_but_one }.new_conflict(everything, everything)
  expect schema.record_at(point).category("hotel") == names[count - 1][..]
}

test "a growth stays a few boxes, however many gaps there are in what's held" {
  fields: List<Text> = ["a", "b", "c", "d", "e"]
  schema = Schema(fields.map(name => Field { name, domain: :range(0, 1000) }))
  slabs = fields.flat_map(field => List.filled_by(100, at => Condition.exactly(field, at * 2)))
  held = Footprint(schema, [:writing(:any_of(slabs))])
  everything = Footprint(schema, [:writing(:all_of([]))])
  expect Holding { schema, held }.trim(everything).box_count() == 2
}
