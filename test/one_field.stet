// A conjunction whose alternatives are all about one field is reduced in about linear time, however
// its ranges are ordered, overlapped or split into parts, and however those are grouped. Each of
// these has 100,000 ranges, and takes about a second at most.

import predlocks { Condition, Field, LockTable, Locks, Record, Schema }
import random { Rng }
import tasks

const range_count = 100_000
const last_id = 1_000_000_000

// Matches every id but the holes. Each gap between those is covered by several overlapping ranges.
fn all_but(edit rng: Rng, holes: [Int], ranges_per_gap: Int) -> Condition {
  edges = [-1].list() + holes.sorted() + [last_id + 1]
  var ranges = List<Condition>()
  for turn in 0..ranges_per_gap {
    for gap in 1..edges.size {
      (low, high) = (edges[gap - 1] + 1, edges[gap] - 1)
      step = max(high - low, 0) / (2 * ranges_per_gap)
      ranges.push(:between("id", low + turn * step, high - (ranges_per_gap - 1 - turn) * step))
    }
  }

  if rng.below(4) == 0 { rng.shuffle(edit ranges) }
  :any_of(ranges)
}

// Puts the parts at up to this many levels, among others that need no alternatives.
fn nested(edit rng: Rng, take parts: List<Condition>, levels: Int) -> Condition {
  per_level = parts.size.ceil_div(levels)
  var level = List<Condition>()
  for at, part in take parts {
    level.push(part)
    if rng.below(10) == 0 { level.push(:at_most("day", 100 + rng.below(100))) }
    if (at + 1) % per_level == 0 { level = [:all_of(level)] }
  }

  :all_of(level)
}

fn expect_quick_and_exact(seed: Int, part_count: Size, ranges_per_gap: Int) {
  var rng = random.new(seed), holes = Set<Int>()
  parts = List.filled_by(part_count, _ => {
    own = List.filled_by(range_count / part_count / ranges_per_gap - 1, _ => rng.below(last_id))
    holes.extend(own)
    all_but(edit rng, own, ranges_per_gap)
  })

  grant = predlocks.acquire([:writing(nested(edit rng, parts, [1, 2000][seed % 2]))], 0s)
  for hole in holes {
    for id in max(hole - 1, 0)..=hole + 1 {
      var is_covered = true
      grant.check_write(Record([("day", :number(1)), ("id", :number(id))])) catch _ {
        is_covered = false
      }

      if is_covered == holes.has(id) { panic("id {id} is wrong with seed {seed}") }
    }
  }
}

fn main() {
  schema = Schema([
    Field { name: "day", domain: :range(1, 365) },
    Field { name: "id", domain: :range(Int.min_value(), Int.max_value()) },
  ])

  shapes = [(2, 1), (2, 5000), (50, 500), (5000, 1), (5000, 5), (50_000, 1)]
  var stop_count = 0
  with Locks = LockTable(schema) {
    for seed in 0..shapes.size * 2 {
      (part_count, ranges_per_gap) = shapes[seed / 2]
      tasks.isolated(
        limits: tasks.Limits { cpu: :total(15s), memory: 1 << 30 },
        () => expect_quick_and_exact(seed, part_count, ranges_per_gap),
      ) catch tasks.StopReport(report) {
        Log.line("{part_count} parts with {ranges_per_gap} ranges a gap, seed {seed}: {report}")
        stop_count += 1
      }
    }
  }

  if stop_count > 0 { panic("{stop_count} conditions were stopped") }
}
