import random { Rng }
import ./box { Coordinate }

const universe: List<Side> = [
  Side { low: Int.min_value(), high: Int.max_value(), bits: 1 },
  Side { low: 0, high: 99, bits: 1 },
  Side { low: 0, high: 2, bits: u64.max_value() },
]

// Any side may be left unrestricted.
fn random_box(edit rng: Rng) -> List<Side> {
  number = rng.below(2000) - 1000
  day = rng.below(95)
  block = rng.below(3)
  narrow = [
    Side { low: number, high: number + rng.below(40), bits: 1 },
    Side { low: day, high: day + rng.below(6), bits: 1 },
    Side { low: block, high: block, bits: (u64(1) << rng.below(64)) | (u64(1) << rng.below(64)) },
  ]

  List.filled_by(3, field => if rng.below(5) == 0 { universe[field] } else { narrow[field] })
}

data Stored { entry: EntryId, box: List<Side>, stamp: Int }

fn overlap(a: [Side], b: [Side]) -> Bool {
  every field in 0..a.size {
    a[field].low <= b[field].high
      and b[field].low <= a[field].high
      and (a[field].bits & b[field].bits) != 0
  }
}

fn contains(outer: [Side], inner: [Side]) -> Bool {
  every field in 0..outer.size { outer[field].hull(inner[field]) == outer[field] }
}

fn expect_same_answer(
  index: BoxIndex,
  stored: [Stored],
  probe: [Side],
  limit: Int,
  excused: Set<Int>,
) {
  matching = stored.filter_map(each => {
    if each.stamp < limit and not excused.has(each.stamp) and overlap(each.box, probe) {
      Match { entry: each.entry, stamp: each.stamp }
    } else {
      none
    }
  })

  found = index.newest_overlap(probe, Cutoff { limit, excused: Frozen.of(excused) })
  expect found?.stamp == matching.map(each => each.stamp).max()
  if found is some(one) { expect matching.has(one) }

  var listed = List<Match>()
  index.list_overlaps(probe, edit listed)
  overlaps = stored.filter(each => overlap(each.box, probe))
  expect listed.map(each => (each.entry, each.stamp)).sorted()
    == overlaps.map(each => (each.entry, each.stamp)).sorted()
  expect index.has_container(probe) == stored.any(each => contains(each.box, probe))
}

fn expect_same_answers_in_a_run(edit rng: Rng, index: BoxIndex, stored: [Stored]) {
  excused = Set.of(List.filled_by([100, 1000, 2000][rng.below(3)], _ => rng.below(300)))
  cutoff = Cutoff { limit: rng.below(400), excused: Frozen.of(excused) }
  var notes = ExcusedSlots()
  for _ in 0..50 {
    probe = random_box(edit rng)
    matching = stored.filter(each => cutoff.admits(each.stamp) and overlap(each.box, probe))
    expect match index.any_overlap_in_query(probe, cutoff, edit notes) {
      some(found) => matching.any(each => each.entry == found.entry and each.stamp == found.stamp)
      none => matching.is_empty()
    }
  }
}

// A hull that's too large would give right answers slowly, so comparing answers wouldn't show it.
fn expect_exact_hulls(index: BoxIndex, id: NodeId) {
  node = index.nodes[id]
  if node.is_leaf() { return }
  for slot in 0..node.size {
    child_id = node.children[slot]
    child = index.nodes[child_id]
    expect child.parent == id and child.size > 0
    expect node.oldest[slot] == child.oldest[..child.size].min()
    expect node.newest[slot] == child.newest[..child.size].max()
    for field, row in child.rows {
      var hull = row.span(0)
      for below in 1..child.size { hull = hull.hull(row.span(below)) }
      expect node.rows[field].span(slot) == hull
    }

    expect_exact_hulls(index, child_id)
  }
}

// The index grows to three levels, churns, empties, and then grows again into its freed nodes.
test "the index finds what a search of every box does" (seed: u32) {
  var rng = random.new(seed), index = BoxIndex(universe), stored = List<Stored>()
  for (steps, percent_inserts) in [(400, 100), (200, 50), (600, 5), (100, 90)] {
    for _ in 0..steps {
      if rng.below(100) < percent_inserts {
        box = random_box(edit rng)
        stamp = rng.below(300)
        stored.push(Stored { entry: index.insert(box, stamp), box, stamp })
      } else if not stored.is_empty() {
        index.remove(stored.swap_remove(rng.below(stored.size)).entry)
      }

      excused = Set.of(List.filled_by([0, 100][rng.below(2)], _ => rng.below(300)))
      expect_same_answer(index, stored, random_box(edit rng), rng.below(400), excused)
    }

    expect_exact_hulls(index, index.root)
    expect_same_answers_in_a_run(edit rng, index, stored)
  }
}

// Stamps are used again here, as they are when a grant is narrowed.
test "a sweep misses no box, however the index changes between its calls" (seed: u32) {
  var rng = random.new(seed), index = BoxIndex(universe), stored = List<Stored>()
  var notes = IndexSweep(), listed = Set<EntryId>()
  for percent_inserts in [100, 50, 5, 90] {
    for _ in 0..30 {
      change_count = [0, 1, 40][rng.below(3)]
      for _ in 0..change_count {
        if rng.below(100) < percent_inserts {
          (box, stamp) = (random_box(edit rng), rng.below(300))
          stored.push(Stored { entry: index.insert(box, stamp), box, stamp })
        } else if not stored.is_empty() {
          entry = stored.swap_remove(rng.below(stored.size)).entry
          index.remove(entry)
          _ = listed.swap_remove(entry)
        }
      }

      excused = Set.of(List.filled_by([0, 500][rng.below(2)], _ => rng.below(300)))
      cutoff = Cutoff { limit: rng.below(400), excused: Frozen.of(excused) }
      notes.start_query(cutoff)
      for _ in 0..3 {
        probe = if rng.below(10) == 0 { copy universe } else { random_box(edit rng) }
        listed.extend(index.sweep(probe, cutoff, edit notes))
        expect stored.all(each => {
          listed.has(each.entry) or not (cutoff.admits(each.stamp) and overlap(each.box, probe))
        })

        expect index.sweep(probe, cutoff, edit notes).is_empty()
      }
    }
  }
}

test "memory follows how many boxes there are, and not how many there have been" {
  var index = BoxIndex(universe), entries = Deque<EntryId>()
  for stamp in 0..5000 {
    var box = copy universe
    box[0] = Side { low: stamp, high: stamp, bits: 1 }
    entries.push_back(index.insert(box, stamp))
    if entries.size > 100 and entries.pop_front() is some(oldest) { index.remove(oldest) }
  }

  expect index.leaf_of_entry.size == 101 and index.nodes.size < 40
}

test "a queue of identical boxes is searched by stamp" {
  var index = BoxIndex(universe)
  for stamp in 0..1000 { _ = index.insert(universe, stamp) }
  expect index.newest_overlap(universe, Cutoff { limit: 0 }) is none
  for limit in 1..=1000 {
    expect index.newest_overlap(universe, Cutoff { limit })?.stamp == limit - 1
  }
}

// Counts the boxes in the leaves that a search could reach.
fn boxes_compared(index: BoxIndex, id: NodeId, probe: [Side]) -> Int {
  node = index.nodes[id]
  if node.is_leaf() { return node.size }

  var count = 0
  for slot in 0..node.size {
    hull = node.rows.map(row => Side {
      low: row.lows[slot],
      high: row.highs[slot],
      bits: row.bits[slot],
    })

    if overlap(hull, probe) { count += boxes_compared(index, node.children[slot], probe) }
  }

  count
}

// The number is unrestricted in half of them, and the day in the other half.
fn narrow_box(edit rng: Rng) -> List<Side> {
  number = rng.below(100_000)
  day = rng.below(100)
  category = Coordinate { position: rng.below(3), bit: rng.below(64) }.side()
  if rng.below(2) == 0 {
    [Side { low: number, high: number + 9, bits: 1 }, universe[1], category]
  } else {
    [universe[0], Side { low: day, high: day, bits: 1 }, category]
  }
}

test "a search skips most boxes, even after they've all been replaced several times" {
  var rng = random.new(1), index = BoxIndex(universe), entries = List<EntryId>()
  for stamp in 0..20_000 {
    if entries.size == 4000 { index.remove(entries.swap_remove(rng.below(4000))) }
    entries.push(index.insert(narrow_box(edit rng), stamp))
  }

  var compared = 0
  for _ in 0..100 {
    compared += boxes_compared(index, index.root, narrow_box(edit rng))
  }

  expect compared / 100 < entries.size / 20
}
