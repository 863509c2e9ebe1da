import random { Rng }

const universe: List<Side> = [
  Side { low: Int.min_value(), high: Int.max_value(), bits: 1 },
  Side { low: 0, high: 99, bits: 1 },
  Side { low: 0, high: 2, bits: u64.max_value() },
]

// Any side may be left unrestricted.
fn random_box(edit rng: Rng) -> List<Side> {
  number = rng.below(2000) - 1000
  day = rng.below(95)
  block = rng.below(3)
  narrow = [
    Side { low: number, high: number + rng.below(40), bits: 1 },
    Side { low: day, high: day + rng.below(6), bits: 1 },
    Side { low: block, high: block, bits: (u64(1) << rng.below(64)) | (u64(1) << rng.below(64)) },
  ]

  List.filled_by(3, field => if rng.below(5) == 0 { universe[field] } else { narrow[field] })
}

data Stored { entry: EntryId, box: List<Side>, stamp: Int }

fn overlap(a: [Side], b: [Side]) -> Bool {
  every field in 0..a.size {
    a[field].low <= b[field].high
      and b[field].low <= a[field].high
      and (a[field].bits & b[field].bits) != 0
  }
}

fn expect_same_answer(index: BoxIndex, stored: [Stored], probe: [Side], limit: Int) {
  matching = stored.filter_map(each => {
    if each.stamp < limit and overlap(each.box, probe) {
      Match { entry: each.entry, stamp: each.stamp }
    } else {
      none
    }
  })

  found = index.newest_overlap(probe, limit)
  expect found?.stamp == matching.map(each => each.stamp).max()
  if found is some(one) { expect matching.has(one) }
}

test "the index finds what a search of every box does" (seed: u32) {
  var rng = random.new(seed), index = BoxIndex(universe), stored = List<Stored>()
  for _ in 0..400 {
    box = random_box(edit rng)
    stamp = rng.below(300)
    stored.push(Stored { entry: index.insert(box, stamp), box, stamp })
    expect_same_answer(index, stored, random_box(edit rng), rng.below(400))
  }
}

test "a queue of identical boxes is searched by stamp" {
  var index = BoxIndex(universe)
  for stamp in 0..1000 { _ = index.insert(universe, stamp) }
  expect index.newest_overlap(universe, 0) is none
  for limit in 1..=1000 {
    expect index.newest_overlap(universe, limit)?.stamp == limit - 1
  }
}
