import random { Rng }

const wholes: List<Side> = [
  Side { low: 0, high: 5, bits: 1 },
  Side { low: 0, high: Int.max_value(), bits: 1 },
  Side { low: Int.min_value(), high: Int.max_value(), bits: 1 },
  Side { low: 0, high: 5, bits: 0b111 },
]

// Its ends are those of the field or are near zero, so that sides often lie inside each other.
fn random_side(edit rng: Rng, whole: Side) -> Side {
  Side {
    low: if rng.below(2) == 0 { whole.low } else { rng.below(3) },
    high: if rng.below(2) == 0 { whole.high } else { 2 + rng.below(3) },
    bits: whole.bits & u64(rng.below(8) | 1),
  }
}

fn contains(outer: [Side], inner: [Side]) -> Bool {
  every field in 0..outer.size { outer[field].hull(inner[field]) == outer[field] }
}

test "whatever the fields' ranges, pruning leaves no box inside another" (seed: u32) {
  var rng = random.new(seed)
  universe = List.filled_by(1 + rng.below(5), _ => wholes[rng.below(wholes.size)])
  var region = Region.empty(universe.size)
  for _ in 0..max_unindexed + 1 + rng.below(50) {
    region.push(universe.map(whole => random_side(edit rng, whole)))
  }

  kept = PrunedRegion(region, universe).region
  for outer in 0..kept.count {
    for inner in 0..kept.count {
      expect contains(kept.box(outer), kept.box(inner)) == (outer == inner)
    }
  }
}
