// Lists everyone that's in the way of one request after another.
//
// A queue of n requests has about n² / 2 conflicts. So the shards remember what they've listed, and
// skip it for the rest of the sweep. That needs the whole table to be held from start to end.

// A panic while the table is held would end the process.
must only panic explicitly

import ../messages { Obstacle, Query, center_id }
import ../predlocks { Locks }
import ./arbiter { number_for_another }
import ./cutoff { Cutoff }
import ./footprint { Footprint }
import ./signature { Layout }

// Each has a bit for each stripe. No request in a stripe that isn't used has a number.
pub type Sweep { layout: Layout, used: u64, started: u64 = 0 }

// This ends any earlier sweep of the table.
pub fn Sweep.new(layout: Layout) -> Sweep {
  Sweep { layout, used: Locks.start_center_sweep(center_id) }
}

// Every conflicting request within the cutoff is in the list, unless an earlier call listed it. One
// that has several boxes may come up for each.
pub fn Sweep.obstacles(edit self, footprint: Footprint, cutoff: Cutoff) -> List<Obstacle> {
  if footprint.field_count() != @layout.field_count { panic("it's another table's footprint") }

  var found = Locks.sweep_center(center_id, Query { footprint, cutoff, probes: [] })
  for box in 0..footprint.box_count() {
    probe = @layout.probe(footprint, box)
    var left = probe.stripes & @used
    while left != 0 {
      stripe = left.trailing_zeros()
      if ((@started >> stripe) & 1) == 0 {
        @started |= u64(1) << stripe
        if Locks.start_stripe_sweep(stripe) is some(serial) { number_for_another(stripe, serial) }
      }

      found.append(Locks.sweep_stripe(stripe, Query { footprint, cutoff, probes: [probe] }))
      left &= left - 1
    }
  }

  found
}
