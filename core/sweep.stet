// Lists everyone that's in the way of any of several requests.
//
// A queue of n requests has about n² / 2 conflicts, and each of a line of waiters may conflict with
// the same crowd. So each shard skips what it has listed for one asker when it comes to the next,
// in this call or a later one.

import ../messages { Entry, Listed, Query, Sweep, center_id }
import ../predlocks { Locks }
import ./arbiter { number_for_another }
import ./shelves { ShelvesSweep }
import ./signature { Layout }

// Every request that conflicts with an asker and is within its cutoff is listed for some asker of
// this sweep, unless it leaves or shrinks meanwhile. One may come up more than once. The askers all
// have to have been in line when the sweep began.
pub fn obstacles(layout: Layout, askers: [Entry], edit sweep: Sweep) -> List<Listed> {
  probes = askers.map(asker => {
    List.filled_by(asker.footprint.box_count(), box => layout.probe(asker.footprint, box))
  })

  var queries = List<Query>(), left: u64 = 0
  for at, asker in askers {
    queries.push(Query { footprint: asker.footprint, cutoff: asker.cutoff, probes: probes[at] })
    for probe in probes[at] { left |= probe.stripes }
  }

  var in_stripes = List<Listed>()
  left &= Locks.used_stripes(center_id)
  while left != 0 {
    stripe = left.trailing_zeros()

    // That arrival may have been given an earlier number than an asker. Any after it can't be.
    if Locks.unnumbered(stripe) is some(serial) { number_for_another(stripe, serial) }
    in_stripes.append(Locks.sweep_stripe(stripe, queries, edit sweep))
    left &= left - 1
  }

  // The center is asked last, since a grant may move there from its stripe.
  Locks.sweep_center(center_id, queries, edit sweep) + in_stripes
}

// A whole sweep for one asker, which lists each request only once.
pub fn obstacles_of(layout: Layout, asker: Entry) -> List<Listed> {
  is_one_box = asker.footprint.box_count() == 1
  var sweep = if is_one_box { Sweep { center: ShelvesSweep.for_one_box() } } else { Sweep {} }
  var seen = Set<Int>(), listed = obstacles(layout, [asker], edit sweep)
  listed.retain(each => seen.add(each.obstacle.blocker_number))
  listed
}
