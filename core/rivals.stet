// Finds whom a proposal's growth has to wait for, and whom it excuses.

import ../messages { Listed, Obstacle, Proposal, center_id }
import ../predlocks { Locks }
import ./difference { Holding }
import ./footprint { Footprint }
import ./signature { Layout }
import ./sweep

// Everyone earlier whose boxes conflict with a growth's is in one of these. Earlier requests only
// ever leave or give something back, so this is worked out again only if the growth is renewed.
pub data Rivals {
  // Each has a point that's new to the grant.
  blockers: List<Obstacle>,
  // The numbers of the grant's own parts, and of those who wait for it and want nothing that's new.
  excused: Set<Int>,
}

// A growth with no more boxes than this is quick to compare with each waiter in turn.
const max_small_growth = 32

// A stranger that was met on a record that the grant holds, and so waits for the grant. It's among
// the blockers, at this place, until it's known whether it wants anything new as well.
data Waiter { place: Size, footprint: Frozen<Footprint> }

pub fn Rivals.new(layout: Layout, holding: Holding, proposal: Proposal) -> Rivals {
  growth = proposal.offer.footprint

  // A narrowing may later move any of the grant's boxes to its first part.
  var rivals = Rivals { blockers: [], excused: Set.of([proposal.grant_number]) }
  var waiters = List<Waiter>()
  for Listed { obstacle: found, .. } in take sweep.obstacles_of(layout, proposal.entry()) {
    if found.grant_number == proposal.grant_number {
      rivals.excused.add(found.blocker_number)
    } else if holding.is_new_in(growth, found.box, found.point) {
      rivals.blockers.push(found)
    } else if Locks.look_up(found.blocker.shard, found.blocker) is some(other) {
      waiters.push(Waiter { place: rivals.blockers.size, footprint: other.footprint })
      rivals.blockers.push(found)
    }
  }

  if waiters.is_empty() { return rivals }
  rivals.excused.reserve(waiters.size)
  rivals.excuse_together(holding, growth, waiters)
  rivals.blockers.retain(found => not rivals.excused.has(found.blocker_number))
  rivals
}

// Excuses the waiters that want nothing new, and gives each of the others a point that's new.
//
// Each waiter may cross each of a large growth's boxes, so that's compared with all of theirs at
// once. If any of them wants something new, this tries each half.
// allow(deep-input): each call has half as many waiters
fn Rivals.excuse_together(edit self, holding: Holding, growth: Footprint, waiters: [Waiter]) {
  decreases waiters.size

  if waiters.size < 2 or growth.box_count() <= max_small_growth {
    for waiter in waiters {
      match holding.new_conflict(growth, waiter.footprint) {
        some(point) => @blockers[waiter.place].point = point
        none => @excuse(waiter)
      }
    }

    return
  }

  if not want_anything_new(waiters, holding, growth) {
    for waiter in waiters { @excuse(waiter) }
    return
  }

  @excuse_together(holding, growth, waiters[..waiters.size / 2])
  @excuse_together(holding, growth, waiters[waiters.size / 2..])
}

fn want_anything_new(waiters: [Waiter], holding: Holding, growth: Footprint) -> Bool {
  all = Footprint.union(waiters.map(waiter => waiter.footprint), holding.schema.universe)
  holding.new_conflict(growth, all) is not none
}

fn Rivals.excuse(edit self, waiter: Waiter) { @excused.add(@blockers[waiter.place].blocker_number) }

// Returns a bit for each stripe that has a blocker. A search of another would only compare each of
// the growth's boxes with each request that it excuses there.
pub fn Rivals.stripes(self) -> u64 {
  var stripes: u64 = 0
  for Obstacle { blocker, .. } in @blockers {
    if blocker.shard != center_id { stripes |= u64(1) << blocker.shard }
  }

  stripes
}
