// Finds whom a new growth has to wait for.

import ../messages { Entry, Listed, Obstacle, center_id }
import ../predlocks { Locks }
import ./difference { Holding }
import ./footprint { Footprint }
import ./signature { Layout }
import ./sweep

// Everyone earlier whose boxes conflict with a growth's is in one of these. Earlier requests only
// ever leave or give something back, so this is worked out again only if the growth is renewed.
pub data Rivals {
  // Each has a point that's new to the grant.
  blockers: List<Obstacle>,
  // The numbers of the grant's own parts, and of those who wait for it and want nothing that's new.
  excused: Set<Int>,
}

// A growth with no more boxes than this is quick to compare with each waiter in turn.
const max_small_growth = 32

pub fn Rivals.new(layout: Layout, holding: Holding, grant_number: Int, growth: Entry) -> Rivals {
  listed = sweep.obstacles_of(layout, growth)

  // A narrowing may later move any of the grant's boxes to its first part.
  var rivals = Rivals { blockers: [], excused: Set.of([grant_number]) }
  if growth.footprint.box_count() > max_small_growth {
    waiters = met_on_what_is_held(listed, holding, grant_number, growth.footprint)
    rivals.excuse_together(holding, growth.footprint, waiters)
  }

  for Listed { obstacle: found, .. } in listed {
    if found.grant_number == grant_number {
      rivals.excused.add(found.blocker_number)
    } else if holding.is_new_in(growth.footprint, found.box, found.point) {
      rivals.blockers.push(found)
    } else if not rivals.excused.has(found.blocker_number) {
      other = Locks.look_up(found.blocker.shard, found.blocker) else continue
      match holding.new_conflict(growth.footprint, other.footprint) {
        some(point) => rivals.blockers.push(Obstacle { ..found, point })
        none => rivals.excused.add(found.blocker_number)
      }
    }
  }

  rivals
}

// Returns the number and the boxes of each stranger whose conflict may not be a new one.
fn met_on_what_is_held(
  listed: [Listed],
  holding: Holding,
  grant_number: Int,
  growth: Footprint,
) -> List<(Int, Frozen<Footprint>)> {
  listed.filter_map(each => {
    Obstacle { box, point, blocker, blocker_number, .. } = each.obstacle
    if each.obstacle.grant_number == grant_number or holding.is_new_in(growth, box, point) {
      return none
    }

    (blocker_number, (try Locks.look_up(blocker.shard, blocker)).footprint)
  })
}

// Each waiter may cross each of the growth's boxes, so this compares it with all of theirs at once.
// If any of them wants something new, it tries each half.
// allow(deep-input): each call has half as many waiters
fn Rivals.excuse_together(
  edit self,
  holding: Holding,
  growth: Footprint,
  waiters: [(Int, Frozen<Footprint>)],
) {
  decreases waiters.size

  if waiters.size < 2 { return }
  if holding.new_conflict(growth, Footprint.of_parts(waiters, holding.schema.universe)) is none {
    for (number, _) in waiters { @excused.add(number) }
    return
  }

  @excuse_together(holding, growth, waiters[..waiters.size / 2])
  @excuse_together(holding, growth, waiters[waiters.size / 2..])
}

// Returns a bit for each stripe that has a blocker. A search of another would only compare each of
// the growth's boxes with each request that it excuses there.
pub fn Rivals.stripes(self) -> u64 {
  var stripes: u64 = 0
  for Obstacle { blocker, .. } in @blockers {
    if blocker.shard != center_id { stripes |= u64(1) << blocker.shard }
  }

  stripes
}
