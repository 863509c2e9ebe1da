// Finds whom a new growth has to wait for.

import ../messages { Entry, Listed, Obstacle, Sweep, center_id }
import ../predlocks { Locks }
import ./difference { Holding }
import ./signature { Layout }
import ./sweep

// Everyone earlier whose boxes conflict with a growth's is in one of these. Earlier requests only
// ever leave or give something back, so this is worked out again only if the growth is renewed.
pub data Rivals {
  // Each has a point that's new to the grant.
  blockers: List<Obstacle>,
  // The numbers of the grant's own parts, and of those who wait for it and want nothing that's new.
  excused: Set<Int>,
}

pub fn Rivals.new(layout: Layout, holding: Holding, grant_number: Int, growth: Entry) -> Rivals {
  // A narrowing may later move any of the grant's boxes to its first part.
  var rivals = Rivals { blockers: [], excused: Set.of([grant_number]) }, seen = Set<Int>()
  var so_far = Sweep {}
  for Listed { obstacle: found, .. } in sweep.obstacles(layout, [growth], edit so_far) {
    if not seen.add(found.blocker_number) { continue }
    if found.grant_number == grant_number {
      rivals.excused.add(found.blocker_number)
    } else if holding.is_new_in(growth.footprint, found.box, found.point) {
      rivals.blockers.push(found)
    } else {
      other = Locks.look_up(found.blocker.shard, found.blocker) else continue
      match holding.new_conflict(growth.footprint, other.footprint) {
        some(point) => rivals.blockers.push(Obstacle { ..found, point })
        none => rivals.excused.add(found.blocker_number)
      }
    }
  }

  rivals
}

// Returns a bit for each stripe that has a blocker. A search of another would only compare each of
// the growth's boxes with each request that it excuses there.
pub fn Rivals.stripes(self) -> u64 {
  var stripes: u64 = 0
  for Obstacle { blocker, .. } in @blockers {
    if blocker.shard != center_id { stripes |= u64(1) << blocker.shard }
  }

  stripes
}
