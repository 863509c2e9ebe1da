// Finds whom a new growth would wait for. The caller holds the whole table meanwhile.

// A panic while the table is held would end the process.
must only panic explicitly

import ../messages { Entry, Obstacle, Ticket }
import ../predlocks { Locks }
import ./cutoff { Cutoff }
import ./difference { Holding }
import ./footprint { Footprint }
import ./signature { Layout }
import ./sweep { Sweep }

// Everyone in the table whose boxes conflict with a growth's is in one of these. Earlier requests
// only ever leave, so this is worked out once.
pub data Rivals {
  // Each has a point that's new to the grant.
  blockers: List<Obstacle>,
  // The numbers of the grant's own parts, and of those who wait for it and want nothing that's new.
  excused: Set<Int>,
}

pub fn Rivals.new(
  layout: Layout,
  holding: Holding,
  grant_number: Int,
  growth: Footprint,
) -> Rivals {
  proved require growth.field_count() == holding.schema.universe.size

  var rivals = Rivals { blockers: [], excused: Set() }, seen = Set<Int>(), sweep = Sweep(layout)
  for found in take sweep.obstacles(growth, Cutoff { limit: Int.max_value() }) {
    if not seen.add(found.blocker_number) { continue }
    if found.grant_number == grant_number {
      rivals.excused.add(found.blocker_number)
    } else if holding.is_new_in(growth, found.box, found.point) {
      rivals.blockers.push(found)
    } else if holding.new_conflict(growth, look_up(found.blocker).footprint) is some(point) {
      rivals.blockers.push(Obstacle { ..found, point })
    } else {
      rivals.excused.add(found.blocker_number)
    }
  }

  rivals
}

pub fn look_up(ticket: Ticket) -> Entry {
  Locks.look_up(ticket.shard, ticket) else panic("nobody leaves while the table is held")
}
