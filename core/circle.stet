// Finds the circle of waits that a new growth, or a renewed one, would close.
//
// A request waits only for earlier ones, so the newest thing in a circle is always a growth, and
// that's the one to refuse. Its search leaves out everything later, and what's earlier only ever
// leaves. So it can go one shard at a time: a circle that it finds was whole when the growth
// arrived, and any that it misses has been broken since.
//
// Renewing a growth makes it the newest, though it keeps its place in line, so growths are put in
// order by their turns. A renewal takes its turn when it's proposed, and whatever comes after that
// is left to find any circle that it closes. So a search is done again only for what was undecided
// when its turn came, however many others come and go.

import ../messages { Entry, Link, Obstacle, Sweep, Ticket, center_id }
import ../predlocks { Locks }
import ./box { Coordinate }
import ./footprint { Footprint }
import ./signature { Layout }
import ./sweep

pub type Finding =
  // A shortest circle, which begins with the growing grant.
  | circle(List<Link>)
  | no_circle
  // It depends on whether this earlier growth, of the grant with this number, is refused.
  | depends_on_growth(Int, Ticket)
  // Or on that grant's renewal, which has this turn. It may have been decided during the search.
  | depends_on_renewal(Int, Int)

// A search leaves out the growths that are after its turn. It began at the center's revision.
pub data Horizon { turn: Int, revision: Int }

// How the search first came to a grant or a request.
data Reached { waiter: Int, obstacle: Obstacle }

// The boxes that a grant and its growth would have after a narrowing, which the table hasn't seen.
pub data Prospect { held: read Footprint, growth: read Footprint, growth_number: Int }

fn Prospect.conflict_with(self, waiter: Entry) -> List<Coordinate>? {
  if @held.conflict_with(waiter.footprint) is some(point) { return point }
  if waiter.cutoff.admits(@growth_number) { @growth.conflict_with(waiter.footprint) } else { none }
}

// Goes outward from the growth's blockers, a step at a time.
pub fn find(
  layout: Layout,
  grant_number: Int,
  horizon: Horizon,
  blockers: [Obstacle],
  prospect: Prospect?,
) -> Finding {
  var reached = Map<Int, Reached>(), done: Size = 0, so_far = Sweep {}
  for obstacle in blockers { reach(edit reached, grant_number, obstacle) }

  while done < reached.size {
    var numbers = List<Int>(), waiters = List<Entry>()
    for at in done..reached.size {
      ticket = waiting_part(reached.value_at(at).obstacle) else continue
      waiter = Locks.look_up(ticket.shard, ticket) else continue
      if waiter.turn > horizon.turn { continue }

      number = reached.key_at(at)
      if waiter.is_undecided { return :depends_on_growth(number, ticket) }
      if waiter.renewal_turn is some(turn) and turn < horizon.turn {
        return :depends_on_renewal(number, turn)
      }

      // The search may have come here by way of what that narrowing gave back.
      if waiter.revision > horizon.revision { return :depends_on_renewal(number, waiter.turn) }
      if prospect?.conflict_with(waiter) is some(point) {
        return :circle(trace_back(reached, Link { waiter: number, blocker: grant_number, point }))
      }

      numbers.push(number)
      waiters.push(waiter)
    }

    done = reached.size
    for listed in sweep.obstacles(layout, waiters, edit so_far) {
      waiter = numbers[listed.asker]
      if listed.obstacle.grant_number != grant_number {
        reach(edit reached, waiter, listed.obstacle)
      } else if prospect is none {
        last = Link { waiter, blocker: grant_number, point: listed.obstacle.point }
        return :circle(trace_back(reached, last))
      }
    }
  }

  :no_circle
}

fn reach(edit reached: Map<Int, Reached>, waiter: Int, obstacle: Obstacle) {
  number = obstacle.grant_number
  if not reached.has(number) { reached[number] = Reached { waiter, obstacle } }
}

// Returns what the blocker may be waiting with.
fn waiting_part(found: Obstacle) -> Ticket? {
  if Locks.waiting_growth(center_id, found.grant_number) is some(theirs) { return theirs }
  if found.is_blocker_waiting == false { none } else { found.blocker }
}

fn trace_back(reached: Map<Int, Reached>, take last: Link) -> List<Link> {
  grant_number = last.blocker
  var blocker = last.waiter, links: List<Link> = [last]
  loop {
    Reached { waiter, obstacle } = reached[blocker]
    links.push(Link { waiter, blocker, point: obstacle.point })
    if waiter == grant_number { return links.reversed() }
    blocker = waiter
  }
}
