// Finds the circle of waits that a proposal would close.
//
// A request waits only for earlier ones, so every circle has a growth in it, and the one whose turn
// was last is to be refused. Its search leaves out all later turns, and what's earlier only ever
// leaves once it's decided. So it can go one shard at a time: a circle that it finds was whole when
// its turn came, and any that it misses has been broken since. It's done again only for what was
// undecided at that turn, however many others come and go.

import ../messages { Entry, Horizon, Link, Obstacle, Proposal, Sweep, center_id }
import ../predlocks { Locks }
import ./box { Coordinate }
import ./signature { Layout }
import ./sweep

pub type Conclusion =
  // A shortest circle, which begins with the proposal's grant.
  | circle(List<Link>)
  | no_circle
  // This earlier proposal has to be decided first.
  | depends_on(Proposal)
  // An earlier renewal was admitted meanwhile. The search may have gone by way of what that gave
  // back, and has to be done again.
  | out_of_date

// How the search first came to a grant or a request.
data Reached { waiter: Int, obstacle: Obstacle }

// Goes outward from the growth's blockers, a step at a time.
pub fn find(
  layout: Layout,
  proposal: Proposal,
  horizon: Horizon,
  blockers: [Obstacle],
) -> Conclusion {
  grant_number = proposal.grant_number
  var reached = Map<Int, Reached>(), done: Size = 0, so_far = Sweep {}
  for obstacle in blockers { reach(edit reached, grant_number, obstacle) }

  while done < reached.size {
    var numbers = List<Int>(), waiters = List<Entry>()
    for at in done..reached.size {
      number = reached.key_at(at)
      waiter = match Locks.growth_seen_from(center_id, number, horizon) {
        :absent => waiting_request(reached.value_at(at).obstacle) else continue
        :later => continue
        :undecided(earlier) => return :depends_on(earlier)
        :just_renewed => return :out_of_date
        :waiting(growth) => growth
      }

      if conflict_with_renewal(waiter, proposal) is some(point) {
        return :circle(trace_back(reached, Link { waiter: number, blocker: grant_number, point }))
      }

      numbers.push(number)
      waiters.push(waiter)
    }

    done = reached.size
    for listed in sweep.obstacles(layout, waiters, edit so_far) {
      waiter = numbers[listed.asker]
      if listed.obstacle.grant_number != grant_number {
        reach(edit reached, waiter, listed.obstacle)
      } else if proposal.narrowing is none {
        last = Link { waiter, blocker: grant_number, point: listed.obstacle.point }
        return :circle(trace_back(reached, last))
      }
    }
  }

  :no_circle
}

// The table still has a renewal's old boxes, so what it says of that grant doesn't count. This
// returns a point at which the waiter would wait for the new ones.
fn conflict_with_renewal(waiter: Entry, proposal: Proposal) -> List<Coordinate>? {
  narrowing = try proposal.narrowing
  if narrowing.named.conflict_with(waiter.footprint) is some(point) { return point }
  if not waiter.cutoff.admits(proposal.growth.serial) { return none }
  proposal.offer.footprint.conflict_with(waiter.footprint)
}

fn reach(edit reached: Map<Int, Reached>, waiter: Int, obstacle: Obstacle) {
  number = obstacle.grant_number
  if not reached.has(number) { reached[number] = Reached { waiter, obstacle } }
}

// Returns none if the blocker has left, or is known not to be waiting.
fn waiting_request(found: Obstacle) -> Entry? {
  if found.is_blocker_waiting == false { return none }
  Locks.look_up(found.blocker.shard, found.blocker)
}

fn trace_back(reached: Map<Int, Reached>, take last: Link) -> List<Link> {
  grant_number = last.blocker
  var blocker = last.waiter, links: List<Link> = [last]
  loop {
    Reached { waiter, obstacle } = reached[blocker]
    links.push(Link { waiter, blocker, point: obstacle.point })
    if waiter == grant_number { return links.reversed() }
    blocker = waiter
  }
}
