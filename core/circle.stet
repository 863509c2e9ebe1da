// Finds the circle of waits that a new growth would close. The caller holds the whole table.
//
// A request waits only for earlier ones, so every circle goes through a grant that's waiting to
// grow, and it's always a new growth that closes one.

// A panic while the table is held would end the process.
must only panic explicitly

import ../messages { Entry, Obstacle, Ticket, center_id }
import ../predlocks { Locks }
import ./box { Coordinate }
import ./rivals { look_up }
import ./signature { Layout }
import ./sweep { Sweep }

// One request or grant waits for another, and they conflict at the point.
pub data Link { waiter: Int, blocker: Int, point: List<Coordinate> }

// How the search first came to a grant or a request.
data Reached { waiter: Int, obstacle: Obstacle }

// Goes outward from the growth's blockers, nearest first. Returns a shortest circle, which begins
// with the growing grant, or none if there isn't one.
pub fn find(layout: Layout, grant_number: Int, take blockers: List<Obstacle>) -> List<Link>? {
  if blockers.is_empty() { return none }

  var reached = Map<Int, Reached>(), sweep = Sweep(layout), done: Size = 0
  reach(edit reached, grant_number, blockers)
  while done < reached.size {
    waiter = reached.key_at(done)
    if waiting_part(reached.value_at(done).obstacle) is some(ticket) {
      Entry { footprint, cutoff } = look_up(ticket)
      reach(edit reached, waiter, sweep.obstacles(footprint, cutoff))
      if reached.has(grant_number) { return trace_back(reached, grant_number) }
    }

    done += 1
  }

  none
}

fn reach(edit reached: Map<Int, Reached>, waiter: Int, take obstacles: List<Obstacle>) {
  for obstacle in take obstacles {
    number = obstacle.grant_number
    if not reached.has(number) { reached[number] = Reached { waiter, obstacle } }
  }
}

// Returns the request or the growth that the blocker may be waiting with.
fn waiting_part(found: Obstacle) -> Ticket? {
  if Locks.waiting_growth(center_id, found.grant_number) is some(growth) { return growth }
  if found.is_blocker_waiting == false { none } else { found.blocker }
}

fn trace_back(reached: Map<Int, Reached>, grant_number: Int) -> List<Link> {
  var links = List<Link>(), blocker = grant_number
  loop {
    Reached { waiter, obstacle } = reached.get(blocker) else panic("each waiter was reached first")
    links.push(Link { waiter, blocker, point: obstacle.point })
    if waiter == grant_number { return links.reversed() }
    blocker = waiter
  }
}
