// Finds the circle of waits that a new growth would close.
//
// A request waits only for earlier ones, so the newest thing in a circle is always a growth, and
// that's the one to refuse. Its search leaves out everything later, and what's earlier only ever
// leaves. So it can go one shard at a time: a circle that it finds was whole when the growth
// arrived, and any that it misses has been broken since.

import ../messages { Entry, Link, Obstacle, Ticket, center_id }
import ../predlocks { Locks }
import ./signature { Layout }
import ./sweep

pub type Finding =
  // A shortest circle, which begins with the growing grant.
  | circle(List<Link>)
  | no_circle
  // It depends on whether this earlier growth, of the grant with this number, is refused.
  | depends_on(Int, Ticket)

// How the search first came to a grant or a request.
data Reached { waiter: Int, obstacle: Obstacle }

// Goes outward from the growth's blockers, a step at a time.
pub fn find(layout: Layout, grant_number: Int, growth: Ticket, blockers: [Obstacle]) -> Finding {
  var reached = Map<Int, Reached>(), done: Size = 0
  for obstacle in blockers { reach(edit reached, grant_number, obstacle) }

  while done < reached.size {
    var numbers = List<Int>(), waiters = List<Entry>()
    for at in done..reached.size {
      ticket = waiting_part(reached.value_at(at).obstacle, growth) else continue
      waiter = Locks.look_up(ticket.shard, ticket) else continue
      if waiter.is_undecided { return :depends_on(reached.key_at(at), ticket) }
      numbers.push(reached.key_at(at))
      waiters.push(waiter)
    }

    done = reached.size
    for listed in sweep.obstacles(layout, waiters) {
      reach(edit reached, numbers[listed.asker], listed.obstacle)
    }

    if reached.has(grant_number) { return :circle(trace_back(reached, grant_number)) }
  }

  :no_circle
}

fn reach(edit reached: Map<Int, Reached>, waiter: Int, obstacle: Obstacle) {
  number = obstacle.grant_number
  if not reached.has(number) { reached[number] = Reached { waiter, obstacle } }
}

// Returns what the blocker may be waiting with, if that came before the growth.
fn waiting_part(found: Obstacle, growth: Ticket) -> Ticket? {
  if Locks.waiting_growth(center_id, found.grant_number) is some(theirs) {
    return if theirs.serial < growth.serial { theirs } else { none }
  }

  if found.is_blocker_waiting == false { none } else { found.blocker }
}

fn trace_back(reached: Map<Int, Reached>, grant_number: Int) -> List<Link> {
  var links = List<Link>(), blocker = grant_number
  loop {
    Reached { waiter, obstacle } = reached[blocker]
    links.push(Link { waiter, blocker, point: obstacle.point })
    if waiter == grant_number { return links.reversed() }
    blocker = waiter
  }
}
