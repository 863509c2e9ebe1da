// A place in line, and how its owner waits there and learns what's in the way.

part of arbiter

// A request or a growth that's in the table, granted or not.
pub unique type Place { pub readonly key: Key, pub readonly scope: Scope, pub readonly number: Int }
  cleanup leave(key)

const wrong_table = "a Grant or a Wait has to stay with the LockTable that it came from"

fn Place.check_table(self) {
  if not Locks.has(@key.ticket.shard, @key) { panic(wrong_table) }
}

fn leave(key: Key) {
  if not Locks.release(key.ticket.shard, key) { panic(wrong_table) }
}

pub spec fn was_seen_granted(ticket: Ticket) -> Bool {
  any look(_, asked) returned outcome { asked == ticket and outcome is :granted }
}

// Returns none if the request is granted.
pub fn Place.obstacle(self) -> Obstacle? {
  claim if result is none { was_seen_granted(@key.ticket) }

  @check_table()
  @explain(look(@scope.setup, @key.ticket))
}

// Finds out whether the blocker is waiting too. If that has just left, it looks for another.
fn Place.explain(self, take first: Outcome) -> Obstacle? {
  claim if result is none { (old first) is :granted or was_seen_granted(@key.ticket) }

  var outcome = first
  loop {
    obstacle = match take outcome {
      :blocked(found) => found
      :granted => return none
      :gone => panic(wrong_table)
    }

    if obstacle.is_blocker_waiting is not none { return obstacle }
    decide_blocker(@scope.setup, obstacle)
    theirs = look(@scope.setup, obstacle.blocker)
    if theirs is not :gone {
      return Obstacle { ..obstacle, is_blocker_waiting: theirs is :blocked(_) }
    }

    outcome = look(@scope.setup, @key.ticket)
  }
}

pub fn Place.sample(self, obstacle: Obstacle) -> Record {
  @scope.setup.schema.record_at(obstacle.point)
}

// Sleeps until each blocker in turn has left or changed. If a sleep is cut short, returns what's in
// the way.
pub fn Place.wait_for_turn(self) -> Obstacle? {
  claim if result is none { was_seen_granted(@key.ticket) }

  loop {
    Obstacle { blocker, blocker_revision, .. } = try @obstacle()
    wake = Locks.watch(blocker.shard, blocker) else continue
    has_changed = wake.wait_until(
      forever,
      () => not Locks.is_unchanged(blocker.shard, blocker, blocker_revision),
    )
    if not has_changed { return @obstacle() }
  }
}
