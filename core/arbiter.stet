// Decides who holds locks and who waits.
//
// There's one rule: a request is granted once no earlier request that conflicts with it is left,
// whether that one is granted or waiting. So waiters are indexed just as holders are, nobody is
// overtaken, and waits can't form a cycle, since each one is for an earlier request.
//
// That depends only on who is left, so a release does nothing for the waiters but wake those that
// sleep. Whether one has been granted is worked out when somebody asks.

import ../messages { CenterOffer, Key, Obstacle, center_id, reference_id }
import ../predlocks { Locks }
import ./footprint { Footprint, Lock }
import ./record { Record }
import ./schema { Mismatch }
import ./scope { Scope }

// A request that's in the table, granted or not.
pub unique type Place { pub readonly key: Key, pub readonly scope: Scope, pub readonly number: Int }
  cleanup leave(key)

const wrong_table = "a Grant or a Wait has to stay with the LockTable that it came from"

fn leave(key: Key) {
  if not Locks.release(key.ticket.shard, key) { panic(wrong_table) }
}

// Puts a request in line, and says what's in its way.
pub fn enter(locks: [Lock]) -> (Place, Obstacle?) fails Mismatch {
  plan = Locks.plan(reference_id, locks)
  schema = plan.setup.schema
  footprint = Frozen.of(match plan.product {
    some(product) => product.footprint(schema)
    none => Footprint(schema, locks)
  })

  scope = Scope { setup: plan.setup, shape: :footprint(footprint) }
  (ticket, obstacle) = Locks.add(center_id, CenterOffer { footprint })
  (Place { key: Key { table_id: plan.table_id, ticket }, scope, number: ticket.serial }, obstacle)
}

// Returns none if the request is granted.
pub fn Place.obstacle(self) -> Obstacle? {
  if not Locks.has(@key.ticket.shard, @key) { panic(wrong_table) }
  Locks.obstacle(center_id, @key.ticket)
}

pub fn Place.sample(self, obstacle: Obstacle) -> Record {
  @scope.setup.schema.record_at(obstacle.point)
}

// Sleeps until each blocker in turn has left. If a sleep is cut short, returns what's in the way.
pub fn Place.wait_for_turn(self) -> Obstacle? {
  loop {
    blocker = Key { ..@key, ticket: (try @obstacle()).blocker }
    shard = blocker.ticket.shard
    wake = Locks.watch(shard, blocker.ticket) else continue
    if not wake.wait_until(forever, () => not Locks.has(shard, blocker)) { return @obstacle() }
  }
}
