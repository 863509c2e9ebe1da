// Locks on every record that matches a condition, including records that don't exist yet.
//
//     with Locks = LockTable(schema) {
//       grant = predlocks.acquire([:writing(:between("day", 182, 212))])
//       grant.check_update(before, after)
//     }

pub module

import tasks
import ./core/arbiter { Arbiter, Obstacle, Ticket }
import ./core/condition
import ./core/footprint { Footprint }
import ./core/record
import ./core/schema as schemas
import ./core/scope as scopes { Scope, Shape }

pub type Schema = schemas.Schema
pub type Field = schemas.Field
pub type Domain = schemas.Domain
pub type SchemaError = schemas.SchemaError
pub type Mismatch = schemas.Mismatch
pub type Record = record.Record
pub type Value = record.Value
pub type Condition = condition.Condition
pub type Lock = footprint.Lock
pub type Denial = scopes.Denial

// Provide this around the call that starts the threads, so that they all share one table.
pub locked port Locks = LockTable

pub type Answer = granted(Grant) | waiting(Wait)

// Holds all of a request's locks, until it's dropped or released.
pub unique type Grant { place: Place }

// Keeps a request's place in line, until it's dropped. The conflict is the one that was in its way
// when this was returned.
pub unique type Wait { pub readonly conflict: Conflict, place: Place }

// Why a request has to wait. Both it and the blocker cover the sample, and at least one writes it.
pub data Conflict {
  // The number of an earlier request. There may be others in the way too.
  blocker: Int,
  // If this is true, the blocker holds nothing yet, but mustn't be overtaken.
  is_blocker_waiting: Bool,
  sample: Record,
}

Conflict is Shown {
  fn text(self) -> Text {
    verb = if @is_blocker_waiting { "is ahead in line for" } else { "holds" }
    "request {@blocker} {verb} {@sample}"
  }
}

// A wait ran out of time or was canceled. Its request has left the line.
pub data GaveUp { reason: tasks.CancelReason, conflict: Conflict }

GaveUp is Shown {
  fn text(self) -> Text {
    "{if @reason is :timed_out { "timed out" } else { "canceled" }} while {@conflict}"
  }
}

// Asks for all of the locks together, and answers at once. Locks in one request never conflict with
// each other.
pub fn request(locks: [Lock]) -> Answer fails Mismatch uses Locks, tasks {
  // The conditions are reduced here, so that other threads can use the table meanwhile.
  schema = Locks.schema()
  scope = Scope { shape: Shape(schema, locks), schema }
  (key, status) = Locks.add(Boxes { footprint: scope.footprint() })
  answer(Place { key, scope }, status)
}

// Asks for all of the locks together, and waits until they're granted. With a timeout of 0s, it
// only succeeds if they're free.
pub fn acquire(locks: [Lock], timeout: Duration = forever) -> Grant fails Mismatch | GaveUp
    uses Locks, tasks {
  match request(locks) {
    :granted(grant) => grant
    :waiting(wait) => wait.until_granted(timeout)
  }
}

// Waits for the grant. If the time runs out or the task is canceled, the request leaves the line.
pub fn Wait.until_granted(take self, timeout: Duration = forever) -> Grant fails GaveUp
    uses Locks, tasks {
  match @poll(timeout) {
    :granted(grant) => grant
    :waiting(wait) => {
      fail GaveUp { reason: tasks.cancel_reason() else :timed_out, conflict: wait.conflict }
    }
  }
}

// Waits for the grant. If the time runs out or the task is canceled, the request keeps its place,
// and the answer has the conflict that's in its way now.
pub fn Wait.poll(take self, timeout: Duration = 0s) -> Answer uses Locks, tasks {
  Wait { place, .. } = take self
  answer(place, tasks.limit_waits(timeout, () => wait_for_turn(place.key)))
}

// Sleeps until each blocker in turn has left, or until a sleep is cut short.
fn wait_for_turn(key: Key) -> Status {
  loop {
    status = status_of(key)
    :blocked(obstacle) = status else return status
    blocker = Key { ..key, ticket: obstacle.blocker }
    wake = Locks.watch(blocker) else continue
    if not wake.wait_until(forever, () => not Locks.has(blocker)) { return status_of(key) }
  }
}

fn status_of(key: Key) -> Status { Locks.status(key) else panic(wrong_table) }

// A table numbers its requests from 1, in order of arrival.
pub fn Wait.number(self) -> Int { @place.key.ticket.number }

pub fn Grant.number(self) -> Int { @place.key.ticket.number }

// Fails unless one of the locks covers the record.
pub fn Grant.check_read(self, record: Record) fails Denial | Mismatch {
  @place.scope.check_read(record)
}

// Fails unless a write lock covers the record. Call it before an insert or a delete.
pub fn Grant.check_write(self, record: Record) fails Denial | Mismatch {
  @place.scope.check_write(record)
}

// Fails unless write locks cover the record both before and after the change.
pub fn Grant.check_update(self, before: Record, after: Record) fails Denial | Mismatch {
  @place.scope.check_update(before, after)
}

// Frees the locks now, and not at the end of the block.
pub fn Grant.release(take self) uses Locks { _ = take self }

// A request that's in the table, granted or not.
unique type Place { key: Key, scope: Scope } cleanup leave(key)

internal data Boxes { footprint: Frozen<Footprint> }

// The table's id keeps a ticket from being mistaken for one of another table's.
internal data Key { table_id: tasks.Notify, ticket: Ticket }

internal type Status = granted | blocked(Obstacle)

const wrong_table = "a Grant or a Wait has to stay with the LockTable that it came from"

fn leave(key: Key) {
  if not Locks.release(key) { panic(wrong_table) }
}

fn answer(take place: Place, status: Status) -> Answer {
  :blocked(obstacle) = status else return :granted(Grant { place })
  conflict = Conflict {
    blocker: obstacle.blocker.number,
    is_blocker_waiting: obstacle.is_blocker_waiting,
    sample: obstacle.sample(place.scope.schema.value),
  }

  :waiting(Wait { conflict, place })
}

// The locks on one kind of record.
pub port type LockTable { id: tasks.Notify, shared_schema: Frozen<Schema>, arbiter: Arbiter }

pub fn LockTable.new(take schema: Schema) -> LockTable uses tasks {
  LockTable { id: tasks.Notify.new(), arbiter: Arbiter(schema), shared_schema: Frozen.of(schema) }
}

internal fn LockTable.schema(self) -> Frozen<Schema> { @shared_schema }

internal fn LockTable.add(edit self, boxes: Boxes) -> (Key, Status) {
  key = Key { table_id: @id, ticket: @arbiter.add(boxes.footprint) }
  (key, if @arbiter.obstacle(key.ticket) is some(obstacle) { :blocked(obstacle) } else { :granted })
}

internal fn LockTable.has(self, key: Key) -> Bool {
  key.table_id == @id and @arbiter.has(key.ticket)
}

internal fn LockTable.watch(edit self, key: Key) -> tasks.Notify? uses tasks {
  @arbiter.watch(key.ticket)
}

// Returns none if the request isn't in this table.
internal fn LockTable.status(edit self, key: Key) -> Status? {
  if not @has(key) { return none }
  if @arbiter.obstacle(key.ticket) is some(obstacle) {
    Status.blocked(obstacle)
  } else {
    Status.granted
  }
}

// Returns false if the key is another table's.
internal fn LockTable.release(edit self, key: Key) -> Bool uses tasks {
  if key.table_id != @id { return false }

  @arbiter.release(key.ticket)
  true
}
