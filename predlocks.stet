// Locks on every record that matches a condition, including records that don't exist yet.
//
//     with Locks = LockTable(schema) {
//       grant = predlocks.acquire([:writing(:between("day", 182, 212))])
//       grant.check_update(before, after)
//     }

pub module

part growing, narrowing, shard

import tasks
import ./core/arbiter { Tracking, Place }
import ./core/center { Center }
import ./core/condition
import ./core/footprint
import ./core/product
import ./core/record
import ./core/schema as schemas
import ./core/scope as scopes { Scope, Setup }
import ./core/stripe { Stripe, StripeSweep }
import ./messages {
  Admission, Entry, Errand, Horizon, Inspection, Key, Link, Listed, Narrowing, Numbering, Obstacle,
  Plan, Proposal, Query, Route, SeenGrowth, Standing, StripeId, StripeReport, Sweep, Ticket,
  Verdict, center_id,
}
import ./core/box
import ./core/region

pub type Region = region.Region

pub type PrunedRegion = region.PrunedRegion

pub type Footprint = footprint.Footprint

pub type Bit = box.Bit

pub type Coordinate = box.Coordinate

pub type Side = box.Side

pub type Limit = product.Limit

pub type Product = product.Product

pub type Schema = schemas.Schema
pub type Field = schemas.Field
pub type Domain = schemas.Domain
pub type SchemaError = schemas.SchemaError
pub type Mismatch = schemas.Mismatch
pub type Record = record.Record
pub type Value = record.Value
pub type Condition = condition.Condition
pub type Lock = footprint.Lock
pub type Denial = scopes.Denial

// Provide this around the call that starts the threads, so that they all share one table.
pub locked port Locks = Shard

// Names the call that makes a table, as in `with Locks = LockTable(schema)`.
pub type LockTable {}

// Makes the locks on one kind of record. They can't be copied, so only one `with` can provide them.
pub fn LockTable.new(take schema: Schema) -> List<Shard> uses tasks {
  new_shards(tasks.Notify.new(), Setup(schema))
}

pub type Answer = granted(Grant) | waiting(Wait)

// Holds all of a request's locks, and any that it grows by, until it's narrowed, dropped or
// released. Its tracking is dropped first, so that no growth outlasts the grant.
pub unique type Grant { tracking: Tracking? = none, place: Place }

// Keeps a request's place in line, until it's dropped. The conflict is the one that was in its way
// when this was returned.
pub unique type Wait { pub readonly conflict: Conflict, place: Place }

// The locks that were asked for.
spec fn Answer.locks(self) -> [Lock] {
  match self {
    :granted(grant) => grant.place.scope.locks
    :waiting(wait) => wait.place.scope.locks
  }
}

// Why a request has to wait. Both it and the blocker cover the sample, and at least one writes it.
pub data Conflict {
  // The number of an earlier request, or of a grant that grew. There may be others in the way too.
  blocker: Int,
  // If this is true, the blocker is still waiting for the sample, but mustn't be overtaken.
  is_blocker_waiting: Bool,
  sample: Record,
}

Conflict is Shown {
  fn text(self) -> Text {
    verb = if @is_blocker_waiting { "is ahead in line for" } else { "holds" }
    "request {@blocker} {verb} {@sample}"
  }
}

// A wait ran out of time or was canceled. Its request or growth has left the line.
pub data GaveUp { reason: tasks.CancelReason, conflict: Conflict }

fn GaveUp.at(conflict: Conflict) -> GaveUp {
  GaveUp { reason: tasks.cancel_reason() else :timed_out, conflict }
}

GaveUp is Shown {
  fn text(self) -> Text {
    "{if @reason is :timed_out { "timed out" } else { "canceled" }} while {@conflict}"
  }
}

// Asks for all of the locks together, and answers at once. Locks in one request never conflict with
// each other.
pub fn request(locks: [Lock]) -> Answer fails Mismatch uses Locks, tasks {
  claim if succeeds and arbiter.is_plan_relayed() { result.locks() == locks }

  (place, obstacle) = arbiter.enter(locks)
  answer(place, obstacle)
}

// Asks for all of the locks together, and waits until they're granted. With a timeout of 0s, it
// only succeeds if they're free.
pub fn acquire(locks: [Lock], timeout: Duration = forever) -> Grant fails Mismatch | GaveUp
    uses Locks, tasks {
  claim if succeeds and arbiter.is_plan_relayed() { result.place.scope.locks == locks }

  match request(locks) {
    :granted(grant) => grant
    :waiting(wait) => wait.until_granted(timeout)
  }
}

// Waits for the grant. If the time runs out or the task is canceled, the request leaves the line.
pub fn Wait.until_granted(take self, timeout: Duration = forever) -> Grant fails GaveUp
    uses Locks, tasks {
  claim if succeeds { result.place.scope.locks == (old self).place.scope.locks }

  match @poll(timeout) {
    :granted(grant) => grant
    :waiting(wait) => fail GaveUp.at(wait.conflict)
  }
}

// Waits for the grant. If the time runs out or the task is canceled, the request keeps its place,
// and the answer has the conflict that's in its way now.
pub fn Wait.poll(take self, timeout: Duration = 0s) -> Answer uses Locks, tasks {
  claim result.locks() == (old self).place.scope.locks

  // Neither a wakeup nor the end of a sleep is taken for a grant.
  claim if result is :granted(_) { arbiter.was_seen_granted((old self).place.key.ticket) }

  Wait { place, .. } = take self
  obstacle = tasks.limit_waits(timeout, () => place.wait_for_turn())
  answer(place, obstacle)
}

// A table numbers its requests from 1, in order of arrival. A growth may use up a number.
pub fn Wait.number(self) -> Int { @place.number }

pub fn Grant.number(self) -> Int { @place.number }

// Fails unless one of the locks covers the record.
pub fn Grant.check_read(self, record: Record) fails Denial | Mismatch {
  claim succeeds == @place.scope.allows(record, for_writing: false)

  @place.scope.check_read(record)
}

// Fails unless a write lock covers the record. Call it before an insert or a delete.
pub fn Grant.check_write(self, record: Record) fails Denial | Mismatch {
  claim succeeds == @place.scope.allows(record, for_writing: true)

  @place.scope.check_write(record)
}

// Fails unless write locks cover the record both before and after the change.
pub fn Grant.check_update(self, before: Record, after: Record) fails Denial | Mismatch {
  claim succeeds
    == (@place.scope.allows(before, for_writing: true)
      and @place.scope.allows(after, for_writing: true))

  @place.scope.check_update(before, after)
}

// Frees the locks now, and not at the end of the block.
pub fn Grant.release(take self) uses Locks { _ = take self }

// Call this before a growth or a narrowing. Most grants have neither, and are never tracked.
fn Grant.prepare_to_change(edit self) {
  claim @place.scope.is_same_as(old @place.scope) and @number() == (old self).number()

  if @tracking is none { @tracking = @place.start_tracking() }
}

fn answer(take place: Place, in_the_way: Obstacle?) -> Answer {
  obstacle = in_the_way else return :granted(Grant { place })
  :waiting(Wait { conflict: explain(place, obstacle), place })
}

fn explain(place: Place, obstacle: Obstacle) -> Conflict {
  Conflict {
    blocker: obstacle.grant_number,
    is_blocker_waiting: obstacle.is_blocker_waiting else panic("the arbiter finds that out"),
    sample: place.sample(obstacle),
  }
}
