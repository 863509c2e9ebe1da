// Real threads move beds between days while others add them all up. A move is four separate calls,
// so only the predicate locks keep beds from being lost or counted twice.

import cores
import predlocks { Field, Lock, LockTable, Locks, Schema }
import random
import ./helpers/beds { Beds, Calendar, WrongTotal, beds_per_day }

const day_count = 16
const rounds = 50_000

fn move_bed(from: Int, to: Int, timeout: Duration) {
  locks: List<Lock> = [:writing(:exactly("day", from)), :writing(:exactly("day", to))]
  grant = predlocks.acquire(locks, timeout) catch predlocks.GaveUp(_) { return }
  Beds.set(from, Beds.on(from) - 1)
  Beds.set(to, Beds.on(to) + 1)
  grant.release()
}

fn audit() {
  grant = predlocks.acquire([:reading(:all_of([]))])
  var total = 0
  for day in 0..day_count { total += Beds.on(day) }
  grant.release()
  if total != day_count * beds_per_day { fail WrongTotal { total } }
}

fn work(thread: Int) {
  var rng = random.new(thread)
  for _ in 0..rounds {
    match rng.below(10) {
      0 => audit()
      1 => move_bed(rng.below(day_count), rng.below(day_count), 0s)
      else => move_bed(rng.below(day_count), rng.below(day_count), forever)
    }
  }
}

fn main() {
  schema = Schema([Field { name: "day", domain: :range(0, day_count - 1) }])
  with Locks = LockTable(schema), Beds = Calendar(day_count) {
    cores.each(4, thread => work(thread))
    audit()

    // Nothing was left behind by the requests that gave up.
    predlocks.acquire([:writing(:all_of([]))], 0s).release()
  }
}
