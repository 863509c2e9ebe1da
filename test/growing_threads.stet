// Real threads read two days, and then grow their grants to move a bed from one to the other.
// Some get there by narrowing too. Others add all the beds up. None of them has a timeout, so a
// circle that isn't refused would hang this.

import cores
import predlocks { Deadlock, Field, Lock, LockTable, Locks, Schema }
import random
import tasks

const day_count = 6
const beds_per_day = 100
const rounds = 20_000

data WrongTotal { total: Int }

type Calendar { beds: List<Int> }

locked port Beds = Calendar { on, set }

fn Calendar.on(self, day: Int) -> Int { @beds[day] }

fn Calendar.set(edit self, day: Int, beds: Int) { @beds[day] = beds }

fn reading(day: Int) -> Lock { :reading(:exactly("day", day)) }

fn writing(day: Int) -> Lock { :writing(:exactly("day", day)) }

// What's read before a growth has to be true after it, or beds are lost.
fn move_bed(from: Int, to: Int) {
  var grant = predlocks.acquire([reading(from)])
  left = Beds.on(from) - 1
  grant.grow([reading(to)])
  arrived = Beds.on(to) + 1
  grant.grow([writing(from)])
  grant.grow([writing(to)])
  Beds.set(from, left)
  Beds.set(to, arrived)
}

// The growth asks again for the first day, which the grant then gives back.
fn move_bed_by_narrowing(from: Int, to: Int) {
  var grant = predlocks.acquire([:writing(:between("day", from, from + to % 2))])
  answer = grant.request_growth([writing(from), writing(to)])
  grant.narrow(if answer is :granted { [writing(from), writing(to)] } else { [] })
  if take answer is :waiting(growth) { growth.until_granted(edit grant) }

  (left, arrived) = (Beds.on(from) - 1, Beds.on(to) + 1)
  Beds.set(to, arrived)
  Beds.set(from, left)
  grant.narrow([reading(from)])
  if Beds.on(from) != left { panic("day {from} changed under a read lock") }
}

fn audit() {
  var grant = predlocks.acquire([]), total = 0
  for day in 0..day_count {
    grant.grow([:reading(:at_most("day", day))])
    total += Beds.on(day)
  }

  if total != day_count * beds_per_day { fail WrongTotal { total } }
}

// Work that's refused has changed nothing, and is skipped.
fn work(thread: Int, may_narrow: Bool) {
  var rng = random.new(thread)
  for _ in 0..rounds {
    from = rng.below(day_count)
    to = (from + 1 + rng.below(day_count - 1)) % day_count
    match rng.below(10) {
      0 => audit() catch Deadlock(_) {}
      1..=6 if may_narrow => move_bed_by_narrowing(from, to) catch Deadlock(_) {}
      else => move_bed(from, to) catch Deadlock(_) {}
    }
  }
}

// A limit can stop a unit of work between any two of the steps that a growth takes.
fn stop_in_mid_growth() {
  _holder = predlocks.acquire([writing(2)])
  for _ in 0..100 {
    tasks.isolated(limits: tasks.Limits { cpu: :total(1ms) }, () => {
      loop {
        var grant = predlocks.acquire([reading(0)], 0s)
        grant.grow([writing(0), writing(1)], 0s)
        _growth = grant.request_growth([writing(2), writing(3)])
      }
    }) catch tasks.StopReport(_) {}
  }
}

fn stop_in_mid_narrowing() {
  _holder = predlocks.acquire([writing(2)])
  for _ in 0..100 {
    tasks.isolated(limits: tasks.Limits { cpu: :total(1ms) }, () => {
      loop {
        var grant = predlocks.acquire([writing(0)], 0s)
        _growth = grant.request_growth([writing(0), writing(2)])
        grant.narrow([reading(0)])
      }
    }) catch tasks.StopReport(_) {}
  }
}

fn main() {
  schema = Schema([Field { name: "day", domain: :range(0, day_count - 1) }])
  with Locks = LockTable(schema), Beds = Calendar { beds: List.filled(day_count, beds_per_day) } {
    for may_narrow in [false, true] {
      cores.each(4, thread => work(thread, may_narrow))
      audit()
    }

    stop_in_mid_growth()
    stop_in_mid_narrowing()
    predlocks.acquire([:writing(:all_of([]))], 0s).release()
  }
}
