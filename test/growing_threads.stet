// Real threads read two days, and then grow their grants to move a bed from one to the other.
// Some get there by narrowing too. Others add all the beds up. None of them has a timeout, so a
// circle that isn't refused would hang this.

import cores
import predlocks { Deadlock, Field, Lock, LockTable, Locks, Schema }
import random
import tasks
import ./helpers/beds { Beds, Calendar, WrongTotal, beds_per_day }

const day_count = 6
const rounds = 20_000

fn reading_day(day: Int) -> Lock { :reading(:exactly("day", day)) }

fn writing_day(day: Int) -> Lock { :writing(:exactly("day", day)) }

// What's read before a growth has to be true after it, or beds are lost.
fn move_bed(from: Int, to: Int) {
  var grant = predlocks.acquire([reading_day(from)])
  left = Beds.on(from) - 1
  grant.grow([reading_day(to)])
  arrived = Beds.on(to) + 1
  grant.grow([writing_day(from)])
  grant.grow([writing_day(to)])
  Beds.set(from, left)
  Beds.set(to, arrived)
}

// The growth asks again for the first day, which the grant then gives back.
fn move_bed_by_narrowing(from: Int, to: Int) {
  var grant = predlocks.acquire([:writing(:between("day", from, from + to % 2))])
  answer = grant.request_growth([writing_day(from), writing_day(to)])
  grant.narrow(if answer is :granted { [writing_day(from), writing_day(to)] } else { [] })
  if take answer is :waiting(growth) { growth.until_granted(edit grant) }

  (left, arrived) = (Beds.on(from) - 1, Beds.on(to) + 1)
  Beds.set(to, arrived)
  Beds.set(from, left)
  grant.narrow([reading_day(from)])
  if Beds.on(from) != left { panic("day {from} changed under a read lock") }
}

fn audit() {
  var grant = predlocks.acquire([]), total = 0
  for day in 0..day_count {
    grant.grow([:reading(:at_most("day", day))])
    total += Beds.on(day)
  }

  if total != day_count * beds_per_day { fail WrongTotal { total } }
}

// Work that's refused has changed nothing, and is skipped.
fn work(thread: Int, may_narrow: Bool) {
  var rng = random.new(thread)
  for _ in 0..rounds {
    from = rng.below(day_count)
    to = (from + 1 + rng.below(day_count - 1)) % day_count
    match rng.below(10) {
      0 => audit() catch Deadlock(_) {}
      1..=6 if may_narrow => move_bed_by_narrowing(from, to) catch Deadlock(_) {}
      else => move_bed(from, to) catch Deadlock(_) {}
    }
  }
}

// A limit can stop a unit of work between any two of the steps that a growth takes.
fn stop_in_mid_growth() {
  _holder = predlocks.acquire([writing_day(2)])
  for _ in 0..100 {
    tasks.isolated(limits: tasks.Limits { cpu: :total(1ms) }, () => {
      loop {
        var grant = predlocks.acquire([reading_day(0)], 0s)
        grant.grow([writing_day(0), writing_day(1)], 0s)
        _growth = grant.request_growth([writing_day(2), writing_day(3)])
      }
    }) catch tasks.StopReport(_) {}
  }
}

fn stop_in_mid_narrowing() {
  _holder = predlocks.acquire([writing_day(2)])
  for _ in 0..100 {
    tasks.isolated(limits: tasks.Limits { cpu: :total(1ms) }, () => {
      loop {
        var grant = predlocks.acquire([writing_day(0)], 0s)
        _growth = grant.request_growth([writing_day(0), writing_day(2)])
        grant.narrow([reading_day(0)])
      }
    }) catch tasks.StopReport(_) {}
  }
}

fn main() {
  schema = Schema([Field { name: "day", domain: :range(0, day_count - 1) }])
  with Locks = LockTable(schema), Beds = Calendar(day_count) {
    for may_narrow in [false, true] {
      cores.each(4, thread => work(thread, may_narrow))
      audit()
    }

    stop_in_mid_growth()
    stop_in_mid_narrowing()
    predlocks.acquire([:writing(:all_of([]))], 0s).release()
  }
}
