// Real threads move beds between the days of a region, while others add up one region or all of
// them. Most of these requests are kept in stripes, and the widest in the center.

import cores
import predlocks { Condition, Field, LockTable, Locks, Schema }
import random
import tasks
import ./helpers/beds { Beds, Calendar, WrongTotal, beds_per_day }

const thread_count = 4
const rounds = 50_000
const day_count = 4

// The first two share a stripe.
const regions = [0, 64, 1]

fn in_regions(first: Int, end: Int) -> Condition {
  :one_of("region", regions[first..end].map(region => "region {region}"))
}

// Returns the request's number, as audit does.
fn move_bed(region: Int, from: Int, to: Int) -> Int {
  days = Condition.any_of([:exactly("day", from), :exactly("day", to)])
  grant = predlocks.acquire([:writing(:all_of([in_regions(region, region + 1), days]))])
  for (day, change) in [(from, -1), (to, 1)] {
    place = region * day_count + day
    Beds.set(place, Beds.on(place) + change)
  }

  grant.number()
}

fn audit(first: Int, end: Int) -> Int {
  grant = predlocks.acquire([:reading(in_regions(first, end))])
  var total = 0
  for place in first * day_count..end * day_count { total += Beds.on(place) }
  if total != (end - first) * day_count * beds_per_day { fail WrongTotal { total } }
  grant.number()
}

// Wide requests come and go in spells, so that the table keeps giving its stripes up.
fn work(thread: Int) -> List<Int> {
  var rng = random.new(thread)
  List.filled_by(rounds, round => {
    region = rng.below(regions.size)
    if rng.below(100) < [0, 3, 30][round / 1000 % 3] { return audit(0, regions.size) }
    if rng.below(10) == 0 { return audit(region, region + 1) }
    move_bed(region, rng.below(day_count), rng.below(day_count))
  })
}

// A limit can stop a unit of work between any two of the steps that a request takes.
fn stop_in_mid_request() {
  for _ in 0..100 {
    tasks.isolated(limits: tasks.Limits { cpu: :total(1ms) }, () => {
      loop {
        predlocks.acquire([:writing(in_regions(0, 1))], 0s).release()
      }
    }) catch tasks.StopReport(_) {}
  }
}

fn main() {
  schema = Schema([
    Field { name: "day", domain: :range(0, day_count - 1) },
    Field { name: "region", domain: :categories(List.filled_by(100, number => "region {number}")) },
  ])

  with Locks = LockTable(schema), Beds = Calendar(regions.size * day_count) {
    numbers = cores.map(List.filled_by(thread_count, thread => thread), thread => work(thread))
    if numbers.flatten().sorted() != List.filled_by(thread_count * rounds, at => at + 1) {
      panic("a number was skipped or given out twice")
    }

    stop_in_mid_request()
    _ = audit(0, regions.size)
    predlocks.acquire([:writing(:all_of([]))], 0s).release()
  }
}
