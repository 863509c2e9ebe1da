// Two planners work on one catalog of holidays. Ann reprices every July beach holiday while Bo adds
// a week in a coastal hotel. Bo's record doesn't exist yet, so no record lock would see the clash.

import cores
import predlocks { Condition, Field, LockTable, Locks, Record, Schema }
import tasks

// A holiday's day is the day of the year on which it starts.
const july_1 = 182
const july_31 = 212

fn holiday(day: Int, kind: Str, hotel: Str, price: Int) -> Record {
  Record([
    ("day", :number(day)),
    ("kind", :category(kind)),
    ("hotel", :category(hotel)),
    ("price", :number(price)),
  ])
}

fn reprice_july_beaches() {
  july_beaches = Condition.all_of([:between("day", july_1, july_31), :one_of("kind", ["beach"])])
  grant = predlocks.acquire([:writing(july_beaches)])
  Console.print("Ann holds every July beach holiday, as request {grant.number()}.")
  _ = tasks.sleep(400ms)

  before = holiday(july_31, "beach", "Dunes", 900)
  grant.check_update(before, before.updated("price", :number(990)))
  Console.print("Ann may reprice {before}.")

  // Moving it to August would take it out from under her lock.
  grant.check_update(before, before.updated("day", :number(july_31 + 1))) catch denial {
    Console.print("Ann may not move it: {denial}.")
  }

  // The grant is dropped here, which lets Bo in.
}

fn add_coastal_week() {
  _ = tasks.sleep(200ms)
  week = Condition.all_of([:between("day", 210, 216), :one_of("hotel", ["Seaview"])])
  grant = match predlocks.request([:writing(week)]) {
    :granted(at_once) => at_once
    :waiting(wait) => {
      Console.print("Bo waits, because {wait.conflict}.")
      wait.until_granted(5s)
    }
  }

  added = holiday(210, "beach", "Seaview", 1200)
  grant.check_write(added)
  Console.print("Bo may add {added}.")
}

fn main() {
  schema = Schema([
    Field { name: "day", domain: :range(1, 365) },
    Field { name: "kind", domain: :categories(["city", "beach", "ski"]) },
    Field { name: "hotel", domain: :categories(["Alpine", "Dunes", "Seaview"]) },
    Field { name: "price", domain: :range(100, 10_000) },
  ])

  with Locks = LockTable(schema) {
    cores.each(2, planner => if planner == 0 { reprice_july_beaches() } else { add_coastal_week() })
  }
}
