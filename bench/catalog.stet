// Times four threads that share a holiday catalog through one table. Give it `turns` or `crowd` to
// run just that half.

import cores
import predlocks { Answer, Condition, Field, Grant, Lock, LockTable, Locks, Record, Schema }
import random { Rng }

const thread_count = 4
const request_count = 2_000_000
const crowd_size = 10_000

const day_count = 730
const max_price = 1_000_000
const region_count = 200
const hotels_per_region = 100
const kinds: List<Text> = ["beach", "city", "ski", "lake", "cruise", "safari", "farm", "spa"]

data Region { name: Text, hotels: List<Text> }

type Catalog { regions: List<Region>, hotels: List<Text> }

fn Catalog.new() -> Catalog {
  hotels = List.filled_by(region_count * hotels_per_region, number => "hotel {number}")
  var rng = random.new(0), scattered = List.filled_by(hotels.size, number => number)
  rng.shuffle(edit scattered)
  regions = List.filled_by(region_count, number => {
    own = scattered[number * hotels_per_region..(number + 1) * hotels_per_region]
    Region { name: "region {number}", hotels: own.map(hotel => hotels[hotel]) }
  })

  Catalog { regions, hotels }
}

fn Catalog.schema(self) -> Schema {
  Schema([
    Field { name: "day", domain: :range(0, day_count - 1) },
    Field { name: "price", domain: :range(0, max_price) },
    Field { name: "kind", domain: :categories(kinds) },
    Field { name: "region", domain: :categories(@regions.map(region => region.name)) },
    Field { name: "hotel", domain: :categories(@hotels) },
  ])
}

// The week that a request writes in one hotel.
data Stay { region: Str, hotel: Str, first_day: Int }

fn days(first: Int, count: Int) -> Condition { :between("day", first, first + count - 1) }

fn some_days(edit rng: Rng, count: Int) -> Condition {
  days(rng.below(day_count - count + 1), count)
}

fn some_hotel(region: Region, edit rng: Rng) -> Str {
  from region

  region.hotels[rng.below(hotels_per_region)]
}

fn Catalog.next_request(self, edit rng: Rng) -> (Lock, Stay?) {
  from self

  region = @regions[rng.below(region_count)]
  in_region = Condition.one_of("region", [region.name])
  match rng.below(100) {
    0..=79 => {
      hotel = some_hotel(region, edit rng)
      first_day = rng.below(day_count - 6)
      week = Condition.all_of([in_region, :one_of("hotel", [hotel]), days(first_day, 7)])
      (:writing(week), Stay { region: region.name, hotel, first_day })
    }
    80..=98 => {
      search = Condition.all_of([
        in_region,
        :one_of("hotel", List.filled_by(10, _ => copy some_hotel(region, edit rng))),
        :any_of([some_days(edit rng, 7), some_days(edit rng, 7)]),
        :at_most("price", rng.below(max_price + 1)),
      ])

      (:reading(search), none)
    }
    else => {
      kind = Condition.one_of("kind", [kinds[rng.below(kinds.size)]])
      (:writing(:all_of([in_region, kind, some_days(edit rng, 30)])), none)
    }
  }
}

// Checks that a holiday in the week may get a new price.
fn reprice(grant: Grant, stay: Stay, edit rng: Rng) {
  before = Record([
    ("day", :number(stay.first_day + rng.below(7))),
    ("price", :number(rng.below(max_price + 1))),
    ("kind", :category(kinds[rng.below(kinds.size)])),
    ("region", :category(stay.region)),
    ("hotel", :category(stay.hotel)),
  ])

  grant.check_update(before, before.updated("price", :number(rng.below(max_price + 1))))
}

// Waits for each grant, and releases it before asking again.
fn take_turns(catalog: Catalog, edit rng: Rng) {
  for _ in 0..request_count / thread_count {
    (lock, stay) = catalog.next_request(edit rng)
    grant = predlocks.acquire([lock])
    if stay is some(week) { reprice(grant, week, edit rng) }
    grant.release()
  }
}

// Keeps its share of the crowd in the table, and ends one of those at random for each new request.
// Returns how many had to wait.
fn join_crowd(catalog: Catalog, edit rng: Rng) -> Int {
  var kept = List<Answer>(), waits = 0
  for _ in 0..request_count / thread_count {
    (lock, stay) = catalog.next_request(edit rng)
    answer = predlocks.request([lock])
    match answer {
      :granted(grant) => if stay is some(week) { reprice(grant, week, edit rng) }
      :waiting(_) => waits += 1
    }

    if kept.size < crowd_size / thread_count {
      kept.push(answer)
    } else {
      kept[rng.below(kept.size)] = answer
    }
  }

  waits
}

type Tally { count: Int = 0 }

locked port Waits = Tally { add, total }

fn Tally.add(edit self, count: Int) { @count += count }

fn Tally.total(self) -> Int { @count }

fn report(name: Str, start: MonotonicTime, note: Str = "") {
  time = Clock.monotonic() - start
  Console.print("{name}: {time.ms()} ms, {time.micros() * 1000 / request_count} ns each{note}")
}

fn is_wanted(half: Str) -> Bool {
  Env.args().is_empty() or Env.args().any(name => name == half)
}

fn main() {
  catalog = Catalog()
  with Locks = LockTable(catalog.schema()), Waits = Tally {} {
    if is_wanted("turns") {
      start = Clock.monotonic()
      cores.each(thread_count, thread => {
        var rng = random.new(thread)
        take_turns(catalog, edit rng)
      })

      report("turns", start)
    }

    if is_wanted("crowd") {
      start = Clock.monotonic()
      cores.each(thread_count, thread => {
        var rng = random.new(thread_count + thread)
        Waits.add(join_crowd(catalog, edit rng))
      })

      report("crowd", start, ", {Waits.total() * 100 / request_count}% waited")
    }
  }
}
