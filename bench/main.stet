// Times the package through its public calls. Give it the name of a workload to run just that one.

import cores
import predlocks { Answer, Condition, Field, Lock, LockTable, Locks, Record, Schema }
import random { Rng }

const rounds = 300_000
const kinds: List<Text> = ["beach", "city", "ski", "lake", "cruise", "safari", "farm", "spa"]
const hotel_count = 20_000

fn catalog() -> Schema {
  Schema([
    Field { name: "id", domain: :range(0, Int.max_value()) },
    Field { name: "day", domain: :range(0, 3650) },
    Field { name: "price", domain: :range(0, 1_000_000) },
    Field { name: "kind", domain: :categories(kinds) },
    Field {
      name: "hotel",
      domain: :categories(List.filled_by(hotel_count, number => "h{number}")),
    },
  ])
}

type Shape = ids | weeks | mixed

fn some_days(edit rng: Rng, count: Int) -> Condition {
  first = rng.below(3650)
  :between("day", first, first + count - 1)
}

fn some_prices(edit rng: Rng, count: Int) -> Condition {
  low = rng.below(1_000_000)
  :between("price", low, low + count - 1)
}

fn some_hotel(edit rng: Rng) -> Condition { :one_of("hotel", ["h{rng.below(hotel_count)}"]) }

fn some_kind(edit rng: Rng) -> Condition { :one_of("kind", [kinds[rng.below(kinds.size)]]) }

fn next_lock(shape: Shape, edit rng: Rng, serial: Int) -> Lock {
  match shape {
    :ids => :writing(:exactly("id", serial))
    :weeks => :writing(:all_of([some_hotel(edit rng), some_days(edit rng, 7)]))

    // These restrict different fields, which is hard on any index.
    :mixed => match rng.below(3) {
      0 => :writing(:all_of([
        some_hotel(edit rng),
        some_days(edit rng, 7),
        some_prices(edit rng, 99),
      ]))
      1 => :reading(:all_of([
        some_kind(edit rng),
        some_days(edit rng, 31),
        some_prices(edit rng, 999),
      ]))
      else => :reading(:all_of([some_hotel(edit rng), some_kind(edit rng)]))
    }
  }
}

fn report(name: Str, count: Int, start: MonotonicTime, note: Str = "") {
  nanoseconds = (Clock.monotonic() - start).micros() * 1000 / count
  Console.print("{name.pad_end(44)}{nanoseconds.with_commas().pad_start(9)} ns{note}")
}

// Keeps some requests in the table, and keeps replacing one of them at random.
fn churn(shape: Shape, live_count: Size) {
  var rng = random.new(1), live = List<Answer>(), waits = 0
  for serial in 0..live_count {
    live.push(predlocks.request([next_lock(shape, edit rng, serial)]))
  }

  start = Clock.monotonic()
  for serial in live_count..live_count + rounds {
    answer = predlocks.request([next_lock(shape, edit rng, serial)])
    if answer is :waiting(_) { waits += 1 }
    live[rng.below(live_count)] = answer
  }

  name = "{shape} among {live_count.with_commas()} requests"
  report(name, rounds, start, "  {waits * 100 / rounds}% waited")
}

fn long_queue(length: Size) {
  start = Clock.monotonic()
  var queue = Deque<Answer>()
  for _ in 0..length {
    queue.push_back(predlocks.request([:writing(:exactly("id", 7))]))
  }

  while not queue.is_empty() { _ = queue.pop_front() }
  report("a queue of {length.with_commas()} for one id, each", length, start)
}

// Locks many ids with one condition, and checks a write to each.
fn wide_request(count: Size) {
  condition =
    Condition.any_of(List.filled_by(count, number => :exactly("id", number * 7919 % count * 2)))
  var record = Record([
    ("day", :number(1)),
    ("price", :number(1)),
    ("kind", :category("spa")),
    ("hotel", :category("h1")),
  ])

  start = Clock.monotonic()
  grant = predlocks.acquire([:writing(:all_of([condition, condition]))])
  for number in 0..count {
    record.values["id"] = :number(number * 2)
    grant.check_write(record)
  }

  grant.release()
  report("{count.with_commas()} ids locked and checked, each", count, start)
}

// Every day here has the same bit in a signature, so the stripes have to use R-trees.
fn reads_of_every_hotel() {
  hotels = List.filled_by(hotel_count, number => "h{number}")
  schema = Schema([
    Field { name: "day", domain: :range(0, 2_147_483_647) },
    Field { name: "hotel", domain: :categories(hotels) },
  ])

  with Locks = LockTable(schema) {
    var rng = random.new(1)
    _writers = List.filled_by(10_000, _ => {
      first = 20_800 + rng.below(350)
      predlocks.request([
        :writing(:all_of([some_hotel(edit rng), :between("day", first, first + 6)])),
      ])
    })

    start = Clock.monotonic()
    for _ in 0..20_000 {
      first = 21_200 + rng.below(350)
      predlocks.acquire([:reading(:between("day", first, first + 6))], 0s).release()
    }

    report("a week in every hotel, among 10,000 writers", 20_000, start)
  }
}

fn threads(count: Int) {
  start = Clock.monotonic()
  cores.each(count, thread => {
    var rng = random.new(thread)
    for serial in 0..rounds {
      predlocks.acquire([next_lock(:weeks, edit rng, serial)]).release()
    }
  })

  report("{count.with_noun("thread", "threads")}, each request", count * rounds, start)
}

// Each thread reads a week in a hotel, and then grows its grant to write it.
fn growths(count: Int) {
  start = Clock.monotonic()
  cores.each(count, thread => {
    var rng = random.new(thread)
    for _ in 0..rounds {
      week = Condition.all_of([some_hotel(edit rng), some_days(edit rng, 7)])
      var grant = predlocks.acquire([:reading(week)])
      grant.grow([:writing(week)]) catch predlocks.Deadlock(_) {}
    }
  })

  report("{count.with_noun("thread", "threads")}, each read and growth", count * rounds, start)
}

fn is_wanted(workload: Str) -> Bool {
  Env.args().is_empty() or Env.args().any(name => name == workload)
}

fn main() {
  for shape in Shape.all {
    if not is_wanted(shape.name) { continue }
    for count in [10, 1000, 100_000] {
      with Locks = LockTable(catalog()) { churn(shape, count) }
    }
  }

  if is_wanted("hotels") { reads_of_every_hotel() }
  with Locks = LockTable(catalog()) {
    if is_wanted("queue") { long_queue(1_000_000) }
    if is_wanted("wide") { wide_request(1_000_000) }
    if is_wanted("threads") {
      for count in [1, 2, 4] { threads(count) }
    }

    if is_wanted("growths") {
      for count in [1, 4] { growths(count) }
    }
  }
}
