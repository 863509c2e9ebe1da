// Sizes at which a search for a circle mustn't go over a crowd again at each step of a long line.

import predlocks { Answer, Deadlock, Field, Grant, Lock, LockTable, Locks, Schema }

const count = 30_000

fn schema() -> Schema {
  Schema([
    Field { name: "id", domain: :range(1, 1_000_000) },
    Field { name: "price", domain: :range(1, 1_000_000) },
  ])
}

fn writing(first: Int, last: Int) -> Lock { :writing(:between("id", first, last)) }

// Each booking waits for the one before it. The first may wait for id 900,000 too.
fn line_up(length: Size, is_in_circle: Bool) -> List<Answer> {
  List.filled_by(length, at => {
    var locks: List<Lock> = [writing(10 + at, 11 + at)]
    if at == 0 and is_in_circle { locks.push(writing(900_000, 900_000)) }
    predlocks.request(locks)
  })
}

fn expect_soon<E>(limit: Duration, name: Str, step_count: Int, call: fn() fails Deadlock | E)
    fails E {
  var found = 0
  start = Clock.monotonic()
  call() catch Deadlock(refusal) { found = refusal.circle.size }
  time = Clock.monotonic() - start
  Console.print("{name}: {time.ms()} ms")
  if found != step_count { panic("the circle has {found} steps") }
  if time >= limit { panic("{name} took {time}") }
}

fn expect_wait(edit grant: Grant, lock: Lock) {
  answer = grant.request_growth([lock])
  if answer is :granted { panic("it should have had to wait") }
}

fn behind_readers(is_in_circle: Bool) {
  with Locks = LockTable(schema()) {
    var a = predlocks.acquire([writing(900_000, 900_000)], 0s)
    _b = predlocks.request([writing(900_000, 900_000)])
    _readers =
      List.filled_by(count, _ => predlocks.acquire([:reading(:at_most("id", 800_000))], 0s))
    _line = line_up(count, is_in_circle)
    (limit, step_count) = if is_in_circle { (2s, count + 1) } else { (1s, 0) }
    expect_soon(limit, "a growth behind readers and a line", step_count, () => {
      expect_wait(edit a, writing(count + 10, count + 10))
    })
  }
}

fn main() {
  for is_in_circle in [false, true] { behind_readers(is_in_circle) }
}
