// Sizes at which a search for a circle mustn't go over a crowd again at each step of a long line.

import cores
import predlocks { Answer, Condition, Deadlock, Field, Grant, Lock, LockTable, Locks, Schema }
import random { Rng }
import tasks

const count = 30_000

fn schema() -> Schema {
  Schema([
    Field { name: "id", domain: :range(1, 1_000_000) },
    Field { name: "price", domain: :range(1, 1_000_000) },
  ])
}

fn writing(first: Int, last: Int) -> Lock { :writing(:between("id", first, last)) }

// Each booking waits for the one before it. The first may wait for id 900,000 too.
fn line_up(length: Size, is_in_circle: Bool) -> List<Answer> {
  List.filled_by(length, at => {
    var locks: List<Lock> = [writing(10 + at, 11 + at)]
    if at == 0 and is_in_circle { locks.push(writing(900_000, 900_000)) }
    predlocks.request(locks)
  })
}

fn expect_soon<E>(limit: Duration, name: Str, step_count: Int, call: fn() fails Deadlock | E)
    fails E {
  var found = 0
  start = Clock.monotonic()
  call() catch Deadlock(refusal) { found = refusal.circle.size }
  time = Clock.monotonic() - start
  Console.print("{name}: {time.ms()} ms")
  if found != step_count { panic("the circle has {found} steps") }
  if time >= limit { panic("{name} took {time}") }
}

fn expect_wait(edit grant: Grant, lock: Lock) {
  answer = grant.request_growth([lock])
  if answer is :granted { panic("it should have had to wait") }
}

fn behind_readers(is_in_circle: Bool) {
  with Locks = LockTable(schema()) {
    var a = predlocks.acquire([writing(900_000, 900_000)], 0s)
    _b = predlocks.request([writing(900_000, 900_000)])
    _readers =
      List.filled_by(count, _ => predlocks.acquire([:reading(:at_most("id", 800_000))], 0s))
    _line = line_up(count, is_in_circle)
    (limit, step_count) = if is_in_circle { (2s, count + 1) } else { (1s, 0) }
    expect_soon(limit, "a growth behind readers and a line", step_count, () => {
      expect_wait(edit a, writing(count + 10, count + 10))
    })
  }
}

const scene_size = 10_000

// Those that every booking waits for. The last kind is kept in stripes, as far as they have room.
type Crowd = same_readers | various_readers | writers_of_two_prices | readers_of_one_price

fn Crowd.lock(self, edit rng: Rng, at: Int, last_id: Int) -> Lock {
  ids = Condition.at_most("id", last_id)
  match self {
    :same_readers => :reading(ids)
    :various_readers => :reading(:between("id", 1 + rng.below(9), last_id - rng.below(last_id / 2)))
    :writers_of_two_prices => :writing(:all_of([ids, :between("price", at * 2 + 1, at * 2 + 2)]))
    :readers_of_one_price => :reading(:all_of([ids, :exactly("price", at + 1)]))
  }
}

// Those that no booking waits for. They come mixed in with the crowd, or else after the line.
type Bystanders = nobody | readers_of_one_id | readers_of_one_record | another_crowd

data Scene {
  crowd: Crowd,
  bystanders: Bystanders,
  is_in_circle: Bool,
  // The grant gives back the line's last id, which its waiting growth asks for.
  is_narrowing: Bool,
  // Another thread keeps asking for what the crowd does, and giving up.
  is_busy: Bool,
}

fn Scene.new(edit rng: Rng) -> Scene {
  Scene {
    crowd: Crowd.all[rng.below(Crowd.all.size)],
    bystanders: Bystanders.all[rng.below(Bystanders.all.size)],
    is_in_circle: rng.below(2) == 0,
    is_narrowing: rng.below(2) == 0,
    is_busy: rng.below(2) == 0,
  }
}

type Stage = starting | searching | over

type Signal { stage: Stage = :starting }

locked port Signals = Signal { set, get }

fn Signal.set(edit self, stage: Stage) { @stage = stage }

fn Signal.get(self) -> Stage { @stage }

fn Scene.play(self) {
  var rng = random.new(1), others = List<Answer>()
  (kept, last) = (writing(900_000, 900_000), writing(scene_size + 10, scene_size + 10))
  var a = predlocks.acquire(if @is_narrowing { [kept, last] } else { [kept] }, 0s)
  others.push(predlocks.request([kept]))
  others.push(predlocks.request([writing(999_999, 999_999)]))
  for at in 0..scene_size {
    others.push(predlocks.request([@crowd.lock(edit rng, at, 800_000)]))
    if @bystanders is :readers_of_one_id {
      others.push(predlocks.request([:reading(:exactly("id", 50_000 + rng.below(50_000)))]))
    } else if @bystanders is :readers_of_one_record {
      one = Condition.all_of([:exactly("id", 1 + at % 9), :exactly("price", at + 1)])
      others.push(predlocks.request([:reading(one)]))
    }
  }

  others.append(line_up(scene_size, @is_in_circle))
  _growth = a.request_growth(if @is_narrowing { [last, writing(999_999, 999_999)] } else { [] })
  if @bystanders is :another_crowd {
    for at in 0..scene_size {
      others.push(predlocks.request([@crowd.lock(edit rng, at, scene_size)]))
    }
  }

  Signals.set(:searching)
  expect_soon(2s, "{self}", if @is_in_circle { scene_size + 1 } else { 0 }, () => {
    if @is_narrowing { a.narrow([kept]) } else { expect_wait(edit a, last) }
  })

  Signals.set(:over)
}

fn Scene.keep_busy(self) {
  var rng = random.new(2)
  while Signals.get() is :starting and tasks.sleep(1ms) is :woke {}
  while @is_busy and Signals.get() is :searching {
    _answer = predlocks.request([@crowd.lock(edit rng, rng.below(scene_size), scene_size)])
  }
}

fn main() {
  for is_in_circle in [false, true] { behind_readers(is_in_circle) }

  var rng = random.new(1)
  for _ in 0..20 {
    scene = Scene(edit rng)
    with Locks = LockTable(schema()), Signals = Signal {} {
      cores.each(2, thread => if thread == 0 { scene.play() } else { scene.keep_busy() })
    }
  }
}
