// Sizes at which a search for a circle mustn't go over a crowd again at each step of a long line.

import cores
import predlocks { Answer, Condition, Lock, LockTable, Locks }
import random { Rng }
import ./helpers/calls { circle_of, expect_growth_to_wait, expect_within }
import ./helpers/ids { schema_of, writing }
import ./helpers/stages { Signal, Signals, sleep_during }

const count = 30_000

// Each booking waits for the one before it. The first may wait for id 900,000 too.
fn line_up(length: Size, is_in_circle: Bool) -> List<Answer> {
  List.filled_by(length, at => {
    var locks: List<Lock> = [writing(10 + at, 11 + at)]
    if at == 0 and is_in_circle { locks.push(writing(900_000, 900_000)) }
    predlocks.request(locks)
  })
}

fn behind_readers(is_in_circle: Bool) {
  with Locks = LockTable(schema_of(["id", "price"])) {
    var a = predlocks.acquire([writing(900_000, 900_000)], 0s)
    _b = predlocks.request([writing(900_000, 900_000)])
    _readers =
      List.filled_by(count, _ => predlocks.acquire([:reading(:at_most("id", 800_000))], 0s))
    _line = line_up(count, is_in_circle)
    (limit, step_count) = if is_in_circle { (2s, count + 1) } else { (1s, 0) }
    circle = expect_within(limit, "a growth behind readers and a line", () => {
      circle_of(() => {
        _ = expect_growth_to_wait(edit a, writing(count + 10, count + 10))
      })
    })

    if circle.size != step_count { panic("the circle has {circle.size} steps") }
  }
}

const scene_size = 10_000

// Those that every booking waits for. The last kind is kept in stripes, as far as they have room.
type Crowd = same_readers | various_readers | writers_of_two_prices | readers_of_one_price

fn Crowd.lock(self, edit rng: Rng, at: Int, last_id: Int) -> Lock {
  ids = Condition.at_most("id", last_id)
  match self {
    :same_readers => :reading(ids)
    :various_readers => :reading(:between("id", 1 + rng.below(9), last_id - rng.below(last_id / 2)))
    :writers_of_two_prices => :writing(:all_of([ids, :between("price", at * 2 + 1, at * 2 + 2)]))
    :readers_of_one_price => :reading(:all_of([ids, :exactly("price", at + 1)]))
  }
}

// Those that no booking waits for. They come mixed in with the crowd, or else after the line.
type Bystanders = nobody | readers_of_one_id | readers_of_one_record | another_crowd

data Scene {
  crowd: Crowd,
  bystanders: Bystanders,
  is_in_circle: Bool,
  // The grant gives back the line's last id, which its waiting growth asks for.
  is_narrowing: Bool,
  // Another thread keeps asking for what the crowd does, and giving up.
  is_busy: Bool,
}

fn Scene.new(edit rng: Rng) -> Scene {
  Scene {
    crowd: Crowd.all[rng.below(Crowd.all.size)],
    bystanders: Bystanders.all[rng.below(Bystanders.all.size)],
    is_in_circle: rng.below(2) == 0,
    is_narrowing: rng.below(2) == 0,
    is_busy: rng.below(2) == 0,
  }
}

fn Scene.play(self) {
  var rng = random.new(1), others = List<Answer>()
  (kept, last) = (writing(900_000, 900_000), writing(scene_size + 10, scene_size + 10))
  var a = predlocks.acquire(if @is_narrowing { [kept, last] } else { [kept] }, 0s)
  others.push(predlocks.request([kept]))
  others.push(predlocks.request([writing(999_999, 999_999)]))
  for at in 0..scene_size {
    others.push(predlocks.request([@crowd.lock(edit rng, at, 800_000)]))
    if @bystanders is :readers_of_one_id {
      others.push(predlocks.request([:reading(:exactly("id", 50_000 + rng.below(50_000)))]))
    } else if @bystanders is :readers_of_one_record {
      one = Condition.all_of([:exactly("id", 1 + at % 9), :exactly("price", at + 1)])
      others.push(predlocks.request([:reading(one)]))
    }
  }

  others.append(line_up(scene_size, @is_in_circle))
  _growth = a.request_growth(if @is_narrowing { [last, writing(999_999, 999_999)] } else { [] })
  if @bystanders is :another_crowd {
    for at in 0..scene_size {
      others.push(predlocks.request([@crowd.lock(edit rng, at, scene_size)]))
    }
  }

  Signals.set(:in_call)
  circle = expect_within(2s, "{self}", () => circle_of(() => {
    if @is_narrowing { a.narrow([kept]) } else { _ = expect_growth_to_wait(edit a, last) }
  }))

  step_count = if @is_in_circle { scene_size + 1 } else { 0 }
  if circle.size != step_count { panic("the circle has {circle.size} steps") }
  Signals.set(:after_call)
}

fn Scene.keep_busy(self) {
  var rng = random.new(2)
  sleep_during(:before_call)
  while @is_busy and Signals.get() is :in_call {
    _answer = predlocks.request([@crowd.lock(edit rng, rng.below(scene_size), scene_size)])
  }
}

fn main() {
  for is_in_circle in [false, true] { behind_readers(is_in_circle) }

  var rng = random.new(1)
  for _ in 0..20 {
    scene = Scene(edit rng)
    with Locks = LockTable(schema_of(["id", "price"])), Signals = Signal() {
      cores.each(2, thread => if thread == 0 { scene.play() } else { scene.keep_busy() })
    }
  }
}
