// Whatever shapes their locks have, growths and narrowings answer at once and in little memory.
// This draws the shapes, and core/growth_rules.tests checks the answers at a smaller size.

import predlocks { Answer, Condition, Deadlock, GrowthAnswer, Lock, LockTable, Locks }
import random { Rng }
import tasks
import ./helpers/calls { expect_within }
import ./helpers/ids { just, schema_of }

const count = 10_000
const little_memory = tasks.Limits { memory: 200 << 20 }

// Any two of these overlap. The first five have a box for each of `count` even numbers.
type Shape =
  | ids
  | prices
  | cheap_ids
  | prices_of_low_ids
  | diagonal
  | band_of_ids
  | band_of_prices
  | square
  | corner

fn Shape.parts(self) -> List<Condition> {
  (some_ids, some_prices) =
    (Condition.at_most("id", count * 3), Condition.at_most("price", count * 3))
  evens = List.filled_by(count, at => at * 2 + 2)
  match self {
    :ids => evens.map(id => :exactly("id", id))
    :prices => evens.map(price => :exactly("price", price))
    :cheap_ids => evens.map(id => :all_of([:exactly("id", id), copy some_prices]))
    :prices_of_low_ids => evens.map(price => :all_of([copy some_ids, :exactly("price", price)]))
    :diagonal => evens.map(both => :all_of([:exactly("id", both), :exactly("price", both)]))
    :band_of_ids => [some_ids]
    :band_of_prices => [some_prices]
    :square => [:all_of([some_ids, some_prices])]
    :corner => [:all_of([:exactly("id", count * 2), :exactly("price", count * 2)])]
  }
}

data Wish { shape: Shape, is_write: Bool }

fn Wish.new(edit rng: Rng) -> Wish {
  Wish { shape: Shape.all[rng.below(Shape.all.size)], is_write: rng.below(4) > 0 }
}

fn Wish.locks(self) -> List<Lock> {
  @shape.parts().map(part => if @is_write { Lock.writing(part) } else { Lock.reading(part) })
}

fn writing_record(id: Int, price: Int) -> Lock { :writing(just(id, "price", price)) }

// What a narrowing keeps.
type Kept = everything | first_half | second_half | just_reading | nothing

fn Kept.of(self, held: Wish) -> List<Lock> {
  locks = held.locks()
  match self {
    :everything => locks
    :first_half => copy locks[..locks.size / 2]
    :second_half => copy locks[locks.size / 2..]
    :just_reading => Wish { ..held, is_write: false }.locks()
    :nothing => []
  }
}

data Scene {
  held: Wish,
  // The grant got that by growing, and not in its first request.
  has_grown: Bool,
  others: Wish,
  // Each of the others' boxes is a request of its own.
  is_crowd: Bool,
  wanted: Wish,
  // Somebody holds a record that the last of the even ids has, and one that the last price has.
  has_blocker: Bool,
  kept: Kept,
}

fn Scene.new(edit rng: Rng) -> Scene {
  Scene {
    held: Wish(edit rng),
    has_grown: rng.below(2) == 0,
    others: Wish(edit rng),
    is_crowd: rng.below(2) == 0,
    wanted: Wish(edit rng),
    has_blocker: rng.below(2) == 0,
    kept: Kept.all[rng.below(Kept.all.size)],
  }
}

// These cross the ends of the even ids and prices, so that cutting them out of a growth's boxes
// leaves those much as they were.
fn edges() -> List<Lock> {
  [
    :writing(:all_of([:at_most("id", count * 4), :exactly("price", 999_999)])),
    :writing(:all_of([:exactly("id", 999_999), :at_most("price", count * 4)])),
  ]
}

fn Scene.play(self) {
  var grant = predlocks.acquire(if @has_grown { [] } else { @held.locks() }, 0s)
  grant.grow(@held.locks(), 0s)
  grant.grow(edges(), 0s)

  var blocker: Answer? = none
  if @has_blocker {
    blocker =
      predlocks.request([writing_record(count * 2, 500_000), writing_record(500_000, count * 2)])
  }

  locks = @others.locks()
  _others = if @is_crowd {
    locks.map(lock => predlocks.request([lock]))
  } else {
    List.filled_by(1, _ => predlocks.request(locks))
  }

  (wanted, kept) = (@wanted.locks(), @kept.of(@held))
  var answer: GrowthAnswer? = expect_within(1s, "the growth in {self}", () => {
    grant.request_growth(wanted) catch Deadlock(_) { return none }
  })

  // Somebody waits for this grant, so its growth searches the first one's for a circle.
  var second = predlocks.acquire([writing_record(900_000, 900_000)], 0s)
  _behind = predlocks.request([writing_record(900_000, 900_000)])
  expect_within(1s, "the second growth in {self}", () => {
    second.grow([writing_record(999_999, 1)], 0s) catch predlocks.GaveUp(_) {}
  })

  expect_within(1s, "the narrowing in {self}", () => grant.narrow(kept) catch Deadlock(_) {})

  blocker = none
  expect_within(1s, "the poll in {self}", () => {
    if answer.take() is some(:waiting(growth)) { answer = growth.poll(edit grant) }
  })
}

// Few draws have the most boxes crossing, so these are always tried.
fn crossing_scenes() -> List<Scene> {
  shapes: List<(Shape, Shape, Shape)> = [
    (:square, :ids, :prices),
    (:square, :prices, :ids),
    (:square, :diagonal, :ids),
    (:cheap_ids, :prices, :ids),
    (:prices_of_low_ids, :ids, :prices),
    (:ids, :prices, :band_of_ids),
    (:ids, :diagonal, :prices),
  ]

  shapes.flat_map(((held, others, wanted)) => [false, true].map(is_crowd => Scene {
    held: Wish { shape: held, is_write: true },
    has_grown: true,
    others: Wish { shape: others, is_write: true },
    is_crowd,
    wanted: Wish { shape: wanted, is_write: true },
    has_blocker: true,
    kept: :everything,
  }))
}

fn main() {
  schema = schema_of(["id", "price"])
  var rng = random.new(1)
  for scene in crossing_scenes() + List.filled_by(150, _ => Scene(edit rng)) {
    tasks.isolated(limits: little_memory, () => {
      with Locks = LockTable(schema) { scene.play() }
    })
  }
}
