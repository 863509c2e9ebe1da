// Growths and narrowings that race are refused just as they would be in some order, one at a time.
// What they do one at a time is compared with a plain version in core/growth_rules.tests.

import cores
import predlocks { Deadlock, Grant, Growth, Lock, LockTable, Locks }
import random { Rng }
import ./calendar { hold, writing }
import ./threads { at_hour }

// Each of three planners writes two of the first six days, and a stranger writes this one.
const strangers_day = 9

type Move = grow(List<Int>) | narrow(List<Int>) | give_up

// Before its move, a planner asks to grow by these days.
data Planner { held: List<Int>, wanted: List<Int>, move: Move }

data Scene { planners: List<Planner>, requests: List<List<Int>> }

fn writing_days(days: [Int]) -> List<Lock> { days.map(day => writing(day, day)) }

fn some_days(edit rng: Rng, count: Size) -> List<Int> {
  List.filled_by(count, _ => 1 + rng.below(strangers_day))
}

fn Planner.new(edit rng: Rng, at: Int) -> Planner {
  held: List<Int> = [at * 2 + 1, at * 2 + 2]
  if rng.below(3) == 0 {
    return Planner { held, wanted: [], move: :grow(some_days(edit rng, 1)) }
  }

  wanted = some_days(edit rng, rng.below(2)) + [held[0], strangers_day]
  Planner {
    held,
    wanted,
    move: [Move.give_up, :narrow([]), :narrow([held[1]])][min(rng.below(5), 2)],
  }
}

// Returns true if the move is refused.
fn Move.make(self, edit grant: Grant, edit growth: Growth?) -> Bool {
  match self {
    :grow(days) => {
      answer = grant.request_growth(writing_days(days)) catch Deadlock(_) { return true }
      if take answer is :waiting(waiting) { growth = waiting }
    }
    :narrow(days) => grant.narrow(writing_days(days)) catch Deadlock(_) { return true }
    :give_up => growth = none
  }

  false
}

// Planners whose turns are the same race. This says whose moves are refused.
fn Scene.play(self, turns: [Int]) -> List<Bool> {
  with Locks = LockTable(calendar.schema()) {
    _stranger = hold(writing(strangers_day, strangers_day))
    start = Clock.monotonic()
    cores.map([0, 1, 2], at => {
      planner = @planners[at]
      var grant = hold(writing(planner.held[0], planner.held[1])), growth: Growth? = none
      at_hour(start, 1)
      requests = if at == 0 { @requests[..] } else { [] }
      _waits = requests.map(days => predlocks.request(writing_days(days)))
      at_hour(start, 2 + at)
      _ = Move.grow(planner.wanted).make(edit grant, edit growth)
      at_hour(start, 5 + turns[at])
      is_refused = planner.move.make(edit grant, edit growth)
      at_hour(start, 8)
      is_refused
    })
  }
}

fn Scene.expect_an_order(self) {
  orders = [[0, 1, 2], [0, 2, 1], [1, 0, 2], [1, 2, 0], [2, 0, 1], [2, 1, 0]]
  outcomes = orders.map(turns => @play(turns))
  simulate(only: [], () => { expect outcomes.has(@play([0, 0, 0])) })
}

test "growths and narrowings that race are refused as they would be in some order" (seed: u32) {
  var rng = random.new(seed)
  Scene {
    planners: List.filled_by(3, at => Planner(edit rng, at)),
    requests: List.filled_by(1 + rng.below(4), _ => some_days(edit rng, 2)),
  }.expect_an_order()
}

// The second planner's growth leads to the first only by day 2. The first's leads back only once
// it has given that up.
test "a growth isn't refused for a wait that a narrowing ends and another that it begins" {
  Scene {
    planners: [
      Planner { held: [1, 2], wanted: [1, strangers_day], move: :narrow([]) },
      Planner { held: [3, 4], wanted: [], move: :grow([7]) },
      Planner { held: [5, 6], wanted: [], move: :give_up },
    ],
    requests: [[1, 3], [2, 7]],
  }.expect_an_order()
}
