import random
import ../predlocks { LockTable }
import ./box
import ./cutoff { Cutoff }
import ./footprint { Footprint, Lock }
import ./schema { Field, Schema }
import ./wide_world

fn do_conflict(a: Footprint, b: Footprint) -> Bool {
  any mine in 0..a.box_count() {
    any theirs in 0..b.box_count() {
      (a.is_write(mine) or b.is_write(theirs))
        and box.shared_point(a.box(mine), b.box(theirs)) is not none
    }
  }
}

test "a sweep misses nobody that a comparison of every pair of boxes finds" (seed: u32) {
  var rng = random.new(seed)
  schema = wide_world.schema()
  with Locks = LockTable(schema) {
    percent_anywhere = [0, 10, 60][rng.below(3)]
    requests = List.filled_by(40, _ => wide_world.random_locks(edit rng, percent_anywhere))
    _answers = requests.map(locks => predlocks.request(locks))
    footprints = requests.map(locks => Footprint(schema, locks))
    for _ in 0..3 {
      askers = List.filled_by(5, _ => {
        excused = Set.of(List.filled_by(rng.below(10), _ => 1 + rng.below(40)))
        cutoff = Cutoff { limit: 1 + rng.below(41), excused: Frozen.of(excused) }
        Entry { footprint: Frozen.of(footprints[rng.below(40)]), cutoff }
      })

      var listed = Set<Int>(), sweep = Sweep {}
      for Listed { asker, obstacle: found } in obstacles(Layout(schema), askers, edit sweep) {
        (mine, theirs) = (askers[asker].footprint, footprints[found.blocker_number - 1])
        expect askers[asker].cutoff.admits(found.blocker_number)
        expect mine.covers(found.point, false) and theirs.covers(found.point, false)
        expect mine.covers(found.point, true) or theirs.covers(found.point, true)
        listed.add(found.blocker_number)
      }

      for asker in askers {
        for number in 1..=40 {
          expect listed.has(number)
            or not asker.cutoff.admits(number)
            or not do_conflict(asker.footprint, footprints[number - 1])
        }
      }
    }
  }
}

test "a sweep lists a box once, in a stripe or in the center" {
  schema = Schema([Field { name: "id", domain: :range(1, 1000) }])
  with Locks = LockTable(schema) {
    locks: List<Lock> = [:writing(:exactly("id", 1))]
    _queue = List.filled_by(500, _ => predlocks.request(locks))
    footprint = Frozen.of(Footprint(schema, locks))
    askers = [10, 10, 300, 100, 501].map(limit => Entry { footprint, cutoff: Cutoff { limit } })
    var sweep = Sweep {}
    found = obstacles(Layout(schema), askers, edit sweep)
    counts = List.filled_by(askers.size, at => found.count(listed => listed.asker == at))
    expect counts == [9, 0, 290, 0, 201]
    expect obstacles(Layout(schema), askers, edit sweep).is_empty()
  }
}

// All of these days look alike in a signature, and all of these hotels are in one stripe.
fn stay(day: Int) -> Lock {
  :writing(:all_of([:exactly("hotel", day % 16 * 64), :exactly("day", day)]))
}

test "a sweep that has made many comparisons in a stripe still misses nobody" {
  schema = Schema([
    Field { name: "day", domain: :range(0, 2_147_483_647) },
    Field { name: "hotel", domain: :range(0, 1023) },
  ])

  with Locks = LockTable(schema) {
    var grants = List.filled_by(400, day => predlocks.acquire([stay(day)]))
    var sweep = Sweep {}
    for day in 0..400 {
      // One that hasn't been listed leaves, and a later request takes its seat.
      if day == 100 {
        _ = grants.pop()
        grants.push(predlocks.acquire([stay(399)]))
      }

      footprint = Frozen.of(Footprint(schema, [:reading(:exactly("day", day))]))
      asker = Entry { footprint, cutoff: Cutoff { limit: 401 } }
      expect obstacles(Layout(schema), [asker], edit sweep).map(each => each.obstacle.grant_number)
        == if day < 399 { [day + 1].list() } else { [] }
    }
  }
}
