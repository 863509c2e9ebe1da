import random
import ../predlocks { LockTable }
import ./box
import ./footprint { Lock }
import ./schema { Field, Schema }
import ./wide_world

fn do_conflict(a: Footprint, b: Footprint) -> Bool {
  any mine in 0..a.box_count() {
    any theirs in 0..b.box_count() {
      (a.is_write(mine) or b.is_write(theirs))
        and box.shared_point(a.box(mine), b.box(theirs)) is not none
    }
  }
}

test "a sweep misses nobody that a comparison of every pair of boxes finds" (seed: u32) {
  var rng = random.new(seed)
  schema = wide_world.schema()
  with Locks = LockTable(schema) {
    percent_anywhere = [0, 10, 60][rng.below(3)]
    requests = List.filled_by(40, _ => wide_world.random_locks(edit rng, percent_anywhere))
    _answers = requests.map(locks => predlocks.request(locks))
    footprints = requests.map(locks => Footprint(schema, locks))
    for _ in 0..3 {
      var sweep = Sweep(Layout(schema)), listed = Set<Int>()
      for _ in 0..5 {
        mine = footprints[rng.below(40)]
        excused = Set.of(List.filled_by(rng.below(10), _ => 1 + rng.below(40)))
        limit = 1 + rng.below(41)
        for found in sweep.obstacles(mine, Cutoff { limit, excused: Frozen.of(excused) }) {
          theirs = footprints[found.blocker_number - 1]
          expect found.blocker_number < limit and not excused.has(found.blocker_number)
          expect mine.covers(found.point, false) and theirs.covers(found.point, false)
          expect mine.covers(found.point, true) or theirs.covers(found.point, true)
          listed.add(found.blocker_number)
        }

        for number in 1..limit {
          expect listed.has(number)
            or excused.has(number)
            or not do_conflict(mine, footprints[number - 1])
        }
      }
    }
  }
}

test "a sweep lists a box once, in a stripe or in the center" {
  schema = Schema([Field { name: "id", domain: :range(1, 1000) }])
  with Locks = LockTable(schema) {
    locks: List<Lock> = [:writing(:exactly("id", 1))]
    _queue = List.filled_by(500, _ => predlocks.request(locks))
    var sweep = Sweep(Layout(schema))
    counts = [10, 10, 300, 100, 501].map(limit => {
      sweep.obstacles(Footprint(schema, locks), Cutoff { limit }).size
    })

    expect counts == [9, 0, 290, 0, 201]
  }
}
