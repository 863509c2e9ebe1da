import cores
import sim
import ./tests/calendar { expect_wait }
import ./tests/threads { Access, Referee, Referees }

fn holidays() -> Schema {
  Schema([
    Field { name: "day", domain: :range(1, 365) },
    Field { name: "kind", domain: :categories(["city", "beach", "ski"]) },
  ])
}

fn holiday(day: Int, kind: Str) -> Record {
  Record([("day", :number(day)), ("kind", :category(kind))])
}

fn days(first: Int, last: Int) -> Condition { :between("day", first, last) }

fn july_beaches() -> Condition { :all_of([days(182, 212), :one_of("kind", ["beach"])]) }

fn is_free(locks: [Lock]) -> Bool { request(locks) is :granted(_) }

with Locks = LockTable(holidays())

test "a wait is explained by a record that needn't exist" {
  repricing = acquire([:writing(july_beaches())])
  wait = expect_wait([:writing(days(210, 216))])
  expect wait.conflict == Conflict {
    blocker: repricing.number(),
    is_blocker_waiting: false,
    sample: holiday(210, "beach"),
  }

  expect "{wait.conflict}" == "request 1 holds \{day: 210, kind: beach}"

  behind = expect_wait([:reading(days(216, 220))])
  expect "{behind.conflict}"
    == "request {wait.number()} is ahead in line for \{day: 216, kind: city}"
}

test "a grant checks both ends of an update" {
  grant = acquire([:writing(july_beaches()), :reading(days(1, 365))])
  july = holiday(212, "beach")
  august = holiday(213, "beach")
  expect grant.check_update(july, holiday(182, "beach")) succeeds
  expect grant.check_update(july, august) fails Denial.cannot_change_to(august)
  expect grant.check_update(august, july) fails Denial.cannot_change_from(august)
  expect grant.check_read(august) succeeds
  expect grant.check_write(july) succeeds
  expect grant.check_write(august) fails Denial.cannot_write(august)
}

test "a request that's empty, impossible or misspelled holds nothing" {
  _empty = acquire([])
  _impossible = acquire([:writing(days(9, 8))])
  expect request([:writing(days(1, 9)), :reading(:exactly("dya", 1))]) fails Mismatch.unknown_field(
    "dya"
  )
  expect is_free([:writing(:all_of([]))])
}

test "a grant lasts until its block ends, even if it isn't used" {
  for _ in 0..2 {
    _grant = acquire([:writing(days(1, 1))], 0s)
    expect not is_free([:reading(days(1, 1))])
  }

  expect is_free([:writing(days(1, 1))])
}

test "a poll keeps its place, and says what's in the way now" {
  first = acquire([:writing(days(1, 1))])
  second = acquire([:writing(days(2, 2))])
  wait = expect_wait([:writing(days(1, 3))])
  later = expect_wait([:writing(days(3, 3))])
  second.release()

  :waiting(still) = wait.poll(1s) else panic("the first still holds day 1")
  expect still.conflict.blocker == 1 and still.conflict.sample.number("day") == 1
  first.release()
  :granted(grant) = still.poll() else panic("nothing is in the way")
  expect grant.number() == 3
  expect later.poll() is :waiting(_)
}

test "a wait that times out or is canceled says why, and leaves the line" {
  _holder = acquire([:reading(days(1, 1))])
  conflict = Conflict { blocker: 1, is_blocker_waiting: false, sample: holiday(1, "city") }
  expect acquire([:writing(days(1, 2))], each(0s, 5s)) fails GaveUp { reason: :timed_out, conflict }
  expect tasks.limit_waits(1s, () => acquire([:writing(days(1, 2))]).number()) fails GaveUp {
    reason: :timed_out,
    conflict,
  }

  expect tasks.cancel_when(() => acquire([:writing(days(1, 2))]).number(), () => {}) fails GaveUp {
    reason: :by_sibling,
    conflict,
  }

  timed_out = GaveUp { reason: :timed_out, conflict }
  expect "{timed_out}" == "timed out while request 1 holds \{day: 1, kind: city}"
  expect is_free([:writing(days(2, 2))])
}

test "one timeout covers a wait for several blockers" {
  start = Clock.monotonic()
  _ = tasks.map_index(5, number => {
    if number < 4 {
      _holder = acquire([:reading(days(1, 1))])
      _ = tasks.sleep(1s * (4 - number))
    } else {
      expect acquire([:writing(days(1, 1))], 2500ms) fails GaveUp { reason: :timed_out, .. }
      expect Clock.monotonic() - start == 2500ms
      acquire([:writing(days(1, 1))]).release()
      expect Clock.monotonic() - start == 4s
    }
  })
}

test "a panic frees its locks" {
  sim.allow_panics(1)
  expect tasks.isolated(() => {
    grant = acquire([:writing(days(1, 9))])
    if grant.number() == 1 { panic("a bug in the caller") }
  }) fails tasks.StopReport { .. }

  expect is_free([:writing(days(1, 9))])
}

test "a caller can hold the whole table while it asks" {
  first = atomic Locks { request([:writing(days(1, 1))]) }
  second = atomic Locks { request([:writing(days(1, 1))]) }
  expect first is :granted(_) and second is :waiting(_)
}

test "a key does nothing in another table" {
  holder = acquire([:writing(days(1, 1))])
  key = holder.place.key
  with Locks = LockTable(holidays()) {
    other = acquire([:writing(days(1, 1))])
    expect key.ticket == other.place.key.ticket
    expect not Locks.release(key.ticket.shard, key) and not Locks.has(key.ticket.shard, key)
    expect other.place.obstacle() is none and not is_free([:writing(days(1, 1))])
  }
}

fn wait_in_wrong_table() {
  with Locks = LockTable(holidays()) {
    _holder = acquire([:writing(days(1, 1))])
    wait = expect_wait([:writing(days(1, 1))])
    with Locks = LockTable(holidays()) { wait.until_granted().release() }
  }
}

test "waiting in the wrong table panics, and doesn't hang" {
  sim.allow_panics(1)
  expect tasks.isolated(wait_in_wrong_table) fails tasks.StopReport { .. }
}

type Day = Int where 1 <= it <= 4

// A thread asks for one lock on each of two days, and may be impatient.
data Job { first: Day, second: Day, writes_first: Bool, writes_second: Bool, is_impatient: Bool }

type Jobs = List<Job> where it.size <= 5

fn Job.access(self) -> Access {
  var written = Set<Int>()
  if @writes_first { written.add(@first) }
  if @writes_second { written.add(@second) }
  Access { locked: Set.of([Int(@first), Int(@second)]), written }
}

fn lock_on(day: Day, is_write: Bool) -> Lock {
  if is_write { :writing(days(day, day)) } else { :reading(days(day, day)) }
}

type Outcome = fair | unfair | gave_up

fn run(job: Job) -> Outcome {
  locks = [lock_on(job.first, job.writes_first), lock_on(job.second, job.writes_second)]
  grant = acquire(locks, if job.is_impatient { 10ms } else { forever }) catch GaveUp(_) {
    return :gave_up
  }

  is_fair = Referees.start(grant.number(), job.access())
  _ = tasks.sleep(10ms)
  Referees.finish(grant.number())
  if is_fair { :fair } else { :unfair }
}

test "threads that clash take turns in order, and every patient one is served" (jobs: Jobs)
    with Referees = Referee() {
  outcomes = simulate(only: [], () => cores.map(jobs, job => run(job)))
  for number, outcome in outcomes {
    expect outcome == :fair or (outcome == :gave_up and jobs[number].is_impatient)
  }

  expect is_free([:writing(:all_of([]))])
}

test "threads that name the same days in opposite orders don't deadlock" with Referees = Referee() {
  jobs = [(1, 2), (2, 1), (2, 3), (3, 1)].map(((first, second)) => {
    Job { first, second, writes_first: true, writes_second: true, is_impatient: false }
  })

  simulate(only: [], () => cores.each(jobs.size, number => { expect run(jobs[number]) == :fair }))
}
