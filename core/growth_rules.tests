// The rules for growths and narrowings, tried on the whole table through its public calls. The
// plain version is written from the rules' words, and knows a request or a growth only as a set of
// records.

import random { Rng }
import ../predlocks {
  AlreadyGrowing, Condition, Conflict, Deadlock, Denial, Grant, Growth, Lock, LockTable, Locks,
  Record, Wait,
}
import ./any_world { World }
import ./small_world { is_locked, is_written }

// A request, or what's new in a growth. The sets have places in the list of the world's records.
data Part {
  grant: Int,
  asked: List<Lock>,
  had: List<Lock>,
  // What each narrowing since it was granted has named.
  narrowings: List<List<Lock>> = [],
  locked: Set<Int>,
  written: Set<Int>,
}

fn Part.locks(self, record: Record) -> Bool {
  (@asked_to_write(record) or (is_locked(record, @asked) and not is_locked(record, @had)))
    and @narrowings.all(named => is_locked(record, named))
}

fn Part.writes(self, record: Record) -> Bool {
  @asked_to_write(record) and @narrowings.all(named => is_written(record, named))
}

fn Part.asked_to_write(self, record: Record) -> Bool {
  is_written(record, @asked) and not is_written(record, @had)
}

fn Part.new(grant: Int, asked: [Lock], had: [Lock], records: [Record]) -> Part {
  var part = Part { grant, asked: copy asked, had: copy had, locked: Set(), written: Set() }
  for place, record in records {
    if part.locks(record) { part.locked.add(place) }
    if part.writes(record) { part.written.add(place) }
  }

  part
}

fn Part.conflicts_with(self, other: Part) -> Bool {
  @grant != other.grant and (@written.has_any(other.locked) or other.written.has_any(@locked))
}

fn Part.conflicts_on(self, other: Part, record: Record) -> Bool {
  @grant != other.grant
    and ((@writes(record) and other.locks(record)) or (@locks(record) and other.writes(record)))
}

// The parts are in order of arrival.
type Plain { world: World, records: List<Record>, line: List<Part> = [] }

fn Plain.is_waiting(self, at: Int) -> Bool {
  @line[..at].any(part => part.conflicts_with(@line[at]))
}

// Only a grant's last part can be waiting.
fn Plain.last_of(self, grant: Int) -> Int {
  @line.find_last_where(part => part.grant == grant) else panic("{grant} isn't in line")
}

// Returns the number of steps in a shortest circle through the grant.
fn Plain.circle_size(self, grant: Int) -> Int? {
  var waiters = Set.of([grant])
  for steps in 1..=@line.size {
    var blockers = Set<Int>()
    for waiter in waiters {
      at = @last_of(waiter)
      for part in @line[..at] {
        if part.conflicts_with(@line[at]) { blockers.add(part.grant) }
      }
    }

    if blockers.has(grant) { return steps }
    waiters = blockers
  }

  none
}

// Lists the blocker's parts that the waiter waits for on the record.
fn Plain.reasons(self, waiter: Int, blocker: Int, sample: Record) -> List<Int> {
  expect @world.is_possible(sample)
  mine = @last_of(waiter)
  List.filled_by(mine, at => at).filter(at => {
    @line[at].grant == blocker and @line[at].conflicts_on(@line[mine], sample)
  })
}

fn Plain.expect_answer(self, grant: Int, shown: Conflict?) {
  expect (shown is not none) == @is_waiting(@last_of(grant))
  conflict = shown else return
  reasons = @reasons(grant, conflict.blocker, conflict.sample)
  expect not reasons.is_empty()
  expect conflict.is_blocker_waiting == reasons.all(at => @is_waiting(at))
}

fn Plain.expect_refusal(self, grant: Int, refusal: Deadlock) {
  circle = refusal.circle
  expect circle.size == @circle_size(grant) and circle[0].waiter == grant
  expect Set.of(circle.map(step => step.waiter)).size == circle.size
  for at, step in circle {
    expect step.blocker == circle[(at + 1) % circle.size].waiter
    expect not @reasons(step.waiter, step.blocker, step.sample).is_empty()
  }
}

// Each part keeps its place. Those that were granted lose whatever isn't named, and what's new in a
// waiting growth goes by what the grant has now.
fn Plain.narrow(edit self, grant: Int, named: [Lock], is_growing: Bool) {
  kept = Part(grant, named, [], @records)
  last = @last_of(grant)
  for at, edit part in @line {
    if part.grant != grant { continue }
    if is_growing and at == last {
      part = Part(grant, part.asked, named, @records)
    } else {
      part.narrowings.push(copy named)
      part.locked = part.locked.intersection(kept.locked)
      part.written = part.written.intersection(kept.written)
    }
  }
}

// A caller has a Wait, or else a Grant and perhaps a Growth. It has been told that it has the
// locks.
unique type Caller {
  number: Int,
  locks: List<Lock> = [],
  wait: Wait? = none,
  grant: Grant? = none,
  growth: Growth? = none,
}

fn Caller.take_answer(edit self, plain: Plain, take answer: predlocks.Answer) {
  match take answer {
    :granted(grant) => {
      plain.expect_answer(@number, none)
      @locks = plain.line[plain.last_of(@number)].asked
      @grant = grant
    }
    :waiting(wait) => {
      plain.expect_answer(@number, wait.conflict)
      @wait = wait
    }
  }
}

fn Caller.take_growth_answer(edit self, plain: Plain, take answer: predlocks.GrowthAnswer) {
  match take answer {
    :granted => {
      plain.expect_answer(@number, none)
      @locks.extend(plain.line[plain.last_of(@number)].asked)
    }
    :waiting(growth) => {
      plain.expect_answer(@number, growth.conflict)
      @growth = growth
    }
  }
}

fn Caller.new(edit plain: Plain, locks: [Lock]) -> Caller {
  answer = predlocks.request(locks)
  number = match answer {
    :granted(grant) => grant.number()
    :waiting(wait) => wait.number()
  }

  expect plain.line.all(part => part.grant < number)
  plain.line.push(Part(number, locks, [], plain.records))
  var caller = Caller { number }
  caller.take_answer(plain, answer)
  caller
}

fn Caller.poll(edit self, plain: Plain) {
  if @wait.take() is some(wait) { @take_answer(plain, wait.poll()) }
  growth = @growth.take() else return
  edit grant = @grant else panic("a growth has a grant")
  answer = growth.poll(edit grant)
  @take_growth_answer(plain, answer)
}

fn Caller.grow(edit self, edit plain: Plain, locks: [Lock]) {
  edit grant = @grant else return
  part = Part(@number, locks, @locks, plain.records)
  if @growth is not none {
    if part.locked.is_empty() {
      expect grant.request_growth(locks) is :granted
    } else {
      expect grant.request_growth(locks) fails AlreadyGrowing {}
    }

    return
  }

  plain.line.push(part)
  answer = grant.request_growth(locks) catch Deadlock(refusal) {
    plain.expect_refusal(@number, refusal)
    _ = plain.line.pop()
    return
  }

  expect plain.circle_size(@number) is none
  @take_growth_answer(plain, answer)
}

fn Caller.narrow(edit self, edit plain: Plain, named: [Lock]) {
  edit grant = @grant else return
  extra = Part(@number, named, @locks, plain.records)
  var narrowed = copy plain
  narrowed.narrow(@number, named, is_growing: @growth is not none)
  grant.narrow(named) catch failure {
    match failure {
      Denial(:cannot_write(sample)) => {
        expect plain.world.is_possible(sample) and extra.writes(sample)
      }
      Denial(:cannot_read(sample)) => {
        expect plain.world.is_possible(sample) and extra.locks(sample) and not extra.writes(sample)
      }
      Deadlock(refusal) => {
        expect extra.locked.is_empty()
        narrowed.expect_refusal(@number, refusal)
      }
      else => panic("it failed with {failure}")
    }

    return
  }

  expect extra.locked.is_empty() and narrowed.circle_size(@number) is none
  expect grant.number() == @number
  plain = narrowed
  @locks = copy named
}

fn Caller.drop_growth(edit self, edit plain: Plain) {
  if @growth.take() is not none { _ = plain.line.remove(plain.last_of(@number)) }
}

fn Caller.expect_checks(self, before: Record, after: Record) {
  grant = @grant else return
  expect (grant.check_read(before) succeeds) == is_locked(before, @locks)
  expect (grant.check_write(before) succeeds) == is_written(before, @locks)
  expect (grant.check_update(before, after) succeeds)
    == (is_written(before, @locks) and is_written(after, @locks))
}

// This doesn't rely on the rule for waiting, but looks for the harm that the rule should prevent.
fn expect_one_writer(callers: [Caller], record: Record) {
  if callers.any(caller => is_written(record, caller.locks)) {
    expect callers.count(caller => is_locked(record, caller.locks)) == 1
  }
}

// If those who aren't waiting keep leaving, everybody is served.
fn expect_all_served(edit plain: Plain, take callers: List<Caller>) {
  while not callers.is_empty() {
    for edit caller in callers { caller.poll(plain) }
    done = callers.find_where(caller => caller.wait is none and caller.growth is none)
    number = callers.remove(done else panic("they all wait for each other")).number
    plain.line.retain(part => part.grant != number)
  }
}

// Readers get in together, which makes for more circles.
fn next_locks(edit rng: Rng, world: World, percent_reads: Int) -> List<Lock> {
  world.random_locks(edit rng).map(lock => {
    :reading(condition) | :writing(condition) = lock
    if rng.below(100) < percent_reads { Lock.reading(condition) } else { Lock.writing(condition) }
  })
}

// Most of these name only what's held.
fn fewer_locks(edit rng: Rng, world: World, held: [Lock]) -> List<Lock> {
  var named = List<Lock>()
  for lock in held {
    :reading(condition) | :writing(condition) = lock
    :reading(other) | :writing(other) = world.random_locks(edit rng)[0]
    part = Condition.all_of([condition, other])
    match rng.below(12) {
      0..=3 => named.push(lock)
      4 | 5 => named.push(:reading(condition))
      6 | 7 => named.push(if lock is :writing(_) { :writing(part) } else { :reading(part) })
      8 => named.push(if rng.below(2) == 0 { :writing(part) } else { :reading(other) })
      else => {}
    }
  }

  named
}

fn expect_rules_kept(edit rng: Rng, world: World, size: Size, may_narrow: Bool) {
  var plain = Plain { world, records: world.records_and_neighbors() }, callers = List<Caller>()
  percent_reads = [30, 70][rng.below(2)]
  for _ in 0..100 {
    if callers.size < size {
      callers.push(Caller(edit plain, next_locks(edit rng, world, percent_reads + 20)))
    }

    at = rng.below(callers.size)
    before = plain.records[rng.below(plain.records.size)]
    callers[at].expect_checks(before, plain.records[rng.below(plain.records.size)])
    expect_one_writer(callers, before)
    match rng.below(if may_narrow { 15 } else { 10 }) {
      0..=4 => callers[at].grow(edit plain, next_locks(edit rng, world, percent_reads))
      5..=7 => callers[at].poll(plain)
      8 => callers[at].drop_growth(edit plain)
      10..=12 => {
        named = fewer_locks(edit rng, world, callers[at].locks)
        callers[at].narrow(edit plain, named)
      }

      // A growth that repeats what's held is the kind that a narrowing affects. Repeating all of
      // a long list would double it each time.
      13 | 14 => {
        locks = copy callers[at].locks.last_items(8) + next_locks(edit rng, world, percent_reads)
        callers[at].grow(edit plain, locks)
        named = fewer_locks(edit rng, world, callers[at].locks)
        callers[at].narrow(edit plain, named)
      }
      else => {
        number = callers.remove(at).number
        plain.line.retain(part => part.grant != number)
      }
    }
  }

  expect_all_served(edit plain, callers)
}

fn try_random_world(seed: u32, may_narrow: Bool) {
  var rng = random.new(seed)
  world = World.small(edit rng)
  with Locks = LockTable(world.schema()) {
    // A stripe that's told of this many comparisons keeps R-trees.
    for stripe in 0..[0, 0, 32, 64][rng.below(4)] { Locks.count_comparisons(stripe, 1_000_000) }
    expect_rules_kept(edit rng, world, [2, 4, 8, 12][rng.below(4)], may_narrow)
    expect predlocks.request([:writing(:all_of([]))]) is :granted(_)
  }
}

test "on any schema, growths and refusals agree with a version that tries every record" (
  seed: u32,
) {
  try_random_world(seed, may_narrow: false)
}

test "on any schema, narrowings among growths agree with a version that tries every record" (
  seed: u32,
) {
  try_random_world(seed, may_narrow: true)
}

test "a grant that grows and narrows dozens of times agrees with a version that tries every record" {
  try_random_world(3016251657, may_narrow: true)
}
