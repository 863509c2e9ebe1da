// For tests in which simulated threads race.

import tasks

// Threads that sleep until the same hour then race. The sleeps are far longer than any delay.
pub fn at_hour(start: MonotonicTime, hours: Int) {
  _ = tasks.sleep(start + 1h * hours - Clock.monotonic())
}

// What a thread locks, and which of that it writes. Each test says what the numbers stand for.
pub data Access { locked: Set<Int>, written: Set<Int> }

pub fn Access.new(places: [Int], is_write: Bool) -> Access {
  Access { locked: Set.of(places), written: if is_write { Set.of(places) } else { Set() } }
}

pub fn Access.clashes_with(self, other: Access) -> Bool {
  @written.has_any(other.locked) or other.written.has_any(@locked)
}

// Sees who is at work and in what order they started, without asking the table.
pub type Referee { working: Map<Int, Access> = Map(), started: Map<Int, Access> = Map() }

pub locked port Referees = Referee { start, finish }

pub fn Referee.new() -> Referee { Referee {} }

// Returns false if the request clashes with one that's at work, or with a later one that started.
pub fn Referee.start(edit self, number: Int, access: Access) -> Bool {
  is_alone = not @working.any((_, other) => other.clashes_with(access))
  was_overtaken = @started.any((later, other) => later > number and other.clashes_with(access))
  @working[number] = access
  @started[number] = access
  is_alone and not was_overtaken
}

pub fn Referee.finish(edit self, number: Int) { _ = @working.swap_remove(number) }

// Sees what each grant has been told that it holds. A grant may grow, so this ignores their order.
pub type Onlooker { held: List<(Int, Access)> = [] }

pub locked port Onlookers = Onlooker { add, forget }

pub fn Onlooker.new() -> Onlooker { Onlooker {} }

// Returns false if that clashes with what another grant holds.
pub fn Onlooker.add(edit self, grant: Int, access: Access) -> Bool {
  @held.push((grant, access))
  not @held.any(((other, theirs)) => other != grant and theirs.clashes_with(access))
}

pub fn Onlooker.forget(edit self, grant: Int) { @held.retain(((other, _)) => other != grant) }
