// Calls whose answer or time a script relies on. Each panics if that's not as expected.

import predlocks { Deadlock, Grant, Growth, Lock, Step, Wait }

pub fn hold(lock: Lock) -> Grant { predlocks.acquire([lock], 0s) }

pub fn expect_wait(lock: Lock) -> Wait {
  :waiting(wait) = predlocks.request([lock]) else panic("it should have had to wait")
  wait
}

pub fn expect_growth_to_wait(edit grant: Grant, lock: Lock) -> Growth {
  :waiting(growth) = grant.request_growth([lock]) else panic("it should have had to wait")
  growth
}

// Returns the circle if the call is refused, and otherwise no steps.
pub fn circle_of<E>(call: fn() fails Deadlock | E) -> List<Step> fails E {
  call() catch Deadlock(refusal) { return refusal.circle }
  []
}

// Prints how long the call takes, and returns its result.
pub fn expect_within<T, E>(limit: Duration, name: Str, call: fn() -> T fails E) -> T fails E {
  start = Clock.monotonic()
  answer = call()
  time = Clock.monotonic() - start
  Console.print("{name}: {time.ms()} ms")
  if time >= limit { panic("{name} took {time}") }
  answer
}
