// Adding locks to a grant, which is called a growth.

part of predlocks

pub type AlreadyGrowing = arbiter.AlreadyGrowing
pub type Deadlock = arbiter.Deadlock
pub type Step = arbiter.Step

pub type GrowthAnswer = granted | waiting(Growth)

// Keeps a growth's place in line, until it's dropped or its grant is released. The conflict is the
// one that was in its way when this was returned.
pub unique type Growth { pub readonly conflict: Conflict, place: Place, locks: List<Lock> }

// The grant has the locks as well if they were granted, and otherwise it's as it was.
spec fn GrowthAnswer.is_true_of(self, scope: Scope, earlier: Scope, locks: [Lock]) -> Bool {
  match self {
    :granted => scope.is_more_than(earlier, locks)
    :waiting(growth) => scope.is_same_as(earlier) and growth.locks == locks
  }
}

// Asks to add all of the locks together, and answers at once. Only records that the grant doesn't
// already hold as strongly can be in anyone's way. It fails with Deadlock if it would wait for
// those who wait for this grant.
pub fn Grant.request_growth(edit self, locks: [Lock]) -> GrowthAnswer
    fails Mismatch | AlreadyGrowing | Deadlock uses Locks, tasks {
  claim if succeeds {
    result.is_true_of(@place.scope, old @place.scope, locks)
  } else {
    @place.scope.is_same_as(old @place.scope)
  }

  @prepare_to_change()
  (place, obstacle) = @place.grow(locks) else return :granted
  :waiting(Growth { conflict: explain(place, obstacle), place, locks: copy locks })
}

// Asks to add all of the locks together, and waits until they're granted. A Deadlock comes at once,
// whatever the timeout. If it fails, the grant is as it was.
pub fn Grant.grow(edit self, locks: [Lock], timeout: Duration = forever)
    fails Mismatch | AlreadyGrowing | Deadlock | GaveUp uses Locks, tasks {
  claim if succeeds {
    @place.scope.is_more_than(old @place.scope, locks)
  } else {
    @place.scope.is_same_as(old @place.scope)
  }

  match @request_growth(locks) {
    :granted => {}
    :waiting(growth) => growth.until_granted(edit self, timeout)
  }
}

// Waits, and adds the locks to the grant that asked for them. If the time runs out or the task is
// canceled, the growth leaves the line.
pub fn Growth.until_granted(take self, edit grant: Grant, timeout: Duration = forever) fails GaveUp
    uses Locks, tasks {
  claim if succeeds {
    grant.place.scope.is_more_than(old grant.place.scope, (old self).locks)
  } else {
    grant.place.scope.is_same_as(old grant.place.scope)
  }

  match @poll(edit grant, timeout) {
    :granted => {}
    :waiting(growth) => fail GaveUp.at(growth.conflict)
  }
}

// Waits, and adds the locks to the grant that asked for them. If the time runs out or the task is
// canceled, the growth keeps its place, and the answer has the conflict that's in its way now.
pub fn Growth.poll(take self, edit grant: Grant, timeout: Duration = 0s) -> GrowthAnswer
    uses Locks, tasks {
  claim result.is_true_of(grant.place.scope, old grant.place.scope, (old self).locks)
  claim if result is :granted { arbiter.was_seen_granted((old self).place.key.ticket) }

  Growth { place, locks, .. } = take self
  if not place.is_growth_of(grant.place) {
    panic("a Growth has to stay with the Grant that asked for it")
  }

  if tasks.limit_waits(timeout, () => place.wait_for_turn()) is some(obstacle) {
    return :waiting(Growth { conflict: explain(place, obstacle), place, locks })
  }

  grant.place.finish_growing(place, locks)
  :granted
}
