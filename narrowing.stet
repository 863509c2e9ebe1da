// Giving back part of a grant, which is called a narrowing.

part of predlocks

// Keeps just these locks, and gives the rest back. It never waits. It fails with a Denial if they
// cover a record that the grant doesn't hold as strongly, and with Deadlock if its waiting growth
// would then wait for those who wait for this grant. If it fails, the grant is as it was.
pub fn Grant.narrow(edit self, locks: [Lock]) fails Mismatch | Denial | Deadlock uses Locks, tasks {
  claim if succeeds {
    @place.scope.is_narrowed_to(old @place.scope, locks)
  } else {
    @place.scope.is_same_as(old @place.scope)
  }

  claim @number() == (old self).number()

  @prepare_to_change()
  @place.narrow(locks)
}
