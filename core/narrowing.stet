// A narrowing is one change to the center. A stripe keeps only products, so a grant that's in one
// is moved to the center first, which changes no answer.

part of arbiter

pub fn Place.narrow(edit self, locks: [Lock]) fails Mismatch | Denial | AlreadyGrowing {
  if not Locks.has(@key.ticket.shard, @key) { panic(wrong_table) }
  setup = @scope.setup
  named = Frozen.of(Footprint(setup.schema, locks))
  holding = Holding { schema: setup.schema, held: @scope.held() }
  if holding.new_point_in(named) is some((point, is_write)) {
    sample = setup.schema.record_at(point)
    fail if is_write { Denial.cannot_write(sample) } else { Denial.cannot_read(sample) }
  }

  if Locks.asked_for(center_id, @number) is some((_, asked))
      and Holding { schema: setup.schema, held: named }.has_lost_some_of(asked, @scope.held()) {
    fail AlreadyGrowing {}
  }

  @move_to_center()
  Locks.narrow(center_id, @key.ticket, named)
  @scope.narrow(named, proof_only(locks))
}

// The grant is in both shards for a moment, and has a Place for each in case the task is stopped.
fn Place.move_to_center(edit self) {
  if @key.ticket.shard == center_id { return }

  scope = copy @scope
  ticket = Locks.take_over(center_id, @number)
  moved = Place { key: Key { ..@key, ticket }, scope, number: @number }
  Locks.hand_over(@key.ticket.shard, @key.ticket)
  self = moved
}
