// A narrowing is one change to the center. A stripe keeps only products, so a grant that's in one
// is moved to the center first, which changes no answer.
//
// A waiting growth has no boxes for much of what its grant held, and excuses those who wait for
// that. If the grant gives any of it back, the growth is renewed in the same change. That may close
// a circle, so it's proposed first, and decided in verdict.stet.

part of arbiter

pub fn Place.narrow(edit self, locks: [Lock]) fails Mismatch | Denial | Deadlock {
  claim if succeeds {
    @scope.is_narrowed_to(old @scope, locks)
  } else {
    @scope.is_same_as(old @scope)
  }

  claim @number == old @number

  @check_table()
  setup = @scope.setup
  named = Frozen.of(Footprint(setup.schema, locks))
  holding = Holding { schema: setup.schema, held: @scope.held() }
  if holding.new_point_in(named) is some((point, is_write)) {
    sample = setup.schema.record_at(point)
    fail if is_write { Denial.cannot_write(sample) } else { Denial.cannot_read(sample) }
  }

  prove every record: Record {
    every for_writing: Bool {
      if setup.schema.is_possible(record) and is_locked(locks, record, for_writing) {
        @scope.allows(record, for_writing)
      }
    }
  } by {
    holding.no_record_is_gained(@scope.locks, locks, named, record, for_writing)
  }

  @move_to_center()
  narrowed = Holding { schema: setup.schema, held: named }
  if Locks.asked_for(center_id, @number) is some((growth, asked))
      and narrowed.has_lost_some_of(asked, @scope.held()) {
    offer = offer_of(setup, narrowed.trim(asked))
    narrowing = Narrowing { first: @key.ticket, named }
    decide_or_fail(setup, named, Locks.propose_renewal(center_id, growth, offer, narrowing))
  } else {
    Locks.narrow(center_id, @key.ticket, named)
  }

  @scope.narrow(named, proof_only(locks))
}

// The grant is in both shards for a moment, and has a Place for each in case the task is stopped.
fn Place.move_to_center(edit self) {
  claim identical(@scope, old @scope) and @number == old @number

  if @key.ticket.shard == center_id { return }

  scope = copy @scope
  ticket = Locks.take_over(center_id, @number)
  moved = Place { key: Key { ..@key, ticket }, scope, number: @number }
  Locks.hand_over(@key.ticket.shard, @key.ticket)
  self = moved
}
