// A growth is kept in the center, and waits as any request there does. It differs in two ways:
//
// - It excuses its own grant, and anyone who conflicts with it only on what that already holds.
// - It joins the line while the whole table is held, since it has to know who those are.

part of arbiter

// The grant has a growth that's waiting, and that has to be granted or dropped first.
pub data AlreadyGrowing {}

AlreadyGrowing is Shown {
  fn text(self) -> Text { "the grant already has a growth that's waiting" }
}

// Keeps a grant's growths in the table, until it's dropped.
pub unique type Growths { table_id: tasks.Notify, grant_number: Int }
  cleanup leave_with_growths(table_id, grant_number)

fn leave_with_growths(table_id: tasks.Notify, grant_number: Int) {
  if not Locks.release_growths(center_id, table_id, grant_number) { panic(wrong_table) }
}

// Call this once, before a granted request's first growth.
pub fn Place.start_growing(edit self) -> Growths {
  claim @scope.is_same_as(old @scope)

  if not Locks.has(@key.ticket.shard, @key) { panic(wrong_table) }
  @scope.start_growing()
  first = Frozen.of(copy @scope.held())
  Locks.start_growing(center_id, @number, first)
  Growths { table_id: @key.table_id, grant_number: @number }
}

// Adds the locks if they're free, and returns none. Otherwise it returns their place in line, which
// has the grant's number.
pub fn Place.grow(edit self, locks: [Lock]) -> (Place, Obstacle)? fails Mismatch | AlreadyGrowing {
  claim if succeeds and result is none {
    @scope.is_more_than(old @scope, locks)
  } else {
    @scope.is_same_as(old @scope)
  }

  if not Locks.has(@key.ticket.shard, @key) { panic(wrong_table) }
  setup = @scope.setup
  asked = Footprint(setup.schema, locks)
  holding = Holding { schema: setup.schema, held: @scope.held() }
  trimmed = Frozen.of(holding.trim(asked))
  if trimmed.box_count() == 0 {
    @scope.add(asked, proof_only(locks))
    return none
  }

  if Locks.waiting_growth(center_id, @number) is not none { fail AlreadyGrowing {} }
  scope = Scope(setup, :footprint(Frozen.of(asked)), proof_only(locks))
  stripes = setup.layout.stripes_of_footprint(trimmed)
  (ticket, inspection) = atomic Locks {
    Rivals { excused, .. } = Rivals(setup.layout, holding, @number, trimmed)
    Locks.add_growth(center_id, @number, Errand {
      footprint: trimmed,
      stripes,
      excused: Frozen.of(excused),
    })
  }

  growth = Place { key: Key { ..@key, ticket }, scope, number: @number }
  if growth.explain(look_from_center(setup, ticket, inspection)) is some(obstacle) {
    return (growth, obstacle)
  }

  @keep(growth, asked, locks)
  none
}

pub fn Place.is_growth_of(self, grant: Place) -> Bool {
  @key.table_id == grant.key.table_id and @number == grant.number
}

// Adds the locks of a growth that had to wait, and has been granted.
pub fn Place.finish_growing(edit self, take growth: Place, locks: [Lock]) {
  claim @scope.is_more_than(old @scope, locks)

  // A scope takes only boxes that were made by its own copy of the schema.
  asked = Footprint(@scope.setup.schema, locks) catch Mismatch(_) { panic("they fitted before") }
  @keep(growth, asked, locks)
}

fn Place.keep(edit self, take growth: Place, asked: Footprint, locks: [Lock]) {
  proved require asked.is_of(locks, @scope.setup.schema)
  claim @scope.is_more_than(old @scope, locks)

  Locks.keep_growth(center_id, @number)
  growth.cancel_cleanup()
  @scope.add(asked, proof_only(locks))
}
