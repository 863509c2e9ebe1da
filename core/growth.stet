// A growth is kept in the center, and waits as any request there does. It differs in two ways:
//
// - It excuses its own grant, and anyone who conflicts with it only on what that already holds.
// - It's refused if it would wait for its own grant by way of others.
//
// Both are settled in verdict.stet, straight after it joins the line.

part of arbiter

// The grant has a growth that's waiting, and that has to be granted or dropped first.
pub data AlreadyGrowing {}

AlreadyGrowing is Shown {
  fn text(self) -> Text { "the grant already has a growth that's waiting" }
}

// A growth would have waited for its own grant. The circle begins with that grant, and each step's
// blocker is the next one's waiter.
pub data Deadlock { circle: List<Step> }

fn Deadlock.of(links: [Link], schema: Schema) -> Deadlock {
  Deadlock { circle: links.map(link => Step.of(link, schema)) }
}

// One request or grant waits for another. Both cover the sample, and at least one writes it.
pub data Step { waiter: Int, blocker: Int, sample: Record }

fn Step.of(link: Link, schema: Schema) -> Step {
  Step { waiter: link.waiter, blocker: link.blocker, sample: schema.record_at(link.point) }
}

fn Step.sentence(self, verb: Str) -> Text {
  "request {@waiter} {verb} for request {@blocker} on {@sample}"
}

Step is Shown {
  fn text(self) -> Text { @sentence("waits") }
}

Deadlock is Shown {
  fn text(self) -> Text {
    var text = "deadlock: "
    for at, step in @circle {
      if at > 0 {
        text.add(if at == @circle.size - 1 { ", and " } else { ", " })
      }

      text.add(step.sentence(if at == 0 { "would wait" } else { "waits" }))
    }

    text
  }
}

// Has the center track a grant that grows or narrows. Dropping it ends all of the grant's growths.
pub unique type Tracking { table_id: tasks.Notify, grant_number: Int }
  cleanup stop_tracking(table_id, grant_number)

fn stop_tracking(table_id: tasks.Notify, grant_number: Int) {
  if not Locks.stop_tracking(center_id, table_id, grant_number) { panic(wrong_table) }
}

// Call this once, before a granted request's first growth or narrowing.
pub fn Place.start_tracking(edit self) -> Tracking {
  claim @scope.is_same_as(old @scope) and @number == old @number

  @check_table()
  @scope.make_editable()
  first = Frozen.of(copy @scope.held())
  Locks.start_tracking(center_id, @number, first)
  Tracking { table_id: @key.table_id, grant_number: @number }
}

// Adds the locks if they're free, and returns none. Otherwise it returns their place in line, which
// has the grant's number.
pub fn Place.grow(edit self, locks: [Lock]) -> (Place, Obstacle)?
    fails Mismatch | AlreadyGrowing | Deadlock {
  claim if succeeds and result is none {
    @scope.is_more_than(old @scope, locks)
  } else {
    @scope.is_same_as(old @scope)
  }

  @check_table()
  setup = @scope.setup
  asked = Frozen.of(Footprint(setup.schema, locks))
  trimmed = Holding { schema: setup.schema, held: @scope.held() }.trim(asked)
  if trimmed.box_count() == 0 {
    @scope.add(asked, proof_only(locks))
    return none
  }

  if Locks.waiting_growth(center_id, @number) is not none { fail AlreadyGrowing {} }
  scope = Scope(setup, :footprint(asked), proof_only(locks))
  proposal = Locks.propose_growth(center_id, @number, offer_of(setup, trimmed), asked)
  growth = Place { key: Key { ..@key, ticket: proposal.growth }, scope, number: @number }
  decide_or_fail(setup, @scope.held(), proposal)
  if growth.obstacle() is some(obstacle) { return (growth, obstacle) }
  @keep(growth, asked, locks)
  none
}

pub fn Place.is_growth_of(self, grant: Place) -> Bool {
  @key.table_id == grant.key.table_id and @number == grant.number
}

// Adds the locks of a growth that had to wait, and has been granted.
pub fn Place.finish_growing(edit self, take growth: Place, locks: [Lock]) {
  claim @scope.is_more_than(old @scope, locks)

  // A scope takes only boxes that were made by its own copy of the schema.
  asked = Footprint(@scope.setup.schema, locks) catch Mismatch(_) { panic("they fitted before") }
  @keep(growth, asked, locks)
}

fn Place.keep(edit self, take growth: Place, asked: Footprint, locks: [Lock]) {
  proved require asked.is_of(locks, @scope.setup.schema)
  claim @scope.is_more_than(old @scope, locks)

  Locks.keep_growth(center_id, @number)
  growth.cancel_cleanup()
  @scope.add(asked, proof_only(locks))
}
