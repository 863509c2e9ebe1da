// Decides on a proposal, which is a change that would give a grant somebody new to wait for. It's
// refused if that would close a circle, and otherwise told whom it excuses. There are two kinds:
//
// - A new growth.
// - A renewal, which is a narrowing that gives back some of what the grant's waiting growth asks
//   for. The growth gets the boxes and the excuses that it would have had if the grant had been
//   narrow all along.
//
// Each proposal takes a turn, and is judged as if those with earlier turns had all been decided and
// those with later ones hadn't been made. So of two that close a circle, the later is refused. Its
// own thread decides it at once. Any other that needs the verdict meanwhile works that out too, so
// nobody waits for a thread that has stalled.
//
// The two kinds differ only because a new growth goes to the back of the line, while a renewed one
// keeps its place:
//
// - A new growth is put in line at once, so that nobody overtakes it, and a refusal takes it out.
//   Whoever finds it in the way has it decided, and so is never told of one that's then refused.
// - A renewal changes nothing until it's admitted, since what a narrowing has given back can't be
//   taken again. So its search for a circle goes by the proposal's boxes, and not the table's.
// - Only a new growth can skip that search. Those who could lead back to its grant are all ahead of
//   it in line, but they may be behind a renewed one.

part of arbiter

// Asking about more boxes than this would slow down a grant that grows many times.
const max_boxes_to_ask_about = 32

// The holder calls this for its own proposal.
fn decide_or_fail(setup: Setup, held: Footprint, proposal: Proposal) fails Deadlock {
  decide(setup, held, proposal)
  links = Locks.take_refusal(center_id, proposal.grant_number) else return
  fail Deadlock.of(links, setup.schema)
}

// Held is what the grant has while the growth waits. This does nothing if there's been a verdict.
fn decide(setup: Setup, held: Footprint, proposal: Proposal) {
  while Locks.proposal(center_id, proposal.grant_number)?.turn == proposal.turn {
    verdict =
      admit_without_search(setup, held, proposal) else judge(setup, held, proposal) else continue
    return Locks.decide(center_id, proposal.grant_number, proposal.turn, verdict)
  }
}

// The grant's scope is its holder's, so this works out again what it holds.
fn decide_for_another(setup: Setup, proposal: Proposal) {
  if proposal.narrowing is some(narrowing) { return decide(setup, narrowing.named, proposal) }

  parts = Locks.part_footprints(center_id, proposal.grant_number)
  decide(setup, Footprint.union(parts, setup.schema.universe), proposal)
}

// Does nothing unless the blocker is a new growth that may yet be refused.
fn decide_blocker(setup: Setup, obstacle: Obstacle) {
  if obstacle.grant_number == obstacle.blocker_number { return }

  proposal = Locks.proposal(center_id, obstacle.grant_number) else return
  if proposal.growth == obstacle.blocker and proposal.narrowing is none {
    decide_for_another(setup, proposal)
  }
}

// Returns none if an earlier proposal held the search up. That one has then been decided.
// allow(may-not-terminate): each call is for an earlier turn, whose own thread is deciding it too
fn judge(setup: Setup, held: Footprint, proposal: Proposal) -> Verdict? {
  horizon = Horizon { turn: proposal.turn, revision: Locks.last_revision(center_id) }
  holding = Holding { schema: setup.schema, held }
  rivals = Rivals(setup.layout, holding, proposal)
  match circle.find(setup.layout, proposal, horizon, rivals.blockers) {
    :circle(links) => return :refused(links)
    :no_circle => return :admitted(Frozen.of(rivals.excused), rivals.stripes())
    :depends_on(earlier) => decide_for_another(setup, earlier)
    :out_of_date => {}
  }

  none
}

// A shortcut for the new growth of a small grant that nobody earlier waits for. It can't close a
// circle, however long the line is, and excuses only the grant's own parts.
fn admit_without_search(setup: Setup, held: Footprint, proposal: Proposal) -> Verdict? {
  if proposal.narrowing is not none or held.box_count() > max_boxes_to_ask_about { return none }

  own = Frozen.of(Locks.part_numbers(center_id, proposal.grant_number))
  cutoff = Cutoff { limit: proposal.growth.serial, excused: own }
  var search = Search {
    cutoff,
    stripes: setup.layout.stripes_of_footprint(held),
    cleared: 0,
    best: Locks.search_center(center_id, Query { footprint: held, cutoff, probes: [] }),
  }

  search.run(setup, held)
  if search.best is none { :admitted(own, every_stripe) } else { none }
}
