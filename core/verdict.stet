// Decides whether a growth that has joined the line may stay, or one that's waiting may be renewed,
// and whom it then excuses.
//
// Its own thread does this at once. Any other that finds the growth in its way meanwhile does it
// too, so nobody waits for a thread that has stalled, or is told of a growth that's then refused.

part of arbiter

// Asking about more boxes than this would slow down a grant that grows many times.
const max_boxes_to_ask_about = 32

// Does nothing if the growth has been decided or has left.
fn decide(setup: Setup, held: Footprint, grant_number: Int, ticket: Ticket) {
  while Locks.look_up(center_id, ticket) is some(growth) and growth.is_undecided {
    if numbers_if_unwanted(setup, held, grant_number, ticket) is some(own) {
      return Locks.decide(center_id, grant_number, ticket, :admitted(own, u64.max_value()))
    }

    verdict = judge(setup, held, grant_number, growth, prospect: none) else continue
    return Locks.decide(center_id, grant_number, ticket, verdict)
  }
}

// Does nothing if the renewal has been decided.
fn decide_renewal(setup: Setup, grant_number: Int, turn: Int) {
  while Locks.proposed_renewal(center_id, grant_number, turn) is some(renewal) {
    (named, footprint, number) = (renewal.named, renewal.errand.footprint, renewal.growth.serial)
    growth = Entry { footprint, cutoff: Cutoff { limit: number }, turn }
    prospect = Prospect { held: named, growth: footprint, growth_number: number }
    verdict = judge(setup, named, grant_number, growth, prospect) else continue
    return Locks.decide_renewal(center_id, grant_number, turn, verdict)
  }
}

// Returns none if something with an earlier turn had to be decided first. That has then been done.
// allow(may-not-terminate): each call is for an earlier turn, whose own thread is deciding it too
fn judge(
  setup: Setup,
  held: Footprint,
  grant_number: Int,
  growth: Entry,
  prospect: Prospect?,
) -> Verdict? {
  horizon = Horizon { turn: growth.turn, revision: Locks.last_revision(center_id) }
  holding = Holding { schema: setup.schema, held }
  rivals = Rivals(setup.layout, holding, grant_number, growth)
  match circle.find(setup.layout, grant_number, horizon, rivals.blockers, prospect) {
    :circle(links) => return :refused(links)
    :no_circle => return :admitted(Frozen.of(rivals.excused), rivals.stripes())
    :depends_on_growth(other, ticket) => decide_for_another(setup, other, ticket)
    :depends_on_renewal(other, turn) => decide_renewal(setup, other, turn)
  }

  none
}

// The grant's scope is its holder's, so this puts what it holds together again.
fn decide_for_another(setup: Setup, grant_number: Int, ticket: Ticket) {
  if Locks.look_up(center_id, ticket)?.is_undecided != true { return }

  held = Footprint.of_parts(Locks.parts_of(center_id, grant_number), setup.schema.universe)
  decide(setup, held, grant_number, ticket)
}

// A shortcut for a small grant that nobody earlier waits for. Its growth can't close a circle,
// however long the line is, and excuses only the grant's own parts. This returns their numbers.
fn numbers_if_unwanted(
  setup: Setup,
  held: Footprint,
  grant_number: Int,
  growth: Ticket,
) -> Frozen<Set<Int>>? {
  if held.box_count() > max_boxes_to_ask_about { return none }

  own = Frozen.of(Set.of(Locks.parts_of(center_id, grant_number).map(((number, _)) => number)))
  cutoff = Cutoff { limit: growth.serial, excused: own }
  var search = Search {
    cutoff,
    stripes: setup.layout.stripes_of_footprint(held),
    cleared: 0,
    best: Locks.search_center(center_id, Query { footprint: held, cutoff, probes: [] }),
  }

  search.run(setup, held)
  if search.best is none { own } else { none }
}
