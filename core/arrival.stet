// Puts a request in line: in its stripe if it can be kept there, and otherwise in the center.

part of arbiter

// Shard.plan is proved to do this, but a proof can't see through the port to it.
pub spec fn is_plan_relayed() -> Bool {
  every Locks.plan(_, locks) returned plan { plan.locks == locks }
}

// Puts a request in line, and says what's in its way.
pub fn enter(locks: [Lock]) -> (Place, Obstacle?) fails Mismatch {
  claim if succeeds and is_plan_relayed() { result.0.scope.locks == locks }

  plan = Locks.plan(reference_id, locks)
  is_setup_shared = plan.is_setup_shared
  (place, obstacle) = follow(plan, locks)
  if place.number % review.period == 0 { review.run(is_setup_shared) }
  (place, obstacle)
}

// The Place is built straight after the call that adds the request, so that it's released even if
// the task is stopped.
fn follow(take plan: Plan, locks: [Lock]) -> (Place, Obstacle?) fails Mismatch {
  claim if succeeds and (old plan).locks == locks { result.0.scope.locks == locks }

  // The center is told of every stripe that the request has a record in.
  claim before Locks.add(_, errand) {
    errand.cleared == 0 and every point: [Coordinate] {
      layout = (old plan).setup.layout
      if point.size == layout.field_count and errand.footprint.has(point, false) {
        has_bit(errand.stripes, layout.stripe_of(point))
      }
    }
  }

  described: ProofOnly<List<Lock>> =
    proof_only(if plan.route is :unreduced { locks } else { plan.locks[..] })
  (table_id, setup, route) = plan.into_parts()
  footprint = match take route {
    :to_stripe(stripe, product) => {
      if take_seat(stripe, product) is some(ticket) {
        scope = Scope(setup, :product(product), described)
        return settle(Place { key: Key { table_id, ticket }, scope, number: 0 })
      }

      product.footprint(setup.schema)
    }
    :to_center(product) => product.footprint(setup.schema)
    :unreduced => Footprint(setup.schema, locks)
  }

  errand = offer_of(setup, footprint)
  (ticket, inspection) = Locks.add(center_id, errand)
  scope = Scope(setup, :footprint(take errand.footprint), described)
  place = Place { key: Key { table_id, ticket }, scope, number: ticket.serial }
  obstacle = place.explain(look_from_center(place.scope.setup, ticket, inspection))
  (place, obstacle)
}

// What the center is given for a request or a growth: its boxes, and the stripes that they reach.
inline fn offer_of(setup: Setup, take footprint: Footprint) -> Errand {
  Errand { stripes: setup.layout.stripes_of_footprint(footprint), footprint: Frozen.of(footprint) }
}

// Returns none if the stripe turns the request away.
fn take_seat(stripe: StripeId, product: Frozen<Product>) -> Ticket? {
  loop {
    match Locks.admit(stripe, product) {
      :seated(ticket) => return ticket
      :behind(serial) => number_for_another(stripe, serial)
      :turned_away => return none
    }
  }
}

// Does for another thread's arrival what that thread is about to, so that nobody waits for it.
pub fn number_for_another(stripe: StripeId, serial: Int) {
  if Locks.issue_number(center_id, stripe, serial) is some(numbering) {
    Locks.set_number(stripe, serial, numbering)
  }
}

// Gets a number for a request that has just been seated.
fn settle(take place: Place) -> (Place, Obstacle?) {
  claim identical(result.0.scope, (old place).scope)

  ticket = place.key.ticket
  numbering = Locks.issue_number(center_id, ticket.shard, ticket.serial)
  (number, standing) = Locks.settle(ticket.shard, ticket, numbering) else panic(wrong_table)
  place.number = number
  if standing is :granted { return (place, none) }

  obstacle = place.explain(look_from_stripe(place.scope.setup, ticket, number, standing))
  (place, obstacle)
}
