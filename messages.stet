// What the shards of a table are told, and what they answer. These aren't in core/, because a
// public port can't mention a type that's declared there.

import tasks
import ./core/box { Coordinate }
import ./core/cutoff { Cutoff }
import ./core/footprint { Footprint, Lock }
import ./core/product { Product }
import ./core/scope { Setup }
import ./core/shelves { ShelvesSweep }
import ./core/signature { Probe, stripe_count }
import ./core/stripe { StripeSweep }

// The stripes come first among the shards. Then there's the center, and last is the reference,
// which seldom changes, so that threads can read it side by side.
internal const center_id = stripe_count
internal const reference_id = stripe_count + 1

internal type ShardId = Int where 0 <= it <= reference_id

internal type StripeId = Int where 0 <= it < stripe_count

// A place in a shard's list of requests, which is used again after a release.
internal type Seat = u32

// Each shard counts its own arrivals, so a serial is never used again there.
internal data Ticket { shard: ShardId, seat: Seat, serial: Int }

// The table's id keeps a ticket from being mistaken for one of another table's.
internal data Key { table_id: tasks.Notify, ticket: Ticket }

// What the reference makes of a request.
internal type Plan {
  internal readonly table_id: tasks.Notify,
  internal readonly setup: Frozen<Setup>,
  internal readonly is_setup_shared: Bool,
  internal readonly route: Route,
  internal readonly locks: ProofOnly<List<Lock>>,
}
  claim @route.is_for(@locks, @setup)

internal inline fn Plan.new(
  table_id: tasks.Notify,
  take setup: Frozen<Setup>,
  is_setup_shared: Bool,
  take route: Route,
  locks: [Lock],
) -> Plan {
  proved require route.is_for(locks, setup)

  Plan { table_id, setup, is_setup_shared, route, locks: proof_only(locks) }
}

internal inline fn Plan.into_parts(take self) -> (tasks.Notify, Frozen<Setup>, Route) {
  claim identical(result.1, (old self).setup) and identical(result.2, (old self).route)

  Plan { table_id, setup, route, .. } = take self
  (table_id, setup, route)
}

// A product goes to a stripe only if all of its records are there.
internal spec fn Route.is_for(self, locks: [Lock], setup: Setup) -> Bool {
  match self {
    :to_stripe(stripe, product) => product.is_of(locks, setup.schema)
      and every point: [Coordinate] {
        if point.size == setup.layout.field_count and product.has(point, false) {
          setup.layout.stripe_of(point) == stripe
        }
      }
    :to_center(product) => product.is_of(locks, setup.schema)
    :unreduced => true
  }
}

internal type Route =
  | to_stripe(StripeId, Frozen<Product>)
  | to_center(Product)
  // It isn't a product, so the caller has to reduce it.
  | unreduced

// Why a request waits. Both requests cover the point, and at least one of them writes it.
internal data Obstacle {
  // Which of the waiter's boxes has the point.
  box: Size,
  blocker: Ticket,
  // Which boxes the blocker had. Those of a request in a stripe never change.
  blocker_revision: Int = 0,
  // Its place in line.
  blocker_number: Int,
  // What callers know it by. This is the same, unless it's a growth.
  grant_number: Int,
  // This is none if it depends on shards that haven't been asked.
  is_blocker_waiting: Bool?,
  point: List<Coordinate>,
}

// The stripes that may have earlier conflicts for a request in the center, with a bit for each. The
// boxes before cleared are known to have none there.
internal data Errand { footprint: Frozen<Footprint>, stripes: u64, cleared: Size = 0 }

// A request's boxes, and whom it may have to wait for.
internal data Entry { footprint: Frozen<Footprint>, cutoff: Cutoff }

// What's in the way of one of several queries, which is given by its place in their list.
internal data Listed { asker: Size, obstacle: Obstacle }

// What one sweep remembers of each shard. core/notes.stet says what that is, for a single index.
internal data Sweep {
  center: ShelvesSweep = ShelvesSweep {},
  stripes: Map<Int, StripeSweep> = Map(),
}

// One request or grant waits for another, and they conflict at the point.
internal data Link { waiter: Int, blocker: Int, point: List<Coordinate> }

// A new growth or a renewal that may yet be refused. core/verdict.stet explains both.
internal data Proposal {
  grant_number: Int,
  // The center counts proposals, and this is their order. It has nothing to do with the line's.
  turn: Int,
  growth: Ticket,
  // The boxes that the growth would wait with.
  offer: Errand,
  // This is what makes it a renewal.
  narrowing: Narrowing?,
}

// The growth as it would stand in line, before it excuses anybody.
internal fn Proposal.entry(self) -> Entry {
  Entry { footprint: @offer.footprint, cutoff: Cutoff { limit: @growth.serial } }
}

// A grant's first part, and all that the grant is to keep.
internal data Narrowing { first: Ticket, named: Frozen<Footprint> }

// A proposal either closes a circle, or its growth stays in line. Then that excuses the requests
// with these numbers, and has to wait for nobody outside the center and these stripes.
internal type Verdict = admitted(Frozen<Set<Int>>, stripes: u64) | refused(List<Link>)

// Where a search for a circle stands in time.
internal data Horizon {
  // The turn of the proposal that it's for.
  turn: Int,
  // The center's last revision when the search began.
  revision: Int,
}

// What a search for a circle finds of another grant's waiting growth.
internal type SeenGrowth =
  | absent
  // It got its boxes at a later turn, so any circle through it is for that turn's search to find.
  | later
  // It depends on this proposal, which has an earlier turn.
  | undecided(Proposal)
  // An earlier turn renewed it after the search began.
  | just_renewed
  | waiting(Entry)

// What the center knows of one of its requests. It's granted if the first two are none.
internal data Inspection { obstacle: Obstacle?, errand: Errand?, cutoff: Cutoff, revision: Int }

internal type Admission =
  | seated(Ticket)
  // The arrival that has this serial needs its number first.
  | behind(Int)
  | turned_away

// A request's number, and whether the center was empty when that was given out.
internal data Numbering { number: Int, is_center_empty: Bool }

// What a stripe knows of one of its requests.
internal type Standing =
  | granted
  | unsure(Frozen<Product>, may_wait_here: Bool, may_wait_in_center: Bool)

// Asks what's in the way of the request that has this footprint and cutoff. The center doesn't need
// probes.
internal data Query { footprint: read Footprint, cutoff: Cutoff, probes: [Probe] }

// A stripe stops at the first probe that has a conflict, so it matters that they're in order.
internal spec fn Query.is_in_order(self) -> Bool {
  every last in 0..@probes.size {
    every first in 0..last { @probes[first].box < @probes[last].box }
  }
}

// A stripe's answer to a query.
internal data StripeReport {
  obstacle: Obstacle?,
  // The serial of an arrival that was left out, because it has no number yet.
  unnumbered: Int?,
  // If nobody is seated, this is how many have been.
  empty_after: Int?,
  // The stripe has at some time handed a grant over to the center.
  has_handed_over: Bool,
  // How many requests were compared in full because their signatures didn't rule them out.
  comparison_count: Int,
}

internal spec fn StripeReport.passes(self, box: Int) -> Bool {
  not (@obstacle is some(found) and found.box <= box)
}
