// Decides who holds locks and who waits.
//
// There's one rule: a request is granted once no earlier request that conflicts with it is left,
// whether that one is granted or waiting. So waiters are indexed just as holders are, nobody is
// overtaken, and waits can't form a circle, since each one is for an earlier request. A grant that
// grows could form one, and verdict.stet refuses that.
//
// That depends only on who is left, so a release does nothing for the waiters but wake those that
// sleep. Whether one has been granted is worked out when somebody asks.
//
// The table is in shards, so that threads seldom wait for each other. A product whose keys all fall
// in one stripe is kept there, and anything else in the center. A request has to look in the
// center, and in each stripe that it has records in. It can do that one shard at a time, because a
// request is in its shard before it gets its number, and earlier requests only ever leave or
// shrink. But a grant that's narrowed moves from its stripe to the center, so a search that may
// have missed it in both places asks the center again.
//
// This file applies the rule. arrival.stet puts a request in line, and place.stet has it wait
// there.

part arrival, growth, narrowing, place, verdict

import tasks
import ../messages {
  Errand, Horizon, Inspection, Key, Link, Narrowing, Obstacle, Plan, Proposal, Query, StripeId,
  Standing, Ticket, Verdict, center_id, reference_id,
}
import ../predlocks { Locks }
import ./box { Coordinate }
import ./circle
import ./cutoff { Cutoff }
import ./difference { Holding }
import ./footprint { Footprint, Lock, is_locked }
import ./product { Product }
import ./record { Record }
import ./review
import ./rivals { Rivals }
import ./schema { Mismatch, Schema }
import ./scope { Denial, Scope, Setup }
import ./signature { every_stripe, stripe_count }
import ./stripe_search { Search, are_cleared, was_found_empty }

type Outcome = granted | blocked(Obstacle) | gone

// Works out how any request stands, and leaves what it learns with the request.
fn look(setup: Setup, ticket: Ticket) -> Outcome {
  if ticket.shard == center_id {
    look_from_center(setup, ticket, Locks.inspect(center_id, ticket) else return :gone)
  } else {
    (number, standing) = Locks.standing(ticket.shard, ticket) else return :gone
    look_from_stripe(setup, ticket, number, standing)
  }
}

fn look_from_stripe(setup: Setup, ticket: Ticket, number: Int, standing: Standing) -> Outcome {
  // A request that was unsure is granted only once each doubt has been looked into.
  claim if result is :granted and standing is :unsure(_, _, _) { Locks.mark_granted called }
  claim before Locks.mark_granted(_, _) {
    standing is :unsure(product, may_wait_here, may_wait_in_center)
      and any Product.footprint(listed, _) returned footprint {
        identical(listed, product)
          and (not may_wait_in_center or was_cleared_in_center(footprint, Cutoff { limit: number }))
          and (not may_wait_here
            or are_cleared(
              setup.layout,
              footprint,
              Cutoff { limit: number },
              u64(1) <<% ticket.shard,
              0,
              footprint.box_count(),
            ))
      }
  }

  :unsure(product, may_wait_here, may_wait_in_center) = standing else return :granted
  footprint = product.footprint(setup.schema)
  var search = Search {
    cutoff: Cutoff { limit: number },
    stripes: u64(may_wait_here) << ticket.shard,
    cleared: 0,
    best: none,
  }

  if may_wait_in_center {
    search.best =
      Locks.search_center(center_id, Query { footprint, cutoff: search.cutoff, probes: [] })
  }

  search.run(setup, footprint)
  search.look_for_moved(footprint)
  if take search.best is some(obstacle) { return :blocked(obstacle) }
  if Locks.mark_granted(ticket.shard, ticket) { :granted } else { :gone }
}

fn look_from_center(setup: Setup, ticket: Ticket, take inspection: Inspection) -> Outcome {
  claim if result is :granted { (old inspection).obstacle is none }
  claim if result is :granted and (old inspection).errand is some(errand) {
    are_cleared(
      setup.layout,
      errand.footprint,
      (old inspection).cutoff,
      errand.stripes,
      errand.cleared,
      errand.footprint.box_count(),
    )
  }

  // The center is told to forget only what has been searched.
  claim before Locks.advance(_, _, _, stripes, cleared) {
    (old inspection).errand is some(errand)
      and are_cleared(
        setup.layout,
        errand.footprint,
        (old inspection).cutoff,
        errand.stripes,
        errand.cleared,
        cleared,
      )
      and every stripe in 0..stripe_count {
        if has_bit(errand.stripes, stripe) and not has_bit(stripes, stripe) {
          was_found_empty(stripe)
        }
      }
  }

  var best = take inspection.obstacle
  if inspection.errand is some(errand) {
    var search = Search {
      cutoff: inspection.cutoff,
      stripes: errand.stripes,
      cleared: errand.cleared,
      best,
    }

    search.run(setup, errand.footprint)
    has_learned = search.cleared > errand.cleared or search.stripes != errand.stripes
    if has_learned
        and not Locks.advance(
          center_id, ticket, inspection.revision, search.stripes, search.cleared,
        ) {
      return :gone
    }

    search.look_for_moved(errand.footprint)
    best = take search.best
  }

  :blocked(best else return :granted)
}

spec fn was_cleared_in_center(footprint: Footprint, cutoff: Cutoff) -> Bool {
  any Locks.search_center(_, query) returned found {
    found is none and identical(query.cutoff, cutoff) and identical(query.footprint, footprint)
  }
}
