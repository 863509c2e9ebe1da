// Asks the stripes what's in a request's way, one stripe and a few boxes at a time.

part proofs/stripe_search

import ../messages { Obstacle, Query, StripeId, center_id }
import ../predlocks { Locks }
import ./arbiter { number_for_another }
import ./box { Coordinate, is_inside }
import ./cutoff { Cutoff }
import ./footprint { Footprint }
import ./scope { Setup }
import ./signature { Layout, Probe, stripe_count }

// How many of a request's boxes a stripe is asked about at once.
const boxes_per_query = 32

// Telling a stripe of fewer than this would cost about as much as making them.
const min_reported_comparisons = 4

// A search of some stripes for what's in a request's way. It drops those that it finds empty.
pub data Search {
  cutoff: Cutoff,
  stripes: u64,
  cleared: Size,
  best: Obstacle?,
  // One of the stripes has handed a grant over to the center, perhaps since that was asked.
  may_have_missed: Bool = false,
}

// Call this after the stripes have been asked.
pub fn Search.look_for_moved(edit self, footprint: Footprint) {
  if @best is not none or not @may_have_missed { return }
  @best = Locks.search_center(center_id, Query { footprint, cutoff: @cutoff, probes: [] })
}

// A waiter is told of the first of its boxes that has a conflict, and the newest request there. So
// a long queue for the same records forms a chain, and a release wakes only the next in line.
fn Search.consider(edit self, take found: Obstacle) {
  claim identical(self, Search { ..old self, best: @best })
  claim not @passes((old found).box) and @is_no_better_than(old self)

  if @best is some(best)
      and (best.box, -best.blocker_number) <= (found.box, -found.blocker_number) {
    return
  }

  @best = found
}

pub fn Search.run(edit self, setup: Setup, footprint: Footprint) {
  claim @is_no_better_than(old self) and @keeps_stripes(old self)
  claim are_cleared(
    setup.layout,
    footprint,
    @cutoff,
    old @stripes,
    old @cleared,
    if @best is none { footprint.box_count() } else { @cleared },
  )
  claim are_cleared(setup.layout, footprint, @cutoff, old @stripes, old @cleared, @cleared)

  while @stripes != 0 {
    invariant @is_no_better_than(old self) and @keeps_stripes(old self)
    invariant are_cleared(setup.layout, footprint, @cutoff, old @stripes, old @cleared, @cleared)

    end = min(
      @cleared + boxes_per_query,
      if @best is some(best) { best.box + 1 } else { footprint.box_count() },
    )
    if end <= @cleared { return }

    @run_batch(setup.layout, footprint, end)
    if @best is some(best) and best.box < end {
      @cleared = best.box
      return
    }

    @cleared = end
  }
}

// Asks about the boxes from the first that isn't cleared up to the end.
fn Search.run_batch(edit self, layout: Layout, footprint: Footprint, end: Size) {
  require @cleared < end
  claim @cleared == old @cleared and @is_no_better_than(old self) and @keeps_stripes(old self)
  claim every box in @cleared..end {
    every stripe in 0..stripe_count {
      if @passes(box)
          and has_bit(old @stripes, stripe)
          and has_record_in(layout, footprint, box, stripe) {
        was_cleared(layout, footprint, @cutoff, stripe, box)
      }
    }
  }

  var probes = List<Probe>(), left: u64 = 0
  probes.reserve(end - @cleared)
  for box in @cleared..end {
    // The probes are in order, one for each box, which is what a stripe's claims ask of a query.
    invariant probes.size == box - @cleared

    // Each was made for its own box.
    invariant every at, probe in probes {
      probe.box == @cleared + at
        and layout.is_probe_for(probe, footprint.sides(probe.box), footprint.writes_box(probe.box))
    }

    invariant every done in @cleared..box {
      every stripe in 0..stripe_count {
        if has_record_in(layout, footprint, done, stripe) { has_bit(left, stripe) }
      }
    }

    probe = layout.probe(footprint, box)
    left |= probe.stripes
    probes.push(probe)
  }

  query = Query { footprint, cutoff: @cutoff, probes }
  prove every box in @cleared..end { is_asked(query, layout, footprint, @cutoff, box) }

  left &= @stripes
  spec wanted = left
  while left != 0 {
    invariant every box in @cleared..end {
      every stripe in 0..stripe_count {
        if @passes(box) and has_bit(wanted, stripe) and not has_bit(left, stripe) {
          was_cleared(layout, footprint, @cutoff, stripe, box)
        }
      }
    }

    stripe = left.trailing_zeros()
    @ask(stripe, query)
    left &= left - 1
  }
}

fn Search.ask(edit self, stripe: StripeId, query: Query) {
  claim @cleared == old @cleared and @is_no_better_than(old self) and @keeps_stripes(old self)
  claim any Locks.search_stripe(id, asked) returned report {
    id == stripe
      and identical(asked, query)
      and not (report.obstacle is some(found) and @passes(found.box))
  }

  var report = Locks.search_stripe(stripe, query)

  // That arrival may have been given an earlier number than this request. Any after it can't be.
  if report.unnumbered is some(serial) {
    number_for_another(stripe, serial)
    report = Locks.search_stripe(stripe, query)
  }

  if report.comparison_count >= min_reported_comparisons {
    Locks.count_comparisons(stripe, report.comparison_count)
  }

  if report.empty_after is some(arrival_count) {
    Locks.forget_stripe(center_id, stripe, arrival_count)
    @stripes &= ~(u64(1) << stripe)
  }

  if report.has_handed_over { @may_have_missed = true }
  if take report.obstacle is some(found) { @consider(found) }
}
