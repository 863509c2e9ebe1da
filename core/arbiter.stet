// Decides who holds locks and who waits.
//
// There's one rule: a request is granted once no earlier request that conflicts with it is left,
// whether that one is granted or waiting. So waiters are indexed just as holders are, nobody is
// overtaken, and waits can't form a circle, since each one is for an earlier request. A grant that
// grows could form one, and verdict.stet refuses that.
//
// That depends only on who is left, so a release does nothing for the waiters but wake those that
// sleep. Whether one has been granted is worked out when somebody asks.
//
// The table is in shards, so that threads seldom wait for each other. A product whose keys all fall
// in one stripe is kept there, and anything else in the center. A request has to look in the
// center, and in each stripe that it has records in. It can do that one shard at a time, because a
// request is in its shard before it gets its number, and earlier requests only ever leave or
// shrink. But a grant that's narrowed moves from its stripe to the center, so a search that may
// have missed it in both places asks the center again.

part growth, narrowing, verdict

import tasks
import ../messages {
  Errand, Horizon, Inspection, Key, Link, Narrowing, Obstacle, Plan, Proposal, Query, StripeId,
  Standing, Ticket, Verdict, center_id, reference_id,
}
import ../predlocks { Locks }
import ./box { Coordinate, is_inside }
import ./circle
import ./cutoff { Cutoff }
import ./difference { Holding }
import ./footprint { Footprint, Lock, is_locked }
import ./product { Product }
import ./record { Record }
import ./rivals { Rivals }
import ./schema { Mismatch, Schema }
import ./scope { Denial, Scope, Setup }
import ./signature { Layout, Probe, every_stripe, stripe_count }

// How many of a request's boxes a stripe is asked about at once.
const boxes_per_query = 32

// Telling a stripe of fewer than this would cost about as much as making them.
const min_reported_comparisons = 4

// One request in this many reviews the table. It's prime, so that if threads take regular turns,
// they all get to.
const review_period = 1009

// A request or a growth that's in the table, granted or not.
pub unique type Place { pub readonly key: Key, pub readonly scope: Scope, pub readonly number: Int }
  cleanup leave(key)

const wrong_table = "a Grant or a Wait has to stay with the LockTable that it came from"

fn leave(key: Key) {
  if not Locks.release(key.ticket.shard, key) { panic(wrong_table) }
}

// Shard.plan is proved to do this, but a proof can't see through the port to it.
pub spec fn is_plan_relayed() -> Bool {
  every Locks.plan(_, locks) returned plan { plan.locks == locks }
}

// Puts a request in line, and says what's in its way.
pub fn enter(locks: [Lock]) -> (Place, Obstacle?) fails Mismatch {
  claim if succeeds and is_plan_relayed() { result.0.scope.locks == locks }

  plan = Locks.plan(reference_id, locks)
  is_setup_shared = plan.is_setup_shared
  (place, obstacle) = follow(plan, locks)
  if place.number % review_period == 0 { review(is_setup_shared) }
  (place, obstacle)
}

// Adjusts the table to how it's being used. This changes no answer.
fn review(is_setup_shared: Bool) {
  if is_setup_shared { Locks.give_own_setup(reference_id) }

  // A request that has records in many stripes has to search each of them. If those are common,
  // it's quicker to keep every new request in the center.
  uses_stripes = Locks.take_wide_count(center_id) < review_period / 8
  if uses_stripes != Locks.uses_stripes(reference_id) {
    Locks.set_uses_stripes(reference_id, uses_stripes)
  }
}

// The Place is built straight after the call that adds the request, so that it's released even if
// the task is stopped.
fn follow(take plan: Plan, locks: [Lock]) -> (Place, Obstacle?) fails Mismatch {
  claim if succeeds and (old plan).locks == locks { result.0.scope.locks == locks }

  // The center is told of every stripe that the request has a record in.
  claim before Locks.add(_, errand) {
    errand.cleared == 0 and every point: [Coordinate] {
      layout = (old plan).setup.layout
      if point.size == layout.field_count and errand.footprint.has(point, false) {
        has_bit(errand.stripes, layout.stripe_of(point))
      }
    }
  }

  described: ProofOnly<List<Lock>> =
    proof_only(if plan.route is :unreduced { locks } else { plan.locks[..] })
  (table_id, setup, route) = plan.into_parts()
  footprint = match take route {
    :to_stripe(stripe, product) => {
      if take_seat(stripe, product) is some(ticket) {
        scope = Scope(setup, :product(product), described)
        return settle(Place { key: Key { table_id, ticket }, scope, number: 0 })
      }

      product.footprint(setup.schema)
    }
    :to_center(product) => product.footprint(setup.schema)
    :unreduced => Footprint(setup.schema, locks)
  }

  errand = Errand {
    stripes: setup.layout.stripes_of_footprint(footprint),
    footprint: Frozen.of(footprint),
  }

  (ticket, inspection) = Locks.add(center_id, errand)
  scope = Scope(setup, :footprint(take errand.footprint), described)
  place = Place { key: Key { table_id, ticket }, scope, number: ticket.serial }
  obstacle = place.explain(look_from_center(place.scope.setup, ticket, inspection))
  (place, obstacle)
}

// Returns none if the stripe turns the request away.
fn take_seat(stripe: StripeId, product: Frozen<Product>) -> Ticket? {
  loop {
    match Locks.admit(stripe, product) {
      :seated(ticket) => return ticket
      :behind(serial) => number_for_another(stripe, serial)
      :turned_away => return none
    }
  }
}

// Does for another thread's arrival what that thread is about to, so that nobody waits for it.
pub fn number_for_another(stripe: StripeId, serial: Int) {
  if Locks.issue_number(center_id, stripe, serial) is some(numbering) {
    Locks.set_number(stripe, serial, numbering)
  }
}

// Gets a number for a request that has just been seated.
fn settle(take place: Place) -> (Place, Obstacle?) {
  claim identical(result.0.scope, (old place).scope)

  ticket = place.key.ticket
  numbering = Locks.issue_number(center_id, ticket.shard, ticket.serial)
  (number, standing) = Locks.settle(ticket.shard, ticket, numbering) else panic(wrong_table)
  place.number = number
  if standing is :granted { return (place, none) }

  obstacle = place.explain(look_from_stripe(place.scope.setup, ticket, number, standing))
  (place, obstacle)
}

pub spec fn was_seen_granted(ticket: Ticket) -> Bool {
  any look(_, asked) returned outcome { asked == ticket and outcome is :granted }
}

// Returns none if the request is granted.
pub fn Place.obstacle(self) -> Obstacle? {
  claim if result is none { was_seen_granted(@key.ticket) }

  if not Locks.has(@key.ticket.shard, @key) { panic(wrong_table) }
  @explain(look(@scope.setup, @key.ticket))
}

// Finds out whether the blocker is waiting too. If that has just left, it looks for another.
fn Place.explain(self, take first: Outcome) -> Obstacle? {
  claim if result is none { (old first) is :granted or was_seen_granted(@key.ticket) }

  var outcome = first
  loop {
    obstacle = match take outcome {
      :blocked(found) => found
      :granted => return none
      :gone => panic(wrong_table)
    }

    if obstacle.is_blocker_waiting is not none { return obstacle }
    decide_blocker(@scope.setup, obstacle)
    theirs = look(@scope.setup, obstacle.blocker)
    if theirs is not :gone {
      return Obstacle { ..obstacle, is_blocker_waiting: theirs is :blocked(_) }
    }

    outcome = look(@scope.setup, @key.ticket)
  }
}

pub fn Place.sample(self, obstacle: Obstacle) -> Record {
  @scope.setup.schema.record_at(obstacle.point)
}

// Sleeps until each blocker in turn has left or changed. If a sleep is cut short, returns what's in
// the way.
pub fn Place.wait_for_turn(self) -> Obstacle? {
  claim if result is none { was_seen_granted(@key.ticket) }

  loop {
    Obstacle { blocker, blocker_revision, .. } = try @obstacle()
    wake = Locks.watch(blocker.shard, blocker) else continue
    has_changed = wake.wait_until(
      forever,
      () => not Locks.is_unchanged(blocker.shard, blocker, blocker_revision),
    )
    if not has_changed { return @obstacle() }
  }
}

type Outcome = granted | blocked(Obstacle) | gone

// Works out how any request stands, and leaves what it learns with the request.
fn look(setup: Setup, ticket: Ticket) -> Outcome {
  if ticket.shard == center_id {
    look_from_center(setup, ticket, Locks.inspect(center_id, ticket) else return :gone)
  } else {
    (number, standing) = Locks.standing(ticket.shard, ticket) else return :gone
    look_from_stripe(setup, ticket, number, standing)
  }
}

fn look_from_stripe(setup: Setup, ticket: Ticket, number: Int, standing: Standing) -> Outcome {
  // A request that was unsure is granted only once each doubt has been looked into.
  claim if result is :granted and standing is :unsure(_, _, _) { Locks.mark_granted called }
  claim before Locks.mark_granted(_, _) {
    standing is :unsure(product, may_wait_here, may_wait_in_center)
      and any Product.footprint(listed, _) returned footprint {
        identical(listed, product)
          and (not may_wait_in_center or was_cleared_in_center(footprint, Cutoff { limit: number }))
          and (not may_wait_here
            or are_cleared(
              setup.layout,
              footprint,
              Cutoff { limit: number },
              u64(1) <<% ticket.shard,
              0,
              footprint.box_count(),
            ))
      }
  }

  :unsure(product, may_wait_here, may_wait_in_center) = standing else return :granted
  footprint = product.footprint(setup.schema)
  var search = Search {
    cutoff: Cutoff { limit: number },
    stripes: u64(may_wait_here) << ticket.shard,
    cleared: 0,
    best: none,
  }

  if may_wait_in_center {
    search.best =
      Locks.search_center(center_id, Query { footprint, cutoff: search.cutoff, probes: [] })
  }

  search.run(setup, footprint)
  search.look_for_moved(footprint)
  if take search.best is some(obstacle) { return :blocked(obstacle) }
  if Locks.mark_granted(ticket.shard, ticket) { :granted } else { :gone }
}

fn look_from_center(setup: Setup, ticket: Ticket, take inspection: Inspection) -> Outcome {
  claim if result is :granted { (old inspection).obstacle is none }
  claim if result is :granted and (old inspection).errand is some(errand) {
    are_cleared(
      setup.layout,
      errand.footprint,
      (old inspection).cutoff,
      errand.stripes,
      errand.cleared,
      errand.footprint.box_count(),
    )
  }

  // The center is told to forget only what has been searched.
  claim before Locks.advance(_, _, _, stripes, cleared) {
    (old inspection).errand is some(errand)
      and are_cleared(
        setup.layout,
        errand.footprint,
        (old inspection).cutoff,
        errand.stripes,
        errand.cleared,
        cleared,
      )
      and every stripe in 0..stripe_count {
        if has_bit(errand.stripes, stripe) and not has_bit(stripes, stripe) {
          was_found_empty(stripe)
        }
      }
  }

  var best = take inspection.obstacle
  if inspection.errand is some(errand) {
    var search = Search {
      cutoff: inspection.cutoff,
      stripes: errand.stripes,
      cleared: errand.cleared,
      best,
    }

    search.run(setup, errand.footprint)
    has_learned = search.cleared > errand.cleared or search.stripes != errand.stripes
    if has_learned
        and not Locks.advance(
          center_id, ticket, inspection.revision, search.stripes, search.cleared,
        ) {
      return :gone
    }

    search.look_for_moved(errand.footprint)
    best = take search.best
  }

  :blocked(best else return :granted)
}

spec fn was_cleared_in_center(footprint: Footprint, cutoff: Cutoff) -> Bool {
  any Locks.search_center(_, query) returned found {
    found is none and identical(query.cutoff, cutoff) and identical(query.footprint, footprint)
  }
}

spec fn was_found_empty(stripe: Int) -> Bool {
  any Locks.search_stripe(id, _) returned report { id == stripe and report.empty_after is not none }
}

// The stripe was asked about the box, in a way that its claims cover, and found nothing in its way.
spec fn was_cleared(
  layout: Layout,
  footprint: Footprint,
  cutoff: Cutoff,
  stripe: Int,
  box: Int,
) -> Bool {
  any Locks.search_stripe(id, query) returned report {
    id == stripe and report.passes(box) and is_asked(query, layout, footprint, cutoff, box)
  }
}

spec fn is_asked(
  query: Query,
  layout: Layout,
  footprint: Footprint,
  cutoff: Cutoff,
  box: Int,
) -> Bool {
  identical(query.cutoff, cutoff)
    and identical(query.footprint, footprint)
    and query.is_in_order()
    and any probe in query.probes {
      probe.box == box
        and layout.is_probe_for(probe, footprint.sides(box), footprint.writes_box(box))
    }
}

spec fn has_record_in(layout: Layout, footprint: Footprint, box: Int, stripe: Int) -> Bool {
  any point: [Coordinate] {
    point.size == layout.field_count
      and is_inside(point, footprint.sides(box))
      and layout.stripe_of(point) == stripe
  }
}

// Each box from start to end is clear in each of the stripes that it has a record in.
spec fn are_cleared(
  layout: Layout,
  footprint: Footprint,
  cutoff: Cutoff,
  stripes: u64,
  start: Int,
  end: Int,
) -> Bool {
  every box in start..end {
    every stripe in 0..stripe_count {
      if has_bit(stripes, stripe) and has_record_in(layout, footprint, box, stripe) {
        was_found_empty(stripe) or was_cleared(layout, footprint, cutoff, stripe, box)
      }
    }
  }
}

// A search of some stripes for what's in a request's way. It drops those that it finds empty.
type Search {
  cutoff: Cutoff,
  stripes: u64,
  cleared: Size,
  best: Obstacle?,
  // One of the stripes has handed a grant over to the center, perhaps since that was asked.
  may_have_missed: Bool = false,
}

// Call this after the stripes have been asked.
fn Search.look_for_moved(edit self, footprint: Footprint) {
  if @best is not none or not @may_have_missed { return }
  @best = Locks.search_center(center_id, Query { footprint, cutoff: @cutoff, probes: [] })
}

spec fn Search.passes(self, box: Int) -> Bool { not (@best is some(best) and best.box <= box) }

// It has kept any obstacle that it had, or found an earlier one, and dropped only empty stripes.
spec fn Search.is_no_better_than(self, earlier: Search) -> Bool {
  identical(@cutoff, earlier.cutoff) and not (earlier.best is some(best) and @passes(best.box))
}

spec fn Search.keeps_stripes(self, earlier: Search) -> Bool {
  every stripe in 0..stripe_count {
    not has_bit(earlier.stripes, stripe) or has_bit(@stripes, stripe) or was_found_empty(stripe)
  }
}

// A waiter is told of the first of its boxes that has a conflict, and the newest request there. So
// a long queue for the same records forms a chain, and a release wakes only the next in line.
fn Search.consider(edit self, take found: Obstacle) {
  claim identical(self, Search { ..old self, best: @best })
  claim not @passes((old found).box) and @is_no_better_than(old self)

  if @best is some(best)
      and (best.box, -best.blocker_number) <= (found.box, -found.blocker_number) {
    return
  }

  @best = found
}

fn Search.run(edit self, setup: Setup, footprint: Footprint) {
  claim @is_no_better_than(old self) and @keeps_stripes(old self)
  claim are_cleared(
    setup.layout,
    footprint,
    @cutoff,
    old @stripes,
    old @cleared,
    if @best is none { footprint.box_count() } else { @cleared },
  )
  claim are_cleared(setup.layout, footprint, @cutoff, old @stripes, old @cleared, @cleared)

  while @stripes != 0 {
    invariant @is_no_better_than(old self) and @keeps_stripes(old self)
    invariant are_cleared(setup.layout, footprint, @cutoff, old @stripes, old @cleared, @cleared)

    end = min(
      @cleared + boxes_per_query,
      if @best is some(best) { best.box + 1 } else { footprint.box_count() },
    )
    if end <= @cleared { return }

    @run_batch(setup.layout, footprint, end)
    if @best is some(best) and best.box < end {
      @cleared = best.box
      return
    }

    @cleared = end
  }
}

// Asks about the boxes from the first that isn't cleared up to the end.
fn Search.run_batch(edit self, layout: Layout, footprint: Footprint, end: Size) {
  require @cleared < end
  claim @cleared == old @cleared and @is_no_better_than(old self) and @keeps_stripes(old self)
  claim every box in @cleared..end {
    every stripe in 0..stripe_count {
      if @passes(box)
          and has_bit(old @stripes, stripe)
          and has_record_in(layout, footprint, box, stripe) {
        was_cleared(layout, footprint, @cutoff, stripe, box)
      }
    }
  }

  var probes = List<Probe>(), left: u64 = 0
  probes.reserve(end - @cleared)
  for box in @cleared..end {
    // The probes are in order, one for each box, which is what a stripe's claims ask of a query.
    invariant probes.size == box - @cleared
    invariant every at, probe in probes {
      probe.box == @cleared + at
        and layout.is_probe_for(probe, footprint.sides(probe.box), footprint.writes_box(probe.box))
    }

    invariant every done in @cleared..box {
      every stripe in 0..stripe_count {
        if has_record_in(layout, footprint, done, stripe) { has_bit(left, stripe) }
      }
    }

    probe = layout.probe(footprint, box)
    left |= probe.stripes
    probes.push(probe)
  }

  query = Query { footprint, cutoff: @cutoff, probes }
  prove every box in @cleared..end { is_asked(query, layout, footprint, @cutoff, box) }

  left &= @stripes
  spec wanted = left
  while left != 0 {
    invariant every box in @cleared..end {
      every stripe in 0..stripe_count {
        if @passes(box) and has_bit(wanted, stripe) and not has_bit(left, stripe) {
          was_cleared(layout, footprint, @cutoff, stripe, box)
        }
      }
    }

    stripe = left.trailing_zeros()
    @ask(stripe, query)
    left &= left - 1
  }
}

fn Search.ask(edit self, stripe: StripeId, query: Query) {
  claim @cleared == old @cleared and @is_no_better_than(old self) and @keeps_stripes(old self)
  claim any Locks.search_stripe(id, asked) returned report {
    id == stripe
      and identical(asked, query)
      and not (report.obstacle is some(found) and @passes(found.box))
  }

  var report = Locks.search_stripe(stripe, query)

  // That arrival may have been given an earlier number than this request. Any after it can't be.
  if report.unnumbered is some(serial) {
    number_for_another(stripe, serial)
    report = Locks.search_stripe(stripe, query)
  }

  if report.comparison_count >= min_reported_comparisons {
    Locks.count_comparisons(stripe, report.comparison_count)
  }

  if report.empty_after is some(arrival_count) {
    Locks.forget_stripe(center_id, stripe, arrival_count)
    @stripes &= ~(u64(1) << stripe)
  }

  if report.has_handed_over { @may_have_missed = true }
  if take report.obstacle is some(found) { @consider(found) }
}
