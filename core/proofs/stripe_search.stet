// What it means for a search to have asked the stripes about a request's boxes.

part of stripe_search

pub spec fn was_found_empty(stripe: Int) -> Bool {
  any Locks.search_stripe(id, _) returned report { id == stripe and report.empty_after is not none }
}

// The stripe was asked about the box, in a way that its claims cover, and found nothing in its way.
spec fn was_cleared(
  layout: Layout,
  footprint: Footprint,
  cutoff: Cutoff,
  stripe: Int,
  box: Int,
) -> Bool {
  any Locks.search_stripe(id, query) returned report {
    id == stripe and report.passes(box) and is_asked(query, layout, footprint, cutoff, box)
  }
}

spec fn is_asked(
  query: Query,
  layout: Layout,
  footprint: Footprint,
  cutoff: Cutoff,
  box: Int,
) -> Bool {
  identical(query.cutoff, cutoff)
    and identical(query.footprint, footprint)
    and query.is_in_order()
    and any probe in query.probes {
      probe.box == box
        and layout.is_probe_for(probe, footprint.sides(box), footprint.writes_box(box))
    }
}

spec fn has_record_in(layout: Layout, footprint: Footprint, box: Int, stripe: Int) -> Bool {
  any point: [Coordinate] {
    point.size == layout.field_count
      and is_inside(point, footprint.sides(box))
      and layout.stripe_of(point) == stripe
  }
}

// Each box from start to end is clear in each of the stripes that it has a record in.
pub spec fn are_cleared(
  layout: Layout,
  footprint: Footprint,
  cutoff: Cutoff,
  stripes: u64,
  start: Int,
  end: Int,
) -> Bool {
  every box in start..end {
    every stripe in 0..stripe_count {
      if has_bit(stripes, stripe) and has_record_in(layout, footprint, box, stripe) {
        was_found_empty(stripe) or was_cleared(layout, footprint, cutoff, stripe, box)
      }
    }
  }
}

spec fn Search.passes(self, box: Int) -> Bool { not (@best is some(best) and best.box <= box) }

// It has kept any obstacle that it had, or found an earlier one, and dropped only empty stripes.
spec fn Search.is_no_better_than(self, earlier: Search) -> Bool {
  identical(@cutoff, earlier.cutoff) and not (earlier.best is some(best) and @passes(best.box))
}

spec fn Search.keeps_stripes(self, earlier: Search) -> Bool {
  every stripe in 0..stripe_count {
    not has_bit(earlier.stripes, stripe) or has_bit(@stripes, stripe) or was_found_empty(stripe)
  }
}
