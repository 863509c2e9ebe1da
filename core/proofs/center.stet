// What always holds of the center, and why a request with no blocker there has no conflict there.

part of center

spec fn Center.is_shelved_right(self, seat: Int) -> Bool {
  number = @requests.get(seat)?.number else return @request(seat) is none
  number < @next_number
    and @request(seat) is some((shelved, footprint))
    and shelved == number
    and footprint.box_count() == @requests[seat].box_count
}

// Two boxes overlap, and at least one of them is written.
spec fn do_clash(footprint: Footprint, box: Int, sides: [Side], is_write: Bool) -> Bool {
  (is_write or footprint.writes_box(box)) and do_overlap(footprint.sides(box), sides)
}

// No request remembers being clear of a box that conflicts with this one.
spec fn Center.has_made_way_for(self, sides: [Side], is_write: Bool) -> Bool {
  every seat in 0..@requests.size {
    every box in 0..@requests[seat].cleared {
      not (@request(seat) is some((_, footprint)) and do_clash(footprint, box, sides, is_write))
    }
  }
}

// That's so of each box before the end, unless the request in the seat has all of it already.
spec fn Center.is_ready_for(self, seat: Int, footprint: Footprint, end: Int) -> Bool {
  every box in 0..end {
    (sides, is_write) = (footprint.sides(box), footprint.writes_box(box))
    @has_made_way_for(sides, is_write)
      or (@request(seat) is some((_, had)) and had.has_box(sides, is_write))
  }
}

// The requests are the same, and each may have forgotten some of its last search.
spec fn Center.remembers_less_than(self, earlier: Center) -> Bool {
  identical(self, Center { ..earlier, requests: @requests })
    and @has_same_requests(earlier)
    and every seat, request in @requests { request.cleared <= earlier.requests[seat].cleared }
}

spec fn is_blocked_by(
  shelves: Shelves,
  footprint: Footprint,
  cutoff: Cutoff,
  box: Int,
  blocker: Blocker,
) -> Bool {
  0 <= box < footprint.box_count()
    and blocker.ticket.shard == center_id
    and shelves.is_in_the_way(
      blocker.ticket.seat,
      blocker.box,
      footprint.sides(box),
      footprint.writes_box(box),
      cutoff,
    )
}

// What a request remembers of its last search is still true. Its blocker's number is never given
// out again, and nor is a revision, so nothing later in that seat can be mistaken for it.
spec fn Center.knows_its_way(self, seat: Int) -> Bool {
  request = @requests.get(seat) else return true
  (number, footprint) = @request(seat) else return true
  cutoff = request.stage.cutoff(number)
  request.cleared <= footprint.box_count()
    and (every box in 0..request.cleared { is_clear(@shelves, footprint, cutoff, box) })
    and if request.blocker is some(known) {
      known.ticket.serial < number
        and known.revision <= @last_revision
        and (@request(known.ticket.seat)?.0 != known.ticket.serial
          or @requests.get(known.ticket.seat)?.revision != known.revision
          or is_blocked_by(@shelves, footprint, cutoff, request.cleared, known))
    } else {
      true
    }
}

// Giving the request in a seat new boxes, once the center is ready for them, leaves any other's
// cleared boxes clear.
proof fn Center.stays_clear(
  self,
  later: Shelves,
  seat: Int,
  footprint: Footprint,
  other: Int,
  mine: Footprint,
  cutoff: Cutoff,
  box: Int,
) {
  require @is_ready_for(seat, footprint, footprint.box_count())
  require 0 <= other < @requests.size and 0 <= box < @requests[other].cleared
  require @request(other) is some((_, kept)) and identical(kept, mine),
    is_clear(@shelves, mine, cutoff, box)
  require later.request(seat) is some((number, given))
    and identical(given, footprint)
    and (@request(seat) is none or @request(seat)?.0 == number)
  require every rest: Int {
    rest == seat or identical(later.request(rest), @request(rest))
  }

  claim is_clear(later, mine, cutoff, box)

  (sides, is_write) = (mine.sides(box), mine.writes_box(box))
  prove every theirs: Int {
    not later.is_in_the_way(seat, theirs, sides, is_write, cutoff)
  } by {
    if later.is_in_the_way(seat, theirs, sides, is_write, cutoff) {
      prove do_clash(mine, box, footprint.sides(theirs), footprint.writes_box(theirs))
      prove not @has_made_way_for(footprint.sides(theirs), footprint.writes_box(theirs))
      point = point_in_both(footprint.sides(theirs), sides)
      prove is_inside(point, footprint.sides(theirs)) and is_inside(point, sides)
      @shelves.point_is_in_the_way(seat, sides, is_write, cutoff, point)
    }
  }
}

spec fn Center.has_same_requests(self, earlier: Center) -> Bool {
  identical(@shelves, earlier.shelves)
    and @requests.size == earlier.requests.size
    and every seat, request in @requests {
      request.number == earlier.requests[seat].number
        and request.revision == earlier.requests[seat].revision
        and identical(request.errand, earlier.requests[seat].errand)
        and identical(request.stage, earlier.requests[seat].stage)
    }
}

// The harm, in a caller's terms. If the center finds nothing in my way, then no possible record is
// both mine and an earlier request's there, unless we both only read it or I've excused that one.
pub proof fn Center.no_record_is_shared(
  self,
  schema: Schema,
  mine: [Lock],
  footprint: Footprint,
  cutoff: Cutoff,
  theirs: [Lock],
  seat: Seat,
  record: Record,
) {
  require footprint.is_of(mine, schema), @is_right_answer(none, footprint, cutoff)
  require @request(seat) is some((earlier, other))
    and cutoff.admits(earlier)
    and other.is_of(theirs, schema)
  require schema.is_possible(record)
  claim not (is_locked(mine, record, for_writing: true)
    and is_locked(theirs, record, for_writing: false))
  claim not (is_locked(mine, record, for_writing: false)
    and is_locked(theirs, record, for_writing: true))

  point = schema.point_for(record)
  schema.has_point_for(record)
  prove every for_writing: Bool {
    footprint.has(point, for_writing) == is_locked(mine, record, for_writing)
      and @request(seat) is some((_, other))
      and other.has(point, for_writing) == is_locked(theirs, record, for_writing)
  } by {
    locks_mean_the_same(mine, schema, record, point, for_writing)
    locks_mean_the_same(theirs, schema, record, point, for_writing)
  }

  prove not @blocks_at(seat, footprint, cutoff, point)
}
