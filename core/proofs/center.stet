// What always holds of the center, and why a request with no blocker there has no conflict there.

part of center

spec fn Center.is_shelved_right(self, seat: Int) -> Bool {
  number = @requests.get(seat)?.number else return @request(seat) is none
  number < @next_number
    and @request(seat) is some((shelved, footprint))
    and shelved == number
    and footprint.box_count() == @requests[seat].box_count
}

// No request within the cutoff conflicts with this box of the footprint.
spec fn is_clear(shelves: Shelves, footprint: Footprint, cutoff: Cutoff, box: Int) -> Bool {
  every seat: Int {
    every theirs: Int {
      not shelves.is_in_the_way(
        seat,
        theirs,
        footprint.sides(box),
        footprint.writes_box(box),
        cutoff,
      )
    }
  }
}

spec fn is_blocked_by(
  shelves: Shelves,
  footprint: Footprint,
  cutoff: Cutoff,
  box: Int,
  blocker: Blocker,
) -> Bool {
  0 <= box < footprint.box_count()
    and blocker.ticket.shard == center_id
    and shelves.is_in_the_way(
      blocker.ticket.seat,
      blocker.box,
      footprint.sides(box),
      footprint.writes_box(box),
      cutoff,
    )
}

// What a request remembers of its last search is still true. Its blocker's number is never given
// out again, so a newcomer in that seat can't be mistaken for it.
spec fn Center.knows_its_way(self, seat: Int) -> Bool {
  request = @requests.get(seat) else return true
  (number, footprint) = @request(seat) else return true
  cutoff = request.stage.cutoff(number)
  request.cleared <= footprint.box_count()
    and (every box in 0..request.cleared { is_clear(@shelves, footprint, cutoff, box) })
    and if request.blocker is some(known) {
      known.ticket.serial < number
        and (@request(known.ticket.seat)?.0 != known.ticket.serial
          or is_blocked_by(@shelves, footprint, cutoff, request.cleared, known))
    } else {
      true
    }
}

spec fn Center.has_same_requests(self, earlier: Center) -> Bool {
  identical(@shelves, earlier.shelves)
    and @requests.size == earlier.requests.size
    and every seat, request in @requests {
      request.number == earlier.requests[seat].number
        and identical(request.errand, earlier.requests[seat].errand)
        and identical(request.stage, earlier.requests[seat].stage)
    }
}

// The harm, in a caller's terms. If the center finds nothing in my way, then no possible record is
// both mine and an earlier request's there, unless we both only read it or I've excused that one.
pub proof fn Center.no_record_is_shared(
  self,
  schema: Schema,
  mine: [Lock],
  footprint: Footprint,
  cutoff: Cutoff,
  theirs: [Lock],
  seat: Seat,
  record: Record,
) {
  require footprint.is_of(mine, schema), @is_right_answer(none, footprint, cutoff)
  require @request(seat) is some((earlier, other))
    and cutoff.admits(earlier)
    and other.is_of(theirs, schema)
  require schema.is_possible(record)
  claim not (is_locked(mine, record, for_writing: true)
    and is_locked(theirs, record, for_writing: false))
  claim not (is_locked(mine, record, for_writing: false)
    and is_locked(theirs, record, for_writing: true))

  point = schema.point_for(record)
  schema.has_point_for(record)
  prove every for_writing: Bool {
    footprint.has(point, for_writing) == is_locked(mine, record, for_writing)
      and @request(seat) is some((_, other))
      and other.has(point, for_writing) == is_locked(theirs, record, for_writing)
  } by {
    locks_mean_the_same(mine, schema, record, point, for_writing)
    locks_mean_the_same(theirs, schema, record, point, for_writing)
  }

  prove not @blocks_at(seat, footprint, cutoff, point)
}
