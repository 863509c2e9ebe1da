// Works out what's new in a growth: the records that its grant doesn't hold as strongly.
//
// Listing those exactly can take a box for each gap in what's held, and the gaps in different
// fields multiply. So a growth is only trimmed, and where it matters, a search finds one new
// record.

must only panic explicitly

import ./box { Coordinate, Side, is_inside }
import ./footprint { Footprint, Lock, is_locked, locks_mean_the_same }
import ./record { Record }
import ./region { PrunedRegion, Region }
import ./schema { Schema }

// What a grant holds, in the terms of its table's schema.
pub data Holding { schema: read Schema, held: read Footprint }
  where held.field_count() == schema.universe.size

// A lock for this kind of access would give the grant something at the point.
pub spec fn Holding.is_new(self, point: [Coordinate], is_write: Bool) -> Bool {
  not @held.has(point, is_write) and not @schema.has_spare(point)
}

// The trimmed footprint has only what was asked for, and all of that which is new.
pub spec fn Holding.is_trimmed(self, trimmed: Footprint, asked: Footprint) -> Bool {
  trimmed.field_count() == asked.field_count() and every point: [Coordinate] {
    every for_writing: Bool {
      if trimmed.has(point, for_writing) {
        asked.has(point, for_writing)
      } else {
        not (asked.has(point, for_writing) and @is_new(point, for_writing))
      }
    }
  }
}

// Leaves out much of what's held already. The result has no boxes if nothing is new.
pub fn Holding.trim(self, asked: Footprint) -> Footprint {
  proved require asked.field_count() == @schema.universe.size
  claim @is_trimmed(result, asked)

  proof asked.is_its_regions_everywhere()
  Footprint.of_regions(
    PrunedRegion(@trim_region(asked.reads.region, is_write: false), @schema.universe),
    PrunedRegion(@trim_region(asked.writes.region, is_write: true), @schema.universe),
  )
}

// Cuts each box once, by the latest held box that it overlaps. That's enough to keep a grant that
// asks for a little more each time from piling up boxes in the table.
fn Holding.trim_region(self, asked: Region, is_write: Bool) -> Region {
  proved require asked.field_count == @schema.universe.size
  claim result.field_count == asked.field_count
  claim every point: [Coordinate] {
    if result.has(point) {
      asked.has(point)
    } else {
      not (asked.has(point) and @is_new(point, is_write))
    }
  }

  var trimmed = Region.empty(asked.field_count)
  for number in 0..asked.box_count() {
    invariant every point: [Coordinate] {
      if trimmed.has(point) {
        asked.has(point)
      } else {
        not (asked.has_before(number, point) and @is_new(point, is_write))
      }
    }

    sides = asked.box(number)
    pieces = match @held.last_overlap(sides, is_write) {
      some(hole) => Region.difference(sides, hole)
      none => Region.of_box(sides)
    }

    trimmed.add_all(@pieces_with_new_points(pieces, is_write))
  }

  trimmed
}

fn Holding.pieces_with_new_points(self, pieces: Region, is_write: Bool) -> Region {
  proved require pieces.field_count == @schema.universe.size
  claim result.field_count == pieces.field_count
  claim every point: [Coordinate] {
    if result.has(point) {
      pieces.has(point)
    } else {
      not (pieces.has(point) and @is_new(point, is_write))
    }
  }

  var kept = Region.empty(pieces.field_count)
  for number in 0..pieces.box_count() {
    invariant every point: [Coordinate] {
      if kept.has(point) {
        pieces.has(point)
      } else {
        not (pieces.has_before(number, point) and @is_new(point, is_write))
      }
    }

    piece = Region.of_box(@schema.without_spares(pieces.box(number)) else continue)
    if @new_point(piece, is_write) is not none { kept.add_all(piece) }
  }

  kept
}

pub spec fn Holding.has_all_of(self, footprint: Footprint) -> Bool {
  every point: [Coordinate] {
    every for_writing: Bool {
      not (footprint.has(point, for_writing) and @is_new(point, for_writing))
    }
  }
}

// Returns a point that the footprint has more strongly than the grant, and whether it writes that.
pub fn Holding.new_point_in(self, footprint: Footprint) -> (List<Coordinate>, Bool)? {
  proved require footprint.field_count() == @schema.universe.size
  claim if result is some((point, is_write)) {
    footprint.has(point, is_write) and not @held.has(point, is_write)
  }

  claim if result is none { @has_all_of(footprint) }

  proof footprint.is_its_regions_everywhere()
  if @new_point(footprint.writes.region, is_write: true) is some(point) { return (point, true) }
  (try @new_point(footprint.reads.region, is_write: false), false)
}

// Returns true if the grant doesn't hold the point as strongly as that box of the growth asks.
pub fn Holding.is_new_in(self, growth: Footprint, box: Size, point: [Coordinate]) -> Bool {
  require point.size == @held.field_count()

  not @held.covers(point, growth.is_write(box))
}

// The growth and the other request conflict at the point, and that's new to the growth's grant.
pub spec fn Holding.is_new_conflict(
  self,
  growth: Footprint,
  other: Footprint,
  point: [Coordinate],
) -> Bool {
  (growth.has(point, true) and other.has(point, false) and @is_new(point, true))
    or (growth.has(point, false) and other.has(point, true) and @is_new(point, false))
}

// Returns none if the two conflict only on records that the grant already holds as strongly.
pub fn Holding.new_conflict(self, growth: Footprint, other: Footprint) -> List<Coordinate>? {
  require growth.field_count() == @schema.universe.size
  require other.field_count() == @schema.universe.size
  claim every point: [Coordinate] {
    if result is none { not @is_new_conflict(growth, other, point) }
  }

  claim if result is some(point) {
    (growth.has(point, true) and other.has(point, false) and not @held.has(point, true))
      or (growth.has(point, false) and other.has(point, true) and not @held.has(point, false))
  }

  proof growth.is_its_regions_everywhere()
  @new_shared_point(growth.writes, other.writes, is_write: true)
    else @new_shared_point(growth.writes, other.reads, is_write: true)
    else @new_shared_point(growth.reads, other.writes, is_write: false)
}

// Returns true if the grant had some of what a growth asks for, and no longer has it as strongly.
pub fn Holding.has_lost_some_of(self, asked: Footprint, had: Footprint) -> Bool {
  require asked.field_count() == @schema.universe.size
  require had.field_count() == @schema.universe.size

  // Otherwise the boxes that were made for the growth still have all that's new.
  claim every trimmed: Footprint {
    if not result and Holding { schema: @schema, held: had }.is_trimmed(trimmed, asked) {
      @is_trimmed(trimmed, asked)
    }
  }

  proof had.is_its_regions_everywhere()
  lost = @new_shared_point(asked.writes, had.writes, is_write: true)
    else @new_shared_point(asked.reads, had.writes, is_write: false)
    else @new_shared_point(asked.reads, had.reads, is_write: false)
  lost is not none
}

// What's left to try of a region: its boxes before the end, and pieces of the one after those.
data Walk { region: read Region, end: Size, pieces: Region }

fn Walk.new(region: Region) -> Walk {
  Walk { region, end: region.box_count(), pieces: Region.empty(region.field_count) }
}

spec fn Walk.is_of(self, region: Region) -> Bool {
  identical(@region, region)
    and @end <= region.box_count()
    and @pieces.field_count == region.field_count
    and every point: [Coordinate] {
      if @pieces.has(point) { region.has(point) }
    }
}

spec fn Walk.has(self, point: [Coordinate]) -> Bool {
  @region.has_before(@end, point) or @pieces.has(point)
}

fn Walk.is_over(self) -> Bool { @end == 0 and @pieces.box_count() == 0 }

// Two regions can have an overlap for each pair of their boxes, so those are never listed. A walk
// over either region settles it, and often one is far shorter, as when each of its boxes is held
// whole. So the two take turns.
fn Holding.new_shared_point(
  self,
  mine: PrunedRegion,
  theirs: PrunedRegion,
  is_write: Bool,
) -> List<Coordinate>? {
  proved require mine.region.field_count == @schema.universe.size
    and theirs.region.field_count == mine.region.field_count
  claim if result is some(point) {
    mine.region.has(point) and theirs.region.has(point) and not @held.has(point, is_write)
  }

  claim every point: [Coordinate] {
    if result is none and mine.region.has(point) and theirs.region.has(point) {
      not @is_new(point, is_write)
    }
  }

  var my_walk = Walk(mine.region), their_walk = Walk(theirs.region)
  while not (my_walk.is_over() or their_walk.is_over()) {
    invariant every point: [Coordinate] {
      if mine.region.has(point) and theirs.region.has(point) and @is_new(point, is_write) {
        my_walk.has(point) and their_walk.has(point)
      }
    }

    if @take_step(edit my_walk, theirs, is_write) is some(point) { return point }
    if @take_step(edit their_walk, mine, is_write) is some(point) { return point }
  }

  none
}

// Tries a point that the next piece shares with the other region.
fn Holding.take_step(
  self,
  edit walk: Walk,
  other: PrunedRegion,
  is_write: Bool,
) -> List<Coordinate>? {
  proved require walk.is_of(walk.region) and not walk.is_over()
  proved require walk.region.field_count == @schema.universe.size
    and other.region.field_count == @schema.universe.size
  claim walk.is_of((old walk).region)
  claim if result is some(point) {
    walk.region.has(point) and other.region.has(point) and not @held.has(point, is_write)
  }

  claim every point: [Coordinate] {
    if result is none and (old walk).has(point) and other.region.has(point) {
      walk.has(point) or not @is_new(point, is_write)
    }
  }

  if walk.pieces.box_count() == 0 {
    walk.end -= 1
    walk.pieces = Region.of_box(walk.region.box(walk.end))
  }

  // The shared point is a real record. It's in the last block of categories only if one of the two
  // boxes begins there, and then that one has no spare bits.
  piece = try @next_piece(edit walk.pieces, is_write)
  point = box.shared_point(piece, try other.any_overlap(piece)) else panic("the two overlap")
  if @try_point(point, piece, edit walk.pieces, is_write) { point } else { none }
}

// Returns true if the grant doesn't hold the point. Otherwise it cuts the box that holds the point
// out of the whole piece, and puts the rest among the pieces that are left to try.
inline fn Holding.try_point(
  self,
  point: [Coordinate],
  piece: [Side],
  edit pieces: Region,
  is_write: Bool,
) -> Bool {
  proved require pieces.field_count == @schema.universe.size
    and piece.size == pieces.field_count
    and point.size == piece.size
  claim pieces.field_count == old pieces.field_count
  claim if result {
    not @held.has(point, is_write) and identical(pieces, old pieces)
  }

  claim every other: [Coordinate] {
    was_left = (old pieces).has(other) or is_inside(other, piece)
    if pieces.has(other) { was_left } else { result or not (was_left and @is_new(other, is_write)) }
  }

  hole = @held.last_overlap(point.map(value => value.side()), is_write) else return true
  pieces.add_all(Region.difference(piece, hole))
  false
}

// Takes out the last piece, and returns its records, unless it's plain that none of them is new.
fn Holding.next_piece(self, edit pieces: Region, is_write: Bool) -> List<Side>? {
  proved require pieces.field_count == @schema.universe.size and pieces.box_count() > 0
  claim pieces.field_count == old pieces.field_count
  claim if result is some(piece) { piece.size == pieces.field_count }
  claim every point: [Coordinate] {
    if pieces.has(point) or (result is some(piece) and is_inside(point, piece)) {
      (old pieces).has(point)
    } else {
      not ((old pieces).has(point) and @is_new(point, is_write))
    }
  }

  last = pieces.box_count() - 1
  real = @schema.without_spares(pieces.box(last))
  pieces.truncate(last)
  if @held.has_container(try real, is_write) { none } else { real }
}

// Tries a point of each piece, until one is new or no piece is left.
fn Holding.new_point(self, take pieces: Region, is_write: Bool) -> List<Coordinate>? {
  proved require pieces.field_count == @schema.universe.size
  claim if result is some(point) { (old pieces).has(point) and not @held.has(point, is_write) }
  claim every point: [Coordinate] {
    if result is none and (old pieces).has(point) { not @is_new(point, is_write) }
  }

  while pieces.box_count() > 0 {
    invariant every point: [Coordinate] {
      if pieces.has(point) {
        (old pieces).has(point)
      } else {
        not ((old pieces).has(point) and @is_new(point, is_write))
      }
    }

    piece = @next_piece(edit pieces, is_write) else continue
    point = piece.map(side => side.sample())
    if @try_point(point, piece, edit pieces, is_write) { return point }
  }

  none
}

// The harm, in a caller's terms. If no new conflict is found in a trimmed growth, then the growth
// gives its grant no possible record, or right to write one, that clashes with the other's locks.
pub proof fn Holding.no_new_record_is_shared(
  self,
  had: [Lock],
  more: [Lock],
  asked: Footprint,
  trimmed: Footprint,
  theirs: [Lock],
  other: Footprint,
  record: Record,
) {
  require @held.is_of(had, @schema), asked.is_of(more, @schema), other.is_of(theirs, @schema)
  require @is_trimmed(trimmed, asked), @schema.is_possible(record)
  require every point: [Coordinate] { not @is_new_conflict(trimmed, other, point) }
  claim every for_writing: Bool {
    if is_locked(more, record, for_writing) and is_locked(theirs, record, not for_writing) {
      is_locked(had, record, for_writing)
    }
  }

  point = @schema.point_for(record)
  @schema.has_point_for(record)
  @schema.point_has_no_spare(record, point)
  prove not @is_new_conflict(trimmed, other, point)
  prove every for_writing: Bool {
    @held.has(point, for_writing) == is_locked(had, record, for_writing)
      and asked.has(point, for_writing) == is_locked(more, record, for_writing)
      and other.has(point, for_writing) == is_locked(theirs, record, for_writing)
  } by {
    locks_mean_the_same(had, @schema, record, point, for_writing)
    locks_mean_the_same(more, @schema, record, point, for_writing)
    locks_mean_the_same(theirs, @schema, record, point, for_writing)
  }
}

// The harm, in a caller's terms. Locks whose boxes have nothing new allow no possible record, or
// right to write one, that the grant's didn't.
pub proof fn Holding.no_record_is_gained(
  self,
  had: [Lock],
  named: [Lock],
  footprint: Footprint,
  record: Record,
  for_writing: Bool,
) {
  require @held.is_of(had, @schema), footprint.is_of(named, @schema), @has_all_of(footprint)
  claim if @schema.is_possible(record) and is_locked(named, record, for_writing) {
    is_locked(had, record, for_writing)
  }

  if not @schema.is_possible(record) { return }
  point = @schema.point_for(record)
  @schema.has_point_for(record)
  @schema.point_has_no_spare(record, point)
  locks_mean_the_same(had, @schema, record, point, for_writing)
}
