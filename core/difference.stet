// Works out what's new in a growth: the records that its grant doesn't hold as strongly.
//
// Listing those exactly can take a box for each gap in what's held, and the gaps in different
// fields multiply. So a growth is only trimmed, and where it matters, a search finds one new
// record.

must only panic explicitly

import ./box { Coordinate, Side, is_inside }
import ./footprint { Footprint }
import ./region { PrunedRegion, Region }
import ./schema { Schema }

// What a grant holds, in the terms of its table's schema.
pub data Holding { schema: read Schema, held: read Footprint }
  where held.field_count() == schema.universe.size

// A lock for this kind of access would give the grant something at the point.
pub spec fn Holding.is_new(self, point: [Coordinate], is_write: Bool) -> Bool {
  not @held.has(point, is_write) and not @schema.has_spare(point)
}

// The trimmed footprint has only what was asked for, and all of that which is new.
pub spec fn Holding.is_trimmed(self, trimmed: Footprint, asked: Footprint) -> Bool {
  trimmed.field_count() == asked.field_count() and every point: [Coordinate] {
    every for_writing: Bool {
      if trimmed.has(point, for_writing) {
        asked.has(point, for_writing)
      } else {
        not (asked.has(point, for_writing) and @is_new(point, for_writing))
      }
    }
  }
}

// Leaves out much of what's held already. The result has no boxes if nothing is new.
pub fn Holding.trim(self, asked: Footprint) -> Footprint {
  proved require asked.field_count() == @schema.universe.size
  claim @is_trimmed(result, asked)

  Footprint.of_regions(
    PrunedRegion(@trim_region(asked.reads.region, is_write: false), @schema.universe),
    PrunedRegion(@trim_region(asked.writes.region, is_write: true), @schema.universe),
  )
}

// Cuts each box once, by the latest held box that it overlaps. That's enough to keep a grant that
// asks for a little more each time from piling up boxes in the table.
fn Holding.trim_region(self, asked: Region, is_write: Bool) -> Region {
  var trimmed = Region.empty(asked.field_count)
  for number in 0..asked.box_count() {
    sides = asked.box(number)
    pieces = match @held.last_overlap(sides, is_write) {
      some(hole) => Region.difference(sides, hole)
      none => Region.of_box(sides)
    }

    for at in 0..pieces.box_count() {
      piece = @schema.without_spares(pieces.box(at)) else continue
      if @new_point(Region.of_box(piece), is_write) is not none {
        trimmed.add_all(Region.of_box(piece))
      }
    }
  }

  trimmed
}

// Returns true if the grant doesn't hold the point as strongly as that box of the growth asks.
pub fn Holding.is_new_in(self, growth: Footprint, box: Size, point: [Coordinate]) -> Bool {
  if point.size != @held.field_count() { panic("it's another table's point") }
  not @held.covers(point, growth.is_write(box))
}

// The growth and the other request conflict at the point, and that's new to the growth's grant.
pub spec fn Holding.is_new_conflict(
  self,
  growth: Footprint,
  other: Footprint,
  point: [Coordinate],
) -> Bool {
  (growth.has(point, true) and other.has(point, false) and @is_new(point, true))
    or (growth.has(point, false) and other.has(point, true) and @is_new(point, false))
}

// Returns none if the two conflict only on records that the grant already holds as strongly.
pub fn Holding.new_conflict(self, growth: Footprint, other: Footprint) -> List<Coordinate>? {
  require growth.field_count() == @schema.universe.size
  require other.field_count() == @schema.universe.size

  @new_shared_point(growth.writes.region, other.writes.region, is_write: true)
    else @new_shared_point(growth.writes.region, other.reads.region, is_write: true)
    else @new_shared_point(growth.reads.region, other.writes.region, is_write: false)
}

fn Holding.new_shared_point(
  self,
  mine: Region,
  theirs: Region,
  is_write: Bool,
) -> List<Coordinate>? {
  var shared = copy mine
  shared.intersect(theirs, @schema.universe)
  @new_point(shared, is_write)
}

// Tries a point of each piece. If that's held, it cuts out the box that holds it, and tries the
// rest.
fn Holding.new_point(self, take pieces: Region, is_write: Bool) -> List<Coordinate>? {
  while pieces.box_count() > 0 {
    last = pieces.box_count() - 1
    real = @schema.without_spares(pieces.box(last))
    pieces.truncate(last)
    piece = real else continue
    if @held.has_container(piece, is_write) { continue }

    point = piece.map(side => side.sample())
    hole = @held.last_overlap(point.map(value => value.side()), is_write) else return point
    pieces.add_all(Region.difference(piece, hole))
  }

  none
}
