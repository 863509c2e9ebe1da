// The records that are in all of several regions, which are given one at a time.
//
// Taking each into the result as it comes would go over all the boxes so far each time. So a run of
// regions that are alternatives for the same field, as in "every id but these", is set aside, and
// intersected by halves. That isn't done for the others, since their boxes can multiply, and would
// do so faster without the earlier regions to restrict them.

must only panic explicitly

import ./box { Coordinate, Side }
import ./region { Region }

pub type Conjunction { region: Region, run: List<Region> = [], run_field: Size? = none }
  claim every waiting in @run { waiting.field_count == @region.field_count }

pub spec fn Conjunction.field_count(self) -> Int { @region.field_count }

pub spec fn Conjunction.has(self, point: [Coordinate]) -> Bool {
  @region.has(point) and every waiting in @run { waiting.has(point) }
}

pub fn Conjunction.new(universe: [Side]) -> Conjunction {
  require universe.size > 0
  claim result.field_count() == universe.size
  claim every point: [Coordinate] { result.has(point) == box.is_inside(point, universe) }

  Conjunction { region: Region.of_box(universe) }
}

// Keeps only the records whose value for the field is in the limit.
pub fn Conjunction.restrict(edit self, field: Size, limit: Side) {
  proved require field < @field_count()
  claim @field_count() == (old self).field_count()
  claim every point: [Coordinate] {
    @has(point) == ((old self).has(point) and limit.has(point[field]))
  }

  @region.restrict(field, limit)
}

// Keeps no records.
pub fn Conjunction.clear(edit self) {
  claim @field_count() == (old self).field_count()
  claim every point: [Coordinate] { not @has(point) }

  @region.truncate(0)
}

// Keeps only the records that are in the other region too.
pub fn Conjunction.intersect(edit self, take other: Region, universe: [Side]) {
  proved require other.field_count == @field_count() and universe.size == @field_count()
  claim @field_count() == (old self).field_count()
  claim every point: [Coordinate] {
    @has(point) == ((old self).has(point) and (old other).has(point))
  }

  if other.box_count() <= 1 { return @region.intersect(other, universe) }

  field = other.varying_field()
  if field is none or field != @run_field { @end_run(universe) }
  @run_field = field
  @run.push(other)
}

pub fn Conjunction.into_region(take self, universe: [Side]) -> Region {
  proved require universe.size == @field_count()
  claim result.field_count == universe.size
  claim every point: [Coordinate] { result.has(point) == (old self).has(point) }

  @end_run(universe)
  take @region
}

fn Conjunction.end_run(edit self, universe: [Side]) {
  proved require universe.size == @field_count()
  claim @field_count() == (old self).field_count() and @run.is_empty()
  claim every point: [Coordinate] { @has(point) == (old self).has(point) }

  match replace(edit @run, []) {
    [] => {}
    [only] => @region.intersect(only, universe)
    run => @region.intersect(by_halves(run, universe), universe)
  }
}

// Joining each region's ranges first means that none overlap, so that an intersection has no more
// boxes than its two halves have between them.
// allow(deep-input): each call has half as many regions
fn by_halves(run: [Region], universe: [Side]) -> Region {
  proved require run.size > 0 and every region in run { region.field_count == universe.size }
  claim result.field_count == universe.size
  claim every point: [Coordinate] {
    result.has(point) == every region in run { region.has(point) }
  }

  decreases run.size

  if run.size < 2 { return run[0].joined() }

  var shared = by_halves(run[..run.size / 2], universe)
  shared.intersect(by_halves(run[run.size / 2..], universe), universe)
  shared
}
