// The boxes of some requests, in R-trees. Each is stamped with its request's number.

must only panic explicitly

import ../messages { Seat }
import ./box { Coordinate, Side, do_overlap, is_inside, shared_point_is_overlap }
import ./box_index { BoxIndex, EntryId, Match }
import ./cutoff { Cutoff }
import ./footprint { Footprint }
import ./notes { ExcusedSlots, IndexSweep }

// One box of a request.
pub data Part { seat: Seat, box: Size }

// The boxes for one kind of access.
type Shelf { index: BoxIndex, part_of_entry: List<Part> = [] }

// What's kept for a seat. The footprint is none while that's free.
type Filed { footprint: Frozen<Footprint>? = none, number: Int = 0, entries: List<EntryId> = [] }

pub type Shelves {
  pub readonly field_count: Size,
  // These are apart so that a reader is never compared with other readers.
  readers: Shelf,
  writers: Shelf,
  seats: List<Filed> = [],
}
  claim @readers.is_for(@field_count) and @writers.is_for(@field_count)
  claim every filed in @seats {
    if filed.footprint is some(footprint) {
      filed.entries.size == footprint.box_count() and footprint.field_count() == @field_count
    } else {
      filed.entries.is_empty()
    }
  }
  claim @readers.agrees_with(@seats, false) and @writers.agrees_with(@seats, true)

spec fn Shelf.is_for(self, field_count: Int) -> Bool {
  @index.field_count == field_count and @index.is_tidy()
}

// The shelf has just the seats' entries for its kind of access, and knows whose each is.
spec fn Shelf.agrees_with(self, seats: [Filed], is_write: Bool) -> Bool {
  (every seat in 0..seats.size {
    every box in 0..seats[seat].entries.size { @has_part(seats, is_write, seat, box) }
  }) and every entry: EntryId { @is_owned(seats, is_write, entry) }
}

spec fn Shelf.has_part(self, seats: [Filed], is_write: Bool, seat: Int, box: Int) -> Bool {
  filed = seats.get(seat) else return false
  footprint = filed.footprint else return false
  entry = filed.entries.get(box) else return false
  footprint.writes_box(box) != is_write
    or (@index.item(entry) is some(item)
      and item.box == footprint.sides(box)
      and item.stamp == filed.number
      and @part_of_entry.get(entry) is some(part)
      and part.seat == seat
      and part.box == box)
}

spec fn Shelf.is_owned(self, seats: [Filed], is_write: Bool, entry: EntryId) -> Bool {
  @index.item(entry) is none
    or (@part_of_entry.get(entry) is some(part)
      and seats.get(part.seat) is some(filed)
      and filed.entries.get(part.box) == entry
      and filed.footprint is some(footprint)
      and footprint.writes_box(part.box) == is_write)
}

// The number and footprint of the request in a seat.
pub spec fn Shelves.request(self, seat: Int) -> (Int, Footprint)? {
  filed = try @seats.get(seat)
  footprint: Footprint = try filed.footprint
  (filed.number, footprint)
}

// The box of the request in the seat came within the cutoff, and conflicts with the given one.
pub spec fn Shelves.is_in_the_way(
  self,
  seat: Int,
  box: Int,
  sides: [Side],
  is_write: Bool,
  cutoff: Cutoff,
) -> Bool {
  @request(seat) is some((number, footprint))
    and cutoff.admits(number)
    and 0 <= box < footprint.box_count()
    and (is_write or footprint.writes_box(box))
    and do_overlap(footprint.sides(box), sides)
}

// No request within the cutoff conflicts with this box of the footprint.
pub spec fn is_clear(shelves: Shelves, footprint: Footprint, cutoff: Cutoff, box: Int) -> Bool {
  every seat: Int {
    every theirs: Int {
      not shelves.is_in_the_way(
        seat,
        theirs,
        footprint.sides(box),
        footprint.writes_box(box),
        cutoff,
      )
    }
  }
}

pub proof fn Shelves.point_is_in_the_way(
  self,
  seat: Int,
  sides: [Side],
  is_write: Bool,
  cutoff: Cutoff,
  point: [Coordinate],
) {
  require is_inside(point, sides)
  require @request(seat) is some((number, footprint))
    and cutoff.admits(number)
    and footprint.has(point, not is_write)
  claim any box: Int { @is_in_the_way(seat, box, sides, is_write, cutoff) }
}

pub fn Shelves.new(universe: [Side]) -> Shelves {
  claim result.field_count == universe.size and every seat: Int { result.request(seat) is none }

  shelf = Shelf { index: BoxIndex(universe) }
  Shelves { field_count: universe.size, readers: shelf, writers: shelf }
}

pub fn Shelves.footprint(self, seat: Seat) -> read Footprint {
  proved require @request(seat) is not none
  claim @request(seat) is some((_, footprint)) and identical(footprint, result)
  claim result.field_count() == @field_count

  @seats[seat].footprint else never
}

pub fn Shelves.shared_footprint(self, seat: Seat) -> Frozen<Footprint> {
  proved require @request(seat) is not none

  @seats[seat].footprint else never
}

// The most boxes that there have been on each shelf, added together.
pub fn Shelves.most_boxes(self) -> Int { @readers.part_of_entry.size + @writers.part_of_entry.size }

pub fn Shelves.add(edit self, seat: Seat, number: Int, take footprint: Frozen<Footprint>) {
  proved require @request(seat) is none and footprint.field_count() == @field_count
  claim @field_count == old @field_count
  claim @request(seat) is some((given, kept)) and given == number and identical(kept, old footprint)
  claim every other: Int {
    other == seat or identical(@request(other), (old self).request(other))
  }

  @seats.grow_to(Int(seat) + 1, Filed {})
  @seats[seat].number = number
  @seats[seat].footprint = footprint
  spec start = @seats
  for box in 0..footprint.box_count() {
    invariant differ_only_in_entries(@seats, start, seat) and @seats[seat].entries.size == box
    invariant @readers.agrees_with(@seats, false) and @writers.agrees_with(@seats, true)

    if footprint.is_write(box) {
      @writers.file(edit @seats, Part { seat, box }, footprint)
    } else {
      @readers.file(edit @seats, Part { seat, box }, footprint)
    }
  }
}

spec fn differ_only_in_entries(seats: [Filed], earlier: [Filed], seat: Int) -> Bool {
  0 <= seat < seats.size
    and seats.size == earlier.size
    and identical(seats[seat].footprint, earlier[seat].footprint)
    and seats[seat].number == earlier[seat].number
    and every other in 0..seats.size { other == seat or identical(seats[other], earlier[other]) }
}

inline fn Shelf.file(edit self, edit seats: List<Filed>, part: Part, footprint: Footprint) {
  proved require part.seat < seats.size
    and seats[part.seat].footprint is some(kept)
    and identical(kept, footprint)
  proved require seats[part.seat].entries.size == part.box
    and part.box < footprint.box_count()
    and @is_for(footprint.field_count())
  proved require @agrees_with(seats, footprint.writes_box(part.box))
  claim @agrees_with(seats, footprint.writes_box(part.box)) and @is_for(footprint.field_count())
  claim differ_only_in_entries(seats, old seats, part.seat)
    and seats[part.seat].entries.size == part.box + 1
  claim every box in 0..part.box {
    seats[part.seat].entries[box] == (old seats)[part.seat].entries[box]
  }

  entry = @index.insert(footprint.box(part.box), seats[part.seat].number)
  @part_of_entry.grow_to(Int(entry) + 1, part)
  @part_of_entry[entry] = part
  seats[part.seat].entries.push(entry)
}

// Does nothing if the seat is free.
pub fn Shelves.remove(edit self, seat: Seat) {
  claim @field_count == old @field_count and @request(seat) is none
  claim every other: Int {
    other == seat or identical(@request(other), (old self).request(other))
  }

  if seat >= @seats.size { return }
  footprint = @seats[seat].footprint else return
  while @seats[seat].entries.last() is some(entry) {
    invariant differ_only_in_entries(@seats, old @seats, seat)
    invariant @readers.agrees_with(@seats, false) and @writers.agrees_with(@seats, true)

    box = @seats[seat].entries.size - 1
    if footprint.is_write(box) {
      @writers.index.remove(entry)
    } else {
      @readers.index.remove(entry)
    }

    _ = @seats[seat].entries.pop()
  }

  @seats[seat].footprint = none
}

// Of the parts of requests within the cutoff that conflict with the box, finds the newest.
pub fn Shelves.newest_conflict(self, sides: [Side], is_write: Bool, cutoff: Cutoff) -> Part? {
  require sides.size == @field_count
  claim if result is some(part) { @is_in_the_way(part.seat, part.box, sides, is_write, cutoff) }
  claim every seat: Int {
    every box: Int {
      if @is_in_the_way(seat, box, sides, is_write, cutoff) { result is not none }
    }
  }

  writer = @writers.index.newest_overlap(sides, cutoff)
  reader = if is_write { @readers.index.newest_overlap(sides, cutoff) } else { none }

  if reader is some(found) and not (writer is some(rival) and rival.stamp >= found.stamp) {
    @readers.part_of_entry[found.entry]
  } else {
    entry = (try writer).entry
    @writers.part_of_entry[entry]
  }
}

// Of the footprint's boxes from start on, returns the first that a request within the cutoff
// conflicts with, or else their count. It looks at each box that the cutoff excuses only once.
pub fn Shelves.first_blocked_box(self, footprint: Footprint, start: Size, cutoff: Cutoff) -> Size {
  proved require footprint.field_count() == @field_count and start <= footprint.box_count()
  claim start <= result <= footprint.box_count()
  claim every box in start..result { is_clear(self, footprint, cutoff, box) }

  var in_writers = ExcusedSlots(), in_readers = ExcusedSlots()
  for number in start..footprint.box_count() {
    invariant @writers.index.is_rightly_excused(in_writers, cutoff)
      and @readers.index.is_rightly_excused(in_readers, cutoff)
    invariant every box in start..number { is_clear(self, footprint, cutoff, box) }

    sides = footprint.box(number)
    if @writers.index.any_overlap_in_query(sides, cutoff, edit in_writers) is not none {
      return number
    }

    if footprint.is_write(number)
        and @readers.index.any_overlap_in_query(sides, cutoff, edit in_readers) is not none {
      return number
    }
  }

  footprint.box_count()
}

// Lists every part that conflicts with the box.
pub fn Shelves.conflicts(self, sides: [Side], is_write: Bool) -> List<Part> {
  require sides.size == @field_count
  claim every part in result { @request(part.seat) is not none }
  claim every seat: Seat {
    every box: Size {
      if @request(seat) is some((_, footprint))
          and box < footprint.box_count()
          and (is_write or footprint.writes_box(box))
          and do_overlap(footprint.sides(box), sides) {
        result.has(Part { seat, box })
      }
    }
  }

  var found = List<Match>()
  @writers.index.list_overlaps(sides, edit found)
  written = found.map(each => @writers.part_of_entry[each.entry])
  if not is_write { return written }

  @readers.index.list_overlaps(sides, edit found)
  written + found.map(each => @readers.part_of_entry[each.entry])
}

// What a sweep remembers of both shelves.
pub data ShelvesSweep { readers: IndexSweep = IndexSweep(), writers: IndexSweep = IndexSweep() }

pub fn ShelvesSweep.for_one_box() -> ShelvesSweep {
  ShelvesSweep { readers: IndexSweep.for_one_box(), writers: IndexSweep.for_one_box() }
}

pub inline fn ShelvesSweep.start_query(edit self, cutoff: Cutoff) {
  @readers.start_query(cutoff)
  @writers.start_query(cutoff)
}

// Lists the parts of requests within the query's cutoff that conflict with the box, apart from
// those that the sweep has listed.
pub fn Shelves.sweep(
  self,
  sides: [Side],
  is_write: Bool,
  cutoff: Cutoff,
  edit notes: ShelvesSweep,
) -> List<Part> {
  require sides.size == @field_count
  claim every part in result { @is_in_the_way(part.seat, part.box, sides, is_write, cutoff) }

  var parts = List<Part>()
  for entry in @writers.index.sweep(sides, cutoff, edit notes.writers) {
    parts.push(@writers.part_of_entry[entry])
  }

  if not is_write { return parts }
  for entry in @readers.index.sweep(sides, cutoff, edit notes.readers) {
    parts.push(@readers.part_of_entry[entry])
  }

  parts
}
