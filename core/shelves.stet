// The boxes of some requests, in R-trees. Each is stamped with its request's number.

import ../messages { Seat }
import ./box { Side }
import ./box_index { BoxIndex, EntryId }
import ./footprint { Footprint }

// One box of a request.
pub data Part { seat: Seat, box: Size }

// The boxes for one kind of access.
type Shelf { index: BoxIndex, part_of_entry: List<Part> = [] }

// What's kept for a seat. The footprint is none while that's free.
type Filed { footprint: Frozen<Footprint>? = none, entries: List<EntryId> = [] }

pub type Shelves {
  // These are apart so that a reader is never compared with other readers.
  readers: Shelf,
  writers: Shelf,
  seats: List<Filed> = [],
}

pub fn Shelves.new(universe: [Side]) -> Shelves {
  shelf = Shelf { index: BoxIndex(universe) }
  Shelves { readers: shelf, writers: shelf }
}

pub fn Shelves.footprint(self, seat: Seat) -> read Footprint {
  @seats[seat].footprint else panic("the seat is taken")
}

// The seat has to be free.
pub fn Shelves.add(edit self, seat: Seat, number: Int, take footprint: Frozen<Footprint>) {
  @seats.grow_to(Int(seat) + 1, Filed {})
  for box in 0..footprint.box_count() {
    edit shelf = if footprint.is_write(box) { @writers } else { @readers }
    entry = shelf.index.insert(footprint.box(box), number)
    shelf.part_of_entry.grow_to(Int(entry) + 1, Part { seat, box })
    shelf.part_of_entry[entry] = Part { seat, box }
    @seats[seat].entries.push(entry)
  }

  @seats[seat].footprint = footprint
}

// Does nothing if the seat is free.
pub fn Shelves.remove(edit self, seat: Seat) {
  edit filed = @seats.get(seat) else return
  footprint = filed.footprint.take() else return
  while filed.entries.pop() is some(entry) {
    edit shelf = if footprint.is_write(filed.entries.size) { @writers } else { @readers }
    shelf.index.remove(entry)
  }
}

// Of the parts of requests before the limit that conflict with the box, finds the newest.
pub fn Shelves.newest_conflict(self, sides: [Side], is_write: Bool, limit: Int) -> Part? {
  writer = @writers.index.newest_overlap(sides, limit)
  reader = if is_write { @readers.index.newest_overlap(sides, limit) } else { none }
  if reader is some(found) and not (writer is some(rival) and rival.stamp >= found.stamp) {
    @readers.part_of_entry[found.entry]
  } else {
    @writers.part_of_entry[(try writer).entry]
  }
}
