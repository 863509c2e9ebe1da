// The geometry of boxes. A box is a slice with one Side for each field of a record, and a point is
// a slice with one Coordinate for each. A box covers a point if every side has its coordinate.

must only panic explicitly

pub type Bit = Int where 0 <= it < 64

// One field's value. A number is its own position, with bit 0. Categories are counted off in blocks
// of 64, so the 70th has position 1 and bit 5. That way a side is three words for either kind of
// field, however many categories there are.
pub data Coordinate { position: Int, bit: Bit }

pub fn Coordinate.of_category(number: Size) -> Coordinate {
  Coordinate { position: number / 64, bit: number % 64 }
}

// The coordinates whose position is from low to high, inclusive, and whose bit is set in bits. It's
// never empty, so neither is a box.
pub data Side { low: Int, high: Int, bits: u64 } where low <= high and bits != 0

// The side that has this coordinate alone.
pub fn Coordinate.side(self) -> Side {
  claim every value: Coordinate { result.has(value) == (value == self) }

  Side { low: @position, high: @position, bits: u64(1) << @bit }
}

pub fn Side.has(self, value: Coordinate) -> Bool {
  @low <= value.position <= @high and ((@bits >> value.bit) & 1) == 1
}

// Returns the coordinates that both sides have, or none if there aren't any.
pub fn Side.intersection(self, other: Side) -> Side? {
  claim every value: Coordinate {
    (result is some(shared) and shared.has(value)) == (@has(value) and other.has(value))
  }

  low = max(@low, other.low)
  high = min(@high, other.high)
  bits = @bits & other.bits
  if low <= high and bits != 0 { Side { low, high, bits } } else { none }
}

// The smallest side that has the coordinates of both.
pub fn Side.hull(self, other: Side) -> Side {
  Side { low: min(@low, other.low), high: max(@high, other.high), bits: @bits | other.bits }
}

// Returns the coordinates that either side has, if ranges that touch or sets in the same block make
// one side of them.
pub fn Side.union(self, other: Side) -> Side? {
  claim if result is some(joined) {
    every value: Coordinate { joined.has(value) == (@has(value) or other.has(value)) }
  }

  is_same_range = @low == other.low and @high == other.high
  has_gap = i128(max(@low, other.low)) > i128(min(@high, other.high)) + 1
  if is_same_range or (@bits == other.bits and not has_gap) { @hull(other) } else { none }
}

// Returns sides that don't overlap, and have just the coordinates that this one lacks.
pub fn Side.complement(self) -> List<Side> {
  claim every value: Coordinate {
    (any side in result { side.has(value) }) == not @has(value)
  }

  var sides = List<Side>()
  if @high < Int.max_value() {
    sides.push(Side { low: @high + 1, high: Int.max_value(), bits: u64.max_value() })
  }

  if ~@bits != 0 { sides.push(Side { low: @low, high: @high, bits: ~@bits }) }
  if @low > Int.min_value() {
    sides.push(Side { low: Int.min_value(), high: @low - 1, bits: u64.max_value() })
  }

  sides
}

// Picks a coordinate. It's the one nearest to zero, so that an unbounded field reads well.
pub fn Side.sample(self) -> Coordinate {
  claim @has(result)

  Coordinate { position: 0.clamp(@low, @high), bit: @bits.trailing_zeros() }
}

pub spec fn is_inside(point: [Coordinate], box: [Side]) -> Bool {
  point.size == box.size and every field in 0..box.size { box[field].has(point[field]) }
}

pub spec fn Side.meets(self, other: Side) -> Bool {
  @low <= other.high and other.low <= @high and (@bits & other.bits) != 0
}

pub spec fn do_overlap(a: [Side], b: [Side]) -> Bool {
  a.size == b.size and every field in 0..a.size { a[field].meets(b[field]) }
}

pub proof fn shared_point_is_overlap(point: [Coordinate], a: [Side], b: [Side]) {
  about is_inside(point, a), do_overlap(a, b)
  claim if is_inside(point, a) and is_inside(point, b) { do_overlap(a, b) }
}

pub spec fn point_in_both(a: [Side], b: [Side]) -> [Coordinate] {
  claim if do_overlap(a, b) { is_inside(result, a) and is_inside(result, b) }

  range_list(0, min(a.size, b.size))
    .map(field => (a[field].intersection(b[field]) else a[field]).sample())
}

pub fn covers(box: [Side], point: [Coordinate]) -> Bool {
  require box.size == point.size
  claim result == is_inside(point, box)

  for field, side in box {
    if not side.has(point[field]) { return false }
  }

  true
}

pub fn contains(outer: [Side], inner: [Side]) -> Bool {
  require outer.size == inner.size
  claim every point: [Coordinate] {
    if result and is_inside(point, inner) { is_inside(point, outer) }
  }

  every field in 0..outer.size { outer[field].hull(inner[field]) == outer[field] }
}

// Returns a point that both boxes cover, or none if there isn't one.
pub fn shared_point(a: [Side], b: [Side]) -> List<Coordinate>? {
  require a.size == b.size
  claim (result is not none) == do_overlap(a, b)
  claim if result is some(point) { is_inside(point, a) and is_inside(point, b) }
  claim if result is none {
    every point: [Coordinate] { not (is_inside(point, a) and is_inside(point, b)) }
  }

  var point = List<Coordinate>()
  for field, side in a { point.push((try side.intersection(b[field])).sample()) }
  point
}

// Orders boxes by position, and puts each before any that lies inside it.
pub fn goes_before(a: [Side], b: [Side]) -> Bool {
  require a.size == b.size

  for field, mine in a {
    theirs = b[field]
    if mine == theirs { continue }
    return (mine.low, theirs.high, theirs.bits) < (theirs.low, mine.high, mine.bits)
  }

  false
}
