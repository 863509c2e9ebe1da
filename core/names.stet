// A list of distinct names, in which a name's number is found quickly. A request looks up some
// twenty of them, so a short name takes one slot of a perfect hash table, and is compared as two
// words.
//
// The names are hashed into small groups, and each group has a seed that sends its names to slots
// of their own. The hash has no secret, so names could be chosen to collide. A group for which no
// seed works goes in a Map, which keeps every lookup short.

const max_short = 16
const max_leading = 8

// A name's first and last bytes, and its size. That's all there is to a short name.
data Sketch { head: u64, tail: u64, size: u8 }

// A free slot's size is one that no sketch has.
const free = 255

data Slot { head: u64 = 0, tail: u64 = 0, size: u8 = free, number: u32 = 0 }

fn Slot.sketch(self) -> Sketch { Sketch { head: @head, tail: @tail, size: @size } }

pub type Names {
  pub readonly list: ProofOnly<List<Text>>,
  seeds: List<u8>,
  slots: List<Slot>,
  overflow: Map<Text, Size> = Map(),
  // The sketches of the first few names, in order.
  leading: List<Sketch>,
  // The names lie end to end. The last start is where they end.
  text: Text,
  starts: List<Size>,
} where seeds.size > 0 and slots.size > 0 and starts.size > 0
  claim @starts.size == @list.size + 1 and @leading.size <= @list.size
  claim every number, name in @list {
    @starts[number] <= @starts[number + 1] <= @text.size
      and @text.bytes[@starts[number]..@starts[number + 1]] == name.bytes
  }
  claim every number, sketch in @leading { sketch.is_of(@list[number]) }
  claim every slot in @slots {
    slot.size == free or (slot.number < @list.size and slot.sketch().is_of(@list[slot.number]))
  }
  claim every name, number in @overflow { number < @list.size and @list[number] == name }

pub data Repeated { name: Text }

pub fn Names.new(list: [Text]) -> Names fails Repeated {
  claim if succeeds { result.list == list }

  var text = "", starts: List<Size> = [0]
  text.reserve(list.sum(name => name.size))
  starts.reserve(list.size)
  for done, name in list {
    invariant starts.size == done + 1 and starts[done] == text.size

    text.add(name)
    starts.push(text.size)
  }

  var names = Names {
    list: proof_only(list),
    seeds: List.filled(list.size / 2 + 1, u8(0)),
    slots: List.filled(list.size + list.size / 8 + 4, Slot {}),
    leading: list.first_items(max_leading).map(name => Sketch(name)),
    text,
    starts,
  }

  // A repeated name has the same hash both times, so its group is one of those left over.
  for number in names.place_all().sorted() {
    if names.overflow.put(list[number], number) is not none { fail Repeated { name: list[number] } }
  }

  names
}

// Returns the numbers of the names that didn't get a slot.
fn Names.place_all(edit self) -> List<Size> {
  claim @list == old @list

  var sizes = List.filled(@seeds.size, 0)
  for number in 0..@count() { sizes[@group_at(number)] += 1 }

  // The largest groups go first, while there's the most room.
  var order = List<Size>.filled_by(@count(), number => number), left_over = List<Size>(), start = 0
  order.sort_by_int(number => @group_at(number) - sizes[@group_at(number)] * sizes.size)
  while start < order.size {
    group = @group_at(order[start])
    members = order[start..start + sizes[group]]
    if not @find_seed(group, members) { left_over.extend(members) }
    start += members.size
  }

  left_over
}

fn Names.find_seed(edit self, group: Size, members: [Size]) -> Bool {
  for seed in 0..256 {
    if @place(u8(seed), members) {
      @seeds[group] = u8(seed)
      return true
    }
  }

  false
}

// Returns false, and changes nothing, unless the seed gives every member a free slot.
fn Names.place(edit self, seed: u8, members: [Size]) -> Bool {
  for done, number in members {
    sketch = Sketch(@name(number))
    slot = @slot_of(sketch, seed)
    if @slots[slot] != Slot {} or number > u32.max_value() {
      for placed in members[..done] { @slots[@slot_of(Sketch(@name(placed)), seed)] = Slot {} }
      return false
    }

    @slots[slot] = Slot {
      head: sketch.head,
      tail: sketch.tail,
      size: sketch.size,
      number: u32(number),
    }
  }

  true
}

pub fn Names.count(self) -> Size { @starts.size - 1 }

pub fn Names.name(self, number: Size) -> Str {
  claim number < @list.size and result == @list[number]

  @text[@starts[number]..@starts[number + 1]]
}

fn Names.bytes_of(self, number: Size) -> [u8] { @text.bytes[@starts[number]..@starts[number + 1]] }

pub inline fn Names.find(self, name: Str) -> Size? {
  claim if result is some(number) { number < @list.size and @list[number] == name }

  claim never panics

  sketch = Sketch(name)
  slot = @slots[@slot_of(sketch, @seeds[@group_of(sketch)])]
  if (slot.head == sketch.head) & (slot.tail == sketch.tail) & (slot.size == sketch.size) {
    if name.size <= max_short or @bytes_of(slot.number) == name.bytes { return slot.number }
  }

  @overflow.get(name)
}

// This is quicker than find where there are few names and the processor can guess which is next, as
// with fields, since it goes ahead on its guess without waiting for a hash.
pub inline fn Names.find_predictable(self, name: Str) -> Size? {
  claim if result is some(number) { number < @list.size and @list[number] == name }
  claim never panics

  if name.size <= max_short {
    sketch = Sketch(name)
    for number, known in @leading {
      if known == sketch { return number }
    }
  }

  @find(name)
}

fn Names.group_at(self, number: Size) -> Size { @group_of(Sketch(@name(number))) }

inline fn Names.group_of(self, sketch: Sketch) -> Size {
  Int(sketch.hash().mul_high(u64(@seeds.size)))
}

inline fn Names.slot_of(self, sketch: Sketch, seed: u8) -> Size {
  mixed = (sketch.hash().rotate_left(32) ^ (u64(seed) *% golden)) *% golden
  Int(mixed.mul_high(u64(@slots.size)))
}

// Multiplying by these spreads a word's bits upward.
const golden: u64 = 0x9e37_79b9_7f4a_7c15
const odd: u64 = 0xd6e8_feb8_6659_fd93

inline fn Sketch.hash(self) -> u64 {
  start = (@head *% golden) +% (u64(@size) *% odd)
  (start.rotate_left(29) ^ @tail) *% odd
}

spec fn Sketch.is_of(self, name: [u8]) -> Bool {
  opaque

  if @size != min(name.size, max_short + 1) { return false }
  if @size >= 8 {
    return @head == name.load_le64(0) and @tail == name.load_le64(name.size - 8)
  }

  if @size >= 4 {
    return @head == name.load_le32(0) and @tail == name.load_le32(name.size - 4)
  }

  @size == 0 or (@head == Int(name[0]) * 256 + name[@size / 2] and @tail == name[@size - 1])
}

proof fn sketch_tells_short_names_apart(sketch: Sketch, a: [u8], b: [u8]) {
  about sketch.is_of(a), sketch.is_of(b)
  claim if sketch.is_of(a) and sketch.is_of(b) and a.size <= max_short { a == b }
}

inline fn Sketch.new(name: [u8]) -> Sketch {
  claim result.is_of(name) and result.size != free

  size = u8(min(name.size, max_short + 1))
  if size >= 8 {
    return Sketch { head: name.load_le64(0), tail: name.load_le64(name.size - 8), size }
  }

  if size >= 4 {
    return Sketch { head: name.load_le32(0), tail: name.load_le32(name.size - 4), size }
  }

  if size == 0 { return Sketch { head: 0, tail: 0, size } }
  Sketch { head: (u64(name[0]) << 8) | u64(name[size / 2]), tail: name[size - 1], size }
}
