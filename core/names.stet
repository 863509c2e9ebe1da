// A list of distinct names, in which a name's number is found quickly. A request looks up some
// twenty of them, so this is built for short ones, which it compares as two words.

// The hash has no secret, so names could be chosen to collide. Those that find this many slots
// taken go in a Map, which keeps every lookup short.
const max_probes = 8

// A name's first and last bytes. Along with its size, that's all of a name of up to 16.
data Ends { head: u64, tail: u64 }

data Entry { ends: Ends, start: Size }

pub type Names {
  // The names lie end to end. There's one more entry than names, which marks the end of the last.
  text: Text,
  entries: List<Entry>,
  // Each holds a name's number plus one, or 0 if it's free.
  slots: List<u32>,
  overflow: Map<Text, Size> = Map(),
}

pub data Repeated { name: Text }

pub fn Names.new(list: [Text]) -> Names fails Repeated {
  var names = Names { text: "", entries: [], slots: List.filled(list.size * 2 + 32, u32(0)) }
  names.text.reserve(list.sum(name => name.size))
  names.entries.reserve(list.size + 1)
  names.entries.push(Entry { ends: ends_of(""), start: 0 })
  for name in list {
    if names.find(name) is not none { fail Repeated { name } }
    names.add(name)
  }

  names
}

fn Names.add(edit self, name: Str) {
  number = @count()
  ends = ends_of(name)
  @entries[number].ends = ends
  @text.add(name)
  @entries.push(Entry { ends, start: @text.size })

  first = @first_slot(ends, name.size)
  for slot in first..first + max_probes {
    if @slots[slot] != 0 { continue }
    @slots[slot] = u32.of(number + 1) else break
    return
  }

  @overflow[name] = number
}

pub fn Names.count(self) -> Size { @entries.size - 1 }

pub fn Names.name(self, number: Size) -> Str {
  @text[@entries[number].start..@entries[number + 1].start]
}

pub inline fn Names.find(self, name: Str) -> Size? {
  ends = ends_of(name)
  first = @first_slot(ends, name.size)
  for slot in first..first + max_probes {
    next = Int(@slots[slot])
    if next == 0 { break }
    entry = @entries[next - 1]
    if entry.ends == ends and @entries[next].start - entry.start == name.size {
      if name.size <= 16 or @name(next - 1) == name { return next - 1 }
    }
  }

  @overflow.get(name)
}

inline fn Names.first_slot(self, ends: Ends, size: Size) -> Size {
  head = (ends.head +% u64(size)) *% 0x9e37_79b9_7f4a_7c15
  hash = (head.rotate_left(29) ^ ends.tail) *% 0xd6e8_feb8_6659_fd93
  Int(hash.mul_high(u64(@slots.size - max_probes)))
}

inline fn ends_of(name: [u8]) -> Ends {
  size = name.size
  if size >= 8 {
    return Ends { head: name.load_le64(0), tail: name.load_le64(size - 8) }
  }

  if size >= 4 {
    return Ends { head: name.load_le32(0), tail: name.load_le32(size - 4) }
  }

  if size == 0 { return Ends { head: 0, tail: 0 } }
  Ends { head: (u64(name[0]) << 8) | u64(name[size / 2]), tail: name[size - 1] }
}
