// An R-tree of boxes. Each node keeps the hull of each of its children, so a search skips any child
// whose hull it misses. Every box also has a stamp, such as its place in a queue, and a search can
// ask for the newest overlap before a given stamp.

import masks
import ./box { Side }
import ./placement { Yardstick }
import ./row { Row, Slot, fanout }

// Names a box for as long as it's in the index. After that, the number is used again.
pub type EntryId = u32

type NodeId = u32

type Node {
  // The children of a leaf are entries, and their hulls are the boxes themselves.
  is_leaf: Bool,
  size: Size = 0,
  parent: NodeId? = none,
  children: [u32; fanout] = [0; fanout],
  // The range of stamps under each child.
  oldest: [Int; fanout] = [Int.max_value(); fanout],
  newest: [Int; fanout] = [Int.min_value(); fanout],
}

pub data Match { entry: EntryId, stamp: Int }

pub type BoxIndex {
  // Every box lies inside this one.
  universe: List<Side>,
  yardstick: Yardstick,
  root: NodeId = 0,
  nodes: List<Node>,
  // Each node has a row for each field.
  rows: List<Row>,
  free_nodes: List<NodeId> = [],
  leaf_of_entry: List<NodeId> = [],
  free_entries: List<EntryId> = [],
}

pub fn BoxIndex.new(universe: [Side]) -> BoxIndex {
  BoxIndex {
    universe: copy universe,
    yardstick: Yardstick(universe),
    nodes: [Node { is_leaf: true }],
    rows: List.filled(universe.size, Row {}),
  }
}

fn BoxIndex.row(self, node: NodeId, field: Size) -> edit Row {
  @rows[Int(node) * @universe.size + field]
}

fn BoxIndex.rows_of(self, node: NodeId) -> [Row] {
  @rows[Int(node) * @universe.size..(Int(node) + 1) * @universe.size]
}

// Of the boxes that overlap this one and are stamped before the limit, finds the newest.
pub fn BoxIndex.newest_overlap(self, box: [Side], limit: Int) -> Match? {
  require box.size == @universe.size

  var best: Match? = none
  @search(@root, box, limit, edit best)
  best
}

// allow(may-not-terminate): each call goes one level down the tree
simd fn BoxIndex.search(self, id: NodeId, box: [Side], limit: Int, edit best: Match?) {
  node = @nodes[id]
  var candidates = @overlapping(id, masks.bitmask_x16(slot => node.oldest[slot] < limit), box)

  // Going from the newest child to the oldest lets the first match rule out most of the rest.
  while candidates != 0 {
    slot = node.newest_of(candidates)
    stamp = node.newest[slot]
    if best is some(found) and found.stamp >= stamp { return }
    if node.is_leaf {
      best = Match { entry: node.children[slot], stamp }
      return
    }

    @search(node.children[slot], box, limit, edit best)
    candidates ^= u16(1) << slot
  }
}

// Of the slots whose bits are set, returns those whose hulls overlap the box.
inline fn BoxIndex.overlapping(self, id: NodeId, slots: u16, box: [Side]) -> u16 {
  var left = slots
  for field, side in box {
    if left == 0 { break }

    // Whatever the box doesn't restrict is sure to overlap, so those numbers aren't even loaded.
    row = @row(id, field)
    whole = @universe[field]
    if side.low > whole.low {
      left &= masks.bitmask_x16(slot => row.highs[slot] >= side.low)
    }

    if side.high < whole.high {
      left &= masks.bitmask_x16(slot => row.lows[slot] <= side.high)
    }

    if side.bits != whole.bits {
      left &= masks.bitmask_x16(slot => (row.bits[slot] & side.bits) != 0)
    }
  }

  left
}

inline fn Node.used_slots(self) -> u16 { 0xffff >> (fanout - @size) }

inline fn Node.newest_of(self, slots: u16) -> Slot {
  var newest: Slot = slots.trailing_zeros(), rest = slots & (slots - 1)
  while rest != 0 {
    slot = rest.trailing_zeros()
    if @newest[slot] > @newest[newest] { newest = slot }
    rest &= rest - 1
  }

  newest
}

// Adds the stamp of each box that overlaps this one to the list.
pub fn BoxIndex.list_overlaps(self, box: [Side], edit stamps: List<Int>) {
  require box.size == @universe.size

  @list_overlaps_under(@root, box, edit stamps)
}

// allow(may-not-terminate): each call goes one level down the tree
simd fn BoxIndex.list_overlaps_under(self, id: NodeId, box: [Side], edit stamps: List<Int>) {
  node = @nodes[id]
  var candidates = @overlapping(id, node.used_slots(), box)
  while candidates != 0 {
    slot = candidates.trailing_zeros()
    if node.is_leaf {
      stamps.push(node.newest[slot])
    } else {
      @list_overlaps_under(node.children[slot], box, edit stamps)
    }

    candidates &= candidates - 1
  }
}

// Returns true if the box lies wholly inside one of the index's.
pub fn BoxIndex.has_container(self, box: [Side]) -> Bool {
  require box.size == @universe.size

  @has_container_under(@root, box)
}

// allow(may-not-terminate): each call goes one level down the tree
simd fn BoxIndex.has_container_under(self, id: NodeId, box: [Side]) -> Bool {
  node = @nodes[id]
  var candidates = node.used_slots()
  for field, side in box {
    row = @row(id, field)
    candidates &= masks.bitmask_x16(slot => row.lows[slot] <= side.low)
      & masks.bitmask_x16(slot => row.highs[slot] >= side.high)
      & masks.bitmask_x16(slot => (side.bits & ~row.bits[slot]) == 0)
    if candidates == 0 { return false }
  }

  if node.is_leaf { return true }
  while candidates != 0 {
    if @has_container_under(node.children[candidates.trailing_zeros()], box) { return true }
    candidates &= candidates - 1
  }

  false
}

// Full nodes are split on the way down, so a split always finds room in the parent.
pub fn BoxIndex.insert(edit self, box: [Side], stamp: Int) -> EntryId {
  require box.size == @universe.size

  if @nodes[@root].size == fanout { @add_level() }
  var id = @root
  while not @nodes[id].is_leaf {
    var slot = @best_slot(id, @nodes[id].used_slots(), box)
    if @nodes[@nodes[id].children[slot]].size == fanout {
      new_slot = @split_child(id, slot)
      slot = @best_slot(id, (u16(1) << slot) | (u16(1) << new_slot), box)
    }

    @widen(id, slot, box, stamp)
    id = @nodes[id].children[slot]
  }

  entry = @free_entries.pop() else {
    @leaf_of_entry.push(id)
    u32(@leaf_of_entry.size - 1)
  }

  @widen(id, @add_child(id, entry), box, stamp)
  entry
}

// A node is freed once it's empty, and isn't merged with another before that.
pub fn BoxIndex.remove(edit self, entry: EntryId) {
  var id = @leaf_of_entry[entry]
  @remove_child(id, @nodes[id].slot_of(entry))
  @free_entries.push(entry)
  while @nodes[id].parent is some(parent) {
    slot = @nodes[parent].slot_of(id)
    if @nodes[id].size == 0 {
      @remove_child(parent, slot)
      @free_nodes.push(id)
    } else if not @refit(parent, slot) {
      break
    }

    id = parent
  }

  while not @nodes[@root].is_leaf and @nodes[@root].size == 1 { @remove_level() }
}

// An unused slot may still hold an old child, but those all come after the ones in use.
fn Node.slot_of(self, child: u32) -> Slot {
  masks.bitmask_x16(slot => @children[slot] == child).trailing_zeros()
}

fn BoxIndex.best_slot(self, id: NodeId, choices: u16, box: [Side]) -> Slot {
  @yardstick.best_slot(@rows_of(id), @nodes[id].newest, choices, box)
}

// Makes a slot's hull take in the box.
fn BoxIndex.widen(edit self, id: NodeId, slot: Slot, box: [Side], stamp: Int) {
  for field, side in box { @row(id, field).widen(slot, side) }

  edit node = @nodes[id]
  node.oldest[slot] = min(node.oldest[slot], stamp)
  node.newest[slot] = max(node.newest[slot], stamp)
}

// Makes a slot's hull the smallest that holds all that's under it. Returns true if it changed.
simd fn BoxIndex.refit(edit self, id: NodeId, slot: Slot) -> ignorable Bool {
  child = @nodes[id].children[slot]
  var oldest = Int.max_value(), newest = Int.min_value()
  for below in 0..fanout {
    oldest = min(oldest, @nodes[child].oldest[below])
    newest = max(newest, @nodes[child].newest[below])
  }

  var has_changed = oldest != @nodes[id].oldest[slot] or newest != @nodes[id].newest[slot]
  @nodes[id].oldest[slot] = oldest
  @nodes[id].newest[slot] = newest
  for field in 0..@universe.size {
    hull = @row(child, field).hull()
    edit row = @row(id, field)
    has_changed |= not row.holds(slot, hull)
    row.set(slot, hull)
  }

  has_changed
}

// A node is only freed with all of its slots unused, so its rows needn't be reset.
fn BoxIndex.add_node(edit self, is_leaf: Bool) -> NodeId {
  if @free_nodes.pop() is some(id) {
    @nodes[id] = Node { is_leaf }
    return id
  }

  @nodes.push(Node { is_leaf })
  @rows.grow_by(@universe.size, Row {})
  u32(@nodes.size - 1)
}

// Returns the child's slot, whose hull is still empty.
fn BoxIndex.add_child(edit self, id: NodeId, child: u32) -> Slot {
  slot: Slot = @nodes[id].size
  @nodes[id].children[slot] = child
  @nodes[id].size += 1
  if @nodes[id].is_leaf { @leaf_of_entry[child] = id } else { @nodes[child].parent = id }
  slot
}

// Moves the node's last child into the gap.
fn BoxIndex.remove_child(edit self, id: NodeId, slot: Slot) {
  last: Slot = @nodes[id].size - 1
  for field in 0..@universe.size { @row(id, field).swap_remove(slot, last) }

  edit node = @nodes[id]
  node.children[slot] = node.children[last]
  node.oldest[slot] = node.oldest[last]
  node.newest[slot] = node.newest[last]
  node.oldest[last] = Int.max_value()
  node.newest[last] = Int.min_value()
  node.size = last
}

// Puts a new root above the old one.
fn BoxIndex.add_level(edit self) {
  old_root = @root
  @root = @add_node(is_leaf: false)
  @refit(@root, @add_child(@root, old_root))
}

// Makes the root's only child the root.
fn BoxIndex.remove_level(edit self) {
  old_root = @root
  @root = @nodes[old_root].children[0]
  @nodes[@root].parent = none
  @remove_child(old_root, 0)
  @free_nodes.push(old_root)
}

// Moves some of a full child's children to a new sibling, and returns the sibling's slot.
fn BoxIndex.split_child(edit self, id: NodeId, slot: Slot) -> Slot {
  full = @nodes[id].children[slot]
  sibling = @add_node(@nodes[full].is_leaf)
  leaving = @yardstick.best_split(@rows_of(full), @nodes[full].newest)

  // Going backward, a removal only moves a child that stays.
  for from in reverse 0..fanout {
    if ((leaving >> from) & 1) == 0 { continue }
    to = @add_child(sibling, @nodes[full].children[from])
    for field in 0..@universe.size {
      side = @row(full, field).side(from)
      @row(sibling, field).set(to, side)
    }

    @nodes[sibling].oldest[to] = @nodes[full].oldest[from]
    @nodes[sibling].newest[to] = @nodes[full].newest[from]
    @remove_child(full, from)
  }

  new_slot = @add_child(id, sibling)
  @refit(id, slot)
  @refit(id, new_slot)
  new_slot
}
