// An R-tree of boxes. Each node keeps the hull of each of its children, so a search skips any child
// whose hull it misses. Every box also has a stamp, such as its place in a queue, and a search can
// ask for the newest overlap before a given stamp.

import masks
import ./box { Side }
import ./node { Node, NodeId }
import ./placement { Yardstick }
import ./row { Slot, fanout }

// Names a box for as long as it's in the index. After that, the number is used again.
pub type EntryId = u32

pub data Match { entry: EntryId, stamp: Int }

pub type BoxIndex {
  // Every box lies inside this one.
  universe: List<Side>,
  yardstick: Yardstick,
  root: NodeId = 0,
  nodes: List<Node>,
  free_nodes: List<NodeId> = [],
  leaf_of_entry: List<NodeId> = [],
  free_entries: List<EntryId> = [],
}

pub fn BoxIndex.new(universe: [Side]) -> BoxIndex {
  BoxIndex {
    universe: copy universe,
    yardstick: Yardstick(universe),
    nodes: [Node(0, universe.size)],
  }
}

// Of the boxes that overlap this one and are stamped before the limit, finds the newest.
pub fn BoxIndex.newest_overlap(self, box: [Side], limit: Int) -> Match? {
  require box.size == @universe.size

  var best: Match? = none
  @search(@root, box, limit, edit best)
  best
}

// allow(may-not-terminate): each call goes one level down the tree
simd fn BoxIndex.search(self, id: NodeId, box: [Side], limit: Int, edit best: Match?) {
  node = @nodes[id]
  var candidates =
    node.overlapping(masks.bitmask_x16(slot => node.oldest[slot] < limit), box, @universe)

  // Going from the newest child to the oldest lets the first match rule out most of the rest.
  while candidates != 0 {
    slot = node.newest_of(candidates)
    stamp = node.newest[slot]
    if best is some(found) and found.stamp >= stamp { return }
    if node.is_leaf() {
      best = Match { entry: node.children[slot], stamp }
      return
    }

    @search(node.children[slot], box, limit, edit best)
    candidates ^= u16(1) << slot
  }
}

// Adds the stamp of each box that overlaps this one to the list.
pub fn BoxIndex.list_overlaps(self, box: [Side], edit stamps: List<Int>) {
  require box.size == @universe.size

  @list_overlaps_under(@root, box, edit stamps)
}

// allow(may-not-terminate): each call goes one level down the tree
simd fn BoxIndex.list_overlaps_under(self, id: NodeId, box: [Side], edit stamps: List<Int>) {
  node = @nodes[id]
  var candidates = node.overlapping(node.used_slots(), box, @universe)
  while candidates != 0 {
    slot = candidates.trailing_zeros()
    if node.is_leaf() {
      stamps.push(node.newest[slot])
    } else {
      @list_overlaps_under(node.children[slot], box, edit stamps)
    }

    candidates &= candidates - 1
  }
}

// Returns true if the box lies wholly inside one of the index's.
pub fn BoxIndex.has_container(self, box: [Side]) -> Bool {
  require box.size == @universe.size

  @has_container_under(@root, box)
}

// allow(may-not-terminate): each call goes one level down the tree
simd fn BoxIndex.has_container_under(self, id: NodeId, box: [Side]) -> Bool {
  node = @nodes[id]
  var candidates = node.containing(box)
  if node.is_leaf() { return candidates != 0 }
  while candidates != 0 {
    if @has_container_under(node.children[candidates.trailing_zeros()], box) { return true }
    candidates &= candidates - 1
  }

  false
}

// Full nodes are split on the way down, so a split always finds room in the parent.
pub fn BoxIndex.insert(edit self, box: [Side], stamp: Int) -> EntryId {
  require box.size == @universe.size

  if @nodes[@root].size == fanout { @add_level() }
  var id = @root
  while not @nodes[id].is_leaf() {
    var slot = @best_slot(id, @nodes[id].used_slots(), box)
    if @nodes[@nodes[id].children[slot]].size == fanout {
      new_slot = @split_child(id, slot)
      slot = @best_slot(id, (u16(1) << slot) | (u16(1) << new_slot), box)
    }

    @nodes[id].widen(slot, box, stamp)
    id = @nodes[id].children[slot]
  }

  entry = @free_entries.pop() else {
    @leaf_of_entry.push(id)
    u32(@leaf_of_entry.size - 1)
  }

  @leaf_of_entry[entry] = id
  edit leaf = @nodes[id]
  slot = leaf.push(entry)
  leaf.widen(slot, box, stamp)
  entry
}

// A node is freed once it's empty, and isn't merged with another before that.
pub fn BoxIndex.remove(edit self, entry: EntryId) {
  var id = @leaf_of_entry[entry]
  @nodes[id].swap_remove(@nodes[id].slot_of(entry))
  @free_entries.push(entry)
  while @nodes[id].parent is some(parent) {
    slot = @nodes[parent].slot_of(id)
    if @nodes[id].size == 0 {
      @nodes[parent].swap_remove(slot)
      @nodes[id].parent = none
      @free_nodes.push(id)
    } else if not @refit(parent, slot) {
      break
    }

    id = parent
  }

  while not @nodes[@root].is_leaf() and @nodes[@root].size == 1 { @remove_level() }
}

fn BoxIndex.best_slot(self, id: NodeId, choices: u16, box: [Side]) -> Slot {
  @yardstick.best_slot(@nodes[id].rows, @nodes[id].newest, choices, box)
}

// Makes a slot's hull the smallest that holds all that's under it. Returns true if it changed.
fn BoxIndex.refit(edit self, id: NodeId, slot: Slot) -> ignorable Bool {
  @nodes.edit_two(id, @nodes[id].children[slot], (node, child) => node.fit(slot, child))
}

// A node is only freed with all of its slots unused, so they needn't be reset.
fn BoxIndex.add_node(edit self, level: Size) -> NodeId {
  if @free_nodes.pop() is some(id) {
    @nodes[id].level = level
    return id
  }

  @nodes.push(Node(level, @universe.size))
  u32(@nodes.size - 1)
}

// Puts a new root above the old one.
fn BoxIndex.add_level(edit self) {
  old_root = @root
  @root = @add_node(@nodes[old_root].level + 1)
  @nodes[old_root].parent = @root
  slot = @nodes[@root].push(old_root)
  @refit(@root, slot)
}

// Makes the root's only child the root.
fn BoxIndex.remove_level(edit self) {
  old_root = @root
  @root = @nodes[old_root].children[0]
  @nodes[@root].parent = none
  @nodes[old_root].swap_remove(0)
  @free_nodes.push(old_root)
}

// Moves some of a full child's children to a new sibling, and returns the sibling's slot.
fn BoxIndex.split_child(edit self, id: NodeId, slot: Slot) -> Slot {
  full = @nodes[id].children[slot]
  sibling = @add_node(@nodes[full].level)
  leaving = @yardstick.best_split(@nodes[full].rows, @nodes[full].newest)

  // Going backward, a removal only moves a child that stays.
  for from in reverse 0..fanout {
    if ((leaving >> from) & 1) == 0 { continue }
    moved = @nodes[full].children[from]
    @nodes.edit_two(sibling, full, (to, other) => to.push_from(other, from))
    @nodes[full].swap_remove(from)
    if @nodes[full].is_leaf() {
      @leaf_of_entry[moved] = sibling
    } else {
      @nodes[moved].parent = sibling
    }
  }

  new_slot = @nodes[id].push(sibling)
  @nodes[sibling].parent = id
  @refit(id, slot)
  @refit(id, new_slot)
  new_slot
}
