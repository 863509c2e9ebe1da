// Adding and removing boxes, which keeps each hull right and the tree balanced.

part of box_index

// Full nodes are split on the way down, so a split always finds room in the parent.
pub fn BoxIndex.insert(edit self, box: [Side], stamp: Int) -> EntryId {
  require box.size == @field_count
  proved require @is_tidy()
  claim @is_tidy()
  claim @field_count == old @field_count and (old self).item(result) is none
  claim @item(result) is some(item) and item.box == box and item.stamp == stamp
  claim every other: Int { other == result or @item(other) == (old self).item(other) }

  if @nodes[@root].size == fanout { @add_level() }
  var id = @root
  while not @nodes[id].is_leaf() {
    // Each hull is widened before the one below it, so the tree is right at every step.
    invariant @is_tidy() and @has_same_items(old self) and @has_room_for(id, box, stamp)

    id = @descend(id, box, stamp)
  }

  @add_entry(id, box, stamp)
}

// Picks the child that the box should go under, and makes room for it there.
fn BoxIndex.descend(edit self, id: NodeId, box: [Side], stamp: Int) -> NodeId {
  proved require box.size == @field_count and @has_room_for(id, box, stamp) and @nodes[id].level > 0
  proved require @is_tidy()
  claim @is_tidy()
  claim @has_same_items(old self) and @has_room_for(result, box, stamp)

  var slot = @best_slot(id, @nodes[id].used_slots(), box)
  if @nodes[@nodes[id].children[slot]].size == fanout {
    new_slot = @split_child(id, slot)
    prove @is_expected(id, box, stamp)
    slot = @best_slot(id, (u16(1) << slot) | (u16(1) << new_slot), box)
  }

  @widen(id, slot, box, stamp)
  @nodes[id].children[slot]
}

fn BoxIndex.widen(edit self, id: NodeId, slot: Slot, box: [Side], stamp: Int) {
  proved require box.size == @field_count and @is_branch(id, slot) and @is_expected(id, box, stamp)
  claim @differs_only_in(old self, id, slot)
  claim @holds(id, slot, box, stamp)

  @nodes[id].widen(slot, box, stamp)
  prove every axis in -1..@field_count {
    @nodes[id].span(slot, axis).contains((old self).nodes[id].span(slot, axis))
  }

  prove (old self).is_held(id, slot, @nodes[id])
  prove every other in 0..@nodes.size {
    every at in 0..@nodes[other].size { @is_right_slot(other, at) }
  } by {
    prove (old self).is_right_slot(other, at)
  }
}

fn BoxIndex.add_entry(edit self, id: NodeId, box: [Side], stamp: Int) -> EntryId {
  proved require box.size == @field_count
    and @has_room_for(id, box, stamp)
    and @nodes[id].level == 0
  claim @bares_only(old self, -1)
  claim @field_count == old @field_count and (old self).item(result) is none
  claim @item(result) is some(item) and item.box == box and item.stamp == stamp
  claim every other: Int { other == result or @item(other) == (old self).item(other) }

  entry = @unused_entry()
  @stretch_bounds(box)
  @leaf_of_entry[entry] = id
  @items = proof_only(@items.with_item_at(entry, Item { box, stamp }))
  edit leaf = @nodes[id]
  slot = leaf.push(entry)
  leaf.widen(slot, box, stamp)
  entry
}

fn BoxIndex.unused_entry(edit self) -> EntryId {
  claim @has_same_items(old self) and identical(@nodes, old @nodes) and @root == old @root
  claim result < @items.size and @items[result] is none and not @free_entries.has(result)

  if @free_entries.pop() is some(entry) { return entry }
  entry = u32.of(@leaf_of_entry.size) else panic(too_many)
  @leaf_of_entry.push(0)
  @items = proof_only(@items + [none])
  entry
}

const too_many = "an index has fewer than 2^32 boxes"

inline fn BoxIndex.stretch_bounds(edit self, box: [Side]) {
  require box.size == @field_count
  claim identical(self, BoxIndex { ..old self, bounds: @bounds }) and is_bounded(box, @bounds)

  stretch(edit @bounds, box)
}

inline fn stretch(edit bounds: List<Side>, box: [Side]) {
  proved require box.size == bounds.size
  claim is_bounded(box, bounds) and is_bounded(old bounds, bounds)

  for field, side in box { bounds[field] = bounds[field].hull(side) }
}

// A node is freed once it's empty, and isn't merged with another before that.
pub fn BoxIndex.remove(edit self, entry: EntryId) {
  proved require @item(entry) is not none
  proved require @is_tidy()
  claim @is_tidy()
  claim @field_count == old @field_count and @item(entry) is none
  claim every other: Int { other == entry or @item(other) == (old self).item(other) }

  // Doing this first means that the root can't lose its last child.
  while not @nodes[@root].is_leaf() and @nodes[@root].size == 1 {
    invariant @is_tidy() and @has_same_items(old self)

    @remove_level()
  }

  var id = @remove_entry(entry)
  while @nodes[id].parent is some(parent) {
    invariant every other in 0..@nodes.size { other == id or not @is_bare(other) }
    invariant @nodes[@root].is_leaf() or @nodes[@root].size >= if id == @root { 1 } else { 2 }

    prove @is_attached_or_empty(id)
    slot = @nodes[parent].slot_of(id)
    if @nodes[id].size == 0 { @free_child(parent, slot) } else if not @refit(parent, slot) { break }

    id = parent
  }
}

// Returns the leaf that it was in.
fn BoxIndex.remove_entry(edit self, entry: EntryId) -> NodeId {
  proved require @item(entry) is not none
  claim @root == old @root and @bares_only(old self, -1)
  claim @nodes[@root].is_leaf() or identical(@nodes[@root], (old self).nodes[@root])
  claim result < @nodes.size and @field_count == old @field_count and @item(entry) is none
  claim every other: Int { other == entry or @item(other) == (old self).item(other) }

  id = @leaf_of_entry[entry]
  slot = @nodes[id].slot_of(entry)
  @nodes[id].swap_remove(slot)
  @free_entries.push(entry)
  @items = proof_only(@items.with_item_at(entry, none))
  id
}

fn BoxIndex.free_child(edit self, id: NodeId, slot: Slot) {
  proved require @is_branch(id, slot) and @size_under(id, slot) == 0
  claim @has_same_items(old self) and @nodes.size == old @nodes.size and @root == old @root
  claim @bares_only(old self, id) and not @is_bare((old self).nodes[id].children[slot])
  claim @nodes[@root].level == (old self).nodes[@root].level
  claim @nodes[@root].size == (old self).nodes[@root].size - Int(id == @root)

  prove @is_right_slot(id, slot)
  child = @nodes[id].children[slot]
  @nodes[id].swap_remove(slot)
  @nodes[child].set_parent(none)
  @free_nodes.push(child)
}

fn BoxIndex.best_slot(self, id: NodeId, choices: u16, box: [Side]) -> Slot {
  proved require id < @nodes.size and box.size == @field_count and choices != 0
  claim has_bit(choices, result)

  @yardstick.best_slot(@nodes[id].rows, @nodes[id].newest, choices, box)
}

// Makes a slot's hull the smallest that holds all that's under it. Returns true if it changed.
fn BoxIndex.refit(edit self, id: NodeId, slot: Slot) -> ignorable Bool {
  proved require @is_branch(id, slot)
  claim @differs_only_in(old self, id, slot)

  prove @is_right_slot(id, slot)
  has_changed = fit(edit @nodes, id, slot, @nodes[id].children[slot])

  // The hull can only have shrunk, so those above it still contain it.
  prove every other in 0..@nodes.size {
    every at in 0..@nodes[other].size { @is_right_slot(other, at) }
  } by {
    prove (old self).is_right_slot(other, at)
  }

  has_changed
}

inline fn fit(edit nodes: List<Node>, id: NodeId, slot: Slot, child: NodeId) -> ignorable Bool {
  proved require id < nodes.size and child < nodes.size and id != child
  proved require slot < nodes[id].size and nodes[id].rows.size == nodes[child].rows.size
  claim nodes.size == old nodes.size and nodes[id].differs_only_in((old nodes)[id], slot)
  claim every other in 0..nodes.size { other == id or identical(nodes[other], (old nodes)[other]) }
  claim nodes[id].fits(slot, nodes[child])

  nodes.edit_two(id, child, (node, below) => node.fit(slot, below))
}

// A node is only freed with all of its slots unused, so they needn't be reset.
fn BoxIndex.add_node(edit self, level: Size) -> NodeId {
  claim @has_same_items(old self) and @root == old @root and @nodes.size >= old @nodes.size
  claim @is_spare(result) and not @free_nodes.has(result) and @nodes[result].level == level
  claim every id in 0..old @nodes.size {
    if id == result { (old self).is_spare(id) } else { identical(@nodes[id], (old self).nodes[id]) }
  }

  if @free_nodes.pop() is some(id) {
    @nodes[id].set_level(level)
    return id
  }

  id = u32.of(@nodes.size) else panic(too_many)
  @nodes.push(Node(level, @field_count))
  id
}

// Puts a new root above the old one.
fn BoxIndex.add_level(edit self) {
  claim @bares_only(old self, -1)
  claim @has_same_items(old self) and @nodes[@root].size == 1

  old_root = @root
  root = @add_node(Size.of(@nodes[old_root].level + 1) else panic(too_many))
  slot = @nodes[root].push(old_root)
  fit(edit @nodes, root, slot, old_root)
  @nodes[old_root].set_parent(root)
  @root = root
}

// Makes the root's only child the root.
fn BoxIndex.remove_level(edit self) {
  proved require @nodes[@root].level > 0 and @nodes[@root].size == 1
  claim @has_same_items(old self) and @bares_only(old self, -1)

  old_root = @root
  @root = @nodes[old_root].children[0]
  @nodes[@root].set_parent(none)
  @nodes[old_root].swap_remove(0)
  @free_nodes.push(old_root)
}

// Moves some of a full child's children to a new sibling, and returns the sibling's slot.
fn BoxIndex.split_child(edit self, id: NodeId, slot: Slot) -> Slot {
  proved require @is_branch(id, slot)
    and @nodes[id].size < fanout
    and @size_under(id, slot) == fanout
  claim @keeps_levels_above(old self, id) and @is_branch(id, slot) and @is_branch(id, result)
  claim @size_under(id, slot) < fanout and @size_under(id, result) < fanout
  claim @bares_only(old self, -1)

  full = @nodes[id].children[slot]
  leaving = @yardstick.best_split(@nodes[full].rows, @nodes[full].newest)
  new_slot = @add_sibling(id, slot)

  // Going backward, a removal only moves a child that stays.
  for from in reverse 0..fanout {
    invariant @keeps_levels_above(old self, id) and @can_move(id, slot, new_slot)
    invariant every other in 0..@nodes.size {
      (old self).is_bare(other)
        or not @is_bare(other)
        or other == @nodes[id].children[slot]
        or other == @nodes[id].children[new_slot]
    }

    invariant @size_under(id, slot) + @size_under(id, new_slot) == fanout
      and @size_under(id, slot) >= from
    invariant every done in from..fanout {
      if has_bit(leaving, done) {
        @size_under(id, new_slot) > 0
      } else {
        @size_under(id, slot) > from
      }
    }

    if ((leaving >> from) & 1) == 1 { @move_child(id, slot, new_slot, from) }
  }

  @refit(id, slot)
  @refit(id, new_slot)
  new_slot
}

// Adds an empty node beside a child, with the same hull, and returns its slot.
fn BoxIndex.add_sibling(edit self, id: NodeId, slot: Slot) -> Slot {
  proved require @is_branch(id, slot) and @nodes[id].size < fanout
  claim @keeps_levels_above(old self, id) and @can_move(id, slot, result)
  claim @size_under(id, slot) == (old self).size_under(id, slot) and @size_under(id, result) == 0
  claim @bares_only(old self, @nodes[id].children[result])

  prove @is_right_slot(id, slot)
  child = @nodes[id].children[slot]
  sibling = @add_node(@nodes[child].level)
  spec before = self
  new_slot = @nodes[id].push(sibling)
  fit(edit @nodes, id, new_slot, child)
  prove every axis in -1..@field_count {
    before.nodes[id].span(slot, axis).contains(@nodes[id].span(new_slot, axis))
  }

  @nodes[sibling].set_parent(id)
  prove every at in 0..fanout {
    every axis in -1..@field_count { @nodes[sibling].span(at, axis) == Span {} }
  }

  prove @nodes[id].children[new_slot] == sibling
    and sibling != id
    and @nodes[sibling].level == @nodes[id].level - 1
  prove every other in 0..@nodes.size {
    every at in 0..@nodes[other].size {
      if other != id and @nodes[other].level > 0 and @nodes[other].children[at] == id {
        @is_right_slot(other, at)
      }
    }
  }

  new_slot
}

// Moves a grandchild from under one of the node's slots to under another.
fn BoxIndex.move_child(edit self, id: NodeId, slot: Slot, new_slot: Slot, from: Slot) {
  proved require @can_move(id, slot, new_slot)
    and from < @size_under(id, slot)
    and @size_under(id, new_slot) < fanout
  claim @keeps_levels_above(old self, id) and @can_move(id, slot, new_slot)
  claim @size_under(id, slot) == (old self).size_under(id, slot) - 1
  claim @size_under(id, new_slot) == (old self).size_under(id, new_slot) + 1
  claim @nodes[id].children == (old self).nodes[id].children
    and @bares_only(old self, @nodes[id].children[slot])

  (source, target) = (@nodes[id].children[slot], @nodes[id].children[new_slot])
  prove @is_right_slot(id, slot) and @is_right_slot(id, new_slot) and @is_right_slot(source, from)
  moved = @nodes[source].children[from]
  prove not @nodes[target].has_child(moved)
  @nodes.edit_two(target, source, (to, other) => to.push_from(other, from))
  @nodes[source].swap_remove(from)

  if @nodes[source].is_leaf() {
    @leaf_of_entry[moved] = target
  } else {
    @nodes[moved].set_parent(target)
  }
}
