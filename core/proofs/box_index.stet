// What always holds of the tree, and why a search that follows its hulls misses nothing.

part of box_index

spec fn BoxIndex.has_right_sizes(self) -> Bool {
  @root < @nodes.size
    and @nodes[@root].parent is none
    and @items.size == @leaf_of_entry.size
    and @bounds.size == @field_count
    and @yardstick.field_count() == @field_count
    and every node in @nodes { node.rows.size == @field_count }
}

// A leaf's hull is its entry's box, and any other contains all of its child's hulls.
spec fn BoxIndex.is_right_slot(self, id: Int, slot: Int) -> Bool {
  if not (0 <= id < @nodes.size and 0 <= slot < fanout) { return false }
  node = @nodes[id]
  child = node.children[slot]
  if node.level == 0 {
    return @item(child) is some(item)
      and child < @leaf_of_entry.size
      and @leaf_of_entry[child] == id
      and every axis in -1..@field_count {
        node.span(slot, axis) == span_of(item.box, item.stamp, axis)
      }
  }

  child < @nodes.size
    and @nodes[child].parent is some(parent)
    and parent == id
    and @nodes[child].level == node.level - 1
    and every axis in -1..@field_count { @nodes[child].is_inside(node.span(slot, axis), axis) }
}

spec fn BoxIndex.is_attached_or_empty(self, id: Int) -> Bool {
  if not 0 <= id < @nodes.size { return false }
  parent = @nodes[id].parent else return id == @root or @nodes[id].size == 0
  parent < @nodes.size and @nodes[parent].level > 0 and @nodes[parent].has_child(id)
}

spec fn BoxIndex.is_right_entry(self, entry: Int) -> Bool {
  item = @item(entry) else return true
  if entry >= @leaf_of_entry.size { return false }
  leaf = @leaf_of_entry[entry]
  leaf < @nodes.size
    and @nodes[leaf].level == 0
    and @nodes[leaf].has_child(entry)
    and is_bounded(item.box, @bounds)
    and Int.min_value() <= item.stamp <= Int.max_value()
}

spec fn is_bounded(box: [Side], bounds: [Side]) -> Bool {
  box.size == bounds.size
    and every field in 0..box.size { Span.of(bounds[field]).contains(Span.of(box[field])) }
}

spec fn BoxIndex.is_spare(self, id: Int) -> Bool {
  0 <= id < @nodes.size and id != @root and @nodes[id].parent is none and @nodes[id].size == 0
}

spec fn has_no_repeats(ids: [u32]) -> Bool {
  every last in 0..ids.size {
    every first in 0..last { ids[first] != ids[last] }
  }
}

spec fn BoxIndex.has_right_free_nodes(self) -> Bool {
  has_no_repeats(@free_nodes) and every id in @free_nodes { @is_spare(id) }
}

spec fn BoxIndex.has_right_free_entries(self) -> Bool {
  has_no_repeats(@free_entries)
    and every entry in @free_entries { entry < @items.size and @items[entry] is none }
}

// Edits

// An insert couldn't go down from such a node. An edit may leave one for a moment.
spec fn BoxIndex.is_bare(self, id: Int) -> Bool {
  0 <= id < @nodes.size and @nodes[id].level > 0 and @nodes[id].size == 0 and not @is_spare(id)
}

spec fn BoxIndex.bares_only(self, earlier: BoxIndex, allowed: Int) -> Bool {
  every id in 0..@nodes.size { id == allowed or earlier.is_bare(id) or not @is_bare(id) }
}

spec fn BoxIndex.has_same_items(self, earlier: BoxIndex) -> Bool {
  @field_count == earlier.field_count and every entry: Int { @item(entry) == earlier.item(entry) }
}

spec fn BoxIndex.is_branch(self, id: Int, slot: Int) -> Bool {
  0 <= id < @nodes.size and @nodes[id].level > 0 and 0 <= slot < @nodes[id].size
}

spec fn BoxIndex.size_under(self, id: Int, slot: Int) -> Int {
  if @is_branch(id, slot) and @nodes[id].children[slot] < @nodes.size {
    @nodes[@nodes[id].children[slot]].size
  } else {
    -1
  }
}

spec fn BoxIndex.holds(self, id: Int, slot: Int, box: [Side], stamp: Int) -> Bool {
  0 <= id < @nodes.size and every axis in -1..@field_count {
    @nodes[id].span(slot, axis).contains(span_of(box, stamp, axis))
  }
}

// The node's hull in its parent contains the one that a new version of it has in the slot.
spec fn BoxIndex.is_held(self, id: Int, slot: Int, node: Node) -> Bool {
  every parent in 0..@nodes.size {
    every at in 0..@nodes[parent].size {
      if @nodes[parent].level > 0 and @nodes[parent].children[at] == id {
        every axis in -1..@field_count {
          @nodes[parent].span(at, axis).contains(node.span(slot, axis))
        }
      }
    }
  }
}

// The node's hull in its parent has already been widened for the box.
spec fn BoxIndex.is_expected(self, id: Int, box: [Side], stamp: Int) -> Bool {
  if not 0 <= id < @nodes.size { return false }
  parent = @nodes[id].parent else return id == @root
  parent < @nodes.size and every slot in 0..@nodes[parent].size {
    if @nodes[parent].children[slot] == id { @holds(parent, slot, box, stamp) }
  }
}

spec fn BoxIndex.has_room_for(self, id: Int, box: [Side], stamp: Int) -> Bool {
  @is_expected(id, box, stamp) and @nodes[id].size < fanout
}

spec fn BoxIndex.differs_only_in(self, earlier: BoxIndex, id: Int, slot: Int) -> Bool {
  @has_same_items(earlier)
    and @root == earlier.root
    and 0 <= id < @nodes.size
    and @nodes.size == earlier.nodes.size
    and @nodes[id].differs_only_in(earlier.nodes[id], slot)
    and every other in 0..@nodes.size {
      other == id or identical(@nodes[other], earlier.nodes[other])
    }
}

spec fn BoxIndex.keeps_levels_above(self, earlier: BoxIndex, id: Int) -> Bool {
  @has_same_items(earlier)
    and @root == earlier.root
    and 0 <= id < earlier.nodes.size <= @nodes.size
    and @nodes[id].stays(earlier.nodes[id])
    and every other in 0..earlier.nodes.size {
      node = earlier.nodes[other]
      if node.size > 0 and node.level > @nodes[id].level { identical(@nodes[other], node) }
    }
}

// The new slot's hull contains all that's under the other.
spec fn BoxIndex.can_move(self, id: Int, slot: Int, new_slot: Int) -> Bool {
  @is_branch(id, slot)
    and @is_branch(id, new_slot)
    and slot != new_slot
    and @nodes[id].children[slot] < @nodes.size
    and every axis in -1..@field_count {
      @nodes[@nodes[id].children[slot]].is_inside(@nodes[id].span(new_slot, axis), axis)
    }
}

// Searches

spec fn BoxIndex.level_of(self, id: Int) -> Int {
  if 0 <= id < @nodes.size { @nodes[id].level } else { 0 }
}

spec fn BoxIndex.leads_to(self, id: Int, slot: Int, entry: Int) -> Bool {
  decreases @level_of(id)

  if not (0 <= id < @nodes.size and 0 <= slot < @nodes[id].size) { return false }
  child = @nodes[id].children[slot]
  if @nodes[id].level == 0 { return child == entry }
  @level_of(child) < @level_of(id) and any below in 0..fanout { @leads_to(child, below, entry) }
}

spec fn BoxIndex.is_candidate(self, id: Int, slot: Int, box: [Side]) -> Bool {
  0 <= id < @nodes.size and box.size == @bounds.size and every field in 0..box.size {
    passes(@nodes[id].span(slot, field), box[field], @bounds[field])
  }
}

spec fn BoxIndex.is_searched(
  self,
  id: Int,
  slot: Int,
  box: [Side],
  cutoff: Cutoff,
  best: Match?,
) -> Bool {
  every entry: Int {
    if @leads_to(id, slot, entry) and @is_match(entry, box, cutoff) { @is_beaten(entry, best) }
  }
}

spec fn BoxIndex.is_outside(self, id: Int, slot: Int, cutoff: Cutoff) -> Bool {
  every entry: Int {
    if @leads_to(id, slot, entry) and @item(entry) is some(item) { not cutoff.admits(item.stamp) }
  }
}

spec fn BoxIndex.improves(
  self,
  best: Match?,
  earlier: Match?,
  box: [Side],
  cutoff: Cutoff,
) -> Bool {
  best == earlier
    or (best is some(found)
      and @is_match(found.entry, box, cutoff)
      and @item(found.entry)?.stamp == found.stamp
      and not (earlier is some(rival) and rival.stamp > found.stamp))
}

proof fn BoxIndex.hull_has_all_below(self, id: Int, slot: Int, entry: Int) {
  claim if @leads_to(id, slot, entry) {
    @item(entry) is some(item)
      and item.box.size == @field_count
      and @holds(id, slot, item.box, item.stamp)
      and @nodes[id].oldest[slot] <= item.stamp <= @nodes[id].newest[slot]
  }

  decreases @level_of(id)

  if not @leads_to(id, slot, entry) { return }
  child = @nodes[id].children[slot]
  if @nodes[id].level > 0 {
    prove every below in 0..fanout {
      if @leads_to(child, below, entry) {
        @item(entry) is some(item) and @holds(id, slot, item.box, item.stamp)
      }
    } by {
      @hull_has_all_below(child, below, entry)
    }
  }

  prove @item(entry) is some(item)
    and @nodes[id].span(slot, -1).contains(span_of(item.box, item.stamp, -1))
}

proof fn BoxIndex.overlap_is_candidate(self, id: Int, slot: Int, entry: Int, box: [Side]) {
  claim if @leads_to(id, slot, entry) and @item(entry) is some(item) and do_overlap(item.box, box) {
    @is_candidate(id, slot, box)
  }

  @hull_has_all_below(id, slot, entry)
}

proof fn BoxIndex.leaf_has_stamp(self, id: Int, slot: Int) {
  require 0 <= id < @nodes.size, @nodes[id].level == 0, 0 <= slot < @nodes[id].size
  claim @item(@nodes[id].children[slot]) is some(item)
    and item.stamp == @nodes[id].oldest[slot]
    and item.stamp == @nodes[id].newest[slot]

  prove @item(@nodes[id].children[slot]) is some(item)
    and @nodes[id].span(slot, -1) == span_of(item.box, item.stamp, -1)
}

proof fn BoxIndex.candidate_overlaps(self, id: Int, slot: Int, box: [Side]) {
  require 0 <= id < @nodes.size,
    @nodes[id].level == 0,
    0 <= slot < @nodes[id].size,
    @is_candidate(id, slot, box)
  claim @item(@nodes[id].children[slot]) is some(item)
    and do_overlap(item.box, box)
    and item.stamp == @nodes[id].oldest[slot]
    and item.stamp == @nodes[id].newest[slot]

  @leaf_has_stamp(id, slot)
}

proof fn BoxIndex.leads_up(self, id: Int, slot: Int, entry: Int) {
  require @leads_to(id, slot, entry)
  claim any top in 0..fanout { @leads_to(@root, top, entry) }
  decreases (1 << 56) - @level_of(id)

  parent = @nodes[id].parent else return
  prove every above in 0..@nodes[parent].size {
    if @nodes[parent].children[above] == id {
      any top in 0..fanout { @leads_to(@root, top, entry) }
    }
  } by {
    @leads_up(parent, above, entry)
  }
}

proof fn BoxIndex.root_leads_to_all(self) {
  claim every entry: Int {
    if @item(entry) is not none {
      any top in 0..fanout { @leads_to(@root, top, entry) }
    }
  }

  prove every entry: Int {
    if @item(entry) is not none {
      any top in 0..fanout { @leads_to(@root, top, entry) }
    }
  } by {
    leaf = @leaf_of_entry[entry]
    prove every slot in 0..@nodes[leaf].size {
      if @nodes[leaf].children[slot] == entry {
        any top in 0..fanout { @leads_to(@root, top, entry) }
      }
    } by {
      @leads_up(leaf, slot, entry)
    }
  }
}
