// The searches that take notes, so that a run of them needn't look at the same boxes again.

part of box_index

// What searches with one cutoff have found to be outside it. A node has a bit for each slot that
// has nothing else under it. It means nothing once the index has changed.
pub type Dismissed { slots: Map<NodeId, u16> = Map() }

pub fn Dismissed.new() -> Dismissed { Dismissed {} }

fn Dismissed.slots_of(self, id: NodeId) -> u16 { @slots.get(id) else 0 }

fn Dismissed.add(edit self, id: NodeId, slots: u16) {
  claim every other: NodeId {
    @slots_of(other) == (old self).slots_of(other) | if other == id { slots } else { 0 }
  }

  if slots != 0 { @slots[id] = @slots_of(id) | slots }
}

pub spec fn BoxIndex.is_rightly_dismissed(self, dismissed: Dismissed, cutoff: Cutoff) -> Bool {
  every id: NodeId {
    every slot in 0..fanout {
      if has_bit(dismissed.slots_of(id), slot) { @is_outside(id, slot, cutoff) }
    }
  }
}

// Finds any box within the cutoff that overlaps this one, which can be far quicker than finding the
// newest. Of the boxes that the cutoff excuses, a run of calls looks at each only once.
pub fn BoxIndex.any_overlap(
  self,
  box: [Side],
  cutoff: Cutoff,
  edit dismissed: Dismissed,
) -> Match? {
  require box.size == @field_count
  proved require @is_rightly_dismissed(dismissed, cutoff)
  claim @is_rightly_dismissed(dismissed, cutoff)
  claim if result is some(found) { @item(found.entry)?.stamp == found.stamp }
  claim every entry: Int {
    if @is_match(entry, box, cutoff) { result is not none }
  }

  proof @root_leads_to_all()
  if @look_under(@root, box, cutoff, edit dismissed) is :overlap(found) { found } else { none }
}

type Sighting = overlap(Match) | no_overlap | nothing_within_cutoff

// allow(deep-input): each call goes one level down the tree
fn BoxIndex.look_under(
  self,
  id: NodeId,
  box: [Side],
  cutoff: Cutoff,
  edit dismissed: Dismissed,
) -> Sighting {
  proved require id < @nodes.size and box.size == @field_count
  proved require @is_rightly_dismissed(dismissed, cutoff)
  claim @is_rightly_dismissed(dismissed, cutoff)
  claim every slot in 0..fanout {
    match result {
      :overlap(found) => @item(found.entry)?.stamp == found.stamp
      :no_overlap => @is_searched(id, slot, box, cutoff, none)
      :nothing_within_cutoff => @is_outside(id, slot, cutoff)
    }
  }

  claim terminates
  decreases @nodes[id].level

  node = @nodes[id]
  open = node.slots_before(cutoff.limit) & node.used_slots() & ~dismissed.slots_of(id)
  var candidates = node.overlapping(open, box, @bounds), outside: u16 = 0
  prove every slot in 0..fanout {
    (has_bit(open, slot) or @is_outside(id, slot, cutoff))
      and (has_bit(candidates, slot) or @is_searched(id, slot, box, cutoff, none))
  } by {
    prove every entry: Int {
      if @leads_to(id, slot, entry) {
        @item(entry) is some(item)
          and node.oldest[slot] <= item.stamp
          and (@is_candidate(id, slot, box) or not do_overlap(item.box, box))
      }
    } by {
      @hull_has_all_below(id, slot, entry)
      @overlap_is_candidate(id, slot, entry, box)
    }
  }

  while candidates != 0 {
    invariant every slot in 0..fanout {
      if has_bit(candidates, slot) {
        slot < node.size
      } else {
        @is_searched(id, slot, box, cutoff, none)
      }
    }

    invariant every slot in 0..fanout {
      if has_bit(outside, slot) { @is_outside(id, slot, cutoff) }
    }

    slot = first_of(candidates)
    sighting: Sighting = if node.is_leaf() {
      proof @leaf_has_stamp(id, slot)
      found = Match { entry: node.children[slot], stamp: node.newest[slot] }
      if cutoff.admits(found.stamp) { :overlap(found) } else { :nothing_within_cutoff }
    } else {
      @look_under(node.children[slot], box, cutoff, edit dismissed)
    }

    if sighting is :overlap(_) { return sighting }
    if sighting is :nothing_within_cutoff { outside |= u16(1) << slot }
    candidates = without(candidates, slot)
  }

  dismissed.add(id, outside)
  if outside == open { :nothing_within_cutoff } else { :no_overlap }
}

// Lists the boxes that overlap this one and are stamped within the cutoff, apart from those that
// have been swept. One may be listed again if the index has changed nearby.
pub fn BoxIndex.sweep(
  self,
  box: [Side],
  cutoff: Cutoff,
  edit swept: Swept,
  edit dismissed: Dismissed,
) -> List<EntryId> {
  require box.size == @field_count
  claim every entry in result { @is_match(entry, box, cutoff) }

  var found = List<EntryId>()
  _ = @sweep_under(@root, box, cutoff, edit swept, edit dismissed, edit found)
  found
}

// Returns true if nothing under the node is left to list within the cutoff.
// allow(deep-input): each call goes one level down the tree
simd fn BoxIndex.sweep_under(
  self,
  id: NodeId,
  box: [Side],
  cutoff: Cutoff,
  edit swept: Swept,
  edit dismissed: Dismissed,
  edit found: List<EntryId>,
) -> Bool {
  proved require id < @nodes.size and box.size == @field_count
  proved require every entry in found { @is_match(entry, box, cutoff) }
  claim every entry in found { @is_match(entry, box, cutoff) }
  claim terminates
  decreases @nodes[id].level

  node = @nodes[id]
  (early, near) = swept.slots_left(id, node, cutoff.limit, box, @bounds)
  var open = early & node.used_slots()
  if cutoff.excused is not none { open &= ~dismissed.slots_of(id) }
  var candidates = node.overlapping(open & near, box, @bounds)
  var listed: u16 = 0, outside: u16 = 0
  while candidates != 0 {
    invariant every slot in 0..fanout {
      if has_bit(candidates, slot) { slot < node.size and @is_candidate(id, slot, box) }
    }

    slot = first_of(candidates)
    child = node.children[slot]
    if not node.is_leaf() {
      count_before = found.size
      if @sweep_under(child, box, cutoff, edit swept, edit dismissed, edit found) {
        outside |= u16(1) << slot
      }

      if found.size > count_before or swept.has_lost_a_copy {
        swept.refit(id, node, slot, @nodes[child])
      }
    } else if cutoff.admits(node.newest[slot]) {
      proof @candidate_overlaps(id, slot, box)
      found.push(child)
      listed |= u16(1) << slot
    } else {
      outside |= u16(1) << slot
    }

    candidates = without(candidates, slot)
  }

  swept.take_out(id, node, listed)
  if cutoff.excused is not none { dismissed.add(id, outside) }
  (listed | outside) == open
}
