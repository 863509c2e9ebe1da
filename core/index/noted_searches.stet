// The searches that can skip what they've seen for an earlier box. notes.stet says what they keep.

part of box_index

pub spec fn BoxIndex.is_rightly_excused(self, excused: ExcusedSlots, cutoff: Cutoff) -> Bool {
  every id: NodeId {
    every slot in 0..fanout {
      if has_bit(excused.of(id), slot) { @is_outside(id, slot, cutoff) }
    }
  }
}

// Finds any box within the cutoff that overlaps this one, which can be far quicker than finding the
// newest.
pub fn BoxIndex.any_overlap(self, box: [Side], cutoff: Cutoff) -> Match? {
  require box.size == @field_count
  claim @is_some_overlap(result, box, cutoff)

  var excused = ExcusedSlots()
  @any_overlap_in_query(box, cutoff, edit excused)
}

// Does that for one of a query's boxes. The whole query looks at each excused box only once.
pub fn BoxIndex.any_overlap_in_query(
  self,
  box: [Side],
  cutoff: Cutoff,
  edit excused: ExcusedSlots,
) -> Match? {
  require box.size == @field_count
  proved require @is_rightly_excused(excused, cutoff)
  claim @is_rightly_excused(excused, cutoff) and @is_some_overlap(result, box, cutoff)

  proof @root_leads_to_all()
  if @look_under(@root, box, cutoff, edit excused) is :overlap(found) { found } else { none }
}

// The answer has its entry's stamp, and is none only if nothing matches.
pub spec fn BoxIndex.is_some_overlap(self, answer: Match?, box: [Side], cutoff: Cutoff) -> Bool {
  found = answer else return every entry: Int { not @is_match(entry, box, cutoff) }
  @item(found.entry)?.stamp == found.stamp
}

type Sighting = overlap(Match) | no_overlap | nothing_within_cutoff

// allow(deep-input): each call goes one level down the tree
fn BoxIndex.look_under(
  self,
  id: NodeId,
  box: [Side],
  cutoff: Cutoff,
  edit excused: ExcusedSlots,
) -> Sighting {
  proved require id < @nodes.size and box.size == @field_count
  proved require @is_rightly_excused(excused, cutoff)
  claim @is_rightly_excused(excused, cutoff)
  claim every slot in 0..fanout {
    match result {
      :overlap(found) => @item(found.entry)?.stamp == found.stamp
      :no_overlap => @is_searched(id, slot, box, cutoff, none)
      :nothing_within_cutoff => @is_outside(id, slot, cutoff)
    }
  }

  claim terminates
  decreases @nodes[id].level

  node = @nodes[id]
  open = node.slots_before(cutoff.limit) & node.used_slots() & ~excused.of(id)
  var candidates = node.overlapping(open, box, @bounds), outside: u16 = 0
  prove every slot in 0..fanout {
    (has_bit(open, slot) or @is_outside(id, slot, cutoff))
      and (has_bit(candidates, slot) or @is_searched(id, slot, box, cutoff, none))
  } by {
    prove every entry: Int {
      if @leads_to(id, slot, entry) {
        @item(entry) is some(item)
          and node.oldest[slot] <= item.stamp
          and (@is_candidate(id, slot, box) or not do_overlap(item.box, box))
      }
    } by {
      @hull_has_all_below(id, slot, entry)
      @overlap_is_candidate(id, slot, entry, box)
    }
  }

  while candidates != 0 {
    invariant every slot in 0..fanout {
      if has_bit(candidates, slot) {
        slot < node.size
      } else {
        @is_searched(id, slot, box, cutoff, none)
      }
    }

    invariant every slot in 0..fanout {
      if has_bit(outside, slot) { @is_outside(id, slot, cutoff) }
    }

    slot = first_of(candidates)
    sighting: Sighting = if node.is_leaf() {
      proof @leaf_has_stamp(id, slot)
      found = Match { entry: node.children[slot], stamp: node.newest[slot] }
      if cutoff.admits(found.stamp) { :overlap(found) } else { :nothing_within_cutoff }
    } else {
      @look_under(node.children[slot], box, cutoff, edit excused)
    }

    if sighting is :overlap(_) { return sighting }
    if sighting is :nothing_within_cutoff { outside |= u16(1) << slot }
    candidates = without(candidates, slot)
  }

  excused.add(id, outside)
  if outside == open { :nothing_within_cutoff } else { :no_overlap }
}

// Lists the boxes that overlap this one and are stamped within the cutoff, apart from those that
// the sweep has listed. One may be listed again if the index has changed nearby.
pub fn BoxIndex.sweep(self, box: [Side], cutoff: Cutoff, edit notes: IndexSweep) -> List<EntryId> {
  require box.size == @field_count
  claim every entry in result { @is_match(entry, box, cutoff) }

  var found = List<EntryId>()
  _ = @sweep_under(@root, box, cutoff, edit notes, edit found)
  found
}

// Returns true if nothing under the node is left to list within the cutoff.
// allow(deep-input): each call goes one level down the tree
simd fn BoxIndex.sweep_under(
  self,
  id: NodeId,
  box: [Side],
  cutoff: Cutoff,
  edit notes: IndexSweep,
  edit found: List<EntryId>,
) -> Bool {
  proved require id < @nodes.size and box.size == @field_count
  proved require every entry in found { @is_match(entry, box, cutoff) }
  claim every entry in found { @is_match(entry, box, cutoff) }
  claim terminates
  decreases @nodes[id].level

  node = @nodes[id]
  (left, near) = notes.slots_left(id, node, cutoff, box, @bounds)
  open = left & node.used_slots()
  var candidates = node.overlapping(open & near, box, @bounds)
  var listed: u16 = 0, outside: u16 = 0
  while candidates != 0 {
    invariant every slot in 0..fanout {
      if has_bit(candidates, slot) { slot < node.size and @is_candidate(id, slot, box) }
    }

    slot = first_of(candidates)
    child = node.children[slot]
    if not node.is_leaf() {
      count_before = found.size
      if @sweep_under(child, box, cutoff, edit notes, edit found) { outside |= u16(1) << slot }
      notes.leave_child(id, node, slot, @nodes[child], has_listed: found.size > count_before)
    } else if cutoff.admits(node.newest[slot]) {
      proof @candidate_overlaps(id, slot, box)
      found.push(child)
      listed |= u16(1) << slot
    } else {
      outside |= u16(1) << slot
    }

    candidates = without(candidates, slot)
  }

  notes.leave_node(id, node, listed, outside)
  (listed | outside) == open
}
