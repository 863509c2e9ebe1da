// The searches that remember nothing from one box to the next.

part of box_index

// Of the boxes that overlap this one and are stamped within the cutoff, finds the newest.
pub fn BoxIndex.newest_overlap(self, box: [Side], cutoff: Cutoff) -> Match? {
  require box.size == @field_count
  claim if result is some(found) {
    @is_match(found.entry, box, cutoff) and @item(found.entry)?.stamp == found.stamp
  }

  claim every entry: Int {
    if @is_match(entry, box, cutoff) { @is_beaten(entry, result) }
  }

  var best: Match? = none
  @search(@root, box, cutoff, edit best)
  proof @root_leads_to_all()
  best
}

pub spec fn BoxIndex.is_beaten(self, entry: Int, best: Match?) -> Bool {
  best is some(found) and @item(entry) is some(item) and item.stamp <= found.stamp
}

// allow(deep-input): each call goes one level down the tree
simd fn BoxIndex.search(self, id: NodeId, box: [Side], cutoff: Cutoff, edit best: Match?) {
  proved require id < @nodes.size and box.size == @field_count
  claim @improves(best, old best, box, cutoff)
  claim every slot in 0..fanout { @is_searched(id, slot, box, cutoff, best) }
  claim terminates
  decreases @nodes[id].level

  node = @nodes[id]
  var candidates = node.overlapping(node.slots_before(cutoff.limit), box, @bounds)
  spec first_candidates = candidates

  prove every slot in 0..fanout {
    if node.oldest[slot] < cutoff.limit { slot < node.size }
  } by {
    prove slot < node.size or node.span(slot, -1) == Span {}
  }

  prove every slot in 0..fanout {
    every entry: Int {
      if @leads_to(id, slot, entry) {
        @item(entry) is some(item)
          and item.stamp <= node.newest[slot]
          and (has_bit(candidates, slot) or not @is_match(entry, box, cutoff))
      }
    }
  } by {
    @hull_has_all_below(id, slot, entry)
    @overlap_is_candidate(id, slot, entry, box)
  }

  // Going from the newest child to the oldest lets the first match rule out most of the rest.
  while candidates != 0 {
    invariant every slot in 0..fanout {
      if has_bit(candidates, slot) {
        has_bit(first_candidates, slot)
      } else {
        @is_searched(id, slot, box, cutoff, best)
      }
    }

    slot = node.newest_of(candidates)
    stamp = node.newest[slot]
    if best is some(found) and found.stamp >= stamp { return }
    if not node.is_leaf() {
      @search(node.children[slot], box, cutoff, edit best)
    } else {
      proof @candidate_overlaps(id, slot, box)
      if cutoff.admits(stamp) {
        best = Match { entry: node.children[slot], stamp }
        return
      }
    }

    candidates = without(candidates, slot)
  }
}

// Lists each box that overlaps this one.
pub fn BoxIndex.list_overlaps(self, box: [Side], edit found: List<Match>) {
  require box.size == @field_count
  claim every entry: Int { @is_listed(entry, box, found) }
  claim every each in found { @item(each.entry)?.stamp == each.stamp }

  found.clear()
  @list_overlaps_under(@root, box, edit found)
  proof @root_leads_to_all()
}

pub spec fn BoxIndex.is_listed(self, entry: Int, box: [Side], found: [Match]) -> Bool {
  if @item(entry) is some(item) and do_overlap(item.box, box) {
    any each in found { each.entry == entry }
  } else {
    true
  }
}

pub spec fn BoxIndex.has_stamp(self, stamp: Int) -> Bool {
  any entry: Int { @item(entry)?.stamp == stamp }
}

// allow(deep-input): each call goes one level down the tree
simd fn BoxIndex.list_overlaps_under(self, id: NodeId, box: [Side], edit found: List<Match>) {
  proved require id < @nodes.size and box.size == @field_count
  proved require every each in found { @item(each.entry)?.stamp == each.stamp }
  claim every each in found { @item(each.entry)?.stamp == each.stamp }
  claim every each in old found { found.has(each) }

  claim every slot in 0..fanout {
    every entry: Int {
      if @leads_to(id, slot, entry) { @is_listed(entry, box, found) }
    }
  }

  claim terminates
  decreases @nodes[id].level

  node = @nodes[id]
  var candidates = node.overlapping(node.used_slots(), box, @bounds)

  prove every slot in 0..fanout {
    every entry: Int {
      if @leads_to(id, slot, entry) { has_bit(candidates, slot) or @is_listed(entry, box, found) }
    }
  } by {
    @overlap_is_candidate(id, slot, entry, box)
  }

  while candidates != 0 {
    invariant every slot in 0..fanout {
      if has_bit(candidates, slot) { slot < node.size }
    }

    invariant every slot in 0..fanout {
      every entry: Int {
        if @leads_to(id, slot, entry) { has_bit(candidates, slot) or @is_listed(entry, box, found) }
      }
    }

    slot = first_of(candidates)
    if node.is_leaf() {
      prove @item(node.children[slot])?.stamp == node.newest[slot] by { @leaf_has_stamp(id, slot) }
      found.push(Match { entry: node.children[slot], stamp: node.newest[slot] })
    } else {
      @list_overlaps_under(node.children[slot], box, edit found)
    }

    candidates = without(candidates, slot)
  }
}

// Returns true if the box lies wholly inside one of the index's.
pub fn BoxIndex.has_container(self, box: [Side]) -> Bool {
  require box.size == @field_count
  claim result == any entry: Int { @is_container(entry, box) }

  proof @root_leads_to_all()
  @has_container_under(@root, box)
}

// allow(deep-input): each call goes one level down the tree
simd fn BoxIndex.has_container_under(self, id: NodeId, box: [Side]) -> Bool {
  proved require id < @nodes.size and box.size == @field_count
  claim if result {
    any entry: Int { @is_container(entry, box) }
  }

  claim every slot in 0..fanout {
    every entry: Int {
      if @leads_to(id, slot, entry) and @is_container(entry, box) { result }
    }
  }

  claim terminates
  decreases @nodes[id].level

  node = @nodes[id]
  var candidates = node.containing(box)
  spec first_candidates = candidates
  prove every slot in 0..fanout {
    every entry: Int {
      if @leads_to(id, slot, entry) and @is_container(entry, box) { has_bit(candidates, slot) }
    }
  } by {
    @hull_has_all_below(id, slot, entry)
  }

  while candidates != 0 {
    invariant every slot in 0..fanout {
      if has_bit(candidates, slot) { has_bit(first_candidates, slot) }
    }

    invariant every slot in 0..fanout {
      every entry: Int {
        if @leads_to(id, slot, entry) and @is_container(entry, box) { has_bit(candidates, slot) }
      }
    }

    slot = first_of(candidates)
    prove @is_right_slot(id, slot)
    if node.is_leaf() {
      prove @is_container(node.children[slot], box)
      return true
    }

    if @has_container_under(node.children[slot], box) { return true }
    candidates = without(candidates, slot)
  }

  false
}
