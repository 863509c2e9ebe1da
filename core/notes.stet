// What a search of one index remembers, so that it needn't look at the same boxes again.
//
// A query asks about one request's boxes, with one cutoff, while the index is locked. A sweep is a
// series of queries that lists each box only once, and the index may change between them. Each has
// its own kind of note:
//
// - ExcusedSlots lasts for one query. It says where there's nothing but what the cutoff excuses.
// - UnlistedNodes lasts for a whole sweep. It says what hasn't been listed yet, whatever the
//   cutoff.

must only panic explicitly

import ./box { Side }
import ./cutoff { Cutoff }
import ./node { Node, NodeId }
import ./row { Slot, fanout }

// A node has a bit for each slot that has nothing left under it within the query's cutoff.
pub type ExcusedSlots { slots: Map<NodeId, u16> = Map() }

pub fn ExcusedSlots.new() -> ExcusedSlots { ExcusedSlots {} }

pub fn ExcusedSlots.of(self, id: NodeId) -> u16 { @slots.get(id) else 0 }

pub fn ExcusedSlots.add(edit self, id: NodeId, slots: u16) {
  claim every other: NodeId {
    @of(other) == (old self).of(other) | if other == id { slots } else { 0 }
  }

  if slots != 0 { @slots[id] = @of(id) | slots }
}

// A sweep only reads the index, so it takes what it lists out of its own copies of the nodes. Their
// hulls shrink, and it never comes that way again for the sake of a box that it has listed. A copy
// counts only while its node is the same.
type UnlistedNodes {
  copies: Map<NodeId, Node> = Map(),
  // Until a copy has gone out of date, a hull needs refitting only if a box under it is listed.
  has_lost_a_copy: Bool = false,
}

fn is_copy(copied: Node, node: Node) -> Bool {
  copied.version == node.version and copied.size == node.size and copied.rows.size == node.rows.size
}

fn UnlistedNodes.has_copy(self, id: NodeId, node: Node) -> Bool {
  @copies.get(id) is some(copied) and is_copy(copied, node)
}

fn UnlistedNodes.take_out(edit self, id: NodeId, leaf: Node, slots: u16) {
  if not @has_copy(id, leaf) { @copies[id] = leaf }

  edit copied = @copies.get(id) else never
  for slot in 0..fanout {
    if ((slots >> slot) & 1) == 1 { copied.clear_hull(slot) }
  }
}

// Shrinks a slot's hull to what's left in its child.
fn UnlistedNodes.refit(edit self, id: NodeId, node: Node, slot: Slot, child: Node) {
  proved require slot < node.size
    and node.children[slot] != id
    and child.rows.size == node.rows.size

  if not @has_copy(node.children[slot], child) { return }
  if not @has_copy(id, node) { @copies[id] = node }
  @copies.edit_two(id, node.children[slot], (copied, below) => { _ = copied.fit(slot, below) })
}

// All that a sweep remembers of one index. A kind of note is none where it could save nothing.
pub type IndexSweep { unlisted: UnlistedNodes?, excused: ExcusedSlots? = none }

pub fn IndexSweep.new() -> IndexSweep { IndexSweep { unlisted: UnlistedNodes {} } }

// A sweep that asks about a single box never comes back to what it has listed.
pub fn IndexSweep.for_one_box() -> IndexSweep { IndexSweep { unlisted: none } }

// Call this before each query, since the last one's cutoff excused others.
pub inline fn IndexSweep.start_query(edit self, cutoff: Cutoff) {
  @excused = if cutoff.excused is none { none } else { ExcusedSlots() }
}

// Returns the node's slots that may have something left under them within the cutoff, and those
// where that may overlap the box.
pub inline fn IndexSweep.slots_left(
  edit self,
  id: NodeId,
  node: Node,
  cutoff: Cutoff,
  box: [Side],
  bounds: [Side],
) -> (u16, u16) {
  proved require box.size == node.rows.size and bounds.size == node.rows.size

  not_excused = ~(@excused?.of(id) else 0)
  if edit @unlisted is some(unlisted) and unlisted.copies.get(id) is some(copied) {
    if is_copy(copied, node) {
      left = copied.slots_before(cutoff.limit) & not_excused
      return (left, copied.overlapping(left, box, bounds))
    }

    unlisted.has_lost_a_copy = true
  }

  (node.slots_before(cutoff.limit) & not_excused, u16.max_value())
}

// Notes that the child in a slot has been searched, and whether that listed anything.
pub inline fn IndexSweep.leave_child(
  edit self,
  id: NodeId,
  node: Node,
  slot: Slot,
  child: Node,
  has_listed: Bool,
) {
  proved require slot < node.size
    and node.children[slot] != id
    and child.rows.size == node.rows.size

  edit unlisted = @unlisted else return
  if has_listed or unlisted.has_lost_a_copy { unlisted.refit(id, node, slot, child) }
}

// Notes which of a node's boxes have been listed, and which slots have nothing left for this query.
pub inline fn IndexSweep.leave_node(edit self, id: NodeId, node: Node, listed: u16, outside: u16) {
  if listed != 0 and edit @unlisted is some(unlisted) { unlisted.take_out(id, node, listed) }
  if edit @excused is some(excused) { excused.add(id, outside) }
}
