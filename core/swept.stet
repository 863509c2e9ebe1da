// What a sweep has yet to list in one index.
//
// A sweep only reads the index, so it takes what it lists out of its own copies of the nodes. Their
// hulls shrink, and it never comes that way again for the sake of a box that it has listed. Other
// threads may change the index between its calls, so a copy counts only while its node is the same.

must only panic explicitly

import ./box { Side }
import ./node { Node, NodeId }
import ./row { Slot, fanout }

pub type Swept {
  is_for_one_box: Bool,
  copies: Map<NodeId, Node> = Map(),
  // Until a copy has gone out of date, a hull needs refitting only if a box under it is listed.
  pub readonly has_lost_a_copy: Bool = false,
}

// A sweep that asks about just one box needn't remember anything.
pub fn Swept.new(is_for_one_box: Bool = false) -> Swept { Swept { is_for_one_box } }

fn is_copy(copied: Node, node: Node) -> Bool {
  copied.version == node.version and copied.size == node.size and copied.rows.size == node.rows.size
}

fn Swept.has_copy(self, id: NodeId, node: Node) -> Bool {
  @copies.get(id) is some(copied) and is_copy(copied, node)
}

// Returns the node's slots that may have something left under them before the limit, and those
// where that may overlap the box.
pub inline fn Swept.slots_left(
  edit self,
  id: NodeId,
  node: Node,
  limit: Int,
  box: [Side],
  bounds: [Side],
) -> (u16, u16) {
  proved require box.size == node.rows.size and bounds.size == node.rows.size

  copied = @copies.get(id) else return (node.slots_before(limit), u16.max_value())
  if not is_copy(copied, node) {
    @has_lost_a_copy = true
    return (node.slots_before(limit), u16.max_value())
  }

  early = copied.slots_before(limit)
  (early, copied.overlapping(early, box, bounds))
}

// Notes that the boxes in these slots of a leaf have been listed.
pub fn Swept.take_out(edit self, id: NodeId, leaf: Node, slots: u16) {
  if slots == 0 or @is_for_one_box { return }
  if not @has_copy(id, leaf) { @copies[id] = leaf }

  edit copied = @copies.get(id) else never
  for slot in 0..fanout {
    if ((slots >> slot) & 1) == 1 { copied.clear_hull(slot) }
  }
}

// Shrinks a slot's hull to what's left in its child.
pub fn Swept.refit(edit self, id: NodeId, node: Node, slot: Slot, child: Node) {
  proved require slot < node.size
    and node.children[slot] != id
    and child.rows.size == node.rows.size

  if not @has_copy(node.children[slot], child) { return }
  if not @has_copy(id, node) { @copies[id] = node }
  @copies.edit_two(id, node.children[slot], (copied, below) => { _ = copied.fit(slot, below) })
}
