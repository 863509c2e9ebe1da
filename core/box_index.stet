// An R-tree of boxes. Each node keeps the hull of each of its children, so a search skips any child
// whose hull it misses. Every box also has a stamp, such as its place in a queue, and a search can
// ask for the newest overlap before a given stamp.
//
// The searches and the tree's upkeep are in index/.

part index/searches, index/noted_searches, index/upkeep, proofs/box_index

must only panic explicitly

import ./box { Side, do_overlap }
import ./cutoff { Cutoff }
import ./node { Node, NodeId, first_of, passes, span_of, without }
import ./notes { ExcusedSlots, IndexSweep }
import ./placement { Yardstick }
import ./row { Slot, Span, fanout }

// Names a box for as long as it's in the index. After that, the number is used again.
pub type EntryId = u32

pub data Match { entry: EntryId, stamp: Int }

pub spec data Item { box: List<Side>, stamp: Int }

pub type BoxIndex {
  pub readonly field_count: Size,
  // Every box lies inside this one.
  bounds: List<Side>,
  yardstick: Yardstick,
  root: NodeId = 0,
  nodes: List<Node>,
  free_nodes: List<NodeId> = [],
  leaf_of_entry: List<NodeId> = [],
  free_entries: List<EntryId> = [],
  items: ProofOnly<List<Item?>> = proof_only([]),
}
  claim @has_right_sizes()
  claim every id in 0..@nodes.size {
    every slot in 0..@nodes[id].size { @is_right_slot(id, slot) }
  }
  claim every id in 0..@nodes.size { @is_attached_or_empty(id) }
  claim every entry in 0..@items.size { @is_right_entry(entry) }
  claim @has_right_free_nodes()
  claim @has_right_free_entries()

// What the index holds under this id.
pub spec fn BoxIndex.item(self, entry: Int) -> Item? {
  if 0 <= entry < @items.size { @items[entry] } else { none }
}

// This holds between one call and the next.
pub spec fn BoxIndex.is_tidy(self) -> Bool {
  every id in 0..@nodes.size { not @is_bare(id) }
}

pub spec fn BoxIndex.is_match(self, entry: Int, box: [Side], cutoff: Cutoff) -> Bool {
  @item(entry) is some(item) and cutoff.admits(item.stamp) and do_overlap(item.box, box)
}

pub spec fn BoxIndex.is_container(self, entry: Int, box: [Side]) -> Bool {
  @item(entry) is some(item)
    and item.box.size == box.size
    and every field in 0..box.size { Span.of(item.box[field]).contains(Span.of(box[field])) }
}

// The universe is only a guide. Boxes needn't lie inside it.
pub fn BoxIndex.new(universe: [Side]) -> BoxIndex {
  claim result.is_tidy()
  claim result.field_count == universe.size and every entry: Int { result.item(entry) is none }

  BoxIndex {
    field_count: universe.size,
    bounds: copy universe,
    yardstick: Yardstick(universe),
    nodes: [Node(0, universe.size)],
  }
}
