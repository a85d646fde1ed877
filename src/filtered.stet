// The tree as a query sees it, without the blocks that its filter passes.
//
// The tree's masks know nothing of kinds. So a query finds the solid cells near its path as it
// always does, and then keeps those that count, a leaf at a time.

import ./filter { Filter }
import ./spots { Spot }
import ./tree { Key, Level, Node, Slot, Tree, bit, block_has_nodes, is_in_world, slot_of }
import ./window { is_in_node, paint_is_read, paint_is_shared, slot_in }

pub data Filtered { tree: read Tree, filter: read Filter }

// Whether a cell has a block that counts.
pub spec fn Filtered.has_block(self, cell: [Int; 3]) -> Bool {
  is_in_world(cell) and @holds_cell(cell)
}

pub spec fn Filtered.holds_cell(self, cell: [Int; 3]) -> Bool {
  @tree.holds_cell(cell) and @filter.counts(@tree.block_at(cell))
}

pub spec fn Filtered.holds(self, key: Key) -> Bool {
  @tree.holds(key) and @filter.counts(@tree.block_with(key))
}

// Whether a cell has a block that counts, going by the window.
pub spec fn Filtered.window_has(self, cell: [Int; 3]) -> Bool {
  @tree.window.has_block(cell) and @window_counts(cell)
}

pub spec fn Filtered.window_counts(self, cell: [Int; 3]) -> Bool {
  @filter.counts(@tree.window.block_at(@tree.mixes, cell))
}

pub spec fn Filtered.may_pass(self) -> Bool { @filter.may_pass }

// With no filter, this asks no more than that the tree is sound.
pub spec fn Filtered.is_sound(self) -> Bool {
  @tree.is_sound() and (not @filter.may_pass or @tree.kinds_agree())
}

pub proof fn window_agrees(view: Filtered, cell: [Int; 3]) {
  spec tree = view.tree

  require view.is_sound()

  claim tree.window.is_tidy()
  claim if tree.window.covers(cell) { view.has_block(cell) == view.window_has(cell) }
  claim if view.has_block(cell) {
    tree.window.covers(cell) or (tree.loose_count > 0 and not tree.clearing.has(cell))
  }
}

// Whether a slot of a node is worth going into. Above the chunks, any that's occupied is.
pub spec fn Filtered.is_filled(self, node: Node, level: Level, slot: Slot) -> Bool {
  opaque

  claim if result { node.has(slot) }
  claim if not @filter.may_pass { result == node.has(slot) }

  if not node.has(slot) { return false }
  if not @filter.may_pass or level > 1 { return true }
  if level == 0 { return @counts_in(node, slot) }
  leaf = @tree.child_of(node, slot)
  any cell in 0..64 { leaf.has(cell) and @counts_in(leaf, cell) }
}

pub spec fn Filtered.counts_in(self, leaf: Node, slot: Slot) -> Bool {
  @filter.counts(@tree.mixes.block_in(leaf.contents, slot))
}

pub proof fn block_fills_slots(view: Filtered, key: Key, level: Level) {
  require view.holds(key), level <= view.tree.root_level

  spec node = view.tree.node_at(key, level)
  claim view.is_filled(node, level, slot_of(key, level))

  block_has_nodes(view.tree, key, level)
  if level == 1 {
    spec leaf = view.tree.child_of(node, slot_of(key, 1))
    prove leaf == view.tree.node_at(key, 0)
  }
}

// Whether an occupied slot is a cell or a leaf whose blocks are all passed.
pub inline fn Filtered.passes(self, node: Node, level: Level, slot: Slot) -> Bool {
  proved require node.has(slot)
  claim result == not @is_filled(node, level, slot)

  if not @filter.may_pass or level > 1 { return false }
  cells = if level == 0 { Node { ..node, mask: bit(slot) } } else { @tree.child(node, slot) }
  @counted_in(cells) == 0
}

// The cells of a leaf whose blocks count.
pub inline fn Filtered.counted_in(self, leaf: Node) -> u64 {
  claim every slot in 0..64 {
    has_bit(result, slot) == (leaf.has(slot) and @counts_in(leaf, slot))
  }

  if leaf.mask == 0 or not @filter.may_pass { return leaf.mask }
  @tree.counted(leaf, @filter)
}

// The same, among some solid cells of the window's leaf at `corner`.
pub inline fn Filtered.counted(self, corner: Spot, cells: u64, node: ProofOnly<[Int; 3]>) -> u64 {
  spec window = @tree.window
  proved require window.covers(node), is_in_node(node, node, 0), corner == window.spot_for(node)
  claim result & ~cells == 0
  claim every cell: [Int; 3] {
    if is_in_node(cell, node, 0) {
      has_bit(result, slot_in(cell, 0))
        == (has_bit(cells, slot_in(cell, 0)) and @window_counts(cell))
    }
  }

  if cells == 0 or not @filter.may_pass { return cells }
  proof paint_is_read(window, node)
  proof paint_is_shared(window, node)
  @tree.mixes.counted(@tree.window.paint_at(corner), cells, @filter)
}

// Each of these cells of the window's leaf has a kind that counts.
pub spec fn Filtered.counts_all(self, node: [Int; 3], cells: u64) -> Bool {
  every cell: [Int; 3] {
    if is_in_node(cell, node, 0) and has_bit(cells, slot_in(cell, 0)) { @window_counts(cell) }
  }
}

// Whether the block in a solid cell of the window counts.
pub inline fn Filtered.counts_at(self, spot: Spot) -> Bool {
  spec window = @tree.window
  spec cell = window.cell_for(spot)
  proved require window.covers(cell), spot == window.spot_for(cell)
  claim result == @window_counts(cell)

  if not @filter.may_pass { return true }
  proof paint_is_read(window, cell)
  @filter.counts(@tree.window.block(@tree.mixes, spot))
}
