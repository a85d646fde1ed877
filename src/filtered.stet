// The tree as a query sees it, without the blocks that its filter passes.
//
// The tree's masks know nothing of kinds. So a query finds the solid cells near its path as it
// always does, and then keeps those that count, a leaf at a time.

import ./filter { Filter }
import ./tree { Level, Node, Tree, is_in_world }
import ./window { Spot, is_in_node, reading_is_right, slot_in }

pub data Filtered { tree: read Tree, filter: read Filter }

// Whether a cell has a block that counts.
pub spec fn Filtered.has_block(self, cell: [Int; 3]) -> Bool {
  is_in_world(cell) and @holds_cell(cell)
}

pub spec fn Filtered.holds_cell(self, cell: [Int; 3]) -> Bool {
  @tree.holds_cell(cell) and @filter.counts(@tree.block_at(cell))
}

// The same, going by the window.
pub spec fn Filtered.window_has(self, cell: [Int; 3]) -> Bool {
  @tree.window.has_block(cell) and @filter.counts(@tree.window.block_at(@tree.mixes, cell))
}

// With no filter, this asks no more than that the tree is sound.
pub spec fn Filtered.is_sound(self) -> Bool {
  @tree.is_sound() and (not @filter.may_pass or @tree.kinds_agree())
}

pub proof fn window_agrees(view: Filtered, cell: [Int; 3]) {
  spec tree = view.tree

  require view.is_sound()

  claim tree.window.is_tidy()
  claim if tree.window.covers(cell) { view.has_block(cell) == view.window_has(cell) }
  claim if view.has_block(cell) {
    tree.window.covers(cell) or (tree.loose_count > 0 and not tree.clearing.has(cell))
  }
}

// A node of the tree, but a leaf has just its cells that count, which may be none.
pub inline fn Filtered.sifted(self, node: Node, level: Level) -> Node {
  claim @is_sifted(result, node, level)

  if not @filter.may_pass or level > 0 or node.mask == 0 { return node }
  Node { ..node, mask: @tree.mixes.counted(node.contents, node.mask, @filter) }
}

pub spec fn Filtered.is_sifted(self, sifted: Node, node: Node, level: Level) -> Bool {
  if level > 0 { return sifted == node }
  sifted.contents == node.contents
    and @tree.mixes.is_counted(sifted.mask, node.contents, node.mask, @filter)
}

// Those of a leaf's solid `cells` whose blocks count. The leaf is at `corner`.
pub inline fn Filtered.counted(self, corner: Spot, cells: u64, node: ProofOnly<[Int; 3]>) -> u64 {
  spec window = @tree.window
  proved require window.covers(node), is_in_node(node, node, 0), corner == window.spot_for(node)
  proved require cells & ~window.leaf_of(node) == 0
  claim result & ~cells == 0
  claim every cell: [Int; 3] {
    if is_in_node(cell, node, 0) {
      has_bit(result, slot_in(cell, 0)) == (has_bit(cells, slot_in(cell, 0)) and @window_has(cell))
    }
  }

  if cells == 0 or not @filter.may_pass { return cells }
  @tree.mixes.counted(@tree.window.paint_at(corner), cells, @filter)
}

// Whether the block in a solid cell of the window counts.
pub inline fn Filtered.counts_at(self, spot: Spot) -> Bool {
  spec window = @tree.window
  spec cell = window.cell_for(spot)
  proved require window.covers(cell), spot == window.spot_for(cell)
  claim result == @filter.counts(window.block_at(@tree.mixes, cell))

  proof reading_is_right(window, cell)
  not @filter.may_pass or @filter.counts(@tree.window.block(@tree.mixes, spot))
}
