// Finds the blocks that a box overlaps. It's the search of a sweep that goes nowhere, but since no
// block is nearer than another, it takes them in the tree's order.

part of sweep

pub fn overlaps(view: Filtered, box: Hitbox) -> Bool {
  claim if view.is_sound() { result == is_in_block(view, box) }

  tree = view.tree
  Search.still(box).has_any(view, tree.root(), root_cell(tree), tree.root_level)
}

// Visits each of them once, and stops if `visit` fails.
pub fn each_in<E>(view: Filtered, box: Hitbox, visit: fn(Cell, Block) fails E) fails E {
  tree = view.tree
  Search.still(box).each(view, tree.root(), root_cell(tree), tree.root_level, visit)
}

inline fn Search.still(box: Hitbox) -> Search {
  claim result.move() == move_of(box, [0; 3]) and result.is_bounded_by(result.travel)

  Hitbox { low, high } = box
  var search = Search { low: [low.x, low.y, low.z], high: [high.x, high.y, high.z], travel: [0; 3] }
  search.bound_cells(search.travel)
  search
}

simd fn Search.has_any(self, view: Filtered, node: Node, corner: [Int; 3], level: Level) -> Bool {
  proved require @is_bounded_by(@travel), is_node_at(view.tree, node, corner, level)
  decreases level

  var rest = @slots_to_visit(view, node, corner, level)
  if level == 0 { return rest != 0 }
  while rest != 0 {
    slot: Slot = rest.trailing_zeros()
    inner = slot_corner(corner, level, slot)
    if @has_any(view, view.tree.child(node, slot), inner, level - 1) { return true }
    rest &= rest - 1
  }

  false
}

simd fn Search.each<E>(
  self,
  view: Filtered,
  node: Node,
  corner: [Int; 3],
  level: Level,
  visit: fn(Cell, Block) fails E,
) fails E {
  proved require @is_bounded_by(@travel), is_node_at(view.tree, node, corner, level)
  decreases level

  var rest = @slots_to_visit(view, node, corner, level)
  while rest != 0 {
    slot: Slot = rest.trailing_zeros()
    inner = slot_corner(corner, level, slot)
    if level == 0 {
      visit(Cell(inner[0], inner[1], inner[2]), view.tree.block(node, slot))
    } else {
      @each(view, view.tree.child(node, slot), inner, level - 1, visit)
    }

    rest &= rest - 1
  }
}
