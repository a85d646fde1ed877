// Finds the blocks that a box overlaps. It's the search of a sweep that goes nowhere, but since no
// block is nearer than another, it takes them in the tree's order.

part of sweep

// Whether there are any. A small box in the window needs no search, since one mask has its cells.
pub simd fn overlaps(view: Filtered, box: Hitbox) -> Bool {
  claim if view.is_sound() { result == is_in_block(view, box) }

  short_slide.overlaps(view, box) else overlaps_by_search(view, box)
}

simd fn overlaps_by_search(view: Filtered, box: Hitbox) -> Bool {
  claim if view.is_sound() { result == is_in_block(view, box) }

  tree = view.tree
  var search = Search(box, [0; 3])
  proof standing_meets_overlaps(box)
  if search.visit_window(view, box) {
    proof if view.is_sound() and search.best() is some(best) { window_agrees(view, best.corner) }
    return search.nearest is not none
  }

  search.has_any(view, tree.root(), axes_of(tree.corner), tree.root_level)
}

// Visits each of them once, and stops if `visit` fails.
pub simd fn each_in<E>(view: Filtered, box: Hitbox, visit: fn(Cell, Block) fails E) fails E {
  tree = view.tree
  search = Search(box, [0; 3])
  if not search.suits_window(tree, box) {
    return search.each(view, tree.root(), axes_of(tree.corner), tree.root_level, visit)
  }

  if not tree.window.overlaps(search.first_cell, search.last_cell) { return }
  (corner, level) = search.cube_around()
  search.each_chunk(view, corner, level, visit)
}

// The lowest cell and the level of the smallest node that could have the whole box, from a chunk
// up.
inline fn Search.cube_around(self) -> ([Int; 3], Level) {
  proved require is_in_world(@first_cell), is_in_world(@last_cell)
  claim is_cube(result.0, result.1)

  (first, last) = (key_of(cell_at(@first_cell)), key_of(cell_at(@last_cell)))
  differences = (first[0] ^ last[0]) | (first[1] ^ last[1]) | (first[2] ^ last[2])
  level: Level = ((differences | 15).bit_width() - 1) / 2
  (axes_of(node_corner(first, level)), level)
}

simd fn Search.has_any(self, view: Filtered, node: Node, corner: [Int; 3], level: Level) -> Bool {
  proved require @is_bounded_by(@travel), is_node_at(view.tree, node, corner, level)
  proved require @travel == [0; 3], @move().is_valid()
  decreases level
  claim if result {
    any cell: [Int; 3] { view.has_block(cell) and @move().spans(cell, 1) }
  } else {
    has_no_rival(view, @move(), none, corner, node_width(level))
  }

  slots = @slots_to_visit(view, node, corner, level)
  var rest = slots
  proof node_has_rivals(view, @move(), none, node, corner, level, slots, 0)
  while rest != 0 {
    invariant rest & ~slots == 0 and is_in_mask(view, @move(), none, corner, level, rest, 0)

    slot: Slot = rest.trailing_zeros()
    inner = slot_corner(corner, level, slot)
    proof {
      prove has_bit(slots, slot) and inner == cube_of(corner, level, slot)
      child_is_node(view.tree, node, corner, level, slot)
      prove if level == 0 { view.has_block(inner) }
    }

    if level == 0 or @has_any(view, view.tree.child(node, slot), inner, level - 1) { return true }
    proof slot_comes_off(view, @move(), none, none, corner, level, rest, 0)
    rest &= rest - 1
  }

  false
}

// Goes through the window's chunks in the tree's order. It reads no node above them, since distant
// blocks would add more of those.
simd fn Search.each_chunk<E>(
  self,
  view: Filtered,
  corner: [Int; 3],
  level: Level,
  visit: fn(Cell, Block) fails E,
) fails E {
  proved require @is_bounded_by(@travel), is_cube(corner, level)
  decreases level

  if level <= 1 {
    spot = view.tree.window.spot_of(corner) else return
    return @each(view, view.tree.chunk_at(spot), corner, level, visit)
  }

  var rest = @slots_in_reach(corner, level)
  while rest != 0 {
    slot: Slot = rest.trailing_zeros()
    @each_chunk(view, slot_corner(corner, level, slot), level - 1, visit)
    rest &= rest - 1
  }
}

simd fn Search.each<E>(
  self,
  view: Filtered,
  node: Node,
  corner: [Int; 3],
  level: Level,
  visit: fn(Cell, Block) fails E,
) fails E {
  proved require @is_bounded_by(@travel), is_cube(corner, level)
  decreases level

  var rest = @slots_to_visit(view, node, corner, level)
  while rest != 0 {
    slot: Slot = rest.trailing_zeros()
    inner = slot_corner(corner, level, slot)
    if level == 0 {
      visit(cell_at(inner), view.tree.block(node, slot))
    } else {
      @each(view, view.tree.child(node, slot), inner, level - 1, visit)
    }

    rest &= rest - 1
  }
}

// A box that stands still meets just the cells that it overlaps.
proof fn standing_meets_overlaps(box: Hitbox) {
  spec move = move_of(box, [0; 3])
  claim every cell: [Int; 3] {
    move.meets(cell, 1) == move.spans(cell, 1)
      and move.spans(cell, 1) == move.overlaps_after(cell, [0; 3])
  }
}
