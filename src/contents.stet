// Says which cells the tree holds, for the claims of the queries. It has no code.

part of tree

// Whether a cell has a block, going by the tree's nodes from its root down.
pub spec fn Tree.has_block(self, cell: [Int; 3]) -> Bool { is_in_world(cell) and @holds_cell(cell) }

pub spec fn Tree.holds_cell(self, cell: [Int; 3]) -> Bool {
  is_within(cell, [-key_offset; 3], key_limit)
    and @holds([cell[0] + key_offset, cell[1] + key_offset, cell[2] + key_offset])
}

// The kind of a cell's block, if it has one.
pub spec fn Tree.block_at(self, cell: [Int; 3]) -> Block {
  if not is_within(cell, [-key_offset; 3], key_limit) { return 0 }
  @block_with([cell[0] + key_offset, cell[1] + key_offset, cell[2] + key_offset])
}

pub spec fn Tree.block_with(self, key: Key) -> Block {
  @mixes.block_in(@node_at(key, 0).contents, slot_of(key, 0))
}

// What the queries take for granted about how the blocks are stored. The edits are only tested to
// keep it so, by `expect_same` in tree.tests.
pub spec fn Tree.is_sound(self) -> Bool {
  opaque

  @window.is_tidy()
    and (every cell: [Int; 3] {
      if @holds_cell(cell) { is_in_world(cell) }
    })
    and every cell: [Int; 3] {
      if @window.covers(cell) {
        @has_block(cell) == @window.has_block(cell)
      } else {
        not @has_block(cell) or (@loose_count > 0 and not @clearing.has(cell))
      }
    }
}

// What a query with a filter also takes for granted, which is tested in the same way.
pub spec fn Tree.kinds_agree(self) -> Bool {
  opaque

  every cell: [Int; 3] {
    if @window.has_block(cell) { @block_at(cell) == @window.block_at(@mixes, cell) }
  }
}

pub spec fn is_in_world(cell: [Int; 3]) -> Bool {
  -world_radius <= cell[0] < world_radius
    and -world_radius <= cell[1] < world_radius
    and -world_radius <= cell[2] < world_radius
}

pub spec fn Tree.holds(self, key: Key) -> Bool {
  is_within(key, @corner, node_width(@root_level)) and @node_at(key, 0).has(slot_of(key, 0))
}

// The node at one level on the way to a key. It's empty if the tree has none there.
pub spec fn Tree.node_at(self, key: Key, level: Level) -> Node {
  decreases max_levels - level

  if level >= @root_level { return @top() }
  (parent, slot) = (@node_at(key, level + 1), slot_of(key, level + 1))
  if parent.has(slot) { @child_of(parent, slot) } else { Node {} }
}

// These two are `root` and `child`, with an empty node wherever those would panic.
pub spec fn Tree.top(self) -> Node { @nodes.items.get(0) else Node {} }

pub spec fn Tree.child_of(self, node: Node, slot: Slot) -> Node {
  opaque

  if node.contents < 0 {
    return @window.leaf_in(~node.contents, 4 * spot_of_slot(slot))
  }

  child = @nodes.items.get(node.contents + node.rank(slot)) else return Node {}
  if child.is_link() {
    Node { ..child, mask: @window.chunk_or_none(~child.contents).mask }
  } else {
    child
  }
}

const key_limit = 1 << (2 * max_levels)

pub spec fn is_key(key: Key) -> Bool {
  0 <= key[0] < key_limit and 0 <= key[1] < key_limit and 0 <= key[2] < key_limit
}

// Whether a key is the lowest of some node at this level.
pub spec fn is_corner(key: Key, level: Level) -> Bool {
  is_key(key) and every axis in 0..3 {
    is_multiple(key[axis], level) and key[axis] + node_width(level) <= key_limit
  }
}

pub spec fn is_multiple(n: Int, level: Level) -> Bool {
  opaque

  n % node_width(level) == 0
}

pub spec fn is_within(key: Key, corner: Key, width: Int) -> Bool {
  corner[0] <= key[0] < corner[0] + width
    and corner[1] <= key[1] < corner[1] + width
    and corner[2] <= key[2] < corner[2] + width
}

proof fn corner_is_unique(key: Key, corner: Key, other: Key, level: Level) {
  require is_corner(corner, level),
    is_corner(other, level),
    is_within(key, other, node_width(level))
  claim is_within(key, corner, node_width(level)) == (corner == other)
}

// The digit of a key's coordinate at one level.
pub spec fn digit_at(n: Int, level: Level) -> Int {
  opaque

  claim 0 <= result < 4

  (n >> (2 * level)) & 3
}

pub proof fn slot_has_digits(key: Key, level: Level) {
  claim every axis in 0..3 {
    digit_of(slot_of(key, level), axis) == digit_at(key[axis], level)
  }
}

pub proof fn digit_is_place(corner: Int, n: Int, level: Level) {
  require is_multiple(corner, level), corner <= n < corner + node_width(level)

  spec low = corner + digit_at(n, level) * slot_width(level)
  claim low <= n < low + slot_width(level)
}

pub spec fn corner_of_slot(corner: Key, level: Level, slot: Slot) -> Key {
  require is_key(corner)

  width = slot_width(level)
  [
    corner[0] + digit_of(slot, 0) * width,
    corner[1] + digit_of(slot, 1) * width,
    corner[2] + digit_of(slot, 2) * width,
  ]
}

// A slot's cube has just the keys of its node that are in that slot.
pub proof fn slot_is_cube(corner: Key, level: Level, slot: Slot, key: Key) {
  require is_corner(corner, level)

  spec (inner, width) = (corner_of_slot(corner, level, slot), slot_width(level))
  claim is_within(key, inner, width)
    == (is_within(key, corner, node_width(level)) and slot_of(key, level) == slot)
  claim is_key(inner)
    and if level > 0 {
      is_corner(inner, level - 1) and node_width(level - 1) == width
    }

  claim width > 0 and node_width(level) == 4 * width

  prove width > 0 and node_width(level) == 4 * width by { cases level }
  prove every axis in 0..3 { corner[axis] <= inner[axis] <= corner[axis] + 3 * width }
  slot_has_digits(key, level)
  if is_within(key, corner, node_width(level)) {
    prove every axis in 0..3 {
      (inner[axis] <= key[axis] < inner[axis] + width)
        == (digit_of(slot, axis) == digit_at(key[axis], level))
    } by {
      digit_is_place(corner[axis], key[axis], level)
    }
  }

  if level > 0 {
    prove node_width(level - 1) == width
    prove every axis in 0..3 { is_multiple(inner[axis], level - 1) } by {
      prove corner[axis] % node_width(level) == 0
    }
  }
}

// Whether two keys are in one node at this level.
pub spec fn share_node(key: Key, other: Key, level: Level) -> Bool {
  every axis in 0..3 {
    key[axis] >> (2 * level + 2) == other[axis] >> (2 * level + 2)
  }
}

pub proof fn corner_is_shared(key: Key, corner: Key, level: Level) {
  require is_corner(corner, level), is_within(key, corner, node_width(level))
  claim share_node(key, corner, level)

  prove every axis in 0..3 {
    key[axis] >> (2 * level + 2) == corner[axis] >> (2 * level + 2)
  } by {
    prove corner[axis] % node_width(level) == 0
      and corner[axis] <= key[axis] < corner[axis] + node_width(level)
  }
}

pub proof fn ancestors_are_shared(key: Key, other: Key, level: Level, above: Level) {
  require share_node(key, other, level), level <= above
  decreases above - level
  claim share_node(key, other, above)

  if level < above { ancestors_are_shared(key, other, level + 1, above) }
}

pub proof fn node_is_shared(tree: Tree, key: Key, other: Key, level: Level) {
  require share_node(key, other, level)
  decreases max_levels - level
  claim tree.node_at(key, level) == tree.node_at(other, level)

  if level < tree.root_level { node_is_shared(tree, key, other, level + 1) }
}

// Each node on the way to a block has that block's slot.
pub proof fn block_has_nodes(tree: Tree, key: Key, level: Level) {
  require tree.holds(key), level <= tree.root_level
  decreases level
  claim tree.node_at(key, level).has(slot_of(key, level))

  if level > 0 { block_has_nodes(tree, key, level - 1) }
}
