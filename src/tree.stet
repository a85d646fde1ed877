// Stores the blocks in a tree. A node divides a cube into 4 x 4 x 4 slots, and has one bit for each
// that says whether any block is in there.
//
// No node is empty, and the root is the smallest one that holds every block. So the shape of the
// tree depends only on which cells are solid, and a small world has a shallow tree wherever it is.
//
// placing.stet says how the window is placed, and what its plot, the clearing and the area are.

part clearing, contents, placing, relinking, survey

import ./areas { Tally, main_area, surroundings, widened, widest_gap }
import ./bounds { Bounds, chunk_width, whole_world }
import ./filter { Filter }
import ./growth { blocks_for_largest, grown_to, is_worth_it, with_headroom }
import ./masks { digit_of, slots_between }
import ./paint { Mixes }
import ./pool { Length, Pool }
import ./schedule { Schedule }
import ./space { Block, Cell, world_radius }
import ./spots { Spot, each_column, field_bits, field_of, spot_of_slot }
import ./window { Window, reading_is_right }

// A cell's coordinates, each with `key_offset` added.
pub type Key = [Int; 3]

// Cubes are aligned to their size, so without an offset the origin would be at a corner of every
// one, and any world around it would need the tallest tree. In base 4 this is 22222222200, which is
// well inside each cube, and still keeps a caller's 16-block chunks aligned.
pub const key_offset = 0x2a_aaa0

// A key has 11 digits in base 4, and each level of the tree takes one.
pub const max_levels = 11

// A slot at level n is 4^n cells wide. So the slots at level 0, in the leaves, are single cells.
pub type Level = Int where 0 <= it < max_levels

// A bit of a mask, numbered x + 4y + 16z.
pub type Slot = Int where 0 <= it < 64

// A leaf's contents are its paint. Above that, the children are packed in order in the tree's
// nodes, and `contents` is the index of the first. But a chunk that's in the window has the
// complement of its index there, and among the tree's nodes it's just a link, with no mask.
pub data Node { mask: u64 = 0, contents: Int = 0 }

pub type Tree {
  nodes: Pool<Node>,  // The root is always at index 0.
  pub readonly mixes: Mixes,
  pub readonly window: Window,        // It's only open while the root is above the chunks.
  pub readonly corner: Key = [0; 3],  // The root's lowest cell.
  pub readonly root_level: Level = 0,
  packed_count: Size = 0,  // How many nodes there are, apart from the window's leaves.
  pub readonly loose_count: Size = 0,  // How many blocks are outside the window.
  pub readonly clearing: Bounds = whole_world,  // None of those is within these bounds.
  area: Bounds = whole_world,  // Around the last review's main area, and all that has joined it.
  schedule: Schedule,
}
  claim is_corner(@corner, @root_level)

pub fn key_of(cell: Cell) -> Key {
  [cell.x + key_offset, cell.y + key_offset, cell.z + key_offset]
}

pub fn cell_of(key: Key) -> Cell {
  Cell { x: key[0] - key_offset, y: key[1] - key_offset, z: key[2] - key_offset }
}

// How many cells wide a slot is.
pub fn slot_width(level: Level) -> Int { 1 << (2 * level) }

// How many cells wide a node is.
pub fn node_width(level: Level) -> Int { 4 << (2 * level) }

// The slot that a cell is in, in its node at this level.
pub fn slot_of(key: Key, level: Level) -> Slot {
  shift = 2 * level
  ((key[0] >> shift) & 3) + 4 * ((key[1] >> shift) & 3) + 16 * ((key[2] >> shift) & 3)
}

// The lowest cell of a slot, given its node's.
pub fn slot_corner(corner: Key, level: Level, slot: Slot) -> Key {
  claim every axis in 0..3 {
    result[axis] == corner[axis] + digit_of(slot, axis) * slot_width(level)
  }

  width = slot_width(level)
  [
    corner[0] + (slot & 3) * width,
    corner[1] + ((slot >> 2) & 3) * width,
    corner[2] + (slot >> 4) * width,
  ]
}

// The lowest cell of the node at this level that holds a cell.
pub fn node_corner(key: Key, level: Level) -> Key {
  claim if is_key(key) {
    is_corner(result, level) and is_within(key, result, node_width(level))
  }

  high_bits = -node_width(level)
  [key[0] & high_bits, key[1] & high_bits, key[2] & high_bits]
}

pub fn bit(slot: Slot) -> u64 { u64(1) << slot }

pub fn Node.has(self, slot: Slot) -> Bool { (@mask & bit(slot)) != 0 }

fn Node.length(self) -> Length { @mask.count_ones() }

// How many occupied slots come before this one.
fn Node.rank(self, slot: Slot) -> Length { (@mask & (bit(slot) - 1)).count_ones() }

fn Node.index_of(self, slot: Slot) -> Size { @contents + @rank(slot) }

fn link_to(index: Size) -> Node { Node { contents: ~index } }

fn Node.is_link(self) -> Bool { @mask == 0 }

// Stores a child for an empty slot, and returns the node that has it.
fn Node.adding(self, edit pool: Pool<Node>, slot: Slot, child: Node) -> Node {
  Node { mask: @mask | bit(slot), contents: pool.insert(@contents, @length(), @rank(slot), child) }
}

// Drops an occupied slot's child, and returns the node without it.
fn Node.removing(self, edit pool: Pool<Node>, slot: Slot) -> Node {
  Node { mask: @mask & ~bit(slot), contents: pool.remove(@contents, @length(), @rank(slot)) }
}

pub fn Tree.new() -> Tree {
  var nodes = Pool<Node>.new()
  _ = nodes.insert(0, 0, 0, Node {})
  Tree { nodes, mixes: Mixes.new(), window: Window.closed(), schedule: Schedule.new() }
}

// In a tree with no blocks, this has no bits set and doesn't count as a node.
pub fn Tree.root(self) -> Node {
  claim result == @top()

  @nodes.items[0]
}

// The node in an occupied slot above level 0.
pub inline fn Tree.child(self, node: Node, slot: Slot) -> Node {
  claim result == @child_of(node, slot)

  proof unfold @child_of(node, slot)
  if node.contents >= 0 { return @followed(@nodes.items[node.index_of(slot)]) }
  chunk = @window.chunk(~node.contents)
  spot = 4 * spot_of_slot(slot)
  Node { mask: @window.mask(chunk.masks, spot), contents: @window.paint(chunk.paints, spot) }
}

// The node of a spot's chunk, which has no bits set if there's none.
pub inline fn Tree.chunk_at(self, spot: Spot) -> Node { @followed(link_to(@window.index_of(spot))) }

inline fn Tree.followed(self, node: Node) -> Node {
  if node.is_link() { Node { ..node, mask: @window.chunk(~node.contents).mask } } else { node }
}

// The block in an occupied slot of a leaf.
pub fn Tree.block(self, leaf: Node, slot: Slot) -> Block { @mixes.block(leaf.contents, slot) }

// The cells of a leaf whose blocks count. A query with no filter never comes here.
pub inline fn Tree.counted(self, leaf: Node, filter: Filter) -> u64 {
  proved require filter.may_pass

  @mixes.counted(leaf.contents, leaf.mask, filter)
}

pub fn Tree.node_count(self) -> Size { @packed_count + @window.leaf_count }

pub fn Tree.block_count(self) -> Size { @loose_count + @window.block_count }

// Whether the window is known to have every block in the cuboid between two cells.
pub inline fn Tree.is_all_in_window(self, first: [Int; 3], last: [Int; 3]) -> Bool {
  @loose_count == 0 or (@clearing.has(first) and @clearing.has(last))
}

// The room that the nodes and blocks have taken, including what's waiting to be used again.
pub fn Tree.storage_bytes(self) -> Int {
  16 * @nodes.items.size + @mixes.storage_bytes() + @window.storage_bytes()
}

pub inline fn Tree.get(self, cell: Cell) -> Block? {
  claim if @is_sound() { (result is not none) == @has_block(cell.axes()) }
  claim if @kinds_agree() and result is some(block) { block == @block_at(cell.axes()) }

  spot = @window.spot_of(cell.axes()) else return @get_loose(key_of(cell))
  proof reading_is_right(@window, cell.axes())
  proof window.paint_is_read(@window, cell.axes())
  if @window.is_solid(spot) { @window.block(@mixes, spot) } else { none }
}

fn Tree.get_loose(self, key: Key) -> Block? {
  proved require is_key(key)
  claim (result is not none) == @holds(key)
  claim if result is some(block) { block == @block_with(key) }

  proof corner_is_unique(key, @corner, node_corner(key, @root_level), @root_level)
  if not @covers(key) { return none }
  var node = @root()
  for level in reverse 1..@root_level + 1 {
    invariant node == @node_at(key, level - 1)

    proof if @holds(key) { block_has_nodes(self, key, level) }
    slot = slot_of(key, level)
    if not node.has(slot) { return none }
    node = @child(node, slot)
  }

  slot = slot_of(key, 0)
  if node.has(slot) { @block(node, slot) } else { none }
}

// Only a cell of one of the window's leaves is set directly. Any other takes a fill of one cell.
pub inline fn Tree.set(edit self, cell: Cell, block: Block) {
  if @window.spot_of(cell.axes()) is some(spot) and @window.set(edit @mixes, spot, block) {
    @after_edit()
  } else {
    @fill(cell, cell, block)
  }
}

// Sets every cell from `low` to `high`, a leaf at a time.
pub simd fn Tree.fill(edit self, low: Cell, high: Cell, block: Block) {
  first = @window.spot_of(low.axes()) else return @fill_anywhere(low, high, block)
  last = @window.spot_of(high.axes()) else return @fill_anywhere(low, high, block)
  if high.y >= @window.ceiling { return @fill_anywhere(low, high, block) }
  each_column(first, last, (foot, cells) => {
    // Counted from the bottom of the chunk that `spot` is in, the heights from `bottom` up to
    // `top`.
    var spot = foot
    var bottom = field_of(foot, 1) & 15
    var top = field_of(last, 1) - (field_of(foot, 1) & -16)
    loop {
      levels = (u16(0xffff) >> (15 - min(top, 15))) & (u16(0xffff) <<% bottom)
      @put(spot, levels >> (bottom & 12), cells, block)
      if top < 16 { break }
      spot = (spot | (u64(15) << field_bits)) +% (u64(1) << field_bits)
      (bottom, top) = (0, top - 16)
    }
  })

  @after_fill(low, high)
}

// The same, for a cuboid that isn't all within the window's plot.
fn Tree.fill_anywhere(edit self, low: Cell, high: Cell, block: Block) {
  before = @block_count()
  count = (high.x - low.x + 1) * (high.y - low.y + 1) * (high.z - low.z + 1)
  for z in (low.z & -4)..=high.z by 4 {
    for x in (low.x & -4)..=high.x by 4 {
      for y in (low.y & -4)..=high.y by 4 {
        cells = slots_between(
          [max(low.x - x, 0), max(low.y - y, 0), max(low.z - z, 0)],
          [min(high.x - x, 3), min(high.y - y, 3), min(high.z - z, 3)],
        )

        if @window.spot_of([x, y, z]) is none or y >= @window.ceiling {
          @before_fill_outside_plot(low, high, count)
        }

        match @window.spot_of([x, y, z]) {
          some(spot) => @put(spot, 15, cells, block)
          none => @put_loose(Cell(x, y, z), cells, block)
        }
      }
    }
  }

  @after_fill_outside_plot(low, high, @block_count() - before)
}

// Does what `Window.put` does, and first adds the chunk if it's missing.
inline fn Tree.put(edit self, spot: Spot, levels: u16, cells: u64, block: Block) {
  if @window.chunk_at(spot).mask == 0 { @add_chunk(spot) }
  @window.put(edit @mixes, spot, levels, cells, block)
}

fn Tree.add_chunk(edit self, spot: Spot) {
  at = @reach(key_of(@window.cell_at(spot)), 1)
  @nodes.items[at] = link_to(@window.index_of(spot))
  @window.add_chunk(spot)
}

// Puts a block in some cells of the leaf that holds `cell`, which is outside the window.
fn Tree.put_loose(edit self, cell: Cell, cells: u64, block: Block) {
  if @loose_count == 0 { @clearing = whole_world }
  @narrow_clearing(cell)
  at = @reach(key_of(cell), 0)
  edit leaf = @nodes.items[at]
  leaf.contents = @mixes.painted(leaf.contents, leaf.mask, cells, block)
  @loose_count += (cells & ~leaf.mask).count_ones()
  leaf.mask |= cells
}

// Returns the index of a cell's node at one level, and adds any nodes that are missing on the way.
fn Tree.reach(edit self, key: Key, goal: Level) -> Size {
  proved require is_key(key)

  if @packed_count == 0 {
    @corner = node_corner(key, @root_level)
    @packed_count = 1
  }

  while not @covers(key) {
    decreases max_levels - @root_level

    @raise_root()
  }

  var at: Size = 0
  for level in reverse goal + 1..@root_level + 1 {
    slot = slot_of(key, level)
    var node = @nodes.items[at]
    if not node.has(slot) {
      node = node.adding(edit @nodes, slot, Node {})
      @nodes.items[at] = node
      @packed_count += 1
    }

    at = node.index_of(slot)
  }

  at
}

fn Tree.covers(self, key: Key) -> Bool { node_corner(key, @root_level) == @corner }

// Puts a new root above the old one.
fn Tree.raise_root(edit self) {
  old_root = @root()
  @root_level += 1
  root = Node {}.adding(edit @nodes, slot_of(@corner, @root_level), old_root)
  @nodes.items[0] = root
  @corner = node_corner(@corner, @root_level)
  @packed_count += 1
}

// Empties a cell, and returns the block that was there.
pub inline fn Tree.erase(edit self, cell: Cell) -> Block? {
  spot = @window.spot_of(cell.axes()) else return @erase_loose(key_of(cell))
  if not @window.is_solid(spot) { return none }
  block = @window.block(@mixes, spot)
  if @window.erase(edit @mixes, spot) { @unlink(key_of(cell)) }
  @after_erase()
  block
}

// Frees the link to a chunk in the window that's now empty.
fn Tree.unlink(edit self, key: Key) {
  @prune(key, @path_to(key, 1) else panic("each chunk in the window has a link"), 1)
  @shrink_window()
}

fn Tree.erase_loose(edit self, key: Key) -> Block? {
  path = try @path_to(key, 0)
  leaf = @nodes.items[path[0]]
  slot = slot_of(key, 0)
  if not leaf.has(slot) { return none }
  block = @block(leaf, slot)
  if @block_count() == 1 {
    self = Tree.new()
    return block
  }

  rest = leaf.mask & ~bit(slot)
  @nodes.items[path[0]].mask = rest
  @loose_count -= 1
  if rest == 0 {
    @mixes.release(leaf.contents)
    is_chunk_gone = @nodes.items[path[1]].length() == 1
    @prune(key, path, 0)
    if is_chunk_gone { @widen_clearing(cell_of(key)) }
  } else {
    @nodes.items[path[0]].contents = @mixes.shrunk(leaf.contents, rest)
  }

  @after_erase()
  block
}

// The index of a cell's node at each level from `goal` up, if it has them.
inline fn Tree.path_to(self, key: Key, goal: Level) -> [Size; max_levels]? {
  if not @covers(key) { return none }
  var path = [Size(0); max_levels]
  for level in reverse goal + 1..@root_level + 1 {
    node = @nodes.items[path[level]]
    slot = slot_of(key, level)
    if not node.has(slot) { return none }
    path[level - 1] = node.index_of(slot)
  }

  path
}

// Frees the empty node at one level of a path, and each above it that's then empty.
fn Tree.prune(edit self, key: Key, path: [Size; max_levels], lowest: Level) {
  // Another block is left somewhere, so the root isn't empty and this stops by then.
  var level: Level = lowest
  while @nodes.items[path[level]].mask == 0 {
    level += 1
    parent = @nodes.items[path[level]]
    pruned = parent.removing(edit @nodes, slot_of(key, level))
    @nodes.items[path[level]] = pruned
    @packed_count -= 1
  }

  while @root_level > 0 and @root().length() == 1 {
    decreases @root_level

    @lower_root()
  }
}

// Replaces the root with its only child.
fn Tree.lower_root(edit self) {
  if @root_level == 2 { @close_window() }
  old_root = @root()
  slot = old_root.mask.trailing_zeros()
  @nodes.items[0] = @child(old_root, slot)
  _ = old_root.removing(edit @nodes, slot)
  proof slot_is_cube(@corner, @root_level, slot, @corner)
  @corner = slot_corner(@corner, @root_level, slot)
  @root_level -= 1
  @packed_count -= 1
}

// Visits every block, and stops if `visit` fails.
pub fn Tree.each<E>(self, visit: fn(Cell, Block) fails E) fails E {
  @each_under(@root(), @corner, @root_level, visit)
}

fn Tree.each_under<E>(self, node: Node, corner: Key, level: Level, visit: fn(Cell, Block) fails E)
    fails E {
  decreases level

  var rest = node.mask
  while rest != 0 {
    slot: Slot = rest.trailing_zeros()
    rest &= rest - 1
    inner = slot_corner(corner, level, slot)
    if level == 0 {
      visit(cell_of(inner), @block(node, slot))
    } else {
      @each_under(@child(node, slot), inner, level - 1, visit)
    }
  }
}
