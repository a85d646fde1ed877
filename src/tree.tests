import random
import ./paint { bytes_in_use, bytes_needed, records_for, records_in_use }
import ./pool { capacity_for, room_in_use }
import ./window { expect_tidy }

// Opens the window around a cuboid, whether or not that's worth it, if the tree is tall enough. It
// has no headroom, so that queries often leave it.
pub fn force_window(edit tree: Tree, low: Cell, high: Cell) {
  if tree.root_level < 2 { return }
  tree.close_window()
  bounds = Bounds.around(low, high)
  tree.window.resize(bounds, bounds.high[1])
  tree.link_window()
  tree.find_clearing()
}

// The nodes that these cells need: one for each region that has any, at every size up to the first
// at which one region has them all.
fn nodes_needed(cells: [Cell]) -> Int {
  var count = 0, width = 4
  loop {
    regions = Set.of(cells.map(cell => cell.axes().map(n => (n + key_offset) / width)))
    count += regions.size
    if regions.size <= 1 { return count }
    width *= 4
  }
}

// The room that a node's descendants need, in nodes and in records for their paints.
fn room_needed(tree: Tree, node: Node, level: Int) -> (Int, Int) {
  if level == 0 { return (0, records_for(node.contents)) }
  is_in_window = node.contents < 0
  var nodes = if is_in_window { 0 } else { capacity_for(node.mask.count_ones()) }, records = 0
  for slot in 0..64 {
    if not node.has(slot) { continue }
    below = room_needed(tree, tree.child(node, slot), level - 1)
    nodes += below.0
    records += below.1
  }

  (nodes, records)
}

// The bytes that it takes to say which kind each of these blocks is.
fn paint_needed(model: Map<Cell, Block>) -> Int {
  var leaves = Map<(Int, Int, Int), List<Block>>()
  for cell, block in model {
    leaves.get_or_insert((cell.x >> 2, cell.y >> 2, cell.z >> 2), []).push(block)
  }

  leaves.values().sum(blocks => bytes_needed(blocks))
}

// Whether one cell comes before another in the tree's order. In the smallest region that has both,
// their slots are compared by z, then y, then x.
fn comes_before(a: Cell, b: Cell) -> Bool {
  var (mine, theirs) = (key_of(a), key_of(b))
  while 3.any_below(axis => mine[axis] / 4 != theirs[axis] / 4) {
    for axis in 0..3 {
      (mine[axis], theirs[axis]) = (mine[axis] / 4, theirs[axis] / 4)
    }
  }

  (mine[2], mine[1], mine[0]) < (theirs[2], theirs[1], theirs[0])
}

// A tree and a Map that are given the same edits.
type Twins { tree: Tree, model: Map<Cell, Block> }

fn Twins.new() -> Twins { Twins { tree: Tree.new(), model: Map() } }

fn Twins.set(edit self, cell: Cell, block: Block) {
  @tree.set(cell, block)
  @model[cell] = block
}

fn Twins.fill(edit self, low: Cell, high: Cell, block: Block) {
  @tree.fill(low, high, block)
  for cell in cells_between(low, high) { @model[cell] = block }
}

fn Twins.erase(edit self, cell: Cell) { expect @tree.erase(cell) == @model.swap_remove(cell) }

fn Twins.erase_cuboid(edit self, low: Cell, high: Cell) {
  for cell in cells_between(low, high) { @erase(cell) }
}

fn cells_between(low: Cell, high: Cell) -> List<Cell> {
  var cells = List<Cell>()
  for x in low.x..=high.x {
    for y in low.y..=high.y {
      for z in low.z..=high.z { cells.push(Cell(x, y, z)) }
    }
  }

  cells
}

fn expect_same(twins: Twins) {
  Twins { tree, model } = twins
  var visited = Map<Cell, Block>(), previous: Cell? = none
  tree.each((cell, block) => {
    visited[cell] = block
    if previous is some(earlier) { expect comes_before(earlier, cell) }
    previous = cell
  })

  expect visited == model and tree.block_count() == model.size
  expect model.all((cell, block) => tree.get(cell) == block)
  expect tree.node_count() == nodes_needed(model.keys())

  // A query that leaves the window stops there if this count is 0, or if it stays in the clearing.
  loose = model.keys().filter(cell => tree.window.spot_of(cell.axes()) is none)
  expect tree.loose_count == loose.size and not loose.any(cell => tree.clearing.has(cell.axes()))

  // A ray stops once it has passed these bounds, so they have to be just those of the blocks.
  var extent: Bounds? = none
  for cell in model.keys().filter(cell => tree.window.spot_of(cell.axes()) is not none) {
    extent = Bounds.around(cell, cell).joined(extent else Bounds.around(cell, cell))
  }

  expect tree.window.extent.bounds == (extent else Window.closed().bounds())

  // Whatever the tree can't reach has gone back to its pool.
  (nodes, records) = room_needed(tree, tree.root(), tree.root_level)
  expect room_in_use(tree.nodes) == nodes + 1 and records_in_use(tree.mixes) == records
  expect bytes_in_use(tree.mixes) == paint_needed(model)
  expect_tidy(tree.window)
}

// Erasing picks one of the cells that are solid, since a generated cell seldom is.
type Edit = set(Cell, Block) | erase(Cell) | erase_solid(u8)

test "it behaves like a Map, with just the nodes that it needs" (edits: List<Edit>) {
  var twins = Twins.new()
  for change in edits {
    match change {
      :set(cell, block) => {
        expect twins.tree.get(cell) == twins.model.get(cell)
        twins.set(cell, block)
      }
      :erase(cell) => twins.erase(cell)
      :erase_solid(pick) => if twins.model.size > 0 {
        cell = twins.model.keys()[Int(pick) % twins.model.size]
        twins.erase(cell)
      }
    }

    expect_same(twins)
  }
}

test "crowded nodes fill up and empty again, at any level" (seed: Int) {
  var rng = random.new(seed), twins = Twins.new(), cells = List<Cell>()
  spacing = 4.pow(rng.below(9))
  for n in 0..125 {
    cells.push(Cell((n % 5) * spacing, (n / 5 % 5) * spacing, -(n / 25) * spacing))
  }

  rng.shuffle(edit cells)
  for n, cell in cells {
    twins.set(cell, u16(n))
    if n % 31 == 0 { expect_same(twins) }
  }

  rng.shuffle(edit cells)
  for n, cell in cells {
    twins.erase(cell)
    expect twins.tree.get(cell) is none
    if n % 31 == 0 { expect_same(twins) }
  }
}

test "a fill sets just the cells of its cuboid" (seed: Int) {
  var rng = random.new(seed), twins = Twins.new()
  for _ in 0..6 {
    low = Cell(rng.between(-6, 2), rng.between(-6, 2), rng.between(26, 34))
    high = Cell(low.x + rng.below(6), low.y + rng.below(10), low.z + rng.below(3))
    block = u16(rng.below(6))
    twins.fill(low, high, block)
  }

  expect_same(twins)
}

test "a leaf takes just the room that its kinds need, as they come and go" (seed: Int) {
  var rng = random.new(seed), twins = Twins.new()

  // These make the tree tall enough for a window.
  for cell in [Cell(-99, 0, 0), Cell(99, 0, 0)] { twins.set(cell, 1) }
  if rng.chance(0.5) { force_window(edit twins.tree, Cell(0, 0, 0), Cell(0, 0, 0)) }
  kinds: [Block; 7] = [0, 65_535, 1, 64, 32_768, 7, 8]
  (kind_count, depth) = (rng.between(2, 7), rng.between(1, 4))
  for _ in 0..60 {
    low = Cell(rng.below(4), rng.below(depth), rng.below(depth))
    high = Cell(rng.between(low.x, 3), rng.between(low.y, depth - 1), rng.between(low.z, depth - 1))
    block = kinds[rng.below(kind_count)]
    match rng.below(8) {
      0 => twins.erase_cuboid(low, high)
      1 => twins.erase_cuboid(low, low)
      2 => twins.fill(low, high, block)
      else => twins.set(low, block)
    }

    expect_same(twins)
  }
}

test "edits match a Map wherever the window is, and as it grows, moves and closes" (seed: Int) {
  var rng = random.new(seed), twins = Twins.new()
  places = [0, 0, 24, -170, 5000, -world_radius + 8, world_radius - 30]
  for _ in 0..8 {
    near = places[rng.below(places.size)]
    low = Cell(near + rng.between(-8, 8), rng.between(-8, 8), near + rng.between(-8, 8))
    high = Cell(low.x + rng.below(20), low.y + rng.below(3), low.z + rng.below(12))
    tall = Cell(low.x + 1, low.y + rng.below(50), low.z + rng.below(2))
    block = u16(rng.below(7))
    match rng.below(7) {
      0 => force_window(edit twins.tree, low, high)
      1 => for cell in twins.model.keys() {
        if cell.x >= low.x { twins.erase(cell) }
      }
      2 => for cell in twins.model.keys().first_items(40) { twins.set(cell, u16(rng.below(7))) }
      3 => twins.fill(low, tall, block)
      else => twins.fill(low, high, block)
    }

    expect_same(twins)
  }

  for cell in twins.model.keys() { twins.erase(cell) }
  expect_same(twins)
  expect twins.tree.storage_bytes() == Tree.new().storage_bytes()
}

test "full chunks share their masks, until a cell is erased" {
  var twins = Twins.new()
  twins.fill(Cell(0, -3, 0), Cell(31, 17, 15), 1)
  twins.fill(Cell(2, 1, 2), Cell(3, 9, 2), 2)
  twins.erase(Cell(2, 5, 2))
  expect_same(twins)
  twins.tree.set(Cell(2, 5, 2), 3)
  expect twins.tree.get(Cell(2, 5, 2)) == 3
  expect_tidy(twins.tree.window)
}
