import random
import ./paint { records_for, records_in_use }
import ./pool { capacity_for, room_in_use }

// The nodes that these cells need: one for each region that has any, at every size up to the first
// at which one region has them all.
fn nodes_needed(cells: [Cell]) -> Int {
  var count = 0, width = 4
  loop {
    regions = Set.of(cells.map(cell => cell.axes().map(n => (n + key_offset) / width)))
    count += regions.size
    if regions.size <= 1 { return count }
    width *= 4
  }
}

// The room that a node's descendants need, in nodes and in records for their paints.
fn room_needed(tree: Tree, node: Node, level: Int) -> (Int, Int) {
  if level == 0 { return (0, records_for(node.contents)) }
  var nodes = capacity_for(node.mask.count_ones()), records = 0
  for slot in 0..64 {
    if not node.has(slot) { continue }
    below = room_needed(tree, tree.child(node, slot), level - 1)
    nodes += below.0
    records += below.1
  }

  (nodes, records)
}

fn expect_same(tree: Tree, model: Map<Cell, Block>) {
  var visited = Map<Cell, Block>(), visits = 0
  tree.each((cell, block) => {
    visited[cell] = block
    visits += 1
  })

  expect visited == model and visits == model.size and tree.block_count == model.size
  expect model.all((cell, block) => tree.get(cell) == block)
  expect tree.node_count == nodes_needed(model.keys())

  // Whatever the tree can't reach has gone back to its pool.
  (nodes, records) = room_needed(tree, tree.root(), tree.root_level)
  expect room_in_use(tree.nodes) == nodes + 1 and records_in_use(tree.mixes) == records
}

// Erasing picks one of the cells that are solid, since a generated cell seldom is.
type Edit = set(Cell, Block) | erase(Cell) | erase_solid(u8)

test "it behaves like a Map, with just the nodes that it needs" (edits: List<Edit>) {
  var tree = Tree.new(), model = Map<Cell, Block>()
  for change in edits {
    match change {
      :set(cell, block) => {
        expect tree.get(cell) == model.get(cell)
        tree.set(cell, block)
        model[cell] = block
      }
      :erase(cell) => expect tree.erase(cell) == model.swap_remove(cell)
      :erase_solid(pick) => if model.size > 0 {
        cell = model.keys()[Int(pick) % model.size]
        expect tree.erase(cell) == model.swap_remove(cell)
      }
    }

    expect_same(tree, model)
  }
}

test "crowded nodes fill up and empty again, at any level" (seed: Int) {
  var rng = random.new(seed), tree = Tree.new(), model = Map<Cell, Block>(), cells = List<Cell>()
  spacing = 4.pow(rng.below(9))
  for n in 0..125 {
    cells.push(Cell((n % 5) * spacing, (n / 5 % 5) * spacing, -(n / 25) * spacing))
  }

  rng.shuffle(edit cells)
  for n, cell in cells {
    tree.set(cell, u16(n))
    model[cell] = u16(n)
    if n % 31 == 0 { expect_same(tree, model) }
  }

  rng.shuffle(edit cells)
  for n, cell in cells {
    expect tree.erase(cell) == model.swap_remove(cell) and tree.get(cell) is none
    if n % 31 == 0 { expect_same(tree, model) }
  }
}

test "a fill sets just the cells of its cuboid" (seed: Int) {
  var rng = random.new(seed), tree = Tree.new(), model = Map<Cell, Block>()
  for _ in 0..6 {
    low = Cell(rng.between(-6, 2), rng.between(-6, 2), rng.between(26, 34))
    high = Cell(low.x + rng.below(6), low.y + rng.below(10), low.z + rng.below(3))
    block = u16(rng.below(6))
    tree.fill(low, high, block)
    fill_model(edit model, low, high, block)
  }

  expect_same(tree, model)
}

fn fill_model(edit model: Map<Cell, Block>, low: Cell, high: Cell, block: Block) {
  for x in low.x..=high.x {
    for y in low.y..=high.y {
      for z in low.z..=high.z { model[Cell(x, y, z)] = block }
    }
  }
}
