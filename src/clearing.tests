import random

test "only the blocks that are still there hold the clearing in" (seed: Int) {
  var rng = random.new(seed), tree = Tree.new(), strays = List<Cell>()
  tree.fill(Cell(0, 0, 0), Cell(47, 7, 47), 1)
  for _ in 0..40 {
    if strays.is_empty() or rng.chance(0.6) {
      axes = List.filled_by(3, _ => rng.between(-3, 3) * [100, 700, 9000][rng.below(3)] - 1)
      strays.push(Cell(axes[0], axes[1], axes[2]))
      tree.set(Cell(axes[0], axes[1], axes[2]), 2)
    } else {
      _ = tree.erase(strays.swap_remove(rng.below(strays.size)))
    }

    loose = strays.filter(cell => tree.get(cell) == 2 and not tree.window.bounds().has(cell.axes()))
    if loose.is_empty() { continue }
    expect not loose.any(cell => tree.clearing.has(cell.axes()))
    chunks = loose.map(cell => Bounds.around(cell, cell))
    for axis in 0..3 {
      (low, high) = (tree.clearing.low[axis], tree.clearing.high[axis])
      expect low == -world_radius or chunks.any(chunk => chunk.high[axis] == low)
      expect high == world_radius or chunks.any(chunk => chunk.low[axis] == high)
    }
  }
}

test "a search to widen the clearing gives up beside a wide land, and doesn't start again" {
  var tree = Tree.new()
  tree.fill(Cell(0, 0, 0), Cell(63, 15, 63), 1)
  tree.fill(Cell(90_000, 0, 0), Cell(90_000, 0, 9999), 1)
  for _ in 0..3 {
    tree.set(Cell(48_000, 0, 0), 2)
    _ = tree.erase(Cell(48_000, 0, 0))
    expect tree.clearing == Bounds { ..whole_world, high: [47_984, world_radius, world_radius] }
  }
}
