import random
import ../tests/fixtures { offset }
import ./filter { no_filter }
import ./space { Cell, Hitbox, Motion }
import ./sweep { is_swept_in_window }
import ./tree { Tree }

// A cell that's at least 2,000 from the origin on some axis.
fn distant_cell(edit rng: random.Rng) -> Cell {
  var axes = [rng.below(40), rng.below(40), rng.below(40)]
  for _ in 0..rng.between(1, 3) {
    axes[rng.below(3)] = (2 * rng.below(2) - 1) * rng.between(2000, 500_000)
  }

  Cell(axes[0], axes[1], axes[2])
}

test "distant blocks never send a query at the main area down from the tree's root" (seed: Int) {
  var rng = random.new(seed), tree = Tree.new()
  for _ in 0..rng.below(4) {
    cell = distant_cell(edit rng)
    tree.fill(cell, Cell(cell.x + 9, cell.y + rng.below(4), cell.z + 9), 2)
  }

  for z in 0..48 { tree.fill(Cell(0, 8, z), Cell(47, 15, z), 1) }
  for _ in 0..rng.below(4) { tree.set(distant_cell(edit rng), 3) }
  for _ in 0..30 {
    from = Cell(rng.below(48), rng.below(16), rng.below(48)).center()
    to = from.moved(offset(edit rng, 1000))
    first = tree.window.spot_of(first_cell(from, to)) else panic("the area is in the window")
    expect walk_chunks(Filtered { tree, filter: no_filter }, from, to, first) is not :unknown

    low = from.moved(offset(edit rng, 20))
    box = Hitbox { low, high: low.moved(Motion { x: 600, y: 1800, z: 600 }) }
    expect is_swept_in_window(tree, box, offset(edit rng, [1, 80][rng.below(2)]))
  }
}
