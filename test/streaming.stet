// Keeps a square of ground around a traveler, by filling the next row of chunks ahead and erasing
// the row behind. The count of blocks never changes, so the memory has to level off.

import voxels { Cell, World }
import ./support/checks { check }

// In chunks.
const side = 16

const depth = 20
const block_count = side * 16 * side * 16 * depth

fn fill_row(edit world: World, row: Int) {
  world.fill(Cell(16 * row, 0, 0), Cell(16 * row + 15, depth - 1, 16 * side - 1), 1)
}

fn erase_row(edit world: World, row: Int) {
  for z in 0..16 * side {
    for y in 0..depth {
      for x in 16 * row..16 * row + 16 { _ = world.erase(Cell(x, y, z)) }
    }
  }
}

// Returns `storage_bytes` after each row.
fn travel(take start: World, rows: Int) -> List<Int> {
  var world = start
  for row in 0..side { fill_row(edit world, row) }
  List.filled_by(rows, row => {
    fill_row(edit world, row + side)
    erase_row(edit world, row)
    world.storage_bytes()
  })
}

fn most(sizes: [Int]) -> Int { sizes.max() else panic("there was a row") }

fn main() {
  sizes = travel(World.new(), 2048)
  check(most(sizes) <= sizes[0] + sizes[0] / 100, "it went from {sizes[0]} bytes to {most(sizes)}")

  // A block that's left at the start keeps the window stretched, until that isn't worth it.
  var with_home = World.new()
  with_home.set(Cell(-1, 0, 0), 2)
  stretched = travel(with_home, 3072)
  check(
    most(stretched) <= min(stretched[0] + block_count, most(stretched[..1536])),
    "with a home, it went from {stretched[0]} bytes to {most(stretched)}",
  )
}
