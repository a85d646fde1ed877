// Digs through a world of two million blocks, with a ray, a sweep and an edit in each of 300,000
// rounds, and then erases the rest. A table of each column's height says what to expect.

import random
import voxels { Cell, Hitbox, Motion, World, block_size }
import ./support/checks { check }

const width = 512
const depth = 8

fn main() {
  var rng = random.new(1), world = World.new(), heights = List.filled(width * width, depth)
  world.fill(Cell(0, 0, 0), Cell(width - 1, depth - 1, width - 1), 1)

  for _ in 0..300_000 {
    (x, z) = (rng.below(width), rng.below(width))
    edit height = heights[z * width + x]
    top: Cell? = if height > 0 { Cell(x, height - 1, z) } else { none }
    sky = Cell(x, 500_000, z).center()
    check(world.cast(sky, Cell(x, -500_000, z).center())?.cell == top, "a ray's block")

    crate = Hitbox { low: sky, high: sky.moved(Motion { x: 500, y: 500, z: 500 }) }
    dropped = world.sweep(crate, Motion { y: -1_000_000 * block_size })
    check(dropped.hit?.cell == top, "a box's block")

    cell = top else continue
    check(dropped.box.low.y == height * block_size, "where a box landed")
    check(world.erase(cell) == 1, "an erased block")
    height -= 1
  }

  check(world.block_count() == heights.sum(), "the count of blocks")
  (copy world).each((cell, _) => { _ = world.erase(cell) })
  check(world.node_count() == 0, "the count of nodes in an empty world")
}
