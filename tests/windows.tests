// Where the window is, and how a world came to have its cells, mustn't show in any answer.

import random { Rng }
import voxels { Cell, World, world_radius }
import ../voxels { open_window }
import ./fixtures { visits }
import ./scenes { Scene, cell_near, described, pick, random_box_move, random_move, random_scene }

// The same cells, set in another order among blocks that are erased again, with the window moved.
fn rebuilt(scene: Scene, edit rng: Rng) -> World {
  var world = World.new(), cells = scene.blocks.keys()
  rng.shuffle(edit cells)
  extras = [cell_near(scene.center, 40), cell_near(scene.center, -world_radius)]
  for cell in extras { world.set(cell, 1) }
  for n, cell in cells {
    world.set(Cell(cell[0], cell[1], cell[2]), scene.blocks[cell])
    if n == cells.size / 2 and rng.chance(0.7) {
      (below, above) = (pick(edit rng, [0, 20, 100]), pick(edit rng, [0, 20, 100]))
      open_window(edit world, cell_near(scene.center, -below), cell_near(scene.center, above))
    }
  }

  for cell in extras {
    if scene.blocks.get(cell.axes()) is some(block) {
      world.set(cell, block)
    } else {
      _ = world.erase(cell)
    }
  }

  world
}

test "worlds with the same cells give the same answers, nodes and order of `each`" (seed: Int) {
  var rng = random.new(seed)
  scene = random_scene(edit rng)
  (one, other) = (scene.world, rebuilt(scene, edit rng))
  expect visits(one) == visits(other) and one.node_count() == other.node_count()
  for _ in 0..30 {
    (from, to) = random_move(scene, edit rng)
    expect one.cast(from, to) == other.cast(from, to)
    expect one.can_see(from, to) == other.can_see(from, to)
    (box, motion) = random_box_move(scene, edit rng)
    expect one.sweep(box, motion) == other.sweep(box, motion)
    expect described(one.slide(box, motion)) == described(other.slide(box, motion))
  }
}

test "`each` goes along x, then y, then z, and finishes a region before it starts the next" {
  var world = World.new()
  cells = [
    // These are in one leaf.
    Cell(0, 0, 0),
    Cell(1, 0, 0),
    Cell(0, 1, 0),
    Cell(0, 0, 1),
    // These are in the same chunk.
    Cell(4, 0, 0),
    Cell(0, 4, 0),
    Cell(0, 0, 4),
    Cell(16, 0, 0),
    Cell(0, 16, 0),
    Cell(0, 0, 16),
  ]

  for cell in reverse cells { world.set(cell, 1) }
  if each(false, true) {
    open_window(edit world, Cell(0, 0, 0), Cell(each(0, 16), 16, 0))
  }

  expect visits(world).map(((cell, _)) => cell) == cells
}
