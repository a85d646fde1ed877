// The places, motions and small worlds that several files of tests use. Lengths are in blocks.

import random { Rng }
import voxels { Block, Cell, Hitbox, Motion, Point, World, world_radius }
import ../voxels { open_window }

// How far the world reaches from the origin, in units.
pub const edge = world_radius * 1024

pub fn at(x: F64, y: F64, z: F64) -> Point { Point.from_blocks(x, y, z) }

pub fn by(x: F64, y: F64, z: F64) -> Motion { Motion.from_blocks(x, y, z) }

pub fn player_at(x: F64, y: F64, z: F64) -> Hitbox {
  Hitbox { low: Point.from_blocks(x, y, z), high: Point.from_blocks(x + 0.5, y + 1.75, z + 0.5) }
}

// A random motion of up to `reach` along each axis.
pub fn offset(edit rng: Rng, reach: Int) -> Motion {
  units = reach * 1024
  Motion {
    x: rng.between(-units, units),
    y: rng.between(-units, units),
    z: rng.between(-units, units),
  }
}

// A floor with cuboids of kind 2 on it. A test that calls this runs with a window and without.
pub fn floor_with(cuboids: [(Cell, Cell)]) -> World {
  var world = World.new()
  world.fill(Cell(-8, -1, -8), Cell(8, -1, 8), 1)
  for (low, high) in cuboids { world.fill(low, high, 2) }
  if each(false, true) { open_window(edit world, Cell(-9, -9, -9), Cell(9, 9, 9)) }
  world
}

// It has a floor, and along x there's grass, then water, then glass.
pub fn pond() -> World {
  var world = World.new()
  world.fill(Cell(-8, -1, -8), Cell(8, -1, 8), 1)
  world.set(Cell(1, 0, 0), 31)
  world.fill(Cell(2, 0, -2), Cell(5, 2, 2), 9)
  world.fill(Cell(7, 0, -2), Cell(7, 2, 2), 20)
  world
}

// What `each` visits, in order.
pub fn visits(world: World) -> List<(Cell, Block)> {
  var all = List<(Cell, Block)>()
  world.each((cell, block) => all.push((cell, block)))
  all
}

// A visit fails with this to stop early.
pub data Found { cell: Cell }
