// Hills in layers, with ore and caves in them, and trees and houses on them.

import random { Rng }
import voxels { Block, Cell, World }

const bedrock: Block = 0
const stone: Block = 1
const dirt: Block = 2
const grass: Block = 3
const wood: Block = 4
pub const leaves: Block = 5
pub const brick: Block = 6
const first_ore = 7

// The y of a column's grass. The bedrock is at 0.
pub fn height(x: Int, z: Int) -> Int {
  48 + (wave(x, 380) * wave(z + 70, 290) * 18 / 1024 + wave(3 * x + 2 * z, 250) * 4) / 1024
}

// Rises and falls smoothly between -1,024 and 1,024.
inline fn wave(at: Int, period: Int) -> Int {
  phase = (at % period) * 4096 / period - 2048
  phase * (2048 - phase.abs()) / 1024
}

// Returns a square world, and some places in its caves where there was room for a player.
pub fn build(width: Int, edit rng: Rng) -> (World, List<Cell>) {
  var world = World.new(), caves = List<Cell>()
  for z in 0..width {
    for x in 0..width {
      top = height(x, z)
      world.set(Cell(x, 0, z), bedrock)
      world.fill(Cell(x, 1, z), Cell(x, top - 4, z), stone)
      world.fill(Cell(x, top - 3, z), Cell(x, top - 1, z), dirt)
      world.set(Cell(x, top, z), grass)
    }
  }

  area = width * width
  for _ in 0..area / 2 {
    (x, z) = (rng.below(width), rng.below(width))
    world.set(Cell(x, rng.between(1, height(x, z) - 4), z), u16(first_ore + rng.below(3)))
  }

  for _ in 0..area.ceil_div(2500) { caves.push(dig_cave(edit world, width, edit rng)) }
  for _ in 0..area / 300 { plant_tree(edit world, on_ground(width, edit rng)) }
  for _ in 0..area.ceil_div(4000) { build_house(edit world, on_ground(width, edit rng)) }
  (world, caves)
}

pub fn on_ground(width: Int, edit rng: Rng) -> Cell {
  (x, z) = (rng.between(12, width - 13), rng.between(12, width - 13))
  Cell(x, height(x, z) + 1, z)
}

// Erases a ball that's 2 * radius + 1 blocks wide, down to the bedrock. Returns how many blocks
// went.
pub fn erase_ball(edit world: World, center: Cell, radius: Int) -> Int {
  var count = 0
  for z in -radius..=radius {
    for y in max(-radius, 1 - center.y)..=radius {
      reach_squared = radius * radius + radius - y * y - z * z
      if reach_squared < 0 { continue }
      reach = reach_squared.isqrt()
      for x in -reach..=reach {
        count += Int(world.erase(Cell(center.x + x, center.y + y, center.z + z)) is not none)
      }
    }
  }

  count
}

// Digs a winding tunnel, and returns where it ends.
fn dig_cave(edit world: World, width: Int, edit rng: Rng) -> Cell {
  var at = on_ground(width, edit rng), east = 0, south = 0
  at.y = rng.between(6, at.y - 10)
  for step in 0..60 {
    if step % 6 == 0 { (east, south) = (rng.between(-2, 2), rng.between(-2, 2)) }
    (x, z) = ((at.x + east).clamp(8, width - 9), (at.z + south).clamp(8, width - 9))
    at = Cell(x, (at.y + rng.between(-1, 1)).clamp(5, height(x, z) - 5), z)
    _ = erase_ball(edit world, at, rng.between(2, 3))
  }

  at
}

fn plant_tree(edit world: World, at: Cell) {
  Cell { x, y, z } = at
  world.fill(Cell(x - 2, y + 4, z - 2), Cell(x + 2, y + 5, z + 2), leaves)
  world.fill(Cell(x - 1, y + 6, z - 1), Cell(x + 1, y + 7, z + 1), leaves)
  world.fill(at, Cell(x, y + 5, z), wood)
}

fn build_house(edit world: World, at: Cell) {
  Cell { x, y, z } = at
  world.fill(Cell(x - 4, y - 2, z - 4), Cell(x + 4, y - 1, z + 4), stone)
  for side in [-4, 4] {
    world.fill(Cell(x + side, y, z - 4), Cell(x + side, y + 3, z + 4), brick)
    world.fill(Cell(x - 4, y, z + side), Cell(x + 4, y + 3, z + side), brick)
  }

  world.fill(Cell(x - 5, y + 4, z - 5), Cell(x + 5, y + 4, z + 5), wood)
  for up in 0..2 { _ = world.erase(Cell(x, y + up, z - 4)) }
}
