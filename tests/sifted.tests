// Worlds with several kinds of block and a filter, beside the same worlds without what it passes.

import random { Rng }
import voxels { Block, Cell, Filter, Hitbox, Motion, Point, World }
import ./plain
import ./scenes { Scene, cell_near, pick, random_scene }

// `erased` and `counted` have just the blocks of the scene that the filter counts.
pub data Sifted { scene: Scene, filter: Filter, erased: World, counted: plain.Blocks }

// These are at the ends of a filter's words, and some differ only in a high bit.
const kinds: [Block; 8] = [0, 1, 9, 63, 64, 32_768, 32_777, 65_535]

// Its leaves have one kind, specks, a few kinds or many, and some are full.
pub fn random_sifted(edit rng: Rng) -> Sifted {
  var scene = random_scene(edit rng), palette = kinds.list()
  rng.shuffle(edit palette)
  palette.truncate(pick(edit rng, [2, 3, 4, 8]))
  for cell in scene.blocks.keys() { put(edit scene, cell, palette[rng.below(palette.size)]) }
  for _ in 0..rng.below(3) { add_lump(edit scene, palette, edit rng) }

  listed = palette.filter(_ => rng.chance(0.5))
  is_passing = rng.chance(0.5)
  var erased = copy scene.world, counted = plain.Blocks()
  for cell, block in scene.blocks {
    if listed.has(block) == is_passing {
      _ = erased.erase(Cell(cell[0], cell[1], cell[2]))
    } else {
      counted[cell] = block
    }
  }

  filter = if is_passing { Filter.passing(listed) } else { Filter.counting_only(listed) }
  Sifted { scene, filter, erased, counted }
}

fn add_lump(edit scene: Scene, palette: [Block], edit rng: Rng) {
  (width, strays) = (rng.between(3, 7), F64(pick(edit rng, [0, 3, 60])) / 100.0)
  low = scene.center.map(n => n + rng.between(-scene.radius, scene.radius) - width / 2)
  base = palette[rng.below(palette.size)]
  for n in 0..width.pow(3) {
    cell = [low[0] + n % width, low[1] + n / width % width, low[2] + n / width / width]
    put(edit scene, cell, if rng.chance(strays) { palette[rng.below(palette.size)] } else { base })
  }
}

fn put(edit scene: Scene, near: [Int; 3], block: Block) {
  cell = cell_near(near, 0)
  scene.world.set(cell, block)
  scene.blocks[cell.axes()] = block
}

// It has a floor, and along x there's grass, then water, then glass.
pub fn pond() -> World {
  var world = World.new()
  world.fill(Cell(-8, -1, -8), Cell(8, -1, 8), 1)
  world.set(Cell(1, 0, 0), 31)
  world.fill(Cell(2, 0, -2), Cell(5, 2, 2), 9)
  world.fill(Cell(7, 0, -2), Cell(7, 2, 2), 20)
  world
}

pub fn player_at(x: F64, y: F64, z: F64) -> Hitbox {
  Hitbox { low: Point.from_blocks(x, y, z), high: Point.from_blocks(x + 0.5, y + 1.75, z + 0.5) }
}

// The part of a motion that's within a block on each axis, which `slide` has its own code for.
pub fn short_step(motion: Motion) -> Motion {
  axes = motion.axes().map(n => n.clamp(-1024, 1024))
  Motion { x: axes[0], y: axes[1], z: axes[2] }
}
