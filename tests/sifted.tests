// Worlds with several kinds of block and a filter, beside the same worlds without what it passes.

import random { Rng }
import voxels { Block, Cell, Filter, World }
import ./plain
import ./scenes { Scene, pick, put, random_scene }

// `erased` and `counted` have just the blocks of the scene that the filter counts.
pub data Sifted { scene: Scene, filter: Filter, erased: World, counted: plain.Blocks }

// These are at the ends of a filter's words, and some differ only in a high bit.
const kinds: [Block; 8] = [0, 1, 9, 63, 64, 32_768, 32_777, 65_535]

// Its leaves have one kind, specks, a few kinds or many, and some are full.
pub fn random_sifted(edit rng: Rng) -> Sifted {
  var scene = random_scene(edit rng), palette = kinds.list()
  rng.shuffle(edit palette)
  palette.truncate(pick(edit rng, [2, 3, 4, 8]))
  for cell in scene.blocks.keys() { put(edit scene, cell, palette[rng.below(palette.size)]) }
  for _ in 0..rng.below(3) { add_lump(edit scene, palette, edit rng) }

  listed = palette.filter(_ => rng.chance(0.5))
  is_passing = rng.chance(0.5)
  var erased = copy scene.world, counted = plain.Blocks()
  for cell, block in scene.blocks {
    if listed.has(block) == is_passing {
      _ = erased.erase(Cell(cell[0], cell[1], cell[2]))
    } else {
      counted[cell] = block
    }
  }

  filter = if is_passing { Filter.passing(listed) } else { Filter.counting_only(listed) }
  Sifted { scene, filter, erased, counted }
}

fn add_lump(edit scene: Scene, palette: [Block], edit rng: Rng) {
  (width, strays) = (rng.between(3, 7), F64(pick(edit rng, [0, 3, 60])) / 100.0)
  low = scene.center.map(n => n + rng.between(-scene.radius, scene.radius) - width / 2)
  base = palette[rng.below(palette.size)]
  for n in 0..width.pow(3) {
    cell = [low[0] + n % width, low[1] + n / width % width, low[2] + n / width / width]
    put(edit scene, cell, if rng.chance(strays) { palette[rng.below(palette.size)] } else { base })
  }
}
