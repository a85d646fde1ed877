// Compares the queries with the plain versions on a corner of the benchmark's world.

import random
import voxels { Cell, Hitbox, Motion }
import ../bench/game/land
import ./fixtures { offset }
import ./plain { Blocks }
import ./scenes { expect_hit, expect_slide }

const width = 28

// Asking every block is slow, so this picks out those that a box could reach.
fn blocks_in_reach(blocks: Blocks, box: Hitbox, motion: Motion) -> Blocks {
  low = [0, 1, 2].map(axis => (box.low.axes()[axis] + min(motion.axes()[axis], 0)) >> 10)
  high = [0, 1, 2].map(axis => (box.high.axes()[axis] + max(motion.axes()[axis], 0)) >> 10)
  var near = Blocks()
  for x in low[0]..=high[0] {
    for y in low[1]..=high[1] {
      for z in low[2]..=high[2] {
        if blocks.get([x, y, z]) is some(block) { near[[x, y, z]] = block }
      }
    }
  }

  near
}

test "queries agree with the plain versions on hills, trees and houses, and in caves" {
  set_time_limit(120s)
  var rng = random.new(1), blocks = Blocks()
  (world, caves) = land.build(width, edit rng)
  world.each((cell, block) => { blocks[cell.axes()] = block })
  for n in 0..600 {
    (x, z) = (rng.between(0, width), rng.between(0, width))
    place = if n % 4 == 0 { caves[0] } else { Cell(x, land.height(x, z) + 2, z) }
    eye = place.center().moved(offset(edit rng, 1))
    to = eye.moved(offset(edit rng, [4, 30, 300][n % 3]))
    walked = plain.walk(blocks, eye, to)
    expect_hit(world.cast(eye, to), walked, blocks, eye, to)
    expect world.can_see(eye, to) == (walked is none)

    box = Hitbox { low: eye, high: eye.moved(Motion { x: 614, y: 200 + n * 3, z: 614 }) }
    (step, throw) = (offset(edit rng, 1), offset(edit rng, 7))
    expect_slide(world, blocks_in_reach(blocks, box, step), box, step)
    stop = plain.sweep(blocks_in_reach(blocks, box, throw), box, throw.axes())
    expect_hit(world.sweep(box, throw).hit, stop, blocks, eye, eye.moved(throw))
  }
}
