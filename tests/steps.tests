import random { Rng }
import voxels { Cell, Face, Filter, Hitbox, Motion, OutsideWorld, World, block_size, world_radius }
import ../voxels { open_window }
import ./fixtures { at, by, floor_with, player_at }
import ./plain { Slid }
import ./scenes { cell_near, described, pick, point_near }

type InBlocks = (F64, F64, F64)

const origin = (0.0, 0.0, 0.0)
const stride = (3.0, -0.25, 0.0)

// A floor with a ledge on it from x = 2 to 6.
fn ledge() -> World { floor_with([(Cell(2, 0, -8), Cell(5, 0, 8))]) }

fn walk(world: World, from: InBlocks, motion: InBlocks, step_height: Int = block_size) -> Slid {
  player = player_at(from.0, from.1, from.2)
  described(world.slide(player, by(motion.0, motion.1, motion.2), step_height: step_height))
}

fn ended(end: InBlocks, blocks_stepped: Int, take faces: List<Face>) -> Slid {
  Slid {
    box: player_at(end.0, end.1, end.2),
    faces,
    is_stuck: false,
    stepped: blocks_stepped * block_size,
  }
}

fn at_the_wall() -> Slid { ended((1.5, 0.0, 0.0), 0, [:low_x, :high_y]) }

fn small_cube_at(x: F64, y: F64, z: F64) -> Hitbox {
  Hitbox { low: at(x, y, z), high: at(x + 0.5, y + 0.5, z + 0.5) }
}

test "a player steps up a ledge that's no higher than the step height" {
  world = ledge()
  for height in [1024, 1025, Int.max_value()] {
    expect walk(world, origin, stride, height) == ended((3.0, 1.0, 0.0), 1, [:high_y])
  }

  for height in [1023, 0] { expect walk(world, origin, stride, height) == at_the_wall() }
  expect described(world.slide(player_at(0.0, 0.0, 0.0), by(3.0, -0.25, 0.0))) == at_the_wall()
}

test "a level walk steps with no stop, and touching a ledge isn't a step" {
  world = ledge()
  expect walk(world, origin, (3.0, 0.0, 1.5)) == ended((3.0, 1.0, 1.5), 1, [])
  expect walk(world, (7.0, 0.0, 0.0), (-3.0, 0.0, 0.0)) == ended((4.0, 1.0, 0.0), 1, [])
  expect walk(world, origin, (1.5, 0.0, 0.0)) == ended((1.5, 0.0, 0.0), 0, [])
}

test "a ledge's top is that of the highest block that's met" {
  var world = ledge()
  world.fill(Cell(2, 1, -8), Cell(5, 1, 8), 2)
  expect walk(world, origin, stride) == at_the_wall()
  expect walk(world, origin, stride, 2 * block_size) == ended((3.0, 2.0, 0.0), 2, [:high_y])
}

test "a short box can't climb a ledge that's taller than itself" {
  world = floor_with([(Cell(2, 0, -8), Cell(5, 1, 8))])
  box = Hitbox { low: at(0.0, 0.0, 0.0), high: at(0.5, 1.0, 0.5) }
  expect described(world.slide(box, by(3.0, -0.25, 0.0), step_height: 2 * block_size))
    == Slid { box: box.moved(by(1.5, 0.0, 0.0)), faces: [:low_x, :high_y], is_stuck: false }
}

test "each slide climbs one stair" {
  var world = ledge()
  world.fill(Cell(3, 1, -8), Cell(5, 1, 8), 2)
  expect walk(world, origin, (4.0, -0.25, 0.0)) == ended((2.5, 1.0, 0.0), 1, [:low_x, :high_y])
  expect walk(world, (2.5, 1.0, 0.0), (0.25, -0.25, 0.0)) == ended((2.75, 2.0, 0.0), 1, [:high_y])
}

test "a player has to be standing, and not jumping" {
  world = ledge()
  expect walk(world, (0.0, 0.5, 0.0), (3.0, 0.0, 0.0)) == ended((1.5, 0.5, 0.0), 0, [:low_x])
  expect walk(world, (0.0, 0.5, 0.0), (3.0, -2.0, 0.0)) == ended((3.0, 1.0, 0.0), 1, [:high_y])
  expect walk(world, (1.5, 0.0, 0.0), (0.25, 0.5, 0.0)) == ended((1.5, 0.5, 0.0), 0, [:low_x])
}

test "a player who lands just as they reach a ledge steps up, from either side" {
  world = ledge()
  expect walk(world, (0.0, 0.5, 0.0), (3.0, -1.0, 0.0)) == ended((3.0, 1.0, 0.0), 1, [:high_y])
  expect walk(world, (7.5, 0.5, 0.0), (-3.0, -1.0, 0.0)) == ended((4.5, 1.0, 0.0), 1, [:high_y])
}

test "a player who lands just after touching a ledge steps in the next slide" {
  world = ledge()
  pace = (0.25, -0.25, 0.0)
  expect walk(world, (1.5, 0.125, 0.0), pace) == at_the_wall()
  expect walk(world, (1.5, 0.0, 0.0), pace) == ended((1.75, 1.0, 0.0), 1, [:high_y])
}

test "a step can end in the air, without ever being over the ledge" {
  var world = floor_with([])
  for cell in [Cell(1, 0, 1), Cell(1, 2, 0)] { world.set(cell, 2) }
  expect walk(world, (0.5, 0.0, 0.5), (0.25, -0.25, 0.25))
    == ended((0.5, 1.0, 0.75), 1, [:low_x, :high_y])
}

test "a step doesn't give back the motion on an axis that was stopped before it" {
  var world = ledge()
  world.fill(Cell(0, 0, 1), Cell(0, 1, 1), 2)
  expect walk(world, (0.0, 0.0, 0.5), (3.0, -0.25, 1.0))
    == ended((3.0, 1.0, 0.5), 1, [:high_y, :low_z])
}

test "a player doesn't step up to a slit that's too low" {
  var world = ledge()
  world.fill(Cell(2, 2, -8), Cell(2, 2, 8), 2)
  expect walk(world, origin, stride) == at_the_wall()
}

test "passed blocks are neither a ledge nor ground" {
  var world = ledge()
  world.fill(Cell(2, 1, -8), Cell(5, 1, 8), 31)
  expect walk(world, origin, stride) == at_the_wall()

  (passed, motion, end): (List<u16>, Motion, Slid) = each(
    ([31], by(3.0, -0.25, 0.0), ended((3.0, 1.0, 0.0), 1, [:high_y])),
    ([31, 2], by(3.0, -0.25, 0.0), ended((3.0, 0.0, 0.0), 0, [:high_y])),
    ([31, 1], by(3.0, 0.0, 0.0), ended((1.5, 0.0, 0.0), 0, [:low_x])),
  )
  slid = world.slide(player_at(0.0, 0.0, 0.0), motion, Filter.passing(passed), block_size)
  expect described(slid) == end
}

test "a box doesn't step out of the top of the world" {
  var world = World.new()
  world.fill(Cell(-8, 524_286, -8), Cell(8, 524_286, 8), 1)
  world.fill(Cell(2, 524_287, -8), Cell(5, 524_287, 8), 2)
  slid =
    world.slide(small_cube_at(0.0, 524_287.0, 0.0), by(3.0, -0.25, 0.0), step_height: block_size)
  expect slid.box == small_cube_at(1.5, 524_287.0, 0.0) and slid.stepped == 0
}

test "the bottom of the world isn't ground, and a motion through it still fails" {
  var world = World.new()
  world.set(Cell(2, -524_288, 0), 2)
  from = (0.0, -524_288.0, 0.0)
  expect walk(world, from, (3.0, 0.0, 0.0)) == ended((1.5, -524_288.0, 0.0), 0, [:low_x])
  expect walk(world, from, stride) fails OutsideWorld {}
}

test "a player doesn't step into a ceiling, though there's room on the ledge" {
  var world = ledge()
  world.fill(Cell(-8, 2, -8), Cell(1, 2, 8), 1)
  expect walk(world, origin, stride) == at_the_wall()
}

test "in a corner, a player steps up the ledge and is still stopped by the wall" {
  var world = ledge()
  (z, push, wall, face) = each((0.5, 0.25, 1, Face.low_z), (0.0, -0.25, -1, Face.high_z))
  (x, pace) = each((1.5, 0.25), (6.0, -0.25))
  world.fill(Cell(-8, 0, wall), Cell(8, 4, wall), 1)
  expect walk(world, (x, 0.0, z), (pace, -0.25, push))
    == ended((x + pace, 1.0, z), 1, [:high_y, face])

  // A slit prevents that, whichever face the rule for ties puts first.
  world.fill(Cell(2, 2, -8), Cell(5, 2, 8), 2)
  expect walk(world, (x, 0.0, z), (pace, -0.25, push)).box == player_at(x, 0.0, z)
}

test "a step doesn't catch on a seam in a wall that's only at the new height" {
  var world = ledge()
  world.fill(Cell(-8, 2, 1), Cell(8, 2, 1), 1)
  (x, pace) = each((1.5, 0.25), (6.0, -0.25))
  expect walk(world, (x, 0.0, 0.5), (pace, 0.0, 0.25)) == ended((x + pace, 1.0, 0.5), 1, [:low_z])
}

test "a box that clips a corner by half a unit steps onto a block, but not up a pillar" {
  var world = ledge()
  world.set(Cell(-3, 0, 1), 2)
  (box, motion) = (small_cube_at(-4.0, 0.0, 0.25), Motion { x: 1024, z: 513 })
  slid = world.slide(box, motion, step_height: block_size)
  expect slid.box == box.moved(Motion { ..motion, y: block_size })

  world.set(Cell(-3, 1, 1), 2)
  expect described(world.slide(box, motion, step_height: block_size))
    == described(world.slide(box, motion))
}

test "a block that would be clipped by half a unit at the new height prevents a step" {
  var world = ledge()
  world.set(Cell(2, 1, 1), 2)
  (z, stepped) = each((512, block_size), (513, 0))
  slid = world.slide(small_cube_at(1.0, 0.0, 0.25), Motion { x: 1024, z }, step_height: block_size)
  expect slid.stepped == stepped
}

test "such a block doesn't prevent a step if a wall beside the box turns it away first" {
  var world = ledge()
  world.set(Cell(0, 0, -1), 2)
  world.fill(Cell(-1, 2, -1), Cell(-1, 2, 0), 1)
  slid = world.slide(player_at(0.0, 0.0, 0.25), Motion { x: -1, z: -512 }, step_height: block_size)
  expect described(slid) == ended((0.0, 1.0, -0.25), 1, [:high_x])
}

// Ground with holes, ledges, overhangs and grass, and its blocks that aren't grass.
fn rough_ground(center: [Int; 3], edit rng: Rng) -> (World, plain.Blocks) {
  var world = World.new(), counted = plain.Blocks()
  for column in 0..36 {
    height = pick(edit rng, [-1, 0, 0, 0, 0, 1, 1, 2])
    for y in -1..4 {
      if y >= height and rng.chance(0.93) { continue }
      cell = cell_near([center[0] + column % 6 - 3, center[1] + y, center[2] + column / 6 - 3], 0)
      world.set(cell, if rng.chance(0.1) { 31 } else { 1 })
    }
  }

  world.each((cell, block) => {
    if block != 31 { counted[cell.axes()] = block }
  })

  if rng.chance(0.7) {
    open_window(edit world, cell_near(center, pick(edit rng, [-9, -9, 0])), cell_near(center, 9))
  }

  (world, counted)
}

// A box that's on that ground or a little above it, and a motion that's seldom upward.
fn random_walk(center: [Int; 3], edit rng: Rng) -> (Hitbox, Motion)? {
  var low = [0; 3], high = [0; 3], travel = [0; 3]
  (grid, reach) = (pick(edit rng, [512, 512, 256, 1]), pick(edit rng, [1024, 3072]))
  for axis in [0, 2] {
    low[axis] = center[axis] * 1024 + rng.between(-3072 / grid, 2048 / grid) * grid
    high[axis] = low[axis] + pick(edit rng, [1, 512, 512, 512, 614, 1024, 1536])
    travel[axis] = rng.between(-reach / grid, reach / grid) * grid + pick(edit rng, [0, 0, 1, -1])
  }

  low[1] = center[1] * 1024 + pick(edit rng, [0, 0, 0, 0, 1, 512, 1024])
  high[1] = low[1] + pick(edit rng, [1, 512, 1024, 1025, 1843, 2048, 5000])
  travel[1] = pick(edit rng, [0, 0, -1, -256, -1024, -2048, 1])
  if point_near(low).axes() != low or point_near(high).axes() != high { return none }
  box = Hitbox { low: point_near(low), high: point_near(high) }
  (box, Motion { x: travel[0], y: travel[1], z: travel[2] })
}

test "a slide with a step height agrees with the plain version on rough ground" (seed: Int) {
  var rng = random.new(seed)
  places = [0, 0, 0, -160, 1 - world_radius, world_radius - 2]
  center = [pick(edit rng, places), pick(edit rng, places), pick(edit rng, places)]
  (world, counted) = rough_ground(center, edit rng)
  filter = Filter.passing([31])
  for _ in 0..40 {
    (box, motion) = random_walk(center, edit rng) else continue
    step_height = pick(edit rng, [1023, 1024, 1024, 2047, 2048, 9999])
    slid = world.slide(box, motion, filter, step_height) catch _ {
      expect box.moved(motion) fails OutsideWorld {}
      continue
    }

    expect described(slid) == plain.slide(counted, box, motion.axes(), step_height)
    expect slid.stepped <= step_height and world.overlaps(slid.box, filter) == slid.is_stuck
    if slid.stepped == 0 {
      expect described(slid) == described(world.slide(box, motion, filter))
    }
  }
}
