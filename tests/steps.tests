import voxels { Cell, Face, Filter, Hitbox, Motion, OutsideWorld, Point, World, block_size }
import ../voxels { open_window }
import ./plain { Slid }
import ./scenes { described }
import ./sifted { player_at }

type InBlocks = (F64, F64, F64)

const origin = (0.0, 0.0, 0.0)
const stride = (3.0, -0.25, 0.0)

// A floor with a ledge on it from x = 2 to 6. A test that calls this runs with a window and
// without.
fn ledge() -> World {
  var world = World.new()
  world.fill(Cell(-8, -1, -8), Cell(8, -1, 8), 1)
  world.fill(Cell(2, 0, -8), Cell(5, 0, 8), 2)
  if each(false, true) { open_window(edit world, Cell(-9, -9, -9), Cell(9, 9, 9)) }
  world
}

fn by(motion: InBlocks) -> Motion { Motion.from_blocks(motion.0, motion.1, motion.2) }

fn walk(world: World, from: InBlocks, motion: InBlocks, step_height: Int = block_size) -> Slid {
  described(world.slide(player_at(from.0, from.1, from.2), by(motion), step_height: step_height))
}

fn ended(at: InBlocks, blocks_stepped: Int, take faces: List<Face>) -> Slid {
  Slid {
    box: player_at(at.0, at.1, at.2),
    faces,
    is_stuck: false,
    stepped: blocks_stepped * block_size,
  }
}

fn at_the_wall() -> Slid { ended((1.5, 0.0, 0.0), 0, [:low_x, :high_y]) }

fn small_cube_at(x: F64, y: F64, z: F64) -> Hitbox {
  Hitbox { low: Point.from_blocks(x, y, z), high: Point.from_blocks(x + 0.5, y + 0.5, z + 0.5) }
}

test "a player steps up a ledge that's no higher than the step height" {
  world = ledge()
  for height in [1024, 1025, Int.max_value()] {
    expect walk(world, origin, stride, height) == ended((3.0, 1.0, 0.0), 1, [:high_y])
  }

  for height in [1023, 0] { expect walk(world, origin, stride, height) == at_the_wall() }
  expect described(world.slide(player_at(0.0, 0.0, 0.0), by(stride))) == at_the_wall()
}

test "a level walk steps with no stop, and touching a ledge isn't a step" {
  world = ledge()
  expect walk(world, origin, (3.0, 0.0, 1.5)) == ended((3.0, 1.0, 1.5), 1, [])
  expect walk(world, (7.0, 0.0, 0.0), (-3.0, 0.0, 0.0)) == ended((4.0, 1.0, 0.0), 1, [])
  expect walk(world, origin, (1.5, 0.0, 0.0)) == ended((1.5, 0.0, 0.0), 0, [])
}

test "a ledge's top is that of the highest block that's met" {
  var world = ledge()
  world.fill(Cell(2, 1, -8), Cell(5, 1, 8), 2)
  expect walk(world, origin, stride) == at_the_wall()
  expect walk(world, origin, stride, 2 * block_size) == ended((3.0, 2.0, 0.0), 2, [:high_y])
}

test "each slide climbs one stair" {
  var world = ledge()
  world.fill(Cell(3, 1, -8), Cell(5, 1, 8), 2)
  expect walk(world, origin, (4.0, -0.25, 0.0)) == ended((2.5, 1.0, 0.0), 1, [:low_x, :high_y])
  expect walk(world, (2.5, 1.0, 0.0), (0.25, -0.25, 0.0)) == ended((2.75, 2.0, 0.0), 1, [:high_y])
}

test "a player has to be standing, and not jumping" {
  world = ledge()
  expect walk(world, (0.0, 0.5, 0.0), (3.0, 0.0, 0.0)) == ended((1.5, 0.5, 0.0), 0, [:low_x])
  expect walk(world, (0.0, 0.5, 0.0), (3.0, -2.0, 0.0)) == ended((3.0, 1.0, 0.0), 1, [:high_y])
  expect walk(world, (1.5, 0.0, 0.0), (0.25, 0.5, 0.0)) == ended((1.5, 0.5, 0.0), 0, [:low_x])
}

test "a player who lands just as they reach a ledge steps up, from either side" {
  world = ledge()
  expect walk(world, (0.0, 0.5, 0.0), (3.0, -1.0, 0.0)) == ended((3.0, 1.0, 0.0), 1, [:high_y])
  expect walk(world, (7.5, 0.5, 0.0), (-3.0, -1.0, 0.0)) == ended((4.5, 1.0, 0.0), 1, [:high_y])
}

test "a player doesn't step up to a slit that's too low" {
  var world = ledge()
  world.fill(Cell(2, 2, -8), Cell(2, 2, 8), 2)
  expect walk(world, origin, stride) == at_the_wall()
}

test "passed blocks are neither a ledge nor ground" {
  var world = ledge()
  world.fill(Cell(2, 1, -8), Cell(5, 1, 8), 31)
  expect walk(world, origin, stride) == at_the_wall()

  (passed, motion, end): (List<u16>, InBlocks, Slid) = each(
    ([31], stride, ended((3.0, 1.0, 0.0), 1, [:high_y])),
    ([31, 2], stride, ended((3.0, 0.0, 0.0), 0, [:high_y])),
    ([31, 1], (3.0, 0.0, 0.0), ended((1.5, 0.0, 0.0), 0, [:low_x])),
  )
  slid = world.slide(player_at(0.0, 0.0, 0.0), by(motion), Filter.passing(passed), block_size)
  expect described(slid) == end
}

test "a box doesn't step out of the top of the world" {
  var world = World.new()
  world.fill(Cell(-8, 524_286, -8), Cell(8, 524_286, 8), 1)
  world.fill(Cell(2, 524_287, -8), Cell(5, 524_287, 8), 2)
  slid = world.slide(small_cube_at(0.0, 524_287.0, 0.0), by(stride), step_height: block_size)
  expect slid.box == small_cube_at(1.5, 524_287.0, 0.0) and slid.stepped == 0
}

test "the bottom of the world isn't ground, and a motion through it still fails" {
  var world = World.new()
  world.set(Cell(2, -524_288, 0), 2)
  from = (0.0, -524_288.0, 0.0)
  expect walk(world, from, (3.0, 0.0, 0.0)) == ended((1.5, -524_288.0, 0.0), 0, [:low_x])
  expect walk(world, from, stride) fails OutsideWorld {}
}

test "a player doesn't step into a ceiling, though there's room on the ledge" {
  var world = ledge()
  world.fill(Cell(-8, 2, -8), Cell(1, 2, 8), 1)
  expect walk(world, origin, stride) == at_the_wall()
}

test "in a corner, a player steps up the ledge and is still stopped by the wall" {
  var world = ledge()
  (z, push, wall, face) = each((0.5, 0.25, 1, Face.low_z), (0.0, -0.25, -1, Face.high_z))
  (x, pace) = each((1.5, 0.25), (6.0, -0.25))
  world.fill(Cell(-8, 0, wall), Cell(8, 4, wall), 1)
  expect walk(world, (x, 0.0, z), (pace, -0.25, push))
    == ended((x + pace, 1.0, z), 1, [:high_y, face])

  // A slit prevents that, whichever face the rule for ties puts first.
  world.fill(Cell(2, 2, -8), Cell(5, 2, 8), 2)
  expect walk(world, (x, 0.0, z), (pace, -0.25, push)).box == player_at(x, 0.0, z)
}

test "a step doesn't catch on a seam in a wall that's only at the new height" {
  var world = ledge()
  world.fill(Cell(-8, 2, 1), Cell(8, 2, 1), 1)
  (x, pace) = each((1.5, 0.25), (6.0, -0.25))
  expect walk(world, (x, 0.0, 0.5), (pace, 0.0, 0.25)) == ended((x + pace, 1.0, 0.5), 1, [:low_z])
}

test "a box that clips a corner by half a unit steps onto a block, but not up a pillar" {
  var world = ledge()
  world.set(Cell(-3, 0, 1), 2)
  (box, motion) = (small_cube_at(-4.0, 0.0, 0.25), Motion { x: 1024, z: 513 })
  slid = world.slide(box, motion, step_height: block_size)
  expect slid.box == box.moved(Motion { ..motion, y: block_size })

  world.set(Cell(-3, 1, 1), 2)
  expect described(world.slide(box, motion, step_height: block_size))
    == described(world.slide(box, motion))
}
