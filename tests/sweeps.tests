import random
import voxels { Cell, Hit, Hitbox, Motion, OutsideWorld, Point, Sweep, World }
import ./plain
import ./scenes { edit_scene, expect_hit, random_box_move, random_scene }

// A box that's one block wide, with its low corner here.
fn cube_at(x: F64, y: F64, z: F64) -> Hitbox {
  Hitbox { low: Point.from_blocks(x, y, z), high: Point.from_blocks(x + 1.0, y + 1.0, z + 1.0) }
}

fn by(x: F64, y: F64, z: F64) -> Motion { Motion.from_blocks(x, y, z) }

test "a falling box lands on a thin floor, however fast it is" {
  var world = World.new()
  world.fill(Cell(-4, 0, -4), Cell(4, 0, 4), 3)
  landed = cube_at(0.5, 1.0, 0.5)
  hit = Hit { cell: Cell(0, 0, 0), block: 3, face: :high_y, distance: 9.0, point: landed.low }
  fall = by(0.0, each(-9.001, -500_000.0), 0.0)
  expect world.sweep(cube_at(0.5, 10.0, 0.5), fall) == Sweep { box: landed, hit }
}

test "touching a block isn't hitting it" {
  var world = World.new()
  world.fill(Cell(-1, 0, -1), Cell(1, 0, 1), 3)
  _ = world.erase(Cell(0, 0, 0))
  (box, motion) = each(
    (cube_at(1.0, 2.0, 0.0), by(0.0, -1.0, 0.0)),  // It ends on the floor.
    (cube_at(-3.0, 1.0, 0.0), by(6.0, 0.0, 0.5)),  // It runs along the floor.
    (cube_at(1.0, 1.0, 0.0), by(0.5, 1.0, 0.0)),   // It leaves the floor.
    (cube_at(0.0, 2.0, 0.0), by(0.0, -4.0, 0.0)),  // It just fits through the hole.
    (cube_at(1.0, 2.0, 0.0), by(2.0, -2.0, 0.0)),  // It brushes the floor's edge.
  )

  expect world.sweep(box, motion) == Sweep { box: box.moved(motion), hit: none }
}

test "a box with a block inside it stays where it is" {
  var world = World.new()
  world.set(Cell(0, 0, 0), 3)
  box = cube_at(0.5, 0.5, 0.5)
  hit = Hit { cell: Cell(0, 0, 0), block: 3, face: none, distance: 0.0, point: box.low }
  expect world.sweep(box, each(Motion {}, by(4.0, 0.0, 0.0))) == Sweep { box, hit }
}

test "a motion that would leave the world is refused" {
  motion = each(by(524_287.5, 0.0, 0.0), Motion { y: Int.min_value() })
  expect World.new().sweep(cube_at(0.0, 0.0, 0.0), motion) fails OutsideWorld {}
}

test "a sweep agrees with asking every block, while the world is edited" (seed: Int) {
  var rng = random.new(seed), scene = random_scene(edit rng)
  for n in 0..40 {
    if n % 4 == 0 { edit_scene(edit scene, edit rng) }
    (box, motion) = random_box_move(scene, edit rng)
    swept = scene.world.sweep(box, motion)
    to = box.low.moved(motion)
    expect_hit(swept.hit, plain.sweep(scene.blocks, box, motion.axes()), scene.blocks, box.low, to)
    expect swept.box == box.moved(box.low.motion_to(swept.hit?.point else to))
  }
}
