import random
import voxels { Cell, Face, Hit, Hitbox, Motion, OutsideWorld, Point, Sweep, World }
import ../voxels { open_window }
import ./fixtures { by, floor_with, player_at }
import ./plain
import ./scenes {
  edit_scene, expect_hit, expect_slide, pick, point_near, random_box_move, random_scene,
}

// A box that's one block wide, with its low corner here.
fn cube_at(x: F64, y: F64, z: F64) -> Hitbox {
  Hitbox { low: Point.from_blocks(x, y, z), high: Point.from_blocks(x + 1.0, y + 1.0, z + 1.0) }
}

test "a falling box lands on a thin floor, however fast it is" {
  var world = World.new()
  world.fill(Cell(-4, 0, -4), Cell(4, 0, 4), 3)
  landed = cube_at(0.5, 1.0, 0.5)
  hit = Hit { cell: Cell(0, 0, 0), block: 3, face: :high_y, distance: 9.0, point: landed.low }
  fall = by(0.0, each(-9.001, -500_000.0), 0.0)
  expect world.sweep(cube_at(0.5, 10.0, 0.5), fall) == Sweep { box: landed, hit }
}

test "touching a block isn't hitting it" {
  var world = World.new()
  world.fill(Cell(-1, 0, -1), Cell(1, 0, 1), 3)
  _ = world.erase(Cell(0, 0, 0))
  (box, motion) = each(
    (cube_at(1.0, 2.0, 0.0), by(0.0, -1.0, 0.0)),  // It ends on the floor.
    (cube_at(-3.0, 1.0, 0.0), by(6.0, 0.0, 0.5)),  // It runs along the floor.
    (cube_at(1.0, 1.0, 0.0), by(0.5, 1.0, 0.0)),   // It leaves the floor.
    (cube_at(0.0, 2.0, 0.0), by(0.0, -4.0, 0.0)),  // It just fits through the hole.
    (cube_at(1.0, 2.0, 0.0), by(2.0, -2.0, 0.0)),  // It brushes the floor's edge.
  )

  expect world.sweep(box, motion) == Sweep { box: box.moved(motion), hit: none }
}

test "a box with a block inside it stays where it is" {
  var world = World.new()
  world.set(Cell(0, 0, 0), 3)
  box = cube_at(0.5, 0.5, 0.5)
  hit = Hit { cell: Cell(0, 0, 0), block: 3, face: none, distance: 0.0, point: box.low }
  expect world.sweep(box, each(Motion {}, by(4.0, 0.0, 0.0))) == Sweep { box, hit }
}

test "a motion that would leave the world is refused" {
  motion = each(by(524_287.5, 0.0, 0.0), Motion { y: Int.min_value() })
  expect World.new().sweep(cube_at(0.0, 0.0, 0.0), motion) fails OutsideWorld {}
}

test "a fall that would end under the world is refused, though the floor is in its way" {
  (world, start, end) = (floor_with([]), player_at(0.0, 5.0, 0.0), player_at(0.0, 0.0, 0.0))
  (to_the_bottom, too_far) = (by(0.0, -524_293.0, 0.0), by(0.0, -524_294.0, 0.0))
  expect world.sweep(start, to_the_bottom).box == end
  expect world.slide(start, to_the_bottom).box == end
  expect world.sweep(start, too_far) fails OutsideWorld {}
  expect world.slide(start, too_far) fails OutsideWorld {}
}

test "a sweep agrees with asking every block, while the world is edited" (seed: Int) {
  var rng = random.new(seed), scene = random_scene(edit rng)
  for n in 0..40 {
    if n % 4 == 0 { edit_scene(edit scene, edit rng) }
    (box, motion) = random_box_move(scene, edit rng)
    swept = scene.world.sweep(box, motion)
    to = box.low.moved(motion)
    expect_hit(swept.hit, plain.sweep(scene.blocks, box, motion.axes()), scene.blocks, box.low, to)
    expect swept.box == box.moved(box.low.motion_to(swept.hit?.point else to))
  }
}

test "a box slides into a corner, and rests against all three sides" {
  var world = World.new()
  world.fill(Cell(0, -1, 0), Cell(9, -1, 9), 1)
  world.fill(Cell(9, 0, 0), Cell(9, 5, 9), 1)
  world.fill(Cell(0, 0, 0), Cell(9, 5, 0), 1)
  slid = world.slide(cube_at(2.0, 3.0, 6.0), by(20.0, -30.0, -7.0))
  expect slid.box == cube_at(8.0, 0.0, 1.0) and not slid.is_stuck
  expect Face.all.filter(face => slid.was_stopped_by(face)) == [:low_x, :high_y, :high_z]
}

test "a box that slides off a ledge stays at that height, and was stopped by the ground" {
  var world = World.new()
  world.set(Cell(0, -1, 0), 1)
  slid = world.slide(cube_at(0.0, 0.0, 0.0), by(5.0, -1.0, 0.0))
  expect slid.box == cube_at(5.0, 0.0, 0.0) and slid.was_stopped_by(:high_y)
}

test "a box never catches on a seam in a flat floor, wall or ceiling" {
  face = each(Face.all)
  (u, v) = ((face.axis + 1) % 3, (face.axis + 2) % 3)
  var world = World.new(), reach = [5; 3], start = [0.0; 3], push = [0.0; 3]
  reach[face.axis] = 0
  world.fill(Cell(-reach[0], -reach[1], -reach[2]), Cell(reach[0], reach[1], reach[2]), 1)

  // The box's sides reach the seams just as it reaches the surface, or it starts on them.
  gap = each(0.0, 1.0)
  start[face.axis] = F64(face.outward) * (1.0 + gap)
  push[face.axis] = F64(face.outward) * -2.0
  (push[u], push[v]) = (each(-2.0, 0.0, 2.0), each(-2.0, 0.0, 2.0))
  slid = world.slide(cube_at(start[0], start[1], start[2]), by(push[0], push[1], push[2]))

  var end = copy push
  end[face.axis] = F64(face.outward)
  expect slid.box == cube_at(end[0], end[1], end[2])
  expect Face.all.filter(side => slid.was_stopped_by(side)) == [face]
}

// Whether a box overlaps any block after `part` 16ths of a motion, with no rounding.
fn is_in_block(
  blocks: plain.Blocks,
  box: Hitbox,
  motion: Motion = Motion {},
  part: Int = 0,
) -> Bool {
  blocks.any((cell, _) => 3.all_below(axis => {
    gone = motion.axes()[axis] * part
    (low, high) = (box.low.axes()[axis] * 16 + gone, box.high.axes()[axis] * 16 + gone)
    low < (cell[axis] + 1) * 1024 * 16 and cell[axis] * 1024 * 16 < high
  }))
}

test "a swept box never enters a block, and is only stopped by an open face that it touches" (
  seed: Int,
) {
  var rng = random.new(seed)
  scene = random_scene(edit rng)
  for _ in 0..20 {
    (box, motion) = random_box_move(scene, edit rng)
    if is_in_block(scene.blocks, box) { continue }
    swept = scene.world.sweep(box, motion)
    expect not is_in_block(scene.blocks, swept.box)

    gone = box.low.motion_to(swept.box.low).axes()
    for part in 1..16 {
      is_reached = 3.all_below(axis => (motion.axes()[axis] * part).abs() <= gone[axis].abs() * 16)
      if is_reached { expect not is_in_block(scene.blocks, box, motion, part) }
    }

    hit = swept.hit else continue
    face = hit.face else panic("the box started in the open")
    side = if face.outward > 0 { swept.box.low } else { swept.box.high }
    expect side.axes()[face.axis] == hit.cell.center().axes()[face.axis] + face.outward * 512
    expect hit.cell.neighbor(face) is some(open) and not scene.blocks.has(open.axes())
  }
}

test "a player who wanders through a changing world is never inside a block" (seed: Int) {
  var rng = random.new(seed), scene = random_scene(edit rng)
  var player = random_box_move(scene, edit rng).0
  for _ in 0..30 {
    edit_scene(edit scene, edit rng)
    motion = player.low.motion_to(random_box_move(scene, edit rng).0.low)
    slid = scene.world.slide(player, motion) catch _ {
      expect player.moved(motion) fails OutsideWorld {}
      continue
    }

    // Only an edit can put a block inside the player.
    expect slid.is_stuck == is_in_block(scene.blocks, player)
    if slid.is_stuck {
      expect slid.box == player
      player = random_box_move(scene, edit rng).0
      continue
    }

    expect not is_in_block(scene.blocks, slid.box)
    gone = player.low.motion_to(slid.box.low).axes()
    for axis in 0..3 {
      wanted = motion.axes()[axis]
      was_stopped = Face.all.any(face => face.axis == axis and slid.was_stopped_by(face))
      expect min(wanted, 0) <= gone[axis] <= max(wanted, 0)
        and (gone[axis] != wanted) == was_stopped
    }

    player = slid.box
  }
}

test "a short slide among crowded blocks agrees with sweeping again and again" (seed: Int) {
  var rng = random.new(seed), world = World.new(), blocks = plain.Blocks()

  // There are planes between leaves and chunks at 0, and the block at 99 makes the tree tall.
  var cells: List<[Int; 3]> = [[99, 0, 0]]
  for _ in 0..pick(edit rng, [6, 15, 30]) {
    cells.push([rng.between(-3, 2), rng.between(-3, 2), rng.between(-3, 2)])
  }

  for cell in cells {
    blocks[cell] = 1
    world.set(Cell(cell[0], cell[1], cell[2]), 1)
  }

  open_window(edit world, Cell(pick(edit rng, [-9, -9, -9, 0]), -9, -9), Cell(9, 9, 9))
  for _ in 0..60 {
    var low = [0; 3], high = [0; 3], travel = [0; 3]
    grid = pick(edit rng, [1024, 512, 256, 256, 1])
    for axis in 0..3 {
      low[axis] = rng.between(-3072 / grid, 2048 / grid) * grid
      high[axis] = low[axis] + pick(edit rng, [1, 256, 512, 614, 1024, 1024, 1843, 3072])
      travel[axis] = rng.between(-1024 / grid, 1024 / grid) * grid + Int(rng.chance(0.02))
    }

    box = Hitbox { low: point_near(low), high: point_near(high) }
    expect_slide(world, blocks, box, Motion { x: travel[0], y: travel[1], z: travel[2] })
  }
}

// The masks for a box's path are rounded, so this has a corner of the box graze a corner of a
// block.
test "a long sweep in the window agrees with asking every block where it grazes one" (seed: Int) {
  var rng = random.new(seed), world = World.new(), blocks = plain.Blocks()
  for cell in [[0, 0, 0], [0, 200, 0]] {
    blocks[cell] = 1
    world.set(Cell(cell[0], cell[1], cell[2]), 1)
  }

  open_window(edit world, Cell(-90, -90, -90), Cell(90, 90, 90))
  for _ in 0..40 {
    var low = [0; 3], high = [0; 3], travel = [0; 3]
    for axis in 0..3 {
      size = pick(edit rng, [1, 256, 1024, 1843, 4096])
      half = rng.between(-41_000, 41_000) / pick(edit rng, [1, 1, 10])
      low[axis] = pick(edit rng, [-size, 1024]) - half + rng.between(-1, 1)
      (high[axis], travel[axis]) = (low[axis] + size, 2 * half)
    }

    box = Hitbox { low: point_near(low), high: point_near(high) }
    motion = Motion { x: travel[0], y: travel[1], z: travel[2] }
    stop = plain.sweep(blocks, box, travel)
    expect_hit(world.sweep(box, motion).hit, stop, blocks, box.low, box.low.moved(motion))
  }
}
