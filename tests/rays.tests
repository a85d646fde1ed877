import random
import voxels { Cell, Face, Hit, Point, World }
import ../voxels { open_window }
import ./fixtures { at, floor_with }
import ./plain
import ./scenes { edit_scene, expect_hit, point_near, random_move, random_scene }

fn world_of(cells: [Cell]) -> World {
  var world = World.new()
  for cell in cells { world.set(cell, 1) }
  world
}

test "a ray reports the nearest block, its face and the distance" {
  var world = World.new()
  world.set(Cell(3, 4, 0), 7)
  world.set(Cell(6, 8, 0), 8)
  expect world.cast(at(0.0, 0.5, 0.5), at(9.0, 12.5, 0.5))
    == Hit { cell: Cell(3, 4, 0), block: 7, face: :low_x, distance: 5.0, point: at(3.0, 4.5, 0.5) }

  _ = world.erase(Cell(3, 4, 0))
  expect world.cast(at(0.0, 0.5, 0.5), at(9.0, 12.5, 0.5))?.block == 8
  expect World.new().cast(at(0.0, 0.5, 0.5), at(9.0, 12.5, 0.5)) is none
}

test "each face is hit from its own side" {
  face = each(Face.all)
  outside = Cell(-3, 0, 9).neighbor(face) else panic("it's far from the edge")
  hit = world_of([Cell(-3, 0, 9)]).cast(outside.center(), Cell(-3, 0, 9).center())
  expect hit is some(found) and found.face == face and found.distance == 0.5
}

test "a ray that starts inside a block hits it, with no face" {
  world = world_of([Cell(0, 0, 0)])
  start = at(0.5, 0.25, 0.5)
  inside = Hit { cell: Cell(0, 0, 0), block: 1, face: none, distance: 0.0, point: start }
  expect world.cast(start, each(start, at(-9.0, 2.0, 0.5))) == inside
}

test "a hit's point is rounded toward the start of the ray" {
  expect floor_with([]).cast(at(0.0, 1.0, 0.0), at(2.0, -2.0, -2.0)) is some(hit)
    and (hit.cell, hit.face) == (Cell(0, -1, -1), Face.high_y)
    and hit.point == Point { x: 682, y: 0, z: -682 }
}

test "a ray of no length on a plane is in the cell on the high side" {
  (world, on_top, underneath) = (floor_with([]), at(0.5, 0.0, 0.5), at(1.0, -1.0, 1.0))
  expect world.cast(on_top, on_top) is none
  expect world.cast(underneath, underneath)
    == Hit { cell: Cell(1, -1, 1), block: 1, face: none, distance: 0.0, point: underneath }
}

test "a ray from the sky hits the ground after a block up there is erased" {
  var world = World.new()
  world.fill(Cell(0, 0, 0), Cell(255, 19, 255), 1)
  world.set(Cell(5, 1000, 5), 2)
  _ = world.erase(Cell(5, 1000, 5))
  expect world.cast(at(5.5, 920.0, 5.5), at(5.5, -80.0, 5.5)) is some(hit)
    and (hit.cell, hit.face, hit.distance) == (Cell(5, 19, 5), Face.high_y, 900.0)
}

test "a ray may start or end on a surface" {
  world = world_of([Cell(0, 0, 0)])
  (surface, outside) =
    each((at(0.0, 0.5, 0.5), at(-2.0, 0.5, 0.5)), (at(1.0, 0.5, 0.5), at(3.0, 0.5, 0.5)))
  expect world.can_see(surface, outside) and world.can_see(outside, surface)
  expect world.cast(surface, at(0.5, 0.5, 0.5)) is some(hit)
    and hit.face is not none
    and hit.distance == 0.0
}

test "a ray that starts on a seam and heads into the floor may report a covered face" {
  world = world_of([Cell(-1, -1, 0), Cell(0, -1, 0)])
  (x, cell, face) = each((1.0, Cell(0, -1, 0), Face.high_y), (-1.0, Cell(-1, -1, 0), Face.high_x))
  start = at(0.0, 0.0, 0.5)
  expect world.cast(start, at(x, -1.0, 0.5))
    == Hit { cell, block: 1, face, distance: 0.0, point: start }
}

test "a ray that starts between two blocks hits the one ahead, by the face that they share" {
  world = world_of([Cell(0, 0, 0), Cell(0, 1, 0)])
  start = at(0.5, 1.0, 0.25)
  expect world.cast(start, at(0.5, -0.25, 1.5))
    == Hit { cell: Cell(0, 0, 0), block: 1, face: :high_y, distance: 0.0, point: start }
}

test "there's room to build on any face that's hit, unless the ray starts on it" (seed: Int) {
  var rng = random.new(seed)
  scene = random_scene(edit rng)
  for _ in 0..200 {
    (from, to) = random_move(scene, edit rng)
    hit = scene.world.cast(from, to) else continue
    face = hit.face else continue
    if hit.distance == 0.0 { continue }
    if hit.cell.neighbor(face) is some(cell) { expect not scene.blocks.has(cell.axes()) }
  }
}

test "a ray along a plane is in the cells above it" {
  world = world_of([Cell(0, 0, 0)])
  expect world.can_see(at(-2.0, 1.0, 0.5), at(2.0, 1.0, 0.5))
  expect not world.can_see(at(-2.0, 0.0, 0.5), at(2.0, 0.0, 0.5))
}

test "a long ray along a plane of the window hits the cells above it" {
  var world = World.new()
  world.fill(Cell(0, 0, 0), Cell(31, 0, 31), 1)
  world.set(Cell(5, 1, 20), 2)
  (near, far) = (at(5.0, 1.0, 0.5), at(5.0, 1.0, 30.0))
  expect world.cast(near, far)?.block == 2 and not world.can_see(near, far)
}

test "a ray can't slip between two blocks that share an edge" {
  world = world_of([Cell(1, 0, 0), Cell(0, 1, 0)])
  (near, far) = (Cell(0, 0, 0).center(), Cell(1, 1, 0).center())
  expect world.cast(near, far) is some(out) and out.cell == Cell(1, 0, 0) and out.face == :low_x
  expect world.cast(far, near) is some(back) and back.cell == Cell(1, 0, 0) and back.face == :high_y
}

test "a ray crosses the whole world" {
  world = world_of([Cell(-524_288, -524_288, -524_288), Cell(524_287, 524_287, 524_287)])
  (low, high) = (at(-524_287.0, -524_287.0, -524_287.0), at(524_288.0, 524_288.0, 524_288.0))
  expect world.cast(low, high) is some(hit)
    and hit.cell == Cell(524_287, 524_287, 524_287)
    and hit.face == :low_z
    and hit.point == at(524_287.0, 524_287.0, 524_287.0)
}

test "a ray agrees with a walk through every cell, while the world is edited" (seed: Int) {
  var rng = random.new(seed), scene = random_scene(edit rng)
  for n in 0..100 {
    if n % 4 == 0 { edit_scene(edit scene, edit rng) }
    (from, to) = random_move(scene, edit rng)
    walked = plain.walk(scene.blocks, from, to)
    expect_hit(scene.world.cast(from, to), walked, scene.blocks, from, to)
    expect scene.world.can_see(from, to) == (walked is none)
  }
}

test "if I can see you, you can see me" (seed: Int) {
  var rng = random.new(seed)
  scene = random_scene(edit rng)
  for _ in 0..200 {
    (me, you) = random_move(scene, edit rng)
    expect scene.world.can_see(me, you) == scene.world.can_see(you, me)
  }
}

test "every ray between the corners and middles around a block agrees with the walk" {
  // These cells are at the corner of a leaf, of a node above it, and of a node above that.
  n = each(3, 16, 31)
  var blocks = plain.Blocks(), world = World.new()
  for cell in [[n, n, n], [-100, 100, -100]] {
    blocks[cell] = 1
    world.set(Cell(cell[0], cell[1], cell[2]), 1)
  }

  if each(false, true) { open_window(edit world, Cell(0, 0, 0), Cell(40, 40, 40)) }
  offsets = [-1024, 0, 512, 1024, 2048]
  points = List.filled_by(125, i => point_near([
    n * 1024 + offsets[i % 5],
    n * 1024 + offsets[i / 5 % 5],
    n * 1024 + offsets[i / 25],
  ]))
  for from in points {
    for to in points {
      expect_hit(world.cast(from, to), plain.walk(blocks, from, to), blocks, from, to)
    }
  }
}

test "no ray gets out of a shell whose blocks only meet at their edges" (seed: Int) {
  var rng = random.new(seed), world = World.new()
  for n in 0..343 {
    (x, y, z) = (n % 7 - 3, n / 7 % 7 - 3, n / 49 - 3)
    if x.abs() + y.abs() + z.abs() == 3 { world.set(Cell(x, y, z), 1) }
  }

  for _ in 0..200 {
    var from = [0; 3], to = [0; 3]
    for axis in 0..3 {
      from[axis] = rng.between(0, 2) * 512
      to[axis] = from[axis] + rng.between(-2, 2) * 8192
    }

    if from != to { expect not world.can_see(point_near(from), point_near(to)) }
  }
}

test "long rays agree with the walk" (seed: u8) {
  var rng = random.new(seed), scene = random_scene(edit rng)
  (near, beyond) = random_move(scene, edit rng)
  var far = near.axes()
  for axis in 0..3 {
    far[axis] += (near.axes()[axis] - beyond.axes()[axis]).clamp(-4096, 4096) * 500
  }

  from = point_near(far)
  expect_hit(
    scene.world.cast(from, beyond),
    plain.walk(scene.blocks, from, beyond),
    scene.blocks,
    from,
    beyond,
  )
}

// The masks for a long ray are rounded, so this has it touch the corner or the edge of a block, or
// miss it by a unit, as far away as the masks are used and further.
test "a long ray in the window agrees with the walk where it grazes a block" (seed: Int) {
  var rng = random.new(seed), world = World.new(), blocks = plain.Blocks()
  var from = [0; 3], to = [0; 3], target = [0; 3], reach = [40, 40, 40]
  reach[rng.below(3)] = scenes.pick(edit rng, [60, 200, 1900, 2300])
  reach[rng.below(3)] += scenes.pick(edit rng, [0, 60, 700])
  for axis in 0..3 {
    target[axis] = rng.between(reach[axis] / 2, reach[axis]) * scenes.pick(edit rng, [-1, 1])
    from[axis] = rng.between(-4096, 4096)
    to[axis] = 2 * (target[axis] + rng.below(2)) * 1024 - from[axis] + rng.between(-1, 1)
  }

  for cell in [target, [0, 9000, 0]] {
    blocks[cell] = 1
    world.set(Cell(cell[0], cell[1], cell[2]), 1)
  }

  (low, high) = (target.map(n => min(2 * n, 0) - 8), target.map(n => max(2 * n, 0) + 8))
  open_window(edit world, Cell(low[0], low[1], low[2]), Cell(high[0], high[1], high[2]))
  (near, far) = (point_near(from), point_near(to))
  walked = plain.walk(blocks, near, far)
  expect_hit(world.cast(near, far), walked, blocks, near, far)
  expect world.can_see(near, far) == (walked is none)
    and world.can_see(far, near) == (walked is none)
}
