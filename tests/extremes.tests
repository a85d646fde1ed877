// Moves that are as long as the world is wide, where the products are largest.

import parallel
import random
import voxels { Cell, Face, Hitbox, Motion, Point, World, world_radius }
import ../voxels { open_window }
import ./fixtures { edge }
import ./plain { Blocks }
import ./scenes { expect_hit, point_near, random_box_move, random_move, random_scene }

// A block at each of two far corners gives it the tallest tree.
fn with_corners(cells: [[Int; 3]]) -> (World, Blocks) {
  var world = World.new(), blocks = Blocks()
  for cell in cells + [[-world_radius; 3], [world_radius - 1; 3]] {
    world.set(Cell(cell[0], cell[1], cell[2]), 1)
    blocks[cell] = 1
  }

  (world, blocks)
}

test "a ray from across the world hits what a walk over its last stretch does" (seed: Int) {
  var rng = random.new(seed), middle = [0; 3], step = [0; 3], cells = List<[Int; 3]>()
  for axis in 0..3 {
    middle[axis] = rng.between(-9999, 9999) * 1024 + rng.below(2) * rng.below(1024)
    step[axis] = rng.between(-15, 15) * 1024 + rng.below(3) - 1
  }

  step[rng.below(3)] = if rng.chance(0.5) { 16 * 1024 } else { -16 * 1024 }
  for _ in 0..40 {
    near = middle.map(n => n.floor_div(1024) + rng.between(-2, 2))
    cells.push([near[0], near[1], near[2]])
  }

  (world, blocks) = with_corners(cells)

  // All of these points are exactly on one line.
  points = [-32_000, -1, 1, 32_000].map(k => point_near([
    middle[0] + k * step[0],
    middle[1] + k * step[1],
    middle[2] + k * step[2],
  ]))
  walked = plain.walk(blocks, points[1], points[2])
  hit = world.cast(points[0], points[3])
  expect hit.map(found => (found.cell.axes(), found.face))
    == walked.map(stop => (stop.cell, stop.time.map(plain.face_at)))
}

test "a box of any size agrees with asking every block" (
  a: Point,
  b: Point,
  c: Point,
  cells: [Cell],
) {
  var low = [0; 3], high = [0; 3], travel = [0; 3]
  for axis in 0..3 {
    low[axis] = min(min(a.axes()[axis], b.axes()[axis]), edge - 1)
    high[axis] = max(max(a.axes()[axis], b.axes()[axis]), low[axis] + 1)
    travel[axis] = min(c.axes()[axis] - low[axis], edge - high[axis])
  }

  (world, blocks) = with_corners(cells.map(cell => cell.axes()))
  box = Hitbox { low: point_near(low), high: point_near(high) }
  motion = Motion { x: travel[0], y: travel[1], z: travel[2] }
  expect_hit(
    world.sweep(box, motion).hit,
    plain.sweep(blocks, box, travel),
    blocks,
    box.low,
    box.low.moved(motion),
  )
}

// The claims that no query panics leave out the reading of stored nodes, and so this goes to every
// kind of node, from anywhere.
test "any query returns, with the window at any edge of the world" (a: Point, b: Point, seed: Int) {
  var rng = random.new(seed), low = [0; 3]
  for axis in 0..3 {
    low[axis] = [-world_radius, -7, world_radius - 20][rng.below(3)]
  }

  (near, far) = (Cell(low[0], low[1], low[2]), Cell(low[0] + 19, low[1] + 19, low[2] + 19))
  var (world, _) = with_corners([])
  world.fill(near, Cell(far.x, far.y - rng.below(20), far.z), 2)
  for _ in 0..200 {
    world.set(Cell(near.x + rng.below(20), far.y - rng.below(4), far.z), u16(rng.below(9)))
  }

  open_window(edit world, near, far)
  points = [a, b, near.center(), far.center(), point_near([-edge; 3]), point_near([edge; 3])]
  for from in points {
    for to in points {
      hit = world.cast(from, to)
      expect world.can_see(from, to) == (hit is none)
      if hit is some(found) { expect world.get(found.cell) == found.block }
      (box, goal) = (speck_at(from), speck_at(to))
      motion = box.low.motion_to(goal.low)
      (swept, slid) = (world.sweep(box, motion), world.slide(box, motion))
      if swept.hit is some(found) {
        expect world.get(found.cell) == found.block
      } else {
        expect swept.box == goal and slid.box == goal
      }
    }
  }
}

// The smallest box, with this point at one of its corners.
fn speck_at(point: Point) -> Hitbox {
  low = point.axes().map(n => min(n, edge - 1))
  Hitbox {
    low: point_near([low[0], low[1], low[2]]),
    high: point_near([low[0] + 1, low[1] + 1, low[2] + 1]),
  }
}

// Cell by cell, these would take thirty billion steps, and run out of time.
test "empty space is skipped" {
  (world, _) = with_corners([[0, 0, 7]])
  for n in 0..5000 {
    from = Point { x: -edge + 1024 + n, y: -edge + 1024, z: -edge + 1024 }
    to = Point { x: edge - 1, y: edge - 2, z: edge - 1 }
    box = Hitbox { low: from, high: from.moved(Motion { x: 1, y: 1, z: 1 }) }
    expect world.cast(from, to)?.cell == Cell(524_287, 524_287, 524_287)
    expect world.sweep(box, from.motion_to(to)).hit?.cell == Cell(524_287, 524_287, 524_287)
    expect not world.can_see(from, to) and world.slide(box, from.motion_to(to)).box.low != to
  }
}

// A sweep that visited each chunk within its reach would run out of time here.
// test/empty_space.stet times the others.
test "every query crosses a window that's as long as the world, or a large cuboid" {
  axis = each(0..3)
  var low = [0; 3], high = [31; 3]
  if each(true, false) {
    (low[axis], high[axis]) = (-world_radius, world_radius - 1)
  } else {
    high = [1023; 3]
    high[axis] = 4095
  }

  (near, far) = (Cell(low[0], low[1], low[2]), Cell(high[0], high[1], high[2]))
  var world = World.new()
  for cell in [near, far] { world.set(cell, 1) }

  // A ray that leaves the window goes on differently if there are blocks outside it.
  if each(false, true) { world.set(Cell(-9, -9, -9), 1) }
  open_window(edit world, near, far)
  for n in 0..2000 {
    (start, goal, inward) = if n % 2 == 0 { (near, far, 1) } else { (far, near, -1) }
    from = start.center().moved(Motion { x: inward * 1024, y: inward * (1024 + n / 2), z: 0 })
    to = goal.center()
    box = Hitbox { low: from, high: from.moved(Motion { x: 1, y: 1, z: 1 }) }
    expect world.cast(from, to)?.cell == goal and not world.can_see(from, to)
    expect world.sweep(box, from.motion_to(to)).hit?.cell == goal
    slid = world.slide(box, from.motion_to(to))
    expect Face.all.any(face => slid.was_stopped_by(face))
  }
}

test "queries on several cores give the same answers, and a copy doesn't see later edits" {
  var rng = random.new(each(0..5)), scene = random_scene(edit rng)
  rays = List.filled_by(200, _ => random_move(scene, edit rng))
  boxes = List.filled_by(200, _ => random_box_move(scene, edit rng))
  hits = rays.map(((from, to)) => scene.world.cast(from, to))
  sweeps = boxes.map(((box, motion)) => scene.world.sweep(box, motion))

  snapshot = copy scene.world
  snapshot.each((cell, _) => { _ = scene.world.erase(cell) })
  expect scene.world.block_count() == 0
  expect parallel.map(rays, ((from, to)) => snapshot.cast(from, to)) == hits
  expect parallel.map(boxes, ((box, motion)) => snapshot.sweep(box, motion)) == sweeps
}
