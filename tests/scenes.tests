// Random worlds and points, chosen so that edges and corners are met all the time.

import random { Rng }
import voxels { Block, Cell, Face, Hit, Hitbox, Motion, Point, Slide, World, world_radius }
import ../voxels { open_window }
import ./fixtures { edge }
import ./plain { Blocks, Slid, Stop, face_at }

// The blocks are within `radius` cells of `center`, apart from a few strays.
pub data Scene { world: World, blocks: Blocks, center: [Int; 3], radius: Int }

pub fn pick(edit rng: Rng, choices: [Int]) -> Int { choices[rng.below(choices.size)] }

pub fn random_scene(edit rng: Rng) -> Scene {
  // At 32, -160, 352 and -174,752 there are planes between large nodes.
  places = [0, 0, 32, -160, 352, -174_752, -world_radius, world_radius, rng.between(-9999, 9999)]
  center = [pick(edit rng, places), pick(edit rng, places), pick(edit rng, places)]
  var scene = Scene {
    world: World.new(),
    blocks: Blocks(),
    center,
    radius: pick(edit rng, [1, 3, 6, 20, 70]),
  }

  scene_edits = pick(edit rng, [1, 10, 60, 200])
  for _ in 0..scene_edits { edit_scene(edit scene, edit rng) }

  // Sometimes a whole leaf is solid.
  if rng.chance(0.15) {
    lump = center.map(n => n + rng.between(-scene.radius, scene.radius))
    for n in 0..64 {
      put(
        edit scene,
        [(lump[0] & -4) + n % 4, (lump[1] & -4) + n / 4 % 4, (lump[2] & -4) + n / 16],
        9,
      )
    }
  }

  // A stray block makes the tree taller.
  if rng.chance(0.3) {
    stray = [pick(edit rng, places), pick(edit rng, places), pick(edit rng, places)]
    put(edit scene, stray, 0)
  }

  // A large world has a window, which may have all of its blocks or only some.
  if rng.chance(0.7) {
    reach = pick(edit rng, [scene.radius / 2, scene.radius, scene.radius + 16, 3 * scene.radius])
    open_window(edit scene.world, cell_near(center, -reach), cell_near(center, reach))
  }

  scene
}

// Builds a block, or sometimes erases one.
pub fn edit_scene(edit scene: Scene, edit rng: Rng) {
  if scene.blocks.size > 0 and rng.chance(0.2) {
    cell = some_block(scene, edit rng)
    expect scene.world.erase(Cell(cell[0], cell[1], cell[2])) == scene.blocks.swap_remove(cell)
    return
  }

  var cell = copy scene.center
  for axis in 0..3 { cell[axis] += rng.between(-scene.radius, scene.radius) }
  put(edit scene, cell, u16(rng.below(1000)))
}

// Sets the nearest cell that's in the world.
pub fn put(edit scene: Scene, near: [Int; 3], block: Block) {
  cell = cell_near(near, 0)
  scene.world.set(cell, block)
  scene.blocks[cell.axes()] = block
}

pub fn cell_near(center: [Int; 3], offset: Int) -> Cell {
  axes = center.map(n => (n + offset).clamp(-world_radius, world_radius - 1))
  Cell(axes[0], axes[1], axes[2])
}

fn some_block(scene: Scene, edit rng: Rng) -> [Int; 3] {
  scene.blocks.keys()[rng.below(scene.blocks.size)]
}

// The nearest point that's in the world.
pub fn point_near(units: [Int; 3]) -> Point {
  Point {
    x: units[0].clamp(-edge, edge),
    y: units[1].clamp(-edge, edge),
    z: units[2].clamp(-edge, edge),
  }
}

// The two ends of a move, most often through or just past a corner or an edge of some block.
pub fn random_move(scene: Scene, edit rng: Rng) -> (Point, Point) {
  var target = scene.center, from = [0; 3], to = [0; 3]
  if scene.blocks.size > 0 and rng.chance(0.8) { target = some_block(scene, edit rng) }
  grid = pick(edit rng, [1024, 1024, 512, 256, 1])
  reach = (pick(edit rng, [1, 2, scene.radius]) * 1024) / grid
  (back, ahead) = (pick(edit rng, [0, 1, 1, 2, 3]), pick(edit rng, [0, 1, 1, 2, 3]))
  slip = pick(edit rng, [0, 0, 0, 1])
  for axis in 0..3 {
    through = target[axis] * 1024 + rng.between(0, 1024 / grid) * grid
    step = rng.between(-reach, reach) * grid * Int(rng.chance(0.9))
    from[axis] = through - back * step + rng.between(-slip, slip)
    to[axis] = through + ahead * step
  }

  (point_near(from), point_near(to))
}

// A box and a motion that stay in the world. Often one of its corners follows a `random_move`.
pub fn random_box_move(scene: Scene, edit rng: Rng) -> (Hitbox, Motion) {
  loop {
    (from, to) = random_move(scene, edit rng)
    var low = from.axes(), high = from.axes()
    for axis in 0..3 {
      size = pick(edit rng, [1, 512, 614, 1024, 1024, 2048, 5000])
      if rng.chance(0.5) { low[axis] -= size } else { high[axis] += size }
    }

    if point_near(low).axes() != low or point_near(high).axes() != high { continue }
    box = Hitbox { low: point_near(low), high: point_near(high) }
    _ = box.moved(from.motion_to(to)) catch _ { continue }
    return (box, from.motion_to(to))
  }
}

// Checks everything in a hit against a plain version's answer.
pub fn expect_hit(actual: Hit?, expected: Stop?, blocks: Blocks, from: Point, to: Point) {
  expect actual.map(hit => hit.cell.axes()) == expected?.cell
  (some(hit), some(stop)) = (actual, expected) else return
  expect hit.block == blocks.get(stop.cell) and hit.face == stop.time.map(face_at)

  (gone, whole) = if stop.time is some(time) { (time.gone, time.travel) } else { (0, 1) }
  var squares = 0.0
  for axis in 0..3 {
    travel = to.axes()[axis] - from.axes()[axis]
    expect hit.point.axes()[axis] == from.axes()[axis] + travel * gone / whole
    squares += (F64(travel * gone) / F64(whole) / 1024.0).powi(2)
  }

  expect (hit.distance - squares.sqrt()).abs() <= hit.distance * 1e-12
}

// Checks everything in a slide against the plain version's.
pub fn expect_slide(world: World, blocks: Blocks, box: Hitbox, motion: Motion) {
  expect described(world.slide(box, motion)) == plain.slide(blocks, box, motion.axes())
}

pub fn described(slid: Slide) -> Slid {
  faces = Face.all.filter(face => slid.was_stopped_by(face))
  Slid { box: slid.box, faces, is_stuck: slid.is_stuck, stepped: slid.stepped }
}
