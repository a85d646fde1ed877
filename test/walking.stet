// Walks over the benchmark's hills with a step height and without, times slides that meet no wall,
// and has the largest box step up the highest ledge.

import random
import voxels { Cell, Hitbox, Motion, Point, World, block_size, world_radius }
import ../bench/game/land
import ./support/checks { check }
import ./support/timing { best_time, check_ratio, time }

const width = 256

data Walk { box: Hitbox, pace: Motion }

fn bare_hills() -> World {
  var world = World.new()
  for z in 0..width {
    for x in 0..width { world.fill(Cell(x, 0, z), Cell(x, land.height(x, z), z), 1) }
  }

  world
}

// Each starts on the ground, and goes a fifth of a block in a tick.
fn random_walks(world: World) -> List<Walk> {
  var rng = random.new(1)
  List.filled_by(500, _ => {
    feet = Point.from_blocks(25.0 + rng.float() * 200.0, 99.0, 25.0 + rng.float() * 200.0)
    box = Hitbox { low: feet, high: feet.moved(Motion { x: 614, y: 1843, z: 614 }) }
    turn = rng.float() * 6.28
    Walk {
      box: world.sweep(box, Motion { y: -99 * block_size }).box,
      pace: Motion.from_blocks(0.2 * turn.cos(), -0.25, 0.2 * turn.sin()),
    }
  })
}

// Where a walk is after a tick, unless a wall stopped it.
fn after_tick(world: World, walk: Walk, step_height: Int) -> Walk? {
  Walk { box, pace } = walk
  end = world.slide(box, pace, step_height: step_height).box
  gone = box.low.motion_to(end.low)
  if gone.x == pace.x and gone.z == pace.z { Walk { box: end, pace } } else { none }
}

// Where a walk of 20 blocks is just before a wall stops it, if any does.
fn where_stopped(world: World, start: Walk, step_height: Int) -> Walk? {
  var walk = start
  for _ in 0..100 { walk = after_tick(world, walk, step_height) else return walk }
  none
}

fn tick_all(world: World, walks: [Walk], step_height: Int) {
  is_any_stopped = walks.any(walk => after_tick(world, walk, step_height) is none)
  check(not is_any_stopped, "a timed walk was stopped")
}

fn check_hills(world: World, walks: [Walk]) {
  at_ledges = walks.filter_map(walk => where_stopped(world, walk, 0))
  still_stopped = walks.filter_map(walk => where_stopped(world, walk, block_size))
  Console.print("of {walks.size} walks, {at_ledges.size} stop, or {still_stopped.size} with steps")
  check(at_ledges.size >= walks.size / 2, "the hills have too few ledges")

  // A player can still be falling into a dip when they reach its other side.
  for walk in still_stopped {
    check(not world.overlaps(walk.box.moved(Motion { y: -1 })), "a standing player was stopped")
  }

  steps = at_ledges.filter(walk => after_tick(world, walk, block_size) is not none)
  best = best_time(() => tick_all(world, steps, block_size))
  Console.print("{steps.size} steps: {best}")
}

fn check_open_ground(world: World, walks: [Walk]) {
  open = walks.filter(walk => after_tick(world, walk, 0) is not none)
  name = "{open.size} slides with no wall, with a step height and without"
  check_ratio(name, max_percent: 125, _ => {
    (time(() => tick_all(world, open, block_size)), time(() => tick_all(world, open, 0)))
  })
}

// The box is half as wide and as high as the world, and the ledge's blocks are far apart. Going
// through the cells between them would take much longer than this allows.
fn check_largest_step() {
  var world = World.new()
  world.set(Cell(-1, -world_radius, 0), 1)
  world.set(Cell(9, 1 - world_radius, -world_radius), 2)
  world.set(Cell(9, -1, world_radius - 1), 2)
  edge = F64(world_radius)
  box = Hitbox {
    low: Point.from_blocks(-edge, 1.0 - edge, -edge),
    high: Point.from_blocks(0.0, 1.0, edge),
  }

  end = Hitbox {
    low: Point.from_blocks(0.0, 0.0, -edge),
    high: Point.from_blocks(edge, edge, edge),
  }

  best = best_time(() => {
    slid = world.slide(box, Motion.from_blocks(edge, -1.0, 0.0), step_height: Int.max_value())
    check(slid.box == end, "where the largest step ends")
  })

  Console.print("the largest step: {best}")
  check(best < 1ms, "the largest step was slow")
}

fn main() {
  world = bare_hills()
  walks = random_walks(world)
  check_hills(world, walks)
  check_open_ground(world, walks)
  check_largest_step()
}
