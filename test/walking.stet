// Walks over the benchmark's hills with a step height and without, times slides that meet no wall,
// and has the largest box step up the highest ledge.

import random
import voxels { Cell, Hitbox, Motion, Point, World, block_size, world_radius }
import ../bench/game/land

const width = 256
const rounds = 101

data Walk { box: Hitbox, pace: Motion }

data Wrong { what: Text }

fn bare_hills() -> World {
  var world = World.new()
  for z in 0..width {
    for x in 0..width { world.fill(Cell(x, 0, z), Cell(x, land.height(x, z), z), 1) }
  }

  world
}

// Each starts on the ground, and goes a fifth of a block in a tick.
fn random_walks(world: World) -> List<Walk> {
  var rng = random.new(1)
  List.filled_by(500, _ => {
    feet = Point.from_blocks(25.0 + rng.float() * 200.0, 99.0, 25.0 + rng.float() * 200.0)
    box = Hitbox { low: feet, high: feet.moved(Motion { x: 614, y: 1843, z: 614 }) }
    turn = rng.float() * 6.28
    Walk {
      box: world.sweep(box, Motion { y: -99 * block_size }).box,
      pace: Motion.from_blocks(0.2 * turn.cos(), -0.25, 0.2 * turn.sin()),
    }
  })
}

// Where a walk is after a tick, unless a wall stopped it.
fn after_tick(world: World, walk: Walk, step_height: Int) -> Walk? {
  Walk { box, pace } = walk
  end = world.slide(box, pace, step_height: step_height).box
  gone = box.low.motion_to(end.low)
  if gone.x == pace.x and gone.z == pace.z { Walk { box: end, pace } } else { none }
}

// Where a walk of 20 blocks is just before a wall stops it, if any does.
fn where_stopped(world: World, start: Walk, step_height: Int) -> Walk? {
  var walk = start
  for _ in 0..100 { walk = after_tick(world, walk, step_height) else return walk }
  none
}

fn time(world: World, walks: [Walk], step_height: Int) -> Duration {
  began = Clock.monotonic()
  if walks.any(walk => after_tick(world, walk, step_height) is none) {
    fail Wrong { what: "a timed walk was stopped" }
  }

  Clock.monotonic() - began
}

fn check_hills(world: World, walks: [Walk]) {
  at_ledges = walks.filter_map(walk => where_stopped(world, walk, 0))
  still_stopped = walks.filter_map(walk => where_stopped(world, walk, block_size))
  Console.print("of {walks.size} walks, {at_ledges.size} stop, or {still_stopped.size} with steps")
  if at_ledges.size < walks.size / 2 { fail Wrong { what: "the hills have too few ledges" } }

  // A player can still be falling into a dip when they reach its other side.
  if still_stopped.any(walk => world.overlaps(walk.box.moved(Motion { y: -1 }))) {
    fail Wrong { what: "a player on the ground was stopped" }
  }

  steps = at_ledges.filter(walk => after_tick(world, walk, block_size) is not none)
  var best = 1h
  for _ in 0..rounds { best = min(best, time(world, steps, block_size)) }
  Console.print("{steps.size} steps: {best}")
}

// A shared machine's speed changes, so each short run is compared with the one just after it.
fn check_open_ground(world: World, walks: [Walk]) {
  open = walks.filter(walk => after_tick(world, walk, 0) is not none)
  var slow_count = 0, best = (1h, 1h)
  for _ in 0..rounds {
    (stepping, plain) = (time(world, open, block_size), time(world, open, 0))
    slow_count += Int(stepping.float_seconds() > 1.25 * plain.float_seconds())
    best = (min(best.0, stepping), min(best.1, plain))
  }

  Console.print("{open.size} slides with no wall: {best.0} with a step height, {best.1} without")
  if 2 * slow_count > rounds {
    fail Wrong { what: "a step height slows a slide with no wall" }
  }
}

// The box is half as wide and as high as the world, and the ledge's blocks are far apart. Going
// through the cells between them would take much longer than this allows.
fn check_largest_step() {
  var world = World.new(), best = 1h
  world.set(Cell(-1, -world_radius, 0), 1)
  world.set(Cell(9, 1 - world_radius, -world_radius), 2)
  world.set(Cell(9, -1, world_radius - 1), 2)
  edge = F64(world_radius)
  box = Hitbox {
    low: Point.from_blocks(-edge, 1.0 - edge, -edge),
    high: Point.from_blocks(0.0, 1.0, edge),
  }

  end = Hitbox {
    low: Point.from_blocks(0.0, 0.0, -edge),
    high: Point.from_blocks(edge, edge, edge),
  }

  for _ in 0..rounds {
    began = Clock.monotonic()
    slid = world.slide(box, Motion.from_blocks(edge, -1.0, 0.0), step_height: Int.max_value())
    best = min(best, Clock.monotonic() - began)
    if slid.box != end { fail Wrong { what: "where the largest step ends" } }
  }

  Console.print("the largest step: {best}")
  if best >= 1ms { fail Wrong { what: "the largest step was slow" } }
}

fn main() {
  world = bare_hills()
  walks = random_walks(world)
  check_hills(world, walks)
  check_open_ground(world, walks)
  check_largest_step()
}
