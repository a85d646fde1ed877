// Times queries that pass through a lake against the same ones in air, in the window and outside
// it. Also times `overlaps` against a slide, and `each_in` on the largest box.

import random { Rng }
import voxels { Block, Cell, Filter, Hitbox, Motion, Point, World }
import ./support/checks { check }
import ./support/queries { Batch, Move, Query }
import ./support/timing { best_time, check_ratio }

const water: Block = 9
const weed: Block = 10
const width = 128
const moves_per_run = 500
const player_size = Motion { x: 614, y: 1843, z: 614 }

// It's 32 blocks deep. If it's on an island, a larger land has the window.
fn basin(is_island: Bool) -> World {
  var world = World.new()
  if is_island { world.fill(Cell(9000, 0, 9000), Cell(9511, 31, 9511), 1) }
  world.fill(Cell(-1, -4, -1), Cell(width, -1, width), 1)
  for side in [-1, width] {
    world.fill(Cell(side, 0, -1), Cell(side, 31, width), 1)
    world.fill(Cell(-1, 0, side), Cell(width, 31, side), 1)
  }

  world
}

fn flooded(dry: World, weed_count: Int) -> World {
  var world = copy dry, rng = random.new(1)
  world.fill(Cell(0, 0, 0), Cell(width - 1, 31, width - 1), water)
  for _ in 0..weed_count {
    world.set(Cell(rng.below(width), rng.below(32), rng.below(width)), weed)
  }

  world
}

// It starts near the middle of the basin, and is level enough to stay inside for 50 blocks.
fn move_of(length: F64, edit rng: Rng) -> Move {
  (turn, tilt) = (rng.float() * 6.28, rng.float() * 0.4 - 0.2)
  level = length * tilt.cos()
  (x, y, z) = (52.0 + rng.float() * 22.0, 12.0 + rng.float() * 8.0, 52.0 + rng.float() * 22.0)
  motion = Motion.from_blocks(level * turn.cos(), length * tilt.sin(), level * turn.sin())
  Move(Point.from_blocks(x, y, z), player_size, motion)
}

fn time(world: World, filter: Filter, query: Query) -> Duration {
  var rng = random.new(1)
  length = if query is :cast | :can_see { 50.0 } else { 0.2 }
  moves = List.filled_by(moves_per_run, _ => move_of(length, edit rng))
  run = Batch { query, moves }.run(world, filter)
  check(run.stop_count == 0, "{query} was stopped")
  run.time
}

// `each_in` can't claim these itself, since they would then bind its callers' closures too.
fn count_in(world: World, box: Hitbox, filter: Filter) -> Int {
  claim never allocates
  claim terminates

  var count = 0
  world.each_in(box, filter, (_, _) => { count += 1 })
  count
}

// The pond has 365 blocks.
fn check_whole_world() {
  var world = World.new()
  world.fill(Cell(-8, -1, -8), Cell(8, -1, 8), 1)
  world.set(Cell(1, 0, 0), 31)
  world.fill(Cell(2, 0, -2), Cell(5, 2, 2), water)
  world.fill(Cell(7, 0, -2), Cell(7, 2, 2), 20)
  edge = F64(voxels.world_radius)
  box = Hitbox {
    low: Point.from_blocks(-edge, -edge, -edge),
    high: Point.from_blocks(edge, edge, edge),
  }

  filter = Filter.passing([weed])
  best = best_time(() => check(count_in(world, box, filter) == 365, "the pond's count of blocks"))
  Console.print("a box as large as the world: {best}")
  check(best < 1ms, "a box as large as the world was slow")
}

fn main() {
  check_whole_world()
  (swimming, plain) = (Filter.passing([water, weed]), Filter.passing([]))
  for (place, is_island) in [("in the window", false), ("on an island", true)] {
    air = basin(is_island)
    for weed_count in [0, 20_000] {
      lake = flooded(air, weed_count)
      for query in [Query.cast, :can_see, :slide] {
        name = "{query} in water and in air, {place}, with {weed_count} weeds"
        check_ratio(name, max_percent: 1000, _ => {
          (time(lake, swimming, query), time(air, plain, query))
        })
      }

      check_ratio("overlaps and slide in that water", max_percent: 125, _ => {
        (time(lake, swimming, :overlaps), time(lake, swimming, :slide))
      })
    }

    check_ratio("overlaps and slide in air", max_percent: 125, _ => {
      (time(air, plain, :overlaps), time(air, plain, :slide))
    })
  }
}
