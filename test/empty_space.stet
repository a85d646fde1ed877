// Times each query across 4,000 and then a million empty blocks, inside a window and with none.
// Going chunk by chunk would make the second 250 times as slow.

import voxels { Cell, Hitbox, Motion, World, world_radius }
import ./support/checks { check }
import ./support/queries { Batch, Move, Obstacle, Query }
import ./support/timing { best_time }

const start = -500_000
const slowest_ratio = 20

// A bar of blocks behind the start makes a window worth it, which then grows to take in the wall.
fn world_with_wall(gap: Int, has_window: Bool) -> World {
  var world = World.new()
  world.set(Cell(start, 8, 8), 1)
  if has_window {
    world.fill(Cell(-world_radius, 0, 0), Cell(start, 15, 15), 1)
  }

  before = world.storage_bytes()
  world.fill(Cell(start + gap, 7, 7), Cell(start + gap, 9, 9), 2)

  // A window's grid takes 24 bytes for each 16 blocks of the gap.
  is_stretched = world.storage_bytes() - before > gap
  check(is_stretched == has_window, "the window isn't where this test needs it")
  world
}

// `overlaps` and `each_in` don't move, so their box is stretched all the way to the wall.
fn move_to_wall(query: Query, gap: Int, lift: Int) -> Move {
  from = Cell(start + 1, 8, 8).center().moved(Motion { y: lift })
  to = Cell(start + gap, 8, 8).center()
  front = if query is :overlaps | :each_in { to } else { from.moved(Motion { x: 500 }) }
  box = Hitbox { low: from, high: front.moved(Motion { y: 500, z: 500 }) }
  Move { box, motion: from.motion_to(to) }
}

fn time(world: World, query: Query, gap: Int) -> Duration {
  batch = Batch {
    query,
    moves: List.filled_by(200, lift => move_to_wall(query, gap, lift)),
    obstacle: Obstacle { block: 2, face: :low_x, block_count: 1 },
  }

  miss = "{query} missed the wall"
  best_time(rounds: 25, () => check(batch.run(world).stop_count == batch.moves.size, miss))
}

fn main() {
  for has_window in [true, false] {
    (small, large) = (world_with_wall(4000, has_window), world_with_wall(1_000_000, has_window))
    for query in Query.all {
      (near, far) = (time(small, query, 4000), time(large, query, 1_000_000))
      Console.print("{query}, with a window: {has_window}: {near} near, {far} far")
      check(far <= near * slowest_ratio, "{query} is slow in empty space")
    }
  }
}
