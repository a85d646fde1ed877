// Times each query across 4,000 and then a million empty blocks, inside a window and with none.
// Going chunk by chunk would make the second 250 times as slow.

import voxels { Cell, Hitbox, Motion, Point, World, world_radius }
import ./support/checks { Wrong }

const start = -500_000
const slowest_ratio = 20

type Query = cast | can_see | sweep | slide | overlaps | each_in

// A bar of blocks behind the start makes a window worth it, which then grows to take in the wall.
fn world_with_wall(gap: Int, has_window: Bool) -> World {
  var world = World.new()
  world.set(Cell(start, 8, 8), 1)
  if has_window {
    world.fill(Cell(-world_radius, 0, 0), Cell(start, 15, 15), 1)
  }

  before = world.storage_bytes()
  world.fill(Cell(start + gap, 7, 7), Cell(start + gap, 9, 9), 2)

  // A window's grid takes 24 bytes for each 16 blocks of the gap.
  if (world.storage_bytes() - before > gap) != has_window {
    fail Wrong { what: "the window isn't where this test needs it" }
  }

  world
}

fn is_stopped(world: World, query: Query, from: Point, to: Point) -> Bool {
  box = Hitbox { low: from, high: from.moved(Motion { x: 500, y: 500, z: 500 }) }
  whole_way = Hitbox { low: from, high: to.moved(Motion { y: 500, z: 500 }) }
  match query {
    :cast => world.cast(from, to)?.block == 2
    :can_see => not world.can_see(from, to)
    :sweep => world.sweep(box, from.motion_to(to)).hit?.block == 2
    :slide => world.slide(box, from.motion_to(to)).was_stopped_by(:low_x)
    :overlaps => world.overlaps(whole_way)
    :each_in => {
      var count = 0
      world.each_in(whole_way, (_, _) => { count += 1 })
      count == 1
    }
  }
}

// The best of many short runs, so that a busy machine doesn't matter.
fn time(world: World, query: Query, gap: Int) -> Duration {
  var best = 1h
  for _ in 0..25 {
    began = Clock.monotonic()
    for n in 0..200 {
      from = Cell(start + 1, 8, 8).center().moved(Motion { y: n })
      if not is_stopped(world, query, from, Cell(start + gap, 8, 8).center()) {
        fail Wrong { what: "{query} missed the wall" }
      }
    }

    best = min(best, Clock.monotonic() - began)
  }

  best
}

fn main() {
  for has_window in [true, false] {
    (small, large) = (world_with_wall(4000, has_window), world_with_wall(1_000_000, has_window))
    for query in Query.all {
      (near, far) = (time(small, query, 4000), time(large, query, 1_000_000))
      Console.print("{query}, with a window: {has_window}: {near} near, {far} far")
      if far > near * slowest_ratio { fail Wrong { what: "{query} is slow in empty space" } }
    }
  }
}
