// Builds a land in a new place and then erases the old one, as a game does for a teleport. Queries
// there have to be about as fast as in a new world that has just that land.

import random
import voxels { Cell, Motion, Point, World, block_size }
import ./support/checks { check }
import ./support/lands { Place, away, build_land, home, width }
import ./support/queries { Batch, Move, Query, check_as_fast }
import ./support/timing { time }

const moves_per_run = 200
const player_size = Motion { x: 600, y: 1800, z: 600 }

fn build(edit world: World, land: Place) { build_land(edit world, land, rows: :along_x) }

// Erases the blocks of a land that have this z, counted from its edge.
fn erase_row(edit world: World, land: Place, row: Int) {
  for y in 0..=25 {
    for x in land.x..land.x + width { _ = world.erase(Cell(x, y, land.z + row)) }
  }
}

fn teleport(edit world: World, from: Place, to: Place) {
  build(edit world, to)
  for row in 0..width { erase_row(edit world, from, row) }
}

fn world_with(land: Place) -> World {
  var world = World.new()
  build(edit world, land)
  world
}

// Moves that are 50 blocks long, just above the ground.
fn level_moves(land: Place) -> List<Move> {
  var rng = random.new(1)
  List.filled_by(moves_per_run, _ => {
    from = Cell(land.x + rng.between(40, 210), 21, land.z + rng.between(40, 210)).center()
    motion = Motion {
      x: (80 * rng.below(2) - 40) * block_size,
      z: (60 * rng.below(2) - 30) * block_size,
    }

    Move(from, player_size, motion)
  })
}

// Moves that start at one height over a land, and go any way, even into the sky or past its edge.
fn any_moves(land: Place, y: Int, reach: Int) -> List<Move> {
  var rng = random.new(1)
  units = reach * block_size
  List.filled_by(moves_per_run, _ => {
    from = Cell(land.x + rng.below(width), y, land.z + rng.below(width)).center()
    motion = Motion {
      x: rng.between(-units, units),
      y: rng.between(-units, units) / 2,
      z: rng.between(-units, units),
    }

    Move(from, player_size, motion)
  })
}

fn compare_with_new_world(world: World, land: Place, moves: [Move], when: Str) {
  fresh = world_with(land)
  for query in Query.all {
    // Once through the moves can take these two just a microsecond, which is one tick of the clock.
    repeats = if query is :overlaps | :each_in { 10 } else { 1 }
    batch = Batch { query, moves: copy moves, repeats }
    check_as_fast("{query} {when}", () => (batch.run(world), batch.run(fresh)))
  }
}

fn teleport_once() {
  var world = world_with(home)
  teleport(edit world, home, away)
  check(world.block_count() == 1_312_256 and world.node_count() == 21_525, "the counts")
  hit = world.cast(
    Point.from_blocks(20003.5, 30.0, 20005.5),
    Point.from_blocks(20003.5, 0.0, 20005.5),
  )
  check(hit?.cell == Cell(20_003, 25, 20_005) and hit?.block == 2, "the post that's hit")
  check(hit?.face == :high_y and hit?.distance == 4.0, "where the post is hit")
  miss = world.cast(Point.from_blocks(3.5, 30.0, 5.5), Point.from_blocks(3.5, 0.0, 5.5))
  check(miss is none, "a ray where the old land was")
  compare_with_new_world(world, away, level_moves(away), "after a teleport")
}

// Returns `storage_bytes` after each of 20 hops.
fn hop(place_after: fn(Int) -> Place) -> List<Int> {
  var world = world_with(home), sizes = List<Int>()
  for hops in 1..=20 {
    land = place_after(hops)
    teleport(edit world, place_after(hops - 1), land)
    compare_with_new_world(world, land, level_moves(land), "after hop {hops}, to {land}")
    sizes.push(world.storage_bytes())
  }

  sizes
}

fn most(sizes: [Int]) -> Int { sizes.max() else panic("there was a hop") }

fn teleport_often() {
  diagonal = hop(n => Place { x: 20_000 * n, z: 20_000 * n })
  check((diagonal[19] - most(diagonal[..4])).abs() * 20 <= most(diagonal[..4]), "sizes {diagonal}")
  straight = hop(n => Place { x: 20_000 * n, z: 0 })
  check(most(straight) < 3_000_000, "sizes {straight}")
  to_and_fro = hop(n => Place { x: 4000 * (n % 2), z: 4000 * (n % 2) })
  check(most(to_and_fro) * 20 <= most(to_and_fro[..4]) * 21, "sizes {to_and_fro}")
}

fn leave_a_block() {
  var world = World.new()
  world.set(Cell(5, 40, 5), 3)
  build(edit world, home)
  teleport(edit world, home, away)
  check(world.get(Cell(5, 40, 5)) == 3, "the block that was left")
  check(world.block_count() == 1_312_257 and world.node_count() == 21_535, "the counts with it")
  compare_with_new_world(world, away, level_moves(away), "with a block left behind")
  for (y, reach) in [(21, 1), (21, 60), (21, 1000), (32, 1), (40, 30)] {
    compare_with_new_world(
      world,
      away,
      any_moves(away, y, reach),
      "from y = {y}, for up to {reach} blocks",
    )
  }
}

fn time_edits(take start: World) -> Duration {
  var world = start
  time(() => {
    for _ in 0..100_000 {
      for cell in [Cell(200, 30, 200), Cell(20_200, 30, 20_200)] {
        world.set(cell, 1)
        _ = world.erase(cell)
      }
    }
  })
}

fn edit_both_lands() {
  var world = world_with(home)
  build(edit world, away)
  for rows in 0..=width {
    if rows % 8 == 0 {
      check(
        any _ in 0..3 { time_edits(copy world) < 500ms },
        "edits are slow with {rows} rows erased",
      )
    }

    if rows < width { erase_row(edit world, home, rows) }
  }
}

fn main() {
  teleport_once()
  teleport_often()
  leave_a_block()
  edit_both_lands()
}
