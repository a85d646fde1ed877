// Ordinary land has to be fast and small, whatever was built and erased before.

import random { Rng }
import voxels { Cell, Face, Hitbox, Motion, Point, World }
import ./support/checks { check }
import ./support/lands { Place, away, build_land, home, width }
import ./support/queries { Batch, Move, Obstacle, Query, check_as_fast }
import ./support/timing { time }

const moves_per_run = 1000

// How many blocks over the ground each starts, how many it goes in a level direction, and how many
// up.
table Action | query: Query | height: F64 | along: F64 | up: F64 {
  slide      | :slide       | 0.0         | 0.2        | -0.25
  overlaps   | :overlaps    | 0.0         | 0.0        | 0.0
  pick       | :cast        | 1.5         | 4.0        | -3.0
  sight      | :can_see     | 1.5         | 50.0       | 0.0
  daylight   | :cast        | 1.5         | 0.0        | 1000.0
  sunbeam    | :cast        | 1.5         | 707.0      | 707.0
  horizon    | :cast        | 1.5         | 1000.0     | 0.0
  arrow      | :sweep       | 1.5         | 56.0       | 56.0
  overhead   | :can_see     | 1.5         | 0.0        | 120.0
}

const walking = [Action.slide, :overlaps, :pick, :sight]

fn build_slab(edit world: World, slab: Place, bottom: Int) {
  for x in slab.x..slab.x + width by 16 {
    for z in slab.z..slab.z + width by 16 {
      for y in (bottom & -16)..=slab.top by 16 {
        world.fill(Cell(x, max(y, bottom), z), Cell(x + 15, min(y + 15, slab.top), z + 15), 1)
      }
    }
  }
}

fn slab_world(bottom: Int, top: Int) -> World {
  var world = World.new()
  build_slab(edit world, Place { top }, bottom)
  world
}

fn erase_cuboid(edit world: World, low: Cell, high: Cell) {
  for x in low.x..=high.x {
    for z in low.z..=high.z {
      for y in low.y..=high.y { _ = world.erase(Cell(x, y, z)) }
    }
  }
}

fn new_land() -> World {
  var world = World.new()
  build_land(edit world, home)
  world
}

fn batch_at(place: Place, action: Action) -> Batch {
  var rng = random.new(1)
  moves = List.filled_by(moves_per_run, _ => {
    x = F64(place.x + 60) + rng.float() * F64(width - 120)
    z = F64(place.z + 60) + rng.float() * F64(width - 120)
    (y, turn) = (F64(place.top + 1) + action.height, rng.float() * 6.28)
    Move {
      box: player_at(Point.from_blocks(x, y, z)),
      motion: Motion.from_blocks(action.along * turn.cos(), action.up, action.along * turn.sin()),
    }
  })

  Batch { query: action.query, moves, obstacle: Obstacle { face: :high_y } }
}

fn player_at(feet: Point) -> Hitbox {
  Hitbox { low: feet, high: feet.moved(Motion { x: 512, y: 1792, z: 512 }) }
}

// A place in some world.
data Ground { world: read World, place: Place = home }

fn compare(mine: Ground, usual: Ground, actions: [Action], when: Str) {
  for action in actions {
    (here, there) = (batch_at(mine.place, action), batch_at(usual.place, action))
    check_as_fast("{action} {when}", () => (here.run(mine.world), there.run(usual.world)))
  }
}

fn check_sky(world: World, when: Str) {
  fresh = new_land()
  actions = [Action.daylight, :sunbeam, :horizon, :arrow, :overhead]
  compare(Ground { world }, Ground { world: fresh }, actions, when)
}

fn erase_in_sky() {
  for y in [1000, 255] {
    var world = new_land()
    world.set(Cell(5, y, 5), 3)
    (from, to) = (Point.from_blocks(5.5, 21.5, 5.5), Point.from_blocks(5.5, 1021.5, 5.5))
    hit = world.cast(from, to)
    check(hit?.cell == Cell(5, y, 5) and hit?.block == 3, "the block in the sky")
    check(hit?.face == :low_y and hit?.distance == F64(y) - 21.5, "where it's hit")
    check(world.erase(Cell(5, y, 5)) == 3 and world.cast(from, to) is none, "the empty sky")
    check_sky(world, "after a block at y = {y}")
  }
}

// A block or a beam that's above, below or beside the home land, at any distance.
fn drawn_beam(edit rng: Rng) -> (Cell, Cell) {
  var low = [rng.below(width), rng.below(20), rng.below(width)], high = copy low
  axis = [0, 1, 1, 2][rng.below(4)]
  (gap, length) = (rng.below([100, 900, 5000][rng.below(3)]), rng.below(2) * rng.below(1000))
  low[axis] = if rng.chance(0.7) { [width, 26, width][axis] + gap } else { -1 - gap - length }
  high[axis] = low[axis] + length
  (Cell(low[0], low[1], low[2]), Cell(high[0], high[1], high[2]))
}

fn erase_anywhere() {
  for seed in 0..30 {
    var rng = random.new(seed), world = new_land()

    // What's left standing is out of every ray's reach.
    if seed % 3 == 1 { world.set(Cell(-90_000, 0, 70_000), 3) }
    if seed % 3 == 2 { build_land(edit world, away) }
    var beams = List.filled_by(rng.between(1, 6), _ => drawn_beam(edit rng))
    for (low, high) in beams { world.fill(low, high, 3) }
    rng.shuffle(edit beams)
    for (low, high) in beams { erase_cuboid(edit world, low, high) }
    check_sky(world, "after the beams of seed {seed}")
  }
}

fn time_blinking(edit world: World, cell: Cell) -> Duration {
  time(() => {
    for _ in 0..100_000 {
      world.set(cell, 3)
      _ = world.erase(cell)
    }
  })
}

fn blink() {
  for cell in [Cell(5, 1000, 5), Cell(5, 40, 5), Cell(15_000, 5, 5)] {
    var world = new_land()
    check(any _ in 0..3 { time_blinking(edit world, cell) < 500ms }, "edits at {cell} are slow")
    check_sky(world, "after many edits at {cell}")
  }

  var two = World.new()
  for x in [0, 400_000] { build_land(edit two, Place { x, z: x }, 2048) }
  for cell in [Cell(399_990, 5, 400_005), Cell(200_000, 5, 200_000)] {
    check(any _ in 0..3 { time_blinking(edit two, cell) < 250ms }, "edits at {cell} are slow")
  }
}

fn teleport_from_wide_land() {
  var wide = World.new()
  build_land(edit wide, home, 2048)
  for pad in [20_001, 20_014, 20_015, 20_127] {
    var world = copy wide
    world.fill(Cell(pad, 19, pad), Cell(pad + 2, 19, pad + 2), 1)
    erase_cuboid(edit world, Cell(0, 0, 0), Cell(2047, 25, 2047))
    build_land(edit world, away)
    check(world.block_count() == 1_312_256, "the count of blocks after a teleport")
    Console.print("with a pad at {pad}: {world.storage_bytes()} bytes")
    check(world.storage_bytes() < 2_000_000, "the memory with a pad at {pad}")
  }
}

fn walk_at_heights() {
  one = slab_world(0, 63)
  check(one.block_count() == 4_194_304, "the count of blocks in a slab")
  start = player_at(Point.from_blocks(100.0, 64.0, 100.0))
  slid = one.slide(start, Motion.from_blocks(0.125, -0.25, 0.125))
  check(slid.box == player_at(Point.from_blocks(100.125, 64.0, 100.125)), "where a slide ends")
  check(Face.all.filter(face => slid.was_stopped_by(face)) == [:high_y], "what stops it")

  lower = slab_world(0, 60)
  usual = Ground { world: lower, place: Place { top: 60 } }
  low_slabs: List<(Int, Int)> = [(-64, -1), (-20, -2), (-1, -1), (0, 0)]
  for (bottom, top) in List.filled_by(17, n => (0, 48 + n)) + low_slabs {
    var filled = World.new()
    filled.fill(Cell(0, bottom, 0), Cell(width - 1, top, width - 1), 1)
    for (world, how) in [(slab_world(bottom, top), "by regions"), (filled, "by one fill")] {
      when = "on a slab from {bottom} to {top}, built {how}"
      compare(Ground { world, place: Place { top } }, usual, walking, when)
    }
  }
}

fn teleport_between_slabs() {
  for top in [78, 79] {
    place = Place { ..away, top }
    var world = slab_world(0, top), fresh = World.new()
    build_slab(edit world, place, 0)
    build_slab(edit fresh, place, 0)
    erase_cuboid(edit world, Cell(0, 0, 0), Cell(width - 1, top, width - 1))
    check(world.block_count() == width * width * (top + 1), "the count of blocks that are left")
    when = "after a teleport to a slab up to {top}"
    compare(Ground { world, place }, Ground { world: fresh, place }, walking, when)
  }
}

fn join_outposts() {
  fresh = new_land()

  // The last two make the widest areas that can have headroom, and that can be in the window at
  // all.
  for far in [2560, 2816, 3584, 4608, 13_056, 16_128] {
    outpost = Place { x: far, z: far }
    var world = new_land()
    build_land(edit world, outpost)
    for x in width..=far by width { build_land(edit world, Place { x }) }
    for z in width..far by width { build_land(edit world, Place { x: far, z }) }
    check(world.block_count() == 1_312_256 * (2 * far / width + 1), "the count of joined blocks")
    (x, z) = (F64(far) + 3.5, F64(far) + 5.5)
    hit = world.cast(Point.from_blocks(x, 30.0, z), Point.from_blocks(x, 0.0, z))
    check(hit?.cell == Cell(far + 3, 25, far + 5) and hit?.block == 2, "the post that's hit")
    check(hit?.face == :high_y and hit?.distance == 4.0, "where the post is hit")
    compare(Ground { world, place: outpost }, Ground { world }, walking, "at outpost {far}")
    compare(Ground { world }, Ground { world: fresh }, walking, "at home, joined to {far}")
  }
}

fn main() {
  walk_at_heights()
  join_outposts()
  teleport_between_slabs()
  erase_in_sky()
  erase_anywhere()
  blink()
  teleport_from_wide_land()
}
