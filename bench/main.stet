// Times each kind of call at random places in a landscape of several million blocks, and then in
// some unusual worlds. bench/game has a more typical load.

import random { Rng }
import voxels { Cell, Hitbox, Motion, Point, World, block_size }

const radius = 512
const query_count = 500_000

fn ground_height(x: Int, z: Int) -> Int {
  (u, v) = (F64(x), F64(z))
  hills = 18.0 * (u / 61.0).sin() * (v / 47.0).cos() + 5.0 * (u / 13.0 + v / 19.0).sin()
  hills.floor().to_int() else panic("a sum of sines is small")
}

// Hills whose ground is eight blocks thick, with trees on them.
fn landscape(edit rng: Rng) -> World {
  var world = World.new()
  for z in -radius..radius {
    for x in -radius..radius {
      y = ground_height(x, z)
      world.fill(Cell(x, y - 7, z), Cell(x, y, z), 1)
      if rng.below(400) == 0 {
        world.fill(Cell(x - 2, y + 5, z - 2), Cell(x + 2, y + 7, z + 2), 2)
        world.fill(Cell(x, y + 1, z), Cell(x, y + 5, z), 3)
      }
    }
  }

  world
}

// Single blocks, scattered through the whole world.
fn dust(edit rng: Rng) -> World {
  var world = World.new()
  for _ in 0..100_000 { world.set(anywhere(edit rng), 1) }
  world
}

fn anywhere(edit rng: Rng) -> Cell {
  (low, high) = (-voxels.world_radius, voxels.world_radius - 1)
  Cell(rng.between(low, high), rng.between(low, high), rng.between(low, high))
}

// A point that's a little above the ground.
fn eye(edit rng: Rng) -> Point {
  limit = radius * block_size - 1
  (x, z) = (rng.between(-limit, limit), rng.between(-limit, limit))
  ground = ground_height(x.floor_div(block_size), z.floor_div(block_size))
  Point { x, y: (ground + 2) * block_size + rng.below(2 * block_size), z }
}

// Lines from random eyes, which go up to `reach` blocks sideways and `rise` blocks up or down.
fn lines(edit rng: Rng, reach: Int, rise: Int) -> List<(Point, Point)> {
  List.filled_by(query_count, _ => {
    from = eye(edit rng)
    to = Point {
      x: from.x + rng.between(-reach * block_size, reach * block_size),
      y: from.y + rng.between(-rise * block_size, rise * block_size),
      z: from.z + rng.between(-reach * block_size, reach * block_size),
    }

    (from, to)
  })
}

// A box about as large as a person, with its low corner here.
fn player(feet: Point) -> Hitbox {
  Hitbox { low: feet, high: feet.moved(Motion { x: 600, y: 1800, z: 600 }) }
}

// Prints the time for one query, which returns whether it hit anything.
fn time<E>(name: Str, moves: [(Point, Point)], query: fn(Point, Point) -> Bool fails E) fails E {
  start = Clock.monotonic()
  hits = moves.count(((from, to)) => query(from, to))
  nanoseconds = (Clock.monotonic() - start).micros() * 1000 / moves.size
  Console.print("{name.pad_end(40)}{"{nanoseconds}".pad_start(6)} ns, {hits} of {moves.size} hit")
}

// Prints the time and the room that a world takes.
fn built(name: Str, build: fn() -> World) -> World {
  start = Clock.monotonic()
  world = build()
  size =
    "{world.block_count()} blocks, {world.node_count()} nodes, {world.storage_bytes() / 1000} KB"
  Console.print("built {name} in {(Clock.monotonic() - start).ms()} ms: {size}")
  world
}

fn main() {
  var rng = random.new(1)
  var world = built("a landscape", () => landscape(edit rng))

  picks = lines(edit rng, 6, 6)
  time("pick within 6 blocks", picks, (from, to) => world.cast(from, to) is not none)
  time(
    "line of sight within 64 blocks",
    lines(edit rng, 64, 8),
    (from, to) => not world.can_see(from, to),
  )
  time(
    "ray toward the horizon",
    lines(edit rng, 1000, 150),
    (from, to) => world.cast(from, to) is not none,
  )

  time("slide a player within 2 blocks", lines(edit rng, 2, 2), (from, to) => {
    world.slide(player(from), from.motion_to(to)).box.low != to
  })

  time("sweep a player within 64 blocks", lines(edit rng, 64, 8), (from, to) => {
    world.sweep(player(from), from.motion_to(to)).hit is not none
  })

  time("pick, dig, and build elsewhere", picks, (from, to) => {
    hit = world.cast(from, to) else return false
    _ = world.erase(hit.cell)
    world.set(Cell(hit.cell.x, hit.cell.y + 12, hit.cell.z), hit.block)
    true
  })

  time_dust(edit rng)
  time_tiny_world(edit rng)
  time_noise(edit rng)
}

fn time_dust(edit rng: Rng) {
  specks = built("dust", () => dust(edit rng))
  crossings =
    List.filled_by(query_count, _ => (anywhere(edit rng).center(), anywhere(edit rng).center()))
  time("ray across a world of dust", crossings, (from, to) => specks.cast(from, to) is not none)

  time("sweep across a world of dust", crossings, (from, to) => {
    bullet = Hitbox { low: from, high: from.moved(Motion { x: 500, y: 500, z: 500 }) }
    specks.sweep(bullet, from.motion_to(to)).hit is not none
  })
}

fn tiny_world() -> World {
  var world = World.new()
  world.fill(Cell(0, 0, 0), Cell(4, 0, 4), 1)
  world.set(Cell(2, 1, 2), 2)
  world
}

fn time_tiny_world(edit rng: Rng) {
  moves = moves_in_cube(edit rng, 5)
  time("build a world of 26 blocks", moves, (_, _) => tiny_world().block_count() == 26)
  time_queries("26 blocks", tiny_world(), moves)
}

// A third of the cells are solid, and no two that are near each other are alike.
fn time_noise(edit rng: Rng) {
  noise = built("noise", () => {
    var world = World.new()
    for _ in 0..800_000 {
      world.set(Cell(rng.below(128), rng.below(128), rng.below(128)), u16(rng.below(65_536)))
    }

    world
  })

  time_queries("noise", noise, moves_in_cube(edit rng, 128))
}

fn moves_in_cube(edit rng: Rng, width: Int) -> List<(Point, Point)> {
  units = width * block_size
  points = List.filled_by(2 * query_count, _ => Point {
    x: rng.below(units),
    y: rng.below(units),
    z: rng.below(units),
  })

  List.filled_by(query_count, n => (points[2 * n], points[2 * n + 1]))
}

fn time_queries(name: Str, world: World, moves: [(Point, Point)]) {
  time("ray among {name}", moves, (from, to) => world.cast(from, to) is not none)
  time("line of sight among {name}", moves, (from, to) => not world.can_see(from, to))
  time("slide among {name}", moves, (from, to) => {
    world.slide(player(from), from.motion_to(to)).box.low != to
  })
}
