// A player walks up to a wall, digs a door in it and goes through. The picture is drawn by casting
// one ray for each character.

import voxels { Block, Cell, Face, Hit, Hitbox, Motion, Point, World }

const grass: Block = 0
const stone: Block = 1

const columns = 72
const rows = 20

fn courtyard() -> World {
  var world = World.new()
  world.fill(Cell(-12, -1, -12), Cell(12, -1, 12), grass)
  world.fill(Cell(-3, 0, 3), Cell(3, 2, 3), stone)
  for x in [-3, -1, 1, 3] { world.set(Cell(x, 3, 3), stone) }
  for x in [-5, 4] { world.fill(Cell(x, 0, 2), Cell(x + 1, 4, 3), stone) }
  world
}

fn shade(world: World, hit: Hit) -> Str {
  if hit.block == grass {
    toward_sun = hit.point.moved(Motion.from_blocks(-8.0, 20.0, 6.0))
    return if world.can_see(hit.point, toward_sun) { "." } else { "=" }
  }

  if hit.face != Face.low_z { "+" } else if (hit.cell.x + hit.cell.y) % 2 == 0 { "#" } else { "%" }
}

fn draw(world: World) {
  camera = Point.from_blocks(2.5, 3.2, -5.0)
  for row in 0..rows {
    var line = ""
    for column in 0..columns {
      // A character is about twice as tall as it's wide.
      look = Motion.from_blocks(F64(column - 45), F64(2 * (7 - row)), 42.0)
      line.add(
        if world.cast(camera, camera.moved(look)) is some(hit) { shade(world, hit) } else { " " }
      )
    }

    Console.print(line.trim_end())
  }
}

// Walks forward under gravity, until a wall is in the way or the time is up.
fn walk(world: World, edit player: Hitbox) {
  var is_blocked = false
  for _ in 0..40 {
    slid = world.slide(player, Motion.from_blocks(0.0, -0.5, 0.125))
    player = slid.box
    is_blocked = slid.was_stopped_by(:low_z)
    if is_blocked { break }
  }

  (_, y, z) = player.low.to_blocks()
  Console.print(
    "The player {if is_blocked { "meets a wall" } else { "walks on" }}, at y = {y} and z = {z}."
  )
}

// Erases the block in front of the player, at this height above their feet.
fn dig(edit world: World, player: Hitbox, height: F64) {
  hand = player.low.moved(Motion.from_blocks(0.25, height, 0.25))
  hit = world.cast(hand, hand.moved(Motion.from_blocks(0.0, 0.0, 5.0))) else return
  _ = world.erase(hit.cell)
  Console.print("They dig out {hit.cell}, which is {hit.distance} blocks away.")
}

fn main() {
  var world = courtyard()
  var player = Hitbox {
    low: Point.from_blocks(0.25, 4.0, 0.0),
    high: Point.from_blocks(0.75, 5.75, 0.5),
  }

  walk(world, edit player)
  for height in [1.5, 0.5] { dig(edit world, player, height) }
  walk(world, edit player)
  draw(world)
}
