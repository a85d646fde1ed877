// Players who walk, look, shoot, dig and build.

import random { Rng }
import voxels { Cell, Filter, Hit, Hitbox, Motion, Point, World, block_size }
import ./land

const sight_range = 64 * block_size
const nothing_passed = Filter.passing([])

pub type Job = slides | picks_and_edits | sights | rays | sweeps | blasts

pub data Tally { calls: Int = 0, hits: Int = 0, time: Duration = 0s }

data Player { box: Hitbox, eye: Point, walk: Motion, rise: Int = 0 }

pub type Game {
  pub readonly world: World,
  pub readonly tallies: [Tally; 6] = [Tally {}; 6],
  pub readonly checksum: u64 = 0,
  pub filter: Filter = nothing_passed,  // Every query is given this.
  width: Int,
  players: List<Player>,
  neighbors: List<(u16, u16)> = [],  // Pairs of players who were lately within range.
  rng: Rng,
}

// A quarter of the players start in the caves.
pub fn Game.new(take world: World, width: Int, caves: [Cell], count: Size, take rng: Rng) -> Game {
  players = List.filled_by(count, n => {
    var cell = if n % 4 == 0 { caves[n / 4 % caves.size] } else { land.on_ground(width, edit rng) }
    while world.get(cell) is not none or world.get(Cell(cell.x, cell.y + 1, cell.z)) is not none {
      cell.y += 1
    }

    feet = cell.center().moved(Motion { x: -307, y: -512, z: -307 })
    box = Hitbox { low: feet, high: feet.moved(Motion { x: 614, y: 1843, z: 614 }) }
    Player { box, eye: feet, walk: aim(edit rng, 200) }
  })

  Game { world, width, players, rng }
}

// A motion of up to `reach` units, which is mostly sideways, and more often down than up.
inline fn aim(edit rng: Rng, reach: Int) -> Motion {
  bits = rng.next()
  (across, up) = (Int(bits & 2047) - 1024, Int((bits >> 11) & 1023) - 640)
  along = (1024 - across.abs() * across.abs() / 1024) * (Int((bits >> 21) & 2) - 1)
  Motion { x: across * reach / 1210, y: up * reach / 1210, z: along * reach / 1210 }
}

pub fn Game.play(edit self, tick: Int) {
  count = @players.size
  @time(:slides, count, (edit game, n) => game.walk(n))

  var edits = count / 4
  @time(:picks_and_edits, count, (edit game, n) => game.pick((n + tick * 601) % count, edit edits))

  if tick % 50 == 0 { @find_neighbors() }
  @time(:sights, count * 5 / 2, (edit game, _) => not game.look())
  @time(:rays, count / 4, (edit game, n) => game.shoot(4 * n + tick % 4))
  @time(:sweeps, count / 4, (edit game, n) => game.throw(4 * n + tick % 4))
  if tick % 10 == 0 { @time(:blasts, 1, (edit game, _) => game.blast()) }
}

// Makes some calls, each of which returns whether it hit anything.
fn Game.time<E>(edit self, job: Job, calls: Int, call: fn(edit Game, Int) -> Bool fails E) fails E {
  start = Clock.monotonic()
  var hits = 0
  for n in 0..calls { hits += Int(call(edit self, n)) }
  edit tally = @tallies[Int(job)]
  tally.calls += calls
  tally.hits += hits
  tally.time += Clock.monotonic() - start
}

fn Game.record(edit self, n: Int) {
  @checksum = (@checksum.rotate_left(5) ^ u64.wrap(n)) *% 0x9e37_79b9
}

fn Game.record_hit(edit self, hit: Hit) {
  @record(hit.cell.x + (hit.cell.y << 20) + (hit.cell.z << 40))
  @record(hit.point.x + (hit.point.y << 15) + (hit.point.z << 30))
  @record(Int(hit.block) * 8 + (hit.face.map(face => Int(face)) else 7))
  @record(Int.wrap(hit.distance.bits()))
}

// A player jumps or turns at a wall, and turns back at the edge of the land.
fn Game.walk(edit self, n: Int) -> Bool {
  edit player = @players[n]
  player.rise = max(player.rise - 80, -900)
  slid = @world.slide(player.box, Motion { ..player.walk, y: player.rise }, @filter)
  low = slid.box.low
  is_blocked =
    low.x - player.box.low.x != player.walk.x or low.z - player.box.low.z != player.walk.z
  is_on_ground = slid.was_stopped_by(:high_y)
  if is_on_ground or slid.was_stopped_by(:low_y) { player.rise = 0 }
  if is_blocked and is_on_ground {
    if @rng.below(3) == 0 { player.walk = aim(edit @rng, 200) } else { player.rise = 540 }
  }

  if min(low.x, low.z) < 4 * block_size or max(low.x, low.z) > (@width - 4) * block_size {
    middle = @width * block_size / 2
    player.walk = Motion { x: (middle - low.x).sign() * 120, z: (middle - low.z).sign() * 120 }
  }

  player.box = slid.box
  player.eye = Point { x: low.x + 307, y: low.y + 1659, z: low.z + 307 }
  @record(low.x + (low.y << 15) + (low.z << 30) + Int(slid.is_stuck))
  is_on_ground
}

// While the tick has edits left, digs out the block that's picked, or builds on it.
fn Game.pick(edit self, n: Int, edit edits: Int) -> Bool {
  eye = @players[n].eye
  hit = @world.cast(eye, eye.moved(aim(edit @rng, 6 * block_size)), @filter) else return false
  @record_hit(hit)
  if edits == 0 or hit.cell.y == 0 { return true }
  if edits % 2 == 0 {
    _ = @world.erase(hit.cell)
    edits -= 1
  } else if hit.face is some(face)
      and hit.cell.neighbor(face) is some(cell)
      and not @players[n].box.overlaps(cell) {
    @world.set(cell, land.brick)
    edits -= 1
  }

  true
}

fn is_in_range(a: Point, b: Point) -> Bool {
  Motion { x, y, z } = a.motion_to(b)
  x * x + y * y + z * z <= sight_range * sight_range
}

fn Game.find_neighbors(edit self) {
  eyes =
    List.filled_by(@players.size, n => (@players[n].eye, u16(n))).sorted_by(((eye, _)) => eye.x)
  @neighbors.clear()
  for i, (eye, n) in eyes {
    for (other_eye, other) in eyes[i + 1..] {
      if other_eye.x - eye.x > sight_range { break }
      if is_in_range(eye, other_eye) {
        @neighbors.push(if (n ^ other) % 2 == 0 { (n, other) } else { (other, n) })
      }
    }
  }
}

fn Game.look(edit self) -> Bool {
  loop {
    (me, you) = @neighbors[@rng.below(@neighbors.size)]
    (from, to) = (@players[me].eye, @players[you].eye)
    if not is_in_range(from, to) { continue }
    is_seen = @world.can_see(from, to, @filter)
    @record(Int(is_seen))
    return is_seen
  }
}

fn Game.shoot(edit self, n: Int) -> Bool {
  eye = @players[n].eye
  far = aim(edit @rng, 1000 * block_size)
  hit = @world.cast(eye, eye.moved(Motion { ..far, y: far.y / 2 + 50 * block_size }), @filter)
    else return false
  @record_hit(hit)
  true
}

fn Game.throw(edit self, n: Int) -> Bool {
  low = @players[n].eye.moved(Motion { x: -128, y: -128, z: -128 })
  box = Hitbox { low, high: low.moved(Motion { x: 256, y: 256, z: 256 }) }
  hit = @world.sweep(box, aim(edit @rng, 32 * block_size), @filter).hit else return false
  @record_hit(hit)
  true
}

fn Game.blast(edit self) -> Bool {
  count = land.erase_ball(edit @world, land.on_ground(@width, edit @rng), 5)
  @record(count)
  count > 0
}
