// Builds a game's world of about 50 million blocks, and times 600 ticks of play in it. Every answer
// goes into the checksum that's printed, so two builds can be compared. The times go to the log.
// Given the argument `leaves`, every query passes those.

import random
import voxels { Filter }
import ./land
import ./play { Game }

const width = 1024
const player_count = 2000
const tick_count = 600

fn main() {
  var rng = random.new(1)
  start = Clock.monotonic()
  (world, caves) = land.build(width, edit rng)
  Log.line("building: {(Clock.monotonic() - start).ms()} ms")
  Console.print("built {world.block_count()} blocks in {world.node_count()} nodes")

  var game = Game(world, width, caves, player_count, rng)
  if Env.args().any(arg => arg == "leaves") { game.filter = Filter.passing([land.leaves]) }
  for tick in 0..tick_count { game.play(tick) }
  for job in play.Job.all {
    tally = game.tallies[Int(job)]
    Console.print("{job}: {tally.hits} of {tally.calls} hit")
    Log.line("{job}: {tally.time.ms()} ms, {tally.time.micros() * 1000 / tally.calls} ns each")
  }

  Console.print("left {game.world.block_count()} blocks in {game.world.node_count()} nodes")
  Console.print("checksum {game.checksum.hex(16)}")
  Log.line("in all: {(Clock.monotonic() - start).ms()} ms")
  Log.line("storage: {game.world.storage_bytes() / 1000} KB")
}
