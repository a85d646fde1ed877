// Plays the benchmark's game in full. The expected numbers came from the package as it was before
// it had a window, masks for lines or paints, and the checksum covers every answer. It's also
// played with a filter that passes a kind that isn't there, and with one that passes leaves.

import random
import voxels { Filter }
import ../bench/game/land
import ../bench/game/play { Game }

data Wrong { what: Text }

fn time_tick(edit game: Game, tick: Int) -> Duration {
  began = Clock.monotonic()
  game.play(tick)
  Clock.monotonic() - began
}

fn main() {
  var rng = random.new(1)
  (world, caves) = land.build(1024, edit rng)
  var game = Game(world, 1024, caves, 2000, rng)
  var (absent, leafless) = (copy game, copy game)
  absent.filter = Filter.passing([60_000])
  leafless.filter = Filter.passing([land.leaves])

  // A shared machine's speed changes, so each tick is compared with the one just after it.
  var slow_count = 0
  for tick in 0..600 {
    plain = time_tick(edit game, tick)
    slow_count += Int(time_tick(edit leafless, tick) > plain * 2)
    absent.play(tick)
  }

  if slow_count >= 300 { fail Wrong { what: "the time of a tick that passes leaves" } }
  if absent.checksum != game.checksum { fail Wrong { what: "the answers with a filter" } }
  if game.checksum != 0xbcdd_e08a_1317_db0d { fail Wrong { what: "the answers" } }
  if leafless.checksum != 0x8b7c_c889_eab0_f2e4 { fail Wrong { what: "the answers past leaves" } }
  if game.world.block_count() != 50_287_219 { fail Wrong { what: "the count of blocks" } }
  if game.world.node_count() != 878_750 { fail Wrong { what: "the count of nodes" } }
  if game.world.storage_bytes() > 21_000_000 { fail Wrong { what: "the memory" } }
}
