// Plays the benchmark's game in full. The expected numbers came from the package as it was before
// it had a window, masks for lines or paints, and the checksum covers every answer. It's also
// played with a filter that passes a kind that isn't there, and with one that passes leaves.

import random
import voxels { Filter }
import ../bench/game/land
import ../bench/game/play { Game }
import ./support/checks { check }
import ./support/timing { check_ratio, time }

fn main() {
  var rng = random.new(1)
  (world, caves) = land.build(1024, edit rng)
  var game = Game(world, 1024, caves, 2000, rng)
  var (absent, leafless) = (copy game, copy game)
  absent.filter = Filter.passing([60_000])
  leafless.filter = Filter.passing([land.leaves])

  check_ratio("a tick that passes leaves", max_percent: 200, rounds: 600, tick => {
    plain = time(() => game.play(tick))
    passing = time(() => leafless.play(tick))
    absent.play(tick)
    (passing, plain)
  })

  check(absent.checksum == game.checksum, "the answers with a filter")
  check(game.checksum == 0xbcdd_e08a_1317_db0d, "the answers")
  check(leafless.checksum == 0x8b7c_c889_eab0_f2e4, "the answers past leaves")
  check(game.world.block_count() == 50_287_219, "the count of blocks")
  check(game.world.node_count() == 878_750, "the count of nodes")
  check(game.world.storage_bytes() <= 21_000_000, "the memory")
}
