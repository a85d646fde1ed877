// Plays the benchmark's game in full. The expected numbers came from the package as it was before
// it had a window, masks for lines or paints, and the checksum covers every answer.

import random
import ../bench/game/land
import ../bench/game/play { Game }

data Wrong { what: Text }

fn main() {
  var rng = random.new(1)
  (world, caves) = land.build(1024, edit rng)
  var game = Game(world, 1024, caves, 2000, rng)
  for tick in 0..600 { game.play(tick) }
  if game.checksum != 0xbcdd_e08a_1317_db0d { fail Wrong { what: "the answers" } }
  if game.world.block_count() != 50_287_219 { fail Wrong { what: "the count of blocks" } }
  if game.world.node_count() != 878_750 { fail Wrong { what: "the count of nodes" } }
  if game.world.storage_bytes() > 21_000_000 { fail Wrong { what: "the memory" } }
}
