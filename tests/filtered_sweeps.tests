import parallel
import random
import voxels { Cell, Face, Filter, Hit, Motion, Sweep }
import ../voxels { open_window }
import ./fixtures { player_at, pond }
import ./plain { Slid }
import ./scenes { described, expect_hit, random_box_move }
import ./sifted { Sifted, random_sifted }

test "a player slides through grass and water as the filter says" {
  var world = pond()
  if each(false, true) { open_window(edit world, Cell(-9, -9, -9), Cell(9, 9, 9)) }
  (player, motion) = (player_at(0.0, 0.0, 0.0), Motion.from_blocks(10.0, -1.0, 0.0))
  slides = [
    (world.slide(player, motion), 0.5),
    (world.slide(player, motion, Filter.passing([31])), 1.5),
    (world.slide(player, motion, Filter.passing([31, 9])), 6.5),
  ]

  for (slid, x) in slides {
    expect described(slid)
      == Slid { box: player_at(x, 0.0, 0.0), faces: [:low_x, :high_y], is_stuck: false }
  }

  (swimmer, stroke) = (player_at(3.0, 1.0, 0.0), Motion.from_blocks(0.25, -0.5, 0.0))
  expect world.slide(swimmer, stroke).is_stuck
  expect described(world.slide(swimmer, stroke, Filter.passing([9])))
    == Slid { box: player_at(3.25, 0.5, 0.0), faces: [], is_stuck: false }
}

test "of several blocks at one face, only those that count are reported" {
  var world = pond()
  world.set(Cell(2, 1, 0), 1)
  (passed, cell, block): (List<u16>, Cell, u16) =
    each(([31], Cell(2, 0, 0), 9), ([31, 9], Cell(2, 1, 0), 1))
  (start, end) = (player_at(0.0, 0.0, 0.0), player_at(1.5, 0.0, 0.0))
  expect world.sweep(start, Motion.from_blocks(10.0, 0.0, 0.0), Filter.passing(passed))
    == Sweep { box: end, hit: Hit { cell, block, face: Face.low_x, distance: 1.5, point: end.low } }
}

// The part of a motion that's within a block on each axis, which `slide` has its own code for.
fn shortened(motion: Motion) -> Motion {
  axes = motion.axes().map(n => n.clamp(-1024, 1024))
  Motion { x: axes[0], y: axes[1], z: axes[2] }
}

test "a box with a filter moves as if the passed blocks had been erased" (seed: Int) {
  var rng = random.new(seed)
  Sifted { scene, filter, erased, counted } = random_sifted(edit rng)
  for n in 0..40 {
    (box, whole) = random_box_move(scene, edit rng)
    motion = if n % 2 == 0 { whole } else { shortened(whole) }
    (swept, slid) = (scene.world.sweep(box, motion, filter), scene.world.slide(box, motion, filter))
    expect swept == erased.sweep(box, motion)
    expect described(slid) == described(erased.slide(box, motion))

    // Asking every block is slow.
    if n < 6 {
      stop = plain.sweep(counted, box, motion.axes())
      expect_hit(swept.hit, stop, counted, box.low, box.low.moved(motion))
      expect described(slid) == plain.slide(counted, box, motion.axes())
    }
  }
}

test "queries with different filters can run at once, and filters suit any world" (seed: u8) {
  var rng = random.new(seed)
  scene = random_sifted(edit rng).scene
  filters = List.filled_by(3, _ => random_sifted(edit rng).filter)
  moves = List.filled_by(24, n => (n % 3, random_box_move(scene, edit rng)))
  together = parallel.map(moves, ((n, (box, motion))) => scene.world.sweep(box, motion, filters[n]))
  expect together == moves.map(((n, (box, motion))) => scene.world.sweep(box, motion, filters[n]))
}
