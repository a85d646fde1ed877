import random
import voxels { Block, Cell, Filter, Hitbox, Motion, Point, World, world_radius }
import ../voxels { open_window }
import ./fixtures { Found, edge, player_at, pond, visits }
import ./scenes { pick, point_near, random_box_move }
import ./sifted { Sifted, random_sifted }

const everywhere = Hitbox {
  low: Point { x: -edge, y: -edge, z: -edge },
  high: Point { x: edge, y: edge, z: edge },
}

fn visits_in(world: World, box: Hitbox, filter: Filter) -> List<(Cell, Block)> {
  var all = List<(Cell, Block)>()
  world.each_in(box, filter, (cell, block) => all.push((cell, block)))
  all
}

test "a player overlaps the grass and the water that they're in, and not what they touch" {
  var world = pond()
  if each(false, true) { open_window(edit world, Cell(-9, -9, -9), Cell(9, 9, 9)) }
  (wading, ashore) = (player_at(1.75, 0.0, 0.0), player_at(1.5, 0.0, 0.0))
  water = Filter.counting_only([9])
  var all = List<(Cell, Block)>()
  world.each_in(wading, (cell, block) => all.push((cell, block)))
  expect all == [(Cell(1, 0, 0), 31), (Cell(2, 0, 0), 9), (Cell(2, 1, 0), 9)]
  expect visits_in(world, wading, water) == all[1..] and world.overlaps(wading, water)

  expect visits_in(world, ashore, Filter.passing([])) == all[..1] and world.overlaps(ashore)
  expect visits_in(world, ashore, water).is_empty() and not world.overlaps(ashore, water)
}

test "a box as large as the world visits what `each` does" {
  var world = pond()
  all = visits_in(world, everywhere, Filter.passing([]))
  expect all.size == 365 and all == visits(world)
  expect visits_in(world, everywhere, Filter.counting_only([20])).size == 15
  expect world.overlaps(everywhere) and not world.overlaps(everywhere, Filter.counting_only([2]))

  for n in [-world_radius, world_radius - 1] { world.set(Cell(n, n, n), 2) }
  expect visits_in(world, everywhere, Filter.passing([])) == visits(world)
  expect visits_in(World.new(), everywhere, Filter.passing([1])).is_empty()
  expect not World.new().overlaps(everywhere)
}

test "a visit to a box stops at the first failure" {
  var count = 0
  expect pond().each_in(player_at(1.75, 0.0, 0.0), (cell, block) => {
    count += 1
    if block == 9 { fail Found { cell } }
  }) fails Found { cell: Cell(2, 0, 0) }

  expect count == 2
}

// This is written from README.md, and doesn't call `Hitbox.overlaps`.
fn is_inside(cell: Cell, box: Hitbox) -> Bool {
  3.all_below(axis => {
    start = cell.axes()[axis] * 1024
    max(box.low.axes()[axis], start) < min(box.high.axes()[axis], start + 1024)
  })
}

test "all four queries agree on what's in a box, as if the passed blocks were erased" (seed: Int) {
  var rng = random.new(seed)
  Sifted { scene, filter, erased, .. } = random_sifted(edit rng)
  (world, all) = (scene.world, visits(erased))
  for _ in 0..20 {
    (small, motion) = random_box_move(scene, edit rng)
    more = pick(edit rng, [0, 0, 0, 2048, 20_000, 2 * edge])
    high = small.high.axes().map(n => n + more)
    box = Hitbox { ..small, high: point_near([high[0], high[1], high[2]]) }
    inside = all.filter(((cell, _)) => is_inside(cell, box))
    expect visits_in(world, box, filter) == inside
    expect visits_in(erased, box, Filter.passing([])) == inside

    (is_in, move) = (not inside.is_empty(), if more == 0 { motion } else { Motion {} })
    expect world.overlaps(box, filter) == is_in and erased.overlaps(box) == is_in
    expect world.slide(box, move, filter).is_stuck == is_in
    expect (world.sweep(box, move, filter).hit is some(hit) and hit.face is none) == is_in
  }
}
