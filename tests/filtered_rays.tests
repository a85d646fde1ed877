import random
import voxels { Cell, Face, Filter, Hit, World }
import ../voxels { open_window }
import ./fixtures { at, pond }
import ./plain
import ./scenes { expect_hit, random_move }
import ./sifted { Sifted, random_sifted }

fn summary(hit: Hit?) -> (Cell, u16, Face?, F64)? {
  hit.map(found => (found.cell, found.block, found.face, found.distance))
}

test "a ray passes water and glass as its filter says" {
  (world, from, to) = (pond(), at(0.5, 1.5, 0.5), at(10.5, 1.5, 0.5))
  expect summary(world.cast(from, to)) == (Cell(2, 1, 0), 9, Face.low_x, 1.5)
  expect world.cast(from, to, Filter.passing([])) == world.cast(from, to)
  for filter in [Filter.passing([9]), Filter.counting_only([20])] {
    expect summary(world.cast(from, to, filter)) == (Cell(7, 1, 0), 20, Face.low_x, 6.5)
    expect not world.can_see(from, to, filter)
  }

  for filter in [Filter.passing([9, 20, 9]), Filter.counting_only([])] {
    expect world.cast(from, to, filter) is none
    expect world.can_see(from, to, filter) and world.can_see(to, from, filter)
  }
}

test "a ray that starts in passed water goes on, and the same filter sees the next edit" {
  var world = pond()
  (from, to, dry) = (at(3.5, 1.5, 0.5), at(3.5, -3.0, 0.5), Filter.passing([9]))
  expect summary(world.cast(from, to)) == (Cell(3, 1, 0), 9, none, 0.0)
  expect summary(world.cast(from, to, dry)) == (Cell(3, -1, 0), 1, Face.high_y, 1.5)
  world.set(Cell(3, 0, 0), 1)
  expect summary(world.cast(from, to, dry)) == (Cell(3, 0, 0), 1, Face.high_y, 0.5)
}

test "the rule for edges applies among the blocks that count" {
  var world = World.new()
  world.set(Cell(0, 0, 0), 9)
  for cell in [Cell(1, 0, 0), Cell(0, 1, 0)] { world.set(cell, 1) }
  (near, far, dry) = (at(0.5, 0.5, 0.5), at(2.5, 2.5, 0.5), Filter.passing([9]))
  for (from, to, face) in [(near, far, Face.low_x), (far, near, Face.high_y)] {
    expect world.cast(from, to, dry) is some(hit)
      and (hit.cell, hit.face, hit.point) == (Cell(1, 0, 0), face, at(1.0, 1.0, 0.5))
  }
}

test "a filter tells 64 kinds apart in one leaf" {
  var world = World.new()
  for n in 0..64 { world.set(Cell(n % 4, n / 4 % 4, n / 16), u16(n)) }
  world.set(Cell(3, 0, 0), 65_535)
  if each(false, true) {
    world.set(Cell(99, 99, 99), 1)
    open_window(edit world, Cell(-9, -9, -9), Cell(9, 9, 9))
  }

  (near, far) = (at(-1.0, 0.5, 0.5), at(5.0, 0.5, 0.5))
  expect summary(world.cast(near, far, Filter.passing([0, 1, 2])))
    == (Cell(3, 0, 0), 65_535, Face.low_x, 4.0)
  expect summary(world.cast(far, near, Filter.passing([2, 65_535])))
    == (Cell(1, 0, 0), 1, Face.high_x, 3.0)
  expect summary(world.cast(far, near, Filter.passing(List.filled_by(65_535, n => u16(n + 1)))))
    == (Cell(0, 0, 0), 0, Face.high_x, 4.0)
}

test "a ray with a filter answers as if the passed blocks had been erased" (seed: Int) {
  var rng = random.new(seed)
  Sifted { scene, filter, erased, counted } = random_sifted(edit rng)
  for _ in 0..40 {
    (from, to) = random_move(scene, edit rng)
    hit = scene.world.cast(from, to, filter)
    expect hit == erased.cast(from, to)
    expect_hit(hit, plain.walk(counted, from, to), counted, from, to)
    expect scene.world.can_see(from, to, filter) == (hit is none)
    expect scene.world.can_see(to, from, filter) == (hit is none)
  }
}
