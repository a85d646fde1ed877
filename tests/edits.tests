import random
import voxels { Cell, World }
import ./fixtures { Found }

test "a cell holds what was last put there" {
  var world = World.new()
  expect world.get(Cell(1, -2, 3)) is none
  world.set(Cell(1, -2, 3), 7)
  world.set(Cell(0, -2, 3), 0)
  world.set(Cell(1, -2, 3), 65_535)
  expect world.get(Cell(1, -2, 3)) == 65_535 and world.get(Cell(0, -2, 3)) == 0
  expect world.get(Cell(2, -2, 3)) is none and world.get(Cell(5, -2, 3)) is none
  expect world.block_count() == 2 and world.node_count() == 1
}

test "the far corners of the world hold blocks" {
  var world = World.new()
  world.set(Cell(-524_288, -524_288, -524_288), 1)
  world.set(Cell(524_287, 524_287, 524_287), 2)
  expect world.get(Cell(-524_288, -524_288, -524_288)) == 1
  expect world.get(Cell(524_287, 524_287, 524_287)) == 2
  expect world.storage_bytes() < 400
}

test "fill includes both corners, in either order" {
  var world = World.new()
  world.fill(Cell(2, -1, 5), Cell(-2, 1, 4), 9)
  expect world.block_count() == 5 * 3 * 2
  expect world.get(Cell(2, -1, 5)) == 9 and world.get(Cell(-2, 1, 4)) == 9
}

test "a floor of 1,024 x 1,024 takes 4.5 MB" {
  var world = World.new()
  world.fill(Cell(0, 0, 0), Cell(1023, 0, 1023), 1)
  expect (world.storage_bytes() + 50_000) / 100_000 == 45
}

test "a world around the origin has a shallow tree" {
  var world = World.new()
  world.fill(Cell(-1, -1, -1), Cell(0, 0, 0), 1)
  expect world.node_count() == 8 + 8 + 1
}

test "erasing a region's last block frees its node" {
  var world = World.new()
  for cell in [Cell(0, 0, 0), Cell(4, 0, 0), Cell(8, 0, 0), Cell(9, 0, 0)] { world.set(cell, 5) }
  expect world.node_count() == 4
  expect world.erase(Cell(8, 0, 0)) == 5 and world.node_count() == 4
  expect world.erase(Cell(8, 0, 0)) is none and world.node_count() == 4
  expect world.erase(Cell(9, 0, 0)) == 5 and world.node_count() == 3

  // The root goes too, once one leaf holds all that's left.
  expect world.erase(Cell(4, 0, 0)) == 5 and world.node_count() == 1
  expect world.erase(Cell(0, 0, 0)) == 5 and world.node_count() == 0
  expect world.storage_bytes() == World.new().storage_bytes()
}

test "building and erasing in one new place after another takes no more memory" {
  var world = World.new(), sizes = List<Int>()
  world.set(Cell(0, 0, 0), 1)
  for round in 1..=40 {
    x = round * 8192
    world.fill(Cell(x, 0, 0), Cell(x + 7, 5, 4), 2)
    (copy world).each((cell, block) => if block == 2 { _ = world.erase(cell) })
    expect world.node_count() == 1
    sizes.push(world.storage_bytes())
  }

  // By the middle, the tree has been as tall as it gets.
  expect sizes[39] == sizes[25]
}

test "a teleport to a small land gives up the room that the window had on a large one" {
  var world = World.new()
  world.fill(Cell(0, 0, 0), Cell(159, 0, 159), 1)
  before = world.storage_bytes()
  world.fill(Cell(20_000, 0, 20_000), Cell(20_031, 0, 20_031), 1)
  for n in 0..160 * 160 { _ = world.erase(Cell(n % 160, 0, n / 160)) }
  expect world.storage_bytes() < before / 10
}

test "moving ground takes no more memory while a distant block is built and erased too" {
  var world = World.new()

  // Ground takes more nodes while it's across a plane between large ones, so it begins near 1,376.
  start = 1280
  world.fill(Cell(start, 0, 0), Cell(start + 63, 3, 63), 1)
  sizes = List.filled_by(100, step => {
    world.set(Cell(0, 0, 100_000), 1)
    _ = world.erase(Cell(0, 0, 100_000))
    back = start + 16 * step
    world.fill(Cell(back + 64, 0, 0), Cell(back + 79, 3, 63), 1)
    for n in 0..16 * 4 * 64 { _ = world.erase(Cell(back + n % 16, n / 16 % 4, n / 64)) }
    world.storage_bytes()
  })

  expect sizes.max() == sizes[..10].max()
}

test "building in several kinds of block and erasing them, all over a floor, takes no more memory" {
  var world = World.new()
  world.fill(Cell(0, 0, 0), Cell(63, 0, 63), 1)
  kind_count = each(3, 4)
  sizes = List.filled_by(256, place => {
    (x, z) = (place % 16 * 4, place / 16 * 4)
    for n in 0..kind_count { world.set(Cell(x + n, 1, z), u16(2 + n)) }
    for n in 0..kind_count { _ = world.erase(Cell(x + n, 1, z)) }
    world.storage_bytes()
  })

  expect sizes[255] == sizes[0]
}

test "a stray block takes no room, even if it's set before the others" {
  var world = World.new()
  world.set(Cell(0, 0, 0), 2)
  for x in 1..4 { world.fill(Cell(x, 0, 0), Cell(x, 3, 3), 1) }
  expect world.storage_bytes() == World.new().storage_bytes()
}

test "each stops at its closure's first failure" {
  var world = World.new()
  world.fill(Cell(0, 0, 0), Cell(3, 0, 0), 1)
  expect world.each((cell, _) => if cell.x > 1 { fail Found { cell } }) fails Found {
    cell: Cell(2, 0, 0),
  }
}

test "a teleport keeps little more than the new land needs, wherever the pad is" (seed: Int) {
  var rng = random.new(seed), world = World.new(), fresh = World.new()
  world.fill(Cell(0, 0, 0), Cell(159, 0, 159), 1)

  // The window can be stretched to some of these, and part of the way to others.
  x = rng.between(500, [700, 1300, 20_000][rng.below(3)])
  z = rng.below([140, 400, 20_000][rng.below(3)])
  (pad, pad_width) = (Cell(x, 0, z), [1, 3, 17][rng.below(3)])
  world.fill(pad, Cell(x + pad_width - 1, 0, z + pad_width - 1), 1)

  low = Cell(x - rng.below(16), 0, z - rng.below(16))
  high = Cell(low.x + 31, 0, low.z + 31)
  if rng.chance(0.5) { world.fill(low, high, 1) }
  rows = List.filled_by(160, row => row)
  for row in if rng.chance(0.5) { rows } else { rows.reversed() } {
    for n in 0..160 { _ = world.erase(Cell(row, 0, n)) }
  }

  world.fill(low, high, 1)
  fresh.fill(low, high, 1)

  // The old land took 110 KB, of which the tree keeps up to 6 for later nodes.
  expect world.storage_bytes() <= 2 * fresh.storage_bytes() + 6000
}
