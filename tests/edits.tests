import voxels { Cell, World }

test "a cell holds what was last put there" {
  var world = World.new()
  expect world.get(Cell(1, -2, 3)) is none
  world.set(Cell(1, -2, 3), 7)
  world.set(Cell(0, -2, 3), 0)
  world.set(Cell(1, -2, 3), 65_535)
  expect world.get(Cell(1, -2, 3)) == 65_535 and world.get(Cell(0, -2, 3)) == 0
  expect world.get(Cell(2, -2, 3)) is none and world.get(Cell(5, -2, 3)) is none
  expect world.block_count() == 2 and world.node_count() == 1
}

test "the far corners of the world hold blocks" {
  var world = World.new()
  world.set(Cell(-524_288, -524_288, -524_288), 1)
  world.set(Cell(524_287, 524_287, 524_287), 2)
  expect world.get(Cell(-524_288, -524_288, -524_288)) == 1
  expect world.get(Cell(524_287, 524_287, 524_287)) == 2
  expect world.storage_bytes() < 400
}

test "fill includes both corners, in either order" {
  var world = World.new()
  world.fill(Cell(2, -1, 5), Cell(-2, 1, 4), 9)
  expect world.block_count() == 5 * 3 * 2
  expect world.get(Cell(2, -1, 5)) == 9 and world.get(Cell(-2, 1, 4)) == 9
}

test "a world around the origin has a shallow tree" {
  var world = World.new()
  world.fill(Cell(-1, -1, -1), Cell(0, 0, 0), 1)
  expect world.node_count() == 8 + 8 + 1
}
