import voxels { Cell, Face, Hit, Point, World }

fn world_of(cells: [Cell]) -> World {
  var world = World.new()
  for cell in cells { world.set(cell, 1) }
  world
}

fn at(x: F64, y: F64, z: F64) -> Point { Point.from_blocks(x, y, z) }

test "a ray reports the nearest block, its face and the distance" {
  var world = World.new()
  world.set(Cell(3, 4, 0), 7)
  world.set(Cell(6, 8, 0), 8)
  expect world.cast(at(0.0, 0.5, 0.5), at(9.0, 12.5, 0.5))
    == Hit { cell: Cell(3, 4, 0), block: 7, face: :low_x, distance: 5.0, point: at(3.0, 4.5, 0.5) }

  _ = world.erase(Cell(3, 4, 0))
  expect world.cast(at(0.0, 0.5, 0.5), at(9.0, 12.5, 0.5))?.block == 8
  expect World.new().cast(at(0.0, 0.5, 0.5), at(9.0, 12.5, 0.5)) is none
}

test "each face is hit from its own side" {
  face = each(Face.all)
  outside = Cell(-3, 0, 9).neighbor(face) else panic("it's far from the edge")
  hit = world_of([Cell(-3, 0, 9)]).cast(outside.center(), Cell(-3, 0, 9).center())
  expect hit is some(found) and found.face == face and found.distance == 0.5
}

test "a ray that starts inside a block hits it, with no face" {
  world = world_of([Cell(0, 0, 0)])
  start = at(0.5, 0.25, 0.5)
  inside = Hit { cell: Cell(0, 0, 0), block: 1, face: none, distance: 0.0, point: start }
  expect world.cast(start, each(start, at(-9.0, 2.0, 0.5))) == inside
}

test "a ray may start or end on a surface" {
  world = world_of([Cell(0, 0, 0)])
  (surface, outside) =
    each((at(0.0, 0.5, 0.5), at(-2.0, 0.5, 0.5)), (at(1.0, 0.5, 0.5), at(3.0, 0.5, 0.5)))
  expect world.can_see(surface, outside) and world.can_see(outside, surface)
  expect world.cast(surface, at(0.5, 0.5, 0.5)) is some(hit)
    and hit.face is not none
    and hit.distance == 0.0
}

test "a ray along a plane is in the cells above it" {
  world = world_of([Cell(0, 0, 0)])
  expect world.can_see(at(-2.0, 1.0, 0.5), at(2.0, 1.0, 0.5))
  expect not world.can_see(at(-2.0, 0.0, 0.5), at(2.0, 0.0, 0.5))
}

test "a ray can't slip between two blocks that share an edge" {
  world = world_of([Cell(1, 0, 0), Cell(0, 1, 0)])
  (near, far) = (Cell(0, 0, 0).center(), Cell(1, 1, 0).center())
  expect world.cast(near, far) is some(out) and out.cell == Cell(1, 0, 0) and out.face == :low_x
  expect world.cast(far, near) is some(back) and back.cell == Cell(1, 0, 0) and back.face == :high_y
}

test "a ray crosses the whole world" {
  world = world_of([Cell(-524_288, -524_288, -524_288), Cell(524_287, 524_287, 524_287)])
  (low, high) = (at(-524_287.0, -524_287.0, -524_287.0), at(524_288.0, 524_288.0, 524_288.0))
  expect world.cast(low, high) is some(hit)
    and hit.cell == Cell(524_287, 524_287, 524_287)
    and hit.face == :low_z
    and hit.point == at(524_287.0, 524_287.0, 524_287.0)
}
