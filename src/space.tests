test "a position in blocks is rounded to the nearest unit" {
  expect Point.from_blocks(1.5, -0.25, 0.0009) == Point { x: 1536, y: -256, z: 1 }
  expect Cell(2, -1, 0).center().to_blocks() == (2.5, -0.5, 0.5)
}

test "a point survives the trip through floats" (point: Point) {
  (x, y, z) = point.to_blocks()
  expect Point.from_blocks(x, y, z) == point
}

test "a position outside the world is refused" {
  bad = each(524_288.001, -524_288.001, 1e300, F64.infinity(), 0.0 / 0.0)
  expect Point.from_blocks(0.0, bad, 0.0) fails OutsideWorld {}
  expect "{OutsideWorld {}}" == "a position isn't within 524288 blocks of the origin"
}

test "each face leads to its neighbor, except at the edge of the world" {
  expect Face.all.filter_map(face => Cell(0, 0, 0).neighbor(face))
    == [Cell(-1, 0, 0), Cell(1, 0, 0), Cell(0, -1, 0), Cell(0, 1, 0), Cell(0, 0, -1), Cell(0, 0, 1)]

  expect Cell(524_287, 0, 0).neighbor(:high_x) is none
  expect Cell(0, 0, -524_288).neighbor(:low_z) is none
}

fn unit_cube() -> Hitbox {
  Hitbox { low: Point { x: 0, y: 0, z: 0 }, high: Point { x: 1024, y: 1024, z: 1024 } }
}

test "a box overlaps the cells that it's in, and not those that it touches" {
  face = each(Face.all)
  beside = Cell(0, 0, 0).neighbor(face) else panic("it's far from the edge")
  expect unit_cube().overlaps(Cell(0, 0, 0)) and not unit_cube().overlaps(beside)
  expect unit_cube().moved(Motion { x: beside.x, y: beside.y, z: beside.z }).overlaps(beside)
}

test "a box can go to the edge of the world, and no further" {
  edge = Motion.from_blocks(524_287.0, -524_288.0, 0.0)
  expect unit_cube().moved(edge).high.to_blocks() == (524_288.0, -524_287.0, 1.0)
  too_far = each(Motion { x: edge.x + 1 }, Motion { y: edge.y - 1 }, Motion { z: Int.max_value() })
  expect unit_cube().moved(too_far) fails OutsideWorld {}
  expect Motion.from_blocks(0.0, 0.0, each(0.0 / 0.0, 1_048_577.0)) fails OutsideWorld {}
}
