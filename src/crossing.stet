// When something that moves in a straight line crosses the planes between cells, and in what order.
// Rays and boxes both take their rule for edges and corners from here.

import ./space { Axis, Block, Cell, Face, Point, block_size }

// A motion that starts and ends in the world, indexed by axis.
pub type Travel = [Int; 3]

// The first block that a ray or a box runs into.
pub data Hit {
  cell: Cell,
  block: Block,
  face: Face?,    // The face that it arrived at, or none if it started inside the block.
  distance: F64,  // How far it had gone, in blocks.
  point: Point,   // Where the ray, or the box's low corner, had got to, rounded toward its start.
}

// Reaching a plane that's `distance` units ahead along an axis, on which the whole move is `speed`
// units long. That happens distance / speed of the way through the move.
pub data Crossing { axis: Axis, distance: Int, speed: Int }

// The rule for edges and corners: if planes on two axes are reached at the same moment, is the one
// on `axis` crossed first?
//
// It's the order for a path that's been moved a hair toward +x, far less toward +y, and less still
// toward +z. The larger nudge decides, and makes its own axis early if the path is rising along it,
// or late if it's falling. So a path that's followed backward passes through the same cells.
pub fn wins_tie(travel: Travel, axis: Axis, other: Axis) -> Bool {
  if axis < other { travel[axis] > 0 } else { axis > other and travel[other] <= 0 }
}

pub fn Crossing.is_before(self, other: Crossing, travel: Travel) -> Bool {
  @distance * other.speed < other.distance * @speed + Int(wins_tie(travel, @axis, other.axis))
}

// The crossing at which a moving box comes to overlap a cube, if it ever does. That's the last one
// among the axes, and it's none if the box has reached the cube on every axis before it starts. A
// point is a box whose corners are the same.
pub fn entry(
  low: [Int; 3],
  high: [Int; 3],
  travel: Travel,
  cube: [Int; 3],
  width: Int,
) -> Crossing? {
  var last: Crossing? = none
  for axis in 0..3 {
    if travel[axis] == 0 { continue }
    distance = if travel[axis] > 0 {
      cube[axis] - high[axis]
    } else {
      low[axis] - cube[axis] - width
    }

    if distance < 0 { continue }
    crossing = Crossing { axis, distance, speed: travel[axis].abs() }
    if last is some(earlier) and crossing.is_before(earlier, travel) { continue }
    last = crossing
  }

  last
}

// Describes a move from `start` that was stopped by a block, at a crossing or else where it began.
pub fn hit_at(start: Point, travel: Travel, stop: Crossing?, cell: Cell, block: Block) -> Hit {
  Crossing { axis, distance, speed } = stop
    else return Hit { cell, block, face: none, distance: 0.0, point: start }

  (x, y, z) = (F64(travel[0]), F64(travel[1]), F64(travel[2]))
  length = (x * x + y * y + z * z).sqrt() / F64(block_size)
  point = Point {
    x: start.x + travel[0] * distance / speed,
    y: start.y + travel[1] * distance / speed,
    z: start.z + travel[2] * distance / speed,
  }

  face = face_ahead(axis, travel[axis] > 0)
  Hit { cell, block, face, distance: length * F64(distance) / F64(speed), point }
}

table face_ahead(axis: Axis, is_rising: Bool) -> Face {
  0 | true  => :low_x
  0 | false => :high_x
  1 | true  => :low_y
  1 | false => :high_y
  _ | true  => :low_z
  _ | false => :high_z
}

// Of two axes, exactly one wins a tie.
pub proof fn ties_are_settled(travel: Travel, a: Axis, b: Axis) {
  require a != b
  claim wins_tie(travel, a, b) != wins_tie(travel, b, a)
}

// At a corner, the three axes are in one order, and don't beat each other in a circle.
pub proof fn corners_are_settled(travel: Travel, a: Axis, b: Axis, c: Axis) {
  claim if wins_tie(travel, a, b) and wins_tie(travel, b, c) { wins_tie(travel, a, c) }
}

// Going back along a path crosses tied planes in the opposite order.
pub proof fn ties_reverse(there: Travel, back: Travel, a: Axis, b: Axis) {
  require there[a] != 0, there[b] != 0, back[a] == -there[a], back[b] == -there[b]
  claim wins_tie(there, a, b) == wins_tie(back, b, a)
}
