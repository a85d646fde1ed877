// When something that moves in a straight line crosses the planes between cells, and in what order.
// Rays and boxes both take their rule for edges and corners from here.

import ./space { Axis, Block, Cell, Face, Point, block_size, world_radius }

// A motion that starts and ends in the world, indexed by axis.
pub type Travel = [Offset; 3]

// The way from one place in the world to another along one axis, in units, and its length.
pub type Offset = Int where -world_width <= it <= world_width
pub type Speed = Int where 0 <= it <= world_width

const world_width = 2 * world_radius * block_size

pub inline fn travel_between(from: Point, to: Point) -> Travel {
  [to.x - from.x, to.y - from.y, to.z - from.z]
}

// The first block that a ray or a box runs into.
pub data Hit {
  cell: Cell,
  block: Block,
  face: Face?,    // The face that it arrived at, or none if it started inside the block.
  distance: F64,  // How far it had gone, in blocks.
  point: Point,   // Where the ray, or the box's low corner, had got to, rounded toward its start.
}

// Reaching a plane that's `distance` units ahead along an axis, on which the whole move is `speed`
// units long. That happens distance / speed of the way through the move.
pub data Crossing { axis: Axis, distance: Distance, speed: Speed }

// The way to a plane of some node, which may be outside the world, in units.
pub type Distance = Int where -4 * world_width <= it <= 4 * world_width

// The rule for edges and corners: if planes on two axes are reached at the same moment, is the one
// on `axis` crossed first?
//
// It's the order for a path that's been moved a hair toward +x, far less toward +y, and less still
// toward +z. The larger nudge decides, and makes its own axis early if the path is rising along it,
// or late if it's falling. So a path that's followed backward passes through the same cells.
pub fn wins_tie(travel: Travel, axis: Axis, other: Axis) -> Bool {
  if axis < other { travel[axis] > 0 } else { axis > other and travel[other] <= 0 }
}

// Whether a plane that's `gap` units ahead on one axis is crossed before one that's `other_gap`
// ahead on another. Each query has its own quick way to work this out, and claims that it agrees.
pub spec fn crosses_first(
  travel: Travel,
  axis: Axis,
  gap: Int,
  other: Axis,
  other_gap: Int,
) -> Bool {
  (mine, theirs) = (gap * speed_of(travel, other), other_gap * speed_of(travel, axis))
  mine < theirs or (mine == theirs and wins_tie(travel, axis, other))
}

pub spec fn speed_of(travel: Travel, axis: Axis) -> Int { max(travel[axis], -travel[axis]) }

pub fn Crossing.is_before(self, other: Crossing, travel: Travel) -> Bool {
  claim if @speed == speed_of(travel, @axis) and other.speed == speed_of(travel, other.axis) {
    result == crosses_first(travel, @axis, @distance, other.axis, other.distance)
  }

  @distance * other.speed < other.distance * @speed + Int(wins_tie(travel, @axis, other.axis))
}

// The crossing at which a moving box comes to overlap a cube, if it ever does. That's the last one
// among the axes, and it's none if the box has reached the cube on every axis before it starts. A
// point is a box whose corners are the same.
pub inline fn entry(
  low: [Int; 3],
  high: [Int; 3],
  travel: Travel,
  cube: [Int; 3],
  width: Int,
) -> Crossing? {
  proved require 0 < width <= world_width,
    every axis in 0..3 {
      -world_width <= 2 * low[axis] <= world_width
        and -world_width <= 2 * high[axis] <= world_width
        and -2 * world_width <= cube[axis] <= 2 * world_width
    }

  claim (result is none) == every axis in 0..3 {
    travel[axis] == 0 or gap_to(low[axis], high[axis], travel[axis], cube[axis], width) < 0
  }

  claim if result is some(last) {
    last.speed == speed_of(travel, last.axis) > 0
      and last.distance
        == gap_to(low[last.axis], high[last.axis], travel[last.axis], cube[last.axis], width)
        >= 0
  }

  claim if result is some(last) {
    every axis in 0..3 {
      gap = gap_to(low[axis], high[axis], travel[axis], cube[axis], width)
      axis == last.axis
        or travel[axis] == 0
        or crosses_first(travel, axis, gap, last.axis, last.distance)
    }
  }

  // These only choose between values, since a branch on the direction would often be mispredicted.
  var last = Crossing { axis: 0, distance: -1, speed: 0 }, last_lost_tie = 1
  for axis in 0..3 {
    (to_low_side, to_high_side) = (cube[axis] - high[axis], low[axis] - cube[axis] - width)
    ahead = if travel[axis] > 0 { to_low_side } else { to_high_side }
    distance = if travel[axis] == 0 { -1 } else { ahead }
    speed = travel[axis].abs()
    is_later = axis == 0 or distance * last.speed >= last.distance * speed + last_lost_tie
    last.axis = if is_later { axis } else { last.axis }
    last.distance = if is_later { distance } else { last.distance }
    last.speed = if is_later { speed } else { last.speed }
    last_lost_tie = if is_later { Int(travel[axis] <= 0) } else { last_lost_tie }
  }

  if last.distance >= 0 { last } else { none }
}

// How far a box has to go along one axis to touch a cube. It's negative if it's there already.
pub spec fn gap_to(low: Int, high: Int, travel: Int, cube: Int, width: Int) -> Int {
  if travel > 0 { cube - high } else { low - cube - width }
}

// Describes a move from `start` that was stopped by a block, at a crossing or else where it began.
pub inline fn hit_at(
  start: Point,
  travel: Travel,
  stop: Crossing?,
  cell: Cell,
  block: Block,
) -> Hit {
  proved require ends_in_world(start, travel),
    if stop is some(crossing) { crossing.is_in_move(travel) }
  claim result.cell == cell and result.block == block
  claim if stop is some(crossing) {
    result.face is some(face)
      and is_face_ahead(face, crossing.axis, travel)
      and crossing.has_gone(travel, travel_between(start, result.point))
  } else {
    result.face is none and result.point == start
  }

  crossing = stop else return Hit { cell, block, face: none, distance: 0.0, point: start }
  (x, y, z) = (F64(travel[0]), F64(travel[1]), F64(travel[2]))
  length = (x * x + y * y + z * z).sqrt() / F64(block_size)
  gone = crossing.gone(travel)
  Hit {
    cell,
    block,
    face: face_ahead(crossing.axis, travel[crossing.axis] > 0),
    distance: length * F64(crossing.distance) / F64(crossing.speed),
    point: Point { x: start.x + gone[0], y: start.y + gone[1], z: start.z + gone[2] },
  }
}

// How far a move has gone on each axis at this crossing, rounded toward its start.
pub inline fn Crossing.gone(self, travel: Travel) -> Travel {
  require 0 <= @distance < @speed
  claim @has_gone(travel, result)

  // Dividing is quicker without the sign.
  var gone: Travel = [0; 3]
  for axis in 0..3 {
    gone[axis] = travel[axis].abs() * @distance / @speed * ((travel[axis] >> 63) | 1)
  }

  gone
}

pub spec fn Crossing.has_gone(self, travel: Travel, gone: Travel) -> Bool {
  every axis in 0..3 {
    whole = if travel[axis] < 0 { -gone[axis] } else { gone[axis] }
    whole >= 0 and whole * @speed <= speed_of(travel, axis) * @distance < (whole + 1) * @speed
  }
}

// The plane is reached before the move ends.
pub spec fn Crossing.is_in_move(self, travel: Travel) -> Bool {
  0 <= @distance < @speed and @speed == speed_of(travel, @axis)
}

pub spec fn ends_in_world(start: Point, travel: Travel) -> Bool {
  every axis in 0..3 {
    -world_width <= 2 * (start.axes()[axis] + travel[axis]) <= world_width
  }
}

// A stop is short of the move's end, and exact on its own axis.
pub proof fn gone_is_on_the_way(stop: Crossing, travel: Travel, gone: Travel) {
  require stop.is_in_move(travel), stop.has_gone(travel, gone)
  claim every axis in 0..3 {
    if travel[axis] == 0 {
      gone[axis] == 0
    } else if travel[axis] < 0 {
      travel[axis] < gone[axis] <= 0
    } else {
      0 <= gone[axis] < travel[axis]
    }
  }

  claim speed_of(gone, stop.axis) == stop.distance
}

// The face is the one that a move along this axis runs into.
pub spec fn is_face_ahead(face: Face, axis: Axis, travel: Travel) -> Bool {
  face.axis == axis and face.outward == if travel[axis] > 0 { -1 } else { 1 }
}

pub inline fn face_ahead(axis: Axis, is_rising: Bool) -> Face {
  claim result.axis == axis and result.outward == if is_rising { -1 } else { 1 }

  faces_ahead[2 * axis + Int(not is_rising)]
}

const faces_ahead: [Face; 6] = [:low_x, :high_x, :low_y, :high_y, :low_z, :high_z]

// Of two axes, exactly one wins a tie.
pub proof fn ties_are_settled(travel: Travel, a: Axis, b: Axis) {
  require a != b
  claim wins_tie(travel, a, b) != wins_tie(travel, b, a)
}

// At a corner, the three axes are in one order, and don't beat each other in a circle.
pub proof fn corners_are_settled(travel: Travel, a: Axis, b: Axis, c: Axis) {
  claim if wins_tie(travel, a, b) and wins_tie(travel, b, c) { wins_tie(travel, a, c) }
}

// Going back along a path crosses tied planes in the opposite order.
pub proof fn ties_reverse(there: Travel, back: Travel, a: Axis, b: Axis) {
  require there[a] != 0, there[b] != 0, back[a] == -there[a], back[b] == -there[b]
  claim wins_tie(there, a, b) == wins_tie(back, b, a)
}

// The rule is the order in which a nudged path crosses the planes, whenever the nudge along the
// earlier axis is large enough to decide. A nudge leaves less of the way to go if the path is
// rising.
pub proof fn ties_follow_the_nudge(travel: Travel, a: Axis, b: Axis, nudge_a: Size, nudge_b: Size) {
  require a < b, travel[a] != 0, travel[b] != 0
  require nudge_a * speed_of(travel, b) > nudge_b * speed_of(travel, a)

  spec more_on_a = if travel[a] > 0 { -nudge_a } else { nudge_a }
  spec more_on_b = if travel[b] > 0 { -nudge_b } else { nudge_b }
  claim wins_tie(travel, a, b)
    == (more_on_a * speed_of(travel, b) < more_on_b * speed_of(travel, a))
}
