// Says which cells are on a ray, for the claims of the queries. It has no code.
//
// A cube is given by its lowest cell and by its width in cells, so these words serve for cells,
// leaves and chunks alike.

import ./crossing { Travel, crosses_first, is_face_ahead, speed_of, travel_between }
import ./moves { ratios_are_ordered }
import ./space { Axis, Face, Point, block_size, unit_bits }

pub spec data Ray { from: Point, travel: Travel }

pub spec fn ray_between(from: Point, to: Point) -> Ray {
  Ray { from, travel: travel_between(from, to) }
}

// How far a ray has to go along one axis to leave a cube, and to enter it.
pub spec fn Ray.to_leave(self, cube: [Int; 3], width: Int, axis: Axis) -> Int {
  to_low_side = cube[axis] * block_size - @from.axes()[axis]
  if @travel[axis] < 0 { -to_low_side } else { to_low_side + width * block_size }
}

pub spec fn Ray.to_enter(self, cube: [Int; 3], width: Int, axis: Axis) -> Int {
  @to_leave(cube, width, axis) - width * block_size
}

// Some part of the ray is level with the cube on this axis. Touching it at an end doesn't count.
pub spec fn Ray.is_level(self, cube: [Int; 3], width: Int, axis: Axis) -> Bool {
  @to_leave(cube, width, axis) > 0
    and @to_enter(cube, width, axis) < max(speed_of(@travel, axis), 1)
}

pub spec fn Ray.spans(self, cube: [Int; 3], width: Int) -> Bool {
  @is_level(cube, width, 0) and @is_level(cube, width, 1) and @is_level(cube, width, 2)
}

// By the rule for ties, the ray comes into the cube along one axis before it goes out along
// another.
pub spec fn Ray.enters_first(self, cube: [Int; 3], width: Int, a: Axis, b: Axis) -> Bool {
  a == b
    or @travel[a] == 0
    or @travel[b] == 0
    or crosses_first(@travel, a, @to_enter(cube, width, a), b, @to_leave(cube, width, b))
}

pub spec fn Ray.is_abreast(self, cube: [Int; 3], width: Int) -> Bool {
  opaque

  every a in 0..3 {
    every b in 0..3 { @enters_first(cube, width, a, b) }
  }
}

// Whether the ray passes through a cube.
pub spec fn Ray.meets(self, cube: [Int; 3], width: Int) -> Bool {
  @spans(cube, width) and @is_abreast(cube, width)
}

// The cells that the ray is in just after it starts, and just before it ends.
pub spec fn Ray.first_cell(self) -> [Int; 3] { [@first_along(0), @first_along(1), @first_along(2)] }

pub spec fn Ray.last_cell(self) -> [Int; 3] { [@last_along(0), @last_along(1), @last_along(2)] }

spec fn Ray.first_along(self, axis: Axis) -> Int {
  (@from.axes()[axis] - Int(@travel[axis] < 0)) >> unit_bits
}

spec fn Ray.last_along(self, axis: Axis) -> Int {
  (@from.axes()[axis] + @travel[axis] - Int(@travel[axis] > 0)) >> unit_bits
}

// The cell that holds the point that's `count` quarters of the way along the ray.
pub spec fn Ray.quarter(self, count: Int) -> [Int; 3] {
  require 0 <= count <= 4

  [
    (4 * @from.x + count * @travel[0]) >> (unit_bits + 2),
    (4 * @from.y + count * @travel[1]) >> (unit_bits + 2),
    (4 * @from.z + count * @travel[2]) >> (unit_bits + 2),
  ]
}

// Whether the ray comes into a cell by this face, whose plane is the last of the cell's that it
// crosses. With no face, it starts in the cell.
pub spec fn Ray.enters_by(self, cell: [Int; 3], face: Face?) -> Bool {
  side = face else return every axis in 0..3 { @travel[axis] == 0 or @to_enter(cell, 1, axis) < 0 }
  distance = @to_enter(cell, 1, side.axis)
  @travel[side.axis] != 0
    and is_face_ahead(side, side.axis, @travel)
    and distance >= 0
    and every axis in 0..3 {
      axis == side.axis
        or @travel[axis] == 0
        or crosses_first(@travel, axis, @to_enter(cell, 1, axis), side.axis, distance)
    }
}

// How many faces there are between a cell and the ray's last.
pub spec fn Ray.steps_to_end(self, cell: [Int; 3]) -> Int {
  (x, y, z) = (cell[0] - @last_along(0), cell[1] - @last_along(1), cell[2] - @last_along(2))
  max(x, -x) + max(y, -y) + max(z, -z)
}

// One cube is no further along the ray than another, on any axis.
pub spec fn Ray.is_no_later(self, cube: [Int; 3], other: [Int; 3]) -> Bool {
  every axis in 0..3 {
    if @travel[axis] < 0 { cube[axis] >= other[axis] } else { cube[axis] <= other[axis] }
  }
}

pub spec fn Ray.leaves_first(self, cube: [Int; 3], width: Int, a: Axis, b: Axis) -> Bool {
  @travel[a] != 0
    and (@travel[b] == 0
      or crosses_first(@travel, a, @to_leave(cube, width, a), b, @to_leave(cube, width, b)))
}

// The axis along which the ray leaves a cube.
pub spec fn Ray.exit(self, cube: [Int; 3], width: Int) -> Axis {
  opaque

  if @leaves_first(cube, width, 0, 1) and @leaves_first(cube, width, 0, 2) { return 0 }
  if @leaves_first(cube, width, 1, 2) { 1 } else { 2 }
}

// Whether `next` is the cube on the other side of the face by which the ray leaves this one.
pub spec fn Ray.steps_to(self, cube: [Int; 3], width: Int, next: [Int; 3]) -> Bool {
  every axis in 0..3 {
    step = if axis != @exit(cube, width) { 0 } else if @travel[axis] < 0 { -width } else { width }
    next[axis] == cube[axis] + step
  }
}

pub spec fn is_aligned(cube: [Int; 3], width: Int) -> Bool {
  width == 1 or (width == 16 and cube[0] % 16 == 0 and cube[1] % 16 == 0 and cube[2] % 16 == 0)
}

// A walk from face to face stays on the ray's line.
pub proof fn step_stays_abreast(ray: Ray, cube: [Int; 3], width: Int, next: [Int; 3]) {
  require width > 0, ray.is_abreast(cube, width), ray.steps_to(cube, width, next)
  claim ray.is_abreast(next, width)

  prove every a in 0..3 {
    every b in 0..3 { ray.enters_first(next, width, a, b) }
  } by {
    exit_is_first(ray, cube, width, b)
    prove ray.enters_first(cube, width, a, b)
  }
}

// It leaves out no cube that the ray meets. So a ray can't get to a later cube except through the
// one that shares a face with this, and can't slip between blocks that share an edge.
pub proof fn step_skips_nothing(
  ray: Ray,
  cube: [Int; 3],
  width: Int,
  next: [Int; 3],
  later: [Int; 3],
) {
  require is_aligned(cube, width), is_aligned(later, width)
  require ray.meets(cube, width), ray.meets(later, width), ray.steps_to(cube, width, next)
  require ray.is_no_later(cube, later), cube != later
  claim ray.is_no_later(next, later) and ray.meets(next, width)

  spec exit = ray.exit(cube, width)
  spec moved = if cube[0] != later[0] { 0 } else if cube[1] != later[1] { 1 } else { 2 }
  prove cube[moved] != later[moved]
  prove ray.to_enter(later, width, moved) >= ray.to_leave(cube, width, moved)

  prove ray.travel[moved] != 0
  exit_is_first(ray, cube, width, moved)
  prove ray.enters_first(later, width, moved, exit)
  if exit != moved {
    prove crosses_first(
      ray.travel,
      moved,
      ray.to_leave(cube, width, moved),
      exit,
      ray.to_leave(later, width, exit),
    )
  }

  prove ray.is_no_later(next, later)

  step_stays_abreast(ray, cube, width, next)
}

proof fn exit_is_first(ray: Ray, cube: [Int; 3], width: Int, other: Axis) {
  spec exit = ray.exit(cube, width)
  claim if ray.travel[other] != 0 and other != exit { ray.leaves_first(cube, width, exit, other) }

  // The order of crossings is transitive, so two comparisons find the first of three.
  unfold ray.exit(cube, width)
  spec (x, y, z) =
    (ray.to_leave(cube, width, 0), ray.to_leave(cube, width, 1), ray.to_leave(cube, width, 2))
  if ray.travel[0] != 0 and ray.travel[1] != 0 and ray.travel[2] != 0 {
    if crosses_first(ray.travel, 0, x, 1, y) and crosses_first(ray.travel, 1, y, 2, z) {
      crossings_are_ordered(ray.travel, 0, x, 1, y, 2, z)
    }

    if crosses_first(ray.travel, 2, z, 1, y) and crosses_first(ray.travel, 1, y, 0, x) {
      crossings_are_ordered(ray.travel, 2, z, 1, y, 0, x)
    }
  }

  cases other
}

// A ray and its way back pass through the same cells.
pub proof fn way_back_is_the_same(me: Point, you: Point, cell: [Int; 3]) {
  spec there = ray_between(me, you)
  spec back = ray_between(you, me)
  claim there.meets(cell, 1) == back.meets(cell, 1)

  prove every a in 0..3 {
    every b in 0..3 {
      there.enters_first(cell, 1, a, b) == back.enters_first(cell, 1, b, a)
    }
  } by {
    pair_reverses(there, back, cell, a, b)
  }
}

proof fn pair_reverses(there: Ray, back: Ray, cell: [Int; 3], a: Axis, b: Axis) {
  require every axis in 0..3 {
    back.travel[axis] == -there.travel[axis]
      and back.from.axes()[axis] == there.from.axes()[axis] + there.travel[axis]
  }

  claim there.enters_first(cell, 1, a, b) == back.enters_first(cell, 1, b, a)

  if there.travel[a] != 0 and there.travel[b] != 0 {
    prove back.to_leave(cell, 1, a) == speed_of(there.travel, a) - there.to_enter(cell, 1, a)
  }
}

// Crossings on moving axes are in one order.
pub proof fn crossings_are_ordered(
  travel: Travel,
  a: Axis,
  p: Int,
  b: Axis,
  q: Int,
  c: Axis,
  r: Int,
) {
  require travel[a] != 0, travel[b] != 0, travel[c] != 0
  require crosses_first(travel, a, p, b, q), crosses_first(travel, b, q, c, r)
  claim crosses_first(travel, a, p, c, r)
}

pub proof fn by_pairs(ray: Ray, cube: [Int; 3], width: Int) {
  claim ray.is_abreast(cube, width)
    == (ray.enters_first(cube, width, 0, 1)
      and ray.enters_first(cube, width, 1, 0)
      and ray.enters_first(cube, width, 0, 2)
      and ray.enters_first(cube, width, 2, 0)
      and ray.enters_first(cube, width, 1, 2)
      and ray.enters_first(cube, width, 2, 1))
}

pub proof fn level_is_between(ray: Ray, cube: [Int; 3], width: Int, axis: Axis) {
  spec (first, last) = (ray.first_cell()[axis], ray.last_cell()[axis])
  claim ray.is_level(cube, width, axis)
    == (min(first, last) < cube[axis] + width and cube[axis] <= max(first, last))
  claim if ray.travel[axis] < 0 { first >= last } else { first <= last }
}

pub proof fn ends_are_met(ray: Ray) {
  spec (first, last) = (ray.first_cell(), ray.last_cell())
  claim ray.meets(first, 1) and ray.meets(last, 1)

  prove every axis in 0..3 {
    ray.to_enter(first, 1, axis) <= 0 < ray.to_leave(first, 1, axis)
  }

  prove every axis in 0..3 {
    ray.is_level(last, 1, axis) and ray.to_leave(last, 1, axis) >= speed_of(ray.travel, axis)
  }

  prove every a in 0..3 {
    every b in 0..3 { ray.enters_first(last, 1, a, b) }
  }
}

// A ray that meets a cell meets each cube around it.
pub proof fn meets_around(ray: Ray, cell: [Int; 3], cube: [Int; 3], width: Int) {
  require ray.meets(cell, 1), every axis in 0..3 { cube[axis] <= cell[axis] < cube[axis] + width }
  claim ray.meets(cube, width)

  prove every axis in 0..3 {
    ray.to_enter(cube, width, axis) <= ray.to_enter(cell, 1, axis)
      and ray.to_leave(cell, 1, axis) <= ray.to_leave(cube, width, axis)
  }

  prove every a in 0..3 {
    every b in 0..3 { ray.enters_first(cube, width, a, b) }
  }
}

// A ray's cells are in one order, so "the first" has only one meaning.
pub proof fn cells_are_in_order(ray: Ray, cell: [Int; 3], other: [Int; 3]) {
  require ray.meets(cell, 1), ray.meets(other, 1)
  claim ray.is_no_later(cell, other) or ray.is_no_later(other, cell)

  // If each cell were ahead on one axis, each of two planes would be crossed before the other.
  prove every a in 0..3 {
    every b in 0..3 {
      ray.to_leave(cell, 1, a) <= ray.to_leave(other, 1, a)
        or ray.to_leave(other, 1, b) <= ray.to_leave(cell, 1, b)
    }
  } by {
    prove ray.enters_first(cell, 1, a, b) and ray.enters_first(other, 1, b, a)
    prove ray.is_level(cell, 1, a) and ray.is_level(other, 1, a) by { cases a }
    prove ray.is_level(cell, 1, b) and ray.is_level(other, 1, b) by { cases b }
    prove ray.to_enter(cell, 1, a) >= ray.to_leave(other, 1, a)
      and ray.to_enter(other, 1, b) >= ray.to_leave(cell, 1, b)
    prove a != b and ray.travel[a] != 0 and ray.travel[b] != 0
    prove crosses_first(ray.travel, a, ray.to_leave(other, 1, a), b, ray.to_leave(cell, 1, b))
    prove crosses_first(ray.travel, b, ray.to_leave(cell, 1, b), a, ray.to_leave(other, 1, a))
  }
}

// A point between a ray's ends is in one of its cells, even if it's on an edge or a corner.
pub proof fn quarter_is_met(ray: Ray, count: Int) {
  require 1 <= count <= 3

  spec cell = ray.quarter(count)
  claim ray.meets(cell, 1)

  prove every axis in 0..3 { is_at_quarter(ray, cell, count, axis) }
  prove every axis in 0..3 { ray.is_level(cell, 1, axis) }

  prove every a in 0..3 {
    every b in 0..3 { ray.enters_first(cell, 1, a, b) }
  } by {
    quarter_is_abreast(ray, cell, count, a, b)
  }
}

proof fn quarter_is_abreast(ray: Ray, cell: [Int; 3], count: Int, a: Axis, b: Axis) {
  require is_at_quarter(ray, cell, count, a), is_at_quarter(ray, cell, count, b)
  claim ray.enters_first(cell, 1, a, b)

  if a != b and ray.travel[a] != 0 and ray.travel[b] != 0 {
    spec (enter, leave) = (ray.to_enter(cell, 1, a), ray.to_leave(cell, 1, b))
    ratios_are_ordered(enter, speed_of(ray.travel, a), count, 4, leave, speed_of(ray.travel, b))
  }
}

spec fn is_at_quarter(ray: Ray, cell: [Int; 3], count: Int, axis: Axis) -> Bool {
  (enter, leave, gone) = (
    4 * ray.to_enter(cell, 1, axis),
    4 * ray.to_leave(cell, 1, axis),
    count * speed_of(ray.travel, axis),
  )
  if ray.travel[axis] < 0 { enter < gone <= leave } else { enter <= gone < leave }
}
