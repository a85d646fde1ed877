// Says which cells are on a ray, for the claims of the queries. It has no code.
//
// A cube is given by its lowest cell and by its width in cells, so these words serve for cells,
// leaves and chunks alike.

import ./crossing { Travel, crosses_first, speed_of, travel_between }
import ./space { Axis, Point, block_size }

pub spec data Ray { from: Point, travel: Travel }

pub spec fn ray_between(from: Point, to: Point) -> Ray {
  Ray { from, travel: travel_between(from, to) }
}

// How far a ray has to go along one axis to leave a cube, and to enter it.
pub spec fn Ray.to_leave(self, cube: [Int; 3], width: Int, axis: Axis) -> Int {
  to_low_side = cube[axis] * block_size - @from.axes()[axis]
  if @travel[axis] < 0 { -to_low_side } else { to_low_side + width * block_size }
}

pub spec fn Ray.to_enter(self, cube: [Int; 3], width: Int, axis: Axis) -> Int {
  @to_leave(cube, width, axis) - width * block_size
}

// Some part of the ray is level with the cube on this axis. Touching it at an end doesn't count.
pub spec fn Ray.is_level(self, cube: [Int; 3], width: Int, axis: Axis) -> Bool {
  @to_leave(cube, width, axis) > 0
    and @to_enter(cube, width, axis) < max(speed_of(@travel, axis), 1)
}

pub spec fn Ray.spans(self, cube: [Int; 3], width: Int) -> Bool {
  @is_level(cube, width, 0) and @is_level(cube, width, 1) and @is_level(cube, width, 2)
}

// By the rule for ties, the ray comes into the cube along one axis before it goes out along
// another.
pub spec fn Ray.enters_first(self, cube: [Int; 3], width: Int, a: Axis, b: Axis) -> Bool {
  a == b
    or @travel[a] == 0
    or @travel[b] == 0
    or crosses_first(@travel, a, @to_enter(cube, width, a), b, @to_leave(cube, width, b))
}

pub spec fn Ray.is_abreast(self, cube: [Int; 3], width: Int) -> Bool {
  opaque

  every a in 0..3 {
    every b in 0..3 { @enters_first(cube, width, a, b) }
  }
}

// Whether the ray passes through a cube.
pub spec fn Ray.meets(self, cube: [Int; 3], width: Int) -> Bool {
  @spans(cube, width) and @is_abreast(cube, width)
}

// One cube is no further along the ray than another, on any axis.
pub spec fn Ray.is_no_later(self, cube: [Int; 3], other: [Int; 3]) -> Bool {
  every axis in 0..3 {
    if @travel[axis] < 0 { cube[axis] >= other[axis] } else { cube[axis] <= other[axis] }
  }
}

pub spec fn Ray.leaves_first(self, cube: [Int; 3], width: Int, a: Axis, b: Axis) -> Bool {
  @travel[a] != 0
    and (@travel[b] == 0
      or crosses_first(@travel, a, @to_leave(cube, width, a), b, @to_leave(cube, width, b)))
}

// The axis along which the ray leaves a cube.
pub spec fn Ray.exit(self, cube: [Int; 3], width: Int) -> Axis {
  opaque

  if @leaves_first(cube, width, 0, 1) and @leaves_first(cube, width, 0, 2) { return 0 }
  if @leaves_first(cube, width, 1, 2) { 1 } else { 2 }
}

// Whether `next` is the cube on the other side of the face by which the ray leaves this one.
pub spec fn Ray.steps_to(self, cube: [Int; 3], width: Int, next: [Int; 3]) -> Bool {
  every axis in 0..3 {
    step = if axis != @exit(cube, width) { 0 } else if @travel[axis] < 0 { -width } else { width }
    next[axis] == cube[axis] + step
  }
}

pub spec fn is_aligned(cube: [Int; 3], width: Int) -> Bool {
  width == 1 or (width == 16 and cube[0] % 16 == 0 and cube[1] % 16 == 0 and cube[2] % 16 == 0)
}

// A walk from face to face stays on the ray's line.
pub proof fn step_stays_abreast(ray: Ray, cube: [Int; 3], width: Int, next: [Int; 3]) {
  require width > 0, ray.is_abreast(cube, width), ray.steps_to(cube, width, next)
  claim ray.is_abreast(next, width)

  prove every a in 0..3 {
    every b in 0..3 { ray.enters_first(next, width, a, b) }
  } by {
    exit_is_first(ray, cube, width, b)
    prove ray.enters_first(cube, width, a, b)
    cases a == ray.exit(cube, width), b == ray.exit(cube, width)
  }
}

// It leaves out no cube that the ray meets. So a ray can't get to a later cube except through the
// one that shares a face with this, and can't slip between blocks that share an edge.
pub proof fn step_skips_nothing(
  ray: Ray,
  cube: [Int; 3],
  width: Int,
  next: [Int; 3],
  later: [Int; 3],
) {
  require is_aligned(cube, width), is_aligned(later, width)
  require ray.meets(cube, width), ray.meets(later, width), ray.steps_to(cube, width, next)
  require ray.is_no_later(cube, later), cube != later
  claim ray.is_no_later(next, later) and ray.meets(next, width)

  spec exit = ray.exit(cube, width)
  spec moved = if cube[0] != later[0] { 0 } else if cube[1] != later[1] { 1 } else { 2 }
  prove cube[moved] != later[moved]
  prove ray.is_level(cube, width, moved) and ray.is_level(later, width, moved)
  prove ray.to_enter(later, width, moved) >= ray.to_leave(cube, width, moved) by {
    cases width == 1
    cases moved
  }

  prove ray.travel[moved] != 0
  exit_is_first(ray, cube, width, moved)
  prove ray.enters_first(later, width, moved, exit)
  if exit != moved {
    prove crosses_first(
      ray.travel,
      moved,
      ray.to_leave(cube, width, moved),
      exit,
      ray.to_leave(later, width, exit),
    )
    crossings_are_ordered(
      ray.travel,
      exit,
      ray.to_leave(cube, width, exit),
      moved,
      ray.to_leave(cube, width, moved),
      exit,
      ray.to_leave(later, width, exit),
    )
  }

  prove ray.to_leave(cube, width, exit) < ray.to_leave(later, width, exit)
  prove ray.is_no_later(next, later) by {
    cases width == 1
    cases exit
  }

  prove every axis in 0..3 { ray.is_level(next, width, axis) } by {
    prove ray.is_level(cube, width, axis) and ray.is_level(later, width, axis)
  }

  step_stays_abreast(ray, cube, width, next)
}

proof fn exit_is_first(ray: Ray, cube: [Int; 3], width: Int, other: Axis) {
  spec exit = ray.exit(cube, width)
  claim if ray.travel[other] != 0 and other != exit { ray.leaves_first(cube, width, exit, other) }

  unfold ray.exit(cube, width)
  spec (x, y, z) =
    (ray.to_leave(cube, width, 0), ray.to_leave(cube, width, 1), ray.to_leave(cube, width, 2))
  if ray.travel[0] != 0 and ray.travel[1] != 0 and ray.travel[2] != 0 {
    if crosses_first(ray.travel, 0, x, 1, y) and crosses_first(ray.travel, 1, y, 2, z) {
      crossings_are_ordered(ray.travel, 0, x, 1, y, 2, z)
    }

    if crosses_first(ray.travel, 2, z, 1, y) and crosses_first(ray.travel, 1, y, 0, x) {
      crossings_are_ordered(ray.travel, 2, z, 1, y, 0, x)
    }
  }

  cases other
}

// A ray and its way back pass through the same cells.
pub proof fn way_back_is_the_same(me: Point, you: Point, cell: [Int; 3]) {
  spec there = ray_between(me, you)
  spec back = ray_between(you, me)
  claim there.meets(cell, 1) == back.meets(cell, 1)

  prove every axis in 0..3 {
    there.is_level(cell, 1, axis) == back.is_level(cell, 1, axis)
  } by {
    cases axis
  }

  prove every a in 0..3 {
    every b in 0..3 {
      there.enters_first(cell, 1, a, b) == back.enters_first(cell, 1, b, a)
    }
  } by {
    pair_reverses(there, back, cell, a, b)
  }
}

proof fn pair_reverses(there: Ray, back: Ray, cell: [Int; 3], a: Axis, b: Axis) {
  require every axis in 0..3 {
    back.travel[axis] == -there.travel[axis]
      and back.from.axes()[axis] == there.from.axes()[axis] + there.travel[axis]
  }

  claim there.enters_first(cell, 1, a, b) == back.enters_first(cell, 1, b, a)

  if there.travel[a] != 0 and there.travel[b] != 0 {
    prove back.to_leave(cell, 1, a) == speed_of(there.travel, a) - there.to_enter(cell, 1, a)
    prove back.to_enter(cell, 1, b) == speed_of(there.travel, b) - there.to_leave(cell, 1, b)
    prove speed_of(back.travel, a) == speed_of(there.travel, a)
    prove speed_of(back.travel, b) == speed_of(there.travel, b)
  }
}

// Crossings on moving axes are in one order.
pub proof fn crossings_are_ordered(
  travel: Travel,
  a: Axis,
  p: Int,
  b: Axis,
  q: Int,
  c: Axis,
  r: Int,
) {
  require travel[a] != 0, travel[b] != 0, travel[c] != 0
  require crosses_first(travel, a, p, b, q), crosses_first(travel, b, q, c, r)
  claim crosses_first(travel, a, p, c, r)
}

pub proof fn by_pairs(ray: Ray, cube: [Int; 3], width: Int) {
  claim ray.is_abreast(cube, width)
    == (ray.enters_first(cube, width, 0, 1)
      and ray.enters_first(cube, width, 1, 0)
      and ray.enters_first(cube, width, 0, 2)
      and ray.enters_first(cube, width, 2, 0)
      and ray.enters_first(cube, width, 1, 2)
      and ray.enters_first(cube, width, 2, 1))

  unfold ray.is_abreast(cube, width)
}
