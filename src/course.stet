// Steps a ray through the window's cells or its chunks, exactly and without branches.

import ./crossing { Offset, Speed, Travel, speed_of }
import ./path { Ray, is_aligned, ray_between, step_stays_abreast }
import ./space { Axis, Cell, Point, block_size, unit_bits }
import ./spots { Spot, corner_of, every_field, field_bits, packed }

// How far a ray has to go along one axis to leave its first cell or chunk.
type Gap = Int where 0 < it <= 16 * block_size

// The cell that a ray is in just after it starts. Given its ends the other way around, it's the
// cell that it's in just before it ends.
pub inline fn first_cell(from: Point, to: Point) -> [Int; 3] {
  claim result == ray_between(from, to).first_cell() and result == ray_between(to, from).last_cell()

  [
    (from.x - Int(to.x < from.x)) >> unit_bits,
    (from.y - Int(to.y < from.y)) >> unit_bits,
    (from.z - Int(to.z < from.z)) >> unit_bits,
  ]
}

// Each lag compares the next planes on two axes, and is negative if the first axis's is crossed
// first. It's divided by the distance between planes, which keeps its sign, so that a step along
// one axis adds just the other's speed.
pub type Course {
  pub readonly spot: Spot,
  xy: Int,
  xz: Int,
  yz: Int,
  steps: [Step; 3],
  pub readonly ray: ProofOnly<Ray>,
  pub readonly cube: ProofOnly<[Int; 3]>,  // The one that it's in.
  pub readonly width: ProofOnly<Int>,
}
  claim is_aligned(@cube, @width) and @ray.is_abreast(@cube, @width)
  claim every axis in 0..3 { @ray.to_leave(@cube, @width, axis) > 0 }
  claim is_lag(@xy, @ray, @cube, @width, 0, 1)
  claim is_lag(@xz, @ray, @cube, @width, 0, 2)
  claim is_lag(@yz, @ray, @cube, @width, 1, 2)
  claim are_steps(@steps, @ray.travel, @width)

spec fn is_lag(lag: Int, ray: Ray, cube: [Int; 3], width: Int, a: Axis, b: Axis) -> Bool {
  exact = exact_lag(
    ray.to_leave(cube, width, a),
    ray.to_leave(cube, width, b),
    ray.travel[a],
    ray.travel[b],
  )
  lag == if width == 1 { exact >> unit_bits } else { exact >> (unit_bits + 4) }
}

spec fn are_steps(steps: [Step; 3], travel: Travel, width: Int) -> Bool {
  (x, y, z) = (speed_of(travel, 0), speed_of(travel, 1), speed_of(travel, 2))
  (steps[0].xy, steps[0].xz, steps[0].yz) == (y, z, 0)
    and (steps[1].xy, steps[1].xz, steps[1].yz) == (-x, 0, z)
    and (steps[2].xy, steps[2].xz, steps[2].yz) == (0, -x, -y)
    and steps[0].spot == packed(if travel[0] < 0 { -width } else { width }, 0, 0)
    and steps[1].spot == packed(0, if travel[1] < 0 { -width } else { width }, 0)
    and steps[2].spot == packed(0, 0, if travel[2] < 0 { -width } else { width })
}

// What a step along one axis adds to a Course.
data Step { spot: u64, xy: Offset, xz: Offset, yz: Offset }

// Starts at `first`, to step between cubes that are 2^bits cells wide.
pub inline fn Course.new(from: Point, travel: Travel, first: Spot, bits: Bits) -> Course {
  claim result.ray == Ray { from, travel } and result.width == 1 << bits
  claim every axis in 0..3 { result.ray.to_enter(result.cube, result.width, axis) <= 0 }
  claim result.spot == if bits == 0 { first } else { corner_of(first, 1) }

  var speed: [Speed; 3] = [0; 3], gap: [Gap; 3] = [1; 3], steps = [u64(0); 3]
  for axis in 0..3 {
    sign = travel[axis] >> 63
    speed[axis] = travel[axis].abs()
    start = (from.axes()[axis] ^ sign) - sign
    gap[axis] = (block_size << bits) - (start & ((block_size << bits) - 1))
    steps[axis] = u64.wrap(sign | 1) <<% (field_bits * axis + bits)
  }

  spec ray = Ray { from, travel }
  spec width = if bits == 0 { 1 } else { 16 }
  spec cube: [Int; 3] = [
    first_along(from.x, travel[0], width),
    first_along(from.y, travel[1], width),
    first_along(from.z, travel[2], width),
  ]
  prove every axis in 0..3 { gap[axis] == ray.to_leave(cube, width, axis) } by {
    cases axis
    cases bits == 0
  }

  prove every a in 0..3 {
    every b in 0..3 { ray.enters_first(cube, width, a, b) }
  }

  Course {
    ray: proof_only(ray),
    cube: proof_only(cube),
    width: proof_only(width),
    spot: first & ~(((u64(1) << bits) - 1) * every_field),
    xy: lag(gap[0], gap[1], travel[0], travel[1]) >> (unit_bits + bits),
    xz: lag(gap[0], gap[2], travel[0], travel[2]) >> (unit_bits + bits),
    yz: lag(gap[1], gap[2], travel[1], travel[2]) >> (unit_bits + bits),
    steps: [
      Step { spot: steps[0], xy: speed[1], xz: speed[2], yz: 0 },
      Step { spot: steps[1], xy: -speed[0], xz: 0, yz: speed[2] },
      Step { spot: steps[2], xy: 0, xz: -speed[0], yz: -speed[1] },
    ],
  }
}

type Bits = Int where 0 <= it <= 4 and (it == 0 or it == 4)

spec fn first_along(from: Int, travel: Int, width: Int) -> Int {
  start = from - Int(travel < 0)
  if width == 1 { start >> unit_bits } else { (start >> (unit_bits + 4)) * 16 }
}

// The earlier axis wins a tie if it's rising, as `wins_tie` says. One that's still never ties, but
// `meets_cell` needs the same 1 taken off, for a ray that runs along a plane.
inline fn lag(gap: Int, later_gap: Int, travel: Offset, later: Offset) -> Int {
  claim result == exact_lag(gap, later_gap, travel, later)

  gap * later.abs() - later_gap * travel.abs() - Int((travel >= 0) & (later != 0))
}

spec fn exact_lag(gap: Int, later_gap: Int, travel: Int, later: Int) -> Int {
  gap * max(later, -later) - later_gap * max(travel, -travel) - Int(travel >= 0 and later != 0)
}

// A lag's sign is the rule for ties.
proof fn sign_follows_the_rule(lag: Int, ray: Ray, cube: [Int; 3], width: Int, a: Axis, b: Axis) {
  require a < b, is_lag(lag, ray, cube, width, a, b)
  require ray.to_leave(cube, width, a) > 0, ray.to_leave(cube, width, b) > 0
  claim (lag < 0) == ray.leaves_first(cube, width, a, b)
}

// Crosses the next plane.
pub inline fn Course.step(edit self) {
  proved require @ray.spans(@cube, @width)
  claim @ray == old @ray and @width == old @width and @ray.steps_to(old @cube, @width, @cube)
  claim @spot
    == old @spot
      +% packed(@cube[0] - old @cube[0], @cube[1] - old @cube[1], @cube[2] - old @cube[2])

  spec (ray, cube, width) = (@ray, @cube, @width)
  proof {
    sign_follows_the_rule(@xy, ray, cube, width, 0, 1)
    sign_follows_the_rule(@xz, ray, cube, width, 0, 2)
    sign_follows_the_rule(@yz, ray, cube, width, 1, 2)
  }

  // A branch here would often be mispredicted.
  y_or_z: Axis = if @yz < 0 { 1 } else { 2 }
  axis: Axis = if (@xy & @xz) < 0 { 0 } else { y_or_z }
  prove axis == ray.exit(cube, width) by { unfold ray.exit(cube, width) }
  step = @steps[axis]
  spec by = if ray.travel[axis] < 0 { -width } else { width }
  spec next: [Int; 3] = [
    cube[0] + if axis == 0 { by } else { 0 },
    cube[1] + if axis == 1 { by } else { 0 },
    cube[2] + if axis == 2 { by } else { 0 },
  ]
  proof step_stays_abreast(ray, cube, width, next)

  // Each lag still compares the next planes on its two axes.
  prove is_lag(@xy + step.xy, ray, next, width, 0, 1) by {
    cases axis
    cases width == 1
  }

  prove is_lag(@xz + step.xz, ray, next, width, 0, 2) by {
    cases axis
    cases width == 1
  }

  prove is_lag(@yz + step.yz, ray, next, width, 1, 2) by {
    cases axis
    cases width == 1
  }

  @cube = proof_only(next)
  @spot +%= step.spot
  @xy += step.xy
  @xz += step.xz
  @yz += step.yz
}

// Whether a ray passes through a cell that's between its first and last on every axis. It does if
// it has come in along each axis before it goes out along any other.
pub inline fn meets_cell(from: Point, travel: Travel, cell: Cell) -> Bool {
  spec ray = Ray { from, travel }
  claim if ray.spans(cell.axes(), 1) { result == ray.meets(cell.axes(), 1) }

  var to_leave = [0; 3]
  for axis in 0..3 {
    sign = travel[axis] >> 63
    to_low_side = cell.axes()[axis] * block_size - from.axes()[axis]
    to_leave[axis] = (to_low_side ^ sign) - sign + (block_size & ~sign)
  }

  prove every axis in 0..3 { to_leave[axis] == ray.to_leave(cell.axes(), 1, axis) }

  proof if ray.spans(cell.axes(), 1) {
    abreast_follows_the_rule(ray, cell.axes(), 0, 1)
    abreast_follows_the_rule(ray, cell.axes(), 0, 2)
    abreast_follows_the_rule(ray, cell.axes(), 1, 2)
  }

  is_abreast(to_leave[0], to_leave[1], travel[0], travel[1])
    & is_abreast(to_leave[0], to_leave[2], travel[0], travel[2])
    & is_abreast(to_leave[1], to_leave[2], travel[1], travel[2])
}

// The same for two axes. It's always so if either is still.
inline fn is_abreast(gap: Int, later_gap: Int, travel: Offset, later: Offset) -> Bool {
  claim result == has_lead(gap, later_gap, travel, later)

  lead = lag(gap, later_gap, travel, later) + block_size * travel.abs()
  (lead >= 0) & (lead < max(block_size * (travel.abs() + later.abs()), 1))
}

spec fn has_lead(gap: Int, later_gap: Int, travel: Int, later: Int) -> Bool {
  opaque

  lead = exact_lag(gap, later_gap, travel, later) + block_size * max(travel, -travel)
  0 <= lead < max(block_size * (max(travel, -travel) + max(later, -later)), 1)
}

proof fn abreast_follows_the_rule(ray: Ray, cell: [Int; 3], a: Axis, b: Axis) {
  require a < b, ray.is_level(cell, 1, a), ray.is_level(cell, 1, b)
  claim has_lead(ray.to_leave(cell, 1, a), ray.to_leave(cell, 1, b), ray.travel[a], ray.travel[b])
    == (ray.enters_first(cell, 1, a, b) and ray.enters_first(cell, 1, b, a))
}
