// Steps a ray through the window's cells or its chunks, exactly and without branches.

import ./crossing { Offset, Speed, Travel }
import ./space { Axis, Cell, Point, block_size, unit_bits }
import ./window { Spot, field_bits }

// How far a ray has to go along one axis to leave its first cell or chunk.
type Gap = Int where 0 < it <= 16 * block_size

// The cell that a ray is in just after it starts. Given its ends the other way around, it's the
// cell that it's in just before it ends.
pub inline fn first_cell(from: Point, to: Point) -> [Int; 3] {
  [
    (from.x - Int(to.x < from.x)) >> unit_bits,
    (from.y - Int(to.y < from.y)) >> unit_bits,
    (from.z - Int(to.z < from.z)) >> unit_bits,
  ]
}

// Each lag compares the next planes on two axes, and is negative if the first axis's is crossed
// first. It's divided by the distance between planes, which keeps its sign, so that a step along
// one axis adds just the other's speed.
pub type Course { pub readonly spot: Spot, xy: Int, xz: Int, yz: Int, steps: [Step; 3] }

// What a step along one axis adds to a Course.
data Step { spot: u64, xy: Offset, xz: Offset, yz: Offset }

// Starts at `first`, to step between cubes that are 2^bits cells wide.
pub inline fn Course.new(from: Point, travel: Travel, first: Spot, bits: Bits) -> Course {
  var speed: [Speed; 3] = [0; 3], gap: [Gap; 3] = [1; 3], steps = [u64(0); 3]
  for axis in 0..3 {
    sign = travel[axis] >> 63
    speed[axis] = travel[axis].abs()
    start = (from.axes()[axis] ^ sign) - sign
    gap[axis] = (block_size << bits) - (start & ((block_size << bits) - 1))
    steps[axis] = u64.wrap(sign | 1) <<% (field_bits * axis + bits)
  }

  Course {
    spot: first & ~(((u64(1) << bits) - 1) * window.every_field),
    xy: lag(gap[0], gap[1], travel[0], travel[1]) >> (unit_bits + bits),
    xz: lag(gap[0], gap[2], travel[0], travel[2]) >> (unit_bits + bits),
    yz: lag(gap[1], gap[2], travel[1], travel[2]) >> (unit_bits + bits),
    steps: [
      Step { spot: steps[0], xy: speed[1], xz: speed[2], yz: 0 },
      Step { spot: steps[1], xy: -speed[0], xz: 0, yz: speed[2] },
      Step { spot: steps[2], xy: 0, xz: -speed[0], yz: -speed[1] },
    ],
  }
}

type Bits = Int where 0 <= it <= 4

// The earlier axis wins a tie if it's rising, as `wins_tie` says. One that's still never ties, but
// `passes` needs the same 1 taken off, for a ray that runs along a plane.
inline fn lag(gap: Int, later_gap: Int, travel: Offset, later: Offset) -> Int {
  gap * later.abs() - later_gap * travel.abs() - Int((travel >= 0) & (later != 0))
}

// Crosses the next plane.
pub inline fn Course.step(edit self) {
  // A branch here would often be mispredicted.
  y_or_z: Axis = if @yz < 0 { 1 } else { 2 }
  step = @steps[if (@xy & @xz) < 0 { 0 } else { y_or_z }]
  @spot +%= step.spot
  @xy += step.xy
  @xz += step.xz
  @yz += step.yz
}

// Whether a ray passes through a cell that's between its first and last on every axis. It does if
// it has come in along each axis before it goes out along any other.
pub inline fn passes(from: Point, travel: Travel, cell: Cell) -> Bool {
  var to_leave = [0; 3]
  for axis in 0..3 {
    sign = travel[axis] >> 63
    to_low_side = cell.axes()[axis] * block_size - from.axes()[axis]
    to_leave[axis] = (to_low_side ^ sign) - sign + (block_size & ~sign)
  }

  is_abreast(to_leave[0], to_leave[1], travel[0], travel[1])
    & is_abreast(to_leave[0], to_leave[2], travel[0], travel[2])
    & is_abreast(to_leave[1], to_leave[2], travel[1], travel[2])
}

// The same for two axes. It's always so if either is still.
inline fn is_abreast(gap: Int, later_gap: Int, travel: Offset, later: Offset) -> Bool {
  lead = lag(gap, later_gap, travel, later) + block_size * travel.abs()
  (lead >= 0) & (lead < max(block_size * (travel.abs() + later.abs()), 1))
}
