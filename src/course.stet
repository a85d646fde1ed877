// Steps a ray through the window's cells or its chunks, exactly and without branches.

import ./crossing { Speed, Travel }
import ./space { Axis, Point, block_size, unit_bits }
import ./window { Spot, field_bits, field_of }

// How far a ray has to go along one axis to leave its first cell or chunk.
type Gap = Int where 0 < it <= 16 * block_size

// The cell that a ray is in just after it starts. Given its ends the other way around, it's the
// cell that it's in just before it ends.
pub inline fn first_cell(from: Point, to: Point) -> [Int; 3] {
  [
    (from.x - Int(to.x < from.x)) >> unit_bits,
    (from.y - Int(to.y < from.y)) >> unit_bits,
    (from.z - Int(to.z < from.z)) >> unit_bits,
  ]
}

// Each lag compares the next planes on two axes, and is negative if the first axis's is crossed
// first. It's divided by the distance between planes, which keeps its sign, so that a step along
// one axis adds just the other's speed.
pub type Course {
  pub readonly spot: Spot,
  pub readonly xy: Int,
  pub readonly xz: Int,
  pub readonly yz: Int,
  pub readonly speed: [Speed; 3],
  steps: [u64; 3],
}

// Starts at `first`, to step between cubes that are 2^bits cells wide.
pub inline fn Course.new(from: Point, travel: Travel, first: Spot, bits: Bits) -> Course {
  var speed: [Speed; 3] = [0; 3], gap: [Gap; 3] = [1; 3], steps = [u64(0); 3]
  for axis in 0..3 {
    sign = travel[axis] >> 63
    speed[axis] = travel[axis].abs()
    start = (from.axes()[axis] ^ sign) - sign
    gap[axis] = (block_size << bits) - (start & ((block_size << bits) - 1))
    steps[axis] = u64.wrap(sign | 1) <<% (field_bits * axis + bits)
  }

  Course {
    spot: first & ~(((u64(1) << bits) - 1) * window.every_field),
    xy: lag(gap[0], gap[1], travel[0], travel[1]) >> (unit_bits + bits),
    xz: lag(gap[0], gap[2], travel[0], travel[2]) >> (unit_bits + bits),
    yz: lag(gap[1], gap[2], travel[1], travel[2]) >> (unit_bits + bits),
    speed,
    steps,
  }
}

type Bits = Int where 0 <= it <= 4

// The earlier axis wins a tie if it's rising, as `wins_tie` says. One that's still never ties, but
// `passes` needs the same 1 taken off, for a ray that runs along a plane.
inline fn lag(gap: Gap, later_gap: Gap, travel: crossing.Offset, later: crossing.Offset) -> Int {
  gap * later.abs() - later_gap * travel.abs() - Int((travel >= 0) & (later != 0))
}

// Crosses the next plane.
pub inline fn Course.step(edit self) {
  // One of these is all ones, and the others are 0. A branch here would often be mispredicted.
  on_x = (@xy & @xz) >> 63
  on_y = (~@xy & @yz) >> 63
  on_z = ~(on_x | on_y)
  @xy += (@speed[1] & on_x) - (@speed[0] & on_y)
  @xz += (@speed[2] & on_x) - (@speed[0] & on_z)
  @yz += (@speed[2] & on_y) - (@speed[1] & on_z)
  @spot +%= (@steps[0] & u64.wrap(on_x))
    | (@steps[1] & u64.wrap(on_y))
    | (@steps[2] & u64.wrap(on_z))
}

// Whether a course through cells comes to this one, which has to be between its first and last on
// every axis. It does if it has come in along each axis before it goes out along any other.
pub inline fn Course.passes(self, spot: Spot) -> Bool {
  var gone = [0; 3]
  for axis in 0..3 {
    gone[axis] = (field_of(spot, axis) - field_of(@spot, axis)).abs()
  }

  @is_abreast(@xy, gone, 0, 1) & @is_abreast(@xz, gone, 0, 2) & @is_abreast(@yz, gone, 1, 2)
}

inline fn Course.is_abreast(self, first_lag: Int, gone: [Int; 3], a: Axis, b: Axis) -> Bool {
  lag = first_lag + gone[a] * @speed[b] - gone[b] * @speed[a]
  (lag + @speed[a] >= 0) & (lag + @speed[a] < max(@speed[a] + @speed[b], 1))
}
