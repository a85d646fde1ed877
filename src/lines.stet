// Finds all the slots of a node that a ray may pass through, with two table lookups.
//
// The ray's major axis is the one that it goes furthest along. Seen along either other axis, it's a
// line across the node's 4 x 4 slots, which is known by its slope and by how far it is from the
// node's middle. The masks have every slot that the ray passes through, and a few that it only
// passes near, so the cells that they find still have to be checked.

import ./crossing { Travel }
import ./space { Axis, Point, block_size, unit_bits }
import ./window { LowLevel, Spot, field_bits }
import ./masks

// A slope is rounded to this many bits after the point, which moves a line by less than a 24th of a
// cell in `max_chunk_steps`. The table allows a 16th.
const slope_bits = 16
pub const max_chunk_steps = 128

type Slope = Int where -(1 << slope_bits) <= it <= 1 << slope_bits

// The table has rows for slopes from -1 to 1, in steps of an eighth.
const row_bits = 3
const rows_per_view = (2 << row_bits) + 1

// A row's columns are for heights from 0 to 8 slots. A line that's more than 4 from a node's middle
// misses it, so heights are only kept modulo 8.
const column_bits = 6

type Row = Int where 0 <= it < 6 * rows_per_view

const slots_near_line: [[u64; 1 << column_bits]; 6 * rows_per_view] = all_slots_near_lines()

// A ray as it's seen along one axis. A spot times `factor`, plus the level's base, is how far the
// middle of the node at that spot is above the line, where 2^64 is 32 cells.
type View { factor: u64, base: [u64; 2], row: Row, minor: Axis, slope: Slope }

pub type Line { major: Axis, views: [View; 2] }

// `start` is the spot of the cell that holds `from`.
pub inline fn Line.new(from: Point, travel: Travel, start: Spot) -> Line {
  (x, y, z) = (travel[0].abs(), travel[1].abs(), travel[2].abs())
  major: Axis = if z > max(x, y) { 2 } else { Int(y > x) }

  inset = [from.x & (block_size - 1), from.y & (block_size - 1), from.z & (block_size - 1)]
  scale = (1 << (slope_bits + 31)) / max(max(x, y), max(z, 1)) * ((travel[major] >> 63) | 1)
  var line = Line {
    major,
    views: [View { factor: 0, base: [0; 2], row: 0, minor: 0, slope: 0 }; 2],
  }

  for side in 0..2 {
    minor = minor_axis[major][side]
    slope: Slope = (travel[minor] * scale + (1 << 30)) >> 31
    factor = (weights[minor] <<% slope_bits) -% (weights[major] *% u64.wrap(slope))
    height = (inset[minor] << slope_bits) - slope * inset[major]
    base = 0 -% (start *% factor) -% (u64.wrap(height) <<% (43 - unit_bits))
    to_middle = u64.wrap((1 << slope_bits) - slope) <<% 44
    line.views[side] = View {
      factor,
      minor,
      slope,
      base: [base +% to_middle, base +% (to_middle <<% 2)],
      row: (2 * major + side) * rows_per_view
        + ((slope + (1 << slope_bits)) >> (slope_bits - row_bits)),
    }
  }

  line
}

const minor_axis: [[Axis; 2]; 3] = [[1, 2], [0, 2], [0, 1]]

// Multiplying by one of these moves that axis's field to the top 21 bits of a word.
const weights: [u64; 3] = [1 << (1 + 2 * field_bits), 1 << (1 + field_bits), 1 << 1]

// The slots that the line may pass through, in the node whose lowest cell is at `corner`.
pub inline fn Line.slots(self, corner: Spot, level: LowLevel) -> u64 {
  var slots = u64.max_value()
  for view in @views {
    slots &= view.slots(corner *% view.factor +% view.base[level], level)
  }

  slots
}

inline fn View.slots(self, height: u64, level: LowLevel) -> u64 {
  slots_near_line[@row][(height <<% (2 - 2 * level)) >> (64 - column_bits)]
}

// The path of a box. In each view it lies between `line` and another that's `thickness` below it.
// Lines that are a slot apart meet every slot between them, and `counts` says how many more that
// takes at each level.
pub type Band { line: Line, thickness: [u64; 2], counts: [Int; 2] }

// The box has to be less than 16 cells wide.
pub inline fn Band.new(low: Point, size: Travel, travel: Travel, start: Spot) -> Band {
  var line = Line(low, travel, start), thickness = [u64(0); 2]
  for side in 0..2 {
    edit view = line.views[side]
    (up, along) = (size[view.minor] << slope_bits, view.slope * size[line.major])
    rise = u64(up + max(-along, 0)) <<% (43 - unit_bits)
    view.base = [view.base[0] -% rise, view.base[1] -% rise]
    thickness[side] = u64(up + along.abs()) <<% (43 - unit_bits)
  }

  most = max(thickness[0], thickness[1])
  Band { line, thickness, counts: [Int(most >> 59), Int(most >> 61)] }
}

// The slots that the box may pass through, in the node whose lowest cell is at `corner`.
pub inline fn Band.slots(self, corner: Spot, level: LowLevel) -> u64 {
  var slots = u64.max_value()
  for side in 0..2 {
    view = @line.views[side]
    height = corner *% view.factor +% view.base[level]
    var near = view.slots(height, level) | view.slots(height +% @thickness[side], level)
    for n in 1..=@counts[level] {
      near |= view.slots(height +% min(u64(n) <<% (59 + 2 * level), @thickness[side]), level)
    }

    slots &= near
  }

  slots
}

fn all_slots_near_lines() -> [[u64; 1 << column_bits]; 6 * rows_per_view] {
  var all = [[u64(0); 1 << column_bits]; 6 * rows_per_view]
  for view in 0..6 {
    (major, minor) = (view / 2, minor_axis[view / 2][view % 2])
    for square in 0..16 {
      var low: [masks.Digit; 3] = [0; 3], high: [masks.Digit; 3] = [3; 3]
      (low[major], high[major], low[minor], high[minor]) =
        (square & 3, square & 3, square >> 2, square >> 2)
      slots = masks.slots_between(low, high)
      for row in 0..rows_per_view {
        (least, most) = heights_that_meet(square & 3, square >> 2, row - (1 << row_bits))
        for column in (least >> (9 - column_bits))..=(most >> (9 - column_bits)) {
          all[view * rows_per_view + row][column & ((1 << column_bits) - 1)] |= slots
        }
      }
    }
  }

  all
}

// How far a node's middle can be above a line that touches one of its slots, in 64ths of a slot, if
// the line's slope is from `step` to `step + 1` of the table's steps.
fn heights_that_meet(along: Int, up: Int, step: Int) -> (Int, Int) {
  var least = Int.max_value(), most = Int.min_value()
  for slope in [step << (6 - row_bits), (step + 1) << (6 - row_bits)] {
    for corner in 0..4 {
      height = slope * (along + (corner & 1) - 2) - 64 * (up + (corner >> 1) - 2)
      (least, most) = (min(least, height), max(most, height))
    }
  }

  (least - 4, most + 3)
}
