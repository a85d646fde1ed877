// Finds all the slots of a node that a ray may pass through, with two table lookups.
//
// The ray's major axis is the one that it goes furthest along. Seen along either other axis, it's a
// line across the node's 4 x 4 slots, which is known by its slope and by how far it is from the
// node's middle. The masks have every slot that the ray passes through, and a few that it only
// passes near, so the cells that they find still have to be checked.

part proofs/lines, proofs/bands

import ./crossing { Travel }
import ./moves { Time, move_of }
import ./path { Ray }
import ./space { Axis, Hitbox, Point, block_size, unit_bits }
import ./spots { LowLevel, Spot, field_bits, packed }
import ./window { is_in_node, slot_in }
import ./tree { Slot }
import ./masks { digit_of }

// A slope is rounded to this many bits after the point, and 2 fewer for chunks. In
// `max_chunk_steps` that moves a line by less than the 64th of a slot that the table allows, as
// `line_has_cell` proves.
const slope_bits = 18
pub const max_chunk_steps = 128

type Slope = Int where -(1 << slope_bits) <= it <= 1 << slope_bits

// The table has rows for slopes from -1 to 1, in steps of a 16th.
const row_bits = 4
const rows_per_view = (2 << row_bits) + 1

// A row's columns are for heights from 0 to 8 slots. A line that's more than 4 from a node's middle
// misses it, so heights are only kept modulo 8.
const column_bits = 6

// Which of a line's two views it is.
type Side = Int where 0 <= it < 2

type Scale = Int where -(1 << (slope_bits + 31)) <= it <= 1 << (slope_bits + 31)

type Row = Int where 0 <= it < 6 * rows_per_view

const slots_near_line: [[u64; 1 << column_bits]; 6 * rows_per_view] = all_slots_near_lines()

// A ray as it's seen along one axis. For each level, a spot times `factor`, plus `base`, is how far
// the middle of the node at that spot is above the line, where 2^64 is 8 slots.
type View { factor: [u64; 2], base: [u64; 2], row: Row, slope: Slope }

pub type Line { major: Axis, views: [View; 2] }

// `start` is the spot of the cell that holds `from`.
pub inline fn Line.new(from: Point, travel: Travel, start: Spot) -> Line {
  claim result.follows(from, travel, start)

  (x, y, z) = (travel[0].abs(), travel[1].abs(), travel[2].abs())
  major: Axis = max(2 * Int(z > max(x, y)), Int(y > x))
  run = split(major, travel[0], travel[1], travel[2]).0
  scale = (1 << (slope_bits + 31)) / max(run.abs(), 1) * ((run >> 63) | 1)
  proof { slope_is_close(run, travel[up_axis(major, 0)], scale) }

  Line {
    major,
    views: [View(from, travel, start, major, 0, scale), View(from, travel, start, major, 1, scale)],
  }
}

// Multiplying by `scale` divides by the run along the major axis.
inline fn View.new(
  from: Point,
  travel: Travel,
  start: Spot,
  major: Axis,
  side: Side,
  scale: Scale,
) -> View {
  spec rise = travel[up_axis(major, side)]
  proved require is_slope(rounded_slope(rise, scale), travel[major], rise)
  claim result.follows(from, travel, start, major, side, 0)

  rises = split(major, travel[0], travel[1], travel[2]).1
  (start_along, start_up) = split(major, from.x, from.y, from.z)

  // Multiplying a spot by one of these moves that axis's field to the top 21 bits.
  (weight_along, weight_up) = split(major, u64(2) << (2 * field_bits), u64(2) << field_bits, u64(2))

  slope: Slope = (rises[side] * scale + (1 << 30)) >> 31
  steepness = (slope + (1 << slope_bits)) >> (slope_bits - row_bits)
  row = (2 * major + side) * rows_per_view + steepness

  // `inset` is how far the line is above the corner of its first cell, and `to_middle` is how much
  // further above the line a node's middle is than its corner.
  in_cell = block_size - 1
  inset = ((start_up[side] & in_cell) << slope_bits) - slope * (start_along & in_cell)
  to_middle = u64.wrap((1 << slope_bits) - slope) <<% 44
  factor = [
    factor_of(weight_along, weight_up[side], slope, 0),
    factor_of(weight_along, weight_up[side], slope, 1),
  ]
  base = [
    base_of(to_middle, start, factor[0], inset, 0),
    base_of(to_middle, start, factor[1], inset, 1),
  ]

  View { factor, base, row, slope }
}

inline fn factor_of(weight_along: u64, weight_up: u64, slope: Slope, level: LowLevel) -> u64 {
  claim result == u64.wrap(weight_up * (one >> (2 * level)) - weight_along * (slope >> (2 * level)))

  (weight_up <<% (slope_bits - 2 * level)) -% (weight_along *% u64.wrap(slope >> (2 * level)))
}

inline fn base_of(to_middle: u64, start: Spot, factor: u64, inset: Int, level: LowLevel) -> u64 {
  claim result == u64.wrap(to_middle - start * factor - inset * per_unit(level))

  to_middle -% (start *% factor) -% height_of(inset, level)
}

// Converts a length from units times 2^slope_bits.
inline fn height_of(length: Int, level: LowLevel) -> u64 {
  claim result == u64.wrap(length * per_unit(level))

  u64.wrap(length) <<% (43 - unit_bits - 2 * level)
}

// The value for the major axis, and those for the other two. It takes no array, since indexing one
// would put it in memory.
inline fn split<T: Plain>(major: Axis, x: T, y: T, z: T) -> (T, [T; 2]) {
  x_or_y = if major == 0 { x } else { y }
  (
    if major == 2 { z } else { x_or_y },
    [if major == 0 { y } else { x }, if major == 2 { y } else { z }],
  )
}

// The slots that the line may pass through, in the node whose lowest cell is at `corner`.
pub inline fn Line.slots(self, corner: Spot, level: LowLevel) -> u64 {
  @views[0].slots(@views[0].height(corner, level))
    & @views[1].slots(@views[1].height(corner, level))
}

inline fn View.height(self, corner: Spot, level: LowLevel) -> u64 {
  corner *% @factor[level] +% @base[level]
}

inline fn View.slots(self, height: u64) -> u64 {
  slots_near_line[@row][height >> (64 - column_bits)]
}

// The path of a box. In each view it lies between `line` and another that's `thickness` below it.
// Lines that are a slot apart meet every slot between them, so a thick band takes several.
pub type Band { line: Line, thickness: [Thickness; 2] }

// In units times 2^slope_bits.
type Thickness = Int where 0 <= it < 1 << 32

// How wide a box is on one axis. It has to be less than 8 cells.
pub type Width = Int where 0 <= it < 8 * block_size

pub inline fn Band.new(low: Point, size: [Width; 3], travel: Travel, start: Spot) -> Band {
  claim result.follows(low, size, travel, start)

  line = Line(low, travel, start)
  (length, widths) = split(line.major, size[0], size[1], size[2])
  (first, second) = (line.views[0], line.views[1])
  Band {
    line: Line {
      major: line.major,
      views: [first.raised(length, widths[0]), second.raised(length, widths[1])],
    },
    thickness: [first.thickness(length, widths[0]), second.thickness(length, widths[1])],
  }
}

// The view of the highest line along a box's path, given that of its low corner.
inline fn View.raised(self, length: Width, width: Width) -> View {
  lift = (width << slope_bits) + max(-@slope * length, 0)
  View { ..self, base: [@base[0] -% height_of(lift, 0), @base[1] -% height_of(lift, 1)] }
}

inline fn View.thickness(self, length: Width, width: Width) -> Thickness {
  (width << slope_bits) + (@slope * length).abs()
}

// The slots that the box may pass through, in the node whose lowest cell is at `corner`.
pub inline fn Band.slots(self, corner: Spot, level: LowLevel) -> u64 {
  claim result == @slots_in_view(0, corner, level) & @slots_in_view(1, corner, level)

  @line.views[0].slots_across(corner, @thickness[0], level)
    & @line.views[1].slots_across(corner, @thickness[1], level)
}

inline fn View.slots_across(self, corner: Spot, thickness: Thickness, level: LowLevel) -> u64 {
  claim result
    == @slots(@height(corner, level)) | @slots_below(@height(corner, level), thickness, level)

  slot_width = 1 << (slope_bits + unit_bits + 2 * level)
  prove slot_width == one * slot_units(level)
  height = @height(corner, level)
  var near = @slots(height), rest: Thickness = thickness
  loop {
    invariant near | @slots_below(height, rest, level)
      == @slots(height) | @slots_below(height, thickness, level)

    proof unfold @slots_below(height, rest, level)
    near |= @slots(height +% height_of(rest, level))
    if rest <= slot_width { return near }
    rest -= slot_width
  }
}

fn all_slots_near_lines() -> [[u64; 1 << column_bits]; 6 * rows_per_view] {
  var all = [[u64(0); 1 << column_bits]; 6 * rows_per_view]
  for view in 0..6 {
    (major, minor) = (view / 2, split(view / 2, 0, 1, 2).1[view % 2])
    for square in 0..16 {
      var low: [masks.Digit; 3] = [0; 3], high: [masks.Digit; 3] = [3; 3]
      (low[major], high[major], low[minor], high[minor]) =
        (square & 3, square & 3, square >> 2, square >> 2)
      slots = masks.slots_between(low, high)
      for row in 0..rows_per_view {
        (least, most) = heights_that_meet(square & 3, square >> 2, row - (1 << row_bits))
        for column in (least >> (9 - column_bits))..=(most >> (9 - column_bits)) {
          all[view * rows_per_view + row][column & ((1 << column_bits) - 1)] |= slots
        }
      }
    }
  }

  all
}

type SlopeStep = Int where -(1 << row_bits) <= it <= 1 << row_bits

// How far a node's middle can be above a line that touches one of its slots, in 64ths of a slot, if
// the line's slope is from `step` to `step + 1` of the table's steps.
fn heights_that_meet(along: masks.Digit, up: masks.Digit, step: SlopeStep) -> (Int, Int) {
  var least = Int.max_value(), most = Int.min_value()
  for slope in [step << (6 - row_bits), (step + 1) << (6 - row_bits)] {
    for corner in 0..4 {
      height = slope * (along + (corner & 1) - 2) - 64 * (up + (corner >> 1) - 2)
      (least, most) = (min(least, height), max(most, height))
    }
  }

  (least - 1, most)
}
