// Why the rounded masks never leave out a slot.

part of lines

const one = 1 << slope_bits

// How far a node can be from a line's start, in cells on each axis.
pub const max_reach = 16 * (max_chunk_steps + 2)

pub spec fn Line.follows(self, from: Point, travel: Travel, start: Spot) -> Bool {
  opaque

  @views[0].follows(from, travel, start, @major, 0, 0)
    and @views[1].follows(from, travel, start, @major, 1, 0)
}

// The axis that's up in one of the two views.
spec fn up_axis(major: Axis, side: Int) -> Axis {
  if side == 0 {
    if major == 0 { 1 } else { 0 }
  } else {
    if major == 2 { 1 } else { 2 }
  }
}

spec fn weight_of(axis: Axis) -> u64 {
  if axis == 0 { 1 << 43 } else if axis == 1 { 1 << 22 } else { 2 }
}

// What a length of 1, in units times 2^slope_bits, adds to a height.
spec fn per_unit(level: LowLevel) -> Int {
  if level == 0 { 1 << 33 } else { 1 << 31 }
}

// The slope is within one of its steps of rise / run.
spec fn is_slope(slope: Int, run: Int, rise: Int) -> Bool {
  opaque

  claim if result { -one <= slope <= one }

  length = max(run, -run)
  -one <= slope <= one
    and -length <= slope * run - rise * one <= length
    and (run != 0 or slope == 0)
}

spec fn rounded_slope(rise: Int, scale: Int) -> Int { (rise * scale + (1 << 30)) >> 31 }

// The view is of the line through `from`, raised by `lift`.
spec fn View.follows(
  self,
  from: Point,
  travel: Travel,
  start: Spot,
  major: Axis,
  side: Int,
  lift: Int,
) -> Bool {
  up = up_axis(major, side)
  inset = (from.axes()[up] & 1023) * one - @slope * (from.axes()[major] & 1023) + lift
  is_slope(@slope, travel[major], travel[up])
    and @row == (2 * major + side) * rows_per_view + ((@slope + one) >> (slope_bits - row_bits))
    and @factor[0] == u64.wrap(weight_of(up) * one - weight_of(major) * @slope)
    and @factor[1] == u64.wrap(weight_of(up) * (one / 4) - weight_of(major) * (@slope >> 2))
    and @base[0] == u64.wrap(((one - @slope) << 44) - start * @factor[0] - inset * per_unit(0))
    and @base[1] == u64.wrap(((one - @slope) << 44) - start * @factor[1] - inset * per_unit(1))
}

proof fn slope_is_close(run: Int, rise: Int, scale: Int) {
  spec length = max(run, -run)

  require -length <= rise <= length <= 1 << 30
  require scale == (1 << (slope_bits + 31)) / max(length, 1) * (if run < 0 { -1 } else { 1 })

  spec slope = rounded_slope(rise, scale)
  claim is_slope(slope, run, rise)

  if run != 0 {
    spec lost = (1 << 49) - scale * run
    prove 0 <= lost < length
    prove -(1 << 49) <= rise * scale <= 1 << 49
    prove -length * (1 << 30) <= rise * lost <= length * (1 << 30)
  }
}

// How far a point is above a view's line, in units times 2^slope_bits. It's `along` and `up` units
// from the line's start.
spec fn over(slope: Int, lift: Int, along: Int, up: Int) -> Int { up * one - slope * along - lift }

// The most that rounding a slope moves a line within reach, in the same measure.
const drift = (max_reach + 32) * block_size

// The most that packing the coordinates into one word changes a height.
spec fn spill(level: LowLevel) -> Int {
  if level == 0 { (max_reach + 1) << 41 } else { 7 * ((max_reach + 1) << 40) }
}

// A height is about that of a point `above` the line.
spec fn is_height(height: u64, above: Int, level: LowLevel) -> Bool {
  opaque

  u64.wrap(height - above * per_unit(level) + spill(level)) <= 2 * spill(level)
}

spec fn slot_units(level: LowLevel) -> Int {
  if level == 0 { block_size } else { 4 * block_size }
}

// What the fields below an axis's leave, when a spot is multiplied by that axis's weight, and what
// those above it lose.
spec fn below(x: Int, y: Int, axis: Axis) -> Int {
  if axis == 0 { 0 } else if axis == 1 { x << 22 } else { 2 * x + (y << 22) }
}

spec fn beyond(y: Int, z: Int, axis: Axis) -> Int {
  if axis == 0 { y + (z << 21) } else if axis == 1 { z } else { 0 }
}

pub spec fn is_in_reach(from: Point, node: [Int; 3]) -> Bool {
  -max_reach <= node[0] - (from.x >> unit_bits) <= max_reach
    and -max_reach <= node[1] - (from.y >> unit_bits) <= max_reach
    and -max_reach <= node[2] - (from.z >> unit_bits) <= max_reach
}

// The spot of a node's lowest cell, given that of the cell that holds `from`.
pub spec fn spot_from(from: Point, start: Spot, node: [Int; 3]) -> Spot {
  start +% packed(
    node[0] - (from.x >> unit_bits),
    node[1] - (from.y >> unit_bits),
    node[2] - (from.z >> unit_bits),
  )
}

// How far a cell's low side is from a point.
spec fn offset(from: Point, cell: [Int; 3], axis: Axis) -> Int {
  cell[axis] * block_size - from.axes()[axis]
}

proof fn height_is_close(
  view: View,
  from: Point,
  travel: Travel,
  start: Spot,
  major: Axis,
  side: Side,
  lift: Int,
  node: [Int; 3],
  level: LowLevel,
) {
  require view.follows(from, travel, start, major, side, lift), is_in_reach(from, node)

  spec up = up_axis(major, side)
  spec half = 2 * slot_units(level)
  claim is_height(
    view.height(spot_from(from, start, node), level),
    over(view.slope, lift, offset(from, node, major) + half, offset(from, node, up) + half),
    level,
  )

  spec (x, y, z) = (
    node[0] - (from.x >> unit_bits),
    node[1] - (from.y >> unit_bits),
    node[2] - (from.z >> unit_bits),
  )
  spec (along, high) = ([x, y, z][major], [x, y, z][up])
  spec (in_along, in_up) = (from.axes()[major] & 1023, from.axes()[up] & 1023)
  spec whole = x + (y << 21) + (z << 42)
  prove offset(from, node, major) == along * block_size - in_along
  prove offset(from, node, up) == high * block_size - in_up
  weight_moves_field(x, y, z, major)
  weight_moves_field(x, y, z, up)
  spec (unit, slope) = if level == 0 { (one, view.slope) } else { (one / 4, view.slope >> 2) }
  spec factor = weight_of(up) * unit - weight_of(major) * slope
  spec rest =
    ((one - view.slope) << 44) - (in_up * one - view.slope * in_along + lift) * per_unit(level)
  prove view.factor[level] == u64.wrap(factor)
  start_cancels(start, whole, factor, rest)
  spec kept = ((high << 43) + below(x, y, up)) * unit - ((along << 43) + below(x, y, major)) * slope
  spec lost = beyond(y, z, up) * unit - beyond(y, z, major) * slope
  prove whole * factor == kept + (lost << 64)
  spec above =
    over(view.slope, lift, offset(from, node, major) + half, offset(from, node, up) + half)
  spill_is_small(view.slope, along, below(x, y, major), below(x, y, up), level)
  prove -spill(level) <= kept + rest - above * per_unit(level) <= spill(level)
}

proof fn weight_moves_field(x: Int, y: Int, z: Int, axis: Axis) {
  require -max_reach <= x <= max_reach, -max_reach <= y <= max_reach
  claim (x + (y << 21) + (z << 42)) * weight_of(axis)
    == ([x, y, z][axis] << 43) + below(x, y, axis) + (beyond(y, z, axis) << 64)
  claim -((max_reach + 1) << 22) <= below(x, y, axis) <= (max_reach + 1) << 22
}

proof fn start_cancels(start: u64, whole: Int, factor: Int, rest: Int) {
  spec word = u64.wrap(factor)
  claim (start +% u64.wrap(whole)) *% word +% u64.wrap(rest - start * word)
    == u64.wrap(whole * factor + rest)
}

proof fn spill_is_small(
  slope: Slope,
  along: Int,
  below_along: Int,
  below_up: Int,
  level: LowLevel,
) {
  spec most = (max_reach + 1) << 22

  require -max_reach <= along <= max_reach, -most <= below_along <= most, -most <= below_up <= most

  claim if level == 0 {
    -spill(0) <= below_up * one - below_along * slope <= spill(0)
  }

  claim if level == 1 {
    -spill(1)
      <= below_up * (one / 4)
        - below_along * (slope >> 2)
        + (along << 41) * (slope - 4 * (slope >> 2))
      <= spill(1)
  }
}

// The prover runs this on each row of the table.
fn has_every_slot(
  row: [u64; 1 << column_bits],
  major: Axis,
  side: Side,
  steepness: Steepness,
) -> Bool {
  every slot in 0..64 { covers(row, major, side, steepness, slot) }
}

proof fn table_is_complete(major: Axis, side: Side, steepness: Steepness) {
  claim has_every_slot(
    slots_near_line[(2 * major + side) * rows_per_view + steepness],
    major,
    side,
    steepness,
  )

  if major == 0 and side == 0 {
    prove has_every_slot(slots_near_line[0 * rows_per_view + steepness], 0, 0, steepness) by {
      cases steepness
    }
  }

  if major == 0 and side == 1 {
    prove has_every_slot(slots_near_line[1 * rows_per_view + steepness], 0, 1, steepness) by {
      cases steepness
    }
  }

  if major == 1 and side == 0 {
    prove has_every_slot(slots_near_line[2 * rows_per_view + steepness], 1, 0, steepness) by {
      cases steepness
    }
  }

  if major == 1 and side == 1 {
    prove has_every_slot(slots_near_line[3 * rows_per_view + steepness], 1, 1, steepness) by {
      cases steepness
    }
  }

  if major == 2 and side == 0 {
    prove has_every_slot(slots_near_line[4 * rows_per_view + steepness], 2, 0, steepness) by {
      cases steepness
    }
  }

  if major == 2 and side == 1 {
    prove has_every_slot(slots_near_line[5 * rows_per_view + steepness], 2, 1, steepness) by {
      cases steepness
    }
  }
}

// Whether a slot is in each column of a row that has any height from `least - 1` to `most`.
fn covers(
  row: [u64; 1 << column_bits],
  major: Axis,
  side: Side,
  steepness: Steepness,
  slot: Slot,
) -> Bool {
  up = split(major, 0, 1, 2).1[side]
  (least, most) = limits_of((slot >> (2 * major)) & 3, (slot >> (2 * up)) & 3, steepness)
  every column in (least - 1) >> 3..(most >> 3) + 1 { ((row[column & 63] >> slot) & 1) == 1 }
}

type Steepness = Int where 0 <= it < rows_per_view

// The least and the most that a node's middle is above a line through a corner of a slot, in 64ths.
fn limits_of(along: masks.Digit, up: masks.Digit, steepness: Steepness) -> (Int, Int) {
  (low, high) = (4 * (steepness - 16), 4 * (steepness - 15))
  (a, b, c, d) = (low * (along - 2), low * (along - 1), high * (along - 2), high * (along - 1))
  (min(min(a, b), min(c, d)) - 64 * (up - 1), max(max(a, b), max(c, d)) - 64 * (up - 2))
}

// The least and the most that a slot is above a line, if its node's middle is `above` it.
spec fn lowest(above: Int, slope: Int, along: Int, up: Int, level: LowLevel) -> Int {
  above + ((up - 2) * one - slope * (along - 2) - max(slope, 0)) * slot_units(level)
}

spec fn highest(above: Int, slope: Int, along: Int, up: Int, level: LowLevel) -> Int {
  above + ((up - 1) * one - slope * (along - 2) - min(slope, 0)) * slot_units(level)
}

// The table has each slot that a line passes within `drift` of.
proof fn table_has_slot(
  view: View,
  major: Axis,
  side: Side,
  height: u64,
  above: Int,
  level: LowLevel,
  slot: Slot,
) {
  spec (along, up) = (digit_of(slot, major), digit_of(slot, up_axis(major, side)))
  spec steepness = (view.slope + one) >> (slope_bits - row_bits)

  require view.row == (2 * major + side) * rows_per_view + steepness,
    is_height(height, above, level)
  require lowest(above, view.slope, along, up, level) <= drift,
    highest(above, view.slope, along, up, level) >= -drift

  claim has_bit(view.slots(height), slot)

  spec exact = above * per_unit(level)
    + u64.wrap(height - above * per_unit(level) + spill(level))
    - spill(level)
  limits_hold(view.slope, along, up, above, exact, level)
  prove up == (slot >> (2 * up_axis(major, side))) & 3

  table_is_complete(major, side, steepness)
  prove covers(slots_near_line[view.row], major, side, steepness, slot)
  prove ((slots_near_line[view.row][(exact >> 58) & 63] >> slot) & 1) == 1
}

proof fn limits_hold(
  slope: Slope,
  along: masks.Digit,
  up: masks.Digit,
  above: Int,
  exact: Int,
  level: LowLevel,
) {
  require lowest(above, slope, along, up, level) <= drift,
    highest(above, slope, along, up, level) >= -drift
  require -spill(level) <= exact - above * per_unit(level) <= spill(level)

  spec limits = limits_of(along, up, (slope + one) >> (slope_bits - row_bits))
  claim limits.0 - 1 <= exact >> 55 <= limits.1
}

// Whether the line through the origin with this run and rise touches a rectangle.
spec fn touches(run: Int, rise: Int, left: Int, right: Int, bottom: Int, top: Int) -> Bool {
  opaque

  if run == 0 { return bottom <= 0 <= top }
  (ahead, up) = if run > 0 { (run, rise) } else { (-run, -rise) }
  bottom * ahead <= max(left * up, right * up) and top * ahead >= min(left * up, right * up)
}

// A line with the rounded slope comes within `drift` of it.
proof fn rounded_line_is_near(
  slope: Int,
  run: Int,
  rise: Int,
  left: Int,
  right: Int,
  bottom: Int,
  top: Int,
) {
  require is_slope(slope, run, rise), touches(run, rise, left, right, bottom, top)
  require -drift <= left <= right <= drift
  claim bottom * one <= max(slope * left, slope * right) + drift
  claim top * one >= min(slope * left, slope * right) - drift

  if run != 0 {
    spec (ahead, up) = if run > 0 { (run, rise) } else { (-run, -rise) }
    point_is_near(slope, ahead, up, left, bottom)
    point_is_near(slope, ahead, up, right, bottom)
    point_is_near(slope, ahead, up, left, top)
    point_is_near(slope, ahead, up, right, top)
  }
}

proof fn point_is_near(slope: Int, run: Int, rise: Int, along: Int, up: Int) {
  require run > 0, -run <= slope * run - rise * one <= run, -drift <= along <= drift
  claim if up * run <= along * rise { up * one <= slope * along + drift }
  claim if up * run >= along * rise { up * one >= slope * along - drift }

  prove -drift * run <= (slope * run - rise * one) * along <= drift * run
}

// The least and the most that a cell is above a line.
spec fn cell_low(slope: Int, left: Int, bottom: Int) -> Int {
  over(slope, 0, left, bottom) - max(slope, 0) * block_size
}

spec fn cell_high(slope: Int, left: Int, bottom: Int) -> Int {
  over(slope, 0, left, bottom + block_size) - min(slope, 0) * block_size
}

// The middle of a node's height above a view's line.
spec fn middle_over(
  view: View,
  from: Point,
  major: Axis,
  side: Side,
  lift: Int,
  node: [Int; 3],
  level: LowLevel,
) -> Int {
  half = 2 * slot_units(level)
  over(
    view.slope,
    lift,
    offset(from, node, major) + half,
    offset(from, node, up_axis(major, side)) + half,
  )
}

// A cell's slot reaches at least as low and as high as the cell.
proof fn slot_holds_cell(
  view: View,
  from: Point,
  major: Axis,
  side: Side,
  lift: Int,
  cell: [Int; 3],
  node: [Int; 3],
  level: LowLevel,
) {
  require is_in_node(cell, node, level), is_in_reach(from, node)

  spec up = up_axis(major, side)
  spec (left, bottom) = (offset(from, cell, major), offset(from, cell, up))
  spec (i, j) = (digit_of(slot_in(cell, level), major), digit_of(slot_in(cell, level), up))
  spec above = middle_over(view, from, major, side, lift, node, level)
  claim lowest(above, view.slope, i, j, level) <= cell_low(view.slope, left, bottom) - lift
  claim highest(above, view.slope, i, j, level) >= cell_high(view.slope, left, bottom) - lift
  claim -drift + 8 * block_size <= left <= drift - block_size

  spec width = slot_units(level)
  spec (x, y) =
    (left - offset(from, node, major) - i * width, bottom - offset(from, node, up) - j * width)
  prove 0 <= x <= width - block_size

  prove 0 <= y <= width - block_size
}

proof fn ray_touches_cell(ray: Ray, cell: [Int; 3], a: Axis, u: Axis) {
  require ray.meets(cell, 1), a != u, if ray.travel[a] == 0 { ray.travel[u] == 0 }

  spec (left, bottom) = (offset(ray.from, cell, a), offset(ray.from, cell, u))
  claim touches(ray.travel[a], ray.travel[u], left, left + block_size, bottom, bottom + block_size)

  prove ray.enters_first(cell, 1, a, u) and ray.enters_first(cell, 1, u, a) by {
    unfold ray.is_abreast(cell, 1)
  }
}

proof fn view_has_cell(
  view: View,
  ray: Ray,
  start: Spot,
  major: Axis,
  side: Side,
  cell: [Int; 3],
  node: [Int; 3],
  level: LowLevel,
) {
  require view.follows(ray.from, ray.travel, start, major, side, 0), is_in_reach(ray.from, node)
  require is_in_node(cell, node, level), ray.meets(cell, 1)

  spec height = view.height(spot_from(ray.from, start, node), level)
  claim has_bit(view.slots(height), slot_in(cell, level))

  spec up = up_axis(major, side)
  spec (left, bottom) = (offset(ray.from, cell, major), offset(ray.from, cell, up))

  ray_touches_cell(ray, cell, major, up)
  slot_holds_cell(view, ray.from, major, side, 0, cell, node, level)
  rounded_line_is_near(
    view.slope,
    ray.travel[major],
    ray.travel[up],
    left,
    left + block_size,
    bottom,
    bottom + block_size,
  )
  height_is_close(view, ray.from, ray.travel, start, major, side, 0, node, level)
  table_has_slot(
    view,
    major,
    side,
    height,
    middle_over(view, ray.from, major, side, 0, node, level),
    level,
    slot_in(cell, level),
  )
}

// A line's mask for a leaf or a chunk has the slot of every cell in it that the ray passes through.
pub proof fn line_has_cell(
  line: Line,
  ray: Ray,
  start: Spot,
  cell: [Int; 3],
  node: [Int; 3],
  level: LowLevel,
) {
  require line.follows(ray.from, ray.travel, start), is_in_reach(ray.from, node)
  require is_in_node(cell, node, level), ray.meets(cell, 1)
  claim has_bit(line.slots(spot_from(ray.from, start, node), level), slot_in(cell, level))

  view_has_cell(line.views[0], ray, start, line.major, 0, cell, node, level)
  view_has_cell(line.views[1], ray, start, line.major, 1, cell, node, level)
}
