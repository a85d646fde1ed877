// Why the masks for a box's path never leave out a slot either.

part of lines

pub spec fn Band.follows(self, low: Point, size: [Width; 3], travel: Travel, start: Spot) -> Bool {
  opaque

  @follows_in_view(low, size, travel, start, 0) and @follows_in_view(low, size, travel, start, 1)
}

spec fn Band.follows_in_view(
  self,
  low: Point,
  size: [Width; 3],
  travel: Travel,
  start: Spot,
  side: Side,
) -> Bool {
  view = @line.views[side]
  (up, along) = (size[up_axis(@line.major, side)] * one, view.slope * size[@line.major])
  view.follows(low, travel, start, @line.major, side, up + max(-along, 0))
    and @thickness[side] == up + max(along, -along)
}

spec fn Band.slots_in_view(self, side: Side, corner: Spot, level: LowLevel) -> u64 {
  view = @line.views[side]
  height = view.height(corner, level)
  view.slots(height) | view.slots_below(height, @thickness[side], level)
}

// The slots near the line that's `rest` below a view's, and near each that's a slot above that.
spec fn View.slots_below(self, height: u64, rest: Thickness, level: LowLevel) -> u64 {
  decreases rest

  near = @slots(height +% height_of(rest, level))
  step = one * slot_units(level)
  if rest <= step { near } else { near | @slots_below(height, rest - step, level) }
}

// Lines that are a slot apart meet every slot between them.
proof fn some_line_meets(
  view: View,
  major: Axis,
  side: Side,
  height: u64,
  above: Int,
  level: LowLevel,
  slot: Slot,
  rest: Thickness,
) {
  spec (along, up) = (digit_of(slot, major), digit_of(slot, up_axis(major, side)))
  spec (least, most) =
    (lowest(above, view.slope, along, up, level), highest(above, view.slope, along, up, level))

  require view.row
    == (2 * major + side) * rows_per_view + ((view.slope + one) >> (slope_bits - row_bits))
  require is_height(height, above, level), most < -drift, most + rest >= -drift
  decreases rest

  claim has_bit(view.slots_below(height, rest, level), slot)

  spec step = one * slot_units(level)
  prove most - least >= step
  if least + rest <= drift {
    spec lower = height +% height_of(rest, level)

    table_has_slot(view, major, side, lower, above + rest, level, slot)
  } else {
    some_line_meets(view, major, side, height, above, level, slot, rest - step)
  }
}

// If a point of a line is in a rectangle, the line touches it.
proof fn point_shows_touch(
  run: Int,
  rise: Int,
  time: Time,
  left: Int,
  right: Int,
  bottom: Int,
  top: Int,
) {
  require time.whole > 0, if run == 0 { rise == 0 }
  require left * time.whole <= run * time.gone <= right * time.whole
  require bottom * time.whole <= rise * time.gone <= top * time.whole
  claim touches(run, rise, left, right, bottom, top)
}

proof fn band_view_has_cell(
  band: Band,
  box: Hitbox,
  size: [Width; 3],
  travel: Travel,
  start: Spot,
  side: Side,
  cell: [Int; 3],
  time: Time,
  node: [Int; 3],
  level: LowLevel,
) {
  require band.follows_in_view(box.low, size, travel, start, side), is_size(box, size)
  require is_in_reach(box.low, node),
    is_in_node(cell, node, level),
    move_of(box, travel).touches(cell, time)

  spec corner = spot_from(box.low, start, node)
  claim has_bit(band.slots_in_view(side, corner, level), slot_in(cell, level))

  spec (view, major, from) = (band.line.views[side], band.line.major, box.low)
  spec (up, slot, move) = (up_axis(major, side), slot_in(cell, level), move_of(box, travel))
  spec (left, bottom) = (offset(from, cell, major), offset(from, cell, up))
  spec (length, width, run, rise) = (size[major], size[up], travel[major], travel[up])
  spec lift = width * one + max(-view.slope * length, 0)
  prove if run == 0 { rise == 0 }
  prove move.past_low(cell, time, major) >= 0 and move.short_of_high(cell, time, major) >= 0
  point_shows_touch(
    run,
    rise,
    time,
    left - length,
    left + block_size,
    bottom - width,
    bottom + block_size,
  )
  slot_holds_cell(view, from, major, side, lift, cell, node, level)
  rounded_line_is_near(
    view.slope,
    run,
    rise,
    left - length,
    left + block_size,
    bottom - width,
    bottom + block_size,
  )

  spec (height, above) =
    (view.height(corner, level), middle_over(view, from, major, side, lift, node, level))
  height_is_close(view, from, travel, start, major, side, lift, node, level)
  if highest(above, view.slope, digit_of(slot, major), digit_of(slot, up), level) >= -drift {
    table_has_slot(view, major, side, height, above, level, slot)
  } else {
    some_line_meets(view, major, side, height, above, level, slot, band.thickness[side])
  }
}

pub spec fn is_size(box: Hitbox, size: [Width; 3]) -> Bool {
  every axis in 0..3 { box.high.axes()[axis] == box.low.axes()[axis] + size[axis] }
}

// A band's mask for a leaf or a chunk has the slot of every cell in it that the box ever touches.
pub proof fn band_has_cell(
  band: Band,
  box: Hitbox,
  size: [Width; 3],
  travel: Travel,
  start: Spot,
  cell: [Int; 3],
  time: Time,
  node: [Int; 3],
  level: LowLevel,
) {
  require band.follows(box.low, size, travel, start), is_size(box, size)
  require is_in_reach(box.low, node),
    is_in_node(cell, node, level),
    move_of(box, travel).touches(cell, time)
  claim has_bit(band.slots(spot_from(box.low, start, node), level), slot_in(cell, level))

  band_view_has_cell(band, box, size, travel, start, 0, cell, time, node, level)
  band_view_has_cell(band, box, size, travel, start, 1, cell, time, node, level)
}
