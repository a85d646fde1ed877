// Why a short slide never enters a block. Most of this is about a world that repeats one mask of
// solid slots every four cells, which is the real world as far as the box can reach.

part of short_slide

spec fn is_solid(solid: u64, cell: [Int; 3]) -> Bool { has_bit(solid, slot_in(cell, 0)) }

spec fn is_between(cell: [Int; 3], first: [Int; 3], last: [Int; 3]) -> Bool {
  every axis in 0..3 { first[axis] <= cell[axis] <= last[axis] }
}

spec fn Mover.travel(self) -> Travel { [@rest[0], @rest[1], @rest[2]] }

spec fn Mover.move(self) -> Move { Move { low: @low, high: @high, travel: @travel() } }

spec fn Mover.place(self) -> Place { Place { low: @low, high: @high } }

spec fn Mover.first_now(self, axis: Axis) -> Int { @low[axis] >> unit_bits }
spec fn Mover.last_now(self, axis: Axis) -> Int { (@high[axis] - 1) >> unit_bits }

spec fn Mover.first_in_reach(self, axis: Axis) -> Int {
  (@low[axis] + min(@rest[axis], 0)) >> unit_bits
}

spec fn Mover.last_in_reach(self, axis: Axis) -> Int {
  (@high[axis] + max(@rest[axis], 0) - 1) >> unit_bits
}

spec fn Mover.is_valid(self) -> Bool {
  @move().is_valid() and every axis in 0..3 { @last_in_reach(axis) - @first_in_reach(axis) <= 3 }
}

spec fn Mover.moving_count(self) -> Int {
  Int(@rest[0] != 0) + Int(@rest[1] != 0) + Int(@rest[2] != 0)
}

spec fn Mover.is_in(self, solid: u64) -> Bool { has_solid(solid, @low, @high) }

spec fn is_box_in(solid: u64, box: Hitbox) -> Bool {
  has_solid(solid, box.low.axes(), box.high.axes())
}

spec fn has_solid(solid: u64, low: [Int; 3], high: [Int; 3]) -> Bool {
  opaque

  any cell: [Int; 3] { is_solid(solid, cell) and is_inside(cell, low, high) }
}

spec fn is_inside(cell: [Int; 3], low: [Int; 3], high: [Int; 3]) -> Bool {
  every axis in 0..3 {
    low[axis] >> unit_bits <= cell[axis] <= (high[axis] - 1) >> unit_bits
  }
}

spec fn Mover.has_in_reach(self, cell: [Int; 3]) -> Bool {
  every axis in 0..3 { @first_in_reach(axis) <= cell[axis] <= @last_in_reach(axis) }
}

spec fn Mover.can_reach(self, solid: u64) -> Bool {
  opaque

  any cell: [Int; 3] { is_solid(solid, cell) and @has_in_reach(cell) }
}

// The box has gone part of its way, and has no more than the rest to go.
spec fn Mover.has_become(self, later: Mover) -> Bool {
  every axis in 0..3 {
    gone = later.low[axis] - @low[axis]
    later.high[axis] - @high[axis] == gone
      and is_part_way(gone, @rest[axis])
      and is_part_way(later.rest[axis], @rest[axis])
      and is_part_way(gone + later.rest[axis], @rest[axis])
  }
}

spec fn is_part_way(gone: Int, whole: Int) -> Bool { min(whole, 0) <= gone <= max(whole, 0) }

spec fn Mover.leads_to(self, box: Hitbox) -> Bool {
  every axis in 0..3 {
    gone = box.low.axes()[axis] - @low[axis]
    box.high.axes()[axis] - @high[axis] == gone and is_part_way(gone, @rest[axis])
  }
}

spec fn Mover.is_at(self, box: Hitbox, gone: Travel) -> Bool {
  every axis in 0..3 { box.low.axes()[axis] == @low[axis] + gone[axis] }
}

// The box is in no block at any moment up to a stop, or with none, to the end of its move.
spec fn Mover.is_clear_until(self, solid: u64, stop: Crossing?) -> Bool {
  every cell: [Int; 3] {
    every time: Time {
      if is_solid(solid, cell) and @move().overlaps(cell, time) {
        stop is some(crossing) and crossing.distance * time.whole < time.gone * crossing.speed
      }
    }
  }
}

// Rings

// A mask has just the slots of the cells from `first` to `last` along one axis.
spec fn is_ring(mask: u64, axis: Axis, first: Int, last: Int) -> Bool {
  opaque

  every slot in 0..64 {
    has_bit(mask, slot) == ((digit_of(slot, axis) - first) & 3 <= last - first)
  }
}

spec fn Mover.is_now(self, mask: u64, axis: Axis) -> Bool {
  is_ring(mask, axis, @first_now(axis), @last_now(axis))
}

spec fn Mover.is_reach(self, mask: u64, axis: Axis) -> Bool {
  is_ring(mask, axis, @first_in_reach(axis), @last_in_reach(axis))
}

spec fn Mover.has_masks(self, now: [u64; 3], reach: [u64; 3]) -> Bool {
  every axis in 0..3 { @is_now(now[axis], axis) and @is_reach(reach[axis], axis) }
}

// The prover runs this on the table.
fn is_each_ring_right(all: [[[u64; 4]; 4]; 3]) -> Bool {
  every axis in 0..3 {
    every first in 0..4 {
      every last in 0..4 {
        every slot in 0..64 {
          (((all[axis][first][last] >> slot) & 1) == 1)
            == ((((slot >> (2 * axis)) - first) & 3) <= ((last - first) & 3))
        }
      }
    }
  }
}

proof fn rings_are_right(axis: Axis, first: Int, last: Int) {
  spec ring = rings[axis][first & 3][last & 3]
  claim if 0 <= last - first <= 3 { is_ring(ring, axis, first, last) }

  prove is_each_ring_right(rings)
  if 0 <= last - first <= 3 {
    prove ((last & 3) - (first & 3)) & 3 == last - first
    prove every slot in 0..64 {
      has_bit(ring, slot) == ((digit_of(slot, axis) - first) & 3 <= last - first)
    } by {
      prove ((slot >> (2 * axis)) - (first & 3)) & 3 == (digit_of(slot, axis) - first) & 3 by {
        cases axis
      }
    }
  }
}

proof fn ring_has_cell(mask: u64, axis: Axis, first: Int, last: Int, cell: [Int; 3]) {
  require is_ring(mask, axis, first, last), last - 3 <= cell[axis] <= first + 3
  claim is_solid(mask, cell) == (first <= cell[axis] <= last)
}

proof fn rings_have_cuboid(masks: [u64; 3], first: [Int; 3], last: [Int; 3]) {
  require every axis in 0..3 {
    is_ring(masks[axis], axis, first[axis], last[axis]) and last[axis] - first[axis] <= 3
  }

  claim every cell: [Int; 3] {
    if is_between(cell, first, last) { is_solid(masks[0] & masks[1] & masks[2], cell) }
  } by {
    ring_has_cell(masks[0], 0, first[0], last[0], cell)
    ring_has_cell(masks[1], 1, first[1], last[1], cell)
    ring_has_cell(masks[2], 2, first[2], last[2], cell)
  }
}

// The first cell, from `first` on, that has a slot.
spec fn cell_with(slot: Slot, first: [Int; 3]) -> [Int; 3] {
  require tree.is_in_world(first)

  [
    first[0] + ((digit_of(slot, 0) - first[0]) & 3),
    first[1] + ((digit_of(slot, 1) - first[1]) & 3),
    first[2] + ((digit_of(slot, 2) - first[2]) & 3),
  ]
}

proof fn rings_are_exact(solid: u64, masks: [u64; 3], first: [Int; 3], last: [Int; 3]) {
  require tree.is_in_world(first),
    every axis in 0..3 {
      is_ring(masks[axis], axis, first[axis], last[axis]) and last[axis] - first[axis] <= 3
    }

  spec all = solid & masks[0] & masks[1] & masks[2]
  claim (all != 0) == any cell: [Int; 3] { is_solid(solid, cell) and is_between(cell, first, last) }

  prove every cell: [Int; 3] {
    if is_solid(solid, cell) and is_between(cell, first, last) { is_solid(all, cell) }
  } by {
    ring_has_cell(masks[0], 0, first[0], last[0], cell)
    ring_has_cell(masks[1], 1, first[1], last[1], cell)
    ring_has_cell(masks[2], 2, first[2], last[2], cell)
  }

  if all != 0 {
    slot_has_cell(solid, masks, first, last, all.trailing_zeros())
  }
}

proof fn slot_has_cell(solid: u64, masks: [u64; 3], first: [Int; 3], last: [Int; 3], slot: Slot) {
  require tree.is_in_world(first),
    every axis in 0..3 { is_ring(masks[axis], axis, first[axis], last[axis]) }
  require has_bit(solid & masks[0] & masks[1] & masks[2], slot)

  spec cell = cell_with(slot, first)
  claim is_solid(solid, cell) and is_between(cell, first, last)

  prove every axis in 0..3 {
    cell[axis] & 3 == digit_of(slot, axis) and has_bit(masks[axis], slot)
  }

  prove every axis in 0..3 { first[axis] <= cell[axis] <= last[axis] }
}

proof fn masks_are_exact(mover: Mover, solid: u64, now: [u64; 3], reach: [u64; 3]) {
  require mover.is_valid(), mover.has_masks(now, reach)
  claim ((solid & now[0] & now[1] & now[2]) != 0) == mover.is_in(solid)
  claim ((solid & reach[0] & reach[1] & reach[2]) != 0) == mover.can_reach(solid)
  claim if mover.is_in(solid) { mover.can_reach(solid) }

  spec first: [Int; 3] = [mover.first_now(0), mover.first_now(1), mover.first_now(2)]
  spec last: [Int; 3] = [mover.last_now(0), mover.last_now(1), mover.last_now(2)]
  spec nearest: [Int; 3] = [
    mover.first_in_reach(0),
    mover.first_in_reach(1),
    mover.first_in_reach(2),
  ]
  spec farthest: [Int; 3] = [mover.last_in_reach(0), mover.last_in_reach(1), mover.last_in_reach(2)]
  rings_are_exact(solid, now, first, last)
  rings_are_exact(solid, reach, nearest, farthest)
  prove every cell: [Int; 3] {
    is_between(cell, first, last) == is_inside(cell, mover.low, mover.high)
  }
}

proof fn now_is_in_reach(mover: Mover, now: [u64; 3], reach: [u64; 3]) {
  require mover.is_valid(), mover.has_masks(now, reach)
  claim every axis in 0..3 { now[axis] & ~reach[axis] == 0 } by {
    spec (first, last) = (mover.first_now(axis), mover.last_now(axis))
    spec (low, high) = (mover.first_in_reach(axis), mover.last_in_reach(axis))
    ring_is_in_ring(axis, now[axis], first, last, reach[axis], low, high)
  }
}

proof fn ring_is_in_ring(
  axis: Axis,
  part: u64,
  first: Int,
  last: Int,
  whole: u64,
  low: Int,
  high: Int,
) {
  require is_ring(part, axis, first, last), is_ring(whole, axis, low, high)
  require low <= first, last <= high
  claim part & ~whole == 0
}

// Moves

proof fn overlap_is_in_reach(mover: Mover, cell: [Int; 3], time: Time) {
  require mover.move().overlaps(cell, time)
  claim mover.has_in_reach(cell)
}

proof fn unreached_is_clear(mover: Mover, solid: u64) {
  require not mover.can_reach(solid)
  claim mover.is_clear_until(solid, none)

  unfold mover.can_reach(solid)
  prove every cell: [Int; 3] {
    every time: Time {
      not (is_solid(solid, cell) and mover.move().overlaps(cell, time))
    }
  }
}

proof fn stop_is_clear(start: Mover, end: Mover, solid: u64, stop: Crossing, gone: Travel) {
  require start.is_clear_until(solid, stop),
    stop.is_in_move(start.travel()),
    stop.has_gone(start.travel(), gone)
  require every axis in 0..3 {
    end.low[axis] == start.low[axis] + gone[axis]
      and end.high[axis] == start.high[axis] + gone[axis]
  }

  claim not end.is_in(solid)

  prove every cell: [Int; 3] {
    not (is_solid(solid, cell) and is_inside(cell, end.low, end.high))
  } by {
    rounding_adds_no_overlap(start.move(), stop, gone, cell)
  }
}

proof fn end_is_clear(start: Mover, end: Mover, solid: u64) {
  require start.is_clear_until(solid, none)
  require every axis in 0..3 {
    end.low[axis] == start.low[axis] + start.rest[axis]
      and end.high[axis] == start.high[axis] + start.rest[axis]
  }

  claim not end.is_in(solid)

  prove every cell: [Int; 3] {
    not (is_solid(solid, cell) and is_inside(cell, end.low, end.high))
  } by {
    prove start.move().overlaps(cell, Time { gone: 1, whole: 1 })
  }
}

spec fn is_no_later(first: Crossing, other: Crossing) -> Bool {
  first.speed > 0 and first.distance * other.speed <= other.distance * first.speed
}

proof fn entering_is_in_move(mover: Mover, solid: u64, now: [u64; 3], reach: [u64; 3], axis: Axis) {
  require mover.is_valid(), mover.has_masks(now, reach)
  claim if mover.entered(solid, now, reach, axis) != 0 {
    mover.crossing(axis).is_in_move(mover.travel())
  }

  spec extra = reach[axis] & ~now[axis]
  prove mover.travel()[axis] == mover.rest[axis]
  if extra != 0 {
    unfold is_ring(now[axis], axis, mover.first_now(axis), mover.last_now(axis))
    unfold is_ring(reach[axis], axis, mover.first_in_reach(axis), mover.last_in_reach(axis))
    prove has_bit(reach[axis], extra.trailing_zeros())
      and not has_bit(now[axis], extra.trailing_zeros()) by bits
  }
}

// The box isn't level with a cell on this axis until it crosses a plane.
spec fn Mover.is_ahead(self, cell: [Int; 3], axis: Axis) -> Bool {
  not @first_now(axis) <= cell[axis] <= @last_now(axis)
}

spec fn Mover.crosses_before(self, a: Axis, b: Axis) -> Bool {
  crosses_first(@travel(), a, @gap(a), b, @gap(b))
}

proof fn crossing_is_passed(mover: Mover, cell: [Int; 3], time: Time, axis: Axis) {
  require mover.is_valid(), mover.move().overlaps(cell, time), mover.is_ahead(cell, axis)
  claim mover.travel()[axis] != 0
    and mover.gap(axis) * time.whole < time.gone * speed_of(mover.travel(), axis)

  overlap_is_meeting(mover.move(), cell, time)
  overlap_is_in_reach(mover, cell, time)
}

// The last of the crossings that bring the box level with a cell.
spec fn Mover.last_crossed(self, cell: [Int; 3]) -> Axis {
  x_or_y: Axis = if @is_ahead(cell, 1) and (not @is_ahead(cell, 0) or @crosses_before(0, 1)) {
    1
  } else {
    0
  }

  if @is_ahead(cell, 2) and (not @is_ahead(cell, x_or_y) or @crosses_before(x_or_y, 2)) {
    2
  } else {
    x_or_y
  }
}

proof fn last_is_last(mover: Mover, cell: [Int; 3]) {
  require every axis in 0..3 {
    if mover.is_ahead(cell, axis) { mover.travel()[axis] != 0 }
  }

  spec last = mover.last_crossed(cell)
  claim every axis in 0..3 {
    if mover.is_ahead(cell, axis) {
      mover.is_ahead(cell, last) and (axis == last or mover.crosses_before(axis, last))
    }
  } by {
    prove mover.crosses_before(0, 1) != mover.crosses_before(1, 0)
      and mover.crosses_before(0, 2) != mover.crosses_before(2, 0)
      and mover.crosses_before(1, 2) != mover.crosses_before(2, 1)
  }
}

// How far a box's hindmost unit is from the last unit of its cell, in the way that it's going.
proof fn back_leaves_its_cell(back: Coordinate, is_rising: Bool) {
  spec low = (back >> unit_bits) * block_size
  claim (back ^ -Int(is_rising)) & (block_size - 1)
    == if is_rising { low + block_size - 1 - back } else { back - low }
}

proof fn cell_is_in_slots(
  mover: Mover,
  now: [u64; 3],
  reach: [u64; 3],
  cell: [Int; 3],
  time: Time,
  axis: Axis,
  other: Axis,
) {
  require mover.is_valid(),
    mover.has_masks(now, reach),
    mover.move().overlaps(cell, time),
    mover.is_ahead(cell, axis)
  require if mover.is_ahead(cell, other) { mover.crosses_before(other, axis) }
  claim is_solid(mover.slots_at(now, reach, axis, other), cell)

  spec (rest, speed, theirs) =
    (mover.rest[other], speed_of(mover.travel(), axis), speed_of(mover.travel(), other))
  spec back = if rest > 0 { mover.low[other] } else { mover.high[other] - 1 }
  spec to_leave = ((back ^ -Int(rest > 0)) & (block_size - 1)) + 1
  spec behind = slots_around(other, back >> unit_bits, back >> unit_bits)
  overlap_is_in_reach(mover, cell, time)
  crossing_is_passed(mover, cell, time, axis)
  prove mover.travel()[other] == rest and mover.travel()[axis] == mover.rest[axis]

  ring_has_cell(now[other], other, mover.first_now(other), mover.last_now(other), cell)
  ring_has_cell(reach[other], other, mover.first_in_reach(other), mover.last_in_reach(other), cell)
  ring_has_cell(behind, other, back >> unit_bits, back >> unit_bits, cell)
  if cell[other] == back >> unit_bits and rest != 0 {
    back_leaves_its_cell(back, rest > 0)
    prove to_leave == mover.move().to_clear(cell, 1, other)
    prove time.gone * theirs < to_leave * time.whole
  }

  spec has_left = to_leave * speed <= mover.gap(axis) * theirs
  spec level = if mover.crosses_before(other, axis) { reach[other] } else { now[other] }
  prove mover.slots_at(now, reach, axis, other) == level & ~(if has_left { behind } else { 0 })
}

proof fn first_entry_is_first(
  mover: Mover,
  solid: u64,
  now: [u64; 3],
  reach: [u64; 3],
  first: Crossing,
) {
  require mover.is_valid(), mover.has_masks(now, reach), not mover.is_in(solid)
  require every axis in 0..3 {
    mover.entered(solid, now, reach, axis) == 0 or is_no_later(first, mover.crossing(axis))
  }

  claim every cell: [Int; 3] {
    every time: Time {
      if is_solid(solid, cell) and mover.move().overlaps(cell, time) {
        first.speed > 0 and first.distance * time.whole < time.gone * first.speed
      }
    }
  } by {
    spec last = mover.last_crossed(cell)
    prove not is_inside(cell, mover.low, mover.high)
    prove every axis in 0..3 {
      if mover.is_ahead(cell, axis) { mover.travel()[axis] != 0 }
    } by {
      crossing_is_passed(mover, cell, time, axis)
    }

    last_is_last(mover, cell)
    cell_is_entered(mover, solid, now, reach, cell, time, last)
    crossing_is_passed(mover, cell, time, last)
    prove mover.crossing(last).speed == speed_of(mover.travel(), last)
    ratios_are_ordered(
      first.distance,
      first.speed,
      mover.gap(last),
      speed_of(mover.travel(), last),
      time.gone,
      time.whole,
    )
  }
}

proof fn cell_is_entered(
  mover: Mover,
  solid: u64,
  now: [u64; 3],
  reach: [u64; 3],
  cell: [Int; 3],
  time: Time,
  last: Axis,
) {
  require mover.is_valid(),
    mover.has_masks(now, reach),
    mover.move().overlaps(cell, time),
    is_solid(solid, cell)
  require mover.is_ahead(cell, last),
    every axis in 0..3 {
      axis == last or not mover.is_ahead(cell, axis) or mover.crosses_before(axis, last)
    }

  claim is_solid(mover.entered(solid, now, reach, last), cell)

  overlap_is_in_reach(mover, cell, time)
  prove mover.first_in_reach(last)
    <= cell[last]
    <= mover.last_in_reach(last)
    <= mover.first_in_reach(last) + 3
  ring_has_cell(now[last], last, mover.first_now(last), mover.last_now(last), cell)
  ring_has_cell(reach[last], last, mover.first_in_reach(last), mover.last_in_reach(last), cell)
  cell_is_in_slots(mover, now, reach, cell, time, last, (last + 1) % 3)
  cell_is_in_slots(mover, now, reach, cell, time, last, (last + 2) % 3)
}

// The real world

// The mask has every block that the box could reach.
spec fn Mover.knows_blocks(self, view: Filtered, solid: u64) -> Bool {
  opaque

  every cell: [Int; 3] {
    if @has_in_reach(cell) and view.has_block(cell) { is_solid(solid, cell) }
  }
}

// A move from `turn` to `end` that's clear of the mask is clear of the tree's blocks too.
proof fn move_is_leg(
  view: Filtered,
  solid: u64,
  start: Mover,
  legs: Int,
  turn: Mover,
  stop: Crossing?,
  end: Mover,
) {
  require 0 <= legs < max_legs, start.has_become(turn), turn.is_clear_until(solid, stop)
  require time_of(stop).is_in_move(), routes.is_rounded_to(turn.move(), time_of(stop), end.place())
  claim if start.knows_blocks(view, solid)
      and has_route(view, start.travel(), start.place(), turn.place(), legs) {
    has_route(view, start.travel(), start.place(), end.place(), legs + 1)
  }

  if start.knows_blocks(view, solid)
      and has_route(view, start.travel(), start.place(), turn.place(), legs) {
    unfold start.knows_blocks(view, solid)
    prove every cell: [Int; 3] {
      every time: Time {
        if view.has_block(cell) and turn.move().overlaps(cell, time) { is_solid(solid, cell) }
      }
    } by {
      overlap_is_in_reach(turn, cell, time)
    }

    route_goes_on(
      view,
      start.travel(),
      start.place(),
      legs,
      turn.move(),
      time_of(stop),
      end.place(),
    )
  }
}

spec fn is_copy_of(window: Window, solid: u64, first: [Int; 3], last: [Int; 3]) -> Bool {
  every cell: [Int; 3] {
    if is_between(cell, first, last) { is_solid(solid, cell) == window.has_block(cell) }
  }
}

spec fn is_counted_copy(view: Filtered, solid: u64, first: [Int; 3], last: [Int; 3]) -> Bool {
  every cell: [Int; 3] {
    if is_between(cell, first, last) { is_solid(solid, cell) == view.window_has(cell) }
  }
}

// Two cells are in the window, and at most three apart on each axis.
spec fn is_small_cuboid(window: Window, first: [Int; 3], last: [Int; 3]) -> Bool {
  window.covers(first)
    and window.covers(last)
    and every axis in 0..3 { 0 <= last[axis] - first[axis] <= 3 }
}

// The mask that `solid_between` makes from the leaves at a cuboid's corners.
spec fn blended(window: Window, first: [Int; 3], last: [Int; 3]) -> u64 {
  merged(
    blended_at(window, first[0], first, last),
    blended_at(window, last[0], first, last),
    0,
    first[0] & 3,
  )
}

spec fn blended_at(window: Window, x: Int, first: [Int; 3], last: [Int; 3]) -> u64 {
  near = merged(
    window.leaf_of([x, first[1], first[2]]),
    window.leaf_of([x, first[1], last[2]]),
    2,
    first[2] & 3,
  )
  far = merged(
    window.leaf_of([x, last[1], first[2]]),
    window.leaf_of([x, last[1], last[2]]),
    2,
    first[2] & 3,
  )
  merged(near, far, 1, first[1] & 3)
}

proof fn field_is_taken(
  window: Window,
  cell: [Int; 3],
  last: [Int; 3],
  axis: Axis,
  moved: [Int; 3],
) {
  require window.covers(cell), window.covers(last)
  require every other in 0..3 {
    moved[other] == if other == axis { last[other] } else { cell[other] }
  }

  spec (spot, end) = (window.spot_for(cell), window.spot_for(last))
  claim with_field(spot, end, axis) == window.spot_for(moved)
    and field_of(spot, axis) & 3 == cell[axis] & 3

  reading_is_right(window, cell)
  reading_is_right(window, last)
  reading_is_right(window, moved)
  prove is_spot(with_field(spot, end, axis)) and every other in 0..3 {
    field_of(with_field(spot, end, axis), other)
      == field_of(if other == axis { end } else { spot }, other)
  } by bits

  spot_is_its_fields(with_field(spot, end, axis))
  spot_is_its_fields(window.spot_for(moved))
}

// The two corners at this x and y are read from the window, the second by taking z from the last.
spec fn is_column_read(window: Window, x: Int, y: Int, first: [Int; 3], last: [Int; 3]) -> Bool {
  (near, far) = (window.spot_for([x, y, first[2]]), window.spot_for([x, y, last[2]]))
  with_field(near, window.spot_for(last), 2) == far
    and field_of(near, 2) & 3 == first[2] & 3
    and window.reads(near, window.leaf_of([x, y, first[2]]))
    and window.reads(far, window.leaf_of([x, y, last[2]]))
}

spec fn is_side_read(window: Window, x: Int, first: [Int; 3], last: [Int; 3]) -> Bool {
  near = window.spot_for([x, first[1], first[2]])
  with_field(near, window.spot_for(last), 1) == window.spot_for([x, last[1], first[2]])
    and field_of(near, 1) & 3 == first[1] & 3
    and is_column_read(window, x, first[1], first, last)
    and is_column_read(window, x, last[1], first, last)
}

proof fn side_is_read(window: Window, x: Int, first: [Int; 3], last: [Int; 3]) {
  require window.covers(first), window.covers(last), x == first[0] or x == last[0]
  claim is_side_read(window, x, first, last)

  field_is_taken(window, [x, first[1], first[2]], last, 1, [x, last[1], first[2]])
  prove every y: Int {
    if y == first[1] or y == last[1] { is_column_read(window, x, y, first, last) }
  } by {
    field_is_taken(window, [x, y, first[2]], last, 2, [x, y, last[2]])
    reading_is_right(window, [x, y, first[2]])
    reading_is_right(window, [x, y, last[2]])
  }
}

proof fn corners_are_read(window: Window, first: [Int; 3], last: [Int; 3]) {
  require window.covers(first), window.covers(last)

  spec near = window.spot_for(first)
  claim near == window.spot_for([first[0], first[1], first[2]])
    and field_of(near, 0) & 3 == first[0] & 3
  claim with_field(near, window.spot_for(last), 0) == window.spot_for([last[0], first[1], first[2]])
  claim is_side_read(window, first[0], first, last) and is_side_read(window, last[0], first, last)

  field_is_taken(window, first, last, 0, [last[0], first[1], first[2]])
  side_is_read(window, first[0], first, last)
}

proof fn blend_is_copy(window: Window, first: [Int; 3], last: [Int; 3]) {
  require window.covers(first),
    window.covers(last),
    every axis in 0..3 { 0 <= last[axis] - first[axis] <= 3 }
  claim is_copy_of(window, blended(window, first, last), first, last)

  prove every cell: [Int; 3] {
    if is_between(cell, first, last) {
      is_solid(blended(window, first, last), cell) == window.has_block(cell)
    }
  } by {
    spec corner: [Int; 3] = [
      nearer(cell[0], first[0], last[0]),
      nearer(cell[1], first[1], last[1]),
      nearer(cell[2], first[2], last[2]),
    ]
    spec leaf: [Int; 3] = [(cell[0] >> 2) * 4, (cell[1] >> 2) * 4, (cell[2] >> 2) * 4]
    prove every axis in 0..3 { digit_of(slot_in(cell, 0), axis) == cell[axis] & 3 }
    prove is_solid(blended(window, first, last), cell)
        == is_solid(window.leaf_of(corner), cell) by {
      cases cell[0] & 3 >= first[0] & 3, cell[1] & 3 >= first[1] & 3, cell[2] & 3 >= first[2] & 3
    }

    node_is_shared(window, cell, leaf, 0)
    node_is_shared(window, corner, leaf, 0)
  }
}

// Of a range's two ends, the one that's in the same leaf as a cell.
spec fn nearer(cell: Int, first: Int, last: Int) -> Int {
  if cell & 3 >= first & 3 { first } else { last }
}

proof fn box_agrees(view: Filtered, solid: u64, box: Hitbox, first: [Int; 3], last: [Int; 3]) {
  spec tree = view.tree

  require view.is_sound(),
    tree.window.covers(first),
    tree.window.covers(last),
    is_counted_copy(view, solid, first, last)
  require every axis in 0..3 {
    first[axis] <= box.low.axes()[axis] >> unit_bits
      and (box.high.axes()[axis] - 1) >> unit_bits <= last[axis]
  }

  claim is_box_in(solid, box) == is_in_block(view, box)

  prove every cell: [Int; 3] {
    (is_solid(solid, cell) and is_inside(cell, box.low.axes(), box.high.axes()))
      == (view.has_block(cell) and move_of(box, [0; 3]).overlaps_after(cell, [0; 3]))
  }
}

proof fn mask_stands_for_tree(
  view: Filtered,
  solid: u64,
  mover: Mover,
  box: Hitbox,
  motion: Motion,
  slid: Slide,
  first: [Int; 3],
  last: [Int; 3],
) {
  spec tree = view.tree

  require view.is_sound(),
    tree.window.covers(first),
    tree.window.covers(last),
    is_counted_copy(view, solid, first, last)
  require mover.low == box.low.axes(), mover.high == box.high.axes(), mover.rest == motion.axes()
  require every axis in 0..3 {
    first[axis] == mover.first_in_reach(axis) and last[axis] == mover.last_in_reach(axis)
  }

  require mover.leads_to(slid.box), slid.is_stuck == mover.is_in(solid)
  require if slid.is_stuck { mover.is_at(slid.box, [0; 3]) },
    slid.is_stuck or not is_box_in(solid, slid.box)
  require mover.can_reach(solid) or mover.is_at(slid.box, mover.travel())
  require if mover.knows_blocks(view, solid) {
    has_clear_way(view, mover.travel(), mover.place(), place_of(slid.box))
  }

  claim is_slide(view, box, motion, slid)

  prove mover.knows_blocks(view, solid) by {
    unfold mover.knows_blocks(view, solid)
    prove every cell: [Int; 3] {
      if mover.has_in_reach(cell) and view.has_block(cell) { is_solid(solid, cell) }
    } by {
      prove is_between(cell, first, last) and tree.window.covers(cell)
      window_agrees(view, cell)
    }
  }

  box_agrees(view, solid, box, first, last)
  box_agrees(view, solid, slid.box, first, last)
  prove every cell: [Int; 3] {
    if is_solid(solid, cell) and mover.has_in_reach(cell) {
      view.has_block(cell) and mover.move().spans(cell, 1)
    }
  } by {
    prove is_between(cell, first, last) and tree.window.covers(cell)
    window_agrees(view, cell)
  }

  prove mover.move() == move_of(box, [motion.x, motion.y, motion.z])
}
