// Slides a box that moves at most one block along each axis, as a player does in a tick.
//
// All the cells that it could reach fit in one mask, if each goes in the slot that it has in its
// own leaf. A range of cells is then a range of slots that may wrap around.

import ./crossing { Crossing, Travel }
import ./masks { Digit, slots_between, slots_from }
import ./slide { Slide, stop_bit }
import ./space { Axis, Hitbox, Motion, Point, block_size, unit_bits }
import ./window { Spot, Window, field_bits, field_of }

// Returns none if the motion or the box is too large, or isn't within the window.
pub inline fn slide(window: Window, box: Hitbox, motion: Motion) -> Slide? {
  rest: Steps = [try Step.of(motion.x), try Step.of(motion.y), try Step.of(motion.z)]
  var mover = Mover { low: box.low.axes(), high: box.high.axes(), rest }
  var first = [0; 3], last = [0; 3]
  for axis in 0..3 {
    (first[axis], last[axis]) = mover.cells_in_reach(axis)
    if last[axis] - first[axis] > 3 { return none }
  }

  solid = solid_between(window, try window.spot_of(first), try window.spot_of(last))
  mover.slide(solid)
}

type Step = Int where -block_size <= it <= block_size
type Steps = [Step; 3]

// `stops` has a bit for each face that has stopped it.
type Mover { low: [Int; 3], high: [Int; 3], rest: Steps, stops: u8 = 0 }

// The solid cells from `first` to `last`, which are in at most two leaves along each axis.
inline fn solid_between(window: Window, first: Spot, last: Spot) -> u64 {
  blend(
    first,
    last,
    0,
    in_x => blend(in_x, last, 1, in_y => blend(in_y, last, 2, spot => window.mask_at(spot))),
  )
}

inline fn blend(first: Spot, last: Spot, axis: Axis, mask_at: fn(Spot) -> u64) -> u64 {
  field = ((u64(1) << field_bits) - 1) << (field_bits * axis)
  (near, far) = (mask_at(first), mask_at(first ^ ((first ^ last) & field)))
  far ^ ((near ^ far) & slots_from(axis, field_of(first, axis) & 3))
}

inline fn Mover.cells_in_reach(self, axis: Axis) -> (Int, Int) {
  (
    (@low[axis] + min(@rest[axis], 0)) >> unit_bits,
    (@high[axis] + max(@rest[axis], 0) - 1) >> unit_bits,
  )
}

// How far the box's front is from the next plane.
inline fn Mover.gap(self, axis: Axis) -> Int {
  (if @rest[axis] > 0 { -@high[axis] } else { @low[axis] }) & (block_size - 1)
}

inline fn Mover.slide(edit self, solid: u64) -> Slide {
  // Each pass but the last ends the motion on an axis that had some.
  loop {
    // On each axis, the slots that the box is in now, and those that it's in or will come to.
    var now = [u64(0); 3], reach = [u64(0); 3]
    for axis in 0..3 {
      now[axis] = slots_around(axis, @low[axis] >> unit_bits, (@high[axis] - 1) >> unit_bits)
      (first, last) = @cells_in_reach(axis)
      reach[axis] = slots_around(axis, first, last)
    }

    // A stop never leaves the box in a block, so this can only be so at the start.
    if (solid & now[0] & now[1] & now[2]) != 0 { return Slide.stuck(@box()) }

    // A block that it's pressed against, such as the ground, stops it at once.
    for axis in 0..3 {
      ahead = solid & reach[axis] & now[(axis + 1) % 3] & now[(axis + 2) % 3]
      is_pressed = (ahead != 0) & (@gap(axis) == 0)
      @stops |= stop_bit(axis, @rest[axis] > 0) * u8(is_pressed)
      @rest[axis] *= Int(not is_pressed)
      reach[axis] = if is_pressed { now[axis] } else { reach[axis] }
    }

    is_free = (solid & reach[0] & reach[1] & reach[2]) == 0
    if not is_free and @first_stop(solid, now, reach) is some(stop) {
      travel: Travel = [@rest[0], @rest[1], @rest[2]]
      gone = stop.gone(travel)
      for axis in 0..3 {
        is_stopped = axis == stop.axis
        @stops |= stop_bit(axis, @rest[axis] > 0) * u8(is_stopped)
        @low[axis] += gone[axis]
        @high[axis] += gone[axis]
        @rest[axis] = (@rest[axis] - gone[axis]) * Int(not is_stopped)
      }

      continue
    }

    for axis in 0..3 {
      @low[axis] += @rest[axis]
      @high[axis] += @rest[axis]
    }

    return Slide.ended(@box(), @stops)
  }
}

// The first crossing at which the box would enter a block. It has at most one on each axis.
inline fn Mover.first_stop(self, solid: u64, now: [u64; 3], reach: [u64; 3]) -> Crossing? {
  travel: Travel = [@rest[0], @rest[1], @rest[2]]
  var crossings = [Crossing { axis: 0, distance: 0, speed: 0 }; 3]
  var to_leave = [0; 3], behind = [u64(0); 3]
  for axis in 0..3 {
    crossings[axis] = Crossing { axis, distance: @gap(axis), speed: @rest[axis].abs() }
    back = if @rest[axis] > 0 { @low[axis] } else { @high[axis] - 1 }
    to_leave[axis] = ((back ^ -Int(@rest[axis] > 0)) & (block_size - 1)) + 1
    behind[axis] = slots_around(axis, back >> unit_bits, back >> unit_bits)
  }

  // This is later than any real crossing.
  var first = Crossing { axis: 0, distance: 1, speed: 0 }
  for axis in 0..3 {
    crossing = crossings[axis]
    var entered = solid & reach[axis] & ~now[axis]
    for other in 0..3 {
      if other == axis { continue }
      has_left = to_leave[other] * crossing.speed <= crossing.distance * crossings[other].speed
      entered &= if crossings[other].is_before(crossing, travel) {
        reach[other]
      } else {
        now[other]
      }

      entered &= ~(behind[other] * u64(has_left))
    }

    is_first = (entered != 0) & crossing.is_before(first, travel)
    first.axis = if is_first { axis } else { first.axis }
    first.distance = if is_first { crossing.distance } else { first.distance }
    first.speed = if is_first { crossing.speed } else { first.speed }
  }

  if first.speed > 0 { first } else { none }
}

inline fn Mover.box(self) -> Hitbox {
  Hitbox {
    low: Point { x: @low[0], y: @low[1], z: @low[2] },
    high: Point { x: @high[0], y: @high[1], z: @high[2] },
  }
}

// The slots of up to four cells along one axis.
inline fn slots_around(axis: Axis, first: Int, last: Int) -> u64 {
  rings[axis][first & 3][last & 3]
}

const rings: [[[u64; 4]; 4]; 3] = all_rings()

fn all_rings() -> [[[u64; 4]; 4]; 3] {
  var all = [[[u64(0); 4]; 4]; 3]
  for axis in 0..3 {
    for first in 0..4 {
      var slots: u64 = 0
      for cell in first..first + 4 {
        var low: [Digit; 3] = [0; 3], high: [Digit; 3] = [3; 3]
        (low[axis], high[axis]) = (cell & 3, cell & 3)
        slots |= slots_between(low, high)
        all[axis][first][cell & 3] = slots
      }
    }
  }

  all
}
