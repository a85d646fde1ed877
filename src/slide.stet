// Moves a box as a player would expect to move: what stops it on one axis leaves the others free.

import ./crossing { Crossing, Offset, speed_of, travel_between }
import ./filtered { Filtered }
import ./ledge { StepHeight, step_up }
import ./moves { move_of }
import ./routes {
  Place, has_clear_way, has_route, has_way_up, max_legs, place_of, route_goes_on, route_starts,
  stop_is_rounded, time_of,
}
import ./short_slide
import ./space { Axis, Face, Hitbox, Motion, OutsideWorld }
import ./sweep {
  Sweep, is_in_block, is_short_of_end, is_sweep, is_travel, is_way_clear, stays_in_world, sweep,
  sweep_is_safe,
}

pub type Slide {
  pub readonly box: Hitbox,
  pub readonly is_stuck: Bool,           // It had a block inside it, and so didn't move.
  pub readonly stepped: StepHeight = 0,  // How far it stepped up, in units.
  stops: u8,                             // A `stop_bit` for each way that it was stopped.
}

// Whether it ran into this side of some block. If y is up, :high_y means that it met the ground,
// though it may then have slid off a ledge.
pub fn Slide.was_stopped_by(self, face: Face) -> Bool {
  (@stops & stop_bit(face.axis, face.outward < 0)) != 0
}

inline fn Slide.met_wall(self) -> Bool { (@stops & ~(stop_bit(1, false) | stop_bit(1, true))) != 0 }

internal inline fn stop_bit(axis: Axis, is_rising: Bool) -> u8 {
  u8(1) << (2 * axis + Int(is_rising))
}

internal fn Slide.stuck(box: Hitbox) -> Slide { Slide { box, is_stuck: true, stops: 0 } }

internal fn Slide.ended(box: Hitbox, stops: u8) -> Slide { Slide { box, is_stuck: false, stops } }

// A box that starts in a block stays where it is. Any other passes through none and ends in none,
// and goes all the way if there's none in the cuboid around its move.
pub spec fn is_slide(view: Filtered, box: Hitbox, motion: Motion, slid: Slide) -> Bool {
  is_part_way(box, motion, place_of(slid.box))
    and has_clear_way(view, motion.axes(), place_of(box), place_of(slid.box))
    and slid.is_stuck == is_in_block(view, box)
    and (if slid.is_stuck { slid.box == box } else { not is_in_block(view, slid.box) })
    and (is_near_block(view, box, motion) or box.low.motion_to(slid.box.low) == motion)
}

// The same, for a slide with a step. Apart from its rise, the box keeps within its motion.
pub spec fn is_stepped_slide(view: Filtered, box: Hitbox, motion: Motion, slid: Slide) -> Bool {
  rise = Offset.of(slid.stepped) else return false
  (way, end) = (motion.axes(), place_of(slid.box))
  is_part_way(box, motion, end.raised(-rise))
    and (any top: Place {
      has_way_up(view, way, place_of(box), rise, top) and has_clear_way(view, way, top, end)
    })
    and not (slid.is_stuck or is_in_block(view, box) or is_in_block(view, slid.box))
    and is_near_block(view, box, motion)
}

// The box has kept its size, and has gone no further than its motion on any axis, nor backward.
spec fn is_part_way(box: Hitbox, motion: Motion, end: Place) -> Bool {
  every axis in 0..3 {
    gone = end.low[axis] - box.low.axes()[axis]
    end.high[axis] - box.high.axes()[axis] == gone
      and min(motion.axes()[axis], 0) <= gone <= max(motion.axes()[axis], 0)
  }
}

spec fn is_near_block(view: Filtered, box: Hitbox, motion: Motion) -> Bool {
  is_travel(motion) and any cell: [Int; 3] {
    view.has_block(cell) and move_of(box, [motion.x, motion.y, motion.z]).spans(cell, 1)
  }
}

pub simd fn slide(view: Filtered, box: Hitbox, motion: Motion) -> Slide fails OutsideWorld {
  claim succeeds == stays_in_world(box, motion)
  claim if succeeds { result.stepped == 0 }
  claim if succeeds and view.is_sound() { is_slide(view, box, motion, result) }

  short_slide.slide(view, box, motion) else slide_by_sweeps(view, box, motion, 0)
}

// A slide that may step up. Most meet no wall, and only those that do are worked out again.
pub inline fn walk(view: Filtered, box: Hitbox, motion: Motion, step_height: StepHeight) -> Slide
    fails OutsideWorld {
  slid = slide(view, box, motion)
  if step_height == 0 or not slid.met_wall() or motion.y > 0 { return slid }
  walked = slide_by_sweeps(view, box, motion, step_height)
  if walked.stepped > 0 { walked } else { slid }
}

fn slide_by_sweeps(view: Filtered, start: Hitbox, motion: Motion, step_height: StepHeight) -> Slide
    fails OutsideWorld {
  claim succeeds == stays_in_world(start, motion)
  claim if succeeds { result.stepped <= step_height }
  claim if succeeds and view.is_sound() and result.stepped == 0 {
    is_slide(view, start, motion, result)
  }

  claim if succeeds and view.is_sound() and result.stepped > 0 {
    is_stepped_slide(view, start, motion, result)
  }

  var box = start, rest = motion.axes(), stops: u8 = 0, stepped: Offset = 0

  // A step starts a new route, from the top of the ledge.
  spec var origin = place_of(start), legs = 0
  proof route_starts(view, motion.axes(), origin)

  // Each hit but a step ends the motion on an axis that had some, so there are at most four.
  for hits in 0..5 {
    invariant hits + Int(rest[0] != 0) + Int(rest[1] != 0) + Int(rest[2] != 0)
      <= 3 + Int(stepped > 0)
    invariant 0 <= stepped <= step_height
      and (stepped == 0 or rest[1] == 0)
      and 0 <= legs <= hits - Int(stepped > 0)
    invariant is_part_way(start, motion, place_of(box).raised(-stepped)) and every axis in 0..3 {
      rest[axis] == 0
        or box.low.axes()[axis] + rest[axis] == start.low.axes()[axis] + motion.axes()[axis]
    }

    invariant if hits == 0 {
      box == start and rest == motion.axes()
    } else {
      stays_in_world(start, motion)
    }

    invariant if hits > 0 and view.is_sound() {
      not is_in_block(view, start)
        and not is_in_block(view, box)
        and is_near_block(view, start, motion)
    }

    // Each hit so far has ended a clear leg.
    invariant if view.is_sound() { has_route(view, motion.axes(), origin, place_of(box), legs) }
    invariant if stepped == 0 { origin == place_of(start) }
    invariant if stepped > 0 and view.is_sound() {
      has_way_up(view, motion.axes(), place_of(start), stepped, origin)
    }

    leg = Motion { x: rest[0], y: rest[1], z: rest[2] }
    swept = sweep(view, box, leg)
    proof if view.is_sound() {
      sweep_is_safe(view, box, leg, swept)
      if not swept.is_stuck() {
        sweep_is_leg(view, motion.axes(), origin, legs, box, leg, swept)
      }
    }

    gone = travel_between(box.low, swept.box.low)
    box = swept.box
    hit = swept.hit else return Slide { box, is_stuck: false, stepped, stops }
    face = hit.face else return Slide.stuck(start)
    for axis in 0..3 { rest[axis] -= gone[axis] }

    may_step = step_height > 0 and stepped == 0 and face.axis != 1
    if may_step
        and step_up(view, box, face.axis, [leg.x, leg.y, leg.z], gone, step_height) is some(risen) {
      stepped = risen.low.y - box.low.y
      prove place_of(risen).raised(-stepped) == place_of(box)
      box = risen
      if rest[1] < 0 { stops |= stop_bit(1, false) }
      rest[1] = 0
      spec origin = place_of(box)
      spec legs = 0
      proof route_starts(view, motion.axes(), origin)
    } else {
      stops |= stop_bit(face.axis, face.outward < 0)
      rest[face.axis] = 0
      spec legs += 1
    }
  }

  never
}

proof fn sweep_is_leg(
  view: Filtered,
  way: routes.Way,
  start: Place,
  legs: Int,
  box: Hitbox,
  motion: Motion,
  swept: Sweep,
) {
  require 0 <= legs < max_legs,
    has_route(view, way, start, place_of(box), legs),
    not swept.is_stuck()
  require is_travel(motion), routes.is_along([motion.x, motion.y, motion.z], way)
  require is_short_of_end(box, motion, swept),
    is_sweep(view, box, motion, swept),
    is_way_clear(view, box, motion, swept)
  claim has_route(view, way, start, place_of(swept.box), legs + 1)

  spec (move, end) = (move_of(box, [motion.x, motion.y, motion.z]), place_of(swept.box))
  if swept.hit is some(hit) and hit.face is some(face) {
    spec stop = Crossing {
      axis: face.axis,
      distance: move.to_reach(hit.cell.axes(), 1, face.axis),
      speed: speed_of(move.travel, face.axis),
    }

    spec gone = travel_between(box.low, swept.box.low)
    stop_is_rounded(move, stop, gone, end)
    route_goes_on(view, way, start, legs, move, time_of(stop), end)
  } else {
    route_goes_on(view, way, start, legs, move, time_of(none), end)
  }
}
