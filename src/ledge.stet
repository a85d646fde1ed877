// Decides whether a box that has run into a wall can step up onto it.

import ./crossing { Crossing, Offset, Travel }
import ./filtered { Filtered }
import ./routes { can_rise, place_of }
import ./space { Axis, Hitbox, Motion, OutsideWorld, Point, block_size }
import ./sweep { is_in_block, overlaps, sweep, sweep_is_safe }

// How far a box steps up, or may, in units.
pub type StepHeight = Int where it >= 0

// The box has gone straight up to `risen`, and through no block.
pub spec fn is_clear_rise(view: Filtered, box: Hitbox, risen: Hitbox) -> Bool {
  (foot, rise) = (place_of(box), risen.low.y - box.low.y)
  place_of(risen) == foot.raised(rise)
    and if view.is_sound() { can_rise(view, foot, rise) and not is_in_block(view, risen) }
}

// Where a box steps up to, if it can. A sweep by `leg` has left it here, stopped on x or z after it
// had `gone` part of the way.
pub fn step_up(
  view: Filtered,
  box: Hitbox,
  axis: Axis,
  leg: Travel,
  gone: Travel,
  step_height: StepHeight,
) -> Hitbox? {
  proved require axis != 1
  claim if result is some(risen) {
    0 < risen.low.y - box.low.y <= step_height and is_clear_rise(view, box, risen)
  }

  other = 2 - axis
  stop = Crossing { axis, distance: gone[axis].abs(), speed: leg[axis].abs() }
  rounded = Crossing { axis: other, distance: gone[other].abs(), speed: leg[other].abs() }

  // Before its place was rounded, or by the rule for ties, the box may have been a little further
  // along the wall, and so have met one more column of it.
  aside = unit_along(other, if rounded.is_before(stop, leg) { leg[other] } else { 0 })

  // There's nothing to stand on below the world, and no room above it.
  try_step(view, box, unit_along(axis, leg[axis]), aside, step_height) catch _ { none }
}

fn try_step(
  view: Filtered,
  box: Hitbox,
  ahead: Motion,
  aside: Motion,
  step_height: StepHeight,
) -> Hitbox? fails OutsideWorld {
  claim if succeeds and result is some(risen) {
    0 < risen.low.y - box.low.y <= step_height and is_clear_rise(view, box, risen)
  }

  is_standing = overlaps(view, box.moved(Motion { y: -1 }))
  if not is_standing { return none }

  top = try highest_top(view, around(box, box.moved(ahead).moved(aside)))
  rise = top - box.low.y
  if not 0 < rise <= step_height { return none }

  risen = try lifted(view, box, rise)
  if is_stopped_at_once(view, risen, ahead, aside) { none } else { risen }
}

// Moves a box straight up, unless a block is in its way.
fn lifted(view: Filtered, box: Hitbox, rise: Offset) -> Hitbox? fails OutsideWorld {
  claim if succeeds and result is some(risen) {
    risen.low.y == box.low.y + rise and is_clear_rise(view, box, risen)
  }

  swept = sweep(view, box, Motion { y: rise })
  if swept.hit is not none { return none }
  proof if view.is_sound() { sweep_is_safe(view, box, Motion { y: rise }, swept) }
  swept.box
}

// The highest top of the blocks that a box overlaps. It's found by lowering the box's top layer.
fn highest_top(view: Filtered, box: Hitbox) -> Int? fails OutsideWorld {
  lid = Hitbox { low: Point { ..box.low, y: box.high.y - 1 }, high: box.high }
  hit = try sweep(view, lid, Motion { y: box.low.y - lid.low.y }).hit
  (hit.cell.y + 1) * block_size
}

// A block at the box's corner doesn't stop it if a wall beside the box turns it away first.
fn is_stopped_at_once(view: Filtered, box: Hitbox, ahead: Motion, aside: Motion) -> Bool
    fails OutsideWorld {
  overlaps(view, box.moved(ahead))
    or (overlaps(view, box.moved(ahead).moved(aside)) and not overlaps(view, box.moved(aside)))
}

// One unit along x or z, with the sign of `way`.
fn unit_along(axis: Axis, way: Int) -> Motion {
  if axis == 0 { Motion { x: way.sign() } } else { Motion { z: way.sign() } }
}

// The smallest box that holds both of these.
fn around(a: Hitbox, b: Hitbox) -> Hitbox {
  Hitbox {
    low: Point { x: min(a.low.x, b.low.x), y: min(a.low.y, b.low.y), z: min(a.low.z, b.low.z) },
    high: Point {
      x: max(a.high.x, b.high.x),
      y: max(a.high.y, b.high.y),
      z: max(a.high.z, b.high.z),
    },
  }
}
