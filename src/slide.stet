// Moves a box as a player would expect to move: what stops it on one axis leaves the others free.

import ./short_slide
import ./space { Axis, Face, Hitbox, Motion, OutsideWorld }
import ./sweep { sweep }
import ./tree { Tree }

pub type Slide {
  pub readonly box: Hitbox,
  pub readonly is_stuck: Bool,  // It had a block inside it, and so didn't move.
  stops: u8,                    // A `stop_bit` for each way that it was stopped.
}

// Whether it ran into this side of some block. If y is up, :high_y means that it's on the ground.
pub fn Slide.was_stopped_by(self, face: Face) -> Bool {
  (@stops & stop_bit(face.axis, face.outward < 0)) != 0
}

internal inline fn stop_bit(axis: Axis, is_rising: Bool) -> u8 {
  u8(1) << (2 * axis + Int(is_rising))
}

internal fn Slide.stuck(box: Hitbox) -> Slide { Slide { box, is_stuck: true, stops: 0 } }

internal fn Slide.ended(box: Hitbox, stops: u8) -> Slide { Slide { box, is_stuck: false, stops } }

pub simd fn slide(tree: Tree, box: Hitbox, motion: Motion) -> Slide fails OutsideWorld {
  short_slide.slide(tree.window, box, motion) else slide_by_sweeps(tree, box, motion)
}

fn slide_by_sweeps(tree: Tree, start: Hitbox, motion: Motion) -> Slide fails OutsideWorld {
  var box = start, rest = motion.axes(), stops: u8 = 0

  // Each hit ends the motion on an axis that had some, so there are at most three.
  loop {
    swept = sweep(tree, box, Motion { x: rest[0], y: rest[1], z: rest[2] })
    gone = box.low.motion_to(swept.box.low).axes()
    box = swept.box
    hit = swept.hit else return Slide.ended(box, stops)
    face = hit.face else return Slide.stuck(start)
    stops |= stop_bit(face.axis, face.outward < 0)
    for axis in 0..3 { rest[axis] -= gone[axis] }
    rest[face.axis] = 0
  }
}
