// Moves a box as a player would expect to move: what stops it on one axis leaves the others free.

import ./space { Face, Hitbox, Motion, OutsideWorld }
import ./sweep { sweep }
import ./tree { Tree }

pub type Slide {
  pub readonly box: Hitbox,
  pub readonly is_stuck: Bool = false,  // It had a block inside it, and so didn't move.
  faces: [Face?; 3] = [none; 3],        // What stopped it on each axis.
}

// Whether it ran into this side of some block. If y is up, :high_y means that it's on the ground.
pub fn Slide.was_stopped_by(self, face: Face) -> Bool { @faces[face.axis] == face }

pub fn slide(tree: Tree, box: Hitbox, motion: Motion) -> Slide fails OutsideWorld {
  var slid = Slide { box }, rest = motion.axes()

  // Each hit ends the motion on an axis that had some, so there are at most three.
  loop {
    swept = sweep(tree, slid.box, Motion { x: rest[0], y: rest[1], z: rest[2] })
    gone = slid.box.low.motion_to(swept.box.low).axes()
    slid.box = swept.box
    hit = swept.hit else return slid
    face = hit.face else return Slide { box, is_stuck: true }
    slid.faces[face.axis] = face
    for axis in 0..3 { rest[axis] -= gone[axis] }
    rest[face.axis] = 0
  }
}
