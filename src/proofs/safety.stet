// What the right answer to a sweep means for the box.

part of sweep

pub spec fn is_in_block(view: Filtered, box: Hitbox) -> Bool {
  any cell: [Int; 3] {
    view.has_block(cell) and move_of(box, [0; 3]).overlaps_after(cell, [0; 3])
  }
}

pub spec fn Sweep.is_stuck(self) -> Bool { @hit is some(hit) and hit.face is none }

// At no moment up to where it's stopped, with no rounding, is the box in a block.
pub spec fn is_way_clear(view: Filtered, box: Hitbox, motion: Motion, swept: Sweep) -> Bool {
  is_travel(motion) and every cell: [Int; 3] {
    every time: Time {
      if view.has_block(cell)
          and move_of(box, [motion.x, motion.y, motion.z]).overlaps(cell, time) {
        swept.hit is some(hit)
          and hit.face is some(face)
          and speed_of([motion.x, motion.y, motion.z], face.axis) * time.gone
            > speed_of(travel_between(box.low, swept.box.low), face.axis) * time.whole
      }
    }
  }
}

// What stopped the box is a block that it would have entered, and no block covers the face that it
// hit. So that isn't a seam between two blocks.
pub spec fn is_stop_fair(view: Filtered, box: Hitbox, motion: Motion, hit: Hit) -> Bool {
  cell = hit.cell.axes()
  is_travel(motion)
    and view.has_block(cell)
    and (any time: Time {
      move_of(box, [motion.x, motion.y, motion.z]).overlaps(cell, time)
    })
    and if hit.face is some(face) { not view.has_block(beside(hit.cell, face)) }
}

spec fn beside(cell: Cell, face: space.Face) -> [Int; 3] {
  step = face.outward
  [
    cell.x + step * Int(face.axis == 0),
    cell.y + step * Int(face.axis == 1),
    cell.z + step * Int(face.axis == 2),
  ]
}

proof fn overlap_is_later(view: Filtered, move: Move, first: Contact, cell: [Int; 3], time: Time) {
  require is_first(view, move, first), view.has_block(cell), move.overlaps(cell, time)
  claim if first.crossing is some(stop) { stop.distance * time.whole < stop.speed * time.gone }

  overlap_is_meeting(move, cell, time)
  unfold beats(move, first, cell, 1)
  if first.crossing is some(stop) and stop.distance * time.whole >= stop.speed * time.gone {
    prove every axis in 0..3 { reaches_before(move, cell, 1, stop, axis) } by {
      ratios_are_ordered(
        move.to_reach(cell, 1, axis),
        speed_of(move.travel, axis),
        time.gone,
        time.whole,
        stop.distance,
        stop.speed,
      )
    }
  }
}

proof fn stop_is_open(view: Filtered, move: Move, stop: Crossing, cell: [Int; 3], near: [Int; 3]) {
  require move.is_valid(), is_first(view, move, Contact { crossing: stop, corner: cell })
  require every axis in 0..3 {
    near[axis] == cell[axis] - if axis == stop.axis { move.travel[axis].sign() } else { 0 }
  }

  claim not view.has_block(near)

  spec (first, time) =
    (Contact { crossing: stop, corner: cell }, Time { gone: stop.distance, whole: stop.speed })
  arrival_decides(move, first, 1)
  prove every axis in 0..3 {
    move.is_level(near, 1, axis)
      and move.is_at(near, 1, time, axis)
      and reaches_before(move, near, 1, stop, axis)
  } by {
    prove move.is_level(cell, 1, axis)
    prove reaches_by(move, cell, 1, stop, axis) and not is_cleared(move, cell, 1, stop, axis)
    if axis == stop.axis {
      prove move.to_reach(near, 1, axis) < stop.distance < move.to_clear(near, 1, axis)
    }
  }

  one_moment_shows_meeting(move, near, 1, time)
}

pub proof fn sweep_is_safe(view: Filtered, box: Hitbox, motion: Motion, swept: Sweep) {
  require is_short_of_end(box, motion, swept), is_sweep(view, box, motion, swept)

  spec move = move_of(box, [motion.x, motion.y, motion.z])

  require move.is_valid()

  claim swept.is_stuck() == is_in_block(view, box)
  claim swept.is_stuck()
    or (is_way_clear(view, box, motion, swept) and not is_in_block(view, swept.box))
  claim if swept.hit is some(hit) { is_stop_fair(view, box, motion, hit) }

  if swept.hit is some(hit) {
    spec cell = hit.cell.axes()
    meeting_is_overlap(move, cell)
    if hit.face is some(face) {
      spec stop = Crossing {
        axis: face.axis,
        distance: move.to_reach(cell, 1, face.axis),
        speed: speed_of(move.travel, face.axis),
      }

      stop_is_open(view, move, stop, cell, beside(hit.cell, face))
      stop_is_safe(view, box, swept.box, move.travel, stop, cell)
    } else {
      prove every axis in 0..3 {
        move.is_level(cell, 1, axis) and reaches_by(move, cell, 1, none, axis)
      }
    }
  } else {
    free_move_is_safe(view, box, swept.box, move.travel)
  }
}

proof fn stop_is_safe(
  view: Filtered,
  box: Hitbox,
  end: Hitbox,
  travel: Travel,
  stop: Crossing,
  first: [Int; 3],
) {
  spec (move, gone) = (move_of(box, travel), travel_between(box.low, end.low))

  require is_first(view, move, Contact { crossing: stop, corner: first }),
    stop.has_gone(travel, gone)
  require travel_between(box.high, end.high) == gone

  claim not is_in_block(view, box) and not is_in_block(view, end)
  claim every cell: [Int; 3] {
    every time: Time {
      if view.has_block(cell) and move.overlaps(cell, time) {
        stop.distance * time.whole < stop.speed * time.gone
      }
    }
  } by {
    overlap_is_later(view, move, Contact { crossing: stop, corner: first }, cell, time)
  }

  prove every cell: [Int; 3] {
    not (view.has_block(cell) and move_of(box, [0; 3]).overlaps_after(cell, [0; 3]))
  } by {
    overlap_is_later(view, move, Contact { crossing: stop, corner: first }, cell, Time {
      gone: 0,
      whole: 1,
    })
  }

  prove every cell: [Int; 3] {
    not (view.has_block(cell) and move_of(end, [0; 3]).overlaps_after(cell, [0; 3]))
  } by {
    rounding_adds_no_overlap(move, stop, gone, cell)
    overlap_is_later(view, move, Contact { crossing: stop, corner: first }, cell, Time {
      gone: stop.distance,
      whole: stop.speed,
    })
  }
}

proof fn free_move_is_safe(view: Filtered, box: Hitbox, end: Hitbox, travel: Travel) {
  spec move = move_of(box, travel)

  require travel_between(box.low, end.low) == travel, travel_between(box.high, end.high) == travel
  require every cell: [Int; 3] { not (view.has_block(cell) and move.meets(cell, 1)) }

  claim not is_in_block(view, box) and not is_in_block(view, end)
  claim every cell: [Int; 3] {
    every time: Time { not (view.has_block(cell) and move.overlaps(cell, time)) }
  } by {
    overlap_is_meeting(move, cell, time)
  }

  prove every cell: [Int; 3] {
    not (view.has_block(cell) and move_of(box, [0; 3]).overlaps_after(cell, [0; 3]))
  } by {
    overlap_is_meeting(move, cell, Time { gone: 0, whole: 1 })
  }

  prove every cell: [Int; 3] {
    not (view.has_block(cell) and move_of(end, [0; 3]).overlaps_after(cell, [0; 3]))
  } by {
    overlap_is_meeting(move, cell, Time { gone: 1, whole: 1 })
  }
}
