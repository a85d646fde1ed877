// Says where a moving box is at any moment, with no rounding, for the claims of sweeps and slides.
// It has no code.

import ./crossing { Crossing, Travel, gap_to, speed_of }
import ./space { Axis, Hitbox, block_size, world_radius }

// A moment that's `gone / whole` of the way through a move.
pub spec data Time { gone: Int, whole: Int }

pub spec fn Time.is_in_move(self) -> Bool { 0 <= @gone <= @whole and @whole > 0 }

pub spec data Move { low: [Int; 3], high: [Int; 3], travel: Travel }

pub spec fn move_of(box: Hitbox, travel: Travel) -> Move {
  Move { low: box.low.axes(), high: box.high.axes(), travel }
}

// How far the box's front is past a cell's low side, and its back is short of the high side. Both
// are multiplied by `time.whole`.
pub spec fn Move.past_low(self, cell: [Int; 3], time: Time, axis: Axis) -> Int {
  (@high[axis] - cell[axis] * block_size) * time.whole + @travel[axis] * time.gone
}

pub spec fn Move.short_of_high(self, cell: [Int; 3], time: Time, axis: Axis) -> Int {
  ((cell[axis] + 1) * block_size - @low[axis]) * time.whole - @travel[axis] * time.gone
}

// Whether the box is partly inside a cell at some moment.
pub spec fn Move.overlaps(self, cell: [Int; 3], time: Time) -> Bool {
  time.is_in_move() and every axis in 0..3 {
    @past_low(cell, time, axis) > 0 and @short_of_high(cell, time, axis) > 0
  }
}

// The same, but touching the cell is enough.
pub spec fn Move.touches(self, cell: [Int; 3], time: Time) -> Bool {
  time.is_in_move() and every axis in 0..3 {
    @past_low(cell, time, axis) >= 0 and @short_of_high(cell, time, axis) >= 0
  }
}

// The box has some volume, and starts and ends in the world.
pub spec fn Move.is_valid(self) -> Bool {
  edge = world_radius * block_size
  every axis in 0..3 {
    @low[axis] < @high[axis]
      and -edge <= @low[axis] + min(@travel[axis], 0)
      and @high[axis] + max(@travel[axis], 0) <= edge
  }
}

// The words below say the same without naming a moment. A cube is given by its lowest cell and its
// width in cells. These two are how far the box has to go along one axis to touch it, and to clear
// it.
pub spec fn Move.to_reach(self, cube: [Int; 3], width: Int, axis: Axis) -> Int {
  gap_to(@low[axis], @high[axis], @travel[axis], cube[axis] * block_size, width * block_size)
}

pub spec fn Move.to_clear(self, cube: [Int; 3], width: Int, axis: Axis) -> Int {
  if @travel[axis] > 0 {
    (cube[axis] + width) * block_size - @low[axis]
  } else {
    @high[axis] - cube[axis] * block_size
  }
}

// The box is level with the cube on this axis, at some time.
pub spec fn Move.is_level(self, cube: [Int; 3], width: Int, axis: Axis) -> Bool {
  @to_clear(cube, width, axis) > 0 and @to_reach(cube, width, axis) < speed_of(@travel, axis)
}

pub spec fn Move.spans(self, cube: [Int; 3], width: Int) -> Bool {
  @is_level(cube, width, 0) and @is_level(cube, width, 1) and @is_level(cube, width, 2)
}

// The box reaches the cube on one axis before it clears it on another.
pub spec fn Move.reaches_first(self, cube: [Int; 3], width: Int, a: Axis, b: Axis) -> Bool {
  @travel[a] == 0
    or @travel[b] == 0
    or @to_reach(cube, width, a) * speed_of(@travel, b)
      < @to_clear(cube, width, b) * speed_of(@travel, a)
}

// Whether the cube is in the box's way.
pub spec fn Move.meets(self, cube: [Int; 3], width: Int) -> Bool {
  opaque

  claim if result { @spans(cube, width) }

  @spans(cube, width) and every a in 0..3 {
    every b in 0..3 { @reaches_first(cube, width, a, b) }
  }
}

pub proof fn ratios_are_ordered(a: Int, b: Int, c: Int, d: Int, e: Int, f: Int) {
  require b > 0, d > 0, f > 0, a * d <= c * b, c * f <= e * d
  claim a * f <= e * b and if a * d < c * b or c * f < e * d { a * f < e * b }
}

// At a moment, the box has reached the cube on this axis, and hasn't cleared it.
pub spec fn Move.is_at(self, cube: [Int; 3], width: Int, time: Time, axis: Axis) -> Bool {
  gone = speed_of(@travel, axis) * time.gone
  @to_reach(cube, width, axis) * time.whole <= gone < @to_clear(cube, width, axis) * time.whole
}

pub proof fn one_moment_shows_meeting(move: Move, cube: [Int; 3], width: Int, time: Time) {
  require move.spans(cube, width),
    time.whole > 0,
    every axis in 0..3 { move.is_at(cube, width, time, axis) }
  claim move.meets(cube, width)

  // The moment is after the box reaches the cube on any axis, and before it clears it on any other.
  unfold move.meets(cube, width)
  prove every a in 0..3 {
    every b in 0..3 { move.reaches_first(cube, width, a, b) }
  } by {
    prove move.is_at(cube, width, time, a) and move.is_at(cube, width, time, b)
    ratios_are_ordered(
      move.to_reach(cube, width, a),
      speed_of(move.travel, a),
      time.gone,
      time.whole,
      move.to_clear(cube, width, b),
      speed_of(move.travel, b),
    )
  }
}

proof fn sides_agree(move: Move, cell: [Int; 3], time: Time, axis: Axis) {
  spec gone = speed_of(move.travel, axis) * time.gone
  spec (front, back) = (
    gone - move.to_reach(cell, 1, axis) * time.whole,
    move.to_clear(cell, 1, axis) * time.whole - gone,
  )
  claim (move.past_low(cell, time, axis), move.short_of_high(cell, time, axis))
    == if move.travel[axis] > 0 { (front, back) } else { (back, front) }
}

// A cell that the box is ever in is in its way.
pub proof fn overlap_is_meeting(move: Move, cell: [Int; 3], time: Time) {
  require move.overlaps(cell, time)
  claim move.meets(cell, 1)
  claim every axis in 0..3 {
    move.to_reach(cell, 1, axis) * time.whole < speed_of(move.travel, axis) * time.gone
  }

  prove every axis in 0..3 {
    move.is_at(cell, 1, time, axis) and move.is_level(cell, 1, axis)
  }
}

// When the box has reached a cell on every axis.
pub spec fn Move.arrival(self, cell: [Int; 3]) -> Time {
  @later(cell, @later(cell, @later(cell, Time { gone: 0, whole: 1 }, 0), 1), 2)
}

spec fn Move.later(self, cell: [Int; 3], time: Time, axis: Axis) -> Time {
  mine = Time { gone: @to_reach(cell, 1, axis), whole: speed_of(@travel, axis) }
  if mine.whole > 0 and mine.gone * time.whole > time.gone * mine.whole { mine } else { time }
}

// The box has cleared the cell on no axis by then, and has reached it on the first `count`.
spec fn Move.is_arriving(self, cell: [Int; 3], time: Time, count: Int) -> Bool {
  0 <= time.gone < time.whole and every axis in 0..3 {
    gone = speed_of(@travel, axis) * time.gone
    gone < @to_clear(cell, 1, axis) * time.whole
      and (axis >= count or @to_reach(cell, 1, axis) * time.whole <= gone)
  }
}

proof fn later_is_arriving(move: Move, cell: [Int; 3], time: Time, axis: Axis) {
  require move.meets(cell, 1), move.is_arriving(cell, time, axis)

  spec next = move.later(cell, time, axis)
  claim move.is_arriving(cell, next, axis + 1)
}

// A cell that's in the box's way is touched when the box arrives, and entered just afterward.
pub proof fn meeting_is_overlap(move: Move, cell: [Int; 3]) {
  require move.meets(cell, 1)

  spec time = move.arrival(cell)
  spec after = Time { gone: (time.gone << 31) + 1, whole: time.whole << 31 }
  claim move.touches(cell, time) and move.overlaps(cell, after)

  spec start = Time { gone: 0, whole: 1 }
  later_is_arriving(move, cell, start, 0)
  later_is_arriving(move, cell, move.later(cell, start, 0), 1)
  later_is_arriving(move, cell, move.later(cell, move.later(cell, start, 0), 1), 2)
  prove move.is_arriving(cell, time, 3)
  prove every axis in 0..3 {
    move.past_low(cell, time, axis) >= 0 and move.short_of_high(cell, time, axis) >= 0
  } by {
    sides_agree(move, cell, time, axis)
  }

  prove every axis in 0..3 {
    move.past_low(cell, after, axis) > 0 and move.short_of_high(cell, after, axis) > 0
  } by {
    sides_agree(move, cell, after, axis)
    prove move.is_level(cell, 1, axis)
  }
}

// Where a box is after it has gone this far, with no more to go.
pub spec fn Move.overlaps_after(self, cell: [Int; 3], gone: Travel) -> Bool {
  every axis in 0..3 {
    @low[axis] + gone[axis] < (cell[axis] + 1) * block_size
      and cell[axis] * block_size < @high[axis] + gone[axis]
  }
}

// Rounding can't push a box into a block. Blocks start and end on whole units, so a box that's
// between two units already overlaps each cell that it would at either of them.
pub proof fn rounding_adds_no_overlap(move: Move, stop: Crossing, gone: Travel, cell: [Int; 3]) {
  require stop.is_in_move(move.travel),
    stop.has_gone(move.travel, gone),
    move.overlaps_after(cell, gone)

  spec time = Time { gone: stop.distance, whole: stop.speed }
  claim move.overlaps(cell, time)

  // An overlap is at least a unit deep, and rounding moves the box by less than that.
  prove every axis in 0..3 {
    move.past_low(cell, time, axis) > 0 and move.short_of_high(cell, time, axis) > 0
  } by {
    prove ((cell[axis] + 1) * block_size - move.low[axis] - gone[axis]) * stop.speed >= stop.speed
    prove (move.high[axis] + gone[axis] - cell[axis] * block_size) * stop.speed >= stop.speed
    prove -stop.speed
        < move.travel[axis] * stop.distance - gone[axis] * stop.speed
        < stop.speed by {
      cases move.travel[axis] < 0
    }
  }
}
