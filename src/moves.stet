// Says where a moving box is at any moment, with no rounding, for the claims of sweeps and slides.
// It has no code.

import ./crossing { Travel }
import ./space { Axis, Hitbox, block_size }

// A moment that's `gone / whole` of the way through a move.
pub spec data Time { gone: Int, whole: Int }

pub spec fn Time.is_in_move(self) -> Bool { 0 <= @gone <= @whole and @whole > 0 }

pub spec data Move { low: [Int; 3], high: [Int; 3], travel: Travel }

pub spec fn move_of(box: Hitbox, travel: Travel) -> Move {
  Move { low: box.low.axes(), high: box.high.axes(), travel }
}

// How far the box's front is past a cell's low side, and its back is short of the high side. Both
// are multiplied by `time.whole`.
pub spec fn Move.past_low(self, cell: [Int; 3], time: Time, axis: Axis) -> Int {
  (@high[axis] - cell[axis] * block_size) * time.whole + @travel[axis] * time.gone
}

pub spec fn Move.short_of_high(self, cell: [Int; 3], time: Time, axis: Axis) -> Int {
  ((cell[axis] + 1) * block_size - @low[axis]) * time.whole - @travel[axis] * time.gone
}

// Whether the box is partly inside a cell at some moment.
pub spec fn Move.overlaps(self, cell: [Int; 3], time: Time) -> Bool {
  time.is_in_move() and every axis in 0..3 {
    @past_low(cell, time, axis) > 0 and @short_of_high(cell, time, axis) > 0
  }
}

// The same, but touching the cell is enough.
pub spec fn Move.touches(self, cell: [Int; 3], time: Time) -> Bool {
  time.is_in_move() and every axis in 0..3 {
    @past_low(cell, time, axis) >= 0 and @short_of_high(cell, time, axis) >= 0
  }
}
