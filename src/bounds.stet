// Cuboids that are made of whole chunks.

import ./space { Axis, Cell, CellCoordinate, world_radius }

// A chunk is a node at level 1 of the tree, and is this many cells wide.
pub const chunk_width = 16

// A coordinate of a plane between chunks.
pub type Plane = Int where -world_radius <= it <= world_radius and it % chunk_width == 0

// The cells from `low` up to but not including `high`.
pub data Bounds { low: [Plane; 3], high: [Plane; 3] }

pub const whole_world = Bounds { low: [-world_radius; 3], high: [world_radius; 3] }

// The smallest bounds that hold these two corners.
pub fn Bounds.around(low: Cell, high: Cell) -> Bounds {
  Bounds {
    low: [plane_below(low.x), plane_below(low.y), plane_below(low.z)],
    high: [plane_above(high.x), plane_above(high.y), plane_above(high.z)],
  }
}

fn plane_below(cell: CellCoordinate) -> Plane { (cell >> 4) * chunk_width }

fn plane_above(cell: CellCoordinate) -> Plane { ((cell >> 4) + 1) * chunk_width }

pub inline fn Bounds.has(self, cell: [Int; 3]) -> Bool {
  @low[0] <= cell[0] < @high[0] and @low[1] <= cell[1] < @high[1] and @low[2] <= cell[2] < @high[2]
}

pub fn Bounds.holds(self, other: Bounds) -> Bool {
  every axis in 0..3 {
    @low[axis] <= other.low[axis] and other.high[axis] <= @high[axis]
  }
}

pub fn Bounds.joined(self, other: Bounds) -> Bounds {
  var both = self
  for axis in 0..3 {
    both.low[axis] = min(@low[axis], other.low[axis])
    both.high[axis] = max(@high[axis], other.high[axis])
  }

  both
}

// Moves each side out, as far as the world allows.
pub fn Bounds.expanded(self, cells: Plane) -> Bounds {
  var wider = self
  for axis in 0..3 {
    wider.low[axis] = max(@low[axis] - cells, -world_radius)
    wider.high[axis] = min(@high[axis] + cells, world_radius)
  }

  wider
}

// How many cells are between them, on the axis where that's most. It's negative if they overlap.
pub fn Bounds.gap_to(self, other: Bounds) -> Int {
  max(@gap_along(other, 0), max(@gap_along(other, 1), @gap_along(other, 2)))
}

// Cuts off one side, so as to leave out `other` and keep as much as it can around `center`.
pub fn Bounds.without(self, other: Bounds, center: Bounds) -> Bounds {
  var axis: Axis = 0, rest = self
  for wider in 1..3 {
    if center.gap_along(other, wider) > center.gap_along(other, axis) { axis = wider }
  }

  if other.low[axis] >= center.high[axis] {
    rest.high[axis] = min(@high[axis], other.low[axis])
  } else {
    rest.low[axis] = max(@low[axis], other.high[axis])
  }

  rest
}

fn Bounds.gap_along(self, other: Bounds, axis: Axis) -> Int {
  max(other.low[axis] - @high[axis], @low[axis] - other.high[axis])
}

pub fn Bounds.chunk_count(self) -> Int { @chunks_along(0) * @chunks_along(1) * @chunks_along(2) }

pub fn Bounds.chunks_along(self, axis: Axis) -> Int { (@high[axis] - @low[axis]) / chunk_width }
