// Places and directions. Positions are integers, so every query has one exact answer.

must only panic explicitly

pub const unit_bits = 10

// A position is measured in units, and a block is this many of them wide.
pub const block_size = 1 << unit_bits

// How many blocks the world reaches from the origin. A query multiplies two lengths in units, and
// this keeps the product within an Int.
pub const world_radius = 1 << 19

const radius_in_units = world_radius * block_size

pub type CellCoordinate = Int where -world_radius <= it < world_radius
pub type Coordinate = Int where -radius_in_units <= it <= radius_in_units

// 0 is x, 1 is y and 2 is z.
pub type Axis = Int where 0 <= it < 3

// What a solid cell is made of. The caller decides what each number means, and 0 is solid too.
pub type Block = u16

// A place for one block. It covers the points from x * block_size up to the next cell's.
pub data Cell { x: CellCoordinate, y: CellCoordinate, z: CellCoordinate }

// A position, in units.
pub data Point { x: Coordinate, y: Coordinate, z: Coordinate }

// How far something moves along each axis, in units.
pub data Motion { x: Int = 0, y: Int = 0, z: Int = 0 }

// A box whose sides are parallel to the axes. Touching a block doesn't count as overlapping it.
pub data Hitbox { low: Point, high: Point }
  where low.x < high.x and low.y < high.y and low.z < high.z

// A position was outside the world, or wasn't a number.
pub data OutsideWorld {}

OutsideWorld is Shown {
  fn text(self) -> Text {
    "a position isn't within {world_radius} blocks of the origin"
  }
}

// A side of a block. `outward` is the way that it faces along its axis.
pub table Face | axis: Axis | outward: Int {
  low_x        | 0          | -1
  high_x       | 0          | 1
  low_y        | 1          | -1
  high_y       | 1          | 1
  low_z        | 2          | -1
  high_z       | 2          | 1
}

pub fn Cell.new(x: CellCoordinate, y: CellCoordinate, z: CellCoordinate) -> Cell {
  Cell { x, y, z }
}

// The cell on the other side of a face, which is where a player would build. There's none beyond
// the edge of the world.
pub fn Cell.neighbor(self, face: Face) -> Cell? {
  var axes = @axes()
  axes[face.axis] += face.outward
  Cell {
    x: try CellCoordinate.of(axes[0]),
    y: try CellCoordinate.of(axes[1]),
    z: try CellCoordinate.of(axes[2]),
  }
}

pub fn Cell.center(self) -> Point {
  half = block_size / 2
  Point { x: @x * block_size + half, y: @y * block_size + half, z: @z * block_size + half }
}

pub fn Cell.axes(self) -> [Int; 3] { [@x, @y, @z] }

// The point that's nearest to a position in blocks.
pub fn Point.from_blocks(x: F64, y: F64, z: F64) -> Point fails OutsideWorld {
  limit = radius_in_units
  Point { x: to_units(x, limit), y: to_units(y, limit), z: to_units(z, limit) }
}

pub fn Point.to_blocks(self) -> (F64, F64, F64) { (in_blocks(@x), in_blocks(@y), in_blocks(@z)) }

pub fn Point.axes(self) -> [Int; 3] { [@x, @y, @z] }

// The coordinates of the cell that a point is in, which is outside the world for one on its top
// edge.
internal inline fn cell_holding(point: Point) -> [Int; 3] {
  [point.x >> unit_bits, point.y >> unit_bits, point.z >> unit_bits]
}

// The point after a motion. It fails if that's outside the world.
pub fn Point.moved(self, motion: Motion) -> Point fails OutsideWorld {
  claim if succeeds {
    result.x == @x + motion.x and result.y == @y + motion.y and result.z == @z + motion.z
  }

  claim succeeds == [@x + motion.x, @y + motion.y, @z + motion.z].all(
    n => -radius_in_units <= n <= radius_in_units
  )

  Point { x: add(@x, motion.x), y: add(@y, motion.y), z: add(@z, motion.z) }
}

// The motion that takes this point to another.
pub fn Point.motion_to(self, to: Point) -> Motion {
  Motion { x: to.x - @x, y: to.y - @y, z: to.z - @z }
}

// The motion that's nearest to one in blocks. It fails if that's longer than the world is wide.
pub fn Motion.from_blocks(x: F64, y: F64, z: F64) -> Motion fails OutsideWorld {
  limit = 2 * radius_in_units
  Motion { x: to_units(x, limit), y: to_units(y, limit), z: to_units(z, limit) }
}

pub fn Motion.axes(self) -> [Int; 3] { [@x, @y, @z] }

// The box after a motion, whatever is in its way. It fails if any of it is outside the world.
pub fn Hitbox.moved(self, motion: Motion) -> Hitbox fails OutsideWorld {
  Hitbox { low: @low.moved(motion), high: @high.moved(motion) }
}

// Whether a block in this cell would be partly inside the box.
pub fn Hitbox.overlaps(self, cell: Cell) -> Bool {
  3.all_below(axis => {
    start = cell.axes()[axis] * block_size
    @low.axes()[axis] < start + block_size and start < @high.axes()[axis]
  })
}

fn add(coordinate: Coordinate, units: Int) -> Coordinate fails OutsideWorld {
  sum = coordinate.checked_add(units) else fail OutsideWorld {}
  Coordinate.of(sum) else fail OutsideWorld {}
}

fn to_units(blocks: F64, limit: Size) -> Int fails OutsideWorld {
  claim if succeeds { -limit <= result <= limit }

  (blocks * F64(block_size)).round().to_int(-limit, limit) else fail OutsideWorld {}
}

fn in_blocks(units: Int) -> F64 { F64(units) / F64(block_size) }
