// Places and directions. Positions are integers, so every query has one exact answer.

pub const unit_bits = 10

// A position is measured in units, and a block is this many of them wide.
pub const block_size = 1 << unit_bits

// How many blocks the world reaches from the origin. A query multiplies two lengths in units, and
// this keeps the product within an Int.
pub const world_radius = 1 << 19

const radius_in_units = world_radius * block_size

pub type CellCoordinate = Int where -world_radius <= it < world_radius
pub type Coordinate = Int where -radius_in_units <= it <= radius_in_units

// 0 is x, 1 is y and 2 is z.
pub type Axis = Int where 0 <= it < 3

// What a solid cell is made of. The caller decides what each number means, and 0 is solid too.
pub type Block = u16

// A place for one block. It covers the points from x * block_size up to the next cell's.
pub data Cell { x: CellCoordinate, y: CellCoordinate, z: CellCoordinate }

// A position, in units.
pub data Point { x: Coordinate, y: Coordinate, z: Coordinate }

// A position was outside the world, or wasn't a number.
pub data OutsideWorld {}

OutsideWorld is Shown {
  fn text(self) -> Text {
    "a position isn't within {world_radius} blocks of the origin"
  }
}

// A side of a block. `outward` is the way that it faces along its axis.
pub table Face | axis: Axis | outward: Int {
  low_x        | 0          | -1
  high_x       | 0          | 1
  low_y        | 1          | -1
  high_y       | 1          | 1
  low_z        | 2          | -1
  high_z       | 2          | 1
}

pub fn Cell.new(x: CellCoordinate, y: CellCoordinate, z: CellCoordinate) -> Cell {
  Cell { x, y, z }
}

// The cell on the other side of a face, which is where a player would build. There's none beyond
// the edge of the world.
pub fn Cell.neighbor(self, face: Face) -> Cell? {
  var axes = @axes()
  axes[face.axis] += face.outward
  Cell {
    x: try CellCoordinate.of(axes[0]),
    y: try CellCoordinate.of(axes[1]),
    z: try CellCoordinate.of(axes[2]),
  }
}

pub fn Cell.center(self) -> Point {
  half = block_size / 2
  Point { x: @x * block_size + half, y: @y * block_size + half, z: @z * block_size + half }
}

pub fn Cell.axes(self) -> [Int; 3] { [@x, @y, @z] }

// The point that's nearest to a position in blocks.
pub fn Point.from_blocks(x: F64, y: F64, z: F64) -> Point fails OutsideWorld {
  Point { x: to_coordinate(x), y: to_coordinate(y), z: to_coordinate(z) }
}

pub fn Point.to_blocks(self) -> (F64, F64, F64) { (in_blocks(@x), in_blocks(@y), in_blocks(@z)) }

pub fn Point.axes(self) -> [Int; 3] { [@x, @y, @z] }

fn to_coordinate(blocks: F64) -> Coordinate fails OutsideWorld {
  units = (blocks * F64(block_size)).round()
  units.to_int(-radius_in_units, radius_in_units) else fail OutsideWorld {}
}

fn in_blocks(units: Int) -> F64 { F64(units) / F64(block_size) }
