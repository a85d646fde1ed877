// Casts rays and sweeps boxes through a world of blocks that can be edited between any two queries.

pub module

import ./src/space

// Points are measured in units, and a block is this many of them wide.
pub const block_size = space.block_size

// Each coordinate of a cell is at least -world_radius, and less than world_radius.
pub const world_radius = space.world_radius

pub type Axis = space.Axis
pub type Block = space.Block
pub type Cell = space.Cell
pub type CellCoordinate = space.CellCoordinate
pub type Coordinate = space.Coordinate
pub type Face = space.Face
pub type OutsideWorld = space.OutsideWorld
pub type Point = space.Point
