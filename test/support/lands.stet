// Builds square lands of level ground, with a post on each patch of 16 x 16 blocks.

import voxels { Cell, World }

pub const width = 256

// A land's lowest x and z, and the y of its ground's highest block.
pub data Place { x: Int = 0, z: Int = 0, top: Int = 19 }

pub const home = Place {}
pub const away = Place { x: 20_000, z: 20_000 }

// Patches are built a row at a time, and which way the rows run decides how the window grows.
pub type Rows = along_x | along_z

pub fn build_land(edit world: World, land: Place, side: Int = width, rows: Rows = :along_z) {
  for row in 0..side by 16 {
    for along in 0..side by 16 {
      (x, z) = match rows {
        :along_x => (land.x + along, land.z + row)
        :along_z => (land.x + row, land.z + along)
      }

      world.fill(Cell(x, 0, z), Cell(x + 15, land.top, z + 15), 1)
      world.fill(Cell(x + 3, land.top + 1, z + 5), Cell(x + 3, land.top + 6, z + 5), 2)
    }
  }
}
