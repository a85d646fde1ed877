// Says which cells the window holds, for the claims of the queries. It has no code.

part of window

pub spec fn Window.covers(self, cell: [Int; 3]) -> Bool {
  @low[0] <= cell[0] < @low[0] + @size[0]
    and @low[1] <= cell[1] < @low[1] + @size[1]
    and @low[2] <= cell[2] < @low[2] + @size[2]
}

pub spec fn Window.spot_for(self, cell: [Int; 3]) -> Spot {
  opaque

  packed(cell[0] - @low[0], cell[1] - @low[1], cell[2] - @low[2])
}

pub spec fn Window.cell_for(self, spot: Spot) -> [Int; 3] {
  [@low[0] + field_of(spot, 0), @low[1] + field_of(spot, 1), @low[2] + field_of(spot, 2)]
}

// Whether a spot is in the window, and stands for this cell.
pub spec fn Window.is_at(self, spot: Spot, cell: [Int; 3]) -> Bool {
  @covers(cell)
    and is_spot(spot)
    and field_of(spot, 0) == cell[0] - @low[0]
    and field_of(spot, 1) == cell[1] - @low[1]
    and field_of(spot, 2) == cell[2] - @low[2]
}

pub spec fn Window.chunk_of(self, cell: [Int; 3]) -> Chunk {
  opaque

  @chunks.get(@index_of(@spot_for(cell))) else Chunk {}
}

pub spec fn Window.leaf_of(self, cell: [Int; 3]) -> u64 {
  opaque

  row = @masks.get(@chunk_of(cell).masks) else return 0
  row[place_of(@spot_for(cell))]
}

pub spec fn Window.paint_of(self, cell: [Int; 3]) -> Paint {
  opaque

  row = @paints.get(@chunk_of(cell).paints) else return 0
  row[place_of(@spot_for(cell))]
}

// The kind of a cell's block, if it has one.
pub spec fn Window.block_at(self, mixes: Mixes, cell: [Int; 3]) -> Block {
  mixes.block_in(@paint_of(cell), slot_in(cell, 0))
}

pub spec fn Window.chunk_or_none(self, index: Int) -> Chunk { @chunks.get(index) else Chunk {} }

// The leaf at a spot of the chunk that has this index.
pub spec fn Window.leaf_in(self, index: Int, spot: Spot) -> Node {
  chunk = @chunk_or_none(index)
  masks = @masks.get(chunk.masks) else return Node {}
  paints = @paints.get(chunk.paints) else return Node {}
  Node { mask: masks[place_of(spot)], contents: paints[place_of(spot)] }
}

pub spec fn Window.has_block(self, cell: [Int; 3]) -> Bool {
  @covers(cell) and has_bit(@leaf_of(cell), slot_in(cell, 0))
}

// Each chunk's masks agree with its leaves, and the extent has every block. The edits are only
// tested to keep this so.
pub spec fn Window.is_tidy(self) -> Bool {
  opaque

  every cell: [Int; 3] {
    if @covers(cell) {
      (if @has_block(cell) { has_bit(@chunk_of(cell).mask, slot_in(cell, 1)) })
        and (if @has_block(cell) { @extent.bounds.has(cell) })
        and (if has_bit(@chunk_of(cell).full, slot_in(cell, 1)) { @has_block(cell) })
    }
  }
}

// The slot that a cell is in, in its leaf (level 0) or its chunk (level 1).
pub spec fn slot_in(cell: [Int; 3], level: LowLevel) -> Slot {
  opaque

  claim every axis in 0..3 { digit_of(result, axis) == digit_in(cell[axis], level) }

  digit_in(cell[0], level) + 4 * digit_in(cell[1], level) + 16 * digit_in(cell[2], level)
}

pub spec fn digit_in(coordinate: Int, level: LowLevel) -> Int {
  (if level == 0 { coordinate } else { coordinate >> 2 }) & 3
}

// Whether a cell is in the leaf or the chunk whose lowest cell is `corner`.
pub spec fn is_in_node(cell: [Int; 3], corner: [Int; 3], level: LowLevel) -> Bool {
  if level == 0 {
    corner[0] == (cell[0] >> 2) * 4
      and corner[1] == (cell[1] >> 2) * 4
      and corner[2] == (cell[2] >> 2) * 4
  } else {
    corner[0] == (cell[0] >> 4) * 16
      and corner[1] == (cell[1] >> 4) * 16
      and corner[2] == (cell[2] >> 4) * 16
  }
}

// A cell is in the world, or just beside it.
pub spec fn is_near_world(cell: [Int; 3]) -> Bool {
  -world_radius - 16 <= cell[0] <= world_radius
    and -world_radius - 16 <= cell[1] <= world_radius
    and -world_radius - 16 <= cell[2] <= world_radius
}

// A part of a region leaves out only what's past all of the window's blocks.
pub spec fn Window.keeps_blocks(self, whole: Region, part: Region) -> Bool {
  part.is_valid() and every axis in 0..3 {
    (low, high) = (field_of(whole.low, axis), field_of(whole.high, axis))
    low <= field_of(part.low, axis) <= max(low, @extent.bounds.low[axis] - @low[axis])
      and min(high, @extent.bounds.high[axis] - 1 - @low[axis]) <= field_of(part.high, axis) <= high
  }
}
