// Why a cell's spot leads to that cell's chunk, leaf and paint in the window.

part of window

proof fn window_has_its_cuboid(window: Window, spot: Spot) {
  claim if window.has(spot) {
    window.is_open() and every axis in 0..3 { field_of(spot, axis) < window.size[axis] }
  }

  if window.is_open() {
    packing_keeps_fields(window.size[0] - 1, window.size[1] - 1, window.size[2] - 1)
  }
}

pub proof fn spot_is_right(window: Window, cell: [Int; 3]) {
  require is_near_world(cell)

  spec spot = window.spot_for(cell)
  claim window.has(spot) == window.covers(cell)
  claim if window.covers(cell) { window.is_at(spot, cell) }
  claim if window.covers(cell) {
    slot_at(spot, 0) == slot_in(cell, 0) and slot_at(spot, 1) == slot_in(cell, 1)
  }

  spec (x, y, z) = (cell[0] - window.low[0], cell[1] - window.low[1], cell[2] - window.low[2])
  if window.is_open() {
    packing_keeps_fields(window.size[0] - 1, window.size[1] - 1, window.size[2] - 1)
    region_has_its_cuboid(Region { low: 0, high: window.last }, x, y, z)
  }

  if window.covers(cell) {
    packing_keeps_fields(x, y, z)

    digits_decide(slot_at(spot, 0), slot_in(cell, 0))
    digits_decide(slot_at(spot, 1), slot_in(cell, 1))
  }
}

pub proof fn extent_has_block(window: Window, cell: [Int; 3]) {
  require window.is_tidy(), window.has_block(cell)
  claim window.extent.bounds.has(cell)
}

pub proof fn digits_decide(a: Slot, b: Slot) {
  require digit_of(a, 0) == digit_of(b, 0),
    digit_of(a, 1) == digit_of(b, 1),
    digit_of(a, 2) == digit_of(b, 2)
  claim a == b
}

// Steps between cells are steps between their spots.
pub proof fn spots_add(window: Window, cell: [Int; 3], other: [Int; 3]) {
  claim window.spot_for(other)
    == window.spot_for(cell) +% packed(other[0] - cell[0], other[1] - cell[1], other[2] - cell[2])
}

// A cell has the chunk and the leaf of its node's corner.
pub proof fn node_is_shared(window: Window, cell: [Int; 3], corner: [Int; 3], level: LowLevel) {
  require is_in_node(cell, corner, level), window.covers(cell) or window.covers(corner)
  claim window.covers(cell) and window.covers(corner)
  claim window.spot_for(corner) == corner_of(window.spot_for(cell), level)
  claim window.chunk_of(cell) == window.chunk_of(corner)
  claim if level == 0 { window.leaf_of(cell) == window.leaf_of(corner) }

  prove window.covers(cell) and window.covers(corner)

  spot_is_right(window, cell)
  spot_is_right(window, corner)
  spec (spot, first) = (window.spot_for(cell), window.spot_for(corner))
  prove every axis in 0..3 {
    field_of(first, axis) == field_of(corner_of(spot, level), axis)
  }

  spot_is_its_fields(corner_of(spot, level))
  prove first == corner_of(spot, level)
  prove (first >> 4) & (0xffff * every_field) == (spot >> 4) & (0xffff * every_field) by bits
  prove if level == 0 { place_of(first) == place_of(spot) } by bits
}

// What the code reads for a cell is what the claims call its chunk and its leaf.
pub proof fn reading_is_right(window: Window, cell: [Int; 3]) {
  require window.covers(cell)

  spec spot = window.spot_for(cell)
  claim window.has(spot) and window.is_at(spot, cell) and window.cell_for(spot) == cell
  claim window.reads_chunk(spot, window.chunk_of(cell))
    and window.has_row(window.chunk_of(cell).masks)
  claim window.reads(spot, window.leaf_of(cell)) and slot_at(spot, 0) == slot_in(cell, 0)

  spot_is_right(window, cell)
}

// The same for its paint, which `paint_at` finds unless the chunk's row is missing.
pub proof fn paint_is_read(window: Window, cell: [Int; 3]) {
  require window.covers(cell)

  spec spot = window.spot_for(cell)
  claim window.reads_chunk(spot, window.chunk_of(cell)) and slot_at(spot, 0) == slot_in(cell, 0)
  claim window.reads_paint(window.chunk_of(cell).paints, spot, window.paint_of(cell))

  reading_is_right(window, cell)
}

pub spec fn Window.reads_paint(self, row: u32, spot: Spot, paint: Paint) -> Bool {
  if @paints.get(row) is some(paints) { paints[place_of(spot)] == paint }
}

pub proof fn paint_is_shared(window: Window, leaf: [Int; 3]) {
  require window.covers(leaf)
  claim every cell: [Int; 3] {
    if is_in_node(cell, leaf, 0) { window.paint_of(cell) == window.paint_of(leaf) }
  } by {
    node_is_shared(window, cell, leaf, 0)
    spec spot = window.spot_for(cell)
    prove place_of(corner_of(spot, 0)) == place_of(spot) by bits
  }
}

// `chunk_at` finds this chunk at a spot.
pub spec fn Window.reads_chunk(self, spot: Spot, chunk: Chunk) -> Bool {
  @chunks.get(@index_of(spot)) == chunk
}

// `mask_at` finds this mask at a spot.
pub spec fn Window.reads(self, spot: Spot, mask: u64) -> Bool {
  @chunks.get(@index_of(spot)) is some(chunk)
    and @masks.get(chunk.masks) is some(row)
    and row[place_of(spot)] == mask
}

pub spec fn Window.has_row(self, row: u32) -> Bool { row < @masks.size }

proof fn index_is_in_grid(window: Window, spot: Spot) {
  require window.has(spot)
  claim (((spot >> 4) & (0xffff * every_field)) *% window.strides) >> (64 - field_bits)
    < window.chunks.size

  window_has_its_cuboid(window, spot)
  spec (x, y, z) = (field_of(spot, 0) / 16, field_of(spot, 1) / 16, field_of(spot, 2) / 16)
  prove (spot >> 4) & (0xffff * every_field)
    == x + (y << field_bits) + (z << (2 * field_bits)) by bits
  product_is_index(x, y, z, window.size[0] / 16, window.size[1] / 16, window.size[2] / 16)
}

proof fn product_is_index(x: Int, y: Int, z: Int, layers: Int, rows: Int, columns: Int) {
  require 0 <= x < layers <= 65_536, 0 <= y < rows <= 65_536, 0 <= z < columns <= 65_536
  require layers * rows * columns <= max_window_chunks

  spec chunk = u64(x + (y << field_bits) + (z << (2 * field_bits)))
  spec index = (x * rows + y) * columns + z
  claim (chunk *% (packed(1, columns, rows * columns) <<% 1)) >> (64 - field_bits) == index
  claim index < layers * rows * columns

  prove x * rows + y <= layers * rows - 1
  prove index < layers * rows * columns
  prove x * columns + y < max_window_chunks
  prove rows * columns <= max_window_chunks
  spec strides = 2 + (columns << 22) + ((rows * columns) << 43)
  spec below = 2 * x + ((x * columns + y) << 22)
  spec above = y * rows * columns + z * columns + ((z * rows * columns) << 21)
  prove chunk * strides == below + (index << 43) + (above << 64)
  prove packed(1, columns, rows * columns) <<% 1 == u64.wrap(strides)
  top_field_of_product(chunk, strides, below, index, above)
}

// A product that wraps loses what's above its top field, and the shift drops what's below.
proof fn top_field_of_product(word: u64, factor: Int, below: Int, field: Int, above: Int) {
  require 0 <= below < 1 << 43, 0 <= field < 1 << field_bits
  require word * factor == below + (field << 43) + (above << 64)
  claim (word *% u64.wrap(factor)) >> (64 - field_bits) == field

  // The factor may not fit in a word, but wrapping it first gives the same product.
  wrapping_keeps_products(word, factor)
}

pub proof fn wrapping_keeps_products(a: Int, b: Int) {
  claim u64.wrap(a) *% u64.wrap(b) == u64.wrap(a * b)
}

// The lowest cell of a slot of a leaf or a chunk.
pub spec fn inner(node: [Int; 3], slot: Slot, level: LowLevel) -> [Int; 3] {
  require is_near_world(node)

  if level == 0 {
    [node[0] + digit_of(slot, 0), node[1] + digit_of(slot, 1), node[2] + digit_of(slot, 2)]
  } else {
    [
      node[0] + 4 * digit_of(slot, 0),
      node[1] + 4 * digit_of(slot, 1),
      node[2] + 4 * digit_of(slot, 2),
    ]
  }
}

pub proof fn slot_has_its_cells(cell: [Int; 3], node: [Int; 3], slot: Slot, level: LowLevel) {
  require is_near_world(node), is_in_node(node, node, level)

  spec child = inner(node, slot, level)
  claim (is_in_node(cell, node, level) and slot_in(cell, level) == slot)
    == if level == 0 { cell == child } else { is_in_node(cell, child, 0) }
}

// Adding a slot's spot to its node's gives that of its lowest cell.
pub proof fn slot_is_inner(window: Window, node: [Int; 3], slot: Slot, level: LowLevel) {
  require window.covers(node), is_in_node(node, node, level)

  spec child = inner(node, slot, level)
  claim window.covers(child) and is_in_node(child, node, level) and slot_in(child, level) == slot
  claim level == 0 or is_in_node(child, child, 0)
  claim window.spot_for(child)
    == window.spot_for(node) + (if level == 0 { 1 } else { 4 }) * spot_of_slot(slot)
  claim window.chunk_of(child) == window.chunk_of(node)
    and (level == 1 or window.leaf_of(child) == window.leaf_of(node))

  node_is_shared(window, child, node, level)
}

pub proof fn cell_is_in_slot(cell: [Int; 3], node: [Int; 3], level: LowLevel) {
  require is_in_node(cell, node, level)

  spec width = if level == 0 { 1 } else { 4 }
  claim every axis in 0..3 {
    0 <= cell[axis] - node[axis] - width * digit_of(slot_in(cell, level), axis) < width
  }
}
