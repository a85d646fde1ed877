// A shortcut to the bottom two levels of the tree, in the part of the world that's built up.
//
// A chunk is a node at level 1, which is 16 cells wide. The window is a cuboid of chunks, whose
// nodes are kept in a grid, with their leaves spread out by slot. So a cell's leaf is two loads
// away, and adding a leaf moves no others. The rest of the tree links to these chunks, and holds
// any others.

part window_contents, proofs/window

import ./bounds { Bounds, Plane, chunk_width }
import ./extent { Extent }
import ./growth { with_headroom }
import ./masks { digit_of, slots_from, slots_up_to }
import ./paint { Mixes, Paint }
import ./space { Axis, Block, Cell, CellCoordinate, world_radius }
import ./spots {
  LowLevel, Region, Span, Spot, corner_of, every_field, field_bits, field_of, is_spot, packed,
  packing_keeps_fields, region_has_its_cuboid, slot_at, spot_at, spot_is_its_fields, spot_of_slot,
}
import ./tree { Node, Slot, bit }
import ./vacancies { store }

// `index_of` needs a chunk's index to fit in one field.
pub const max_window_chunks = 1 << field_bits

// `full` marks the leaves that have no empty cell. `masks` and `paints` number the chunk's rows in
// the window's lists of those.
pub data Chunk { mask: u64 = 0, full: u64 = 0, masks: u32 = empty_row, paints: u32 = 0 }

// Every empty chunk has this row of masks, so a query needn't ask whether a chunk is there.
const empty_row = 0

// Every full chunk has this one, until a cell of it is erased.
const full_row = 1

const shared_rows: List<[u64; 64]> = [[0; 64], [u64.max_value(); 64]]

pub type Window {
  pub readonly low: [CellCoordinate; 3] = [0; 3],
  pub readonly size: [Span; 3] = [0; 3],
  pub readonly block_count: Size = 0,
  pub readonly leaf_count: Size = 0,
  pub readonly extent: Extent,      // That of the chunks that aren't empty.
  pub readonly ceiling: Plane = 0,  // The y at which its headroom begins.
  origin: u64 = 0,                  // `low`, in the fields of a Spot.
  last: Spot = u64.max_value(),     // While it's closed, this is below every spot.
  strides: u64 = 0,
  chunks: List<Chunk> = [],
  masks: List<[u64; 64]> = [],
  paints: List<[Paint; 64]> = [],
  vacant_masks: List<Size> = [],
  vacant_paints: List<Size> = [],
}
  claim is_placed(@low, @size, @origin, @last)
  claim @chunks.size == (@size[0] / 16) * (@size[1] / 16) * (@size[2] / 16) <= max_window_chunks
  claim @size[0] == 0
    or @strides == packed(1, @size[2] / 16, (@size[1] / 16) * (@size[2] / 16)) <<% 1
  claim @size[0] == 0 or @masks.size >= 2
  claim every row in @vacant_masks { row < @masks.size }
  claim every chunk in @chunks { chunk.masks < @masks.size }

spec fn is_placed(low: [CellCoordinate; 3], size: [Span; 3], origin: u64, last: Spot) -> Bool {
  origin == packed(low[0], low[1], low[2])
    and last
      == (if size[0] == 0 {
        u64.max_value()
      } else {
        packed(size[0] - 1, size[1] - 1, size[2] - 1)
      })
    and every axis in 0..3 {
      low[axis] % 16 == 0
        and size[axis] % 16 == 0
        and (size[axis] > 0) == (size[0] > 0)
        and low[axis] + size[axis] <= world_radius
    }
}

// A window that holds no cells.
pub fn Window.closed() -> Window { Window { extent: Extent.new() } }

pub fn Window.is_open(self) -> Bool { @size[0] > 0 }

pub fn Window.bounds(self) -> Bounds {
  Bounds {
    low: [@low[0], @low[1], @low[2]],
    high: [@low[0] + @size[0], @low[1] + @size[1], @low[2] + @size[2]],
  }
}

// Its bounds without the headroom.
pub fn Window.plot(self) -> Bounds {
  var plot = @bounds()
  plot.high[1] = @ceiling
  plot
}

pub inline fn Window.lacks_headroom(self) -> Bool { @extent.bounds.high[1] > @ceiling }

pub fn Window.storage_bytes(self) -> Int { bytes_for(@chunks.size, @masks.size + @paints.size) }

// Whether its blocks would fit in under half of the room that it takes.
pub fn Window.is_oversized(self) -> Bool {
  @storage_bytes() > 2 * bytes_for(with_headroom(@extent.bounds).chunk_count(), @rows_in_use())
}

fn Window.rows_in_use(self) -> Int {
  @masks.size + @paints.size - @vacant_masks.size - @vacant_paints.size
}

fn bytes_for(chunks: Int, rows: Int) -> Int { 24 * chunks + 512 * rows }

// The spot of the cell at these coordinates, which may be up to a few cells outside the world.
pub inline fn Window.spot_of(self, cell: [Int; 3]) -> Spot? {
  claim if is_near_world(cell) { (result is not none) == @covers(cell) }
  claim if result is some(spot) { spot == @spot_for(cell) and @has(spot) }

  spot = @spot_in(cell)
  proof if is_near_world(cell) { spot_is_right(self, cell) }
  if @has(spot) { spot } else { none }
}

// The same, without asking whether it's in the window.
pub inline fn Window.spot_in(self, cell: [Int; 3]) -> Spot {
  claim result == @spot_for(cell)

  spot_at(cell[0], cell[1], cell[2]) -% @origin
}

pub inline fn Window.has(self, spot: Spot) -> Bool { Region { low: 0, high: @last }.has(spot) }

// Whether it has any cell of the cuboid from `first` to `last`.
pub inline fn Window.overlaps(self, first: [Int; 3], last: [Int; 3]) -> Bool {
  @is_open() and every axis in 0..3 {
    first[axis] < @low[axis] + @size[axis] and last[axis] >= @low[axis]
  }
}

// The nearest spot to a cell. The window has to be open.
pub inline fn Window.spot_nearest(self, cell: [Int; 3]) -> Spot {
  proved require every axis in 0..3 { -4 * world_radius <= cell[axis] <= 4 * world_radius }
  claim if @is_open() {
    is_spot(result) and every axis in 0..3 {
      field_of(result, axis) == min(max(cell[axis] - @low[axis], 0), @size[axis] - 1)
    }
  }

  spot_at(
    min(max(cell[0] - @low[0], 0), @size[0] - 1),
    min(max(cell[1] - @low[1], 0), @size[1] - 1),
    min(max(cell[2] - @low[2], 0), @size[2] - 1),
  )
}

// On each axis, how far a move from one cell to another goes before it has passed all of the
// window's blocks. The window itself may reach much further, to where blocks used to be.
pub inline fn Window.farthest_spot(self, from: [Int; 3], to: [Int; 3]) -> Spot {
  proved require is_near_world(from)
  claim if @is_open() {
    is_spot(result) and every axis in 0..3 {
      field_of(result, axis) == min(max(@farthest(from, to, axis) - @low[axis], 0), @size[axis] - 1)
    }
  }

  @spot_nearest([@farthest(from, to, 0), @farthest(from, to, 1), @farthest(from, to, 2)])
}

inline fn Window.farthest(self, from: [Int; 3], to: [Int; 3], axis: Axis) -> Int {
  (first, last) = (@extent.bounds.low[axis], @extent.bounds.high[axis] - 1)
  min(max(to[axis], min(first, from[axis])), max(last, from[axis]))
}

pub inline fn Window.cell_at(self, spot: Spot) -> Cell {
  Cell(@low[0] + field_of(spot, 0), @low[1] + field_of(spot, 1), @low[2] + field_of(spot, 2))
}

// Where a spot's chunk is in the grid. The product's top field is the sum of each coordinate times
// its stride.
pub inline fn Window.index_of(self, spot: Spot) -> Size {
  claim if @has(spot) { result < @chunks.size }

  proof if @has(spot) { index_is_in_grid(self, spot) }
  Int((((spot >> 4) & (0xffff * every_field)) *% @strides) >> (64 - field_bits))
}

pub inline fn Window.chunk(self, index: Int) -> Chunk { @chunks[index] }

pub inline fn Window.chunk_at(self, spot: Spot) -> Chunk { @chunks[@index_of(spot)] }

// Where a spot's leaf is in its chunk's rows. That's x + 4z + 16y, so that the leaves along level
// ground share as few cache lines as they can.
inline fn place_of(spot: Spot) -> Slot {
  gather = (u64(1) << 56) + (u64(1) << (60 - field_bits)) + (u64(1) << (58 - 2 * field_bits))
  Int(((spot & (12 * every_field)) *% gather) >> 58)
}

// The mask or the paint of a spot's leaf, given its chunk's row of those.
pub inline fn Window.mask(self, row: u32, spot: Spot) -> u64 { @masks[row][place_of(spot)] }

pub inline fn Window.paint(self, row: u32, spot: Spot) -> Paint { @paints[row][place_of(spot)] }

// The mask of the leaf that a spot is in.
pub inline fn Window.mask_at(self, spot: Spot) -> u64 { @mask(@chunk_at(spot).masks, spot) }

pub inline fn Window.paint_at(self, spot: Spot) -> Paint { @paint(@chunk_at(spot).paints, spot) }

pub inline fn Window.is_solid(self, spot: Spot) -> Bool {
  ((@mask_at(spot) >> slot_at(spot, 0)) & 1) == 1
}

// Starts to fetch the paint of a spot's leaf, whose block may soon be needed.
pub inline fn Window.prefetch_paint(self, chunk: Chunk, spot: Spot) {
  if @paints.get(chunk.paints) is some(row) { row.prefetch(place_of(spot)) }
}

// The block in a solid cell.
pub inline fn Window.block(self, mixes: Mixes, spot: Spot) -> Block {
  mixes.block(@paint_at(spot), slot_at(spot, 0))
}

// Makes the window cover new bounds, which hold all of its blocks.
pub fn Window.resize(edit self, bounds: Bounds, ceiling: Plane) {
  require bounds.low[0] < bounds.high[0],
    bounds.low[1] < bounds.high[1],
    bounds.low[2] < bounds.high[2]
  require bounds.chunk_count() <= max_window_chunks

  (before, old_chunks) = (@bounds(), @chunks.take())
  if @masks.size < 2 { @masks = shared_rows }
  for axis in 0..3 {
    @low[axis] = bounds.low[axis]
    @size[axis] = bounds.high[axis] - bounds.low[axis]
  }

  (rows, columns) = (@size[1] / chunk_width, @size[2] / chunk_width)
  @strides = spot_at(1, columns, rows * columns) <<% 1
  @ceiling = ceiling
  @origin = spot_at(@low[0], @low[1], @low[2])
  @last = spot_at(@size[0] - 1, @size[1] - 1, @size[2] - 1)
  @chunks = List.filled(bounds.chunk_count(), Chunk {})

  var from = 0
  for x in before.low[0]..before.high[0] by chunk_width {
    for y in before.low[1]..before.high[1] by chunk_width {
      for z in before.low[2]..before.high[2] by chunk_width {
        chunk = old_chunks[from]
        if chunk.mask != 0 { @chunks[@index_of(@spot_in([x, y, z]))] = chunk }
        from += 1
      }
    }
  }
}

// Gives its vacant rows back to the system, if they're most of them.
pub fn Window.free_vacant_rows(edit self) {
  if @vacant_masks.size + @vacant_paints.size <= @rows_in_use() { return }
  var masks = shared_rows, paints = List<[Paint; 64]>()
  for edit chunk in @chunks {
    if chunk.masks > full_row {
      masks.push(@masks[chunk.masks])
      chunk.masks = u32(masks.size - 1)
    }

    if chunk.mask != 0 {
      paints.push(@paints[chunk.paints])
      chunk.paints = u32(paints.size - 1)
    }
  }

  (@masks, @paints, @vacant_masks, @vacant_paints) = (masks, paints, [], [])
}

// Puts a block in the leaves of one chunk from a spot's upward. `levels` has four bits for each
// leaf, which choose among its `cells` by their y. The chunk has to have its rows.
pub inline fn Window.put(
  edit self,
  edit mixes: Mixes,
  spot: Spot,
  levels: u16,
  cells: u64,
  block: Block,
) {
  edit chunk = @chunks[@index_of(spot)]
  edit masks = @masks[chunk.masks]
  edit paints = @paints[chunk.paints]
  var place: Slot = place_of(spot), leaf = bit(slot_at(spot, 1)), rest = levels
  var leaves = chunk.mask, full = chunk.full, added = 0
  loop {
    (before, put) = (masks[place], cells & cells_at_levels[rest & 15])
    if paints[place] != block {
      paints[place] = mixes.painted(paints[place], before, put, block)
    }

    masks[place] = before | put
    added += (put & ~before).count_ones()
    leaves |= leaf
    if (before | put) == u64.max_value() { full |= leaf }
    rest >>= 4
    if rest == 0 { break }
    place += 16
    leaf <<%= 4
  }

  @block_count += added
  if leaves != chunk.mask or full != chunk.full { @mark(spot, leaves, full) }
}

// Puts a block in one cell. Returns false, and does nothing, if that would add a leaf or fill one.
pub inline fn Window.set(edit self, edit mixes: Mixes, spot: Spot, block: Block) -> Bool {
  (chunk, place, cell) = (@chunk_at(spot), place_of(spot), bit(slot_at(spot, 0)))
  edit mask = @masks[chunk.masks][place]
  if mask == 0 or mask == ~cell { return false }
  edit paint = @paints[chunk.paints][place]
  if paint != block { paint = mixes.painted(paint, mask, cell, block) }
  @block_count += Int((mask & cell) == 0)
  mask |= cell
  true
}

const cells_at_levels: [u64; 16] = all_cells_at_levels()

fn all_cells_at_levels() -> [u64; 16] {
  var all = [u64(0); 16]
  for levels in 0..16 {
    for y in 0..4 {
      if ((levels >> y) & 1) == 1 { all[levels] |= slots_from(1, y) & slots_up_to(1, y) }
    }
  }

  all
}

// Gives a spot's chunk more leaves, or more full ones. A full chunk gives up its row of masks.
fn Window.mark(edit self, spot: Spot, leaves: u64, full: u64) {
  edit chunk = @chunks[@index_of(spot)]
  @leaf_count += (leaves & ~chunk.mask).count_ones()
  (chunk.mask, chunk.full) = (leaves, full)
  if full == u64.max_value() { @vacant_masks.push(replace(edit chunk.masks, full_row)) }
}

// Gives an empty chunk its rows. It mustn't be left with no leaves.
pub fn Window.add_chunk(edit self, spot: Spot) {
  @extent.add(@cell_at(corner_of(spot, 1)))
  @chunks[@index_of(spot)] = Chunk {
    masks: u32(store(edit @masks, edit @vacant_masks, [0; 64])),
    paints: u32(store(edit @paints, edit @vacant_paints, [0; 64])),
  }
}

// Drops a chunk whose leaves are now kept elsewhere. Returns how many blocks it had.
pub fn Window.remove_chunk(edit self, spot: Spot) -> Int {
  chunk = @chunk_at(spot)
  blocks = @masks[chunk.masks].sum(mask => mask.count_ones())
  @block_count -= blocks
  @leaf_count -= chunk.mask.count_ones()
  @free_chunk(spot)
  blocks
}

// Undoes `add_chunk`, and keeps the rows for another.
fn Window.free_chunk(edit self, spot: Spot) {
  chunk = replace(edit @chunks[@index_of(spot)], Chunk {})
  @extent.remove(@cell_at(corner_of(spot, 1)))
  if chunk.masks != full_row { @vacant_masks.push(chunk.masks) }
  @vacant_paints.push(chunk.paints)
}

// Stores a leaf at a spot that has none, in a chunk that has its rows.
pub fn Window.add_leaf(edit self, spot: Spot, leaf: Node) {
  (chunk, slot) = (@chunk_at(spot), bit(slot_at(spot, 1)))
  @masks[chunk.masks][place_of(spot)] = leaf.mask
  @paints[chunk.paints][place_of(spot)] = leaf.contents
  @block_count += leaf.mask.count_ones()
  @mark(spot, chunk.mask | slot, chunk.full | (slot * u64(leaf.mask == u64.max_value())))
}

// Empties a solid cell. Returns true if that was the last in its chunk, which is then freed.
pub inline fn Window.erase(edit self, edit mixes: Mixes, spot: Spot) -> Bool {
  (index, slot) = (@index_of(spot), slot_at(spot, 1))
  edit chunk = @chunks[index]
  if chunk.masks == full_row {
    chunk.masks = u32(store(edit @masks, edit @vacant_masks, [u64.max_value(); 64]))
  }

  edit mask = @masks[chunk.masks][place_of(spot)]
  mask &= ~bit(slot_at(spot, 0))
  chunk.full &= ~bit(slot)
  @block_count -= 1
  edit paint = @paints[chunk.paints][place_of(spot)]
  if mask != 0 {
    paint = mixes.shrunk(paint, mask)
    return false
  }

  mixes.release(replace(edit paint, 0))
  chunk.mask &= ~bit(slot)
  @leaf_count -= 1
  if chunk.mask != 0 { return false }

  @free_chunk(spot)
  true
}
