// Decides where the window goes, and moves chunks into and out of it. That changes how fast the
// tree is, and never what it holds.

part of tree

// With fewer blocks than this, a window would be most of a world's memory.
const fewest_for_window = 256

// Looking for room that the window no longer needs takes a pass over it. Each chunk that has been
// emptied pays for this many chunks of that pass.
const chunks_per_emptied = 64

// Called before `count` cells from `low` to `high` are set, if some are outside the window.
fn Tree.consider_window(edit self, low: Cell, high: Cell, count: Int) {
  if @root_level < 2 { return }
  blocks = @block_count() + count
  if @window.is_open() {
    @trim_window()
    wanted = Bounds.around(low, high)
    grown = if @window.block_count == 0 { wanted } else { @window.bounds().grown_to(wanted) }
    if is_worth_it(grown, blocks) { return @resize_window(grown) }
  }

  // Start again here if most of the world is outside. That takes a pass over the tree, so wait
  // until twice as much is outside as after the last time, and don't bother for a world of dust.
  outside = @loose_count + count
  if outside >= @next_move and outside > 2 * @window.block_count and blocks > 2 * @node_count() {
    @move_window(Bounds.around(low, high), blocks)
  }
}

// Shrinks the window to its blocks, if enough has been erased. That lets it follow ground that's
// built ahead and erased behind, and not stretch over all the places that it has been.
fn Tree.trim_window(edit self) {
  whole = @window.bounds()
  if @emptied_count <= whole.chunk_count() / chunks_per_emptied { return }
  @emptied_count = 0
  var used: Bounds? = none
  for (_, corner) in @chunks_in(whole) {
    chunk = Bounds.around(corner, corner)
    used = chunk.joined(used else chunk)
  }

  if used is some(bounds) and bounds != whole { @resize_window(bounds) }
}

// Puts the window around these bounds, and other chunks too while that leaves it room to double.
// Only the chunks that leave it are packed, so a small move takes little time and memory.
fn Tree.move_window(edit self, start: Bounds, blocks: Int) {
  if not is_worth_it(start, blocks) { return }
  bounds = widened(start, @tallies(), blocks / 2)
  for (at, corner) in @chunks_in(@window.bounds()) {
    if not bounds.has(corner.axes()) { @pack_chunk(at, corner) }
  }

  @resize_window(bounds)
  @put_off_moving()
}

fn Tree.put_off_moving(edit self) { @next_move = max(2 * @loose_count, fewest_for_window) }

// Gives the window new bounds, and takes in the chunks that it now covers.
fn Tree.resize_window(edit self, bounds: Bounds) {
  @window.resize(bounds)
  for (at, corner) in @chunks_in(bounds) {
    spot = @window.spot_of(corner.axes()) else panic("it's within the bounds")
    packed = replace(edit @nodes.items[at], link_to(@window.index_of(spot)))
    if packed.is_link() { continue }
    @window.add_chunk(spot)
    @packed_count -= packed.length()
    for slot in 0..64 {
      if not packed.has(slot) { continue }
      leaf = @child(packed, slot)
      @window.add_leaf(spot + 4 * spot_of_slot(slot), leaf)
      @loose_count -= leaf.mask.count_ones()
    }

    @nodes.release(packed.contents, packed.length())
  }
}

fn Tree.close_window(edit self) {
  for (at, corner) in @chunks_in(@window.bounds()) { @pack_chunk(at, corner) }
  @window = Window.closed()
}

// Moves one of the window's chunks back into the tree.
fn Tree.pack_chunk(edit self, at: Size, corner: Cell) {
  spread = @followed(@nodes.items[at])
  var packed = Node {}
  for slot in 0..64 {
    if spread.has(slot) {
      packed = packed.adding(edit @nodes, slot, @child(spread, slot))
    }
  }

  @nodes.items[at] = packed
  @packed_count += packed.length()
  @loose_count += @window.remove_chunk(@window.spot_in(corner.axes()))
}

// Every chunk in the world, with its count of blocks.
fn Tree.tallies(self) -> List<Tally> {
  @chunks_in(whole_world).map(((at, corner)) => {
    chunk = @followed(@nodes.items[at])
    var block_count = 0
    for slot in 0..64 {
      if chunk.has(slot) { block_count += @child(chunk, slot).mask.count_ones() }
    }

    Tally { corner, block_count }
  })
}

// The index and the lowest cell of each chunk that's within some bounds.
fn Tree.chunks_in(self, bounds: Bounds) -> List<(Size, Cell)> {
  var found = List<(Size, Cell)>()
  @find_chunks(0, @corner, @root_level, bounds, edit found)
  found
}

fn Tree.find_chunks(
  self,
  at: Size,
  corner: Key,
  level: Level,
  bounds: Bounds,
  edit found: List<(Size, Cell)>,
) {
  decreases level

  for axis in 0..3 {
    low = corner[axis] - key_offset
    if low >= bounds.high[axis] or low + node_width(level) <= bounds.low[axis] { return }
  }

  if level <= 1 { return found.push((at, cell_of(corner))) }
  node = @nodes.items[at]
  var rest = node.mask
  while rest != 0 {
    slot: Slot = rest.trailing_zeros()
    rest &= rest - 1
    @find_chunks(
      node.index_of(slot),
      slot_corner(corner, level, slot),
      level - 1,
      bounds,
      edit found,
    )
  }
}
