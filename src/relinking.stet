// Moves chunks between the tree's packed nodes and the window, once placing.stet has chosen a plot.

part of tree

// Gives the window a plot that, with its headroom, holds all of the window's blocks.
fn Tree.resize_window(edit self, plot: Bounds) {
  @window.resize(with_headroom(plot), plot.high[1])
  @window.free_vacant_rows()
  @link_window()
}

// Links to each chunk's place in a window that has been resized, and takes in those that are new.
fn Tree.link_window(edit self) {
  loose_before = @loose_count
  for (at, corner) in @chunks_in(@window.bounds()) {
    spot = @window.spot_of(corner.axes()) else panic("it's within the bounds")
    packed = replace(edit @nodes.items[at], link_to(@window.index_of(spot)))
    if packed.is_link() { continue }
    @window.add_chunk(spot)
    @packed_count -= packed.length()
    for slot in 0..64 {
      if not packed.has(slot) { continue }
      leaf = @child(packed, slot)
      @window.add_leaf(spot + 4 * spot_of_slot(slot), leaf)
      @loose_count -= leaf.mask.count_ones()
    }

    @nodes.release(packed.contents, packed.length())
  }

  if @loose_count < loose_before { @find_clearing() }
}

fn Tree.close_window(edit self) {
  for (at, corner) in @chunks_in(@window.bounds()) { @pack_chunk(at, corner) }
  @window = Window.closed()
}

// Packs the window's chunks that aren't within these bounds.
fn Tree.pack_outside(edit self, kept: Bounds) {
  for (at, corner) in @chunks_in(@window.bounds()) {
    if not kept.has(corner.axes()) { @pack_chunk(at, corner) }
  }
}

// Moves one of the window's chunks back into the tree.
fn Tree.pack_chunk(edit self, at: Size, corner: Cell) {
  spread = @followed(@nodes.items[at])
  var packed = Node {}
  for slot in 0..64 {
    if spread.has(slot) {
      packed = packed.adding(edit @nodes, slot, @child(spread, slot))
    }
  }

  @nodes.items[at] = packed
  @packed_count += packed.length()
  @loose_count += @window.remove_chunk(@window.spot_in(corner.axes()))
  @narrow_clearing(corner)
}
