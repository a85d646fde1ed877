// Decides where the window goes. That changes how fast the tree is, and never what it holds.
//
// There are five cuboids, each made of whole chunks:
// - The *area* is around the world's main group of blocks, and is where the window is wanted. A
//   *review* finds it by a pass over the tree, and fills beside it extend it until the next.
// - The *plot* is what's chosen here, as the part of the window that's meant for blocks. It has as
//   much of the area as is worth the memory, and may also have spare room or stray blocks.
// - The window's *bounds* are the plot and, if there's room, a layer of headroom on top. Every
//   block within them is in the window, and any other is *loose*.
// - The *extent* is just around the window's blocks, so it's within the bounds. Rays stop once
//   they're past it, and a trim shrinks the plot to it. If it reaches into the headroom, the plot
//   has failed to grow.
// - The *clearing* has no loose block. It usually reaches far past the bounds, but needn't hold
//   them.
//
// The queries' answers rely on the last three being right. A poor area or plot only costs time or
// memory.
//
// areas.stet finds the area, growth.stet sizes the plot, schedule.stet says when a review or a trim
// is due, relinking.stet moves the chunks, and clearing.stet keeps up the clearing.

part of tree

// With fewer blocks than this, a window would be most of a world's memory.
const fewest_for_window = 256

// Called before `count` cells from `low` to `high` are set, if some are outside the window's plot.
fn Tree.before_fill_outside_plot(edit self, low: Cell, high: Cell, count: Int) {
  if @root_level < 2 { return }
  wanted = Bounds.around(low, high)

  // The world will have at least this many blocks.
  is_all_new =
    @window.extent.bounds.gap_to(wanted) >= 0 and @is_all_in_window(low.axes(), high.axes())
  blocks = if is_all_new { @block_count() + count } else { max(@block_count(), count) }
  if @grow_if_worth_it(wanted, blocks) { return }

  // A fill that will be most of the world goes straight into the window.
  if count >= fewest_for_window and count > 2 * @block_count() and is_worth_it(wanted, blocks) {
    @move_window(wanted, blocks)
  }
}

// Every edit that changes a cell comes here, since any may make a review due. That's all that a
// `set` in one of the window's leaves needs: it adds no chunk, and its block is in the window.
inline fn Tree.after_edit(edit self) {
  may_help = @loose_count > 0 or @window.lacks_headroom()
  if may_help and @schedule.is_review_due(@block_count()) and @can_have_window() {
    @schedule.plan_next_review(@block_count())
    @review_window()
  }
}

inline fn Tree.after_erase(edit self) {
  @schedule.count_erased_block()
  @after_edit()
}

// A fill may also add chunks, which can extend the main area or join another to it.
inline fn Tree.after_fill(edit self, low: Cell, high: Cell) {
  @after_edit()

  // A review that's still due will find the area again as soon as it matters.
  if @schedule.is_review_due(@block_count()) { return }
  if not (@area.has(low.axes()) and @area.has(high.axes())) {
    @extend_area(Bounds.around(low, high))
  }
}

// Only a fill that wasn't within the plot can have been missed by the window. `count` is how many
// blocks it added.
fn Tree.after_fill_outside_plot(edit self, low: Cell, high: Cell, count: Int) {
  @after_fill(low, high)
  added = Bounds.around(low, high)
  if @window.plot().holds(added) { return }
  is_near = max(@window.plot().gap_to(added), @area.gap_to(added)) <= widest_gap
  if is_near or not @window.is_open() { @review_early(count) }
}

// If some new blocks are near the main area, it takes them in, and any others that they join it to.
// Those may be far too many to wait for a review.
fn Tree.extend_area(edit self, added: Bounds) {
  if @area.gap_to(added) > widest_gap { return }
  var wider = @area.joined(added), joined_count = 0
  while wider != @area {
    invariant wider.holds(@area)
    decreases room_around(@area)

    searched = surroundings(replace(edit @area, wider))
    for chunk in @tallies_of(@chunks_in(surroundings(wider), except: searched)) {
      invariant wider.holds(@area)

      wider = wider.joined(chunk.bounds())
      joined_count += chunk.block_count
    }
  }

  if joined_count == 0 or @window.plot().holds(@area) { return }
  if not @grow_if_worth_it(@area, @block_count()) { @review_early(joined_count) }
}

spec fn room_around(bounds: Bounds) -> Int {
  Bounds { low, high } = bounds
  6 * world_radius + low[0] + low[1] + low[2] - high[0] - high[1] - high[2]
}

// Called when the window has failed to take in `count` blocks of the main area. They may only be
// left out because it's stretched to some stray block, which a review would drop.
fn Tree.review_early(edit self, count: Int) {
  if @can_have_window() and @schedule.count_missed(count) { @review_window() }
}

// A tiny world has no use for one, and nor has a world of dust.
fn Tree.can_have_window(self) -> Bool {
  @root_level >= 2 and @block_count() >= fewest_for_window and @block_count() > 2 * @node_count()
}

// Gives the window to the main area, if that has over twice the blocks that would lose it. So it
// doesn't go to and fro between areas of about the same size.
fn Tree.review_window(edit self) {
  @find_clearing()
  chunks = @tallies()
  found = main_area(chunks)
  @area = found.whole
  plot = found.plot else return
  current = @window.plot()
  if current.holds(plot) { return }
  var served = 0, displaced = 0
  for chunk in chunks {
    if plot.has(chunk.corner.axes()) {
      served += chunk.block_count
    } else if current.has(chunk.corner.axes()) {
      displaced += chunk.block_count
    }
  }

  if served > 2 * displaced { @move_window(plot, @block_count()) }
}

// Shrinks the window to its blocks, if enough has been erased. That lets it follow ground that's
// built ahead and erased behind, and not stretch over all the places that it has been.
fn Tree.trim_window(edit self) {
  if not @schedule.may_trim() or @window.block_count == 0 { return }
  used = @window.extent.bounds
  if used.chunk_count() < @window.plot().chunk_count() { @resize_window(used) }
}

// Called when one of the window's chunks has been emptied.
fn Tree.shrink_window(edit self) {
  if @window.block_count == 0 {
    @window = Window.closed()
  } else if @window.is_oversized() {
    @trim_window()
    @window.free_vacant_rows()
  }
}

// Returns whether the window has grown to take in these bounds.
fn Tree.grow_if_worth_it(edit self, wanted: Bounds, blocks: Int) -> Bool {
  if not @window.is_open() { return false }
  @trim_window()
  grown = grown_to(@window.plot(), wanted) else return false
  if not is_worth_it(grown, blocks) { return false }
  @grow_window(grown)
  true
}

fn Tree.grow_window(edit self, plot: Bounds) {
  @schedule.delay_trim(plot.chunk_count())
  @resize_window(plot)
}

// Puts the window around these bounds, and other chunks too while that leaves it room to double.
// Only the chunks that leave it are packed, so a small move takes little time and memory.
fn Tree.move_window(edit self, start: Bounds, blocks: Int) {
  plot = widened(start, @tallies(), min(blocks, blocks_for_largest) / 2)
  @pack_outside(with_headroom(plot))
  @grow_window(plot)
  @find_clearing()
}
