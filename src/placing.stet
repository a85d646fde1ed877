// Decides where the window goes, and moves chunks into and out of it. That changes how fast the
// tree is, and never what it holds.
//
// What's chosen here is the window's plot, which is the cuboid that's meant for blocks. The window
// also has the headroom above that.

part of tree

// With fewer blocks than this, a window would be most of a world's memory.
const fewest_for_window = 256

// A review of the window's place takes a pass over the tree, so the next is due once as many blocks
// have been added as there were, or a seventh as many erased. An area that now has 7/8 of them
// therefore had over 3/4 at the last review, which is enough to be found and given the window.
const erase_weight = 7

// Called before `count` cells from `low` to `high` are set, if some are outside the window's plot.
fn Tree.consider_window(edit self, low: Cell, high: Cell, count: Int) {
  if @root_level < 2 { return }
  wanted = Bounds.around(low, high)

  // The world will have at least this many blocks.
  is_all_new =
    @window.extent.bounds.gap_to(wanted) >= 0 and @is_all_in_window(low.axes(), high.axes())
  blocks = if is_all_new { @block_count() + count } else { max(@block_count(), count) }
  if @grow_if_worth_it(wanted, blocks) { return }

  // A fill that will be most of the world goes straight into the window.
  if count >= fewest_for_window and count > 2 * @block_count() and is_worth_it(wanted, blocks) {
    @move_window(wanted, blocks)
  }
}

// Returns whether the window has grown to take in these bounds.
fn Tree.grow_if_worth_it(edit self, wanted: Bounds, blocks: Int) -> Bool {
  if not @window.is_open() { return false }
  @trim_window()
  grown = @window.plot().grown_to(wanted) else return false
  if not is_worth_it(grown, blocks) { return false }
  @grow_window(grown)
  true
}

// Called after each edit.
inline fn Tree.review_if_due(edit self) {
  may_help = @loose_count > 0 or @window.lacks_headroom()
  if may_help and @turnover() >= @next_review and @can_have_window() {
    @next_review = @turnover() + @block_count()
    (@missed_count, @missed_limit) = (0, 0)
    @review_window()
  }
}

// Counts all the blocks that have ever been added, and by their weight those that were erased.
fn Tree.turnover(self) -> Int { @block_count() + (1 + erase_weight) * @erased_count }

// Called after the cells from `low` to `high` are set. While a review is due, there's no need to
// keep track of the main area, since that will find it again as soon as it matters.
inline fn Tree.follow_area(edit self, low: Cell, high: Cell) {
  if @turnover() < @next_review and not (@area.has(low.axes()) and @area.has(high.axes())) {
    @extend_area(Bounds.around(low, high))
  }
}

// If some new blocks are near the main area, it takes them in, and any others that they join it to.
// Those may be far too many to wait for a review.
fn Tree.extend_area(edit self, added: Bounds) {
  if @area.gap_to(added) > widest_gap { return }
  var wider = @area.joined(added), joined_count = 0
  while wider != @area {
    invariant wider.holds(@area)
    decreases room_around(@area)

    searched = surroundings(replace(edit @area, wider))
    for chunk in @tallies_of(@chunks_in(surroundings(wider), except: searched)) {
      invariant wider.holds(@area)

      wider = wider.joined(chunk.bounds())
      joined_count += chunk.block_count
    }
  }

  if joined_count == 0 or @window.plot().holds(@area) { return }
  if not @grow_if_worth_it(@area, @block_count()) { @review_early(joined_count) }
}

spec fn room_around(bounds: Bounds) -> Int {
  Bounds { low, high } = bounds
  6 * world_radius + low[0] + low[1] + low[2] - high[0] - high[1] - high[2]
}

// Called after `count` blocks were added within these bounds.
fn Tree.note_if_missed(edit self, added: Bounds, count: Int) {
  if @window.plot().holds(added) { return }
  is_near = max(@window.plot().gap_to(added), @area.gap_to(added)) <= widest_gap
  if is_near or not @window.is_open() { @review_early(count) }
}

// Called when the window has failed to take in `count` blocks of the main area. They may only be
// left out because it's stretched to some stray block. That may not be so, and each early review
// therefore waits for more of them than the last.
fn Tree.review_early(edit self, count: Int) {
  if not @can_have_window() { return }
  @missed_count += count
  if @missed_count > @missed_limit {
    (@missed_count, @missed_limit) = (0, 4 * @missed_limit + 1)
    @review_window()
  }
}

// A tiny world has no use for one, and nor has a world of dust.
fn Tree.can_have_window(self) -> Bool {
  @root_level >= 2 and @block_count() >= fewest_for_window and @block_count() > 2 * @node_count()
}

// Gives the window to the main area, if that has over twice the blocks that would lose it. So it
// doesn't go to and fro between areas of about the same size.
fn Tree.review_window(edit self) {
  @find_clearing()
  chunks = @tallies()
  found = main_area(chunks)
  @area = found.whole
  plot = found.plot else return
  current = @window.plot()
  if current.holds(plot) { return }
  var served = 0, displaced = 0
  for chunk in chunks {
    if plot.has(chunk.corner.axes()) {
      served += chunk.block_count
    } else if current.has(chunk.corner.axes()) {
      displaced += chunk.block_count
    }
  }

  if served > 2 * displaced { @move_window(plot, @block_count()) }
}

// Shrinks the window to its blocks, if enough has been erased. That lets it follow ground that's
// built ahead and erased behind, and not stretch over all the places that it has been.
fn Tree.trim_window(edit self) {
  if @erased_count < @next_trim or @window.block_count == 0 { return }
  used = @window.extent.bounds
  if used.chunk_count() < @window.plot().chunk_count() { @resize_window(used) }
}

// Called when one of the window's chunks has been emptied.
fn Tree.shrink_window(edit self) {
  if @window.block_count == 0 {
    @window = Window.closed()
  } else if @window.is_oversized() {
    @trim_window()
    @window.free_vacant_rows()
  }
}

// Trimming takes a pass over the window, and so does growing again. So after it has grown, a block
// has to be erased for each of its chunks before it's trimmed.
fn Tree.grow_window(edit self, plot: Bounds) {
  @next_trim = @erased_count + plot.chunk_count()
  @resize_window(plot)
}

// Puts the window around these bounds, and other chunks too while that leaves it room to double.
// Only the chunks that leave it are packed, so a small move takes little time and memory.
fn Tree.move_window(edit self, start: Bounds, blocks: Int) {
  plot = widened(start, @tallies(), min(blocks, blocks_for_largest) / 2)
  @pack_outside(plot.with_headroom())
  @grow_window(plot)
  @find_clearing()
}
