// Decides where the window goes, and moves chunks into and out of it. That changes how fast the
// tree is, and never what it holds.
//
// What's chosen here is the window's plot, which is the cuboid that's meant for blocks. The window
// also has the headroom above that.

part of tree

// With fewer blocks than this, a window would be most of a world's memory.
const fewest_for_window = 256

// Called before `count` cells from `low` to `high` are set, if some are outside the window's plot.
fn Tree.consider_window(edit self, low: Cell, high: Cell, count: Int) {
  if @root_level < 2 { return }
  wanted = Bounds.around(low, high)

  // The world will have at least this many blocks.
  is_all_new =
    @window.extent.bounds.gap_to(wanted) >= 0 and @is_all_in_window(low.axes(), high.axes())
  blocks = if is_all_new { @block_count() + count } else { max(@block_count(), count) }
  if @grow_if_worth_it(wanted, blocks) { return }

  // A fill that will be most of the world goes straight into the window.
  if count >= fewest_for_window and count > 2 * @block_count() and is_worth_it(wanted, blocks) {
    @move_window(wanted, blocks)
  }
}

// Returns whether the window has grown to take in these bounds.
fn Tree.grow_if_worth_it(edit self, wanted: Bounds, blocks: Int) -> Bool {
  if not @window.is_open() { return false }
  @trim_window()
  grown = @window.plot().grown_to(wanted) else return false
  if not is_worth_it(grown, blocks) { return false }
  @grow_window(grown)
  true
}

// Called after each edit.
inline fn Tree.review_if_due(edit self) {
  may_help = @loose_count > 0 or @window.lacks_headroom()
  if may_help and @schedule.is_review_due(@block_count()) and @can_have_window() {
    @schedule.plan_next_review(@block_count())
    @review_window()
  }
}

// Called after the cells from `low` to `high` are set. While a review is due, there's no need to
// keep track of the main area, since that will find it again as soon as it matters.
inline fn Tree.follow_area(edit self, low: Cell, high: Cell) {
  if @schedule.is_review_due(@block_count()) { return }
  if not (@area.has(low.axes()) and @area.has(high.axes())) {
    @extend_area(Bounds.around(low, high))
  }
}

// If some new blocks are near the main area, it takes them in, and any others that they join it to.
// Those may be far too many to wait for a review.
fn Tree.extend_area(edit self, added: Bounds) {
  if @area.gap_to(added) > widest_gap { return }
  var wider = @area.joined(added), joined_count = 0
  while wider != @area {
    invariant wider.holds(@area)
    decreases room_around(@area)

    searched = surroundings(replace(edit @area, wider))
    for chunk in @tallies_of(@chunks_in(surroundings(wider), except: searched)) {
      invariant wider.holds(@area)

      wider = wider.joined(chunk.bounds())
      joined_count += chunk.block_count
    }
  }

  if joined_count == 0 or @window.plot().holds(@area) { return }
  if not @grow_if_worth_it(@area, @block_count()) { @review_early(joined_count) }
}

spec fn room_around(bounds: Bounds) -> Int {
  Bounds { low, high } = bounds
  6 * world_radius + low[0] + low[1] + low[2] - high[0] - high[1] - high[2]
}

// Called after `count` blocks were added within these bounds.
fn Tree.note_if_missed(edit self, added: Bounds, count: Int) {
  if @window.plot().holds(added) { return }
  is_near = max(@window.plot().gap_to(added), @area.gap_to(added)) <= widest_gap
  if is_near or not @window.is_open() { @review_early(count) }
}

// Called when the window has failed to take in `count` blocks of the main area. They may only be
// left out because it's stretched to some stray block, which a review would drop.
fn Tree.review_early(edit self, count: Int) {
  if @can_have_window() and @schedule.count_missed(count) { @review_window() }
}

// A tiny world has no use for one, and nor has a world of dust.
fn Tree.can_have_window(self) -> Bool {
  @root_level >= 2 and @block_count() >= fewest_for_window and @block_count() > 2 * @node_count()
}

// Gives the window to the main area, if that has over twice the blocks that would lose it. So it
// doesn't go to and fro between areas of about the same size.
fn Tree.review_window(edit self) {
  @find_clearing()
  chunks = @tallies()
  found = main_area(chunks)
  @area = found.whole
  plot = found.plot else return
  current = @window.plot()
  if current.holds(plot) { return }
  var served = 0, displaced = 0
  for chunk in chunks {
    if plot.has(chunk.corner.axes()) {
      served += chunk.block_count
    } else if current.has(chunk.corner.axes()) {
      displaced += chunk.block_count
    }
  }

  if served > 2 * displaced { @move_window(plot, @block_count()) }
}

// Shrinks the window to its blocks, if enough has been erased. That lets it follow ground that's
// built ahead and erased behind, and not stretch over all the places that it has been.
fn Tree.trim_window(edit self) {
  if not @schedule.may_trim() or @window.block_count == 0 { return }
  used = @window.extent.bounds
  if used.chunk_count() < @window.plot().chunk_count() { @resize_window(used) }
}

// Called when one of the window's chunks has been emptied.
fn Tree.shrink_window(edit self) {
  if @window.block_count == 0 {
    @window = Window.closed()
  } else if @window.is_oversized() {
    @trim_window()
    @window.free_vacant_rows()
  }
}

fn Tree.grow_window(edit self, plot: Bounds) {
  @schedule.delay_trim(plot.chunk_count())
  @resize_window(plot)
}

// Puts the window around these bounds, and other chunks too while that leaves it room to double.
// Only the chunks that leave it are packed, so a small move takes little time and memory.
fn Tree.move_window(edit self, start: Bounds, blocks: Int) {
  plot = widened(start, @tallies(), min(blocks, blocks_for_largest) / 2)
  @pack_outside(plot.with_headroom())
  @grow_window(plot)
  @find_clearing()
}
