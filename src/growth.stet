// Says how large the window's plot may be, and how much room it takes to spare as it grows.

import ./bounds { Bounds, chunk_width }
import ./space { world_radius }
import ./window { max_window_chunks }

// A chunk in the window takes a kilobyte, even for one block. So the window's plot only spans a
// chunk for each 32 blocks in the world, and scattered blocks stay packed in the tree.
const blocks_per_chunk = 32

// This many blocks are worth the largest window.
pub const blocks_for_largest = blocks_per_chunk * max_window_chunks

pub fn is_worth_it(bounds: Bounds, blocks: Int) -> Bool {
  bounds.chunk_count() <= min(blocks / blocks_per_chunk, max_window_chunks)
}

// Adds a layer of chunks on top, if a window can have that many. Most queries start just above a
// block, where a player stands, and they're only fast if that's in the window too.
pub fn with_headroom(plot: Bounds) -> Bounds {
  var taller = plot
  if can_have_headroom(plot) {
    taller.high[1] = min(plot.high[1] + chunk_width, world_radius)
  }

  taller
}

fn can_have_headroom(plot: Bounds) -> Bool {
  plot.chunk_count() + plot.chunks_along(0) * plot.chunks_along(2) <= max_window_chunks
}

// Joins them, with room to spare on each side that has to move, so that growing is seldom needed.
// Near a window's largest size there's less to spare. Returns none if a window can't be so large,
// or would lose its headroom.
pub fn grown_to(plot: Bounds, wanted: Bounds) -> Bounds? {
  if not can_become(plot, plot.joined(wanted)) { return none }
  for share in [4, 16, 64, 256] {
    grown = joined_with_spare(plot, wanted, share)
    if can_become(plot, grown) { return grown }
  }

  plot.joined(wanted)
}

fn can_become(plot: Bounds, grown: Bounds) -> Bool {
  if can_have_headroom(plot) { return can_have_headroom(grown) }
  grown.chunk_count() <= max_window_chunks
}

fn joined_with_spare(plot: Bounds, wanted: Bounds, share: Int) -> Bounds {
  var grown = plot.joined(wanted)
  for axis in 0..3 {
    spare = plot.chunks_along(axis) / share * chunk_width
    if grown.low[axis] < plot.low[axis] {
      grown.low[axis] = max(grown.low[axis] - spare, -world_radius)
    }

    if grown.high[axis] > plot.high[axis] {
      grown.high[axis] = min(grown.high[axis] + spare, world_radius)
    }
  }

  grown
}
