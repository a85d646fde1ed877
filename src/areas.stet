// Finds the world's main area, from just where its chunks are and how many blocks each has.

import ./bounds { Bounds, chunk_width }
import ./growth { is_worth_it }
import ./space { Axis, Cell }

// More empty cells than this along an axis, from one chunk to the next, divide two areas.
pub const widest_gap = 256

// A chunk's lowest cell, and how many blocks it has.
pub data Tally { corner: Cell, block_count: Int }

pub fn Tally.bounds(self) -> Bounds { Bounds.around(@corner, @corner) }

fn Tally.along(self, axis: Axis) -> Int { @corner.axes()[axis] }

pub fn blocks_in(chunks: [Tally]) -> Int { chunks.sum(chunk => chunk.block_count) }

// `plot` is as much of it as is worth a window, or none if it's too thinly spread.
pub data Area { whole: Bounds, plot: Bounds? }

// The plot starts from the area's middle, so that a tower or a road can't crowd out the land that
// it's on.
pub fn main_area(chunks: [Tally]) -> Area {
  require not chunks.is_empty()

  var area = copy chunks
  for axis in 0..3 { area = largest_side(area, axis) }
  (middle, blocks) = (middle_half(edit area), blocks_in(chunks))
  var whole = middle
  for chunk in area { whole = whole.joined(chunk.bounds()) }
  Area {
    whole,
    plot: if is_worth_it(middle, blocks) { widened(middle, area, blocks) } else { none },
  }
}

// The bounds of every chunk that would be near enough to belong to an area.
pub fn surroundings(area: Bounds) -> Bounds { area.expanded(widest_gap + chunk_width) }

// Cuts the chunks apart at each wide gap along an axis, and keeps the part with the most blocks.
fn largest_side(take all: List<Tally>, axis: Axis) -> List<Tally> {
  var chunks = all
  chunks.sort_by_int(chunk => chunk.along(axis))
  var largest = (0, 0), most = 0, first = 0, blocks = 0
  for at, chunk in chunks {
    if at > 0 and chunk.along(axis) - chunks[at - 1].along(axis) > chunk_width + widest_gap {
      (first, blocks) = (at, 0)
    }

    blocks += chunk.block_count
    if blocks > most { (largest, most) = ((first, at + 1), blocks) }
  }

  copy chunks[largest.0..largest.1]
}

// Leaves out a quarter of the blocks at each end of each axis. So it's inside any cuboid that has
// over three quarters of them.
fn middle_half(edit chunks: [Tally]) -> Bounds {
  blocks = blocks_in(chunks)
  var low = [0; 3], high = [0; 3]
  for axis in 0..3 {
    chunks.sort_by_int(chunk => chunk.along(axis))
    var passed = 0
    for chunk in chunks {
      if 4 * passed <= blocks { low[axis] = chunk.along(axis) }
      if 4 * passed < 3 * blocks { high[axis] = chunk.along(axis) }
      passed += chunk.block_count
    }
  }

  Bounds.around(Cell(low[0], low[1], low[2]), Cell(high[0], high[1], high[2]))
}

// Takes in as many of the chunks as are worth it, beginning with those that add the least room.
pub fn widened(start: Bounds, chunks: [Tally], blocks: Int) -> Bounds {
  var others = chunks.map(chunk => start.joined(chunk.bounds())), bounds = start
  others.sort_by_int(other => other.chunk_count())
  for other in others {
    wider = bounds.joined(other)
    if is_worth_it(wider, blocks) { bounds = wider }
  }

  bounds
}
