// Keeps the bounds of some chunks up to date as they come and go, without a pass over the others.

import sorted { SortedMap }
import ./bounds { Bounds, chunk_width }
import ./space { Axis, Cell }

pub type Extent {
  pub readonly bounds: Bounds,  // With no chunks, they have no cells.

  // On each axis, how many chunks begin at each coordinate at which any does.
  counts: [SortedMap<Int, Int>; 3],
}

pub fn Extent.new() -> Extent {
  Extent {
    bounds: Bounds { low: [0; 3], high: [0; 3] },
    counts: [SortedMap.new(), SortedMap.new(), SortedMap.new()],
  }
}

// Adds the chunk whose lowest cell is `corner`.
pub fn Extent.add(edit self, corner: Cell) {
  for axis in 0..3 { @count(axis, corner.axes()[axis], 1) }
}

pub fn Extent.remove(edit self, corner: Cell) {
  for axis in 0..3 { @count(axis, corner.axes()[axis], -1) }
}

fn Extent.count(edit self, axis: Axis, at: Int, change: Int) {
  edit counts = @counts[axis]
  edit count = counts.get_or_insert(at, 0)
  count += change
  if count == 0 { _ = counts.remove(at) }
  @bounds.low[axis] = counts.first()?.key else 0
  @bounds.high[axis] = counts.last().map(last => last.key + chunk_width) else 0
}
