// Casts the rays that start in the window, and leaves any others to the walk through the tree.
//
// A long ray steps from chunk to chunk. In each, a mask gives all the leaves that it may meet, and
// in each of those, another gives the cells. So it seldom has to look at a cell that it doesn't
// hit.

import ./course { Course, first_cell, passes }
import ./crossing { Hit, entry, hit_at, travel_between }
import ./lines { Line, max_chunk_steps }
import ./masks { flip_for, flipped, octant_of, slots_onward }
import ./ray
import ./space { Point, block_size, cell_holding }
import ./tree { Slot, Tree }
import ./window { Region, Spot, Window, halfway, slot_at, spot_of_slot }

// A ray that's shorter than this on every axis just looks at each of its cells.
const short_ray = 8 * block_size

pub simd fn cast(tree: Tree, from: Point, to: Point) -> Hit? {
  window = tree.window
  travel = travel_between(from, to)
  first = window.spot_of(first_cell(from, to)) else return ray.cast(tree, from, to)
  is_short = (travel[0].abs() | travel[1].abs() | travel[2].abs()) < short_ray
  spot = if is_short and window.spot_of(first_cell(to, from)) is some(last) {
    // Any hit is near the middle, and its paint would otherwise be a longer wait than the walk.
    middle = halfway(first, last)
    window.prefetch_paint(window.chunk_at(middle), middle)
    try walk_cells(window, Course(from, travel, first, 0), last)
  } else {
    match walk_chunks(tree, from, to, first) {
      :hit(spot) => spot
      :clear => return none
      :unknown => return ray.cast(tree, from, to)
    }
  }

  cell = window.cell_at(spot)
  cube = [cell.x * block_size, cell.y * block_size, cell.z * block_size]
  stop = entry(from.axes(), from.axes(), travel, cube, block_size)
  hit_at(from, travel, stop, cell, window.block(tree.mixes, spot))
}

pub fn is_clear(tree: Tree, from: Point, to: Point) -> Bool {
  first = tree.window.spot_of(first_cell(from, to)) else return ray.is_clear(tree, from, to)
  match walk_chunks(tree, from, to, first) {
    :hit(_) => false
    :clear => true
    :unknown => ray.is_clear(tree, from, to)
  }
}

inline fn walk_cells(window: Window, start: Course, last: Spot) -> Spot? {
  var course = start
  loop {
    if window.is_solid(course.spot) { return course.spot }
    if course.spot == last { return none }
    course.step()
  }
}

// The answer is unknown if the ray is too long for its masks, or could hit a block outside the
// window.
type Outcome = hit(Spot) | clear | unknown

simd fn walk_chunks(tree: Tree, from: Point, to: Point, first: Spot) -> Outcome {
  window = tree.window
  travel = travel_between(from, to)
  last = window.spot_nearest(first_cell(to, from))
  flip = flip_for(travel)
  line = Line(from, travel, window.spot_in(cell_holding(from)))
  region = Region.between(first, last)
  chunks = region.widened()
  var course = Course(from, travel, first, 4)
  var ahead = slots_onward(octant_of(travel), slot_at(first, 1))
  for _ in 0..max_chunk_steps {
    chunk = window.chunk_at(course.spot)
    var leaves = chunk.mask & ahead & line.slots(course.spot, 1)
    ahead = u64.max_value()
    if leaves != 0 { leaves = flipped(leaves, flip) }
    while leaves != 0 {
      leaf: Slot = leaves.trailing_zeros() ^ flip
      leaves &= leaves - 1
      corner = course.spot + 4 * spot_of_slot(leaf)
      window.prefetch_paint(chunk, corner)
      var cells = window.mask(chunk.masks, corner) & line.slots(corner, 0)
      if cells != 0 { cells = flipped(cells, flip) }
      while cells != 0 {
        spot = corner + spot_of_slot(cells.trailing_zeros() ^ flip)
        cells &= cells - 1
        if region.has(spot) and passes(from, travel, window.cell_at(spot)) { return :hit(spot) }
      }
    }

    course.step()
    if not chunks.has(course.spot) {
      is_all_seen = tree.loose_count == 0 or window.spot_of(first_cell(to, from)) is not none
      return if is_all_seen { :clear } else { :unknown }
    }
  }

  :unknown
}
