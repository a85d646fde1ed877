// Says whether any block is on a ray. Since any will do, it tries a few cells first, and then looks
// at the rest in whatever order takes the fewest branches.

import ./course { Course, first_cell, passes }
import ./crossing { Travel, travel_between }
import ./lines { Line }
import ./masks { octant_of, slots_onward }
import ./space { Point, block_size, cell_holding, unit_bits }
import ./tree { Tree }
import ./window { Region, Spot, Window, corner_of, every_field, slot_at, spot_at, spot_of_slot }
import ./window_ray

// A longer ray, on any axis, is better off stopping at its first hit.
const longest = 128 * block_size

// Such a ray crosses at most 8 planes between chunks on each axis, and so is in 25 chunks.
const max_chunks = 25

pub simd fn is_clear(tree: Tree, from: Point, to: Point) -> Bool {
  window = tree.window
  travel = travel_between(from, to)
  (start, end) = (window.spot_in(cell_holding(from)), window.spot_in(cell_holding(to)))
  is_long = (travel[0].abs() | travel[1].abs() | travel[2].abs()) >= longest
  if is_long or not window.has(start) or not window.has(end) {
    return window_ray.is_clear(tree, from, to)
  }

  // Most rays that are blocked go deep into the ground, where the chunks alone show it, and those
  // are likelier than the leaves to be in the cache.
  not any_quarter(from, travel, start, spot => window.chunk_at(spot).full >> slot_at(spot, 1))
    and not any_quarter(from, travel, start, spot => window.mask_at(spot) >> slot_at(spot, 0))
    and is_each_leaf_clear(window, from, to)
}

// Whether `is_solid` sets the low bit for the cell at any quarter of the way along a ray. A point
// between a ray's ends is always in one of its cells.
inline fn any_quarter(from: Point, travel: Travel, start: Spot, is_solid: fn(Spot) -> u64) -> Bool {
  // The points are packed like spots, in quarters of a unit from a corner that's below them all.
  corner = start -% (u64(longest / block_size) * every_field)
  in_cell = block_size - 1
  inset = spot_at(from.x & in_cell, from.y & in_cell, from.z & in_cell)
  var at = (inset +% (u64(longest) * every_field)) <<% 2, found: u64 = 0
  for _ in 0..3 {
    at +%= spot_at(travel[0], travel[1], travel[2])
    found |= is_solid(corner +% ((at >> (unit_bits + 2)) & (0xff * every_field)))
  }

  (found & 1) == 1
}

simd fn is_each_leaf_clear(window: Window, from: Point, to: Point) -> Bool {
  travel = travel_between(from, to)
  line = Line(from, travel, window.spot_in(cell_holding(from)))
  (first, last) = (window.spot_in(first_cell(from, to)), window.spot_in(first_cell(to, from)))
  octant = octant_of(travel)

  // List the chunks that have leaves near the ray, with their rows of masks.
  var corners = [u64(0); max_chunks + 1]
  var near = [u64(0); max_chunks + 1]
  var rows = [u32(0); max_chunks + 1]
  var count = 0, leaf_count = 0
  var course = Course(from, travel, first, 4), ahead = slots_onward(octant, slot_at(first, 1))
  loop {
    chunk = window.chunk_at(course.spot)
    var leaves = chunk.mask & ahead & line.slots(course.spot, 1)
    is_last = course.spot == corner_of(last, 1)
    if is_last { leaves &= slots_onward(octant ^ 7, slot_at(last, 1)) }
    (corners[count], near[count], rows[count]) = (course.spot, leaves, chunk.masks)
    leaf_count += leaves.count_ones()
    if is_last { break }
    count += Int(leaves != 0)
    ahead = u64.max_value()
    course.step()
  }

  // One loop visits all of those leaves, where a loop for each chunk would often be mispredicted.
  var at = 0, leaves = near[0]
  for _ in 0..leaf_count {
    corner = corners[at] +% (spot_of_slot(leaves.trailing_zeros()) <<% 2)
    cells = line.slots(corner, 0) & window.mask(rows[at], corner)
    if cells != 0 and meets_any(window, from, to, corner, cells) { return false }
    leaves &= leaves - 1
    at += Int(leaves == 0)
    next = near[at]
    leaves = if leaves == 0 { next } else { leaves }
  }

  true
}

// Whether a ray passes through any of these cells of the leaf at `corner`.
simd fn meets_any(window: Window, from: Point, to: Point, corner: Spot, cells: u64) -> Bool {
  (first, last) = (window.spot_in(first_cell(from, to)), window.spot_in(first_cell(to, from)))
  var rest = cells & Region.between(first, last).slots(corner, 0)
  while rest != 0 {
    spot = corner + spot_of_slot(rest.trailing_zeros())
    if passes(from, travel_between(from, to), window.cell_at(spot)) { return true }
    rest &= rest - 1
  }

  false
}
