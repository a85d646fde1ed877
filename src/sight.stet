// Says whether any block is on a ray. Since any will do, it needn't look in order, and is arranged
// to take few branches and to wait for memory just once.

import ./course { Course, first_cell }
import ./crossing { Travel, travel_between }
import ./lines { Line }
import ./masks { octant_of, slots_onward }
import ./space { Point, block_size, unit_bits }
import ./tree { Slot, Tree }
import ./window { Region, Spot, Window, corner_of, slot_at, spot_at, spot_of_slot }
import ./window_ray

// A ray through more chunks than this is better off stopping at its first hit.
const max_chunks = 15

pub simd fn is_clear(tree: Tree, from: Point, to: Point) -> Bool {
  window = tree.window
  first = window.spot_of(first_cell(from, to)) else return window_ray.is_clear(tree, from, to)
  last = window.spot_of(first_cell(to, from)) else return window_ray.is_clear(tree, from, to)
  not is_buried(window, from, travel_between(from, to))
    and is_each_leaf_clear(tree, from, to, first, last)
}

// Most rays that are blocked go deep into the ground, so this looks for a full leaf at each quarter
// of the way. A point between a ray's ends is always in one of its cells.
inline fn is_buried(window: Window, from: Point, travel: Travel) -> Bool {
  var at = [0; 3], found: u64 = 0
  for axis in 0..3 {
    at[axis] = 4 * (from.axes()[axis] - window.low[axis] * block_size)
  }

  for _ in 0..3 {
    for axis in 0..3 { at[axis] += travel[axis] }
    spot = spot_at(at[0] >> (unit_bits + 2), at[1] >> (unit_bits + 2), at[2] >> (unit_bits + 2))
    found |= window.chunk_at(spot).full >> slot_at(spot, 1)
  }

  (found & 1) == 1
}

simd fn is_each_leaf_clear(tree: Tree, from: Point, to: Point, first: Spot, last: Spot) -> Bool {
  window = tree.window
  travel = travel_between(from, to)
  (forward, backward) = (octant_of(travel), octant_of(travel) ^ 7)
  line = Line(from, travel, window.spot_holding(from))

  // List the chunks that have leaves near the ray.
  var corners = [u64(0); max_chunks + 1], near = [u64(0); max_chunks + 1], count = 0, leaf_count = 0
  var course = Course(from, travel, first, 4), ahead = slots_onward(forward, slot_at(first, 1))
  for step in 0..=max_chunks {
    if step == max_chunks { return window_ray.is_clear(tree, from, to) }
    var leaves = window.chunk_at(course.spot).mask & ahead & line.slots(course.spot, 1)
    is_last = course.spot == corner_of(last, 1)
    if is_last { leaves &= slots_onward(backward, slot_at(last, 1)) }
    (corners[count], near[count]) = (course.spot, leaves)
    leaf_count += leaves.count_ones()
    if is_last { break }
    count += Int(leaves != 0)
    ahead = u64.max_value()
    course.step()
  }

  // One loop visits all of those leaves, where a loop for each chunk would often be mispredicted.
  (after_start, before_end) =
    (slots_onward(forward, slot_at(first, 0)), slots_onward(backward, slot_at(last, 0)))
  var at = 0, leaves = near[0]
  for _ in 0..leaf_count {
    leaf: Slot = leaves.trailing_zeros()
    corner = corners[at] + 4 * spot_of_slot(leaf)
    leaves &= leaves - 1
    at += Int(leaves == 0)
    next = near[at]
    leaves = if leaves == 0 { next } else { leaves }

    var cells = line.slots(corner, 0)
    cells &= if corner == corner_of(first, 0) { after_start } else { u64.max_value() }
    cells &= if corner == corner_of(last, 0) { before_end } else { u64.max_value() }
    cells &= window.mask(window.chunk_at(corner), corner)
    if cells != 0 and meets_any(from, to, first, last, corner, cells) { return false }
  }

  true
}

// Whether a ray passes through any of these cells of the leaf at `corner`.
simd fn meets_any(
  from: Point,
  to: Point,
  first: Spot,
  last: Spot,
  corner: Spot,
  cells: u64,
) -> Bool {
  course = Course(from, travel_between(from, to), first, 0)
  region = Region.between(first, last)
  var rest = cells
  while rest != 0 {
    spot = corner + spot_of_slot(rest.trailing_zeros())
    rest &= rest - 1
    if region.has(spot) & course.passes(spot) { return true }
  }

  false
}
