// Says whether any block is on a ray. Since any will do, it tries a few cells first, and then looks
// at the rest in whatever order takes the fewest branches.

part proofs/sight

import ./bounds { chunk_width }
import ./course { Course, first_cell, meets_cell }
import ./crossing { Travel, speed_of, travel_between }
import ./filtered { Filtered }
import ./lines { Line, spot_from }
import ./masks { lowest_slot_mirrors, octant_of, slots_onward }
import ./paint { Mixes }
import ./path { Ray, ends_are_met, meets_around, quarter_is_met, ray_between, step_skips_nothing }
import ./ray { is_unblocked }
import ./space { Point, block_size, cell_holding, unit_bits }
import ./spots { Region, Spot, corner_of, every_field, packed, slot_at, spot_at, spot_of_slot }
import ./stops { blocks, has_stops, is_all_clear, is_clear_in, is_span }
import ./tree { Slot }
import ./window {
  Window, inner, is_in_node, node_is_shared, reading_is_right, slot_is_inner, spot_is_right,
  spots_add,
}
import ./window_ray

// A longer ray, on any axis, is better off stopping at its first hit.
const longest = 128 * block_size

// Such a ray crosses at most 8 planes between chunks on each axis, and so is in 25 chunks.
const max_ray_chunks = 25

pub simd fn is_clear(view: Filtered, from: Point, to: Point) -> Bool {
  claim if view.is_sound() { result == is_unblocked(view, ray_between(from, to)) }
  claim before Mixes.block(_, _, _) { view.filter.may_pass }

  window = view.tree.window
  travel = travel_between(from, to)
  (start, end) = (window.spot_in(cell_holding(from)), window.spot_in(cell_holding(to)))
  is_long = (travel[0].abs() | travel[1].abs() | travel[2].abs()) >= longest

  // A ray that ends well above every block is better off stopping once it has passed them.
  is_skyward = cell_holding(to)[1] >= window.extent.bounds.high[1] + chunk_width
  if is_long or is_skyward or not window.has(start) or not window.has(end) {
    return window_ray.is_clear(view, from, to)
  }

  proof {
    spot_is_right(window, cell_holding(from))
    spot_is_right(window, cell_holding(to))
    ends_are_covered(window, from, to)
    if view.is_sound() { stops.clear_in_window_is_clear(view, ray_between(from, to)) }
  }

  not is_any_quarter_solid(view, from, to) and is_each_leaf_clear(view, from, to)
}

// The ray is short enough, and both of its ends are in the window.
spec fn is_suitable(window: Window, from: Point, to: Point) -> Bool {
  window.covers(cell_holding(from))
    and window.covers(cell_holding(to))
    and every axis in 0..3 { speed_of(travel_between(from, to), axis) < longest }
}

// Whether there's a block at any quarter of the way along a ray.
inline fn is_any_quarter_solid(view: Filtered, from: Point, to: Point) -> Bool {
  spec path = ray_between(from, to)
  proved require is_suitable(view.tree.window, from, to)
  claim if view.tree.window.is_tidy() and result { not is_all_clear(view, path) }

  window = view.tree.window
  spots = quarters(from, travel_between(from, to), window.spot_in(cell_holding(from)))
  proof {
    quarter_is_read(view, from, to, 1)
    quarter_is_read(view, from, to, 2)
    quarter_is_read(view, from, to, 3)
    prove shows_block(view, path, spots[0])
      and shows_block(view, path, spots[1])
      and shows_block(view, path, spots[2])
  }

  // Most rays that are blocked go deep into the ground, where the chunks alone show it, and those
  // are likelier than the leaves to be in the cache.
  is_one_counted(
    view,
    spots,
    bits_at(spots, spot => window.chunk_at(spot).full >> slot_at(spot, 1)),
  ) or is_one_counted(view, spots, bits_at(spots, spot => window.mask_at(spot) >> slot_at(spot, 0)))
}

inline fn bits_at(spots: [Spot; 3], bits: fn(Spot) -> u64) -> [u64; 3] {
  [bits(spots[0]), bits(spots[1]), bits(spots[2])]
}

// A spot is solid if its `bits` are odd. A block's kind is slow to fetch, so only one is tried.
inline fn is_one_counted(view: Filtered, spots: [Spot; 3], bits: [u64; 3]) -> Bool {
  spec window = view.tree.window
  proved require every spot in spots {
    window.covers(window.cell_for(spot)) and spot == window.spot_for(window.cell_for(spot))
  }

  claim if result {
    any n in 0..3 {
      (bits[n] & 1) == 1 and view.window_counts(window.cell_for(spots[n]))
    }
  }

  if ((bits[0] | bits[1] | bits[2]) & 1) == 0 { return false }
  outer = if (bits[0] & 1) == 1 { spots[0] } else { spots[2] }
  view.counts_at(if (bits[1] & 1) == 1 { spots[1] } else { outer })
}

// The cells at each quarter of the way along a ray. `start` is the one that holds `from`.
inline fn quarters(from: Point, travel: Travel, start: Spot) -> [Spot; 3] {
  spec path = Ray { from, travel }
  proved require every axis in 0..3 { speed_of(travel, axis) < longest }
  claim result[0] == spot_from(from, start, path.quarter(1))
  claim result[1] == spot_from(from, start, path.quarter(2))
  claim result[2] == spot_from(from, start, path.quarter(3))

  // The points are packed like spots, in quarters of a unit from a corner that's below them all.
  in_cell = block_size - 1
  inset = spot_at(from.x & in_cell, from.y & in_cell, from.z & in_cell)
  step = spot_at(travel[0], travel[1], travel[2])
  first = ((inset +% (u64(longest) * every_field)) <<% 2) +% step
  proof {
    quarter_is_packed(path, start, first, 1)
    quarter_is_packed(path, start, first +% step, 2)
    quarter_is_packed(path, start, first +% step +% step, 3)
  }

  [unpacked(start, first), unpacked(start, first +% step), unpacked(start, first +% step +% step)]
}

inline fn unpacked(start: Spot, point: u64) -> Spot {
  corner = start -% (u64(longest / block_size) * every_field)
  corner +% ((point >> (unit_bits + 2)) & (0xff * every_field))
}

// The chunks that have leaves near a ray, with those leaves and their rows of masks. The one at
// `last` is the ray's last chunk, which may have none.
type Listing {
  corners: [Spot; max_ray_chunks + 1] = [0; max_ray_chunks + 1],
  near: [u64; max_ray_chunks + 1] = [0; max_ray_chunks + 1],
  rows: [u32; max_ray_chunks + 1] = [0; max_ray_chunks + 1],
  last: Int = 0,
  leaf_count: Int = 0,
}

simd fn is_each_leaf_clear(view: Filtered, from: Point, to: Point) -> Bool {
  spec path = ray_between(from, to)
  proved require is_suitable(view.tree.window, from, to)
  claim if view.tree.window.is_tidy() { result == is_all_clear(view, path) }
  claim before Mixes.block(_, _, _) { view.filter.may_pass }

  window = view.tree.window
  line = Line(from, travel_between(from, to), window.spot_in(cell_holding(from)))
  list = chunks_near(view, line, from, to)

  // One loop visits all of those leaves, where a loop for each chunk would often be mispredicted.
  var at = 0, leaves = list.near[0]
  for done in 0..list.leaf_count {
    invariant 0 <= at <= list.last + 1 and (leaves != 0 or at >= list.last)
    invariant list.leaf_count - done
      == if at > list.last {
        0
      } else {
        leaves.count_ones() + leaves_in(list.near, at + 1, list.last + 1)
      }

    invariant if window.is_tidy() {
      (at > list.last or has_stops(view, path, list.node(window, at), 1, leaves, 0))
        and every earlier in 0..at { is_clear_in(view, path, list.node(window, earlier), 1) }
    }

    prove at <= list.last and leaves != 0 and list.is_entry(view, path, at)
    slot: Slot = leaves.trailing_zeros()
    spec node = list.node(window, at)
    spec leaf = inner(node, slot, 1)
    proof {
      lowest_slot_mirrors(leaves, 0)
      masks.lowest_is_counted(leaves)
      slot_is_inner(window, node, slot, 1)
      reading_is_right(window, leaf)
      stops.masks_have_stops(view, path, line, leaf, 0)
    }

    corner = list.corners[at] +% (spot_of_slot(slot) <<% 2)
    prove corner == window.spot_for(leaf)
    near = line.slots(corner, 0) & window.mask(list.rows[at], corner)
    cells = view.counted(corner, near, proof_only(leaf))
    prove near & ~window.leaf_of(leaf) == 0
    prove cells & ~window.leaf_of(leaf) == 0 by bits
    if cells != 0 and meets_any(view, from, to, corner, cells, proof_only(leaf)) { return false }
    proof if window.is_tidy() { stops.clear_slot_comes_off(view, path, node, 1, leaves, 0) }
    leaves &= leaves - 1
    at += Int(leaves == 0)
    next = list.near[at]
    leaves = if leaves == 0 { next } else { leaves }
    prove at > list.last or list.is_entry(view, path, at)
  }

  prove at > list.last or leaves == 0 by { masks.lowest_is_counted(leaves) }
  prove if window.is_tidy() {
    every each_at in 0..list.last + 1 { is_clear_in(view, path, list.node(window, each_at), 1) }
  }

  true
}

inline fn chunks_near(view: Filtered, line: Line, from: Point, to: Point) -> Listing {
  spec path = ray_between(from, to)
  proved require is_suitable(view.tree.window, from, to)
  proved require line.follows(from, path.travel, view.tree.window.spot_for(cell_holding(from)))
  claim 0 <= result.last < max_ray_chunks
    and result.leaf_count == leaves_in(result.near, 0, result.last + 1)
  claim every at in 0..result.last + 1 { result.is_entry(view, path, at) }
  claim every at in 0..result.last { result.near[at] != 0 }
  claim if view.tree.window.is_tidy() {
    every cell: [Int; 3] {
      if blocks(view, path, cell) { result.has(view.tree.window, cell, result.last + 1) }
    }
  }

  window = view.tree.window
  travel = travel_between(from, to)
  (first, last) = (window.spot_in(first_cell(from, to)), window.spot_in(first_cell(to, from)))
  octant = octant_of(travel)
  var list = Listing {}
  var course = Course(from, travel, first, 4), ahead = slots_onward(octant, slot_at(first, 1))
  spec end = stops.chunk_around(path.last_cell())
  proof {
    ends_are_covered(window, from, to)
    stops.first_chunk_is_first(view, path, course.cube)
    stops.onward_has_stops(view, path, course.cube)
    node_is_shared(window, path.first_cell(), course.cube, 1)
    node_is_shared(window, path.last_cell(), end, 1)
    spot_is_right(window, path.first_cell())
    spot_is_right(window, path.last_cell())
    reading_is_right(window, end)
  }

  for passed in 0..max_ray_chunks {
    invariant course.ray == path and course.width == 16 and path.spans(course.cube, 16)
    invariant window.covers(course.cube) and course.spot == window.spot_for(course.cube)
    invariant has_stops(view, path, course.cube, 1, ahead, 0)
    invariant 0 <= list.last <= passed
      and 16 * passed + steps_between(course.cube, end) < 16 * max_ray_chunks
    invariant list.leaf_count == leaves_in(list.near, 0, list.last)
    invariant every at in 0..list.last { list.is_entry(view, path, at) and list.near[at] != 0 }
    invariant if window.is_tidy() { list.has_all_before(view, path, course.cube) }

    spec (node, before) = (course.cube, list)
    proof {
      reading_is_right(window, node)
      short_ray_is_near(path, node)
    }

    chunk = window.chunk_at(course.spot)
    near = chunk.mask & line.slots(course.spot, 1)
    var leaves = near & ahead
    proof if window.is_tidy() {
      stops.masks_have_stops(view, path, line, node, 1)
      stops.masks_join(view, path, node, 1, near, ahead)
    }

    is_last = course.spot == corner_of(last, 1)
    prove is_last == (node == end)
    if is_last {
      behind = slots_onward(octant ^ 7, slot_at(last, 1))
      proof if window.is_tidy() {
        stops.onward_has_stops(view, path, node)
        stops.masks_join(view, path, node, 1, leaves, behind)
      }

      leaves &= behind
    }

    at = list.last
    (list.corners[at], list.near[at], list.rows[at]) = (course.spot, leaves, chunk.masks)
    list.leaf_count += leaves.count_ones()
    proof entry_is_added(view, path, before, list, node)
    if is_last {
      proof if window.is_tidy() { last_chunk_is_last(view, path, list, node) }
      return list
    }

    spec added = list
    list.last += Int(leaves != 0)
    ahead = u64.max_value()
    course.step()
    proof {
      spots_add(window, node, course.cube)
      chunk_is_passed(view, path, added, list, node, course.cube)
    }
  }

  never
}

// Whether a ray passes through any of these cells of the leaf at `corner`.
simd fn meets_any(
  view: Filtered,
  from: Point,
  to: Point,
  corner: Spot,
  cells: u64,
  node: ProofOnly<[Int; 3]>,
) -> Bool {
  spec path = ray_between(from, to)
  proved require is_suitable(view.tree.window, from, to),
    view.tree.window.covers(node),
    is_in_node(node, node, 0)
  proved require corner == view.tree.window.spot_for(node),
    cells & ~view.tree.window.leaf_of(node) == 0
  proved require has_stops(view, path, node, 0, cells, 0), view.counts_all(node, cells)
  claim if result { not is_all_clear(view, path) } else { is_clear_in(view, path, node, 0) }

  window = view.tree.window
  (first, last) = (window.spot_in(first_cell(from, to)), window.spot_in(first_cell(to, from)))
  region = Region.between(first, last)
  proof {
    ends_are_covered(window, from, to)
    reading_is_right(window, path.first_cell())
    reading_is_right(window, path.last_cell())
    prove is_span(window, path, region)
    stops.span_has_stops(view, path, region, node)
    stops.masks_join(view, path, node, 0, cells, region.slots(corner, 0))
  }

  var rest = cells & region.slots(corner, 0)
  while rest != 0 {
    invariant has_stops(view, path, node, 0, rest, 0)
    invariant rest & ~window.leaf_of(node) == 0 and rest & ~region.slots(corner, 0) == 0
    invariant rest & ~cells == 0

    slot: Slot = rest.trailing_zeros()
    spec cell = inner(node, slot, 0)
    proof {
      lowest_slot_mirrors(rest, 0)
      slot_is_inner(window, node, slot, 0)
      reading_is_right(window, cell)
      stops.span_has_slot(window, path, region, cell, node)
      prove has_bit(window.leaf_of(node), slot) and has_bit(region.slots(corner, 0), slot)
      prove has_bit(cells, slot) and view.window_has(cell)
    }

    spot = corner + spot_of_slot(slot)
    if meets_cell(from, travel_between(from, to), window.cell_at(spot)) { return true }

    proof stops.clear_slot_comes_off(view, path, node, 0, rest, 0)
    rest &= rest - 1
  }

  false
}
