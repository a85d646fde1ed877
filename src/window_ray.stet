// Casts the rays that start in the window, and leaves any others to the walk through the tree.
//
// A long ray steps from chunk to chunk. In each, a mask gives all the leaves that it may meet, and
// in each of those, another gives the cells. So it seldom has to look at a cell that it doesn't
// hit.

import ./course { Course, first_cell, meets_cell }
import ./crossing { Hit, Travel, travel_between }
import ./filtered { Filtered }
import ./lines { Line, is_in_reach, max_chunk_steps }
import ./masks { flip_for, flipped, lowest_slot_mirrors, octant_of, slots_onward }
import ./paint { Mixes }
import ./path { Ray, ray_between }
import ./ray
import ./space { Point, block_size, cell_holding }
import ./spots { Region, Spot, halfway, slot_at, spot_of_slot }
import ./stops {
  blocks, clear_in_window_is_clear, first_in_window_is_first, has_stops, is_all_clear,
  is_clear_before, is_clear_in, is_first_in, is_first_stop, is_lead, is_span,
}
import ./tree { Slot }
import ./window {
  Chunk, Window, inner, is_in_node, node_is_shared, reading_is_right, slot_has_its_cells,
  slot_is_inner, spot_is_right, spots_add,
}

// A ray that's shorter than this on every axis just looks at each of its cells.
const short_ray = 8 * block_size

pub simd fn cast(view: Filtered, from: Point, to: Point) -> Hit? {
  spec path = ray_between(from, to)
  claim if view.is_sound() { ray.is_first_hit(view, path, result) }

  window = view.tree.window
  travel = travel_between(from, to)
  first = window.spot_of(first_cell(from, to)) else return ray.cast(view, from, to)
  proof if view.is_sound() { clear_in_window_is_clear(view, path) }
  is_short = (travel[0].abs() | travel[1].abs() | travel[2].abs()) < short_ray
  last = window.spot_in(first_cell(to, from))
  ends_inside = window.has(last)

  // A pick at a thin floor may end under the window, which is fine if no block is out there.
  is_by_cells = is_short
    and (ends_inside or view.tree.is_all_in_window(first_cell(from, to), first_cell(to, from)))
  spot = if is_by_cells {
    if ends_inside {
      // Any hit is near the middle, and its paint would otherwise be a longer wait than the walk.
      middle = halfway(first, last)
      proof stops.middle_is_inside(window, path.first_cell(), path.last_cell())
      window.prefetch_paint(window.chunk_at(middle), middle)
    }

    try walk_cells(view, from, to, first, last)
  } else {
    match walk_chunks(view, from, to, first) {
      :hit(spot) => spot
      :clear => return none
      :unknown => return ray.cast(view, from, to)
    }
  }

  proof reading_is_right(window, window.cell_for(spot))
  proof if view.is_sound() { first_in_window_is_first(view, path, window.cell_for(spot)) }
  ray.hit_on(from, to, window.cell_at(spot), window.block(view.tree.mixes, spot))
}

pub fn is_clear(view: Filtered, from: Point, to: Point) -> Bool {
  spec path = ray_between(from, to)
  claim if view.is_sound() { result == ray.is_unblocked(view, path) }
  claim before Mixes.block(_, _, _) { view.filter.may_pass }

  first = view.tree.window.spot_of(first_cell(from, to)) else return ray.is_clear(view, from, to)
  match walk_chunks(view, from, to, first) {
    :hit(_) => false
    :clear => true
    :unknown => ray.is_clear(view, from, to)
  }
}

// Whether a spot is that of the first block of the window that's on a ray.
spec fn is_hit(view: Filtered, ray: Ray, spot: Spot) -> Bool {
  cell = view.tree.window.cell_for(spot)
  spot == view.tree.window.spot_for(cell)
    and blocks(view, ray, cell)
    and is_first_stop(view, ray, cell)
}

inline fn walk_cells(view: Filtered, from: Point, to: Point, first: Spot, last: Spot) -> Spot? {
  spec path = ray_between(from, to)
  spec end = path.last_cell()
  proved require view.tree.window.covers(path.first_cell())
    and first == view.tree.window.spot_for(path.first_cell())
  proved require last == view.tree.window.spot_for(end)
  claim if result is some(spot) { is_hit(view, path, spot) } else { is_all_clear(view, path) }

  window = view.tree.window
  var course = Course(from, travel_between(from, to), first, 0)
  proof stops.first_cell_is_first(view, path, course.cube)
  loop {
    invariant course.ray == path and course.width == 1 and path.spans(course.cube, 1)
    invariant window.covers(course.cube) and course.spot == window.spot_for(course.cube)
    invariant stops.is_clear_up_to(view, path, course.cube)
    decreases path.steps_to_end(course.cube)

    spec cell = course.cube
    proof reading_is_right(window, cell)
    if window.is_solid(course.spot) and view.counts_at(course.spot) { return course.spot }
    proof spot_is_right(window, end)
    if course.spot == last {
      proof stops.last_cell_is_last(view, path)
      return none
    }

    course.step()
    proof {
      stops.clear_cell_is_passed(view, path, cell, course.cube)
      spots_add(window, cell, course.cube)
      spot_is_right(window, course.cube)
    }

    if not window.has(course.spot) { return none }
  }
}

// The answer is unknown if the ray is too long for its masks, or could hit a block outside the
// window.
type Outcome = hit(Spot) | clear | unknown

simd fn walk_chunks(view: Filtered, from: Point, to: Point, first: Spot) -> Outcome {
  spec path = ray_between(from, to)
  proved require view.tree.window.covers(path.first_cell())
    and first == view.tree.window.spot_for(path.first_cell())
  claim if result is :hit(spot) { is_stop(view, path, spot) }
  claim if view.tree.window.is_tidy() and result is :hit(spot) { is_hit(view, path, spot) }
  claim if view.tree.window.is_tidy() and result is :clear { is_all_clear(view, path) }
  claim if result is :clear {
    view.tree.is_all_in_window(path.first_cell(), path.last_cell())
      or view.tree.window.covers(path.last_cell())
  }

  claim before Mixes.block(_, _, _) { view.filter.may_pass }

  window = view.tree.window
  travel = travel_between(from, to)
  last = window.spot_nearest(first_cell(to, from))
  proof reading_is_right(window, path.first_cell())
  scan = Scan {
    from,
    travel,
    flip: flip_for(travel),
    line: Line(from, travel, window.spot_in(cell_holding(from))),
    region: Region.between(first, last),
  }

  prove is_span(window, path, scan.region)
  lead = Region.between(first, window.farthest_spot(first_cell(from, to), first_cell(to, from)))
  prove is_lead(window, path, scan.region, lead)
  chunks = lead.widened()
  var course = Course(from, travel, first, 4)
  var ahead = slots_onward(octant_of(travel), slot_at(first, 1))
  proof {
    stops.first_chunk_is_first(view, path, course.cube)
    stops.onward_has_stops(view, path, course.cube)
    node_is_shared(window, path.first_cell(), course.cube, 1)
    spot_is_right(window, path.first_cell())
  }

  for steps in 0..max_chunk_steps {
    invariant course.ray == path and course.width == 16 and path.spans(course.cube, 16)
    invariant window.covers(course.cube) and course.spot == window.spot_for(course.cube)
    invariant every axis in 0..3 {
      -16 * (steps + 1) <= course.cube[axis] - cell_holding(from)[axis] <= 16 * (steps + 1)
    }

    invariant has_stops(view, path, course.cube, 1, ahead, 0)
    invariant if window.is_tidy() { is_clear_before(view, path, course.cube) }

    spec chunk = course.cube
    if scan.first_in_chunk(view, course.spot, ahead, proof_only(chunk)) is some(spot) {
      proof if window.is_tidy() {
        stops.first_in_chunk_is_first(view, path, chunk, window.cell_for(spot))
      }

      return :hit(spot)
    }

    ahead = u64.max_value()
    course.step()
    proof {
      spots_add(window, chunk, course.cube)
      stops.lead_has_chunk(view, path, scan.region, lead, course.cube)
      if window.is_tidy() { stops.clear_chunk_is_passed(view, path, chunk, course.cube) }
    }

    if not chunks.has(course.spot) {
      is_all_seen = view.tree.is_all_in_window(first_cell(from, to), first_cell(to, from))
        or window.spot_of(first_cell(to, from)) is not none
      return if is_all_seen { :clear } else { :unknown }
    }
  }

  :unknown
}

// What stays the same all along a ray. `region` is the part of the window that's between its ends.
type Scan { from: Point, travel: Travel, flip: Slot, line: Line, region: Region }

spec fn Scan.path(self) -> Ray { Ray { from: @from, travel: @travel } }

spec fn Scan.is_for(self, window: Window) -> Bool {
  @flip == flip_for(@travel)
    and is_span(window, @path(), @region)
    and @line.follows(@from, @travel, window.spot_for(cell_holding(@from)))
}

spec fn is_stop(view: Filtered, ray: Ray, spot: Spot) -> Bool {
  window = view.tree.window
  spot == window.spot_for(window.cell_for(spot)) and blocks(view, ray, window.cell_for(spot))
}

// The first block on the ray in the chunk at `corner`, whose leaves before `ahead` are skipped.
inline fn Scan.first_in_chunk(
  self,
  view: Filtered,
  corner: Spot,
  ahead: u64,
  node: ProofOnly<[Int; 3]>,
) -> Spot? {
  spec path = @path()
  proved require @is_for(view.tree.window),
    view.tree.window.covers(node),
    is_in_node(node, node, 1),
    corner == view.tree.window.spot_for(node)
  proved require has_stops(view, path, node, 1, ahead, 0)
  proved require every axis in 0..3 {
    -16 * max_chunk_steps <= node[axis] - cell_holding(@from)[axis] <= 16 * max_chunk_steps
  }

  claim if result is some(spot) {
    is_stop(view, path, spot) and is_in_node(view.tree.window.cell_for(spot), node, 1)
  }

  claim if view.tree.window.is_tidy() {
    if result is some(spot) {
      is_first_in(view, path, node, 1, view.tree.window.cell_for(spot))
    } else {
      is_clear_in(view, path, node, 1)
    }
  }

  window = view.tree.window
  proof reading_is_right(window, node)
  chunk = window.chunk_at(corner)
  near = chunk.mask & @line.slots(corner, 1)
  var leaves = near & ahead
  proof if window.is_tidy() {
    stops.masks_have_stops(view, path, @line, node, 1)
    stops.masks_join(view, path, node, 1, near, ahead)
    stops.flipping_keeps_stops(view, path, node, 1, leaves, @flip)
  }

  if leaves != 0 { leaves = flipped(leaves, @flip) }
  while leaves != 0 {
    invariant if window.is_tidy() { has_stops(view, path, node, 1, leaves, @flip) }

    slot: Slot = leaves.trailing_zeros() ^ @flip
    spec leaf = inner(node, slot, 1)
    proof {
      lowest_slot_mirrors(leaves, @flip)
      slot_is_inner(window, node, slot, 1)
    }

    if @first_in_leaf(view, chunk, corner + 4 * spot_of_slot(slot), proof_only(leaf))
        is some(spot) {
      proof slot_has_its_cells(window.cell_for(spot), node, slot, 1)
      proof if window.is_tidy() {
        stops.lowest_slot_is_first(view, path, node, 1, leaves, window.cell_for(spot))
      }

      return spot
    }

    proof if window.is_tidy() {
      stops.clear_slot_comes_off(view, path, node, 1, leaves, @flip)
    }

    leaves &= leaves - 1
  }

  none
}

inline fn Scan.first_in_leaf(
  self,
  view: Filtered,
  chunk: Chunk,
  corner: Spot,
  node: ProofOnly<[Int; 3]>,
) -> Spot? {
  spec path = @path()
  proved require @is_for(view.tree.window),
    view.tree.window.covers(node),
    is_in_node(node, node, 0),
    corner == view.tree.window.spot_for(node)
  proved require chunk == view.tree.window.chunk_of(node), is_in_reach(@from, node)
  claim if result is some(spot) {
    is_stop(view, path, spot)
      and is_in_node(view.tree.window.cell_for(spot), node, 0)
      and is_first_in(view, path, node, 0, view.tree.window.cell_for(spot))
  } else {
    is_clear_in(view, path, node, 0)
  }

  window = view.tree.window
  proof reading_is_right(window, node)
  window.prefetch_paint(chunk, corner)
  near = window.mask(chunk.masks, corner) & @line.slots(corner, 0)
  counted = view.counted(corner, near, node)
  var cells = counted
  proof {
    stops.masks_have_stops(view, path, @line, node, 0)
    stops.flipping_keeps_stops(view, path, node, 0, cells, @flip)
    masks.flipping_keeps_part(cells, counted, @flip)
  }

  if cells != 0 { cells = flipped(cells, @flip) }
  while cells != 0 {
    // Any block of this leaf that's on the ray is in a slot that's left.
    invariant has_stops(view, path, node, 0, cells, @flip)
    invariant masks.is_part(cells, counted, @flip)

    slot: Slot = cells.trailing_zeros() ^ @flip
    spec cell = inner(node, slot, 0)
    proof {
      lowest_slot_mirrors(cells, @flip)
      masks.lowest_is_in_whole(cells, counted, @flip)
      slot_is_inner(window, node, slot, 0)
      reading_is_right(window, cell)
      stops.span_has_cell(window, path, @region, cell)
    }

    spot = corner + spot_of_slot(slot)
    if @region.has(spot) and meets_cell(@from, @travel, window.cell_at(spot)) {
      proof stops.lowest_slot_is_first(view, path, node, 0, cells, cell)
      return spot
    }

    proof stops.clear_slot_comes_off(view, path, node, 0, cells, @flip)
    cells &= cells - 1
  }

  none
}
