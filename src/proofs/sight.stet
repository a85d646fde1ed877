// Why a line of sight looks at every leaf that it has to.

part of sight

// The lowest cell of a chunk that's been listed.
spec fn Listing.node(self, window: Window, at: Int) -> [Int; 3] {
  require 0 <= at <= max_ray_chunks

  window.cell_for(@corners[at])
}

spec fn Listing.is_entry(self, view: Filtered, ray: Ray, at: Int) -> Bool {
  0 <= at <= max_ray_chunks and is_entry(view, ray, @corners[at], @near[at], @rows[at])
}

spec fn is_entry(view: Filtered, ray: Ray, corner: Spot, near: u64, row: u32) -> Bool {
  window = view.tree.window
  node = window.cell_for(corner)
  window.covers(node)
    and is_in_node(node, node, 1)
    and corner == window.spot_for(node)
    and row == window.chunk_of(node).masks
    and is_near(ray.from, node)
    and if window.is_tidy() { has_stops(view, ray, node, 1, near, 0) }
}

// Whether a cell is in one of the first `count` chunks.
spec fn Listing.has(self, window: Window, cell: [Int; 3], count: Int) -> Bool {
  any at in 0..min(count, max_ray_chunks + 1) { is_in_node(cell, @node(window, at), 1) }
}

spec fn leaves_in(near: [u64; max_ray_chunks + 1], from: Int, to: Int) -> Int {
  claim result >= 0

  if 0 <= from <= to <= max_ray_chunks + 1 {
    near[from..to].sum(mask => mask.count_ones())
  } else {
    0
  }
}

spec fn is_near(from: Point, node: [Int; 3]) -> Bool {
  every axis in 0..3 { -150 <= node[axis] - cell_holding(from)[axis] <= 150 }
}

spec fn steps_between(a: [Int; 3], b: [Int; 3]) -> Int {
  max(a[0] - b[0], b[0] - a[0]) + max(a[1] - b[1], b[1] - a[1]) + max(a[2] - b[2], b[2] - a[2])
}

proof fn ends_are_covered(window: Window, from: Point, to: Point) {
  require is_suitable(window, from, to)

  spec (first, last) = (ray_between(from, to).first_cell(), ray_between(from, to).last_cell())
  claim window.covers(first) and window.covers(last)
  claim steps_between(stops.chunk_around(first), stops.chunk_around(last)) < 16 * max_ray_chunks
}

proof fn short_ray_is_near(ray: Ray, node: [Int; 3]) {
  require ray.spans(node, 16), every axis in 0..3 { speed_of(ray.travel, axis) < longest }
  claim is_near(ray.from, node)
}

proof fn quarter_is_packed(ray: Ray, start: Spot, point: u64, count: Int) {
  require 1 <= count <= 3, every axis in 0..3 { speed_of(ray.travel, axis) < longest }

  spec x = 4 * ((ray.from.x & 1023) + longest) + count * ray.travel[0]
  spec y = 4 * ((ray.from.y & 1023) + longest) + count * ray.travel[1]
  spec z = 4 * ((ray.from.z & 1023) + longest) + count * ray.travel[2]

  require point == packed(x, y, z)

  claim unpacked(start, point) == spot_from(ray.from, start, ray.quarter(count))

  prove (point >> 12) & (0xff * every_field) == (x >> 12) + ((y >> 12) << 21) + ((z >> 12) << 42)
}

// If a spot is marked as solid, and its kind counts, then the ray is blocked.
spec fn shows_block(view: Filtered, ray: Ray, spot: Spot) -> Bool {
  window = view.tree.window
  cell = window.cell_for(spot)
  window.covers(cell)
    and spot == window.spot_for(cell)
    and window.reads(spot, window.leaf_of(cell))
    and window.reads_chunk(spot, window.chunk_of(cell))
    and (not view.window_counts(cell)
      or not is_all_clear(view, ray)
      or not is_marked(window, cell, spot))
}

spec fn is_marked(window: Window, cell: [Int; 3], spot: Spot) -> Bool {
  has_bit(window.leaf_of(cell), slot_at(spot, 0))
    or (window.is_tidy() and has_bit(window.chunk_of(cell).full, slot_at(spot, 1)))
}

proof fn quarter_is_read(view: Filtered, from: Point, to: Point, count: Int) {
  spec window = view.tree.window

  require is_suitable(window, from, to), 1 <= count <= 3

  spec ray = ray_between(from, to)
  spec cell = ray.quarter(count)
  spec spot = spot_from(from, window.spot_for(cell_holding(from)), cell)
  claim window.has(spot) and window.has_row(window.chunk_at(spot).masks)
  claim shows_block(view, ray, spot)

  quarter_is_met(ray, count)
  spots_add(window, cell_holding(from), cell)
  prove spot == window.spot_for(cell)
  reading_is_right(window, cell)
  spot_is_right(window, cell)
  prove if view.window_has(cell) { blocks(view, ray, cell) }
}

// Writing the entry after the others leaves those as they were.
proof fn entry_is_added(view: Filtered, ray: Ray, before: Listing, list: Listing, node: [Int; 3]) {
  spec window = view.tree.window
  spec last = before.last

  require 0 <= last < max_ray_chunks,
    list.last == last,
    list.is_entry(view, ray, last),
    list.node(window, last) == node
  require every at in 0..last {
    list.corners[at] == before.corners[at]
      and list.near[at] == before.near[at]
      and list.rows[at] == before.rows[at]
  }

  require every at in 0..last { before.is_entry(view, ray, at) }

  claim every at in 0..last + 1 { list.is_entry(view, ray, at) }
  claim every cell: [Int; 3] {
    list.has(window, cell, last) == before.has(window, cell, last)
  }

  claim leaves_in(list.near, 0, last + 1)
    == leaves_in(before.near, 0, last) + list.near[last].count_ones()
  claim leaves_in(list.near, 0, last) == leaves_in(before.near, 0, last)

  prove list.near[0..last] == before.near[0..last]
}

spec fn Listing.has_all_before(self, view: Filtered, ray: Ray, node: [Int; 3]) -> Bool {
  every cell: [Int; 3] {
    if blocks(view, ray, cell) {
      ray.is_no_later(node, stops.chunk_around(cell)) or @has(view.tree.window, cell, @last)
    }
  }
}

proof fn last_chunk_is_last(view: Filtered, ray: Ray, list: Listing, node: [Int; 3]) {
  require 0 <= list.last < max_ray_chunks, list.has_all_before(view, ray, node)
  require list.node(view.tree.window, list.last) == node,
    node == stops.chunk_around(ray.last_cell())
  claim every cell: [Int; 3] {
    if blocks(view, ray, cell) { list.has(view.tree.window, cell, list.last + 1) }
  }
}

proof fn chunk_is_passed(
  view: Filtered,
  ray: Ray,
  before: Listing,
  list: Listing,
  node: [Int; 3],
  next: [Int; 3],
) {
  spec window = view.tree.window
  spec end = stops.chunk_around(ray.last_cell())
  spec last = before.last

  require 0 <= last < max_ray_chunks,
    before.is_entry(view, ray, last),
    before.node(window, last) == node
  require list.corners == before.corners, list.last == last + Int(before.near[last] != 0)
  require ray.meets(node, 16), ray.steps_to(node, 16, next), node != end, window.covers(end)
  require if window.is_tidy() { before.has_all_before(view, ray, node) }

  claim window.covers(next) and ray.spans(next, 16)
  claim 0 <= steps_between(next, end) == steps_between(node, end) - 16
  claim if window.is_tidy() { list.has_all_before(view, ray, next) }

  ends_are_met(ray)
  prove ray.is_no_later(node, end)

  step_skips_nothing(ray, node, 16, next, end)

  if window.is_tidy() {
    prove every cell: [Int; 3] {
      if blocks(view, ray, cell) {
        ray.is_no_later(next, stops.chunk_around(cell)) or list.has(window, cell, list.last)
      }
    } by {
      spec later = stops.chunk_around(cell)
      if later == node {
        prove is_in_node(cell, node, 1) and before.near[last] != 0
        prove is_in_node(cell, list.node(window, last), 1)
      } else {
        if ray.is_no_later(node, later) {
          meets_around(ray, cell, later, 16)
          step_skips_nothing(ray, node, 16, next, later)
        }
      }
    }
  }
}
