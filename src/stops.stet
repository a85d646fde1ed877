// What the rays in the window have to find, and the lemmas that their walks share. It has no code.

import ./filtered { Filtered }
import ./lines { Line, is_in_reach, line_has_cell, spot_from }
import ./masks {
  digits_keep_order, flip_for, flipped, is_onward, lowest_comes_off, lowest_slot,
  lowest_slot_mirrors, octant_of, slots_onward,
}
import ./path {
  Ray, cells_are_in_order, ends_are_met, level_is_between, meets_around, step_skips_nothing,
}
import ./space { Axis, cell_holding }
import ./ray { is_first_block, is_unblocked }
import ./spots {
  LowLevel, Region, field_of, halfway, is_level_with, is_spot, region_has_its_cuboid,
  region_has_its_slots, spot_is_its_fields,
}
import ./tree { Slot }
import ./window {
  Window, extent_has_block, inner, is_in_node, is_near_world, node_is_shared, slot_has_its_cells,
  slot_in, spot_is_right,
}

// A block of the window that counts is on the ray.
pub spec fn blocks(view: Filtered, ray: Ray, cell: [Int; 3]) -> Bool {
  ray.meets(cell, 1) and view.window_has(cell)
}

pub spec fn is_clear_in(view: Filtered, ray: Ray, node: [Int; 3], level: LowLevel) -> Bool {
  every cell: [Int; 3] {
    not (is_in_node(cell, node, level) and blocks(view, ray, cell))
  }
}

// No other block of a node is on the ray before this cell.
pub spec fn is_first_in(
  view: Filtered,
  ray: Ray,
  node: [Int; 3],
  level: LowLevel,
  first: [Int; 3],
) -> Bool {
  every cell: [Int; 3] {
    if is_in_node(cell, node, level) and blocks(view, ray, cell) and ray.is_no_later(cell, first) {
      cell == first
    }
  }
}

// A mask, whose slots are mirrored by `flip`, has each block of a node that's on the ray.
pub spec fn has_stops(
  view: Filtered,
  ray: Ray,
  node: [Int; 3],
  level: LowLevel,
  mask: u64,
  flip: Slot,
) -> Bool {
  every cell: [Int; 3] {
    if is_in_node(cell, node, level) and blocks(view, ray, cell) {
      has_bit(mask, slot_in(cell, level) ^ flip)
    }
  }
}

// The region is the part of the window that's between the ray's ends.
pub spec fn is_span(window: Window, ray: Ray, region: Region) -> Bool {
  region.is_valid() and window.covers(ray.first_cell()) and every axis in 0..3 {
    (first, last) =
      (ray.first_cell()[axis] - window.low[axis], ray.last_cell()[axis] - window.low[axis])
    field_of(region.low, axis) == max(min(first, last), 0)
      and field_of(region.high, axis) == min(max(first, last), window.size[axis] - 1)
  }
}

pub proof fn span_has_cell(window: Window, ray: Ray, region: Region, cell: [Int; 3]) {
  require is_span(window, ray, region), window.covers(cell)
  claim region.has(window.spot_for(cell)) == ray.spans(cell, 1)

  region_has_its_cuboid(
    region,
    cell[0] - window.low[0],
    cell[1] - window.low[1],
    cell[2] - window.low[2],
  )
}

pub proof fn span_has_slot(
  window: Window,
  ray: Ray,
  region: Region,
  cell: [Int; 3],
  leaf: [Int; 3],
) {
  require is_span(window, ray, region), window.covers(leaf), is_in_node(cell, leaf, 0)
  claim has_bit(region.slots(window.spot_for(leaf), 0), slot_in(cell, 0)) == ray.spans(cell, 1)

  spec corner = window.spot_for(leaf)
  node_is_shared(window, cell, leaf, 0)
  node_is_shared(window, leaf, leaf, 0)
  spot_is_right(window, leaf)
  region_has_its_slots(region, corner, 0, slot_in(cell, 0))
  prove every axis in 0..3 {
    ray.is_level(cell, 1, axis) == is_level_with(region, corner, 1, slot_in(cell, 0), axis)
  } by {
    level_is_between(ray, cell, 1, axis)
    cases axis
  }
}

pub proof fn span_has_stops(view: Filtered, ray: Ray, region: Region, leaf: [Int; 3]) {
  spec window = view.tree.window

  require is_span(window, ray, region), window.covers(leaf)

  spec slots = region.slots(window.spot_for(leaf), 0)
  claim has_stops(view, ray, leaf, 0, slots, 0)

  prove every cell: [Int; 3] {
    if is_in_node(cell, leaf, 0) and blocks(view, ray, cell) { has_bit(slots, slot_in(cell, 0)) }
  } by {
    span_has_slot(window, ray, region, cell, leaf)
  }
}

pub proof fn span_has_chunk(window: Window, ray: Ray, region: Region, chunk: [Int; 3]) {
  require is_span(window, ray, region), is_near_world(chunk), is_in_node(chunk, chunk, 1)
  claim region.widened().has(window.spot_for(chunk))
    == (window.covers(chunk) and ray.spans(chunk, 16))

  spec wide = region.widened()
  unfold window.spot_for(chunk)
  region_has_its_cuboid(
    wide,
    chunk[0] - window.low[0],
    chunk[1] - window.low[1],
    chunk[2] - window.low[2],
  )
  prove every axis in 0..3 {
    (ray.is_level(chunk, 16, axis) and 0 <= chunk[axis] - window.low[axis] < window.size[axis])
      == (field_of(wide.low, axis) <= chunk[axis] - window.low[axis] <= field_of(wide.high, axis))
  } by {
    level_is_between(ray, chunk, 16, axis)
    cases axis
  }
}

// The lead is the part of a ray's span that's before it has passed all of the window's blocks.
pub spec fn is_lead(window: Window, ray: Ray, span: Region, lead: Region) -> Bool {
  opaque

  window.keeps_blocks(span, lead) and every axis in 0..3 {
    field_of(lead.low, axis)
      <= ray.first_cell()[axis] - window.low[axis]
      <= field_of(lead.high, axis)
  }
}

pub proof fn lead_has_chunk(view: Filtered, ray: Ray, span: Region, lead: Region, chunk: [Int; 3]) {
  spec window = view.tree.window

  require is_span(window, ray, span), is_lead(window, ray, span, lead)
  require is_near_world(chunk), is_in_node(chunk, chunk, 1)

  spec is_spanned = window.covers(chunk) and ray.spans(chunk, 16)
  spec wide = lead.widened()
  claim if wide.has(window.spot_for(chunk)) {
    is_spanned
  } else if is_spanned and window.is_tidy() and is_clear_before(view, ray, chunk) {
    is_all_clear(view, ray)
  }

  unfold is_lead(window, ray, span, lead)
  unfold window.spot_for(chunk)
  spec at = [chunk[0] - window.low[0], chunk[1] - window.low[1], chunk[2] - window.low[2]]
  span_has_chunk(window, ray, span, chunk)
  region_has_its_cuboid(span.widened(), at[0], at[1], at[2])
  region_has_its_cuboid(wide, at[0], at[1], at[2])
  prove every axis in 0..3 {
    field_of(span.widened().low, axis) <= field_of(wide.low, axis)
      and field_of(wide.high, axis) <= field_of(span.widened().high, axis)
  }

  if is_spanned and window.is_tidy() and is_clear_before(view, ray, chunk) {
    prove every cell: [Int; 3] {
      if blocks(view, ray, cell) { wide.has(window.spot_for(chunk)) }
    } by {
      extent_has_block(window, cell)
      prove ray.spans(cell, 1) and ray.is_no_later(chunk, chunk_around(cell))
      prove every axis in 0..3 {
        field_of(wide.low, axis) <= at[axis] <= field_of(wide.high, axis)
      } by {
        lead_is_level(window, ray, span, lead, chunk, cell, axis)
      }
    }
  }
}

// A chunk is between the ray's start and a block, and the lead has both of those.
proof fn lead_is_level(
  window: Window,
  ray: Ray,
  span: Region,
  lead: Region,
  chunk: [Int; 3],
  cell: [Int; 3],
  axis: Axis,
) {
  require is_span(window, ray, span), is_lead(window, ray, span, lead)
  require window.covers(cell), window.extent.bounds.has(cell), ray.spans(cell, 1)
  require ray.spans(chunk, 16), ray.is_no_later(chunk, chunk_around(cell))

  spec (low, high) = (field_of(lead.low, axis), field_of(lead.high, axis))
  claim low - 16 < chunk[axis] - window.low[axis] <= high

  prove ray.is_level(cell, 1, axis) and ray.is_level(chunk, 16, axis)
  prove low <= ray.first_cell()[axis] - window.low[axis] <= high
  prove low <= cell[axis] - window.low[axis] <= high
}

// The line's mask has each block of a node that's on the ray, and so does the node's own mask.
pub proof fn masks_have_stops(
  view: Filtered,
  ray: Ray,
  line: Line,
  node: [Int; 3],
  level: LowLevel,
) {
  spec window = view.tree.window

  require line.follows(ray.from, ray.travel, window.spot_for(cell_holding(ray.from)))
  require is_in_reach(ray.from, node), level == 0 or window.is_tidy()

  spec mask = if level == 0 { window.leaf_of(node) } else { window.chunk_of(node).mask }
  spec near = line.slots(window.spot_for(node), level)
  claim has_stops(view, ray, node, level, mask & near, 0)

  spec start = window.spot_for(cell_holding(ray.from))
  prove window.spot_for(node) == spot_from(ray.from, start, node)
  prove every cell: [Int; 3] {
    if is_in_node(cell, node, level) and blocks(view, ray, cell) {
      has_bit(mask & near, slot_in(cell, level))
    }
  } by {
    line_has_cell(line, ray, start, cell, node, level)
    node_is_shared(window, cell, node, level)
    prove has_bit(mask, slot_in(cell, level))
  }
}

pub proof fn masks_join(view: Filtered, ray: Ray, node: [Int; 3], level: LowLevel, a: u64, b: u64) {
  require has_stops(view, ray, node, level, a, 0), has_stops(view, ray, node, level, b, 0)
  claim has_stops(view, ray, node, level, a & b, 0)
}

pub proof fn flipping_keeps_stops(
  view: Filtered,
  ray: Ray,
  node: [Int; 3],
  level: LowLevel,
  mask: u64,
  flip: Slot,
) {
  require has_stops(view, ray, node, level, mask, 0)
  claim has_stops(view, ray, node, level, if mask == 0 { 0 } else { flipped(mask, flip) }, flip)
}

// The ray's blocks in a chunk are all onward from its first cell, and before its last.
pub proof fn onward_has_stops(view: Filtered, ray: Ray, chunk: [Int; 3]) {
  spec octant = octant_of(ray.travel)
  claim if is_in_node(ray.first_cell(), chunk, 1) {
    has_stops(view, ray, chunk, 1, slots_onward(octant, slot_in(ray.first_cell(), 1)), 0)
  }

  claim if is_in_node(ray.last_cell(), chunk, 1) {
    has_stops(view, ray, chunk, 1, slots_onward(octant ^ 7, slot_in(ray.last_cell(), 1)), 0)
  }

  prove every cell: [Int; 3] {
    if is_in_node(cell, chunk, 1) and blocks(view, ray, cell) {
      (if is_in_node(ray.first_cell(), chunk, 1) {
        is_onward(octant, slot_in(ray.first_cell(), 1), slot_in(cell, 1))
      })
        and (if is_in_node(ray.last_cell(), chunk, 1) {
          is_onward(octant ^ 7, slot_in(ray.last_cell(), 1), slot_in(cell, 1))
        })
    }
  } by {
    if is_in_node(ray.first_cell(), chunk, 1) {
      slots_keep_order(ray, ray.first_cell(), cell, chunk, 1)
    }

    if is_in_node(ray.last_cell(), chunk, 1) {
      slots_keep_order(ray, cell, ray.last_cell(), chunk, 1)
    }
  }
}

// Of two cells in a node, the earlier one has the earlier slot.
pub proof fn slots_keep_order(
  ray: Ray,
  cell: [Int; 3],
  later: [Int; 3],
  node: [Int; 3],
  level: LowLevel,
) {
  require is_in_node(cell, node, level),
    is_in_node(later, node, level),
    ray.is_no_later(cell, later)

  spec (mine, theirs) = (slot_in(cell, level), slot_in(later, level))
  claim is_onward(octant_of(ray.travel), mine, theirs)
    and is_onward(octant_of(ray.travel) ^ 7, theirs, mine)
  claim mine ^ flip_for(ray.travel) <= theirs ^ flip_for(ray.travel)

  digits_keep_order(ray.travel, mine, theirs)
}

// Taking the lowest slot off a mask loses nothing if that slot is clear.
pub proof fn clear_slot_comes_off(
  view: Filtered,
  ray: Ray,
  node: [Int; 3],
  level: LowLevel,
  mask: u64,
  flip: Slot,
) {
  require mask != 0,
    has_stops(view, ray, node, level, mask, flip),
    view.tree.window.covers(node),
    is_in_node(node, node, level)

  spec child = inner(node, lowest_slot(mask, flip), level)

  require if level == 0 { not blocks(view, ray, child) } else { is_clear_in(view, ray, child, 0) }

  claim has_stops(view, ray, node, level, mask & (mask - 1), flip)

  prove every cell: [Int; 3] {
    if is_in_node(cell, node, level) and blocks(view, ray, cell) {
      has_bit(mask & (mask - 1), slot_in(cell, level) ^ flip)
    }
  } by {
    lowest_comes_off(mask, slot_in(cell, level) ^ flip)
    slot_has_its_cells(cell, node, lowest_slot(mask, flip), level)
  }
}

// The first block in the lowest slot of a mirrored mask is the first in the node.
pub proof fn lowest_slot_is_first(
  view: Filtered,
  ray: Ray,
  node: [Int; 3],
  level: LowLevel,
  mask: u64,
  first: [Int; 3],
) {
  spec flip = flip_for(ray.travel)

  require mask != 0,
    has_stops(view, ray, node, level, mask, flip),
    view.tree.window.covers(node),
    is_in_node(node, node, level)

  spec child = inner(node, lowest_slot(mask, flip), level)

  require if level == 0 {
    first == child
  } else {
    is_in_node(first, child, 0) and is_first_in(view, ray, child, 0, first)
  }

  claim is_first_in(view, ray, node, level, first)

  prove every cell: [Int; 3] {
    if is_in_node(cell, node, level) and blocks(view, ray, cell) and ray.is_no_later(cell, first) {
      cell == first
    }
  } by {
    slots_keep_order(ray, cell, first, node, level)
    prove slot_in(cell, level) ^ flip == mask.trailing_zeros() by {
      lowest_slot_mirrors(mask, flip)
    }

    prove slot_in(cell, level) == lowest_slot(mask, flip) by bits
    slot_has_its_cells(cell, node, lowest_slot(mask, flip), level)
  }
}

// No block of the window is on the ray before it comes to this chunk.
pub spec fn is_clear_before(view: Filtered, ray: Ray, chunk: [Int; 3]) -> Bool {
  every cell: [Int; 3] {
    if blocks(view, ray, cell) { ray.is_no_later(chunk, chunk_around(cell)) }
  }
}

pub spec fn chunk_around(cell: [Int; 3]) -> [Int; 3] {
  [(cell[0] >> 4) * 16, (cell[1] >> 4) * 16, (cell[2] >> 4) * 16]
}

pub spec fn is_all_clear(view: Filtered, ray: Ray) -> Bool {
  every cell: [Int; 3] { not blocks(view, ray, cell) }
}

pub spec fn is_first_stop(view: Filtered, ray: Ray, first: [Int; 3]) -> Bool {
  every cell: [Int; 3] {
    if blocks(view, ray, cell) and ray.is_no_later(cell, first) { cell == first }
  }
}

pub proof fn first_chunk_is_first(view: Filtered, ray: Ray, chunk: [Int; 3]) {
  require is_in_node(chunk, chunk, 1)
  require every axis in 0..3 {
    ray.to_enter(chunk, 16, axis) <= 0 < ray.to_leave(chunk, 16, axis)
  }

  claim is_in_node(ray.first_cell(), chunk, 1) and ray.spans(chunk, 16)
  claim is_clear_before(view, ray, chunk)
}

pub proof fn clear_chunk_is_passed(view: Filtered, ray: Ray, chunk: [Int; 3], next: [Int; 3]) {
  spec window = view.tree.window

  require window.covers(chunk),
    is_in_node(chunk, chunk, 1),
    ray.meets(chunk, 16),
    ray.steps_to(chunk, 16, next)
  require is_clear_before(view, ray, chunk), is_clear_in(view, ray, chunk, 1)

  claim is_clear_before(view, ray, next)
  claim (window.covers(next) and ray.spans(next, 16)) or is_all_clear(view, ray)

  prove every cell: [Int; 3] {
    if blocks(view, ray, cell) {
      ray.is_no_later(next, chunk_around(cell)) and window.covers(next) and ray.spans(next, 16)
    }
  } by {
    spec later = chunk_around(cell)
    meets_around(ray, cell, later, 16)
    step_skips_nothing(ray, chunk, 16, next, later)
  }
}

pub proof fn first_in_chunk_is_first(view: Filtered, ray: Ray, chunk: [Int; 3], first: [Int; 3]) {
  require is_clear_before(view, ray, chunk),
    is_in_node(first, chunk, 1),
    is_first_in(view, ray, chunk, 1, first)
  claim is_first_stop(view, ray, first)

  prove every cell: [Int; 3] {
    if blocks(view, ray, cell) and ray.is_no_later(cell, first) { cell == first }
  }
}

// No block of the window is on the ray before this cell.
pub spec fn is_clear_up_to(view: Filtered, ray: Ray, first: [Int; 3]) -> Bool {
  every cell: [Int; 3] {
    if blocks(view, ray, cell) { ray.is_no_later(first, cell) }
  }
}

pub proof fn first_cell_is_first(view: Filtered, ray: Ray, first: [Int; 3]) {
  require every axis in 0..3 {
    ray.to_enter(first, 1, axis) <= 0 < ray.to_leave(first, 1, axis)
  }

  claim first == ray.first_cell() and ray.spans(first, 1) and is_clear_up_to(view, ray, first)
}

pub proof fn clear_cell_is_passed(view: Filtered, ray: Ray, cell: [Int; 3], next: [Int; 3]) {
  spec window = view.tree.window

  require ray.meets(cell, 1), ray.steps_to(cell, 1, next), cell != ray.last_cell()
  require is_clear_up_to(view, ray, cell), not view.window_has(cell)
  require window.covers(cell)

  claim is_clear_up_to(view, ray, next) and ray.spans(next, 1)
  claim window.covers(next) or is_all_clear(view, ray)
  claim 0 <= ray.steps_to_end(next) < ray.steps_to_end(cell)

  ends_are_met(ray)
  step_skips_nothing(ray, cell, 1, next, ray.last_cell())
}

pub proof fn last_cell_is_last(view: Filtered, ray: Ray) {
  require is_clear_up_to(view, ray, ray.last_cell()), not view.window_has(ray.last_cell())
  claim is_all_clear(view, ray)
}

pub proof fn middle_is_inside(window: Window, first: [Int; 3], last: [Int; 3]) {
  require window.covers(first), window.covers(last)

  spec (a, b) = (window.spot_for(first), window.spot_for(last))
  claim window.has(halfway(a, b))

  spot_is_right(window, first)
  spot_is_right(window, last)
  prove is_spot(halfway(a, b)) and every axis in 0..3 {
    field_of(halfway(a, b), axis) == (field_of(a, axis) + field_of(b, axis)) / 2
  } by bits

  spec middle = window.cell_for(halfway(a, b))
  spot_is_right(window, middle)
  spot_is_its_fields(halfway(a, b))
}

// The window's answer is the whole tree's, if the ray can't meet a block outside it.
pub proof fn clear_in_window_is_clear(view: Filtered, ray: Ray) {
  spec tree = view.tree

  require view.is_sound(), tree.window.covers(ray.first_cell())

  claim tree.window.is_tidy()
  claim if is_unblocked(view, ray) { is_all_clear(view, ray) }
  claim if is_all_clear(view, ray)
      and (tree.is_all_in_window(ray.first_cell(), ray.last_cell())
        or tree.window.covers(ray.last_cell())) {
    is_unblocked(view, ray)
  }
}

// A ray that starts in the window can't leave it and come back.
pub proof fn first_in_window_is_first(view: Filtered, ray: Ray, first: [Int; 3]) {
  require view.is_sound(), view.tree.window.covers(ray.first_cell()), blocks(view, ray, first)
  require if view.tree.window.is_tidy() { is_first_stop(view, ray, first) }
  claim is_first_block(view, ray, first)

  prove every cell: [Int; 3] {
    if ray.meets(cell, 1) and view.has_block(cell) { ray.is_no_later(first, cell) }
  } by {
    cells_are_in_order(ray, first, cell)
  }
}
