// Finds the first block that a moving box runs into.
//
// A box can't reach a block before it reaches the nodes around that block. So the search goes down
// the tree, nearer slots first, and skips each one that the box misses or reaches too late.

part window_sweep, overlap, proofs/sweep, proofs/window_sweep, proofs/safety

import ./crossing {
  Crossing, Hit, Travel, crosses_first, entry, gap_to, gone_is_on_the_way, hit_at, is_face_ahead,
  speed_of, travel_between,
}
import ./filtered { Filtered, window_agrees }
import ./lines { Band, Width, band_has_cell, is_in_reach, spot_from }
import ./masks {
  Digit, digit_of, flip_for, flipped, is_part, lowest_slot, lowest_slot_mirrors, slots_between,
}
import ./moves {
  Move, Time, meeting_is_overlap, move_of, one_moment_shows_meeting, overlap_is_meeting,
  ratios_are_ordered, rounding_adds_no_overlap,
}
import ./paint { Mixes }
import ./short_slide
import ./space {
  Axis, Block, Cell, Coordinate, Hitbox, Motion, OutsideWorld, block_size, cell_holding, unit_bits,
}
import ./spots {
  LowLevel, Region, Spot, field_bits, field_of, is_level_with, packed, region_has_its_slots,
  spot_of_slot,
}
import ./tree {
  Key, Level, Node, Slot, Tree, block_has_nodes, corner_is_shared, is_corner, is_in_world,
  is_within, key_of, key_offset, node_corner, node_width, slot_corner, slot_is_cube, slot_of,
  slot_width,
}
import ./window {
  Window, inner, is_in_node, reading_is_right, slot_has_its_cells, slot_in, slot_is_inner,
  spot_is_right,
}

// Where a box ended up, and what stopped it, if anything did.
pub data Sweep { box: Hitbox, hit: Hit? }

// When the box starts to overlap a cube, which is none if it does from the start.
data Contact { crossing: Crossing?, corner: [Int; 3] }

type Search {
  low: [Coordinate; 3],
  high: [Coordinate; 3],
  travel: Travel,
  // These bound all the cells that the box could overlap on its way.
  first_cell: [Int; 3] = [0; 3],
  last_cell: [Int; 3] = [0; 3],
  nearest: (Contact, Block)? = none,
}

inline fn Search.new(box: Hitbox, travel: Travel) -> Search {
  claim result.move() == move_of(box, travel) and result.is_bounded_by(result.travel)

  Hitbox { low, high } = box
  var search = Search { low: [low.x, low.y, low.z], high: [high.x, high.y, high.z], travel }
  search.bound_cells(travel)
  search
}

pub simd fn sweep(view: Filtered, box: Hitbox, motion: Motion) -> Sweep fails OutsideWorld {
  claim succeeds == stays_in_world(box, motion)
  claim if succeeds { is_short_of_end(box, motion, result) }
  claim if succeeds and view.is_sound() { is_sweep(view, box, motion, result) }

  tree = view.tree
  destination = box.moved(motion)
  low = box.low
  var search = Search(box, travel_between(low, destination.low))
  if not search.visit_window(view, box) {
    search.visit(view, tree.root(), axes_of(tree.corner), tree.root_level)
    prove search.is_done(view)
  }

  (contact, block) = search.nearest else return Sweep { box: destination, hit: none }
  cell = cell_at(contact.corner)
  hit = hit_at(low, search.travel, contact.crossing, cell, block)
  proof {
    if contact.crossing is some(stop) {
      gone_is_on_the_way(stop, search.travel, travel_between(low, hit.point))
    }

    if view.is_sound() { window_agrees(view, contact.corner) }
  }

  Sweep { box: box.moved(low.motion_to(hit.point)), hit }
}

// The coordinates of a node's lowest cell, which may be outside the world.
inline fn axes_of(corner: Key) -> [Int; 3] {
  [corner[0] - key_offset, corner[1] - key_offset, corner[2] - key_offset]
}

inline fn cell_at(axes: [Int; 3]) -> Cell { Cell(axes[0], axes[1], axes[2]) }

inline fn Search.bound_cells(edit self, travel: Travel) {
  claim self == Search { ..old self, first_cell: @first_cell, last_cell: @last_cell }
    and @is_bounded_by(travel)

  for axis in 0..3 {
    @first_cell[axis] = (@low[axis] + min(travel[axis], 0)) >> unit_bits
    @last_cell[axis] = (@high[axis] + max(travel[axis], 0) - 1) >> unit_bits
  }
}

simd fn Search.visit(edit self, view: Filtered, node: Node, corner: [Int; 3], level: Level) {
  proved require @is_valid(view),
    @is_bounded_by(@travel),
    is_node_at(view.tree, node, corner, level)
  decreases 2 * level + 1
  claim self == Search { ..old self, nearest: @nearest } and @is_valid(view)
  claim is_no_worse(@move(), @best(), (old self).best())
  claim has_no_rival(view, @move(), @best(), corner, node_width(level))

  spec (move, start) = (@move(), self)
  flip = flip_for(@travel)
  slots = @slots_to_visit(view, node, corner, level)
  var rest = flipped(slots, flip)
  proof node_has_rivals(view, move, @best(), node, corner, level, slots, flip)
  while rest != 0 {
    // Any block of this node that's nearer than the best so far is in a slot that's left.
    invariant self == Search { ..start, nearest: @nearest } and @is_valid(view)
    invariant is_no_worse(move, @best(), start.best())
    invariant is_part(rest, slots, flip)
    invariant is_in_mask(view, move, @best(), corner, level, rest, flip)

    spec (before, earlier) = (rest, @best())
    slot: Slot = rest.trailing_zeros() ^ flip
    proof {
      lowest_slot_mirrors(rest, flip)
      masks.lowest_is_in_whole(rest, slots, flip)
    }

    rest &= rest - 1
    prove has_bit(slots, slot)
    @visit_slot(view, node, corner, level, slot)
    proof slot_comes_off(view, move, earlier, @best(), corner, level, before, flip)
  }
}

inline fn Search.visit_slot(
  edit self,
  view: Filtered,
  node: Node,
  corner: [Int; 3],
  level: Level,
  slot: Slot,
) {
  spec cube = cube_of(corner, level, slot)
  proved require @is_valid(view),
    @is_bounded_by(@travel),
    is_node_at(view.tree, node, corner, level)
  proved require is_to_visit(view, @move(), node, corner, level, slot)
  decreases 2 * level
  claim self == Search { ..old self, nearest: @nearest } and @is_valid(view)
  claim is_no_worse(@move(), @best(), (old self).best())
  claim has_no_rival(view, @move(), @best(), cube, slot_width(level))

  tree = view.tree
  proof {
    child_is_node(tree, node, corner, level, slot)
    cube_stands_for_cells(@move(), @best(), cube, slot_width(level))
  }

  contact = @nearer_contact(slot_corner(corner, level, slot), slot_width(level)) else return
  if level == 0 {
    proof nearer_is_no_worse(@move(), contact, @best())
    @nearest = (contact, tree.block(node, slot))
  } else {
    @visit(view, tree.child(node, slot), contact.corner, level - 1)
  }
}

// The occupied slots of a node that are in reach. In a leaf, those are just the ones that count.
inline fn Search.slots_to_visit(
  self,
  view: Filtered,
  node: Node,
  corner: [Int; 3],
  level: Level,
) -> u64 {
  proved require @is_bounded_by(@travel), is_near_keys(corner)
  claim every slot in 0..64 {
    has_bit(result, slot) == is_to_visit(view, @move(), node, corner, level, slot)
  }

  slots = node.mask & @slots_in_reach(corner, level)
  if level == 0 { view.counted_in(Node { ..node, mask: slots }) } else { slots }
}

// The slots of a node that have any cell from `first_cell` to `last_cell`.
inline fn Search.slots_in_reach(self, corner: [Int; 3], level: Level) -> u64 {
  proved require @is_bounded_by(@travel), is_near_keys(corner)
  claim every slot in 0..64 {
    has_bit(result, slot) == @move().spans(cube_of(corner, level, slot), slot_width(level))
  }

  proof slots_are_spanned(self, corner, level)
  var low: [Digit; 3] = [0; 3], high: [Digit; 3] = [0; 3]
  for axis in 0..3 {
    first = (@first_cell[axis] - corner[axis]) >> (2 * level)
    last = (@last_cell[axis] - corner[axis]) >> (2 * level)
    if first > 3 or last < 0 { return 0 }
    low[axis] = max(first, 0)
    high[axis] = min(last, 3)
  }

  slots_between(low, high)
}

// The box's contact with a cube that's in reach, if it has one that's before the nearest so far.
inline fn Search.nearer_contact(self, corner: [Int; 3], cells: Int) -> Contact? {
  proved require @move().is_valid(),
    is_in_move(@move(), @best()),
    @move().spans(corner, cells),
    0 < cells <= 1 << 20
  claim (result is not none) == beats(@move(), @best(), corner, cells)
  claim if result is some(contact) {
    contact.corner == corner and is_contact(@move(), contact, cells)
  }

  contact = try @contact(corner, cells)
  proof if @best() is some(best) { contacts_compare(@move(), contact, cells, best) }
  if @nearest is some((nearest, _)) and not contact.is_before(nearest, @travel) { return none }
  contact
}

// The cube has to be in reach, so that on each axis the box overlaps it at some time. Then they
// meet unless the box has passed it on one axis by the time that it arrives on another.
inline fn Search.contact(self, corner: [Int; 3], cells: Int) -> Contact? {
  spec move = @move()
  proved require move.is_valid(), move.spans(corner, cells), 0 < cells <= 1 << 20
  claim (result is not none) == move.meets(corner, cells)
  claim if result is some(contact) {
    contact.corner == corner and is_contact(move, contact, cells)
  }

  cube = [corner[0] * block_size, corner[1] * block_size, corner[2] * block_size]
  width = cells * block_size
  low: [Int; 3] = [@low[0], @low[1], @low[2]]
  high: [Int; 3] = [@high[0], @high[1], @high[2]]
  crossing = entry(low, high, @travel, cube, width)
  prove every axis in 0..3 {
    move.is_level(corner, cells, axis)
      and move.to_reach(corner, cells, axis)
        == gap_to(low[axis], high[axis], @travel[axis], cube[axis], width)
  }

  proof arrival_decides(move, Contact { crossing, corner }, cells)
  arrival = crossing else return Contact { crossing: none, corner }
  var has_passed = false
  for axis in 0..3 {
    invariant has_passed
      == any earlier in 0..axis { is_cleared(move, corner, cells, arrival, earlier) }

    (if_rising, if_falling) = (cube[axis] + width - low[axis], high[axis] - cube[axis])
    to_leave = if @travel[axis] > 0 { if_rising } else { if_falling }
    prove to_leave == move.to_clear(corner, cells, axis) and 0 < to_leave <= 1 << 32

    has_passed |= to_leave * arrival.speed <= arrival.distance * @travel[axis].abs()
  }

  if has_passed { none } else { Contact { crossing: arrival, corner } }
}

// Of the blocks that are reached at one crossing, the one with the lowest x, then y, then z is
// first. No block comes before a cube that holds it, which is what lets the search skip that cube.
inline fn Contact.is_before(self, other: Contact, travel: Travel) -> Bool {
  proved require is_stop(travel, @crossing), is_stop(travel, other.crossing)
  claim result
    == (is_earlier(travel, @crossing, other.crossing)
      or (@crossing == other.crossing and is_lower(@corner, other.corner)))

  match (@crossing, other.crossing) {
    (some(mine), some(theirs)) if mine != theirs => mine.is_before(theirs, travel)
    (none, some(_)) => true
    (some(_), none) => false
    else => @corner < other.corner
  }
}
