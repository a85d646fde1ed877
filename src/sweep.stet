// Finds the first block that a moving box runs into.
//
// A box can't reach a block before it reaches the nodes around that block. So the search goes down
// the tree, nearer slots first, and skips each one that the box misses or reaches too late.

part window_sweep

import ./crossing { Crossing, Hit, Travel, entry, hit_at, travel_between }
import ./lines { Band }
import ./masks { Digit, flip_for, flipped, slots_between }
import ./space {
  Block, Cell, Coordinate, Hitbox, Motion, OutsideWorld, block_size, cell_holding, unit_bits,
}
import ./tree { Level, Node, Slot, Tree, key_offset, slot_corner, slot_width }
import ./window { Region, Spot, field_bits, field_of, spot_of_slot }

// Where a box ended up, and what stopped it, if anything did.
pub data Sweep { box: Hitbox, hit: Hit? }

// When the box starts to overlap a cube, which is none if it does from the start.
data Contact { crossing: Crossing?, corner: [Int; 3] }

type Search {
  low: [Coordinate; 3],
  high: [Coordinate; 3],
  travel: Travel,
  // These bound all the cells that the box could overlap on its way.
  first_cell: [Int; 3] = [0; 3],
  last_cell: [Int; 3] = [0; 3],
  nearest: (Contact, Block)? = none,
}

pub simd fn sweep(tree: Tree, box: Hitbox, motion: Motion) -> Sweep fails OutsideWorld {
  destination = box.moved(motion)
  Hitbox { low, high } = box
  var search = Search {
    low: [low.x, low.y, low.z],
    high: [high.x, high.y, high.z],
    travel: travel_between(low, destination.low),
  }

  search.bound_cells(search.travel)
  if not search.visit_window(tree, box) {
    corner = [tree.corner[0] - key_offset, tree.corner[1] - key_offset, tree.corner[2] - key_offset]
    search.visit(tree, tree.root(), corner, tree.root_level)
  }

  (contact, block) = search.nearest else return Sweep { box: destination, hit: none }

  // Rounding can't push the box into a block. Blocks start and end on whole units, so a box that's
  // between two units already overlaps each cell that it would at either of them.
  cell = Cell(contact.corner[0], contact.corner[1], contact.corner[2])
  hit = hit_at(low, search.travel, contact.crossing, cell, block)
  Sweep { box: box.moved(low.motion_to(hit.point)), hit }
}

inline fn Search.bound_cells(edit self, travel: Travel) {
  for axis in 0..3 {
    @first_cell[axis] = (@low[axis] + min(travel[axis], 0)) >> unit_bits
    @last_cell[axis] = (@high[axis] + max(travel[axis], 0) - 1) >> unit_bits
  }
}

simd fn Search.visit(edit self, tree: Tree, node: Node, corner: [Int; 3], level: Level) {
  decreases level

  flip = flip_for(@travel)
  var rest = flipped(node.mask & @slots_in_reach(corner, level), flip)
  while rest != 0 {
    slot: Slot = rest.trailing_zeros() ^ flip
    rest &= rest - 1
    contact = @contact(slot_corner(corner, level, slot), slot_width(level)) else continue
    if @nearest is some((nearest, _)) and not contact.is_before(nearest, @travel) { continue }
    if level == 0 {
      @nearest = (contact, tree.block(node, slot))
    } else {
      @visit(tree, tree.child(node, slot), contact.corner, level - 1)
    }
  }
}

// The slots of a node that have any cell from `first_cell` to `last_cell`.
inline fn Search.slots_in_reach(self, corner: [Int; 3], level: Level) -> u64 {
  var low: [Digit; 3] = [0; 3], high: [Digit; 3] = [0; 3]
  for axis in 0..3 {
    first = (@first_cell[axis] - corner[axis]) >> (2 * level)
    last = (@last_cell[axis] - corner[axis]) >> (2 * level)
    if first > 3 or last < 0 { return 0 }
    low[axis] = max(first, 0)
    high[axis] = min(last, 3)
  }

  slots_between(low, high)
}

// The cube has to be in reach, so that on each axis the box overlaps it at some time. Then they
// meet unless the box has passed it on one axis by the time that it arrives on another.
inline fn Search.contact(self, corner: [Int; 3], cells: Int) -> Contact? {
  cube = [corner[0] * block_size, corner[1] * block_size, corner[2] * block_size]
  width = cells * block_size
  low: [Int; 3] = [@low[0], @low[1], @low[2]]
  high: [Int; 3] = [@high[0], @high[1], @high[2]]
  arrival = entry(low, high, @travel, cube, width) else return Contact { crossing: none, corner }
  var has_passed = false
  for axis in 0..3 {
    (if_rising, if_falling) = (cube[axis] + width - low[axis], high[axis] - cube[axis])
    to_leave = if @travel[axis] > 0 { if_rising } else { if_falling }
    has_passed |= to_leave * arrival.speed <= arrival.distance * @travel[axis].abs()
  }

  if has_passed { none } else { Contact { crossing: arrival, corner } }
}

// Of the blocks that are reached at one crossing, the one with the lowest x, then y, then z is
// first. No block comes before a cube that holds it, which is what lets the search skip that cube.
inline fn Contact.is_before(self, other: Contact, travel: Travel) -> Bool {
  match (@crossing, other.crossing) {
    (some(mine), some(theirs)) if mine != theirs => mine.is_before(theirs, travel)
    (none, some(_)) => true
    (some(_), none) => false
    else => @corner < other.corner
  }
}
