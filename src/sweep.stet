// Finds the first block that a moving box runs into.
//
// A box can't reach a block before it reaches the nodes around that block. So the search goes down
// the tree, nearer slots first, and skips each one that the box misses or reaches too late.

import ./crossing { Crossing, Hit, Travel, entry, hit_at }
import ./masks { Digit, flip_for, flipped, slots_between }
import ./space { Block, Hitbox, Motion, OutsideWorld, block_size, unit_bits }
import ./tree { Key, Level, Node, Slot, Tree, cell_of, key_offset, slot_corner, slot_width }

// Where a box ended up, and what stopped it, if anything did.
pub data Sweep { box: Hitbox, hit: Hit? }

// When the box starts to overlap a cube, which is none if it does from the start.
data Contact { crossing: Crossing?, corner: Key }

// Positions are in units, and are offset as keys are.
type Search {
  low: [Int; 3],
  high: [Int; 3],
  travel: Travel,
  first_cell: Key,  // These bound all the cells that the box could overlap on its way.
  last_cell: Key,
  nearest: (Contact, Block)? = none,
}

pub fn sweep(tree: Tree, box: Hitbox, motion: Motion) -> Sweep fails OutsideWorld {
  destination = box.moved(motion)
  var search = Search(box, [motion.x, motion.y, motion.z])
  search.visit(tree, tree.root(), tree.corner, tree.root_level)
  (contact, block) = search.nearest else return Sweep { box: destination, hit: none }

  // Rounding can't push the box into a block. Blocks start and end on whole units, so a box that's
  // between two units already overlaps each cell that it would at either of them.
  hit = hit_at(box.low, search.travel, contact.crossing, cell_of(contact.corner), block)
  Sweep { box: box.moved(box.low.motion_to(hit.point)), hit }
}

fn Search.new(box: Hitbox, travel: Travel) -> Search {
  var search = Search { low: [0; 3], high: [0; 3], travel, first_cell: [0; 3], last_cell: [0; 3] }
  for axis in 0..3 {
    low = box.low.axes()[axis] + key_offset * block_size
    high = box.high.axes()[axis] + key_offset * block_size
    search.low[axis] = low
    search.high[axis] = high
    search.first_cell[axis] = (low + min(travel[axis], 0)) >> unit_bits
    search.last_cell[axis] = (high + max(travel[axis], 0) - 1) >> unit_bits
  }

  search
}

fn Search.visit(edit self, tree: Tree, node: Node, corner: Key, level: Level) {
  decreases level

  flip = flip_for(@travel)
  var rest = flipped(node.mask & @slots_in_reach(corner, level), flip)
  while rest != 0 {
    slot: Slot = rest.trailing_zeros() ^ flip
    rest &= rest - 1
    contact = @contact(slot_corner(corner, level, slot), slot_width(level)) else continue
    if @nearest is some((nearest, _)) and not contact.is_before(nearest, @travel) { continue }
    if level == 0 {
      @nearest = (contact, tree.block(node, slot))
    } else {
      @visit(tree, tree.child(node, slot), contact.corner, level - 1)
    }
  }
}

// The slots of a node that have any cell from `first_cell` to `last_cell`.
inline fn Search.slots_in_reach(self, corner: Key, level: Level) -> u64 {
  var low: [Digit; 3] = [0; 3], high: [Digit; 3] = [0; 3]
  for axis in 0..3 {
    first = (@first_cell[axis] - corner[axis]) >> (2 * level)
    last = (@last_cell[axis] - corner[axis]) >> (2 * level)
    if first > 3 or last < 0 { return 0 }
    low[axis] = max(first, 0)
    high[axis] = min(last, 3)
  }

  slots_between(low, high)
}

// The cube has to be in reach, so that on each axis the box overlaps it at some time. Then they
// meet unless the box has passed it on one axis by the time that it arrives on another.
inline fn Search.contact(self, corner: Key, cells: Int) -> Contact? {
  cube = [corner[0] * block_size, corner[1] * block_size, corner[2] * block_size]
  width = cells * block_size
  arrival = entry(@low, @high, @travel, cube, width) else return Contact { crossing: none, corner }
  for axis in 0..3 {
    to_leave = if @travel[axis] > 0 {
      cube[axis] + width - @low[axis]
    } else {
      @high[axis] - cube[axis]
    }

    if to_leave * arrival.speed <= arrival.distance * @travel[axis].abs() { return none }
  }

  Contact { crossing: arrival, corner }
}

// Of the blocks that are reached at one crossing, the one with the lowest x, then y, then z is
// first. No block comes before a cube that holds it, which is what lets the search skip that cube.
inline fn Contact.is_before(self, other: Contact, travel: Travel) -> Bool {
  match (@crossing, other.crossing) {
    (some(mine), some(theirs)) if mine != theirs => mine.is_before(theirs, travel)
    (none, some(_)) => true
    (some(_), none) => false
    else => @corner < other.corner
  }
}
