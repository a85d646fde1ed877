// Finds the first solid cell on a ray, without visiting the empty ones.
//
// Within a node, the ray steps a whole slot at a time, by additions. When it comes to an occupied
// slot, it leaps to the exact cell at which it enters, and goes down a level. That cell is worked
// out from the ray's start, so no error builds up on the way.

import ./crossing { Hit, Travel, entry, hit_at, travel_between, wins_tie }
import ./masks { octant_of, slots_onward }
import ./space { Axis, Point, block_size, unit_bits }
import ./tree { Key, Level, Node, Tree, bit, cell_of, key_offset, max_levels, node_width, slot_of }

// A ray's progress. Its coordinates start at the root's corner, and each axis on which the ray
// falls is mirrored, so that they only ever rise.
type Walk {
  start: [Int; 3],  // In units.
  speed: [Int; 3],
  loses_tie: [[Int; 3]; 3],  // [a][b] is 1 if b is moving, and its planes wait for a's in a tie.
  mirror: [Int; 3],          // XOR with this turns a mirrored cell into a real one.
  cell: [Int; 3],
  last: [Int; 3],  // On each axis, the last cell that's on the ray and in the root.
}

fn Walk.new(tree: Tree, from: Point, travel: Travel) -> Walk {
  width = node_width(tree.root_level)
  var walk = Walk {
    start: [0; 3],
    speed: [0; 3],
    loses_tie: [[0; 3]; 3],
    mirror: [0; 3],
    cell: [0; 3],
    last: [0; 3],
  }

  for axis in 0..3 {
    offset = from.axes()[axis] + (key_offset - tree.corner[axis]) * block_size
    is_falling = travel[axis] < 0
    start = if is_falling { width * block_size - offset } else { offset }
    speed = travel[axis].abs()
    walk.start[axis] = start
    walk.speed[axis] = speed
    walk.mirror[axis] = if is_falling { width - 1 } else { 0 }
    walk.cell[axis] = start >> unit_bits

    // A ray that ends on a plane doesn't cross it.
    walk.last[axis] = min((start + max(speed - 1, 0)) >> unit_bits, width - 1)
    for other in 0..3 {
      walk.loses_tie[other][axis] = Int(speed > 0 and wins_tie(travel, other, axis))
    }
  }

  walk
}

// Moves to the cell that the ray is in just after it reaches coordinate `plane` on one axis.
// Returns false if the ray has ended or left the root by then.
inline fn Walk.leap(edit self, axis: Axis, plane: Int) -> Bool {
  if plane > @last[axis] { return false }
  distance = plane * block_size - @start[axis]
  for other in 0..3 {
    gone = (distance * @speed[other] - @loses_tie[axis][other]) / @speed[axis]
    @cell[other] = (@start[other] + gone) >> unit_bits
  }

  @is_on_ray()
}

inline fn Walk.is_on_ray(self) -> Bool {
  (@cell[0] <= @last[0]) & (@cell[1] <= @last[1]) & (@cell[2] <= @last[2])
}

// A scan keeps its place in one number, so that a step is one addition. The low byte is the slot.
// Above that are four bits for each axis, which count from 0 to 3, and reach 4 outside the node.
const step_x = 0x0_0101
const step_y = 0x0_1004
const step_z = 0x1_0010
const outside_node = 0x4_4400

// Steps through the slots of the walk's node at this level, until it comes to one that's occupied
// or leaves the node. Returns the last plane that it crossed, and doesn't move the walk.
inline fn Walk.scan(self, node: Node, level: Level) -> (Axis, Int) {
  shift = 2 * level
  (x, y, z) = (@cell[0] >> shift, @cell[1] >> shift, @cell[2] >> shift)
  (speed_x, speed_y, speed_z) = (@speed[0], @speed[1], @speed[2])
  flip = slot_of(@mirror, 0)
  var xy = @lag(0, 1, level), xz = @lag(0, 2, level), yz = @lag(1, 2, level)
  var place = (x & 3) * step_x + (y & 3) * step_y + (z & 3) * step_z
  loop {
    // One of these is all ones, and the others are 0. A branch here would often be mispredicted.
    on_x = (xy & xz) >> 63
    on_y = (~xy & yz) >> 63
    on_z = ~(on_x | on_y)
    xy += (speed_y & on_x) - (speed_x & on_y)
    xz += (speed_z & on_x) - (speed_x & on_z)
    yz += (speed_z & on_y) - (speed_y & on_z)
    place += (step_x & on_x) | (step_y & on_y) | (step_z & on_z)
    if ((place & outside_node) != 0) | node.has((place ^ flip) & 63) {
      axis = (on_y & 1) | (on_z & 2)
      first_slot = ((x & on_x) | (y & on_y) | (z & on_z)) & ~3
      return (axis, (first_slot + ((place >> (8 + 4 * axis)) & 7)) << shift)
    }
  }
}

// Compares the next planes between slots on two axes, and is negative if a's is crossed first. It's
// divided by a slot's width, which keeps its sign, so that a step along a adds just b's speed.
inline fn Walk.lag(self, a: Axis, b: Axis, level: Level) -> Int {
  lag = @to_next_plane(a, level) * @speed[b] - @to_next_plane(b, level) * @speed[a]
  (lag - @loses_tie[a][b]) >> (2 * level + unit_bits)
}

inline fn Walk.to_next_plane(self, axis: Axis, level: Level) -> Int {
  (((@cell[axis] >> (2 * level)) + 1) << (2 * level + unit_bits)) - @start[axis]
}

fn Walk.real_cell(self) -> Key {
  [@cell[0] ^ @mirror[0], @cell[1] ^ @mirror[1], @cell[2] ^ @mirror[2]]
}

// Returns the first solid cell, counted from the root's corner, and the leaf that it's in.
fn first_solid(tree: Tree, from: Point, travel: Travel) -> (Key, Node)? {
  var walk = Walk(tree, from, travel)
  for axis in 0..3 {
    if walk.cell[axis] < 0 and not walk.leap(axis, 0) { return none }
  }

  if not walk.is_on_ray() { return none }
  octant = octant_of(travel)

  // The nodes that hold the walk's cell, from `level` up.
  var path = [Node {}; max_levels], level: Level = tree.root_level
  path[level] = tree.root()
  loop {
    // Go down to the largest empty slot around the cell.
    cell = walk.real_cell()
    var node = path[level]
    while node.has(slot_of(cell, level)) {
      if level == 0 { return (cell, node) }
      node = tree.child(node, slot_of(cell, level))
      level -= 1
      path[level] = node
    }

    // Go up to the first node in which the ray meets another occupied slot, and leap there.
    loop {
      slot = slot_of(cell, level)
      if (path[level].mask & slots_onward(octant, slot) & ~bit(slot)) != 0 {
        (axis, plane) = walk.scan(path[level], level)
        if plane > walk.last[axis] { return none }
        is_in_node = (plane & (node_width(level) - 1)) != 0
        if is_in_node {
          if not walk.leap(axis, plane) { return none }
          break
        }
      }

      if level == tree.root_level { return none }
      level += 1
    }
  }
}

pub fn cast(tree: Tree, from: Point, to: Point) -> Hit? {
  travel = travel_between(from, to)
  (found, leaf) = try first_solid(tree, from, travel)
  cell = cell_of([tree.corner[0] + found[0], tree.corner[1] + found[1], tree.corner[2] + found[2]])
  cube = [cell.x * block_size, cell.y * block_size, cell.z * block_size]
  stop = entry(from.axes(), from.axes(), travel, cube, block_size)
  hit_at(from, travel, stop, cell, tree.block(leaf, slot_of(found, 0)))
}

pub fn is_clear(tree: Tree, from: Point, to: Point) -> Bool {
  first_solid(tree, from, travel_between(from, to)) is none
}
