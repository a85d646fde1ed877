// Finds the first solid cell on a ray, leaping over each empty slot of the tree in one step.
//
// A leap works out its landing cell from the ray's start, by exact division. So it lands where a
// walk through every cell would be, and no error builds up on the way.

import ./crossing { Hit, Travel, entry, hit_at, wins_tie }
import ./space { Axis, Point, block_size, unit_bits }
import ./tree {
  Key, Level, Node, Tree, cell_of, key_offset, max_levels, node_width, slot_of, slot_width,
}

// A ray's progress. Its coordinates start at the root's corner, and each axis on which the ray
// falls is mirrored, so that they only ever rise.
type Walk {
  start: [Int; 3],  // In units.
  speed: [Int; 3],
  loses_tie: [[Int; 3]; 3],  // [a][b] is 1 if b is moving, and its planes wait for a's in a tie.
  mirror: [Int; 3],          // XOR with this turns a mirrored cell into a real one.
  cell: [Int; 3],
  last: [Int; 3],  // On each axis, the last cell that's on the ray and in the root.
}

fn Walk.new(tree: Tree, from: Point, travel: Travel) -> Walk {
  width = node_width(tree.root_level)
  var walk = Walk {
    start: [0; 3],
    speed: [0; 3],
    loses_tie: [[0; 3]; 3],
    mirror: [0; 3],
    cell: [0; 3],
    last: [0; 3],
  }

  for axis in 0..3 {
    offset = from.axes()[axis] + (key_offset - tree.corner[axis]) * block_size
    is_falling = travel[axis] < 0
    start = if is_falling { width * block_size - offset } else { offset }
    speed = travel[axis].abs()
    walk.start[axis] = start
    walk.speed[axis] = speed
    walk.mirror[axis] = if is_falling { width - 1 } else { 0 }
    walk.cell[axis] = start >> unit_bits

    // A ray that ends on a plane doesn't cross it.
    walk.last[axis] = min((start + max(speed - 1, 0)) >> unit_bits, width - 1)
    for other in 0..3 {
      walk.loses_tie[other][axis] = Int(speed > 0 and wins_tie(travel, other, axis))
    }
  }

  walk
}

// Moves to the cell that the ray is in just after it reaches coordinate `plane` on one axis.
// Returns false if the ray has ended or left the root by then.
inline fn Walk.leap(edit self, axis: Axis, plane: Int) -> Bool {
  if plane > @last[axis] { return false }
  distance = plane * block_size - @start[axis]
  for other in 0..3 {
    gone = (distance * @speed[other] - @loses_tie[axis][other]) / @speed[axis]
    @cell[other] = (@start[other] + gone) >> unit_bits
  }

  @is_on_ray()
}

inline fn Walk.is_on_ray(self) -> Bool {
  (@cell[0] <= @last[0]) & (@cell[1] <= @last[1]) & (@cell[2] <= @last[2])
}

// Leaps out of the aligned cube of this width that the walk is in.
inline fn Walk.leave_cube(edit self, width: Int) -> Bool {
  var planes = [0; 3], distances = [0; 3]
  for axis in 0..3 {
    planes[axis] = (@cell[axis] | (width - 1)) + 1
    distances[axis] = planes[axis] * block_size - @start[axis]
  }

  var first: Axis = 0
  for axis in 1..3 {
    stays_first =
      distances[first] * @speed[axis] < distances[axis] * @speed[first] + @loses_tie[first][axis]
    first = if stays_first { first } else { axis }
  }

  @leap(first, planes[first])
}

fn Walk.real_cell(self) -> Key {
  [@cell[0] ^ @mirror[0], @cell[1] ^ @mirror[1], @cell[2] ^ @mirror[2]]
}

// Returns the first solid cell, counted from the root's corner, and the leaf that it's in.
fn first_solid(tree: Tree, from: Point, travel: Travel) -> (Key, Node)? {
  var walk = Walk(tree, from, travel)
  for axis in 0..3 {
    if walk.cell[axis] < 0 and not walk.leap(axis, 0) { return none }
  }

  if not walk.is_on_ray() { return none }

  // The walk's node at each level, from `level` up.
  var path = [Node {}; max_levels], level: Level = tree.root_level
  path[level] = tree.root()
  loop {
    cell = walk.real_cell()
    var node = path[level]
    while node.has(slot_of(cell, level)) {
      if level == 0 { return (cell, node) }
      node = tree.child(node, slot_of(cell, level))
      level -= 1
      path[level] = node
    }

    before = walk.cell
    if not walk.leave_cube(slot_width(level)) { return none }

    // The highest digit that changed is the level of the lowest node that holds both cells.
    changed = (before[0] ^ walk.cell[0]) | (before[1] ^ walk.cell[1]) | (before[2] ^ walk.cell[2])
    level = (changed.bit_width() - 1) / 2
  }
}

fn travel_between(from: Point, to: Point) -> Travel {
  [to.x - from.x, to.y - from.y, to.z - from.z]
}

pub fn cast(tree: Tree, from: Point, to: Point) -> Hit? {
  travel = travel_between(from, to)
  (found, leaf) = try first_solid(tree, from, travel)
  cell = cell_of([tree.corner[0] + found[0], tree.corner[1] + found[1], tree.corner[2] + found[2]])
  cube = [cell.x * block_size, cell.y * block_size, cell.z * block_size]
  stop = entry(from.axes(), from.axes(), travel, cube, block_size)
  hit_at(from, travel, stop, cell, tree.block(leaf, slot_of(found, 0)))
}

pub fn is_clear(tree: Tree, from: Point, to: Point) -> Bool {
  first_solid(tree, from, travel_between(from, to)) is none
}
