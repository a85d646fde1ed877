// Finds the first solid cell on a ray, without visiting the empty ones.
//
// Within a node, the ray steps a whole slot at a time, by additions. When it comes to an occupied
// slot, it leaps to the exact cell at which it enters, and goes down a level. That cell is worked
// out from the ray's start, so no error builds up on the way.

part proofs/ray

import ./crossing {
  Crossing, Hit, Speed, Travel, crosses_first, entry, hit_at, speed_of, travel_between, wins_tie,
}
import ./filtered { Filtered }
import ./masks { digit_of, flip_for, is_onward, octant_of, slots_onward }
import ./paint { Mixes }
import ./path { Ray, ray_between }
import ./space { Axis, Block, Cell, Point, block_size, unit_bits }
import ./tree {
  Key, Level, Node, Slot, Tree, bit, cell_of, digit_at, is_corner, is_in_world, is_within,
  key_offset, max_levels, node_width, share_node, slot_of,
}
import ./window { digits_decide }

// A ray, in coordinates that start at the root's corner. Each axis on which it falls is mirrored,
// so that they only ever rise.
type Walk {
  start: [Int; 3],  // In units.
  speed: [Speed; 3],
  loses_tie: [[Int; 3]; 3],  // [a][b] is 1 if b is moving, and its planes wait for a's in a tie.
  mirror: [Int; 3],          // XOR with this turns a mirrored cell into a real one.
  last: [Int; 3],            // On each axis, the last cell that's on the ray and in the root.
  ray: ProofOnly<Ray>,
  corner: ProofOnly<Key>,
  root_level: ProofOnly<Level>,
}
  claim is_corner(@corner, @root_level)
  claim every axis in 0..3 {
    is_mirrored(
      @ray,
      @corner,
      node_width(@root_level),
      axis,
      @start[axis],
      @speed[axis],
      @mirror[axis],
      @last[axis],
    )
  }
  claim every a in 0..3 {
    every b in 0..3 {
      @loses_tie[a][b] == Int(@ray.travel[b] != 0 and wins_tie(@ray.travel, a, b))
    }
  }

fn Walk.new(tree: Tree, from: Point, travel: Travel) -> Walk {
  claim result.ray == Ray { from, travel } and result.is_in(tree)

  width = node_width(tree.root_level)
  var start = [0; 3]
  var speed: [Speed; 3] = [0; 3]
  var loses_tie = [[0; 3]; 3]
  var mirror = [0; 3]
  var last = [0; 3]
  for axis in 0..3 {
    offset = from.axes()[axis] + (key_offset - tree.corner[axis]) * block_size
    is_falling = travel[axis] < 0
    start[axis] = if is_falling { width * block_size - offset } else { offset }
    speed[axis] = travel[axis].abs()
    mirror[axis] = if is_falling { width - 1 } else { 0 }

    // A ray that ends on a plane doesn't cross it.
    last[axis] = min((start[axis] + max(speed[axis] - 1, 0)) >> unit_bits, width - 1)
    for other in 0..3 {
      loses_tie[other][axis] = Int(speed[axis] > 0 and wins_tie(travel, other, axis))
    }
  }

  Walk {
    start,
    speed,
    loses_tie,
    mirror,
    last,
    ray: proof_only(Ray { from, travel }),
    corner: proof_only(tree.corner),
    root_level: proof_only(tree.root_level),
  }
}

// The cell that the ray is in just after it reaches coordinate `plane` on one axis. It's none if
// the ray has ended or left the root by then.
inline fn Walk.leap(self, axis: Axis, plane: Int) -> [Int; 3]? {
  proved require plane > @start[axis] >> unit_bits
  claim if result is some(cell) { @is_on_ray(cell) and @is_entered_at(cell, axis, plane) }
  claim every later: [Int; 3] {
    if @is_on_ray(later) and later[axis] >= plane {
      result is some(cell) and is_no_later(cell, later)
    }
  }

  if plane > @last[axis] { return none }
  distance = plane * block_size - @start[axis]
  cell = [
    @leap_along(0, axis, distance),
    @leap_along(1, axis, distance),
    @leap_along(2, axis, distance),
  ]
  proof leap_lands(self, axis, plane, cell)
  if @is_before_end(cell) { cell } else { none }
}

inline fn Walk.leap_along(self, other: Axis, axis: Axis, distance: Int) -> Int {
  proved require 0 < distance < @speed[axis]
  claim @is_landing(result, other, axis, distance)

  gone = (distance * @speed[other] - @loses_tie[axis][other]) / @speed[axis]
  proof division_lands(self, other, axis, distance, gone)
  (@start[other] + gone) >> unit_bits
}

inline fn Walk.is_before_end(self, cell: [Int; 3]) -> Bool {
  (cell[0] <= @last[0]) & (cell[1] <= @last[1]) & (cell[2] <= @last[2])
}

// A scan keeps its place in one number, so that a step is one addition. The low byte is the slot.
// Above that are four bits for each axis, which count from 0 to 3, and reach 4 outside the node.
const step_x = 0x0_0101
const step_y = 0x0_1004
const step_z = 0x1_0010
const outside_node = 0x4_4400

// Each of the first three is a `lag`.
type Scan { xy: Int, xz: Int, yz: Int, place: Int }

// One of these is all ones, and the others are 0. A branch on the axis would often be mispredicted.
type Choice { on_x: Int, on_y: Int, on_z: Int }

// Steps from a cell through the slots of its node at this level, until it comes to one that's
// occupied and isn't passed, or leaves the node. Returns the last plane that it crossed.
inline fn Walk.scan(
  self,
  view: Filtered,
  cell: [Int; 3],
  node: Node,
  level: Level,
  may_pass: Bool,
) -> (Axis, Int) {
  proved require @is_in_root(cell), @is_on_ray(cell), may_pass == view.filter.may_pass
  claim @is_scanned(view, cell, node, level, result.0, result.1)

  shift = 2 * level
  (x, y, z) = (cell[0] >> shift, cell[1] >> shift, cell[2] >> shift)
  flip = slot_of(@mirror, 0)
  var scan = Scan {
    xy: @lag(cell, 0, 1, level),
    xz: @lag(cell, 0, 2, level),
    yz: @lag(cell, 1, 2, level),
    place: (x & 3) * step_x + (y & 3) * step_y + (z & 3) * step_z,
  }

  spec var at: [Int; 3] = [x, y, z]
  proof scan_starts(view, self, cell, node, level)
  loop {
    // The ray is in the slot `at`, and has met no block in this node before that.
    invariant @has_passed(view, cell, node, level, at) and is_in_scan(cell, level, at)
    invariant @is_at(scan, cell, level, at)
    decreases x + y + z + 12 - at[0] - at[1] - at[2]

    spec (before, exit) = (scan, scan.exit())
    spec next: [Int; 3] = [at[0] + Int(exit == 0), at[1] + Int(exit == 1), at[2] + Int(exit == 2)]
    proof {
      lags_give_exit(self, cell, level, at, scan)
      scan_steps(view, self, cell, node, level, at, next, exit)
      place_steps(cell, level, at, next, exit)
    }

    choice = scan.step(@speed)
    proof scan_stays_exact(self, before, scan, cell, level, at, next)
    spec at = next
    (is_outside, slot) = ((scan.place & outside_node) != 0, (scan.place ^ flip) & 63)
    prove slot == (scan.place & 63) ^ flip by bits
    if is_outside | node.has(slot) {
      if may_pass and not is_outside and view.passes(node, level, slot) { continue }
      axis = choice.pick(0, 1, 2)
      first_slot = choice.pick(x, y, z) & ~3
      prove axis == exit and choice.pick(x, y, z) == coarse(cell, level)[exit]
      return (axis, (first_slot + ((scan.place >> (8 + 4 * axis)) & 7)) << shift)
    }
  }
}

// Crosses the next plane, and says which axis that was on.
inline fn Scan.step(edit self, speed: [Speed; 3]) -> Choice {
  proved require @is_small()
  claim result.stands_for((old self).exit()) and @is_after(old self, speed)

  on_x = (@xy & @xz) >> 63
  on_y = (~@xy & @yz) >> 63
  choice = Choice { on_x, on_y, on_z: ~(on_x | on_y) }
  @xy += (speed[1] & choice.on_x) - (speed[0] & choice.on_y)
  @xz += (speed[2] & choice.on_x) - (speed[0] & choice.on_z)
  @yz += (speed[2] & choice.on_y) - (speed[1] & choice.on_z)
  @place += choice.pick(step_x, step_y, step_z)
  choice
}

inline fn Choice.pick(self, x: Int, y: Int, z: Int) -> Int {
  claim (if @stands_for(0) { result == x })
    and (if @stands_for(1) { result == y })
    and (if @stands_for(2) { result == z })

  (x & @on_x) | (y & @on_y) | (z & @on_z)
}

// Compares the next planes between slots on two axes, and is negative if a's is crossed first. It's
// divided by a slot's width, which keeps its sign, so that a step along a adds just b's speed.
inline fn Walk.lag(self, cell: [Int; 3], a: Axis, b: Axis, level: Level) -> Int {
  proved require @is_in_root(cell), @is_on_ray(cell)
  claim @is_lag(result, coarse(cell, level), level, a, b)

  lag = @to_next_plane(cell, a, level) * @speed[b] - @to_next_plane(cell, b, level) * @speed[a]
  (lag - @loses_tie[a][b]) >> (2 * level + unit_bits)
}

inline fn Walk.to_next_plane(self, cell: [Int; 3], axis: Axis, level: Level) -> Int {
  proved require @is_in_root(cell), @is_on_ray(cell)
  claim result == @gap(axis, plane_after(coarse(cell, level)[axis], level))
    and 0 < result <= 3 << 30

  (((cell[axis] >> (2 * level)) + 1) << (2 * level + unit_bits)) - @start[axis]
}

fn Walk.real_cell(self, cell: [Int; 3]) -> Key {
  [cell[0] ^ @mirror[0], cell[1] ^ @mirror[1], cell[2] ^ @mirror[2]]
}

// The first cell of the ray that's in the root.
inline fn Walk.enter(self) -> [Int; 3]? {
  claim if result is some(cell) { @is_in_root(cell) and @is_on_ray(cell) }
  claim every later: [Int; 3] {
    if @is_in_root(later) and @is_on_ray(later) {
      result is some(cell) and is_no_later(cell, later)
    }
  }

  var cell = [@start[0] >> unit_bits, @start[1] >> unit_bits, @start[2] >> unit_bits]
  proof start_is_abreast(self, cell)
  for axis in 0..3 {
    invariant @is_abreast(cell) and every done in 0..axis { cell[done] >= 0 }

    if cell[axis] < 0 {
      spec before = cell
      cell = try @leap(axis, 0)
      proof leap_goes_forward(self, before, cell, axis, 0)
    }
  }

  if @is_before_end(cell) { cell } else { none }
}

// Returns the first cell whose block counts, counted from the root's corner, and the leaf that it's
// in. The walk is built twice, since asking about a filter at each slot adds a quarter to its work.
fn first_solid(view: Filtered, from: Point, travel: Travel) -> (Key, Node)? {
  claim is_first_found(view, Ray { from, travel }, result)
  claim before Mixes.block(_, _, _) { view.filter.may_pass }

  if view.filter.may_pass { return walk_tree(view, from, travel, may_pass: true) }
  walk_tree(view, from, travel, may_pass: false)
}

inline fn walk_tree(view: Filtered, from: Point, travel: Travel, may_pass: Bool) -> (Key, Node)? {
  proved require may_pass == view.filter.may_pass
  claim is_first_found(view, Ray { from, travel }, result)

  tree = view.tree
  walk = Walk(tree, from, travel)
  var cell = walk.enter() else return none

  octant = octant_of(travel)

  // The nodes that hold the cell, from `level` up.
  var path = [Node {}; max_levels], level: Level = tree.root_level
  path[level] = tree.root()
  loop {
    invariant walk.is_in_root(cell) and walk.is_on_ray(cell) and walk.is_clear_up_to(view, cell)
    invariant level <= tree.root_level and walk.is_path(tree, path, cell, level)
    decreases walk.last[0] + walk.last[1] + walk.last[2] - cell[0] - cell[1] - cell[2]

    // Go down to the largest slot around the cell that's empty or passed.
    real = walk.real_cell(cell)
    var node = path[level]
    proof slots_mirror(walk, cell)
    while node.has(slot_of(real, level))
        and not (may_pass and view.passes(node, level, slot_of(real, level))) {
      invariant level <= tree.root_level
        and walk.is_path(tree, path, cell, level)
        and node == path[level]
      decreases level

      if level == 0 {
        proof first_is_first(view, walk, cell)
        return (real, node)
      }

      node = tree.child(node, slot_of(real, level))
      level -= 1
      path[level] = node
    }

    // Go up to the first node in which the ray meets another occupied slot, and leap there.
    proof empty_slot_is_clear(view, walk, cell, level)
    spec before = cell
    loop {
      invariant cell == before
        and level <= tree.root_level
        and walk.is_path(tree, path, cell, level)
      invariant walk.is_clear_around(view, cell, level)
      decreases max_levels - level

      slot = slot_of(real, level)
      if (path[level].mask & slots_onward(octant, slot) & ~bit(slot)) != 0 {
        (axis, plane) = walk.scan(view, cell, path[level], level, may_pass)
        proof scan_leaves_nothing(view, walk, cell, level, axis, plane)
        if plane > walk.last[axis] {
          proof none_is_none(view, walk)
          return none
        }

        is_in_node = (plane & (node_width(level) - 1)) != 0
        if is_in_node {
          cell = walk.leap(axis, plane) else return none

          proof leap_stays_in_node(view, walk, path, before, cell, level, axis, plane)
          break
        }
      } else {
        proof nothing_onward(view, walk, cell, level)
      }

      if level == tree.root_level {
        proof root_is_clear(view, walk, cell)
        return none
      }

      level += 1
    }
  }
}

// Whether a hit is at the first block on a ray, and at the face and the point where the ray enters
// that.
pub spec fn is_first_hit(view: Filtered, ray: Ray, hit: Hit?) -> Bool {
  found = hit else return is_unblocked(view, ray)
  is_first_block(view, ray, found.cell.axes()) and is_entry(ray, found)
}

// The ray enters the hit's cell by its face, and at its point, which is rounded toward the start.
spec fn is_entry(ray: Ray, hit: Hit) -> Bool {
  if not ray.enters_by(hit.cell.axes(), hit.face) { return false }
  face = hit.face else return hit.point == ray.from
  distance = ray.to_enter(hit.cell.axes(), 1, face.axis)
  stop = Crossing { axis: face.axis, distance, speed: speed_of(ray.travel, face.axis) }
  stop.has_gone(ray.travel, travel_between(ray.from, hit.point))
}

pub spec fn is_first_block(view: Filtered, ray: Ray, first: [Int; 3]) -> Bool {
  ray.meets(first, 1) and view.has_block(first) and every cell: [Int; 3] {
    if ray.meets(cell, 1) and view.has_block(cell) { ray.is_no_later(first, cell) }
  }
}

pub spec fn is_unblocked(view: Filtered, ray: Ray) -> Bool {
  every cell: [Int; 3] { not (ray.meets(cell, 1) and view.has_block(cell)) }
}

pub fn cast(view: Filtered, from: Point, to: Point) -> Hit? {
  claim is_first_hit(view, ray_between(from, to), result)

  tree = view.tree
  (found, leaf) = try first_solid(view, from, travel_between(from, to))
  cell = cell_of([tree.corner[0] + found[0], tree.corner[1] + found[1], tree.corner[2] + found[2]])
  hit_on(from, to, cell, tree.block(leaf, slot_of(found, 0)))
}

// Describes a ray's hit on a block that it passes through.
pub inline fn hit_on(from: Point, to: Point, cell: Cell, block: Block) -> Hit {
  spec ray = ray_between(from, to)
  proved require ray.spans(cell.axes(), 1)
  claim result.cell == cell and is_entry(ray, result)

  travel = travel_between(from, to)
  cube = [cell.x * block_size, cell.y * block_size, cell.z * block_size]
  stop = entry(from.axes(), from.axes(), travel, cube, block_size)

  hit_at(from, travel, stop, cell, block)
}

pub fn is_clear(view: Filtered, from: Point, to: Point) -> Bool {
  claim if view.is_sound() { result == is_unblocked(view, ray_between(from, to)) }
  claim before Mixes.block(_, _, _) { view.filter.may_pass }

  first_solid(view, from, travel_between(from, to)) is none
}
