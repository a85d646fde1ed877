// Casts rays and sweeps boxes through a world of blocks that can be edited between any two queries.

pub module

import ./src/crossing
import ./src/filter { no_filter }
import ./src/filtered { Filtered }
import ./src/ledge
import ./src/paint { Mixes }
import ./src/path { ray_between, way_back_is_the_same }
import ./src/ray { is_first_hit, is_unblocked }
import ./src/sight
import ./src/slide { is_slide, is_stepped_slide }
import ./src/space
import ./src/sweep {
  is_in_block, is_short_of_end, is_stop_fair, is_sweep, is_way_clear, stays_in_world, sweep_is_safe,
}
import ./src/tree { Node, Tree, cell_of }
import ./src/window { Window }
import ./src/window_ray

// Points are measured in units, and a block is this many of them wide.
pub const block_size = space.block_size

// Each coordinate of a cell is at least -world_radius, and less than world_radius.
pub const world_radius = space.world_radius

pub type Axis = space.Axis
pub type Block = space.Block
pub type Cell = space.Cell
pub type CellCoordinate = space.CellCoordinate
pub type Coordinate = space.Coordinate
pub type Face = space.Face
pub type Hit = crossing.Hit
pub type Hitbox = space.Hitbox
pub type Motion = space.Motion
pub type OutsideWorld = space.OutsideWorld
pub type Point = space.Point
pub type Slide = slide.Slide
pub type StepHeight = ledge.StepHeight
pub type Sweep = sweep.Sweep

// Says which kinds of block count. A query that's given one answers as if the others had been
// erased.
pub type Filter = filter.Filter

// A grid of cells, each of which is empty or holds a block. Queries only read it, so any number of
// them can run at once.
pub type World { tree: Tree }

// A world with no blocks.
pub fn World.new() -> World {
  claim result.tree.is_sound() and every cell: [Int; 3] { not result.tree.has_block(cell) }
  claim result.tree.kinds_agree()

  World { tree: Tree.new() }
}

// The block in a cell, or none if it's empty.
pub fn World.get(self, cell: Cell) -> Block? {
  claim if @tree.is_sound() { (result is not none) == @tree.has_block(cell.axes()) }
  claim if @tree.kinds_agree() and result is some(block) { block == @tree.block_at(cell.axes()) }

  @tree.get(cell)
}

// Puts a block in a cell, in place of any that was there.
pub simd fn World.set(edit self, cell: Cell, block: Block) {
  claim terminates

  @tree.set(cell, block)
}

// Sets every cell of the cuboid that has these two cells at opposite corners.
pub fn World.fill(edit self, corner: Cell, opposite: Cell, block: Block) {
  claim terminates

  low = Cell(min(corner.x, opposite.x), min(corner.y, opposite.y), min(corner.z, opposite.z))
  high = Cell(max(corner.x, opposite.x), max(corner.y, opposite.y), max(corner.z, opposite.z))
  @tree.fill(low, high, block)
}

// Empties a cell, and returns the block that was there. Each region that this leaves empty has its
// node freed.
pub simd fn World.erase(edit self, cell: Cell) -> Block? {
  claim terminates

  @tree.erase(cell)
}

// Visits every block once, as for saving or drawing the world. It stops if `visit` fails.
pub fn World.each<E>(self, visit: fn(Cell, Block) fails E) fails E { @tree.each(visit) }

inline fn World.view(self, filter: Filter) -> Filtered { Filtered { tree: @tree, filter } }

// The first block on the straight line from one point to another. A ray that starts on a block's
// surface and leaves it doesn't hit that block, and nor does one that ends on its surface.
pub fn World.cast(self, from: Point, to: Point, filter: Filter = no_filter) -> Hit? {
  spec view = @view(filter)
  claim never allocates
  claim terminates

  // In all of these queries, the exceptions read what the edits stored, which is only tested to be
  // whole.
  claim never panics except [
    Tree.root,
    Tree.child,
    Node.index_of,
    Window.chunk,
    Window.paint,
    Tree.block,
    Tree.counted,
    Mixes.block,
    cell_of,
  ]

  // It's the first block that the ray passes through, and the face and point where it enters that.
  claim if view.is_sound() { is_first_hit(view, ray_between(from, to), result) }

  window_ray.cast(@view(filter), from, to)
}

// Whether `cast` would hit nothing. The answer is the same in both directions.
pub fn World.can_see(self, from: Point, to: Point, filter: Filter = no_filter) -> Bool {
  spec view = @view(filter)
  claim never allocates
  claim terminates
  claim never panics except [
    Tree.root,
    Tree.child,
    Node.index_of,
    Window.chunk,
    Window.paint,
    Tree.counted,
    Mixes.block,
  ]

  // With no filter it reads no kinds, so the last two of those don't apply.
  claim before Mixes.block(_, _, _) { view.may_pass() }
  claim if view.is_sound() { result == is_unblocked(view, ray_between(from, to)) }

  sight.is_clear(@view(filter), from, to)
}

// If I can see you, then you can see me.
pub proof fn sight_is_mutual(world: World, me: Point, you: Point) {
  require world.tree.is_sound()
  claim if world.can_see(me, you) returns there and world.can_see(you, me) returns back {
    there == back
  }

  filtered_sight_is_mutual(world, me, you, no_filter)
}

// The same is so with any one filter.
pub proof fn filtered_sight_is_mutual(world: World, me: Point, you: Point, filter: Filter) {
  require world.view(filter).is_sound()
  claim if world.can_see(me, you, filter) returns there
      and world.can_see(you, me, filter) returns back {
    there == back
  }

  prove every cell: [Int; 3] {
    ray_between(me, you).meets(cell, 1) == ray_between(you, me).meets(cell, 1)
  } by {
    way_back_is_the_same(me, you, cell)
  }
}

// Moves a box in a straight line until it would enter a block, and leaves it touching that block. A
// box that already overlaps a block doesn't move, and its hit has no face. It fails if the whole
// motion would take the box outside the world.
pub fn World.sweep(self, box: Hitbox, motion: Motion, filter: Filter = no_filter) -> Sweep
    fails OutsideWorld {
  spec view = @view(filter)
  claim never allocates
  claim terminates
  claim never panics except [
    Tree.root,
    Tree.child,
    Node.index_of,
    Window.chunk,
    Window.paint,
    Tree.block,
    Tree.counted,
    Mixes.block,
    "deep recursion",
  ]
  claim succeeds == stays_in_world(box, motion)

  // It stops at the first block in its way, by the rules for ties, or else goes all the way.
  claim if succeeds and view.is_sound() {
    is_sweep(view, box, motion, result) and is_short_of_end(box, motion, result)
  }

  claim if succeeds and view.is_sound() { result.is_stuck() == is_in_block(view, box) }

  // Unless it starts in a block, it passes through none and ends in none.
  claim if succeeds and view.is_sound() and not is_in_block(view, box) {
    is_way_clear(view, box, motion, result) and not is_in_block(view, result.box)
  }

  // It's only stopped by a block that it would enter, and never at a seam.
  claim if succeeds and view.is_sound() and result.hit is some(hit) {
    is_stop_fair(view, box, motion, hit)
  }

  swept = sweep.sweep(@view(filter), box, motion)
  proof if view.is_sound() { sweep_is_safe(view, box, motion, swept) }
  swept
}

// Sweeps a box, and after each hit carries on with the part of the motion that runs along that
// face. This is the call for moving a player. It fails when `sweep` would.
//
// Once in a slide whose motion isn't upward, a box that's standing on a block steps onto a ledge
// that's up to `step_height` units high, if it has room to rise and to go on.
pub fn World.slide(
  self,
  box: Hitbox,
  motion: Motion,
  filter: Filter = no_filter,
  step_height: StepHeight = 0,
) -> Slide fails OutsideWorld {
  spec view = @view(filter)
  claim never allocates
  claim terminates
  claim never panics except [
    Tree.root,
    Tree.child,
    Node.index_of,
    Window.chunk,
    Window.paint,
    Tree.block,
    Tree.counted,
    Mixes.block,
    "deep recursion",
  ]
  claim succeeds == stays_in_world(box, motion)

  // Unless it starts in a block, it passes through none and ends in none.
  claim if succeeds and view.is_sound() {
    if result.stepped == 0 {
      is_slide(view, box, motion, result)
    } else {
      is_stepped_slide(view, box, motion, result)
    }
  }

  // A step is never higher than the step height, and never adds to a jump.
  claim if succeeds {
    result.stepped <= step_height and (result.stepped == 0 or motion.y <= 0)
  }

  claim if succeeds and view.is_sound() {
    result.box.low.y - box.low.y <= max(motion.y, step_height)
  }

  slide.walk(@view(filter), box, motion, step_height)
}

// A slide that takes no step gives just the answer that it would with no step height.
pub proof fn only_steps_change_slides(
  world: World,
  filter: Filter,
  box: Hitbox,
  motion: Motion,
  step_height: StepHeight,
) {
  claim if world.slide(box, motion, filter, step_height) returns walked
      and world.slide(box, motion, filter) returns slid {
    walked.stepped > 0 or identical(walked, slid)
  }
}

// Whether a box overlaps any block, as when `sweep` and `slide` find it stuck. Touching a block
// isn't overlapping it.
pub fn World.overlaps(self, box: Hitbox, filter: Filter = no_filter) -> Bool {
  spec view = @view(filter)

  claim never allocates
  claim terminates
  claim never panics except [
    Tree.root,
    Tree.child,
    Node.index_of,
    Window.chunk,
    Window.paint,
    Tree.counted,
    Mixes.block,
    "deep recursion",
  ]
  claim if view.is_sound() { result == is_in_block(view, box) }

  sweep.overlaps(@view(filter), box)
}

// Visits each block that a box overlaps, in the order of `each`. It stops if `visit` fails.
pub fn World.each_in<E>(
  self,
  box: Hitbox,
  filter: Filter = no_filter,
  visit: fn(Cell, Block) fails E,
) fails E {
  sweep.each_in(@view(filter), box, visit)
}

// With no filter, the claims above are about every block, and only need the world to be sound.
pub proof fn no_filter_counts_all(world: World, cell: [Int; 3]) {
  claim world.view(no_filter).is_sound() == world.tree.is_sound()
  claim world.view(no_filter).has_block(cell) == world.tree.has_block(cell)
}

// With one, they're about just the cells where `get` finds a kind that it counts.
pub proof fn filter_counts_by_kind(world: World, filter: Filter, cell: Cell) {
  require world.tree.is_sound(), world.tree.kinds_agree()
  claim world.view(filter).is_sound()
  claim if world.get(cell) returns found {
    world.view(filter).has_block(cell.axes()) == (found is some(block) and filter.counts(block))
  }
}

// Sweeps, slides and `overlaps` agree on whether a box starts in a block.
pub proof fn boxes_agree(world: World, filter: Filter, box: Hitbox, motion: Motion) {
  require world.view(filter).is_sound()
  claim if world.overlaps(box, filter) returns is_in {
    (if world.sweep(box, motion, filter) returns swept { swept.is_stuck() == is_in })
      and (if world.slide(box, motion, filter) returns slid { slid.is_stuck == is_in })
  }
}

pub fn World.block_count(self) -> Size { @tree.block_count() }

// How many nodes the tree has. Each stands for a region with at least one block in it.
pub fn World.node_count(self) -> Size { @tree.node_count() }

// The room that nodes and blocks have taken, including what erasing has freed for later edits. The
// lists that hold them may have reserved more.
pub fn World.storage_bytes(self) -> Int { @tree.storage_bytes() }
