// Sweeps a small box through the window. It visits chunks, leaves and cells from near to far, but
// only those that masks put near the box's path, and before the nearest block that it has found.

part of sweep

// A larger box is near most of the slots that it could reach, and a longer move is better off
// skipping empty space in the tree.
const widest_box = 4 * block_size
const longest_move = 80 * block_size

// Whether the box and its move are small enough, and the window has every block that they reach.
inline fn Search.suits_window(self, tree: Tree, box: Hitbox) -> Bool {
  size = travel_between(box.low, box.high)
  for axis in 0..3 {
    if size[axis] > widest_box or @travel[axis].abs() > longest_move { return false }
  }

  tree.is_all_in_window(@first_cell, @last_cell)
    or (tree.window.spot_of(@first_cell) is not none
      and tree.window.spot_of(@last_cell) is not none)
}

// Returns false, and does nothing, if the sweep has to be left to the tree.
inline fn Search.visit_window(edit self, view: Filtered, box: Hitbox) -> Bool {
  proved require @move() == move_of(box, @travel),
    @is_valid(view),
    @is_bounded_by(@travel),
    @nearest is none
  claim never panics except [Window.paint, Mixes.block]
  claim terminates
  claim if result { @move() == (old self).move() and @is_valid(view) } else { self == old self }
  claim if result and view.is_sound() { @is_done(view) }

  window = view.tree.window
  if not @suits_window(view.tree, box) { return false }

  // The box needn't start in the window, and if it can't get there, nothing is in its way.
  if not window.overlaps(@first_cell, @last_cell) { return true }

  spec (move, whole) = (@move(), self)
  size = travel_between(box.low, box.high)
  start = window.spot_in(cell_holding(box.low))
  band = Band(box.low, [size[0], size[1], size[2]], @travel, start)
  var reach = @reach_in(window)
  prove is_band(window, band, move)
  grid = Grid(@reach_among_blocks(window, cell_holding(box.low)), @travel)
  proof grid_has_rivals(view, self, reach, grid)
  var layer = grid.corner
  for z in 0..grid.counts[2] {
    invariant @move() == move and @is_searching(view, reach) and layer == grid.spot(0, 0, z)
    invariant if window.is_tidy() { grid.is_done_before(view, move, @best(), 0, 0, z) }

    var row = layer
    for y in 0..grid.counts[1] {
      invariant @move() == move and @is_searching(view, reach) and row == grid.spot(0, y, z)
      invariant if window.is_tidy() { grid.is_done_before(view, move, @best(), 0, y, z) }

      var at = row
      for x in 0..grid.counts[0] {
        invariant @move() == move and @is_searching(view, reach) and at == grid.spot(x, y, z)
        invariant if window.is_tidy() { grid.is_done_before(view, move, @best(), x, y, z) }

        spec earlier = @best()
        proof chunk_is_in_grid(window, move, grid, x, y, z)
        @visit_chunk(view, band, at, edit reach, proof_only(window.cell_for(at)))
        proof if window.is_tidy() { chunk_is_done(view, move, earlier, @best(), grid, x, y, z) }
        at +%= grid.steps[0]
      }

      proof if window.is_tidy() { row_is_done(view, move, @best(), grid, y, z) }
      row +%= grid.steps[1]
    }

    proof if window.is_tidy() { layer_is_done(view, move, @best(), grid, z) }
    layer +%= grid.steps[2]
  }

  proof if view.is_sound() { grid_is_done(view, whole, self, grid) }
  true
}

// The chunks that a box could reach, from the corner that it comes to first.
type Grid {
  corner: Spot,
  steps: [u64; 3],
  counts: [Int; 3],
  reach: ProofOnly<Region>,
  travel: ProofOnly<Travel>,
}

inline fn Grid.new(reach: Region, travel: Travel) -> Grid {
  claim result.reach == reach and result.travel == travel and result.is_laid_out()

  var corner = [u64(0); 3], steps = [u64(0); 3], counts = [0; 3]
  for axis in 0..3 {
    (low, high) = (field_of(reach.low, axis) >> 4, field_of(reach.high, axis) >> 4)
    corner[axis] = u64(if travel[axis] < 0 { high } else { low }) <<% (field_bits * axis + 4)
    steps[axis] = u64.wrap((travel[axis] >> 63) | 1) <<% (field_bits * axis + 4)
    counts[axis] = high - low + 1
  }

  Grid {
    corner: corner[0] +% corner[1] +% corner[2],
    steps,
    counts,
    reach: proof_only(reach),
    travel: proof_only(travel),
  }
}

// The part of the window that's from `first_cell` to `last_cell`.
inline fn Search.reach_in(self, window: Window) -> Region {
  proved require @move().is_valid(), @has_bounds(), window.overlaps(@first_cell, @last_cell)
  claim is_reach(window, self, result)

  Region { low: window.spot_nearest(@first_cell), high: window.spot_nearest(@last_cell) }
}

// The same, without what's past all of the window's blocks, for a box that starts at `home`.
inline fn Search.reach_among_blocks(self, window: Window, home: [Int; 3]) -> Region {
  proved require @move().is_valid(), @has_bounds(), window.overlaps(@first_cell, @last_cell)
  proved require home == @home()
  claim every reach: Region {
    if is_reach(window, self, reach) { window.keeps_blocks(reach, result) }
  }

  Region {
    low: window.farthest_spot(home, @first_cell),
    high: window.farthest_spot(home, @last_cell),
  }
}

inline fn Search.visit_chunk(
  edit self,
  view: Filtered,
  band: Band,
  corner: Spot,
  edit reach: Region,
  node: ProofOnly<[Int; 3]>,
) {
  proved require @is_searching(view, reach),
    is_band(view.tree.window, band, @move()),
    is_node(view.tree.window, corner, node, 1)
  proved require is_near(@move(), node, 200)
  claim never panics except [Window.paint, Mixes.block]
  claim terminates
  claim @move() == (old self).move()
    and @is_searching(view, reach)
    and is_no_worse(@move(), @best(), (old self).best())
  claim if view.tree.window.is_tidy() { has_rivals(view, @move(), @best(), node, 1, 0, 0) }

  window = view.tree.window
  spec (move, start) = (@move(), @best())
  proof reading_is_right(window, node)
  flip = flip_for(@travel)
  chunk = window.chunk_at(corner)
  var leaves = chunk.mask & band.slots(corner, 1) & reach.slots(corner, 1)
  proof if window.is_tidy() {
    masks_have_rivals(view, self, reach, band, node, 1)
    flipping_keeps_rivals(view, move, @best(), node, 1, leaves, flip)
  }

  if leaves != 0 { leaves = flipped(leaves, flip) }
  while leaves != 0 {
    invariant @move() == move and @is_searching(view, reach) and is_no_worse(move, @best(), start)
    invariant if window.is_tidy() { has_rivals(view, move, @best(), node, 1, leaves, flip) }

    spec (before, earlier) = (leaves, @best())
    slot: Slot = leaves.trailing_zeros() ^ flip
    spec leaf = inner(node, slot, 1)
    proof {
      lowest_slot_mirrors(leaves, flip)
      slot_is_inner(window, node, slot, 1)
      reading_is_right(window, leaf)
      masks_have_rivals(view, self, reach, band, leaf, 0)
    }

    leaves &= leaves - 1
    at = corner + 4 * spot_of_slot(slot)
    cells = window.mask(chunk.masks, at) & band.slots(at, 0) & reach.slots(at, 0)
    is_nearer = cells != 0 and @visit_cells(view, at, cells, edit reach, proof_only(leaf))
    proof if window.is_tidy() {
      rival_comes_off(view, move, earlier, @best(), node, 1, before, flip)
      reach_keeps_rivals(view, self, reach, node, 1, leaves, flip)
    }

    if is_nearer { leaves &= flipped(reach.slots(corner, 1), flip) }
  }
}

// Returns true if one of these cells of a leaf is the nearest so far, and then shortens `reach`.
simd fn Search.visit_cells(
  edit self,
  view: Filtered,
  corner: Spot,
  cells: u64,
  edit reach: Region,
  node: ProofOnly<[Int; 3]>,
) -> Bool {
  proved require @is_searching(view, reach), is_node(view.tree.window, corner, node, 0)
  proved require cells & ~view.tree.window.leaf_of(node) == 0, cells & ~reach.slots(corner, 0) == 0
  proved require has_rivals(view, @move(), @best(), node, 0, cells, 0)
  claim never panics except [Window.paint, Mixes.block]
  claim terminates
  claim @move() == (old self).move()
    and @is_searching(view, reach)
    and is_no_worse(@move(), @best(), (old self).best())
  claim has_rivals(view, @move(), @best(), node, 0, 0, 0)

  window = view.tree.window
  spec (move, start, first_reach) = (@move(), self, reach)
  proof reading_is_right(window, node)
  window.prefetch_paint(window.chunk_at(corner), corner)
  counted = view.counted(corner, cells, node)
  if counted == 0 { return false }
  flip = flip_for(@travel)
  var rest = flipped(counted, flip), is_nearer = false
  proof flipping_keeps_rivals(view, move, @best(), node, 0, counted, flip)
  while rest != 0 {
    invariant @move() == move
      and @is_searching(view, reach)
      and is_no_worse(move, @best(), start.best())
    invariant is_part(rest, counted, flip) and has_rivals(view, move, @best(), node, 0, rest, flip)

    spec (before, earlier) = (rest, @best())
    slot: Slot = rest.trailing_zeros() ^ flip
    spec cell = inner(node, slot, 0)
    proof {
      lowest_slot_mirrors(rest, flip)
      masks.lowest_is_in_whole(rest, counted, flip)
      slot_is_inner(window, node, slot, 0)
      reading_is_right(window, cell)
      prove has_bit(window.leaf_of(node), slot) and has_bit(first_reach.slots(corner, 0), slot)
      prove view.window_has(cell)
      reach_has_slot(window, start, first_reach, cell, node, 0)
    }

    spot = corner + spot_of_slot(slot)
    rest &= rest - 1
    contact = @nearer_contact(window.cell_at(spot).axes(), 1) else {
      proof rival_comes_off(view, move, earlier, earlier, node, 0, before, flip)
      continue
    }

    proof nearer_is_no_worse(move, contact, earlier)
    @stop_at(contact, window.block(view.tree.mixes, spot))
    is_nearer = true
    reach = @reach_in(window)
    proof {
      rival_comes_off(view, move, earlier, @best(), node, 0, before, flip)
      reach_keeps_rivals(view, self, reach, node, 0, rest, flip)
    }

    rest &= flipped(reach.slots(corner, 0), flip)
  }

  is_nearer
}

// Makes a block the nearest, and bounds just the cells that could still be nearer.
inline fn Search.stop_at(edit self, contact: Contact, block: Block) {
  proved require @move().is_valid(),
    is_contact(@move(), contact, 1),
    @move().meets(contact.corner, 1)
  claim @move() == (old self).move() and @best() == contact and @has_bounds()
  claim @bounds_have(contact.corner)

  @nearest = (contact, block)

  // The extra unit takes in the blocks that the box touches at that moment, which may tie.
  gone: Travel = if contact.crossing is some(crossing) { crossing.gone(@travel) } else { [0; 3] }
  @bound_cells([
    gone[0] + @travel[0].sign(),
    gone[1] + @travel[1].sign(),
    gone[2] + @travel[2].sign(),
  ])
  proof bounds_have_rivals(self, contact, gone)
}
