// Why a sweep through the window looks at every block that could be the nearest. Such a block is
// called a rival.

part of sweep

spec fn is_rival(view: Filtered, move: Move, best: Contact?, cell: [Int; 3]) -> Bool {
  view.window_has(cell) and beats(move, best, cell, 1)
}

// A mask, whose slots are mirrored by `flip`, has each rival in a node.
spec fn has_rivals(
  view: Filtered,
  move: Move,
  best: Contact?,
  node: [Int; 3],
  level: LowLevel,
  mask: u64,
  flip: Slot,
) -> Bool {
  every cell: [Int; 3] {
    if is_in_node(cell, node, level) and is_rival(view, move, best, cell) {
      has_bit(mask, slot_in(cell, level) ^ flip)
    }
  }
}

spec fn is_node(window: Window, corner: Spot, node: [Int; 3], level: LowLevel) -> Bool {
  window.covers(node) and is_in_node(node, node, level) and corner == window.spot_for(node)
}

spec fn Search.home(self) -> [Int; 3] {
  [@low[0] >> unit_bits, @low[1] >> unit_bits, @low[2] >> unit_bits]
}

spec fn Search.bounds_have(self, cell: [Int; 3]) -> Bool {
  every axis in 0..3 { @first_cell[axis] <= cell[axis] <= @last_cell[axis] }
}

// The bounds have each cell that could be the nearest, and none that the box can't reach.
spec fn Search.has_bounds(self) -> Bool {
  @bounds_have(@home())
    and (every axis in 0..3 {
      @first_cell[axis] >= (@low[axis] + min(@travel[axis], 0)) >> unit_bits
        and @last_cell[axis] <= (@high[axis] + max(@travel[axis], 0) - 1) >> unit_bits
    })
    and every cell: [Int; 3] {
      if beats(@move(), @best(), cell, 1) { @bounds_have(cell) }
    }
}

spec fn is_reach(window: Window, search: Search, reach: Region) -> Bool {
  reach.is_valid() and every axis in 0..3 {
    field_of(reach.low, axis) == max(search.first_cell[axis] - window.low[axis], 0)
      and field_of(reach.high, axis)
        == min(search.last_cell[axis] - window.low[axis], window.size[axis] - 1)
  }
}

spec fn Search.is_searching(self, view: Filtered, reach: Region) -> Bool {
  @is_valid(view)
    and @has_bounds()
    and view.tree.window.overlaps(@first_cell, @last_cell)
    and is_reach(view.tree.window, self, reach)
}

spec fn is_near(move: Move, node: [Int; 3], cells: Int) -> Bool {
  every axis in 0..3 {
    -cells <= node[axis] - (move.low[axis] >> unit_bits) <= cells
  }
}

spec fn is_small(move: Move) -> Bool {
  move.is_valid() and every axis in 0..3 {
    move.high[axis] - move.low[axis] <= widest_box and speed_of(move.travel, axis) <= longest_move
  }
}

spec fn box_of(move: Move) -> Hitbox {
  require move.is_valid()

  Hitbox {
    low: space.Point { x: move.low[0], y: move.low[1], z: move.low[2] },
    high: space.Point { x: move.high[0], y: move.high[1], z: move.high[2] },
  }
}

spec fn size_of(move: Move) -> [Width; 3] {
  require is_small(move)

  [move.high[0] - move.low[0], move.high[1] - move.low[1], move.high[2] - move.low[2]]
}

spec fn is_band(window: Window, band: Band, move: Move) -> Bool {
  is_small(move)
    and band.follows(
      box_of(move).low,
      size_of(move),
      move.travel,
      window.spot_for(cell_holding(box_of(move).low)),
    )
}

proof fn bounds_have_rivals(search: Search, contact: Contact, gone: Travel) {
  spec (move, travel) = (search.move(), search.travel)

  require move.is_valid(), search.best() == contact, is_contact(move, contact, 1)
  require move.meets(contact.corner, 1)
  require if contact.crossing is some(stop) { stop.has_gone(travel, gone) } else { gone == [0; 3] }
  require every axis in 0..3 {
    search.first_cell[axis]
        == (search.low[axis] + min(gone[axis] + travel[axis].sign(), 0)) >> unit_bits
      and search.last_cell[axis]
        == (search.high[axis] + max(gone[axis] + travel[axis].sign(), 0) - 1) >> unit_bits
  }

  claim search.has_bounds() and search.bounds_have(contact.corner)

  if contact.crossing is some(stop) { gone_is_on_the_way(stop, travel, gone) }
  prove every cell: [Int; 3] {
    if beats(move, contact, cell, 1) or cell == contact.corner { search.bounds_have(cell) }
  } by {
    prove every axis in 0..3 {
      search.first_cell[axis] <= cell[axis] <= search.last_cell[axis]
    } by {
      if contact.crossing is some(stop) {
        prove move.to_reach(cell, 1, axis) * stop.speed <= stop.distance * speed_of(travel, axis)
        prove move.to_reach(cell, 1, axis) <= speed_of(gone, axis)
      }
    }
  }
}

// A slot is in reach if it has a cell that's within the bounds. The box can get level with such a
// cell.
proof fn reach_has_slot(
  world: Window,
  search: Search,
  reach: Region,
  cell: [Int; 3],
  node: [Int; 3],
  level: LowLevel,
) {
  require search.has_bounds(),
    is_reach(world, search, reach),
    world.covers(node),
    is_in_node(cell, node, level)

  spec is_in_reach = has_bit(reach.slots(world.spot_for(node), level), slot_in(cell, level))
  claim if search.bounds_have(cell) { is_in_reach }
  claim if level == 0 and is_in_reach { search.move().spans(cell, 1) }

  spec (corner, slot, width) =
    (world.spot_for(node), slot_in(cell, level), if level == 0 { 1 } else { 4 })
  window.node_is_shared(world, cell, node, level)
  spot_is_right(world, node)
  region_has_its_slots(reach, corner, level, slot)
  window.cell_is_in_slot(cell, node, level)
  prove every axis in 0..3 {
    0 <= cell[axis] - world.low[axis] < world.size[axis]
      and field_of(corner, axis) == node[axis] - world.low[axis]
  }

  prove every axis in 0..3 {
    is_level = is_level_with(reach, corner, width, slot, axis)
    is_bounded = search.first_cell[axis] <= cell[axis] <= search.last_cell[axis]
    (if is_bounded { is_level }) and (if level == 0 and is_level { is_bounded })
  } by {
    prove 0 <= cell[axis] - node[axis] - width * digit_of(slot, axis) < width
  }

  if search.bounds_have(cell) { bounds_are_spanned(search, cell) }
}

proof fn bounds_are_spanned(search: Search, cell: [Int; 3]) {
  require search.has_bounds(), search.bounds_have(cell)
  claim search.move().spans(cell, 1)
}

proof fn masks_have_rivals(
  view: Filtered,
  search: Search,
  reach: Region,
  band: Band,
  node: [Int; 3],
  level: LowLevel,
) {
  spec world = view.tree.window
  spec move = search.move()

  require search.has_bounds(), is_reach(world, search, reach), is_band(world, band, move)
  require world.covers(node), is_near(move, node, 216), level == 0 or world.is_tidy()

  spec mask = if level == 0 { world.leaf_of(node) } else { world.chunk_of(node).mask }
  spec corner = world.spot_for(node)
  claim has_rivals(
    view,
    move,
    search.best(),
    node,
    level,
    mask & band.slots(corner, level) & reach.slots(corner, level),
    0,
  )

  spec box = box_of(move)
  spec start = world.spot_for(cell_holding(box.low))
  prove corner == spot_from(box.low, start, node) and move_of(box, move.travel) == move
  prove every cell: [Int; 3] {
    if is_in_node(cell, node, level) and is_rival(view, move, search.best(), cell) {
      has_bit(mask & band.slots(corner, level) & reach.slots(corner, level), slot_in(cell, level))
    }
  } by {
    meeting_is_overlap(move, cell)
    band_has_cell(
      band,
      box,
      size_of(move),
      move.travel,
      start,
      cell,
      move.arrival(cell),
      node,
      level,
    )
    reach_has_slot(world, search, reach, cell, node, level)
    window.node_is_shared(world, cell, node, level)
    prove has_bit(mask, slot_in(cell, level)) by { unfold world.is_tidy() }
  }
}

proof fn flipping_keeps_rivals(
  view: Filtered,
  move: Move,
  best: Contact?,
  node: [Int; 3],
  level: LowLevel,
  mask: u64,
  flip: Slot,
) {
  require has_rivals(view, move, best, node, level, mask, 0)
  claim has_rivals(view, move, best, node, level, flipped(mask, flip), flip)
  claim if mask == 0 { has_rivals(view, move, best, node, level, 0, flip) }
}

proof fn reach_keeps_rivals(
  view: Filtered,
  search: Search,
  reach: Region,
  node: [Int; 3],
  level: LowLevel,
  mask: u64,
  flip: Slot,
) {
  spec window = view.tree.window
  spec (move, best) = (search.move(), search.best())

  require search.has_bounds(), is_reach(window, search, reach), window.covers(node)
  require has_rivals(view, move, best, node, level, mask, flip)

  spec slots = flipped(reach.slots(window.spot_for(node), level), flip)
  claim has_rivals(view, move, best, node, level, mask & slots, flip)

  prove every cell: [Int; 3] {
    if is_in_node(cell, node, level) and is_rival(view, move, best, cell) {
      has_bit(slots, slot_in(cell, level) ^ flip)
    }
  } by {
    reach_has_slot(window, search, reach, cell, node, level)
  }
}

proof fn rival_comes_off(
  view: Filtered,
  move: Move,
  earlier: Contact?,
  best: Contact?,
  node: [Int; 3],
  level: LowLevel,
  mask: u64,
  flip: Slot,
) {
  require mask != 0, view.tree.window.covers(node), is_in_node(node, node, level)
  require has_rivals(view, move, earlier, node, level, mask, flip), is_no_worse(move, best, earlier)

  spec child = inner(node, lowest_slot(mask, flip), level)

  require if level == 0 {
    not beats(move, best, child, 1)
  } else {
    has_rivals(view, move, best, child, 0, 0, 0)
  }

  claim has_rivals(view, move, best, node, level, mask & (mask - 1), flip)

  prove every cell: [Int; 3] {
    if is_in_node(cell, node, level) and is_rival(view, move, best, cell) {
      has_bit(mask & (mask - 1), slot_in(cell, level) ^ flip)
    }
  } by {
    slot_has_its_cells(cell, node, lowest_slot(mask, flip), level)
    masks.other_slot_stays(mask, flip, slot_in(cell, level))
  }
}

// The grid of chunks

// The field of the chunk that's `count` from the grid's corner along one axis.
spec fn Grid.field(self, axis: Axis, count: Int) -> Int {
  16
    * if @travel[axis] < 0 {
      (field_of(@reach.high, axis) >> 4) - count
    } else {
      (field_of(@reach.low, axis) >> 4) + count
    }
}

spec fn Grid.spot(self, x: Int, y: Int, z: Int) -> Spot {
  packed(@field(0, x), @field(1, y), @field(2, z))
}

spec fn Grid.is_laid_out(self) -> Bool {
  @corner == @spot(0, 0, 0)
    and @steps[0] == packed(if @travel[0] < 0 { -16 } else { 16 }, 0, 0)
    and @steps[1] == packed(0, if @travel[1] < 0 { -16 } else { 16 }, 0)
    and @steps[2] == packed(0, 0, if @travel[2] < 0 { -16 } else { 16 })
    and every axis in 0..3 {
      @counts[axis] == (field_of(@reach.high, axis) >> 4) - (field_of(@reach.low, axis) >> 4) + 1
    }
}

// How many chunks a cell is from the grid's corner along one axis.
spec fn Grid.count(self, window: Window, cell: [Int; 3], axis: Axis) -> Int {
  chunk = (cell[axis] - window.low[axis]) >> 4
  if @travel[axis] < 0 {
    (field_of(@reach.high, axis) >> 4) - chunk
  } else {
    chunk - (field_of(@reach.low, axis) >> 4)
  }
}

spec fn Grid.is_left(self, window: Window, cell: [Int; 3], x: Int, y: Int, z: Int) -> Bool {
  (i, j, k) = (@count(window, cell, 0), @count(window, cell, 1), @count(window, cell, 2))
  0 <= i < @counts[0]
    and 0 <= j < @counts[1]
    and 0 <= k < @counts[2]
    and (k > z or (k == z and (j > y or (j == y and i >= x))))
}

spec fn Grid.is_done_before(
  self,
  view: Filtered,
  move: Move,
  best: Contact?,
  x: Int,
  y: Int,
  z: Int,
) -> Bool {
  opaque

  every cell: [Int; 3] {
    if is_rival(view, move, best, cell) { @is_left(view.tree.window, cell, x, y, z) }
  }
}

// The grid is in the window, and close enough to the box for its band.
spec fn Grid.is_inside(self, window: Window, move: Move) -> Bool {
  @is_laid_out() and every axis in 0..3 {
    home = (move.low[axis] >> unit_bits) - window.low[axis]
    home - 100
      <= field_of(@reach.low, axis)
      <= field_of(@reach.high, axis)
      <= min(home + 100, window.size[axis] - 1)
  }
}

proof fn grid_has_rivals(view: Filtered, search: Search, reach: Region, grid: Grid) {
  spec window = view.tree.window

  require search.has_bounds(),
    is_reach(window, search, reach),
    is_small(search.move()),
    window.keeps_blocks(reach, grid.reach),
    grid.is_laid_out()

  claim grid.is_inside(window, search.move())
  claim if window.is_tidy() {
    grid.is_done_before(view, search.move(), search.best(), 0, 0, 0)
  }

  prove every cell: [Int; 3] {
    if window.is_tidy() and is_rival(view, search.move(), search.best(), cell) {
      grid.is_left(window, cell, 0, 0, 0)
    }
  } by {
    prove every axis in 0..3 { 0 <= grid.count(window, cell, axis) < grid.counts[axis] }
  }
}

proof fn chunk_is_in_grid(world: Window, move: Move, grid: Grid, x: Int, y: Int, z: Int) {
  require grid.is_inside(world, move),
    0 <= x < grid.counts[0],
    0 <= y < grid.counts[1],
    0 <= z < grid.counts[2]

  spec spot = grid.spot(x, y, z)
  spec node = world.cell_for(spot)
  claim is_node(world, spot, node, 1) and is_near(move, node, 200)
  claim every axis in 0..3 {
    node[axis] == world.low[axis] + grid.field(axis, [x, y, z][axis])
  }

  prove every axis in 0..3 { 0 <= grid.field(axis, [x, y, z][axis]) < world.size[axis] }
}

proof fn chunk_is_done(
  view: Filtered,
  move: Move,
  earlier: Contact?,
  best: Contact?,
  grid: Grid,
  x: Int,
  y: Int,
  z: Int,
) {
  spec window = view.tree.window

  require grid.is_inside(window, move),
    0 <= x < grid.counts[0],
    0 <= y < grid.counts[1],
    0 <= z < grid.counts[2]
  require grid.is_done_before(view, move, earlier, x, y, z), is_no_worse(move, best, earlier)

  spec node = window.cell_for(grid.spot(x, y, z))

  require has_rivals(view, move, best, node, 1, 0, 0)

  claim grid.is_done_before(view, move, best, x + 1, y, z)

  chunk_is_in_grid(window, move, grid, x, y, z)
}

proof fn row_is_done(view: Filtered, move: Move, best: Contact?, grid: Grid, y: Int, z: Int) {
  require grid.is_done_before(view, move, best, grid.counts[0], y, z)
  claim grid.is_done_before(view, move, best, 0, y + 1, z)
}

proof fn layer_is_done(view: Filtered, move: Move, best: Contact?, grid: Grid, z: Int) {
  require grid.is_done_before(view, move, best, 0, grid.counts[1], z)
  claim grid.is_done_before(view, move, best, 0, 0, z + 1)
}

// `whole` is the search as it began, with the bounds of the whole move.
proof fn grid_is_done(view: Filtered, whole: Search, search: Search, grid: Grid) {
  spec (window, move) = (view.tree.window, search.move())

  require view.is_sound(), whole.move() == move, whole.is_bounded_by(whole.travel)
  require view.tree.is_all_in_window(whole.first_cell, whole.last_cell)
    or (window.covers(whole.first_cell) and window.covers(whole.last_cell))
  require if window.is_tidy() {
    grid.is_done_before(view, move, search.best(), 0, 0, grid.counts[2])
  }

  claim search.is_done(view)
}
