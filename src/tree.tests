import random
import ./filter { no_filter }
import ./filtered { Filtered }
import ./paint { bytes_in_use, bytes_needed, records_for, records_in_use }
import ./pool { capacity_for, room_in_use }
import ./short_slide
import ./space { Hitbox, Motion, cell_holding }
import ./window { expect_tidy }

// Opens the window around a cuboid, whether or not that's worth it, if the tree is tall enough. It
// has no headroom, so that queries often leave it.
pub fn force_window(edit tree: Tree, low: Cell, high: Cell) {
  if tree.root_level < 2 { return }
  tree.close_window()
  bounds = Bounds.around(low, high)
  tree.window.resize(bounds, bounds.high[1])
  tree.link_window()
  tree.find_clearing()
}

// The nodes that these cells need: one for each region that has any, at every size up to the first
// at which one region has them all.
fn nodes_needed(cells: [Cell]) -> Int {
  var count = 0, width = 4
  loop {
    regions = Set.of(cells.map(cell => cell.axes().map(n => (n + key_offset) / width)))
    count += regions.size
    if regions.size <= 1 { return count }
    width *= 4
  }
}

// The room that a node's descendants need, in nodes and in records for their paints.
fn room_needed(tree: Tree, node: Node, level: Int) -> (Int, Int) {
  if level == 0 { return (0, records_for(node.contents)) }
  is_in_window = node.contents < 0
  var nodes = if is_in_window { 0 } else { capacity_for(node.mask.count_ones()) }, records = 0
  for slot in 0..64 {
    if not node.has(slot) { continue }
    below = room_needed(tree, tree.child(node, slot), level - 1)
    nodes += below.0
    records += below.1
  }

  (nodes, records)
}

// The bytes that it takes to say which kind each of these blocks is.
fn paint_needed(model: Map<Cell, Block>) -> Int {
  var leaves = Map<(Int, Int, Int), List<Block>>()
  for cell, block in model {
    leaves.get_or_insert((cell.x >> 2, cell.y >> 2, cell.z >> 2), []).push(block)
  }

  leaves.values().sum(blocks => bytes_needed(blocks))
}

// Whether one cell comes before another in the tree's order. In the smallest region that has both,
// their slots are compared by z, then y, then x.
fn comes_before(a: Cell, b: Cell) -> Bool {
  var (mine, theirs) = (key_of(a), key_of(b))
  while 3.any_below(axis => mine[axis] / 4 != theirs[axis] / 4) {
    for axis in 0..3 {
      (mine[axis], theirs[axis]) = (mine[axis] / 4, theirs[axis] / 4)
    }
  }

  (mine[2], mine[1], mine[0]) < (theirs[2], theirs[1], theirs[0])
}

// A tree and a Map that are given the same edits.
type Twins { tree: Tree, model: Map<Cell, Block> }

fn Twins.new() -> Twins { Twins { tree: Tree.new(), model: Map() } }

fn Twins.set(edit self, cell: Cell, block: Block) {
  @tree.set(cell, block)
  @model[cell] = block
}

fn Twins.fill(edit self, low: Cell, high: Cell, block: Block) {
  @tree.fill(low, high, block)
  for cell in cells_between(low, high) { @model[cell] = block }
}

fn Twins.erase(edit self, cell: Cell) { expect @tree.erase(cell) == @model.swap_remove(cell) }

fn Twins.erase_cuboid(edit self, low: Cell, high: Cell) {
  for cell in cells_between(low, high) { @erase(cell) }
}

fn cells_between(low: Cell, high: Cell) -> List<Cell> {
  var cells = List<Cell>()
  for x in low.x..=high.x {
    for y in low.y..=high.y {
      for z in low.z..=high.z { cells.push(Cell(x, y, z)) }
    }
  }

  cells
}

fn expect_same(twins: Twins) {
  Twins { tree, model } = twins
  var visited = Map<Cell, Block>(), previous: Cell? = none
  tree.each((cell, block) => {
    visited[cell] = block
    if previous is some(earlier) { expect comes_before(earlier, cell) }
    previous = cell
  })

  expect visited == model and tree.block_count() == model.size
  expect model.all((cell, block) => tree.get(cell) == block)
  expect tree.node_count() == nodes_needed(model.keys())

  // A query that leaves the window stops there if this count is 0, or if it stays in the clearing.
  loose = model.keys().filter(cell => tree.window.spot_of(cell.axes()) is none)
  expect tree.loose_count == loose.size and not loose.any(cell => tree.clearing.has(cell.axes()))

  // A ray stops once it has passed these bounds, so they have to be just those of the blocks.
  var extent: Bounds? = none
  for cell in model.keys().filter(cell => tree.window.spot_of(cell.axes()) is not none) {
    extent = Bounds.around(cell, cell).joined(extent else Bounds.around(cell, cell))
  }

  expect tree.window.extent.bounds == (extent else Window.closed().bounds())

  // Whatever the tree can't reach has gone back to its pool.
  (nodes, records) = room_needed(tree, tree.root(), tree.root_level)
  expect room_in_use(tree.nodes) == nodes + 1 and records_in_use(tree.mixes) == records
  expect bytes_in_use(tree.mixes) == paint_needed(model)
  expect_tidy(tree.window)
}

// Erasing picks one of the cells that are solid, since a generated cell seldom is.
type Edit = set(Cell, Block) | erase(Cell) | erase_solid(u8)

test "it behaves like a Map, with just the nodes that it needs" (edits: List<Edit>) {
  var twins = Twins.new()
  for change in edits {
    match change {
      :set(cell, block) => {
        expect twins.tree.get(cell) == twins.model.get(cell)
        twins.set(cell, block)
      }
      :erase(cell) => twins.erase(cell)
      :erase_solid(pick) => if twins.model.size > 0 {
        cell = twins.model.keys()[Int(pick) % twins.model.size]
        twins.erase(cell)
      }
    }

    expect_same(twins)
  }
}

test "crowded nodes fill up and empty again, at any level" (seed: Int) {
  var rng = random.new(seed), twins = Twins.new(), cells = List<Cell>()
  spacing = 4.pow(rng.below(9))
  for n in 0..125 {
    cells.push(Cell((n % 5) * spacing, (n / 5 % 5) * spacing, -(n / 25) * spacing))
  }

  rng.shuffle(edit cells)
  for n, cell in cells {
    twins.set(cell, u16(n))
    if n % 31 == 0 { expect_same(twins) }
  }

  rng.shuffle(edit cells)
  for n, cell in cells {
    twins.erase(cell)
    expect twins.tree.get(cell) is none
    if n % 31 == 0 { expect_same(twins) }
  }
}

test "a fill sets just the cells of its cuboid" (seed: Int) {
  var rng = random.new(seed), twins = Twins.new()
  for _ in 0..6 {
    low = Cell(rng.between(-6, 2), rng.between(-6, 2), rng.between(26, 34))
    high = Cell(low.x + rng.below(6), low.y + rng.below(10), low.z + rng.below(3))
    block = u16(rng.below(6))
    twins.fill(low, high, block)
  }

  expect_same(twins)
}

test "a leaf takes just the room that its kinds need, as they come and go" (seed: Int) {
  var rng = random.new(seed), twins = Twins.new()

  // These make the tree tall enough for a window.
  for cell in [Cell(-99, 0, 0), Cell(99, 0, 0)] { twins.set(cell, 1) }
  if rng.chance(0.5) { force_window(edit twins.tree, Cell(0, 0, 0), Cell(0, 0, 0)) }
  kinds: [Block; 7] = [0, 65_535, 1, 64, 32_768, 7, 8]
  (kind_count, depth) = (rng.between(2, 7), rng.between(1, 4))
  for _ in 0..60 {
    low = Cell(rng.below(4), rng.below(depth), rng.below(depth))
    high = Cell(rng.between(low.x, 3), rng.between(low.y, depth - 1), rng.between(low.z, depth - 1))
    block = kinds[rng.below(kind_count)]
    match rng.below(8) {
      0 => twins.erase_cuboid(low, high)
      1 => twins.erase_cuboid(low, low)
      2 => twins.fill(low, high, block)
      else => twins.set(low, block)
    }

    expect_same(twins)
  }
}

test "edits match a Map wherever the window is, and as it grows, moves and closes" (seed: Int) {
  var rng = random.new(seed), twins = Twins.new()
  places = [0, 0, 24, -170, 5000, -world_radius + 8, world_radius - 30]
  for _ in 0..8 {
    near = places[rng.below(places.size)]
    low = Cell(near + rng.between(-8, 8), rng.between(-8, 8), near + rng.between(-8, 8))
    high = Cell(low.x + rng.below(20), low.y + rng.below(3), low.z + rng.below(12))
    tall = Cell(low.x + 1, low.y + rng.below(50), low.z + rng.below(2))
    block = u16(rng.below(7))
    match rng.below(7) {
      0 => force_window(edit twins.tree, low, high)
      1 => for cell in twins.model.keys() {
        if cell.x >= low.x { twins.erase(cell) }
      }
      2 => for cell in twins.model.keys().first_items(40) { twins.set(cell, u16(rng.below(7))) }
      3 => twins.fill(low, tall, block)
      else => twins.fill(low, high, block)
    }

    expect_same(twins)
  }

  for cell in twins.model.keys() { twins.erase(cell) }
  expect_same(twins)
  expect twins.tree.storage_bytes() == Tree.new().storage_bytes()
}

test "the window follows a landscape as it's built, even if the first blocks were far from it" {
  var tree = Tree.new()
  tree.fill(Cell(9000, 0, 0), Cell(9019, 0, 19), 1)
  expect tree.window.block_count == 400
  for z in 0..40 {
    for x in reverse 0..100 { tree.fill(Cell(x, 0, z), Cell(x, 10 + x / 4, z), 1) }
  }

  expect tree.loose_count == 400 and tree.window.spot_of([9000, 0, 0]) is none
}

test "the window goes to a land that was built before the old one was erased" {
  var twins = Twins.new()
  for near in [0, 20_000] {
    twins.fill(Cell(near, 0, near), Cell(near + 39, 1, near + 39), 1)
  }

  twins.erase_cuboid(Cell(0, 0, 0), Cell(39, 1, 39))
  expect twins.tree.loose_count == 0
  expect_same(twins)
}

test "scattered blocks aren't given a window" {
  var tree = Tree.new()
  for n in 0..1000 {
    tree.set(Cell(n % 10 * 16, n / 10 % 10 * 16, n / 100 * 16), 1)
  }

  expect not tree.window.is_open() and tree.storage_bytes() < 64 * 1000
}

test "building and erasing large regions in new places takes no more memory" {
  var tree = Tree.new(), sizes = List<Int>()
  tree.set(Cell(0, 0, 0), 1)
  for round in 1..=40 {
    x = round * 8192
    tree.fill(Cell(x, 0, 0), Cell(x + 19, 5, 4), 2)
    expect tree.loose_count == 1
    sizes.push(tree.storage_bytes())
    (copy tree).each((cell, block) => if block == 2 { _ = tree.erase(cell) })
  }

  expect sizes[39] == sizes[25]
}

// Sets or erases some cells that are too far from the origin to share a window with it.
fn edit_far_away(edit twins: Twins, edit rng: random.Rng) {
  near = [-world_radius, -70_000, 90_000][rng.below(3)]
  low = Cell(near + rng.below(20), near + rng.below(20), rng.below(20))
  high = Cell(low.x + rng.below(2) * rng.below(30), low.y + rng.below(2), low.z + rng.below(3))
  twins.fill(low, high, 1)
  if rng.chance(0.5) { twins.erase_cuboid(low, high) }
}

test "the window keeps its size and its blocks as it follows ground, whatever else is edited" (
  seed: Int,
) {
  var rng = random.new(seed), twins = Twins.new()
  way = [rng.between(-16, 16), rng.between(-16, 16), 16 * (2 * rng.below(2) - 1)]
  (turn, far_chance) = (rng.below(3), [0.0, 0.5, 1.0][rng.below(3)])
  var patches = Deque<(Cell, Cell)>()
  for step in 0..30 {
    low = Cell(step * way[turn], step * way[(turn + 1) % 3], step * way[(turn + 2) % 3])
    high = Cell(low.x + 9, low.y + 9, low.z + 9)
    twins.fill(low, high, u16(step))
    patches.push_back((low, high))
    if rng.chance(far_chance) { edit_far_away(edit twins, edit rng) }
    if patches.size > 2 and patches.pop_front() is some((first, last)) {
      twins.erase_cuboid(first, last)
    }

    if rng.chance(far_chance) { edit_far_away(edit twins, edit rng) }
    expect twins.tree.window.size.all(cells => cells <= 6 * 16)
  }

  expect_same(twins)
}

test "a window that's stretched over an empty gap takes at most 1.5 bytes for each block" {
  var tree = Tree.new(), widest = 0
  tree.fill(Cell(0, 0, 0), Cell(39, 9, 9), 1)
  for step in 0..400 {
    tree.set(Cell(16 * step, 10, 0), 1)
    expect 24 * tree.window.bounds().chunk_count() <= tree.block_count() * 3 / 2
    widest = max(widest, tree.window.size[0])
    _ = tree.erase(Cell(16 * step, 10, 0))
  }

  expect widest > 1000
}

test "blocks that are filled again don't stretch the window any further" {
  var tree = Tree.new()
  tree.fill(Cell(0, 0, 0), Cell(15, 15, 15), 1)
  tree.set(Cell(1900, 0, 0), 1)
  tree.fill(Cell(0, 0, 0), Cell(15, 15, 16), 1)
  expect 24 * tree.window.bounds().chunk_count() <= tree.block_count() * 3 / 2
}

test "a window that moves keeps the chunks that it still covers, and packs the others" {
  var twins = Twins.new()
  twins.fill(Cell(0, 0, 0), Cell(15, 17, 15), 1)
  twins.fill(Cell(3200, 0, 0), Cell(3200, 2, 20), 1)
  force_window(edit twins.tree, Cell(0, 0, 0), Cell(3200, 17, 20))
  (kept, packed) = each((Cell(0, 0, 0), 63), (Cell(3200, 0, 0), 4608))
  twins.tree.move_window(Bounds.around(kept, kept), twins.tree.block_count())
  expect twins.tree.loose_count == packed
  expect_same(twins)
}

test "full chunks share their masks, until a cell is erased" {
  var twins = Twins.new()
  twins.fill(Cell(0, -3, 0), Cell(31, 17, 15), 1)
  twins.fill(Cell(2, 1, 2), Cell(3, 9, 2), 2)
  twins.erase(Cell(2, 5, 2))
  expect_same(twins)
  twins.tree.set(Cell(2, 5, 2), 3)
  expect twins.tree.get(Cell(2, 5, 2)) == 3
  expect_tidy(twins.tree.window)
}

// Some blocks that are near each other, in patches that each have a chunk to themselves.
type Site { corner: [Int; 3], patches_across: Int, patch_count: Int = 0, cells: Set<Cell> = Set() }

fn Site.build(edit self, edit tree: Tree, edit rng: random.Rng) {
  n = @patch_count % 48
  @patch_count += 1
  low = Cell(
    @corner[0] + n % @patches_across * 16,
    @corner[1] + n / 24 * 16,
    @corner[2] + n % 24 / @patches_across * 16,
  )

  is_by_fill = rng.chance(0.7)
  if is_by_fill { tree.fill(low, Cell(low.x + 7, low.y + 1, low.z + 7), 1) }
  for k in 0..128 {
    cell = Cell(low.x + k % 8, low.y + k / 64, low.z + k / 8 % 8)
    if not is_by_fill { tree.set(cell, 2) }
    @cells.add(cell)
  }
}

// Erases in any order, and may leave a few blocks or many.
fn Site.erase(edit self, edit tree: Tree, edit rng: random.Rng) {
  var cells = @cells.keys()
  if rng.chance(0.5) { cells.reverse() }
  if rng.chance(0.3) { rng.shuffle(edit cells) }
  left = [0, 0, 1, 20, cells.size / 10, cells.size / 2][rng.below(6)]
  for cell in cells.first_items(max(cells.size - left, 0)) {
    expect tree.erase(cell) is not none
    _ = @cells.swap_remove(cell)
  }
}

// A player who stands or jumps on this block needn't go down from the tree's root to move or look.
fn expect_fast_on(tree: Tree, block: Cell) {
  for jump in [0, 10] {
    feet = block.center().moved(Motion { y: 512 + 1024 * jump })
    player = Hitbox { low: feet, high: feet.moved(Motion { x: 256, y: 1792, z: 256 }) }
    view = Filtered { tree, filter: no_filter }
    expect short_slide.slide(view, player, Motion { y: -256 }) is not none
    expect tree.window.spot_of(cell_holding(player.high)) is not none
  }
}

// If a site is built up and has nearly all of the blocks, the window has all of that site.
fn expect_window_on_main_site(tree: Tree, sites: [Site]) {
  for site in sites {
    cells = site.cells
    if cells.size < 256 or 8 * cells.size < 7 * tree.block_count() { continue }
    var (low, high) = ([world_radius; 3], [-world_radius; 3])
    for cell in cells {
      for axis, n in cell.axes() {
        (low[axis], high[axis]) = (min(low[axis], n >> 4), max(high[axis], n >> 4))
      }
    }

    chunk_count = (high[0] - low[0] + 1) * (high[1] - low[1] + 1) * (high[2] - low[2] + 1)
    if chunk_count > 1 and cells.size >= 64 * chunk_count {
      expect cells.count(cell => tree.window.spot_of(cell.axes()) is none) == 0
      expect_fast_on(tree, cells.keys().max_by(cell => cell.y) else panic("it has blocks"))
    }
  }
}

test "an area with nearly all of the blocks is in the window, whatever came before" (seed: Int) {
  var rng = random.new(seed), tree = Tree.new()

  // A window can be stretched over some of these gaps, and part of the way over others.
  corners = [[0, 0, 0], [480, 0, 0], [0, 0, -1280], [4000, 0, 4000], [-world_radius, 9600, 48]]
  var sites = corners.map(corner => Site { corner, patches_across: [2, 3, 6, 12][rng.below(4)] })
  for edit site in sites { site.corner[1] += rng.below(15) }
  for _ in 0..12 {
    at = rng.below(sites.size)
    match rng.below(6) {
      0 => sites[at].erase(edit tree, edit rng)
      1 => {
        var stray = copy sites[at].corner
        stray[rng.between(1, 2)] -= rng.between(20, 900)
        tree.set(Cell(stray[0], stray[1], stray[2]), 3)
      }
      kind => {
        for _ in 0..rng.between(1, 30) { sites[at].build(edit tree, edit rng) }
        if kind > 3 {
          for other in 0..sites.size {
            if other != at { sites[other].erase(edit tree, edit rng) }
          }
        }
      }
    }

    expect_window_on_main_site(tree, sites)
  }

  expect_tidy(tree.window)
}

// Single blocks that lead from the origin to a cell, with no wide gap between them.
fn stepping_stones(to: Cell, edit rng: random.Rng) -> List<Cell> {
  count = max(to.x.abs(), to.z.abs()) / rng.between(100, 250) + 1
  List.filled_by(count, n => Cell(to.x * n / count, 0, to.z * n / count))
}

test "outposts are in the window once they're joined to home, in any order" (seed: Int) {
  var rng = random.new(seed), tree = Tree.new(), stones = List<Cell>()
  var cuboids = List.filled_by(8, n => (Cell(16 * n, 0, 0), Cell(16 * n + 15, 15, 95)))
  for _ in 0..rng.between(1, 3) {
    (along, across) = ([-400, 500, 900][rng.below(3)], rng.below(400))
    low = if rng.chance(0.8) { Cell(along, 0, across) } else { Cell(across, 0, along) }
    for x in low.x..low.x + 48 by 16 {
      cuboids.push((Cell(x, 0, low.z), Cell(x + 15, 3, low.z + 15)))
    }

    stones.append(stepping_stones(low, edit rng))
  }

  rng.shuffle(edit cuboids)
  rng.shuffle(edit stones)
  var whole = Bounds.around(Cell(0, 0, 0), Cell(0, 0, 0))
  for (low, high) in cuboids {
    tree.fill(low, high, 1)
    whole = whole.joined(Bounds.around(low, high))
    if rng.chance(0.3) { tree.set(Cell(low.x, rng.between(300, 900), low.z), 3) }
  }

  for stone in stones { tree.set(stone, 2) }
  if tree.block_count() < 64 * whole.chunk_count() { return }
  expect tree.window.bounds().holds(whole)
  for (_, high) in cuboids { expect_fast_on(tree, high) }
}

test "ground is fast to walk on at any height, as it's raised and as it moves along" (seed: Int) {
  var rng = random.new(seed), tree = Tree.new(), back = 0
  bottom = [-world_radius, -70, 0, world_radius - 200][rng.below(4)] + rng.below(16)
  var top = bottom + rng.below(3)
  tree.fill(Cell(0, bottom, 0), Cell(31, top, 15), 1)
  for _ in 0..20 {
    match rng.below(3) {
      0 => {
        top += 1
        for n in 0..512 { tree.set(Cell(back + n / 16, top, n % 16), 2) }
      }
      1 => {
        top += rng.below(9)
        tree.fill(Cell(back, bottom, 0), Cell(back + 31, top, 15), 1)
      }
      else => {
        tree.fill(Cell(back + 32, bottom, 0), Cell(back + 47, top, 15), 1)
        for n in 0..256 * (top - bottom + 1) {
          _ = tree.erase(Cell(back + n % 16, bottom + n / 256, n / 16 % 16))
        }

        back += 16
      }
    }

    expect_fast_on(tree, Cell(back + rng.below(32), top, rng.below(16)))
  }
}

test "a stray block that has stretched the window gives way when the land needs the room" {
  var tree = Tree.new()
  tree.fill(Cell(0, 0, 0), Cell(63, 3, 63), 1)
  for n in 1..=each(0, 30) { tree.set(Cell(0, 0, 64 + 16 * n), 2) }
  stray = Cell(each(200, 1900), 0, 0)
  tree.set(stray, 3)
  for y in 1..=3 {
    tree.fill(Cell(0, 16 * y, 0), Cell(15, 16 * y, 15), 1)
    expect tree.window.bounds().has([0, 0, 0]) and tree.window.bounds().has([63, 16 * y, 63])
  }

  expect tree.get(stray) == 3
}

test "moving ground stays in the window, however far behind a block is left" {
  var tree = Tree.new()
  tree.set(Cell(-1, 0, 0), 2)
  for step in 0..120 {
    tree.fill(Cell(16 * step, 0, 0), Cell(16 * step + 15, 0, 15), 1)
    if step < 12 { continue }
    for n in 0..256 { _ = tree.erase(Cell(16 * (step - 12) + n % 16, 0, n / 16)) }
    expect tree.loose_count <= 1
  }

  expect tree.loose_count == 1
}

test "going back and forth between two lands of any sizes moves the window at most once" (
  seed: Int,
) {
  var rng = random.new(seed), tree = Tree.new(), moves = 0
  for near in [0, 20_000] {
    tree.fill(Cell(near, 0, near), Cell(near + 19, 0, near + rng.between(6, 40)), 1)
  }

  count = [1, 1, 8][rng.below(3)]
  for turn in 0..200 {
    (near, before) = (turn % 2 * 20_000, tree.window.bounds())
    tree.fill(Cell(near, 1, near), Cell(near + count - 1, 1, near), 1)
    for n in 0..count { _ = tree.erase(Cell(near + n, 1, near)) }
    moves += Int(tree.window.bounds() != before)
  }

  expect moves <= 1
}

test "only the blocks that are still there hold the clearing in" (seed: Int) {
  var rng = random.new(seed), tree = Tree.new(), strays = List<Cell>()
  tree.fill(Cell(0, 0, 0), Cell(47, 7, 47), 1)
  for _ in 0..40 {
    if strays.is_empty() or rng.chance(0.6) {
      axes = List.filled_by(3, _ => rng.between(-3, 3) * [100, 700, 9000][rng.below(3)] - 1)
      strays.push(Cell(axes[0], axes[1], axes[2]))
      tree.set(Cell(axes[0], axes[1], axes[2]), 2)
    } else {
      _ = tree.erase(strays.swap_remove(rng.below(strays.size)))
    }

    loose = strays.filter(cell => tree.get(cell) == 2 and not tree.window.bounds().has(cell.axes()))
    if loose.is_empty() { continue }
    expect not loose.any(cell => tree.clearing.has(cell.axes()))
    chunks = loose.map(cell => Bounds.around(cell, cell))
    for axis in 0..3 {
      (low, high) = (tree.clearing.low[axis], tree.clearing.high[axis])
      expect low == -world_radius or chunks.any(chunk => chunk.high[axis] == low)
      expect high == world_radius or chunks.any(chunk => chunk.low[axis] == high)
    }
  }
}

test "a search to widen the clearing gives up beside a wide land, and doesn't start again" {
  var tree = Tree.new()
  tree.fill(Cell(0, 0, 0), Cell(63, 15, 63), 1)
  tree.fill(Cell(90_000, 0, 0), Cell(90_000, 0, 9999), 1)
  for _ in 0..3 {
    tree.set(Cell(48_000, 0, 0), 2)
    _ = tree.erase(Cell(48_000, 0, 0))
    expect tree.clearing == Bounds { ..whole_world, high: [47_984, world_radius, world_radius] }
  }
}
