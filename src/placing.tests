// Where the window goes, and how much room it takes. `Twins` and its checks are in tree.tests.

import random
import ./filter { no_filter }
import ./filtered { Filtered }
import ./short_slide
import ./space { Hitbox, Motion, cell_holding }
import ./window { expect_tidy }

test "the window follows a landscape as it's built, even if the first blocks were far from it" {
  var tree = Tree.new()
  tree.fill(Cell(9000, 0, 0), Cell(9019, 0, 19), 1)
  expect tree.window.block_count == 400
  for z in 0..40 {
    for x in reverse 0..100 { tree.fill(Cell(x, 0, z), Cell(x, 10 + x / 4, z), 1) }
  }

  expect tree.loose_count == 400 and tree.window.spot_of([9000, 0, 0]) is none
}

test "the window goes to a land that was built before the old one was erased" {
  var twins = Twins.new()
  for near in [0, 20_000] {
    twins.fill(Cell(near, 0, near), Cell(near + 39, 1, near + 39), 1)
  }

  twins.erase_cuboid(Cell(0, 0, 0), Cell(39, 1, 39))
  expect twins.tree.loose_count == 0
  expect_same(twins)
}

test "scattered blocks aren't given a window" {
  var tree = Tree.new()
  for n in 0..1000 {
    tree.set(Cell(n % 10 * 16, n / 10 % 10 * 16, n / 100 * 16), 1)
  }

  expect not tree.window.is_open() and tree.storage_bytes() < 64 * 1000
}

test "building and erasing large regions in new places takes no more memory" {
  var tree = Tree.new(), sizes = List<Int>()
  tree.set(Cell(0, 0, 0), 1)
  for round in 1..=40 {
    x = round * 8192
    tree.fill(Cell(x, 0, 0), Cell(x + 19, 5, 4), 2)
    expect tree.loose_count == 1
    sizes.push(tree.storage_bytes())
    (copy tree).each((cell, block) => if block == 2 { _ = tree.erase(cell) })
  }

  expect sizes[39] == sizes[25]
}

// Sets or erases some cells that are too far from the origin to share a window with it.
fn edit_far_away(edit twins: Twins, edit rng: random.Rng) {
  near = [-world_radius, -70_000, 90_000][rng.below(3)]
  low = Cell(near + rng.below(20), near + rng.below(20), rng.below(20))
  high = Cell(low.x + rng.below(2) * rng.below(30), low.y + rng.below(2), low.z + rng.below(3))
  twins.fill(low, high, 1)
  if rng.chance(0.5) { twins.erase_cuboid(low, high) }
}

test "the window keeps its size and its blocks as it follows ground, whatever else is edited" (
  seed: Int,
) {
  var rng = random.new(seed), twins = Twins.new()
  way = [rng.between(-16, 16), rng.between(-16, 16), 16 * (2 * rng.below(2) - 1)]
  (turn, far_chance) = (rng.below(3), [0.0, 0.5, 1.0][rng.below(3)])
  var patches = Deque<(Cell, Cell)>()
  for step in 0..30 {
    low = Cell(step * way[turn], step * way[(turn + 1) % 3], step * way[(turn + 2) % 3])
    high = Cell(low.x + 9, low.y + 9, low.z + 9)
    twins.fill(low, high, u16(step))
    patches.push_back((low, high))
    if rng.chance(far_chance) { edit_far_away(edit twins, edit rng) }
    if patches.size > 2 and patches.pop_front() is some((first, last)) {
      twins.erase_cuboid(first, last)
    }

    if rng.chance(far_chance) { edit_far_away(edit twins, edit rng) }
    expect twins.tree.window.size.all(cells => cells <= 6 * 16)
  }

  expect_same(twins)
}

test "a window that's stretched over an empty gap takes at most 1.5 bytes for each block" {
  var tree = Tree.new(), widest = 0
  tree.fill(Cell(0, 0, 0), Cell(39, 9, 9), 1)
  for step in 0..400 {
    tree.set(Cell(16 * step, 10, 0), 1)
    expect 24 * tree.window.bounds().chunk_count() <= tree.block_count() * 3 / 2
    widest = max(widest, tree.window.size[0])
    _ = tree.erase(Cell(16 * step, 10, 0))
  }

  expect widest > 1000
}

test "blocks that are filled again don't stretch the window any further" {
  var tree = Tree.new()
  tree.fill(Cell(0, 0, 0), Cell(15, 15, 15), 1)
  tree.set(Cell(1900, 0, 0), 1)
  tree.fill(Cell(0, 0, 0), Cell(15, 15, 16), 1)
  expect 24 * tree.window.bounds().chunk_count() <= tree.block_count() * 3 / 2
}

test "a window that moves keeps the chunks that it still covers, and packs the others" {
  var twins = Twins.new()
  twins.fill(Cell(0, 0, 0), Cell(15, 17, 15), 1)
  twins.fill(Cell(3200, 0, 0), Cell(3200, 2, 20), 1)
  force_window(edit twins.tree, Cell(0, 0, 0), Cell(3200, 17, 20))
  (kept, packed) = each((Cell(0, 0, 0), 63), (Cell(3200, 0, 0), 4608))
  twins.tree.move_window(Bounds.around(kept, kept), twins.tree.block_count())
  expect twins.tree.loose_count == packed
  expect_same(twins)
}

// Some blocks that are near each other, in patches that each have a chunk to themselves.
type Site { corner: [Int; 3], patches_across: Int, patch_count: Int = 0, cells: Set<Cell> = Set() }

fn Site.build(edit self, edit tree: Tree, edit rng: random.Rng) {
  n = @patch_count % 48
  @patch_count += 1
  low = Cell(
    @corner[0] + n % @patches_across * 16,
    @corner[1] + n / 24 * 16,
    @corner[2] + n % 24 / @patches_across * 16,
  )

  is_by_fill = rng.chance(0.7)
  if is_by_fill { tree.fill(low, Cell(low.x + 7, low.y + 1, low.z + 7), 1) }
  for k in 0..128 {
    cell = Cell(low.x + k % 8, low.y + k / 64, low.z + k / 8 % 8)
    if not is_by_fill { tree.set(cell, 2) }
    @cells.add(cell)
  }
}

// Erases in any order, and may leave a few blocks or many.
fn Site.erase(edit self, edit tree: Tree, edit rng: random.Rng) {
  var cells = @cells.keys()
  if rng.chance(0.5) { cells.reverse() }
  if rng.chance(0.3) { rng.shuffle(edit cells) }
  left = [0, 0, 1, 20, cells.size / 10, cells.size / 2][rng.below(6)]
  for cell in cells.first_items(max(cells.size - left, 0)) {
    expect tree.erase(cell) is not none
    _ = @cells.swap_remove(cell)
  }
}

// A player who stands or jumps on this block needn't go down from the tree's root to move or look.
fn expect_fast_on(tree: Tree, block: Cell) {
  for jump in [0, 10] {
    feet = block.center().moved(Motion { y: 512 + 1024 * jump })
    player = Hitbox { low: feet, high: feet.moved(Motion { x: 256, y: 1792, z: 256 }) }
    view = Filtered { tree, filter: no_filter }
    expect short_slide.slide(view, player, Motion { y: -256 }) is not none
    expect tree.window.spot_of(cell_holding(player.high)) is not none
  }
}

// If a site is built up and has nearly all of the blocks, the window has all of that site.
fn expect_window_on_main_site(tree: Tree, sites: [Site]) {
  for site in sites {
    cells = site.cells
    if cells.size < 256 or 8 * cells.size < 7 * tree.block_count() { continue }
    var (low, high) = ([world_radius; 3], [-world_radius; 3])
    for cell in cells {
      for axis, n in cell.axes() {
        (low[axis], high[axis]) = (min(low[axis], n >> 4), max(high[axis], n >> 4))
      }
    }

    chunk_count = (high[0] - low[0] + 1) * (high[1] - low[1] + 1) * (high[2] - low[2] + 1)
    if chunk_count > 1 and cells.size >= 64 * chunk_count {
      expect cells.count(cell => tree.window.spot_of(cell.axes()) is none) == 0
      expect_fast_on(tree, cells.keys().max_by(cell => cell.y) else panic("it has blocks"))
    }
  }
}

test "an area with nearly all of the blocks is in the window, whatever came before" (seed: Int) {
  var rng = random.new(seed), tree = Tree.new()

  // A window can be stretched over some of these gaps, and part of the way over others.
  corners = [[0, 0, 0], [480, 0, 0], [0, 0, -1280], [4000, 0, 4000], [-world_radius, 9600, 48]]
  var sites = corners.map(corner => Site { corner, patches_across: [2, 3, 6, 12][rng.below(4)] })
  for edit site in sites { site.corner[1] += rng.below(15) }
  for _ in 0..12 {
    at = rng.below(sites.size)
    match rng.below(6) {
      0 => sites[at].erase(edit tree, edit rng)
      1 => {
        var stray = copy sites[at].corner
        stray[rng.between(1, 2)] -= rng.between(20, 900)
        tree.set(Cell(stray[0], stray[1], stray[2]), 3)
      }
      kind => {
        for _ in 0..rng.between(1, 30) { sites[at].build(edit tree, edit rng) }
        if kind > 3 {
          for other in 0..sites.size {
            if other != at { sites[other].erase(edit tree, edit rng) }
          }
        }
      }
    }

    expect_window_on_main_site(tree, sites)
  }

  expect_tidy(tree.window)
}

// Single blocks that lead from the origin to a cell, with no wide gap between them.
fn stepping_stones(to: Cell, edit rng: random.Rng) -> List<Cell> {
  count = max(to.x.abs(), to.z.abs()) / rng.between(100, 250) + 1
  List.filled_by(count, n => Cell(to.x * n / count, 0, to.z * n / count))
}

test "outposts are in the window once they're joined to home, in any order" (seed: Int) {
  var rng = random.new(seed), tree = Tree.new(), stones = List<Cell>()
  var cuboids = List.filled_by(8, n => (Cell(16 * n, 0, 0), Cell(16 * n + 15, 15, 95)))
  for _ in 0..rng.between(1, 3) {
    (along, across) = ([-400, 500, 900][rng.below(3)], rng.below(400))
    low = if rng.chance(0.8) { Cell(along, 0, across) } else { Cell(across, 0, along) }
    for x in low.x..low.x + 48 by 16 {
      cuboids.push((Cell(x, 0, low.z), Cell(x + 15, 3, low.z + 15)))
    }

    stones.append(stepping_stones(low, edit rng))
  }

  rng.shuffle(edit cuboids)
  rng.shuffle(edit stones)
  var whole = Bounds.around(Cell(0, 0, 0), Cell(0, 0, 0))
  for (low, high) in cuboids {
    tree.fill(low, high, 1)
    whole = whole.joined(Bounds.around(low, high))
    if rng.chance(0.3) { tree.set(Cell(low.x, rng.between(300, 900), low.z), 3) }
  }

  for stone in stones { tree.set(stone, 2) }
  if tree.block_count() < 64 * whole.chunk_count() { return }
  expect tree.window.bounds().holds(whole)
  for (_, high) in cuboids { expect_fast_on(tree, high) }
}

test "ground is fast to walk on at any height, as it's raised and as it moves along" (seed: Int) {
  var rng = random.new(seed), tree = Tree.new(), back = 0
  bottom = [-world_radius, -70, 0, world_radius - 200][rng.below(4)] + rng.below(16)
  var top = bottom + rng.below(3)
  tree.fill(Cell(0, bottom, 0), Cell(31, top, 15), 1)
  for _ in 0..20 {
    match rng.below(3) {
      0 => {
        top += 1
        for n in 0..512 { tree.set(Cell(back + n / 16, top, n % 16), 2) }
      }
      1 => {
        top += rng.below(9)
        tree.fill(Cell(back, bottom, 0), Cell(back + 31, top, 15), 1)
      }
      else => {
        tree.fill(Cell(back + 32, bottom, 0), Cell(back + 47, top, 15), 1)
        for n in 0..256 * (top - bottom + 1) {
          _ = tree.erase(Cell(back + n % 16, bottom + n / 256, n / 16 % 16))
        }

        back += 16
      }
    }

    expect_fast_on(tree, Cell(back + rng.below(32), top, rng.below(16)))
  }
}

test "a stray block that has stretched the window gives way when the land needs the room" {
  var tree = Tree.new()
  tree.fill(Cell(0, 0, 0), Cell(63, 3, 63), 1)
  for n in 1..=each(0, 30) { tree.set(Cell(0, 0, 64 + 16 * n), 2) }
  stray = Cell(each(200, 1900), 0, 0)
  tree.set(stray, 3)
  for y in 1..=3 {
    tree.fill(Cell(0, 16 * y, 0), Cell(15, 16 * y, 15), 1)
    expect tree.window.bounds().has([0, 0, 0]) and tree.window.bounds().has([63, 16 * y, 63])
  }

  expect tree.get(stray) == 3
}

test "moving ground stays in the window, however far behind a block is left" {
  var tree = Tree.new()
  tree.set(Cell(-1, 0, 0), 2)
  for step in 0..120 {
    tree.fill(Cell(16 * step, 0, 0), Cell(16 * step + 15, 0, 15), 1)
    if step < 12 { continue }
    for n in 0..256 { _ = tree.erase(Cell(16 * (step - 12) + n % 16, 0, n / 16)) }
    expect tree.loose_count <= 1
  }

  expect tree.loose_count == 1
}

test "going back and forth between two lands of any sizes moves the window at most once" (
  seed: Int,
) {
  var rng = random.new(seed), tree = Tree.new(), moves = 0
  for near in [0, 20_000] {
    tree.fill(Cell(near, 0, near), Cell(near + 19, 0, near + rng.between(6, 40)), 1)
  }

  count = [1, 1, 8][rng.below(3)]
  for turn in 0..200 {
    (near, before) = (turn % 2 * 20_000, tree.window.bounds())
    tree.fill(Cell(near, 1, near), Cell(near + count - 1, 1, near), 1)
    for n in 0..count { _ = tree.erase(Cell(near + n, 1, near)) }
    moves += Int(tree.window.bounds() != before)
  }

  expect moves <= 1
}
