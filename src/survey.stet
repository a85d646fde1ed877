// Searches the tree for its chunks, whether they're in the window or not.

part of tree

// Every chunk in the world, with its count of blocks.
fn Tree.tallies(self) -> List<Tally> { @tallies_of(@chunks_in(whole_world)) }

fn Tree.tallies_of(self, chunks: [(Size, Cell)]) -> List<Tally> {
  chunks.map(((at, corner)) => {
    chunk = @followed(@nodes.items[at])
    var block_count = 0, rest = chunk.mask
    while rest != 0 {
      block_count += @child(chunk, rest.trailing_zeros()).mask.count_ones()
      rest &= rest - 1
    }

    Tally { corner, block_count }
  })
}

// The index and the lowest cell of each chunk that's within some bounds.
fn Tree.chunks_in(self, bounds: Bounds, except: Bounds? = none) -> List<(Size, Cell)> {
  var found = List<(Size, Cell)>()
  @explore(@trunk(), branch => {
    part = branch.part_in(bounds) else return false
    if except is some(skipped) and skipped.holds(part) { return false }
    if branch.is_chunk() { found.push((branch.at, cell_of(branch.corner))) }
    true
  })

  found
}

// A node's index, its lowest cell and its level.
data Branch { at: Size, corner: Key, level: Level }

fn Tree.trunk(self) -> Branch { Branch { at: 0, corner: @corner, level: @root_level } }

fn Branch.is_chunk(self) -> Bool { @level <= 1 }

inline fn Branch.part_in(self, bounds: Bounds) -> Bounds? {
  var part = bounds
  for axis in 0..3 {
    low = @corner[axis] - key_offset
    high = low + node_width(@level)
    if low >= bounds.high[axis] or high <= bounds.low[axis] { return none }
    (part.low[axis], part.high[axis]) = (max(low, bounds.low[axis]), min(high, bounds.high[axis]))
  }

  part
}

// Goes down the tree as far as its chunks, into each node for which `visit` returns true.
fn Tree.explore(self, branch: Branch, visit: fn(Branch) -> Bool) {
  decreases branch.level

  if not visit(branch) or branch.is_chunk() { return }
  node = @nodes.items[branch.at]
  var rest = node.mask
  while rest != 0 {
    slot: Slot = rest.trailing_zeros()
    rest &= rest - 1
    corner = slot_corner(branch.corner, branch.level, slot)
    @explore(Branch { at: node.index_of(slot), corner, level: branch.level - 1 }, visit)
  }
}
