// Sweeps a small box through the window. It visits chunks, leaves and cells from near to far, but
// only those that masks put near the box's path, and before the nearest block that it has found.

part of sweep

// A larger box is near most of the slots that it could reach, and a longer move is better off
// skipping empty space in the tree.
const widest_box = 4 * block_size
const longest_move = 80 * block_size

// Returns false, and does nothing, if the sweep has to be left to the tree.
inline fn Search.visit_window(edit self, tree: Tree, box: Hitbox) -> Bool {
  window = tree.window
  size = travel_between(box.low, box.high)
  if not 3.all_below(axis => size[axis] <= widest_box and @travel[axis].abs() <= longest_move) {
    return false
  }

  start = window.spot_of(cell_holding(box.low)) else return false
  if tree.loose_count > 0
      and (window.spot_of(@first_cell) is none or window.spot_of(@last_cell) is none) {
    return false
  }

  band = Band(box.low, [size[0], size[1], size[2]], @travel, start)
  var reach = Region {
    low: window.spot_nearest(@first_cell),
    high: window.spot_nearest(@last_cell),
  }

  var corner = [u64(0); 3], steps = [u64(0); 3], counts = [0; 3]
  for axis in 0..3 {
    (low, high) = (field_of(reach.low, axis) >> 4, field_of(reach.high, axis) >> 4)
    corner[axis] = u64(if @travel[axis] < 0 { high } else { low }) <<% (field_bits * axis + 4)
    steps[axis] = u64.wrap((@travel[axis] >> 63) | 1) <<% (field_bits * axis + 4)
    counts[axis] = high - low + 1
  }

  flip = flip_for(@travel)
  var layer = corner[0] | corner[1] | corner[2]
  for _ in 0..counts[2] {
    var row = layer
    for _ in 0..counts[1] {
      var at = row
      for _ in 0..counts[0] {
        chunk = window.chunk_at(at)
        var leaves = chunk.mask & band.slots(at, 1) & reach.slots(at, 1)
        if leaves != 0 { leaves = flipped(leaves, flip) }
        while leaves != 0 {
          leaf: Slot = leaves.trailing_zeros() ^ flip
          leaves &= leaves - 1
          inner = at + 4 * spot_of_slot(leaf)
          window.prefetch_paint(chunk, inner)
          cells = window.mask(chunk.masks, inner) & band.slots(inner, 0) & reach.slots(inner, 0)
          if cells != 0 and @visit_cells(tree, inner, cells, edit reach) {
            leaves &= flipped(reach.slots(at, 1), flip)
          }
        }

        at +%= steps[0]
      }

      row +%= steps[1]
    }

    layer +%= steps[2]
  }

  true
}

// Returns true if one of these cells of a leaf is the nearest so far, and then shortens `reach`.
simd fn Search.visit_cells(
  edit self,
  tree: Tree,
  corner: Spot,
  cells: u64,
  edit reach: Region,
) -> Bool {
  window = tree.window
  flip = flip_for(@travel)
  var rest = flipped(cells, flip), is_nearer = false
  while rest != 0 {
    spot = corner + spot_of_slot(rest.trailing_zeros() ^ flip)
    rest &= rest - 1
    contact = @contact(window.cell_at(spot).axes(), 1) else continue
    if @nearest is some((nearest, _)) and not contact.is_before(nearest, @travel) { continue }
    @nearest = (contact, window.block(tree.mixes, spot))
    is_nearer = true

    // The extra unit takes in the blocks that the box touches at that moment, which may tie.
    var travel: Travel = if contact.crossing is some(crossing) {
      crossing.gone(@travel)
    } else {
      [0; 3]
    }

    for axis in 0..3 { travel[axis] += @travel[axis].sign() }
    @bound_cells(travel)
    reach = Region { low: window.spot_nearest(@first_cell), high: window.spot_nearest(@last_cell) }
    rest &= flipped(reach.slots(corner, 0), flip)
  }

  is_nearer
}
