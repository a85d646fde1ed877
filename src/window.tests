// Checks that each chunk's mask matches its leaves, and that the empty ones have given up their
// rows.
pub fn expect_tidy(window: Window) {
  var rows = 0, full_rows = 0, blocks = 0
  for chunk in window.chunks {
    if chunk.mask == 0 {
      expect chunk == Chunk {}
      continue
    }

    rows += 1
    full_rows += Int(chunk.full == u64.max_value())
    for slot in 0..64 {
      mask = window.mask(chunk.masks, 4 * spot_of_slot(slot))
      expect (mask != 0) == ((chunk.mask & bit(slot)) != 0)
      expect (mask == u64.max_value()) == ((chunk.full & bit(slot)) != 0)
      blocks += mask.count_ones()
    }
  }

  expect blocks == window.block_count and rows == window.paints.size - window.vacant_paints.size
  if window.is_open() {
    expect window.masks[empty_row] == [0; 64]
    expect window.masks[full_row] == [u64.max_value(); 64]
    expect rows - full_rows + 2 == window.masks.size - window.vacant_masks.size
  }
}

test "each chunk has its own index, even in the largest windows" {
  counts = each([1, 1, 1], [65_536, 32, 1], [1, 32, 65_536], [2, 65_536, 16], [128, 128, 128])
  low: [Plane; 3] = [-world_radius; 3]
  var window = Window.closed()
  window.resize(
    Bounds {
      low,
      high: [low[0] + 16 * counts[0], low[1] + 16 * counts[1], low[2] + 16 * counts[2]],
    },
    low[1] + 16,
  )

  for corner in 0..8 {
    at = [0, 1, 2].map(axis => ((corner >> axis) & 1) * (16 * counts[axis] - 1))
    cell = Cell(low[0] + at[0], low[1] + at[1], low[2] + at[2])
    spot = window.spot_of(cell.axes()) else panic("it's a corner")
    expect window.cell_at(spot) == cell
    expect window.index_of(spot) == (at[0] / 16 * counts[1] + at[1] / 16) * counts[2] + at[2] / 16
  }
}
