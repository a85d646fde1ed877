import ./src/tree { force_window }

// Opens the window around a cuboid, though the world has too few blocks to be given one.
pub fn open_window(edit world: World, low: Cell, high: Cell) {
  force_window(edit world.tree, low, high)
}
