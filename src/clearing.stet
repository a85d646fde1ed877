// Keeps up the clearing, which is a cuboid with no loose block in it. A query that stays in there
// needn't look outside the window. A clearing that's smaller than it could be only costs time.

part of tree

// An erase looks at about this many nodes to widen the clearing, or else leaves that to a review.
const most_visits_to_widen = 500

// Widens the clearing again, as far as the chunks outside the window allow.
fn Tree.find_clearing(edit self) {
  @clearing = whole_world
  for (_, corner) in @chunks_in(whole_world) {
    if not @window.bounds().has(corner.axes()) { @narrow_clearing(corner) }
  }
}

// Leaves a cell's chunk out of the clearing.
fn Tree.narrow_clearing(edit self, cell: Cell) {
  if @clearing.has(cell.axes()) {
    @clearing = @clearing.without(Bounds.around(cell, cell), @window.bounds())
  }
}

// Called when a cell's chunk is gone from outside the window. Moves back each side of the clearing
// that it was holding in.
fn Tree.widen_clearing(edit self, cell: Cell) {
  if @loose_count == 0 or not @window.is_open() { return }
  gone = Bounds.around(cell, cell)
  near = gone.expanded(chunk_width)
  var wider = @clearing, narrower = @clearing, visits = 0
  for axis in 0..3 {
    if @clearing.low[axis] == gone.high[axis] {
      (wider.low[axis], narrower.low[axis]) = (-world_radius, near.high[axis])
    }

    if @clearing.high[axis] == gone.low[axis] {
      (wider.high[axis], narrower.high[axis]) = (world_radius, near.low[axis])
    }
  }

  @explore(@trunk(), branch => {
    visits += 1
    part = branch.part_in(wider) else return false
    if @clearing.holds(part) or @window.bounds().holds(part) { return false }
    if branch.is_chunk() { wider = wider.without(part, @clearing) }
    visits <= most_visits_to_widen
  })

  // If it gives up, the side backs away, so that more edits at that place don't repeat the search.
  @clearing = if visits <= most_visits_to_widen { wider } else { narrower }
}
