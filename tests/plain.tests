// Slow, obvious versions of the queries. They're written from README.md, and call none of the
// package's code.

import voxels { Block, Cell, Face, Point }

// The blocks, by their coordinates.
pub type Blocks = Map<[Int; 3], Block>

// A moment in a move: `gone` units of the way along an axis on which the whole move is `travel`.
// Both are negative if the move is falling.
pub data Time { axis: Int, gone: Int, travel: Int }

// Where a move is stopped. With no time, it began inside the block.
pub data Stop { cell: [Int; 3], time: Time? }

// Moving the whole path by a hair along an axis makes that axis's time (gone - hair) / travel. So
// each time has a main part, and then parts for the three hairs, from the largest down. `scale` has
// to be a multiple of the travel.
fn nudged(time: Time, scale: Int) -> (Int, Int, Int, Int) {
  unit = scale / time.travel
  var hairs = [0; 3]
  hairs[time.axis] = -unit
  (time.gone * unit, hairs[0], hairs[1], hairs[2])
}

pub fn is_earlier(a: Time, b: Time) -> Bool {
  scale = (a.travel * b.travel).abs()
  nudged(a, scale) < nudged(b, scale)
}

pub fn face_at(time: Time) -> Face {
  if time.travel > 0 {
    [Face.low_x, :low_y, :low_z][time.axis]
  } else {
    [Face.high_x, :high_y, :high_z][time.axis]
  }
}

// Walks through every cell from one point to another.
pub fn walk(blocks: Blocks, from: Point, to: Point) -> Stop? {
  start = [from.x, from.y, from.z]
  travel = [to.x - from.x, to.y - from.y, to.z - from.z]

  // On each axis, the walk starts behind any plane that the ray starts on.
  var cell = [0; 3], entered: Time? = none
  for axis in 0..3 {
    cell[axis] = (start[axis] - Int(travel[axis] > 0)).floor_div(1024)
  }

  loop {
    var next: Time? = none
    for axis in 0..3 {
      plane = (cell[axis] + Int(travel[axis] > 0)) * 1024
      time = Time { axis, gone: plane - start[axis], travel: travel[axis] }
      if time.gone.abs() >= time.travel.abs() { continue }
      if next is some(earliest) and is_earlier(earliest, time) { continue }
      next = time
    }

    // A cell that's left at the very start was never on the ray.
    if next?.gone != 0 and blocks.has(cell) { return Stop { cell, time: entered } }
    step = try next
    cell[step.axis] += step.travel.sign()
    entered = step
  }
}
