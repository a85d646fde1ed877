// Slow, obvious versions of the queries. They're written from README.md, and call none of the
// package's code.

import voxels { Block, Face, Hitbox, Point }

// The blocks, by their coordinates.
pub type Blocks = Map<[Int; 3], Block>

// A moment in a move: `gone` units of the way along an axis on which the whole move is `travel`.
// Both are negative if the move is falling.
pub data Time { axis: Int, gone: Int, travel: Int }

// Where a move is stopped. With no time, it began inside the block.
pub data Stop { cell: [Int; 3], time: Time? }

// Moving the whole path by a hair along an axis makes that axis's time (gone - hair) / travel. So
// each time has a main part, and then parts for the three hairs, from the largest down. `scale` has
// to be a multiple of the travel.
fn nudged(time: Time, scale: Int) -> (Int, Int, Int, Int) {
  unit = scale / time.travel
  var hairs = [0; 3]
  hairs[time.axis] = -unit
  (time.gone * unit, hairs[0], hairs[1], hairs[2])
}

pub fn is_earlier(a: Time, b: Time) -> Bool {
  scale = (a.travel * b.travel).abs()
  nudged(a, scale) < nudged(b, scale)
}

pub fn face_at(time: Time) -> Face {
  if time.travel > 0 {
    [Face.low_x, :low_y, :low_z][time.axis]
  } else {
    [Face.high_x, :high_y, :high_z][time.axis]
  }
}

// Walks through every cell from one point to another.
pub fn walk(blocks: Blocks, from: Point, to: Point) -> Stop? {
  start = [from.x, from.y, from.z]
  travel = [to.x - from.x, to.y - from.y, to.z - from.z]

  // On each axis, the walk starts behind any plane that the ray starts on.
  var cell = [0; 3], entered: Time? = none
  for axis in 0..3 {
    cell[axis] = (start[axis] - Int(travel[axis] > 0)).floor_div(1024)
  }

  loop {
    var next: Time? = none
    for axis in 0..3 {
      plane = (cell[axis] + Int(travel[axis] > 0)) * 1024
      time = Time { axis, gone: plane - start[axis], travel: travel[axis] }
      if time.gone.abs() >= time.travel.abs() { continue }
      if next is some(earliest) and is_earlier(earliest, time) { continue }
      next = time
    }

    // A cell that's left at the very start was never on the ray.
    if next?.gone != 0 and blocks.has(cell) { return Stop { cell, time: entered } }
    step = try next
    cell[step.axis] += step.travel.sign()
    entered = step
  }
}

// Asks every block when a box would start to overlap it, and takes the first.
pub fn sweep(blocks: Blocks, box: Hitbox, travel: [Int; 3]) -> Stop? {
  var first: Stop? = none
  for cell in blocks.keys().sorted() {
    stop = meeting(cell, box, travel) else continue
    time = stop.time else return stop
    if first?.time is some(earliest) and not is_earlier(time, earliest) { continue }
    first = stop
  }

  first
}

fn meeting(cell: [Int; 3], box: Hitbox, travel: [Int; 3]) -> Stop? {
  (low, high) = ([box.low.x, box.low.y, box.low.z], [box.high.x, box.high.y, box.high.z])
  var arrivals = List<Time>(), ends: List<Time> = [Time { axis: 0, gone: 1, travel: 1 }]
  for axis in 0..3 {
    // On this axis, they overlap while the box has gone more than `least` and less than `most`.
    (least, most) = (cell[axis] * 1024 - high[axis], (cell[axis] + 1) * 1024 - low[axis])
    if travel[axis] == 0 {
      if not least < 0 < most { return none }
      continue
    }

    (arrive, leave) = if travel[axis] > 0 { (least, most) } else { (most, least) }
    if leave * travel[axis] <= 0 { return none }
    if arrive * travel[axis] >= 0 {
      arrivals.push(Time { axis, gone: arrive, travel: travel[axis] })
    }

    ends.push(Time { axis, gone: leave, travel: travel[axis] })
  }

  arrivals.sort_with(is_earlier)
  time = arrivals.last() else return Stop { cell, time: none }
  if ends.any(end => (end.gone * time.travel).abs() <= (time.gone * end.travel).abs()) {
    return none
  }

  Stop { cell, time }
}

// Where a slide ends, and the faces that stopped it, in the order of `Face.all`.
pub data Slid { box: Hitbox, faces: List<Face>, is_stuck: Bool, stepped: Int = 0 }

// Sweeps again and again, each time without the part of the motion that was stopped.
pub fn slide(blocks: Blocks, start: Hitbox, travel: [Int; 3], step_height: Int = 0) -> Slid {
  var box = start, rest = travel, faces = List<Face>(), stepped = 0
  while sweep(blocks, box, rest) is some(stop) {
    time = stop.time else return Slid { box: start, faces: [], is_stuck: true }
    may_step = step_height > 0 and time.axis != 1 and travel[1] <= 0 and stepped == 0
    needed = if may_step { step(blocks, box, rest, time) } else { none }
    gone = rest.map(n => n * time.gone / time.travel)
    box = shifted(box, gone)
    for axis in 0..3 { rest[axis] -= gone[axis] }
    if needed is some(rise) and rise <= step_height {
      (box, stepped) = (shifted(box, [0, rise, 0]), rise)
      if travel[1] < 0 { faces.push(:high_y) }
      rest[1] = 0
    } else {
      rest[time.axis] = 0
      faces.push(face_at(time))
    }
  }

  Slid {
    box: shifted(box, rest),
    faces: Face.all.filter(face => faces.has(face)),
    is_stuck: false,
    stepped,
  }
}

// How far a box would have to step up, if it can, when its move is stopped at this time.
fn step(blocks: Blocks, start: Hitbox, travel: [Int; 3], time: Time) -> Int? {
  ledge_y = try met_at(blocks, start, travel, time).map(cell => cell[1]).max()
  gone = travel.map(n => n * time.gone / time.travel)
  box = shifted(start, gone)
  rise = (ledge_y + 1) * 1024 - box.low.y

  is_standing = sweep(blocks, box, [0, -1, 0]) is not none
  if not is_standing or box.high.y + rise > 524_288 * 1024 { return none }
  if sweep(blocks, box, [0, rise, 0]) is not none { return none }

  (risen, rest) = (shifted(box, [0, rise, 0]), [travel[0] - gone[0], 0, travel[2] - gone[2]])
  end = slide(blocks, risen, rest).box
  if end.low.axes()[time.axis] == box.low.axes()[time.axis] { return none }

  // Rounding may have taken the box off a column's corner, so that it now meets another face of it.
  next = sweep(blocks, risen, rest)?.time else return rise
  is_just_that_column = met_at(blocks, risen, rest, next).all(cell => {
    meeting([cell[0], ledge_y, cell[2]], start, travel)?.time == time
  })

  if is_just_that_column { none } else { rise }
}

fn met_at(blocks: Blocks, box: Hitbox, travel: [Int; 3], time: Time) -> List<[Int; 3]> {
  blocks.keys().filter(cell => meeting(cell, box, travel)?.time == time)
}

fn shifted(box: Hitbox, by: [Int]) -> Hitbox {
  Hitbox {
    low: Point { x: box.low.x + by[0], y: box.low.y + by[1], z: box.low.z + by[2] },
    high: Point { x: box.high.x + by[0], y: box.high.y + by[1], z: box.high.z + by[2] },
  }
}
