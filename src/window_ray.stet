// Casts the rays that start in the window, and leaves any others to the walk through the tree.

import ./course { Course, first_cell }
import ./crossing { Hit, entry, hit_at, travel_between }
import ./ray
import ./space { Point, block_size }
import ./tree { Tree }
import ./window { Spot, Window }

// A ray that's shorter than this on every axis just looks at each of its cells.
const short_ray = 8 * block_size

pub simd fn cast(tree: Tree, from: Point, to: Point) -> Hit? {
  travel = travel_between(from, to)
  first = tree.window.spot_of(first_cell(from, to)) else return ray.cast(tree, from, to)
  last = tree.window.spot_of(first_cell(to, from)) else return ray.cast(tree, from, to)
  if (travel[0].abs() | travel[1].abs() | travel[2].abs()) >= short_ray {
    return ray.cast(tree, from, to)
  }

  spot = try walk_cells(tree.window, Course(from, travel, first, 0), last)
  cell = tree.window.cell_at(spot)
  cube = [cell.x * block_size, cell.y * block_size, cell.z * block_size]
  stop = entry(from.axes(), from.axes(), travel, cube, block_size)
  hit_at(from, travel, stop, cell, tree.window.block(tree.mixes, spot))
}

inline fn walk_cells(window: Window, start: Course, last: Spot) -> Spot? {
  var course = start
  loop {
    if window.is_solid(course.spot) { return course.spot }
    if course.spot == last { return none }
    course.step()
  }
}
