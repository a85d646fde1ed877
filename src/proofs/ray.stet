// Why a walk through the tree stops at the first block. Cells are mirrored here, as in a Walk.

part of ray

spec fn is_first_found(view: Filtered, ray: Ray, answer: (Key, Node)?) -> Bool {
  (found, _) = answer else return is_unblocked(view, ray)
  corner = view.tree.corner
  is_within(found, [0; 3], node_width(view.tree.root_level)) and is_first_held(view, ray, [
    corner[0] + found[0] - key_offset,
    corner[1] + found[1] - key_offset,
    corner[2] + found[2] - key_offset,
  ])
}

// The tree holds this cell, which is on the ray, and none that's before it.
spec fn is_first_held(view: Filtered, ray: Ray, first: [Int; 3]) -> Bool {
  ray.meets(first, 1) and view.holds_cell(first) and every cell: [Int; 3] {
    if ray.meets(cell, 1) and view.has_block(cell) { ray.is_no_later(first, cell) }
  }
}

spec fn is_mirrored(
  ray: Ray,
  corner: Key,
  width: Int,
  axis: Axis,
  start: Int,
  speed: Int,
  mirror: Int,
  last: Int,
) -> Bool {
  offset = ray.from.axes()[axis] + (key_offset - corner[axis]) * block_size
  start == (if ray.travel[axis] < 0 { width * block_size - offset } else { offset })
    and speed == speed_of(ray.travel, axis)
    and mirror == (if ray.travel[axis] < 0 { width - 1 } else { 0 })
    and last == min((start + max(speed - 1, 0)) >> unit_bits, width - 1)
    and 4 <= width <= 1 << 22
    and -(1 << 34) <= start <= 1 << 34
}

spec fn Walk.is_in(self, tree: Tree) -> Bool {
  @corner == tree.corner and @root_level == tree.root_level
}

spec fn Walk.is_in_root(self, cell: [Int; 3]) -> Bool {
  is_within(cell, [0; 3], node_width(@root_level))
}

spec fn Walk.key(self, cell: [Int; 3]) -> Key {
  require @is_in_root(cell)

  [@key_along(cell[0], 0), @key_along(cell[1], 1), @key_along(cell[2], 2)]
}

spec fn Walk.key_along(self, n: Int, axis: Axis) -> Int {
  @corner[axis] + if @ray.travel[axis] < 0 { node_width(@root_level) - 1 - n } else { n }
}

spec fn Walk.gap(self, axis: Axis, plane: Int) -> Int { plane * block_size - @start[axis] }

// Whether plane p on axis a is crossed before plane q on axis b.
spec fn Walk.is_before(self, a: Axis, p: Int, b: Axis, q: Int) -> Bool {
  opaque

  crosses_first(@ray.travel, a, @gap(a, p), b, @gap(b, q))
}

spec fn Walk.is_moving(self, axis: Axis) -> Bool { @ray.travel[axis] != 0 }

// The ray's line passes through the cell, after the ray starts.
spec fn Walk.is_abreast(self, cell: [Int; 3]) -> Bool {
  every a in 0..3 {
    cell[a] >= @start[a] >> unit_bits
      and (@is_moving(a) or cell[a] == @start[a] >> unit_bits)
      and every b in 0..3 {
        if a != b and @is_moving(a) and @is_moving(b) { @is_before(a, cell[a], b, cell[b] + 1) }
      }
  }
}

spec fn Walk.is_on_ray(self, cell: [Int; 3]) -> Bool {
  @is_abreast(cell) and is_no_later(cell, @last)
}

spec fn is_no_later(cell: [Int; 3], other: [Int; 3]) -> Bool {
  cell[0] <= other[0] and cell[1] <= other[1] and cell[2] <= other[2]
}

spec fn Walk.is_block(self, view: Filtered, cell: [Int; 3]) -> Bool {
  @is_in_root(cell) and @is_on_ray(cell) and view.holds(@key(cell))
}

spec fn Walk.is_clear_up_to(self, view: Filtered, first: [Int; 3]) -> Bool {
  every cell: [Int; 3] {
    if @is_block(view, cell) { is_no_later(first, cell) }
  }
}

// No block on the ray is in the same slot as this cell, at this level.
spec fn Walk.is_clear_around(self, view: Filtered, inside: [Int; 3], level: Int) -> Bool {
  require 0 <= level <= max_levels

  every cell: [Int; 3] {
    if @is_block(view, cell) { coarse(cell, level) != coarse(inside, level) }
  }
}

// A cell's coordinates, counted in the slots of one level.
spec fn coarse(cell: [Int; 3], level: Int) -> [Int; 3] {
  require 0 <= level <= max_levels

  [cell[0] >> (2 * level), cell[1] >> (2 * level), cell[2] >> (2 * level)]
}

spec fn plane_after(slot: Int, level: Level) -> Int { (slot + 1) << (2 * level) }

// The plane at which a cell's node ends.
spec fn node_end(cell: [Int; 3], level: Level, axis: Axis) -> Int {
  plane_after((cell[axis] >> (2 * level)) | 3, level)
}

spec fn Walk.is_path(
  self,
  tree: Tree,
  path: [Node; max_levels],
  cell: [Int; 3],
  lowest: Level,
) -> Bool {
  @is_in_root(cell)
    and every level in lowest..@root_level + 1 { path[level] == tree.node_at(@key(cell), level) }
}

// The order of crossings

proof fn order_holds(walk: Walk, a: Axis, p: Int, b: Axis, q: Int, c: Axis, r: Int) {
  require walk.is_moving(a), walk.is_moving(b), walk.is_moving(c)
  require walk.is_before(a, p, b, q) or (a == b and p <= q),
    walk.is_before(b, q, c, r) or (b == c and q <= r)
  require a != b or b != c
  claim walk.is_before(a, p, c, r) and (a != c or p < r)
}

// If a plane is crossed before one that a cell is beyond, the cell is beyond that too.
proof fn is_beyond(walk: Walk, cell: [Int; 3], a: Axis, p: Int, b: Axis, q: Int) {
  require walk.is_abreast(cell), a != b, walk.is_moving(a), walk.is_moving(b)
  require walk.is_before(a, p, b, q), cell[b] >= q
  claim cell[a] >= p

  order_holds(walk, a, p, b, cell[b], a, cell[a] + 1)
}

proof fn start_is_abreast(walk: Walk, cell: [Int; 3]) {
  require every axis in 0..3 { cell[axis] == walk.start[axis] >> unit_bits }
  claim walk.is_abreast(cell)
}

// Leaps

// Where the ray is on another axis, just after it has gone this far along one.
spec fn Walk.is_landing(self, n: Int, other: Axis, axis: Axis, distance: Int) -> Bool {
  @start[other] >> unit_bits <= n <= (@start[other] + @speed[other]) >> unit_bits
    and if other == axis {
      n == (@start[axis] + distance) >> unit_bits
    } else if not @is_moving(other) {
      true
    } else {
      crosses_first(@ray.travel, other, @gap(other, n), axis, distance)
        and crosses_first(@ray.travel, axis, distance, other, @gap(other, n + 1))
    }
}

proof fn division_lands(walk: Walk, other: Axis, axis: Axis, distance: Int, gone: Int) {
  require 0 < distance < walk.speed[axis]
  require gone == (distance * walk.speed[other] - walk.loses_tie[axis][other]) / walk.speed[axis]
  claim 0 <= gone <= walk.speed[other]
  claim walk.is_landing((walk.start[other] + gone) >> unit_bits, other, axis, distance)
}

spec fn Walk.is_entered_at(self, cell: [Int; 3], axis: Axis, plane: Int) -> Bool {
  cell[axis] == plane and @is_moving(axis) and every other in 0..3 {
    if other != axis and @is_moving(other) {
      @is_before(other, cell[other], axis, plane)
        and @is_before(axis, plane, other, cell[other] + 1)
    }
  }
}

proof fn leap_lands(walk: Walk, axis: Axis, plane: Int, cell: [Int; 3]) {
  require 0 < walk.gap(axis, plane) < walk.speed[axis]
  require every other in 0..3 {
    walk.is_landing(cell[other], other, axis, walk.gap(axis, plane))
  }

  claim walk.is_abreast(cell) and walk.is_entered_at(cell, axis, plane)
  claim every later: [Int; 3] {
    if walk.is_abreast(later) and later[axis] >= plane { is_no_later(cell, later) }
  }

  prove every later: [Int; 3] {
    if walk.is_abreast(later) and later[axis] >= plane { is_no_later(cell, later) }
  } by {
    prove every other in 0..3 { cell[other] <= later[other] } by {
      if other != axis and walk.is_moving(other) {
        is_beyond(walk, later, other, cell[other], axis, plane)
      }
    }
  }
}

proof fn leap_goes_forward(walk: Walk, before: [Int; 3], cell: [Int; 3], axis: Axis, plane: Int) {
  require walk.is_abreast(before), walk.is_abreast(cell), cell[axis] == plane, before[axis] < plane
  claim is_no_later(before, cell)

  prove every other in 0..3 { before[other] <= cell[other] } by {
    if other != axis and walk.is_moving(other) {
      is_beyond(walk, cell, other, before[other], axis, before[axis] + 1)
    }
  }
}

// Scans

spec fn Walk.is_lag(self, lag: Int, at: [Int; 3], level: Level, a: Axis, b: Axis) -> Bool {
  opaque

  exact =
    @gap(a, plane_after(at[a], level)) * @speed[b] - @gap(b, plane_after(at[b], level)) * @speed[a]
  lag == (exact - @loses_tie[a][b]) >> (2 * level + unit_bits)
}

proof fn next_plane_is_near(walk: Walk, cell: [Int; 3], axis: Axis, level: Level) {
  require walk.is_in_root(cell), walk.is_on_ray(cell)

  spec slot = cell[axis] >> (2 * level)
  claim 0 < walk.gap(axis, plane_after(slot, level)) <= 3 << 30
  claim (slot + 1) << (2 * level + unit_bits) == plane_after(slot, level) * block_size
}

// A cell is in the slot where a scan began, or in an empty one of its node.
spec fn Walk.is_passed(
  self,
  view: Filtered,
  start: [Int; 3],
  node: Node,
  level: Level,
  cell: [Int; 3],
) -> Bool {
  coarse(cell, level + 1) == coarse(start, level + 1)
    and (coarse(cell, level) == coarse(start, level)
      or not view.is_filled(node, level, slot_of(cell, level) ^ flip_for(@ray.travel)))
}

// A scan has come to slot `at`, and every cell on the way is passed, those in that slot too.
spec fn Walk.has_passed(
  self,
  view: Filtered,
  start: [Int; 3],
  node: Node,
  level: Level,
  at: [Int; 3],
) -> Bool {
  opaque

  @is_in_root(start)
    and @is_on_ray(start)
    and is_in_scan(start, level, at)
    and (every cell: [Int; 3] {
      if coarse(cell, level) == at { @is_passed(view, start, node, level, cell) }
    })
    and every cell: [Int; 3] {
      if @is_abreast(cell) and is_no_later(start, cell) {
        is_no_later(at, coarse(cell, level)) or @is_passed(view, start, node, level, cell)
      }
    }
}

spec fn is_in_scan(start: [Int; 3], level: Level, at: [Int; 3]) -> Bool {
  every axis in 0..3 {
    0 <= coarse(start, level)[axis] <= at[axis] <= coarse(start, level)[axis] | 3 < 1 << 22
  }
}

spec fn place_of(start: [Int; 3], level: Level, at: [Int; 3]) -> Int {
  first = coarse(start, level)
  (at[0] - (first[0] & ~3)) * step_x
    + (at[1] - (first[1] & ~3)) * step_y
    + (at[2] - (first[2] & ~3)) * step_z
}

// Every cell on the way to the plane where a scan stopped is passed, and the plane is crossed no
// later than the ray leaves the node.
spec fn Walk.is_scanned(
  self,
  view: Filtered,
  start: [Int; 3],
  node: Node,
  level: Level,
  axis: Axis,
  plane: Int,
) -> Bool {
  opaque

  start[axis] < plane <= node_end(start, level, axis)
    and ((plane & (node_width(level) - 1)) != 0) == (plane < node_end(start, level, axis))
    and (every other in 0..3 {
      if other != axis and @is_moving(other) {
        @is_moving(axis) and @is_before(axis, plane, other, node_end(start, level, other))
      }
    })
    and every cell: [Int; 3] {
      if @is_abreast(cell) and is_no_later(start, cell) {
        cell[axis] >= plane or @is_passed(view, start, node, level, cell)
      }
    }
}

proof fn coarser(cell: [Int; 3], level: Level) {
  claim every axis in 0..3 {
    coarse(cell, level + 1)[axis] == coarse(cell, level)[axis] >> 2
  }
}

proof fn coarse_keeps_order(cell: [Int; 3], later: [Int; 3], level: Level) {
  require is_no_later(cell, later)
  claim is_no_later(coarse(cell, level), coarse(later, level))
}

proof fn scan_starts(view: Filtered, walk: Walk, start: [Int; 3], node: Node, level: Level) {
  require walk.is_in_root(start), walk.is_on_ray(start)
  claim walk.has_passed(view, start, node, level, coarse(start, level))
  claim slot_of(walk.mirror, 0) == flip_for(walk.ray.travel)
    and is_in_scan(start, level, coarse(start, level))

  prove is_in_scan(start, level, coarse(start, level))

  coarser(start, level)
  prove every cell: [Int; 3] {
    if coarse(cell, level) == coarse(start, level) {
      walk.is_passed(view, start, node, level, cell)
    }
  } by {
    coarser(cell, level)
  }

  prove every cell: [Int; 3] {
    if is_no_later(start, cell) { is_no_later(coarse(start, level), coarse(cell, level)) }
  }
}

spec fn Walk.is_exit(self, at: [Int; 3], level: Level, exit: Axis) -> Bool {
  every other in 0..3 {
    if other != exit and @is_moving(other) {
      @is_moving(exit)
        and @is_before(exit, plane_after(at[exit], level), other, plane_after(at[other], level))
    }
  }
}

// A lag's sign is the rule for ties.
proof fn sign_follows_the_rule(
  walk: Walk,
  start: [Int; 3],
  lag: Int,
  at: [Int; 3],
  level: Level,
  a: Axis,
  b: Axis,
) {
  require a < b,
    walk.is_lag(lag, at, level, a, b),
    is_in_scan(start, level, at),
    walk.is_in_root(start),
    walk.is_on_ray(start)

  spec (p, q) = (plane_after(at[a], level), plane_after(at[b], level))
  claim (lag < 0) == (walk.is_moving(a) and (not walk.is_moving(b) or walk.is_before(a, p, b, q)))
  claim if walk.is_moving(a) and walk.is_moving(b) {
    walk.is_before(a, p, b, q) != walk.is_before(b, q, a, p)
  }

  claim -(1 << 56) <= lag <= 1 << 56

  prove every axis in 0..3 { 0 < walk.gap(axis, plane_after(at[axis], level)) <= 1 << 33 } by {
    next_plane_is_near(walk, start, axis, level)
  }

  prove 0 < walk.gap(a, p) <= 1 << 33 and 0 < walk.gap(b, q) <= 1 << 33
}

spec fn Scan.exit(self) -> Axis {
  if @xy < 0 and @xz < 0 { 0 } else if @xy >= 0 and @yz < 0 { 1 } else { 2 }
}

spec fn Choice.stands_for(self, axis: Axis) -> Bool {
  @on_x == -Int(axis == 0) and @on_y == -Int(axis == 1) and @on_z == -Int(axis == 2)
}

spec fn Scan.is_small(self) -> Bool {
  most = 1 << 56
  -most <= @xy <= most and -most <= @xz <= most and -most <= @yz <= most and 0 <= @place <= most
}

spec fn Scan.is_after(self, before: Scan, speed: [Speed; 3]) -> Bool {
  changes = (@xy - before.xy, @xz - before.xz, @yz - before.yz, @place - before.place)
  if before.exit() == 0 {
    changes == (speed[1], speed[2], 0, step_x)
  } else if before.exit() == 1 {
    changes == (-speed[0], 0, speed[2], step_y)
  } else {
    changes == (0, -speed[0], -speed[1], step_z)
  }
}

spec fn Walk.is_at(self, scan: Scan, start: [Int; 3], level: Level, at: [Int; 3]) -> Bool {
  @is_lag(scan.xy, at, level, 0, 1)
    and @is_lag(scan.xz, at, level, 0, 2)
    and @is_lag(scan.yz, at, level, 1, 2)
    and scan.place == place_of(start, level, at)
}

proof fn scan_stays_exact(
  walk: Walk,
  before: Scan,
  scan: Scan,
  start: [Int; 3],
  level: Level,
  at: [Int; 3],
  next: [Int; 3],
) {
  spec exit = before.exit()

  require walk.is_at(before, start, level, at),
    scan.is_after(before, walk.speed),
    is_step(at, next, exit)

  claim walk.is_at(scan, start, level, next)

  lag_steps(walk, before.xy, at, next, level, 0, 1, exit)
  lag_steps(walk, before.xz, at, next, level, 0, 2, exit)
  lag_steps(walk, before.yz, at, next, level, 1, 2, exit)
}

proof fn lags_give_exit(walk: Walk, start: [Int; 3], level: Level, at: [Int; 3], scan: Scan) {
  require walk.is_in_root(start),
    walk.is_on_ray(start),
    is_in_scan(start, level, at),
    walk.is_at(scan, start, level, at)
  claim walk.is_exit(at, level, scan.exit()) and scan.is_small()

  spec (xy, xz, yz, exit) = (scan.xy, scan.xz, scan.yz, scan.exit())
  sign_follows_the_rule(walk, start, xy, at, level, 0, 1)
  sign_follows_the_rule(walk, start, xz, at, level, 0, 2)
  sign_follows_the_rule(walk, start, yz, at, level, 1, 2)
}

spec fn is_step(at: [Int; 3], next: [Int; 3], exit: Axis) -> Bool {
  every axis in 0..3 { next[axis] == at[axis] + Int(axis == exit) }
}

proof fn lag_steps(
  walk: Walk,
  lag: Int,
  at: [Int; 3],
  next: [Int; 3],
  level: Level,
  a: Axis,
  b: Axis,
  exit: Axis,
) {
  require a < b, walk.is_lag(lag, at, level, a, b), is_step(at, next, exit)
  claim walk.is_lag(
    lag + if exit == a { walk.speed[b] } else if exit == b { -walk.speed[a] } else { 0 },
    next,
    level,
    a,
    b,
  )

  unfold walk.is_lag(
    lag + if exit == a { walk.speed[b] } else if exit == b { -walk.speed[a] } else { 0 },
    next,
    level,
    a,
    b,
  )
  prove next[a] == at[a] + Int(a == exit) and next[b] == at[b] + Int(b == exit)
}

// The slot that a scan's place stands for, while it's in the node.
spec fn slot_at(at: [Int; 3]) -> Slot { (at[0] & 3) + 4 * (at[1] & 3) + 16 * (at[2] & 3) }

proof fn place_steps(start: [Int; 3], level: Level, at: [Int; 3], next: [Int; 3], exit: Axis) {
  require is_in_scan(start, level, at), is_step(at, next, exit)

  spec place = place_of(start, level, next)
  spec first = coarse(start, level)
  claim 0 <= place < 1 << 20 and ((place & outside_node) == 0) == is_in_scan(start, level, next)
  claim if (place & outside_node) == 0 { place & 63 == slot_at(next) }
  claim (first[exit] & ~3) + ((place >> (8 + 4 * exit)) & 7) == next[exit]
  claim 0 <= next[exit] << (2 * level) <= 1 << 43

  spec (x, y, z) = (next[0] - (first[0] & ~3), next[1] - (first[1] & ~3), next[2] - (first[2] & ~3))
  prove every axis in 0..3 { first[axis] | 3 == (first[axis] & ~3) + 3 }
  digits_unpack(x, y, z)
  prove 0 <= next[exit] << (2 * level) <= 1 << 43 by { cases level }
}

proof fn digits_unpack(x: Int, y: Int, z: Int) {
  require 0 <= x <= 4, 0 <= y <= 4, 0 <= z <= 4

  spec place = x * step_x + y * step_y + z * step_z
  claim ((place & outside_node) == 0) == (x < 4 and y < 4 and z < 4) by bits
  claim if x < 4 and y < 4 and z < 4 { place & 63 == x + 4 * y + 16 * z } by bits
  claim (place >> 8) & 7 == x and (place >> 12) & 7 == y and (place >> 16) & 7 == z by bits
}

proof fn scan_steps(
  view: Filtered,
  walk: Walk,
  start: [Int; 3],
  node: Node,
  level: Level,
  at: [Int; 3],
  next: [Int; 3],
  exit: Axis,
) {
  require walk.has_passed(view, start, node, level, at),
    walk.is_exit(at, level, exit),
    is_step(at, next, exit)

  spec plane = plane_after(at[exit], level)
  claim walk.is_scanned(view, start, node, level, exit, next[exit] << (2 * level))
  claim if is_in_scan(start, level, next)
      and not view.is_filled(node, level, slot_at(next) ^ flip_for(walk.ray.travel)) {
    walk.has_passed(view, start, node, level, next)
  }

  prove every cell: [Int; 3] {
    if walk.is_abreast(cell)
        and is_no_later(start, cell)
        and not walk.is_passed(view, start, node, level, cell) {
      cell[exit] >= plane and is_no_later(next, coarse(cell, level))
    }
  } by {
    exit_is_crossed(walk, start, level, at, exit, cell)
  }

  plane_is_in_node(start, level, at, exit)
  prove every other in 0..3 {
    if other != exit and walk.is_moving(other) {
      walk.is_moving(exit) and walk.is_before(exit, plane, other, node_end(start, level, other))
    }
  } by {
    order_holds(
      walk,
      exit,
      plane,
      other,
      plane_after(at[other], level),
      other,
      node_end(start, level, other),
    )
  }

  if is_in_scan(start, level, next)
      and not view.is_filled(node, level, slot_at(next) ^ flip_for(walk.ray.travel)) {
    prove every cell: [Int; 3] {
      if coarse(cell, level) == next { walk.is_passed(view, start, node, level, cell) }
    } by {
      coarser(cell, level)
      coarser(start, level)
      prove every axis in 0..3 {
        coarse(cell, level + 1)[axis] == coarse(start, level + 1)[axis]
      }
    }
  }
}

proof fn exit_is_crossed(
  walk: Walk,
  start: [Int; 3],
  level: Level,
  at: [Int; 3],
  exit: Axis,
  cell: [Int; 3],
) {
  require walk.is_exit(at, level, exit),
    is_in_scan(start, level, at),
    walk.is_abreast(start),
    walk.is_abreast(cell)
  require is_no_later(at, coarse(cell, level)), coarse(cell, level) != at
  claim cell[exit] >= plane_after(at[exit], level) and coarse(cell, level)[exit] > at[exit]

  spec slots = coarse(cell, level)
  spec moved: Axis = if slots[0] != at[0] { 0 } else if slots[1] != at[1] { 1 } else { 2 }
  prove cell[moved] >> (2 * level) > at[moved] >= start[moved] >> (2 * level)
  if moved != exit {
    is_beyond(walk, cell, exit, plane_after(at[exit], level), moved, plane_after(at[moved], level))
  }
}

proof fn plane_is_in_node(start: [Int; 3], level: Level, at: [Int; 3], axis: Axis) {
  require is_in_scan(start, level, at)

  spec plane = plane_after(at[axis], level)
  claim start[axis] < plane <= node_end(start, level, axis)
  claim ((plane & (node_width(level) - 1)) != 0) == (plane < node_end(start, level, axis))

  spec first = start[axis] >> (2 * level)
  prove 0 <= first <= at[axis] <= first | 3 < 1 << 22
}

// The tree

proof fn mirroring_keeps_slots(walk: Walk, n: Int, axis: Axis, level: Level) {
  require 0 <= n < node_width(walk.root_level), level <= walk.root_level

  spec key = walk.key_along(n, axis)
  claim n ^ walk.mirror[axis] == key - walk.corner[axis]
  claim digit_at(key, level) == digit_at(key - walk.corner[axis], level)
  claim digit_at(key, level)
    == if walk.ray.travel[axis] < 0 { 3 - digit_at(n, level) } else { digit_at(n, level) }

  spec width = node_width(walk.root_level)
  prove walk.corner[axis] % width == 0 and 0 <= walk.corner[axis] < 1 << 22
  mirrored_digits(walk.corner[axis], walk.root_level, n, level)
}

proof fn mirrored_digits(corner: Int, root_level: Level, n: Int, level: Level) {
  spec width = node_width(root_level)

  require 0 <= corner < 1 << 22, corner % width == 0, 0 <= n < width, level <= root_level

  spec back = width - 1 - n
  claim n ^ (width - 1) == back
  claim digit_at(corner + n, level) == digit_at(n, level)
    and digit_at(corner + back, level) == digit_at(back, level)
    and digit_at(back, level) == 3 - digit_at(n, level)
  claim (corner + n) >> (2 * level + 2) == (corner >> (2 * level + 2)) + (n >> (2 * level + 2))
  claim (corner + back) >> (2 * level + 2)
    == ((corner + width) >> (2 * level + 2)) - 1 - (n >> (2 * level + 2))

  prove corner % node_width(level) == 0 and width % node_width(level) == 0
}

proof fn slots_mirror(walk: Walk, cell: [Int; 3]) {
  require walk.is_in_root(cell)

  spec (real, key) = (walk.real_cell(cell), walk.key(cell))
  claim every axis in 0..3 { real[axis] == key[axis] - walk.corner[axis] } by {
    mirroring_keeps_slots(walk, cell[axis], axis, 0)
  }

  claim every level in 0..walk.root_level + 1 {
    slot_of(real, level) == slot_of(key, level) == slot_of(cell, level) ^ flip_for(walk.ray.travel)
  } by {
    slot_mirrors(walk, cell, level)
  }
}

proof fn slot_mirrors(walk: Walk, cell: [Int; 3], level: Level) {
  require walk.is_in_root(cell), level <= walk.root_level

  spec (real, key) = (walk.real_cell(cell), walk.key(cell))
  claim slot_of(real, level)
    == slot_of(key, level)
    == slot_of(cell, level) ^ flip_for(walk.ray.travel)

  mirroring_keeps_slots(walk, cell[0], 0, level)
  mirroring_keeps_slots(walk, cell[1], 1, level)
  mirroring_keeps_slots(walk, cell[2], 2, level)
  tree.slot_has_digits(real, level)
  tree.slot_has_digits(key, level)
  tree.slot_has_digits(cell, level)
  masks.flip_mirrors_digits(walk.ray.travel, slot_of(cell, level))
  digits_decide(slot_of(real, level), slot_of(key, level))
  digits_decide(slot_of(cell, level) ^ flip_for(walk.ray.travel), slot_of(key, level))
}

proof fn nodes_mirror(walk: Walk, cell: [Int; 3], other: [Int; 3], level: Level) {
  require walk.is_in_root(cell), walk.is_in_root(other), level <= walk.root_level
  require coarse(cell, level + 1) == coarse(other, level + 1)
  claim share_node(walk.key(cell), walk.key(other), level)

  prove every axis in 0..3 {
    walk.key_along(cell[axis], axis) >> (2 * level + 2)
      == walk.key_along(other[axis], axis) >> (2 * level + 2)
  } by {
    mirrored_digits(walk.corner[axis], walk.root_level, cell[axis], level)
    mirrored_digits(walk.corner[axis], walk.root_level, other[axis], level)
  }
}

// A block that's in a cell's node has its slot there.
proof fn block_has_slot(
  view: Filtered,
  walk: Walk,
  inside: [Int; 3],
  cell: [Int; 3],
  level: Level,
) {
  spec world = view.tree

  require walk.is_in(view.tree),
    walk.is_in_root(inside),
    walk.is_block(view, cell),
    level <= walk.root_level
  require coarse(cell, level + 1) == coarse(inside, level + 1)

  claim view.is_filled(
    world.node_at(walk.key(inside), level),
    level,
    slot_of(cell, level) ^ flip_for(walk.ray.travel),
  )

  nodes_mirror(walk, cell, inside, level)
  tree.node_is_shared(world, walk.key(cell), walk.key(inside), level)
  filtered.block_fills_slots(view, walk.key(cell), level)
  slot_mirrors(walk, cell, level)
}

proof fn empty_slot_is_clear(view: Filtered, walk: Walk, inside: [Int; 3], level: Level) {
  require walk.is_in(view.tree), walk.is_in_root(inside), level <= walk.root_level
  require not view.is_filled(
    view.tree.node_at(walk.key(inside), level),
    level,
    slot_of(inside, level) ^ flip_for(walk.ray.travel),
  )
  claim walk.is_clear_around(view, inside, level)

  prove every cell: [Int; 3] {
    if walk.is_block(view, cell) { coarse(cell, level) != coarse(inside, level) }
  } by {
    coarser(cell, level)
    coarser(inside, level)
    block_has_slot(view, walk, inside, cell, level)
  }
}

proof fn nothing_onward(view: Filtered, walk: Walk, start: [Int; 3], level: Level) {
  require walk.is_in(view.tree), walk.is_in_root(start), level <= walk.root_level
  require walk.is_clear_up_to(view, start), walk.is_clear_around(view, start, level)

  spec slot = slot_of(start, level) ^ flip_for(walk.ray.travel)
  spec onward = slots_onward(octant_of(walk.ray.travel), slot)

  require view.tree.node_at(walk.key(start), level).mask & onward & ~bit(slot) == 0

  claim walk.is_clear_around(view, start, level + 1)

  prove every cell: [Int; 3] {
    if walk.is_block(view, cell) { coarse(cell, level + 1) != coarse(start, level + 1) }
  } by {
    spec other = slot_of(cell, level) ^ flip_for(walk.ray.travel)
    block_has_slot(view, walk, start, cell, level)
    later_slot_is_onward(walk.ray.travel, start, cell, level)
    prove has_bit(view.tree.node_at(walk.key(start), level).mask & onward & ~bit(slot), other)
  }
}

proof fn later_slot_is_onward(travel: Travel, cell: [Int; 3], later: [Int; 3], level: Level) {
  require is_no_later(cell, later),
    coarse(cell, level + 1) == coarse(later, level + 1),
    coarse(cell, level) != coarse(later, level)

  spec (slot, other) =
    (slot_of(cell, level) ^ flip_for(travel), slot_of(later, level) ^ flip_for(travel))
  claim is_onward(octant_of(travel), slot, other) and slot != other

  coarser(cell, level)
  coarser(later, level)
  coarse_keeps_order(cell, later, level)
  prove every axis in 0..3 {
    digit_of(slot_of(later, level), axis) - digit_of(slot_of(cell, level), axis)
      == coarse(later, level)[axis] - coarse(cell, level)[axis]
  }

  masks.flip_mirrors_digits(travel, slot_of(cell, level))
  masks.flip_mirrors_digits(travel, slot_of(later, level))
  masks.digits_keep_order(travel, slot, other)
}

proof fn scan_leaves_nothing(
  view: Filtered,
  walk: Walk,
  start: [Int; 3],
  level: Level,
  axis: Axis,
  plane: Int,
) {
  require walk.is_in(view.tree),
    walk.is_in_root(start),
    walk.is_on_ray(start),
    level <= walk.root_level
  require walk.is_clear_up_to(view, start), walk.is_clear_around(view, start, level)

  spec node = view.tree.node_at(walk.key(start), level)

  require walk.is_scanned(view, start, node, level, axis, plane)

  claim plane > start[axis]
  claim every cell: [Int; 3] {
    if walk.is_block(view, cell) { cell[axis] >= plane }
  }

  claim if (plane & (node_width(level) - 1)) == 0 { walk.is_clear_around(view, start, level + 1) }

  unfold walk.is_scanned(view, start, node, level, axis, plane)
  prove every cell: [Int; 3] {
    if walk.is_block(view, cell) { cell[axis] >= plane }
  } by {
    block_has_slot(view, walk, start, cell, level)
  }

  if plane == node_end(start, level, axis) {
    prove every cell: [Int; 3] {
      if walk.is_block(view, cell) { coarse(cell, level + 1) != coarse(start, level + 1) }
    } by {
      node_ends(start, cell, level, axis)
    }
  }
}

proof fn node_ends(start: [Int; 3], cell: [Int; 3], level: Level, axis: Axis) {
  require start[axis] <= cell[axis]
  claim (cell[axis] < node_end(start, level, axis))
    == (coarse(cell, level + 1)[axis] == coarse(start, level + 1)[axis])

  prove coarse(cell, level + 1)[axis] == cell[axis] >> (2 * level + 2)
  prove coarse(start, level + 1)[axis] == start[axis] >> (2 * level + 2)
}

proof fn leap_stays_in_node(
  view: Filtered,
  walk: Walk,
  path: [Node; max_levels],
  start: [Int; 3],
  cell: [Int; 3],
  level: Level,
  axis: Axis,
  plane: Int,
) {
  spec world = view.tree

  require walk.is_in(view.tree),
    walk.is_on_ray(start),
    level <= walk.root_level,
    walk.is_path(view.tree, path, start, level)
  require walk.is_scanned(view, start, path[level], level, axis, plane),
    (plane & (node_width(level) - 1)) != 0
  require walk.is_on_ray(cell), walk.is_entered_at(cell, axis, plane)

  claim is_no_later(start, cell)
    and start[axis] < cell[axis]
    and walk.is_path(view.tree, path, cell, level)

  unfold walk.is_scanned(view, start, path[level], level, axis, plane)
  leap_goes_forward(walk, start, cell, axis, plane)
  prove every other in 0..3 {
    coarse(cell, level + 1)[other] == coarse(start, level + 1)[other]
  } by {
    node_ends(start, cell, level, other)
    if other != axis and walk.is_moving(other) {
      order_holds(walk, other, cell[other], axis, plane, other, node_end(start, level, other))
    }

    if not walk.is_moving(other) {
      prove cell[other] == start[other] by { cases other }
    }
  }

  prove walk.is_in_root(cell)
  nodes_mirror(walk, cell, start, level)
  prove every above in level..walk.root_level + 1 {
    world.node_at(walk.key(cell), above) == world.node_at(walk.key(start), above)
  } by {
    tree.ancestors_are_shared(walk.key(cell), walk.key(start), level, above)
    tree.node_is_shared(world, walk.key(cell), walk.key(start), above)
  }
}

// Back to real cells

spec fn Walk.cell(self, mirrored: [Int; 3]) -> [Int; 3] {
  require @is_in_root(mirrored)

  key = @key(mirrored)
  [key[0] - key_offset, key[1] - key_offset, key[2] - key_offset]
}

spec fn Walk.mirrored(self, cell: [Int; 3]) -> [Int; 3] {
  require is_in_world(cell)

  [@mirrored_along(cell[0], 0), @mirrored_along(cell[1], 1), @mirrored_along(cell[2], 2)]
}

spec fn Walk.mirrored_along(self, n: Int, axis: Axis) -> Int {
  inside = n + key_offset - @corner[axis]
  if @ray.travel[axis] < 0 { node_width(@root_level) - 1 - inside } else { inside }
}

proof fn mirroring_keeps_the_ray(walk: Walk, mirrored: [Int; 3]) {
  require walk.is_in_root(mirrored)

  spec (ray, cell) = (walk.ray, walk.cell(mirrored))
  claim walk.is_on_ray(mirrored) == ray.meets(cell, 1)

  prove every axis in 0..3 {
    ray.is_level(cell, 1, axis)
      == (walk.start[axis] >> unit_bits <= mirrored[axis] <= walk.last[axis])
  }

  prove every a in 0..3 {
    every b in 0..3 {
      if a != b and walk.is_moving(a) and walk.is_moving(b) {
        ray.enters_first(cell, 1, a, b) == walk.is_before(a, mirrored[a], b, mirrored[b] + 1)
      }
    }
  }

  path.by_pairs(ray, cell, 1)
}

proof fn block_is_mirrored(view: Filtered, walk: Walk, cell: [Int; 3]) {
  require walk.is_in(view.tree), walk.ray.meets(cell, 1), view.has_block(cell)
  claim walk.is_block(view, walk.mirrored(cell))

  mirroring_keeps_the_ray(walk, walk.mirrored(cell))
}

proof fn none_is_none(view: Filtered, walk: Walk) {
  require walk.is_in(view.tree), every cell: [Int; 3] { not walk.is_block(view, cell) }
  claim is_unblocked(view, walk.ray)

  prove every cell: [Int; 3] { not (walk.ray.meets(cell, 1) and view.has_block(cell)) } by {
    block_is_mirrored(view, walk, cell)
  }
}

proof fn root_is_clear(view: Filtered, walk: Walk, inside: [Int; 3]) {
  require walk.is_in(view.tree),
    walk.is_in_root(inside),
    walk.is_clear_around(view, inside, walk.root_level + 1)
  claim is_unblocked(view, walk.ray)

  prove every cell: [Int; 3] {
    if walk.is_in_root(cell) { coarse(cell, walk.root_level + 1) == [0; 3] }
  }

  none_is_none(view, walk)
}

proof fn first_is_first(view: Filtered, walk: Walk, first: [Int; 3]) {
  require walk.is_in(view.tree),
    walk.is_in_root(first),
    walk.is_on_ray(first),
    walk.is_clear_up_to(view, first)
  require view.is_filled(view.tree.node_at(walk.key(first), 0), 0, slot_of(walk.key(first), 0))
  claim is_first_held(view, walk.ray, walk.cell(first))

  mirroring_keeps_the_ray(walk, first)
  prove every cell: [Int; 3] {
    if walk.ray.meets(cell, 1) and view.has_block(cell) {
      walk.ray.is_no_later(walk.cell(first), cell)
    }
  } by {
    block_is_mirrored(view, walk, cell)
  }
}
