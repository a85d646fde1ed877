// What a sweep has to find, and why the search through the tree finds it.

part of sweep

// A sweep has the right answer. It stops at the first block in its way, and goes all the way if
// there's none.
pub spec fn is_sweep(view: Filtered, box: Hitbox, motion: Motion, swept: Sweep) -> Bool {
  if not is_travel(motion) { return false }
  move = move_of(box, [motion.x, motion.y, motion.z])
  gone = travel_between(box.low, swept.box.low)
  hit = swept.hit
    else return every cell: [Int; 3] { not (view.has_block(cell) and move.meets(cell, 1)) }
  cell = hit.cell.axes()
  face = hit.face else return is_first(view, move, Contact { crossing: none, corner: cell })
  distance = move.to_reach(cell, 1, face.axis)
  if not 0 <= distance < speed_of(move.travel, face.axis) { return false }
  stop = Crossing { axis: face.axis, distance, speed: speed_of(move.travel, face.axis) }
  is_first(view, move, Contact { crossing: stop, corner: cell })
    and stop.has_gone(move.travel, gone)
}

spec fn is_first(view: Filtered, move: Move, first: Contact) -> Bool {
  view.has_block(first.corner)
    and move.meets(first.corner, 1)
    and is_contact(move, first, 1)
    and every cell: [Int; 3] { not (view.has_block(cell) and beats(move, first, cell, 1)) }
}

// The box keeps its size, and goes all the way unless it has a hit. Then it's short of the end on
// each axis along which it moves, and the hit's face is one that it was heading for.
pub spec fn is_short_of_end(box: Hitbox, motion: Motion, swept: Sweep) -> Bool {
  if not is_travel(motion) { return false }
  travel: Travel = [motion.x, motion.y, motion.z]
  gone = travel_between(box.low, swept.box.low)
  if travel_between(box.high, swept.box.high) != gone { return false }
  hit = swept.hit else return gone == travel
  face = hit.face else return swept.box == box and hit.point == box.low
  hit.point == swept.box.low
    and travel[face.axis] != 0
    and is_face_ahead(face, face.axis, travel)
    and every axis in 0..3 {
      gone[axis] == 0 or travel[axis] < gone[axis] < 0 or 0 < gone[axis] < travel[axis]
    }
}

pub spec fn stays_in_world(box: Hitbox, motion: Motion) -> Bool {
  is_travel(motion) and move_of(box, [motion.x, motion.y, motion.z]).is_valid()
}

pub spec fn is_travel(motion: Motion) -> Bool {
  widest = 1 << 30
  -widest <= motion.x <= widest and -widest <= motion.y <= widest and -widest <= motion.z <= widest
}

// The order of contacts

spec fn is_stop(travel: Travel, stop: Crossing?) -> Bool {
  if stop is some(crossing) { crossing.is_in_move(travel) }
}

// The box reaches a cube on this axis before a stop. With no stop, that's before it starts.
spec fn reaches_before(
  move: Move,
  cube: [Int; 3],
  width: Int,
  stop: Crossing?,
  axis: Axis,
) -> Bool {
  gap = move.to_reach(cube, width, axis)
  move.travel[axis] == 0
    or gap < 0
    or (stop is some(crossing)
      and crosses_first(move.travel, axis, gap, crossing.axis, crossing.distance))
}

spec fn arrives_before(move: Move, cube: [Int; 3], width: Int, stop: Crossing?) -> Bool {
  stop is not none and every axis in 0..3 { reaches_before(move, cube, width, stop, axis) }
}

spec fn reaches_by(move: Move, cube: [Int; 3], width: Int, stop: Crossing?, axis: Axis) -> Bool {
  reaches_before(move, cube, width, stop, axis)
    or (stop is some(crossing)
      and axis == crossing.axis
      and move.to_reach(cube, width, axis) == crossing.distance)
}

spec fn arrives_by(move: Move, cube: [Int; 3], width: Int, stop: Crossing?) -> Bool {
  every axis in 0..3 { reaches_by(move, cube, width, stop, axis) }
}

// The contact's crossing is the last at which the box reaches its cube.
spec fn is_contact(move: Move, contact: Contact, width: Int) -> Bool {
  is_stop(move.travel, contact.crossing)
    and arrives_by(move, contact.corner, width, contact.crossing)
    and if contact.crossing is some(stop) {
      stop.distance == move.to_reach(contact.corner, width, stop.axis)
    }
}

spec fn is_lower(a: [Int; 3], b: [Int; 3]) -> Bool {
  a[0] < b[0] or (a[0] == b[0] and (a[1] < b[1] or (a[1] == b[1] and a[2] < b[2])))
}

// A cube is in the box's way, and comes before the best contact so far.
spec fn beats(move: Move, best: Contact?, cube: [Int; 3], width: Int) -> Bool {
  opaque

  claim if result { move.meets(cube, width) }
  claim if best is none { result == move.meets(cube, width) }

  move.meets(cube, width)
    and if best is some(contact) {
      arrives_before(move, cube, width, contact.crossing)
        or (arrives_by(move, cube, width, contact.crossing) and is_lower(cube, contact.corner))
    }
}

spec fn is_earlier(travel: Travel, mine: Crossing?, theirs: Crossing?) -> Bool {
  other = theirs else return false
  stop = mine else return true
  crosses_first(travel, stop.axis, stop.distance, other.axis, other.distance)
}

proof fn contacts_compare(move: Move, contact: Contact, width: Int, best: Contact) {
  require is_contact(move, contact, width),
    is_stop(move.travel, best.crossing),
    move.meets(contact.corner, width)

  spec (mine, theirs) = (contact.crossing, best.crossing)
  claim beats(move, best, contact.corner, width)
    == (is_earlier(move.travel, mine, theirs)
      or (mine == theirs and is_lower(contact.corner, best.corner)))
}

spec fn is_no_worse(move: Move, best: Contact?, earlier: Contact?) -> Bool {
  every cell: [Int; 3] {
    if beats(move, best, cell, 1) { beats(move, earlier, cell, 1) }
  }
}

spec fn is_in_move(move: Move, best: Contact?) -> Bool {
  if best is some(contact) { is_stop(move.travel, contact.crossing) }
}

proof fn nearer_is_no_worse(move: Move, contact: Contact, best: Contact?) {
  require is_contact(move, contact, 1), is_in_move(move, best), beats(move, best, contact.corner, 1)
  claim is_no_worse(move, contact, best) and not beats(move, contact, contact.corner, 1)

  contacts_compare(move, contact, 1, contact)
  if best is some(other) {
    contacts_compare(move, contact, 1, other)
    prove every cell: [Int; 3] {
      if beats(move, contact, cell, 1) { beats(move, best, cell, 1) }
    }
  }
}

proof fn cube_is_met(move: Move, cell: [Int; 3], cube: [Int; 3], width: Int) {
  require move.meets(cell, 1), is_within(cell, cube, width)
  claim move.meets(cube, width)
  claim every axis in 0..3 {
    move.to_reach(cube, width, axis) <= move.to_reach(cell, 1, axis)
  }

  prove every axis in 0..3 {
    move.to_reach(cube, width, axis) <= move.to_reach(cell, 1, axis)
      and move.to_clear(cell, 1, axis) <= move.to_clear(cube, width, axis)
  }

  unfold move.meets(cell, 1)
  prove every a in 0..3 {
    every b in 0..3 { move.reaches_first(cube, width, a, b) }
  }
}

// No cell comes before a cube that holds it.
proof fn cube_stands_for_cells(move: Move, best: Contact?, cube: [Int; 3], width: Int) {
  require is_in_move(move, best)
  claim every cell: [Int; 3] {
    if is_within(cell, cube, width) and beats(move, best, cell, 1) {
      beats(move, best, cube, width)
    }
  } by {
    cube_is_met(move, cell, cube, width)
    if best is some(contact) {
      prove every axis in 0..3 {
        (if reaches_before(move, cell, 1, contact.crossing, axis) {
          reaches_before(move, cube, width, contact.crossing, axis)
        })
          and (if reaches_by(move, cell, 1, contact.crossing, axis) {
            reaches_by(move, cube, width, contact.crossing, axis)
          })
      }
    }
  }
}

spec fn is_cleared(move: Move, cube: [Int; 3], width: Int, stop: Crossing, axis: Axis) -> Bool {
  move.to_clear(cube, width, axis) * stop.speed <= stop.distance * speed_of(move.travel, axis)
}

proof fn arrival_decides(move: Move, contact: Contact, width: Int) {
  require move.spans(contact.corner, width), is_contact(move, contact, width)

  spec cube = contact.corner
  claim move.meets(cube, width)
    == not (contact.crossing is some(stop)
      and any axis in 0..3 { is_cleared(move, cube, width, stop, axis) })

  if contact.crossing is some(stop) {
    if every axis in 0..3 { not is_cleared(move, cube, width, stop, axis) } {
      spec time = Time { gone: stop.distance, whole: stop.speed }

      one_moment_shows_meeting(move, cube, width, time)
    }
  }
}

// The search

spec fn Search.move(self) -> Move { Move { low: @low, high: @high, travel: @travel } }

spec fn Search.best(self) -> Contact? {
  if @nearest is some((contact, _)) { contact } else { none }
}

// The nearest so far is a block that's in the box's way.
spec fn Search.is_valid(self, view: Filtered) -> Bool {
  @move().is_valid()
    and if @best() is some(best) {
      is_contact(@move(), best, 1)
        and @move().meets(best.corner, 1)
        and is_in_world(best.corner)
        and (view.has_block(best.corner) or view.window_has(best.corner))
    }
}

spec fn Search.is_done(self, view: Filtered) -> Bool {
  every cell: [Int; 3] {
    not (view.has_block(cell) and beats(@move(), @best(), cell, 1))
  }
}

spec fn Search.is_bounded_by(self, travel: Travel) -> Bool {
  every axis in 0..3 {
    @first_cell[axis] == (@low[axis] + min(travel[axis], 0)) >> unit_bits
      and @last_cell[axis] == (@high[axis] + max(travel[axis], 0) - 1) >> unit_bits
  }
}

spec fn is_near_keys(cell: [Int; 3]) -> Bool { is_within(cell, [-key_offset; 3], 1 << 23) }

spec fn key_for(cell: [Int; 3]) -> Key {
  require is_near_keys(cell)

  [cell[0] + key_offset, cell[1] + key_offset, cell[2] + key_offset]
}

spec fn cube_of(corner: [Int; 3], level: Level, slot: Slot) -> [Int; 3] {
  require is_near_keys(corner)

  width = slot_width(level)
  [
    corner[0] + digit_of(slot, 0) * width,
    corner[1] + digit_of(slot, 1) * width,
    corner[2] + digit_of(slot, 2) * width,
  ]
}

// A node at this level could have this lowest cell.
spec fn is_cube(corner: [Int; 3], level: Level) -> Bool {
  is_near_keys(corner) and is_corner(key_for(corner), level)
}

spec fn is_node_at(tree: Tree, node: Node, corner: [Int; 3], level: Level) -> Bool {
  is_cube(corner, level)
    and level <= tree.root_level
    and node == tree.node_at(key_for(corner), level)
    and every axis in 0..3 {
      tree.corner[axis]
        <= key_for(corner)[axis]
        <= tree.corner[axis] + node_width(tree.root_level) - node_width(level)
    }
}

spec fn is_to_visit(
  view: Filtered,
  move: Move,
  node: Node,
  corner: [Int; 3],
  level: Level,
  slot: Slot,
) -> Bool {
  require is_near_keys(corner)

  node.has(slot)
    and move.spans(cube_of(corner, level, slot), slot_width(level))
    and (level > 0 or view.counts_in(node, slot))
}

spec fn has_no_rival(
  view: Filtered,
  move: Move,
  best: Contact?,
  cube: [Int; 3],
  width: Int,
) -> Bool {
  every cell: [Int; 3] {
    not (is_within(cell, cube, width) and view.has_block(cell) and beats(move, best, cell, 1))
  }
}

// A mirrored mask has the slot of each block in a node that beats the best so far.
spec fn is_in_mask(
  view: Filtered,
  move: Move,
  best: Contact?,
  corner: [Int; 3],
  level: Level,
  mask: u64,
  flip: Slot,
) -> Bool {
  every cell: [Int; 3] {
    if is_within(cell, corner, node_width(level))
        and view.has_block(cell)
        and beats(move, best, cell, 1) {
      has_bit(mask, slot_of(key_for(cell), level) ^ flip)
    }
  }
}

proof fn slots_are_spanned(search: Search, corner: [Int; 3], level: Level) {
  require search.is_bounded_by(search.travel), is_near_keys(corner)
  claim every slot in 0..64 {
    every axis in 0..3 {
      search.move().is_level(cube_of(corner, level, slot), slot_width(level), axis)
        == ((search.first_cell[axis] - corner[axis]) >> (2 * level)
          <= digit_of(slot, axis)
          <= (search.last_cell[axis] - corner[axis]) >> (2 * level))
    }
  } by {
    prove cube_of(corner, level, slot)[axis]
      == corner[axis] + digit_of(slot, axis) * slot_width(level)
  }
}

proof fn cell_is_in_slot(corner: [Int; 3], level: Level, slot: Slot, cell: [Int; 3]) {
  require is_near_keys(corner), is_corner(key_for(corner), level), is_near_keys(cell)

  spec cube = cube_of(corner, level, slot)
  claim is_within(cell, cube, slot_width(level))
    == (is_within(cell, corner, node_width(level)) and slot_of(key_for(cell), level) == slot)

  slot_is_cube(key_for(corner), level, slot, key_for(cell))
}

proof fn node_has_rivals(
  view: Filtered,
  move: Move,
  best: Contact?,
  node: Node,
  corner: [Int; 3],
  level: Level,
  slots: u64,
  flip: Slot,
) {
  spec world = view.tree

  require is_node_at(world, node, corner, level)
  require every slot in 0..64 {
    has_bit(slots, slot) == is_to_visit(view, move, node, corner, level, slot)
  }

  claim is_in_mask(view, move, best, corner, level, flipped(slots, flip), flip)

  prove every cell: [Int; 3] {
    if is_within(cell, corner, node_width(level))
        and view.has_block(cell)
        and beats(move, best, cell, 1) {
      has_bit(slots, slot_of(key_for(cell), level))
    }
  } by {
    spec slot = slot_of(key_for(cell), level)
    cell_is_in_slot(corner, level, slot, cell)
    cube_is_met(move, cell, cube_of(corner, level, slot), slot_width(level))
    corner_is_shared(key_for(cell), key_for(corner), level)
    tree.node_is_shared(world, key_for(cell), key_for(corner), level)
    block_has_nodes(world, key_for(cell), level)
  }
}

proof fn slot_comes_off(
  view: Filtered,
  move: Move,
  earlier: Contact?,
  best: Contact?,
  corner: [Int; 3],
  level: Level,
  mask: u64,
  flip: Slot,
) {
  require mask != 0, is_near_keys(corner), is_corner(key_for(corner), level)
  require is_in_mask(view, move, earlier, corner, level, mask, flip),
    is_no_worse(move, best, earlier)
  require has_no_rival(
    view,
    move,
    best,
    cube_of(corner, level, lowest_slot(mask, flip)),
    slot_width(level),
  )
  claim is_in_mask(view, move, best, corner, level, mask & (mask - 1), flip)

  prove every cell: [Int; 3] {
    if is_within(cell, corner, node_width(level))
        and view.has_block(cell)
        and beats(move, best, cell, 1) {
      has_bit(mask & (mask - 1), slot_of(key_for(cell), level) ^ flip)
    }
  } by {
    cell_is_in_slot(corner, level, lowest_slot(mask, flip), cell)
    masks.other_slot_stays(mask, flip, slot_of(key_for(cell), level))
  }
}

proof fn child_is_node(world: Tree, node: Node, corner: [Int; 3], level: Level, slot: Slot) {
  require is_node_at(world, node, corner, level), node.has(slot)

  spec cube = cube_of(corner, level, slot)
  claim if level == 0 {
    world.holds_cell(cube) and world.block_at(cube) == world.mixes.block_in(node.contents, slot)
  } else {
    is_node_at(world, world.child_of(node, slot), cube, level - 1)
  }

  claim if level == 0 { slot_width(level) == 1 } else { slot_width(level) == node_width(level - 1) }
  claim 0 < slot_width(level) <= 1 << 20

  spec key = tree.corner_of_slot(key_for(corner), level, slot)
  slot_is_cube(key_for(corner), level, slot, key)
  prove every axis in 0..3 {
    key_for(corner)[axis] <= key[axis] <= key_for(corner)[axis] + 3 * slot_width(level)
  }

  corner_is_shared(key, key_for(corner), level)
  tree.node_is_shared(world, key, key_for(corner), level)
}
