// Slides a box that moves at most one block along each axis, as a player does in a tick.
//
// All the cells that it could reach fit in one mask, if each goes in the slot that it has in its
// own leaf. A range of cells is then a range of slots that may wrap around.

part proofs/short_slide

import ./crossing { Crossing, Travel, crosses_first, gone_is_on_the_way, speed_of }
import ./filtered { Filtered, window_agrees }
import ./masks { Digit, digit_of, slots_between, slots_from }
import ./moves {
  Move, Time, move_of, overlap_is_meeting, ratios_are_ordered, rounding_adds_no_overlap,
}
import ./routes {
  Place, has_clear_way, has_route, max_legs, place_of, route_goes_on, route_starts, stop_is_rounded,
  time_of,
}
import ./slide { Slide, is_slide, stop_bit }
import ./space { Axis, Coordinate, Hitbox, Motion, Point, block_size, unit_bits }
import ./spots { Spot, field_bits, field_of, is_spot, spot_is_its_fields }
import ./sweep { is_in_block, stays_in_world }
import ./tree { Slot }
import ./window { Window, is_in_node, node_is_shared, reading_is_right, slot_in }

// Returns none if the motion or the box is too large, or isn't within the window.
pub inline fn slide(view: Filtered, box: Hitbox, motion: Motion) -> Slide? {
  claim if result is some(slid) {
    stays_in_world(box, motion)
      and slid.stepped == 0
      and if view.is_sound() { is_slide(view, box, motion, slid) }
  }

  rest: ShortTravel = [
    try ShortOffset.of(motion.x),
    try ShortOffset.of(motion.y),
    try ShortOffset.of(motion.z),
  ]
  var mover = Mover(box, rest)
  spec start = mover
  Vicinity { first, last, solid } = try mover.vicinity(view)
  slid = mover.slide(solid, proof_only(view))
  proof if view.is_sound() {
    mask_stands_for_tree(view, solid, start, box, motion, slid, first, last)
  }

  slid
}

// Whether a box is in any block. Returns none if it's too large, or isn't within the window.
pub inline fn overlaps(view: Filtered, box: Hitbox) -> Bool? {
  claim if view.is_sound() and result is some(is_in) { is_in == is_in_block(view, box) }

  mover = Mover(box, [0; 3])
  Vicinity { first, last, solid } = try mover.vicinity(view)
  now = [mover.slots_now(0), mover.slots_now(1), mover.slots_now(2)]
  proof {
    masks_are_exact(mover, solid, now, now)
    if view.is_sound() { box_agrees(view, solid, box, first, last) }
  }

  (solid & now[0] & now[1] & now[2]) != 0
}

// How far a short slide may go along one axis, in units.
type ShortOffset = Int where -block_size <= it <= block_size
type ShortTravel = [ShortOffset; 3]

// `stops` has a bit for each face that has stopped it.
type Mover { low: [Coordinate; 3], high: [Coordinate; 3], rest: ShortTravel, stops: u8 = 0 }

inline fn Mover.new(box: Hitbox, rest: ShortTravel) -> Mover {
  Hitbox { low, high } = box
  Mover { low: [low.x, low.y, low.z], high: [high.x, high.y, high.z], rest }
}

// The cuboid of cells that a box could reach, and the mask of those whose blocks count.
data Vicinity { first: [Int; 3], last: [Int; 3], solid: u64 }

// Returns none if those cells don't fit in one mask, or aren't within the window.
inline fn Mover.vicinity(self, view: Filtered) -> Vicinity? {
  window = view.tree.window
  var first = [0; 3], last = [0; 3]
  for axis in 0..3 {
    (first[axis], last[axis]) = @cells_in_reach(axis)
    if last[axis] - first[axis] > 3 { return none }
  }

  solid = counted_between(view, try window.spot_of(first), try window.spot_of(last), first, last)
  Vicinity { first, last, solid }
}

// The cells from `low` to `high` whose blocks count. `first` and `last` are the spots of those two.
inline fn counted_between(
  view: Filtered,
  first: Spot,
  last: Spot,
  low: [Int; 3],
  high: [Int; 3],
) -> u64 {
  proved require is_small_cuboid(view.tree.window, low, high)
  proved require first == view.tree.window.spot_for(low), last == view.tree.window.spot_for(high)
  claim is_counted_copy(view, result, low, high)

  window = view.tree.window
  if view.filter.may_pass { window.prefetch_paint(window.chunk_at(first), first) }
  solid = solid_between(window, first, last, proof_only(low), proof_only(high))
  if view.filter.may_pass { sifted_between(view, solid, low, high) } else { solid }
}

// Takes the passed cells out of a mask of the solid ones. It only reads the paints of the leaves
// that have any.
simd fn sifted_between(view: Filtered, solid: u64, first: [Int; 3], last: [Int; 3]) -> u64 {
  proved require is_small_cuboid(view.tree.window, first, last)
  proved require is_copy_of(view.tree.window, solid, first, last)
  claim is_counted_copy(view, result, first, last)

  around = [
    slots_around(0, first[0], last[0]),
    slots_around(1, first[1], last[1]),
    slots_around(2, first[2], last[2]),
  ]
  var rest = solid & around[0] & around[1] & around[2], counted: u64 = 0
  proof rings_have_cuboid(around, first, last)
  while rest != 0 {
    invariant every cell: [Int; 3] {
      if is_between(cell, first, last) {
        view.window_has(cell)
          == (is_solid(counted, cell) or (is_solid(rest, cell) and view.window_counts(cell)))
      }
    }

    decreases rest

    (leaf, slots) = leaf_with(rest.trailing_zeros(), first, last)
    counted |= view.counted(view.tree.window.spot_in(leaf), rest & slots, proof_only(leaf))
    rest &= ~slots
  }

  counted
}

// The lowest cell of the leaf that a slot of that mask comes from, and all the slots that do.
inline fn leaf_with(slot: Slot, first: [Int; 3], last: [Int; 3]) -> ([Int; 3], u64) {
  proved require tree.is_in_world(first),
    tree.is_in_world(last),
    every axis in 0..3 { 0 <= last[axis] - first[axis] <= 3 }
  claim has_bit(result.1, slot) and is_in_node(result.0, result.0, 0)
  claim every axis in 0..3 {
    result.0[axis] == (first[axis] >> 2) * 4 or result.0[axis] == (last[axis] >> 2) * 4
  }

  claim every cell: [Int; 3] {
    if is_between(cell, first, last) and is_solid(result.1, cell) { is_in_node(cell, result.0, 0) }
  }

  (x, y, z) = (
    side_with(slot, 0, first[0], last[0]),
    side_with(slot, 1, first[1], last[1]),
    side_with(slot, 2, first[2], last[2]),
  )
  ([x.0, y.0, z.0], x.1 & y.1 & z.1)
}

// The same, along one axis.
inline fn side_with(slot: Slot, axis: Axis, first: Int, last: Int) -> (Int, u64) {
  proved require -space.world_radius <= first <= last < space.world_radius, last - first <= 3
  claim has_bit(result.1, slot) and (result.0 == (first >> 2) * 4 or result.0 == (last >> 2) * 4)
  claim every cell: [Int; 3] {
    if first <= cell[axis] <= last and is_solid(result.1, cell) {
      result.0 == (cell[axis] >> 2) * 4
    }
  }

  near = slots_from(axis, first & 3)
  if ((near >> slot) & 1) == 1 { ((first >> 2) * 4, near) } else { ((last >> 2) * 4, ~near) }
}

// The solid cells from `first` to `last`, which are in at most two leaves along each axis.
inline fn solid_between(
  window: Window,
  first: Spot,
  last: Spot,
  low: ProofOnly<[Int; 3]>,
  high: ProofOnly<[Int; 3]>,
) -> u64 {
  proved require is_small_cuboid(window, low, high)
  proved require first == window.spot_for(low), last == window.spot_for(high)
  claim is_copy_of(window, result, low, high)

  proof corners_are_read(window, low, high)
  solid = blend(
    first,
    last,
    0,
    in_x => blend(in_x, last, 1, in_y => blend(in_y, last, 2, spot => window.mask_at(spot))),
  )

  prove solid == blended(window, low, high)
  proof blend_is_copy(window, low, high)
  solid
}

inline fn blend(first: Spot, last: Spot, axis: Axis, mask_at: fn(Spot) -> u64) -> u64 {
  merged(mask_at(first), mask_at(with_field(first, last, axis)), axis, field_of(first, axis) & 3)
}

// A spot, with one of its fields taken from another.
inline fn with_field(spot: Spot, other: Spot, axis: Axis) -> Spot {
  spot ^ ((spot ^ other) & (((u64(1) << field_bits) - 1) << (field_bits * axis)))
}

// The slots of `near` from a digit upward along one axis, and those of `far` below it.
inline fn merged(near: u64, far: u64, axis: Axis, digit: Digit) -> u64 {
  claim every slot in 0..64 {
    has_bit(result, slot) == has_bit(if digit_of(slot, axis) >= digit { near } else { far }, slot)
  }

  far ^ ((near ^ far) & slots_from(axis, digit))
}

inline fn Mover.cells_in_reach(self, axis: Axis) -> (Int, Int) {
  (
    (@low[axis] + min(@rest[axis], 0)) >> unit_bits,
    (@high[axis] + max(@rest[axis], 0) - 1) >> unit_bits,
  )
}

// How far the box's front is from the next plane.
inline fn Mover.gap(self, axis: Axis) -> Int {
  (if @rest[axis] > 0 { -@high[axis] } else { @low[axis] }) & (block_size - 1)
}

inline fn Mover.slide(edit self, solid: u64, view: ProofOnly<Filtered>) -> Slide {
  proved require @is_valid(), @stops == 0
  claim (old self).leads_to(result.box) and result.stepped == 0
  claim result.is_stuck == (old self).is_in(solid)
    and if result.is_stuck { (old self).is_at(result.box, [0; 3]) }
  claim result.is_stuck or not is_box_in(solid, result.box)
  claim if not (old self).can_reach(solid) { (old self).is_at(result.box, (old self).travel()) }
  claim if (old self).knows_blocks(view, solid) {
    has_clear_way(view, (old self).travel(), (old self).place(), place_of(result.box))
  }

  spec start = self
  proof route_starts(view, @travel(), @place())

  // Each pass but the last ends the motion on an axis that had some.
  for pass in 0..4 {
    invariant @is_valid() and start.has_become(self) and @moving_count() + pass <= 3
    invariant if pass == 0 {
      self == start
    } else {
      start.can_reach(solid) and not start.is_in(solid) and not @is_in(solid)
    }

    invariant if start.knows_blocks(view, solid) {
      has_route(view, start.travel(), start.place(), @place(), pass)
    }

    // On each axis, the slots that the box is in now, and those that it's in or will come to.
    now = [@slots_now(0), @slots_now(1), @slots_now(2)]
    var reach = [@slots_in_reach(0), @slots_in_reach(1), @slots_in_reach(2)]
    proof masks_are_exact(self, solid, now, reach)

    // A stop never leaves the box in a block, so this can only be so at the start.
    if (solid & now[0] & now[1] & now[2]) != 0 { return Slide.stuck(@box()) }
    @press(solid, now, edit reach)
    proof masks_are_exact(self, solid, now, reach)
    spec turn = self
    is_free = (solid & reach[0] & reach[1] & reach[2]) == 0
    if not is_free and @first_stop(solid, now, reach) is some(stop) {
      @stop_at(stop, proof_only(solid))
      proof move_is_leg(view, solid, start, pass, turn, stop, self)
      continue
    }

    proof if is_free { unreached_is_clear(self, solid) }
    @finish(proof_only(solid))
    proof move_is_leg(view, solid, start, pass, turn, none, self)
    prove if start.knows_blocks(view, solid) {
      has_clear_way(view, start.travel(), start.place(), @place())
    }

    return Slide.ended(@box(), @stops)
  }

  never
}

inline fn Mover.slots_now(self, axis: Axis) -> u64 {
  proved require @is_valid()
  claim @is_now(result, axis)

  slots_around(axis, @low[axis] >> unit_bits, (@high[axis] - 1) >> unit_bits)
}

inline fn Mover.slots_in_reach(self, axis: Axis) -> u64 {
  proved require @is_valid()
  claim @is_reach(result, axis)

  (first, last) = @cells_in_reach(axis)
  slots_around(axis, first, last)
}

// A block that the box is pressed against, such as the ground, stops it at once.
inline fn Mover.press(edit self, solid: u64, now: [u64; 3], edit reach: [u64; 3]) {
  proved require @is_valid(), @has_masks(now, reach)
  claim @low == old @low
    and @high == old @high
    and every axis in 0..3 { @rest[axis] == 0 or @rest[axis] == (old @rest)[axis] }
  claim @has_masks(now, reach)
  claim if (solid & (old reach)[0] & (old reach)[1] & (old reach)[2]) == 0 { @rest == old @rest }

  spec (start, whole) = (self, reach)
  proof now_is_in_reach(self, now, reach)
  for axis in 0..3 {
    invariant every one in 0..3 {
      (@rest[one] == start.rest[one] and reach[one] == whole[one])
        or (one < axis
          and @rest[one] == 0
          and reach[one] == now[one]
          and (solid & whole[0] & whole[1] & whole[2]) != 0)
    }

    ahead = solid & reach[axis] & now[(axis + 1) % 3] & now[(axis + 2) % 3]
    prove ahead == 0 or (solid & whole[0] & whole[1] & whole[2]) != 0
    is_pressed = (ahead != 0) & (@gap(axis) == 0)
    @stops |= stop_bit(axis, @rest[axis] > 0) * u8(is_pressed)
    @rest[axis] *= Int(not is_pressed)
    reach[axis] = if is_pressed { now[axis] } else { reach[axis] }
  }
}

// The box only ever moves in these two, and each asks that it's in no block on the way.
inline fn Mover.stop_at(edit self, stop: Crossing, solid: ProofOnly<u64>) {
  proved require @is_valid(), stop.is_in_move(@travel()), @is_clear_until(solid, stop)
  claim @is_valid() and (old self).has_become(self) and not @is_in(solid)
  claim @moving_count() < (old self).moving_count()
  claim routes.is_rounded_to((old self).move(), time_of(stop), @place())

  spec start = self
  gone = stop.gone([@rest[0], @rest[1], @rest[2]])
  proof gone_is_on_the_way(stop, @travel(), gone)
  for axis in 0..3 {
    is_stopped = axis == stop.axis
    @stops |= stop_bit(axis, @rest[axis] > 0) * u8(is_stopped)
    @low[axis] += gone[axis]
    @high[axis] += gone[axis]
    @rest[axis] = (@rest[axis] - gone[axis]) * Int(not is_stopped)
  }

  proof stop_is_clear(start, self, solid, stop, gone)
  proof stop_is_rounded(start.move(), stop, gone, @place())
}

inline fn Mover.finish(edit self, solid: ProofOnly<u64>) {
  proved require @is_valid(), @is_clear_until(solid, none)
  claim every axis in 0..3 {
    @low[axis] == (old @low)[axis] + (old @rest)[axis]
      and @high[axis] == (old @high)[axis] + (old @rest)[axis]
  }

  claim not @is_in(solid)

  spec start = self
  for axis in 0..3 {
    @low[axis] += @rest[axis]
    @high[axis] += @rest[axis]
  }

  proof end_is_clear(start, self, solid)
}

// The first crossing at which the box would enter a block. It has at most one on each axis.
inline fn Mover.first_stop(self, solid: u64, now: [u64; 3], reach: [u64; 3]) -> Crossing? {
  proved require @is_valid(), @has_masks(now, reach), not @is_in(solid)
  claim @is_clear_until(solid, result) and if result is some(stop) { stop.is_in_move(@travel()) }

  travel: Travel = [@rest[0], @rest[1], @rest[2]]

  // This is later than any real crossing.
  var first = Crossing { axis: 0, distance: 1, speed: 0 }
  for axis in 0..3 {
    invariant first.is_in_move(travel) or (first.distance == 1 and first.speed == 0)
    invariant every done in 0..axis {
      @entered(solid, now, reach, done) == 0 or is_no_later(first, @crossing(done))
    }

    crossing = @crossing(axis)
    is_entered = @entered(solid, now, reach, axis) != 0
    proof entering_is_in_move(self, solid, now, reach, axis)
    spec earlier = first
    is_first = is_entered & crossing.is_before(first, travel)
    first.axis = if is_first { axis } else { first.axis }
    first.distance = if is_first { crossing.distance } else { first.distance }
    first.speed = if is_first { crossing.speed } else { first.speed }
    prove every done in 0..axis {
      @entered(solid, now, reach, done) == 0 or is_no_later(first, @crossing(done))
    } by {
      entering_is_in_move(self, solid, now, reach, done)
      if is_first {
        ratios_are_ordered(
          first.distance,
          first.speed,
          earlier.distance,
          earlier.speed,
          @crossing(done).distance,
          @crossing(done).speed,
        )
      }
    }
  }

  proof first_entry_is_first(self, solid, now, reach, first)
  if first.speed > 0 { first } else { none }
}

// When the box's front would reach the next plane on one axis.
inline fn Mover.crossing(self, axis: Axis) -> Crossing {
  Crossing { axis, distance: @gap(axis), speed: @rest[axis].abs() }
}

// The solid slots that the box enters at that crossing.
inline fn Mover.entered(self, solid: u64, now: [u64; 3], reach: [u64; 3], axis: Axis) -> u64 {
  solid
    & reach[axis]
    & ~now[axis]
    & @slots_at(now, reach, axis, (axis + 1) % 3)
    & @slots_at(now, reach, axis, (axis + 2) % 3)
}

// The slots that the box is in along another axis, at that crossing.
inline fn Mover.slots_at(self, now: [u64; 3], reach: [u64; 3], axis: Axis, other: Axis) -> u64 {
  (crossing, theirs) = (@crossing(axis), @crossing(other))
  back = if @rest[other] > 0 { @low[other] } else { @high[other] - 1 }
  to_leave = ((back ^ -Int(@rest[other] > 0)) & (block_size - 1)) + 1
  has_left = to_leave * crossing.speed <= crossing.distance * theirs.speed
  behind = slots_around(other, back >> unit_bits, back >> unit_bits)
  has_arrived = theirs.is_before(crossing, [@rest[0], @rest[1], @rest[2]])
  (if has_arrived { reach[other] } else { now[other] }) & ~(behind * u64(has_left))
}

inline fn Mover.box(self) -> Hitbox {
  Hitbox {
    low: Point { x: @low[0], y: @low[1], z: @low[2] },
    high: Point { x: @high[0], y: @high[1], z: @high[2] },
  }
}

// The slots of up to four cells along one axis.
inline fn slots_around(axis: Axis, first: Int, last: Int) -> u64 {
  claim if 0 <= last - first <= 3 { is_ring(result, axis, first, last) }

  proof rings_are_right(axis, first, last)
  rings[axis][first & 3][last & 3]
}

const rings: [[[u64; 4]; 4]; 3] = all_rings()

fn all_rings() -> [[[u64; 4]; 4]; 3] {
  var all = [[[u64(0); 4]; 4]; 3]
  for axis in 0..3 {
    for first in 0..4 {
      var slots: u64 = 0
      for cell in first..first + 4 {
        var low: [Digit; 3] = [0; 3], high: [Digit; 3] = [3; 3]
        (low[axis], high[axis]) = (cell & 3, cell & 3)
        slots |= slots_between(low, high)
        all[axis][first][cell & 3] = slots
      }
    }
  }

  all
}
