// Works on all three coordinates of one of the window's cells at once, by packing them in a word.

part proofs/spots

import ./masks { digit_of, slots_from, slots_onward, slots_up_to }
import ./space { Axis, world_radius }
import ./tree { Slot }

// A cell's coordinates, counted from the window's lowest cell, in 21 bits for each of x, y and z.
// Steps are added in two's complement, and one that leaves the window is noticed by `Region.has`.
pub type Spot = u64

pub const field_bits = 21
pub const every_field: u64 = 1 + (1 << field_bits) + (1 << (2 * field_bits))

// A count of cells, which fits in a Spot's field without its top bit.
pub type Span = Int where 0 <= it <= 2 * world_radius

// 0 is the level of leaves, and 1 of chunks.
pub type LowLevel = Int where 0 <= it <= 1

// No field has overflowed.
pub spec fn is_spot(spot: Spot) -> Bool { (spot & (borrows | (u64(1) << 63))) == 0 }

pub spec fn Region.is_valid(self) -> Bool {
  is_spot(@low)
    and is_spot(@high)
    and every axis in 0..3 { field_of(@low, axis) <= field_of(@high, axis) }
}

pub spec fn packed(x: Int, y: Int, z: Int) -> Spot {
  u64.wrap(x + (y << field_bits) + (z << (2 * field_bits)))
}

pub inline fn spot_at(x: Int, y: Int, z: Int) -> Spot {
  claim result == packed(x, y, z)

  u64.wrap(x) +% (u64.wrap(y) <<% field_bits) +% (u64.wrap(z) <<% (2 * field_bits))
}

// The slot that a spot is in, in its leaf (level 0) or its chunk (level 1). The multiplication
// moves two bits of each field to the top of the word.
pub inline fn slot_at(spot: Spot, level: LowLevel) -> Slot {
  claim every axis in 0..3 {
    digit_of(result, axis) == (field_of(spot, axis) >> (2 * level)) % 4
  } by bits

  gather = ((u64(1) << 58) + (u64(1) << (60 - field_bits)) + (u64(1) << (62 - 2 * field_bits)))
  Int(((spot & ((3 * every_field) << (2 * level))) *% (gather >> (2 * level))) >> 58)
}

// The lowest cell of a spot's leaf or chunk.
pub inline fn corner_of(spot: Spot, level: LowLevel) -> Spot {
  claim is_spot(result) == is_spot(spot)
  claim every axis in 0..3 {
    field_of(result, axis)
      == field_of(spot, axis) - field_of(spot, axis) % (if level == 0 { 4 } else { 16 })
  } by bits

  spot & ~(((u64(4) << (2 * level)) - 1) * every_field)
}

// How far a slot of a leaf is from the leaf's lowest cell. In a chunk it's 4 times as far.
pub inline fn spot_of_slot(slot: Slot) -> Spot {
  claim result == slot % 4 + ((slot / 4 % 4) << field_bits) + ((slot / 16) << (2 * field_bits))

  slot_spots[slot]
}

const slot_spots: [Spot; 64] = all_slot_spots()

fn all_slot_spots() -> [Spot; 64] {
  var all = [u64(0); 64]
  for slot in 0..64 { all[slot] = spot_at(slot & 3, (slot >> 2) & 3, slot >> 4) }
  all
}

pub inline fn field_of(spot: Spot, axis: Axis) -> Span {
  Int((spot >> (field_bits * axis)) & ((1 << (field_bits - 1)) - 1))
}

// The top bit of each field, which a subtraction sets if it goes below 0.
const borrows: u64 = every_field << (field_bits - 1)

// The spot in the middle of two others, rounded down.
pub inline fn halfway(a: Spot, b: Spot) -> Spot { ((a +% b) >> 1) & ~borrows }

// A cuboid of spots, which includes both of its corners.
pub data Region { low: Spot, high: Spot }

pub inline fn Region.between(a: Spot, b: Spot) -> Region {
  claim if is_spot(a) and is_spot(b) {
    result.is_valid() and every axis in 0..3 {
      field_of(result.low, axis) == min(field_of(a, axis), field_of(b, axis))
        and field_of(result.high, axis) == max(field_of(a, axis), field_of(b, axis))
    }
  } by bits

  Region { low: a -% excess(a, b), high: b +% excess(a, b) }
}

// Takes in the whole of each chunk that the region is in.
pub inline fn Region.widened(self) -> Region {
  claim if @is_valid() {
    result.is_valid() and every axis in 0..3 {
      field_of(result.low, axis) == field_of(@low, axis) / 16 * 16
        and field_of(result.high, axis) == field_of(@high, axis) / 16 * 16 + 15
    }
  } by bits

  Region { low: corner_of(@low, 1), high: @high | (15 * every_field) }
}

pub inline fn Region.has(self, spot: Spot) -> Bool {
  (((spot -% @low) | (@high -% spot)) & borrows) == 0
}

// The slots that the region has any of, in the node whose lowest cell is at `corner`.
pub inline fn Region.slots(self, corner: Spot, level: LowLevel) -> u64 {
  far_corner = corner | (((u64(4) << (2 * level)) - 1) * every_field)
  is_apart = (((far_corner -% @low) | (@high -% corner)) & borrows) != 0
  slots = slots_onward(0, slot_at(excess(@low, corner), level))
    & slots_onward(7, slot_at(excess(far_corner, @high), level) ^ 63)
  if is_apart { 0 } else { slots }
}

// In each field, how much larger a is than b, or else 0.
inline fn excess(a: Spot, b: Spot) -> Spot {
  claim if is_spot(a) and is_spot(b) {
    is_spot(result) and every axis in 0..3 {
      field_of(result, axis) == max(field_of(a, axis) - field_of(b, axis), 0)
    }
  } by bits

  difference = (a | borrows) -% b
  is_larger = difference & borrows
  difference & (is_larger -% (is_larger >> (field_bits - 1)))
}

// Visits each column of leaves in the cuboid from `first` to `last`. It passes the column's lowest
// spot, and the mask of the cells that are in the cuboid along x and z.
pub inline fn each_column(first: Spot, last: Spot, visit: fn(Spot, u64)) {
  each_slab(
    first,
    last,
    2,
    u64.max_value(),
    (slab, cells) => each_slab(slab, last, 0, cells, visit),
  )
}

// Steps from leaf to leaf along one axis.
inline fn each_slab(first: Spot, last: Spot, axis: Axis, cells: u64, visit: fn(Spot, u64)) {
  shift = field_bits * axis
  var spot = first, rest = cells & slots_from(axis, field_of(first, axis) & 3)
  loop {
    decreases leaves_until(spot, last, axis)

    is_last = ((spot ^ last) & (u64(0xf_fffc) << shift)) == 0
    visit(spot, if is_last { rest & slots_up_to(axis, field_of(last, axis) & 3) } else { rest })
    if is_last { return }
    proof step_nears_last(spot, last, axis)
    spot +%= u64(4) << shift
    rest = cells
  }
}

spec fn leaves_until(spot: Spot, last: Spot, axis: Axis) -> u64 {
  shift = field_bits * axis + 2
  ((last >> shift) -% (spot >> shift)) & 0x3_ffff
}

proof fn step_nears_last(spot: Spot, last: Spot, axis: Axis) {
  spec shift = field_bits * axis
  claim ((spot ^ last) & (u64(0xf_fffc) << shift)) == 0
    or leaves_until(spot +% (u64(4) << shift), last, axis) < leaves_until(spot, last, axis) by bits
}
