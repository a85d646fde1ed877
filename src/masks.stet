// Works on all 64 slots of a node at once. Bit x + 4y + 16z of a mask stands for slot (x, y, z).

must only panic explicitly

import ./crossing { Travel }
import ./space { Axis }
import ./tree { Slot }

// A slot's position along one axis.
pub type Digit = Int where 0 <= it < 4

// The slots whose position is from `low` to `high` on every axis.
pub fn slots_between(low: [Digit; 3], high: [Digit; 3]) -> u64 {
  claim every slot in 0..64 {
    has_bit(result, slot)
      == (low[0] <= slot % 4 <= high[0]
        and low[1] <= slot / 4 % 4 <= high[1]
        and low[2] <= slot / 16 <= high[2])
  } by bits

  row = run_of_bits(low[0], high[0], 1) * 0x1111_1111_1111_1111
  layer = run_of_bits(low[1], high[1], 4) * 0x0001_0001_0001_0001
  row & layer & run_of_bits(low[2], high[2], 16)
}

// Groups `low` to `high` of a number's bits, which has none if they're in the wrong order.
inline fn run_of_bits(low: Digit, high: Digit, group_size: Int) -> u64 {
  ones = u64.max_value()
  (ones <<% (low * group_size)) & (ones >> (64 - (high + 1) * group_size))
}

// XOR with this mirrors a slot on each axis along which a move is falling. In the order of their
// mirrored numbers, slots that are nearer come before those that are behind them.
pub fn flip_for(travel: Travel) -> Slot {
  3 * Int(travel[0] < 0) + 12 * Int(travel[1] < 0) + 48 * Int(travel[2] < 0)
}

// For each bit of a slot's number, the slots in which it's 0.
const bit_is_clear: [u64; 6] = [
  0x5555_5555_5555_5555,
  0x3333_3333_3333_3333,
  0x0f0f_0f0f_0f0f_0f0f,
  0x00ff_00ff_00ff_00ff,
  0x0000_ffff_0000_ffff,
  0x0000_0000_ffff_ffff,
]

// Moves each slot's bit to slot ^ flip.
pub fn flipped(mask: u64, flip: Slot) -> u64 {
  claim every slot in 0..64 { has_bit(result, slot ^ flip) == has_bit(mask, slot) } by bits

  var moved = mask
  for n in 0..6 {
    gap = flip & (1 << n)
    moved = ((moved & bit_is_clear[n]) <<% gap) | ((moved & ~bit_is_clear[n]) >> gap)
  }

  moved
}

// Has a bit for each axis along which a move is falling.
pub type Octant = Int where 0 <= it < 8

pub inline fn octant_of(travel: Travel) -> Octant {
  Int(travel[0] < 0) + 2 * Int(travel[1] < 0) + 4 * Int(travel[2] < 0)
}

// A slot, and all those that a move could go on to from it.
pub inline fn slots_onward(octant: Octant, slot: Slot) -> u64 {
  claim every other in 0..64 { has_bit(result, other) == is_onward(octant, slot, other) }

  prove is_each_onward(onward)
  onward[octant][slot]
}

// The slots whose position along one axis is at least `digit`, and those where it's at most that.
pub inline fn slots_from(axis: Axis, digit: Digit) -> u64 {
  claim every slot in 0..64 { has_bit(result, slot) == (digit_of(slot, axis) >= digit) }

  slots_onward(0, digit << (2 * axis))
}

pub inline fn slots_up_to(axis: Axis, digit: Digit) -> u64 {
  claim every slot in 0..64 { has_bit(result, slot) == (digit_of(slot, axis) <= digit) }

  slots_onward(7, 63 - ((3 - digit) << (2 * axis)))
}

const onward: [[u64; 64]; 8] = all_slots_onward()

fn all_slots_onward() -> [[u64; 64]; 8] {
  var all = [[u64(0); 64]; 8]
  for octant in 0..8 {
    flip = flip_for([-(octant & 1), -(octant & 2), -(octant & 4)])
    for slot in 0..64 {
      rising = slots_between([slot & 3, (slot >> 2) & 3, slot >> 4], [3; 3])
      all[octant][slot ^ flip] = flipped(rising, flip)
    }
  }

  all
}

// The prover runs this on the table.
fn is_each_onward(all: [[u64; 64]; 8]) -> Bool {
  every octant in 0..8 {
    every slot in 0..64 {
      every other in 0..64 {
        (((all[octant][slot] >> other) & 1) == 1) == is_onward(octant, slot, other)
      }
    }
  }
}

pub fn is_onward(octant: Octant, slot: Slot, other: Slot) -> Bool {
  (if octant % 2 == 1 { other % 4 <= slot % 4 } else { other % 4 >= slot % 4 })
    and (if octant / 2 % 2 == 1 {
      other / 4 % 4 <= slot / 4 % 4
    } else {
      other / 4 % 4 >= slot / 4 % 4
    })
    and (if octant >= 4 { other / 16 <= slot / 16 } else { other / 16 >= slot / 16 })
}

pub spec fn digit_of(slot: Slot, axis: Axis) -> Digit {
  if axis == 0 { slot % 4 } else if axis == 1 { slot / 4 % 4 } else { slot / 16 }
}

// The slot that the lowest bit of a mirrored mask stands for.
pub spec fn lowest_slot(mask: u64, flip: Slot) -> Slot { (mask.trailing_zeros() & 63) ^ flip }

pub proof fn lowest_comes_off(mask: u64, slot: Slot) {
  require mask != 0

  spec lowest = mask.trailing_zeros()
  claim lowest < 64 and has_bit(mask, lowest) and if has_bit(mask, slot) { slot >= lowest } by bits
  claim has_bit(mask & (mask - 1), slot) == (has_bit(mask, slot) and slot != lowest) by bits
}

// A slot that's no further along on any axis has the lower mirrored number.
pub proof fn digits_keep_order(travel: Travel, slot: Slot, later: Slot) {
  require every axis in 0..3 {
    if travel[axis] < 0 {
      digit_of(slot, axis) >= digit_of(later, axis)
    } else {
      digit_of(slot, axis) <= digit_of(later, axis)
    }
  }

  claim is_onward(octant_of(travel), slot, later) and is_onward(octant_of(travel) ^ 7, later, slot)
  claim slot ^ flip_for(travel) <= later ^ flip_for(travel)
}

pub proof fn lowest_slot_mirrors(mask: u64, flip: Slot) {
  require mask != 0
  claim lowest_slot(mask, flip) == mask.trailing_zeros() ^ flip
    and lowest_slot(mask, flip) ^ flip == mask.trailing_zeros() by bits
  claim has_bit(mask, mask.trailing_zeros()) by bits
}

// Each slot of a mirrored mask is in another mask.
pub spec fn is_part(part: u64, whole: u64, flip: Slot) -> Bool {
  every slot in 0..64 {
    if has_bit(part, slot ^ flip) { has_bit(whole, slot) }
  }
}

pub proof fn flipping_keeps_part(part: u64, whole: u64, flip: Slot) {
  require part & ~whole == 0
  claim is_part(if part == 0 { 0 } else { flipped(part, flip) }, whole, flip)
}

pub proof fn lowest_is_in_whole(part: u64, whole: u64, flip: Slot) {
  require part != 0, is_part(part, whole, flip)
  claim has_bit(whole, lowest_slot(part, flip)) and is_part(part & (part - 1), whole, flip)
}

pub proof fn lowest_is_counted(mask: u64) {
  claim mask == 0 or mask.count_ones() == (mask & (mask - 1)).count_ones() + 1
}

pub proof fn flip_mirrors_digits(travel: Travel, slot: Slot) {
  claim every axis in 0..3 {
    digit_of(slot ^ flip_for(travel), axis)
      == if travel[axis] < 0 { 3 - digit_of(slot, axis) } else { digit_of(slot, axis) }
  }
}

pub proof fn other_slot_stays(mask: u64, flip: Slot, slot: Slot) {
  require mask != 0, slot != lowest_slot(mask, flip), has_bit(mask, slot ^ flip)
  claim has_bit(mask & (mask - 1), slot ^ flip)

  prove (slot ^ flip) ^ flip == slot by bits
}
