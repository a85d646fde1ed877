// Says which block each solid cell of a leaf holds. Most leaves have one kind, or a speck or two of
// another, and that fits in one word. A leaf's paint always takes as little room as its blocks
// allow, and what it says about an empty cell means nothing.

import ./filter { Filter }
import ./space { Block }
import ./tree { Slot, bit }
import ./vacancies { store }

// Below `mixed`, the low 16 bits are the block in every cell, apart from up to two specks in the
// bits above them. So a block is also the paint of a leaf that has no other kind. From `mixed` up,
// the low bit says whether it's a Few or a Many, and the rest are its index.
pub type Paint = Int where 0 <= it

const mixed = 1 << 62

// A speck is 0 if there's none. Otherwise it's a block, with 64 + its slot in the bits above.
const speck_bits = 23

type Speck = Int where 0 <= it < 1 << speck_bits

// Up to four kinds, in 16 bits each. A cell's bits in `low` and `high` are the index of its kind.
data Few { kinds: u64, low: u64 = 0, high: u64 = 0 }

type Many = [Block; 64]

// What doesn't fit in the paints themselves.
pub type Mixes {
  few: List<Few> = [],
  many: List<Many> = [],
  vacant_few: List<Size> = [],
  vacant_many: List<Size> = [],
}

pub fn Mixes.new() -> Mixes { Mixes {} }

pub fn Mixes.storage_bytes(self) -> Int { 24 * @few.size + 128 * @many.size }

inline fn specks_of(paint: Paint) -> (Speck, Speck) {
  ((paint >> 16) & ((1 << speck_bits) - 1), (paint >> (16 + speck_bits)) & ((1 << speck_bits) - 1))
}

// The mask of the cell that a speck is in.
inline fn cell_of(speck: Speck) -> u64 { u64(speck >> 22) << ((speck >> 16) & 63) }

inline fn speck_of(slot: Slot, block: Block) -> Speck { ((64 + slot) << 16) + block }

inline fn speckled(base: Block, first: Speck, second: Speck) -> Paint {
  base + (first << 16) + (second << (16 + speck_bits))
}

inline fn block_of(bits: Int) -> Block { u16(bits & 0xffff) }

inline fn index_of(paint: Paint) -> Int { (paint & (mixed - 1)) >> 1 }

inline fn is_few(paint: Paint) -> Bool { (paint & (mixed + 1)) == mixed }

// This is `block`, with 0 wherever that would panic.
pub spec fn Mixes.block_in(self, paint: Int, slot: Slot) -> Block {
  opaque

  if not 0 <= paint <= Int.max_value() { return 0 }
  if paint < mixed { return speckled_block(paint, slot) }
  if is_few(paint) {
    return (@few.get(index_of(paint)) else Few { kinds: 0 }).block(slot)
  }

  many = @many.get(index_of(paint)) else return 0
  many[slot]
}

pub inline fn Mixes.block(self, paint: Paint, slot: Slot) -> Block {
  claim result == @block_in(paint, slot)

  if paint < mixed { return speckled_block(paint, slot) }
  if not is_few(paint) { return @many[index_of(paint)][slot] }
  @few[index_of(paint)].block(slot)
}

inline fn speckled_block(paint: Paint, slot: Slot) -> Block {
  (first, second) = specks_of(paint)
  under = if second >> 16 == 64 + slot { second } else { paint }
  block_of(if first >> 16 == 64 + slot { first } else { under })
}

// Those of a leaf's solid `cells` whose blocks count.
pub inline fn Mixes.counted(self, paint: Paint, cells: u64, filter: Filter) -> u64 {
  claim @is_counted(result, paint, cells, filter)

  if paint < 1 << 16 { return cells & all_if(filter.counts(block_of(paint))) }
  @counted_in_mix(paint, cells, filter)
}

pub spec fn Mixes.is_counted(self, counted: u64, paint: Int, cells: u64, filter: Filter) -> Bool {
  every slot in 0..64 {
    has_bit(counted, slot) == (has_bit(cells, slot) and filter.counts(@block_in(paint, slot)))
  }
}

// It asks the filter once for each kind, unless there are many.
simd fn Mixes.counted_in_mix(self, paint: Paint, cells: u64, filter: Filter) -> u64 {
  claim @is_counted(result, paint, cells, filter)

  if paint < mixed {
    (first, second) = specks_of(paint)
    base = all_if(filter.counts(block_of(paint)))
    return cells & with_speck(with_speck(base, second, filter), first, filter)
  }

  if is_few(paint) and @few.get(index_of(paint)) is some(few) { return cells & few.counted(filter) }
  var counted: u64 = 0, rest = cells
  while rest != 0 {
    invariant rest & ~cells == 0 and @is_counted(counted, paint, cells & ~rest, filter)

    slot: Slot = rest.trailing_zeros()
    counted |= u64(filter.counts(@block(paint, slot))) << slot
    rest &= rest - 1
  }

  counted
}

inline fn with_speck(counted: u64, speck: Speck, filter: Filter) -> u64 {
  claim every slot in 0..64 {
    has_bit(result, slot)
      == if speck >> 16 == 64 + slot {
        filter.counts(block_of(speck))
      } else {
        has_bit(counted, slot)
      }
  }

  (counted & ~cell_of(speck)) | (cell_of(speck) & all_if(filter.counts(block_of(speck))))
}

inline fn all_if(is_so: Bool) -> u64 { u64.wrap(-Int(is_so)) }

// Returns a leaf's paint after a block is put in `cells`. `solid` are the cells that had one.
pub inline fn Mixes.painted(
  edit self,
  paint: Paint,
  solid: u64,
  cells: u64,
  block: Block,
) -> Paint {
  others = solid & ~cells
  is_reused = is_few(paint) and others != 0 and @few[index_of(paint)].reuse(cells, block)
  result = if is_reused { paint } else { @with_new_kind(paint, others, cells, block) }

  // A leaf that only gains cells never needs less room.
  if others == solid { result } else { @shrunk(result, solid | cells) }
}

// Returns the smallest paint for a leaf that has just these cells left, and frees any record that
// it no longer needs.
pub inline fn Mixes.shrunk(edit self, paint: Paint, solid: u64) -> Paint {
  if paint < mixed { paint } else { @shrunk_record(paint, solid) }
}

simd fn Mixes.shrunk_record(edit self, paint: Paint, solid: u64) -> Paint {
  index = index_of(paint)
  few = if is_few(paint) { @few[index] } else { Few.of(@many[index], solid) else return paint }
  if few.as_specks(solid) is some(specks) {
    @release(paint)
    return specks
  }

  if is_few(paint) { return paint }
  @release(paint)
  @stored(few)
}

fn Mixes.stored(edit self, few: Few) -> Paint {
  mixed + 2 * store(edit @few, edit @vacant_few, few)
}

fn Mixes.with_new_kind(edit self, paint: Paint, others: u64, cells: u64, block: Block) -> Paint {
  if others == 0 {
    @release(paint)
    return block
  }

  if paint < mixed { return @with_specks(paint, others, cells, block) }
  var result = paint
  if is_few(paint) {
    if @few[index_of(paint)].replace_unused(others, cells, block) { return paint }
    var many: Many = [0; 64]
    for slot in 0..64 { many[slot] = @block(paint, slot) }
    @release(paint)
    result = mixed + 2 * store(edit @many, edit @vacant_many, many) + 1
  }

  edit many = @many[index_of(result)]
  var rest = cells
  while rest != 0 {
    many[rest.trailing_zeros()] = block
    rest &= rest - 1
  }

  result
}

inline fn Mixes.with_specks(
  edit self,
  paint: Paint,
  others: u64,
  cells: u64,
  block: Block,
) -> Paint {
  base = block_of(paint)
  var (first, second) = specks_of(paint)
  if (cell_of(second) & others) == 0 { second = 0 }
  if (cell_of(first) & others) == 0 { (first, second) = (second, 0) }
  if block != base {
    if second != 0 or not cells.is_power_of_two() {
      var few = Few { kinds: 0 }
      for kind, each_block in [base, block_of(first), block_of(second), block] {
        few.name(kind, each_block)
      }

      _ = few.reuse(cell_of(first), block_of(first))
      _ = few.reuse(cell_of(second), block_of(second))
      _ = few.reuse(cells, block)

      // Most of the cells may now be of some other kind than `base`.
      return few.as_specks(others | cells) else @stored(few)
    }

    (first, second) = (speck_of(cells.trailing_zeros(), block), first)
  }

  speckled(base, first, second)
}

// Frees what a paint refers to, when its leaf no longer needs it.
pub fn Mixes.release(edit self, paint: Paint) {
  if paint < mixed { return }
  if is_few(paint) { @vacant_few.push(index_of(paint)) } else { @vacant_many.push(index_of(paint)) }
}

type Kind = Int where 0 <= it < 4

// The blocks in the `solid` cells, unless they're of more than four kinds.
inline fn Few.of(many: Many, solid: u64) -> Few? {
  var few = Few { kinds: 0 }, rest = solid
  while rest != 0 {
    slot: Slot = rest.trailing_zeros()
    (cell, block) = (bit(slot), many[slot])
    if not few.reuse(cell, block) and not few.replace_unused(solid & ~rest, cell, block) {
      return none
    }

    rest &= rest - 1
  }

  few
}

inline fn Few.block(self, slot: Slot) -> Block {
  u16.wrap(@kinds >> (16 * ((@low >> slot) & 1) + 32 * ((@high >> slot) & 1)))
}

inline fn Few.cells_of(self, kind: Kind) -> u64 {
  (if (kind & 1) == 1 { @low } else { ~@low }) & (if kind >= 2 { @high } else { ~@high })
}

inline fn Few.counted(self, filter: Filter) -> u64 {
  claim every slot in 0..64 { has_bit(result, slot) == filter.counts(@block(slot)) }

  var counted: u64 = 0
  for kind in 0..4 {
    counted |= @cells_of(kind) & all_if(filter.counts(u16.wrap(@kinds >> (16 * kind))))
  }

  counted
}

// A paint that needs no record, if all but two of the `solid` cells are of one kind.
inline fn Few.as_specks(self, solid: u64) -> Paint? {
  for kind in 0..4 {
    strays = solid & ~@cells_of(kind)
    if strays.count_ones() <= 2 {
      base = u16.wrap(@kinds >> (16 * kind))
      return speckled(base, @first_speck(strays), @first_speck(strays & (strays -% 1)))
    }
  }

  none
}

// A speck for the first of these cells, or 0 if there are none.
inline fn Few.first_speck(self, cells: u64) -> Speck {
  if cells == 0 { return 0 }
  slot: Slot = cells.trailing_zeros()
  speck_of(slot, @block(slot))
}

// Gives `cells` the first of the kinds that's this block, if any is.
inline fn Few.reuse(edit self, cells: u64, block: Block) -> Bool {
  // Subtracting 1 from each kind borrows first in the lowest one that's 0.
  each_kind: u64 = 0x0001_0001_0001_0001
  differences = @kinds ^ (u64(block) * each_kind)
  matches = (differences -% each_kind) & ~differences & (each_kind << 15)
  if matches == 0 { return false }
  @assign(cells, matches.trailing_zeros() >> 4)
  true
}

inline fn Few.name(edit self, kind: Kind, block: Block) {
  @kinds = (@kinds & ~(u64(0xffff) << (16 * kind))) | (u64(block) << (16 * kind))
}

inline fn Few.assign(edit self, cells: u64, kind: Kind) {
  @low = (@low & ~cells) | (cells * u64(kind & 1))
  @high = (@high & ~cells) | (cells * u64(kind >> 1))
}

// Gives `cells` a kind that none of the others have, if there is one, and makes it this block.
fn Few.replace_unused(edit self, others: u64, cells: u64, block: Block) -> Bool {
  for kind in 0..4 {
    if (@cells_of(kind) & others) == 0 {
      @name(kind, block)
      @assign(cells, kind)
      return true
    }
  }

  false
}
