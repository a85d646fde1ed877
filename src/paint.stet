// Says which block each solid cell of a leaf holds. Most leaves have one kind, or a speck or two of
// another, and that fits in one word. What a paint says about an empty cell means nothing, so
// erasing a cell leaves the paint alone.

import ./space { Block }
import ./tree { Slot }

// Below `mixed`, the low 16 bits are the block in every cell, apart from up to two specks in the
// bits above them. So a block is also the paint of a leaf that has no other kind. From `mixed` up,
// the low bit says whether it's a Few or a Many, and the rest are its index.
pub type Paint = Int where 0 <= it

const mixed = 1 << 62

// A speck is 0 if there's none. Otherwise it's a block, with 64 + its slot in the bits above.
const speck_bits = 23

type Speck = Int where 0 <= it < 1 << speck_bits

// Up to four kinds, in 16 bits each. A cell's bits in `low` and `high` are the index of its kind.
data Few { kinds: u64, low: u64 = 0, high: u64 = 0 }

type Many = [Block; 64]

// What doesn't fit in the paints themselves.
pub type Mixes {
  few: List<Few> = [],
  many: List<Many> = [],
  vacant_few: List<Size> = [],
  vacant_many: List<Size> = [],
}

pub fn Mixes.new() -> Mixes { Mixes {} }

pub fn Mixes.storage_bytes(self) -> Int { 24 * @few.size + 128 * @many.size }

inline fn specks_of(paint: Paint) -> (Speck, Speck) {
  ((paint >> 16) & ((1 << speck_bits) - 1), (paint >> (16 + speck_bits)) & ((1 << speck_bits) - 1))
}

// The mask of the cell that a speck is in.
inline fn cell_of(speck: Speck) -> u64 { u64(speck >> 22) << ((speck >> 16) & 63) }

inline fn block_of(bits: Int) -> Block { u16(bits & 0xffff) }

inline fn index_of(paint: Paint) -> Int { (paint & (mixed - 1)) >> 1 }

inline fn is_few(paint: Paint) -> Bool { (paint & (mixed + 1)) == mixed }

pub inline fn Mixes.block(self, paint: Paint, slot: Slot) -> Block {
  if paint < mixed {
    (first, second) = specks_of(paint)
    under = if second >> 16 == 64 + slot { second } else { paint }
    return block_of(if first >> 16 == 64 + slot { first } else { under })
  }

  if not is_few(paint) { return @many[index_of(paint)][slot] }
  few = @few[index_of(paint)]
  u16.wrap(few.kinds >> (16 * ((few.low >> slot) & 1) + 32 * ((few.high >> slot) & 1)))
}

// Returns a leaf's paint after a block is put in `cells`. `others` are the rest of its solid cells.
pub inline fn Mixes.painted(
  edit self,
  paint: Paint,
  others: u64,
  cells: u64,
  block: Block,
) -> Paint {
  if is_few(paint) and others != 0 and @few[index_of(paint)].reuse(cells, block) { return paint }
  @with_new_kind(paint, others, cells, block)
}

fn Mixes.with_new_kind(edit self, paint: Paint, others: u64, cells: u64, block: Block) -> Paint {
  if others == 0 {
    @release(paint)
    return block
  }

  if paint < mixed { return @with_specks(paint, others, cells, block) }
  var result = paint
  if is_few(paint) {
    if @few[index_of(paint)].replace_unused(others, cells, block) { return paint }
    var many: Many = [0; 64]
    for slot in 0..64 { many[slot] = @block(paint, slot) }
    @release(paint)
    result = mixed + 2 * store(edit @many, edit @vacant_many, many) + 1
  }

  edit many = @many[index_of(result)]
  var rest = cells
  while rest != 0 {
    many[rest.trailing_zeros()] = block
    rest &= rest - 1
  }

  result
}

inline fn Mixes.with_specks(
  edit self,
  paint: Paint,
  others: u64,
  cells: u64,
  block: Block,
) -> Paint {
  base = block_of(paint)
  var (first, second) = specks_of(paint)
  if (cell_of(second) & others) == 0 { second = 0 }
  if (cell_of(first) & others) == 0 { (first, second) = (second, 0) }
  if block != base {
    if second != 0 or not cells.is_power_of_two() {
      var few = Few { kinds: 0 }
      for kind, each_block in [base, block_of(first), block_of(second), block] {
        few.name(kind, each_block)
      }

      _ = few.reuse(cell_of(first), block_of(first))
      _ = few.reuse(cell_of(second), block_of(second))
      _ = few.reuse(cells, block)
      return mixed + 2 * store(edit @few, edit @vacant_few, few)
    }

    (first, second) = (((64 + cells.trailing_zeros()) << 16) + block, first)
  }

  base + (first << 16) + (second << (16 + speck_bits))
}

// Frees what a paint refers to, when its leaf no longer needs it.
pub fn Mixes.release(edit self, paint: Paint) {
  if paint < mixed { return }
  if is_few(paint) { @vacant_few.push(index_of(paint)) } else { @vacant_many.push(index_of(paint)) }
}

// Puts an item in a place that was freed, or else in a new one, and returns its index.
pub fn store<T: Plain>(edit items: List<T>, edit vacant: List<Size>, item: T) -> Size {
  if vacant.pop() is some(index) {
    items[index] = item
    return index
  }

  items.push(item)
  items.size - 1
}

type Kind = Int where 0 <= it < 4

// Gives `cells` the first of the kinds that's this block, if any is.
inline fn Few.reuse(edit self, cells: u64, block: Block) -> Bool {
  // Subtracting 1 from each kind borrows first in the lowest one that's 0.
  each_kind: u64 = 0x0001_0001_0001_0001
  differences = @kinds ^ (u64(block) * each_kind)
  matches = (differences -% each_kind) & ~differences & (each_kind << 15)
  if matches == 0 { return false }
  @assign(cells, matches.trailing_zeros() >> 4)
  true
}

inline fn Few.name(edit self, kind: Kind, block: Block) {
  @kinds = (@kinds & ~(u64(0xffff) << (16 * kind))) | (u64(block) << (16 * kind))
}

inline fn Few.assign(edit self, cells: u64, kind: Kind) {
  @low = (@low & ~cells) | (cells * u64(kind & 1))
  @high = (@high & ~cells) | (cells * u64(kind >> 1))
}

// Gives `cells` a kind that none of the others have, if there is one, and makes it this block.
fn Few.replace_unused(edit self, others: u64, cells: u64, block: Block) -> Bool {
  for kind in 0..4 {
    low = if (kind & 1) == 1 { @low } else { ~@low }
    high = if kind >= 2 { @high } else { ~@high }
    if (low & high & others) == 0 {
      @name(kind, block)
      @assign(cells, kind)
      return true
    }
  }

  false
}
