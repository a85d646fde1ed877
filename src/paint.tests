import random

// How many records are in use.
pub fn records_in_use(mixes: Mixes) -> Int {
  mixes.few.size - mixes.vacant_few.size + mixes.many.size - mixes.vacant_many.size
}

pub fn records_for(paint: Paint) -> Int { Int(paint >= mixed) }

pub fn bytes_in_use(mixes: Mixes) -> Int {
  mixes.storage_bytes() - 24 * mixes.vacant_few.size - 128 * mixes.vacant_many.size
}

// What README.md allows a leaf that has these blocks, however it came by them.
pub fn bytes_needed(blocks: [Block]) -> Int {
  var counts = Map<Block, Int>()
  for block in blocks { counts.increment(block) }
  strays = blocks.size - (counts.values().max() else 0)
  if strays <= 2 { 0 } else if counts.size <= 4 { 24 } else { 128 }
}

data Leaf { solid: u64 = 0, paint: Paint = 0, model: [Block; 64] = [0; 64] }

test "paints behave like a block for each cell, and no record is lost" (seed: Int) {
  var rng = random.new(seed), mixes = Mixes.new(), leaves = [Leaf {}; 2]
  kinds: [Block; 7] = [0, 65_535, 1, 64, 32_768, 7, 8]
  (kind_count, reach) = (rng.between(2, 7), if rng.chance(0.5) { 4 } else { 64 })
  passed = kinds.filter(_ => rng.chance(0.5))
  filter = Filter.passing(passed)
  for _ in 0..60 {
    which = rng.below(2)
    edit leaf = leaves[which]
    cells = match rng.below(8) {
      0 => rng.next() | 1
      1 => (rng.next() & rng.next() & rng.next()) | 2
      else => u64(1) << rng.below(reach)
    }

    if rng.chance(0.25) {
      leaf.solid &= ~cells
      leaf.paint = mixes.shrunk(leaf.paint, leaf.solid)
    } else {
      block = kinds[rng.below(kind_count)]
      leaf.paint = mixes.painted(leaf.paint, leaf.solid, cells, block)
      leaf.solid |= cells
      for slot in 0..64 {
        if ((cells >> slot) & 1) == 1 { leaf.model[slot] = block }
      }
    }

    expect records_in_use(mixes) == leaves.sum(each_leaf => records_for(each_leaf.paint))
    expect leaves.all(each_leaf => 64.all_below(slot => {
      ((each_leaf.solid >> slot) & 1) == 0
        or mixes.block(each_leaf.paint, slot) == each_leaf.model[slot]
    }))

    Leaf { solid, paint, model } = leaves[which]
    asked = solid & (rng.next() | rng.next())
    counted = mixes.counted(paint, asked, filter)
    expect 64.all_below(slot => {
      ((counted >> slot) & 1) == ((asked >> slot) & u64(not passed.has(model[slot])))
    })
  }
}

test "one kind with two specks needs no record" {
  var mixes = Mixes.new()
  paint = mixes.painted(mixes.painted(5, ~u64(1), 1, 6), ~u64(4), 4, 7)
  expect [0, 1, 2].map(slot => mixes.block(paint, slot)) == [6, 5, 7]
  expect mixes.storage_bytes() == 0
}
