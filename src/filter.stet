// Says which kinds of block count for a query. The others are passed, as if they'd been erased.

must only panic explicitly

import ./space { Block }

// It has a bit for every kind, so it takes 8 KB whatever its list was.
pub type Filter {
  internal readonly may_pass: Bool,  // If not, a query needn't look up any block's kind.
  passed: [u64; 1024],
}

// What a query has if it's given none.
pub const no_filter = Filter { may_pass: false, passed: [0; 1024] }

// Passes these kinds, and counts all the others.
pub fn Filter.passing(kinds: [Block]) -> Filter {
  claim every block: Block { result.counts(block) == not kinds.has(block) }

  Filter { may_pass: not kinds.is_empty(), passed: bits_of(kinds) }
}

// Counts these kinds, and passes all the others.
pub fn Filter.counting_only(kinds: [Block]) -> Filter {
  claim every block: Block { result.counts(block) == kinds.has(block) }

  var passed = bits_of(kinds)
  for edit word in passed { word = ~word }
  Filter { may_pass: true, passed }
}

// Whether a block of this kind counts.
pub inline fn Filter.counts(self, block: Block) -> Bool {
  not @may_pass or not is_set(@passed, block)
}

inline fn is_set(bits: [u64; 1024], block: Block) -> Bool {
  ((bits[block >> 6] >> (block & 63)) & 1) == 1
}

fn bits_of(kinds: [Block]) -> [u64; 1024] {
  claim every block: Block { is_set(result, block) == kinds.has(block) }

  var bits = [u64(0); 1024]
  for kind in kinds { bits[kind >> 6] |= u64(1) << (kind & 63) }

  bits
}
