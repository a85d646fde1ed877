test "a filter passes just the kinds on its list, or just the others" (kinds: List<Block>, n: u16) {
  (passing, counting) = (Filter.passing(kinds), Filter.counting_only(kinds))
  for block in [n] + kinds.flat_map(kind => [kind, kind ^ 1, kind ^ 64, kind ^ 32_768]) {
    expect passing.counts(block) == not kinds.has(block)
    expect counting.counts(block) == kinds.has(block) and no_filter.counts(block)
  }
}

test "a list may be empty, or have every kind twice" {
  size = each(0, 2 * 65_536)
  kinds = List.filled_by(size, n => u16.wrap(n))
  (passing, counting) = (Filter.passing(kinds), Filter.counting_only(kinds))
  for n in 0..65_536 {
    expect passing.counts(u16(n)) == (size == 0) and counting.counts(u16(n)) == (size > 0)
  }
}
