// Says when the window's place may be reviewed, and when it may be trimmed. A review takes a pass
// over the tree, and a trim one over the window, so each waits for enough edits to pay for it.

// The next review is due once as many blocks have been added as there were, or a seventh as many
// erased. An area that now has 7/8 of them therefore had over 3/4 at the last review, which is
// enough to be found and given the window.
const erase_weight = 7

pub type Schedule {
  erased_count: Int = 0,  // How many blocks have been erased in all.
  next_trim: Int = 0,     // The `erased_count` from which the window may be trimmed.
  next_review: Int = 0,   // The `turnover` at which the window's place is next reviewed.
  missed_count: Int = 0,  // How many blocks it has failed to grow to since a review.
  missed_limit: Int = 0,  // With more than this, a review comes early.
}

pub fn Schedule.new() -> Schedule { Schedule {} }

pub inline fn Schedule.count_erased_block(edit self) { @erased_count += 1 }

// `block_count` is how many blocks the world has now.
pub inline fn Schedule.is_review_due(self, block_count: Size) -> Bool {
  @turnover(block_count) >= @next_review
}

// Called at a review that was due. An early one doesn't put off the next.
pub fn Schedule.plan_next_review(edit self, block_count: Size) {
  @next_review = @turnover(block_count) + block_count
  (@missed_count, @missed_limit) = (0, 0)
}

// Counts all the blocks that have ever been added, and by their weight those that were erased.
fn Schedule.turnover(self, block_count: Size) -> Int {
  block_count + (1 + erase_weight) * @erased_count
}

// Counts blocks that the window has failed to take in, and returns true if that calls for an early
// review. One may not help, so each waits for more of them than the last.
pub fn Schedule.count_missed(edit self, count: Int) -> Bool {
  @missed_count += count
  if @missed_count <= @missed_limit { return false }
  (@missed_count, @missed_limit) = (0, 4 * @missed_limit + 1)
  true
}

pub fn Schedule.may_trim(self) -> Bool { @erased_count >= @next_trim }

// Called when the window grows. Growing again after a trim takes another pass, so a block has to be
// erased for each of its chunks before it's trimmed.
pub fn Schedule.delay_trim(edit self, chunk_count: Int) { @next_trim = @erased_count + chunk_count }
