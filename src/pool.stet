// Keeps many short runs of items in one list. A packed node of the tree has a run, with a child for
// each bit of its mask, so that absent children take no room.
//
// A run's capacity is its length rounded up to a power of two. Its owner knows that length from the
// mask, so a run needs no header.

pub type Length = Int where 0 <= it <= 64

// The runs of class k have room for 2^k items.
const class_count = 7

pub type Pool<T: Plain> {
  pub items: List<T>,
  vacant: [List<Size>; class_count],  // Where the unused runs of each class start.
}

pub fn Pool.new() -> Pool<T> { Pool { items: [], vacant: [[], [], [], [], [], [], []] } }

// Inserts an item at position `at` of the run that starts at `first`, and returns where the run
// starts now. A run with no items has no start, so then `first` is ignored.
pub fn Pool.insert(edit self, first: Size, length: Length, at: Length, item: T) -> Size {
  require at <= length < 64

  if length == 0 { return @allocate(1, item) }
  var start = first
  if length.is_power_of_two() {
    start = @allocate(length + 1, item)
    @items.copy_items(first, start, at)
    @release(first, length)
  }

  @items.copy_items(first + at, start + at + 1, length - at)
  @items[start + at] = item
  start
}

// Removes the item at position `at` of a run, and returns where the run starts now.
pub fn Pool.remove(edit self, first: Size, length: Length, at: Length) -> Size {
  require at < length

  if length == 1 {
    @release(first, 1)
    return 0
  }

  // The run moves, and doesn't just give up its second half. Halves are never joined again, so a
  // run that kept growing and shrinking would take new memory each time.
  var start = first
  if (length - 1).is_power_of_two() {
    start = @allocate(length - 1, @items[first])
    @items.copy_items(first, start, at)
    @release(first, length)
  }

  @items.copy_items(first + at + 1, start + at, length - at - 1)
  start
}

// Finds room for a run, whose first item is then `filler`.
fn Pool.allocate(edit self, length: Length, filler: T) -> Size {
  require length > 0

  class = class_of(length)
  if @vacant[class].pop() is some(start) {
    @items[start] = filler
    return start
  }

  start = @items.size
  @items.grow_by(1 << class, filler)
  start
}

// The items stay readable until the next run is allocated.
pub fn Pool.release(edit self, first: Size, length: Length) {
  require length > 0

  @vacant[class_of(length)].push(first)
}

fn class_of(length: Length) -> Int {
  require length > 0

  // The run fits, and would not fit in the class below.
  claim 0 <= result < class_count and length <= 1 << result < 2 * length

  (length - 1).bit_width()
}
