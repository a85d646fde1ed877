import random

// How many items would fit in the runs that are in use.
pub fn room_in_use<T: Plain>(pool: Pool<T>) -> Int {
  var used = pool.items.size
  for class, starts in pool.vacant { used -= starts.size << class }
  used
}

data Run { first: Size = 0, model: List<Int> = [] }

test "runs behave like separate lists, and no room is lost" (seed: Int) {
  var rng = random.new(seed), pool = Pool<Int>.new(), runs = List.filled(3, Run {})
  for step in 0..900 {
    edit run = runs[rng.below(3)]
    length = run.model.size

    // The runs mostly grow until they're full, and then mostly shrink.
    grows = rng.chance(if step < 400 { 0.85 } else { 0.15 })
    if grows and length < 64 {
      at = rng.below(length + 1)
      run.first = pool.insert(run.first, length, at, step)
      run.model.insert(at, step)
    } else if length > 0 {
      at = rng.below(length)
      run.first = pool.remove(run.first, length, at)
      run.model.remove(at)
    }

    for each_run in runs {
      expect pool.items[each_run.first..][..each_run.model.size] == each_run.model
    }

    expect room_in_use(pool) == runs.sum(each_run => capacity_for(each_run.model.size))
  }
}

pub fn capacity_for(length: Int) -> Int {
  [0, 1, 2, 4, 8, 16, 32, 64].first_where(capacity => capacity >= length) else panic("too long")
}

test "a run that keeps growing and shrinking takes no more room" {
  var pool = Pool<Int>.new(), first: Size = 0
  for length in 0..32 { first = pool.insert(first, length, 0, length) }
  for _ in 0..100 { first = pool.remove(pool.insert(first, 32, 5, -1), 33, 5) }
  expect pool.items.size == 1 + 2 + 4 + 8 + 16 + 32 + 64
}
