// Times batches of any one of the six queries.

import voxels { Block, Face, Filter, Hitbox, Motion, Point, World }
import ./checks { Wrong, check }
import ./timing { check_ratio, time }

const no_filter = Filter.passing([])

pub type Query = cast | can_see | sweep | slide | overlaps | each_in

// A ray starts at the box's low corner. `overlaps` and `each_in` ignore the motion.
pub data Move { box: Hitbox, motion: Motion }

pub fn Move.new(from: Point, box_size: Motion, motion: Motion) -> Move {
  Move { box: Hitbox { low: from, high: from.moved(box_size) }, motion }
}

// What a query has to find, to count as stopped. Where it doesn't say, anything will do.
pub data Obstacle {
  block: Block? = none,      // What `cast` or `sweep` hits.
  face: Face? = none,        // What stops `slide`.
  block_count: Int? = none,  // How many `each_in` visits.
}

// The query is asked for each of the moves, `repeats` times over.
pub data Batch {
  query: Query,
  moves: List<Move>,
  obstacle: Obstacle = Obstacle {},
  repeats: Int = 1,
}

pub data Run { time: Duration, stop_count: Int }

pub fn Batch.run(self, world: World, filter: Filter = no_filter) -> Run {
  var stop_count = 0
  taken = time(() => {
    for _ in 0..@repeats {
      stop_count += @moves.count(move => @is_stopped(world, filter, move))
    }
  })

  Run { time: taken, stop_count }
}

fn Batch.is_stopped(self, world: World, filter: Filter, move: Move) -> Bool {
  Move { box, motion } = move
  match @query {
    :cast => @obstacle.is_hit(world.cast(box.low, box.low.moved(motion), filter)?.block)
    :can_see => not world.can_see(box.low, box.low.moved(motion), filter)
    :sweep => @obstacle.is_hit(world.sweep(box, motion, filter).hit?.block)
    :slide => {
      slid = world.slide(box, motion, filter)
      face = @obstacle.face else return slid.box.low != box.low.moved(motion)
      slid.was_stopped_by(face)
    }
    :overlaps => world.overlaps(box, filter)
    :each_in => {
      var count = 0
      world.each_in(box, filter, (_, _) => { count += 1 })
      if @obstacle.block_count is some(wanted) { count == wanted } else { count > 0 }
    }
  }
}

fn Obstacle.is_hit(self, found: Block?) -> Bool {
  if @block is none { found is not none } else { found == @block }
}

// The first of two runs has to be stopped as often as the second, and be about as fast.
pub fn check_as_fast<E>(name: Str, run_pair: fn() -> (Run, Run) fails E) fails E | Wrong {
  check_ratio(name, max_percent: 150, _ => {
    (first, second) = run_pair()
    check(first.stop_count == second.stop_count, "{name}: the answers differ")
    (first.time, second.time)
  })
}
