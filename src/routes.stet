// Says when a box can get from one place to another without passing through a block, for the claims
// of slides. It has no code.

import ./crossing { Crossing, Offset, Travel }
import ./filtered { Filtered }
import ./moves { Move, Time }
import ./space { Hitbox }

// Where a box is.
pub spec data Place { low: [Int; 3], high: [Int; 3] }

pub spec fn place_of(box: Hitbox) -> Place { Place { low: box.low.axes(), high: box.high.axes() } }

pub spec fn Place.raised(self, rise: Int) -> Place {
  Place { low: [@low[0], @low[1] + rise, @low[2]], high: [@high[0], @high[1] + rise, @high[2]] }
}

// A slide's whole motion, which none of its legs goes against or beyond on any axis.
pub type Way = [Int; 3]

pub spec fn is_along(travel: Travel, way: Way) -> Bool {
  every axis in 0..3 { min(way[axis], 0) <= travel[axis] <= max(way[axis], 0) }
}

// A slide has a leg for each axis on which it's stopped, and one more for the rest of its motion.
pub const max_legs = 4

pub spec fn has_clear_way(view: Filtered, way: Way, start: Place, end: Place) -> Bool {
  any legs in 0..=max_legs { has_route(view, way, start, end, legs) }
}

// The box has a clear way to the foot of a ledge, and is in no block as it rises from there to
// `top`.
pub spec fn has_way_up(view: Filtered, way: Way, start: Place, rise: Offset, top: Place) -> Bool {
  foot = top.raised(-rise)
  has_clear_way(view, way, start, foot) and can_rise(view, foot, rise)
}

pub spec fn can_rise(view: Filtered, foot: Place, rise: Offset) -> Bool {
  opaque

  is_clear_until(view, Move { low: foot.low, high: foot.high, travel: [0, rise, 0] }, time_of(none))
}

// The box gets from start to end in this many straight legs, each of which is clear.
pub spec fn has_route(view: Filtered, way: Way, start: Place, end: Place, legs: Int) -> Bool {
  opaque

  any places: [Place] { is_route(view, way, start, end, legs, places) }
}

spec fn is_route(
  view: Filtered,
  way: Way,
  start: Place,
  end: Place,
  legs: Int,
  places: [Place],
) -> Bool {
  places.size == legs + 1
    and legs >= 0
    and places[0] == start
    and places[legs] == end
    and every leg in 0..legs { has_leg(view, way, places[leg], places[leg + 1]) }
}

// A leg is the first part of some move. The box is in no block at any moment of that part, and its
// place is then rounded by less than a unit.
spec fn has_leg(view: Filtered, way: Way, start: Place, end: Place) -> Bool {
  opaque

  any travel: Travel {
    any until: Time {
      move = Move { low: start.low, high: start.high, travel }
      is_along(travel, way)
        and is_clear_until(view, move, until)
        and is_rounded_to(move, until, end)
    }
  }
}

pub spec fn is_clear_until(view: Filtered, move: Move, until: Time) -> Bool {
  until.is_in_move() and every cell: [Int; 3] {
    every time: Time {
      if view.has_block(cell) and move.overlaps(cell, time) {
        until.gone * time.whole < time.gone * until.whole
      }
    }
  }
}

pub spec fn is_rounded_to(move: Move, time: Time, end: Place) -> Bool {
  every axis in 0..3 {
    gone = end.low[axis] - move.low[axis]
    end.high[axis] - move.high[axis] == gone
      and -time.whole < move.travel[axis] * time.gone - gone * time.whole < time.whole
  }
}

// When a move reaches its stop, or with none, its end.
pub spec fn time_of(stop: Crossing?) -> Time {
  crossing = stop else return Time { gone: 1, whole: 1 }
  Time { gone: crossing.distance, whole: crossing.speed }
}

proof fn route_is_known(
  view: Filtered,
  way: Way,
  start: Place,
  end: Place,
  legs: Int,
  places: [Place],
) {
  require is_route(view, way, start, end, legs, places)
  claim has_route(view, way, start, end, legs)
}

proof fn route_is_longer(
  view: Filtered,
  way: Way,
  start: Place,
  turn: Place,
  end: Place,
  legs: Int,
  places: [Place],
) {
  require legs < max_legs,
    is_route(view, way, start, turn, legs, places),
    has_leg(view, way, turn, end)
  claim has_route(view, way, start, end, legs + 1)

  spec longer = places + [end]
  prove every leg in 0..legs + 1 { has_leg(view, way, longer[leg], longer[leg + 1]) }
}

pub proof fn route_starts(view: Filtered, way: Way, start: Place) {
  claim has_route(view, way, start, start, 0)

  route_is_known(view, way, start, start, 0, [start])
}

pub proof fn route_goes_on(
  view: Filtered,
  way: Way,
  start: Place,
  legs: Int,
  move: Move,
  until: Time,
  end: Place,
) {
  spec turn = Place { low: move.low, high: move.high }

  require 0 <= legs < max_legs, has_route(view, way, start, turn, legs)
  require is_along(move.travel, way),
    is_clear_until(view, move, until),
    is_rounded_to(move, until, end)

  claim has_route(view, way, start, end, legs + 1)

  prove every places: [Place] {
    if is_route(view, way, start, turn, legs, places) { has_route(view, way, start, end, legs + 1) }
  } by {
    route_is_longer(view, way, start, turn, end, legs, places)
  }
}

// A box that stops at a crossing is within a unit of its exact place.
pub proof fn stop_is_rounded(move: Move, stop: Crossing, gone: Travel, end: Place) {
  require stop.is_in_move(move.travel), stop.has_gone(move.travel, gone)
  require every axis in 0..3 {
    end.low[axis] == move.low[axis] + gone[axis] and end.high[axis] == move.high[axis] + gone[axis]
  }

  claim is_rounded_to(move, time_of(stop), end)
}
