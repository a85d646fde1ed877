// Times work in ways that hold up on a shared machine, whose speed changes from moment to moment.

import ./checks { Wrong, check }

const usual_rounds = 101

pub fn time<E>(work: fn() fails E) -> Duration fails E {
  began = Clock.monotonic()
  work()
  Clock.monotonic() - began
}

// The shortest time that the work takes in any round.
pub fn best_time<E>(rounds: Int = usual_rounds, work: fn() fails E) -> Duration fails E {
  var best = 1h
  for _ in 0..rounds { best = min(best, time(work)) }
  best
}

// Given a round's number, `time_pair` times two short runs, one just after the other. In most
// rounds, the first has to take at most `max_percent` of the second's time.
pub fn check_ratio<E>(
  name: Str,
  max_percent: Int,
  rounds: Int = usual_rounds,
  time_pair: fn(Int) -> (Duration, Duration) fails E,
) fails E | Wrong {
  var slow_count = 0, best = (1h, 1h)
  for round in 0..rounds {
    (first, second) = time_pair(round)
    slow_count += Int(first * 100 > second * max_percent)
    best = (min(best.0, first), min(best.1, second))
  }

  Console.print("{name}: {best.0} against {best.1}")
  check(2 * slow_count < rounds, "{name}: slow in {slow_count} of {rounds} rounds")
}
