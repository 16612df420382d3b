// Puts a run on its player's track.
import ./geometry { Point, Time, partway }
import ./play { Run }
import ./track { RunSpeed, Track, agree_until, leg_time, place_at, rests_at_the_end }

// How long it takes to run from `from` to each of the stops in turn.
spec fn run_time(from: Point, stops: [Point], speed: RunSpeed) -> Int {
  claim result >= 0

  last = stops.last() else return 0
  others = stops[..stops.size - 1]
  run_time(from, others, speed) + leg_time(others.last() else from, last, speed)
}

// Where such a runner is after `elapsed`. Each leg is straight and steady.
spec fn place_on_run(from: Point, stops: [Point], speed: RunSpeed, elapsed: Int) -> Point {
  last = stops.last() else return from
  others = stops[..stops.size - 1]
  (turn, end) = (run_time(from, others, speed), run_time(from, stops, speed))
  if elapsed <= turn { return place_on_run(from, others, speed, elapsed) }
  if elapsed >= end {
    last
  } else {
    partway(others.last() else from, last, elapsed - turn, end - turn)
  }
}

// The player sets off at `start` from wherever they are, and makes the run with no pause.
pub spec fn is_run(track: Track, run: Run, start: Time, end: Time) -> Bool {
  from = place_at(track, start)
  end == start + run_time(from, run.stops, run.speed) and every moment in start..end + 1 {
    place_at(track, moment) == place_on_run(from, run.stops, run.speed, moment - start)
  }
}

// Returns when the run ends.
pub fn follow(edit track: Track, run: Run, start: Time) -> Time {
  claim result >= start
  claim agree_until(old track, track, start)
  claim (old track).end().time <= start and track.end().time == result
  claim is_run(track, run, start, result)

  spec from = track.end().point
  track.stand_until(start)
  proof rests_at_the_end(old track)
  for done, stop in run.stops {
    invariant track.end().time == start + run_time(from, run.stops[..done], run.speed)
    invariant track.end().point == (run.stops[..done].last() else from)
    invariant every moment in start..track.end().time + 1 {
      place_at(track, moment) == place_on_run(from, run.stops[..done], run.speed, moment - start)
    }

    track.run_to(stop, run.speed)
    proof rests_at_the_end(track)
    prove run.stops[..done + 1][..done] == run.stops[..done]
  }

  track.end().time
}
