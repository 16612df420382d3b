// Puts a run on its player's track.
import ./geometry { Distance, Point, Time, distance, partway }
import ./pacing { Pace, are_possible, keep_pace, leg_times }
import ./track { Track, agree_until, place_at, rests_at_the_end }

// Where the leg to each stop begins.
spec fn leg_start(from: Point, stops: [Point], leg: Int) -> Point { stops.get(leg - 1) else from }

spec fn are_the_lengths(lengths: [Distance], from: Point, stops: [Point]) -> Bool {
  lengths.size == stops.size
    and every leg, stop in stops { lengths[leg] == distance(leg_start(from, stops, leg), stop) }
}

// The player goes straight and steadily from a to b, and gets there after `duration`.
spec fn is_leg(track: Track, a: Point, b: Point, start: Int, duration: Int) -> Bool {
  place_at(track, start + duration) == b and every moment in start..start + duration {
    place_at(track, moment) == partway(a, b, moment - start, duration)
  }
}

// The player sets off at `start` from wherever they are, and goes to each stop in turn with no
// pause. `times` says how long each leg takes.
spec fn is_timed_run(
  track: Track,
  stops: [Point],
  pace: Pace,
  start: Time,
  lengths: [Distance],
  times: [Time],
) -> Bool {
  from = place_at(track, start)
  are_the_lengths(lengths, from, stops)
    and are_possible(times, lengths, track.top_speed)
    and keep_pace(times, lengths, pace, track.top_speed)
    and every leg, stop in stops {
      is_leg(track, leg_start(from, stops, leg), stop, start + times[..leg].sum(), times[leg])
    }
}

pub spec fn is_run(track: Track, stops: [Point], pace: Pace, start: Time, end: Time) -> Bool {
  any lengths: List<Distance> {
    any times: List<Time> {
      is_timed_run(track, stops, pace, start, lengths, times) and end == start + times.sum()
    }
  }
}

// Adds a run through these stops, and returns when it ends.
pub fn follow(edit track: Track, stops: [Point], pace: Pace, start: Time) -> Time {
  claim result >= start
  claim agree_until(old track, track, start)
  claim (old track).end().time <= start and track.end().time == result
  claim is_run(track, stops, pace, start, result)

  from = track.end().point
  lengths: List<Distance> =
    List.filled_by(stops.size, leg => distance(stops.get(leg - 1) else from, stops[leg]))
  times = leg_times(lengths, pace, track.top_speed)
  track.stand_until(start)
  for leg, stop in stops {
    invariant track.end().time == start + times[..leg].sum()
    invariant track.end().point == leg_start(from, stops, leg)
    invariant agree_until(old track, track, start) and place_at(track, start) == from

    invariant every done in 0..leg {
      is_leg(
        track,
        leg_start(from, stops, done),
        stops[done],
        start + times[..done].sum(),
        times[done],
      )
    }

    track.run_for(times[leg], stop)
    proof rests_at_the_end(track)
  }

  prove is_timed_run(track, stops, pace, start, lengths, times)
  track.end().time
}

// Where the player goes after a run doesn't matter.
pub proof fn run_ignores_the_future(
  a: Track,
  b: Track,
  stops: [Point],
  pace: Pace,
  start: Time,
  end: Time,
) {
  require is_run(a, stops, pace, start, end), agree_until(a, b, end)
  claim is_run(b, stops, pace, start, end)

  prove every lengths: List<Distance> {
    every times: List<Time> {
      if is_timed_run(a, stops, pace, start, lengths, times) and end == start + times.sum() {
        is_timed_run(b, stops, pace, start, lengths, times)
      }
    }
  } by {
    prove every leg in 0..times.size {
      0 <= times[..leg].sum() and times[..leg].sum() + times[leg] <= times.sum()
    }
  }
}
