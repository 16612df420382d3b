// Puts a run on its player's track.
import ./geometry { Distance, Point, Time, distance, partway }
import ./pacing { are_possible, keep_pace, leg_times }
import ./play { Run }
import ./track { Track, agree_until, place_at, rests_at_the_end }

// Where the leg to each stop begins.
spec fn leg_start(from: Point, stops: [Point], leg: Int) -> Point { stops.get(leg - 1) else from }

spec fn are_the_lengths(lengths: [Distance], from: Point, stops: [Point]) -> Bool {
  lengths.size == stops.size
    and every leg, stop in stops { lengths[leg] == distance(leg_start(from, stops, leg), stop) }
}

// The player goes straight and steadily from a to b, and gets there after `duration`.
spec fn is_leg(track: Track, a: Point, b: Point, start: Int, duration: Int) -> Bool {
  place_at(track, start + duration) == b and every moment in start..start + duration {
    place_at(track, moment) == partway(a, b, moment - start, duration)
  }
}

// The player sets off at `start` from wherever they are, and goes to each stop in turn with no
// pause. `times` says how long each leg takes.
spec fn is_timed_run(
  track: Track,
  run: Run,
  start: Time,
  lengths: [Distance],
  times: [Time],
) -> Bool {
  from = place_at(track, start)
  are_the_lengths(lengths, from, run.stops)
    and are_possible(times, lengths, track.top_speed)
    and keep_pace(times, lengths, run.pace, track.top_speed)
    and every leg, stop in run.stops {
      is_leg(track, leg_start(from, run.stops, leg), stop, start + times[..leg].sum(), times[leg])
    }
}

pub spec fn is_run(track: Track, run: Run, start: Time, end: Time) -> Bool {
  any lengths: List<Distance> {
    any times: List<Time> {
      is_timed_run(track, run, start, lengths, times) and end == start + times.sum()
    }
  }
}

// Returns when the run ends.
pub fn follow(edit track: Track, run: Run, start: Time) -> Time {
  claim result >= start
  claim agree_until(old track, track, start)
  claim (old track).end().time <= start and track.end().time == result
  claim is_run(track, run, start, result)

  from = track.end().point
  lengths: List<Distance> = List.filled_by(
    run.stops.size,
    leg => distance(run.stops.get(leg - 1) else from, run.stops[leg]),
  )
  times = leg_times(lengths, run.pace, track.top_speed)
  track.stand_until(start)
  proof rests_at_the_end(old track)
  for leg, stop in run.stops { track.run_for(times[leg], stop) }
  track.end().time
}
