// Puts a mark or a press on its defender's track.
import ./geometry { Point, Time, between, distance, squared_distance }
import ./play { Chase, PlayerId, Target }
import ./possession { Kicked }
import ./threat { Reaction }
import ./track { Track, Waypoint }

const step_time = 100

// What defenders go by. `kicks` is in order of time.
pub data Scene { tracks: [Track], kicks: [Kicked], first_passer: PlayerId, reaction: Reaction }

// Where a defender who looks at `time` sees their target.
fn Scene.sighting(self, target: Target, time: Time) -> Point {
  // This is below 0 until they've had time to react, so even a kick at 0 isn't seen too soon.
  earlier = time - @reaction
  player = match target {
    :player(marked) => marked
    :ball => {
      seen = @kicks.partition_point(kicked => kicked.kick.time <= earlier)
      if seen == 0 { @first_passer } else { @kicks[seen - 1].pass.receiver }
    }
  }

  @tracks[player].position(max(earlier, 0))
}

// Returns a sighting for each step that begins from `start` on, and before `end`.
pub fn Scene.sightings(self, target: Target, start: Time, end: Time) -> List<Point> {
  require start <= end

  steps = (end - start).ceil_div(step_time)
  List.filled_by(steps, step => @sighting(target, start + step * step_time))
}

// Where a whole step ends. Each rounding shortens it, so it's never too fast or inside the gap.
fn step_end(from: Point, seen: Point, chase: Chase) -> Point {
  room = squared_distance(from, seen).isqrt() - chase.gap
  if room <= 0 { return from }
  between(from, seen, min(room, chase.speed * step_time), distance(from, seen))
}

// Takes a step toward each of the sightings. The last is cut short if `end` comes first.
pub fn pursue(edit track: Track, chase: Chase, sightings: [Point], start: Time, end: Time) {
  require chase.speed <= track.top_speed and track.end().time <= start <= end
  require sightings.size == (end - start).ceil_div(step_time)

  for step, seen in sightings {
    from = track.end().point
    to = step_end(from, seen, chase)
    if to == from { continue }
    time = start + step * step_time
    track.stand_until(time)
    track.head_for(Waypoint { time: time + step_time, point: to }, min(time + step_time, end))
  }

  track.stand_until(end)
}
