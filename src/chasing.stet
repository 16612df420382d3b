// Puts a mark or a press on its defender's track.
part proofs/chasing

import ./geometry {
  Point, Time, between, distance, is_within, is_within_longer, partway, partway_keeps_its_distance,
  partway_keeps_to_speed, squared_distance,
}
import ./play { Chase, Play, PlayerId, Target }
import ./possession { Kicked }
import ./threat { Reaction }
import ./track { Track, Waypoint, agree_until, place_at, rests_at_the_end }

const step_time = 100  // The claims have the number itself, so that a slip here is caught.

// What defenders go by. `kicks` is in order of time.
pub data Scene { tracks: [Track], kicks: [Kicked], first_passer: PlayerId, reaction: Reaction }

pub spec fn are_in_order(kicks: [Kicked]) -> Bool {
  every j in 0..kicks.size {
    every i in 0..j { kicks[i].kick.time <= kicks[j].kick.time }
  }
}

// Who a defender is after, going by the play as it was at `earlier`.
spec fn followed(target: Target, scene: Scene, earlier: Int) -> PlayerId {
  if target is :player(marked) { return marked }
  scene.kicks.last_where(kicked => kicked.kick.time <= earlier)?.pass.receiver
    else scene.first_passer
}

// A defender who looks at `time` sees their target as they were a reaction time earlier.
pub spec fn seen_at(target: Target, scene: Scene, time: Int) -> Point? {
  opaque
  track = try scene.tracks.get(followed(target, scene, time - scene.reaction))
  place_at(track, max(time - scene.reaction, 0))
}

// Where a step of 0.1 s leads: straight toward `seen`, as far as the speed and the gap allow.
spec fn step_goal(from: Point, seen: Point, chase: Chase) -> Point {
  opaque
  length = min(100 * chase.speed, squared_distance(from, seen).isqrt() - chase.gap)
  if length > 0 { partway(from, seen, length, distance(from, seen)) } else { from }
}

// A step never beats the line's speed, and never ends inside the gap unless it's a standstill.
proof fn step_does_no_harm(from: Point, seen: Point, chase: Chase) {
  spec goal = step_goal(from, seen, chase)
  claim is_within(from, goal, 100 * chase.speed)
  claim goal == from or squared_distance(goal, seen) >= chase.gap * chase.gap
  claim if is_within(from, seen, chase.gap) { goal == from }

  root = squared_distance(from, seen).isqrt()
  length = min(100 * chase.speed, root - chase.gap)
  if length > 0 {
    partway_keeps_to_speed(from, seen, length, distance(from, seen), 1)
    partway_keeps_its_distance(from, seen, length, distance(from, seen), chase.gap)
  }
}

// From `time` on, the defender moves steadily along one step, until that or the chase ends.
pub spec fn is_step(track: Track, chase: Chase, seen: Point, time: Int, end: Int) -> Bool {
  opaque
  from = place_at(track, time)
  every moment in time..min(time + 100, end) + 1 {
    place_at(track, moment) == partway(from, step_goal(from, seen, chase), moment - time, 100)
  }
}

// The defender takes one step after another, each toward what they see as it begins.
pub spec fn is_chase(track: Track, chase: Chase, scene: Scene, start: Time, end: Time) -> Bool {
  opaque
  start <= end and every step in 0..(end - start).ceil_div(100) {
    seen_at(chase.target, scene, start + 100 * step) is some(seen)
      and is_step(track, chase, seen, start + 100 * step, end)
  }
}

fn Scene.sighting(self, target: Target, time: Time) -> Point {
  proved require are_in_order(@kicks)
  claim seen_at(target, self, time) == result

  // This is below 0 until they've had time to react, so even a kick at 0 isn't seen too soon.
  earlier = time - @reaction
  player = match target {
    :player(marked) => marked
    :ball => {
      seen = @kicks.partition_point(kicked => kicked.kick.time <= earlier)
      if seen == 0 { @first_passer } else { @kicks[seen - 1].pass.receiver }
    }
  }

  @tracks[player].position(max(earlier, 0))
}

// Returns a sighting for each step that begins from `start` on, and before `end`.
pub fn Scene.sightings(self, target: Target, start: Time, end: Time) -> List<Point> {
  require start <= end
  proved require are_in_order(@kicks)
  claim result.size == (end - start).ceil_div(100)
  claim every step, seen in result { seen_at(target, self, start + 100 * step) == seen }

  steps = (end - start).ceil_div(step_time)
  List.filled_by(steps, step => @sighting(target, start + step * step_time))
}

// Where a whole step ends. Each rounding shortens it, so it's never too fast or inside the gap.
fn step_end(from: Point, seen: Point, chase: Chase) -> Point {
  claim result == step_goal(from, seen, chase)

  room = squared_distance(from, seen).isqrt() - chase.gap
  if room <= 0 { return from }
  between(from, seen, min(room, chase.speed * step_time), distance(from, seen))
}

// Takes a step toward each of the sightings. The last is cut short if `end` comes first.
pub fn pursue(edit track: Track, chase: Chase, sightings: [Point], start: Time, end: Time) {
  require chase.speed <= track.top_speed and track.end().time <= start <= end
  require sightings.size == (end - start).ceil_div(step_time)
  claim agree_until(old track, track, start)
  claim (old track).end().time <= start and track.end().time == end
  claim every step, seen in sightings { is_step(track, chase, seen, start + 100 * step, end) }

  for step, seen in sightings {
    invariant every done in 0..step {
      is_step(track, chase, sightings[done], start + 100 * done, end)
    }

    time = start + step * step_time
    take_step(edit track, chase, seen, time, end)
  }

  spec before = track
  track.stand_until(end)
  prove every step, seen in sightings { is_step(track, chase, seen, start + 100 * step, end) } by {
    step_stays(before, track, chase, seen, start + 100 * step, end, end)
  }
}

// Standing adds nothing to the track, so a long wait takes no room.
fn take_step(edit track: Track, chase: Chase, seen: Point, time: Time, end: Time) {
  proved require chase.speed <= track.top_speed and track.end().time <= time < end
  claim agree_until(old track, track, time) and track.end().time <= min(time + 100, end)
  claim is_step(track, chase, seen, time, end)

  from = track.end().point
  to = step_end(from, seen, chase)
  proof rests_at_the_end(track)
  if to == from { return }
  proof step_does_no_harm(from, seen, chase)
  proof is_within_longer(from, to, 100 * chase.speed, 100 * track.top_speed)
  track.stand_until(time)
  track.head_for(Waypoint { time: time + step_time, point: to }, min(time + step_time, end))
}
