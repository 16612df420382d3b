// Where one player is at every moment.
import ./geometry {
  Point, Time, between, distance, is_within, is_within_longer, partway, partway_keeps_to_speed,
}

// In millimeters a second. The top is above any sprinter's.
pub type RunSpeed = Int where 100 <= it <= 15_000

pub data Waypoint { time: Time, point: Point }

// The player moves steadily from each waypoint to the next, and stands at the last one.
pub type Track {
  pub readonly top_speed: RunSpeed,
  pub readonly waypoints: List<Waypoint>,
  // Where the leg to each waypoint was heading, which is farther on if it was cut short. Places are
  // rounded along the whole leg, so a cut doesn't move the player by even a micrometer before it.
  aims: List<Waypoint>,
}
  claim @waypoints.size > 0 and @waypoints[0].time == 0
  claim every j in 0..@waypoints.size {
    every i in 0..j { @waypoints[i].time < @waypoints[j].time }
  }
  // Nobody runs faster than their listed speed.
  claim every i in 1..@waypoints.size { is_possible(@waypoints[i - 1], @waypoints[i], @top_speed) }
  claim @aims.size == @waypoints.size
    and every i in 1..@waypoints.size { is_on_the_way(@waypoints[i - 1], @waypoints[i], @aims[i]) }

spec fn is_on_the_way(from: Waypoint, to: Waypoint, aim: Waypoint) -> Bool {
  from.time < to.time <= aim.time
    and to.point == partway(from.point, aim.point, to.time - from.time, aim.time - from.time)
}

pub spec fn is_possible(from: Waypoint, to: Waypoint, speed: Int) -> Bool {
  from.time < to.time and is_within(from.point, to.point, speed * (to.time - from.time))
}

// Where the player is: partway to the first waypoint that's still ahead, or else at the last.
pub spec fn place_at(track: Track, time: Int) -> Point {
  opaque
  ahead = track.waypoints.find_where(waypoint => waypoint.time > time) else return track.end().point
  if ahead == 0 { return track.waypoints[0].point }
  (from, to) = (track.waypoints[ahead - 1], track.aims[ahead])
  partway(from.point, to.point, time - from.time, to.time - from.time)
}

// The two tracks are one player's, and only differ after `time`.
pub spec fn agree_until(a: Track, b: Track, time: Int) -> Bool {
  a.top_speed == b.top_speed
    and every moment in 0..time + 1 { place_at(a, moment) == place_at(b, moment) }
}

// The player stands at `point` from `time` on.
pub spec fn rests_from(track: Track, time: Int, point: Point) -> Bool {
  every moment: Time {
    if moment >= time { place_at(track, moment) == point }
  }
}

pub proof fn rests_at_the_end(track: Track) {
  claim rests_from(track, track.end().time, track.end().point)
}

pub fn Track.new(start: Point, top_speed: RunSpeed) -> Track {
  claim result.top_speed == top_speed
  claim result.end() == Waypoint { time: 0, point: start }

  first = Waypoint { time: 0, point: start }
  Track { top_speed, waypoints: [first], aims: [first] }
}

pub fn Track.end(self) -> Waypoint {
  claim @waypoints.last() == result

  @waypoints[@waypoints.size - 1]
}

// Moves steadily toward `aim`, but only until `until`.
pub fn Track.head_for(edit self, aim: Waypoint, until: Time) {
  spec from = (old self).end()

  proved require @end().time < until <= aim.time and is_possible(@end(), aim, @top_speed)
  claim agree_until(old self, self, from.time) and @end().time == until
  claim every moment: Time {
    if moment >= from.time {
      place_at(self, moment)
        == partway(from.point, aim.point, min(moment, until) - from.time, aim.time - from.time)
    }
  }

  last = @end()
  point = between(last.point, aim.point, until - last.time, aim.time - last.time)
  proof partway_keeps_to_speed(
    last.point,
    aim.point,
    until - last.time,
    aim.time - last.time,
    @top_speed,
  )
  @waypoints.push(Waypoint { time: until, point })
  @aims.push(aim)
}

pub fn Track.stand_until(edit self, time: Time) {
  require time >= @end().time
  claim @top_speed == old @top_speed
  claim @end() == Waypoint { time, point: (old self).end().point }
  claim every moment: Time { place_at(self, moment) == place_at(old self, moment) }

  last = @end()
  if time > last.time { @head_for(Waypoint { time, point: last.point }, time) }
}

// Takes `duration` to get to `point`, even if the player is already there.
pub fn Track.run_for(edit self, duration: Time, point: Point) {
  spec from = (old self).end()

  proved require distance(@end().point, point) <= @top_speed * duration
  claim agree_until(old self, self, from.time)
  claim @end().point == point and @end().time == from.time + duration
  claim every moment in from.time..@end().time {
    place_at(self, moment) == partway(from.point, point, moment - from.time, duration)
  }

  last = @end()
  proof is_within_longer(last.point, point, distance(last.point, point), @top_speed * duration)
  if duration > 0 {
    @head_for(Waypoint { time: last.time + duration, point }, last.time + duration)
  }
}

pub fn Track.position(self, time: Time) -> Point {
  claim result == place_at(self, time)

  passed = @waypoints.partition_point(waypoint => waypoint.time <= time)
  from = @waypoints[passed - 1]
  to = @aims.get(passed) else return from.point
  between(from.point, to.point, time - from.time, to.time - from.time)
}

// Returns the part of the track between two times, including both ends.
pub fn Track.route(self, from: Time, to: Time) -> List<Waypoint> {
  require from <= to

  var route: List<Waypoint> = [Waypoint { time: from, point: @position(from) }]
  if from == to { return route }
  first = @waypoints.partition_point(waypoint => waypoint.time <= from)
  route.extend(@waypoints[first..@waypoints.partition_point(waypoint => waypoint.time < to)])
  route.push(Waypoint { time: to, point: @position(to) })
  route
}
