// Where one player is at every moment.
import ./geometry { Point, Time, between, distance, is_within, is_within_longer }

// In millimeters a second. The top is above any sprinter's.
pub type RunSpeed = Int where 100 <= it <= 15_000

pub data Waypoint { time: Time, point: Point }

// The player moves steadily from each waypoint to the next, and stands at the last one.
pub type Track { pub readonly top_speed: RunSpeed, pub readonly waypoints: List<Waypoint> }
  claim @waypoints.size > 0 and @waypoints[0].time == 0
  // Nobody runs faster than their listed speed.
  claim every i in 1..@waypoints.size { is_possible(@waypoints[i - 1], @waypoints[i], @top_speed) }

spec fn is_possible(from: Waypoint, to: Waypoint, speed: Int) -> Bool {
  from.time < to.time and is_within(from.point, to.point, speed * (to.time - from.time))
}

pub fn Track.new(start: Point, top_speed: RunSpeed) -> Track {
  claim result.top_speed == top_speed

  Track { top_speed, waypoints: [Waypoint { time: 0, point: start }] }
}

pub fn Track.end(self) -> Waypoint { @waypoints[@waypoints.size - 1] }

pub fn Track.stand_until(edit self, time: Time) {
  require time >= @end().time
  claim @top_speed == old @top_speed

  last = @end()
  if time > last.time { @waypoints.push(Waypoint { time, point: last.point }) }
}

// The time is rounded up, so the player is never faster than `speed`.
pub fn Track.run_to(edit self, point: Point, speed: RunSpeed) {
  require speed <= @top_speed
  claim @top_speed == old @top_speed
  claim @end().point == point

  last = @end()
  if point == last.point { return }
  length = distance(last.point, point)
  duration = length.ceil_div(speed)
  proof is_within_longer(last.point, point, length, @top_speed * duration)
  @waypoints.push(Waypoint { time: last.time + duration, point })
}

pub fn Track.position(self, time: Time) -> Point {
  passed = @waypoints.partition_point(waypoint => waypoint.time <= time)
  from = @waypoints[passed - 1]
  to = @waypoints.get(passed) else return from.point
  between(from.point, to.point, time - from.time, to.time - from.time)
}

// Returns the part of the track between two times, including both ends.
pub fn Track.route(self, from: Time, to: Time) -> List<Waypoint> {
  require from <= to

  var route: List<Waypoint> = [Waypoint { time: from, point: @position(from) }]
  if from == to { return route }
  first = @waypoints.partition_point(waypoint => waypoint.time <= from)
  route.extend(@waypoints[first..@waypoints.partition_point(waypoint => waypoint.time < to)])
  route.push(Waypoint { time: to, point: @position(to) })
  route
}
