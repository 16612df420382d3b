import ./ball { Kick }
import ./fixtures { add_run, spot }
import ./geometry { meter }
import ./play { Gap, Pass }
import ./track { RunSpeed }

// Player 0 stands at 0,0. Player 1 stands at 10,0, and after 5 s runs down the pitch at 5 m/s.
fn two_tracks() -> List<Track> {
  var runner = Track(spot(10, 0), 5000)
  runner.stand_until(5000)
  add_run(edit runner, spot(10, 20), 5000)
  [Track(spot(0, 0), 5000), runner]
}

// Follows player 1 from 20,0 at 4 m/s, with a gap of 1 m and a reaction time of 0.25 s.
fn marker(start: Time, end: Time) -> Track {
  tracks = two_tracks()
  scene = Scene { tracks, kicks: [], first_passer: 0, reaction: 250 }
  chase = Chase { target: :player(1), gap: meter, speed: 4000 }
  var track = Track(spot(20, 0), 6000)
  pursue(edit track, chase, scene.sightings(chase.target, start, end), start, end)
  track
}

test "a marker closes to the gap, and stands until they've seen their player go" {
  track = marker(30, 9000)
  expect track.position(30) == spot(20, 0) and track.position(1030) == spot(16, 0)

  // The 23rd step only has 0.2 m to go, and takes its whole 0.1 s over that.
  expect track.position(2280) == Point { x: 11_100_000, y: 0 }
  expect track.position(2330) == spot(11, 0)

  // The step at 5.23 s sees the play at 4.98 s, so the next is the first to follow.
  expect track.position(5330) == spot(11, 0) and track.position(5331) != spot(11, 0)
}

test "a mark can end in mid-step, or as it starts" {
  expect marker(0, 250).end() == Waypoint { time: 250, point: spot(19, 0) }
  expect marker(70, 70).end() == Waypoint { time: 70, point: spot(20, 0) }
}

test "a presser sees a kick just a reaction time later, even one that opens the play" {
  (time, reaction) = (each(0, 1000), each(1, 250))
  kick = Kick { from: spot(0, 0), time, speed: 12_000, slowing: 2000 }
  pass = Pass { number: 1, receiver: 1, kick: 12_000 }
  (tracks, kicks) = (two_tracks(), [Kicked { action: 0, pass, kick }])
  scene = Scene { tracks, kicks, first_passer: 0, reaction }
  expect scene.sighting(:ball, time + reaction - 1) == spot(0, 0)
  expect scene.sighting(:ball, time + reaction) == spot(10, 0)
}

test "a step goes as far as the speed and the gap allow, and no farther" (
  from: Point,
  near: (u16, u16),
  gap: Gap,
  speed: RunSpeed,
) {
  seen = Point { x: (from.x - 300 * Int(near.0)).abs(), y: (from.y - 300 * Int(near.1)).abs() }
  to = step_end(from, seen, Chase { target: :ball, gap, speed })
  length = (distance(from, seen) - gap).clamp(0, speed * 100)
  expect length - 4 <= distance(from, to) <= length
  expect distance(to, seen) <= distance(from, seen) - length + 4
  expect to == from or squared_distance(to, seen) >= gap * gap
}
