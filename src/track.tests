import ./fixtures { add_run, spot }

test "a player waits, runs two legs and then stands still" {
  var track = Track(spot(0, 0), 5000)
  track.stand_until(1000)
  add_run(edit track, spot(6, 8), 5000)
  add_run(edit track, spot(6, 12), 2000)

  expect track.end().time == 5000
  expect track.position(0) == spot(0, 0) and track.position(1000) == spot(0, 0)
  expect track.position(2000) == spot(3, 4)
  expect track.position(4000) == spot(6, 10)
  expect track.position(60_000) == spot(6, 12)
}

test "a run to where the player stands takes no time" {
  var track = Track(spot(3, 3), 5000)
  add_run(edit track, spot(3, 3), 5000)
  expect track.end().time == 0
}

test "no two moments are farther apart than the player can run" (
  start: Point,
  speed: RunSpeed,
  legs: List<(u8, Point)>,
  time: u16,
  later_by: u16,
) {
  var track = Track(start, speed)
  for (pause, point) in legs {
    track.stand_until(track.end().time + pause)
    add_run(edit track, point, speed)
  }

  // Positions between waypoints are rounded to the micrometer.
  moved = distance(track.position(time), track.position(Int(time) + later_by))
  expect moved <= speed * later_by + 3
}

test "cutting a leg short changes nothing before the cut" (x: u16, y: u16) {
  aim = Waypoint { time: 100, point: Point { x, y } }
  var whole = Track(spot(0, 0), 1000), cut = Track(spot(0, 0), 1000)
  until = 1 + Int(x) % 100
  whole.head_for(aim, 100)
  cut.head_for(aim, until)
  expect every time in 0..=100 { cut.position(time) == whole.position(min(time, until)) }
}
