import ./browser { shown_at }
import ./fixtures { Sketch, add_run, seeded_play, spot }
import ./geometry { between, distance }
import ./timeline { resolve }

test "a track becomes an animation that holds still at both ends" {
  var track = Track(spot(1, 2), 5000)
  add_run(edit track, spot(7, 10), 5000)
  expect Stage { pixels_per_meter: 100.0, end: 2700 }.moving(frames_of(track.waypoints)).text()
    == "<animateTransform attributeName='transform' type='translate' calcMode='spline'"
      + " keySplines='0 0 1 1;0 0 1 1;0 0 1 1' values='100,200;100,200;700,1000;700,1000'"
      + " keyTimes='0;0.16;0.56;1' dur='5000ms' repeatCount='indefinite'/>"
}

test "steps in a straight line become one frame, and a turn or a change of speed is kept" {
  var track = Track(spot(0, 0), 5000)
  for x in 1..=20 {
    add_run(edit track, spot(x, 0), if x <= 10 { 5000 } else { 2000 })
  }

  add_run(edit track, spot(20, 2), 2000)
  expect frames_until(track, 9000).map(frame => frame.time) == [0, 2000, 7000, 8000]
}

test "a thinned track passes every waypoint on time" {
  for track in resolve(seeded_play(each(0..20), [:chases])).tracks {
    kept = thinned(track.waypoints)
    expect kept.last() == track.end()
    for waypoint in track.waypoints[1..] {
      ahead = kept.partition_point(other => other.time < waypoint.time)
      (from, to) = (kept[ahead - 1], kept[ahead])
      shown = between(from.point, to.point, waypoint.time - from.time, to.time - from.time)
      expect distance(shown, waypoint.point) < 150
    }
  }
}

// In centimeters, since these tests draw at 100 pixels to the meter.
fn error_at(element: Html, time: Time, point: Point) -> F64 {
  (x, y) = shown_at(element.text(), time)
  (x - F64(point.x) / 1e4).hypot(y - F64(point.y) / 1e4)
}

test "the animation shows each player and the ball where they are" (sketch: Sketch) {
  timeline = resolve(sketch.play()) catch _ { return }
  stage = Stage {
    pixels_per_meter: 100.0,
    end: timeline.times.values().max() else panic("a pass is tried"),
  }

  ball = stage.moving(ball_frames(timeline))
  players = timeline.tracks.map(track => stage.moving(frames_until(track, stage.end)))
  for step in 0..=12 {
    time = stage.end * step / 12
    for id, track in timeline.tracks {
      expect error_at(players[id], time, track.position(time)) < 0.1
    }

    match timeline.ball.transfers.last_where(transfer => transfer.flight.kick.time <= time) {
      // The animation spreads the last millisecond's overshoot, at most 2.1 cm here, over the
      // flight.
      some(pass) if time < pass.flight.arrival() =>
        expect error_at(ball, time, pass.flight.position(time - pass.flight.kick.time)) < 2.2
      some(pass) => expect error_at(ball, time, timeline.tracks[pass.to].position(time)) < 0.1
      none => expect error_at(ball, time, timeline.tracks[timeline.ball.first].position(time)) < 0.1
    }
  }
}
