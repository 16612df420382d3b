import ./fixtures { add_run, spot }
import ./geometry { meter }

// It rolls 10 t - t² meters in t seconds, and stops after 5 seconds and 25 meters.
const kick = Kick { from: spot(0, 0), time: 1000, speed: 10_000, slowing: 2000 }

fn standing(point: Point) -> Track { Track(point, 5000) }

fn running(from: Point, to: Point, speed: Int) -> Track {
  var track = Track(from, speed)
  track.stand_until(kick.time)
  add_run(edit track, to, speed)
  track
}

expect kick.rolling_time() == 5000 and kick.range() == 25 * meter
expect kick.rolled(1000) == 9 * meter and kick.rolled(3000) == 21 * meter

test "a pass to a standing player slows on its way" {
  flight = kick.aim_at(standing(spot(16, 0))) else panic("it's in range")
  expect flight.duration == 2000 and flight.arrival() == 3000
  expect flight.position(0) == spot(0, 0)
  expect flight.position(1000) == spot(9, 0)
  expect flight.position(2000) == spot(16, 0)
}

test "a pass leads a runner" {
  // After 4 seconds the ball has rolled 24 meters, and the runner has come 16 down the line.
  flight = kick.aim_at(running(spot(24, 16), spot(24, 0), 4000)) else panic("it's in range")
  expect flight.to == spot(24, 0) and flight.duration == 4000
}

test "a ball that could meet a runner twice meets them the first time" {
  // 10 t - t² = 8 + 4 t when t is 2, and again when it's 4.
  flight = kick.aim_at(running(spot(8, 0), spot(90, 0), 4000)) else panic("it's in range")
  expect flight.to == spot(16, 0) and flight.duration == 2000
}

test "the edge of the ball's range is reachable, and no more" {
  expect kick.aim_at(standing(spot(25, 0))) is not none
  expect kick.aim_at(standing(Point { x: 25 * meter + 1, y: 0 })) is none
}

test "a runner can outrun the ball" {
  expect kick.aim_at(running(spot(10, 0), spot(90, 0), 5000)) is none
}

test "a ball that has stopped doesn't wait for a late runner" {
  expect kick.aim_at(running(spot(60, 0), spot(10, 0), 5000)) is none
}

test "a short pass says where it stops, and how far short it is then and at its nearest" {
  // The runner is 10 + 5 t meters away, so the ball gains on them for 2.5 seconds.
  short = ShortPass(kick, running(spot(10, 0), spot(90, 0), 5000))
  expect kick.stop_time() == 6000 and short.resting_place() == spot(25, 0)
  expect short
    == ShortPass { kick, receiver_at: spot(35, 0), final_miss: 10 * meter, nearest_miss: 3_750_000 }
}

test "a pass between players on one spot still takes time" {
  expect kick.aim_at(standing(spot(0, 0)))?.duration == 1
}

test "the time to a standing player is the quadratic formula's" (
  to: Point,
  speed: KickSpeed,
  slowing: Slowing,
) {
  v = F64(speed) / 1e3
  a = F64(slowing) / 1e3
  d = F64(to.x).hypot(F64(to.y)) / 1e6
  flight = Kick { ..kick, speed, slowing }.aim_at(standing(to))
  spare = v * v / (2.0 * a) - d
  if spare < -0.001 { expect flight is none }
  if spare > 0.001 {
    duration = flight?.duration else panic("it's in range")
    expect (F64(duration) - (v - (v * v - 2.0 * a * d).sqrt()) / a * 1e3).abs() < 1.2
  }
}
