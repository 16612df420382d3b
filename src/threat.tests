import ./ball { Kick }
import ./fixtures { add_run, spot }
import ./track { RunSpeed }

// It rolls 10 t - t² meters along y = 20, and is received after 3 seconds at x = 31.
const flight = Flight {
  kick: Kick { from: spot(10, 20), time: 1000, speed: 10_000, slowing: 2000 },
  to: spot(31, 20),
  duration: 3000,
}

const usual = Defending { reaction: 250, reach: meter / 2 }
const instant = Defending { reaction: 0, reach: 0 }

test "a defender near the line cuts the pass out" {
  chance = best_chance(Track(spot(26, 24), 5000), flight, usual)
  expect chance.intercepts() and chance.from == spot(26, 24)
  expect chance.at.y == 20 * meter and 20 * meter < chance.at.x < 26 * meter
}

test "a defender who's too far away misses by what's left" {
  chance = best_chance(Track(spot(51, 20), 4000), flight, instant)
  expect chance == Chance { from: spot(51, 20), at: spot(31, 20), elapsed: 3000, miss: 8 * meter }
}

test "a tie with the receiver counts, and reaction time can lose it" {
  defender = Track(spot(43, 20), 4000)
  expect best_chance(defender, flight, instant).intercepts()
  expect not best_chance(defender, flight, Defending { reaction: 1, reach: 0 }).intercepts()
}

test "a defender in the way blocks the ball before they've reacted" {
  chance = best_chance(Track(spot(11, 20), 100), flight, usual)
  expect chance.intercepts() and chance.elapsed < usual.reaction
}

test "a defender starts from where their own run has taken them" {
  var defender = Track(spot(26, 26), 2000)
  expect not best_chance(defender, flight, usual).intercepts()
  add_run(edit defender, spot(26, 22), 2000)
  expect best_chance(defender, flight, usual).intercepts()
}

test "a defender whose own run crosses the ball is never called safe" (
  start: Point,
  goal: u8,
  speed: RunSpeed,
  defending: Defending,
) {
  var defender = Track(Point { x: start.x / 5, y: start.y / 5 }, speed)
  add_run(edit defender, spot(10 + goal % 22, 20), speed)
  touches = any step in 0..=300 {
    gap = distance(defender.position(1000 + step * 10), flight.position(step * 10))
    gap + 3 <= defending.reach  // Positions are rounded to the micrometer.
  }

  if touches { expect best_chance(defender, flight, defending).intercepts() }
}

test "the ball can't slip past a defender between two milliseconds" (
  millimeters: u16,
  reach: Reach,
) {
  // The defender never reacts, and the ball passes at the very edge of their reach.
  beside = Point { x: 10 * meter + 1000 * (Int(millimeters) % 21_000), y: 20 * meter + reach }
  expect best_chance(Track(beside, 100), flight, Defending { reaction: 5000, reach }).intercepts()
}

test "a defender who's on the line with no reach, or just their reach from it, blocks the ball" {
  no_reach = Defending { ..usual, reach: 0 }
  expect best_chance(Track(spot(11, 20), 4000), flight, no_reach).intercepts()
  expect best_chance(Track(Point { x: 11 * meter, y: 20_500_000 }, 4000), flight, usual)
    .intercepts()
}

test "a defender who's a millimeter out of reach doesn't block the ball" {
  chance = best_chance(Track(Point { x: 11 * meter, y: 20_501_000 }, 4000), flight, usual)
  expect not chance.intercepts()
}
