// Whether a defender could get to a pass first.
import ./ball { Flight }
import ./geometry { Distance, Point, Time, distance, is_within, meter, second, squared_distance }
import ./track { Track, place_at }

pub type Reaction = Int where 0 <= it <= 5 * second
pub type Reach = Int where 0 <= it <= 5 * meter

// After a kick, defenders carry on as they were for `reaction`. Then they can sprint straight to
// any point, and take a ball that's within `reach` of them.
pub data Defending { reaction: Reaction, reach: Reach }

// A defender's try for the ball: they leave `from`, and the ball is at `at` after `elapsed`.
// `miss` is how far short of it they fall.
pub data Chance { from: Point, at: Point, elapsed: Time, miss: Int }

pub fn Chance.intercepts(self) -> Bool { @miss <= 0 }

// The ball is only looked at once a millisecond. If it comes within `cover` of a defender between
// two looks, then at the nearer one it's at most `drift` farther along its path.
spec fn is_in_reach(defender: Point, ball: Point, cover: Int, drift: Int) -> Bool {
  (dx, dy) = (defender.x - ball.x, defender.y - ball.y)
  dx * dx + dy * dy <= cover * cover + drift * drift
}

// Returns how far short the defender falls, which is 0 or less if they can take the ball.
fn miss_by(defender: Point, ball: Point, cover: Int, drift: Distance) -> Int {
  require cover >= 0
  claim (result <= 0) == is_in_reach(defender, ball, cover, drift)
  claim if result > 0 { result == distance(defender, ball) - cover }

  gap = distance(defender, ball)

  if gap <= cover { return gap - cover }
  if squared_distance(defender, ball) <= cover * cover + drift * drift { 0 } else { gap - cover }
}

// The defender can touch the ball when it has traveled for `elapsed`.
pub spec fn can_touch(defender: Track, flight: Flight, defending: Defending, elapsed: Int) -> Bool {
  opaque  // Only `chance_at` needs the geometry, which would slow the other proofs down.
  if not (0 <= elapsed <= flight.duration) { return false }
  ball = flight.position(elapsed)

  // How far they can close in half a millisecond.
  drift = (flight.kick.speed + defender.top_speed) / 2
  if elapsed <= defending.reaction {
    is_in_reach(place_at(defender, flight.kick.time + elapsed), ball, defending.reach, drift)
  } else {
    is_in_reach(
      place_at(defender, flight.kick.time + defending.reaction),
      ball,
      defending.reach + defender.top_speed * (elapsed - defending.reaction),
      drift,
    )
  }
}

pub spec fn never_touches(defender: Track, flight: Flight, defending: Defending) -> Bool {
  every elapsed in 0..flight.duration + 1 { not can_touch(defender, flight, defending, elapsed) }
}

// Where a defender sets off from, to get to the ball when it has traveled for `elapsed`.
spec fn sprint_start(defender: Track, flight: Flight, defending: Defending, elapsed: Int) -> Point {
  place_at(defender, flight.kick.time + min(elapsed, defending.reaction))
}

// The chance is the defender's first, and says where they set off and where the ball is then.
pub spec fn is_first_touch(
  chance: Chance,
  defender: Track,
  flight: Flight,
  defending: Defending,
) -> Bool {
  chance.elapsed <= flight.duration
    and chance.from == sprint_start(defender, flight, defending, chance.elapsed)
    and chance.at == flight.position(chance.elapsed)
    and can_touch(defender, flight, defending, chance.elapsed)
    and every sooner in 0..chance.elapsed { not can_touch(defender, flight, defending, sooner) }
}

// How far the ball is, after `elapsed`, from all the ground that the defender can cover by then.
pub spec fn margin(defender: Track, flight: Flight, defending: Defending, elapsed: Int) -> Int {
  opaque
  if not (0 <= elapsed <= flight.duration) { return 0 }
  cover = defending.reach + defender.top_speed * max(elapsed - defending.reaction, 0)
  distance(sprint_start(defender, flight, defending, elapsed), flight.position(elapsed)) - cover
}

// The defender never gets nearer to the ball than `miss`.
pub spec fn keeps_off_by(miss: Int, defender: Track, flight: Flight, defending: Defending) -> Bool {
  every elapsed in 0..flight.duration + 1 { miss <= margin(defender, flight, defending, elapsed) }
}

// `reacted` is where the defender is once they've reacted, which is slow to find on a marker's
// track.
fn chance_at(
  defender: Track,
  reacted: Point,
  flight: Flight,
  defending: Defending,
  elapsed: Time,
) -> Chance {
  require elapsed <= flight.duration
  proved require reacted == place_at(defender, flight.kick.time + defending.reaction)
  claim result.intercepts() == can_touch(defender, flight, defending, elapsed)
  claim result.elapsed == elapsed and result.at == flight.position(elapsed)
  claim result.from == sprint_start(defender, flight, defending, elapsed)
  claim result.intercepts() or result.miss == margin(defender, flight, defending, elapsed)

  unaware = min(elapsed, defending.reaction)
  from = if unaware < elapsed { reacted } else { defender.position(flight.kick.time + elapsed) }
  at = flight.position(elapsed)
  cover = defending.reach + defender.top_speed * (elapsed - unaware)
  drift = (flight.kick.speed + defender.top_speed) / 2
  Chance { from, at, elapsed, miss: miss_by(from, at, cover, drift) }
}

// Returns the defender's first chance to intercept, or if there's none, their nearest miss. A
// defender who gets there just as the receiver does counts as intercepting.
pub fn best_chance(defender: Track, flight: Flight, defending: Defending) -> Chance {
  claim result.elapsed <= flight.duration
  claim if result.intercepts() { is_first_touch(result, defender, flight, defending) }
  claim if not result.intercepts() { never_touches(defender, flight, defending) }
  claim if not result.intercepts() {
    result.miss == margin(defender, flight, defending, result.elapsed)
      and keeps_off_by(result.miss, defender, flight, defending)
  }

  reacted = defender.position(flight.kick.time + defending.reaction)
  var best = chance_at(defender, reacted, flight, defending, 0)
  if best.intercepts() { return best }
  for elapsed in 1..flight.duration + 1 {
    // So a chance that's found here is the first.
    invariant every sooner in 0..elapsed { not can_touch(defender, flight, defending, sooner) }

    chance = chance_at(defender, reacted, flight, defending, elapsed)
    if chance.intercepts() { return chance }
    if chance.miss < best.miss { best = chance }
  }

  best
}

const glance_interval = 50

// A quick look, back from the end of the flight. It finds most chances, but may miss a brief one.
pub fn plainly_intercepts(defender: Track, flight: Flight, defending: Defending) -> Bool {
  claim if result { not never_touches(defender, flight, defending) }

  reacted = defender.position(flight.kick.time + defending.reaction)
  for early in 0..flight.duration by glance_interval {
    if chance_at(defender, reacted, flight, defending, flight.duration - early).intercepts() {
      return true
    }
  }

  false
}

// Even with no reach, a defender who can put themselves where the ball is can touch it.
pub proof fn a_body_in_the_way_counts(
  defender: Track,
  flight: Flight,
  defending: Defending,
  elapsed: Time,
) {
  require elapsed <= flight.duration

  spec ball = flight.position(elapsed)
  spec sprint = max(elapsed - defending.reaction, 0)
  spec from = place_at(defender, flight.kick.time + elapsed - sprint)
  claim if is_within(from, ball, defender.top_speed * sprint) {
    not never_touches(defender, flight, defending)
  } by {
    prove can_touch(defender, flight, defending, elapsed)
  }
}
