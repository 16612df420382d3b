// How a kicked ball rolls, and where it can meet a runner.
import ./geometry { Point, Time, between, distance, is_within, second }
import ./track { Track }

pub type KickSpeed = Int where 1000 <= it <= 50_000  // In millimeters a second.
pub type Slowing = Int where 100 <= it <= 20_000     // The millimeters a second lost each second.

// The ball rolls straight, and loses speed steadily until it stops.
pub data Kick { from: Point, time: Time, speed: KickSpeed, slowing: Slowing }

// How long the ball keeps moving.
pub fn Kick.rolling_time(self) -> Time { @speed * second / @slowing }

// How far the ball has rolled: v t - a t² / 2.
pub fn Kick.rolled(self, elapsed: Time) -> Int {
  require elapsed <= @rolling_time()

  // The ball never rolls backward, or faster than it was kicked.
  claim 0 <= result <= @speed * elapsed

  @speed * elapsed - @slowing * elapsed * elapsed / (2 * second)
}

pub fn Kick.range(self) -> Int { @rolled(@rolling_time()) }

// A ball on its way to the place where it's received.
pub data Flight { kick: Kick, to: Point, duration: Time } where 1 <= duration <= kick.rolling_time()

pub fn Flight.arrival(self) -> Time { @kick.time + @duration }

pub fn Flight.length(self) -> Int { distance(@kick.from, @to) }

pub fn Flight.position(self, elapsed: Time) -> Point {
  require elapsed <= @duration

  // The ball is stopped partway through a millisecond, so it could roll a little past the end.
  length = @length()
  rolled = @kick.rolled(elapsed)
  if rolled >= length { @to } else { between(@kick.from, @to, rolled, length) }
}

// If it were aimed at where the receiver will be after `elapsed`, the ball would be there by then.
spec fn can_meet(kick: Kick, receiver: Track, elapsed: Int) -> Bool {
  is_within(kick.from, receiver.position(kick.time + elapsed), kick.rolled(elapsed))
}

// Aims at the first place where the ball can meet the receiver, or returns none if it would stop
// before it could. A runner may cross in and out of range, so this tries every millisecond.
pub fn Kick.aim_at(self, receiver: Track) -> Flight? {
  claim if result is some(flight) {
    flight.kick == self
      and flight.to == receiver.position(flight.arrival())
      and can_meet(self, receiver, flight.duration)
      and every sooner in 1..flight.duration { not can_meet(self, receiver, sooner) }
  }

  claim if result is none {
    every elapsed in 1..@rolling_time() + 1 { not can_meet(self, receiver, elapsed) }
  }

  for elapsed in 1..@rolling_time() + 1 {
    to = receiver.position(@time + elapsed)
    if distance(@from, to) <= @rolled(elapsed) {
      return Flight { kick: self, to, duration: elapsed }
    }
  }

  none
}
