// How a kicked ball rolls, and where it can meet a runner.
import ./geometry {
  Point, Time, between, distance, is_within, is_within_longer, partway, second, squared_distance,
}
import ./track { Track, agree_until, place_at }

pub type KickSpeed = Int where 1000 <= it <= 50_000  // In millimeters a second.
pub type Slowing = Int where 100 <= it <= 20_000     // The millimeters a second lost each second.

// The ball rolls straight, and loses speed steadily until it stops.
pub data Kick { from: Point, time: Time, speed: KickSpeed, slowing: Slowing }

// How long the ball keeps moving.
pub fn Kick.rolling_time(self) -> Time {
  // It's the last whole millisecond at which the ball hasn't lost more speed than it had.
  claim @slowing * result <= @speed * second < @slowing * (result + 1)

  @speed * second / @slowing
}

// When the ball stops, if nobody takes it.
pub fn Kick.stop_time(self) -> Time { @time + @rolling_time() }

// How far the ball has rolled: v t - a t² / 2.
pub fn Kick.rolled(self, elapsed: Time) -> Int {
  require elapsed <= @rolling_time()

  // It's the time by the average of the first and last speeds, rounded up to a micrometer.
  spec first = @speed * second
  spec last = first - @slowing * elapsed
  claim (result - 1) * 2 * second < (first + last) * elapsed <= result * 2 * second

  // The ball is never behind its passer, or faster than it was kicked.
  claim 0 <= result <= @speed * elapsed

  @speed * elapsed - @slowing * elapsed * elapsed / (2 * second)
}

pub proof fn never_rolls_backward(kick: Kick, sooner: Time, later: Time) {
  require sooner <= later <= kick.rolling_time()
  claim kick.rolled(sooner) <= kick.rolled(later)
}

pub fn Kick.range(self) -> Int { @rolled(@rolling_time()) }

// A ball on its way to the place where it's received.
pub data Flight { kick: Kick, to: Point, duration: Time } where 1 <= duration <= kick.rolling_time()

pub fn Flight.arrival(self) -> Time { @kick.time + @duration }

pub spec fn ends_by(flight: Flight, time: Int) -> Bool {
  flight.kick.time + flight.duration <= time
}

pub fn Flight.length(self) -> Int { distance(@kick.from, @to) }

pub fn Flight.position(self, elapsed: Time) -> Point {
  require elapsed <= @duration

  // The ball is on the straight line, as far along it as it has rolled.
  spec whole = distance(@kick.from, @to)
  spec part = min(@kick.rolled(elapsed), whole)
  claim result == if whole == 0 { @to } else { partway(@kick.from, @to, part, whole) }
  claim if elapsed == 0 { result == @kick.from }

  // The ball is stopped partway through a millisecond, so it could roll a little past the end.
  length = @length()
  rolled = @kick.rolled(elapsed)
  if rolled >= length { @to } else { between(@kick.from, @to, rolled, length) }
}

// If it were aimed at where the receiver will be after `elapsed`, the ball would be there by then.
spec fn can_meet(kick: Kick, receiver: Track, elapsed: Int) -> Bool {
  0 <= elapsed <= kick.rolling_time()
    and is_within(kick.from, place_at(receiver, kick.time + elapsed), kick.rolled(elapsed))
}

// The ball ends up where the receiver is just then, and couldn't have met them sooner.
pub spec fn is_aimed(flight: Flight, receiver: Track) -> Bool {
  flight.to == place_at(receiver, flight.kick.time + flight.duration)
    and flight.position(flight.duration) == flight.to
    and can_meet(flight.kick, receiver, flight.duration)
    and every sooner in 1..flight.duration { not can_meet(flight.kick, receiver, sooner) }
}

// The ball can't meet the receiver at any moment up to `time`.
pub spec fn misses_until(kick: Kick, receiver: Track, time: Int) -> Bool {
  every elapsed in 1..time - kick.time + 1 { not can_meet(kick, receiver, elapsed) }
}

// The ball would stop before it could meet the receiver.
pub spec fn falls_short(kick: Kick, receiver: Track) -> Bool {
  every elapsed in 1..kick.rolling_time() + 1 { not can_meet(kick, receiver, elapsed) }
}

// Aims at the first place where the ball can meet the receiver, or returns none if it would stop
// before it could.
pub fn Kick.aim_at(self, receiver: Track) -> Flight? {
  claim if result is some(flight) { flight.kick == self and is_aimed(flight, receiver) }
  claim (result is none) == falls_short(self, receiver)

  @aim_between(receiver, @time, @stop_time())
}

// Carries on a search that has found nothing up to `after`, as far as `until`. A runner may cross
// in and out of range, so this tries every millisecond.
pub fn Kick.aim_between(self, receiver: Track, after: Time, until: Time) -> Flight? {
  require @time <= after
  proved require misses_until(self, receiver, after)
  claim if result is some(flight) { flight.kick == self and is_aimed(flight, receiver) }

  claim if result is some(flight) { not ends_by(flight, after) and ends_by(flight, until) }
  claim if result is none { misses_until(self, receiver, until) }

  for elapsed in after - @time + 1..min(until - @time, @rolling_time()) + 1 {
    to = receiver.position(@time + elapsed)
    rolled = @rolled(elapsed)
    if squared_distance(@from, to) <= rolled * rolled {
      return Flight { kick: self, to, duration: elapsed }
    }
  }

  none
}

// How much farther the receiver is from the kick than the ball has rolled.
spec fn miss_at(kick: Kick, receiver: Track, elapsed: Time) -> Int {
  require elapsed <= kick.rolling_time()

  distance(kick.from, place_at(receiver, kick.time + elapsed)) - kick.rolled(elapsed)
}

// The ball is just `miss` short at some millisecond from the kick until it stops, and never less.
spec fn is_nearest_miss(miss: Int, kick: Kick, receiver: Track) -> Bool {
  (any elapsed in 0..kick.rolling_time() + 1 { miss_at(kick, receiver, elapsed) == miss })
    and every elapsed in 0..kick.rolling_time() + 1 { miss_at(kick, receiver, elapsed) >= miss }
}

fn Kick.nearest_miss(self, receiver: Track) -> Int {
  claim is_nearest_miss(result, self, receiver)

  var least: Int = distance(@from, receiver.position(@time))
  for elapsed in 1..@rolling_time() + 1 {
    least = min(least, distance(@from, receiver.position(@time + elapsed)) - @rolled(elapsed))
  }

  least
}

// A ball that would stop before it could meet its receiver.
pub data ShortPass {
  kick: Kick,
  receiver_at: Point,  // Where the receiver is when it stops.
  final_miss: Int,     // How far short of them it is then.
  nearest_miss: Int,   // The least that it's short of them, from the kick until then.
}

// The pass has the right figures for this receiver.
pub spec fn is_measured(short: ShortPass, receiver: Track) -> Bool {
  kick = short.kick
  short.receiver_at == place_at(receiver, kick.time + kick.rolling_time())
    and short.final_miss == miss_at(kick, receiver, kick.rolling_time())
    and is_nearest_miss(short.nearest_miss, kick, receiver)
}

// Measures a kick that `aim_at` found no flight for.
pub fn ShortPass.new(kick: Kick, receiver: Track) -> ShortPass {
  claim result.kick == kick and is_measured(result, receiver)

  receiver_at = receiver.position(kick.stop_time())
  final_miss = distance(kick.from, receiver_at) - kick.range()
  ShortPass { kick, receiver_at, final_miss, nearest_miss: kick.nearest_miss(receiver) }
}

// Where the ball stops, if it's aimed at where the receiver will be by then.
pub fn ShortPass.resting_place(self) -> Point {
  between(@kick.from, @receiver_at, @kick.range(), distance(@kick.from, @receiver_at))
}

// Where the receiver goes after the ball arrives doesn't matter.
pub proof fn aim_ignores_the_future(flight: Flight, a: Track, b: Track, time: Int) {
  require agree_until(a, b, time), ends_by(flight, time)
  claim is_aimed(flight, a) == is_aimed(flight, b)
}

pub proof fn harder_arrives_no_later(soft: Flight, hard: Flight, receiver: Track) {
  require is_aimed(soft, receiver), is_aimed(hard, receiver)
  require hard.kick == Kick { ..soft.kick, speed: hard.kick.speed },
    soft.kick.speed <= hard.kick.speed
  claim hard.duration <= soft.duration

  is_within_longer(
    soft.kick.from,
    soft.to,
    soft.kick.rolled(soft.duration),
    hard.kick.rolled(soft.duration),
  )
}
