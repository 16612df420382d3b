// Judges one pass: whether it can get there, and who could cut it out.
part proofs/verdict

import ./ball { Flight, Kick, KickSpeed, ShortPass, falls_short, is_aimed, is_measured }
import ./geometry { Time }
import ./play { Play, PlayerId }
import ./threat {
  Chance, best_chance, is_first_touch, keeps_off_by, margin, never_touches, plainly_intercepts,
}
import ./track { Track, place_at }

pub data Threat { defender: PlayerId, chance: Chance }

pub type Verdict =
  // `nearest` is the defender who misses by least, if the play has any.
  | safe(flight: Flight, nearest: Threat?)
  // `threats` has each defender who could get there first, soonest first.
  | risky(flight: Flight, threats: List<Threat>)
  | unreachable(ShortPass)

pub fn Verdict.flight(self) -> Flight? {
  claim (result is none) == (self is :unreachable(_))
  claim if self is :safe(flight, _) | :risky(flight, _) { result == flight }

  match self {
    :safe(flight, _) | :risky(flight, _) => flight
    :unreachable(_) => none
  }
}

// When the ball is kicked, and when it's received or else would stop.
pub fn Verdict.span(self) -> (Time, Time) {
  match self {
    :safe(flight, _) | :risky(flight, _) => (flight.kick.time, flight.arrival())
    :unreachable(short) => (short.kick.time, short.kick.stop_time())
  }
}

pub type Rating = safe | risky | unreachable

pub fn Verdict.rating(self) -> Rating {
  claim (result == :safe) == (self is :safe(_, _))
  claim (result == :unreachable) == (self is :unreachable(_))

  match self {
    :safe(_, _) => :safe
    :risky(_, _) => :risky
    :unreachable(_) => :unreachable
  }
}

pub spec fn Verdict.kick(self) -> Kick {
  match self {
    :safe(flight, _) | :risky(flight, _) => flight.kick
    :unreachable(short) => short.kick
  }
}

// The threat is a defender's, and is their first chance to touch the ball.
spec fn is_real(threat: Threat, play: Play, tracks: [Track], flight: Flight) -> Bool {
  opaque
  threat.defender < min(tracks.size, play.players.size)
    and play.players[threat.defender].side == :defense
    and is_first_touch(threat.chance, tracks[threat.defender], flight, play.settings.defending)
}

spec fn is_harmless(id: Int, play: Play, tracks: [Track], flight: Flight) -> Bool {
  opaque
  0 <= id < min(tracks.size, play.players.size)
    and (play.players[id].side == :attack
      or never_touches(tracks[id], flight, play.settings.defending))
}

// The ball meets the receiver, and no defender can touch it on the way.
spec fn is_clear(flight: Flight, play: Play, tracks: [Track], receiver: PlayerId) -> Bool {
  receiver < tracks.size
    and is_aimed(flight, tracks[receiver])
    and every id in 0..play.players.size { is_harmless(id, play, tracks, flight) }
}

// `threats` has each defender who can touch the ball, once, and nobody else, soonest first.
spec fn are_the_threats(threats: [Threat], play: Play, tracks: [Track], flight: Flight) -> Bool {
  (every threat in threats { is_real(threat, play, tracks, flight) })
    and threats.all_distinct(threat => threat.defender)
    and (every id in 0..play.players.size {
      is_harmless(id, play, tracks, flight) or any threat in threats { threat.defender == id }
    })
    and every i in 1..threats.size { threats[i - 1].chance.elapsed <= threats[i].chance.elapsed }
}

// The threat is a defender's, who falls short of the ball by just its `miss` at its time.
spec fn is_real_miss(threat: Threat, play: Play, tracks: [Track], flight: Flight) -> Bool {
  opaque
  threat.defender < min(tracks.size, play.players.size)
    and play.players[threat.defender].side == :defense
    and threat.chance.elapsed <= flight.duration
    and threat.chance.miss
      == margin(tracks[threat.defender], flight, play.settings.defending, threat.chance.elapsed)
}

// No defender ever comes nearer than `nearest` does, and it's only none if there are no defenders.
spec fn is_nearest(nearest: Threat?, play: Play, tracks: [Track], flight: Flight) -> Bool {
  opaque
  (if nearest is some(threat) { is_real_miss(threat, play, tracks, flight) })
    and every id, player in play.players {
      if player.side == :defense {
        nearest is some(threat)
          and id < tracks.size
          and keeps_off_by(threat.chance.miss, tracks[id], flight, play.settings.defending)
      }
    }
}

// The verdict is the one that its kick deserves, if the players keep to these tracks.
pub spec fn is_fair(verdict: Verdict, play: Play, tracks: [Track], receiver: PlayerId) -> Bool {
  opaque
  receiver < tracks.size and match verdict {
    :safe(flight, nearest) =>
      is_clear(flight, play, tracks, receiver) and is_nearest(nearest, play, tracks, flight)
    :risky(flight, threats) => is_aimed(flight, tracks[receiver])
      and threats.size > 0
      and are_the_threats(threats, play, tracks, flight)
    :unreachable(short) =>
      falls_short(short.kick, tracks[receiver]) and is_measured(short, tracks[receiver])
  }
}

// `tracks` has a track for each player.
pub fn judge(play: Play, tracks: [Track], kick: Kick, receiver: PlayerId) -> Verdict {
  require tracks.size == play.players.size and receiver < tracks.size
  claim result.flight() == kick.aim_at(tracks[receiver])
  claim result.kick() == kick and is_fair(result, play, tracks, receiver)

  flight = kick.aim_at(tracks[receiver]) else return :unreachable(ShortPass(kick, tracks[receiver]))
  var threats = List<Threat>(), misses = List<Threat>()
  for defender, player in play.players {
    invariant every id in 0..defender {
      is_harmless(id, play, tracks, flight) or any threat in threats { threat.defender == id }
    }

    invariant every threat in threats { threat.defender < defender }
    invariant threats.all_distinct(threat => threat.defender)
    invariant every near in misses { is_real_miss(near, play, tracks, flight) }
    invariant every id in 0..defender {
      if threats.is_empty() and play.players[id].side == :defense {
        any near in misses {
          keeps_off_by(near.chance.miss, tracks[id], flight, play.settings.defending)
        }
      }
    }

    if player.side == :attack { continue }
    chance = best_chance(tracks[defender], flight, play.settings.defending)
    threat = Threat { defender, chance }
    if chance.intercepts() { threats.push(threat) } else { misses.push(threat) }
  }

  if threats.is_empty() {
    return :safe(flight, misses.min_by(threat => threat.chance.miss))
  }

  threats.sort_by(threat => threat.chance.elapsed)
  prove every threat in threats { is_real(threat, play, tracks, flight) }
  :risky(flight, threats)
}

const hardest_advice = 25_000  // More than this is a shot, even from an adult.
const advice_step = 500

// The numbers are README.md's, and not the constants above, so that a slip in those is caught.
spec fn is_on_offer(speed: Int, kick: Kick) -> Bool {
  kick.speed < speed <= 25_000 and speed % 500 == 0
}

spec fn is_safe_kick(kick: Kick, play: Play, tracks: [Track], receiver: PlayerId) -> Bool {
  opaque
  any flight: Flight {
    flight.kick == kick and is_clear(flight, play, tracks, receiver)
  }
}

// The advice is safe and no gentler kick would be, and if there's no advice then none would be.
pub spec fn is_best_advice(
  advice: KickSpeed?,
  kick: Kick,
  play: Play,
  tracks: [Track],
  receiver: PlayerId,
) -> Bool {
  opaque
  (if advice is some(speed) {
    is_on_offer(speed, kick) and is_safe_kick(Kick { ..kick, speed }, play, tracks, receiver)
  })
    and every speed in 1000..(advice else 50_001) {
      if is_on_offer(speed, kick) {
        not is_safe_kick(Kick { ..kick, speed }, play, tracks, receiver)
      }
    }
}

// Returns the gentlest harder kick that would be safe, to the next half meter a second.
pub fn safer_kick(play: Play, tracks: [Track], kick: Kick, receiver: PlayerId) -> KickSpeed? {
  require tracks.size == play.players.size and receiver < tracks.size
  claim is_best_advice(result, kick, play, tracks, receiver)

  for speed in (kick.speed + 1).round_up(advice_step)..=hardest_advice by advice_step {
    harder = Kick { ..kick, speed }
    if is_plainly_unsafe(play, tracks, harder, receiver) { continue }
    verdict = judge(play, tracks, harder, receiver)
    proof only_safe_kicks_are_called_safe(verdict, play, tracks, receiver)
    if verdict is :safe(_, _) { return speed }
  }

  none
}

// When a receiver is marked, nearly every kick fails. This spares most of them a full verdict.
fn is_plainly_unsafe(play: Play, tracks: [Track], kick: Kick, receiver: PlayerId) -> Bool {
  require tracks.size == play.players.size and receiver < tracks.size
  claim if result { not is_safe_kick(kick, play, tracks, receiver) }

  flight = kick.aim_at(tracks[receiver]) else return true
  for id, player in play.players {
    if player.side == :defense and plainly_intercepts(tracks[id], flight, play.settings.defending) {
      return true
    }
  }

  false
}
