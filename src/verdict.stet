// Judges one pass: whether it can get there, and who could cut it out.
import ./ball { Flight, Kick, KickSpeed }
import ./geometry { Point }
import ./play { Play, PlayerId }
import ./threat { Chance, best_chance, can_touch, never_touches }
import ./track { Track }

pub data Threat { defender: PlayerId, chance: Chance }

pub type Verdict =
  // `nearest` is the defender who misses by least, if the play has any.
  | safe(flight: Flight, nearest: Threat?)
  // `threats` has each defender who could get there first, soonest first.
  | risky(flight: Flight, threats: List<Threat>)
  // `receiver_at` is where the receiver is when the ball would stop.
  | unreachable(kick: Kick, receiver_at: Point)

pub fn Verdict.flight(self) -> Flight? {
  match self {
    :safe(flight, _) | :risky(flight, _) => flight
    :unreachable(_, _) => none
  }
}

pub type Rating = safe | risky | unreachable

pub fn Verdict.rating(self) -> Rating {
  match self {
    :safe(_, _) => :safe
    :risky(_, _) => :risky
    :unreachable(_, _) => :unreachable
  }
}

spec fn is_real(threat: Threat, play: Play, tracks: [Track], flight: Flight) -> Bool {
  opaque
  threat.defender < min(tracks.size, play.players.size)
    and play.players[threat.defender].side == :defense
    and threat.chance.elapsed <= flight.duration
    and can_touch(tracks[threat.defender], flight, play.settings.defending, threat.chance.elapsed)
}

// `tracks` has a track for each player.
pub fn judge(play: Play, tracks: [Track], kick: Kick, receiver: PlayerId) -> Verdict {
  require tracks.size == play.players.size and receiver < tracks.size
  claim result.flight() == kick.aim_at(tracks[receiver])

  // A pass is never called safe if a defender could touch it.
  claim if result is :safe(flight, _) {
    every id in 0..tracks.size {
      if play.players[id].side == :defense {
        never_touches(tracks[id], flight, play.settings.defending)
      }
    }
  }

  // Nor is it called risky unless one could.
  claim if result is :risky(flight, threats) {
    threats.size > 0 and every threat in threats { is_real(threat, play, tracks, flight) }
  }

  flight = kick.aim_at(tracks[receiver])
    else return :unreachable(kick, tracks[receiver].position(kick.time + kick.rolling_time()))

  var threats = List<Threat>(), misses = List<Threat>()
  for defender, player in play.players {
    invariant every threat in threats { is_real(threat, play, tracks, flight) }
    invariant threats.size > 0 or every id in 0..defender {
      if play.players[id].side == :defense {
        never_touches(tracks[id], flight, play.settings.defending)
      }
    }

    if player.side == :attack { continue }
    chance = best_chance(tracks[defender], flight, play.settings.defending)
    threat = Threat { defender, chance }
    if chance.intercepts() { threats.push(threat) } else { misses.push(threat) }
  }

  if threats.is_empty() {
    return :safe(flight, misses.min_by(threat => threat.chance.miss))
  }

  threats.sort_by(threat => threat.chance.elapsed)
  prove every threat in threats { is_real(threat, play, tracks, flight) }
  :risky(flight, threats)
}

const hardest_advice = 25_000  // More than this is a shot, even from an adult.
const advice_step = 500

// Returns the gentlest harder kick that would be safe, to the next half meter a second.
pub fn safer_kick(play: Play, tracks: [Track], kick: Kick, receiver: PlayerId) -> KickSpeed? {
  require tracks.size == play.players.size and receiver < tracks.size
  claim if result is some(speed) {
    speed > kick.speed and judge(play, tracks, Kick { ..kick, speed }, receiver) is :safe(_, _)
  }

  for speed in (kick.speed + 1).round_up(advice_step)..=hardest_advice by advice_step {
    if judge(play, tracks, Kick { ..kick, speed }, receiver) is :safe(_, _) { return speed }
  }

  none
}
