// Lemmas about verdicts. The last two are why a pass can be judged before later runs are known.
part of verdict

proof fn only_safe_kicks_are_called_safe(
  verdict: Verdict,
  play: Play,
  tracks: [Track],
  receiver: PlayerId,
) {
  require is_fair(verdict, play, tracks, receiver)
  claim (verdict is :safe(_, _)) == is_safe_kick(verdict.kick(), play, tracks, receiver)

  // A kick has at most one flight that's aimed at the receiver, and it's the verdict's.
  prove every flight: Flight {
    if flight.kick == verdict.kick() and is_aimed(flight, tracks[receiver]) {
      verdict.flight() == flight
    }
  }

  // If that's risky, its first threat shows that it isn't clear.
  if verdict is :risky(flight, threats) {
    prove is_real(threats[0], play, tracks, flight)
    prove not is_harmless(threats[0].defender, play, tracks, flight)
  }

  // If it's safe, it's the flight that `is_safe_kick` asks for.
  if verdict is :safe(flight, _) {
    prove is_clear(flight, play, tracks, receiver)
    prove is_safe_kick(flight.kick, play, tracks, receiver)
  }
}

proof fn defenders_ignore_the_future(
  flight: Flight,
  play: Play,
  a: [Track],
  b: [Track],
  time: Int,
) {
  require all_agree_until(a, b, time), ends_by(flight, time)
  claim every id in 0..a.size {
    is_harmless(id, play, a, flight) == is_harmless(id, play, b, flight)
  } by {
    touches_ignore_the_future(a[id], b[id], flight, play.settings.defending, time)
  }
}

proof fn threat_stays_real(
  threat: Threat,
  flight: Flight,
  play: Play,
  a: [Track],
  b: [Track],
  time: Int,
) {
  require all_agree_until(a, b, time), ends_by(flight, time), is_real(threat, play, a, flight)
  claim is_real(threat, play, b, flight)

  touches_ignore_the_future(
    a[threat.defender],
    b[threat.defender],
    flight,
    play.settings.defending,
    time,
  )
}

proof fn nearest_stays_nearest(
  nearest: Threat?,
  flight: Flight,
  play: Play,
  a: [Track],
  b: [Track],
  time: Int,
) {
  require all_agree_until(a, b, time), ends_by(flight, time), is_nearest(nearest, play, a, flight)
  claim is_nearest(nearest, play, b, flight)

  spec defending = play.settings.defending
  prove every id in 0..a.size {
    every elapsed in 0..flight.duration + 1 {
      margin(a[id], flight, defending, elapsed) == margin(b[id], flight, defending, elapsed)
    }
  }
}

pub proof fn verdict_stays_fair(
  verdict: Verdict,
  play: Play,
  a: [Track],
  b: [Track],
  receiver: PlayerId,
  time: Int,
) {
  require all_agree_until(a, b, time), is_fair(verdict, play, a, receiver)
  require verdict.flight() is some(flight) and ends_by(flight, time)
  claim is_fair(verdict, play, b, receiver)

  if verdict.flight() is some(flight) {
    aim_ignores_the_future(flight, a[receiver], b[receiver], time)
    defenders_ignore_the_future(flight, play, a, b, time)
    if verdict is :safe(_, nearest) { nearest_stays_nearest(nearest, flight, play, a, b, time) }
    if verdict is :risky(_, threats) {
      prove every threat in threats { is_real(threat, play, b, flight) } by {
        threat_stays_real(threat, flight, play, a, b, time)
      }
    }
  }
}

proof fn harder_kick_stays_safe(
  soft: Flight,
  speed: KickSpeed,
  play: Play,
  a: [Track],
  b: [Track],
  receiver: PlayerId,
  time: Int,
) {
  require all_agree_until(a, b, time), ends_by(soft, time), soft.kick.speed <= speed
  require receiver < a.size and is_aimed(soft, a[receiver])

  spec kick = Kick { ..soft.kick, speed }

  require is_safe_kick(kick, play, a, receiver)

  claim is_safe_kick(kick, play, b, receiver)

  prove every hard: Flight {
    if hard.kick == kick and is_clear(hard, play, a, receiver) { is_clear(hard, play, b, receiver) }
  } by {
    harder_arrives_no_later(soft, hard, a[receiver])
    defenders_ignore_the_future(hard, play, a, b, time)
  }
}

pub proof fn advice_stays_best(
  advice: KickSpeed?,
  flight: Flight,
  play: Play,
  a: [Track],
  b: [Track],
  receiver: PlayerId,
  time: Int,
) {
  require all_agree_until(a, b, time), ends_by(flight, time)
  require receiver < a.size and is_aimed(flight, a[receiver])
  require is_best_advice(advice, flight.kick, play, a, receiver)
  claim is_best_advice(advice, flight.kick, play, b, receiver)

  prove every speed in flight.kick.speed..50_001 {
    is_safe_kick(Kick { ..flight.kick, speed }, play, a, receiver)
      == is_safe_kick(Kick { ..flight.kick, speed }, play, b, receiver)
  } by {
    if is_safe_kick(Kick { ..flight.kick, speed }, play, a, receiver) {
      harder_kick_stays_safe(flight, speed, play, a, b, receiver, time)
    }

    if is_safe_kick(Kick { ..flight.kick, speed }, play, b, receiver) {
      harder_kick_stays_safe(flight, speed, play, b, a, receiver, time)
    }
  }
}
