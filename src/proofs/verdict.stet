// A lemma about verdicts.
part of verdict

proof fn only_safe_kicks_are_called_safe(
  verdict: Verdict,
  play: Play,
  tracks: [Track],
  receiver: PlayerId,
) {
  require is_fair(verdict, play, tracks, receiver)
  claim (verdict is :safe(_, _)) == is_safe_kick(verdict.kick(), play, tracks, receiver)

  // A kick has at most one flight that's aimed at the receiver, and it's the verdict's.
  prove every flight: Flight {
    if flight.kick == verdict.kick() and is_aimed(flight, tracks[receiver]) {
      verdict.flight() == flight
    }
  }

  // If that's risky, its first threat shows that it isn't clear.
  if verdict is :risky(flight, threats) {
    prove is_real(threats[0], play, tracks, flight)
    prove not is_harmless(threats[0].defender, play, tracks, flight)
  }

  // If it's safe, it's the flight that `is_safe_kick` asks for.
  if verdict is :safe(flight, _) {
    prove is_clear(flight, play, tracks, receiver)
    prove is_safe_kick(flight.kick, play, tracks, receiver)
  }
}
