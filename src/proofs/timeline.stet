// Why a finished rehearsal, with its passes judged, keeps the timeline's promises.
part of timeline

spec fn is_judged(attempt: Attempt, kicked: Kicked, tracks: [Track], play: Play) -> Bool {
  attempt.action == kicked.action
    and attempt.pass == kicked.pass
    and attempt.verdict.kick() == kicked.kick
    and is_fair(attempt.verdict, play, tracks, kicked.pass.receiver)
    and if attempt.verdict is :safe(_, _) {
      attempt.advice is none
    } else {
      is_best_advice(attempt.advice, kicked.kick, play, tracks, kicked.pass.receiver)
    }
}

spec fn is_made_from(timeline: Timeline, played: Rehearsal, play: Play) -> Bool {
  identical(timeline.tracks, played.tracks)
    and identical(timeline.ball, played.ball)
    and identical(timeline.times, played.schedule.times)
    and identical(timeline.chase_ends, played.chase_ends)
    and timeline.attempts.size == played.kicks.size
    and every at, attempt in timeline.attempts {
      is_judged(attempt, played.kicks[at], played.tracks, play)
    }
}

proof fn moves_are_kept(played: Rehearsal, timeline: Timeline, play: Play) {
  require played.is_right(play), played.is_over(play), played.has_ended_chases(play)
  require is_made_from(timeline, played, play)
  claim makes_every_run(timeline, play) and makes_every_chase(timeline, play)

  prove kicks_of(timeline.attempts) == played.kicks
}

// A kick has at most one flight that's aimed at its receiver, so the verdict's is the ball's.
proof fn flight_is_the_same(played: Rehearsal, timeline: Timeline, play: Play, at: Int) {
  require played.has_played_passes(play),
    played.has_ball_stopped(),
    is_made_from(timeline, played, play)
  require 0 <= at < played.kicks.size
  claim timeline.attempts[at].verdict.flight() == played.ball.transfers.get(at)?.flight

  (kicked, verdict) = (played.kicks[at], timeline.attempts[at].verdict)
  prove is_fair(verdict, play, played.tracks, kicked.pass.receiver)
}

proof fn passes_are_kept(played: Rehearsal, timeline: Timeline, play: Play) {
  require played.has_played_passes(play), played.is_over(play), is_made_from(timeline, played, play)
  claim reports_every_pass(timeline, play) and ball_makes_the_passes(timeline, play)
  claim every attempt in timeline.attempts { is_right(attempt, timeline.tracks, play) }

  prove every at, attempt in timeline.attempts {
    attempt.verdict.flight() == played.ball.transfers.get(at)?.flight
  } by {
    flight_is_the_same(played, timeline, play, at)
  }
}
