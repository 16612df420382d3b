// What a finished timeline promises, in the words that the claims on `resolve` use.
part of timeline

pub spec fn has_listed_speeds(tracks: [Track], play: Play) -> Bool {
  tracks.size == play.players.size
    and every id in 0..tracks.size { tracks[id].top_speed == play.players[id].speed }
}

// Every run that starts also ends, and is on its player's track between those times.
spec fn makes_every_run(timeline: Timeline, play: Play) -> Bool {
  opaque
  every id, action in play.actions {
    if action.deed is :run(run) and timeline.times.get(start_of(id)) is some(start) {
      timeline.times.get(end_of(id)) is some(end)
        and timeline.tracks.get(action.player) is some(track)
        and is_run(track, run.stops, run.pace, start, end)
    }
  }
}

// The play is over by `end`, and every kick has been reacted to.
pub spec fn outlasts(end: Time, times: Map<Event, Time>, kicks: [Kicked], play: Play) -> Bool {
  (every _, time in times { time <= end })
    and every kicked in kicks { kicked.kick.time + play.settings.defending.reaction <= end }
}

// The defender's next line starts at `end`. If none starts, the chase outlasts the play.
pub spec fn is_given_up_at(
  end: Time,
  id: ActionId,
  times: Map<Event, Time>,
  kicks: [Kicked],
  play: Play,
) -> Bool {
  (every next: ActionId {
    if play.is_just_before(id, next) and times.get(start_of(next)) is some(start) { start == end }
  })
    and (outlasts(end, times, kicks, play)
      or any next: ActionId { play.is_just_before(id, next) and times.has(start_of(next)) })
}

// The action is a mark or press, and its defender's next line starts in the same millisecond.
spec fn is_ended_at_once(
  id: ActionId,
  next: ActionId,
  times: Map<Event, Time>,
  play: Play,
) -> Bool {
  play.is_just_before(id, next)
    and play.actions[id].deed is :chase(_)
    and times.get(start_of(id)) is some(start)
    and times.get(start_of(next)) == start
}

spec fn kicks_of(attempts: [Attempt]) -> [Kicked] {
  attempts.map(attempt => Kicked {
    action: attempt.action,
    pass: attempt.pass,
    kick: attempt.verdict.kick(),
  })
}

// Every mark or press that starts is on its defender's track until it's given up, and follows what
// the finished tracks and passes show.
spec fn makes_every_chase(timeline: Timeline, play: Play) -> Bool {
  opaque
  scene = Scene {
    tracks: timeline.tracks,
    kicks: kicks_of(timeline.attempts),
    first_passer: timeline.ball.first,
    reaction: play.settings.defending.reaction,
  }

  every id, action in play.actions {
    if action.deed is :chase(chase) and timeline.times.get(start_of(id)) is some(start) {
      timeline.chase_ends.get(id) is some(end)
        and is_given_up_at(end, id, timeline.times, scene.kicks, play)
        and timeline.tracks.get(action.player) is some(track)
        and is_chase(track, chase, scene, start, end)
    }
  }
}

pub spec fn is_moving(
  player: PlayerId,
  moment: Time,
  times: Map<Event, Time>,
  chase_ends: Map<ActionId, Time>,
  play: Play,
) -> Bool {
  any id, action in play.actions {
    action.player == player
      and times.get(start_of(id)) is some(start)
      and (if action.deed is :chase(_) { chase_ends.get(id) } else { times.get(end_of(id)) })
        is some(end)
      and action.deed is not :pass(_)
      and start <= moment < end
  }
}

// Players start where they're listed, and stand still unless they're running, marking or pressing.
pub spec fn only_moves_when_told(
  tracks: [Track],
  times: Map<Event, Time>,
  chase_ends: Map<ActionId, Time>,
  play: Play,
) -> Bool {
  opaque
  every player, track in tracks {
    play.players.get(player)?.start == place_at(track, 0) and every moment: Time {
      place_at(track, moment + 1) == place_at(track, moment)
        or is_moving(player, moment, times, chase_ends, play)
    }
  }
}

// The pass is kicked as it's written, from where its passer is just then. Its verdict, which says
// where it's received, and its advice are right for these tracks.
spec fn is_right(attempt: Attempt, tracks: [Track], play: Play) -> Bool {
  opaque
  action = play.actions.get(attempt.action) else return false
  kick = attempt.verdict.kick()
  action.deed == :pass(attempt.pass)
    and kick.speed == attempt.pass.kick
    and kick.slowing == play.settings.slowing
    and action.player < tracks.size
    and kick.from == place_at(tracks[action.player], kick.time)
    and is_fair(attempt.verdict, play, tracks, attempt.pass.receiver)
    and if attempt.verdict is :safe(_, _) {
      attempt.advice is none
    } else {
      is_best_advice(attempt.advice, kick, play, tracks, attempt.pass.receiver)
    }
}

// The pass starts when it's kicked, and ends when it's received or else never.
spec fn has_its_times(attempt: Attempt, times: Map<Event, Time>) -> Bool {
  times.get(start_of(attempt.action)) == attempt.verdict.kick().time
    and match attempt.verdict.flight() {
      some(flight) =>
        times.get(end_of(attempt.action)) is some(end) and end == flight.kick.time + flight.duration
      none => not times.has(end_of(attempt.action))
    }
}

// Every pass that starts is reported, with its times.
spec fn reports_every_pass(timeline: Timeline, play: Play) -> Bool {
  opaque
  (every attempt in timeline.attempts { has_its_times(attempt, timeline.times) })
    and every id, action in play.actions {
      if action.deed is :pass(_) and timeline.times.has(start_of(id)) {
        any attempt in timeline.attempts { attempt.action == id }
      }
    }
}

spec fn is_played_as(attempt: Attempt, transfer: Transfer, play: Play) -> Bool {
  play.actions.get(attempt.action)?.player == transfer.from
    and attempt.pass.receiver == transfer.to
    and attempt.verdict.flight() == transfer.flight
}

// The ball starts with the first passer, and makes just the passes that are reported, in order,
// apart from a last one that's unreachable.
spec fn ball_makes_the_passes(timeline: Timeline, play: Play) -> Bool {
  opaque
  (attempts, transfers) = (timeline.attempts, timeline.ball.transfers)
  is_cut_short = attempts.last()?.verdict is some(:unreachable(_))
  play.actions.first_where(action => action.deed is :pass(_))?.player == timeline.ball.first
    and attempts.size == transfers.size + Int(is_cut_short)
    and (every at, transfer in transfers { is_played_as(attempts[at], transfer, play) })
    and if is_cut_short {
      play.actions.get(attempts[transfers.size].action)?.player == timeline.ball.holder()
    }
}
