// Why each thing that a rehearsal adds leaves all that it has played right.
part of rehearsal

// The pass is kicked as it's written, when it starts, from where its passer is just then.
pub spec fn is_kicked(
  kicked: Kicked,
  tracks: [Track],
  times: Map<Event, Time>,
  play: Play,
) -> Bool {
  action = play.actions.get(kicked.action) else return false
  action.deed == :pass(kicked.pass)
    and times.get(start_of(kicked.action)) == kicked.kick.time
    and kicked.kick.speed == kicked.pass.kick
    and kicked.kick.slowing == play.settings.slowing
    and play.is_attacker(action.player)
    and play.is_attacker(kicked.pass.receiver)
    and action.player < tracks.size
    and kicked.pass.receiver < tracks.size
    and kicked.kick.from == place_at(tracks[action.player], kicked.kick.time)
}

pub spec fn is_received(
  kicked: Kicked,
  transfer: Transfer,
  tracks: [Track],
  times: Map<Event, Time>,
  play: Play,
) -> Bool {
  play.actions.get(kicked.action)?.player == transfer.from
    and transfer.to == kicked.pass.receiver
    and transfer.flight.kick == kicked.kick
    and transfer.to < tracks.size
    and is_aimed(transfer.flight, tracks[transfer.to])
    and times.get(end_of(kicked.action)) is some(end)
    and end == kicked.kick.time + transfer.flight.duration
}

// If a pass is on its way, it can't have met its receiver by `time`.
spec fn misses_so_far(tracks: [Track], kicks: [Kicked], ball: Possession, time: Time) -> Bool {
  if kicks.get(ball.transfers.size) is some(kicked) {
    kicked.pass.receiver < tracks.size
      and misses_until(kicked.kick, tracks[kicked.pass.receiver], time)
  }
}

pub spec fn Rehearsal.has_played_passes(self, play: Play) -> Bool {
  opaque
  times = @schedule.times
  play.actions.first_where(action => action.deed is :pass(_))?.player == @ball.first
    and play.is_attacker(@ball.first)
    and @ball.transfers.size <= @kicks.size <= @ball.transfers.size + 1
    and are_in_order(@kicks)
    and (every kicked in @kicks {
      is_kicked(kicked, @tracks, times, play) and kicked.kick.time <= @now
    })
    and (every at, transfer in @ball.transfers {
      is_received(@kicks[at], transfer, @tracks, times, play) and ends_by(transfer.flight, @now)
    })
    and misses_so_far(@tracks, @kicks, @ball, @now)
    and if @kicks.get(@ball.transfers.size) is some(kicked) {
      not times.has(end_of(kicked.action))
        and play.actions.get(kicked.action)?.player == @ball.holder()
    }
}

// If the run has its end, it's on its track.
pub spec fn has_played_run(
  id: ActionId,
  tracks: [Track],
  times: Map<Event, Time>,
  play: Play,
) -> Bool {
  opaque
  action = play.actions.get(id) else return false
  if action.deed is :run(run) and times.get(end_of(id)) is some(end) {
    times.get(start_of(id)) is some(start)
      and tracks.get(action.player) is some(track)
      and is_run(track, run.stops, run.pace, start, end)
      and end <= track.end().time
  } else {
    true
  }
}

// If the chase has been given up, it's on its track.
pub spec fn Rehearsal.has_played_chase(self, id: ActionId, play: Play) -> Bool {
  opaque
  end = @chase_ends.get(id) else return true
  action = play.actions.get(id) else return false
  action.deed is :chase(chase)
    and @schedule.times.get(start_of(id)) is some(start)
    and @tracks.get(action.player) is some(track)
    and is_chase(track, chase, @scene(play), start, end)
    and end <= min(track.end().time, @now)
}

pub spec fn Rehearsal.is_right(self, play: Play) -> Bool {
  play.keeps_sides()
    and @schedule.is_sound(play)
    and has_listed_speeds(@tracks, play)
    and @has_played_passes(play)
    and only_moves_when_told(@tracks, @schedule.times, @chase_ends, play)
    and (every id in 0..play.actions.size { has_played_run(id, @tracks, @schedule.times, play) })
    and every id: ActionId { @has_played_chase(id, play) }
}

// Every run that has started has its end, and every pass that has started has been kicked.
pub spec fn Rehearsal.is_up_to_date(self, play: Play) -> Bool {
  every id, action in play.actions {
    if @schedule.times.has(start_of(id)) {
      match action.deed {
        :run(_) => @schedule.times.has(end_of(id))
        :pass(_) => any kicked in @kicks { kicked.action == id }
        :chase(_) => true
      }
    }
  }
}

pub spec fn Rehearsal.has_ball_stopped(self) -> Bool {
  if @kicks.get(@ball.transfers.size) is some(kicked) {
    kicked.kick.time + kicked.kick.rolling_time() <= @now
  }
}

// It's time for the next action, or there's none and the ball isn't going to cue one.
spec fn Rehearsal.is_ready(self) -> Bool {
  match @schedule.next_time() {
    some(time) => time == @now
    none => @has_ball_stopped()
  }
}

pub spec fn Rehearsal.is_over(self, play: Play) -> Bool {
  keeps_to_cues(@schedule.times, play) and @is_up_to_date(play) and @has_ball_stopped()
}

pub spec fn Rehearsal.has_ended_chases(self, play: Play) -> Bool {
  every id, action in play.actions {
    if action.deed is :chase(_) and @schedule.times.has(start_of(id)) {
      @chase_ends.get(id) is some(end) and is_given_up_at(end, id, @schedule.times, @kicks, play)
    }
  }
}

// A chase has been given up just if its defender's next line has started, and just then.
spec fn hands_over(times: Map<Event, Time>, chase_ends: Map<ActionId, Time>, play: Play) -> Bool {
  every id, action in play.actions {
    if action.deed is :chase(_) {
      (every next: ActionId {
        if play.is_just_before(id, next) { chase_ends.get(id) == times.get(start_of(next)) }
      })
        and if chase_ends.has(id) {
          any next: ActionId { play.is_just_before(id, next) }
        }
    }
  }
}

spec fn is_under_way(
  id: ActionId,
  times: Map<Event, Time>,
  chase_ends: Map<ActionId, Time>,
  play: Play,
) -> Bool {
  play.actions.get(id)?.deed is some(:chase(_))
    and times.has(start_of(id))
    and not chase_ends.has(id)
}

spec fn ends_chase(
  before: Map<ActionId, Time>,
  after: Map<ActionId, Time>,
  times: Map<Event, Time>,
  play: Play,
  id: ActionId,
  now: Time,
) -> Bool {
  every other: ActionId {
    after.get(other)
      == if other == id and is_under_way(id, times, before, play) {
        some(now)
      } else {
        before.get(other)
      }
  }
}

proof fn nothing_has_happened(first: Rehearsal, play: Play) {
  require first.schedule.times.is_empty(),
    first.chase_ends.is_empty(),
    first.tracks.size == play.players.size
  require every player, track in first.tracks {
    track.end().time == 0 and track.end().point == play.players[player].start
  }

  claim only_moves_when_told(first.tracks, first.schedule.times, first.chase_ends, play)
}

// Nothing that had its time has lost it.
spec fn keeps_times(before: Rehearsal, after: Rehearsal) -> Bool {
  before.now <= after.now
    and (every event: Event {
      if before.schedule.times.has(event) {
        after.schedule.times.get(event) == before.schedule.times.get(event)
      }
    })
    and every id: ActionId {
      if before.chase_ends.has(id) { after.chase_ends.get(id) == before.chase_ends.get(id) }
    }
}

// Each track has only been added to.
spec fn extends(before: [Track], after: [Track]) -> Bool {
  before.size == after.size and every id in 0..before.size {
    agree_until(before[id], after[id], before[id].end().time)
      and before[id].end().time <= after[id].end().time
  }
}

proof fn runs_stay(before: Rehearsal, after: Rehearsal, play: Play) {
  require keeps_times(before, after), extends(before.tracks, after.tracks)
  require every id in 0..play.actions.size {
    has_played_run(id, before.tracks, before.schedule.times, play)
  }

  claim every id, action in play.actions {
    if action.deed is not :run(_)
        or after.schedule.times.has(end_of(id)) == before.schedule.times.has(end_of(id)) {
      has_played_run(id, after.tracks, after.schedule.times, play)
    }
  } by {
    if action.deed is :run(run)
        and before.schedule.times.get(start_of(id)) is some(start)
        and before.schedule.times.get(end_of(id)) is some(end) {
      run_ignores_the_future(
        before.tracks[action.player],
        after.tracks[action.player],
        run.stops,
        run.pace,
        start,
        end,
      )
    }
  }
}

proof fn chase_stays(before: Rehearsal, after: Rehearsal, play: Play, id: ActionId) {
  require play.keeps_sides(), keeps_times(before, after), extends(before.tracks, after.tracks)
  require look_alike(before.scene(play), after.scene(play), play, before.now)
  require before.has_played_chase(id, play), after.chase_ends.has(id) == before.chase_ends.has(id)
  claim after.has_played_chase(id, play)

  if before.chase_ends.get(id) is some(end)
      and play.actions[id].deed is :chase(chase)
      and before.schedule.times.get(start_of(id)) is some(start) {
    player = play.actions[id].player
    (was, track) = (before.tracks[player], after.tracks[player])
    chase_ignores_the_future(
      chase,
      start,
      end,
      was,
      track,
      before.scene(play),
      after.scene(play),
      play,
      before.now,
    )
  }
}

// Whoever was moving still is, so a track that's the same still only moves when it's told to.
proof fn movers_stay(before: Rehearsal, after: Rehearsal, play: Play) {
  require keeps_times(before, after)
  claim every player: PlayerId {
    every moment: Time {
      if is_moving(player, moment, before.schedule.times, before.chase_ends, play) {
        is_moving(player, moment, after.schedule.times, after.chase_ends, play)
      }
    }
  }
}

// All that's been played stays right, if it's only added to from now on.
proof fn moves_stay(before: Rehearsal, after: Rehearsal, play: Play) {
  require before.is_right(play), keeps_times(before, after), identical(after.tracks, before.tracks)
  require identical(after.chase_ends, before.chase_ends), after.ball.first == before.ball.first
  require after.kicks == before.kicks
    or (after.kicks.last() is some(last)
      and last.kick.time >= before.now
      and after.kicks == before.kicks + [last])
  require every id, action in play.actions {
    if action.deed is :run(_) {
      after.schedule.times.has(end_of(id)) == before.schedule.times.has(end_of(id))
    }
  }

  claim only_moves_when_told(after.tracks, after.schedule.times, after.chase_ends, play)
  claim every id in 0..play.actions.size {
    has_played_run(id, after.tracks, after.schedule.times, play)
  }

  claim every id: ActionId { after.has_played_chase(id, play) }

  movers_stay(before, after, play)
  prove every id: ActionId { after.has_played_chase(id, play) } by {
    chase_stays(before, after, play, id)
  }
}

proof fn passes_stay(before: Rehearsal, after: Rehearsal, play: Play) {
  require before.has_played_passes(play), keeps_times(before, after), after.now == before.now
  require identical(after.kicks, before.kicks), identical(after.ball, before.ball)
  require attackers_agree(before.tracks, after.tracks, play, before.now)
  require every id, action in play.actions {
    if action.deed is :pass(_) {
      after.schedule.times.has(end_of(id)) == before.schedule.times.has(end_of(id))
    }
  }

  claim after.has_played_passes(play)

  prove every at, transfer in after.ball.transfers {
    is_received(after.kicks[at], transfer, after.tracks, after.schedule.times, play)
  } by {
    aim_ignores_the_future(
      transfer.flight,
      before.tracks[transfer.to],
      after.tracks[transfer.to],
      before.now,
    )
  }

  prove misses_so_far(after.tracks, after.kicks, after.ball, after.now)
}

proof fn start_changes_nothing(before: Rehearsal, after: Rehearsal, play: Play, id: ActionId) {
  require before.is_right(play), after.schedule.is_sound(play)
  require identical(after, Rehearsal { ..before, schedule: after.schedule })
  require adds_event(before.schedule.times, after.schedule.times, start_of(id), before.now)
  claim after.is_right(play)

  moves_stay(before, after, play)
  passes_stay(before, after, play)
}

proof fn ball_arrives(before: Rehearsal, after: Rehearsal, play: Play, flight: Flight) {
  require before.is_right(play), after.schedule.is_sound(play), before.now <= after.now
  require identical(after, Rehearsal {
    ..before,
    now: after.now,
    schedule: after.schedule,
    ball: after.ball,
  })

  require after.now == flight.kick.time + flight.duration, after.ball.first == before.ball.first
  require before.kicks.get(before.ball.transfers.size) is some(kicked)
    and flight.kick == kicked.kick
    and kicked.pass.receiver < before.tracks.size
    and is_aimed(flight, before.tracks[kicked.pass.receiver])
    and adds_event(before.schedule.times, after.schedule.times, end_of(kicked.action), after.now)
    and after.ball.transfers.last() is some(transfer)
    and transfer.from == before.ball.holder()
    and transfer.to == kicked.pass.receiver
    and transfer.flight == flight
    and after.ball.transfers == before.ball.transfers + [transfer]
  claim after.is_right(play)

  moves_stay(before, after, play)
  prove every kicked in after.kicks { is_kicked(kicked, after.tracks, after.schedule.times, play) }
  prove every at, transfer in after.ball.transfers {
    is_received(after.kicks[at], transfer, after.tracks, after.schedule.times, play)
  }
}

proof fn kick_is_added(before: Rehearsal, after: Rehearsal, play: Play, kicked: Kicked) {
  require before.is_right(play), identical(after, Rehearsal { ..before, kicks: after.kicks })
  require after.kicks == before.kicks + [kicked], before.kicks.size == before.ball.transfers.size
  require is_kicked(kicked, before.tracks, before.schedule.times, play),
    kicked.kick.time == before.now
  require not before.schedule.times.has(end_of(kicked.action))
  require play.actions.get(kicked.action)?.player == before.ball.holder()
  claim after.is_right(play)

  moves_stay(before, after, play)
}

// One player's track has gone on from `start` to `end`, and the others are the same.
spec fn adds_move(
  before: [Track],
  after: [Track],
  player: PlayerId,
  start: Time,
  end: Time,
) -> Bool {
  before.get(player) is some(was)
    and after.get(player) is some(track)
    and after == before.with_item_at(player, track)
    and agree_until(was, track, start)
    and was.end().time <= start <= end
    and track.end().time == end
}

// The action is a run, a mark or a press, and has these times.
spec fn is_move(
  id: ActionId,
  start: Time,
  end: Time,
  times: Map<Event, Time>,
  chase_ends: Map<ActionId, Time>,
  play: Play,
) -> Bool {
  action = play.actions.get(id) else return false
  times.get(start_of(id)) == start and match action.deed {
    :run(_) => times.get(end_of(id)) == end
    :chase(_) => chase_ends.get(id) == end
    :pass(_) => false
  }
}

proof fn move_is_told(
  before: Rehearsal,
  after: Rehearsal,
  play: Play,
  id: ActionId,
  start: Time,
  end: Time,
) {
  require only_moves_when_told(before.tracks, before.schedule.times, before.chase_ends, play)
  require keeps_times(before, after), id < play.actions.size
  require adds_move(before.tracks, after.tracks, play.actions[id].player, start, end)
  require is_move(id, start, end, after.schedule.times, after.chase_ends, play)
  claim only_moves_when_told(after.tracks, after.schedule.times, after.chase_ends, play)

  movers_stay(before, after, play)
}

proof fn run_is_added(
  before: Rehearsal,
  after: Rehearsal,
  play: Play,
  id: ActionId,
  run: Run,
  end: Time,
) {
  require before.is_right(play), after.schedule.is_sound(play)
  require identical(after, Rehearsal { ..before, schedule: after.schedule, tracks: after.tracks })
  require id < play.actions.size, play.actions[id].deed == :run(run)
  require before.schedule.times.get(start_of(id)) == before.now
  require adds_event(before.schedule.times, after.schedule.times, end_of(id), end)
  require adds_move(before.tracks, after.tracks, play.actions[id].player, before.now, end)
  require is_run(after.tracks[play.actions[id].player], run.stops, run.pace, before.now, end)
  claim after.is_right(play)

  passes_stay(before, after, play)
  runs_stay(before, after, play)
  move_is_told(before, after, play, id, before.now, end)
  prove every other: ActionId { after.has_played_chase(other, play) } by {
    chase_stays(before, after, play, other)
  }
}

// A chase is added to the past, but only to a defender's, which no pass or other chase depends on.
proof fn chase_is_added(
  before: Rehearsal,
  after: Rehearsal,
  play: Play,
  id: ActionId,
  chase: Chase,
  start: Time,
) {
  require before.is_right(play)
  require identical(after, Rehearsal {
    ..before,
    chase_ends: after.chase_ends,
    tracks: after.tracks,
  })

  require id < play.actions.size, play.actions[id].deed == :chase(chase)
  require before.schedule.times.get(start_of(id)) == start, not before.chase_ends.has(id)
  require ends_chase(
    before.chase_ends, after.chase_ends, before.schedule.times, play, id, before.now,
  )
  require adds_move(before.tracks, after.tracks, play.actions[id].player, start, before.now)
  require is_chase(
    after.tracks[play.actions[id].player],
    chase,
    before.scene(play),
    start,
    before.now,
  )
  claim after.is_right(play)

  passes_stay(before, after, play)
  runs_stay(before, after, play)
  move_is_told(before, after, play, id, start, before.now)
  prove every other: ActionId { after.has_played_chase(other, play) } by {
    if other != id { chase_stays(before, after, play, other) }
  }
}

proof fn handing_over_goes_on(
  before: Rehearsal,
  started: Rehearsal,
  after: Rehearsal,
  play: Play,
  previous: [ActionId?],
  id: ActionId,
) {
  require are_the_previous(previous, play), id < play.actions.size
  require hands_over(before.schedule.times, before.chase_ends, play),
    started.schedule.is_sound(play)
  require adds_event(before.schedule.times, started.schedule.times, start_of(id), before.now)
  require match previous[id] {
    some(earlier) => ends_chase(
      before.chase_ends, after.chase_ends, started.schedule.times, play, earlier, before.now,
    )
    none => identical(after.chase_ends, before.chase_ends)
  }

  claim hands_over(started.schedule.times, after.chase_ends, play)
}
