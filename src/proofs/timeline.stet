// Why each event that `resolve` adds keeps the timeline's promises.
part of timeline

spec fn adds_event(before: Map<Event, Time>, after: Map<Event, Time>, event: Event) -> Bool {
  not before.has(event) and after.has(event) and every other: Event {
    if other != event { after.get(other) == before.get(other) }
  }
}

spec fn is_well_timed(event: Event, times: Map<Event, Time>, play: Play) -> Bool {
  times.get(event) is some(time) and match event.phase {
    :start => is_on_cue(time, event.action, times, play)
    :end => times.get(start_of(event.action)) is some(start) and start <= time
  }
}

// The first `count` events have their times, and no others do.
spec fn is_timed_up_to(times: Map<Event, Time>, play: Play, order: [Event], count: Int) -> Bool {
  0 <= count <= order.size
    and (every event: Event { times.has(event) == order[..count].has(event) })
    and every at in 0..count { is_well_timed(order[at], times, play) }
}

proof fn timing_goes_on(
  before: Map<Event, Time>,
  after: Map<Event, Time>,
  play: Play,
  order: [Event],
  at: Int,
) {
  require is_timed_up_to(before, play, order, at), at < order.size
  require adds_event(before, after, order[at]), is_well_timed(order[at], after, play)
  claim is_timed_up_to(after, play, order, at + 1)
}

// If the play stops at a pass, every later event needs one that hasn't happened.
proof fn the_rest_are_held_up(times: Map<Event, Time>, play: Play, order: [Event], at: Int) {
  require is_schedule(order, play),
    receives_last(order, play),
    is_timed_up_to(times, play, order, at)
  require at == order.size or play.is_reception(order[at])
  claim keeps_to_cues(times, play)
}

// Whatever comes after a reception happens no sooner than it.
proof fn nothing_precedes_a_reception(
  times: Map<Event, Time>,
  play: Play,
  order: [Event],
  count: Int,
  at: Int,
  later: Int,
) {
  require receives_last(order, play), is_timed_up_to(times, play, order, count)
  require 0 <= at <= later < count, play.is_reception(order[at])
  decreases later
  claim times[order[at]] <= times[order[later]]

  if at < later {
    prove every between in at..later { times[order[at]] <= times[order[between]] } by {
      nothing_precedes_a_reception(times, play, order, count, at, between)
    }
  }
}

// So a run that's added to its track after a pass is judged starts once that pass is over.
proof fn run_starts_after_reception(
  times: Map<Event, Time>,
  play: Play,
  order: [Event],
  at: Int,
  pass: ActionId,
) {
  require receives_last(order, play), is_timed_up_to(times, play, order, at)
  require at < order.size, order[at].phase == :end
  require play.is_reception(end_of(pass)), times.has(end_of(pass))
  claim times.get(start_of(order[at].action)) is some(start) and times[end_of(pass)] <= start

  received = order[..at].find(end_of(pass)) else 0
  prove every between in received..at { times[end_of(pass)] <= times[order[between]] } by {
    nothing_precedes_a_reception(times, play, order, at, received, between)
  }
}

proof fn attempt_stays_right(attempt: Attempt, a: [Track], b: [Track], play: Play, time: Int) {
  require is_right(attempt, a, play), all_agree_until(a, b, time)
  require attempt.verdict.flight() is some(flight) and ends_by(flight, time)
  claim is_right(attempt, b, play)

  verdict_stays_fair(attempt.verdict, play, a, b, attempt.pass.receiver, time)
  if attempt.verdict is :risky(flight, _) {
    advice_stays_best(attempt.advice, flight, play, a, b, attempt.pass.receiver, time)
  }
}

spec fn adds_attempt(
  before: Timeline,
  after: Timeline,
  play: Play,
  id: ActionId,
  start: Time,
  end: Time?,
) -> Bool {
  attempt = after.attempts.last() else return false
  after.attempts == before.attempts + [attempt]
    and attempt.action == id
    and attempt.verdict.kick().time == start
    and is_right(attempt, before.tracks, play)
    and after.ball.first == before.ball.first
    and play.actions.get(id)?.player == before.ball.holder()
    and match attempt.verdict.flight() {
      some(flight) => end is some(arrival)
        and arrival == start + flight.duration
        and after.ball.transfers.last() is some(transfer)
        and after.ball.transfers == before.ball.transfers + [transfer]
        and is_played_as(attempt, transfer, play)
      none => end is none and after.ball == before.ball
    }
}

// Every pass so far has been received, and is right for the tracks so far.
spec fn has_played_passes(timeline: Timeline, play: Play) -> Bool {
  ball_makes_the_passes(timeline, play)
    and (every attempt in timeline.attempts {
      attempt.verdict.flight() is not none
        and has_its_times(attempt, timeline.times)
        and is_right(attempt, timeline.tracks, play)
    })
    and every id, action in play.actions {
      if action.deed is :pass(_) and timeline.times.has(end_of(id)) {
        any attempt in timeline.attempts { attempt.action == id }
      }
    }
}

proof fn passes_go_on(before: Timeline, after: Timeline, play: Play, order: [Event], at: Int) {
  require receives_last(order, play), is_timed_up_to(before.times, play, order, at), at < order.size
  require has_played_passes(before, play), adds_event(before.times, after.times, order[at])

  spec event = order[at]
  spec start = before.times.get(start_of(event.action)) else 0

  require if event.phase == :end { before.times.has(start_of(event.action)) }
  require if play.is_reception(event) {
    adds_attempt(before, after, play, event.action, start, after.times.get(event))
  } else {
    after.attempts == before.attempts and after.ball == before.ball
  }

  require if event.phase == :end and not play.is_reception(event) {
    all_agree_until(before.tracks, after.tracks, start)
  } else {
    after.tracks == before.tracks
  }

  claim has_played_passes(after, play)

  if event.phase == :end and not play.is_reception(event) {
    prove every attempt in before.attempts { is_right(attempt, after.tracks, play) } by {
      run_starts_after_reception(before.times, play, order, at, attempt.action)
      attempt_stays_right(attempt, before.tracks, after.tracks, play, start)
    }
  }
}

// When the play stops, at a pass or at its end, no other action has started and not ended.
proof fn what_starts_ends(times: Map<Event, Time>, play: Play, order: [Event], at: Int) {
  require is_schedule(order, play),
    receives_last(order, play),
    is_timed_up_to(times, play, order, at)
  require at == order.size or play.is_reception(order[at])
  claim every id in 0..play.actions.size {
    if times.has(start_of(id)) { times.has(end_of(id)) or order.get(at) == end_of(id) }
  }
}

proof fn pass_is_the_last(before: Timeline, after: Timeline, play: Play, order: [Event], at: Int) {
  require is_schedule(order, play),
    receives_last(order, play),
    is_timed_up_to(before.times, play, order, at)
  require at < order.size, play.is_reception(order[at]), has_played_passes(before, play)
  require identical(after.times, before.times), after.tracks == before.tracks
  require before.times.get(start_of(order[at].action)) is some(start)
    and adds_attempt(before, after, play, order[at].action, start, none)
  claim reports_every_pass(after, play) and ball_makes_the_passes(after, play)
  claim every attempt in after.attempts { is_right(attempt, after.tracks, play) }

  what_starts_ends(before.times, play, order, at)
}

spec fn has_played_run(id: ActionId, timeline: Timeline, play: Play) -> Bool {
  opaque
  action = play.actions.get(id) else return false
  if action.deed is :run(run) and timeline.times.get(end_of(id)) is some(end) {
    timeline.times.get(start_of(id)) is some(start)
      and timeline.tracks.get(action.player) is some(track)
      and is_run(track, run, start, end)
      and end <= track.end().time
  } else {
    true
  }
}

// Every run that has ended is on its track, and nothing else is.
spec fn has_played_runs(timeline: Timeline, play: Play) -> Bool {
  only_moves_on_runs(timeline, play)
    and every id in 0..play.actions.size { has_played_run(id, timeline, play) }
}

proof fn nobody_has_moved(timeline: Timeline, play: Play) {
  require timeline.times.is_empty(), timeline.tracks.size == play.players.size
  require every player, track in timeline.tracks {
    track.end().time == 0 and track.end().point == play.players[player].start
  }

  claim has_played_runs(timeline, play)
}

spec fn adds_run(before: Timeline, after: Timeline, play: Play, id: ActionId) -> Bool {
  action = play.actions.get(id) else return false
  action.deed is :run(run)
    and before.times.get(start_of(id)) is some(start)
    and after.times.get(end_of(id)) is some(end)
    and before.tracks.get(action.player) is some(was)
    and after.tracks.get(action.player) is some(track)
    and after.tracks == before.tracks.with_item_at(action.player, track)
    and agree_until(was, track, start)
    and was.end().time <= start
    and is_run(track, run, start, end)
    and track.end().time == end
}

proof fn runs_go_on(before: Timeline, after: Timeline, play: Play, event: Event) {
  require has_played_runs(before, play), adds_event(before.times, after.times, event)
  require if event.phase == :end and not play.is_reception(event) {
    adds_run(before, after, play, event.action)
  } else {
    after.tracks == before.tracks
  }

  claim has_played_runs(after, play)

  prove every id in 0..play.actions.size { has_played_run(id, after, play) }

  prove every player, track in after.tracks {
    every moment: Time {
      place_at(track, moment + 1) == place_at(track, moment)
        or is_running(player, moment, after.times, play)
    }
  } by {
    prove if is_running(player, moment, before.times, play) {
      is_running(player, moment, after.times, play)
    }
  }
}

proof fn all_runs_are_played(timeline: Timeline, play: Play, order: [Event], at: Int) {
  require is_schedule(order, play),
    receives_last(order, play),
    is_timed_up_to(timeline.times, play, order, at)
  require at == order.size or play.is_reception(order[at])
  require has_played_runs(timeline, play)
  claim makes_every_run(timeline, play)
}
