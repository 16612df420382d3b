// Gives each run and pass its time.
part promises, proofs/timeline

import ./ball { Kick, KickSpeed, ends_by }
import ./cues { are_the_waits, has_no_circle, is_schedule, names_the_circles, receives_last }
import ./geometry { Point, Time, partway }
import ./play { ActionId, Event, Pass, Play, PlayerId, Run, end_of, start_of }
import ./possession { Possession, Transfer }
import ./track { RunSpeed, Track, agree_until, leg_time, place_at, rests_at_the_end, rests_from }
import ./verdict {
  Verdict, advice_stays_best, all_agree_until, is_best_advice, is_fair, judge, safer_kick,
  verdict_stays_fair,
}

// `advice` is a kick that would make a flagged pass safe.
pub data Attempt { action: ActionId, pass: Pass, verdict: Verdict, advice: KickSpeed? }

pub data Timeline {
  tracks: List<Track>,  // One for each player.
  ball: Possession,
  attempts: List<Attempt>,  // In order. Only the last can be unreachable.
  times: Map<Event, Time>,  // It lacks the events that an unreachable pass prevents.
}

pub fn resolve(play: Play) -> Timeline {
  // The limit that each track keeps to is its own player's.
  claim if succeeds { has_listed_speeds(result.tracks, play) }

  // Nobody goes before their cue, or later than it asks.
  claim if succeeds { keeps_to_cues(result.times, play) }
  claim if succeeds {
    makes_every_run(result, play) and only_moves_on_runs(result, play)
  }

  // The passes that are reported are the play's, and are those that the ball makes.
  claim if succeeds {
    reports_every_pass(result, play) and ball_makes_the_passes(result, play)
  }

  // Each leaves from its passer, and is aimed and judged as the finished tracks say it should be.
  claim if succeeds {
    every attempt in result.attempts { is_right(attempt, result.tracks, play) }
  }

  // A play is refused just when it has cues that wait on each other, and those are named.
  claim if succeeds { has_no_circle(play) }
  claim if fails deadlock { names_the_circles(deadlock, play) }

  agenda = cues.agenda(play)
  opening =
    play.actions.first_where(action => action.deed is :pass(_)) else panic("every play has a pass")
  var timeline = Timeline {
    tracks: play.players.map(player => Track(player.start, player.speed)),
    ball: Possession(opening.player),
    attempts: [],
    times: Map(),
  }

  proof nobody_has_moved(timeline, play)
  for at, event in agenda.order {
    invariant is_timed_up_to(timeline.times, play, agenda.order, at)

    // What has been played stays right, since a run that's added later starts after it's over.
    invariant has_played_passes(timeline, play) and has_played_runs(timeline, play)

    spec before = timeline
    action = play.actions[event.action]
    time = if event.phase == :start {
      timeline.start_time(play, agenda.waits, event.action)
    } else {
      start = timeline.time_of(start_of(event.action))
      match action.deed {
        :run(run) => follow(edit timeline.tracks[action.player], run, start)
        // Every event that's left depends on this pass, so none happens if it's unreachable.
        :pass(pass) => timeline.try_pass(play, event.action, pass, start) else {
          proof the_rest_are_held_up(timeline.times, play, agenda.order, at)
          proof pass_is_the_last(before, timeline, play, agenda.order, at)
          proof all_runs_are_played(timeline, play, agenda.order, at)
          return timeline
        }
      }
    }

    timeline.times[event] = time
    proof timing_goes_on(before.times, timeline.times, play, agenda.order, at)
    proof passes_go_on(before, timeline, play, agenda.order, at)
    proof runs_go_on(before, timeline, play, event)
  }

  timeline
}

// When the action starts and ends, if it does.
pub fn Timeline.span(self, action: ActionId) -> (Time?, Time?) {
  (@times.get(start_of(action)), @times.get(end_of(action)))
}

fn Timeline.time_of(self, event: Event) -> Time {
  @times.get(event) else panic("the agenda puts each event after those that it waits for")
}

fn Timeline.start_time(self, play: Play, waits: [List<Event>], id: ActionId) -> Time {
  proved require are_the_waits(waits, play)
  claim is_on_cue(result, id, @times, play)

  ready = waits[id].map(awaited => @time_of(awaited)).max() else 0
  ready + play.actions[id].wait
}

// Returns when the run ends.
fn follow(edit track: Track, run: Run, start: Time) -> Time {
  claim result >= start
  claim agree_until(old track, track, start)
  claim (old track).end().time <= start and track.end().time == result
  claim is_run(track, run, start, result)

  spec from = track.end().point
  track.stand_until(start)
  proof rests_at_the_end(old track)
  for done, stop in run.stops {
    invariant track.end().time == start + run_time(from, run.stops[..done], run.speed)
    invariant track.end().point == (run.stops[..done].last() else from)
    invariant every moment in start..track.end().time + 1 {
      place_at(track, moment) == place_on_run(from, run.stops[..done], run.speed, moment - start)
    }

    track.run_to(stop, run.speed)
    proof rests_at_the_end(track)
    prove run.stops[..done + 1][..done] == run.stops[..done]
  }

  track.end().time
}

// Returns when the pass is received, or none if it's unreachable and the passer keeps the ball.
fn Timeline.try_pass(edit self, play: Play, action: ActionId, pass: Pass, time: Time) -> Time? {
  proved require action < play.actions.size and play.actions[action].deed == :pass(pass)
  claim identical(@tracks, old @tracks) and identical(@times, old @times)
  claim adds_attempt(old self, self, play, action, time, result)
  claim if result is some(arrival) { arrival > time }

  passer = play.actions[action].player
  if passer != @ball.holder() {
    panic("the notation refuses a pass by someone without the ball")
  }

  from = @tracks[passer].position(time)
  kick = Kick { from, time, speed: pass.kick, slowing: play.settings.slowing }
  verdict = judge(play, @tracks, kick, pass.receiver)
  advice = if verdict is :safe(_, _) {
    none
  } else {
    safer_kick(play, @tracks, kick, pass.receiver)
  }

  @attempts.push(Attempt { action, pass, verdict, advice })
  flight = try verdict.flight()
  @ball.pass_to(pass.receiver, flight)
  flight.arrival()
}
