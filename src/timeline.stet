// Gives each run and pass its time.
import ./ball { Kick, KickSpeed }
import ./cues
import ./geometry { Time }
import ./play { ActionId, Event, Pass, Play, Run }
import ./possession { Possession }
import ./track { Track }
import ./verdict { Verdict, judge, safer_kick }

// `advice` is a kick that would make a flagged pass safe.
pub data Attempt { action: ActionId, pass: Pass, verdict: Verdict, advice: KickSpeed? }

pub data Timeline {
  tracks: List<Track>,  // One for each player.
  ball: Possession,
  attempts: List<Attempt>,  // In order. Only the last can be unreachable.
  times: Map<Event, Time>,  // It lacks the events that an unreachable pass prevents.
}

spec fn has_listed_speeds(tracks: [Track], play: Play) -> Bool {
  tracks.size == play.players.size
    and every id in 0..tracks.size { tracks[id].top_speed == play.players[id].speed }
}

pub fn resolve(play: Play) -> Timeline {
  // The limit that each track keeps to is its own player's.
  claim if succeeds { has_listed_speeds(result.tracks, play) }

  agenda = cues.agenda(play)
  opening =
    play.actions.first_where(action => action.deed is :pass(_)) else panic("every play has a pass")
  var timeline = Timeline {
    tracks: play.players.map(player => Track(player.start, player.speed)),
    ball: Possession(opening.player),
    attempts: [],
    times: Map(),
  }

  for event in agenda.order {
    action = play.actions[event.action]
    if event.phase == :start {
      ready = agenda.waits[event.action].map(awaited => timeline.time_of(awaited)).max() else 0
      timeline.times[event] = ready + action.wait
      continue
    }

    start = timeline.time_of(Event { ..event, phase: :start })
    end = match action.deed {
      :run(run) => follow(edit timeline.tracks[action.player], run, start)
      // Every event that's left depends on this pass, so none happens if it's unreachable.
      :pass(pass) => timeline.try_pass(play, event.action, pass, start) else break
    }

    timeline.times[event] = end
  }

  timeline
}

// When the action starts and ends, if it does.
pub fn Timeline.span(self, action: ActionId) -> (Time?, Time?) {
  (@times.get(Event { action, phase: :start }), @times.get(Event { action, phase: :end }))
}

fn Timeline.time_of(self, event: Event) -> Time {
  @times.get(event) else panic("the agenda puts each event after those that it waits for")
}

// Returns when the run ends.
fn follow(edit track: Track, run: Run, start: Time) -> Time {
  claim track.top_speed == old track.top_speed

  track.stand_until(start)
  for stop in run.stops { track.run_to(stop, run.speed) }
  track.end().time
}

// Returns when the pass is received, or none if it's unreachable and the passer keeps the ball.
fn Timeline.try_pass(edit self, play: Play, action: ActionId, pass: Pass, time: Time) -> Time? {
  from = @tracks[@ball.holder()].position(time)
  kick = Kick { from, time, speed: pass.kick, slowing: play.settings.slowing }
  verdict = judge(play, @tracks, kick, pass.receiver)
  advice = if verdict is :safe(_, _) {
    none
  } else {
    safer_kick(play, @tracks, kick, pass.receiver)
  }

  @attempts.push(Attempt { action, pass, verdict, advice })
  flight = try verdict.flight()
  @ball.pass_to(pass.receiver, flight)
  flight.arrival()
}
