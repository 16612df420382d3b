// Plays a play through in order of time, to find where everyone goes and when.
import ./ball { Kick }
import ./chasing { Scene, pursue }
import ./cues { are_the_waits }
import ./geometry { Time }
import ./play { ActionId, Event, Pass, Play, end_of, start_of }
import ./possession { Kicked, Possession }
import ./running { follow }
import ./schedule { Schedule }
import ./track { Track }

// Whatever is still to start does so at `now` or later, so nothing before then can change.
pub data Rehearsal {
  now: Time,
  schedule: Schedule,
  tracks: List<Track>,
  ball: Possession,
  kicks: List<Kicked>,  // One for each of the ball's transfers, and one more if it's on its way.
  // When each chase was given up. Until then, it isn't on its defender's track.
  chase_ends: Map<ActionId, Time>,
}

pub fn rehearse(play: Play, take waits: List<List<Event>>) -> Rehearsal {
  proved require are_the_waits(waits, play)

  opening =
    play.actions.first_where(action => action.deed is :pass(_)) else panic("every play has a pass")
  var rehearsal = Rehearsal {
    now: 0,
    schedule: Schedule(play, waits),
    tracks: play.players.map(player => Track(player.start, player.speed)),
    ball: Possession(opening.player),
    kicks: [],
    chase_ends: Map(),
  }

  previous = play.previous_actions()
  loop {
    // A reception may cue something that comes sooner than what was next.
    if rehearsal.roll_ball(play) { continue }
    if not rehearsal.start_next(play, previous) { break }
  }

  rehearsal.finish_chases(play)
  rehearsal
}

// Moves on to when the next action starts, or the ball stops if there's none. But if the ball meets
// its receiver by then, it stops there and returns true.
fn Rehearsal.roll_ball(edit self, play: Play) -> Bool {
  kicked = @kicks.get(@ball.transfers.size) else return false
  (kick, receiver) = (kicked.kick, kicked.pass.receiver)
  until = @schedule.next_time() else max(@now, kick.time + kick.rolling_time())
  flight = kick.aim_between(@tracks[receiver], @now, until) else {
    @advance(until)
    return false
  }

  @advance(flight.arrival())
  @ball.pass_to(receiver, flight)
  @schedule.record(play, end_of(kicked.action), @now)
  true
}

fn Rehearsal.advance(edit self, time: Time) {
  require time >= @now

  @now = time
}

// Returns false if there's nothing to start.
fn Rehearsal.start_next(edit self, play: Play, previous: [ActionId?]) -> Bool {
  due = @schedule.start_next(play) else return false
  @advance(due.time)
  if previous[due.action] is some(earlier) { @end_chase(play, earlier) }
  action = play.actions[due.action]
  match action.deed {
    :run(run) => {
      end = follow(edit @tracks[action.player], run, @now)
      @schedule.record(play, end_of(due.action), end)
    }
    :pass(pass) => @kick_ball(play, due.action, pass)
    :chase(_) => {}
  }

  true
}

fn Rehearsal.kick_ball(edit self, play: Play, action: ActionId, pass: Pass) {
  passer = play.actions[action].player
  if passer != @ball.holder() or @kicks.size != @ball.transfers.size {
    panic("the notation refuses a pass by someone without the ball")
  }

  from = @tracks[passer].position(@now)
  kick = Kick { from, time: @now, speed: pass.kick, slowing: play.settings.slowing }
  @kicks.push(Kicked { action, pass, kick })
}

// If the action is a chase that's under way, it ends now. Nobody follows a defender, so its steps
// weren't needed sooner.
fn Rehearsal.end_chase(edit self, play: Play, id: ActionId) {
  action = play.actions[id]
  :chase(chase) = action.deed else return
  start = @schedule.times.get(start_of(id)) else return
  if @chase_ends.has(id) { return }
  reaction = play.settings.defending.reaction
  scene = Scene { tracks: @tracks, kicks: @kicks, first_passer: @ball.first, reaction }
  sightings = scene.sightings(chase.target, start, @now)
  pursue(edit @tracks[action.player], chase, sightings, start, @now)
  @chase_ends[id] = @now
}

// A chase that nothing ends goes on for as long as it could matter. A harder kick may still be
// rolling when the play's own has stopped, so that's until every kick has been reacted to.
fn Rehearsal.finish_chases(edit self, play: Play) {
  reaction = play.settings.defending.reaction
  last_event = @schedule.times.values().max() else 0
  last_reaction = @kicks.map(kicked => kicked.kick.time + reaction).max() else 0
  @advance(max(@now, max(last_event, last_reaction)))
  for id in 0..play.actions.size { @end_chase(play, id) }
}
