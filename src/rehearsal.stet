// Plays a play through in order of time, to find where everyone goes and when.
part proofs/rehearsal

import ./ball { Flight, Kick, aim_ignores_the_future, ends_by, falls_short, is_aimed, misses_until }
import ./chasing {
  Scene, are_in_order, attackers_agree, chase_ignores_the_future, is_chase, look_alike, pursue,
}
import ./cues { are_the_waits }
import ./geometry { Time }
import ./play {
  ActionId, Chase, Event, Pass, Play, PlayerId, Run, are_the_previous, end_of, start_of,
}
import ./possession { Kicked, Possession, Transfer }
import ./running { follow, is_run, run_ignores_the_future }
import ./schedule { Schedule, adds_event, keeps_to_cues }
import ./timeline { has_listed_speeds, is_given_up_at, is_moving, only_moves_when_told, outlasts }
import ./track { Track, agree_until, place_at, rests_at_the_end }

// Whatever is still to start does so at `now` or later, so nothing before then can change.
pub data Rehearsal {
  now: Time,
  schedule: Schedule,
  tracks: List<Track>,
  ball: Possession,
  kicks: List<Kicked>,  // One for each of the ball's transfers, and one more if it's on its way.
  // When each chase was given up. Until then, it isn't on its defender's track.
  chase_ends: Map<ActionId, Time>,
}

pub fn rehearse(play: Play, take waits: List<List<Event>>) -> Rehearsal {
  require play.keeps_sides()
  proved require are_the_waits(waits, play)
  claim result.is_right(play) and result.is_over(play) and result.has_ended_chases(play)

  opening =
    play.actions.first_where(action => action.deed is :pass(_)) else panic("every play has a pass")
  var rehearsal = Rehearsal {
    now: 0,
    schedule: Schedule(play, waits),
    tracks: play.players.map(player => Track(player.start, player.speed)),
    ball: Possession(opening.player),
    kicks: [],
    chase_ends: Map(),
  }

  previous = play.previous_actions()
  proof nothing_has_happened(rehearsal, play)
  loop {
    // What has been played stays right, since attackers' tracks only change from `now` on.
    invariant rehearsal.is_right(play) and rehearsal.is_up_to_date(play)

    // A chase is given up just when its defender's next line starts.
    invariant hands_over(rehearsal.schedule.times, rehearsal.chase_ends, play)

    // A reception may cue something that comes sooner than what was next.
    if rehearsal.move_on(play) { continue }
    if not rehearsal.start_next(play, previous) { break }
  }

  rehearsal.finish_chases(play)
  rehearsal
}

// Moves on to when the next action starts, or the ball stops if there's none. But if the ball meets
// its receiver by then, it stops there and returns true.
fn Rehearsal.move_on(edit self, play: Play) -> Bool {
  proved require @is_right(play) and @is_up_to_date(play)
  proved require hands_over(@schedule.times, @chase_ends, play)
  claim @is_right(play) and @is_up_to_date(play) and hands_over(@schedule.times, @chase_ends, play)
  claim result or @is_ready()

  kicked = @kicks.get(@ball.transfers.size) else {
    @advance(play, @schedule.next_time() else @now)
    return false
  }

  (kick, receiver) = (kicked.kick, kicked.pass.receiver)
  until = @schedule.next_time() else max(@now, kick.stop_time())
  flight = kick.aim_between(@tracks[receiver], @now, until) else {
    @advance(play, until)
    return false
  }

  @now = flight.arrival()
  @ball.pass_to(receiver, flight)
  @schedule.finish(play, kicked.action, @now)
  proof ball_arrives(old self, self, play, flight)
  true
}

fn Rehearsal.advance(edit self, play: Play, time: Time) {
  require time >= @now
  proved require @is_right(play) and misses_so_far(@tracks, @kicks, @ball, time)
  claim identical(self, Rehearsal { ..old self, now: time })
    and @is_right(play)
    and time >= old @now

  @now = time
}

// Returns false if there's nothing to start.
fn Rehearsal.start_next(edit self, play: Play, previous: [ActionId?]) -> Bool {
  proved require @is_right(play) and @is_up_to_date(play) and @is_ready()
  proved require are_the_previous(previous, play) and hands_over(@schedule.times, @chase_ends, play)
  claim @is_right(play) and @is_up_to_date(play) and hands_over(@schedule.times, @chase_ends, play)
  claim result or @is_over(play)

  id = @schedule.start_next(play)?.action else return false
  proof start_changes_nothing(old self, self, play, id)
  spec started = self
  if previous[id] is some(earlier) { @end_chase(play, earlier) }
  proof handing_over_goes_on(old self, started, self, play, previous, id)
  match play.actions[id].deed {
    :run(run) => @make_run(play, id, run)
    :pass(pass) => @kick_ball(play, id, pass)
    :chase(_) => {}
  }

  true
}

fn Rehearsal.make_run(edit self, play: Play, id: ActionId, run: Run) {
  proved require @is_right(play) and @schedule.times.get(start_of(id)) == @now
  proved require id < play.actions.size and play.actions[id].deed == :run(run)
  claim @is_right(play)
    and identical(@kicks, old @kicks)
    and identical(@chase_ends, old @chase_ends)
  claim @schedule.times.get(end_of(id)) is some(end)
    and adds_event(old @schedule.times, @schedule.times, end_of(id), end)

  end = follow(edit @tracks[play.actions[id].player], run.stops, run.pace, @now)
  @schedule.finish(play, id, end)
  proof run_is_added(old self, self, play, id, run, end)
}

fn Rehearsal.kick_ball(edit self, play: Play, action: ActionId, pass: Pass) {
  proved require @is_right(play) and @schedule.times.get(start_of(action)) == @now
  proved require action < play.actions.size and play.actions[action].deed == :pass(pass)
  proved require not @schedule.times.has(end_of(action))
  claim @is_right(play)
    and identical(@schedule, old @schedule)
    and identical(@chase_ends, old @chase_ends)
  claim @kicks.last() is some(last) and last.action == action and @kicks == old @kicks + [last]

  passer = play.actions[action].player
  if passer != @ball.holder() or @kicks.size != @ball.transfers.size {
    panic("the notation refuses a pass by someone without the ball")
  }

  from = @tracks[passer].position(@now)
  kick = Kick { from, time: @now, speed: pass.kick, slowing: play.settings.slowing }
  @kicks.push(Kicked { action, pass, kick })
  proof kick_is_added(old self, self, play, Kicked { action, pass, kick })
}

// If the action is a chase that's under way, it ends now. Nobody follows a defender, so its steps
// weren't needed sooner.
fn Rehearsal.end_chase(edit self, play: Play, id: ActionId) {
  proved require @is_right(play)
  claim @is_right(play) and @now == old @now and identical(@schedule, old @schedule)
  claim identical(@kicks, old @kicks) and identical(@ball, old @ball)
  claim ends_chase(old @chase_ends, @chase_ends, @schedule.times, play, id, @now)

  action = play.actions[id]
  :chase(chase) = action.deed else return
  start = @schedule.times.get(start_of(id)) else return
  if @chase_ends.has(id) { return }
  sightings = @scene(play).sightings(chase.target, start, @now)
  pursue(edit @tracks[action.player], chase, sightings, start, @now)
  @chase_ends[id] = @now
  proof chase_is_added(old self, self, play, id, chase, start)
}

pub fn Rehearsal.scene(self, play: Play) -> Scene {
  reaction = play.settings.defending.reaction
  Scene { tracks: @tracks, kicks: @kicks, first_passer: @ball.first, reaction }
}

// A chase that nothing ends goes on for as long as it could matter. A harder kick may still be
// rolling when the play's own has stopped, so that's until every kick has been reacted to.
fn Rehearsal.finish_chases(edit self, play: Play) {
  proved require @is_right(play)
    and @is_over(play)
    and hands_over(@schedule.times, @chase_ends, play)
  claim @is_right(play) and @is_over(play) and @has_ended_chases(play)

  reaction = play.settings.defending.reaction
  last_event = @schedule.times.values().max() else 0
  last_reaction = @kicks.map(kicked => kicked.kick.time + reaction).max() else 0
  @advance(play, max(@now, max(last_event, last_reaction)))
  spec last = self
  prove outlasts(@now, @schedule.times, @kicks, play)
  for id in 0..play.actions.size {
    invariant @is_right(play) and @now == last.now and identical(@schedule, last.schedule)
    invariant identical(@kicks, last.kicks) and identical(@ball, last.ball)
    invariant every other: ActionId {
      @chase_ends.get(other)
        == if other < id and is_under_way(other, @schedule.times, last.chase_ends, play) {
          some(@now)
        } else {
          last.chase_ends.get(other)
        }
    }

    @end_chase(play, id)
  }
}
