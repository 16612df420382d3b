// Checks whole plays against README.md's words, worked out again in floats. It takes each action's
// start from the timeline, and uses none of the code for tracks, the ball or verdicts.
import ./fixtures { Sketch, seeded_sketch }
import ./geometry { Point }
import ./play { Play, PlayerId }
import ./timeline { Attempt, Timeline, resolve }
import ./verdict { Rating, Threat }

// Lengths are in micrometers and times in milliseconds. The program rounds to whole ones.
const rounding = 5.0

data Place { x: F64, y: F64 }

fn place(point: Point) -> Place { Place { x: F64(point.x), y: F64(point.y) } }

fn Place.gap(self, other: Place) -> F64 { (@x - other.x).hypot(@y - other.y) }

fn Place.toward(self, other: Place, share: F64) -> Place {
  Place { x: @x + (other.x - @x) * share, y: @y + (other.y - @y) * share }
}

data Leg { start: F64, duration: F64, to: Place }
data Runner { home: Place, legs: List<Leg> }

fn runner(play: Play, timeline: Timeline, player: PlayerId) -> Runner {
  home = place(play.players[player].start)
  var legs = List<Leg>(), at = home
  for id, action in play.actions {
    if action.player == player and action.deed is :run(run) and timeline.span(id).0 is some(time) {
      var start = F64(time)
      for stop in run.stops {
        duration = (at.gap(place(stop)) / F64(run.speed)).ceil()
        at = place(stop)
        legs.push(Leg { start, duration, to: at })
        start += duration
      }
    }
  }

  Runner { home, legs }
}

fn Runner.at(self, time: F64) -> Place {
  var at = @home
  for leg in @legs {
    if time <= leg.start { break }
    if time < leg.start + leg.duration {
      return at.toward(leg.to, (time - leg.start) / leg.duration)
    }

    at = leg.to
  }

  at
}

data Ball { from: Place, time: F64, speed: F64, slowing: F64 }

fn Ball.rolled(self, elapsed: F64) -> F64 { elapsed * (@speed - @slowing * elapsed / 2.0) }

// How far past the receiver the ball could have rolled by then.
fn Ball.spare(self, receiver: Runner, elapsed: Int) -> F64 {
  @rolled(F64(elapsed)) - @from.gap(receiver.at(@time + F64(elapsed)))
}

fn Ball.at(self, target: Place, elapsed: F64) -> Place {
  length = @from.gap(target)
  if @rolled(elapsed) >= length { target } else { @from.toward(target, @rolled(elapsed) / length) }
}

fn expect_agreement(play: Play, timeline: Timeline) {
  runners = List.filled_by(play.players.size, id => runner(play, timeline, id))
  end = timeline.times.values().max() else panic("a pass is tried")
  for id, track in timeline.tracks {
    for step in 0..=40 {
      time = end * step / 39
      expect runners[id].at(F64(time)).gap(place(track.position(time))) < rounding
    }
  }

  for attempt in timeline.attempts { expect_pass(play, timeline, runners, attempt) }
}

fn expect_pass(play: Play, timeline: Timeline, runners: [Runner], attempt: Attempt) {
  action = play.actions[attempt.action]
  :pass(pass) = action.deed else panic("only passes are attempted")
  (some(kicked), received) = timeline.span(attempt.action) else panic("an attempt has a start")
  ball = Ball {
    from: runners[action.player].at(F64(kicked)),
    time: F64(kicked),
    speed: F64(pass.kick),
    slowing: F64(play.settings.slowing) / 1000.0,
  }

  receiver = runners[pass.receiver]
  flight = attempt.verdict.flight() else {
    stop = (ball.speed / ball.slowing).floor().to_int() else panic("it's finite")
    expect received is none
    expect every elapsed in 1..=stop { ball.spare(receiver, elapsed) < rounding }
    return
  }

  expect flight.kick.time == kicked and received == kicked + flight.duration
  expect F64(flight.duration) <= ball.speed / ball.slowing + 1e-6
  expect ball.spare(receiver, flight.duration) > -rounding
  expect every sooner in 1..flight.duration { ball.spare(receiver, sooner) < rounding }
  target = receiver.at(F64(kicked + flight.duration))
  expect place(flight.kick.from).gap(ball.from) < rounding
  expect place(flight.to).gap(target) < rounding

  threats: List<Threat> = if attempt.verdict is :risky(_, named) { named } else { [] }
  expect threats.map(threat => threat.chance.elapsed).is_sorted()
  var misses = List<F64>()
  for id, player in play.players {
    named = threats.filter(threat => threat.defender == id)
    expect named.size <= if player.side == :defense { 1 } else { 0 }
    if player.side == :attack { continue }

    // The program looks once a millisecond, and this looks in between as well.
    var least = F64.infinity()
    for third in 0..=3 * flight.duration {
      elapsed = F64(third) / 3.0
      miss = shortfall(play, id, runners[id], ball, target, elapsed, drift: 0.0)
      if third % 3 == 0 { least = min(least, miss) }
      if miss < -rounding {
        expect named.any(threat => F64(threat.chance.elapsed) < elapsed + 1.0)
        break
      }
    }

    misses.push(least)
    for threat in named {
      elapsed = F64(threat.chance.elapsed)
      drift = (ball.speed + F64(player.speed)) / 2.0
      expect shortfall(play, id, runners[id], ball, target, elapsed, drift) < rounding
      reacted = ball.time + min(elapsed, F64(play.settings.defending.reaction))
      expect place(threat.chance.from).gap(runners[id].at(reacted)) < rounding
      expect place(threat.chance.at).gap(ball.at(target, elapsed)) < rounding
    }
  }

  if attempt.verdict is :safe(_, nearest) {
    threat = nearest else panic("these plays have defenders")
    expect (F64(threat.chance.miss) - (misses.min() else 0.0)).abs() < rounding
    expect (F64(threat.chance.miss) - misses[threat.defender - 3]).abs() < rounding
  }
}

// How far from taking the ball a defender is. `drift` stretches their reach as NOTES.md allows.
fn shortfall(
  play: Play,
  id: PlayerId,
  defender: Runner,
  ball: Ball,
  target: Place,
  elapsed: F64,
  drift: F64,
) -> F64 {
  sprint = max(elapsed - F64(play.settings.defending.reaction), 0.0)
  cover = F64(play.settings.defending.reach) + F64(play.players[id].speed) * sprint
  defender.at(ball.time + elapsed - sprint).gap(ball.at(target, elapsed)) - cover.hypot(drift)
}

test "a generated play agrees with the model" (sketch: Sketch) {
  play = sketch.play()
  timeline = resolve(play) catch _ { return }  // cues.tests checks which plays are refused.
  expect_agreement(play, timeline)
}

// Generated numbers lean toward 0, which crowds the players into one corner.
test "plays that use the whole pitch agree with the model, whatever their verdicts" {
  var ratings = Map<Rating, Int>()
  for seed in 0..150 {
    play = seeded_sketch(seed).play()
    timeline = resolve(play)
    expect_agreement(play, timeline)
    for attempt in timeline.attempts { ratings.increment(attempt.verdict.rating()) }
  }

  expect Rating.all.all(rating => (ratings.get(rating) else 0) >= 25)
}
