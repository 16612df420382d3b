import ./ball { Kick }
import ./fixtures { Extra, Sketch, needs_of, seeded_play, spot, team }
import ./geometry { Point, distance }
import ./notation
import ./play { Run }
import ./possession { Transfer }
import ./words { thousandths }

// With a kick of 10, the ball rolls 10 t - t² meters in t seconds.
fn resolved(lines: Str) -> Timeline { resolve(notation.parse("{team}kick 10\n{lines}")) }

test "a run starts when a teammate receives, and the next pass finds it" {
  timeline = resolved("""
    pass Ana to Ben wait 0.5
    run Cal to 25,10 when Ben receives wait 0.25
    pass Ben to Cal when Cal arrives
    """)
  expect timeline.span(0) == (500, 2500)
  expect timeline.span(1) == (2750, 5296)
  expect timeline.span(2) == (5296, 6296)
  expect timeline.ball.holder() == 2
}

test "a pass allows for a run that's cued while the ball is rolling" {
  // Cal arrives after a second, and Ben then comes short: 10 t - t² = 16 - 4 (t - 1).
  timeline = resolved("""
    pass Ana to Ben
    run Ben to 0,10 when Cal arrives
    run Cal to 21,1
    """)
  expect timeline.span(0) == (0, 1615)
  expect timeline.ball.transfers[0].flight.to == Point { x: 13_540_000, y: 10_000_000 }
}

test "a player can pass on the run" {
  timeline = resolved("run Ana to 10,10\npass Ana to Ben wait 1.4")
  expect timeline.ball.transfers[0].flight.kick.from == spot(7, 10)
  expect timeline.span(1) == (1400, 2400)
}

test "after an unreachable pass the passer keeps the ball, and what waits for it is dropped" {
  timeline = resolved("""
    run Ben to 40,10 when Ana passes
    pass Ana to Ben
    run Cal to 1,1 when Ben receives
    pass Ben to Cal
    run Dev to 40,22 wait 30
    """)
  expect timeline.attempts.size == 1 and timeline.attempts[0].verdict is :unreachable(_)
  expect timeline.ball.holder() == 0
  expect timeline.span(0) == (0, 6000) and timeline.span(1) == (0, none)
  expect timeline.span(2) == (none, none) and timeline.span(3) == (none, none)
  expect timeline.span(4) == (30_000, 31_000)
}

test "the next line ends a mark in mid-step, and runs from where it left the defender" {
  timeline = resolved("""
    defender Eli at 36,10 speed 4
    mark Eli on Ben speed 3
    run Eli to 37,10 wait 2.05
    pass Ana to Ben when Eli arrives
    """)
  expect timeline.span(0) == (0, 2050) and timeline.span(1) == (2050, 3838)
  expect timeline.tracks[4].position(2050) == Point { x: 29_850_000, y: 10_000_000 }
  expect timeline.span(2) == (3838, 5838)
}

test "a run after a mark allows for what the marker saw, though it waits for none of it" {
  // Ben receives at 2 s and drags Eli 8 m, so Eli's run back takes 2 s.
  timeline = resolved("""
    defender Eli at 16,10 speed 4
    mark Eli on Ben gap 0
    run Eli to 16,10 wait 10
    pass Ana to Ben
    run Ben to 24,10 when Ben receives
    """)
  expect timeline.span(1) == (10_000, 12_000)
}

test "a mark goes on if the next line never starts, and a presser follows an unreachable pass" {
  timeline = resolved("""
    defender Eli at 10,10 speed 4
    defender Fay at 10,10 speed 4
    mark Eli on Ana
    run Eli to 1,1 when Ben receives
    press Fay gap 1
    pass Ana to Ben kick 6 wait 1
    run Cal to 16,1 wait 9
    """)
  expect timeline.tracks[4].position(9000) == Point { x: 1_500_000, y: 10_000_000 }
  expect timeline.tracks[5].position(9000) == spot(15, 10)
}

test "advice allows for a marker who's still moving after the play's own ball has stopped" {
  // The ball stops after 0.5 s, when Eli is 10 m from Ben. By 1.5 s they're beside him.
  play = notation.parse(
    team + """
      reaction 5
      defender Eli at 16,25 speed 10
      mark Eli on Ben gap 0
      pass Ana to Ben kick 1
      """
  )
  timeline = resolve(play)
  expect timeline.attempts[0].advice == 12_500 and expect_advice_works(play, timeline) == 1
}

test "a count begins after the run's cue and wait, and what waits for it goes when it's up" {
  timeline = resolved("""
    pass Ana to Ben
    run Cal to 19,5 then 19,15 in 7.5 when Ben receives wait 0.5
    run Dev to 40,24 in 7.5 when Cal starts 1st
    run Cal to 19,15 in 0.1
    pass Ben to Cal when Cal arrives 2nd and Dev arrives
    """)
  expect timeline.span(1) == (2500, 10_000) and timeline.span(2) == (2500, 10_000)
  expect timeline.span(3) == (10_000, 10_100) and timeline.span(4).0 == 10_100
  expect [2500, 5000, 7500, 10_050].map(time => timeline.tracks[2].position(time))
    == [spot(16, 1), spot(19, 5), spot(19, 10), spot(19, 15)]
}

test "a count that's too short from where a mark left the defender is run at top speed" {
  // It's only a meter from where Eli is listed.
  timeline = resolved("""
    defender Eli at 36,10 speed 4
    mark Eli on Ben speed 3
    run Eli to 37,10 in 1 wait 2.05
    pass Ana to Ben when Eli arrives
    """)
  expect timeline.span(1) == (2050, 3838) and timeline.span(2) == (3838, 5838)
}

test "everyone goes just when their cues say" (sketch: Sketch) {
  play = sketch.play()
  timeline = resolve(play) catch _ { return }  // cues.tests checks which plays are refused.
  for id, action in play.actions {
    needs = needs_of(play, Event { action: id, phase: :start })
    met = needs.filter_map(need => timeline.times.get(need))
    (start, end) = timeline.span(id)
    expect start
      == if met.size == needs.size { some((met.max() else 0) + action.wait) } else { none }
    if action.deed is :run(run) and start is some(set_off) {
      track = timeline.tracks[action.player]
      arrival = end else panic("a run that starts also ends")
      var at = track.position(set_off), length = 0
      for stop in run.stops { length += distance(replace(edit at, stop), stop) }
      (speed, count): (Int, Int) = match run.pace {
        :speed(given) => (given, 0)
        :count(given) => (track.top_speed, given)
      }

      expect arrival - set_off >= max(count, length / speed)
      expect arrival - set_off <= max(count, length / speed + run.stops.size)
      expect track.position(arrival) == at
    }
  }
}

// A pass is aimed before later runs are known, so this checks that they couldn't have mattered.
test "each pass is judged as it would be with the whole play known" (sketch: Sketch) {
  play = sketch.play()
  timeline = resolve(play) catch _ { return }
  for index, attempt in timeline.attempts {
    passer = play.actions[attempt.action].player
    time = timeline.times[start_of(attempt.action)]
    from = timeline.tracks[passer].position(time)
    kick = Kick { from, time, speed: attempt.pass.kick, slowing: play.settings.slowing }
    expect attempt.verdict == judge(play, timeline.tracks, kick, attempt.pass.receiver)
    if attempt.verdict.flight() is some(flight) {
      expect timeline.ball.transfers[index]
        == Transfer { from: passer, to: attempt.pass.receiver, flight }
      expect timeline.span(attempt.action).1 == flight.arrival()
    }
  }
}

// Takes each piece of advice by itself, and returns how many there were.
fn expect_advice_works(play: Play, timeline: Timeline) -> Int {
  for index, attempt in timeline.attempts {
    kick = attempt.advice else continue
    var changed = copy play
    changed.actions[attempt.action].deed = :pass(Pass { ..attempt.pass, kick })
    expect resolve(changed).attempts[index].verdict is :safe(_, _)
  }

  timeline.attempts.count(attempt => attempt.advice is not none)
}

test "a coach who takes the advice gets a safe pass" (sketch: Sketch) {
  play = sketch.play()
  timeline = resolve(play) catch _ { return }
  _ = expect_advice_works(play, timeline)
}

test "the advice works in plays that use the whole pitch, with marks, presses and counts" {
  extras: List<Extra> = each([], [:chases], [:chases, :counts])
  var taken = 0
  for seed in 0..150 {
    play = seeded_play(seed, extras)
    taken += expect_advice_works(play, resolve(play))
  }

  expect taken >= 50
}

test "a run with a count goes through its stops in order, and never jumps or beats top speed" {
  play = seeded_play(each(0..40), [:chases, :counts])
  timeline = resolve(play)
  for id, action in play.actions {
    :run(Run { stops, pace: :count(_), .. }) = action.deed else continue
    (some(start), some(end)) = timeline.span(id) else continue
    track = timeline.tracks[action.player]
    var reached = 0
    for time in start..=end {
      at = track.position(time)
      while stops.get(reached) == at { reached += 1 }

      // Positions between waypoints are rounded to the micrometer.
      expect distance(track.position(max(time - 1, 0)), at) <= track.top_speed + 2
    }

    expect reached == stops.size
  }
}

test "a defender who marks or presses never jumps or beats that line's speed" {
  play = seeded_play(each(0..40), [:chases])
  timeline = resolve(play)
  for id, action in play.actions {
    :chase(chase) = action.deed else continue
    (some(start), some(end)) = timeline.span(id) else continue
    track = timeline.tracks[action.player]

    // Positions between waypoints are rounded to the micrometer.
    expect every time in start..end {
      distance(track.position(time), track.position(time + 1)) <= chase.speed + 2
    }
  }
}

test "nobody follows a run or a pass before they could have reacted to it" (
  reaction: u8,
  start: u8,
  change: u8,
) {
  (delay, time) = (13 * Int(reaction), 7 * Int(change))
  chase = "{each("mark Dev on Ana", "press Dev")} wait {thousandths(3 * Int(start))}"
  lines = "reaction {thousandths(delay)}\n{chase}\n"
  (calm, wait) = ("pass Ana to Ben wait 9", "wait {thousandths(time)}")
  changed = resolved(lines + each("run Ana to 0,25 {wait}\n{calm}", "pass Ana to Ben {wait}"))
  unchanged = resolved(lines + calm)
  expect every moment in 0..=time + delay {
    changed.tracks[3].position(moment) == unchanged.tracks[3].position(moment)
  }
}

test "no kick is advised when a defender is right in the way" {
  attempt = resolved("defender Eli at 8,10 speed 4\npass Ana to Ben").attempts[0]
  expect attempt.verdict is :risky(_, _) and attempt.advice is none
}
