// Checks whole plays against README.md's words, worked out again in floats. It takes each action's
// start from the timeline, and uses none of the code for tracks, the ball or verdicts. A chase is
// checked a step at a time, from the program's places, so that roundings don't add up. A count
// leaves a millisecond's choice for each leg, so the program's choice is checked and then used.
import ./ball { Flight }
import ./fixtures { Extra, Sketch, seeded_play, team }
import ./geometry { Point }
import ./notation
import ./picture
import ./play { ActionId, Chase, Play, PlayerId, Run }
import ./report
import ./timeline { Attempt, Timeline, resolve }
import ./verdict { Rating, Threat, Verdict }
import ./words { thousandths }

// Lengths are in micrometers and times in milliseconds. The program rounds to whole ones.
const rounding = 5.0

data Place { x: F64, y: F64 }

fn place(point: Point) -> Place { Place { x: F64(point.x), y: F64(point.y) } }

fn Place.gap(self, other: Place) -> F64 { (@x - other.x).hypot(@y - other.y) }

fn Place.toward(self, other: Place, share: F64) -> Place {
  Place { x: @x + (other.x - @x) * share, y: @y + (other.y - @y) * share }
}

data Leg { start: F64, duration: F64, to: Place }
data Runner { home: Place, legs: List<Leg> }

fn runner(play: Play, timeline: Timeline, player: PlayerId) -> Runner {
  home = place(play.players[player].start)
  var legs = List<Leg>(), at = home
  for id, action in play.actions {
    if action.player == player and action.deed is :run(run) and timeline.span(id).0 is some(time) {
      var start = F64(time)
      for leg, duration in durations(play, timeline, id, run, at) {
        at = place(run.stops[leg])
        legs.push(Leg { start, duration, to: at })
        start += duration
      }

      expect timeline.span(id).1.map(end => F64(end)) == start
    }

    if action.player == player and action.deed is :chase(chase) {
      legs.append(steps(play, timeline, id, chase))
      at = legs.last()?.to else home
    }
  }

  Runner { home, legs }
}

// How long each leg of a run that starts takes.
fn durations(play: Play, timeline: Timeline, id: ActionId, run: Run, from: Place) -> List<F64> {
  player = play.actions[id].player
  places = [from] + run.stops.map(stop => place(stop))
  lengths = List.filled_by(run.stops.size, leg => places[leg].gap(places[leg + 1]))
  speed = if run.pace is :speed(given) { given } else { play.players[player].speed }
  at_speed = lengths.map(length => (length / F64(speed)).ceil())
  :count(count) = run.pace else return at_speed
  if at_speed.sum() > F64(count) { return at_speed }
  if lengths.sum() == 0.0 { return [F64(count)] }

  // A leg may only stray from its share if no timing keeps them all within a millisecond.
  shares = lengths.map(length => F64(count) * length / lengths.sum())
  least = List.filled_by(shares.size, leg => max(at_speed[leg], (shares[leg] - 1.0).ceil()))
  can_share = least.sum() <= F64(count)

  var time = timeline.span(id).0 else panic("it starts"), found = List<F64>()
  for leg, share in shares {
    began = time
    while place(timeline.tracks[player].position(time)) != places[leg + 1] { time += 1 }
    found.push(F64(time - began))
    expect at_speed[leg] <= found[leg] <= share + 1.0
    if can_share { expect found[leg] >= share - 1.0 }
  }

  expect found.sum() == F64(count)
  found
}

// When a chase starts and ends, if it starts.
fn spell(play: Play, timeline: Timeline, id: ActionId) -> (Int, Int)? {
  start = try timeline.span(id).0
  next = play.actions[id + 1..].find_where(action => action.player == play.actions[id].player)
  if next is some(after) and timeline.span(id + 1 + after).0 is some(end) { return (start, end) }

  // It goes on at least until the play is over, and every kick has been reacted to.
  end = timeline.span(id).1 else panic("a chase that starts has an end")
  expect timeline.times.all((_, time) => time <= end)
  for attempt in timeline.attempts {
    kicked = timeline.span(attempt.action).0 else panic("an attempt has a start")
    expect kicked + play.settings.defending.reaction <= end
    if attempt.verdict is :unreachable(short) { expect kicked + short.kick.rolling_time() <= end }
  }

  (start, end)
}

fn pressed(play: Play, timeline: Timeline, time: Int) -> PlayerId {
  var target: PlayerId? = none
  for id, action in play.actions {
    :pass(pass) = action.deed else continue
    if target is none { target = action.player }
    if timeline.span(id).0 is some(kicked) and kicked <= time { target = pass.receiver }
  }

  target else panic("every play has a pass")
}

fn steps(play: Play, timeline: Timeline, id: ActionId, chase: Chase) -> List<Leg> {
  (start, end) = spell(play, timeline, id) else return []
  track = timeline.tracks[play.actions[id].player]
  var legs = List<Leg>()
  for time in start..end by 100 {
    earlier = time - play.settings.defending.reaction
    target = if chase.target is :player(marked) { marked } else { pressed(play, timeline, earlier) }
    seen = place(timeline.tracks[target].position(max(earlier, 0)))
    duration = min(100, end - time)
    (from, to) = (place(track.position(time)), place(track.position(time + duration)))
    length = min(from.gap(seen) - F64(chase.gap), 100.0 * F64(chase.speed)) * F64(duration) / 100.0
    if length > 0.0 {
      expect to.gap(from.toward(seen, length / from.gap(seen))) < rounding
    } else {
      expect to == from
    }

    legs.push(Leg { start: F64(time), duration: F64(duration), to })
  }

  legs
}

// The defenders who are pressing, or marking `receiver`, in the millisecond before `arrival`.
fn escorts(play: Play, timeline: Timeline, receiver: PlayerId, arrival: Int) -> List<PlayerId> {
  var found = List<PlayerId>()
  for id, action in play.actions {
    :chase(chase) = action.deed else continue
    (start, end) = spell(play, timeline, id) else continue
    is_on_receiver = chase.target == :ball or chase.target == :player(receiver)
    if is_on_receiver and start <= arrival - 1 < end { found.push(action.player) }
  }

  found.sorted()
}

fn Runner.at(self, time: F64) -> Place {
  begun = @legs.partition_point(leg => leg.start < time)
  leg = @legs[..begun].last() else return @home
  if time >= leg.start + leg.duration { return leg.to }
  (@legs[..begun - 1].last()?.to else @home).toward(leg.to, (time - leg.start) / leg.duration)
}

data Ball { from: Place, time: F64, speed: F64, slowing: F64 }

fn Ball.rolled(self, elapsed: F64) -> F64 { elapsed * (@speed - @slowing * elapsed / 2.0) }

// How far past the receiver the ball could have rolled by then.
fn Ball.spare(self, receiver: Runner, elapsed: Int) -> F64 {
  @rolled(F64(elapsed)) - @from.gap(receiver.at(@time + F64(elapsed)))
}

fn Ball.at(self, target: Place, elapsed: F64) -> Place {
  length = @from.gap(target)
  if @rolled(elapsed) >= length { target } else { @from.toward(target, @rolled(elapsed) / length) }
}

fn expect_agreement(play: Play, timeline: Timeline) {
  runners = List.filled_by(play.players.size, id => runner(play, timeline, id))
  end = timeline.times.values().max() else panic("a pass is tried")
  for id, track in timeline.tracks {
    for step in 0..=40 {
      time = end * step / 39
      expect runners[id].at(F64(time)).gap(place(track.position(time))) < rounding
    }
  }

  for attempt in timeline.attempts { expect_pass(play, timeline, runners, attempt) }
}

fn expect_pass(play: Play, timeline: Timeline, runners: [Runner], attempt: Attempt) {
  action = play.actions[attempt.action]
  :pass(pass) = action.deed else panic("only passes are attempted")
  (some(kicked), received) = timeline.span(attempt.action) else panic("an attempt has a start")
  ball = Ball {
    from: runners[action.player].at(F64(kicked)),
    time: F64(kicked),
    speed: F64(pass.kick),
    slowing: F64(play.settings.slowing) / 1000.0,
  }

  receiver = runners[pass.receiver]
  flight = attempt.verdict.flight() else {
    expect received is none and attempt.escorts.is_empty()
    expect_unreachable(ball, receiver, report.details(play, attempt))
    return
  }

  arrival = kicked + flight.duration
  expect flight.kick.time == kicked and received == arrival
  trip = Trip { ball, target: receiver.at(F64(arrival)), duration: flight.duration }
  expect_aim(flight, trip, receiver)
  expect_escorts(play, timeline, runners, attempt, arrival)
  expect_threats(play, runners, attempt.verdict, trip)
}

// A ball that meets its receiver at `target`, after `duration`.
data Trip { ball: Ball, target: Place, duration: Int }

// The ball goes from the passer to the first place where it can meet the receiver.
fn expect_aim(flight: Flight, trip: Trip, receiver: Runner) {
  Trip { ball, target, duration } = trip
  expect F64(duration) <= ball.speed / ball.slowing + 1e-6
  expect ball.spare(receiver, duration) > -rounding
  expect every sooner in 1..duration { ball.spare(receiver, sooner) < rounding }
  expect place(flight.kick.from).gap(ball.from) < rounding
  expect place(flight.to).gap(target) < rounding
}

fn expect_escorts(
  play: Play,
  timeline: Timeline,
  runners: [Runner],
  attempt: Attempt,
  arrival: Int,
) {
  receiver = attempt.pass.receiver
  expect attempt.escorts.map(escort => escort.defender)
    == escorts(play, timeline, receiver, arrival)
  for escort in attempt.escorts {
    away = runners[escort.defender].at(F64(arrival)).gap(runners[receiver].at(F64(arrival)))
    expect (F64(escort.distance) - away).abs() < rounding
  }
}

// A risky pass names just those who can cut it out, and a safe one whoever comes nearest.
fn expect_threats(play: Play, runners: [Runner], verdict: Verdict, trip: Trip) {
  threats: List<Threat> = if verdict is :risky(_, named) { named } else { [] }
  expect threats.map(threat => threat.chance.elapsed).is_sorted()
  var misses = List<F64>()
  for id, player in play.players {
    named = threats.filter(threat => threat.defender == id)
    expect named.size <= if player.side == :defense { 1 } else { 0 }
    if player.side == :attack { continue }
    misses.push(expect_no_chance_missed(play, id, runners[id], trip, named))
    for threat in named { expect_real_chance(play, runners[id], trip, threat) }
  }

  if verdict is :safe(_, nearest) {
    threat = nearest else panic("these plays have defenders")
    expect (F64(threat.chance.miss) - (misses.min() else 0.0)).abs() < rounding
    expect (F64(threat.chance.miss) - misses[threat.defender - 3]).abs() < rounding
  }
}

// If the defender can take the ball, they're named by then. Returns the least that they miss by.
fn expect_no_chance_missed(
  play: Play,
  id: PlayerId,
  defender: Runner,
  trip: Trip,
  named: [Threat],
) -> F64 {
  // The program looks once a millisecond, and this looks in between as well.
  var least = F64.infinity()
  for third in 0..=3 * trip.duration {
    elapsed = F64(third) / 3.0
    miss = shortfall(play, id, defender, trip, elapsed, drift: 0.0)
    if third % 3 == 0 { least = min(least, miss) }
    if miss < -rounding {
      expect named.any(threat => F64(threat.chance.elapsed) < elapsed + 1.0)
      break
    }
  }

  least
}

// The defender can take the ball when and where the threat says.
fn expect_real_chance(play: Play, defender: Runner, trip: Trip, threat: Threat) {
  elapsed = F64(threat.chance.elapsed)
  drift = (trip.ball.speed + F64(play.players[threat.defender].speed)) / 2.0
  expect shortfall(play, threat.defender, defender, trip, elapsed, drift) < rounding
  reacted = trip.ball.time + min(elapsed, F64(play.settings.defending.reaction))
  expect place(threat.chance.from).gap(defender.at(reacted)) < rounding
  expect place(threat.chance.at).gap(trip.ball.at(trip.target, elapsed)) < rounding
}

// The ball never gets to the receiver. The coach is told how far short it stops, and then the least
// that it's short on the way, unless that reads the same.
fn expect_unreachable(ball: Ball, receiver: Runner, sentences: [Text]) {
  stop = (ball.speed / ball.slowing).floor().to_int() else panic("it's finite")
  expect every elapsed in 1..=stop { ball.spare(receiver, elapsed) < rounding }
  misses = List.filled_by(stop + 1, elapsed => -ball.spare(receiver, elapsed))
  at_rest = figure(sentences[0])
  is_added = sentences[1].starts_with("At its nearest, it's ")
  nearest = if is_added { figure(sentences[1]) } else { at_rest }
  expect is_added == (nearest != at_rest)
  expect is_rounded_up(at_rest, misses[misses.size - 1])
  expect is_rounded_up(nearest, misses.min() else panic("the ball rolls"))
}

// The length that a sentence gives before "m short".
fn figure(sentence: Str) -> F64 {
  meters = sentence.cut_text(" m short").0.cut_last(' ').1?.to_float() else panic("it has one")
  meters * 1e6
}

// It's to 0.1 m, and never 0.
fn is_rounded_up(shown: F64, length: F64) -> Bool {
  shown > 0.0 and length - rounding <= shown < length + 1e5 + rounding
}

// How far from taking the ball a defender is. `drift` stretches their reach as README.md allows.
fn shortfall(
  play: Play,
  id: PlayerId,
  defender: Runner,
  trip: Trip,
  elapsed: F64,
  drift: F64,
) -> F64 {
  (ball, target) = (trip.ball, trip.target)
  sprint = max(elapsed - F64(play.settings.defending.reaction), 0.0)
  cover = F64(play.settings.defending.reach) + F64(play.players[id].speed) * sprint
  defender.at(ball.time + elapsed - sprint).gap(ball.at(target, elapsed)) - cover.hypot(drift)
}

test "a generated play agrees with the model" (sketch: Sketch) {
  play = sketch.play()
  timeline = resolve(play) catch _ { return }  // cues.tests checks which plays are refused.
  expect_agreement(play, timeline)
}

// Checks 150 seeded plays, which have to give each verdict often, and returns them.
fn expect_seeded_agreement(extras: [Extra]) -> List<(Play, Timeline)> {
  var checked = List<(Play, Timeline)>(), ratings = Map<Rating, Int>()
  for seed in 0..150 {
    play = seeded_play(seed, extras)
    timeline = resolve(play)
    expect_agreement(play, timeline)
    for attempt in timeline.attempts { ratings.increment(attempt.verdict.rating()) }
    checked.push((play, timeline))
  }

  expect Rating.all.all(rating => (ratings.get(rating) else 0) >= 25)
  checked
}

// Generated numbers lean toward 0, which crowds the players into one corner.
test "plays that use the whole pitch agree with the model, whatever their verdicts" {
  _ = expect_seeded_agreement([])
}

test "plays with marks and presses agree with the model, whatever their verdicts" {
  var escorted = 0
  for (_, timeline) in expect_seeded_agreement([:chases]) {
    escorted += timeline.attempts.count(attempt => not attempt.escorts.is_empty())
  }

  expect escorted >= 50
}

test "plays with counts agree with the model, whether or not their runs are late" {
  var on_time = 0, late = 0
  for (play, timeline) in expect_seeded_agreement([:chases, :counts]) {
    for id, action in play.actions {
      :run(Run { pace: :count(count), .. }) = action.deed else continue
      (some(start), some(end)) = timeline.span(id) else continue
      if end - start == count { on_time += 1 } else { late += 1 }
    }
  }

  expect min(on_time, late) >= 50
}

test "a count that leaves no choice of timing agrees with the model, though a leg strays" {
  // The legs take 9991, 13441, 1000 and 1000 ms at top speed, and the second's share is 13442.2.
  play = notation.parse("""
    {team}player Eli at 20,10 speed 1.001
    run Eli to 10,10 then 0,1 then 0,0 then 1,0 in 25.432
    pass Ana to Ben
    """)
  expect_agreement(play, resolve(play))
}

// The report and the picture give just these headlines with this label, each with its sentence.
fn expect_warnings(play: Play, timeline: Timeline, label: Str, warnings: [(Text, Text)]) {
  lines = report.summary(play, timeline).lines().map(line => Text(line.trim()))
  rows = picture.draw(play, timeline).lines().filter_map(line => {
    row = try line.strip_suffix("</text>")
    (try row.cut_last('>').1).replace("&#39;", "'")
  })

  for said in [lines, rows] {
    var found = List<(Text, Text)>()
    for at, line in said {
      if line.strip_suffix(": {label}") is some(name) { found.push((name, said[at + 1])) }
    }

    expect found == warnings
  }
}

test "a mark or press is said to take no time just when the next line ends it as it starts" {
  set_time_limit(120s)
  var reported = 0, lasting = 0, last_of_all = 0
  for seed in 0..100 {
    play = seeded_play(seed, [:chases, :counts, :few_waits])
    timeline = resolve(play)
    var warnings = List<(Text, Text)>()
    for id, action in play.actions {
      if action.deed is not :chase(_) { continue }
      (start, end) = spell(play, timeline, id) else continue
      next = play.actions[id + 1..].find_where(other => other.player == action.player)
      if start < end {
        lasting += 1
      } else if next is some(after) and timeline.span(id + 1 + after).0 is not none {
        ending = "Line {play.actions[id + 1 + after].line} ends it as it starts."
        warnings.push((play.name_of(id), "{ending} Give that line a later cue or a wait."))
      } else {
        last_of_all += 1  // Nothing ends it, but it starts when the rest is over.
      }
    }

    expect_warnings(play, timeline, "TAKES NO TIME", warnings)
    reported += warnings.size
  }

  expect min(reported, lasting) >= 50 and last_of_all >= 5
}

type Route = List<(u8, u8)> where it.size <= 9
type Hurry = Int where -3 <= it <= 14

// The count is `hurry` milliseconds less than the route takes at top speed, with no leg rounded.
test "a run near top speed is called late just when it ends over 0.01 s after its count" (
  route: Route,
  speed: u16,
  hurry: Hurry,
) {
  top_speed = 1000 + Int(speed) % 14_001
  stops = [(10, 10)] + route.map(((x, y)) => (Int(x) % 41, Int(y) % 26))
  var exact = 0.0, from = (20, 10)
  for to in stops {
    exact += F64(to.0 - from.0).hypot(F64(to.1 - from.1)) * 1e6 / F64(top_speed)
    from = to
  }

  count = (exact.ceil().to_int() else panic("it's finite")) - hurry
  play = notation.parse("""
    {team}player Eli at 20,10 speed {thousandths(top_speed)}
    run Eli to {stops.map(((x, y)) => "{x},{y}").join(" then ")} in {thousandths(count)}
    pass Ana to Ben
    """)
  timeline = resolve(play)
  expect_agreement(play, timeline)
  end = timeline.span(0).1 else panic("it's played")
  var warnings = List<(Text, Text)>()
  if end > count + 10 {
    limit = "Eli can't run faster than {thousandths(top_speed)} m/s"
    times = "{thousandths(end)} s and not {thousandths(count)} s"
    warnings.push(("Eli's run", "{limit}, so it takes {times}."))
  }

  expect_warnings(play, timeline, "LATE", warnings)

  // With up to ten legs, a count that's really enough is never called late.
  if hurry <= 0 { expect warnings.is_empty() }
}
