// Says in words what happens to each pass, and which lines don't go as they're written.
import ./geometry { Point, Time, meter, second }
import ./play { Play, Run }
import ./timeline { Attempt, InstantChase, Timeline }
import ./verdict { Rating }
import ./words { thousandths }

// How long after its count a run can end and not be late. Rounding each leg up uses some of this.
const grace_period = second / 100

pub fn seconds(time: Time) -> Text { "{(F64(time) / F64(second)).to_fixed(2)} s" }

fn meters(length: Int) -> Text { (F64(length) / F64(meter)).to_fixed(1) }

fn place(point: Point) -> Text { "{meters(point.x)},{meters(point.y)}" }

// Rounds up, and never reads as 0, even for a receiver who outruns the ball from the passer's spot.
fn shortfall(length: Int) -> Text { "{meters(max(length, 1).round_up(meter / 10))} m short" }

// Rounds a half up, where a float would take 1.45 down.
fn nearest_tenth(length: Int) -> Text {
  meters((length + meter / 20) / (meter / 10) * (meter / 10))
}

table label(rating: Rating) -> Str {
  :safe        => "safe"
  :risky       => "RISKY"
  :unreachable => "UNREACHABLE"
}

pub fn headline(play: Play, attempt: Attempt) -> Text {
  "{play.name_of(attempt.action)}: {label(attempt.verdict.rating())}"
}

// Returns a sentence for each thing that's worth knowing about the pass.
pub fn details(play: Play, attempt: Attempt) -> List<Text> {
  receiver = play.players[attempt.pass.receiver].name
  var sentences = List<Text>()
  if attempt.verdict.flight() is some(flight) {
    kicked = "Kicked at {seconds(flight.kick.time)} from {place(flight.kick.from)}"
    sentences.push("{kicked}, and received at {seconds(flight.arrival())} at {place(flight.to)}.")
  }

  for escort in attempt.escorts {
    name = play.players[escort.defender].name
    sentences.push("{name} is {nearest_tenth(escort.distance)} m from {receiver} as it arrives.")
  }

  match attempt.verdict {
    :safe(_, nearest) => if nearest is some(threat) {
      name = play.players[threat.defender].name
      sentences.push("{name} comes nearest, and is {shortfall(threat.chance.miss)}.")
    }
    :risky(flight, threats) => for threat in threats {
      name = play.players[threat.defender].name
      time = seconds(flight.kick.time + threat.chance.elapsed)
      sentences.push("{name} can cut it out at {time} at {place(threat.chance.at)}.")
    }
    :unreachable(short) => {
      passer = play.players[play.actions[attempt.action].player].name
      (at_rest, at_nearest) = (shortfall(short.final_miss), shortfall(short.nearest_miss))
      stop = "the ball would stop after {meters(short.kick.range())} m"
      sentences.push("Kicked at {seconds(short.kick.time)}, {stop}, {at_rest} of {receiver}.")
      if at_nearest != at_rest { sentences.push("At its nearest, it's {at_nearest}.") }
      sentences.push("{passer} keeps the ball.")
    }
  }

  if attempt.advice is some(speed) {
    sentences.push("A kick of {thousandths(speed)} m/s would be safe.")
  }

  sentences
}

// Something about a line that doesn't go as it's written.
pub data Warning { headline: Text, sentence: Text }

// Returns the late runs, and then the marks and presses that take no time.
pub fn warnings(play: Play, timeline: Timeline) -> List<Warning> {
  late_runs(play, timeline)
    + timeline.instant_chases(play).map(instant => takes_no_time(play, instant))
}

// Warns of each run whose count is too short for its player. The times are exact, so that the coach
// can take the one that's given as the count.
fn late_runs(play: Play, timeline: Timeline) -> List<Warning> {
  var late = List<Warning>()
  for id, action in play.actions {
    :run(Run { pace: :count(count), .. }) = action.deed else continue
    (some(start), some(end)) = timeline.span(id) else continue
    if end - start <= count + grace_period { continue }
    player = play.players[action.player]
    limit = "{player.name} can't run faster than {thousandths(player.speed)} m/s"
    times = "{thousandths(end - start)} s and not {thousandths(count)} s"
    sentence = "{limit}, so it takes {times}."
    late.push(Warning { headline: "{play.name_of(id)}: LATE", sentence })
  }

  late
}

fn takes_no_time(play: Play, instant: InstantChase) -> Warning {
  cause = "Line {play.actions[instant.ended_by].line} ends it as it starts."
  Warning {
    headline: "{play.name_of(instant.chase)}: TAKES NO TIME",
    sentence: "{cause} Give that line a later cue or a wait.",
  }
}

// Names the actions that an unreachable pass prevents.
pub fn not_played(play: Play, timeline: Timeline) -> List<Text> {
  var names = List<Text>()
  for action in 0..play.actions.size {
    if timeline.span(action).0 is none { names.push(play.name_of(action)) }
  }

  names
}

pub fn summary(play: Play, timeline: Timeline) -> Text {
  var lines = List<Text>()
  for attempt in timeline.attempts {
    lines.push(headline(play, attempt))
    for sentence in details(play, attempt) { lines.push("  {sentence}") }
  }

  for warning in warnings(play, timeline) { lines.push("{warning.headline}\n  {warning.sentence}") }
  for name in not_played(play, timeline) { lines.push("{name}: not played") }
  lines.join("\n")
}
