// Animates what could go wrong: a defender's sprint for the ball, and a pass that dies on the way.
import markup
import ./arrows { placed }
import ./ball { Flight, ShortPass }
import ./geometry { Time, between, distance }
import ./motion { Frame, Stage, frames_of, pace_of }
import ./pitch { piece }
import ./play { Play }
import ./running { follow }
import ./timeline { Timeline }
import ./track { Track }
import ./verdict { Threat }

pub fn draw(stage: Stage, play: Play, timeline: Timeline) -> Html {
  var ghosts = List<Html>()
  for attempt in timeline.attempts {
    match attempt.verdict {
      :safe(_, _) => {}
      :risky(flight, threats) => for threat in threats {
        ghosts.push(sprint(stage, play, flight.kick.time, threat))
      }
      :unreachable(short) => ghosts.push(dying_ball(stage, short))
    }
  }

  Html.join(ghosts)
}

// A circle grows over the ground that the defender can cover, until it touches the ball.
fn sprint(stage: Stage, play: Play, kicked: Time, threat: Threat) -> Html {
  chance = threat.chance
  reach = play.settings.defending.reach
  speed = play.players[threat.defender].speed
  start = kicked + min(chance.elapsed, play.settings.defending.reaction)
  end = kicked + chance.elapsed
  growth = stage.growing(start, end, reach, reach + speed * (end - start))
  cover = placed(stage, chance.from, "<circle class='cover' r='0'>{growth}</circle>")

  // The ghost sprints until the ball is within reach, which it may be already.
  gap = distance(chance.from, chance.at)
  goal = if gap > reach { between(chance.from, chance.at, gap - reach, gap) } else { chance.from }
  var track = Track(chance.from, speed)
  _ = follow(edit track, [goal], :speed(speed), start)
  runner = piece(stage, frames_of(track.waypoints), "<circle class='ghost' r='11'/>")
  "<g class='risky' opacity='0'>{stage.showing(start, end)}{cover}{runner}</g>\n"
}

fn dying_ball(stage: Stage, short: ShortPass) -> Html {
  kick = short.kick
  flight = Flight { kick, to: short.resting_place(), duration: kick.rolling_time() }
  frames = [
    Frame { time: kick.time, point: kick.from },
    Frame { time: flight.arrival(), point: flight.to, pace: pace_of(flight) },
  ]
  ball = piece(stage, frames, "<circle class='ghost' r='7'/>")
  "<g class='unreachable' opacity='0'>{stage.showing(kick.time, flight.arrival())}{ball}</g>\n"
}
