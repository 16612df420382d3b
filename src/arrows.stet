// Draws the play as a chalkboard would, with its risky and unreachable passes highlighted.
import markup
import ./ball { Kick }
import ./geometry { Point, between, distance }
import ./motion { Stage, px }
import ./play { Play }
import ./timeline { Attempt, Timeline }
import ./verdict { Rating }

pub fn draw(stage: Stage, play: Play, timeline: Timeline) -> Html {
  var marks = List<Html>()
  for id, action in play.actions {
    if action.deed is :run(_) and timeline.span(id) is (some(start), some(end)) {
      route = timeline.tracks[action.player].route(start, end).map(waypoint => waypoint.point)
      origin = placed(stage, route[0], "<circle class='origin' r='5'/>")
      side = play.players[action.player].side
      marks.push("<g class='{side.name}'>{origin}{arrow(stage, "run", route)}</g>\n")
    }
  }

  for attempt in timeline.attempts {
    marks.push(pass(stage, play.actions[attempt.action].number, attempt))
  }

  Html.join(marks)
}

fn pass(stage: Stage, number: Int, attempt: Attempt) -> Html {
  var warnings = List<Html>()
  ends = match attempt.verdict {
    :safe(flight, _) => [flight.kick.from, flight.to]
    :risky(flight, threats) => {
      for threat in threats {
        warnings.push(line(stage, "gap", [threat.chance.from, threat.chance.at]))
        warnings.push(placed(stage, threat.chance.at, cross))
      }

      [flight.kick.from, flight.to]
    }
    :unreachable(kick, receiver_at) => {
      stop = resting_place(kick, receiver_at)
      warnings.push(line(stage, "gap", [stop, receiver_at]))
      [kick.from, stop]
    }
  }

  rating = attempt.verdict.rating()
  glow: Html = if rating == :safe { "" } else { line(stage, "glow", ends) }
  tag = placed(stage, between(ends[0], ends[1], 1, 3), badge(number, rating))
  "<g class='{rating.name}'>{glow}{arrow(stage, "pass", ends)}{tag}{warnings}</g>\n"
}

// Where an unreachable pass would stop, if it were aimed at `target`.
pub fn resting_place(kick: Kick, target: Point) -> Point {
  between(kick.from, target, kick.range(), distance(kick.from, target))
}

const cross: Html = "<path class='cross' d='M-6,-6L6,6M-6,6L6,-6'/>"

// A flagged pass is also marked by a sign, so that it doesn't depend on color.
table sign(rating: Rating) -> Str {
  :safe        => ""
  :risky       => " !"
  :unreachable => " ?"
}

// A pass's number, centered on the origin.
pub fn badge(number: Int, rating: Rating) -> Html {
  label = "{number}{sign(rating)}"
  width = 14.0 + 6.0 * F64(label.size)
  box: Html =
    "<rect class='solid' x='{px(-width / 2.0)}' y='-10' width='{width}' height='20' rx='4'/>"
  "{box}<text class='badge' y='4'>{label}</text>"
}

pub fn placed(stage: Stage, point: Point, shape: Html) -> Html {
  "<g transform='translate({stage.pair(point)})'>{shape}</g>"
}

fn line(stage: Stage, class: Str, points: [Point]) -> Html {
  "<polyline class='{class}' points='{points.map(point => stage.pair(point)).join(" ")}'/>"
}

fn arrow(stage: Stage, class: Str, points: [Point]) -> Html {
  tip = points[points.size - 1]
  tail = points.last_where(point => point != tip) else return ""
  angle = F64(tip.y - tail.y).atan2(F64(tip.x - tail.x)).to_degrees()
  head: Html = "<path class='solid' transform='rotate({px(angle)})' d='M3,0L-11,-6L-11,6Z'/>"
  "{line(stage, class, points)}{placed(stage, tip, head)}"
}
