// Draws the play as a chalkboard would, with its risky and unreachable passes highlighted.
import markup
import ./geometry { Point, between, distance, meter }
import ./motion { Stage, px, thinned }
import ./play { Play, Target }
import ./room { Area, Room }
import ./timeline { Attempt, Timeline }
import ./verdict { Rating, Verdict }

pub fn draw(stage: Stage, play: Play, timeline: Timeline) -> Html {
  var marks = List<Html>()
  for id, action in play.actions {
    (start, end) = stage.shown_span(play, timeline, id) else continue
    style = if action.deed is :chase(chase) { style_of(chase.target) } else { "run" }
    waypoints = thinned(timeline.tracks[action.player].route(start, end))
    route = waypoints.map(waypoint => waypoint.point)
    origin = placed(stage, route[0], "<circle class='origin' r='5'/>")
    side = play.players[action.player].side
    marks.push("<g class='{side.name}'>{origin}{arrow(stage, style, route)}</g>\n")
  }

  // Passes often share a line, so the flagged ones are painted last, and the numbers after those.
  for attempt in timeline.attempts.sorted_by(attempt => attempt.verdict.rating() != :safe) {
    marks.push(pass(stage, attempt.verdict))
  }

  Html.join(marks + numbers(stage, play, timeline.attempts))
}

// The class of a chase's trail, and of its bar in the chart.
pub table style_of(target: Target) -> Str {
  :player(_) => "mark"
  :ball      => "press"
}

fn ends_of(verdict: Verdict) -> [Point; 2] {
  match verdict {
    :safe(flight, _) | :risky(flight, _) => [flight.kick.from, flight.to]
    :unreachable(short) => [short.kick.from, short.resting_place()]
  }
}

fn pass(stage: Stage, verdict: Verdict) -> Html {
  ends = ends_of(verdict)
  var warnings = List<Html>()
  match verdict {
    :safe(_, _) => {}
    :risky(_, threats) => for threat in threats {
      warnings.push(line(stage, "gap", [threat.chance.from, threat.chance.at]))
      warnings.push(placed(stage, threat.chance.at, cross))
    }
    :unreachable(short) => warnings.push(line(stage, "gap", [ends[1], short.receiver_at]))
  }

  rating = verdict.rating()
  glow: Html = if rating == :safe { "" } else { line(stage, "glow", ends) }
  "<g class='{rating.name}'>{glow}{arrow(stage, "pass", ends)}{warnings}</g>\n"
}

// Numbers each pass where it hides no cross or other number. Flagged passes choose first, and a
// pass that finds no room goes without.
fn numbers(stage: Stage, play: Play, attempts: [Attempt]) -> List<Html> {
  var room = Room(stage.pixels(play.settings.length), stage.pixels(play.settings.width))
  for attempt in attempts {
    :risky(_, threats) = attempt.verdict else continue
    for threat in threats {
      (x, y) = (stage.pixels(threat.chance.at.x), stage.pixels(threat.chance.at.y))
      room.cover(Area { x, y, width: cross_size, height: cross_size })
    }
  }

  var marks = List<Html>()
  for attempt in attempts.sorted_by(attempt => attempt.verdict.rating() == :safe) {
    (number, rating) = (attempt.pass.number, attempt.verdict.rating())
    choices = badge_places(stage, ends_of(attempt.verdict), badge_width(label(number, rating)))
    area = choices.first_where(choice => room.is_free(choice)) else continue
    room.cover(area)
    tag: Html = "<g transform='translate({px(area.x)},{px(area.y)})'>{badge(number, rating)}</g>"
    marks.push("<g class='{rating.name}'>{tag}</g>\n")
  }

  marks
}

const beside = 38.0  // It clears a flagged pass's number on the line, whichever way that runs.

// Where a pass's number can go, best first: on its line, and then beside it.
fn badge_places(stage: Stage, ends: [Point; 2], width: F64) -> List<Area> {
  angle = direction(ends[0], ends[1])
  var places = List<Area>()
  for aside in [0.0, -beside, beside] {
    for sixths in [2, 3, 4, 1, 5] {
      point = between(ends[0], ends[1], sixths, 6)
      x = stage.pixels(point.x) - aside * angle.sin()
      y = stage.pixels(point.y) + aside * angle.cos()
      places.push(Area { x, y, width, height: badge_height })
    }
  }

  places
}

const cross: Html = "<path class='cross' d='M-6,-6L6,6M-6,6L6,-6'/>"
const cross_size = 15.0  // With its stroke.

// A flagged pass is also marked by a sign, so that it doesn't depend on color.
table sign(rating: Rating) -> Str {
  :safe        => ""
  :risky       => " !"
  :unreachable => " ?"
}

fn label(number: Int, rating: Rating) -> Text { "{number}{sign(rating)}" }

const badge_height = 20.0

fn badge_width(text: Str) -> F64 { 14.0 + 6.0 * F64(text.size) }

// A pass's number, centered on the origin.
pub fn badge(number: Int, rating: Rating) -> Html {
  text = label(number, rating)
  (width, height) = (badge_width(text), badge_height)
  (x, y) = (px(-width / 2.0), px(-height / 2.0))
  box: Html = "<rect class='solid' x='{x}' y='{y}' width='{width}' height='{height}' rx='4'/>"
  "{box}<text class='badge' y='4'>{text}</text>"
}

pub fn placed(stage: Stage, point: Point, shape: Html) -> Html {
  "<g transform='translate({stage.pair(point)})'>{shape}</g>"
}

fn line(stage: Stage, class: Str, points: [Point]) -> Html {
  "<polyline class='{class}' points='{points.map(point => stage.pair(point)).join(" ")}'/>"
}

fn arrow(stage: Stage, class: Str, points: [Point]) -> Html {
  tip = points[points.size - 1]
  if points.all(point => point == tip) { return "" }

  // A marker may settle at their gap with a step of a micrometer, which could point any way.
  tail = points.last_where(point => distance(point, tip) >= meter / 1000) else points[0]
  angle = direction(tail, tip).to_degrees()
  head: Html = "<path class='solid' transform='rotate({px(angle)})' d='M3,0L-11,-6L-11,6Z'/>"
  "{line(stage, class, points)}{placed(stage, tip, head)}"
}

// In radians, clockwise from the x axis.
fn direction(from: Point, to: Point) -> F64 { F64(to.y - from.y).atan2(F64(to.x - from.x)) }
