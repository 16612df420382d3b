// Turns tracks into SVG animations. They all share one loop, so they stay in step.
import markup
import ./ball { Flight }
import ./geometry { Point, Time, meter }
import ./play { ActionId, Play }
import ./timeline { Timeline }
import ./track { Track, Waypoint }

// The picture holds still before and after the play, so that the eye can find the start.
pub const lead_in = 800
const lead_out = 1500
const linger = 900  // It has to be less than `lead_out`.

// `pace` is the speed on leaving the previous frame, over the average speed since. It's 1 for
// steady motion, and up to 2 for a ball that has nearly stopped when it gets here.
pub data Frame { time: Time, point: Point, pace: F64 = 1.0 }

// Steady motion from each waypoint to the next.
pub fn frames_of(route: [Waypoint]) -> List<Frame> {
  route.map(waypoint => Frame { time: waypoint.time, point: waypoint.point })
}

// A player's frames. A chase may go on after the play's `end`, and that part is left out.
pub fn frames_until(track: Track, end: Time) -> List<Frame> {
  frames_of(thinned(track.route(0, min(end, track.end().time))))
}

const tolerance = 100.0  // In micrometers, along each axis. It's far less than a pixel.

// The steady speeds along one axis that stay within `tolerance` of some waypoints.
data Leeway { low: F64 = -F64.infinity(), high: F64 = F64.infinity() }

// Returns none if going straight to this waypoint would stray from an earlier one.
fn Leeway.through(self, offset: Int, elapsed: Time) -> Leeway? {
  (speed, slack) = (F64(offset) / F64(elapsed), tolerance / F64(elapsed))
  if not (@low <= speed <= @high) { return none }
  Leeway { low: max(@low, speed - slack), high: min(@high, speed + slack) }
}

// Leaves out the waypoints that steady motion passes anyway. A chase has ten of them a second.
pub fn thinned(route: [Waypoint]) -> List<Waypoint> {
  var kept: List<Waypoint> = [route[0]], at = 1
  while at < route.size {
    from = route[at - 1]
    var across = Leeway {}, down = Leeway {}
    while route.get(at) is some(next) {
      across = across.through(next.point.x - from.point.x, next.time - from.time) else break
      down = down.through(next.point.y - from.point.y, next.time - from.time) else break
      at += 1
    }

    kept.push(route[at - 1])
  }

  kept
}

// The ball follows its holder's track, and then its own flight to the next holder.
pub fn ball_frames(timeline: Timeline) -> List<Frame> {
  var frames = List<Frame>(), since = 0
  frames.push(Frame { time: 0, point: timeline.tracks[timeline.ball.first].position(0) })
  for transfer in timeline.ball.transfers {
    kick = transfer.flight.kick
    frames.append(carried(timeline.tracks[transfer.from], since, kick.time))
    since = transfer.flight.arrival()
    frames.push(Frame { time: since, point: transfer.flight.to, pace: pace_of(transfer.flight) })
  }

  holder = timeline.tracks[timeline.ball.holder()]
  frames + carried(holder, since, max(since, holder.end().time))
}

fn carried(holder: Track, from: Time, to: Time) -> List<Frame> {
  frames_of(holder.route(from, to)[1..])
}

pub fn pace_of(flight: Flight) -> F64 {
  F64(flight.kick.speed * flight.duration) / F64(flight.kick.rolled(flight.duration))
}

// The scale of the picture, and the time when the play ends.
pub data Stage { pixels_per_meter: F64, end: Time }

// The part of a run, mark or press that the picture shows. A run is shown whole. A mark or press is
// cut off where the play ends, and is left out if none of it remains.
pub fn Stage.shown_span(self, play: Play, timeline: Timeline, id: ActionId) -> (Time, Time)? {
  (some(start), some(end)) = timeline.span(id) else return none
  match play.actions[id].deed {
    :run(_) => (start, end)
    :chase(_) if start < min(end, @end) => (start, min(end, @end))
    :chase(_) | :pass(_) => none
  }
}

// Writes a number of pixels.
pub fn px(pixels: F64) -> Text { pixels.to_fixed(2).without_trailing_zeros() }

pub fn Stage.pixels(self, length: Int) -> F64 { F64(length) / F64(meter) * @pixels_per_meter }

pub fn Stage.pair(self, point: Point) -> Text { "{px(@pixels(point.x))},{px(@pixels(point.y))}" }

fn Stage.duration(self) -> Time { lead_in + @end + lead_out }

fn Stage.key_time(self, time: Time) -> Text {
  (F64(lead_in + time) / F64(@duration())).to_fixed(9).without_trailing_zeros()
}

// Moves the enclosing element through the frames.
pub fn Stage.moving(self, frames: [Frame]) -> Html {
  require frames.size > 0

  places = frames.map(frame => @pair(frame.point))
  values = "{places[0]};{places.join(";")};{places[places.size - 1]}"
  splines = (frames.map(frame => spline(frame.pace)) + [spline(1.0)]).join(";")
  @element(
    "animateTransform attributeName='transform' type='translate' calcMode='spline' keySplines='{splines}'",
    values,
    frames.map(frame => frame.time),
  )
}

// Shows the enclosing element from one time until a moment after another.
pub fn Stage.showing(self, from: Time, to: Time) -> Html {
  @element("animate attributeName='opacity' calcMode='discrete'", "0;1;0;0", [from, to + linger])
}

// Grows the enclosing circle steadily between two times.
pub fn Stage.growing(self, from: Time, to: Time, first_radius: Int, last_radius: Int) -> Html {
  (first, last) = (px(@pixels(first_radius)), px(@pixels(last_radius)))
  @element("animate attributeName='r'", "{first};{first};{last};{last}", [from, to])
}

// Moves the enclosing element steadily to the right, from the play's start to its end.
pub fn Stage.sweeping(self, pixels: F64) -> Html {
  @element(
    "animateTransform attributeName='transform' type='translate'",
    "0,0;0,0;{px(pixels)},0;{px(pixels)},0",
    [0, @end],
  )
}

// Steady slowing is the parabola pace t + (1 - pace) t², which a cubic Bézier curve matches
// exactly.
fn spline(pace: F64) -> Text {
  if pace == 1.0 { return "0 0 1 1" }
  "0.33333 {(pace / 3.0).to_fixed(5)} 0.66667 {((pace + 1.0) / 3.0).to_fixed(5)}"
}

// `values` has one for the start of the loop, one for each time, and one for the end. Html refuses
// to interpolate an animation's values, which is why this opts out. Pass it only numbers and fixed
// words, and never a coach's text.
fn Stage.element(self, opening: Str, values: Str, times: [Time]) -> Html {
  key_times = "0;{times.map(time => @key_time(time)).join(";")};1"
  timing = "keyTimes='{key_times}' dur='{@duration()}ms' repeatCount='indefinite'"
  markup.any_html("<{opening} values='{values}' {timing}/>")
}
