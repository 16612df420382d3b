// Draws a chart of the timing, with a row for the ball and one for each player.
import markup
import unicode
import ./arrows { style_of }
import ./geometry { Time, second }
import ./motion { Stage, px }
import ./play { Play, Target }
import ./timeline { Timeline }

const row_height = 22.0
const names_width = 90.0

// Where the chart's bars go. `end` is the time at the right edge.
data Axis { width: F64, end: Time }

fn Axis.x(self, time: Time) -> F64 { names_width + (@width - names_width) * F64(time) / F64(@end) }

pub fn height(play: Play) -> F64 { row_top(play.players.size + 1) + 18.0 }

// The ball is in row 0, and the players follow.
fn row_top(row: Int) -> F64 { row_height * F64(row) }

pub fn draw(stage: Stage, play: Play, timeline: Timeline, width: F64) -> Html {
  axis = Axis { width, end: stage.end }
  bottom = row_top(play.players.size + 1)
  var marks = ticks(axis, bottom)
  marks.push(row_name(0, "Passes"))
  for id, player in play.players { marks.push(row_name(id + 1, player.name)) }

  for id, action in play.actions {
    span = stage.shown_span(play, timeline, id) else continue
    row = action.player + 1
    if action.deed is :chase(chase) {
      marks.push(chase_bar(axis, row, span, play, chase.target))
    } else {
      marks.push(bar(axis, row, span, "running {play.players[action.player].side.name}", 14.0))
    }
  }

  var since = 0
  for transfer in timeline.ball.transfers {
    marks.push(bar(axis, transfer.from + 1, (since, transfer.flight.kick.time), "holding", 6.0))
    since = transfer.flight.arrival()
  }

  marks.push(bar(axis, timeline.ball.holder() + 1, (since, stage.end), "holding", 6.0))
  for attempt in timeline.attempts {
    (start, end) = attempt.verdict.span()
    marks.push(bar(axis, 0, (start, end), "solid {attempt.verdict.rating().name}", 16.0))
    middle = px(axis.x((start + end) / 2))
    marks.push("<text class='badge' x='{middle}' y='15'>{attempt.pass.number}</text>\n")
  }

  sweep = stage.sweeping(width - names_width)
  marks.push("<path class='playhead' d='M{names_width},-4V{bottom}'>{sweep}</path>\n")
  Html.join(marks)
}

// At most 16 ticks, each a round number of seconds after the last.
fn ticks(axis: Axis, bottom: F64) -> List<Html> {
  var step = second
  while axis.end / step > 15 {
    step *= if axis.end / step > 75 { 10 } else { 5 }
  }

  var marks = List<Html>()
  for time in 0..=axis.end by step {
    x = px(axis.x(time))
    marks.push("<path class='tick' d='M{x},0V{bottom}'/>")
    marks.push("<text class='scale middle' x='{x}' y='{bottom + 14.0}'>{time / second} s</text>\n")
  }

  marks
}

fn row_name(row: Int, name: Str) -> Html {
  "<text class='note' y='{row_top(row) + 15.0}'>{unicode.truncate(name, 11, "…")}</text>\n"
}

const label_padding = 4.0
const column_width = 7.5  // A generous guess, since the viewer chooses the font.

// It has the longest of its labels that fits, if any does.
fn chase_bar(axis: Axis, row: Int, span: (Time, Time), play: Play, target: Target) -> Html {
  labels: List<Text> = match target {
    :player(marked) => ["marks {play.players[marked].name}", play.players[marked].name]
    :ball => ["presses"]
  }

  box = bar(axis, row, span, "chasing {style_of(target)}", 14.0)
  left = axis.x(span.0) + label_padding
  room = axis.x(span.1) - label_padding - left
  label = labels.first_where(text => column_width * F64(unicode.display_width(text)) <= room)
    else return box
  "{box}<text class='label' x='{px(left)}' y='{row_top(row) + 15.0}'>{label}</text>\n"
}

// Even an instant is a sliver wide, so that a first-time pass shows who touched the ball.
fn bar(axis: Axis, row: Int, span: (Time, Time), class: Str, thickness: F64) -> Html {
  left = axis.x(span.0)
  width = max(axis.x(span.1) - left, 2.0)
  top = row_top(row) + (row_height - thickness) / 2.0
  "<rect class='{class}' x='{px(left)}' y='{top}' width='{px(width)}' height='{thickness}' rx='3'/>\n"
}
