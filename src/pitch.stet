// Draws the pitch, and the players and ball on it. The origin is its top left corner.
import markup
import ./geometry { meter }
import ./motion { Frame, Stage, ball_frames, frames_until, px }
import ./play { Play, Settings }
import ./timeline { Timeline }

// Mown stripes, with their distances along two edges so that a coach can read off coordinates.
pub fn grass(stage: Stage, settings: Settings) -> Html {
  length = stage.pixels(settings.length)
  width = stage.pixels(settings.width)
  step = if stage.pixels_per_meter < 7.0 { 10 * meter } else { 5 * meter }
  var marks = List<Html>()
  for x in 0..=settings.length by step {
    left = px(stage.pixels(x))
    if (x / step) % 2 == 1 and x < settings.length {
      stripe = px(stage.pixels(min(step, settings.length - x)))
      marks.push("<rect class='stripe' x='{left}' width='{stripe}' height='{px(width)}'/>\n")
    }

    marks.push("<text class='scale middle' x='{left}' y='{px(width + 16.0)}'>{x / meter}</text>\n")
  }

  for y in 0..=settings.width by step {
    top = px(stage.pixels(y))
    marks.push("<line class='grid' x2='{px(length)}' y1='{top}' y2='{top}'/>\n")
    marks.push("<text class='scale end' x='-7' y='{top}' dy='4'>{y / meter}</text>\n")
  }

  """
    <rect class='grass' width='{px(length)}' height='{px(width)}'/>
    {marks}<rect class='touchline' width='{px(length)}' height='{px(width)}'/>

    """
}

const ball: Html =
  "<circle class='ball' r='7'/><path d='M0,-3.6L3.4,-1.1L2.1,2.9H-2.1L-3.4,-1.1Z'/>"

pub fn players_and_ball(stage: Stage, play: Play, timeline: Timeline) -> Html {
  var pieces = List<Html>()
  for id, player in play.players {
    body: Html = """
      <circle class='body {player.side.name}' r='11'/><text class='name' y='-17'>{player.name}</text>
      """
    pieces.push(piece(stage, frames_until(timeline.tracks[id], stage.end), body))
  }

  pieces.push(piece(stage, ball_frames(timeline), ball))
  Html.join(pieces)
}

// A viewer that can't animate shows the piece at its start.
pub fn piece(stage: Stage, frames: [Frame], shape: Html) -> Html {
  "<g transform='translate({stage.pair(frames[0].point)})'>{stage.moving(frames)}{shape}</g>\n"
}
