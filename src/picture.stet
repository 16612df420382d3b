// Lays out the whole SVG.
import markup
import unicode
import ./arrows
import ./captions
import ./chart
import ./geometry { Time, meter }
import ./ghosts
import ./motion { Stage, px }
import ./pitch
import ./play { Play }
import ./timeline { Timeline }

const style: Html = embed "style.html"

const page_width = 960.0
const margin = 40.0
const text_width = page_width - 2.0 * margin
const pitch_top = 82.0
const tallest_pitch = 560.0

pub fn draw(play: Play, timeline: Timeline) -> Text {
  settings = play.settings
  scale = min(text_width / F64(settings.length), tallest_pitch / F64(settings.width))
  stage = Stage { pixels_per_meter: scale * F64(meter), end: animation_end(play, timeline) }
  pitch_left = (page_width - stage.pixels(settings.length)) / 2.0
  legend_top = pitch_top + stage.pixels(settings.width) + margin
  chart_top = legend_top + 50.0
  notes_top = chart_top + chart.height(play) + 18.0
  notes = captions.from_report(play, timeline, text_width)
  height = px(notes_top + notes.height + 20.0)
  page: Html = """
    <svg xmlns='http://www.w3.org/2000/svg' width='{page_width}' height='{height}' viewBox='0 0 {page_width} {height}'>
    <title>{settings.title}</title>
    {style}<rect class='page' width='100%' height='100%'/>
    {heading(settings.title)}
    <g transform='translate({px(pitch_left)},{pitch_top})'>
    {pitch.grass(stage, settings)}
    {arrows.draw(stage, play, timeline)}
    {ghosts.draw(stage, play, timeline)}
    {pitch.players_and_ball(stage, play, timeline)}</g>
    <g transform='translate({margin},{px(legend_top)})'>
    {captions.legend}</g>
    <g transform='translate({margin},{px(chart_top)})'>
    {chart.draw(stage, play, timeline, text_width)}</g>
    <g transform='translate({margin},{px(notes_top)})'>
    {notes.parts}</g>
    </svg>

    """
  page.xml()
}

// The animation lasts until every run and pass is over, even the ghost of an unreachable pass. It
// doesn't wait for a mark or a press.
fn animation_end(play: Play, timeline: Timeline) -> Time {
  var end = 0
  for event, time in timeline.times {
    if play.actions[event.action].deed is not :chase(_) { end = max(end, time) }
  }

  for attempt in timeline.attempts { end = max(end, attempt.verdict.span().1) }
  end
}

// A long title shrinks to fit. Its width is a guess, since the viewer chooses the font.
fn heading(title: Str) -> Html {
  size = min(26.0, text_width / (0.62 * F64(unicode.display_width(title))))
  "<text class='heading' x='{margin}' y='46' font-size='{px(size)}'>{title}</text>"
}
