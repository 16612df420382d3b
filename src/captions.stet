// The words in the picture: its legend, and what the report says.
import markup
import unicode
import unicode/wrapping
import ./arrows { badge }
import ./play { Play }
import ./report
import ./timeline { Attempt, Timeline }

pub const legend: Html = embed "legend.html"

const line_height = 18.0
const indent = 48.0
const column_width = 6.8  // A generous guess, since the viewer chooses the font.

// A warning is amber. style.html's only class for that color is an unreachable pass's.
const warning_color = "unreachable"

// `height` is how far down the captions reach so far.
pub data Captions { parts: List<Html> = [], height: F64 = 0.0, width: F64 }

// Says what the report says, in the same order.
pub fn from_report(play: Play, timeline: Timeline, width: F64) -> Captions {
  var captions = Captions { width }
  for attempt in timeline.attempts { captions.add_pass(play, attempt) }
  for warning in report.warnings(play, timeline) {
    captions.add_entry(warning_color, warning.headline, warning.sentence)
  }

  dropped = report.not_played(play, timeline)
  if not dropped.is_empty() { captions.write("note", "Not played: {dropped.join(", ")}.") }
  captions
}

fn Captions.add_pass(edit self, play: Play, attempt: Attempt) {
  rating = attempt.verdict.rating()
  tag = badge(attempt.pass.number, rating)
  @parts.push("<g class='{rating.name}' transform='translate(18,{@height + 9.0})'>{tag}</g>")
  @add_entry(rating.name, report.headline(play, attempt), report.details(play, attempt).join(" "))
}

// `color` is the class in style.html that colors the headline.
fn Captions.add_entry(edit self, color: Str, headline: Str, body: Str) {
  @write("note strong {color}", headline)
  @write("note", body)
  @height += line_height / 2.0
}

fn Captions.write(edit self, class: Str, text: Str) {
  rows = wrapping.at_spaces(text, @width - indent, word => {
    column_width * F64(unicode.display_width(word))
  })

  for row in rows {
    @parts.push("<text class='{class}' x='{indent}' y='{@height + 13.0}'>{row}</text>\n")
    @height += line_height
  }
}
