// The words in the picture: its legend, and what the report says.
import markup
import unicode
import unicode/wrapping
import ./arrows { badge }
import ./play { Play }
import ./report
import ./timeline { Timeline }

pub const legend: Html = embed "legend.html"

const line_height = 18.0
const indent = 48.0
const column_width = 6.8  // A generous guess, since the viewer chooses the font.

// `height` is how far down the captions reach so far.
pub data Captions { parts: List<Html> = [], height: F64 = 0.0, width: F64 }

pub fn for_passes(play: Play, timeline: Timeline, width: F64) -> Captions {
  var captions = Captions { width }
  for attempt in timeline.attempts {
    rating = attempt.verdict.rating()
    tag = badge(play.actions[attempt.action].number, rating)
    captions.parts.push(
      "<g class='{rating.name}' transform='translate(18,{captions.height + 9.0})'>{tag}</g>"
    )
    captions.write("note strong {rating.name}", report.headline(play, attempt))
    captions.write("note", report.details(play, attempt).join(" "))
    captions.height += line_height / 2.0
  }

  for (heading, sentence) in report.warnings(play, timeline) {
    captions.write("note strong unreachable", heading)  // It has the same warning color.
    captions.write("note", sentence)
    captions.height += line_height / 2.0
  }

  dropped = report.not_played(play, timeline)
  if not dropped.is_empty() { captions.write("note", "Not played: {dropped.join(", ")}.") }
  captions
}

fn Captions.write(edit self, class: Str, text: Str) {
  rows = wrapping.at_spaces(text, @width - indent, word => {
    column_width * F64(unicode.display_width(word))
  })

  for row in rows {
    @parts.push("<text class='{class}' x='{indent}' y='{@height + 13.0}'>{row}</text>\n")
    @height += line_height
  }
}
