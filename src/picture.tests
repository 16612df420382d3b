import ./browser { attribute, numbers, shown_at }
import ./fixtures { Extra, Sketch, seeded_play, team }
import ./geometry { Point, between }
import ./notation
import ./play { ordinal }
import ./timeline { resolve }
import ./verdict { Rating }

fn drawn(lines: Str) -> Text {
  play = notation.parse("{team}kick 10\n{lines}")
  draw(play, resolve(play))
}

test "each player and the ball start in their places" {
  // The pitch is 22 pixels to the meter.
  svg = drawn("pass Ben to Cal")
  expect svg.count("class='body attack' r='11'") == 3
  expect svg.count("class='body defense' r='11'") == 1
  ball = svg.lines().first_where(line => line.contains("class='ball'")) else panic("it's drawn")
  expect ball.starts_with("<g transform='translate(352,220)'>")
  expect ball.contains("values='352,220;352,220;352,22;352,22'")
  dev = svg.lines().first_where(line => line.contains(">Dev<")) else panic("it's drawn")
  expect dev.starts_with("<g transform='translate(880,550)'>")
}

test "a coach's text can't become markup" {
  svg = drawn("title <script>\u{1}&\nplayer <b> at 1,1 speed 5\npass Ana to <b>")
  expect not svg.contains("<script>") and not svg.contains("<b>") and not svg.contains("\u{1}")
  expect svg.contains("&lt;b&gt;")
}

// The lines of the SVG that draw the passes with this rating, and their numbers.
fn lines_for(svg: Str, rating: Str) -> List<Text> {
  svg.lines().filter(line => line.starts_with("<g class='{rating}'>")).map(line => Text(line))
}

// What's drawn for the only pass with this rating.
fn marks_for(svg: Str, rating: Str) -> Text {
  [arrow, number] = lines_for(svg, rating) else panic("it's drawn once")
  arrow + number
}

// The rating of each pass's arrow, from the bottom of the picture's layers to the top.
fn arrows_painted(svg: Str) -> List<Rating> {
  svg.lines()
    .filter(line => line.contains("<polyline class='pass'"))
    .filter_map(line => Rating.from_name(attribute(line, "class")))
}

// Something that's been put on the pitch, by its center and size in pixels.
data Patch { label: Text, x: F64, y: F64, width: F64, height: F64 }

fn Patch.overlaps(self, other: Patch) -> Bool {
  2.0 * (@x - other.x).abs() < @width + other.width
    and 2.0 * (@y - other.y).abs() < @height + other.height
}

// Each place on the pitch that has a shape that begins with `opening`, and the SVG from there on.
fn placings(svg: Str, opening: Str) -> List<(List<F64>, Text)> {
  above_legend = svg.cut_text(">run</text>").0
  above_legend.split_text("<g transform='translate(").filter_map(piece => {
    (center, rest) = piece.cut_text(")'>")
    shape = try rest
    if shape.starts_with(opening) and not center.contains("<") {
      (numbers(center, ','), Text(shape))
    } else {
      none
    }
  })
}

fn badges(svg: Str) -> List<Patch> {
  placings(svg, "<rect class='solid'").map(((center, shape)) => Patch {
    label: shape.cut_text("</text>").0.cut_last('>').1 else panic("it has a label"),
    x: center[0],
    y: center[1],
    width: attribute(shape, "width").to_float() else panic("it's a number"),
    height: attribute(shape, "height").to_float() else panic("it's a number"),
  })
}

test "only a risky pass is highlighted, with a cross where it can be cut out" {
  svg = drawn("defender Eli at 9,13.5 speed 4\npass Ana to Ben\npass Ben to Cal")
  risky = marks_for(svg, "risky")
  expect risky.contains("class='glow' points='0,220 352,220'") and risky.contains(">1 !<")
  expect risky.contains("<g transform='translate(198,220)'><path class='cross'")
  safe = marks_for(svg, "safe")
  expect safe.contains("class='pass' points='352,220 352,22'") and safe.contains(">2<")
  expect not safe.contains("glow") and not safe.contains("cross")
}

test "a safe pass along the same line doesn't hide a risky one" {
  svg = drawn("""
    defender Eli at 9,13.5 speed 4
    pass Ana to Ben
    run Eli to 9,25 when Ben receives 1st
    pass Ben to Ana when Eli arrives
    pass Ana to Ben
    """)
  [risky] = badges(svg).filter(badge => badge.label == "1 !") else panic("it's drawn once")
  expect badges(svg).filter(badge => badge.overlaps(risky)) == [risky]
  expect arrows_painted(svg) == [:safe, :safe, :risky]
}

test "an unreachable pass is drawn as far as it would roll, and what it prevents isn't drawn" {
  svg = drawn("run Ben to 40,10\npass Ana to Ben\nrun Cal to 1,1 when Ben receives")
  marks = marks_for(svg, "unreachable")
  expect marks.contains("class='pass' points='0,220 550,220'") and marks.contains(">1 ?<")
  expect marks.contains("class='gap' points='550,220 792,220'")
  expect svg.contains("class='run' points='352,220 880,220'")
  expect not svg.contains("22,22'")
}

test "a run or a pass that goes nowhere can be drawn" {
  svg = drawn("player Eli at 0,10 speed 5\nrun Ana to 0,10\npass Ana to Eli")
  expect not svg.contains("NaN") and marks_for(svg, "safe").contains(">1<")
}

test "a defender's ghost sprints until the ball is in reach" {
  // The loop lasts 4.3 s. Eli sets off at 0.25 s, and has covered 3.5 m with their reach at 1 s.
  svg = drawn("defender Eli at 9,13.5 speed 4\npass Ana to Ben")
  expect svg.contains("values='11;11;77;77' keyTimes='0;0.244186047;0.418604651;1' dur='4300ms'")
  expect svg.contains("values='198,297;198,297;198,297;198,231;198,231'")
  expect not drawn("pass Ana to Ben").contains("class='ghost'")
}

test "the ghost of an unreachable pass rolls until it stops, and the ball stays behind" {
  svg = drawn("player Eli at 30,10 speed 5\npass Ana to Eli")
  ghost = svg.lines().first_where(line => line.contains("class='ghost'")) else panic("it's drawn")
  expect ghost.contains("values='0,220;0,220;550,220;550,220'") and ghost.contains("dur='7300ms'")
  ball = svg.lines().first_where(line => line.contains("class='ball'")) else panic("it's drawn")
  expect ball.contains("values='0,220;0,220;0,220'")
}

test "a mark or a press never makes the play longer" {
  // Dev is still on the way when the pass arrives, at 2 s.
  svg = drawn("reaction 5\nmark Dev on Ben\npress Dev wait {each(0, 2, 60)}\npass Ana to Ben")
  dev = only_line(svg, "y='-17'>Dev<")
  expect attribute(dev, "dur") == "4300ms"
  expect shown_at(dev, 1900) != shown_at(dev, 2000) and shown_at(dev, 2001) == shown_at(dev, 3000)
}

test "a chase has a trail to where the play leaves its defender, in a style that's in the legend" {
  (line, class, word) =
    each(("mark Dev on Ben", "mark", "marking"), ("press Dev", "press", "pressing"))
  svg = drawn("{line}\npass Ana to Ben\nmark Dev on Cal wait 60")
  expect svg.count("class='origin'") == 1
  trail = attribute(only_line(svg, "<polyline class='{class}'"), "points").split(' ').list()
  (x, y) = shown_at(only_line(svg, "y='-17'>Dev<"), 2001)
  expect trail.first() == "880,550" and trail.last() == "{px(x)},{px(y)}" and x < 800.0
  expect only_line(svg, "<path class='{class}'").contains(">{word}<")
}

// The relative luminance of the color that follows `rule` in the style sheet, as WCAG defines it.
fn luminance(rule: Str) -> F64 {
  (_, some(rest)) = style.text().cut_text("\n{rule} #") else panic("it's in the style sheet")
  var total = 0.0
  for at, weight in [0.2126, 0.7152, 0.0722] {
    byte = rest[2 * at..2 * at + 2].parse_digits(16) else panic("it has six digits")
    total += weight * ((F64(byte) / 255.0 + 0.055) / 1.055).pow(2.4)
  }

  total
}

test "a defender's trail stands out from the grass and its stripes" {
  ground = luminance(each(".grass \{ fill:", ".stripe \{ fill:"))
  expect (luminance(".defense \{ color:") + 0.05) / (ground + 0.05) >= 4.0
}

test "the picture says what the report says" {
  svg = drawn("run Ben to 40,10\npass Ana to Ben\npass Ben to Cal")
  expect svg.contains(">pass 1 (Ana to Ben): UNREACHABLE<")
  expect svg.contains("11.0 m short of Ben. At its nearest, it&#39;s 7.0 m short. Ana keeps the<")
  expect svg.contains(">ball. A kick of 12 m/s would be safe.<")
  expect svg.contains(">Not played: pass 2 (Ben to Cal).<")
  expect drawn("defender Eli at 19,10 speed 4\nmark Eli on Ben\npass Ana to Ben")
    .contains("at 16.0,10.0. Eli is 1.5 m from Ben as it arrives.")
}

test "a run with a count is drawn just as one at the same pace is" {
  rest = "when Ben receives\npass Ana to Ben\npass Ben to Cal wait 1"
  route = "run {each("Cal to 19,5 then 19,15", "Dev to 37,21 then 27,21")}"
  expect drawn("{route} in 7.5 {rest}") == drawn("{route} speed 2 {rest}")
}

test "a player who stands for a count has a bar in the chart, and the play waits for them" {
  svg = drawn("run Cal to 16,1 in 10\npass Ana to Ben")
  expect svg.contains("<rect class='running attack' x='90' y='70' width='790'")
  expect attribute(only_line(svg, "y='-17'>Cal<"), "dur") == "12300ms"
}

test "a late run is drawn at top speed, and says that it's late" {
  svg = drawn("run Cal to 26,1 in 1\npass Ana to Ben")
  expect shown_at(only_line(svg, "y='-17'>Cal<"), 1000).0.round() == 21.0 * 22.0
  expect svg.contains("s run: LATE<") and svg.contains("so it takes 2 s and not 1 s.<")
}

// How many centimeters a place in the picture is from a point. The pitch is 22 pixels to the meter.
fn gap(pixels: (F64, F64), point: Point) -> F64 {
  (pixels.0 / 0.22 - F64(point.x) / 1e4).hypot(pixels.1 / 0.22 - F64(point.y) / 1e4)
}

fn only_line(svg: Str, with_text: Str) -> Text {
  [line] = svg.lines().filter(line => line.contains(with_text)) else panic("it's drawn once")
  line
}

test "the finished picture has each named player and the ball in place at every event" {
  extras: List<Extra> = each([], [:chases], [:chases, :counts])
  play = seeded_play(each(0..40), extras)
  timeline = resolve(play)
  svg = draw(play, timeline)
  ball = only_line(svg, "class='ball' r='7'/><path")
  for id, player in play.players {
    piece = only_line(svg, "y='-17'>{player.name}<")
    expect piece.contains("class='body {player.side.name}'")
    expect attribute(piece, "dur") == attribute(ball, "dur")
    for event, time in timeline.times {
      // A chase may start when the play is over.
      if play.actions[event.action].deed is :chase(_) { continue }
      expect gap(shown_at(piece, time), timeline.tracks[id].position(time)) < 0.1
    }
  }

  // The ball is at the passer's feet for a kick, and at the receiver's when it's received.
  for attempt in timeline.attempts {
    (some(kicked), received) = timeline.span(attempt.action) else panic("an attempt has a start")
    passer = timeline.tracks[play.actions[attempt.action].player]
    expect gap(shown_at(ball, kicked), passer.position(kicked)) < 0.1
    if received is some(time) {
      expect gap(shown_at(ball, time), timeline.tracks[attempt.pass.receiver].position(time)) < 0.1
    }
  }
}

test "the finished picture marks each pass by its verdict, with a cross for each threat" {
  play = seeded_play(each(0..40))
  timeline = resolve(play)
  svg = draw(play, timeline)
  for rating in Rating.all {
    count = timeline.attempts.count(attempt => attempt.verdict.rating() == rating)
    expect lines_for(svg, rating.name).size == 2 * count
  }

  for at, attempt in timeline.attempts {
    (rating, label, crosses) = match attempt.verdict {
      :safe(_, _) => ("safe", "", 0)
      :risky(_, threats) => ("risky", " !", threats.size)
      :unreachable(_) => ("unreachable", " ?", 0)
    }

    // The passes with one rating are in the play's order, and their numbers follow them.
    lines = lines_for(svg, rating)
    index = timeline.attempts[..at].count(other => other.verdict.rating().name == rating)
    (marks, number) = (lines[index], lines[lines.size / 2 + index])
    expect number.contains(">{at + 1}{label}<")
    expect marks.contains("class='glow'") == (rating != "safe")
    expect marks.count("class='cross'") == crosses
    if attempt.verdict.flight() is some(flight) {
      // A pass that goes nowhere has no arrow.
      expect marks.contains("class='pass'") == (flight.kick.from != flight.to)
      if flight.kick.from == flight.to { continue }
      ends = numbers(attribute(marks, "points").replace(" ", ","), ',')
      expect gap((ends[0], ends[1]), flight.kick.from) < 0.1
      expect gap((ends[2], ends[3]), flight.to) < 0.1

      // Its number is on its line, or 38 pixels beside it.
      badge = badges(number)[0]
      expect any sixths in 1..6 {
        off = gap((badge.x, badge.y), between(flight.kick.from, flight.to, sixths, 6))
        off < 0.1 or (off - 38.0 / 0.22).abs() < 0.1
      }
    }
  }
}

// Ana, Ben and Cal stand and pass around, so their passes share three lines. Before each, Eli goes
// somewhere new, which makes some of them risky.
fn drill(steps: [(Bool, u8, u8)]) -> Play {
  names = ["Ana", "Ben", "Cal"]
  var text = "{team}defender Eli at 0,0 speed 6\n", holder = 0
  for at, (is_back, x, y) in steps {
    receiver = (holder + if is_back { 2 } else { 1 }) % 3
    text.add("run Eli to {x % 31},{y % 21} wait 3\n")
    text.add("pass {names[holder]} to {names[receiver]} when Eli arrives {ordinal(at + 1)}\n")
    holder = receiver
  }

  notation.parse(text) catch e { panic("{e.message}") }
}

fn expect_nothing_hidden(svg: Str) {
  expect arrows_painted(svg).map(rating => rating != :safe).is_sorted()

  // No line is drawn across a number.
  expect not (svg.cut_text("<rect class='solid'").1 else "").contains("<polyline")

  crosses = placings(svg, "<path class='cross'").map(((center, _)) => Patch {
    label: "",
    x: center[0],
    y: center[1],
    width: 12.0,
    height: 12.0,
  })

  shown = badges(svg)
  for badge in shown {
    expect (shown + crosses).count(other => other.overlaps(badge)) == 1
    expect 0.0 <= badge.x <= 880.0 and 0.0 <= badge.y <= 550.0
  }
}

test "no pass in a drill hides another's flag or number" (
  first: (Bool, u8, u8),
  rest: List<(Bool, u8, u8)>,
) {
  play = drill([first] + rest.first_items(7))
  timeline = resolve(play)
  svg = draw(play, timeline)
  expect_nothing_hidden(svg)
  expect badges(svg).size == timeline.attempts.size
}

test "no pass in a generated play hides another's flag or number" (sketch: Sketch) {
  play = sketch.play()
  timeline = resolve(play) catch _ { return }  // cues.tests checks which plays are refused.
  expect_nothing_hidden(draw(play, timeline))
}

test "a risky pass keeps its number on a line that's too crowded for them all" {
  risky = each(0, 31, 59)
  play = drill(List.filled_by(60, at => {
    (at % 2 == 1, u8(if at == risky { 8 } else { 30 }), u8(if at == risky { 11 } else { 20 }))
  }))

  svg = draw(play, resolve(play))
  expect_nothing_hidden(svg)
  expect badges(svg).map(badge => badge.label).filter(label => label.ends_with("!"))
    == ["{risky + 1} !"]
}

test "a play with every number at one of its limits is drawn" {
  set_time_limit(120s)
  (side, speed) = (each(5, 200), each("0.1", "15"))
  play = notation.parse("""
    pitch {side} by {side}
    kick {each(1, 50)}
    slowing {each("0.1", "20")}
    reaction {each(0, 5)}
    reach {each(0, 5)}
    player Ana at 0,0 speed {speed}
    player Ben at {side},{side} speed {speed}
    defender Dev at 0,{side} speed {speed}
    run Ben to 0,{side} then {side},0
    run Dev to {side},0 when Ben receives wait 600
    defender Eli at {side},0 speed {speed}
    mark Eli on Ben gap 0
    press Eli gap 20 wait 600
    pass Ana to Ben
    pass Ben to Ana when Ben arrives wait 600
    """)
  svg = draw(play, resolve(play))
  expect not svg.contains("NaN") and not svg.contains("Infinity")
}
