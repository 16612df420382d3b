import ./fixtures { team }
import ./notation
import ./timeline { resolve }

fn drawn(lines: Str) -> Text {
  play = notation.parse("{team}kick 10\n{lines}")
  draw(play, resolve(play))
}

test "each player and the ball start in their places" {
  // The pitch is 22 pixels to the meter.
  svg = drawn("pass Ben to Cal")
  expect svg.count("class='body attack' r='11'") == 3
  expect svg.count("class='body defense' r='11'") == 1
  ball = svg.lines().first_where(line => line.contains("class='ball'")) else panic("it's drawn")
  expect ball.starts_with("<g transform='translate(352,220)'>")
  expect ball.contains("values='352,220;352,220;352,22;352,22'")
  dev = svg.lines().first_where(line => line.contains(">Dev<")) else panic("it's drawn")
  expect dev.starts_with("<g transform='translate(880,550)'>")
}

test "a coach's text can't become markup" {
  svg = drawn("title <script>\u{1}&\nplayer <b> at 1,1 speed 5\npass Ana to <b>")
  expect not svg.contains("<script>") and not svg.contains("<b>") and not svg.contains("\u{1}")
  expect svg.contains("&lt;b&gt;")
}

// The line of the SVG that draws the first pass with this rating.
fn marks_for(svg: Str, rating: Str) -> Text {
  svg.lines().first_where(line => line.starts_with("<g class='{rating}'>")) else panic("it's drawn")
}

test "only a risky pass is highlighted, with a cross where it can be cut out" {
  svg = drawn("defender Eli at 9,13.5 speed 4\npass Ana to Ben\npass Ben to Cal")
  risky = marks_for(svg, "risky")
  expect risky.contains("class='glow' points='0,220 352,220'") and risky.contains(">1 !<")
  expect risky.contains("<g transform='translate(198,220)'><path class='cross'")
  safe = marks_for(svg, "safe")
  expect safe.contains("class='pass' points='352,220 352,22'") and safe.contains(">2<")
  expect not safe.contains("glow") and not safe.contains("cross")
}

test "an unreachable pass is drawn as far as it would roll, and what it prevents isn't drawn" {
  svg = drawn("run Ben to 40,10\npass Ana to Ben\nrun Cal to 1,1 when Ben receives")
  marks = marks_for(svg, "unreachable")
  expect marks.contains("class='pass' points='0,220 550,220'") and marks.contains(">1 ?<")
  expect marks.contains("class='gap' points='550,220 792,220'")
  expect svg.contains("class='run' points='352,220 880,220'")
  expect not svg.contains("22,22'")
}

test "a run or a pass that goes nowhere can be drawn" {
  svg = drawn("player Eli at 0,10 speed 5\nrun Ana to 0,10\npass Ana to Eli")
  expect not svg.contains("NaN") and marks_for(svg, "safe").contains(">1<")
}

test "a defender's ghost sprints until the ball is in reach" {
  // The loop lasts 4.3 s. Eli sets off at 0.25 s, and has covered 3.5 m with their reach at 1 s.
  svg = drawn("defender Eli at 9,13.5 speed 4\npass Ana to Ben")
  expect svg.contains("values='11;11;77;77' keyTimes='0;0.244186047;0.418604651;1' dur='4300ms'")
  expect svg.contains("values='198,297;198,297;198,297;198,231;198,231'")
  expect not drawn("pass Ana to Ben").contains("class='ghost'")
}

test "the ghost of an unreachable pass rolls until it stops, and the ball stays behind" {
  svg = drawn("player Eli at 30,10 speed 5\npass Ana to Eli")
  ghost = svg.lines().first_where(line => line.contains("class='ghost'")) else panic("it's drawn")
  expect ghost.contains("values='0,220;0,220;550,220;550,220'") and ghost.contains("dur='7300ms'")
  ball = svg.lines().first_where(line => line.contains("class='ball'")) else panic("it's drawn")
  expect ball.contains("values='0,220;0,220;0,220'")
}

test "the picture says what the report says" {
  svg = drawn("run Ben to 40,10\npass Ana to Ben\npass Ben to Cal")
  expect svg.contains(">pass 1 (Ana to Ben): UNREACHABLE<")
  expect svg.contains("11.0 m short of Ben. Ana keeps the ball.")
  expect svg.contains(">Not played: pass 2 (Ben to Cal).<")
}
