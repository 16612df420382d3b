import ./fixtures { team }
import ./notation
import ./timeline { resolve }

fn drawn(lines: Str) -> Text {
  play = notation.parse("{team}kick 10\n{lines}")
  draw(play, resolve(play))
}

test "each player and the ball start in their places" {
  // The pitch is 22 pixels to the meter.
  svg = drawn("pass Ben to Cal")
  expect svg.count("class='body attack'") == 3 and svg.count("class='body defense'") == 1
  ball = svg.lines().first_where(line => line.contains("class='ball'")) else panic("it's drawn")
  expect ball.starts_with("<g transform='translate(352,220)'>")
  expect ball.contains("values='352,220;352,220;352,22;352,22'")
  dev = svg.lines().first_where(line => line.contains(">Dev<")) else panic("it's drawn")
  expect dev.starts_with("<g transform='translate(880,550)'>")
}

test "a coach's text can't become markup" {
  svg = drawn("title <script>\u{1}&\nplayer <b> at 1,1 speed 5\npass Ana to <b>")
  expect not svg.contains("<script>") and not svg.contains("<b>") and not svg.contains("\u{1}")
  expect svg.contains("&lt;b&gt;")
}
