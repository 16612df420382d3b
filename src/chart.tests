import ./fixtures { team }
import ./notation
import ./timeline { resolve }

test "the bars show who runs, who has the ball and when it travels" {
  play = notation.parse(team + "kick 10\npass Ana to Ben wait 1\nrun Cal to 21,1 when Ben receives")

  // That's 100 pixels to the second, from x = 90.
  chart = draw(Stage { pixels_per_meter: 1.0, end: 4000 }, play, resolve(play), 490.0)
  bars = chart.text().lines().filter(line => line.starts_with("<rect"))
  expect bars == [
    "<rect class='running attack' x='390' y='70' width='100' height='14' rx='3'/>",
    "<rect class='holding' x='90' y='30' width='100' height='6' rx='3'/>",
    "<rect class='holding' x='390' y='52' width='100' height='6' rx='3'/>",
    "<rect class='solid safe' x='190' y='3' width='200' height='16' rx='3'/>",
  ]
  expect chart.text().contains("values='0,0;0,0;400,0;400,0'")
}

test "a play of any length has a readable number of ticks" (end: u32) {
  count = ticks(Axis { width: 880.0, end: Int(end) + second }, 0.0).size / 2
  expect 2 <= count <= 16
}
