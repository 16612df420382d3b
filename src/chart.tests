import ./fixtures { team }
import ./notation
import ./timeline { resolve }

test "the bars show who runs, who has the ball and when it travels" {
  play = notation.parse(team + "kick 10\npass Ana to Ben wait 1\nrun Cal to 21,1 when Ben receives")

  // That's 100 pixels to the second, from x = 90.
  chart = draw(Stage { pixels_per_meter: 1.0, end: 4000 }, play, resolve(play), 490.0)
  bars = chart.text().lines().filter(line => line.starts_with("<rect"))
  expect bars == [
    "<rect class='running attack' x='390' y='70' width='100' height='14' rx='3'/>",
    "<rect class='holding' x='90' y='30' width='100' height='6' rx='3'/>",
    "<rect class='holding' x='390' y='52' width='100' height='6' rx='3'/>",
    "<rect class='solid safe' x='190' y='3' width='200' height='16' rx='3'/>",
  ]
  expect chart.text().contains("values='0,0;0,0;400,0;400,0'")
}

test "marks and presses have bars of their own, which say who's marked where there's room" {
  play = notation.parse(
    team + """
      kick 10
      pass Ana to Ben wait 2
      defender Eli at 8,10 speed 4
      mark Eli on Ben gap 20
      mark Eli on Cal gap 20 wait 1
      mark Eli on Ana gap 20 wait 0.4
      run Eli to 8,16 wait 0.1
      press Eli
      mark Eli on Ben wait 9
      """
  )
  chart = draw(Stage { pixels_per_meter: 1.0, end: 4000 }, play, resolve(play), 490.0)
  expect chart.text().lines().filter(line => line.contains("y='114'") or line.contains("'label'"))
    == [
      "<rect class='chasing mark' x='90' y='114' width='100' height='14' rx='3'/>",
      "<text class='label' x='94' y='125'>marks Ben</text>",
      "<rect class='chasing mark' x='190' y='114' width='40' height='14' rx='3'/>",
      "<text class='label' x='194' y='125'>Cal</text>",
      "<rect class='chasing mark' x='230' y='114' width='10' height='14' rx='3'/>",
      "<rect class='running defense' x='240' y='114' width='150' height='14' rx='3'/>",
      "<rect class='chasing press' x='390' y='114' width='100' height='14' rx='3'/>",
      "<text class='label' x='394' y='125'>presses</text>",
    ]
}

test "a play of any length has a readable number of ticks" (end: u32) {
  count = ticks(Axis { width: 880.0, end: Int(end) + second }, 0.0).size / 2
  expect 2 <= count <= 16
}
