import ./fixtures { team }
import ./notation
import ./timeline { resolve }

fn summary_of(lines: Str) -> Text {
  play = notation.parse("{team}kick 10\n{lines}")
  summary(play, resolve(play))
}

test "a safe pass says how near the defense came" {
  // Dev is 28.3 m from Ben, and covers 0.5 + 3 × 1.75 of them.
  expect summary_of("pass Ana to Ben") == """
    pass 1 (Ana to Ben): safe
      Kicked at 0.00 s from 0.0,10.0, and received at 2.00 s at 16.0,10.0.
      Dev comes nearest, and is 22.6 m short.
    """
}

test "a risky pass says who can cut it out, and where" {
  // After a second the ball is at 9,10, and Eli has covered 0.5 + 4 × 0.75 m.
  expect summary_of("defender Eli at 9,13.5 speed 4\npass Ana to Ben") == """
    pass 1 (Ana to Ben): RISKY
      Kicked at 0.00 s from 0.0,10.0, and received at 2.00 s at 16.0,10.0.
      Eli can cut it out at 1.00 s at 9.0,10.0.
      A kick of 11 m/s would be safe.
    """
}

test "an unreachable pass says how short it falls, and what it prevents" {
  // A kick of 12 just catches Ben, since 12 t - t² = 16 + 4 t when t is 4.
  expect summary_of("""
    run Ben to 40,10
    pass Ana to Ben
    run Cal to 1,1 when Ben receives
    pass Ben to Cal
    """)
    == """
      pass 1 (Ana to Ben): UNREACHABLE
        Kicked at 0.00 s, the ball would stop after 25.0 m, 11.0 m short of Ben.
        At its nearest, it's 7.0 m short.
        Ana keeps the ball.
        A kick of 12 m/s would be safe.
      Cal's run: not played
      pass 2 (Ben to Cal): not played
      """
}

test "the nearest miss is left out if it reads the same, even though it's less" {
  expect summary_of("{each("", "run Ben to 16.05,10 wait 2.95")}\npass Ana to Ben kick 5.995")
    .contains("after 9.0 m, 7.1 m short of Ben.\n  Ana keeps the ball.")
}

test "a receiver who outruns the ball is nearest at the kick, and never 0.0 m from it" {
  (x, nearest) = each((0, "0.1"), (3, "3.0"))
  expect summary_of("player Eli at {x},10 speed 5\nrun Eli to 40,10\npass Ana to Eli kick 4")
    .contains("\n  At its nearest, it's {nearest} m short.\n")
}

test "a run whose count is too short says how long it takes, unless it isn't played" {
  expect summary_of("""
    run Cal to 26,1 in 2
    run Cal to 16,1 in 1.989
    run Dev to 30,25 in 1
    pass Ana to Ben kick 6
    run Ben to 0,0 in 1 when Ben receives
    """)
    .ends_with("""
      would be safe.
      Cal's 2nd run: LATE
        Cal can't run faster than 5 m/s, so it takes 2 s and not 1.989 s.
      Dev's run: LATE
        Dev can't run faster than 3 m/s, so it takes 3.334 s and not 1 s.
      Ben's run: not played
      """)
}

test "a run that's on time, even at top speed, adds nothing to the report" {
  expect summary_of(
    "run Cal to 26,1 in {each("1.99", "1.999", "2", "2.001", "600")}\npass Ana to Ben"
  ) == summary_of("pass Ana to Ben")
}

fn escort_lines(lines: Str) -> List<Text> {
  summary_of(lines)
    .lines()
    .filter(line => line.ends_with("arrives."))
    .map(line => Text(line.trim()))
}

test "a defender is named if they mark the receiver or press in the flight's last millisecond" {
  // The pass arrives at 2 s.
  eli = "defender Eli at 16,13 speed 4\npass Ana to Ben\n"
  named: List<Text> = ["Eli is 3.0 m from Ben as it arrives."]
  chase = each("mark Eli on Ben gap 20", "press Eli gap 20")
  expect escort_lines("{eli}{chase} wait 1.999") == named
  expect escort_lines("{eli}{chase} wait 2") == []
  expect escort_lines("{eli}{chase}\nrun Eli to 1,1 wait 2") == named
  expect escort_lines("{eli}{chase}\nrun Eli to 1,1 wait 1.999") == []
  expect escort_lines("{eli}{chase}\n{chase} wait {each("0", "1.999", "2")}") == named
}

test "nobody is named for marking someone else, or for a pass that doesn't arrive" {
  expect escort_lines("mark Dev on {each("Ana", "Cal")}\npass Ana to Ben") == []
  expect escort_lines("press Dev\npass Ana to Ben kick 5") == []
}

expect [0, 1_449_999, 1_450_000].map(length => nearest_tenth(length)) == ["0.0", "1.4", "1.5"]
expect shortfall(1) == "0.1 m short"
