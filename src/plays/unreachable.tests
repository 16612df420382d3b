// Whole plays whose pass falls short, run through the command.
import server/scenarios
import ../main { expect_report }

test "an unreachable pass says how near it came, if the receiver then runs on" with scenarios {
  play = """
    pitch 105 by 68
    player Ana at 50,34 speed 5
    player Ben at 59,28 speed 6
    run Ben to 100,28
    pass Ana to Ben
    """
  words = """
    the ball would stop after 36.0 m, 9.4 m short of Ben.
      At its nearest, it's 0.7 m short.
      Ana keeps the ball.
      A kick of 12.5 m/s would be safe.
    """
  expect_report(play, 0, words)
}
