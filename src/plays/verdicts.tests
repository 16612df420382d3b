// Whole plays with safe, risky and unreachable passes, run through the command.
import server/scenarios
import ../fixtures { ana_and_ben }
import ../main { expect_report }

test "a play's lines can be in any order, and its names in any case" with scenarios {
  play = """
    pass Ana to Ben
    pass Ben to Ana
    pass Ana to Ben
    run cal to 14.5,19.5 when BEN receives 2nd
    pass Ben to Cal when Cal arrives
    player Ana at 5,10 speed 5
    player Ben at 14.5,10 speed 6
    player Cal at 14.5,24.5 speed 5
    defender Dev at 24.55,19.5 speed 4
    kick 10
    slowing 1
    reaction 0.5
    reach 1
    """
  words = """
    pass 4 (Ben to Cal): safe
      Kicked at 4.00 s from 14.5,10.0, and received at 5.00 s at 14.5,19.5.
      Dev comes nearest, and is 7.1 m short.
    """
  expect_report(play, 0, words)
}

test "those who can cut a pass out are named soonest first" with scenarios {
  play = ana_and_ben + """
    defender Dev at 19,14.3 speed 4
    defender Eli at 16,13.5 speed 4
    pass Ana to Ben
    """
  words = """
      Eli can cut it out at 1.00 s at 16.0,10.0.
      Dev can cut it out at 1.22 s at 18.2,10.0.
      A kick of 13.5 m/s would be safe.
    """
  expect_report(play, 0, words)
}

test "a dribble through a defender isn't flagged" with scenarios {
  play = ana_and_ben + """
    defender Dev at 10,10 speed 4
    run Ana to 16,10
    pass Ana to Ben when Ana arrives
    """
  words = """
    pass 1 (Ana to Ben): safe
      Kicked at 2.20 s from 16.0,10.0, and received at 2.54 s at 20.0,10.0.
      Dev comes nearest, and is 5.5 m short.
    """
  expect_report(play, 0, words)
}

test "an unreachable pass says how near it came, if the receiver then runs on" with scenarios {
  play = """
    pitch 105 by 68
    player Ana at 50,34 speed 5
    player Ben at 59,28 speed 6
    run Ben to 100,28
    pass Ana to Ben
    """
  words = """
    the ball would stop after 36.0 m, 9.4 m short of Ben.
      At its nearest, it's 0.7 m short.
      Ana keeps the ball.
      A kick of 12.5 m/s would be safe.
    """
  expect_report(play, 0, words)
}

test "an unreachable pass's nearest miss counts the moment of the kick" with scenarios {
  play = """
    player Ana at 5,10 speed 5
    player Ben at 8,10 speed 6
    run Ben to 40,10
    pass Ana to Ben kick 4
    """
  words = """
    the ball would stop after 4.0 m, 11.0 m short of Ben.
      At its nearest, it's 3.0 m short.
      Ana keeps the ball.
      A kick of 9.5 m/s would be safe.
    """
  expect_report(play, 0, words)
}
