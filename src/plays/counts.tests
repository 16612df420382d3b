// Whole plays whose runs have counts, run through the command.
import server/scenarios
import ../fixtures { ana_and_ben }
import ../main { expect_report }

test "a pass is aimed at a runner who has a count" with scenarios {
  play = """
    player Ana at 10,20 speed 5
    player Ben at 14,8 speed 6
    run Ben to 26,8 in 4
    pass Ana to Ben wait 1
    """
  words = """
    pass 1 (Ana to Ben): safe
      Kicked at 1.00 s from 10.0,20.0, and received at 2.63 s at 21.9,8.0.
    """
  expect_report(play, 0, words)
}

test "each leg takes its share of a count" with scenarios {
  play = """
    player Ana at 5,5 speed 5
    player Ben at 23,8 speed 6
    run Ana to 11,5 then 11,17 in 6
    pass Ana to Ben wait 3
    pass Ben to Ana when Ana arrives
    """
  words = """
    Kicked at 3.00 s from 11.0,8.0, and received at 4.10 s at 23.0,8.0.
    pass 2 (Ben to Ana): safe
      Kicked at 6.00 s from 23.0,8.0, and received at 7.42 s at 11.0,17.0.
    """
  expect_report(play, 0, words)
}

test "a count begins after its cue and its wait" with scenarios {
  play = """
    player Ana at 5,10 speed 5
    player Ben at 16,10 speed 6
    pass Ana to Ben
    run Ana to 13,16 in 2.5 when Ben receives wait 0.5
    pass Ben to Ana when Ana arrives
    """
  words = """
    pass 2 (Ben to Ana): safe
      Kicked at 4.00 s from 16.0,10.0, and received at 4.59 s at 13.0,16.0.
    """
  expect_report(play, 0, words)
}

test "a run with a count starts from where a mark left the defender" with scenarios {
  play = ana_and_ben + """
    defender Dev at 20,24 speed 4
    mark Dev on Ben
    run Dev to 12,13 in 5 wait 1.25
    pass Ana to Ben when Dev starts wait 3
    """
  words = """
    pass 1 (Ana to Ben): safe
      Kicked at 4.25 s from 5.0,10.0, and received at 5.67 s at 20.0,10.0.
      Dev comes nearest, and is 1.7 m short.
    """
  expect_report(play, 0, words)
}

test "a player stands for a count that goes nowhere, and can go as slowly as one asks"
    with scenarios {
  play = """
    player Ana at 5,10 speed 5
    player Ben at 16,10 speed 6
    run Ana to 5,10 in 2
    run Ana to 5,11 in 20
    pass Ana to Ben when Ana starts 2nd wait 10
    """
  words = """
    pass 1 (Ana to Ben): safe
      Kicked at 12.00 s from 5.0,10.5, and received at 13.00 s at 16.0,10.0.
    """
  expect_report(play, 0, words)
}

test "two players with the same count arrive together" with scenarios {
  play = """
    player Ana at 5,10 speed 5
    player Ben at 14,4 speed 6
    player Cal at 20,22 speed 4
    run Ben to 29,4 in 3
    run Cal to 26,14 in 3
    pass Ana to Cal kick 16 when Ben arrives and Cal arrives
    """
  words = """
    pass 1 (Ana to Cal): safe
      Kicked at 3.00 s from 5.0,10.0, and received at 4.47 s at 26.0,14.0.
    """
  expect_report(play, 0, words)
}

test "a run is only late if it ends more than 0.01 s after its count is up" with scenarios {
  play = ana_and_ben + """
    player Cal at 5,20 speed 5
    player Mia at 5,2 speed 5
    run Ben to 30,10 then 30,18 in 3
    run Cal to 15,20 in 1.99
    run Mia to 15,2 in 1.989
    pass Ana to Ben kick 15 when Ben arrives
    """
  words = """
    received at 5.02 s at 30.0,18.0.
    Mia's run: LATE
      Mia can't run faster than 5 m/s, so it takes 2 s and not 1.989 s.
    """
  expect_report(play, 0, words)
}

test "a run is late by when it really ends, however many legs it has" with scenarios {
  stops = List.filled_by(30, leg => "{6 + leg},5").join(" then ")
  play = """
    player Ana at 5,10 speed 5
    player Ben at 5,5 speed 3
    run Ben to {stops} in 10
    pass Ana to Ben
    """
  words = """
    Ben's run: LATE
      Ben can't run faster than 3 m/s, so it takes 10.02 s and not 10 s.
    """
  expect_report(play, 0, words)
}

test "a run can't have both a count and a speed" with scenarios {
  play = """
    player Ana at 5,10 speed 5
    player Ben at 16,10 speed 6
    pass Ana to Ben
    run Ana to 13,16 speed 2 in 5
    """
  expect_report(play, 1, "line 4")
}

test "a count can't be over 600 seconds" with scenarios {
  play = """
    player Ana at 5,10 speed 5
    player Ben at 16,10 speed 6
    run Ben to 20,10 in 600.001
    pass Ana to Ben
    """
  expect_report(play, 1, "line 3")
}
