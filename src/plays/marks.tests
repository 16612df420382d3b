// Whole plays with marks and presses, run through the command.
import server/scenarios
import ../fixtures { ana_and_ben }
import ../main { expect_report }

test "a marked receiver is risky to pass to" with scenarios {
  play = ana_and_ben + """
    defender Dev at 30,10 speed 4
    mark Dev on Ben
    pass Ana to Ben wait 3
    """
  words = """
    pass 1 (Ana to Ben): RISKY
      Kicked at 3.00 s from 5.0,10.0, and received at 4.42 s at 20.0,10.0.
      Dev is 1.5 m from Ben as it arrives.
      Dev can cut it out
    """
  expect_report(play, 0, words)
}

test "a receiver can run away from a slower marker" with scenarios {
  play = """
    player Ana at 10,20 speed 5
    player Ben at 14,8 speed 6
    defender Dev at 13,8 speed 4
    mark Dev on Ben
    run Ben to 38,8
    pass Ana to Ben kick 16 wait 1
    """
  words = """
    pass 1 (Ana to Ben): safe
      Kicked at 1.00 s from 10.0,20.0, and received at 2.59 s at 29.6,8.0.
      Dev is 7.8 m from Ben as it arrives.
      Dev comes nearest, and is 4.1 m short.
    """
  expect_report(play, 0, words)
}

test "a presser goes for each receiver in turn" with scenarios {
  play = ana_and_ben + """
    defender Dev at 5,22 speed 4
    press Dev gap 2
    pass Ana to Ben wait 3
    pass Ben to Ana wait 2
    """
  words = """
    pass 2 (Ben to Ana): RISKY
      Kicked at 6.42 s from 20.0,10.0, and received at 7.84 s at 5.0,10.0.
      Dev is 8.5 m from Ana as it arrives.
      Dev can cut it out at 6.56 s at 18.3,10.0.
    """
  expect_report(play, 0, words)
}

test "a run starts from where a mark left the defender" with scenarios {
  play = ana_and_ben + """
    defender Dev at 36,10 speed 4
    mark Dev on Ben speed 3
    run Dev to 37,10 wait 2.05
    pass Ana to Ben when Dev arrives
    """
  words = """
    Kicked at 3.84 s from 5.0,10.0, and received at 5.26 s at 20.0,10.0.
      Dev comes nearest, and is 11.9 m short.
    """
  expect_report(play, 0, words)
}

test "defenders are given in the order listed, if they're on the receiver in time" with scenarios {
  play = ana_and_ben + """
    defender Eli at 20,24 speed 4
    defender Dev at 36,10 speed 4
    defender Fay at 5,22 speed 4
    mark Dev on Ben gap 8
    press Dev when Ben receives
    press Eli gap 0 speed 2 when Ana passes
    mark Fay on Ben when Ben receives
    pass Ana to Ben wait 1
    """
  words = """
    received at 2.42 s at 20.0,10.0.
      Eli is 11.4 m from Ben as it arrives.
      Dev is 8.0 m from Ben as it arrives.
      Dev comes nearest, and is 5.9 m short.
    """
  expect_report(play, 0, words)
}

test "a mark that the next line ends at once is reported, and the verdict stays" with scenarios {
  play = ana_and_ben + """
    defender Dev at 12,22 speed 6
    mark Dev on Ben
    run Dev to 12,24
    pass Ana to Ben wait 3
    """
  words = """
    pass 1 (Ana to Ben): safe
      Kicked at 3.00 s from 5.0,10.0, and received at 4.42 s at 20.0,10.0.
      Dev comes nearest, and is 8.7 m short.
    Dev's mark on Ben: TAKES NO TIME
      Line 5 ends it as it starts. Give that line a later cue or a wait.
    """
  expect_report(play, 0, words)
}

test "a press that a cue ends at once comes between late runs and what's not played"
    with scenarios {
  play = ana_and_ben + """
    defender Dev at 36,22 speed 4
    defender Eli at 36,2 speed 4
    press Eli wait 1
    mark Dev on Ana
    mark Dev on Ben wait 0.001
    mark Eli on Ben when Ana passes
    run Ben to 32,10 in 1
    pass Ana to Ben kick 6 wait 1
    run Ana to 9,10 when Ben receives
    """
  words = """
    so it takes 2 s and not 1 s.
    Eli's press: TAKES NO TIME
      Line 8 ends it as it starts. Give that line a later cue or a wait.
    Ana's run: not played
    """
  expect_report(play, 0, words)
}

test "marks and presses that an unreachable pass prevents are named" with scenarios {
  play = ana_and_ben + """
    defender Dev at 30,10 speed 4
    mark Dev on Ana when Ben receives
    press Dev wait 1
    pass Ana to Ben kick 6
    """
  words = """
    A kick of 8.5 m/s would be safe.
    Dev's mark on Ana: not played
    Dev's press: not played
    """
  expect_report(play, 0, words)
}

test "a circle of cues names a mark" with scenarios {
  play = ana_and_ben + """
    defender Dev at 30,10 speed 4
    mark Dev on Ben when Dev starts
    run Dev to 30,20
    pass Ana to Ben
    """
  words = """
    line 4: Dev's mark on Ben waits for Dev's run to start
      line 5: Dev's run waits for Dev's mark on Ben to start
    """
  expect_report(play, 1, words)
}

test "a marker can't beat their own speed" with scenarios {
  play = ana_and_ben + """
    defender Dev at 30,10 speed 4
    mark Dev on Ben speed 4.5
    pass Ana to Ben
    """
  expect_report(play, 1, "line 4: Dev can't run faster than 4 m/s")
}
