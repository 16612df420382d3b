import ./cues
import ./fixtures { team }
import ./notation

test "actions come in order of time, and only once all that they wait for has a time" {
  play = notation.parse(
    team + """
      run Dev to 1,1 wait 5
      run Cal to 1,1 when Ana passes and Ben receives wait 0.5
      pass Ana to Ben wait 1
      run Ben to 1,1 when Ana passes wait 6
      """
  )
  var schedule = Schedule(play, cues.checked_waits(play))
  expect schedule.start_next(play) == Due { time: 1000, action: 2 }
  expect schedule.next_time() == 5000

  schedule.finish(play, 2, 3000)
  expect schedule.start_next(play) == Due { time: 3500, action: 1 }
  expect schedule.start_next(play) == Due { time: 5000, action: 0 }
  expect schedule.start_next(play) == Due { time: 7000, action: 3 }
  expect schedule.start_next(play) is none
}
