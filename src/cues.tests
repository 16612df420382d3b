import ./fixtures { Step, generated_play, needs_of, team }
import ./notation

fn explanation(lines: Str) -> Text {
  play = notation.parse(team + lines) catch e { panic("{e.message}") }
  _ = checked_waits(play) catch e { return e.explain(play) }
  "none"
}

test "a circle is named, without what's only stuck behind it" {
  expect explanation("""
    run Ben to 20,10 when Ben receives
    pass Ana to Ben when Ben arrives
    run Cal to 1,1 when Ana passes
    """)
    == """
      these cues wait on each other:
        line 5: Ben's run waits for pass 1 (Ana to Ben) to be received
        line 6: pass 1 (Ana to Ben) waits for Ben's run to end
      """
}

test "every circle is named, even one through a player's own runs or a cue on itself" {
  expect explanation("""
    run Cal to 1,1 when Cal starts 2nd
    run Cal to 2,2
    pass Ana to Ben when Ana passes
    """)
    == """
      these cues wait on each other:
        line 5: Cal's run waits for Cal's 2nd run to start
        line 6: Cal's 2nd run waits for Cal's run to end
      these cues wait on each other:
        line 7: pass 1 (Ana to Ben) waits for pass 1 (Ana to Ben) to be kicked
      """
}

test "the line after a mark waits only for it to start, and a circle says so" {
  expect explanation("mark Dev on Ben when Dev starts\nrun Dev to 30,20\npass Ana to Ben") == """
    these cues wait on each other:
      line 5: Dev's mark on Ben waits for Dev's run to start
      line 6: Dev's run waits for Dev's mark on Ben to start
    """
}

test "a receiver can set off on the kick of their own pass" {
  expect explanation("run Ben to 20,10 when Ana passes\npass Ana to Ben") == "none"
}

fn all_needs_of(play: Play, event: Event) -> Set<Event> {
  var found = Set<Event>(), pending = needs_of(play, event)
  while pending.pop() is some(next) {
    if found.add(next) { pending.append(needs_of(play, next)) }
  }

  found
}

test "just the actions that wait for themselves are blamed" (
  starts: [(u8, u8); 5],
  steps: List<Step>,
) {
  play = generated_play(starts, steps.first_items(10), may_look_ahead: true)
  var stuck = Set<Int>()
  for action in 0..play.actions.size {
    start = Event { action, phase: :start }
    if all_needs_of(play, start).has(start) { _ = stuck.add(action) }
  }

  var blamed = Set<Int>()
  _ = checked_waits(play) catch e {
    expect not stuck.is_empty()
    for circle in e.circles {
      for wait in circle { _ = blamed.add(wait.action) }
    }
  }

  expect blamed == stuck
}

test "events follow their needs" (starts: [(u8, u8); 5], steps: List<Step>) {
  play = generated_play(starts, steps.first_items(10), may_look_ahead: false)
  order = in_order(play, waits_of(play))
  expect order.size == 2 * play.actions.size and Set.of(order).size == order.size
  for at, event in order {
    expect needs_of(play, event).all(need => order[..at].has(need))
  }
}

test "groups that are too wide, too narrow or out of order blame nobody" {
  // The first two runs wait on each other, and so do the last two. The third links those circles.
  play = notation.parse(
    team + """
      run Ana to 1,1 when Ben starts and Cal starts
      run Ben to 1,1 when Ana starts
      run Cal to 1,1 when Dev starts
      run Dev to 1,1 when Ana passes
      pass Ana to Ben when Dev starts
      """
  )
  waits = all_waits(play, waits_of(play))
  circles = circles_by(play, waits, [2, 2, 1, 0, 0]) else panic("these are the right groups")
  expect circles.map(circle => circle.map(wait => wait.action)) == [[0, 1], [3, 4]]
  wrong = each([0, 0, 0, 0, 0], [1, 1, 1, 0, 0], [1, 1, 0, 0, 0], [3, 2, 1, 0, 0], [0, 0, 1, 2, 2])
  expect circles_by(play, waits, wrong) is none
}
