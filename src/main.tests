// These tests run the real main on a simulated machine.
import server/scenarios { CommandResult, run_command }
import ./fixtures { chasing_sketch, team, written }

const simple = "player Ana at 0,0 speed 5\nplayer Ben at 11,0 speed 5\npass Ana to Ben\n"

const simple_report = """
  pass 1 (Ana to Ben): safe
    Kicked at 0.00 s from 0.0,0.0, and received at 1.00 s at 11.0,0.0.

  """

fn with_tool(scene: fn()) {
  scenarios.run(main, autostart: false, files: [("in", simple)], scene)
}

test "a play comes from a file or from standard input" with scenarios {
  with_tool(() => {
    printed = run_command("in")
    expect printed.exit_code == 0 and printed.stderr == simple_report
    expect printed.stdout.starts_with("<svg ") and printed.stdout.ends_with("</svg>\n")
    expect run_command("-", input: simple) == printed
  })
}

test "-o saves what would be printed" with scenarios {
  with_tool(() => {
    expect run_command("in -o out.svg") == CommandResult { stderr: simple_report }
    expect scenarios.read_file("out.svg") == run_command("in").stdout
  })
}

test "the play isn't overwritten, and a bad play leaves the last picture alone" with scenarios {
  with_tool(() => {
    expect run_command("in -o ./in")
      == CommandResult { exit_code: 2, stderr: "passes: the SVG would overwrite the play\n" }
    expect run_command("- -o in", input: "nonsense").exit_code == 1
    expect scenarios.read_file("in") == simple
  })
}

test "a play that comes on standard input isn't overwritten either" with scenarios {
  with_tool(() => {
    expect run_command("- -o in", input: simple)
      == CommandResult { exit_code: 2, stderr: "passes: the SVG would overwrite the play\n" }
    expect scenarios.read_file("in") == simple
  })
}

const a_play = "player Ana at 5,10 speed 5\nplayer Ben at 20,10 speed 6\npass Ana to Ben\n"

test "-o doesn't replace another play" with scenarios {
  with_tool(() => {
    scenarios.write_file("a.play", a_play)
    scenarios.write_file("b.play", a_play.replace("Ana to Ben", "Ben to Ana"))
    name = each("a.play", "./a.play")
    stderr = "passes: {name} isn't a picture, so it wasn't replaced\n"
    expect run_command("-o {name} b.play") == CommandResult { exit_code: 2, stderr }
    expect scenarios.read_file("a.play") == a_play
  })
}

test "-o replaces an old picture" with scenarios {
  with_tool(() => {
    scenarios.write_file("old.svg", "<svg xmlns='http://www.w3.org/2000/svg'></svg>\n")
    stderr = """
      pass 1 (Ana to Ben): safe
        Kicked at 0.00 s from 5.0,10.0, and received at 1.42 s at 20.0,10.0.

      """
    expect run_command("- -o old.svg", input: a_play) == CommandResult { stderr }
    expect scenarios.read_file("old.svg") == run_command("-", input: a_play).stdout
  })
}

// Files are made of these, so that many of them are plays, pictures or nearly pictures.
const file_pieces: List<Text> = ["<svg", "<sv", "g", "<SVG", "<?xml", " ", "\n", "\u{feff}", a_play]

test "-o replaces a file just when it's empty or begins with <svg" (picks: List<u8>, tail: List<u8>)
    with scenarios {
  start = picks.first_items(3).map(pick => file_pieces[Int(pick) % file_pieces.size]).join("")
  held = concat([start, tail])
  with_tool(() => {
    scenarios.write_file("my file", held)
    result = run_command("in -o 'my file'")
    if held.is_empty() or held.starts_with("<svg") {
      expect result == CommandResult { stderr: simple_report }
      expect scenarios.read_file("my file") == run_command("in").stdout
    } else {
      stderr = "passes: my file isn't a picture, so it wasn't replaced\n"
      expect result == CommandResult { exit_code: 2, stderr }
      expect scenarios.read_file_bytes("my file") == held
    }
  })
}

test "a picture that can't be saved exits with 3" with scenarios {
  with_tool(() => { expect run_command("in -o nowhere/out.svg").exit_code == 3 })
}

test "a mistake in the play exits with 1" with scenarios {
  with_tool(() => {
    expect run_command("-", input: team + "pass Ana to Bo")
      == CommandResult { exit_code: 1, stderr: "passes: line 5: no player is called Bo\n" }

    scenarios.write_file("latin", [u8(0xe9)])
    expect run_command("latin")
      == CommandResult { exit_code: 1, stderr: "passes: the play isn't UTF-8 text\n" }
  })
}

test "cues that wait on each other exit with 1" with scenarios {
  play = team + "run Ben to 1,1 when Ben receives\npass Ana to Ben when Ben starts"
  stderr = """
    passes: these cues wait on each other:
      line 5: Ben's run waits for pass 1 (Ana to Ben) to be received
      line 6: pass 1 (Ana to Ben) waits for Ben's run to start

    """
  with_tool(() => {
    expect run_command("-", input: play) == CommandResult { exit_code: 1, stderr }
  })
}

test "a missing file or operand exits with 2" with scenarios {
  with_tool(() => {
    expect run_command("x")
      == CommandResult { exit_code: 2, stderr: "passes: \"x\": no such file or folder\n" }
    expect run_command("").exit_code == 2
    expect run_command("--help").stdout.contains("usage")
  })
}

const overlap: Str = embed "../examples/overlap.play"
const too_early: Str = embed "../examples/too-early.play"
const decoy: Str = embed "../examples/decoy.play"
const on_three: Str = embed "../examples/on-three.play"
const stuck: Str = embed "../examples/stuck.play"

fn headlines(play: Str) -> List<Text> {
  result = run_command("-", input: play)
  result.stderr.lines().filter(line => not line.starts_with(" ")).map(line => Text(line))
}

test "each example shows what README.md says it does" with scenarios {
  with_tool(() => {
    expect headlines(overlap) == [
      "pass 1 (Ana to Ben): safe",
      "pass 2 (Ben to Ana): safe",
      "pass 3 (Ana to Mia): safe",
      "pass 4 (Mia to Cal): RISKY",
    ]
    expect headlines(too_early) == [
      "pass 1 (Gus to Ana): safe",
      "pass 2 (Ana to Ben): UNREACHABLE",
      "Cal's run: not played",
      "pass 3 (Ben to Cal): not played",
    ]
    expect headlines(decoy) == ["pass 1 (Ana to Cal): safe"]
    expect run_command("-", input: decoy.replace("run Ben", "# run Ben")).stderr
      .contains("Dev can cut it out")
    expect headlines(on_three) == ["pass 1 (Ana to Cal): safe"]
    expect run_command("-", input: on_three).stderr.contains("Kicked at 3.00 s")
    expect headlines(stuck) == ["passes: these cues wait on each other:"]
  })
}

test "a play with a word changed is drawn or refused, without a panic" (place: u16, source: u16) {
  var words = overlap.replace("\n", " \n ").split(' ').map(word => Text(word))
  words[Int(place) % words.size] = words[Int(source) % words.size]
  play = notation.parse(words.join(" ")) catch _ { return }
  resolved = timeline.resolve(play) catch _ { return }
  expect picture.draw(play, resolved).ends_with("</svg>\n")
}

test "a play with every number at one of its limits is drawn" {
  set_time_limit(120s)
  (side, speed) = (each(5, 200), each("0.1", "15"))
  play = notation.parse("""
    pitch {side} by {side}
    kick {each(1, 50)}
    slowing {each("0.1", "20")}
    reaction {each(0, 5)}
    reach {each(0, 5)}
    player Ana at 0,0 speed {speed}
    player Ben at {side},{side} speed {speed}
    defender Dev at 0,{side} speed {speed}
    run Ben to 0,{side} then {side},0
    run Dev to {side},0 when Ben receives wait 600
    defender Eli at {side},0 speed {speed}
    mark Eli on Ben gap 0
    press Eli gap 20 wait 600
    pass Ana to Ben
    pass Ben to Ana when Ben arrives wait 600
    """)
  svg = picture.draw(play, timeline.resolve(play))
  expect not svg.contains("NaN") and not svg.contains("Infinity")
}

fn expect_report(play: Str, exit_code: Int, words: Str) {
  with_tool(() => {
    result = run_command("- -o out.svg", input: play)
    expect result.exit_code == exit_code and result.stdout == "" and result.stderr.contains(words)
  })
}

test "a marked receiver is risky to pass to" with scenarios {
  play = """
    player Ana at 5,10 speed 5
    player Ben at 20,10 speed 6
    defender Dev at 30,10 speed 4
    mark Dev on Ben
    pass Ana to Ben wait 3
    """
  words = """
    pass 1 (Ana to Ben): RISKY
      Kicked at 3.00 s from 5.0,10.0, and received at 4.42 s at 20.0,10.0.
      Dev is 1.5 m from Ben as it arrives.
      Dev can cut it out
    """
  expect_report(play, 0, words)
}

test "a receiver can run away from a slower marker" with scenarios {
  play = """
    player Ana at 10,20 speed 5
    player Ben at 14,8 speed 6
    defender Dev at 13,8 speed 4
    mark Dev on Ben
    run Ben to 38,8
    pass Ana to Ben kick 16 wait 1
    """
  words = """
    pass 1 (Ana to Ben): safe
      Kicked at 1.00 s from 10.0,20.0, and received at 2.59 s at 29.6,8.0.
      Dev is 7.8 m from Ben as it arrives.
      Dev comes nearest, and is 4.1 m short.
    """
  expect_report(play, 0, words)
}

test "a presser goes for each receiver in turn" with scenarios {
  play = """
    player Ana at 5,10 speed 5
    player Ben at 20,10 speed 6
    defender Dev at 5,22 speed 4
    press Dev gap 2
    pass Ana to Ben wait 3
    pass Ben to Ana wait 2
    """
  words = """
    pass 2 (Ben to Ana): RISKY
      Kicked at 6.42 s from 20.0,10.0, and received at 7.84 s at 5.0,10.0.
      Dev is 8.5 m from Ana as it arrives.
      Dev can cut it out at 6.56 s at 18.3,10.0.
    """
  expect_report(play, 0, words)
}

test "a run starts from where a mark left the defender" with scenarios {
  play = """
    player Ana at 5,10 speed 5
    player Ben at 20,10 speed 6
    defender Dev at 36,10 speed 4
    mark Dev on Ben speed 3
    run Dev to 37,10 wait 2.05
    pass Ana to Ben when Dev arrives
    """
  words = """
    Kicked at 3.84 s from 5.0,10.0, and received at 5.26 s at 20.0,10.0.
      Dev comes nearest, and is 11.9 m short.
    """
  expect_report(play, 0, words)
}

test "defenders are given in the order listed, if they're on the receiver in time" with scenarios {
  play = """
    player Ana at 5,10 speed 5
    player Ben at 20,10 speed 6
    defender Eli at 20,24 speed 4
    defender Dev at 36,10 speed 4
    defender Fay at 5,22 speed 4
    mark Dev on Ben gap 8
    press Dev when Ben receives
    press Eli gap 0 speed 2 when Ana passes
    mark Fay on Ben when Ben receives
    pass Ana to Ben wait 1
    """
  words = """
    received at 2.42 s at 20.0,10.0.
      Eli is 11.4 m from Ben as it arrives.
      Dev is 8.0 m from Ben as it arrives.
      Dev comes nearest, and is 5.9 m short.
    """
  expect_report(play, 0, words)
}

test "a circle of cues names a mark" with scenarios {
  play = """
    player Ana at 5,10 speed 5
    player Ben at 20,10 speed 6
    defender Dev at 30,10 speed 4
    mark Dev on Ben when Dev starts
    run Dev to 30,20
    pass Ana to Ben
    """
  words = """
    line 4: Dev's mark on Ben waits for Dev's run to start
      line 5: Dev's run waits for Dev's mark on Ben to start
    """
  expect_report(play, 1, words)
}

test "marks and presses that an unreachable pass prevents are named" with scenarios {
  play = """
    player Ana at 5,10 speed 5
    player Ben at 20,10 speed 6
    defender Dev at 30,10 speed 4
    mark Dev on Ana when Ben receives
    press Dev wait 1
    pass Ana to Ben kick 6
    """
  words = """
    A kick of 8.5 m/s would be safe.
    Dev's mark on Ana: not played
    Dev's press: not played
    """
  expect_report(play, 0, words)
}

test "a marker can't beat their own speed" with scenarios {
  play = """
    player Ana at 5,10 speed 5
    player Ben at 20,10 speed 6
    defender Dev at 30,10 speed 4
    mark Dev on Ben speed 4.5
    pass Ana to Ben
    """
  expect_report(play, 1, "line 4: Dev can't run faster than 4 m/s")
}

test "a pass is aimed at a runner who has a count" with scenarios {
  play = """
    player Ana at 10,20 speed 5
    player Ben at 14,8 speed 6
    run Ben to 26,8 in 4
    pass Ana to Ben wait 1
    """
  words = """
    pass 1 (Ana to Ben): safe
      Kicked at 1.00 s from 10.0,20.0, and received at 2.63 s at 21.9,8.0.
    """
  expect_report(play, 0, words)
}

test "each leg takes its share of a count" with scenarios {
  play = """
    player Ana at 5,5 speed 5
    player Ben at 23,8 speed 6
    run Ana to 11,5 then 11,17 in 6
    pass Ana to Ben wait 3
    pass Ben to Ana when Ana arrives
    """
  words = """
    Kicked at 3.00 s from 11.0,8.0, and received at 4.10 s at 23.0,8.0.
    pass 2 (Ben to Ana): safe
      Kicked at 6.00 s from 23.0,8.0, and received at 7.42 s at 11.0,17.0.
    """
  expect_report(play, 0, words)
}

test "a count begins after its cue and its wait" with scenarios {
  play = """
    player Ana at 5,10 speed 5
    player Ben at 16,10 speed 6
    pass Ana to Ben
    run Ana to 13,16 in 2.5 when Ben receives wait 0.5
    pass Ben to Ana when Ana arrives
    """
  words = """
    pass 2 (Ben to Ana): safe
      Kicked at 4.00 s from 16.0,10.0, and received at 4.59 s at 13.0,16.0.
    """
  expect_report(play, 0, words)
}

test "a run with a count starts from where a mark left the defender" with scenarios {
  play = """
    player Ana at 5,10 speed 5
    player Ben at 20,10 speed 6
    defender Dev at 20,24 speed 4
    mark Dev on Ben
    run Dev to 12,13 in 5 wait 1.25
    pass Ana to Ben when Dev starts wait 3
    """
  words = """
    pass 1 (Ana to Ben): safe
      Kicked at 4.25 s from 5.0,10.0, and received at 5.67 s at 20.0,10.0.
      Dev comes nearest, and is 1.7 m short.
    """
  expect_report(play, 0, words)
}

test "a player stands for a count that goes nowhere, and can go as slowly as one asks"
    with scenarios {
  play = """
    player Ana at 5,10 speed 5
    player Ben at 16,10 speed 6
    run Ana to 5,10 in 2
    run Ana to 5,11 in 20
    pass Ana to Ben when Ana starts 2nd wait 10
    """
  words = """
    pass 1 (Ana to Ben): safe
      Kicked at 12.00 s from 5.0,10.5, and received at 13.00 s at 16.0,10.0.
    """
  expect_report(play, 0, words)
}

test "two players with the same count arrive together" with scenarios {
  play = """
    player Ana at 5,10 speed 5
    player Ben at 14,4 speed 6
    player Cal at 20,22 speed 4
    run Ben to 29,4 in 3
    run Cal to 26,14 in 3
    pass Ana to Cal kick 16 when Ben arrives and Cal arrives
    """
  words = """
    pass 1 (Ana to Cal): safe
      Kicked at 3.00 s from 5.0,10.0, and received at 4.47 s at 26.0,14.0.
    """
  expect_report(play, 0, words)
}

test "a run can't have both a count and a speed" with scenarios {
  play = """
    player Ana at 5,10 speed 5
    player Ben at 16,10 speed 6
    pass Ana to Ben
    run Ana to 13,16 speed 2 in 5
    """
  expect_report(play, 1, "line 4")
}

test "a count can't be over 600 seconds" with scenarios {
  play = """
    player Ana at 5,10 speed 5
    player Ben at 16,10 speed 6
    run Ben to 20,10 in 600.001
    pass Ana to Ben
    """
  expect_report(play, 1, "line 3")
}

test "a comment that ends in a lone CR doesn't hide a defender" with scenarios {
  play = """
    player Ana at 5,10 speed 5
    player Ben at 20,10 speed 6
    # them\rdefender Dev at 12,10 speed 4
    pass Ana to Ben
    """
  words = """
    pass 1 (Ana to Ben): RISKY
      Kicked at 0.00 s from 5.0,10.0, and received at 1.42 s at 20.0,10.0.
      Dev can cut it out at 0.48 s at 10.6,10.0.
    """
  expect_report(play, 0, words)
}

test "each kind of line break counts in line numbers, and CR LF counts once" with scenarios {
  play = "title Wall pass\u{2028}player Ana at 5,10 speed 5\r\nplayer Ben at 20,10 speed 6 # wide"
    + "\u{b}# one\u{c}# two\u{85}pass Ana to Ben\r\r\n# three\u{2029}pass Ben to Cal\n"
  expect_report(play, 1, "line 9: no player is called Cal")
}

const line_breaks: List<Text> = [
  "\n",
  "\r\n",
  "\r",
  "\u{b}",
  "\u{c}",
  "\u{85}",
  "\u{2028}",
  "\u{2029}",
]

// A play's lines, with a title, comments and blank lines that could each swallow the next.
fn commented_lines(seed: u8) -> List<Text> {
  var lines: List<Text> = ["title One – two"]
  for at, line in written(chasing_sketch(seed).intended()).lines() {
    lines.push(if at % 2 == 0 { "{line} # Å…" } else { line })
    if at % 3 == 0 { lines.push("# them") }
    if at % 5 == 0 { lines.push(" ") }
  }

  lines
}

test "a play gives the same report and picture whichever line breaks it has" (
  seed: u8,
  picks: [u8; 7],
  has_mistake: Bool,
) with scenarios {
  var lines = commented_lines(seed), pasted = ""
  if has_mistake { lines.push("run Nobody to 1,1") }
  for at, line in lines {
    pasted.add(line + line_breaks[picks[at % picks.size] % line_breaks.size])
  }

  with_tool(() => {
    plain = run_command("-", input: lines.join("\n"))
    expect plain.exit_code == Int(has_mistake)
    expect run_command("-", input: pasted) == plain
  })
}

test "a mark that the next line ends at once is reported, and the verdict stays" with scenarios {
  play = """
    player Ana at 5,10 speed 5
    player Ben at 20,10 speed 6
    defender Dev at 12,22 speed 6
    mark Dev on Ben
    run Dev to 12,24
    pass Ana to Ben wait 3
    """
  words = """
    pass 1 (Ana to Ben): safe
      Kicked at 3.00 s from 5.0,10.0, and received at 4.42 s at 20.0,10.0.
      Dev comes nearest, and is 8.7 m short.
    Dev's mark on Ben: TAKES NO TIME
      Line 5 ends it as it starts. Give that line a later cue or a wait.
    """
  expect_report(play, 0, words)
}

test "a press that a cue ends at once comes between late runs and what's not played"
    with scenarios {
  play = """
    player Ana at 5,10 speed 5
    player Ben at 20,10 speed 6
    defender Dev at 36,22 speed 4
    defender Eli at 36,2 speed 4
    press Eli wait 1
    mark Dev on Ana
    mark Dev on Ben wait 0.001
    mark Eli on Ben when Ana passes
    run Ben to 32,10 in 1
    pass Ana to Ben kick 6 wait 1
    run Ana to 9,10 when Ben receives
    """
  words = """
    so it takes 2 s and not 1 s.
    Eli's press: TAKES NO TIME
      Line 8 ends it as it starts. Give that line a later cue or a wait.
    Ana's run: not played
    """
  expect_report(play, 0, words)
}

test "a run is only late if it ends more than 0.01 s after its count is up" with scenarios {
  play = """
    player Ana at 5,10 speed 5
    player Ben at 20,10 speed 6
    player Cal at 5,20 speed 5
    player Mia at 5,2 speed 5
    run Ben to 30,10 then 30,18 in 3
    run Cal to 15,20 in 1.99
    run Mia to 15,2 in 1.989
    pass Ana to Ben kick 15 when Ben arrives
    """
  words = """
    received at 5.02 s at 30.0,18.0.
    Mia's run: LATE
      Mia can't run faster than 5 m/s, so it takes 2 s and not 1.989 s.
    """
  expect_report(play, 0, words)
}

test "an unreachable pass says how near it came, if the receiver then runs on" with scenarios {
  play = """
    pitch 105 by 68
    player Ana at 50,34 speed 5
    player Ben at 59,28 speed 6
    run Ben to 100,28
    pass Ana to Ben
    """
  words = """
    the ball would stop after 36.0 m, 9.4 m short of Ben.
      At its nearest, it's 0.7 m short.
      Ana keeps the ball.
      A kick of 12.5 m/s would be safe.
    """
  expect_report(play, 0, words)
}
