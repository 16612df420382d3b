// These tests run the real main on a simulated machine.
import server/scenarios { CommandResult, run_command }
import ./fixtures { team }

const simple = "player Ana at 0,0 speed 5\nplayer Ben at 11,0 speed 5\npass Ana to Ben\n"

const simple_report = """
  pass 1 (Ana to Ben): safe
    Kicked at 0.00 s from 0.0,0.0, and received at 1.00 s at 11.0,0.0.

  """

fn with_tool(scene: fn()) {
  scenarios.run(main, autostart: false, files: [("in", simple)], scene)
}

test "a play comes from a file or from standard input" with scenarios {
  with_tool(() => {
    printed = run_command("in")
    expect printed.exit_code == 0 and printed.stderr == simple_report
    expect printed.stdout.starts_with("<svg ") and printed.stdout.ends_with("</svg>\n")
    expect run_command("-", input: simple) == printed
  })
}

test "-o saves what would be printed" with scenarios {
  with_tool(() => {
    expect run_command("in -o out.svg") == CommandResult { stderr: simple_report }
    expect scenarios.read_file("out.svg") == run_command("in").stdout
  })
}

test "the play isn't overwritten, and a bad play leaves the last picture alone" with scenarios {
  with_tool(() => {
    expect run_command("in -o ./in")
      == CommandResult { exit_code: 2, stderr: "passes: the SVG would overwrite the play\n" }
    expect run_command("- -o in", input: "nonsense").exit_code == 1
    expect scenarios.read_file("in") == simple
  })
}

test "a play that comes on standard input isn't overwritten either" with scenarios {
  with_tool(() => {
    expect run_command("- -o in", input: simple)
      == CommandResult { exit_code: 2, stderr: "passes: the SVG would overwrite the play\n" }
    expect scenarios.read_file("in") == simple
  })
}

test "a picture that can't be saved exits with 3" with scenarios {
  with_tool(() => { expect run_command("in -o nowhere/out.svg").exit_code == 3 })
}

test "a mistake in the play exits with 1" with scenarios {
  with_tool(() => {
    expect run_command("-", input: team + "pass Ana to Bo")
      == CommandResult { exit_code: 1, stderr: "passes: line 5: no player is called Bo\n" }

    scenarios.write_file("latin", [u8(0xe9)])
    expect run_command("latin")
      == CommandResult { exit_code: 1, stderr: "passes: the play isn't UTF-8 text\n" }
  })
}

test "cues that wait on each other exit with 1" with scenarios {
  play = team + "run Ben to 1,1 when Ben receives\npass Ana to Ben when Ben starts"
  stderr = """
    passes: these cues wait on each other:
      line 5: Ben's run waits for pass 1 (Ana to Ben) to be received
      line 6: pass 1 (Ana to Ben) waits for Ben's run to start

    """
  with_tool(() => {
    expect run_command("-", input: play) == CommandResult { exit_code: 1, stderr }
  })
}

test "a missing file or operand exits with 2" with scenarios {
  with_tool(() => {
    expect run_command("x")
      == CommandResult { exit_code: 2, stderr: "passes: \"x\": no such file or folder\n" }
    expect run_command("").exit_code == 2
    expect run_command("--help").stdout.contains("usage")
  })
}

const overlap: Str = embed "../examples/overlap.play"
const too_early: Str = embed "../examples/too-early.play"
const stuck: Str = embed "../examples/stuck.play"

fn headlines(play: Str) -> List<Text> {
  result = run_command("-", input: play)
  result.stderr.lines().filter(line => not line.starts_with(" ")).map(line => Text(line))
}

test "each example shows what README.md says it does" with scenarios {
  with_tool(() => {
    expect headlines(overlap) == [
      "pass 1 (Ana to Ben): safe",
      "pass 2 (Ben to Ana): safe",
      "pass 3 (Ana to Mia): safe",
      "pass 4 (Mia to Cal): RISKY",
    ]
    expect headlines(too_early) == [
      "pass 1 (Gus to Ana): safe",
      "pass 2 (Ana to Ben): UNREACHABLE",
      "Cal's run: not played",
      "pass 3 (Ben to Cal): not played",
    ]
    expect headlines(stuck) == ["passes: these cues wait on each other:"]
  })
}

test "a play with a word changed is drawn or refused, without a panic" (place: u16, source: u16) {
  var words = overlap.replace("\n", " \n ").split(' ').map(word => Text(word))
  words[Int(place) % words.size] = words[Int(source) % words.size]
  play = notation.parse(words.join(" ")) catch _ { return }
  resolved = timeline.resolve(play) catch _ { return }
  expect picture.draw(play, resolved).ends_with("</svg>\n")
}

test "a play with every number at one of its limits is drawn" {
  set_time_limit(120s)
  (side, speed) = (each(5, 200), each("0.1", "15"))
  play = notation.parse("""
    pitch {side} by {side}
    kick {each(1, 50)}
    slowing {each("0.1", "20")}
    reaction {each(0, 5)}
    reach {each(0, 5)}
    player Ana at 0,0 speed {speed}
    player Ben at {side},{side} speed {speed}
    defender Dev at 0,{side} speed {speed}
    run Ben to 0,{side} then {side},0
    run Dev to {side},0 when Ben receives wait 600
    pass Ana to Ben
    pass Ben to Ana when Ben arrives wait 600
    """)
  svg = picture.draw(play, timeline.resolve(play))
  expect not svg.contains("NaN") and not svg.contains("Infinity")
}
