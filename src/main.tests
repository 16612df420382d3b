// Runs the real main on a simulated machine, to test its input, its exit codes and its saving.
// The tests in plays/ use these helpers to run whole plays, with a file for each subject.
import server/scenarios { CommandResult, run_command }
import ./fixtures { ana_and_ben, team }

const simple = ana_and_ben + "pass Ana to Ben\n"

const simple_report = """
  pass 1 (Ana to Ben): safe
    Kicked at 0.00 s from 5.0,10.0, and received at 1.42 s at 20.0,10.0.

  """

pub fn with_tool(scene: fn()) {
  scenarios.run(main, autostart: false, files: [("in", simple)], scene)
}

// The play exits with this code, and what it says on standard error includes `words`.
pub fn expect_report(play: Str, exit_code: Int, words: Str) {
  with_tool(() => {
    result = run_command("- -o out.svg", input: play)
    expect result.exit_code == exit_code and result.stdout == "" and result.stderr.contains(words)
  })
}

test "a play comes from a file or from standard input" with scenarios {
  with_tool(() => {
    printed = run_command("in")
    expect printed.exit_code == 0 and printed.stderr == simple_report
    expect printed.stdout.starts_with("<svg ") and printed.stdout.ends_with("</svg>\n")
    expect run_command("-", input: simple) == printed
  })
}

test "a missing file or operand exits with 2" with scenarios {
  with_tool(() => {
    expect run_command("x")
      == CommandResult { exit_code: 2, stderr: "passes: \"x\": no such file or folder\n" }
    expect run_command("").exit_code == 2
    expect run_command("--help").stdout.contains("usage")
  })
}

test "a mistake in the play exits with 1" with scenarios {
  with_tool(() => {
    expect run_command("-", input: team + "pass Ana to Bo")
      == CommandResult { exit_code: 1, stderr: "passes: line 5: no player is called Bo\n" }

    scenarios.write_file("latin", [u8(0xe9)])
    expect run_command("latin")
      == CommandResult { exit_code: 1, stderr: "passes: the play isn't UTF-8 text\n" }
  })
}

test "cues that wait on each other exit with 1" with scenarios {
  play = team + "run Ben to 1,1 when Ben receives\npass Ana to Ben when Ben starts"
  stderr = """
    passes: these cues wait on each other:
      line 5: Ben's run waits for pass 1 (Ana to Ben) to be received
      line 6: pass 1 (Ana to Ben) waits for Ben's run to start

    """
  with_tool(() => {
    expect run_command("-", input: play) == CommandResult { exit_code: 1, stderr }
  })
}

test "-o saves what would be printed" with scenarios {
  with_tool(() => {
    expect run_command("in -o out.svg") == CommandResult { stderr: simple_report }
    expect scenarios.read_file("out.svg") == run_command("in").stdout
  })
}

test "the play isn't overwritten, and a bad play leaves the last picture alone" with scenarios {
  with_tool(() => {
    expect run_command("in -o ./in")
      == CommandResult { exit_code: 2, stderr: "passes: the SVG would overwrite the play\n" }
    expect run_command("- -o in", input: "nonsense").exit_code == 1
    expect scenarios.read_file("in") == simple
  })
}

test "a play that comes on standard input isn't overwritten either" with scenarios {
  with_tool(() => {
    expect run_command("- -o in", input: simple)
      == CommandResult { exit_code: 2, stderr: "passes: the SVG would overwrite the play\n" }
    expect scenarios.read_file("in") == simple
  })
}

test "-o doesn't replace another play" with scenarios {
  with_tool(() => {
    scenarios.write_file("a.play", simple)
    scenarios.write_file("b.play", simple.replace("Ana to Ben", "Ben to Ana"))
    name = each("a.play", "./a.play")
    stderr = "passes: {name} isn't a picture, so it wasn't replaced\n"
    expect run_command("-o {name} b.play") == CommandResult { exit_code: 2, stderr }
    expect scenarios.read_file("a.play") == simple
  })
}

test "-o replaces an old picture" with scenarios {
  with_tool(() => {
    scenarios.write_file("old.svg", "<svg xmlns='http://www.w3.org/2000/svg'></svg>\n")
    expect run_command("- -o old.svg", input: simple) == CommandResult { stderr: simple_report }
    expect scenarios.read_file("old.svg") == run_command("-", input: simple).stdout
  })
}

// Files are made of these, so that many of them are plays, pictures or nearly pictures.
const file_pieces: List<Text> = ["<svg", "<sv", "g", "<SVG", "<?xml", " ", "\n", "\u{feff}", simple]

test "-o replaces a file just when it's empty or begins with <svg" (picks: List<u8>, tail: List<u8>)
    with scenarios {
  start = picks.first_items(3).map(pick => file_pieces[Int(pick) % file_pieces.size]).join("")
  held = concat([start, tail])
  with_tool(() => {
    scenarios.write_file("my file", held)
    result = run_command("in -o 'my file'")
    if held.is_empty() or held.starts_with("<svg") {
      expect result == CommandResult { stderr: simple_report }
      expect scenarios.read_file("my file") == run_command("in").stdout
    } else {
      stderr = "passes: my file isn't a picture, so it wasn't replaced\n"
      expect result == CommandResult { exit_code: 2, stderr }
      expect scenarios.read_file_bytes("my file") == held
    }
  })
}

test "a circle of cues is reported after a copy of the play is refused, but before any other file"
    with scenarios {
  play = ana_and_ben + "run Ben to 25,10 when Ben receives\npass Ana to Ben when Ben arrives\n"
  circle = """
    these cues wait on each other:
      line 3: Ben's run waits for pass 1 (Ana to Ben) to be received
      line 4: pass 1 (Ana to Ben) waits for Ben's run to end
    """
  with_tool(() => {
    scenarios.write_file("a.play", play)
    scenarios.write_file("copy.play", play)
    scenarios.write_file("notes.txt", "Bring the bibs.\n")
    expect run_command("a.play -o copy.play")
      == CommandResult { exit_code: 2, stderr: "passes: the SVG would overwrite the play\n" }
    expect run_command("a.play -o notes.txt")
      == CommandResult { exit_code: 1, stderr: "passes: {circle}\n" }
    expect scenarios.read_file("copy.play") == play
    expect scenarios.read_file("notes.txt") == "Bring the bibs.\n"
  })
}

test "a picture that can't be saved exits with 3" with scenarios {
  with_tool(() => {
    result = run_command("{each("in", "-")} -o nowhere/out.svg", input: simple)
    expect result.exit_code == 3 and result.stdout == ""
    expect result.stderr.contains("the SVG wasn't written")
  })
}
