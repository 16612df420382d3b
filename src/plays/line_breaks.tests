// Whole plays with each kind of line break, run through the command.
import server/scenarios { run_command }
import ../fixtures { ana_and_ben, seeded_play, written }
import ../main { expect_report, with_tool }

test "a comment that ends in a lone CR doesn't hide a defender" with scenarios {
  play = ana_and_ben + """
    # them\rdefender Dev at 12,10 speed 4
    pass Ana to Ben
    """
  words = """
    pass 1 (Ana to Ben): RISKY
      Kicked at 0.00 s from 5.0,10.0, and received at 1.42 s at 20.0,10.0.
      Dev can cut it out at 0.48 s at 10.6,10.0.
    """
  expect_report(play, 0, words)
}

test "each kind of line break counts in line numbers, and CR LF counts once" with scenarios {
  play = "title Wall pass\u{2028}player Ana at 5,10 speed 5\r\nplayer Ben at 20,10 speed 6 # wide"
    + "\u{b}# one\u{c}# two\u{85}pass Ana to Ben\r\r\n# three\u{2029}pass Ben to Cal\n"
  expect_report(play, 1, "line 9: no player is called Cal")
}

const line_breaks: List<Text> = [
  "\n",
  "\r\n",
  "\r",
  "\u{b}",
  "\u{c}",
  "\u{85}",
  "\u{2028}",
  "\u{2029}",
]

// A play's lines, with a title, comments and blank lines that could each swallow the next.
fn commented_lines(seed: u8) -> List<Text> {
  var lines: List<Text> = ["title One – two"]
  for at, line in written(seeded_play(seed, [:chases])).lines() {
    lines.push(if at % 2 == 0 { "{line} # Å…" } else { line })
    if at % 3 == 0 { lines.push("# them") }
    if at % 5 == 0 { lines.push(" ") }
  }

  lines
}

test "a play gives the same report and picture whichever line breaks it has" (
  seed: u8,
  picks: [u8; 7],
  has_mistake: Bool,
) with scenarios {
  var lines = commented_lines(seed), pasted = ""
  if has_mistake { lines.push("run Nobody to 1,1") }
  for at, line in lines {
    pasted.add(line + line_breaks[picks[at % picks.size] % line_breaks.size])
  }

  with_tool(() => {
    plain = run_command("-", input: lines.join("\n"))
    expect plain.exit_code == Int(has_mistake)
    expect run_command("-", input: pasted) == plain
  })
}
