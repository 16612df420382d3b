// The plays in examples/, run through the command.
import server/scenarios { run_command }
import ../main { with_tool }
import ../notation
import ../picture
import ../timeline

const readme: Str = embed "../../README.md"
const wall_pass: Str = embed "../../examples/wall-pass.play"
const overlap: Str = embed "../../examples/overlap.play"
const too_early: Str = embed "../../examples/too-early.play"
const decoy: Str = embed "../../examples/decoy.play"
const on_three: Str = embed "../../examples/on-three.play"
const stuck: Str = embed "../../examples/stuck.play"

fn headlines(play: Str) -> List<Text> {
  result = run_command("-", input: play)
  result.stderr.lines().filter(line => not line.starts_with(" ")).map(line => Text(line))
}

// README.md has just these lines as a block of their own.
fn is_shown(text: Str) -> Bool {
  block = text.lines().map(line => if line.is_empty() { Text(line) } else { "    {line}" })
  readme.contains("\n\n{block.join("\n")}\n\n")
}

test "README.md's first play runs as it's shown, and its advice works" with scenarios {
  args = "examples/wall-pass.play -o wall-pass.svg"
  expect is_shown(wall_pass) and is_shown("stet build\ntmp/main {args}")
  with_tool(() => {
    scenarios.write_file("examples/wall-pass.play", wall_pass)
    result = run_command(args)
    expect result.exit_code == 0 and result.stdout == "" and is_shown(result.stderr)
    expect headlines(wall_pass.replace("wait 0.3", "kick 17 wait 0.3"))
      == ["pass 1 (Ana to Ben): safe", "pass 2 (Ben to Ana): safe"]
  })
}

test "each example shows what README.md says it does" with scenarios {
  with_tool(() => {
    expect headlines(overlap) == [
      "pass 1 (Ana to Ben): safe",
      "pass 2 (Ben to Ana): safe",
      "pass 3 (Ana to Mia): safe",
      "pass 4 (Mia to Cal): RISKY",
    ]
    expect headlines(too_early) == [
      "pass 1 (Gus to Ana): safe",
      "pass 2 (Ana to Ben): UNREACHABLE",
      "Cal's run: not played",
      "pass 3 (Ben to Cal): not played",
    ]
    expect headlines(decoy) == ["pass 1 (Ana to Cal): safe"]
    expect run_command("-", input: decoy.replace("run Ben", "# run Ben")).stderr
      .contains("Dev can cut it out")
    expect headlines(on_three) == ["pass 1 (Ana to Cal): safe"]
    expect run_command("-", input: on_three).stderr.contains("Kicked at 3.00 s")
    expect headlines(stuck) == ["passes: these cues wait on each other:"]
  })
}

test "a play with a word changed is drawn or refused, without a panic" (place: u16, source: u16) {
  var words = overlap.replace("\n", " \n ").split(' ').map(word => Text(word))
  words[Int(place) % words.size] = words[Int(source) % words.size]
  play = notation.parse(words.join(" ")) catch _ { return }
  resolved = timeline.resolve(play) catch _ { return }
  expect picture.draw(play, resolved).ends_with("</svg>\n")
}
