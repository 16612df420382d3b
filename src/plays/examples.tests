// The plays in examples/, run through the command.
import server/scenarios { run_command }
import ../main { with_tool }
import ../notation
import ../picture
import ../timeline

const overlap: Str = embed "../../examples/overlap.play"
const too_early: Str = embed "../../examples/too-early.play"
const decoy: Str = embed "../../examples/decoy.play"
const on_three: Str = embed "../../examples/on-three.play"
const stuck: Str = embed "../../examples/stuck.play"

fn headlines(play: Str) -> List<Text> {
  result = run_command("-", input: play)
  result.stderr.lines().filter(line => not line.starts_with(" ")).map(line => Text(line))
}

test "each example shows what README.md says it does" with scenarios {
  with_tool(() => {
    expect headlines(overlap) == [
      "pass 1 (Ana to Ben): safe",
      "pass 2 (Ben to Ana): safe",
      "pass 3 (Ana to Mia): safe",
      "pass 4 (Mia to Cal): RISKY",
    ]
    expect headlines(too_early) == [
      "pass 1 (Gus to Ana): safe",
      "pass 2 (Ana to Ben): UNREACHABLE",
      "Cal's run: not played",
      "pass 3 (Ben to Cal): not played",
    ]
    expect headlines(decoy) == ["pass 1 (Ana to Cal): safe"]
    expect run_command("-", input: decoy.replace("run Ben", "# run Ben")).stderr
      .contains("Dev can cut it out")
    expect headlines(on_three) == ["pass 1 (Ana to Cal): safe"]
    expect run_command("-", input: on_three).stderr.contains("Kicked at 3.00 s")
    expect headlines(stuck) == ["passes: these cues wait on each other:"]
  })
}

test "a play with a word changed is drawn or refused, without a panic" (place: u16, source: u16) {
  var words = overlap.replace("\n", " \n ").split(' ').map(word => Text(word))
  words[Int(place) % words.size] = words[Int(source) % words.size]
  play = notation.parse(words.join(" ")) catch _ { return }
  resolved = timeline.resolve(play) catch _ { return }
  expect picture.draw(play, resolved).ends_with("</svg>\n")
}
