import ./fixtures { spot }
import ./notation

// Judges a pass from Ana, at 0,10, to Ben. The ball can roll 25 meters.
fn verdict_for(others: Str) -> Verdict {
  play = notation.parse("player Ana at 0,10 speed 5\n{others}\npass Ana to Ben")
  tracks = play.players.map(player => Track(player.start, player.speed))
  judge(play, tracks, Kick { from: spot(0, 10), time: 0, speed: 10_000, slowing: 2000 }, 1)
}

const ben = "player Ben at 16,10 speed 5\n"

test "a teammate on the line is no threat" {
  expect verdict_for(ben + "player Cal at 8,10 speed 5") is :safe(_, none)
}

test "a safe pass names the defender who comes nearest" {
  verdict = verdict_for(ben + "defender Dev at 40,10 speed 4\ndefender Eli at 26,10 speed 4")
  expect verdict is :safe(_, some(nearest))
    and nearest.defender == 3
    and nearest.chance.miss == 2_500_000
}

test "a risky pass lists those who can get to it, soonest first" {
  verdict = verdict_for(
    ben + """
      defender Dev at 15,12 speed 4
      defender Eli at 40,10 speed 4
      defender Fay at 6,11 speed 4
      """
  )
  expect verdict is :risky(_, threats) and threats.map(threat => threat.defender) == [4, 2]
}

test "a pass that's too long is unreachable" {
  expect verdict_for("player Ben at 26,10 speed 5") is :unreachable(short)
    and short.receiver_at == spot(26, 10)
}
