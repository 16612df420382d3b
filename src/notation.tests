import ./fixtures { Sketch, spot, written }
import ./geometry { meter }
import ./threat { Defending }

const squad = """
  player Ana at 5,10 speed 5.5
  player Ben at 15,5 speed 5
  defender Dev at 10,12 speed 4

  """

// What's wrong with these lines, which start at line 4.
fn complaint(lines: Str) -> Text {
  _ = parse(squad + lines) catch e { return "{e.line else 0}: {e.message}" }
  "none"
}

test "players, runs and passes are read" {
  play = parse(squad + "run ana to 9,9 then 20,9 speed 3\nPASS Ana TO Ben kick 9 wait 0.4")
  expect play.settings == Settings {}
  expect play.players[2] == Player { name: "Dev", side: :defense, start: spot(10, 12), speed: 4000 }
  run = Run { number: 1, stops: [spot(9, 9), spot(20, 9)], pace: :speed(3000) }
  pass = Pass { number: 1, receiver: 1, kick: 9000 }
  expect play.actions == [
    Action { line: 4, player: 0, deed: :run(run) },
    Action { line: 5, player: 0, deed: :pass(pass), wait: 400 },
  ]
}

test "settings and players can come last, in a file from any editor" {
  settings = "title One, two\r\npitch 60 by 40\r\nkick 14\r\nslowing 1.5\r\nreaction 0\r\nreach 1"
  play = parse("\u{feff}pass Ana to Ben\r\nrun Ben to 60,40\r\n" + squad + settings)
  expect play.settings == Settings {
    title: "One, two",
    length: 60 * meter,
    width: 40 * meter,
    kick: 14_000,
    slowing: 1500,
    defending: Defending { reaction: 0, reach: meter },
  }

  expect play.actions[0].deed == :pass(Pass { number: 1, receiver: 1, kick: 14_000 })
  expect play.actions[1].deed == :run(Run { number: 1, stops: [spot(60, 40)], pace: :speed(5000) })
}

test "names can be in any script, with any punctuation inside" {
  for name in ["Zoë", "O'Neil", "Mary-Jo", "#9", "明", "to"] {
    play = parse(squad + "player {name} at 1,1 speed 5\npass Ana to {name}")
    expect play.players[3].name == name
  }
}

test "case matters for the Turkish dotted and dotless i, and not for the rest of the name" {
  (name, found, missed) = each(("İlkay", "İLKAY", "ilkay"), ("Yıldız", "YıLDıZ", "YILDIZ"))
  start = "player {name} at 1,1 speed 5\npass Ana to "
  expect complaint(start + found) == "none"
  expect complaint(start + missed) == "5: no player is called {missed}"
}

test "only the player with the ball can pass, and only to a teammate" {
  expect complaint("pass Ana to Ben\npass Ana to Ben")
    == "5: Ana can't pass, since Ben has the ball"
  expect complaint("pass Ana to Ana") == "4: Ana has to pass to somebody else"
  expect complaint(each("pass Ana to Dev", "pass Dev to Ana"))
    == "4: Dev is a defender, and can't pass or be passed to"
}

test "a run can't be faster than its player" {
  expect complaint("run Ana to 1,1 speed 5.5\npass Ana to Ben") == "none"
  expect complaint("run Ana to 1,1 speed 5.501") == "4: Ana can't run faster than 5.5 m/s"
}

test "a run can have a count in place of a speed" {
  play = parse(squad + "run Dev to 9,9 then 20,9 IN 2.125 when Ana passes wait 1\npass Ana to Ben")
  run = Run { number: 1, stops: [spot(9, 9), spot(20, 9)], pace: :count(2125) }
  cues: List<Event> = [Event { action: 1, phase: :start }]
  expect play.actions[0] == Action { line: 4, player: 2, deed: :run(run), cues, wait: 1000 }
}

test "a count is from 0.1 to 600 seconds" {
  expect complaint("run Ana to 1,1 in {each("0.1", "600")}\npass Ana to Ben") == "none"
  time = each("0", "0.099", "600.001", "-3")
  expect complaint("run Ana to 1,1 in {time}")
    == "4: expected a run's time from 0.1 to 600 s, but found \"{time}\""
  expect complaint("run Ana to 1,1 in 1.0001")
    == "4: expected a run's time, as a number with at most 3 decimal places, but found \"1.0001\""
}

test "a count is only for a run with no speed, and goes before its cues and wait" {
  expect complaint("run Ana to 1,1 {each("speed 2 in 5", "in 5 speed 2")}")
    == "4: a run can't have both \"in\" and \"speed\""
  line = each(
    "pass Ana to Ben",
    "mark Dev on Ben",
    "press Dev",
    "run Ana to 1,1 in 2",
    "run Ana to 1,1 wait 1",
    "run Ana to 1,1 when Ben receives",
  )
  expect complaint("{line} in 3") == "4: expected the end of the line, but found \"in\""
}

test "marks and presses are read, and cues and numbers count runs alone" {
  play = parse(
    squad + """
      MARK dev ON Ben
      press Dev gap 0 speed 3 when Ana passes wait 2
      run Dev to 1,1
      pass Ana to Ben when Dev starts
      """
  )
  expect play.actions[0].deed == :chase(Chase { target: :player(1), gap: 1_500_000, speed: 4000 })
  expect play.actions[1].deed == :chase(Chase { target: :ball, gap: 0, speed: 3000 })
  expect play.actions[1].cues == [Event { action: 3, phase: :start }]
  expect play.actions[1].wait == 2000
  expect play.actions[3].cues == [Event { action: 2, phase: :start }]
  expect [0, 1, 2].map(id => play.name_of(id)) == ["Dev's mark on Ben", "Dev's press", "Dev's run"]
  expect complaint("press Dev\npass Ana to Ben when Dev starts")
    == "5: \"Dev starts\" never happens in this play"
}

test "only a defender marks or presses, and only an attacker is marked" {
  expect complaint(each("mark Ana on Ben", "press Ana"))
    == "4: Ana is an attacker, and can't mark or press"
  expect complaint("mark Dev on Dev") == "4: Dev is a defender, and can't be marked"
  expect complaint("mark Dev Ben") == "4: expected \"on\", but found \"Ben\""
}

test "a mark or a press has limits on its gap and speed" {
  line = each("mark Dev on Ben", "press Dev")
  expect complaint("{line} gap 20 speed 4\npass Ana to Ben") == "none"
  expect complaint("{line} gap 20.001") == "4: expected a gap from 0 to 20 m, but found \"20.001\""
  expect complaint("{line} speed 4.5") == "4: Dev can't run faster than 4 m/s"
}

test "other mistakes name their line" {
  expect complaint("") == "0: a play needs a pass, such as \"pass Ana to Ben\""
  expect complaint("pass Ana to Bo") == "4: no player is called Bo"
  expect complaint("player ANA at 1,1 speed 5") == "4: two players are called ANA"
  expect complaint("player A\u{7}a at 1,1 speed 5") == "4: a name can't have control characters"
  expect complaint("run Ana to 40,25.5") == "4: 40,25.5 is off the pitch, which is 40 by 25"
  expect complaint("pitch 12 by 20") == "2: 15,5 is off the pitch, which is 12 by 20"
  expect complaint("kick 9\nkick 10") == "5: \"kick\" is given twice"
  expect complaint("title") == "4: expected a title, but the line ends"
  expect complaint("pass Ana Ben") == "4: expected \"to\", but found \"Ben\""
  expect complaint("shoot Ana").starts_with("4: expected player, defender, run, pass, title, ")
}

test "no play begins as a picture does, so -o can't take one for the other" (rest: Text) {
  expect parse("<svg{rest}\n{squad}pass Ana to Ben") fails Mistake { line: some(1), .. }
}

test "a cue can name any event, even one that's farther down" {
  play = parse(
    squad + """
      run Dev to 1,1 when Ana passes and Ben receives and ben STARTS and Ben arrives wait 1
      run Ben to 2,2
      pass Ana to Ben
      """
  )
  expect play.actions[0].wait == 1000
  expect play.actions[0].cues == [
    Event { action: 2, phase: :start },
    Event { action: 2, phase: :end },
    Event { action: 1, phase: :start },
    Event { action: 1, phase: :end },
  ]
}

const three_passes = "pass Ana to Ben\npass Ben to Ana\npass Ana to Ben\n"

test "a cue counts the times that its own player does the thing" {
  play = parse(squad + three_passes + "run Dev to 1,1 when Ben receives 2nd and Ben passes 1st")
  expect play.actions[3].cues
    == [Event { action: 2, phase: :end }, Event { action: 1, phase: :start }]
}

test "a cue has to name exactly one event" {
  start = three_passes + "run Dev to 1,1 when "
  expect complaint(start + "Ben receives")
    == "7: Ben receives 2 times, so say which, as in \"Ben receives 2nd\""
  expect complaint(start + "Ben receives 3rd") == "7: Ben receives only 2 times"
  expect complaint(start + "Ben receives 0th")
    == "7: expected the end of the line, but found \"0th\""
  expect complaint(start + "Ben arrives") == "7: \"Ben arrives\" never happens in this play"
  expect complaint(start + "Ben shouts")
    == "7: expected starts, arrives, passes or receives, but found \"shouts\""
}

test "a generated play reads back as it was meant" (sketch: Sketch) {
  play = sketch.intended()
  expect parse(written(play)) == play
}

test "a title can begin with a # or a comma" {
  expect parse(squad + "pass Ana to Ben\ntitle # 9 drops deep").settings.title == "# 9 drops deep"
  expect parse(squad + "pass Ana to Ben\ntitle,wide").settings.title == ",wide"
}

// Each of these means something on other lines.
const title_pieces: List<Text> = ["#", ",", " ", "\t", "\u{a0}", "title", "wait", "9", "é"]

test "a title is the rest of its line, whatever that holds" (picks: List<u8>, is_joined: Bool) {
  typed = picks.map(pick => title_pieces[Int(pick) % title_pieces.size]).join("")
  line = if is_joined and typed.starts_with(",") { "title{typed}" } else { "title {typed}" }
  title = unicode.trim(typed)
  if title.is_empty() {
    expect complaint(line) == "4: expected a title, but the line ends"
  } else {
    expect parse("{squad}{line}\npass Ana to Ben").settings.title == title
  }
}
