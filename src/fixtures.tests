// Helpers that several test files share.
import random
import ./ball { Slowing }
import ./geometry { Point, meter }
import ./notation
import ./pacing { Pace }
import ./play {
  Action, Chase, Deed, Event, Pass, Phase, Play, Player, Run, Settings, Target, ordinal,
}
import ./threat { Reaction }

// A point in whole meters.
pub fn spot(x: Int, y: Int) -> Point { Point { x: x * meter, y: y * meter } }

// Two attackers who stand 15 m apart, on lines 1 and 2.
pub const ana_and_ben = """
  player Ana at 5,10 speed 5
  player Ben at 20,10 speed 6

  """

// Three attackers and a defender, on lines 1 to 4.
pub const team = """
  player Ana at 0,10 speed 5
  player Ben at 16,10 speed 4
  player Cal at 16,1 speed 5
  defender Dev at 40,25 speed 3

  """

// The makings of a generated action. Each number is taken modulo its count of choices.
pub data Step {
  is_pass: Bool,
  player: u8,
  stops: [(u8, u8); 2],
  pace: u8,
  cues: [(u8, Phase)?; 2],
  wait: u8,
  chase: u8? = none,   // It chooses a target, and makes what would be a run a mark or a press.
  count: u16? = none,  // A run has this in place of a speed. It's often too short.
}

fn Step.is_chase(self) -> Bool { not @is_pass and @chase is not none }

fn spot_from(bytes: (u8, u8)) -> Point { spot(bytes.0 % 31, bytes.1 % 21) }

// Makes a play for three attackers and two defenders. Without `may_look_ahead`, cues only name
// earlier actions, so they can't wait on each other.
pub fn generated_play(starts: [(u8, u8); 5], steps: [Step], may_look_ahead: Bool) -> Play {
  var play = Play { settings: Settings {}, players: [], actions: [] }
  for id, start in starts {
    play.players.push(Player {
      name: "P{id}",
      side: if id < 3 { :attack } else { :defense },
      start: spot_from(start),
      speed: 3000 + 777 * id,
    })
  }

  var holder = 0, pass_count = 0, run_counts = [0; 5]
  for id, step in steps {
    choices = if may_look_ahead { steps.size } else { id }
    var cues = List<Event>()
    for cue in step.cues {
      if choices > 0 and cue is some((action, phase)) and not steps[action % choices].is_chase() {
        cues.push(Event { action: action % choices, phase })
      }
    }

    mover = if step.is_chase() { 3 + Int(step.player) % 2 } else { Int(step.player) % 5 }
    player = if step.is_pass { holder } else { mover }
    speed = play.players[player].speed - 7 * Int(step.pace)
    deed: Deed = if step.is_pass {
      holder = (holder + 1 + Int(step.player) % 2) % 3
      pass_count += 1
      :pass(Pass { receiver: holder, kick: 16_000 - 40 * Int(step.pace) })
    } else if step.chase is some(choice) {
      target: Target = if choice % 5 < 3 { :player(choice % 5) } else { :ball }
      :chase(Chase { target, gap: Int(step.stops[0].0) % 16 * meter / 4, speed })
    } else {
      run_counts[player] += 1
      stops = step.stops.map(stop => spot_from(stop))
      pace: Pace = if step.count is some(count) {
        :count(100 + count % 20_000)
      } else {
        :speed(speed)
      }

      :run(Run { stops, pace })
    }

    number = if step.is_pass {
      pass_count
    } else if step.is_chase() {
      0
    } else {
      run_counts[player]
    }

    play.actions.push(Action { line: id + 1, player, deed, number, cues, wait: 7 * Int(step.wait) })
  }

  play
}

type Millimeters = Int where 0 <= it <= 5000

// The makings of a whole play. A setting that's none keeps its default. `last` is always a pass, so
// its `is_pass` is free to choose whether cues may look ahead.
pub data Sketch {
  starts: [(u8, u8); 5],
  last: Step,
  steps: List<Step>,
  slowing: Slowing?,
  reaction: Reaction?,
  reach: Millimeters?,
}

// A sketch whose numbers are spread evenly, and whose cues don't look ahead.
pub fn seeded_sketch(seed: Int) -> Sketch {
  var rng = random.new(u64(seed))
  Sketch {
    starts: [pair(edit rng), pair(edit rng), pair(edit rng), pair(edit rng), pair(edit rng)],
    last: Step { ..seeded_step(edit rng), is_pass: false },
    steps: List.filled_by(rng.below(13), _ => seeded_step(edit rng)),
    slowing: 100 + rng.below(5000),
    reaction: rng.below(1500),
    reach: if rng.below(4) == 0 { 0 } else { rng.below(1500) },
  }
}

// The same, with marks and presses among its steps.
pub fn chasing_sketch(seed: Int) -> Sketch {
  var sketch = seeded_sketch(seed), rng = random.new(u64(seed + 1_000_000))
  for _ in 0..4 {
    step = Step { ..seeded_step(edit rng), is_pass: false, chase: byte(edit rng) }
    sketch.steps.insert(rng.below(sketch.steps.size + 1), step)
  }

  sketch
}

// The same again, with counts for most of its runs.
pub fn counting_sketch(seed: Int) -> Sketch {
  var sketch = chasing_sketch(seed), rng = random.new(u64(seed + 2_000_000))
  for edit step in sketch.steps {
    if rng.below(4) > 0 { step.count = u16(rng.below(20_000)) }
  }

  sketch
}

// The same again, with few waits, so that many lines start in the same millisecond.
pub fn hasty_sketch(seed: Int) -> Sketch {
  var sketch = counting_sketch(seed), rng = random.new(u64(seed + 3_000_000))
  for edit step in sketch.steps {
    if rng.below(4) > 0 { step.wait = 0 }
  }

  sketch
}

fn byte(edit rng: random.Rng) -> u8 { u8(rng.below(256)) }

fn pair(edit rng: random.Rng) -> (u8, u8) { (byte(edit rng), byte(edit rng)) }

fn seeded_step(edit rng: random.Rng) -> Step {
  Step {
    is_pass: rng.below(3) == 0,
    player: byte(edit rng),
    stops: [pair(edit rng), pair(edit rng)],
    pace: byte(edit rng),
    cues: [seeded_cue(edit rng), seeded_cue(edit rng)],
    wait: byte(edit rng),
  }
}

fn seeded_cue(edit rng: random.Rng) -> (u8, Phase)? {
  if rng.below(2) == 0 { none } else { (byte(edit rng), Phase.all[rng.below(2)]) }
}

// The play that's meant, which hasn't been through the notation.
pub fn Sketch.intended(self) -> Play {
  var all = copy @steps.first_items(12)
  all.push(Step { ..@last, is_pass: true })
  var play = generated_play(@starts, all, may_look_ahead: @last.is_pass)
  if @slowing is some(slowing) { play.settings.slowing = slowing }
  if @reaction is some(reaction) { play.settings.defending.reaction = reaction }
  if @reach is some(reach) { play.settings.defending.reach = reach * 1000 }
  play
}

// The play as the program gets it from a coach.
pub fn Sketch.play(self) -> Play {
  notation.parse(written(@intended())) catch e { panic("{e.message}") }
}

// Writes the actions first, so that each is on the line that it says.
pub fn written(play: Play) -> Text {
  var lines = play.actions.map(action => written_action(play, action))
  for player in play.players {
    kind = if player.side == :attack { "player" } else { "defender" }
    lines.push("{kind} {player.name} at {written_spot(player.start)} speed {decimal(player.speed)}")
  }

  lines.push("slowing {decimal(play.settings.slowing)}")
  lines.push("reaction {decimal(play.settings.defending.reaction)}")
  lines.push("reach {decimal(play.settings.defending.reach / 1000)}")
  lines.join("\n")
}

fn decimal(thousandths: Int) -> Text { "{thousandths / 1000}.{(thousandths % 1000).zero_pad(3)}" }

fn written_spot(point: Point) -> Text { "{decimal(point.x / 1000)},{decimal(point.y / 1000)}" }

fn written_action(play: Play, action: Action) -> Text {
  name = play.players[action.player].name
  deed = match action.deed {
    :run(run) => {
      stops = run.stops.map(stop => written_spot(stop)).join(" then ")
      match run.pace {
        :speed(speed) => "run {name} to {stops} speed {decimal(speed)}"
        :count(count) => "run {name} to {stops} in {decimal(count)}"
      }
    }
    :pass(pass) => "pass {name} to {play.players[pass.receiver].name} kick {decimal(pass.kick)}"
    :chase(chase) => {
      limits = "gap {decimal(chase.gap / 1000)} speed {decimal(chase.speed)}"
      match chase.target {
        :player(marked) => "mark {name} on {play.players[marked].name} {limits}"
        :ball => "press {name} {limits}"
      }
    }
  }

  cues = action.cues.map(cue => written_cue(play, cue)).join(" and ")
  "{deed}{if cues.is_empty() { "" } else { " when {cues}" }} wait {decimal(action.wait)}"
}

fn written_cue(play: Play, cue: Event) -> Text {
  phrase = phrase_for(play, play.actions[cue.action], cue.phase)
  which = play.actions[..=cue.action].count(other => phrase_for(play, other, cue.phase) == phrase)
  "{phrase} {ordinal(which)}"
}

fn phrase_for(play: Play, action: Action, phase: Phase) -> Text {
  name = play.players[action.player].name
  match (action.deed, phase) {
    (:run(_), :start) => "{name} starts"
    (:run(_), :end) => "{name} arrives"
    (:pass(_), :start) => "{name} passes"
    (:pass(pass), :end) => "{play.players[pass.receiver].name} receives"
    (:chase(_), _) => "no cue names a mark or a press"
  }
}

// What an event waits for, worked out slowly from README.md's words.
pub fn needs_of(play: Play, event: Event) -> List<Event> {
  if event.phase == :end { return [Event { ..event, phase: :start }] }
  action = play.actions[event.action]
  previous = play.actions[..event.action].find_last_where(other => match action.deed {
    :run(_) | :chase(_) => other.deed is not :pass(_) and other.player == action.player
    :pass(_) => other.deed is :pass(_)
  })

  var needs = copy action.cues
  if previous is some(id) {
    phase: Phase = if play.actions[id].deed is :chase(_) { :start } else { :end }
    needs.push(Event { action: id, phase })
  }

  needs
}
