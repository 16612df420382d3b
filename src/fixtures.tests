// Helpers that several test files share.
import random
import ./ball { Slowing }
import ./geometry { Point, meter }
import ./notation
import ./pacing { Pace }
import ./play {
  Action, Chase, Deed, Event, Pass, Phase, Play, Player, PlayerId, Run, Settings, Target, ordinal,
}
import ./running { follow }
import ./threat { Reaction }
import ./track { RunSpeed, Track }

// A point in whole meters.
pub fn spot(x: Int, y: Int) -> Point { Point { x: x * meter, y: y * meter } }

// Adds a run with one stop, which starts as the track ends.
pub fn add_run(edit track: Track, stop: Point, speed: RunSpeed) {
  _ = follow(edit track, [stop], :speed(speed), track.end().time)
}

// Two attackers who stand 15 m apart, on lines 1 and 2.
pub const ana_and_ben = """
  player Ana at 5,10 speed 5
  player Ben at 20,10 speed 6

  """

// Three attackers and a defender, on lines 1 to 4.
pub const team = """
  player Ana at 0,10 speed 5
  player Ben at 16,10 speed 4
  player Cal at 16,1 speed 5
  defender Dev at 40,25 speed 3

  """

// The makings of a generated line. Each number is taken modulo its count of choices, and `ease` is
// how much slower than the most a player goes, or the ball is kicked.
pub data Step { move: Move, cues: [(u8, Phase)?; 2], wait: u8 }

pub type Move = pass(PassMove) | run(RunMove) | chase(ChaseMove)

pub data PassMove { receiver: u8, ease: u8 }
pub data RunMove { runner: u8, stops: [(u8, u8); 2], pace: RunPace }
pub data ChaseMove { defender: u8, target: u8, gap: u8, ease: u8 }

pub type RunPace = speed(ease: u8) | count(u16)  // A count is often too short.

fn spot_from(bytes: (u8, u8)) -> Point { spot(bytes.0 % 31, bytes.1 % 21) }

// Makes a play for three attackers and two defenders. Without `may_look_ahead`, cues only name
// earlier actions, so they can't wait on each other.
pub fn generated_play(starts: [(u8, u8); 5], steps: [Step], may_look_ahead: Bool) -> Play {
  var play = Play { settings: Settings {}, players: [], actions: [] }
  for id, start in starts {
    play.players.push(Player {
      name: "P{id}",
      side: if id < 3 { :attack } else { :defense },
      start: spot_from(start),
      speed: 3000 + 777 * id,
    })
  }

  var holder = 0, pass_count = 0, run_counts = [0; 5]
  for id, step in steps {
    (player, deed): (PlayerId, Deed) = match step.move {
      :pass(move) => {
        passer = replace(edit holder, (holder + 1 + Int(move.receiver) % 2) % 3)
        pass_count += 1
        kick = 16_000 - 40 * Int(move.ease)
        (passer, :pass(Pass { number: pass_count, receiver: holder, kick }))
      }
      :run(move) => {
        runner = Int(move.runner) % 5
        run_counts[runner] += 1
        (runner, :run(move.run_by(play.players[runner], run_counts[runner])))
      }
      :chase(move) => {
        defender = 3 + Int(move.defender) % 2
        (defender, :chase(move.chase_by(play.players[defender])))
      }
    }

    cues = step.cues_among(if may_look_ahead { steps } else { steps[..id] })
    play.actions.push(Action { line: id + 1, player, deed, cues, wait: 7 * Int(step.wait) })
  }

  play
}

fn eased(player: Player, ease: u8) -> Int { player.speed - 7 * Int(ease) }

fn RunMove.run_by(self, runner: Player, number: Int) -> Run {
  pace: Pace = match @pace {
    :speed(ease) => :speed(eased(runner, ease))
    :count(count) => :count(100 + count % 20_000)
  }

  Run { number, stops: @stops.map(stop => spot_from(stop)), pace }
}

fn ChaseMove.chase_by(self, defender: Player) -> Chase {
  target: Target = if @target % 5 < 3 { :player(@target % 5) } else { :ball }
  Chase { target, gap: Int(@gap) % 16 * meter / 4, speed: eased(defender, @ease) }
}

// A cue can't name a mark or a press, so one that would is left out.
fn Step.cues_among(self, steps: [Step]) -> List<Event> {
  var cues = List<Event>()
  if steps.is_empty() { return cues }
  for cue in @cues {
    (choice, phase) = cue else continue
    action = choice % steps.size
    if steps[action].move is not :chase(_) { cues.push(Event { action, phase }) }
  }

  cues
}

type Millimeters = Int where 0 <= it <= 5000
type PassStep = Step where it.move is :pass(_)

// The makings of a whole play. A setting that's none keeps its default.
pub data Sketch {
  starts: [(u8, u8); 5],
  steps: List<Step>,
  last: PassStep,  // Every play needs a pass.
  may_look_ahead: Bool,
  slowing: Slowing?,
  reaction: Reaction?,
  reach: Millimeters?,
}

// What a seeded play can have besides passes and runs at a speed.
pub type Extra =
  | chases     // Four marks or presses are put among its lines.
  | counts     // Most of its runs have a count.
  | few_waits  // Most of its lines have no wait, so that many start in the same millisecond.

// A play whose numbers are spread evenly, and whose cues can't wait on each other.
pub fn seeded_play(seed: Int, extras: [Extra] = []) -> Play {
  var sketch = seeded_sketch(seed)
  for extra in extras {
    // Each extra has random numbers of its own, so a new one won't change the plays without it.
    var rng = random.new(u64(seed + 1_000_000 * (Int(extra) + 1)))
    sketch.add(extra, edit rng)
  }

  sketch.play()
}

fn seeded_sketch(seed: Int) -> Sketch {
  var rng = random.new(u64(seed))
  Sketch {
    starts: [pair(edit rng), pair(edit rng), pair(edit rng), pair(edit rng), pair(edit rng)],
    last: seeded_step(edit rng, [:pass]),
    steps: List.filled_by(rng.below(13), _ => seeded_step(edit rng, [:pass, :run, :run])),
    may_look_ahead: false,
    slowing: 100 + rng.below(5000),
    reaction: rng.below(1500),
    reach: if rng.below(4) == 0 { 0 } else { rng.below(1500) },
  }
}

fn Sketch.add(edit self, extra: Extra, edit rng: random.Rng) {
  match extra {
    :chases => for _ in 0..4 {
      step = seeded_step(edit rng, [:chase])
      @steps.insert(rng.below(@steps.size + 1), step)
    }
    :counts => for edit step in @steps {
      if rng.below(4) == 0 { continue }
      count = u16(rng.below(20_000))
      if edit step.move is :run(run) { run.pace = :count(count) }
    }
    :few_waits => for edit step in @steps {
      if rng.below(4) > 0 { step.wait = 0 }
    }
  }
}

fn byte(edit rng: random.Rng) -> u8 { u8(rng.below(256)) }

fn pair(edit rng: random.Rng) -> (u8, u8) { (byte(edit rng), byte(edit rng)) }

type Kind = pass | run | chase

// It's of one of these kinds.
fn seeded_step(edit rng: random.Rng, kinds: [Kind]) -> Step {
  kind = kinds[rng.below(kinds.size)]
  (player, stops, ease) = (byte(edit rng), [pair(edit rng), pair(edit rng)], byte(edit rng))
  (cues, wait) = ([seeded_cue(edit rng), seeded_cue(edit rng)], byte(edit rng))
  move: Move = match kind {
    :pass => :pass(PassMove { receiver: player, ease })
    :run => :run(RunMove { runner: player, stops, pace: :speed(ease) })
    :chase => :chase(ChaseMove { defender: player, target: byte(edit rng), gap: stops[0].0, ease })
  }

  Step { move, cues, wait }
}

fn seeded_cue(edit rng: random.Rng) -> (u8, Phase)? {
  if rng.below(2) == 0 { none } else { (byte(edit rng), Phase.all[rng.below(2)]) }
}

// The play that's meant, which hasn't been through the notation.
pub fn Sketch.intended(self) -> Play {
  var play = generated_play(@starts, @steps.first_items(12) + [@last], @may_look_ahead)
  if @slowing is some(slowing) { play.settings.slowing = slowing }
  if @reaction is some(reaction) { play.settings.defending.reaction = reaction }
  if @reach is some(reach) { play.settings.defending.reach = reach * 1000 }
  play
}

// The play as the program gets it from a coach.
pub fn Sketch.play(self) -> Play {
  notation.parse(written(@intended())) catch e { panic("{e.message}") }
}

// Writes the actions first, so that each is on the line that it says.
pub fn written(play: Play) -> Text {
  var lines = play.actions.map(action => written_action(play, action))
  for player in play.players {
    kind = if player.side == :attack { "player" } else { "defender" }
    lines.push("{kind} {player.name} at {written_spot(player.start)} speed {decimal(player.speed)}")
  }

  lines.push("slowing {decimal(play.settings.slowing)}")
  lines.push("reaction {decimal(play.settings.defending.reaction)}")
  lines.push("reach {decimal(play.settings.defending.reach / 1000)}")
  lines.join("\n")
}

fn decimal(thousandths: Int) -> Text { "{thousandths / 1000}.{(thousandths % 1000).zero_pad(3)}" }

fn written_spot(point: Point) -> Text { "{decimal(point.x / 1000)},{decimal(point.y / 1000)}" }

fn written_action(play: Play, action: Action) -> Text {
  name = play.players[action.player].name
  deed = match action.deed {
    :run(run) => {
      stops = run.stops.map(stop => written_spot(stop)).join(" then ")
      match run.pace {
        :speed(speed) => "run {name} to {stops} speed {decimal(speed)}"
        :count(count) => "run {name} to {stops} in {decimal(count)}"
      }
    }
    :pass(pass) => "pass {name} to {play.players[pass.receiver].name} kick {decimal(pass.kick)}"
    :chase(chase) => {
      limits = "gap {decimal(chase.gap / 1000)} speed {decimal(chase.speed)}"
      match chase.target {
        :player(marked) => "mark {name} on {play.players[marked].name} {limits}"
        :ball => "press {name} {limits}"
      }
    }
  }

  cues = action.cues.map(cue => written_cue(play, cue)).join(" and ")
  "{deed}{if cues.is_empty() { "" } else { " when {cues}" }} wait {decimal(action.wait)}"
}

fn written_cue(play: Play, cue: Event) -> Text {
  phrase = phrase_for(play, play.actions[cue.action], cue.phase)
  which = play.actions[..=cue.action].count(other => phrase_for(play, other, cue.phase) == phrase)
  "{phrase} {ordinal(which)}"
}

fn phrase_for(play: Play, action: Action, phase: Phase) -> Text {
  name = play.players[action.player].name
  match (action.deed, phase) {
    (:run(_), :start) => "{name} starts"
    (:run(_), :end) => "{name} arrives"
    (:pass(_), :start) => "{name} passes"
    (:pass(pass), :end) => "{play.players[pass.receiver].name} receives"
    (:chase(_), _) => "no cue names a mark or a press"
  }
}

// What an event waits for, worked out slowly from README.md's words.
pub fn needs_of(play: Play, event: Event) -> List<Event> {
  if event.phase == :end { return [Event { ..event, phase: :start }] }
  action = play.actions[event.action]
  previous = play.actions[..event.action].find_last_where(other => match action.deed {
    :run(_) | :chase(_) => other.deed is not :pass(_) and other.player == action.player
    :pass(_) => other.deed is :pass(_)
  })

  var needs = copy action.cues
  if previous is some(id) {
    phase: Phase = if play.actions[id].deed is :chase(_) { :start } else { :end }
    needs.push(Event { action: id, phase })
  }

  needs
}
