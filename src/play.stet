// A play as the coach wrote it, before any times are known.
import ./ball { KickSpeed, Slowing }
import ./geometry { Coordinate, Point, Time, meter }
import ./threat { Defending }
import ./track { RunSpeed }

pub type PlayerId = Size  // A position in `Play.players`.
pub type ActionId = Size  // A position in `Play.actions`.

pub data Settings {
  title: Text = "Passing play",
  length: Coordinate = 40 * meter,
  width: Coordinate = 25 * meter,
  kick: KickSpeed = 12_000,
  slowing: Slowing = 2000,
  defending: Defending = Defending { reaction: 250, reach: meter / 2 },
}

pub type Side = attack | defense

pub data Player { name: Text, side: Side, start: Point, speed: RunSpeed }

pub data Run { stops: List<Point>, speed: RunSpeed }
pub data Pass { receiver: PlayerId, kick: KickSpeed }

// A marker follows one player, and a presser whoever is getting the ball.
pub type Target = player(PlayerId) | ball
pub type Gap = Int where 0 <= it <= 20 * meter

// A mark or a press.
pub data Chase { target: Target, gap: Gap, speed: RunSpeed }

pub type Deed = run(Run) | pass(Pass)

// A pass starts when it's kicked, and ends when it's received.
pub type Phase = start | end
pub data Event { action: ActionId, phase: Phase }

pub fn start_of(action: ActionId) -> Event {
  claim result.action == action and result.phase == :start

  Event { action, phase: :start }
}

pub fn end_of(action: ActionId) -> Event {
  claim result.action == action and result.phase == :end

  Event { action, phase: :end }
}

// An action starts `wait` after its cues, and the action before it, have all happened.
pub data Action {
  line: Int,
  player: PlayerId,
  deed: Deed,
  number: Int,  // Counts from 1, among the player's runs or among all the passes.
  cues: List<Event> = [],
  wait: Time = 0,
}

pub data Play { settings: Settings, players: List<Player>, actions: List<Action> }

pub fn ordinal(number: Int) -> Text {
  suffix = match number % 10 {
    _ if 11 <= number % 100 <= 13 => "th"
    1 => "st"
    2 => "nd"
    3 => "rd"
    else => "th"
  }

  "{number}{suffix}"
}

expect [1, 2, 3, 4, 11, 12, 13, 21, 112].map(n => ordinal(n)).join(" ")
  == "1st 2nd 3rd 4th 11th 12th 13th 21st 112th"

// What messages and the picture call an action.
pub fn Play.name_of(self, id: ActionId) -> Text {
  action = @actions[id]
  player = @players[action.player].name
  match action.deed {
    :run(_) if action.number == 1 => "{player}'s run"
    :run(_) => "{player}'s {ordinal(action.number)} run"
    :pass(pass) => "pass {action.number} ({player} to {@players[pass.receiver].name})"
  }
}

pub fn Play.is_reception(self, event: Event) -> Bool {
  event.phase == :end and @actions.get(event.action)?.deed is some(:pass(_))
}

// Passes take turns with each other, and so do one player's runs.
pub spec fn take_turns(a: Action, b: Action) -> Bool {
  if a.deed is :pass(_) { b.deed is :pass(_) } else { b.deed is :run(_) and a.player == b.player }
}

pub spec fn Play.is_just_before(self, earlier: Int, id: Int) -> Bool {
  0 <= earlier < id < @actions.size
    and take_turns(@actions[earlier], @actions[id])
    and every other in earlier + 1..id { not take_turns(@actions[other], @actions[id]) }
}

// `event` has to wait for `needed`. An action's end waits for its start, and its start waits for
// its cues and for the end of the action before it.
pub spec fn Play.needs(self, event: Event, needed: Event) -> Bool {
  opaque
  event.action < @actions.size and match event.phase {
    :start => @actions[event.action].cues.has(needed)
      or (needed.phase == :end and @is_just_before(needed.action, event.action))
    :end => needed == start_of(event.action)
  }
}
