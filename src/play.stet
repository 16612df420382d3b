// A play as the coach wrote it, before any times are known.
import ./ball { KickSpeed, Slowing }
import ./geometry { Coordinate, Point, Time, meter }
import ./pacing { Pace }
import ./threat { Defending }
import ./track { RunSpeed }

pub type PlayerId = Size  // A position in `Play.players`.
pub type ActionId = Size  // A position in `Play.actions`.

pub data Settings {
  title: Text = "Passing play",
  length: Coordinate = 40 * meter,
  width: Coordinate = 25 * meter,
  kick: KickSpeed = 12_000,
  slowing: Slowing = 2000,
  defending: Defending = Defending { reaction: 250, reach: meter / 2 },
}

pub type Side = attack | defense

pub data Player { name: Text, side: Side, start: Point, speed: RunSpeed }

// Each player's runs are numbered from 1, and so are all of the play's passes.
pub data Run { number: Int, stops: List<Point>, pace: Pace }
pub data Pass { number: Int, receiver: PlayerId, kick: KickSpeed }

// A marker follows one player, and a presser whoever is getting the ball.
pub type Target = player(PlayerId) | ball
pub type Gap = Int where 0 <= it <= 20 * meter

// A mark or a press.
pub data Chase { target: Target, gap: Gap, speed: RunSpeed }

pub type Deed = run(Run) | pass(Pass) | chase(Chase)

// A pass starts when it's kicked, and ends when it's received. A chase has no end to wait for.
pub type Phase = start | end
pub data Event { action: ActionId, phase: Phase }

pub fn start_of(action: ActionId) -> Event {
  claim result.action == action and result.phase == :start

  Event { action, phase: :start }
}

pub fn end_of(action: ActionId) -> Event {
  claim result.action == action and result.phase == :end

  Event { action, phase: :end }
}

// An action starts `wait` after its cues have happened and the action before it has handed over.
pub data Action { line: Int, player: PlayerId, deed: Deed, cues: List<Event> = [], wait: Time = 0 }

pub data Play { settings: Settings, players: List<Player>, actions: List<Action> }

pub fn ordinal(number: Int) -> Text {
  suffix = match number % 10 {
    _ if 11 <= number % 100 <= 13 => "th"
    1 => "st"
    2 => "nd"
    3 => "rd"
    else => "th"
  }

  "{number}{suffix}"
}

expect [1, 2, 3, 4, 11, 12, 13, 21, 112].map(n => ordinal(n)).join(" ")
  == "1st 2nd 3rd 4th 11th 12th 13th 21st 112th"

// What messages and the picture call an action.
pub fn Play.name_of(self, id: ActionId) -> Text {
  action = @actions[id]
  player = @players[action.player].name
  match action.deed {
    :run(run) if run.number == 1 => "{player}'s run"
    :run(run) => "{player}'s {ordinal(run.number)} run"
    :pass(pass) => "pass {pass.number} ({player} to {@players[pass.receiver].name})"
    :chase(chase) => match chase.target {
      :player(marked) => "{player}'s mark on {@players[marked].name}"
      :ball => "{player}'s press"
    }
  }
}

// Only attackers pass, receive or are marked, and only defenders mark or press.
pub fn Play.keeps_sides(self) -> Bool {
  @actions.all(action => {
    side = @players.get(action.player)?.side
    match action.deed {
      :run(_) => true
      :pass(pass) => side == :attack and @is_attacker(pass.receiver)
      :chase(chase) => side == :defense and match chase.target {
        :player(marked) => @is_attacker(marked)
        :ball => true
      }
    }
  })
}

pub fn Play.is_attacker(self, id: PlayerId) -> Bool { @players.get(id)?.side == :attack }

// Passes take turns with each other, and so do one player's runs, marks and presses.
pub spec fn take_turns(a: Action, b: Action) -> Bool {
  if a.deed is :pass(_) {
    b.deed is :pass(_)
  } else {
    b.deed is not :pass(_) and a.player == b.player
  }
}

pub spec fn Play.is_just_before(self, earlier: Int, id: Int) -> Bool {
  0 <= earlier < id < @actions.size
    and take_turns(@actions[earlier], @actions[id])
    and every other in earlier + 1..id { not take_turns(@actions[other], @actions[id]) }
}

// For each action, the one whose turn comes just before its own.
pub fn Play.previous_actions(self) -> List<ActionId?> {
  claim are_the_previous(result, self)

  var previous = List<ActionId?>()
  var last_moves = Map<PlayerId, ActionId>()
  var last_pass: ActionId? = none
  for id, action in @actions {
    invariant previous.size == id and every done in 0..id {
      every earlier: ActionId {
        @is_just_before(earlier, done) == (previous[done] == earlier)
      }
    }

    invariant last_pass == @actions[..id].find_last_where(each => each.deed is :pass(_))
    invariant every player: PlayerId {
      last_moves.get(player) == @actions[..id].find_last_where(
        each => each.deed is not :pass(_) and each.player == player
      )
    }

    last = if action.deed is :pass(_) { last_pass } else { last_moves.get(action.player) }
    previous.push(last)
    if action.deed is :pass(_) { last_pass = id } else { last_moves[action.player] = id }
  }

  previous
}

pub spec fn are_the_previous(previous: [ActionId?], play: Play) -> Bool {
  previous.size == play.actions.size and every id in 0..previous.size {
    every earlier: ActionId {
      play.is_just_before(earlier, id) == (previous[id] == earlier)
    }
  }
}

// `event` has to wait for `needed`. An action's end waits for its start, and its start waits for
// its cues and for the action before it to end, or just to start if that's a mark or a press.
pub spec fn Play.needs(self, event: Event, needed: Event) -> Bool {
  opaque
  event.action < @actions.size and match event.phase {
    :start => @actions[event.action].cues.has(needed)
      or (@is_just_before(needed.action, event.action)
        and (needed.phase == :start) == (@actions[needed.action].deed is :chase(_)))
    :end => needed == start_of(event.action)
  }
}
