// A play as the coach wrote it, before any times are known.
import ./ball { KickSpeed, Slowing }
import ./geometry { Coordinate, Point, Time, meter }
import ./threat { Defending }
import ./track { RunSpeed }

pub type PlayerId = Size  // A position in `Play.players`.
pub type ActionId = Size  // A position in `Play.actions`.

pub data Settings {
  title: Text = "Passing play",
  length: Coordinate = 40 * meter,
  width: Coordinate = 25 * meter,
  kick: KickSpeed = 12_000,
  slowing: Slowing = 2000,
  defending: Defending = Defending { reaction: 250, reach: meter / 2 },
}

pub type Side = attack | defense

pub data Player { name: Text, side: Side, start: Point, speed: RunSpeed }

pub data Run { stops: List<Point>, speed: RunSpeed }
pub data Pass { receiver: PlayerId, kick: KickSpeed }
pub type Deed = run(Run) | pass(Pass)

// `number` counts from 1, among the player's runs or among all the passes.
pub data Action { line: Int, player: PlayerId, deed: Deed, number: Int, wait: Time = 0 }

pub data Play { settings: Settings, players: List<Player>, actions: List<Action> }
