// Reads a play from its text. README.md describes the notation.
import unicode
import ./geometry { Point }
import ./play { Action, Pass, Play, Player, PlayerId, Run, Settings, Side }
import ./words { Line, Mistake, thousandths }

type Setting = title | pitch | kick | slowing | reaction | reach

// What has been read so far.
type Draft {
  settings: Settings = Settings {},
  given: Set<Setting> = Set(),
  players: List<Player> = [],
  ids: Map<Text, PlayerId> = Map(),
  actions: List<Action> = [],
  run_counts: Map<PlayerId, Int> = Map(),
  pass_count: Int = 0,
  holder: PlayerId? = none,
}

// Settings are read first and then players, so that those lines can be anywhere in the text.
pub fn parse(text: Str) -> Play {
  var draft = Draft {}, players = List<Line>(), actions = List<Line>()
  for index, source in text.trim_prefix("\u{feff}").lines() {
    var line = Line(index + 1, source)
    keyword = (line.peek() else continue).lower_ascii()
    match keyword {
      "player" | "defender" => players.push(line)
      "run" | "pass" => actions.push(line)
      else => draft.read_setting(edit line, keyword)
    }
  }

  for edit line in players { draft.read_player(edit line) }
  for edit line in actions { draft.read_action(edit line) }
  if draft.pass_count == 0 {
    fail Mistake { line: none, message: "a play needs a pass, such as \"pass Ana to Ben\"" }
  }

  Play { settings: draft.settings, players: draft.players, actions: draft.actions }
}

fn Draft.read_setting(edit self, edit line: Line, keyword: Str) {
  setting = Setting.from_name(keyword) else fail line.expected(
    "player, defender, run, pass, {Setting.all.map(each => each.name).join(", ")} or #"
  )
  if not @given.add(setting) { fail line.mistake("\"{keyword}\" is given twice") }
  line.keyword(keyword)
  match setting {
    :title => {
      if line.peek() is none { fail line.expected("a title") }
      @settings.title = line.free_text()
    }
    :pitch => {
      @settings.length = line.length(:side)
      line.keyword("by")
      @settings.width = line.length(:side)
    }
    :kick => @settings.kick = line.amount(:kick_speed)
    :slowing => @settings.slowing = line.amount(:slowing)
    :reaction => @settings.defending.reaction = line.amount(:reaction)
    :reach => @settings.defending.reach = line.length(:reach)
  }

  line.finish()
}

fn Draft.read_player(edit self, edit line: Line) {
  side: Side = if line.eat("defender") {
    :defense
  } else {
    line.keyword("player")
    :attack
  }

  name = line.word("a name")
  if name.char_list().any(c => c.is_unsafe_to_print()) {
    fail line.mistake("a name can't have control characters")
  }

  key = unicode.name_key(name)
  if @ids.has(key) { fail line.mistake("two players are called {name}") }
  line.keyword("at")
  start = @read_spot(edit line)
  line.keyword("speed")
  speed = line.amount(:run_speed)
  line.finish()
  @ids[key] = @players.size
  @players.push(Player { name, side, start, speed })
}

fn Draft.read_spot(self, edit line: Line) -> Point {
  point = line.point()
  if point.x > @settings.length or point.y > @settings.width {
    spot = "{thousandths(point.x / 1000)},{thousandths(point.y / 1000)}"
    size = "{thousandths(@settings.length / 1000)} by {thousandths(@settings.width / 1000)}"
    fail line.mistake("{spot} is off the pitch, which is {size}")
  }

  point
}

fn Draft.read_name(self, edit line: Line) -> PlayerId {
  name = line.word("a player's name")
  @ids.get(unicode.name_key(name)) else fail line.mistake("no player is called {name}")
}

fn Draft.read_action(edit self, edit line: Line) {
  var action = if line.eat("run") { @read_run(edit line) } else { @read_pass(edit line) }
  if line.eat("wait") { action.wait = line.amount(:wait) }
  line.finish()
  @actions.push(action)
}

fn Draft.read_run(edit self, edit line: Line) -> Action {
  player = @read_name(edit line)
  runner = @players[player]
  line.keyword("to")
  var stops: List<Point> = [@read_spot(edit line)]
  while line.eat("then") { stops.push(@read_spot(edit line)) }
  speed = if line.eat("speed") { line.amount(:run_speed) } else { runner.speed }
  if speed > runner.speed {
    fail line.mistake("{runner.name} can't run faster than {thousandths(runner.speed)} m/s")
  }

  @run_counts.increment(player)
  Action {
    line: line.number,
    player,
    deed: :run(Run { stops, speed }),
    number: @run_counts[player],
  }
}

fn Draft.read_pass(edit self, edit line: Line) -> Action {
  line.keyword("pass")
  player = @read_attacker(edit line)
  passer = @players[player].name
  if @holder is some(holder) and holder != player {
    fail line.mistake("{passer} can't pass, since {@players[holder].name} has the ball")
  }

  line.keyword("to")
  receiver = @read_attacker(edit line)
  if receiver == player { fail line.mistake("{passer} has to pass to somebody else") }
  kick = if line.eat("kick") { line.amount(:kick_speed) } else { @settings.kick }
  @holder = receiver
  @pass_count += 1
  Action { line: line.number, player, deed: :pass(Pass { receiver, kick }), number: @pass_count }
}

fn Draft.read_attacker(self, edit line: Line) -> PlayerId {
  id = @read_name(edit line)
  if @players[id].side == :defense {
    fail line.mistake("{@players[id].name} is a defender, and can't pass or be passed to")
  }

  id
}
