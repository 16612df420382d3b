// Reads a play from its text. README.md describes the notation.
import unicode
import ./geometry { Point, meter }
import ./pacing { Pace }
import ./play {
  Action, ActionId, Chase, Event, Pass, Play, Player, PlayerId, Run, Settings, Side, Target,
  ordinal,
}
import ./track { RunSpeed }
import ./words { Line, Mistake, thousandths }

const default_gap = 3 * meter / 2

// Each of these ends a line as LF does. CR LF is first, so that it counts as one break.
const other_breaks: List<Text> = ["\r\n", "\r", "\u{b}", "\u{c}", "\u{85}", "\u{2028}", "\u{2029}"]

type Setting = title | pitch | kick | slowing | reaction | reach

type Verb = starts | arrives | passes | receives

// A cue as it's written. It may name an action that's farther down, so it's looked up at the end.
data Cue { action: ActionId, player: PlayerId, verb: Verb, which: Int? }

// What has been read so far.
type Draft {
  settings: Settings = Settings {},
  given: Set<Setting> = Set(),
  players: List<Player> = [],
  ids: Map<Text, PlayerId> = Map(),
  actions: List<Action> = [],
  run_counts: Map<PlayerId, Int> = Map(),
  pass_count: Int = 0,
  holder: PlayerId? = none,
  cues: List<Cue> = [],
}

// Settings are read first and then players, so that those lines can be anywhere in the text.
pub fn parse(text: Str) -> Play {
  var draft = Draft {}, players = List<Line>(), actions = List<Line>()
  for index, source in lines_of(text) {
    var line = Line(index + 1, source)
    keyword = (line.peek() else continue).lower_ascii()
    match keyword {
      "player" | "defender" => players.push(line)
      "run" | "pass" | "mark" | "press" => actions.push(line)
      else => draft.read_setting(edit line, keyword)
    }
  }

  for edit line in players { draft.read_player(edit line) }
  for edit line in actions { draft.read_action(edit line) }
  if draft.pass_count == 0 {
    fail Mistake { line: none, message: "a play needs a pass, such as \"pass Ana to Ben\"" }
  }

  draft.link_cues()
  Play { settings: draft.settings, players: draft.players, actions: draft.actions }
}

fn lines_of(text: Str) -> List<Text> {
  var plain = Text(text.trim_prefix("\u{feff}"))
  for line_break in other_breaks { plain = plain.replace(line_break, "\n") }
  plain.lines().map(line => Text(line))
}

fn Draft.read_setting(edit self, edit line: Line, keyword: Str) {
  setting = Setting.from_name(keyword) else fail line.expected(
    "player, defender, run, pass, {Setting.all.map(each => each.name).join(", ")}, mark, press or #"
  )
  if not @given.add(setting) { fail line.mistake("\"{keyword}\" is given twice") }
  line.keyword(keyword)
  match setting {
    :title => {
      @settings.title = line.free_text()
      if @settings.title.is_empty() { fail line.expected("a title") }
    }
    :pitch => {
      @settings.length = line.length(:side)
      line.keyword("by")
      @settings.width = line.length(:side)
    }
    :kick => @settings.kick = line.amount(:kick_speed)
    :slowing => @settings.slowing = line.amount(:slowing)
    :reaction => @settings.defending.reaction = line.amount(:reaction)
    :reach => @settings.defending.reach = line.length(:reach)
  }

  line.finish()
}

fn Draft.read_player(edit self, edit line: Line) {
  side: Side = if line.eat("defender") {
    :defense
  } else {
    line.keyword("player")
    :attack
  }

  name = line.word("a name")
  if name.char_list().any(c => c.is_unsafe_to_print()) {
    fail line.mistake("a name can't have control characters")
  }

  key = unicode.name_key(name)
  if @ids.has(key) { fail line.mistake("two players are called {name}") }
  line.keyword("at")
  start = @read_spot(edit line)
  line.keyword("speed")
  speed = line.amount(:run_speed)
  line.finish()
  @ids[key] = @players.size
  @players.push(Player { name, side, start, speed })
}

fn Draft.read_spot(self, edit line: Line) -> Point {
  point = line.point()
  if point.x > @settings.length or point.y > @settings.width {
    spot = "{thousandths(point.x / 1000)},{thousandths(point.y / 1000)}"
    size = "{thousandths(@settings.length / 1000)} by {thousandths(@settings.width / 1000)}"
    fail line.mistake("{spot} is off the pitch, which is {size}")
  }

  point
}

fn Draft.read_name(self, edit line: Line) -> PlayerId {
  name = line.word("a player's name")
  @ids.get(unicode.name_key(name)) else fail line.mistake("no player is called {name}")
}

fn Draft.read_action(edit self, edit line: Line) {
  var action = match line.word("an action").lower_ascii() {
    "run" => @read_run(edit line)
    "mark" => @read_chase(edit line, is_mark: true)
    "press" => @read_chase(edit line, is_mark: false)
    else => @read_pass(edit line)
  }

  if line.eat("when") {
    @cues.push(@read_cue(edit line))
    while line.eat("and") { @cues.push(@read_cue(edit line)) }
  }

  if line.eat("wait") { action.wait = line.amount(:wait) }
  line.finish()
  @actions.push(action)
}

fn Draft.read_run(edit self, edit line: Line) -> Action {
  player = @read_name(edit line)
  line.keyword("to")
  var stops: List<Point> = [@read_spot(edit line)]
  while line.eat("then") { stops.push(@read_spot(edit line)) }
  pace = read_pace(edit line, @players[player])
  @run_counts.increment(player)
  run = Run { number: @run_counts[player], stops, pace }
  Action { line: line.number, player, deed: :run(run) }
}

fn read_pace(edit line: Line, runner: Player) -> Pace {
  pace: Pace = if line.eat("in") {
    :count(line.amount(:count))
  } else {
    :speed(read_speed(edit line, runner))
  }

  if line.eat(if pace is :count(_) { "speed" } else { "in" }) {
    fail line.mistake("a run can't have both \"in\" and \"speed\"")
  }

  pace
}

fn read_speed(edit line: Line, runner: Player) -> RunSpeed {
  speed = if line.eat("speed") { line.amount(:run_speed) } else { runner.speed }
  if speed > runner.speed {
    fail line.mistake("{runner.name} can't run faster than {thousandths(runner.speed)} m/s")
  }

  speed
}

fn Draft.read_chase(self, edit line: Line, is_mark: Bool) -> Action {
  player = @read_name(edit line)
  if @players[player].side == :attack {
    fail line.mistake("{@players[player].name} is an attacker, and can't mark or press")
  }

  target: Target = if is_mark { :player(@read_marked(edit line)) } else { :ball }
  gap = if line.eat("gap") { line.length(:gap) } else { default_gap }
  speed = read_speed(edit line, @players[player])
  Action { line: line.number, player, deed: :chase(Chase { target, gap, speed }) }
}

fn Draft.read_marked(self, edit line: Line) -> PlayerId {
  line.keyword("on")
  id = @read_name(edit line)
  if @players[id].side == :defense {
    fail line.mistake("{@players[id].name} is a defender, and can't be marked")
  }

  id
}

fn Draft.read_pass(edit self, edit line: Line) -> Action {
  player = @read_attacker(edit line)
  passer = @players[player].name
  if @holder is some(holder) and holder != player {
    fail line.mistake("{passer} can't pass, since {@players[holder].name} has the ball")
  }

  line.keyword("to")
  receiver = @read_attacker(edit line)
  if receiver == player { fail line.mistake("{passer} has to pass to somebody else") }
  kick = if line.eat("kick") { line.amount(:kick_speed) } else { @settings.kick }
  @holder = receiver
  @pass_count += 1
  Action { line: line.number, player, deed: :pass(Pass { number: @pass_count, receiver, kick }) }
}

fn Draft.read_attacker(self, edit line: Line) -> PlayerId {
  id = @read_name(edit line)
  if @players[id].side == :defense {
    fail line.mistake("{@players[id].name} is a defender, and can't pass or be passed to")
  }

  id
}

fn Draft.read_cue(self, edit line: Line) -> Cue {
  player = @read_name(edit line)
  verb = Verb.from_name((line.peek() else "").lower_ascii())
    else fail line.expected("starts, arrives, passes or receives")
  line.keyword(verb.name)
  which = parse_ordinal(line.peek() else "")
  if which is some(number) { line.keyword(ordinal(number)) }
  Cue { action: @actions.size, player, verb, which }
}

fn parse_ordinal(word: Str) -> Int? {
  number = try word.first_bytes(max(word.size - 2, 0)).to_int()
  if number >= 1 and word.equals_no_case_ascii(ordinal(number)) { number } else { none }
}

// Lists the times that each player does each thing, in order.
fn Draft.events(self) -> Map<(PlayerId, Verb), List<Event>> {
  var events = Map<(PlayerId, Verb), List<Event>>()
  for id, action in @actions {
    (first, last): ((PlayerId, Verb), (PlayerId, Verb)) = match action.deed {
      :run(_) => ((action.player, :starts), (action.player, :arrives))
      :pass(pass) => ((action.player, :passes), (pass.receiver, :receives))
      :chase(_) => continue
    }

    events.get_or_insert(first, []).push(Event { action: id, phase: :start })
    events.get_or_insert(last, []).push(Event { action: id, phase: :end })
  }

  events
}

fn Draft.link_cues(edit self) {
  events = @events()
  for cue in @cues {
    line = @actions[cue.action].line
    phrase = "{@players[cue.player].name} {cue.verb.name}"
    choices = events.get((cue.player, cue.verb))
      else fail Mistake { line, message: "\"{phrase}\" never happens in this play" }
    times = choices.size.with_noun("time")
    if cue.which is none and choices.size > 1 {
      fail Mistake { line, message: "{phrase} {times}, so say which, as in \"{phrase} 2nd\"" }
    }

    event = choices.get((cue.which else 1) - 1)
      else fail Mistake { line, message: "{phrase} only {times}" }
    @actions[cue.action].cues.push(event)
  }
}
