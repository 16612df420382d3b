// Reads one line of a play, a word at a time.
import unicode
import ./geometry { Point, meter }

// Something that the coach has to put right. `line` is none if it's about the whole play.
pub data Mistake { line: Int?, message: Text }

type Thousandths = Decimal(3)

// A number that a play can give. Its ends are in thousandths of `unit`.
pub table Quantity | noun: Str             | low: Int | high: Int | unit: Str {
  side             | "a side of the pitch" | 5000     | 200_000   | "m"
  coordinate       | "a coordinate"        | 0        | 200_000   | "m"
  run_speed        | "a running speed"     | 100      | 15_000    | "m/s"
  kick_speed       | "a kick"              | 1000     | 50_000    | "m/s"
  slowing          | "the ball's slowing"  | 100      | 20_000    | "m/s²"
  reaction         | "a reaction time"     | 0        | 5000      | "s"
  reach            | "a reach"             | 0        | 5000      | "m"
  gap              | "a gap"               | 0        | 20_000    | "m"
  count            | "a run's time"        | 100      | 600_000   | "s"
  wait             | "a wait"              | 0        | 600_000   | "s"
}

// Writes a number as a play would, so 5500 is "5.5".
pub fn thousandths(count: Int) -> Text { Thousandths.units(count).text().without_trailing_zeros() }

pub type Line { pub readonly number: Int, text: Text, words: Deque<Text> }

// A line that starts with # is a comment, and so is what follows a # that stands alone. That leaves
// names such as #9 free. A comma is a word of its own.
pub fn Line.new(number: Int, text: Str) -> Line {
  trimmed = unicode.trim(text)
  var words = Deque<Text>()
  if not trimmed.starts_with("#") {
    spaced = trimmed.replace(",", " , ")
    for word in unicode.words(spaced) {
      if word == "#" { break }
      words.push_back(word)
    }
  }

  Line { number, text: trimmed, words }
}

pub fn Line.peek(self) -> Text? { @words.first() }

pub fn Line.mistake(self, message: Str) -> Mistake { Mistake { line: @number, message } }

pub fn Line.expected(self, what: Str) -> Mistake {
  found = if @peek() is some(word) { "found \"{word}\"" } else { "the line ends" }
  @mistake("expected {what}, but {found}")
}

// Takes the next word if it's `keyword`, in any case.
pub fn Line.eat(edit self, keyword: Str) -> Bool {
  is_next = @peek() is some(word) and word.equals_no_case_ascii(keyword)
  if is_next { _ = @words.pop_front() }
  is_next
}

pub fn Line.keyword(edit self, keyword: Str) {
  if not @eat(keyword) { fail @expected("\"{keyword}\"") }
}

pub fn Line.word(edit self, what: Str) -> Text { @words.pop_front() else fail @expected(what) }

// Takes all that follows the line's first word, as it was typed.
pub fn Line.free_text(edit self) -> Text {
  @words.clear()
  (_, rest) = unicode.split_prefix_where(@text, c => not (c.is_space() or c == ','))
  unicode.trim(rest)
}

// Returns the number in thousandths of its unit.
pub fn Line.amount(edit self, quantity: Quantity) -> Int {
  claim if succeeds { quantity.low <= result <= quantity.high }

  range = "{thousandths(quantity.low)} to {thousandths(quantity.high)} {quantity.unit}"
  number = Thousandths.read(@peek() else "")
    else fail @expected("{quantity.noun}, as a number with at most 3 decimal places")
  if not (quantity.low <= number.units <= quantity.high) {
    fail @expected("{quantity.noun} from {range}")
  }

  _ = @words.pop_front()
  number.units
}

// Reads meters, and returns micrometers.
pub fn Line.length(edit self, quantity: Quantity) -> Int { @amount(quantity) * (meter / 1000) }

pub fn Line.point(edit self) -> Point {
  x = @length(:coordinate)
  if not @eat(",") { fail @expected("a comma, as in 12,8") }
  Point { x, y: @length(:coordinate) }
}

pub fn Line.finish(self) {
  if not @words.is_empty() { fail @expected("the end of the line") }
}
