import ./fixtures { spot }

fn read_point(text: Str) -> Point {
  var line = Line(7, text)
  point = line.point()
  line.finish()
  point
}

fn complaint(text: Str) -> Text {
  _ = read_point(text) catch e { return e.message }
  "none"
}

expect thousandths(5500) == "5.5" and thousandths(200_000) == "200" and thousandths(0) == "0"

test "a point can be spaced in any way, and followed by a comment" {
  expect read_point(each("12,8", " 12 , 8 ", "12,\t8.000", "12,8 # wide, left")) == spot(12, 8)
  expect read_point("0.001,200") == Point { x: 1000, y: 200 * meter }
}

test "a mistake says what was expected" {
  expect read_point("12") fails Mistake { line: some(7), .. }
  expect complaint("12 8") == "expected a comma, as in 12,8, but found \"8\""
  expect complaint("12,8 9") == "expected the end of the line, but found \"9\""
  expect complaint("-1,8") == "expected a coordinate from 0 to 200 m, but found \"-1\""
  expect complaint("1.0001,8")
    == "expected a coordinate, as a number with at most 3 decimal places, but found \"1.0001\""
  expect complaint("12,")
    == "expected a coordinate, as a number with at most 3 decimal places, but the line ends"
}

test "# starts a comment at the start of a line, but can begin a name" {
  expect Line(1, "  #run Ana").peek() is none
  var line = Line(1, "RUN #9 # the striker")
  expect line.eat("run") and line.word("a name") == "#9" and line.peek() is none
}

test "free text is kept as it was typed" {
  var line = Line(1, "title  One, two # 3 ")
  expect line.free_text() == "One, two # 3"
}
