// Places on the pitch, and the units that the whole program uses.
//
// Lengths are whole micrometers and times are whole milliseconds, so a speed in millimeters a
// second is also micrometers a millisecond. With no floats, the rules can be proved exactly.
part proofs/geometry

pub const meter = 1_000_000
pub const second = 1000
pub const longest_side = 200 * meter

pub type Time = Int where 0 <= it
pub type Coordinate = Int where 0 <= it <= longest_side
pub type Distance = Int where 0 <= it <= 2 * longest_side

// x runs from the left edge of the pitch, and y from the top edge.
pub data Point { x: Coordinate, y: Coordinate }

// The straight line from a to b is no longer than `length`, by Pythagoras.
pub spec fn is_within(a: Point, b: Point, length: Int) -> Bool {
  length >= 0 and (a.x - b.x) * (a.x - b.x) + (a.y - b.y) * (a.y - b.y) <= length * length
}

pub proof fn is_within_longer(a: Point, b: Point, length: Int, longer: Int) {
  require is_within(a, b, length), length <= longer
  claim is_within(a, b, longer)
}

pub fn squared_distance(a: Point, b: Point) -> Int {
  (a.x - b.x) * (a.x - b.x) + (a.y - b.y) * (a.y - b.y)
}

// Rounds up, so that comparing it with a whole length gives the exact answer.
pub fn distance(a: Point, b: Point) -> Distance {
  claim is_within(a, b, result) and not is_within(a, b, result - 1)

  square = squared_distance(a, b)
  root = square.isqrt()
  if root * root == square { root } else { root + 1 }
}

// `middle` is part / whole of the way from a to b, to within a micrometer.
spec fn is_share(middle: Int, a: Int, b: Int, part: Int, whole: Int) -> Bool {
  -whole < (middle - a) * whole - (b - a) * part < whole
}

spec fn share(a: Int, b: Int, part: Int, whole: Int) -> Int {
  opaque

  require 0 <= part <= whole and whole > 0
  claim is_share(result, a, b, part, whole) and min(a, b) <= result <= max(a, b)
  claim if part == 0 { result == a }
  claim if part == whole { result == b }

  a + (b - a) * part / whole
}

// What claims use for `between`, since their times have no limit.
pub spec fn partway(a: Point, b: Point, part: Int, whole: Int) -> Point {
  opaque

  require 0 <= part <= whole and whole > 0
  claim is_share(result.x, a.x, b.x, part, whole) and is_share(result.y, a.y, b.y, part, whole)
  claim if part == 0 or a == b { result == a }
  claim if part == whole { result == b }

  Point { x: share(a.x, b.x, part, whole), y: share(a.y, b.y, part, whole) }
}

// Returns the point that's part / whole of the way from a to b.
pub fn between(a: Point, b: Point, part: Int, whole: Int) -> Point {
  require 0 <= part <= whole and whole > 0
  claim result == partway(a, b, part, whole)
  claim if part == 0 { result == a }
  claim if part == whole { result == b }

  Point { x: a.x + (b.x - a.x) * part / whole, y: a.y + (b.y - a.y) * part / whole }
}
