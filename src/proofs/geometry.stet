// Why rounding a place along a line never makes a player faster, or takes them too near its end.
part of geometry

// `partway` rounds back toward a, so it's no farther along than its share of the way.
proof fn share_falls_short(a: Int, b: Int, part: Int, whole: Int) {
  require 0 <= part <= whole and whole > 0

  spec middle = share(a, b, part, whole)
  claim (middle - a).abs() * whole <= (b - a).abs() * part
  claim (b - middle).abs() * whole >= (b - a).abs() * (whole - part)
}

proof fn factor_cancels(a: Int, b: Int, factor: Int) {
  require factor > 0, a * factor <= b * factor
  claim a <= b
}

proof fn squares_rise(a: Int, b: Int) {
  require 0 <= a <= b
  claim a * a <= b * b
}

proof fn share_of_gap(gap: Int, part: Int, whole: Int, square: Int) {
  require part >= 0, gap >= 0, whole >= 0, (part + gap) * (part + gap) <= square <= whole * whole
  claim (gap * gap) * (whole * whole) <= square * ((whole - part) * (whole - part))

  prove part + gap <= whole

  squares_rise(gap * whole, (part + gap) * (whole - part))
  prove ((part + gap) * (part + gap)) * ((whole - part) * (whole - part))
    <= square * ((whole - part) * (whole - part))
}

// If both sides of one right triangle are at most m / n of another's, so is its long side.
proof fn sides_scale(x: Int, y: Int, big_x: Int, big_y: Int, m: Int, n: Int) {
  require 0 <= x * n <= big_x * m, 0 <= y * n <= big_y * m
  claim (x * x + y * y) * (n * n) <= (big_x * big_x + big_y * big_y) * (m * m)
}

// Part of a journey at `speed` is no faster than that.
pub proof fn partway_keeps_to_speed(a: Point, b: Point, part: Int, whole: Int, speed: Int) {
  require 0 <= part <= whole and whole > 0, is_within(a, b, speed * whole)
  claim is_within(a, partway(a, b, part, whole), speed * part)

  share_falls_short(a.x, b.x, part, whole)
  middle = partway(a, b, part, whole)
  (x, y) = ((middle.x - a.x).abs(), (middle.y - a.y).abs())
  (big_x, big_y) = ((b.x - a.x).abs(), (b.y - a.y).abs())
  sides_scale(x, y, big_x, big_y, part, whole)
  prove big_x * big_x + big_y * big_y <= (speed * whole) * (speed * whole)
  factor_cancels(x * x + y * y, (speed * part) * (speed * part), whole * whole)
}

// Going `part` of the `whole` distance to b leaves at least `gap`, if there's room for both.
pub proof fn partway_keeps_its_distance(a: Point, b: Point, part: Int, whole: Int, gap: Int) {
  require 0 <= part <= whole and whole > 0 and gap >= 0, is_within(a, b, whole)
  require (part + gap) * (part + gap) <= squared_distance(a, b)
  claim squared_distance(partway(a, b, part, whole), b) >= gap * gap

  middle = partway(a, b, part, whole)
  (x, y) = ((b.x - middle.x).abs(), (b.y - middle.y).abs())
  (big_x, big_y) = ((b.x - a.x).abs(), (b.y - a.y).abs())
  sides_scale(big_x, big_y, x, y, whole, whole - part)
  prove x * x + y * y == squared_distance(middle, b)
  share_of_gap(gap, part, whole, big_x * big_x + big_y * big_y)
  factor_cancels(gap * gap, x * x + y * y, whole * whole)
}
