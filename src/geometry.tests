import ./fixtures { spot }

expect distance(spot(1, 2), spot(4, 6)) == 5 * meter
expect distance(spot(7, 7), spot(7, 7)) == 0
expect distance(spot(0, 0), spot(200, 200)) == 282_842_713
expect between(spot(10, 20), spot(2, 24), 1, 4) == spot(8, 21)

test "a point between two others is on the line, at the right share of it" (
  a: Point,
  b: Point,
  part: u8,
) {
  middle = between(a, b, part, 255)
  expect (distance(a, middle) - distance(a, b) * part / 255).abs() <= 3
  expect (distance(middle, b) - distance(a, b) * (255 - part) / 255).abs() <= 3
}
