// Keeps track of what's covered on the pitch, so that a label can go where there's room.

// A rectangle in pixels, by its center and size.
pub data Area { x: F64, y: F64, width: F64, height: F64 }

// It holds the squares of a grid, so a look takes no longer when the pitch is crowded.
pub type Room { pitch_length: F64, pitch_width: F64, covered: Set<(Int, Int)> }

const square_size = 4.0
const clearance = 0.5

// The first and last squares that a stretch touches, along one axis.
fn squares(center: F64, size: F64) -> (Int, Int) {
  half = size / 2.0 + clearance
  (square_at(center - half), square_at(center + half))
}

fn square_at(pixels: F64) -> Int {
  (pixels / square_size).floor().to_int() else panic("a place in the picture is finite")
}

pub fn Room.new(pitch_length: F64, pitch_width: F64) -> Room {
  Room { pitch_length, pitch_width, covered: Set() }
}

pub fn Room.cover(edit self, area: Area) {
  (left, right) = squares(area.x, area.width)
  (top, bottom) = squares(area.y, area.height)
  for x in left..=right {
    for y in top..=bottom { _ = @covered.add((x, y)) }
  }
}

// The area's center is on the pitch, so the page won't cut it off, and none of it is covered.
pub fn Room.is_free(self, area: Area) -> Bool {
  if not (0.0 <= area.x <= @pitch_length and 0.0 <= area.y <= @pitch_width) { return false }
  (left, right) = squares(area.x, area.width)
  (top, bottom) = squares(area.y, area.height)
  for x in left..=right {
    for y in top..=bottom {
      if @covered.has((x, y)) { return false }
    }
  }

  true
}
