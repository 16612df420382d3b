// Helpers that several test files share.
import ./geometry { Point, meter }

// A point in whole meters.
pub fn spot(x: Int, y: Int) -> Point { Point { x: x * meter, y: y * meter } }
