// Turning points, to the nearest tick.
import math { tau }
import ./geometry { Point }

// A drum has a side for each of these bearings, and an item turns by two of them at a time.
pub const bearings = 48

// Turns a point clockwise about the origin.
pub fn rotate(point: Point, bearing: Int) -> Point {
  (cos, sin) = directions[bearing.floor_mod(bearings)]
  (x, y) = (F64(point.x), F64(point.y))
  Point.nearest(x * cos - y * sin, x * sin + y * cos)
}

pub fn toward(bearing: Int, distance: Int) -> Point { rotate(Point(distance, 0), bearing) }

// These are worked out when the page is built, so that a saved load fits in every browser. They're
// rounded so that the sine of 30 degrees is exactly a half, which keeps shapes symmetrical.
const directions: List<(F64, F64)> = List.filled_by(bearings, bearing => {
  angle = F64(bearing) * tau / F64(bearings)
  (angle.cos().round_to(9), angle.sin().round_to(9))
})

expect rotate(Point(100, 20), 12) == Point(-20, 100)
expect toward(4, 101) == Point(87, 51) and toward(-20, 101) == Point(-87, -51)
