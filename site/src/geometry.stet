// Points and straight edges, seen from above with y pointing down. Positions are whole numbers of
// ticks, so "touches" and "overlaps" have exact answers that no rounding can blur.
import json { Json }

pub const ticks_per_inch = 20
pub const ticks_per_tenth = ticks_per_inch / 10

// This range is far wider than a pallet. It lets the browser do the sums in plain numbers.
pub type Coordinate = Int where -10_000 <= it <= 10_000

pub data Point { x: Coordinate, y: Coordinate }
pub Point is Json

pub data Edge { from: Point, to: Point }

pub fn Point.new(x: Coordinate, y: Coordinate) -> Point { Point { x, y } }

pub fn Point.nearest(x: F64, y: F64) -> Point {
  Point(x.round().to_int_clamped(), y.round().to_int_clamped())
}

pub fn Point.plus(self, other: Point) -> Point { Point(@x + other.x, @y + other.y) }
pub fn Point.minus(self, other: Point) -> Point { Point(@x - other.x, @y - other.y) }

// The direction from the origin, clockwise from the right.
pub fn Point.degrees(self) -> F64 { F64(@y).atan2(F64(@x)).to_degrees() }

pub fn Point.squared_distance(self, other: Point) -> Int {
  (@x - other.x) * (@x - other.x) + (@y - other.y) * (@y - other.y)
}

// This is positive for a point on the right of someone who walks along the edge, and zero for one
// that's in line with it. Every outline runs clockwise, so the right is the inside.
pub fn Edge.side(self, point: Point) -> Int {
  (@to.x - @from.x) * (point.y - @from.y) - (@to.y - @from.y) * (point.x - @from.x)
}

// Most claims rest on `side`, so this pins it down without its formula. Walk some way along the
// edge and then some way to the right, each in `parts` of its length. Only the second walk counts.
pub proof fn side_is_distance_times_length(
  edge: Edge,
  point: Point,
  along: Int,
  right: Int,
  parts: Int,
) {
  spec dx = edge.to.x - edge.from.x
  spec dy = edge.to.y - edge.from.y
  claim if (point.x - edge.from.x) * parts == along * dx - right * dy
      and (point.y - edge.from.y) * parts == along * dy + right * dx {
    edge.side(point) * parts == right * (dx * dx + dy * dy)
  }
}

// Whether none of the points is outside the edge.
pub fn Edge.encloses(self, points: [Point]) -> Bool { points.all(point => @side(point) >= 0) }

pub fn Edge.passes_through(self, point: Point) -> Bool {
  @side(point) == 0
    and min(@from.x, @to.x) <= point.x <= max(@from.x, @to.x)
    and min(@from.y, @to.y) <= point.y <= max(@from.y, @to.y)
}

// The nearest point to this one that's in line with the edge.
pub fn Edge.foot_of(self, point: Point) -> Point {
  along = @to.minus(@from)
  share = F64(@side(point)) / F64(@from.squared_distance(@to))
  point.plus(Point.nearest(F64(along.y) * share, F64(-along.x) * share))
}

expect Edge { from: Point(0, 0), to: Point(40, 30) }.foot_of(Point(14, 23)) == Point(20, 15)

pub fn Edge.length(self) -> F64 { F64(@from.squared_distance(@to)).sqrt() }
