// How the film winds on as the pallet spins. It's worked out as the pallet sees it, with the load
// standing still and the roll going round it clockwise.
import ./geometry { Edge, Point }

// Where the roll stands in the warehouse, in degrees and ticks from the turntable's middle.
const mast_bearing = 215.0
const mast_distance = 1270.0

// The film goes on during the first turn, and the pallet slows down during the second.
pub const full_spin = 720.0

// How far the pallet has turned at a time from 0 to 1. It starts and stops gently.
pub fn degrees_at(time: F64) -> F64 { full_spin * time * time * (3.0 - 2.0 * time) }

pub fn roll_at(degrees: F64) -> Point {
  angle = (mast_bearing + degrees).to_radians()
  Point.nearest(mast_distance * angle.cos(), mast_distance * angle.sin())
}

// The film during the first turn: from where it was pinned, along the load, and out to the roll.
pub fn strand(path: [Edge], degrees: F64) -> List<Point> {
  roll = roll_at(degrees)
  pin = leaving_corner(path, roll_at(0.0))
  var laid = (leaving_corner(path, roll) - pin).floor_mod(path.size)

  // The film leaves from the pin both when it sets out and when it has come all the way round.
  if laid == 0 and degrees > 180.0 { laid = path.size }
  List.filled_by(laid + 1, i => path[(pin + i) % path.size].from) + [roll]
}

// The film leaves the load at the start of the first edge that faces the roll.
fn leaving_corner(path: [Edge], roll: Point) -> Int {
  for i, edge in path {
    next = (i + 1) % path.size
    if edge.side(roll) >= 0 and path[next].side(roll) < 0 { return next }
  }

  panic("the roll is outside every load")
}
