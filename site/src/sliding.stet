// Where a piece ends up when it's pushed or turned among the others. This only proposes poses, and
// the Load decides whether they fit.
import ./compass
import ./geometry { Point, ticks_per_inch }
import ./load { Load }
import ./pieces { Pose }

// A piece that's held this near to a gap drops into it.
const gap_pull = 3 * ticks_per_inch

// To make room for a turn, a piece may be shoved this far for each notch, and this far in all.
const room_per_notch = 5 * ticks_per_inch
const turning_room = 16 * ticks_per_inch

// A search for room tries rings that are this many ticks apart.
const ring_gap = 6

// Even the longest is shorter than any item is thick, so a step never passes through one.
const step_lengths = [48, 12, 4, 1]

// Slides a piece as near to the target as it goes, round whatever it meets.
pub fn push(load: Load, index: Int, target: Point) -> Pose {
  creep(load, index, load.pieces[index].pose, target)
}

// Like `push`, but if the piece is left far behind, it's lifted over to any room at the target.
pub fn drag(load: Load, index: Int, target: Point) -> Pose {
  wanted = Pose { ..load.pieces[index].pose, at: target }
  if load.can_move(index, wanted) { return wanted }
  pushed = push(load, index, target)
  if pushed.at.squared_distance(target) <= (2 * gap_pull).pow(2) { return pushed }
  room_near(load, index, wanted, gap_pull) else pushed
}

// Turns a piece, and backs it away from whatever it would hit. It's none if there's no room.
pub fn turn(load: Load, index: Int, from: Pose, notches: Int) -> Pose? {
  claim if result is some(pose) {
    pose.notch == from.turned(notches).notch and stays_close(from, pose)
  }

  claim if load.can_move(index, from.turned(notches)) { result == from.turned(notches) }

  wanted = from.turned(notches)
  if load.can_move(index, wanted) { return wanted }
  clockwise = notches.floor_mod(pieces.notches)
  reach = min(room_per_notch * min(clockwise, pieces.notches - clockwise), turning_room)

  // The search looks beyond that reach, since a narrow gap may only be found from its far end.
  pose = try room_near(load, index, wanted, turning_room + ring_gap)
  if pose.at.squared_distance(from.at) <= reach * reach { pose } else { none }
}

// A turn shifts a piece by at most 5 inches for each 15 degrees, counted the shorter way round, and
// never by more than 16 inches.
pub spec fn stays_close(from: Pose, to: Pose) -> Bool {
  one_way = (to.degrees() - from.degrees()).abs()
  inches = min(5 * min(one_way, 360 - one_way) / 15, 16)
  to.at.squared_distance(from.at) <= (inches * 20) * (inches * 20)
}

// Searches outward in rings for a place that fits.
fn room_near(load: Load, index: Int, wanted: Pose, reach: Int) -> Pose? {
  claim if result is some(pose) { pose.notch == wanted.notch }

  for radius in ring_gap..=reach by ring_gap {
    for spot in ring(wanted.at, radius) {
      pose = Pose { ..wanted, at: spot }
      if load.can_move(index, pose) { return creep(load, index, pose, wanted.at) }
    }
  }

  none
}

fn creep(load: Load, index: Int, from: Pose, target: Point) -> Pose {
  claim result.notch == from.notch

  var pose = from
  for length in step_lengths {
    while best_step(load, index, pose, target, length) is some(spot) { pose.at = spot }
  }

  pose
}

// Of the steps that get closer to the target, the closest one that fits.
fn best_step(load: Load, index: Int, from: Pose, target: Point, length: Int) -> Point? {
  distance = from.at.squared_distance(target)
  var spots = ring(from.at, length).filter(spot => spot.squared_distance(target) < distance)
  spots.sort_by(spot => spot.squared_distance(target))
  spots.first_where(spot => load.can_move(index, Pose { ..from, at: spot }))
}

fn ring(center: Point, radius: Int) -> List<Point> {
  List.filled_by(compass.bearings, bearing => center.plus(compass.toward(bearing, radius)))
}
