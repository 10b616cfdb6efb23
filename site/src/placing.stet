// Finding a free place on the pallet for an item.
import ./geometry { Point, ticks_per_inch }
import ./items { Item }
import ./load { Load }
import ./pieces { Notch, Piece, Pose, pallet_reach }

// The turns to try, in notches. Quarter turns come first, since they keep a load square.
const turns: List<Int> = List.filled_by(pieces.notches, i => i).sorted_by(turn => turn % 6)

// Stands an item near to `wanted`, as the piece at `index`. It's turned only if it has to be.
pub fn find_room(load: Load, index: Int, item: Item, wanted: Pose) -> Piece? {
  claim if result is some(piece) { piece.item == item and load.has_room(piece, index) }
  claim if load.has_room(Piece(item, wanted), index) { result?.pose == wanted }

  unmoved = Piece(item, wanted)
  if load.has_room(unmoved, index) { return unmoved }
  for turn in turns {
    notch = wanted.turned(turn).notch
    for at in spots(load, item, notch).sorted_by(spot => spot.squared_distance(wanted.at)) {
      piece = Piece(item, Pose { at, notch })
      if load.has_room(piece, index) { return piece }
    }

    if item.shape is :drum(_) { break }
  }

  none
}

fn spots(load: Load, item: Item, notch: Notch) -> List<Point> {
  piece = Piece(item, Pose(0, 0, notch))
  ys = stops(load, piece, point => point.y)
  stops(load, piece, point => point.x).flat_map(x => ys.map(y => Point(x, y)))
}

// Where to try a piece along one axis: at every inch, and flush with the pallet's edges and with
// each other piece, so that a gap that it only just fits is found too.
fn stops(load: Load, piece: Piece, axis: fn(Point) -> Int) -> List<Int> {
  (back, front) = extent(piece, axis)
  (first, last) = (-pallet_reach - back, pallet_reach - front)
  var found: List<Int> = [first, last]
  for stop in -pallet_reach..pallet_reach by ticks_per_inch { found.push(stop) }
  for other in load.pieces {
    (low, high) = extent(other, axis)
    for stop in [low - front, high - back] {
      if not found.has(stop) { found.push(stop) }
    }
  }

  found.filter(stop => first <= stop <= last)
}

// Where a piece begins and ends along one axis.
pub fn extent(piece: Piece, axis: fn(Point) -> Int) -> (Int, Int) {
  along = piece.outline.map(axis).sorted()
  (along[0], along[along.size - 1])
}
