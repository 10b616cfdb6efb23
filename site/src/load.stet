// Everything that's on the pallet. Only this file can make or change a Load, so no gesture, undo or
// saved game can lose an item, double one, or put one on top of another.
import ./geometry { Point }
import ./items { Item }
import ./pieces { Piece, Pose }

pub type Load { pub readonly pieces: List<Piece> }
  claim every i, a in @pieces {
    every j, b in @pieces { i == j or pieces.do_not_overlap(a, b) }
  }
  claim every i, a in @pieces {
    every j, b in @pieces { i == j or not pieces.share_a_spot(a, b) }
  }
  claim every piece in @pieces { not pieces.overhangs(piece) }

// The load has each item of the list once, and nothing else.
pub spec fn is_complete(load: Load, packing_list: [Item]) -> Bool {
  load.pieces.size == packing_list.size
    and every i, piece in load.pieces { piece.item == packing_list[i] }
}

// Sets out a packing list. It's none unless there's one pose for each item, and they all fit.
pub fn Load.of(packing_list: [Item], poses: [Pose]) -> Load? {
  claim if result is some(load) {
    load.pieces.size == packing_list.size
      and every i, piece in load.pieces { piece.item == packing_list[i] and piece.pose == poses[i] }
  }

  if poses.size != packing_list.size { return none }
  var load = Load { pieces: [] }
  for i, item in packing_list {
    // A saved pose may be so far off that its corners would be out of a Coordinate's range.
    if max(poses[i].at.x.abs(), poses[i].at.y.abs()) > pieces.pallet_reach { return none }
    piece = Piece(item, poses[i])
    if not load.has_room(piece, i) { return none }
    load.pieces.push(piece)
  }

  load
}

pub fn Load.empty() -> Load { Load { pieces: [] } }

pub fn Load.items(self) -> List<Item> { @pieces.map(piece => piece.item) }
pub fn Load.poses(self) -> List<Pose> { @pieces.map(piece => piece.pose) }

// The average of the pieces' positions.
pub fn Load.middle(self) -> Point {
  (x, y) = (@pieces.sum(piece => piece.pose.at.x), @pieces.sum(piece => piece.pose.at.y))
  Point(x / @pieces.size, y / @pieces.size)
}

pub fn Load.corners(self) -> List<Point> {
  claim every piece in @pieces {
    every corner in piece.outline { result.has(corner) }
  }

  claim every corner in result {
    any piece in @pieces { piece.outline.has(corner) }
  }

  @pieces.flat_map(piece => piece.outline)
}

pub fn Load.sharp_corners(self) -> List<Point> {
  claim every piece in @pieces {
    every corner in piece.sharp_corners { result.has(corner) }
  }

  claim every corner in result {
    any piece in @pieces { piece.sharp_corners.has(corner) }
  }

  @pieces.flat_map(piece => piece.sharp_corners)
}

pub fn Load.can_move(self, index: Int, pose: Pose) -> Bool {
  @has_room(Piece(@pieces[index].item, pose), index)
}

// Moves one piece, unless something is in the way.
pub fn Load.move(edit self, index: Int, pose: Pose) {
  require 0 <= index < @pieces.size
  claim @pieces.size == old @pieces.size
  claim every i, was in old @pieces {
    if i == index { @pieces[i].item == was.item } else { @pieces[i] == was }
  }

  claim if old @can_move(index, pose) { @pieces[index].pose == pose } else { self == old self }

  piece = Piece(@pieces[index].item, pose)
  if @has_room(piece, index) { @pieces[index] = piece }
}

// The load with `piece` in place of the one at `index`, or added if that's just past the end.
pub fn Load.with_piece(self, piece: Piece, index: Int) -> Load {
  require 0 <= index <= @pieces.size and @has_room(piece, index)

  var changed = copy @pieces
  if index == changed.size { changed.push(piece) } else { changed[index] = piece }
  Load { pieces: changed }
}

pub fn Load.without(self, index: Int) -> Load {
  require 0 <= index < @pieces.size
  claim result.pieces.size == @pieces.size - 1
  claim every i, piece in result.pieces {
    piece == @pieces[if i < index { i } else { i + 1 }]
  }

  var rest = copy @pieces
  _ = rest.remove(index)
  Load { pieces: rest }
}

// Whether `piece` could be the one at `index`.
pub fn Load.has_room(self, piece: Piece, index: Int) -> Bool {
  piece.is_on_pallet() and @pieces.size.all_below(i => i == index or piece.is_clear_of(@pieces[i]))
}
