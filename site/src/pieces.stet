// An item, standing somewhere.
import json { Json }
import ./blocks { Block }
import ./compass
import ./geometry { Point, ticks_per_inch }
import ./items { Item }
import ./outlines { Spot, laps, surrounds }

// The pallet is six feet square, with the origin at its middle.
pub const pallet_reach = 36 * ticks_per_inch

// An item turns by notches of 15 degrees.
pub const notches = 24
pub type Notch = Int where 0 <= it < notches

pub data Pose { at: Point, notch: Notch = 0 }
pub Pose is Json

pub fn Pose.new(x: Int, y: Int, notch: Notch) -> Pose { Pose { at: Point(x, y), notch } }
pub fn Pose.bearing(self) -> Int { @notch * compass.bearings / notches }
pub fn Pose.degrees(self) -> Int { @notch * 360 / notches }

pub fn Pose.turned(self, by: Int) -> Pose {
  Pose { at: @at, notch: (@notch + by).floor_mod(notches) }
}

pub type Piece {
  pub readonly item: Item,
  pub readonly pose: Pose,
  pub readonly outline: List<Point>,
  pub readonly sharp_corners: List<Point>,
  pub readonly blocks: List<Block>,
}
  // The outline is the item's shape, turned and then moved to where it stands.
  claim @outline.size == @item.shape.outline().size
  claim every i, corner in @outline { corner == placed(@item.shape.outline()[i], @item, @pose) }
  // The sharp corners are those corners of the outline that the item names.
  claim @sharp_corners.size == @item.sharp_corners.size
  claim every i, place in @item.sharp_corners { @outline.get(place) == @sharp_corners[i] }
  // The blocks have the outline's corners, and no others.
  claim every corner in @outline {
    any block in @blocks { block.corners.has(corner) }
  }
  claim every block in @blocks {
    every corner in block.corners { @outline.has(corner) }
  }
  // Between them, they cover just what the outline does.
  claim every spot: Spot {
    laps(@outline, spot) == @blocks.sum(block => laps(block.corners, spot))
  }

spec fn placed(corner: Point, item: Item, pose: Pose) -> Point {
  compass.rotate(corner, if item.shape is :drum(_) { 0 } else { 2 * pose.notch }).plus(pose.at)
}

pub fn Piece.new(item: Item, pose: Pose) -> Piece {
  claim result.item == item and result.pose == pose

  // Turning a drum doesn't change its outline, and would only dent it by rounding.
  bearing = if item.shape is :drum(_) { 0 } else { pose.bearing() }
  outline = item.shape.outline().map(corner => compass.rotate(corner, bearing).plus(pose.at))
  sharp_corners = item.sharp_corners.map(i => outline[i])
  Piece { item, pose, outline, sharp_corners, blocks: convex_parts(outline) }
}

// Only an L has six corners, and it's cut in two at its elbow. The other shapes are convex already.
fn convex_parts(outline: [Point]) -> List<Block> {
  claim every spot: Spot {
    laps(outline, spot) == result.sum(block => laps(block.corners, spot))
  } by {
    if outline.size == 6 { outlines.halves_add_up(outline, spot) }
  }

  [top_left, top_right, nook, toe_top, toe, heel] = outline else return [Block(outline)]
  [Block([top_left, top_right, nook, heel]), Block([nook, toe_top, toe, heel])]
}

pub fn Piece.is_on_pallet(self) -> Bool {
  claim result == not overhangs(self)

  @blocks.all(block => block.is_within(pallet_reach))
}

// The pallet's edges are three feet from its middle.
pub spec fn overhangs(piece: Piece) -> Bool {
  any corner in piece.outline { corner.x.abs() > 720 or corner.y.abs() > 720 }
}

pub spec fn do_not_overlap(a: Piece, b: Piece) -> Bool {
  every ours in a.blocks {
    every theirs in b.blocks { blocks.can_be_fenced_off(ours, theirs) }
  }
}

// This is an overlap as the player would see it, with no mention of blocks or fences.
pub spec fn share_a_spot(a: Piece, b: Piece) -> Bool {
  any spot: Spot { surrounds(a.outline, spot) and surrounds(b.outline, spot) }
}

proof fn fenced_pieces_share_no_spot(a: Piece, b: Piece, spot: Spot) {
  require do_not_overlap(a, b)
  claim not (surrounds(a.outline, spot) and surrounds(b.outline, spot))

  prove every ours in a.blocks {
    every theirs in b.blocks {
      not (surrounds(ours.corners, spot) and surrounds(theirs.corners, spot))
    }
  } by {
    blocks.fenced_blocks_share_no_spot(ours, theirs, spot)
  }
}

pub fn Piece.is_clear_of(self, other: Piece) -> Bool {
  claim if result { do_not_overlap(self, other) and do_not_overlap(other, self) }
  claim if result {
    not share_a_spot(self, other) and not share_a_spot(other, self)
  }

  prove every spot: Spot {
    if do_not_overlap(self, other) {
      not (surrounds(@outline, spot) and surrounds(other.outline, spot))
    }
  } by {
    fenced_pieces_share_no_spot(self, other, spot)
  }

  @blocks.all(ours => other.blocks.all(theirs => blocks.are_apart(ours, theirs)))
}
