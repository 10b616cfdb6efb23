import ./geometry { Edge }
import ./items { Shape }
import ./order_book

const shapes: List<Shape> = [:drum(10), :plank(30, 4), :crate(8, 8), :ell(20, 16, 6)]

type Pick = Int where 0 <= it < 4
type Near = Int where -40 <= it <= 40

fn piece(shape: Shape, x: Int, y: Int, notch: Notch = 0) -> Piece {
  Piece(Item { name: "Thing", shape }, Pose(x, y, notch))
}

test "an L turns clockwise about its middle" {
  corners = piece(:ell(20, 16, 6), 10, 0, notch: 6).outline.map(corner => (corner.x, corner.y))
  expect corners == [(170, -200), (170, -80), (-30, -80), (-30, 200), (-150, 200), (-150, -200)]
}

test "a shape's first size runs across, and its corners are numbered from the top left" {
  item = Item {
    name: "Thing",
    shape: each(Shape.crate(14, 11), :plank(14, 11)),
    sharp_corners: [1],
  }

  thing = Piece(item, Pose(0, 0, 0))
  expect thing.outline == [Point(-140, -110), Point(140, -110), Point(140, 110), Point(-140, 110)]
  expect thing.sharp_corners == [Point(140, -110)]
}

test "at every notch, each corner of every item is on the tick that's nearest its true place" {
  notch = each(0..notches)
  (cos, sin) = (F64(notch * 15).to_radians().cos(), F64(notch * 15).to_radians().sin())
  for item in order_book.all.flat_map(order => order.items) {
    if item.shape is :drum(_) { continue }
    outline = Piece(item, Pose(30, -70, notch)).outline
    for i, corner in item.shape.outline() {
      (x, y) = (F64(corner.x), F64(corner.y))
      expect F64(outline[i].x).is_near(x * cos - y * sin + 30.0, 0.501)
      expect F64(outline[i].y).is_near(x * sin + y * cos - 70.0, 0.501)
    }
  }
}

// A block with a dent would keep other items out of a place where they fit.
test "at every notch, every item's blocks are convex" {
  notch = each(0..notches)
  for item in order_book.all.flat_map(order => order.items) {
    for block in Piece(item, Pose(0, 0, notch)).blocks {
      for i, from in block.corners {
        side = Edge { from, to: block.corners[(i + 1) % block.corners.size] }
        expect side.from != side.to and side.encloses(block.corners)
      }
    }
  }
}

test "pieces may touch, but not overlap by a tick" {
  crate = piece(:crate(8, 8), 0, 0)
  expect crate.is_clear_of(piece(:drum(10), 180, 0))
  expect not crate.is_clear_of(piece(:drum(10), 179, 0))
}

test "a drum fits in the nook of an L" {
  ell = piece(:ell(20, 16, 6), 0, 0)
  expect ell.is_clear_of(piece(:drum(10), 20, -60))
  expect not ell.is_clear_of(piece(:drum(10), 19, -60))
  expect not ell.is_clear_of(piece(:drum(10), 20, -59))
}

test "crossed planks overlap, and so does a piece that's inside another" {
  expect not piece(:plank(30, 4), 0, 0).is_clear_of(piece(:plank(30, 4), 0, 0, notch: 6))
  expect not piece(:drum(20), 0, 0).is_clear_of(piece(:crate(4, 4), 10, 10))
}

test "a piece may reach the pallet's edge, and no further" {
  (x, y) = each((1, 0), (-1, 0), (0, 1), (0, -1))
  expect piece(:drum(10), x * 620, y * 620).is_on_pallet()
  expect not piece(:drum(10), x * 621, y * 621).is_on_pallet()
}

test "rounding leaves every drum convex" {
  drum = piece(:drum(each(8..=24)), 0, 0, notch: each(0..notches))
  expect sides(drum).all(side => side.encloses(drum.outline))
}

fn sides(of: Piece) -> List<Edge> {
  corners = of.outline
  List.filled_by(corners.size, i => Edge { from: corners[i], to: corners[(i + 1) % corners.size] })
}

// This is negative if each edge has its ends on opposite sides of the other, and positive if they
// surely don't meet.
fn crossing(a: Edge, b: Edge) -> Int {
  max(a.side(b.from).sign() * a.side(b.to).sign(), b.side(a.from).sign() * b.side(a.to).sign())
}

// A ray from a point that's inside an outline crosses it an odd number of times.
fn has_inside(outer: Piece, point: Point) -> Bool {
  crossed = sides(outer).filter(side => (side.from.y > point.y) != (side.to.y > point.y))
  crossed.count(side => (side.side(point) > 0) == (side.to.y > side.from.y)) % 2 == 1
}

test "pieces overlap just when their outlines cross or nest" (
  first: Pick,
  second: Pick,
  x: Near,
  y: Near,
  turns: (Notch, Notch),
) {
  a = piece(shapes[first], 0, 0, notch: turns.0)
  b = piece(shapes[second], x * 9, y * 9, notch: turns.1)
  closest = sides(a).flat_map(ours => sides(b).map(theirs => crossing(ours, theirs))).min()
  is_nested = has_inside(a, b.outline[0]) or has_inside(b, a.outline[0])
  if closest == -1 { expect not a.is_clear_of(b) }
  if closest == 1 { expect a.is_clear_of(b) != is_nested }
}

// If any straight line parts two blocks, then so does one that runs through two of their corners.
fn can_be_parted(a: Block, b: Block) -> Bool {
  corners = a.corners + b.corners
  for from in corners {
    for to in corners {
      (there, back) = (Edge { from, to }, Edge { from: to, to: from })
      if from != to and there.encloses(a.corners) and back.encloses(b.corners) { return true }
    }
  }

  false
}

// The test above says nothing of pieces that only touch, which is how a tight load stands.
test "a piece that closes in on another is stopped only once they'd overlap" (
  first: Pick,
  second: Pick,
  turns: (Notch, Notch),
  bearing: Near,
) {
  set_time_limit(120s)
  a = piece(shapes[first], 0, 0, notch: turns.0)
  for distance in reverse 0..620 {
    at = compass.toward(bearing, distance)
    b = piece(shapes[second], at.x, at.y, notch: turns.1)
    if not a.is_clear_of(b) {
      expect a.blocks.any(ours => b.blocks.any(theirs => not can_be_parted(ours, theirs)))
      return
    }
  }
}
