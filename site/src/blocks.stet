// Convex blocks, and whether two of them overlap.
import ./geometry { Coordinate, Edge, Point }
import ./outlines { Spot, surrounds }

// The box round the corners settles most questions without looking at them.
pub type Block {
  pub readonly corners: List<Point>,
  left: Coordinate,
  top: Coordinate,
  right: Coordinate,
  bottom: Coordinate,
}
  claim every corner in @corners { @left <= corner.x <= @right and @top <= corner.y <= @bottom }
  claim any corner in @corners { corner.x == @left }
  claim any corner in @corners { corner.y == @top }
  claim any corner in @corners { corner.x == @right }
  claim any corner in @corners { corner.y == @bottom }

pub fn Block.new(take corners: List<Point>) -> Block {
  require not corners.is_empty()
  claim result.corners == corners

  var low = corners[0], high = corners[0]
  for corner in corners {
    low = Point(min(low.x, corner.x), min(low.y, corner.y))
    high = Point(max(high.x, corner.x), max(high.y, corner.y))
  }

  Block { corners, left: low.x, top: low.y, right: high.x, bottom: high.y }
}

// Whether the block is in the square that reaches this far from the origin.
pub fn Block.is_within(self, reach: Coordinate) -> Bool {
  claim result == every corner in @corners { corner.x.abs() <= reach and corner.y.abs() <= reach }

  -reach <= @left and @right <= reach and -reach <= @top and @bottom <= reach
}

// Blocks don't overlap if a straight fence could run between them. Both may touch it.
pub spec fn can_be_fenced_off(a: Block, b: Block) -> Bool {
  any fence: Edge { divides(fence, a, b) or divides(fence, b, a) }
}

pub proof fn fenced_blocks_share_no_spot(a: Block, b: Block, spot: Spot) {
  require can_be_fenced_off(a, b)
  claim not (surrounds(a.corners, spot) and surrounds(b.corners, spot))

  prove every fence: Edge {
    if divides(fence, a, b) or divides(fence, b, a) {
      not (surrounds(a.corners, spot) and surrounds(b.corners, spot))
    }
  } by {
    if divides(fence, a, b) {
      outlines.fence_parts(fence, a.corners, b.corners, spot)
    } else {
      outlines.fence_parts(fence, b.corners, a.corners, spot)
    }
  }
}

pub fn are_apart(a: Block, b: Block) -> Bool {
  claim if result { can_be_fenced_off(a, b) }

  is_boxed_off(a, b) or is_boxed_off(b, a) or has_dividing_side(a, b) or has_dividing_side(b, a)
}

fn is_boxed_off(a: Block, b: Block) -> Bool {
  claim if result { can_be_fenced_off(a, b) }

  prove if a.right <= b.left {
    divides(Edge { from: Point(a.right, 0), to: Point(a.right, 1) }, a, b)
  }

  prove if a.bottom <= b.top {
    divides(Edge { from: Point(1, a.bottom), to: Point(0, a.bottom) }, a, b)
  }

  a.right <= b.left or a.bottom <= b.top
}

fn has_dividing_side(a: Block, b: Block) -> Bool {
  claim if result { can_be_fenced_off(a, b) }

  for i, from in a.corners {
    if divides(Edge { from, to: a.corners[(i + 1) % a.corners.size] }, a, b) { return true }
  }

  false
}

fn divides(fence: Edge, inner: Block, outer: Block) -> Bool {
  fence.from != fence.to
    and outer.corners.all(corner => fence.side(corner) <= 0)
    and fence.encloses(inner.corners)
}
