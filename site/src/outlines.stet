// What it means for a spot to be inside an outline, which needn't be convex. This is all for the
// prover, and none of it runs.
import ./geometry { Edge, Point }

// The spot at x / parts and y / parts. It can lie between ticks, so no sliver is too thin to have
// one.
pub spec data Spot { x: Int, y: Int, parts: Int }

// This is the usual test for a point in a polygon. A spot on the outline itself counts as if it
// were a hair to the right and down, so two outlines that only touch don't share it.
pub spec fn surrounds(outline: [Point], spot: Spot) -> Bool {
  spot.parts > 0 and laps(outline, spot) != 0
}

// How many times the outline goes clockwise round the spot.
pub spec fn laps(outline: [Point], spot: Spot) -> Int {
  last = outline.last() else return 0
  crossings(outline, spot) + crossing(last, outline[0], spot)
}

spec fn crossings(path: [Point], spot: Spot) -> Int {
  if path.size < 2 { return 0 }
  crossings(path[..path.size - 1], spot) + crossing(path[path.size - 2], path[path.size - 1], spot)
}

// This is 1 for a side that goes down past the spot's right, and -1 for one that goes up past it.
spec fn crossing(from: Point, to: Point, spot: Spot) -> Int {
  if spans(from, to, spot) and side(from, to, spot) > 0 { return 1 }
  if spans(to, from, spot) and side(to, from, spot) > 0 { return -1 }
  0
}

spec fn spans(top: Point, bottom: Point, spot: Spot) -> Bool {
  not is_below(top, spot) and is_below(bottom, spot)
}

spec fn is_below(point: Point, spot: Spot) -> Bool { point.y * spot.parts > spot.y }

// This is like `Edge.side`, but for a spot.
spec fn side(from: Point, to: Point, spot: Spot) -> Int {
  (to.x - from.x) * (spot.y - from.y * spot.parts)
    - (to.y - from.y) * (spot.x - from.x * spot.parts)
}

// A check on the definition: an L surrounds its upright and its foot, and not its hollow.
pub proof fn an_ell_surrounds_its_arms(x: Int, y: Int) {
  spec ell = [Point(0, 0), Point(2, 0), Point(2, 4), Point(9, 4), Point(9, 6), Point(0, 6)]
  claim surrounds(ell, Spot { x, y, parts: 10 })
    == ((0 <= x < 20 and 0 <= y < 60) or (0 <= x < 90 and 40 <= y < 60))
}

// The two halves of a six-sided outline run along the cut in opposite directions, so it cancels
// out.
pub proof fn halves_add_up(outline: [Point], spot: Spot) {
  require outline.size == 6
  claim laps(outline, spot)
    == laps([outline[0], outline[1], outline[2], outline[5]], spot)
      + laps([outline[2], outline[3], outline[4], outline[5]], spot)
}

// Outlines whose corners are on opposite sides of a fence have no spot in common.
pub proof fn fence_parts(fence: Edge, inner: [Point], outer: [Point], spot: Spot) {
  require fence.from != fence.to
  require every corner in inner { fence.side(corner) >= 0 }
  require every corner in outer { fence.side(corner) <= 0 }
  claim not (surrounds(inner, spot) and surrounds(outer, spot))

  if surrounds(inner, spot) and surrounds(outer, spot) {
    stays_behind(fence, inner, spot)
    stays_behind(Edge { from: fence.to, to: fence.from }, outer, spot)
  }
}

// A spot that's on the fence itself is behind it from just one of its two sides.
spec fn is_behind(fence: Edge, spot: Spot) -> Bool {
  (from, to) = (fence.from, fence.to)
  owns_line = to.y < from.y or (to.y == from.y and to.x > from.x)
  side(from, to, spot) > 0 or (side(from, to, spot) == 0 and owns_line)
}

proof fn stays_behind(fence: Edge, outline: [Point], spot: Spot) {
  require fence.from != fence.to and surrounds(outline, spot)
  require every corner in outline { fence.side(corner) >= 0 }
  claim is_behind(fence, spot)

  // Otherwise every side would pass the spot on the same hand, and the crossings would cancel out.
  if not is_behind(fence, spot) {
    is_right = fence.to.y < fence.from.y
    prove every top in outline {
      every bottom in outline {
        if spans(top, bottom, spot) { (side(top, bottom, spot) > 0) == is_right }
      }
    } by {
      passes_on_one_hand(fence, top, bottom, spot)
    }

    crossings_cancel(outline, spot, is_right)
  }
}

proof fn passes_on_one_hand(fence: Edge, top: Point, bottom: Point, spot: Spot) {
  require fence.from != fence.to and spot.parts > 0 and not is_behind(fence, spot)
  require fence.side(top) >= 0 and fence.side(bottom) >= 0 and spans(top, bottom, spot)
  claim (side(top, bottom, spot) > 0) == (fence.to.y < fence.from.y)

  // Where the side is level with the spot, it's behind the fence, since both of its ends are.
  depth = fence.side(top) * (bottom.y * spot.parts - spot.y)
    + fence.side(bottom) * (spot.y - top.y * spot.parts)
  prove depth >= 0
  prove depth
    == side(fence.from, fence.to, spot) * (bottom.y - top.y)
      - side(top, bottom, spot) * (fence.to.y - fence.from.y)
}

proof fn crossings_cancel(path: [Point], spot: Spot, is_right: Bool) {
  require not path.is_empty()
  require every top in path {
    every bottom in path {
      if spans(top, bottom, spot) { (side(top, bottom, spot) > 0) == is_right }
    }
  }

  claim crossings(path, spot) + crossing(path[path.size - 1], path[0], spot) == 0

  if path.size > 1 { crossings_cancel(path[..path.size - 1], spot, is_right) }
}
