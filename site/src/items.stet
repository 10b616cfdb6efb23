// The things that can be on a packing list. Sizes are in whole inches.
import json { Json }
import ./compass
import ./geometry { Point, ticks_per_inch }
import ./labels { Label }

pub type Shape =
  | drum(diameter: Int)
  | plank(length: Int, width: Int)
  | crate(width: Int, depth: Int)
  | ell(width: Int, depth: Int, arm: Int)

pub Shape is Json

pub table Kind | label: Str | outward_corners: List<Int> {
  drum         | "Drum"     | []
  plank        | "Plank"    | [0, 1, 2, 3]
  crate        | "Crate"    | [0, 1, 2, 3]
  ell          | "L"        | [0, 1, 3, 4, 5]
}

pub data Item {
  name: Label,
  shape: Shape,
  is_wobbly: Bool = false,
  // These are places in the shape's outline. Its other corners are worn smooth.
  sharp_corners: List<Int> = [],
}

pub Item is Json

pub fn Shape.kind(self) -> Kind {
  match self {
    :drum(_) => :drum
    :plank(_, _) => :plank
    :crate(_, _) => :crate
    :ell(_, _, _) => :ell
  }
}

// The corners in ticks, clockwise from the top left, about the point that the shape turns on.
pub fn Shape.outline(self) -> List<Point> {
  match self {
    :drum(diameter) => List.filled_by(compass.bearings, i => compass.toward(i, half(diameter)))
    :plank(width, depth) | :crate(width, depth) => {
      (x, y) = (half(width), half(depth))
      [Point(-x, -y), Point(x, -y), Point(x, y), Point(-x, y)]
    }
    :ell(width, depth, arm) => {
      (x, y) = (half(width), half(depth))
      nook = Point(arm * ticks_per_inch - x, y - arm * ticks_per_inch)
      [Point(-x, -y), Point(nook.x, -y), nook, Point(x, nook.y), Point(x, y), Point(-x, y)]
    }
  }
}

// The distance from the middle to the furthest corner, which the first corner always is.
pub fn Shape.radius(self) -> Int { @outline()[0].squared_distance(Point(0, 0)).isqrt() }

// Half of a size, in ticks.
pub fn half(inches: Int) -> Int { inches * ticks_per_inch / 2 }
