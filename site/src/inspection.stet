// Whether a load is fit to wrap.
import ./film
import ./geometry { Edge, Point, ticks_per_inch }
import ./load { Load }
import ./pieces { Piece }

// A sharp corner is buried once it's this far from the film on every side.
pub const burial_depth = 2 * ticks_per_inch

// This many tenths of an inch go round the pallet itself, and so round any load.
pub const ample_roll = 8 * pieces.pallet_reach / geometry.ticks_per_tenth

pub type Inspection {
  pub readonly path: List<Edge>,
  // The tenths of an inch that would be left on the roll. It's negative if the film won't reach.
  pub readonly spare: Int,
  pub readonly loose_pieces: List<Piece>,
  pub readonly bare_corners: List<Point>,
}

// `roll` is the film that there is, in tenths of an inch.
pub fn inspect(load: Load, roll: Int) -> Inspection {
  claim film.is_taut_around(result.path, load.corners())
  claim result.path == film.around(load.corners())  // So it's the same whatever the roll.
  claim result.spare == roll - film.length(result.path)
  claim result.loose_pieces == load.pieces.filter(piece => can_topple(piece, result.path))
  claim result.bare_corners == load.pieces
    .flat_map(piece => piece.sharp_corners)
    .filter(corner => not is_deep_inside(corner, result.path))
  claim result.has_passed()
    == (result.spare >= 0
      and holds_all_wobblers(load, result.path)
      and buries_all_corners(load, result.path))

  // The page marks each item and each corner from these answers.
  claim every piece in load.pieces { result.is_loose(piece) == can_topple(piece, result.path) }
  claim every corner in load.sharp_corners() {
    result.bare_corners.has(corner) == not is_deep_inside(corner, result.path)
  }

  // Whatever the rules above say, nothing sticks out of the film, and nothing that ships cuts it.
  claim every piece in load.pieces {
    every corner in piece.outline { is_inside(corner, result.path) }
  }

  claim if result.has_passed() {
    every corner in load.sharp_corners() { not is_on_path(corner, result.path) }
  }

  // Nor is an item called loose while its side lies along the film. All of it is clear of every
  // edge.
  claim every piece in result.loose_pieces {
    every corner in piece.outline { is_clear_of(corner, result.path) }
  }

  corners = load.corners()
  path = film.around(corners)
  prove every corner in corners { is_inside(corner, path) }
  prove every piece in load.pieces {
    every corner in piece.outline { is_on_path(corner, path) or is_clear_of(corner, path) }
  } by {
    is_on_path_or_clear(corner, corners, path)
  }

  Inspection {
    path,
    spare: roll - film.length(path),
    loose_pieces: find_loose(load, path),
    bare_corners: find_bare(load, path),
  }
}

pub fn Inspection.has_passed(self) -> Bool {
  @spare >= 0 and @loose_pieces.is_empty() and @bare_corners.is_empty()
}

// The film that the load takes, in tenths of an inch.
pub fn Inspection.needed(self) -> Int { film.length(@path) }

pub fn Inspection.is_loose(self, piece: Piece) -> Bool { @loose_pieces.has(piece) }

fn find_loose(load: Load, path: [Edge]) -> List<Piece> {
  claim result == load.pieces.filter(piece => can_topple(piece, path))
  claim result.is_empty() == holds_all_wobblers(load, path)

  load.pieces.filter(piece => piece.item.is_wobbly and not is_held(piece, path))
}

fn find_bare(load: Load, path: [Edge]) -> List<Point> {
  claim result == load.sharp_corners().filter(corner => not is_deep_inside(corner, path))
  claim result.is_empty() == buries_all_corners(load, path)

  load.sharp_corners().filter(corner => not is_buried(corner, path))
}

// The film can't lie along a side without meeting a corner, so only corners need to be tried.
fn is_held(piece: Piece, path: [Edge]) -> Bool {
  claim result == any corner in piece.outline { is_on_path(corner, path) }

  piece.outline.any(corner => path.any(edge => edge.passes_through(corner)))
}

fn is_buried(corner: Point, path: [Edge]) -> Bool {
  claim result == is_deep_inside(corner, path)

  path.all(edge => {
    // This is the corner's distance from the edge, times the edge's length.
    side = edge.side(corner)
    side > 0 and side * side >= burial_depth * burial_depth * edge.from.squared_distance(edge.to)
  })
}

// What follows states the rules for the prover, apart from the code that applies them.

pub spec fn holds_all_wobblers(load: Load, path: [Edge]) -> Bool {
  every piece in load.pieces { not can_topple(piece, path) }
}

spec fn can_topple(piece: Piece, path: [Edge]) -> Bool {
  piece.item.is_wobbly and every corner in piece.outline { not is_on_path(corner, path) }
}

pub spec fn buries_all_corners(load: Load, path: [Edge]) -> Bool {
  every piece in load.pieces {
    every corner in piece.sharp_corners { is_deep_inside(corner, path) }
  }
}

spec fn is_on_path(point: Point, path: [Edge]) -> Bool {
  any edge in path {
    edge.side(point) == 0
      and is_between(edge.from.x, point.x, edge.to.x)
      and is_between(edge.from.y, point.y, edge.to.y)
  }
}

spec fn is_between(a: Int, middle: Int, b: Int) -> Bool { a <= middle <= b or b <= middle <= a }

spec fn is_inside(point: Point, path: [Edge]) -> Bool {
  every edge in path { edge.side(point) >= 0 }
}

spec fn is_clear_of(point: Point, path: [Edge]) -> Bool {
  every edge in path { edge.side(point) > 0 }
}

spec fn is_deep_inside(point: Point, path: [Edge]) -> Bool {
  every edge in path {
    (side, dx, dy) = (edge.side(point), edge.to.x - edge.from.x, edge.to.y - edge.from.y)
    side > 0 and side * side >= 40 * 40 * (dx * dx + dy * dy)
  }
}

proof fn is_on_path_or_clear(corner: Point, corners: [Point], path: [Edge]) {
  require corners.has(corner) and is_inside(corner, path) and film.meets_all_in_line(path, corners)
  claim is_on_path(corner, path) or is_clear_of(corner, path)
}
