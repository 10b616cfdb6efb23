// The path of the film, which is the convex hull of the load. It's found as a person would wrap a
// parcel: pin the film to one corner, swing it until it meets another, and go on from there.
import math
import ./geometry { Edge, Point, ticks_per_tenth }

// The film goes out along the top of the load, and comes back along the bottom.
type Heading = out | back

// These facts together describe just one path, which is the shortest way round the points.
pub spec fn is_taut_around(film: [Edge], points: [Point]) -> Bool {
  is_closed = film.is_empty() or film[film.size - 1].to == film[0].from
  goes_round_once = every i in 1..film.size {
    if is_ahead(film[i].from, film[i].to, :out) { is_ahead(film[i - 1].from, film[i - 1].to, :out) }
  }

  is_needed = any point in points { point != points[0] }

  is_stretched(film, points) and is_closed and goes_round_once and film.is_empty() != is_needed
}

// The edges are joined end to end, bend only at the points, and leave no point outside.
spec fn is_stretched(edges: [Edge], points: [Point]) -> Bool {
  are_joined = every i in 1..edges.size { edges[i - 1].to == edges[i].from }

  are_joined and every edge in edges {
    edge.from != edge.to and points.has(edge.from) and points.has(edge.to) and edge.encloses(points)
  }
}

// A straight run of film may be several edges, and no point that's in line with one is passed by.
pub spec fn meets_all_in_line(edges: [Edge], points: [Point]) -> Bool {
  every edge in edges {
    every point in points {
      if edge.side(point) == 0 {
        any other in edges { other.passes_through(point) }
      }
    }
  }
}

pub fn around(points: [Point]) -> List<Edge> {
  claim is_taut_around(result, points)
  claim meets_all_in_line(result, points)
  claim terminates

  if points.is_empty() { return [] }
  (left, right) = (rearmost(points, :out), rearmost(points, :back))
  stretch(points, left, right, :out) + stretch(points, right, left, :back)
}

// The length in tenths of an inch. It's rounded up, since film that's nearly long enough won't
// meet.
pub fn length(film: [Edge]) -> Size {
  ticks = math.sum_of(film, edge => edge.length())
  (ticks / F64(ticks_per_tenth)).ceil().to_int_clamped()
}

// Points that are level are told apart by y, so of two different points, one is always ahead.
fn is_ahead(from: Point, to: Point, heading: Heading) -> Bool {
  match heading {
    :out => to.x > from.x or (to.x == from.x and to.y > from.y)
    :back => to.x < from.x or (to.x == from.x and to.y < from.y)
  }
}

fn rearmost(points: [Point], heading: Heading) -> Point {
  require not points.is_empty()
  claim points.has(result)
  claim every point in points { not is_ahead(point, result, heading) }

  var found = points[0]
  for point in points {
    if is_ahead(point, found, heading) { found = point }
  }

  found
}

// One half of the film, between the two ends of the load.
fn stretch(points: [Point], start: Point, end: Point, heading: Heading) -> List<Edge> {
  proved require points.has(start) and points.has(end)
  proved require every point in points {
    not is_ahead(point, start, heading) and not is_ahead(end, point, heading)
  }

  claim is_stretched(result, points)
  claim every edge in result { is_ahead(edge.from, edge.to, heading) }
  claim result.is_empty() == (start == end)
  claim result.is_empty() or (result[0].from == start and result[result.size - 1].to == end)
  claim meets_all_in_line(result, points)

  var edges = List<Edge>(), pin = start
  while pin != end {
    // Each edge gains ground in x, or else in y, so the film gets to the end.
    decreases ((end.x - pin.x).abs(), 10_000 + (if heading == :out { -pin.y } else { pin.y }))
    invariant points.has(pin) and is_stretched(edges, points)
    invariant every laid in edges { is_ahead(laid.from, laid.to, heading) }
    invariant edges.is_empty() or (edges[0].from == start and edges[edges.size - 1].to == pin)
    invariant every point in points {
      edges.is_empty()
        or is_ahead(pin, point, heading)
        or any laid in edges { goes_past(laid, point, heading) }
    }

    edge = Edge { from: pin, to: swing(points, pin, end, heading) }
    prove every point in points { edge.side(point) >= 0 } by {
      if edges.last() is some(last) { stays_behind(last, edge.to, point, heading) }
    }

    edges.push(edge)
    pin = edge.to
  }

  proof meets_what_it_passes(edges, points, heading)
  edges
}

// The point that the film meets first as it swings about `pin`, of those that lie ahead.
fn swing(points: [Point], pin: Point, end: Point, heading: Heading) -> Point {
  proved require points.has(end) and is_ahead(pin, end, heading)
  claim points.has(result) and is_ahead(pin, result, heading)
  claim every point in points { covers(Edge { from: pin, to: result }, point, heading) }

  var edge = Edge { from: pin, to: end }
  for i, point in points {
    // Swinging the film outward never uncovers a point, so one pass is enough.
    invariant every seen in points[..i] { covers(edge, seen, heading) }

    if not covers(edge, point, heading) { edge.to = point }
  }

  edge.to
}

fn covers(edge: Edge, point: Point, heading: Heading) -> Bool {
  not is_ahead(edge.from, point, heading) or edge.side(point) >= 0
}

// Bending the film inward at the end of an edge never uncovers a point that it has passed.
proof fn stays_behind(edge: Edge, next: Point, point: Point, heading: Heading) {
  require is_ahead(edge.from, edge.to, heading) and is_ahead(edge.to, next, heading)
  require edge.side(next) >= 0 and edge.side(point) >= 0
  claim is_ahead(edge.to, point, heading) or Edge { from: edge.to, to: next }.side(point) >= 0
}

spec fn goes_past(edge: Edge, point: Point, heading: Heading) -> Bool {
  not is_ahead(point, edge.from, heading) and not is_ahead(edge.to, point, heading)
}

proof fn meets_what_it_passes(edges: [Edge], points: [Point], heading: Heading) {
  require is_stretched(edges, points)
  require every edge in edges { is_ahead(edge.from, edge.to, heading) }
  require every point in points {
    edges.is_empty() or any edge in edges { goes_past(edge, point, heading) }
  }

  claim meets_all_in_line(edges, points)

  prove every edge in edges {
    every point in points {
      every other in edges {
        if edge.side(point) == 0 and goes_past(other, point, heading) {
          other.passes_through(point)
        }
      }
    }
  } by {
    is_pinched(edge, other, point, heading)
  }
}

// `other` can't go outside `edge`, or inside the point, so it goes through the point.
proof fn is_pinched(edge: Edge, other: Edge, point: Point, heading: Heading) {
  require is_ahead(edge.from, edge.to, heading) and is_ahead(other.from, other.to, heading)
  require edge.side(point) == 0 and edge.side(other.from) >= 0 and edge.side(other.to) >= 0
  require goes_past(other, point, heading) and other.side(point) >= 0
  claim other.passes_through(point)

  // These three steps all lead ahead, and yet come to nothing, so none of them can have any length.
  (a, b, c) = (edge.side(other.from), edge.side(other.to), other.side(point))
  prove a * (other.to.x - point.x) + b * (point.x - other.from.x) + c * (edge.to.x - edge.from.x)
    == 0
  prove a * (other.to.y - point.y) + b * (point.y - other.from.y) + c * (edge.to.y - edge.from.y)
    == 0
  lies_between(other, point, heading)
}

proof fn lies_between(edge: Edge, point: Point, heading: Heading) {
  require edge.side(point) == 0 and goes_past(edge, point, heading)
  claim edge.passes_through(point)
}
