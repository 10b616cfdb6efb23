type Near = Int where -6 <= it <= 6

test "the film bridges the hollow of an L" {
  // Its sides are 7, 4, 5 (across the hollow), 3 and 7 inches long.
  corners = [(0, 0), (140, 0), (140, 80), (60, 80), (60, 140), (0, 140)]
  path = around(corners.map(((x, y)) => Point(x, y)))
  expect path.has(Edge { from: Point(140, 80), to: Point(60, 140) })
  expect path.size == 5 and length(path) == 260
}

test "a row of points is wrapped there and back" {
  expect length(around([Point(0, 20), Point(0, 60), Point(0, 0), Point(0, 20)])) == 60
}

test "one point needs no film, and nor does none" {
  expect around([Point(3, 4), Point(3, 4)]).is_empty() and around([]).is_empty()
}

test "a part of a tenth counts as a whole one" {
  // This triangle is 3.414 inches round.
  expect length(around([Point(0, 0), Point(20, 0), Point(0, 20)])) == 35
}

test "no tour of the points is shorter than the film" (places: List<(Near, Near)>) {
  points = places.map(((x, y)) => Point(x * 100, y * 100))
  tour =
    List.filled_by(points.size, i => Edge { from: points[i], to: points[(i + 1) % points.size] })
  expect length(around(points)) <= length(tour)
}

type Across = Int where -720 <= it <= 720

// Whole numbers give each edge's length to within a millionth of a tick, with no floats.
test "the measured film is the true length, rounded up to a tenth of an inch" (
  places: List<(Across, Across)>,
) {
  path = around(places.map(((x, y)) => Point(x, y)))
  var least = 0, most = 0
  for edge in path {
    (dx, dy) = (edge.to.x - edge.from.x, edge.to.y - edge.from.y)
    square = (dx * dx + dy * dy) * 1_000_000_000_000
    root = square.isqrt()
    least += root
    most += if root * root == square { root } else { root + 1 }
  }

  expect least.ceil_div(2_000_000) <= length(path) <= most.ceil_div(2_000_000)
}
