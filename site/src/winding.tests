import ./film

test "the film takes in a square's corners one by one, and ends where it began" {
  [a, b, c, d] = [Point(-300, 300), Point(-300, -300), Point(300, -300), Point(300, 300)]
  path = film.around([a, b, c, d])
  expect strand(path, 0.0) == [a, roll_at(0.0)]
  expect strand(path, 90.0) == [a, b, roll_at(90.0)]
  expect strand(path, 270.0) == [a, b, c, d, roll_at(270.0)]
  expect strand(path, 359.0) == [a, b, c, d, a, roll_at(359.0)]
}

expect degrees_at(0.0) == 0.0 and degrees_at(1.0) == 720.0
