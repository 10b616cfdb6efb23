import ./order_book

const drums: List<Item> = [
  Item { name: "Oil", shape: :drum(10) },
  Item { name: "Tar", shape: :drum(10) },
]

test "a load has one pose for each item" {
  expect Load.of(drums, [Pose(0, 0, 0), Pose(200, 0, 0)]) is not none
  expect Load.of(drums, [Pose(0, 0, 0)]) is none
  expect Load.of(drums, [Pose(0, 0, 0), Pose(200, 0, 0), Pose(400, 0, 0)]) is none
}

test "a load can't start with an overlap, or over the edge" {
  expect Load.of(drums, [Pose(0, 0, 0), Pose(199, 0, 0)]) is none
  expect Load.of(drums, [Pose(0, 0, 0), Pose(700, 0, 0)]) is none
}

test "a piece is stopped by others, and not by where it was" {
  var load = Load.of(drums, [Pose(0, 0, 0), Pose(210, 0, 0)]) else panic("they fit")
  load.move(0, Pose(10, 0, 3))
  load.move(0, Pose(11, 0, 0))
  load.move(1, Pose(621, 0, 0))
  expect load.poses() == [Pose(10, 0, 3), Pose(210, 0, 0)]
}

// A layout that could be made but not read back would lose the player's draft, or their score.
test "every item can be moved into each corner of the pallet at each notch, and read back there" {
  (across, down) = (each(-1, 1), each(-1, 1))
  for item in order_book.all.flat_map(order => order.items) {
    for notch in 0..pieces.notches {
      var load = Load.of([item], [Pose(0, 0, notch)]) else panic("it fits in the middle")
      x = load.corners().map(corner => 720 - across * corner.x).min() else panic("it has corners")
      y = load.corners().map(corner => 720 - down * corner.y).min() else panic("it has corners")
      pose = Pose(across * x, down * y, notch)
      load.move(0, pose)
      expect load.poses() == [pose] and Load.of([item], [pose]) == load
    }
  }
}
