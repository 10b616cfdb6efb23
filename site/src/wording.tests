import ./items { Item }
import ./load { Load }
import ./pieces { Pose }

test "the verdict blames the film only if it won't reach" {
  // The crate is 40 inches round.
  crate = Item { name: "Crate", shape: :crate(10, 10), sharp_corners: [1] }
  load = Load.of([crate], [Pose(0, 0, 0)]) else panic("it fits")
  expect verdict(inspection.inspect(load, 400)) == "Not yet: 1 corner is bare."
  expect verdict(inspection.inspect(load, 399))
    == "Not yet: the film won't reach, 1 corner is bare."
}
