import ./items { Item }
import ./pieces { Pose }

const plank = Item { name: "Plank", shape: :plank(40, 4) }
const drum = Item { name: "Drum", shape: :drum(10), is_wobbly: true }
const crate = Item { name: "Crate", shape: :crate(10, 10), sharp_corners: [1] }

// Two planks hold the film in a rectangle of 40 by 24 inches, whose right side is at x = 400.
fn between_planks(item: Item, pose: Pose, roll: Int = 1440) -> Inspection {
  load = Load.of([plank, plank, item], [Pose(0, -200, 0), Pose(0, 200, 0), pose])
  inspect(load else panic("they fit"), roll)
}

test "a wobbly drum is held by the film, and not by a tick less" {
  expect between_planks(drum, Pose(300, 0, 0)).has_passed()
  nearly = between_planks(drum, Pose(299, 0, 0))
  expect nearly.loose_pieces.map(piece => piece.item) == [drum] and not nearly.has_passed()
}

test "leaning on something that's held doesn't hold a drum" {
  expect not between_planks(drum, Pose(0, 60, 0)).has_passed()
}

test "a steady drum may stand anywhere" {
  expect between_planks(Item { ..drum, is_wobbly: false }, Pose(0, 0, 0)).has_passed()
}

test "a sharp corner has to be two inches in" {
  expect between_planks(crate, Pose(260, 0, 0)).has_passed()
  nearly = between_planks(crate, Pose(261, 0, 0))
  expect nearly.bare_corners == [Point(361, -100)] and not nearly.has_passed()
}

test "a smooth corner may touch the film" {
  expect between_planks(crate, Pose(300, 0, 12)).has_passed()
}

test "the film may be used to its last tenth of an inch" {
  expect between_planks(crate, Pose(0, 0, 0)).spare == 160
  expect between_planks(crate, Pose(0, 0, 0), roll: 1280).has_passed()
  expect not between_planks(crate, Pose(0, 0, 0), roll: 1279).has_passed()
}
