import ./items { Shape }
import ./labels { Label }
import ./order_book
import ./samples { crates, row_of_three, rows }

fn new_item(shape: Shape) -> Item { Item { name: "New", shape } }

test "the first item goes in the middle, and the next beside it" {
  one = add(Load.empty(), Item { name: "A", shape: :crate(10, 20) })
  expect add(one, new_item(:drum(8))).poses() == [Pose(0, 0, 0), Pose(-180, 0, 0)]
}

test "nine of the largest crates fill the pallet" {
  var load = Load.empty()
  for i in 0..9 {
    load = add(load, Item { name: Label("{i}"), shape: :crate(24, 24) })
  }

  expect add(load, new_item(:plank(12, 4))) fails Refusal.no_room
}

test "among nine large crates there's no room for a drum, but the middle one can grow" {
  load = rows(3, 22, 24)
  expect add(load, new_item(:drum(8))) fails Refusal.no_room
  expect change(load, 4, new_item(:crate(24, 24))).poses() == load.poses()
}

test "a changed item that no longer fits moves, and the others don't" {
  changed = change(row_of_three(), 2, new_item(:crate(12, 10)))
  expect changed.poses() == [Pose(-200, 0, 0), Pose(0, 0, 0), Pose(220, 0, 0)]
}

test "an item may keep its own name, and can't take another's" {
  expect change(row_of_three(), 0, Item { name: "a", shape: :drum(8) }).items()[0].name == "a"
  expect change(row_of_three(), 0, Item { name: "c", shape: :drum(8) }) fails Refusal.name_taken
}

test "a turned crate stays turned, unless it becomes a drum" {
  load = crates(10, [Pose(7, 9, 5)])
  expect change(load, 0, new_item(:plank(20, 4))).poses() == [Pose(7, 9, 5)]
  expect change(load, 0, new_item(:drum(8))).poses() == [Pose(7, 9, 0)]
}

test "a gap that's exactly an item's size is found, though it's off the whole inches" {
  poses = rows(3, 23, 23).poses().map(pose => Pose(pose.at.x + 7, pose.at.y - 3, 0))
  expect add(crates(23, poses).without(4), new_item(:crate(23, 23))).poses()[8] == Pose(7, -3, 0)
}

test "a plank is turned to fit the only aisle" {
  aisle = rows(3, 24, 24).without(7).without(4).without(1)
  expect add(aisle, new_item(:plank(40, 8))).poses()[6] == Pose(0, 0, 6)
}

test "a size that's far too large is refused before its outline is worked out" {
  giant = new_item(:drum(Int.max_value()))
  expect add(Load.empty(), giant) fails Refusal.wrong_size(:drum)
  expect Bench { items: [giant], poses: [Pose(0, 0, 0)] }.load() == Load.empty()
}

test "a saved bench comes back, unless its items overlap" {
  order = order_book.all[11]
  bench = Bench { items: order.items, poses: order.foreman }
  expect json.decode<Bench>(json.encode(bench)).load() == order.foreman_load()
  expect Bench { ..bench, poses: List.filled(9, Pose(0, 0, 0)) }.load() == Load.empty()
}
