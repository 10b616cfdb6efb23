import ./items { Item }

// Its corners are 260 ticks from its middle.
const crate = Item { name: "Crate", shape: :crate(24, 10) }

test "the knob changes ends to stay on the pallet" {
  expect knob_arm(Piece(crate, Pose(400, 0, 0))) == 315
  expect knob_arm(Piece(crate, Pose(410, 0, 0))) == -315
}

test "a knob at either end points at the pointer, to the nearest notch" {
  before = Load.of([crate], [Pose(100, 0, 0)]) else panic("it fits")
  (arm, notch) = each((315, 18), (-315, 6))
  grip = Grip { pointer_id: 1, index: 0, hold: :knob(arm), before }
  expect grip.pose_for(before, Point(120, -300)) == Pose(100, 0, notch)
}
