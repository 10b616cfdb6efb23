import ./items { Item }
import ./order_book
import ./pieces { Notch }

// Its corners are 260 ticks from its middle.
const crate = Item { name: "Crate", shape: :crate(24, 10) }

test "the knob changes ends to stay on the pallet" {
  expect knob_arm(Piece(crate, Pose(400, 0, 0))) == 315
  expect knob_arm(Piece(crate, Pose(410, 0, 0))) == -315
}

test "a knob that's taken by its middle, at either end, points at the pointer, to the nearest notch" {
  before = Load.of([crate], [Pose(100, 0, 0)]) else panic("it fits")
  (arm, notch) = each((315, 18), (-315, 6))
  grip = Grip { pointer_id: 1, index: 0, hold: :knob(arm, Point(100 + arm, 0)), before }
  expect grip.pose_for(before, Point(120, -300), []) == Pose(100, 0, notch)
}

test "a knob's room is counted from where it was taken, the shorter way round" {
  before = order_book.all[10].foreman_load()
  tacks = before.pieces[1].pose

  // The knob points left, where the pointer's angle jumps from 180 degrees to -180.
  grip = Grip { pointer_id: 1, index: 1, hold: :knob(182, Point(-9, -118)), before }
  var load = before
  load.move(1, grip.pose_for(load, Point(173, -300), []) else panic("a quarter turn has room"))
  expect grip.pose_for(load, Point(-3, each(-165, -71)), []) is none
  expect grip.pose_for(load, Point(-9, -119), []) == tacks
}

// Adds the next item to those that are placed, somewhere near the pallet's edge.
fn bring_on(list: [Item], placed: [Pose], notch: Notch) -> Load {
  spots = [650, 450].flat_map(radius => List.filled_by(48, i => compass.toward(i, radius)))
  loads = spots.filter_map(at => Load.of(list[..placed.size + 1], placed + [Pose { at, notch }]))
  loads[0]
}

test "a hand that's a few pixels off the chalk marks can still earn three stars" {
  order = order_book.all[each(0..order_book.all.size)]
  var load = Load.of([], []) else panic("nothing always fits")
  for index, mark in order.foreman {
    load = bring_on(order.items, load.poses(), mark.notch)
    grip = Grip { pointer_id: 1, index, hold: :body(Point(0, 0)), before: load }
    pointer = mark.at.plus(compass.toward(index * 17, 12))
    load.move(index, grip.pose_for(load, pointer, order.foreman) else panic("it's not a turn"))
  }

  report = order.inspect(load)
  expect report.has_passed() and order.stars_for(report.spare) == 3
}
