// Loads and orders that the tests share. Positions are in ticks.
import ./items { Item }
import ./labels { Label }
import ./load { Load }
import ./order_book
import ./orders { Order }
import ./own_orders
import ./pieces { Pose }

// Square crates that are named A, B, C and so on.
pub fn crates(inches: Int, poses: [Pose]) -> Load {
  packing_list = List.filled_by(poses.size, i => {
    Item { name: Label("ABCDEFGHIJKL"[i..i + 1]), shape: :crate(inches, inches) }
  })

  Load.of(packing_list, poses) else panic("the crates don't fit")
}

// Crates in rows of three, centered on the pallet, with their middles `pitch` inches apart.
pub fn rows(count: Int, inches: Int, pitch: Int) -> Load {
  crates(inches, List.filled_by(3 * count, i => {
    Pose((i % 3 - 1) * pitch * 20, (i / 3 * 2 + 1 - count) * pitch * 10, 0)
  }))
}

// This needs 80.0 inches of film.
pub fn row_of_three() -> Load { rows(1, 10, 10) }

// The row of three as an order, which is delivered 32.0 inches short of its 88.
pub fn row_order(title: Str) -> Order {
  own_orders.assemble(
    title,
    row_of_three().items(),
    row_of_three().poses(),
    rows(1, 10, 20).poses(),
  )
}

// These are called Row 1, Row 2 and so on.
pub fn row_orders(count: Int) -> List<Order> {
  List.filled_by(count, i => row_order("Row {i + 1}"))
}

// Twelve steady drums that touch, in three rows of four.
pub fn dozen_drums(inches: Int) -> Load {
  packing_list =
    List.filled_by(12, i => Item { name: Label("Long name {i + 10}"), shape: :drum(inches) })
  poses = List.filled_by(12, i => Pose((i % 4 * 2 - 3) * inches * 10, (i / 4 - 1) * inches * 20, 0))
  Load.of(packing_list, poses) else panic("the drums don't fit")
}

// A layout that fits on the pallet, and breaks just one of the rules for wrapping.
pub data NearMiss { order_index: Int, poses: List<Pose>, fault: Text }

pub fn near_misses() -> List<NearMiss> {
  // The wobbly candles change places with the polish, which stands between the pews.
  var swapped = copy order_book.all[4].foreman
  swapped.swap(2, 3)

  // The square crate of nails is turned half round, so that it points outward.
  var turned = copy order_book.all[2].foreman
  turned[0] = turned[0].turned(12)

  // These drums need a tenth of an inch more than there is.
  spread: List<Pose> = [Pose(-200, -100, 0), Pose(180, -100, 0), Pose(0, 304, 0)]

  [
    NearMiss { order_index: 4, poses: swapped, fault: "1 item is loose" },
    NearMiss { order_index: 2, poses: turned, fault: "2 corners are bare" },
    NearMiss { order_index: 0, poses: spread, fault: "the film won't reach" },
  ]
}

// The row's crates as three quarters of a square, which leaves 13.8 inches.
pub fn three_quarters() -> Load {
  crates(10, [Pose(-200, 0, 0), Pose(0, 0, 0), Pose(0, 200, 0)])
}

// The foreman's three drums, with Pickles slid down this many inches. It wraps up to 5.
pub fn slid_drums(inches: Int) -> List<Pose> {
  var poses = copy order_book.all[0].foreman
  poses[2].at.y += 20 * inches
  poses
}
