// Loads that the tests of players' orders share. Positions are in ticks.
import ./items { Item }
import ./load { Load }
import ./order_codes
import ./orders { Order }
import ./own_orders
import ./pieces { Pose }
import ./shelf { Shelf }

// Square crates that are named A, B, C and so on.
pub fn crates(inches: Int, poses: [Pose]) -> Load {
  packing_list = List.filled_by(poses.size, i => {
    Item { name: "ABCDEFGHIJKL"[i..i + 1], shape: :crate(inches, inches) }
  })

  Load.of(packing_list, poses) else panic("the crates don't fit")
}

// Crates in rows of three, centered on the pallet, with their middles `pitch` inches apart.
pub fn rows(count: Int, inches: Int, pitch: Int) -> Load {
  crates(inches, List.filled_by(3 * count, i => {
    Pose((i % 3 - 1) * pitch * 20, (i / 3 * 2 + 1 - count) * pitch * 10, 0)
  }))
}

// This needs 80.0 inches of film.
pub fn row_of_three() -> Load { rows(1, 10, 10) }

// The row of three as an order, which is delivered 32.0 inches short of its 88.
pub fn row_order(title: Str) -> Order {
  own_orders.assemble(
    title,
    row_of_three().items(),
    row_of_three().poses(),
    rows(1, 10, 20).poses(),
  )
}

// Its orders are called Row 1, Row 2 and so on.
pub fn shelf_of(count: Int) -> Shelf {
  Shelf { codes: List.filled_by(count, i => order_codes.write(row_order("Row {i + 1}"))) }
}

// Twelve steady drums that touch, in three rows of four.
pub fn dozen_drums(inches: Int) -> Load {
  packing_list = List.filled_by(12, i => Item { name: "Long name {i + 10}", shape: :drum(inches) })
  poses = List.filled_by(12, i => Pose((i % 4 * 2 - 3) * inches * 10, (i / 4 - 1) * inches * 20, 0))
  Load.of(packing_list, poses) else panic("the drums don't fit")
}
