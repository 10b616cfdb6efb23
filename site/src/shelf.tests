import ./samples { row_order, rows, shelf_of }

fn titles(shelf: Shelf) -> List<Text> { shelf.orders().map(order => order.title) }

test "orders stay oldest first, as others come and go" {
  var shelf = shelf_of(3)
  shelf.remove(row_order("Row 1").id)
  expect shelf.add(row_order("New"))
  expect titles(shelf) == ["Row 2", "Row 3", "New"]
}

test "an order that's kept isn't added again or changed, even at fifty" {
  var shelf = shelf_of(each(1, 50))
  before = copy shelf
  expect not shelf.add(Order { ..row_order("Row 1"), delivered: rows(1, 10, 30).poses() })
  expect shelf == before
}

test "a fiftieth order is kept, and one more is refused" {
  var shelf = shelf_of(49)
  expect shelf.add(row_order("Row 50"))
  expect shelf.add(row_order("Row 51")) fails Refusal.shelf_full
  expect shelf == shelf_of(50)
}

test "a saved order that's damaged, unfair or doubled is passed over" {
  unfair = Order { ..row_order("Easy"), delivered: row_order("Easy").foreman }
  var shelf = Shelf {
    codes: ["?", order_codes.write(unfair)] + shelf_of(1).codes + shelf_of(2).codes,
  }

  expect titles(shelf) == ["Row 1", "Row 2"]
  shelf.remove(row_order("Row 1").id)
  expect titles(shelf) == ["Row 2"]
}
