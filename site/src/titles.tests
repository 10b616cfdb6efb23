import ./order_book
import ./samples { row_order, rows }

// Renames an order as the page does, by way of an entry.
pub fn rename(edit titles: Titles, shelved: [Order], id: Str, typed: Str) {
  if titles.entry_for_rename(shelved, id, typed) is some(entry) {
    titles = titles.with_renames([entry])
  }
}

fn listed(titles: Titles, shelved: [Order]) -> List<Text> {
  titles.apply(shelved).map(order => Text(order.title))
}

test "a rename changes one order's title, and nothing else about it" {
  shelved = [row_order("First"), row_order("Rwo"), row_order("Last")]
  (typed, title) =
    each((" Row ", "Row"), ("R", "R"), ("RWO", "RWO"), ("e\u{301}".repeat(24), "é".repeat(24)))

  var titles = Titles {}
  rename(edit titles, shelved, shelved[1].id, typed)
  expect titles.apply(shelved)
    == [shelved[0], Order { ..shelved[1], title: Label(title) }, shelved[2]]
}

test "a blank title or a long one is refused" {
  shelved = [row_order("Row")]
  var titles = Titles {}
  expect rename(
    edit titles,
    shelved,
    shelved[0].id,
    each("", "   ", "\u{3000}", "x".repeat(25)),
  ) fails Refusal.title_length
  expect titles == Titles {}
}

test "the title that an order already has changes nothing, however its accents were written" {
  shelved = [row_order(each("Zoë", "Zoe\u{308}"))]
  expect Titles {}.entry_for_rename(shelved, shelved[0].id, each(" Zoë ", "Zoe\u{308}")) is none
}

test "an order can be renamed again, and back" {
  shelved = [row_order("Rwo")]
  var titles = Titles {}
  for title in ["Row", "Line", "Rwo"] {
    rename(edit titles, shelved, shelved[0].id, title)
    expect listed(titles, shelved) == [title]
  }
}

test "one of the twelve, or an order that's been deleted, can't be renamed" {
  var titles = Titles {}
  expect rename(
    edit titles,
    [row_order("Row")],
    each(order_book.all[0], row_order("Gone")).id,
    "New",
  ) fails Refusal.order_gone
}

test "a title may repeat, if the items or the foreman's layout differ" {
  var other = row_order("Row")
  if each(true, false) {
    other.items[0].name = "Z"
  } else {
    other.foreman = rows(1, 10, 11).poses()
  }

  shelved = [other, row_order("Rwo")]
  var titles = Titles {}
  rename(edit titles, shelved, shelved[1].id, "Row")
  expect listed(titles, shelved) == ["Row", "Row"]
}

test "an order can't become the same as another, by the title that the other has now" {
  shelved = [row_order("Rwo"), Order { ..row_order("Row"), delivered: rows(1, 10, 30).poses() }]
  var titles = Titles {}
  expect rename(edit titles, shelved, shelved[0].id, "Row") fails Refusal.order_doubled
  rename(edit titles, shelved, shelved[1].id, "Spare")
  expect rename(edit titles, shelved, shelved[0].id, "Spare") fails Refusal.order_doubled
  rename(edit titles, shelved, shelved[0].id, "Row")
  expect listed(titles, shelved) == ["Row", "Spare"]
}

test "a saved title that breaks the rule is passed over" {
  order = row_order("Row")
  var titles = Titles {}
  titles.by_id[order.id] = each("", " Row", "x".repeat(25))
  expect titles.apply([order]) == [order]
}
