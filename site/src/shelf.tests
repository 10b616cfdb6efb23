import ./earlier_saves { EarlierSave, earlier_save_of }
import ./samples { row_order, row_orders, rows }
import ./titles { rename }

// An earlier version's orders, and the entries since. The clock stands still.
data Kept { earlier: EarlierSave = EarlierSave {}, saved: List<Entry> = [] }

fn earlier_rows(count: Int) -> EarlierSave {
  earlier_save_of(row_orders(count).map(order => order_codes.write(order)))
}

fn Kept.orders(self) -> List<Order> {
  first_fifty(line_up(@earlier.without_forgotten(@saved).places, @saved))
}

fn Kept.titles(self) -> List<Text> { @orders().map(order => Text(order.title)) }

fn Kept.add(edit self, order: Order, titles: Titles = Titles {}) -> Text? {
  entry = try admit(@orders(), titles, order)
  now = Arrival { earlier_count: @earlier.places.size, at: Moment.from_ms(1000) }
  @saved.insert(0, entry.stamped(@saved, now))
  entry.id
}

fn Kept.remove(edit self, id: Str) {
  erased = entries.to_erase(@saved, id)
  @saved.retain(entry => not erased.has(entry))
  if @earlier.entry_to_forget(id) is some(entry) { @saved.push(entry) }
}

test "orders stay oldest first, as others come and go" {
  var shelf = Kept { earlier: earlier_rows(3) }
  shelf.remove(row_order("Row 1").id)
  expect shelf.add(row_order("New")) == row_order("New").id
  expect shelf.titles() == ["Row 2", "Row 3", "New"]
  expect shelf.add(row_order("Row 1")) == row_order("Row 1").id
  expect shelf.titles() == ["Row 2", "Row 3", "New", "Row 1"]
}

test "an order that's waiting for room, or that an earlier version adds late, goes behind the rest" {
  var shelf = Kept { earlier: earlier_rows(1) }
  shelf.saved.push(admit(shelf.orders(), Titles {}, row_order("Waiting")) else panic("it's new"))
  _ = shelf.add(row_order("New"))
  shelf.earlier = earlier_rows(2)
  expect shelf.titles() == ["Row 1", "New", "Row 2", "Waiting"]
}

test "an order that's kept isn't added again or changed, even at fifty" {
  redelivered = Order { ..row_order("Row 1"), delivered: rows(1, 10, 30).poses() }
  expect admit(row_orders(each(1, 50)), Titles {}, redelivered) is none
}

test "a fiftieth order is kept, and one more is refused" {
  var shelf = Kept { earlier: earlier_rows(49) }
  expect shelf.add(row_order("Row 50")) == row_order("Row 50").id
  expect shelf.add(row_order("Row 51")) fails Refusal.shelf_full
  expect shelf.orders() == row_orders(50)
}

test "a saved order that's damaged, unfair or doubled is passed over" {
  unfair = Order { ..row_order("Easy"), delivered: row_order("Easy").foreman }
  codes: List<Text> = ["?", order_codes.write(unfair)]
    + (row_orders(1) + row_orders(2)).map(order => order_codes.write(order))
  var shelf = Kept { earlier: earlier_save_of(codes) }
  for (id, code) in [
    (unfair.id, codes[0]),
    (unfair.id, codes[1]),
    (row_order("Row 1").id, codes[2]),
  ] {
    shelf.saved.push(Entry { id, fact: :shelved(code, none) })
  }

  expect shelf.titles() == ["Row 1", "Row 2"]
  shelf.remove(row_order("Row 1").id)
  expect shelf.titles() == ["Row 2"]
}

test "a renamed order is known by its new title, and its old one is a different order" {
  var shelf = Kept { earlier: earlier_rows(1) }, renamed = Titles {}
  rename(edit renamed, shelf.orders(), row_order("Row 1").id, "Line")
  expect shelf.add(row_order("Line"), titles: renamed) is none
  id = shelf.add(row_order("Row 1"), titles: renamed) else panic("it's a new order")
  expect id != row_order("Row 1").id and shelf.add(row_order("Row 1"), titles: renamed) is none
  second = Order { ..row_order("Row 1"), id }
  expect renamed.apply(shelf.orders()) == [Order { ..row_order("Row 1"), title: "Line" }, second]
  shelf.remove(row_order("Row 1").id)
  expect shelf.orders() == [second]
}

type Step = add(Name) | rename(Place, Name) | remove(Place)
type Name = rwo | row | line
type Place = Int where 0 <= it < 3

// In the model, every order is the same row, so its title alone says which order it is.
test "adding, renaming and removing match a plain list of titles and ids" (steps: List<Step>) {
  set_time_limit(120s)
  var shelf = Kept {}, renamed = Titles {}, names = List<Text>(), ids = List<Text>()
  for step in steps {
    match step {
      :add(name) => {
        added = shelf.add(row_order(name.name), titles: renamed)
        expect (added is none) == names.has(name.name)
        id = added else continue
        expect not ids.has(id)
        names.push(name.name)
        ids.push(id)
      }
      :rename(place, name) => {
        id = ids.get(place) else continue
        if names[place] != name.name and names.has(name.name) {
          expect rename(edit renamed, shelf.orders(), id, name.name) fails Refusal.order_doubled
        } else {
          rename(edit renamed, shelf.orders(), id, name.name)
          names[place] = name.name
        }
      }
      :remove(place) => {
        if place >= ids.size { continue }
        shelf.remove(ids[place])
        _ = renamed.by_id.swap_remove(ids.remove(place))
        _ = names.remove(place)
      }
    }

    expect renamed.apply(shelf.orders()).map(order => (order.id, Text(order.title)))
      == List.filled_by(ids.size, i => (ids[i], names[i]))
  }
}
